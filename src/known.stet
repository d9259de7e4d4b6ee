// A solution that the designer already has, which is checked before the search starts from it.
import ./game { Game }
import ./level { Dye, Supplies, dye_count }
import ./puzzle { Puzzle }

// Moves are counted from 1.
pub type Mistake =
  | bad_character
  | dips_nothing(move: Int)
  | unfinished(cells_left: Int)
  | out_of_dye(move: Int, dye: Dye)

// Returns the moves that the text spells, if they solve the puzzle and each dips something.
pub fn read_solution(puzzle: Puzzle, text: Str) -> List<Dye> {
  moves = parse_moves(text)
  check_dips(puzzle, moves)
  check_supplies(puzzle.supplies, moves)
  moves
}

// The designer's own solution wins a tie.
pub fn shorter_of(given: List<Dye>?, other: List<Dye>?) -> List<Dye>? {
  own = given else return other
  if other is some(moves) and moves.size < own.size { moves } else { own }
}

fn parse_moves(text: Str) -> List<Dye> {
  var moves = List<Dye>()
  for symbol in text.bytes {
    match symbol {
      'a'..='z' => moves.push(Int(symbol - 'a'))
      ' ' => {}
      else => fail Mistake.bad_character
    }
  }

  moves
}

fn check_dips(puzzle: Puzzle, moves: [Dye]) {
  var game = Game.new(puzzle)
  for at, dye in moves {
    if game.gains()[dye].dipped == 0 { fail Mistake.dips_nothing(at + 1) }
    game.play(dye)
  }

  cells_left = game.cells_left()
  if cells_left > 0 { fail Mistake.unfinished(cells_left) }
}

fn check_supplies(supplies: Supplies, moves: [Dye]) {
  var uses = [0; dye_count]
  for at, dye in moves {
    if supplies[dye] == uses[dye] { fail Mistake.out_of_dye(at + 1, dye) }
    uses[dye] += 1
  }
}
