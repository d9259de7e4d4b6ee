// A player who never looks ahead, to show how much a level rewards planning.
import ./circuit { bits_needed, max_bits }
import ./game { Game, Gain }
import ./level { Dye, Supplies, dye_count }
import ./puzzle { Puzzle }
import ./rules { dyes_all, is_within }

// The player is stuck if cells are left, since then every dye that would help has run out.
pub data Greedy { moves: List<Dye>, cells_left: Int }

pub fn Greedy.play(puzzle: Puzzle) -> Greedy {
  proved require bits_needed(puzzle) <= max_bits
  claim is_within(puzzle.supplies, result.moves)
  claim (result.cells_left == 0) == dyes_all(puzzle, result.moves)

  var game = Game.new(puzzle), moves = List<Dye>(), supplies = puzzle.supplies
  while best_dye(game.gains(), supplies) is some(dye) {
    invariant game.puzzle == puzzle, game.moves == moves
    invariant every each in 0..dye_count {
      if puzzle.supplies[each] is some(supply) {
        supplies[each] is some(left) and left + moves.count(move => move == each) == supply
      }
    }

    game.play(dye)
    moves.push(dye)
    if supplies[dye] is some(supply) { supplies[dye] = supply - 1 }
  }

  Greedy { moves, cells_left: game.cells_left() }
}

pub fn Greedy.solution(self) -> List<Dye>? {
  claim if result is some(moves) { @cells_left == 0 and moves == @moves } else { @cells_left != 0 }

  if @cells_left == 0 { @moves } else { none }
}

// Returns the dye that absorbs the most cells. A tie goes to the one that dips the most, and then
// to the earlier letter.
fn best_dye(gains: [Gain; dye_count], supplies: Supplies) -> Dye? {
  var best: Dye? = none, best_score = (0, 0)
  for dye in 0..dye_count {
    score = (gains[dye].absorbed, gains[dye].dipped)
    if supplies[dye] != 0 and score > best_score { (best, best_score) = (dye, score) }
  }

  best
}
