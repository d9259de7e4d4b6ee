// A solution that the designer already has, which is checked before the search starts from it.
part proofs/known

import ./circuit { bits_needed, dips_of, max_bits }
import ./game { Game }
import ./level { Dye, Supplies, dye_count }
import ./puzzle { Puzzle }
import ./rules { dips_needed, dips_something, dyes_all, is_within, solves }

// Moves are counted from 1.
pub type Mistake =
  | bad_character
  | dips_nothing(move: Int)
  | unfinished(cells_left: Int)
  | out_of_dye(move: Int, dye: Dye)

spec fn is_well_spelled(text: [u8]) -> Bool {
  every symbol in text { symbol is 'a'..='z' | ' ' }
}

// The moves that the text's small letters stand for.
pub spec fn moves_in(text: [u8]) -> [Dye] {
  last = text.last() else return []
  earlier = moves_in(text[..text.size - 1])
  if last is 'a'..='z' { earlier + [Dye(Int(last - 'a'))] } else { earlier }
}

// Each of the first `count` moves dips some region.
spec fn all_dip(puzzle: Puzzle, moves: [Dye], count: Int) -> Bool {
  count <= moves.size and every at in 0..count { dips_something(puzzle, moves, at) }
}

// No dye is played more often than its color needs dips.
pub spec fn fits_dips(puzzle: Puzzle, moves: [Dye]) -> Bool {
  every dye in 0..dye_count { moves.count(move => move == dye) <= dips_of(puzzle, dye) }
}

// Returns the moves that the text spells, if they solve the puzzle and each dips something.
pub fn read_solution(puzzle: Puzzle, text: Str) -> List<Dye> {
  spec spelled = moves_in(text.bytes)
  proved require bits_needed(puzzle) <= max_bits
  claim succeeds
    == (is_well_spelled(text.bytes)
      and all_dip(puzzle, spelled, spelled.size)
      and solves(puzzle, spelled))
  claim if succeeds { result == spelled and fits_dips(puzzle, result) }

  moves = parse_moves(text)
  check_dips(puzzle, moves)
  check_supplies(puzzle.supplies, moves)
  prove every dye in 0..dye_count { moves.count(move => move == dye) <= dips_of(puzzle, dye) } by {
    each_move_takes_a_dip(puzzle, moves, dye, moves.size)
    all_dips_are_left(puzzle, dye, puzzle.regions.size)
  }

  moves
}

fn parse_moves(text: Str) -> List<Dye> {
  claim succeeds == is_well_spelled(text.bytes)
  claim if succeeds { result == moves_in(text.bytes) }

  var moves = List<Dye>()
  for symbol in text.bytes {
    match symbol {
      'a'..='z' => moves.push(Int(symbol - 'a'))
      ' ' => {}
      else => fail Mistake.bad_character
    }
  }

  moves
}

fn check_dips(puzzle: Puzzle, moves: [Dye]) {
  proved require bits_needed(puzzle) <= max_bits
  claim succeeds == (all_dip(puzzle, moves, moves.size) and dyes_all(puzzle, moves))

  var game = Game.new(puzzle)
  for at, dye in moves {
    invariant game.puzzle == puzzle, game.moves == moves[..at], all_dip(puzzle, moves, at)

    if game.gains()[dye].dipped == 0 { fail Mistake.dips_nothing(at + 1) }
    game.play(dye)
  }

  cells_left = game.cells_left()
  if cells_left > 0 { fail Mistake.unfinished(cells_left) }
}

fn check_supplies(supplies: Supplies, moves: [Dye]) {
  claim succeeds == is_within(supplies, moves)

  var uses = [0; dye_count]
  for at, dye in moves {
    invariant is_within(supplies, moves[..at])
    invariant every each in 0..dye_count { uses[each] == moves[..at].count(move => move == each) }

    if supplies[dye] == uses[dye] { fail Mistake.out_of_dye(at + 1, dye) }
    uses[dye] += 1
  }
}
