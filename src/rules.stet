// The rules of the game, as claims state them. None of this is built into the program.
import ./level { Dye, Supplies, dye_count }
import ./puzzle { Puzzle }

// The moves dye the whole map, on the dye that the level provides.
pub spec fn solves(puzzle: Puzzle, moves: [Dye]) -> Bool {
  is_within(puzzle.supplies, moves) and dyes_all(puzzle, moves)
}

// The moves would be a solution if the level had this supply of one dye, or no limit on it.
pub spec fn solves_with(puzzle: Puzzle, dye: Dye, supply: Size?, moves: [Dye]) -> Bool {
  dyes_all(puzzle, moves) and every each in 0..dye_count {
    limit = if each == dye { supply } else { puzzle.supplies[each] }
    if limit is some(most) { moves.count(move => move == each) <= most }
  }
}

// No dye is played more often than the level allows.
pub spec fn is_within(supplies: Supplies, moves: [Dye]) -> Bool {
  every dye in 0..dye_count {
    if supplies[dye] is some(supply) { moves.count(move => move == dye) <= supply }
  }
}

pub spec fn dyes_all(puzzle: Puzzle, moves: [Dye]) -> Bool {
  every region in 0..puzzle.regions.size { dips_needed(puzzle, moves, region) == 0 }
}

// The move at this position dips some region.
pub spec fn dips_something(puzzle: Puzzle, moves: [Dye], at: Int) -> Bool {
  require 0 <= at < moves.size

  any region in 0..puzzle.regions.size {
    dips_needed(puzzle, moves[..at + 1], region) < dips_needed(puzzle, moves[..at], region)
  }
}

// How many dips a region still needs after the moves. It's part of the patch when it needs none.
pub spec fn dips_needed(puzzle: Puzzle, moves: [Dye], region: Int) -> Int {
  require 0 <= region < puzzle.regions.size
  decreases (moves.size, 0)
  claim 0 <= result <= puzzle.regions[region].paint.dips

  if region == 0 { return 0 }
  paint = puzzle.regions[region].paint
  dye = moves.last() else return paint.dips
  earlier = moves[..moves.size - 1]
  needed = dips_needed(puzzle, earlier, region)
  is_dipped = needed > 0 and paint.dye == dye and touches_patch(puzzle, earlier, region)
  if is_dipped { needed - 1 } else { needed }
}

pub spec fn touches_patch(puzzle: Puzzle, moves: [Dye], region: Int) -> Bool {
  decreases (moves.size, 1)

  any other in 0..puzzle.regions.size {
    dips_needed(puzzle, moves, other) == 0 and is_beside(puzzle, other, region)
  }
}

pub spec fn is_beside(puzzle: Puzzle, region: Int, other: Int) -> Bool {
  require 0 <= region < puzzle.regions.size

  any neighbor in puzzle.regions[region].neighbors { neighbor == other }
}
