// Why moves that each dip something can't play a dye more often than its color needs dips.
part of known

// How many dips of the dye the first `count` regions still need.
spec fn dips_left(puzzle: Puzzle, moves: [Dye], dye: Int, count: Int) -> Int {
  require count <= puzzle.regions.size
  claim result >= 0

  if count <= 1 { return 0 }
  own = if puzzle.regions[count - 1].paint.dye == dye {
    dips_needed(puzzle, moves, count - 1)
  } else {
    0
  }

  dips_left(puzzle, moves, dye, count - 1) + own
}

proof fn all_dips_are_left(puzzle: Puzzle, dye: Int, count: Int) {
  require 0 < count <= puzzle.regions.size
  claim dips_left(puzzle, [], dye, count)
    == puzzle.regions[1..count].sum(region => if region.paint.dye == dye {
      region.paint.dips
    } else {
      0
    })

  if count > 1 { all_dips_are_left(puzzle, dye, count - 1) }
}

proof fn each_move_takes_a_dip(puzzle: Puzzle, moves: [Dye], dye: Int, played: Int) {
  require played >= 0, all_dip(puzzle, moves, played)
  claim moves[..played].count(move => move == dye)
      + dips_left(puzzle, moves[..played], dye, puzzle.regions.size)
    <= dips_left(puzzle, moves[..0], dye, puzzle.regions.size)

  if played > 0 {
    each_move_takes_a_dip(puzzle, moves, dye, played - 1)
    (earlier, later) = (moves[..played - 1], moves[..played])
    prove later[..later.size - 1] == earlier, dips_something(puzzle, moves, played - 1)
    prove every count in 0..puzzle.regions.size + 1 {
      dips_left(puzzle, later, dye, count) + Int(
        moves[played - 1] == dye and any region in 0..count {
          dips_needed(puzzle, later, region) < dips_needed(puzzle, earlier, region)
        }
      ) <= dips_left(puzzle, earlier, dye, count)
    }
  }
}
