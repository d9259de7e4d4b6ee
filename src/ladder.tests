import ./helpers { puzzle_of, shortest_is }

const map = "bAb.A\nBcCca\nBbbCb\n"

fn ladder_of_b(puzzle: Puzzle) -> Ladder { Ladder.new(puzzle, 1) else panic("the map needs b") }

fn supplies(dye_lines: Str) -> Supplies { puzzle_of(map + dye_lines).supplies }

fn row(low: Size, high: Size?, par: Par) -> Row { Row { low, high, par } }

test "a dye that only the start has, or that no region has, gets no ladder" {
  expect Ladder.new(puzzle_of("Ab\ndye c 1"), each(0, 2)) is none
}

test "a solution counts from the dye that it uses, and a bound up to the dye that was searched" {
  puzzle = puzzle_of(map)
  var ladder = ladder_of_b(puzzle)
  ladder.learn(supplies("dye b 3"), shortest_is("aacbccbcaaa"))
  expect ladder.rows() == [
    row(0, 0, :unsolvable),
    row(1, 1, :undecided(11)),
    row(2, 3, :shortest(11)),
    row(4, none, :best_found(11, 0)),
  ]

  ladder.learn(supplies("dye b 1"), Verdict.new(none, none))
  ladder.learn(supplies(""), Verdict.new(none, 9))
  expect ladder.rows()
    == [row(0, 1, :unsolvable), row(2, 3, :shortest(11)), row(4, none, :best_found(11, 9))]
}

test "a search with less of another dye gives its solution, but not its bound" {
  puzzle = puzzle_of(map)
  var ladder = ladder_of_b(puzzle)
  ladder.learn(supplies("dye b 3\ndye c 4"), shortest_is("aacbccbcaaa"))
  expect ladder.rows()[1..] == [row(1, 1, :undecided(0)), row(2, none, :best_found(11, 0))]
}

test "a search that used more of another dye gives its bound, but not its solution" {
  puzzle = puzzle_of(map + "dye a 4")
  var ladder = ladder_of_b(puzzle)
  ladder.learn(supplies("dye b 3"), shortest_is("aacbccbcaaa"))
  expect ladder.rows()[1..] == [row(1, 3, :undecided(11)), row(4, none, :undecided(0))]
}

test "only the last row has the level with no limit" {
  supply: Size? = each(none, 1, 2, 3, 4)
  expect row(2, 3, :unsolvable).has(supply) == (supply == 2 or supply == 3)
  expect row(2, none, :unsolvable).has(supply) == (supply != 1)
}
