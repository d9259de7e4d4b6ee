import ./helpers { dyes, puzzle_of, shortest_is }
import ./verdict { Verdict }

test "supplies past what the best solution uses wait for the lower ones to be settled" {
  puzzle = puzzle_of("aaaaaaaaaaa\nb.b.b.b.b.b")
  var ladder = Ladder.new(puzzle, 1) else panic("the map needs b")
  ladder.learn(puzzle.supplies, Verdict.new(dyes("bb"), 0))
  var plan = Plan.new(ladder)
  expect plan.open_rungs(ladder) == [1, 2]

  for rung in 1..=2 { plan.give_up(rung) }
  expect plan.open_rungs(ladder).is_empty()

  ladder.learn(ladder.puzzle_at(2).supplies, shortest_is("b"))
  expect plan.open_rungs(ladder) == [3]
}
