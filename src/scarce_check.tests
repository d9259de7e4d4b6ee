import random
import ./budget { Limits }
import ./circuit { Circuit }
import ./helpers { FakeMemory, dyes, generous, puzzle_of }
import ./memory { Memory }
import ./model { random_model }
import ./puzzle { Puzzle }
import ./scarce_orders { find_solution }
import ./solver { solve }

// Returns a level with this supply of three dyes, and the check's solution to it.
fn with_scarce_dyes(supply: Int) -> (Puzzle, List<Dye>) {
  var rng = random.new(1)
  var model = random_model(edit rng, 14, 14, 7, false)
  for letter in "abc".bytes { model.supplies[letter] = supply }
  puzzle = puzzle_of(model.text())
  (puzzle, find_solution(Circuit.new(puzzle), 1_000_000) else panic("there's enough dye"))
}

test "a check that's owed follows even one state, with few scarce uses or many" {
  (puzzle, rough) = with_scarce_dyes(each(4, 9))
  longer = rough + dyes("z")
  one_state = Limits { ..generous, states: 1 }
  (owed, not_owed) = (HeadStart { known: longer }, HeadStart { greedy: longer })
  expect solve(puzzle, owed, one_state).verdict.solution == rough
  expect solve(puzzle, not_owed, one_state).verdict.solution == longer
  expect solve(puzzle, HeadStart { ..not_owed, known: longer }, one_state).verdict.solution
    == longer

  no_search = each(Limits { ..generous, states: 0 }, Limits { ..generous, time: 0s })
  expect solve(puzzle, owed, no_search) == solve(puzzle, not_owed, no_search)
}

test "a check that's owed follows a stop by memory" with Memory = FakeMemory { step: 40 } {
  (puzzle, rough) = with_scarce_dyes(4)
  outcome =
    solve(puzzle, HeadStart { known: rough + dyes("z") }, Limits { ..generous, memory: 100 })
  expect outcome.is_out_of_memory and outcome.verdict.solution == rough
}

test "the known solution wins a tie with the check's" {
  puzzle = puzzle_of("cdb.\n..a.\nefbb\nstart 2 3\ndye b 1")
  known = dyes("bfedc")
  expect find_solution(Circuit.new(puzzle), 1_000_000) is some(rough)
    and rough != known
    and rough.size == known.size
  var search = Search.new(puzzle, known)
  search.offer_rough(search.check_scarce_dyes(1_000_000) else panic("there's enough dye"))
  expect search.best == known
}
