import random
import ./helpers { FakeMemory, generous, puzzle_of }
import ./memory { Memory }
import ./model { random_model }

test "a batch that doesn't fit is cut down until half of the memory is used"
    with Memory = FakeMemory {} {
  var rng = random.new(1)
  var search = Search.new(puzzle_of(random_model(edit rng, 12, 12, 26, false).text()), none)
  any_rank = Rank { estimate: 1000 }
  for depth in 1..6 { search.advance(depth, any_rank, base_batch) }

  limits = Limits { ..generous, memory: 100 }
  var budget = Budget { limits, started: Clock.monotonic(), max_batch: 4000, room: Room.new(6) }
  expect 0 < budget.fit_batch(search, 6, any_rank, 4000) < 4000 and not budget.is_out_of_memory

  Memory.megabytes = 4
  expect budget.fit_batch(search, 6, any_rank, 4000) == 0 and budget.is_out_of_memory
}
