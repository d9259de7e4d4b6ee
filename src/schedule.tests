import random
import ./helpers { FakeMemory, letters, puzzle_of }
import ./memory { Memory }
import ./model { Model, random_model }

fn noise(side: Int, seed: Int) -> Model {
  var rng = random.new(seed)
  random_model(edit rng, side, side, 5, true)
}

fn search_of(model: Model) -> Search { Search.new(puzzle_of(model.text()), none) }

test "a dive finds a solution long before the proof ends" {
  model = noise(14, 1)
  var search = search_of(model)
  run(edit search, Limits { states: 40, time: 1h, memory: 1000 })
  expect search.sifted == 40 and search.front() is not none
  expect search.best is some(moves) and model.is_solution(letters(moves))
}

test "dives don't change the par, with or without scarce dyes" {
  var model = noise(9, each(0..10))
  for letter in each("", "ab", "abcde").bytes { model.supplies[letter] = 4 }
  var diving = search_of(model), plain = search_of(model)
  run(edit diving, Limits { states: 1_000_000, time: 1h, memory: 1000 })
  while plain.front() is some(front) { plain.advance(front.depth, front.rank(), 1000) }
  expect diving.front() is none and diving.best?.size == plain.best?.size
}

test "a search that memory stops keeps its dive's solution" with Memory = FakeMemory { step: 4 } {
  model = noise(14, 1)
  var search = search_of(model)
  expect run(edit search, Limits { states: 1_000_000, time: 1h, memory: 100 })
  expect search.front() is not none
  expect search.best is some(moves) and model.is_solution(letters(moves))
}

test "a batch that doesn't fit is cut down until half of the memory is used"
    with Memory = FakeMemory {} {
  var rng = random.new(1)
  var search = search_of(random_model(edit rng, 12, 12, 26, false))
  any_rank = Rank { estimate: 1000 }
  for depth in 1..6 { search.advance(depth, any_rank, base_batch) }

  limits = Limits { states: 1_000_000, time: 1h, memory: 100 }
  var budget = Budget {
    limits,
    started: Clock.monotonic(),
    max_batch: 4000,
    room: Room.new(6),
    first_bound: 1,
  }

  expect 0 < budget.fit_batch(search, 6, any_rank, 4000) < 4000 and not budget.is_out_of_memory

  Memory.megabytes = 4
  expect budget.fit_batch(search, 6, any_rank, 4000) == 0 and budget.is_out_of_memory
}
