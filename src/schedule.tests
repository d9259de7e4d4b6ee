import random
import ./helpers { FakeMemory, letters, puzzle_of }
import ./memory { Memory }
import ./model { Model, random_model }

fn noise(side: Int, seed: Int) -> Model {
  var rng = random.new(seed)
  random_model(edit rng, side, side, 5, true)
}

fn search_of(model: Model) -> Search { Search.new(puzzle_of(model.text()), none) }

test "a dive finds a solution long before the proof ends" {
  model = noise(14, 1)
  var search = search_of(model)
  run(edit search, ScarceCheck.new(false), Limits { states: 40, time: 1h, memory: 1000 })
  expect search.sifted == 40 and search.front() is not none
  expect search.best is some(moves) and model.is_solution(letters(moves))
}

test "dives don't change the par, with or without scarce dyes" {
  var model = noise(9, each(0..10))
  for letter in each("", "ab", "abcde").bytes { model.supplies[letter] = 4 }
  var diving = search_of(model), plain = search_of(model)
  run(edit diving, ScarceCheck.new(false), Limits { states: 1_000_000, time: 1h, memory: 1000 })
  while plain.front() is some(front) { plain.advance(front.depth, front.rank(), 1000) }
  expect diving.front() is none and diving.best?.size == plain.best?.size
}

test "a search that memory stops keeps its dive's solution" with Memory = FakeMemory { step: 4 } {
  model = noise(14, 1)
  var search = search_of(model)
  expect run(edit search, ScarceCheck.new(false), Limits {
    states: 1_000_000,
    time: 1h,
    memory: 100,
  })

  expect search.front() is not none
  expect search.best is some(moves) and model.is_solution(letters(moves))
}
