import random
import ./head_start { HeadStart }
import ./helpers { FakeMemory, generous, letters, puzzle_of }
import ./memory { Memory }
import ./model { Model, random_model }

fn noise(side: Int, seed: Int) -> Model {
  var rng = random.new(seed)
  random_model(edit rng, side, side, 5, true)
}

fn search_of(model: Model) -> Search { Search.new(puzzle_of(model.text()), none) }

// Returns whether memory stopped the search.
fn run_within(edit search: Search, limits: Limits) -> ignorable Bool {
  run(edit search, ScarceCheck.new(HeadStart {}), limits)
}

test "a dive finds a solution long before the proof ends" {
  model = noise(14, 1)
  var search = search_of(model)
  run_within(edit search, Limits { ..generous, states: 40 })
  expect search.sifted == 40 and search.front() is not none
  expect search.best is some(moves) and model.is_solution(letters(moves))
}

test "dives don't change the par, with or without scarce dyes" {
  var model = noise(9, each(0..10))
  for letter in each("", "ab", "abcde").bytes { model.supplies[letter] = 4 }
  var diving = search_of(model), plain = search_of(model)
  run_within(edit diving, generous)
  while plain.front() is some(front) { plain.advance(front.depth, front.rank(), 1000) }
  expect diving.front() is none and diving.best?.size == plain.best?.size
}

test "a search that memory stops keeps its dive's solution" with Memory = FakeMemory { step: 4 } {
  model = noise(14, 1)
  var search = search_of(model)
  expect run_within(edit search, Limits { ..generous, memory: 100 })
  expect search.front() is not none
  expect search.best is some(moves) and model.is_solution(letters(moves))
}
