import random
import ./greedy { Greedy }
import ./helpers { FakeMemory, comb, generous, letters, puzzle_of, shortest_is }
import ./memory { Memory }
import ./model { Model, Recipe, random_model }
import ./reference { shortest_solution }

// The verdict has a solution that the model accepts, in as many moves as its par.
fn is_solved(model: Model, verdict: Verdict) -> Bool {
  moves = verdict.solution else return false
  model.is_solution(letters(moves)) and verdict.par.moves() == moves.size
}

type FewStates = Int where 0 <= it <= 30

test "a verdict is true, wherever the search is stopped" (recipe: Recipe, states: FewStates) {
  model = recipe.model()
  puzzle = puzzle_of(model.text())
  outcome = solve(
    puzzle,
    HeadStart { greedy: Greedy.play(puzzle).solution() },
    Limits { ..generous, states },
  )
  expect outcome.sifted <= states
  expect outcome.verdict.solution is none or is_solved(model, outcome.verdict)

  shortest = model.shortest()
  match outcome.verdict.par {
    :shortest(moves) => expect shortest == moves
    :best_found(moves, at_least) => {
      expect shortest is some(par) and at_least <= par and at_least < moves
      expect outcome.sifted == states
    }
    :unsolvable => expect shortest is none
    :undecided(at_least) => expect at_least <= (shortest else at_least) and outcome.sifted == states
  }
}

type Growth = Int where 1 <= it <= 100

test "memory either changes nothing, or stops the search past half way with a true verdict" (
  recipe: Recipe,
  step: Growth,
) with Memory = FakeMemory {} {
  model = recipe.model()
  puzzle = puzzle_of(model.text())
  whole = solve(puzzle, HeadStart {}, generous)
  Memory.step = step
  outcome = solve(puzzle, HeadStart {}, Limits { ..generous, memory: 100 })
  if not outcome.is_out_of_memory {
    expect outcome == whole and Memory.megabytes < 100
    return
  }

  expect 50 <= Memory.megabytes < 100 + step
  expect outcome.verdict.par is :best_found(_, at_least) | :undecided(at_least)
    and at_least <= (model.shortest() else at_least)
  expect outcome.verdict.solution is none or is_solved(model, outcome.verdict)
}

test "greedy play never beats the par" (recipe: Recipe, states: FewStates) {
  puzzle = puzzle_of(recipe.model().text())
  greedy = Greedy.play(puzzle).solution() else return
  verdict = solve(puzzle, HeadStart { greedy }, Limits { ..generous, states }).verdict
  expect verdict.solution is some(moves) and moves.size <= greedy.size
}

test "with no time, nothing is sifted" {
  outcome = solve(puzzle_of("abcb"), HeadStart {}, Limits { ..generous, time: 0s })
  expect outcome == Outcome { verdict: Verdict.new(none, 3), sifted: 0, dropped: 0 }
  expect outcome.verdict.par == :undecided(3)
}

test "a level fits its mask, on each side of each width" {
  bits = 64 * each(1, 2, 3, 4, 8, 16, 32, 64) + each(0, 1)
  expect solve(comb(bits - 1), HeadStart {}, generous).verdict == shortest_is("b")
}

// Generated recipes are mostly so small that nearly every move is forced.
test "the par is the model's on larger maps, with or without scarce dyes" {
  var rng = random.new(each(0..20))
  var model = random_model(edit rng, 6, 6, 4, rng.below(2) == 0)
  for letter in each("", "abcd").bytes { model.supplies[letter] = 2 + rng.below(3) }
  verdict = solve(puzzle_of(model.text()), HeadStart {}, generous).verdict
  if model.shortest() is some(par) {
    expect verdict.par == :shortest(par) and is_solved(model, verdict)
  } else {
    expect verdict.par is :unsolvable
  }
}

// Solves the level as main does, both in full and with the search stopped at several points.
fn check_verdicts(model: Model, par: Size?) -> Outcome {
  puzzle = puzzle_of(model.text())
  greedy = Greedy.play(puzzle).solution()
  whole = solve(puzzle, HeadStart { greedy }, generous)
  if par is some(moves) {
    expect whole.verdict.par == :shortest(moves) and is_solved(model, whole.verdict)
  } else {
    expect whole.verdict.par is :unsolvable
  }

  for share in [2, 10, 100] {
    match solve(
      puzzle,
      HeadStart { greedy },
      Limits { ..generous, states: whole.sifted / share },
    ).verdict.par {
      :shortest(moves) => expect moves == par
      :unsolvable => expect par is none
      :best_found(_, at_least) | :undecided(at_least) => expect at_least <= (par else at_least)
    }
  }

  whole
}

test "the verdicts are the reference's on maps of ordinary size" {
  (side, colors, has_two_dips, seed) = each(
    (12, 6, true, 1),
    (14, 6, false, 1),
    (10, 9, false, 2),
    (15, 4, true, 3),
    (32, 4, false, 1),
  )

  var rng = random.new(seed)
  model = random_model(edit rng, side, side, colors, has_two_dips)
  _ = check_verdicts(model, shortest_solution<16>(model)?.size)
}

test "the verdicts are the reference's where the dye is only just enough, or only just too little" {
  set_time_limit(120s)
  var solvable_count = 0, searched_in_vain = 0
  for seed in 0..20 {
    var rng = random.new(seed)
    var model = random_model(edit rng, 12, 12, 5, seed % 2 == 0)
    for letter in "abcde".bytes {
      model.supplies[letter] = 3 + rng.below(2) + Int(seed % 2 == 0)
    }

    par = shortest_solution<4>(model)?.size
    outcome = check_verdicts(model, par)
    solvable_count += Int(par is not none)
    searched_in_vain += Int(par is none and outcome.sifted > 100)
  }

  expect solvable_count >= 3 and searched_in_vain >= 3
}

// This needs no second solver, so it trusts none of the bounds.
test "the dye that a shortest solution uses is enough for the par, and any less is too little" {
  var rng = random.new(each(0..4))
  var model = random_model(edit rng, 14, 14, 6, each(false, true))
  verdict = solve(puzzle_of(model.text()), HeadStart {}, generous).verdict
  moves = verdict.solution else panic("no dye is scarce")
  expect verdict.par == :shortest(moves.size)
  for letter in "abcdef".bytes {
    model.supplies[letter] = letters(moves).count(move => move == letter)
  }

  _ = check_verdicts(model, moves.size)

  model.supplies[letters(moves)[0]] -= 1
  expect solve(puzzle_of(model.text()), HeadStart {}, generous).verdict.par is :unsolvable
}

// Hangs corridors of the dyes x, y and z from the right of the map. Each dye has enough uses for
// any one corridor, so it comes down to whether one order of play suits them all.
fn with_corridors(model: Model, seed: Int) -> Model {
  var rng = random.new(seed), rows = model.rows.map(row => row + "....")
  var supplies = Map<u8, Int>()
  for row in [0, 2, 4] {
    var corridor = List<u8>(), dye = rng.below(3)
    for _ in 0..4 {
      dye = (dye + 1 + rng.below(2)) % 3
      corridor.push(u8('x' + dye))
    }

    rows[row] = model.rows[row] + corridor.utf8_lossy()
    for letter in corridor {
      supplies[letter] = max(supplies.get(letter) else 0, corridor.count(each => each == letter))
    }
  }

  Model { ..model, rows, supplies }
}

// Dyes that never run out can't change whether there's a solution. So the model, which could never
// search the noise, is asked about one plain region in its place.
test "a few scarce uses are found to be enough or too little, however busy the rest of the map is" {
  seed = each(0..16)
  var rng = random.new(seed)
  busy = with_corridors(random_model(edit rng, 18, 18, 6, seed % 2 == 0), seed)
  plain = with_corridors(Model { rows: List.filled(5, "a"), start: (0, 0), supplies: Map() }, seed)
  verdict =
    solve(puzzle_of(busy.text()), HeadStart {}, Limits { ..generous, states: 10_000 }).verdict
  if plain.shortest() is none {
    expect verdict.par is :unsolvable
  } else {
    expect is_solved(busy, verdict)
  }
}

// Here the scarce dyes are all over the map, so the moves that look best tend to waste them.
test "a level with a few scarce uses always gets a solution, or is called unsolvable" {
  set_time_limit(120s)
  var solvable_count = 0
  for seed in 0..30 {
    var rng = random.new(seed)
    var model = random_model(edit rng, 20, 20, 7, false)
    for letter in "abc".bytes { model.supplies[letter] = 2 + Int(letter == 'a') }
    verdict =
      solve(puzzle_of(model.text()), HeadStart {}, Limits { ..generous, states: 10_000 }).verdict
    if verdict.par is :unsolvable { continue }
    expect is_solved(model, verdict)
    solvable_count += 1
  }

  expect solvable_count == 28
}
