import random
import ./helpers { FakeMemory, dyes, generous, puzzle_of }
import ./ladder { Row }
import ./memory { Memory }
import ./model { Recipe }
import ./par { Par }

fn outcome_of(puzzle: Puzzle, limits: Limits) -> Outcome {
  solve(puzzle, HeadStart { greedy: Greedy.play(puzzle).solution() }, limits)
}

// Having no number of moves is worse than having any.
fn is_no_worse(moves: Int?, other: Int?) -> Bool {
  most = other else return true
  moves is some(count) and count <= most
}

type FewStates = Int where 0 <= it <= 100

test "the rows are true and agree, wherever the searches are stopped" (
  recipe: Recipe,
  states: FewStates,
  has_time: Bool,
) {
  model = recipe.model()
  puzzle = puzzle_of(model.text())
  limits = Limits { ..generous, states, time: if has_time { 1h } else { 0s } }
  outcome = outcome_of(puzzle, limits)
  survey = Survey.run(puzzle, outcome, none, limits)
  expect survey.sifted <= states
  for ladder in survey.ladders {
    pars = model.pars_by_supply(u8('a' + ladder.dye))
    var above = Par.unsolvable
    for row in ladder.rows() {
      (best, at_least) = (row.par.moves(), row.par.at_least())
      for supply in [row.low, row.high else pars.size] {
        par = pars[min(supply, pars.size - 1)]
        expect is_no_worse(at_least, par) and is_no_worse(par, best)
      }

      expect row.par.is_settled() == (best == at_least)
      expect is_no_worse(best, above.moves()) and is_no_worse(at_least, above.at_least())
      if row.has(puzzle.supplies[ladder.dye]) {
        own = outcome.verdict.par
        expect is_no_worse(best, own.moves()) and is_no_worse(own.at_least(), at_least)
      }

      above = row.par
    }
  }
}

test "known moves count in each row that allows them, and leave the rows true" (
  recipe: Recipe,
  states: FewStates,
  has_time: Bool,
) {
  model = recipe.model()
  var rng = random.new(recipe.seed)
  known = model.random_play(edit rng)
  if not model.can_afford(known) { return }

  puzzle = puzzle_of(model.text())
  limits = Limits { ..generous, states, time: if has_time { 1h } else { 0s } }
  for ladder in Survey.run(puzzle, outcome_of(puzzle, generous), dyes(known), limits).ladders {
    letter = u8('a' + ladder.dye)
    pars = model.pars_by_supply(letter)
    for row in ladder.rows() {
      expect is_no_worse(pars[min(row.low, pars.size - 1)], row.par.moves())
      if is_no_worse(known.count(move => move == letter), row.high) {
        expect is_no_worse(row.par.moves(), known.size)
      }
    }
  }
}

test "a supply that can't run out is as good as no limit, without another search" {
  puzzle = puzzle_of("abcb\ndye b {each(2, 1000)}\ndye c 1")
  survey = Survey.run(puzzle, outcome_of(puzzle, generous), none, Limits { ..generous, time: 0s })
  expect survey.ladders[0].rows().last() == Row { low: 2, high: none, par: :shortest(3) }
}

test "a supply that's too large for the mask stays unsettled, but the largest that fits doesn't" {
  // The corridor needs five uses of c, and the teeth leave only two bits to spare.
  teeth = circuit.max_bits - 12
  puzzle = puzzle_of("{"aa".repeat(teeth)}cdcdcdcdc\n{"b.".repeat(teeth)}.........")
  var survey = Survey.new(puzzle, generous)
  survey.ladders.retain(ladder => ladder.dye == 2)
  survey.learn(puzzle, outcome_of(puzzle, generous).verdict)
  survey.search_all()
  expect survey.ladders[0].rows() == [
    Row { low: 0, high: 2, par: :unsolvable },
    Row { low: 3, high: 4, par: :undecided(10) },
    Row { low: 5, high: none, par: :shortest(10) },
  ]
}

test "memory that one search has finished with doesn't stop the next" with Memory = FakeMemory {} {
  // The wait is longer than either a search's share of the time, or all of it.
  (time, is_out_of_memory) = each((1s, false), (100ms, true))
  puzzle = puzzle_of("dye b 3\nbAb.A\nBcCca\nBbbCb\n")
  outcome = Outcome { ..outcome_of(puzzle, generous), is_out_of_memory }
  Memory.leftovers = 95
  survey = Survey.run(puzzle, outcome, none, Limits { ..generous, time, memory: 100 })
  expect survey.is_settled() and not survey.is_out_of_memory
}
