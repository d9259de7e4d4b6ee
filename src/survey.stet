// The searches behind --supplies. Their order decides how soon the rows are settled, but it can't
// make one wrong.
import ./circuit { bits_needed, scarce_supplies }
import ./greedy { Greedy }
import ./ladder { Ladder, with_supply }
import ./level { Dye, dye_count }
import ./plan { Plan }
import ./puzzle { Puzzle }
import ./schedule { Limits }
import ./solver { Outcome, Verdict, max_bits, solve }

// There's a ladder for each dye that some region needs.
pub type Survey {
  pub readonly ladders: List<Ladder>,
  sifted: Int = 0,
  pub readonly is_out_of_memory: Bool = false,
}

// `outcome` is that of the level as written. The limits are for all of the searches together.
pub fn Survey.run(puzzle: Puzzle, outcome: Outcome, limits: Limits) -> Survey {
  started = Clock.monotonic()
  var survey = Survey.new(puzzle)
  survey.learn(puzzle, outcome.verdict)
  for number in 0..survey.ladders.size {
    var plan = Plan.new(puzzle, survey.ladders[number])
    while plan.next(survey.ladders[number]) is some(rung) {
      time = limits.time - (Clock.monotonic() - started)
      if time <= 0s { return survey }
      left = Limits { ..limits, states: limits.states - survey.sifted, time }
      survey.search(puzzle, number, rung, left)
    }
  }

  survey
}

pub fn Survey.is_settled(self) -> Bool {
  @ladders.all(ladder => ladder.rungs.all(par => par.is_settled()))
}

fn Survey.new(puzzle: Puzzle) -> Survey {
  var ladders = List<Ladder>()
  for dye in 0..dye_count { ladders.push(Ladder.new(puzzle, dye) else continue) }
  Survey { ladders }
}

fn Survey.search(edit self, puzzle: Puzzle, number: Size, rung: Size, limits: Limits) {
  ladder = @ladders[number]
  varied = ladder.puzzle_at(puzzle, rung)
  outcome = solve(varied, Greedy.play(varied).solution(), limits)
  @learn(varied, outcome.verdict)
  @sifted += outcome.sifted
  if outcome.is_out_of_memory { @is_out_of_memory = true }
}

fn Survey.learn(edit self, searched: Puzzle, verdict: Verdict) {
  supplies = scarce_supplies(searched)
  for edit ladder in @ladders { ladder.learn(supplies, verdict) }
}
