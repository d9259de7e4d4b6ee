// The searches behind --supplies. Their order decides how soon the rows are settled, but it can't
// make one wrong.
//
// They're made in passes, where the dyes take turns and each search gets a share of the limits. So
// a hard supply can't starve the others. It's searched again in the next pass, with a larger share.
import ./budget { Limits }
import ./circuit { check_size, scarce_supplies }
import ./greedy { Greedy }
import ./head_start { HeadStart }
import ./known { fits_dips }
import ./ladder { Ladder, is_bound_on }
import ./level { Dye, dye_count }
import ./memory { megabyte, wait_for_release }
import ./plan { Plan }
import ./puzzle { Puzzle }
import ./rules { dips_needed, dyes_all }
import ./solver { Outcome, solve }
import ./verdict { Verdict }

// At first, the limits are split into this many shares for each dye.
const shares_per_dye = 8

// A search that's stopped has to start again, so each pass's share is at least this many times the
// last.
const share_growth = 4

// There's a ladder for each dye that some region needs. The limits are for all searches together.
pub type Survey {
  pub readonly puzzle: read Puzzle,
  pub readonly ladders: List<Ladder>,
  limits: Limits,
  started: MonotonicTime,
  sifted: Int = 0,
  pub readonly is_out_of_memory: Bool = false,
}
  claim every ladder in @ladders { ladder.puzzle == @puzzle }
  claim every method {
    @puzzle == old @puzzle and every moves: List<Dye> {
      if (old self).counts(moves) { @counts(moves) }
    }
  }

// The moves count on every rung that allows them, of every dye.
pub spec fn Survey.counts(self, moves: [Dye]) -> Bool {
  every ladder in @ladders { ladder.counts(moves) }
}

// `outcome` is that of the level as written. `known` is the designer's own solution, which may take
// less of some dye than the outcome's does.
pub fn Survey.run(puzzle: Puzzle, outcome: Outcome, known: List<Dye>?, limits: Limits) -> Survey {
  proved require outcome.verdict.is_true_of(puzzle)
  proved require if known is some(moves) { dyes_all(puzzle, moves) and fits_dips(puzzle, moves) }
  claim result.puzzle == puzzle, if known is some(moves) { result.counts(moves) }

  // This comes before the clock starts, since it could take all of a short limit on time.
  if outcome.is_out_of_memory { wait_for_release(limits.memory * megabyte) }

  var survey = Survey.new(puzzle, Limits { ..limits, has_leftovers: true })
  survey.learn(puzzle, outcome.verdict)
  if known is some(moves) { survey.learn_solution(moves) }
  if not survey.is_settled() { survey.search_all() }
  survey
}

pub fn Survey.is_settled(self) -> Bool {
  @ladders.all(ladder => ladder.rungs.all(par => par.is_settled()))
}

fn Survey.new(puzzle: Puzzle, limits: Limits) -> Survey {
  var ladders = List<Ladder>()
  for dye in 0..dye_count { ladders.push(Ladder.new(puzzle, dye) else continue) }
  Survey { puzzle, ladders, limits, started: Clock.monotonic() }
}

fn Survey.search_all(edit self) {
  var plans = @ladders.map(ladder => Plan.new(ladder))

  // Even with no states, a search has a bound, and sees if a dye can't get through its own walls.
  @pass(edit plans, Limits { ..@limits, states: 0 })
  if @limits.states == 0 { return }

  var share = part_of(@limits, shares_per_dye * plans.size)
  while @pass(edit plans, share) {
    var open_count = 0
    for number, plan in plans { open_count += plan.open_rungs(@ladders[number]).size }
    if open_count == 0 { return }

    even = part_of(@left(), open_count)
    share.states = min(max(share_growth * share.states, even.states), @limits.states)
    share.time = max(share_growth * share.time, even.time)
  }
}

// This rounds up, so that a share is never too small to grow.
fn part_of(limits: Limits, parts: Int) -> Limits {
  Limits { ..limits, states: limits.states.ceil_div(parts), time: limits.time / parts + 1us }
}

fn Survey.left(self) -> Limits {
  time = @limits.time - (Clock.monotonic() - @started)
  Limits { ..@limits, states: @limits.states - @sifted, time }
}

// Returns false if the limits ran out before the pass did.
fn Survey.pass(edit self, edit plans: [Plan], share: Limits) -> ignorable Bool {
  is_glance = share.states == 0
  var turns = Deque<Size>()
  for number, edit plan in plans {
    plan.begin_pass()
    turns.push_back(number)
  }

  while turns.pop_front() is some(number) {
    rung = plans[number].next(@ladders[number], is_glance) else continue
    left = @left()
    if left.time <= 0s or (left.states == 0 and not is_glance) { return false }

    limits = Limits {
      ..left,
      states: min(share.states, left.states),
      time: min(share.time, left.time),
    }

    if @search(number, rung, limits).is_out_of_memory {
      @is_out_of_memory = true
      plans[number].give_up(rung)
    }

    turns.push_back(number)
  }

  true
}

fn Survey.search(edit self, number: Size, rung: Size, limits: Limits) -> Outcome {
  varied = @ladders[number].puzzle_at(rung)
  check_size(varied) catch _ { panic("a plan has only supplies that fit the mask") }
  outcome = solve(varied, HeadStart { greedy: Greedy.play(varied).solution() }, limits)
  @learn(varied, outcome.verdict)
  @sifted += outcome.sifted
  outcome
}

fn Survey.learn(edit self, searched: Puzzle, verdict: Verdict) {
  proved require searched.regions == @puzzle.regions, verdict.is_true_of(searched)

  supplies = scarce_supplies(searched)
  prove every moves: List<Dye> { dyes_all(searched, moves) == dyes_all(@puzzle, moves) } by {
    supplies_change_no_dip(searched, @puzzle, moves)
  }

  for edit ladder in @ladders { ladder.learn(supplies, verdict) }
}

fn Survey.learn_solution(edit self, moves: [Dye]) {
  proved require dyes_all(@puzzle, moves), fits_dips(@puzzle, moves)
  claim @counts(moves)

  for edit ladder in @ladders { ladder.learn_solution(moves) }
}

proof fn supplies_change_no_dip(one: Puzzle, other: Puzzle, moves: [Dye]) {
  require one.regions == other.regions
  claim every region in 0..one.regions.size {
    dips_needed(one, moves, region) == dips_needed(other, moves, region)
  }

  if moves.size > 0 {
    earlier = moves[..moves.size - 1]
    supplies_change_no_dip(one, other, earlier)
  }
}
