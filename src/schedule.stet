// The order in which the search takes its waiting states. This decides how soon the answers come,
// but it can't make one wrong, since a state that's passed over just goes on waiting.
//
// Taking the lowest bound first raises the lower bound soonest, but gives no solution until the
// very end. So it takes turns with dives, which go down through the depths and take the best states
// at each. A dive's solution keeps hopeless states out of the queue, and is the best found if the
// search is stopped.
//
// The first dive is narrow, and usually finds the par. Each later one has an allowance of states,
// which it spends from the top down, since a state that's ruled out early spares all below it.
import ./budget { Budget, Limits }
import ./family { Rank }
import ./lanes { lane_count }
import ./scarce_check { ScarceCheck }
import ./search { Search }

// For this many states in a dive's allowance, one is then taken by its bound.
const dive_share = 16

// The first dive's states fit in one block, even with ties.
const max_first_width = 300

// This is the work in a state, times the moves that a solution needs.
const large_work = 400_000

// The allowance is four times as large each time. A depth may have a quarter of what's left of it,
// and always gets a small share, so that the dive can go on to a solution.
pub const first_allowance = 150_000
const tail_share = 256

// `first_bound` is the lowest bound that the search began with.
type Schedule { budget: Budget, check: ScarceCheck, first_bound: Size }
  claim every method { @check.keeps(old @check.rough) }

// Advances the search until it's over, or has reached a limit. Returns whether that was memory.
pub fn run(edit search: Search, check: ScarceCheck, limits: Limits) -> ignorable Bool {
  claim search.follows(old search)

  // A solution from the check on scarce dyes is never lost.
  claim every Search.check_scarce_dyes(_, _) returned found {
    if found is some(moves) { search.best is some(best) and best.size <= moves.size }
  }

  first = search.front() else return false
  work_per_state = search.work_per_state()
  budget = Budget.new(limits, work_per_state)
  var schedule = Schedule { budget, check, first_bound: first.bound }

  // On a large map, even a narrow dive might not end before the time does.
  if work_per_state * first.bound > large_work { schedule.dive(edit search, 1, 0) }
  schedule.dive(edit search, first_width(work_per_state, limits.states / first.bound), 0)
  search.begin_studying()

  var allowance: Size = min(first_allowance, limits.states.ceil_div(2))
  while search.front() is not none and schedule.budget.next_batch(search) > 0 {
    invariant schedule.check.keeps(none)

    schedule.dive(edit search, allowance.ceil_div(tail_share), allowance)
    schedule.raise_bound(edit search, allowance / dive_share)
    schedule.check.after(:round(allowance), edit search, edit schedule.budget)
    allowance = min(4 * allowance, (limits.states - search.sifted).ceil_div(2))
  }

  schedule.check.after(:end, edit search, edit schedule.budget)
  schedule.budget.is_out_of_memory and search.front() is not none
}

// A small map needs only a narrow dive, and a dive has to get to the end within the limit.
fn first_width(work_per_state: Size, states_per_move: Size) -> Size {
  min((work_per_state / 100).pow(2), states_per_move / 3).clamp(1, max_first_width)
}

fn Schedule.dive(edit self, edit search: Search, min_width: Size, allowance: Size) {
  claim search.follows(old search)

  goal = search.sifted + allowance
  var depth: Size = 1
  while depth < search.depth_count() {
    width = max(min_width, (goal - search.sifted) / 4)

    // The cutoff is only about right, and many states may tie at it.
    cutoff = search.cutoff(depth, width)
    var left = width + width / 2
    while left > 0 {
      count = @budget.fit_batch(search, depth, cutoff, left)
      if count == 0 { return }
      if @advance(edit search, depth, cutoff, count) < count { break }
      left -= count
    }

    depth += 1
  }
}

// Takes states with the lowest bound.
fn Schedule.raise_bound(edit self, edit search: Search, quota: Size) {
  claim search.follows(old search)

  goal = search.sifted + quota
  while search.sifted < goal and search.front() is some(front) {
    count = @budget.fit_batch(search, front.depth, front.rank(), goal - search.sifted)
    if count == 0 { return }
    @advance(edit search, front.depth, front.rank(), count)
  }
}

// Takes a batch, and returns how many states it had.
fn Schedule.advance(
  edit self,
  edit search: Search,
  depth: Size,
  limit: Rank,
  count: Size,
) -> ignorable Size {
  claim search.follows(old search)

  taken = search.advance(depth, limit, count)

  // Each block replays the moves that it has made, and is flooded once for each that it needs.
  work = taken.ceil_div(lane_count) * search.work_per_state() * (depth + @first_bound)
  @check.after(:batch(work), edit search, edit @budget)
  taken
}
