// The order in which the search takes its waiting states. This decides how soon the answers come,
// but it can't make one wrong, since a state that's passed over just goes on waiting.
//
// Taking the lowest bound first raises the lower bound soonest, but gives no solution until the
// very end. So it takes turns with dives, which go down through the depths and take the best states
// at each. A dive's solution keeps hopeless states out of the queue, and is the best found if the
// search is stopped.
//
// The first dive is narrow, and usually finds the par. Each later one has an allowance of states,
// which it spends from the top down, since a state that's ruled out early spares all below it.
import ./family { Rank }
import ./lanes { lane_count }
import ./level { Dye }
import ./memory { Megabytes, Room }
import ./scarce_orders
import ./search { Search }

// For this many states in a dive's allowance, one is then taken by its bound.
const dive_share = 16

// The first dive's states fit in one block, even with ties.
const max_first_width = 300

// This is the work in a state, times the moves that a solution needs.
const large_work = 400_000

// The allowance is four times as large each time. A depth may have a quarter of what's left of it,
// and always gets a small share, so that the dive can go on to a solution.
const first_allowance = 150_000
const tail_share = 256

// A larger batch sifts better, but its states each take a row of memory. So batches only grow past
// this size as the search does.
const base_batch = 1 << 14

// While there's no solution, each state in a dive's allowance earns this much work for the check on
// scarce dyes. Like a batch, that check is held to about a second. With few scarce uses it takes no
// longer than that anyway, so it's always allowed to end.
const check_share = 32
const max_check_work = 1 << 28

// The check follows each round of a dive and a raise. But on a large map the first round may
// outlast the clock, so the check also comes once the batches have done this much work, which takes
// about a tenth of a second.
const patience = 1 << 28

pub type StateLimit = Int where 0 <= it <= 4_000_000_000

// With `has_leftovers`, some of the memory may still be taken by what an earlier search has freed.
pub data Limits {
  states: StateLimit,
  time: Duration,
  memory: Megabytes,
  has_leftovers: Bool = false,
}

type Budget {
  limits: Limits,
  started: MonotonicTime,
  max_batch: Size,
  room: Room,
  first_bound: Size,
  is_out_of_memory: Bool = false,
  patience_left: Int = patience,
  check_work: Size = 0,      // The check on scarce dyes needn't be run again, unless it gets more.
  rough: List<Dye>? = none,  // This is the solution that it found.
}

// The check's solution is still held, whether it was found during this call or `earlier`.
spec fn keeps_rough(rough: List<Dye>?, earlier: List<Dye>?) -> Bool {
  (earlier is none or rough == earlier)
    and every Search.check_scarce_dyes(_, _) returned found { found is none or rough == found }
}

// Advances the search until it's over, or has reached a limit. Returns whether that was memory.
//
// With `is_check_owed`, the search would have had no solution but for the designer's own.
pub fn run(edit search: Search, limits: Limits, is_check_owed: Bool = false) -> ignorable Bool {
  claim search.follows(old search)

  // A solution from the check on scarce dyes is never lost.
  claim every Search.check_scarce_dyes(_, _) returned found {
    if found is some(moves) { search.best is some(best) and best.size <= moves.size }
  }

  first = search.front() else return false
  max_batch = max_batch_for(search.work_per_state())
  var budget = Budget {
    limits,
    started: Clock.monotonic(),
    max_batch,
    room: Room.new(limits.memory, limits.has_leftovers),
    first_bound: first.bound,
  }

  // On a large map, even a narrow dive might not end before the time does.
  if search.work_per_state() * first.bound > large_work { dive(edit search, 1, 0, edit budget) }
  dive(
    edit search,
    first_width(search.work_per_state(), limits.states / first.bound),
    0,
    edit budget,
  )
  search.begin_studying()

  var allowance: Size = min(first_allowance, limits.states.ceil_div(2))
  while search.front() is not none and budget.next_batch(search) > 0 {
    invariant keeps_rough(budget.rough, none)

    dive(edit search, allowance.ceil_div(tail_share), allowance, edit budget)
    raise_bound(edit search, allowance / dive_share, edit budget)
    check_if_unsolved(edit search, allowance, edit budget)

    // A rough solution stops the search from studying, so a round's dives get to find their own.
    if search.best is none and budget.rough is some(moves) { search.offer_rough(moves) }

    allowance = min(4 * allowance, (limits.states - search.sifted).ceil_div(2))
  }

  if is_check_owed { check_after_stop(edit search, edit budget) }
  if budget.rough is some(moves) { search.offer_rough(moves) }
  budget.is_out_of_memory and search.front() is not none
}

// A small map needs only a narrow dive, and a dive has to get to the end within the limit.
fn first_width(work_per_state: Size, states_per_move: Size) -> Size {
  min((work_per_state / 100).pow(2), states_per_move / 3).clamp(1, max_first_width)
}

fn dive(edit search: Search, min_width: Size, allowance: Size, edit budget: Budget) {
  claim search.follows(old search), keeps_rough(budget.rough, old budget.rough)

  goal = search.sifted + allowance
  var depth: Size = 1
  while depth < search.depth_count() {
    width = max(min_width, (goal - search.sifted) / 4)

    // The cutoff is only about right, and many states may tie at it.
    cutoff = search.cutoff(depth, width)
    var left = width + width / 2
    while left > 0 {
      count = budget.fit_batch(search, depth, cutoff, left)
      if count == 0 { return }
      if advance(edit search, depth, cutoff, count, edit budget) < count { break }
      left -= count
    }

    depth += 1
  }
}

// Takes states with the lowest bound.
fn raise_bound(edit search: Search, quota: Size, edit budget: Budget) {
  claim search.follows(old search), keeps_rough(budget.rough, old budget.rough)

  goal = search.sifted + quota
  while search.sifted < goal and search.front() is some(front) {
    count = budget.fit_batch(search, front.depth, front.rank(), goal - search.sifted)
    if count == 0 { return }
    advance(edit search, front.depth, front.rank(), count, edit budget)
  }
}

// Takes a batch, and returns how many states it had.
fn advance(
  edit search: Search,
  depth: Size,
  limit: Rank,
  count: Size,
  edit budget: Budget,
) -> ignorable Size {
  claim search.follows(old search), keeps_rough(budget.rough, old budget.rough)

  taken = search.advance(depth, limit, count)
  if budget.patience_left > 0 {
    // Each block replays the moves that it has made, and is flooded once for each that it needs.
    budget.patience_left -= taken.ceil_div(lane_count) * search.work_per_state()
      * (depth + budget.first_bound)
    if budget.patience_left <= 0 { check_if_unsolved(edit search, first_allowance, edit budget) }
  }

  taken
}

fn check_if_unsolved(edit search: Search, allowance: Size, edit budget: Budget) {
  claim search.follows(old search), keeps_rough(budget.rough, old budget.rough)

  if search.best is not none or search.front() is none or budget.rough is not none { return }
  work = check_work_for(search, allowance)
  if work <= budget.check_work or not budget.allows_check(search) { return }
  budget.check_work = work
  budget.rough = search.check_scarce_dyes(work)

  // No dive could beat one that meets the lowest bound.
  if budget.rough is some(moves) and moves.size == search.front()?.bound {
    search.offer_rough(moves)
  }
}

// Gives the check as much work as a search with no solution could ever have had under these limits.
// It can't beat a proved par, so it's only run once the search has been stopped.
fn check_after_stop(edit search: Search, edit budget: Budget) {
  claim search.follows(old search), keeps_rough(budget.rough, old budget.rough)

  if search.front() is none or search.sifted == 0 or budget.rough is not none { return }

  // With few uses, it fits in the memory that's kept back for the report.
  if not scarce_orders.is_quick(search.expander.circuit) and not budget.has_room_for_check(search) {
    return
  }

  allowance = max(first_allowance, budget.limits.states.ceil_div(2))
  budget.rough = search.check_scarce_dyes(check_work_for(search, allowance))
}

fn check_work_for(search: Search, allowance: Size) -> Size {
  if scarce_orders.is_quick(search.expander.circuit) { return Size.largest() }
  min(allowance * check_share, max_check_work)
}

fn Budget.is_spent(self) -> Bool {
  @is_out_of_memory or Clock.monotonic() - @started - @room.waited >= @limits.time
}

// Returns how many states the next batch may have, which is 0 once a limit has been reached.
fn Budget.next_batch(self, search: Search) -> Size {
  if @is_spent() { return 0 }
  min(min(@max_batch, base_batch + search.sifted / 64), @limits.states - search.sifted)
}

// Returns how many of the wanted states at a depth to take, which is 0 once a limit has been
// reached. A smaller batch would change the counts that are printed, so one that doesn't fit in
// memory stops the search, unless it's too early for that.
fn Budget.fit_batch(edit self, search: Search, depth: Size, limit: Rank, wanted: Size) -> Size {
  var count = min(@next_batch(search), wanted)
  if count == 0 { return 0 }

  most = search.advance_need(depth, limit, count, is_close: false) else return count
  @room.measure()
  if @room.has(most) { return count }

  while search.advance_need(depth, limit, count, is_close: true) is some(need)
      and not @room.make(need) {
    if @room.is_half_used() or count == 1 {
      @is_out_of_memory = true
      return 0
    }

    count /= 2
  }

  count
}

// The check always fits in half of the memory, so it can't stop the search too early.
fn Budget.allows_check(edit self, search: Search) -> Bool {
  if @is_spent() { return false }
  @is_out_of_memory = not @has_room_for_check(search)
  not @is_out_of_memory
}

fn Budget.has_room_for_check(edit self, search: Search) -> Bool {
  need = scarce_orders.memory_need(search.expander.circuit)
  @room.measure()
  @room.clear_for(need)
  @room.has(need)
}

// The clock is only read between batches, so each is held to about a second of one core's work. It
// isn't timed, since the answer would then differ between runs.
fn max_batch_for(work_per_state: Size) -> Size { (1 << 32) / max(work_per_state, 1 << 14) }
