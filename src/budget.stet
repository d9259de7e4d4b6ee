// Keeps one search within its limits on states, time and memory.
import ./family { Rank }
import ./memory { Megabytes, Need, Room }
import ./search { Search }

// A larger batch sifts better, but its states each take a row of memory. So batches only grow past
// this size as the search does.
const base_batch = 1 << 14

pub type StateLimit = Int where 0 <= it <= 4_000_000_000

// With `has_leftovers`, some of the memory may still be taken by what an earlier search has freed.
pub data Limits {
  states: StateLimit,
  time: Duration,
  memory: Megabytes,
  has_leftovers: Bool = false,
}

pub type Budget {
  pub readonly limits: Limits,
  started: MonotonicTime,
  max_batch: Size,
  room: Room,
  pub readonly is_out_of_memory: Bool = false,
}

// Starts the clock.
pub fn Budget.new(limits: Limits, work_per_state: Size) -> Budget {
  Budget {
    limits,
    started: Clock.monotonic(),
    max_batch: max_batch_for(work_per_state),
    room: Room.new(limits.memory, limits.has_leftovers),
  }
}

fn Budget.is_spent(self) -> Bool {
  @is_out_of_memory or Clock.monotonic() - @started - @room.waited >= @limits.time
}

// Returns how many states the next batch may have, which is 0 once a limit has been reached.
pub fn Budget.next_batch(self, search: Search) -> Size {
  if @is_spent() { return 0 }
  min(min(@max_batch, base_batch + search.sifted / 64), @limits.states - search.sifted)
}

// Returns how many of the wanted states at a depth to take, which is 0 once a limit has been
// reached. A smaller batch would change the counts that are printed, so one that doesn't fit in
// memory stops the search, unless it's too early for that.
pub fn Budget.fit_batch(edit self, search: Search, depth: Size, limit: Rank, wanted: Size) -> Size {
  var count = min(@next_batch(search), wanted)
  if count == 0 { return 0 }

  most = search.advance_need(depth, limit, count, is_close: false) else return count
  @room.measure()
  if @room.has(most) { return count }

  while search.advance_need(depth, limit, count, is_close: true) is some(need)
      and not @room.make(need) {
    if @room.is_half_used() or count == 1 {
      @is_out_of_memory = true
      return 0
    }

    count /= 2
  }

  count
}

// Returns whether there's time and memory for a step that isn't a batch. A lack of memory stops the
// search.
pub fn Budget.allows_step(edit self, need: Need) -> Bool {
  if @is_spent() { return false }
  @is_out_of_memory = not @has_room_for(need)
  not @is_out_of_memory
}

pub fn Budget.has_room_for(edit self, need: Need) -> Bool {
  @room.measure()
  @room.clear_for(need)
  @room.has(need)
}

// The clock is only read between batches, so each is held to about a second of one core's work. It
// isn't timed, since the answer would then differ between runs.
fn max_batch_for(work_per_state: Size) -> Size { (1 << 32) / max(work_per_state, 1 << 14) }
