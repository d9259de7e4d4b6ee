// Keeps the process within a limit on its resident memory. What's in use is measured, and each step
// of the search says beforehand how much more it could take.
import cores
import runtime
import tasks

pub const megabyte = 1 << 20

pub type Megabytes = Int where 100 <= it <= 1_000_000

// The system's own figure for the peak won't do, as it starts at that of the parent process.
pub port Memory {
  resident() -> Int
  idle() -> Int  // This much of that has been freed, but hasn't gone back to the system yet.
}

type Runtime {}

Runtime is Memory {
  // A test's simulated machine has no figure, and never runs out.
  fn resident(self) -> Int { runtime.read(:resident) else 0 }
  fn idle(self) -> Int { runtime.read(:memory_idle) else 0 }
}

default Memory = Runtime {}

// The bytes that a step could take, and those that each core could take besides.
pub data Need { common: Int, per_core: Int = 0 }

// `peak` is the most that has been seen in use. If it `has_leftovers`, that may include what an
// earlier search has freed.
pub type Room {
  limit: Int,
  cores: Int,
  has_leftovers: Bool = false,
  used: Int = 0,
  peak: Int = 0,
  pub readonly waited: Duration = 0s,
}

// The runtime gives freed memory back once the program has been quiet for about a second. Waking
// every millisecond or so would put that off.
const release_poll = 50ms
const max_release_wait = 3s

// Waits until little freed memory is still resident, and returns how long that took. It can't just
// be counted as free, since nothing says that the next step will reuse it.
pub fn wait_for_release(limit: Int) -> ignorable Duration {
  started = Clock.monotonic()

  // It sleeps first, as the runtime's latest figures may be from before the memory was freed.
  while tasks.sleep(release_poll) is :woke {
    if Memory.idle() <= limit / 16 or Clock.monotonic() - started >= max_release_wait { break }
  }

  Clock.monotonic() - started
}

// Leaves some cores idle, if they could take more than a third of the limit between them.
pub fn limit_cores(limit: Megabytes, per_core: Int) {
  cores.at_most(max(1, limit * megabyte / 3 / per_core))
}

pub fn Room.new(megabytes: Int, has_leftovers: Bool = false) -> Room {
  Room { limit: megabytes * megabyte, cores: cores.count(), has_leftovers }
}

// Call this before asking about each step.
pub fn Room.measure(edit self) {
  @used = Memory.resident()
  @peak = max(@peak, @used)
}

pub fn Room.has(self, need: Need) -> Bool { need.common + @cores * need.per_core <= @free() }

// If the step doesn't fit beside an earlier search's leftovers, waits for them to go.
pub fn Room.clear_for(edit self, need: Need) {
  if @has(need) or not @has_leftovers { return }
  @has_leftovers = false
  @waited = wait_for_release(@limit)
  @peak = 0
  @measure()
}

// Returns whether the step fits. While it's too early to stop, that may be on fewer cores.
pub fn Room.make(edit self, need: Need) -> Bool {
  @clear_for(need)
  while not @has(need) {
    if @is_half_used() or @cores == 1 { return false }
    @cores -= 1
    cores.at_most(@cores)
  }

  true
}

// The search isn't stopped before this. The system's counts of memory can differ by a little.
pub fn Room.is_half_used(self) -> Bool { 2 * (@peak - megabyte) >= @limit }

// Some is kept back for what no step asks for: the tutor's cuts, the allocator's waste and the
// report.
fn Room.free(self) -> Int { @limit - @limit / 32 - 4 * megabyte - @used }
