// Keeps the process within a limit on its resident memory. What's in use is measured, and each step
// of the search says beforehand how much more it could take.
import cores
import runtime

pub const megabyte = 1 << 20

pub type Megabytes = Int where 100 <= it <= 1_000_000

// The system's own figure for the peak won't do, as it starts at that of the parent process.
pub port Memory {
  resident() -> Int
}

type Runtime {}

Runtime is Memory {
  // A test's simulated machine has no figure, and never runs out.
  fn resident(self) -> Int { runtime.read(:resident) else 0 }
}

default Memory = Runtime {}

// The bytes that a step could take, and those that each core could take besides.
pub data Need { common: Int, per_core: Int = 0 }

// `peak` is the most that has been seen in use.
pub type Room { limit: Int, cores: Int, used: Int = 0, peak: Int = 0 }

// Leaves some cores idle, if they could take more than a third of the limit between them.
pub fn limit_cores(limit: Megabytes, per_core: Int) {
  cores.at_most(max(1, limit * megabyte / 3 / per_core))
}

pub fn Room.new(megabytes: Int) -> Room {
  Room { limit: megabytes * megabyte, cores: cores.count() }
}

// Call this before asking about each step.
pub fn Room.measure(edit self) {
  @used = Memory.resident()
  @peak = max(@peak, @used)
}

pub fn Room.has(self, need: Need) -> Bool { need.common + @cores * need.per_core <= @free() }

// Returns whether the step fits. While it's too early to stop, that may be on fewer cores.
pub fn Room.make(edit self, need: Need) -> Bool {
  while not @has(need) {
    if @is_half_used() or @cores == 1 { return false }
    @cores -= 1
    cores.at_most(@cores)
  }

  true
}

// The search isn't stopped before this. The system's counts of memory can differ by a little.
pub fn Room.is_half_used(self) -> Bool { 2 * (@peak - megabyte) >= @limit }

// Some is kept back for what no step asks for: the tutor's cuts, the allocator's waste and the
// report.
fn Room.free(self) -> Int { @limit - @limit / 32 - 4 * megabyte - @used }
