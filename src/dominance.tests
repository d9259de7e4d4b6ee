import random
import ./helpers { rows_of }
import ./mask { Mask }

// Two words of dips, and one of tokens.
type State = (u64, u64, u64)

fn survivors_of(states: [State]) -> List<State> {
  if states.is_empty() { return [] }

  // The moves all differ, and mustn't count.
  rows = rows_of(List.filled_by(states.size, at => {
    Mask { words: [states[at].0, states[at].1, states[at].2, u64(at)] }
  }))

  widths = Widths { dips: rows.layout.columns_below(128), state: rows.layout.columns_below(192) }
  var picks = rows.all()
  sift(rows, widths, edit picks).map(row => states[row])
}

fn has_all(a: State, b: State) -> Bool { (a.0 & b.0, a.1 & b.1, a.2 & b.2) == b }

// A state is dropped only if a survivor covers it. Within one cluster, it always is.
fn check_sift(states: [State]) -> Size {
  survivors = survivors_of(states)
  expect states.all(state => survivors.any(other => has_all(other, state)))
  if states.size <= lane_count {
    expect survivors.all(state => survivors.count(other => has_all(other, state)) == 1)
  }

  survivors.size
}

test "a state is dropped exactly when another covers it" (states: List<(u8, u8, Bool)>) {
  _ = check_sift(states.map(((low, high, token)) => (u64(low), u64(high), u64(Int(token)))))
}

test "a full cluster drops exactly its covered states, though any one bit can decide" {
  var rng = random.new(each(0..3)), states = List<State>()
  while states.size < lane_count {
    var words = List.filled_by(3, _ => u64(rng.below(1 << 62)) *% 5)
    for _ in 0..2 {
      states.push((words[0], words[1], words[2]))
      for _ in 0..2 { words[rng.below(3)] ^= u64(1) << rng.below(64) }
    }
  }

  expect 256 < check_sift(states) < 512
}

test "in a batch of many clusters, a state is dropped only when a survivor covers it" {
  var rng = random.new(each(0..4))
  states = List.filled_by(2500, _ => (u64(rng.below(512)), u64(rng.below(512)), u64(rng.below(4))))
  expect check_sift(states) < states.size / 2
}

test "one of several equal states survives" {
  expect survivors_of([(1, 2, 0), (1, 2, 0), (1, 2, 0)]) == [(1, 2, 0)]
}

test "a batch that no dip divides is cut in half" {
  expect survivors_of(List.filled(1000, (u64(1), u64(2), u64(0)))).size == 2
}
