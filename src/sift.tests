import random

fn survivors_of(states: [Bits<2>], kept: [Bits<2>]) -> List<Bits<2>> {
  var shelf = Shelf.new<2>()
  shelf.append(kept)
  link = Link { parent: 0, color: 0, progress: 0 }
  sift(states.map(state => Candidate { state, link }), shelf).map(survivor => survivor.state)
}

fn has_all(a: Bits<2>, b: Bits<2>) -> Bool {
  (a.words[0] & b.words[0]) == b.words[0] and (a.words[1] & b.words[1]) == b.words[1]
}

// A state is dropped if something that remains covers it, and only then.
fn check_sift(states: [Bits<2>], kept: [Bits<2>]) {
  survivors = survivors_of(states, kept)
  remaining = survivors + kept
  expect states.all(state => remaining.any(other => has_all(other, state)))
  for survivor in survivors {
    expect states.has(survivor) and remaining.count(other => has_all(other, survivor)) == 1
  }
}

fn states_of(pairs: [(u8, u8)]) -> List<Bits<2>> {
  pairs.map(((low, high)) => Bits { words: [u64(low), u64(high)] })
}

test "a state is dropped exactly when another covers it" (
  new: List<(u8, u8)>,
  kept: List<(u8, u8)>,
) {
  check_sift(states_of(new), states_of(kept))
}

test "so it is in a batch of several blocks" {
  var rng = random.new(each(0..4))
  states = List.filled_by(2500, _ => Bits { words: [u64(rng.below(4096)), u64(rng.below(4096))] })
  check_sift(states[..1800], states[1800..])
}

test "one of several equal states survives" {
  expect survivors_of(states_of([(1, 2), (1, 2), (1, 2)]), []) == states_of([(1, 2)])
}
