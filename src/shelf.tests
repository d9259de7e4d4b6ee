import random

// Only the bits of the mask vary, which makes it likely that one state covers another.
fn random_state(edit rng: random.Rng, mask: u64) -> Bits<2> {
  var state = Bits { words: [u64(0xff), 0] }
  Bits { words: [mask, mask] }.each(bit => {
    if rng.below(2) == 0 { state.add(bit) }
  })

  state
}

test "it finds a cover exactly when a scan of the list does" (seed: u32, is_sorted: Bool) {
  mask: u64 = 0xc000_1f00_0080_0700
  var rng = random.new(seed), shelf = Shelf.new<2>(), model = List<Bits<2>>()
  for _ in 0..3 {
    var states = List.filled_by(rng.below(700), _ => random_state(edit rng, mask))
    if is_sorted { states.sort_by(state => state.words[1]) }
    shelf.append(states)
    model.append(states)
  }

  expect List.filled_by(shelf.size(), at => shelf.state_at(at)) == model
  for _ in 0..20 {
    state = random_state(edit rng, mask)
    count = rng.below(model.size + 1)
    if shelf.find_cover(state, count) is some(at) {
      expect at < count and model[at].covers(state)
    } else {
      expect not model[..count].any(other => other.covers(state))
    }
  }
}

test "every lane can be found, but only if it's among those asked about" {
  // No state covers another, since each has a number and its complement.
  states = List.filled_by(2 * block_size + 5, i => Bits { words: [u64(i), ~u64(i)] })
  var shelf = Shelf.new<2>()
  shelf.append(states)
  for at, state in states {
    expect shelf.find_cover(state, states.size) == at and shelf.find_cover(state, at) is none
  }
}
