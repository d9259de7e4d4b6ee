import ./bits { Bits }
import ./lanes { first_lanes, word_in }

test "each lane counts by itself" (start: i8, steps: List<(u8, Bool)>) {
  var counter = Counter.new<16>(start), model = List.filled(8, Int(start))
  for (members, is_up) in steps {
    lanes = Bits { words: [u64(members), 0, 0, 0, 0, 0, 0, 0] }
    if is_up { counter.increment(lanes) } else { counter.decrement(lanes) }
    lanes.each(lane => {
      model[lane] += if is_up { 1 } else { -1 }
    })
  }

  var found = List.filled(8, -1), left = first_lanes(8).without(counter.negative_lanes())
  while left.lowest() is some(first) {
    (value, lanes) = counter.alike(first, left)
    lanes.each(lane => { found[lane] = value })
    left = left.without(lanes)
  }

  for lane, value in model { expect counter.nonzero_lanes().has(lane) == (value != 0) }
  expect found == model.map(value => max(value, -1))
}

test "adding eight columns at once is the same as adding each" (groups: List<[u8; 8]>) {
  var counter = Counter.new<32>(0)
  for group in groups { counter.add_eight(at => Bits { words: [u64(group[at]); 8] }) }
  for lane in 0..8 {
    expected = groups.sum(group => group.count(members => ((members >> lane) & 1) == 1))
    expect Int(word_in(counter.values(), 64 * lane + lane)) == expected
  }
}
