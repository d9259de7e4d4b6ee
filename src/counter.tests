import ./bits { Bits }
import ./lanes { first_lanes }

test "each lane counts by itself" (start: i8, steps: List<(u8, Bool)>) {
  var counter = Counter.new(start), model = List.filled(8, Int(start))
  for (members, is_up) in steps {
    lanes = Bits { words: [u64(members), 0, 0, 0, 0, 0, 0, 0] }
    if is_up { counter.increment(lanes) } else { counter.decrement(lanes) }
    lanes.each(lane => {
      model[lane] += if is_up { 1 } else { -1 }
    })
  }

  var found = List.filled(8, -1)
  counter.each_value(first_lanes(8).without(counter.negative_lanes()), (value, lanes) => {
    lanes.each(lane => { found[lane] = value })
  })

  for lane, value in model { expect counter.nonzero_lanes().has(lane) == (value != 0) }
  expect found == model.map(value => max(value, -1))
}
