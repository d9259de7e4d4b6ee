import random

test "the first lanes are the lowest" {
  count = each(0, 1, 63, 64, 65, 511, 512)
  var expected = no_lanes
  for lane in 0..count { expected.add(lane) }
  expect first_lanes(count) == expected
}

test "transposing gives each lane a word, and undoes itself" (seed: u32) {
  var rng = random.new(seed)
  var columns = List.filled(128, no_lanes), words = List.filled(128, no_lanes)
  for _ in 0..500 {
    (column, lane) = (rng.below(128), rng.below(lane_count))
    columns[column].add(lane)
    words[column / 64 * 64 + lane % 64].words[lane / 64] |= u64(1) << (column % 64)
  }

  var tiles = copy columns
  transpose(edit tiles)
  expect tiles == words
  transpose(edit tiles)
  expect tiles == columns
}
