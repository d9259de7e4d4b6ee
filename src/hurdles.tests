import random
import ./lanes { all_lanes, lane_count, no_lanes }

fn random_lanes(edit rng: random.Rng, count: Int) -> Lanes {
  var lanes = no_lanes
  for _ in 0..count { lanes.add(rng.below(lane_count)) }
  lanes
}

test "a lane is held back if it has opened none of a hurdle's dips, and finished none of its colors" {
  size = each(0, 1, 7, 8, 9, 16, 30)
  var rng = random.new(size), hurdles = Hurdles.new()
  open = List.filled_by(40, _ => random_lanes(edit rng, 30))
  unfinished = List.filled_by(3, _ => random_lanes(edit rng, 800))
  dips = List.filled_by(size, _ => u16(rng.below(40)))
  hurdles.add(2, Hurdle { dips, colors: 0b101 })
  cleared = hurdles.clearing(2, open, unfinished, all_lanes)
  for lane in 0..lane_count {
    has_finished = not (unfinished[0].has(lane) and unfinished[2].has(lane))
    expect cleared.has(lane) == (has_finished or dips.any(dip => open[dip].has(lane)))
  }

  expect hurdles.clearing(each(-1, 1, 3), open, unfinished, all_lanes) == all_lanes
}
