// The dips of a flood, which are made and opened a move at a time in all of its lanes.
import ./circuit { Circuit }
import ./lanes { Lanes, all_lanes, constant_lanes, lane_count, no_lanes }
import ./mask { is_listed }
import ./standing { is_in, is_patch, patch_grows }
import ./state { dipped, in_lane, is_opened, is_reached, is_set, patch_is_opened }
import ./waves { Waves }

// `made` and `open` have a column for each dip, and `closed` has the lanes where some dip of a
// group isn't open. The active dips are those that could be made next, in some lane.
pub data Tide { made: List<Lanes>, open: List<Lanes>, closed: List<Lanes>, active: List<u16> }

pub spec fn misses(circuit: Circuit, made: [Bool], group: Int) -> Bool {
  any dip, gate in circuit.gates { gate.group == group and not is_reached(circuit, made, dip) }
}

pub spec fn Tide.fits(self, circuit: Circuit) -> Bool {
  @made.size == circuit.gates.size
    and @open.size == circuit.gates.size
    and @closed.size == 3 * circuit.colors.size
    and every dip in @active { 0 < dip < circuit.gates.size }
}

pub spec fn shows_closed(circuit: Circuit, closed: [Lanes], made: [Bool], lane: Int) -> Bool {
  every group, column in closed { column.contains(lane) == misses(circuit, made, group) }
}

// The columns say just what's open in the lane, and no dip that it could make is overlooked.
pub spec fn Tide.is_surveyed(self, circuit: Circuit, waves: Waves, move: Int, lane: Int) -> Bool {
  made = in_lane(@made, lane)
  is_patch(circuit, made)
    and shows_closed(circuit, @closed, made, lane)
    and every dip in 0..circuit.gates.size {
      is_set(@open, dip, lane) == is_reached(circuit, made, dip)
        and if waves.move_of(dip) <= move {
          is_in(made, dip) or is_listed(@active, dip)
        } else {
          not is_reached(circuit, made, dip)
        }
    }
}

// The columns are right for each dip that's neither active nor in this move's wave.
pub spec fn Tide.is_ready(self, circuit: Circuit, waves: Waves, move: Int, lane: Int) -> Bool {
  made = in_lane(@made, lane)
  is_patch(circuit, made) and every dip in 0..circuit.gates.size {
    (if waves.move_of(dip) < move {
      is_listed(@active, dip) or (is_in(made, dip) and is_set(@open, dip, lane))
    })
      and if waves.move_of(dip) > move {
        not is_reached(circuit, made, dip) and not is_set(@open, dip, lane)
      }
  }
}

// Brings in the move's wave, and works out what's open.
pub inline fn Tide.survey(edit self, circuit: Circuit, waves: Waves, move: Size) {
  proved require @fits(circuit), waves.fit(circuit)
  claim @fits(circuit), @made == old @made
  claim every lane in 0..lane_count {
    if (old self).is_ready(circuit, waves, move, lane) { @is_surveyed(circuit, waves, move, lane) }
  }

  @active.extend(waves.at(move))

  waves.close_later_groups(move, edit @closed)
  find_open(circuit, @made, @active, edit @open, edit @closed)
  prove every lane in 0..lane_count {
    if (old self).is_ready(circuit, waves, move, lane) { @is_surveyed(circuit, waves, move, lane) }
  } by {
    made = in_lane(@made, lane)
    patch_is_opened(circuit, made)

    prove shows_closed(circuit, @closed, made, lane)
  }
}

// Sets the lanes where each active dip is open, and adds the rest to its group's closed lanes.
simd fn find_open(
  circuit: Circuit,
  made: [Lanes],
  active: [u16],
  edit open: [Lanes],
  edit closed: [Lanes],
) {
  require open.size == circuit.gates.size
  proved require every dip in active { 0 < dip < circuit.gates.size }
  claim has_found(circuit, made, active, old open, open),
    has_closed(circuit, made, active, old closed, closed)

  proof constant_lanes()
  for dip in active {
    group = circuit.gates[dip].group
    found = circuit.open_lanes(made, dip)
    open[dip] = found
    closed[group] = closed[group].union(all_lanes.without(found))
  }
}

spec fn has_found(
  circuit: Circuit,
  made: [Lanes],
  dips: [u16],
  before: [Lanes],
  open: [Lanes],
) -> Bool {
  every dip, column in open {
    every lane in 0..lane_count {
      column.contains(lane)
        == if is_listed(dips, dip) {
          is_opened(circuit, in_lane(made, lane), dip)
        } else {
          is_set(before, dip, lane)
        }
    }
  }
}

spec fn has_closed(
  circuit: Circuit,
  made: [Lanes],
  dips: [u16],
  before: [Lanes],
  closed: [Lanes],
) -> Bool {
  every group, column in closed {
    every lane in 0..lane_count {
      column.contains(lane)
        == (is_set(before, group, lane) or any dip in dips {
          dip < circuit.gates.size
            and circuit.gates[dip].group == group
            and not is_opened(circuit, in_lane(made, lane), dip)
        })
    }
  }
}

pub spec fn has_grown(circuit: Circuit, before: [Bool], after: [Bool]) -> Bool {
  any dip in 0..circuit.gates.size { is_in(after, dip) and not is_in(before, dip) }
}

// Makes the open dips that are allowed, and returns the live lanes that made any.
pub inline fn Tide.dip(
  edit self,
  circuit: Circuit,
  waves: ProofOnly<Waves>,
  move: ProofOnly<Int>,
  allowed: [Lanes],
  live: Lanes,
) -> Lanes {
  proved require @fits(circuit), waves.fit(circuit)
  claim @fits(circuit),
    every lane in 0..lane_count {
      if result.contains(lane) { live.contains(lane) }
    }

  claim every lane in 0..lane_count {
    if live.contains(lane) and (old self).is_surveyed(circuit, waves, move, lane) {
      @is_ready(circuit, waves, move + 1, lane)
        and in_lane(@made, lane)
          == dipped(circuit, in_lane(old @made, lane), in_lane(allowed, lane))
        and if has_grown(circuit, in_lane(old @made, lane), in_lane(@made, lane)) {
          result.contains(lane)
        }
    }
  }

  moved = make_dips(circuit, @open, allowed, live, edit @made, edit @active)
  prove every lane in 0..lane_count {
    if live.contains(lane) and (old self).is_surveyed(circuit, waves, move, lane) {
      @is_ready(circuit, waves, move + 1, lane)
        and in_lane(@made, lane)
          == dipped(circuit, in_lane(old @made, lane), in_lane(allowed, lane))
    }
  } by {
    (before, made) = (in_lane(old @made, lane), in_lane(@made, lane))
    expected = dipped(circuit, before, in_lane(allowed, lane))
    prove made == expected
    patch_grows(circuit, before, made)
    prove every dip in 0..circuit.gates.size {
      if is_in(made, dip) { waves.move_of(dip) <= move and is_set(@open, dip, lane) }
    }
  }

  moved
}

// The lanes that aren't live get every dip, so that it stops being active once the others have it.
simd fn make_dips(
  circuit: Circuit,
  open: [Lanes],
  allowed: [Lanes],
  live: Lanes,
  edit made: [Lanes],
  edit active: List<u16>,
) -> Lanes {
  require open.size == made.size, made.size == circuit.gates.size
  claim has_dipped(circuit, open, allowed, live, old active, old made, made)
  claim every dip in active { (old active).has(dip) }
  claim every dip in old active { active.has(dip) or (dip < made.size and is_full(made[dip])) }
  claim every lane in 0..lane_count {
    if result.contains(lane) { live.contains(lane) }
  }

  claim has_moved(live, old made, made, result)

  proof constant_lanes()
  idle = all_lanes.without(live)
  var moved = no_lanes, kept: Size = 0
  for at in 0..active.size {
    invariant kept <= at,
      active.size == old active.size,
      every later in at..active.size { active[later] == (old active)[later] }

    dip = active[at]
    dipping = open[dip].intersection(allowed[circuit.gates[dip].color])
    moved = moved.union(dipping.without(made[dip]))
    after = made[dip].union(dipping).union(idle)
    made[dip] = after
    active[kept] = dip
    kept += Int(after != all_lanes)
  }

  active.truncate(kept)
  moved.intersection(live)
}

pub spec fn is_full(column: Lanes) -> Bool {
  every lane in 0..lane_count { column.contains(lane) }
}

spec fn has_dipped(
  circuit: Circuit,
  open: [Lanes],
  allowed: [Lanes],
  live: Lanes,
  dips: [u16],
  before: [Lanes],
  made: [Lanes],
) -> Bool {
  every dip, gate in circuit.gates {
    every lane in 0..lane_count {
      if live.contains(lane) {
        is_set(made, dip, lane)
          == (is_set(before, dip, lane)
            or (is_listed(dips, dip)
              and is_set(open, dip, lane)
              and is_set(allowed, gate.color, lane)))
      }
    }
  }
}

spec fn has_moved(live: Lanes, before: [Lanes], made: [Lanes], moved: Lanes) -> Bool {
  every dip, column in made {
    every lane in 0..lane_count {
      if live.contains(lane) and column.contains(lane) and not is_set(before, dip, lane) {
        moved.contains(lane)
      }
    }
  }
}
