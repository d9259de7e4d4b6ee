// Whether there's enough of a scarce dye to finish its color, if all other dyes were free. Only
// playing that dye can change the answer.
part proofs/walls

import ./circuit { Circuit, group_of }
import ./lanes { Lanes, all_lanes, constant_lanes, lane_count, no_lanes }
import ./mask { Mask, is_listed }
import ./standing { is_in }
import ./tide { is_full }
import ./state { State, can_dip, covering_state_wins, in_lane, is_opened, is_set, is_unfinished }

// Where a color walls off some of the map. `own` has its dips, `free` has the others that can be
// made without it, and `beyond` has the rest.
pub type Walls { pub readonly color: Size, own: List<u16>, free: List<u16>, beyond: List<u16> }

pub spec fn Walls.fit(self, circuit: Circuit, color: Int) -> Bool {
  @color == color
    and color < circuit.colors.size
    and circuit.colors[color].tokens is not none
    and is_listed(@free, 0)
    and (every dip in @own { circuit.has_color(dip, color) })
    and every dip in 1..circuit.gates.size {
      if circuit.has_color(dip, color) {
        is_listed(@own, dip)
      } else {
        is_listed(@free, dip) or is_listed(@beyond, dip)
      }
    }
}

// Returns none if the dye can't run out, or isn't needed on the way to any of its own regions. Then
// it takes only the one or two uses that a flood checks for.
pub fn Walls.find(circuit: Circuit, color: Size) -> Walls? {
  claim if result is some(walls) { walls.fit(circuit, color) }

  if circuit.colors[color].tokens is none { return none }

  var is_open = List.filled(circuit.dip_count(), false), free: List<u16> = [0], done = 0
  is_open[0] = true
  while done < free.size {
    invariant is_listed(free, 0), lists_free(circuit, color, is_open, free)

    for dip in circuit.opens[free[done]] {
      if not replace(edit is_open[dip], true) and circuit.gates[dip].color != color {
        free.push(dip)
      }
    }

    done += 1
  }

  var own = List<u16>(), beyond = List<u16>()
  for dip in 1..circuit.dip_count() {
    invariant every each in own { circuit.has_color(each, color) }
    invariant every each in 1..dip {
      if circuit.has_color(each, color) {
        is_listed(own, each)
      } else {
        is_open[each] or is_listed(beyond, each)
      }
    }

    if circuit.gates[dip].color == color {
      own.push(u16(dip))
    } else if not is_open[dip] {
      beyond.push(u16(dip))
    }
  }

  topcoats = group_of(color, :topcoat)
  if own.all(dip => is_open[dip] or circuit.gates[dip].group == topcoats) { return none }
  Walls { color, own, free, beyond }
}

// Returns the lanes that have enough, or that would have after playing the dye.
pub simd fn Walls.lanes_with_enough(
  self,
  circuit: Circuit,
  states: [Lanes],
  is_played: Bool,
) -> Lanes {
  proved require @fit(circuit, @color), states.size >= circuit.gates.size
  claim every lane in 0..lane_count {
    every moves: Int {
      state = State.of(circuit, in_lane(states, lane))
      start = if is_played { state.after(circuit, @color) } else { state }
      if start.wins_in(circuit, moves) { result.contains(lane) }
    }
  }

  var made = @first_dips(circuit, states, is_played), uses: Size = Int(is_played)
  prove every lane in 0..lane_count {
    every moves: Int {
      state = State.of(circuit, in_lane(states, lane))
      start = if is_played { state.after(circuit, @color) } else { state }
      if start.wins_in(circuit, moves) { @may_finish(circuit, states, made, uses, lane) }
    }
  } by {
    state = State.of(circuit, in_lane(states, lane))
    start = if is_played { state.after(circuit, @color) } else { state }
    win_is_enough(circuit, start, @color, moves)
    more_is_enough(circuit, start.made, in_lane(made, lane), @color, start.uses_of(@color))
  }

  // These are the dips to look at again, since one of their openers has changed.
  var own = copy @own, others = copy @beyond, enough = all_lanes
  spec (first, first_uses) = (made, uses)
  while not (own.is_empty() and others.is_empty()) {
    invariant made.size == states.size,
      is_full(made[0]),
      every dip in own {
        dip < circuit.gates.size and circuit.gates[dip].color == @color
      }

    invariant every dip in 1..circuit.gates.size {
      @is_queued(circuit, own, others, dip) or is_settled(circuit, made, dip)
    }

    invariant every lane in 0..lane_count {
      if @may_finish(circuit, states, first, first_uses, lane) {
        enough.contains(lane) and @may_finish(circuit, states, made, uses, lane)
      }
    }

    is_own_turn = others.is_empty()
    spec (before, used) = (made, uses)
    dips = shortened(if is_own_turn { own.take() } else { others.take() }, circuit.dip_count())
    moved = @make_dips(circuit, dips, edit made, edit own, edit others)
    if is_own_turn {
      uses += 1
      enough = enough.without(moved.without(circuit.colors[@color].lanes_with_uses(states, uses)))
    }

    prove every lane in 0..lane_count {
      if @may_finish(circuit, states, first, first_uses, lane) {
        enough.contains(lane) and @may_finish(circuit, states, made, uses, lane)
      }
    } by {
      left = State.of(circuit, in_lane(states, lane)).uses_of(@color) - used
      if is_unfinished(circuit, in_lane(before, lane), @color) {
        if is_own_turn {
          own_turn_is_needed(circuit, in_lane(before, lane), in_lane(made, lane), @color, left)
        } else {
          more_is_enough(circuit, in_lane(before, lane), in_lane(made, lane), @color, left)
        }
      }
    }
  }

  enough
}

// A dip is queued again each time that some lane gets to it, and each entry will take a column. So
// this drops the repeats from a list that has more entries than the map has dips.
inline fn shortened(take dips: List<u16>, dip_count: Size) -> List<u16> {
  claim every dip: Int { is_listed(result, dip) == is_listed(old dips, dip) }

  if dips.size <= dip_count { return dips }

  var queued = Mask.empty(dip_count), distinct = List<u16>()
  for at, dip in dips {
    invariant every each: Int { queued.contains(each) == is_listed(dips[..at], each) }

    queued.add(dip)
  }

  queued.list_without(Mask.empty(dip_count), edit distinct)
  distinct
}

expect shortened([2, 1, 2, 2, 1], 4) == [1, 2]

// Returns the columns with the free dips made, and the color played if that's asked for.
inline fn Walls.first_dips(
  self,
  circuit: Circuit,
  states: [Lanes],
  is_played: Bool,
) -> List<Lanes> {
  proved require @fit(circuit, @color)
  claim result.size == states.size,
    has_more(states, result),
    every dip in @free { dip < result.size and is_full(result[dip]) }
  claim if is_played {
    every dip in @own { has_made_if_open(circuit, states, result, dip) }
  }

  proof constant_lanes()
  var made = copy states
  if is_played {
    for at, dip in @own {
      invariant made.size == states.size,
        has_more(states, made),
        every done in @own[..at] { has_made_if_open(circuit, states, made, done) }

      made[dip] = made[dip].union(circuit.open_lanes(states, dip))
    }
  }

  for dip in @free { made[dip] = all_lanes }

  made
}

// Makes each of the dips where it's open, queues the ones that they open, and returns the lanes
// that made any.
inline fn Walls.make_dips(
  self,
  circuit: Circuit,
  dips: [u16],
  edit made: [Lanes],
  edit own: List<u16>,
  edit others: List<u16>,
) -> Lanes {
  claim has_more(old made, made),
    every dip in dips { dip == 0 or has_made_if_open(circuit, old made, made, dip) }
  claim has_moved(dips, old made, result)
  claim @has_queued(circuit, old made, made, own, others),
    @keeps_queued(circuit, old own, old others, own, others)

  var moved = no_lanes
  opened = dips.map(dip => circuit.open_lanes(made, dip))
  for at, open in opened {
    invariant has_more(old made, made),
      every dip in dips[..at] { dip == 0 or has_made_if_open(circuit, old made, made, dip) }

    dipped = open.without(made[dips[at]])
    if dipped.is_empty() { continue }
    made[dips[at]] = made[dips[at]].union(open)
    moved = moved.union(dipped)
    @queue(circuit, circuit.opens[dips[at]], edit own, edit others)
  }

  moved
}

inline fn Walls.queue(
  self,
  circuit: Circuit,
  dips: [u16],
  edit own: List<u16>,
  edit others: List<u16>,
) {
  claim @keeps_queued(circuit, old own, old others, own, others),
    every dip in dips { @is_queued(circuit, own, others, dip) }

  for dip in dips {
    if circuit.gates[dip].color == @color { own.push(dip) } else { others.push(dip) }
  }
}
