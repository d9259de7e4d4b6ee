// The dips that some lane of a block hasn't made, by the first move that could make them. A flood
// doesn't look at a dip before then.
import ./circuit { Circuit, group_count }
import ./lanes { Lanes, lane_count, lanes_if }
import ./mask { Mask, is_listed }
import ./packing { Layout }

// The dips for move m are dips[starts[m]..starts[m + 1]]. `moves` has each dip's move, or -1 if
// every lane has made it.
pub type Waves {
  dips: List<u16>,
  starts: List<Size>,
  last_of_group: [Size; group_count],
  moves: ProofOnly<List<Int>>,
}

pub spec fn Waves.move_of(self, dip: Int) -> Int { @moves.get(dip) else -1 }

pub spec fn Waves.fit(self, circuit: Circuit) -> Bool {
  @moves.size == circuit.gates.size
    and @move_of(0) == -1
    and (every move in @moves { -1 <= move < @starts.size - 1 })
    and lists_waves(@dips, @starts, @moves)
    and has_last_waves(circuit, @last_of_group, @moves, @starts.size - 1)
    and every opener in 0..circuit.gates.size {
      every dip in 0..circuit.gates.size {
        if circuit.opens_dip(opener, dip) { @move_of(dip) <= @move_of(opener) + 1 }
      }
    }
}

spec fn lists_waves(dips: [u16], starts: [Size], moves: [Int]) -> Bool {
  every move in 0..starts.size - 1 {
    starts[move] <= starts[move + 1] <= dips.size
      and lists_wave(dips[starts[move]..starts[move + 1]], moves, move)
  }
}

spec fn lists_wave(dips: [u16], moves: [Int], move: Int) -> Bool {
  (every dip in dips { dip < moves.size and moves[dip] == move }) and every dip, its_move in moves {
    if its_move == move { is_listed(dips, dip) }
  }
}

// Of the first `count` waves, each group's last is the one that's given, or else that's 0.
spec fn has_last_waves(
  circuit: Circuit,
  last_of_group: [Size; group_count],
  moves: [Int],
  count: Int,
) -> Bool {
  require moves.size == circuit.gates.size

  (every dip, move in moves {
    if move < count { move <= last_of_group[circuit.gates[dip].group] }
  })
    and every group, last in last_of_group {
      last == 0
        or (last < count
          and any dip, move in moves { move == last and circuit.gates[dip].group == group })
    }
}

// Also returns the dips that have been opened in any lane.
pub inline fn Waves.new(circuit: Circuit, layout: Layout) -> (Waves, Mask) {
  proved require layout.has_start()
  claim result.0.fit(circuit), layout.opens_within(circuit, result.1)
  claim every dip in 0..circuit.gates.size {
    (result.0.move_of(dip) == -1) == layout.in_all.contains(dip)
      and if result.1.contains(dip) { result.0.move_of(dip) <= 0 }
  }

  var reach = circuit.empty_mask(0), dips = List<u16>()
  dips.reserve(circuit.dip_count())
  layout.in_any.list_below(circuit.dip_count(), edit dips)
  circuit.add_neighbors(dips, edit reach)
  dips.clear()

  // A dip that hasn't been seen is taken to be in the coming wave, until it misses that one too.
  spec var moves =
    range_list(0, circuit.gates.size).map(dip => if layout.in_all.contains(dip) { -1 } else { 0 })
  var seen = copy layout.in_all, next = copy reach
  var starts: List<Size> = [0], last_of_group = [Size(0); group_count]
  loop {
    spec count = starts.size - 1

    invariant moves.size == circuit.gates.size, count >= 0, starts[count] == dips.size
    invariant every dip, move in moves {
      -1 <= move <= count
        and seen.contains(dip) == (move < count)
        and (move == -1) == layout.in_all.contains(dip)
        and if reach.contains(dip) { move <= 0 and next.contains(dip) }
    }

    invariant lists_waves(dips, starts, moves), has_last_waves(circuit, last_of_group, moves, count)
    invariant every opener, move in moves {
      every dip in 0..circuit.gates.size {
        if move < count and circuit.opens_dip(opener, dip) {
          moves[dip] <= move + 1 and next.contains(dip)
        }
      }
    }

    first = dips.size
    spec (earlier, earlier_dips, earlier_starts) = (moves, dips, starts)
    next.list_without(seen, edit dips)
    if dips.size == first { break }

    spec moves = range_list(0, circuit.gates.size)
      .map(dip => earlier[dip] + Int(not seen.contains(dip) and not next.contains(dip)))
    mark_groups(circuit, dips[first..], starts.size - 1, edit last_of_group)
    prove lists_wave(dips[first..], moves, earlier_starts.size - 1)
    starts.push(dips.size)
    prove every move in 0..starts.size - 2 {
      starts[move] <= starts[move + 1] <= dips.size
        and lists_wave(dips[starts[move]..starts[move + 1]], moves, move)
    }

    seen.add_all(next)
    circuit.add_neighbors(dips[first..], edit next)
  }

  if not seen.has_all_below(circuit.dip_count()) { panic("no region is cut off from the start") }
  (Waves { dips, starts, last_of_group, moves: proof_only(moves) }, reach)
}

inline fn mark_groups(
  circuit: Circuit,
  wave: [u16],
  move: Size,
  edit last_of_group: [Size; group_count],
) {
  claim every dip in wave {
    dip < circuit.gates.size and last_of_group[circuit.gates[dip].group] == move
  }

  claim every group, last in last_of_group {
    last == (old last_of_group)[group]
      or (last == move and any dip in wave { circuit.gates[dip].group == group })
  }

  for dip in wave { last_of_group[circuit.gates[dip].group] = move }
}

pub inline fn Waves.at(self, move: Size) -> [u16] {
  claim every circuit: Circuit {
    if @fit(circuit) {
      (every dip in result { 0 < dip < circuit.gates.size and @move_of(dip) == move })
        and every dip in 0..circuit.gates.size {
          if @move_of(dip) == move { is_listed(result, dip) }
        }
    }
  }

  if move + 1 < @starts.size { @dips[@starts[move]..@starts[move + 1]] } else { @dips[..0] }
}

pub spec fn Waves.has_later(self, circuit: Circuit, group: Int, move: Int) -> Bool {
  any dip, gate in circuit.gates { gate.group == group and @move_of(dip) > move }
}

// A group that has a dip in a later wave is closed in every lane.
pub inline fn Waves.close_later_groups(self, move: Size, edit closed: [Lanes]) {
  claim every circuit: Circuit {
    if @fit(circuit) {
      every group, lanes in closed {
        every lane in 0..lane_count { lanes.contains(lane) == @has_later(circuit, group, move) }
      }
    }
  }

  for group, edit lanes in closed { lanes = lanes_if(@last_of_group[group] > move) }
}

// Before its wave, a dip is closed in every lane. This adds those up, from the second move on.
pub inline fn Waves.closed_count(self) -> Int { @starts[2..].sum(start => @dips.size - start) }
