part of replay

spec fn has_lanes(column: Lanes, lanes: Lanes) -> Bool {
  every lane in 0..lane_count {
    if lanes.contains(lane) { column.contains(lane) }
  }
}

spec fn opens_are_reached(circuit: Circuit, made: [Lanes], reach: Mask) -> Bool {
  every opener in 0..circuit.gates.size {
    every dip in 0..circuit.gates.size {
      every lane in 0..lane_count {
        if circuit.opens_dip(opener, dip) and is_set(made, opener, lane) { reach.contains(dip) }
      }
    }
  }
}

// Each dip that a lane could make next is active.
spec fn is_tracked(
  circuit: Circuit,
  made: [Lanes],
  used: Lanes,
  reach: Mask,
  active: [u16],
) -> Bool {
  reach.contains(0)
    and not is_listed(active, 0)
    and opens_are_reached(circuit, made, reach)
    and every dip in 1..made.size {
      if reach.contains(dip) { is_listed(active, dip) or has_lanes(made[dip], used) }
    }
}

spec fn is_dipped(circuit: Circuit, playing: [Lanes], made: [Lanes], dip: Int, lane: Int) -> Bool {
  0 < dip < circuit.gates.size
    and is_set(playing, circuit.gates[dip].color, lane)
    and is_opened(circuit, in_lane(made, lane), dip)
}

pub proof fn same_moves_make_alike(circuit: Circuit, bits: [Bool], other: [Bool], depth: Int) {
  require every bit in circuit.state_bits..circuit.move_start(depth) {
    is_in(bits, bit) == is_in(other, bit)
  }

  decreases depth
  claim made_by(circuit, bits, depth) == made_by(circuit, other, depth)

  if depth > 0 {
    same_moves_make_alike(circuit, bits, other, depth - 1)
    (colors, others) =
      (colors_of_move(circuit, bits, depth - 1), colors_of_move(circuit, other, depth - 1))
    prove colors == others
  }
}

pub proof fn same_bits_are_played(circuit: Circuit, bits: [Bool], other: [Bool], depth: Int) {
  require is_played(circuit, other, depth),
    every bit in 0..circuit.move_start(depth) { is_in(bits, bit) == is_in(other, bit) }
  claim is_played(circuit, bits, depth)

  same_moves_make_alike(circuit, bits, other, depth)
}

proof fn moves_make_patch(circuit: Circuit, bits: [Bool], depth: Int) {
  decreases depth
  claim is_patch(circuit, made_by(circuit, bits, depth))

  if depth > 0 {
    moves_make_patch(circuit, bits, depth - 1)
    patch_grows(circuit, made_by(circuit, bits, depth - 1), made_by(circuit, bits, depth))
  }
}

pub proof fn played_is_patch(circuit: Circuit, bits: [Bool], depth: Int) {
  require is_played(circuit, bits, depth)
  claim is_patch(circuit, bits)

  moves_make_patch(circuit, bits, depth)
}
