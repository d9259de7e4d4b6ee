// Why a lane that can be finished is never said to have too little dye.
part of walls

spec fn lists_free(circuit: Circuit, color: Int, is_open: [Bool], free: [u16]) -> Bool {
  is_open.size == circuit.gates.size and every dip in 1..circuit.gates.size {
    if is_open[dip] and not circuit.has_color(dip, color) { is_listed(free, dip) }
  }
}

spec fn has_more(before: [Lanes], after: [Lanes]) -> Bool {
  every dip, column in before {
    every lane in 0..lane_count {
      if column.contains(lane) { is_set(after, dip, lane) }
    }
  }
}

spec fn has_made_if_open(circuit: Circuit, before: [Lanes], after: [Lanes], dip: Int) -> Bool {
  every lane in 0..lane_count {
    if is_opened(circuit, in_lane(before, lane), dip) { is_set(after, dip, lane) }
  }
}

spec fn is_settled(circuit: Circuit, made: [Lanes], dip: Int) -> Bool {
  has_made_if_open(circuit, made, made, dip)
}

spec fn has_moved(dips: [u16], before: [Lanes], moved: Lanes) -> Bool {
  every lane in 0..lane_count {
    if moved.contains(lane) {
      any dip in dips { not is_set(before, dip, lane) }
    }
  }
}

spec fn Walls.is_queued(self, circuit: Circuit, own: [u16], others: [u16], dip: Int) -> Bool {
  0 <= dip < circuit.gates.size
    and is_listed(if circuit.gates[dip].color == @color { own } else { others }, dip)
}

// Whatever a new dip opens is queued.
spec fn Walls.has_queued(
  self,
  circuit: Circuit,
  before: [Lanes],
  made: [Lanes],
  own: [u16],
  others: [u16],
) -> Bool {
  every opener in 0..circuit.gates.size {
    every dip in 0..circuit.gates.size {
      every lane in 0..lane_count {
        if circuit.opens_dip(opener, dip)
            and is_set(made, opener, lane)
            and not is_set(before, opener, lane) {
          @is_queued(circuit, own, others, dip)
        }
      }
    }
  }
}

// The queues have only grown, and the color's own has gained no other's dips.
spec fn Walls.keeps_queued(
  self,
  circuit: Circuit,
  first_own: [u16],
  first_others: [u16],
  own: [u16],
  others: [u16],
) -> Bool {
  (every dip in 0..circuit.gates.size {
    if @is_queued(circuit, first_own, first_others, dip) { @is_queued(circuit, own, others, dip) }
  })
    and every dip in own {
      first_own.has(dip) or (dip < circuit.gates.size and circuit.gates[dip].color == @color)
    }
}

spec data Win { uses: List<Int>, moves: Int }

// With plenty of moves and of the other dyes, these uses of the color would do.
spec fn is_enough(circuit: Circuit, made: [Bool], color: Int, uses: Int) -> Bool {
  any win: Win {
    state = State { made, uses: win.uses }
    state.uses_of(color) <= uses and state.wins_in(circuit, win.moves)
  }
}

spec fn Walls.may_finish(
  self,
  circuit: Circuit,
  states: [Lanes],
  made: [Lanes],
  used: Int,
  lane: Int,
) -> Bool {
  left = State.of(circuit, in_lane(states, lane)).uses_of(@color) - used
  not is_unfinished(circuit, in_lane(made, lane), @color)
    or is_enough(circuit, in_lane(made, lane), @color, left)
}

proof fn win_is_enough(circuit: Circuit, state: State, color: Int, moves: Int) {
  require state.wins_in(circuit, moves)
  claim is_enough(circuit, state.made, color, state.uses_of(color))

  win = Win { uses: state.uses, moves }
  prove State { made: state.made, uses: win.uses }.wins_in(circuit, win.moves)
}

proof fn more_is_enough(circuit: Circuit, made: [Bool], more: [Bool], color: Int, uses: Int) {
  require is_enough(circuit, made, color, uses),
    every dip in 0..circuit.gates.size {
      if is_in(made, dip) { is_in(more, dip) }
    }

  claim is_enough(circuit, more, color, uses)

  prove every win: Win {
    if State { made, uses: win.uses }.wins_in(circuit, win.moves) {
      State { made: more, uses: win.uses }.wins_in(circuit, win.moves)
    }
  } by {
    covering_state_wins(
      circuit,
      State { made: more, uses: win.uses },
      State { made, uses: win.uses },
      win.moves,
      win.moves,
    )
  }
}

// When no other color can dip anything, a solution has to play this one next.
proof fn own_turn_is_needed(circuit: Circuit, made: [Bool], more: [Bool], color: Int, uses: Int) {
  require 0 <= color < circuit.colors.size, circuit.colors[color].tokens is not none
  require is_enough(circuit, made, color, uses), is_unfinished(circuit, made, color)
  require every dip in 1..circuit.gates.size {
    if is_opened(circuit, made, dip) {
      is_in(if circuit.has_color(dip, color) { more } else { made }, dip)
    }
  }

  require every dip in 0..circuit.gates.size {
    if is_in(made, dip) { is_in(more, dip) }
  }

  claim uses >= 1, is_enough(circuit, more, color, uses - 1)

  prove every win: Win {
    state = State { made, uses: win.uses }
    if state.uses_of(color) <= uses and state.wins_in(circuit, win.moves) {
      uses >= 1 and is_enough(circuit, more, color, uses - 1)
    }
  } by {
    state = State { made, uses: win.uses }
    prove state.useful_move(circuit, win.moves) == color
    child = state.after(circuit, color)
    next = Win { uses: child.uses, moves: win.moves - 1 }
    covering_state_wins(
      circuit,
      State { made: more, uses: next.uses },
      child,
      next.moves,
      next.moves,
    )
  }
}
