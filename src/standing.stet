// The game on a circuit, as claims state it, and the reasons why the search may skip moves. None of
// this is built into the program.
import ./circuit { Circuit }

// A set of numbers has a flag for each.
pub spec fn is_in(set: [Bool], number: Int) -> Bool { 0 <= number < set.size and set[number] }

// All that decides how a game can go on: the dips that have been opened, the colors that still have
// a dip to make, and the uses that are left of each.
pub spec data Standing { reach: List<Bool>, unfinished: List<Bool>, uses: List<Int> }

pub spec fn Standing.reaches(self, dip: Int) -> Bool { is_in(@reach, dip) }
pub spec fn Standing.lacks(self, color: Int) -> Bool { is_in(@unfinished, color) }
pub spec fn Standing.uses_of(self, color: Int) -> Int { @uses.get(color) else 0 }

pub spec fn Standing.can_use(self, circuit: Circuit, color: Int, times: Int) -> Bool {
  0 <= color < circuit.colors.size
    and (circuit.colors[color].tokens is none or @uses_of(color) >= times)
}

pub spec fn Standing.is_done(self, circuit: Circuit) -> Bool {
  (every color in 0..circuit.colors.size { not @lacks(color) })
    and every dip in 1..circuit.gates.size { @reaches(dip) }
}

// Playing the color would open this dip.
pub spec fn Standing.would_open(self, circuit: Circuit, color: Int, dip: Int) -> Bool {
  any opener in 0..circuit.gates.size {
    circuit.opens_dip(opener, dip) and circuit.has_color(opener, color) and @reaches(opener)
  }
}

// Playing the color would leave one of its dips unmade.
pub spec fn Standing.would_miss(self, circuit: Circuit, color: Int) -> Bool {
  any dip in 0..circuit.gates.size { circuit.has_color(dip, color) and not @reaches(dip) }
}

pub spec fn Standing.after(self, circuit: Circuit, played: Int) -> Standing {
  opaque

  claim every dip in 0..circuit.gates.size {
    result.reaches(dip) == (@reaches(dip) or @would_open(circuit, played, dip))
  }

  claim every color in 0..circuit.colors.size {
    result.lacks(color) == (@lacks(color) and (color != played or @would_miss(circuit, played)))
  }

  claim every color in 0..circuit.colors.size {
    result.uses_of(color) == @uses_of(color) - Int(color == played)
  }

  (dips, colors) = (range_list(0, circuit.gates.size), range_list(0, circuit.colors.size))
  Standing {
    reach: dips.map(dip => @reaches(dip) or @would_open(circuit, played, dip)),
    unfinished: colors.map(
      color => @lacks(color) and (color != played or @would_miss(circuit, played))
    ),
    uses: colors.map(color => @uses_of(color) - Int(color == played)),
  }
}

// The map can be finished in at most this many moves, on the dye that's left.
pub spec fn Standing.wins_in(self, circuit: Circuit, moves: Int) -> Bool {
  opaque

  decreases moves + 1
  claim if result { moves >= 0 }

  if moves < 0 { return false }
  @is_done(circuit) or any color in 0..circuit.colors.size {
    @can_use(circuit, color, 1) and @after(circuit, color).wins_in(circuit, moves - 1)
  }
}

pub proof fn wins_when_done(circuit: Circuit, standing: Standing, moves: Int) {
  require standing.is_done(circuit), moves >= 0
  claim standing.wins_in(circuit, moves)
}

pub proof fn wins_by_move(circuit: Circuit, standing: Standing, color: Int, moves: Int) {
  require standing.can_use(circuit, color, 1),
    standing.after(circuit, color).wins_in(circuit, moves - 1)
  claim standing.wins_in(circuit, moves)
}

// Returns a first move toward finishing in time, if there's a need and a way.
pub spec fn Standing.winning_move(self, circuit: Circuit, moves: Int) -> Int {
  opaque

  claim if @wins_in(circuit, moves) and not @is_done(circuit) {
    @can_use(circuit, result, 1) and @after(circuit, result).wins_in(circuit, moves - 1)
  }

  unfold @wins_in(circuit, moves)
  range_list(0, circuit.colors.size).find_where(color => {
    @can_use(circuit, color, 1) and @after(circuit, color).wins_in(circuit, moves - 1)
  }) else 0
}

// It has at least the other's progress and supplies.
pub spec fn Standing.covers(self, circuit: Circuit, other: Standing) -> Bool {
  (every dip in 1..circuit.gates.size {
    if other.reaches(dip) { @reaches(dip) }
  })
    and (every color in 0..circuit.colors.size {
      if @lacks(color) { other.lacks(color) }
    })
    and every color in 0..circuit.colors.size {
      circuit.colors[color].tokens is none or @uses_of(color) >= other.uses_of(color)
    }
}

// Dominance: a standing that covers another can do all that it can.
pub proof fn covering_wins(
  circuit: Circuit,
  ahead: Standing,
  behind: Standing,
  moves: Int,
  more: Int,
) {
  require ahead.covers(circuit, behind), behind.wins_in(circuit, moves), moves <= more
  decreases moves
  claim ahead.wins_in(circuit, more)

  if not behind.is_done(circuit) {
    color = behind.winning_move(circuit, moves)
    covering_wins(
      circuit,
      ahead.after(circuit, color),
      behind.after(circuit, color),
      moves - 1,
      more - 1,
    )
  }
}

// The color is unfinished, and all of its remaining regions touch the patch.
pub spec fn Standing.forces(self, circuit: Circuit, color: Int) -> Bool {
  0 <= color < circuit.colors.size and @lacks(color) and every dip in 0..circuit.gates.size {
    if circuit.has_color(dip, color) and not circuit.is_topcoat(dip) { @reaches(dip) }
  }
}

// A forced move is never a loss, since it can change places with any move that comes before it.
pub proof fn forced_move_wins(circuit: Circuit, standing: Standing, color: Int, moves: Int) {
  require standing.forces(circuit, color), standing.wins_in(circuit, moves)
  decreases moves
  claim standing.can_use(circuit, color, 1),
    standing.after(circuit, color).wins_in(circuit, moves - 1)

  other = standing.winning_move(circuit, moves)
  if other != color {
    (first, second) = (standing.after(circuit, color), standing.after(circuit, other))
    forced_move_wins(circuit, second, color, moves - 1)
    prove every dip in 0..circuit.gates.size {
      if circuit.has_color(dip, color) { second.reaches(dip) == standing.reaches(dip) }
    }

    covering_wins(
      circuit,
      first.after(circuit, other),
      second.after(circuit, color),
      moves - 2,
      moves - 2,
    )
  }
}

pub spec fn Standing.lacks_primer(self, circuit: Circuit, color: Int) -> Bool {
  any dip in 0..circuit.gates.size {
    circuit.has_color(dip, color) and circuit.is_topcoat(dip) and not @reaches(dip)
  }
}

// A color needs a move of its own if it's unfinished, and another if a topcoat isn't open yet.
pub spec fn Standing.own_moves(self, circuit: Circuit, color: Int) -> Int {
  Int(@lacks(color)) + Int(@lacks_primer(circuit, color))
}

pub spec fn Standing.all_own_moves(self, circuit: Circuit) -> Int {
  claim result >= 0

  range_list(0, circuit.colors.size).sum(color => @own_moves(circuit, color))
}

pub proof fn own_moves_are_needed(circuit: Circuit, standing: Standing, moves: Int) {
  require standing.wins_in(circuit, moves)
  decreases moves
  claim standing.all_own_moves(circuit) <= moves
  claim every color in 0..circuit.colors.size {
    if standing.own_moves(circuit, color) > 0 {
      standing.can_use(circuit, color, standing.own_moves(circuit, color))
    }
  }

  if standing.is_done(circuit) {
    // A finished map needs no move of any color.
    prove every color in 0..circuit.colors.size { standing.own_moves(circuit, color) == 0 }
  } else {
    played = standing.winning_move(circuit, moves)
    next = standing.after(circuit, played)
    own_moves_are_needed(circuit, next, moves - 1)
    prove every color in 0..circuit.colors.size {
      standing.own_moves(circuit, color) <= next.own_moves(circuit, color) + Int(color == played)
    }

    // So one move lowers the sum over the colors by one at most.
    prove every count in 0..circuit.colors.size + 1 {
      range_list(0, count).sum(color => standing.own_moves(circuit, color))
        <= range_list(0, count).sum(color => next.own_moves(circuit, color)) + Int(played < count)
    }
  }
}

pub spec data Area { dips: List<Bool> }

// Some dip of the set is in the area, and is opened by one of the set's that's outside it.
pub spec fn enters(circuit: Circuit, set: [Bool], area: Area) -> Bool {
  any opener in 0..circuit.gates.size {
    is_in(set, opener) and not is_in(area.dips, opener) and any dip in 0..circuit.gates.size {
      circuit.opens_dip(opener, dip) and is_in(set, dip) and is_in(area.dips, dip)
    }
  }
}

pub spec fn meets(circuit: Circuit, set: [Bool], area: Area) -> Bool {
  any dip in 0..circuit.gates.size { is_in(set, dip) and is_in(area.dips, dip) }
}

// The set has the start, and is all joined to it: it's in no other area without a way in.
pub spec fn is_patch(circuit: Circuit, set: [Bool]) -> Bool {
  opaque

  claim if result { is_in(set, 0) }

  is_in(set, 0) and every area: Area {
    if not is_in(area.dips, 0) and meets(circuit, set, area) { enters(circuit, set, area) }
  }
}

pub proof fn start_is_patch(circuit: Circuit) { claim is_patch(circuit, [true]) }

pub proof fn patch_enters(circuit: Circuit, set: [Bool], area: Area) {
  require is_patch(circuit, set), not is_in(area.dips, 0), meets(circuit, set, area)
  claim enters(circuit, set, area)
}

pub proof fn patch_grows(circuit: Circuit, set: [Bool], larger: [Bool]) {
  require is_patch(circuit, set)
  require every dip in 0..circuit.gates.size {
    if is_in(set, dip) { is_in(larger, dip) }
  }

  require every dip in 0..circuit.gates.size {
    if is_in(larger, dip) and not is_in(set, dip) {
      any opener in 0..circuit.gates.size { circuit.opens_dip(opener, dip) and is_in(set, opener) }
    }
  }

  claim is_patch(circuit, larger)
}
