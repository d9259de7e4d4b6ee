// Why the lowest bound that's waiting is a lower bound for the level.
part of search

spec fn Search.to_beat(self) -> Int { to_beat(@expander.circuit, @best) }

// Each waiting state is sound, and has a bound that's below the limit and above its depth.
spec fn are_layers(circuit: Circuit, layers: [Waiting], limit: Int) -> Bool {
  every depth, layer in layers {
    layer.is_sound(circuit, depth - 1) and every estimate: Int {
      if layer.has(estimate) { 0 < estimate < limit - depth }
    }
  }
}

// Some waiting state leads to a solution of this many moves in all, and its bound is no higher.
spec fn keep(circuit: Circuit, layers: [Waiting], total: Int) -> Bool {
  any depth, layer in layers {
    any selection: Selection {
      layer.count(selection) > 0 and leads_on(circuit, selection, total - depth)
    }
  }
}

spec fn surpasses(circuit: Circuit, rows: Rows, row: Int, other: Int) -> Bool {
  State.of(circuit, rows.bits(row)).covers(circuit, State.of(circuit, rows.bits(other)))
}

spec fn has_winner(circuit: Circuit, rows: Rows, picks: [u32], moves: Int) -> Bool {
  any row in picks { State.of(circuit, rows.bits(row)).wins_in(circuit, moves) }
}

spec fn any_leads_on(circuit: Circuit, families: [Family?], moves: Int) -> Bool {
  any found in families { found is some(family) and family.leads_on(circuit, moves) }
}

spec fn is_fit_to_queue(circuit: Circuit, family: Family, depth: Int, limit: Int) -> Bool {
  family.is_sound(circuit, depth)
    and (has_finisher(family.moves) or family.has_work(circuit))
    and every moves in family.moves { moves.estimate <= limit }
}

spec fn are_rows_of(circuit: Circuit, rows: Rows, families: [Family], depth: Int) -> Bool {
  rows.layout.has_start()
    and rows.layout.is_below(circuit.move_start(depth))
    and every row, child in listed(families) { is_row_of(circuit, rows, row, child, depth - 1) }
}

// Each picked row is an unfinished game of this many moves.
spec fn are_in_play(circuit: Circuit, rows: Rows, picks: [u32], depth: Int) -> Bool {
  rows.layout.has_start()
    and rows.layout.is_below(circuit.move_start(depth))
    and every row in picks {
      is_played(circuit, rows.bits(row), depth) and has_work(circuit, rows.bits(row))
    }
}

proof fn rows_are_in_play(
  circuit: Circuit,
  families: [Family],
  rows: Rows,
  picks: [u32],
  depth: Int,
) {
  require are_sound(circuit, families, depth - 1),
    are_rows_of(circuit, rows, families, depth),
    every row in picks { row < listed(families).size }
  claim are_in_play(circuit, rows, picks, depth)

  prove every row in picks {
    is_played(circuit, rows.bits(row), depth) and has_work(circuit, rows.bits(row))
  } by {
    listed_is_sound(circuit, families, depth - 1, listed(families)[row])
  }
}

// A state that leads on is either still waiting, or has a survivor that covers it.
proof fn survivor_leads_on(
  circuit: Circuit,
  before: [Waiting],
  after: [Waiting],
  taken: [Family],
  rows: Rows,
  survivors: [u32],
  depth: Int,
  total: Int,
) {
  require keep(circuit, before, total),
    are_rows_of(circuit, rows, taken, depth),
    before.size == after.size
  require every at, layer in before {
    every selection: Selection {
      layer.count(selection)
        == after[at].count(selection) + if at == depth { count_all(taken, selection) } else { 0 }
    }
  }

  require every row in 0..listed(taken).size {
    any survivor in survivors { surpasses(circuit, rows, survivor, row) }
  }

  claim keep(circuit, after, total) or has_winner(circuit, rows, survivors, total - depth)

  left = total - depth
  prove every row, child in listed(taken) {
    every survivor in survivors {
      if child.state(circuit).wins_in(circuit, left) and surpasses(circuit, rows, survivor, row) {
        State.of(circuit, rows.bits(survivor)).wins_in(circuit, left)
      }
    }
  } by {
    covering_state_wins(
      circuit,
      State.of(circuit, rows.bits(survivor)),
      child.state(circuit),
      left,
      left,
    )
  }

  prove every selection: Selection {
    if count_all(taken, selection) > 0 and leads_on(circuit, selection, left) {
      has_winner(circuit, rows, survivors, left)
    }
  } by {
    if selection.state is some(child) { counted_is_listed(taken, selection, child) }
  }
}

// No solution beats both the best so far and the lowest bound that's waiting, which is below it.
pub proof fn search_bounds(search: Search, puzzle: Puzzle, moves: [Dye]) {
  require search.is_complete(),
    search.expander.circuit.is_wiring_of(puzzle),
    solves_loosely(puzzle, moves)
  claim (search.best is some(best) and best.size <= moves.size)
    or any bound: Size { bound <= moves.size and search.is_waiting(bound) }
  claim every bound: Size {
    if search.is_waiting(bound) and search.best is some(best) { bound < best.size }
  }

  circuit = search.expander.circuit
  start = State.start(circuit)
  solution_wins(circuit, puzzle, moves)
  dips_are_enough(circuit, start, moves.size)
  total = min(moves.size, unmade_below(start.made, circuit.gates.size))
  prove every depth, layer in search.layers {
    every selection: Selection {
      if layer.count(selection) > 0 and selection.estimate <= total - depth {
        any bound: Size { bound <= moves.size and search.is_waiting(bound) }
      }
    }
  } by {
    state_has_estimate(layer, selection)
    prove search.is_waiting(Size(depth + selection.estimate))
  }
}
