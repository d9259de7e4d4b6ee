// Why a cut is true.
part of cut

spec fn ones_below(colors: Colors, place: Int) -> Int {
  claim result >= 0

  if place <= 0 {
    0
  } else {
    ones_below(colors, place - 1) + Int(has_bit32(colors, place - 1))
  }
}

proof fn unfinished_are_counted(colors: Colors, count: Int) {
  require 0 <= count <= 32, every color in count..32 { not has_bit32(colors, color) }
  claim colors.count_ones() == ones_below(colors, count), if colors != 0 { colors.count_ones() > 0 }

  prove colors.count_ones() == ones_below(colors, 32)
}

// If the position lacks a primer of the color, so does all that's behind the cut.
spec fn keeps_primer<n>(circuit: Circuit, cut: Cut<n>, position: Position<n>, color: Int) -> Bool {
  every dip in 0..circuit.gates.size {
    if circuit.has_color(dip, color)
        and circuit.is_topcoat(dip)
        and not position.reach.contains(dip) {
      any kept in 0..circuit.gates.size {
        circuit.has_color(kept, color) and circuit.is_topcoat(kept) and cut.dips.contains(kept)
      }
    }
  }
}

proof fn own_moves_cut_is_true<n>(
  circuit: Circuit,
  cut: Cut<n>,
  position: Position<n>,
  moves: Int,
) {
  require cut.colors == position.unfinished, moves < position.own_moves(circuit)
  require every color in 0..circuit.colors.size { keeps_primer(circuit, cut, position, color) }
  claim cut.is_true(circuit, moves)

  prove every standing: Standing {
    if cut.bars(circuit, standing) { not standing.wins_in(circuit, moves) }
  } by {
    prove every color in 0..circuit.colors.size {
      position.own_moves_of(circuit, color) <= standing.own_moves(circuit, color)
    }

    if standing.wins_in(circuit, moves) { own_moves_are_needed(circuit, standing, moves) }
  }
}

spec fn has_dip_of<n>(circuit: Circuit, cut: Cut<n>, color: Int) -> Bool {
  any dip in 0..circuit.gates.size { circuit.has_color(dip, color) and cut.dips.contains(dip) }
}

// What's behind the wider cut is still behind the narrower one after it plays the color.
proof fn step_blocks<n>(circuit: Circuit, wider: Cut<n>, cut: Cut<n>, color: Int, moves: Int) {
  require cut.is_true(circuit, moves), cut.has_openers(circuit), wider.includes(cut)
  require if has_bit32(cut.colors, color) { has_dip_of(circuit, wider, color) }
  require every opener in 0..circuit.gates.size {
    if cut.openers.contains(opener) and circuit.has_color(opener, color) {
      wider.dips.contains(opener)
    }
  }

  claim wider.blocks(circuit, color, moves)

  prove every standing: Standing {
    if wider.bars(circuit, standing) { not standing.after(circuit, color).wins_in(circuit, moves) }
  } by {
    prove cut.bars(circuit, standing.after(circuit, color))
  }
}

pub proof fn wider_cut_blocks<n>(circuit: Circuit, wider: Cut<n>, cut: Cut<n>, moves: Int) {
  require wider.includes(cut)
  claim every color in 0..circuit.colors.size {
    if cut.blocks(circuit, color, moves) { wider.blocks(circuit, color, moves) }
  }
}

// The colors that have to be tried from a position, where the move is the easier game's.
pub spec fn Position.must_try<n>(self, move: Move, color: Int) -> Bool {
  has_bit32(@unfinished, color) and move.plays(color)
}

// A cut that blocks each move that has to be tried is true for one more move.
pub proof fn blocking_cut_is_true<n>(
  circuit: Circuit,
  cut: Cut<n>,
  position: Position<n>,
  move: Move,
  moves: Int,
) {
  require position.is_sound(circuit),
    position.unfinished != 0,
    cut.is_ahead_of(position),
    moves >= 0
  require if move is :color(forced) {
    position.forces(circuit, forced) and has_bit32(cut.colors, forced)
  }

  require every color in 0..circuit.colors.size {
    if position.must_try(move, color) { cut.blocks(circuit, color, moves) }
  }

  claim cut.is_true(circuit, moves + 1)

  prove every standing: Standing {
    if cut.bars(circuit, standing) { not standing.wins_in(circuit, moves + 1) }
  } by {
    if move is :color(forced) {
      forced_fails(circuit, cut, position, standing, forced, moves)
    } else {
      every_move_fails(circuit, cut, position, standing, moves, moves + 1)
    }
  }
}

// With the position's reach added, the standing is still behind the cut, and the color is forced.
proof fn forced_fails<n>(
  circuit: Circuit,
  cut: Cut<n>,
  position: Position<n>,
  standing: Standing,
  forced: Int,
  moves: Int,
) {
  require cut.is_ahead_of(position), cut.bars(circuit, standing), cut.blocks(circuit, forced, moves)
  require 0 <= forced < circuit.colors.size,
    position.forces(circuit, forced),
    has_bit32(cut.colors, forced)
  claim not standing.wins_in(circuit, moves + 1)

  reach = range_list(0, circuit.gates.size)
    .map(dip => standing.reaches(dip) or position.reach.contains(dip))
  best = Standing { ..standing, reach }

  prove cut.bars(circuit, best)
  if standing.wins_in(circuit, moves + 1) {
    covering_wins(circuit, best, standing, moves + 1, moves + 1)
    forced_move_wins(circuit, best, forced, moves + 1)
  }
}

// A color that the position has finished can't open anything that it hasn't.
proof fn every_move_fails<n>(
  circuit: Circuit,
  cut: Cut<n>,
  position: Position<n>,
  standing: Standing,
  moves: Int,
  left: Int,
) {
  require position.is_sound(circuit),
    position.unfinished != 0,
    cut.is_ahead_of(position),
    moves >= 0
  require every color in 0..circuit.colors.size {
    if has_bit32(position.unfinished, color) { cut.blocks(circuit, color, moves) }
  }

  require cut.bars(circuit, standing), left <= moves + 1
  decreases left + 1
  claim not standing.wins_in(circuit, left)

  if standing.wins_in(circuit, left) {
    color = if standing.is_done(circuit) {
      position.unfinished.trailing_zeros()
    } else {
      standing.winning_move(circuit, left)
    }

    next = standing.after(circuit, color)
    if has_bit32(position.unfinished, color) {
      if not standing.is_done(circuit) { covering_wins(circuit, next, next, left - 1, moves) }
    } else {
      every_move_fails(circuit, cut, position, next, moves, left - 1)
    }
  }
}
