// Why a flood keeps each lane that could meet its target, and gives it no bound that's too high.
part of flood

spec fn has_unmade(circuit: Circuit, made: [Bool], group: Int) -> Bool {
  any dip, gate in circuit.gates { gate.group == group and not is_in(made, dip) }
}

spec fn is_forced(circuit: Circuit, made: [Bool], color: Int) -> Bool {
  is_unfinished(circuit, made, color)
    and not misses(circuit, made, 3 * color)
    and not misses(circuit, made, 3 * color + 1)
}

// A topcoat is open just when its primer has been made.
proof fn groups_tell(circuit: Circuit, made: [Bool], color: Int) {
  require is_patch(circuit, made), 0 <= color < circuit.colors.size
  claim has_unmade(circuit, made, 3 * color + 1) == misses(circuit, made, 3 * color + 2)
  claim is_unfinished(circuit, made, color)
    == (has_unmade(circuit, made, 3 * color) or has_unmade(circuit, made, 3 * color + 2))

  patch_is_opened(circuit, made)
}

spec fn Needs.fit(self, circuit: Circuit) -> Bool {
  @unfinished.size == circuit.colors.size and @unprimed.size == circuit.colors.size
}

spec fn Needs.show(self, circuit: Circuit, made: [Bool], lane: Int) -> Bool {
  every color in 0..circuit.colors.size {
    is_set(@unfinished, color, lane) == is_unfinished(circuit, made, color)
      and is_set(@unprimed, color, lane) == has_unmade(circuit, made, 3 * color + 1)
  }
}

spec fn Needs.are_left(self, lane: Int) -> Bool {
  any column in @unfinished { column.contains(lane) }
}

spec fn Needs.force(self, closed: [Lanes], color: Int, lane: Int) -> Bool {
  is_set(@unfinished, color, lane)
    and not is_set(closed, 3 * color, lane)
    and not is_set(closed, 3 * color + 1, lane)
}

spec fn Needs.total_below(self, color: Int, lane: Int) -> Int {
  claim 0 <= result <= 2 * max(color, 0)

  if color <= 0 { return 0 }
  @total_below(color - 1, lane)
    + Int(is_set(@unfinished, color - 1, lane))
    + Int(is_set(@unprimed, color - 1, lane))
}

spec fn Needs.total(self, lane: Int) -> Int { @total_below(@unfinished.size, lane) }

// The needs are the moves that the colors have to have of their own.
proof fn needs_are_needed(circuit: Circuit, state: State, needs: Needs, lane: Int, moves: Int) {
  require is_patch(circuit, state.made),
    needs.fit(circuit),
    needs.show(circuit, state.made, lane),
    state.wins_in(circuit, moves)
  claim needs.total(lane) <= moves, not needs.exceed(circuit, state, lane)

  standing = state.standing(circuit)
  own_moves_are_needed(circuit, standing, moves)
  prove every color in 0..circuit.colors.size {
    standing.lacks_primer(circuit, color) == is_set(needs.unprimed, color, lane)
      and if is_set(needs.unprimed, color, lane) { standing.lacks(color) }
  } by {
    groups_tell(circuit, state.made, color)
  }

  prove every count in 0..circuit.colors.size + 1 {
    needs.total_below(count, lane)
      == range_list(0, count).sum(color => standing.own_moves(circuit, color))
  }
}

spec fn has_uses(circuit: Circuit, state: State, color: Int, times: Int) -> Bool {
  0 <= color < circuit.colors.size
    and (circuit.colors[color].tokens is none or state.uses_of(color) >= times)
}

// Some color needs more of its dye than is left.
spec fn Needs.exceed(self, circuit: Circuit, state: State, lane: Int) -> Bool {
  any color in 0..circuit.colors.size {
    (is_set(@unfinished, color, lane) and not has_uses(circuit, state, color, 1))
      or (is_set(@unprimed, color, lane) and not has_uses(circuit, state, color, 2))
  }
}

spec fn show_uses(circuit: Circuit, uses: [Uses], state: State, lane: Int) -> Bool {
  every color, left in uses {
    (if has_uses(circuit, state, color, 2) { left.two.contains(lane) })
      and if has_uses(circuit, state, color, 3) { left.three.contains(lane) }
  }
}

spec fn has_dipping(circuit: Circuit, tide: Tide, dips: [u16], dipping: [Lanes]) -> Bool {
  every dip in dips {
    every lane in 0..lane_count {
      if dip < circuit.gates.size
          and is_set(tide.open, dip, lane)
          and not is_set(tide.made, dip, lane) {
        is_set(dipping, circuit.gates[dip].color, lane)
      }
    }
  }
}

spec fn Flood.is_true_of(self, circuit: Circuit, lane: Int) -> Bool {
  @tide.is_surveyed(circuit, @waves, 0, lane)
    and @needs.show(circuit, in_lane(@tide.made, lane), lane)
    and has_dipping(circuit, @tide, @tide.active, @dipping)
}

// What playing some colors at once does to the needs of each.
proof fn dipping_changes_needs(circuit: Circuit, made: [Bool], colors: [Bool], color: Int) {
  require is_patch(circuit, made), 0 <= color < circuit.colors.size

  spec next = dipped(circuit, made, colors)
  claim is_patch(circuit, next)
  claim has_unmade(circuit, next, 3 * color + 1)
    == if is_in(colors, color) {
      misses(circuit, made, 3 * color + 1)
    } else {
      has_unmade(circuit, made, 3 * color + 1)
    }

  claim is_unfinished(circuit, next, color)
    == if is_in(colors, color) {
      misses(circuit, made, 3 * color) or has_unmade(circuit, made, 3 * color + 1)
    } else {
      is_unfinished(circuit, made, color)
    }

  patch_grows(circuit, made, next)
  groups_tell(circuit, made, color)
}

proof fn same_colors_dip_alike(
  circuit: Circuit,
  made: [Bool],
  alike: [Bool],
  colors: [Bool],
  same: [Bool],
) {
  require every dip in 0..circuit.gates.size { is_in(made, dip) == is_in(alike, dip) }
  require every color in 0..circuit.colors.size { is_in(colors, color) == is_in(same, color) }
  claim dipped(circuit, made, colors) == dipped(circuit, alike, same)
}

// A lane whose child can be finished in `moves`, which is no more than the target.
spec data Hope { lane: Int, child: State, moves: Int, target: Int }

spec fn Flood.hope(
  self,
  circuit: Circuit,
  played: Int,
  target: Target,
  lane: Int,
  moves: Int,
) -> Hope {
  Hope { lane, child: @state(circuit, lane).after(circuit, played), moves, target: target.moves }
}

// The easier game spends no dye.
spec fn Hope.at(self, made: [Bool]) -> State { State { made, uses: @child.uses } }

spec fn Score.bounds(self, hope: Hope) -> Bool {
  hope.target - hope.moves <= @spare.value(hope.lane) <= hope.target
    and hope.moves <= hope.target < 1 << 15
}

// What the hope has left, after the moves that the easier game has counted.
spec fn Score.moves_left(self, hope: Hope, needs: Needs) -> Int {
  sum = hope.target - @spare.value(hope.lane) - @credit.value(hope.lane)
  hope.moves - (sum - needs.total(hope.lane))
}

// The easier game has got this far in at least this many moves, and the rest are enough.
spec fn is_on_course(
  circuit: Circuit,
  hope: Hope,
  made: [Bool],
  moves: Int,
  needs: Needs,
  score: Score,
) -> Bool {
  left = score.moves_left(hope, needs)
  0 <= hope.lane < lane_count
    and score.bounds(hope)
    and score.credit.value(hope.lane) + needs.total(hope.lane) < 64
    and needs.show(circuit, made, hope.lane)
    and left <= hope.moves - moves
    and hope.at(made).wins_in(circuit, left)
}

// The needs and the score are already those of the move that the colors allow, which makes a dip.
spec fn is_planned(
  circuit: Circuit,
  hope: Hope,
  waves: Waves,
  move: Int,
  tide: Tide,
  allowed: [Lanes],
  needs: Needs,
  score: Score,
) -> Bool {
  opaque

  made = in_lane(tide.made, hope.lane)
  next = dipped(circuit, made, in_lane(allowed, hope.lane))
  tide.is_surveyed(circuit, waves, move, hope.lane)
    and has_grown(circuit, made, next)
    and is_on_course(circuit, hope, next, move, needs, score)
}

spec fn is_moved(
  circuit: Circuit,
  hope: Hope,
  waves: Waves,
  move: Int,
  tide: Tide,
  needs: Needs,
  score: Score,
) -> Bool {
  opaque

  tide.is_ready(circuit, waves, move, hope.lane)
    and is_on_course(circuit, hope, in_lane(tide.made, hope.lane), move - 1, needs, score)
}

spec fn is_cleared(
  circuit: Circuit,
  hope: Hope,
  waves: Waves,
  move: Int,
  tide: Tide,
  needs: Needs,
  score: Score,
) -> Bool {
  opaque

  tide.is_surveyed(circuit, waves, move, hope.lane)
    and is_on_course(circuit, hope, in_lane(tide.made, hope.lane), move - 1, needs, score)
}

// The real move is planned.
spec fn Flood.is_hope(
  self,
  circuit: Circuit,
  played: Int,
  target: Target,
  needs: Needs,
  uses: [Uses],
  score: Score,
  lane: Int,
  moves: Int,
) -> Bool {
  hope = @hope(circuit, played, target, lane, moves)
  made = in_lane(@tide.made, lane)
  next = dipped(circuit, made, just(circuit, played))
  show_uses(circuit, uses, hope.child, lane)
    and @tide.is_surveyed(circuit, @waves, 0, lane)
    and has_grown(circuit, made, next)
    and is_on_course(circuit, hope, next, 0, needs, score)
}

proof fn first_move_is_planned(
  circuit: Circuit,
  flood: Flood,
  played: Size,
  target: Target,
  needs: Needs,
  uses: [Uses],
  supplied: Lanes,
  score: Score,
  lane: Int,
  moves: Int,
) {
  spec child = flood.state(circuit, lane).after(circuit, played)

  require flood.fits(circuit),
    flood.can_meet(circuit, played, target, lane, moves),
    0 <= lane < lane_count,
    played < circuit.colors.size,
    target.moves < 1 << 15
  require needs.fit(circuit), flood.has_needs_after(played, needs, lane)
  require show_uses(circuit, uses, child, lane),
    supplied.contains(lane) or needs.exceed(circuit, child, lane)
  require score.credit.value(lane) == 0,
    if needs.total(lane) <= target.moves {
      score.spare.value(lane) == target.moves - needs.total(lane)
    }

  claim supplied.contains(lane),
    score.spare.value(lane) < 1 << 15,
    flood.is_hope(circuit, played, target, needs, uses, score, lane, moves)

  (made, colors) = (in_lane(flood.tide.made, lane), just(circuit, played))

  same_colors_dip_alike(circuit, made, in_lane(flood.states, lane), colors, colors)
  prove needs.show(circuit, child.made, lane) by {
    prove every color in 0..circuit.colors.size {
      is_set(needs.unfinished, color, lane) == is_unfinished(circuit, child.made, color)
        and is_set(needs.unprimed, color, lane) == has_unmade(circuit, child.made, 3 * color + 1)
    } by {
      dipping_changes_needs(circuit, made, colors, color)
    }
  }

  needs_are_needed(circuit, child, needs, lane, moves)
}

spec fn Flood.has_needs_after(self, played: Int, needs: Needs, lane: Int) -> Bool {
  every color in 0..@needs.unfinished.size {
    (unfinished, unprimed) =
      (is_set(@needs.unfinished, color, lane), is_set(@needs.unprimed, color, lane))
    is_set(needs.unfinished, color, lane)
        == (if color == played {
          is_set(@tide.closed, 3 * color, lane) or unprimed
        } else {
          unfinished
        })
      and is_set(needs.unprimed, color, lane)
        == (if color == played { is_set(@tide.closed, 3 * color + 1, lane) } else { unprimed })
  }
}

proof fn hope_clears(
  circuit: Circuit,
  hope: Hope,
  waves: Waves,
  move: Int,
  tide: Tide,
  needs: Needs,
  score: Score,
  hurdles: Hurdles,
) {
  require hurdles.are_true(circuit),
    tide.fits(circuit),
    needs.fit(circuit),
    tide.is_surveyed(circuit, waves, move, hope.lane)
  require is_on_course(circuit, hope, in_lane(tide.made, hope.lane), move - 1, needs, score)
  claim not hurdles.hold_lane(hope.target + 1 - move, tide.open, needs.unfinished, hope.lane)

  (state, moves) = (hope.at(in_lane(tide.made, hope.lane)), hope.target + 1 - move)
  standing = state.standing(circuit)
  covering_state_wins(circuit, state, state, score.moves_left(hope, needs), moves)
  patch_grows(circuit, state.made, standing.reach)
  if 0 <= moves < hurdles.by_moves.size {
    prove every hurdle in hurdles.by_moves[moves] {
      not hurdle.holds_lane(tide.open, needs.unfinished, hope.lane)
    } by {
      unfold hurdle.is_true(circuit, moves)
    }
  }
}

// What choose_colors does for one color in one lane.
spec fn is_chosen(
  closed: [Lanes],
  uses: [Uses],
  is_wild: Bool,
  before: Needs,
  needs: Needs,
  allowed: [Lanes],
  color: Int,
  lane: Int,
) -> Bool {
  require 0 <= color < uses.size

  (is_forced_here, misses_primer) =
    (before.force(closed, color, lane), is_set(closed, 3 * color + 1, lane))
  is_affordable =
    uses[color].three.contains(lane) or (uses[color].two.contains(lane) and not misses_primer)
  was_unprimed = is_set(before.unprimed, color, lane)
  is_set(allowed, color, lane) == (is_forced_here or (is_wild and is_affordable))
    and is_set(needs.unfinished, color, lane)
      == (is_set(before.unfinished, color, lane) and (was_unprimed or not is_forced_here))
    and is_set(needs.unprimed, color, lane)
      == (was_unprimed and (misses_primer or not is_set(allowed, color, lane)))
}

proof fn choice_is_safe(
  circuit: Circuit,
  state: State,
  moves: Int,
  closed: [Lanes],
  uses: [Uses],
  is_wild: Bool,
  before: Needs,
  needs: Needs,
  allowed: [Lanes],
  lane: Int,
) {
  spec next = State { ..state, made: dipped(circuit, state.made, in_lane(allowed, lane)) }

  require is_patch(circuit, state.made), state.wins_in(circuit, moves), before.are_left(lane)
  require before.fit(circuit),
    needs.fit(circuit),
    uses.size == circuit.colors.size,
    closed.size == 3 * circuit.colors.size
  require before.show(circuit, state.made, lane),
    shows_closed(circuit, closed, state.made, lane),
    show_uses(circuit, uses, state, lane)
  require is_wild == every color in 0..uses.size { not before.force(closed, color, lane) }
  require every color in 0..uses.size {
    is_chosen(closed, uses, is_wild, before, needs, allowed, color, lane)
  }

  spec cost = if is_wild { 1 } else { before.total(lane) - needs.total(lane) }
  claim has_grown(circuit, state.made, next.made), needs.show(circuit, next.made, lane)
  claim cost >= 1,
    needs.total(lane) <= moves - cost,
    needs.total(lane) <= before.total(lane),
    next.wins_in(circuit, moves - cost)

  colors = in_lane(allowed, lane)

  prove every color in 0..circuit.colors.size {
    is_set(needs.unfinished, color, lane) == is_unfinished(circuit, next.made, color)
      and is_set(needs.unprimed, color, lane) == has_unmade(circuit, next.made, 3 * color + 1)
  } by {
    dipping_changes_needs(circuit, state.made, colors, color)
  }

  prove every count in 0..circuit.colors.size + 1 {
    needs.total_below(count, lane) <= before.total_below(count, lane)
  }

  if is_wild {
    wild_move_wins(circuit, state, colors, moves)
  } else {
    forced_moves_win(circuit, state, colors, circuit.colors.size, moves)
    same_colors_dip_alike(
      circuit,
      state.made,
      state.made,
      colors,
      first_colors(colors, circuit.colors.size),
    )
    prove every count in 0..circuit.colors.size + 1 {
      before.total_below(count, lane) - needs.total_below(count, lane) == count_below(colors, count)
    }

    prove every count in 0..circuit.colors.size + 1 {
      every color in 0..count {
        if is_in(colors, color) { count_below(colors, count) >= 1 }
      }
    }

    prove every color in 0..circuit.colors.size {
      if is_in(colors, color) { can_dip(circuit, state.made, color) }
    } by {
      forced_color_dips(circuit, state.made, color)
    }
  }

  patch_grows(circuit, state.made, next.made)
  needs_are_needed(circuit, next, needs, lane, moves - cost)
}

// A wild move does all that the first move of a solution does.
proof fn wild_move_wins(circuit: Circuit, state: State, colors: [Bool], moves: Int) {
  spec next = State { ..state, made: dipped(circuit, state.made, colors) }

  require is_patch(circuit, state.made), state.wins_in(circuit, moves)
  require any color in 0..circuit.colors.size { is_unfinished(circuit, state.made, color) }
  require every color in 0..circuit.colors.size {
    not is_forced(circuit, state.made, color)
      and if has_uses(
        circuit,
        state,
        color,
        if misses(circuit, state.made, 3 * color + 1) { 3 } else { 2 },
      ) {
        is_in(colors, color)
      }
  }

  claim has_grown(circuit, state.made, next.made), next.wins_in(circuit, moves - 1)

  color = state.useful_move(circuit, moves)
  child = state.after(circuit, color)
  dipping_changes_needs(circuit, state.made, just(circuit, color), color)
  groups_tell(circuit, child.made, color)
  own_moves_are_needed(circuit, child.standing(circuit), moves - 1)
  prove child.standing(circuit).lacks(color)
  prove child.standing(circuit).lacks_primer(circuit, color)
    == misses(circuit, state.made, 3 * color + 1)
  prove is_in(colors, color)
  covering_state_wins(circuit, next, child, moves - 1, moves - 1)
}

pub proof fn forced_color_dips(circuit: Circuit, made: [Bool], color: Int) {
  require is_forced(circuit, made, color)
  claim can_dip(circuit, made, color)
}

spec fn first_colors(colors: [Bool], count: Int) -> [Bool] {
  claim every color: Int {
    is_in(result, color) == (color < count and is_in(colors, color))
  }

  colors[..min(max(count, 0), colors.size)]
}

spec fn count_below(colors: [Bool], count: Int) -> Int {
  claim result >= 0

  if count <= 0 {
    0
  } else {
    count_below(colors, count - 1) + Int(is_in(colors, count - 1))
  }
}

// Playing several forced colors at once is as good as playing them in turn.
proof fn forced_moves_win(circuit: Circuit, state: State, colors: [Bool], count: Int, moves: Int) {
  require state.wins_in(circuit, moves), 0 <= count <= circuit.colors.size
  require every color in 0..circuit.colors.size {
    if is_in(colors, color) { is_forced(circuit, state.made, color) }
  }

  decreases count

  spec next = State { ..state, made: dipped(circuit, state.made, first_colors(colors, count)) }
  claim next.wins_in(circuit, moves - count_below(colors, count))

  if count == 0 {
    // No move has been played.
    covering_state_wins(circuit, next, state, moves, moves)
  } else {
    (color, left) = (count - 1, moves - count_below(colors, count - 1))
    earlier = State { ..state, made: dipped(circuit, state.made, first_colors(colors, color)) }
    forced_moves_win(circuit, state, colors, color, moves)
    if is_in(colors, color) {
      // The earlier forced moves don't change what this color can reach.
      prove every dip in 0..circuit.gates.size {
        if circuit.has_color(dip, color) {
          is_reached(circuit, earlier.made, dip) == is_reached(circuit, state.made, dip)
        }
      }

      forced_state_wins(circuit, earlier, color, left)
      covering_state_wins(circuit, next, earlier.after(circuit, color), left - 1, left - 1)
    }
  }
}

pub proof fn forced_state_wins(circuit: Circuit, state: State, color: Int, moves: Int) {
  require state.standing(circuit).forces(circuit, color), state.wins_in(circuit, moves)
  claim state.standing(circuit).can_use(circuit, color, 1), can_dip(circuit, state.made, color)
  claim state.after(circuit, color).wins_in(circuit, moves - 1)

  standing = state.standing(circuit)
  forced_move_wins(circuit, standing, color, moves)
  child_covers(circuit, state, color)
  covering_wins(
    circuit,
    state.after(circuit, color).standing(circuit),
    standing.after(circuit, color),
    moves - 1,
    moves - 1,
  )
  prove every dip in 0..circuit.gates.size {
    if circuit.has_color(dip, color) and not is_in(state.made, dip) {
      can_dip(circuit, state.made, color)
    }
  } by {
    prove if circuit.is_topcoat(dip) {
      circuit.is_primer(dip - 1)
        and circuit.opens_dip(dip - 1, dip)
        and circuit.has_color(dip - 1, color)
    }
  }
}
