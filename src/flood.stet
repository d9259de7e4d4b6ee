// A lower bound on the moves that are needed, for a block of states at once. A bound that's too
// high would make the search call a par proved when it isn't, so it comes from an easier game.
//
// There, forced colors are played as usual, which is never a loss. But when nothing is forced, a
// wild move dips every color at once and spends nothing, which is as good as any real move.
// Wherever that game has got to, a color still needs a move of its own if it's unfinished, and two
// if a primer is left. The bound is the most that the moves so far and those ever add up to.
//
// A forced move leaves that sum as it was. A wild move adds one, less one for each color whose last
// primer it makes.
part proofs/flood

import ./circuit { Circuit, group_of }
import ./counter { Counter }
import ./family { Child, Moves, has_child }
import ./hurdles { Hurdles }
import ./lanes { Lanes, all_lanes, constant_lanes, lane_count, lanes_if, no_lanes, word_in }
import ./mask { Mask, is_listed }
import ./packing { Block }
import ./standing {
  forced_move_wins, is_in, is_patch, own_moves_are_needed, patch_grows, covering_wins,
}
import ./state {
  State, can_dip, child_covers, covering_state_wins, dipped, in_lane, is_opened, is_reached, is_set,
  is_unfinished, just, patch_is_opened,
}
import ./tide { Tide, has_grown, misses, shows_closed }
import ./waves { Waves }

// For each color, the lanes where it needs one move of its own, and those where it needs another.
type Needs { unfinished: List<Lanes>, unprimed: List<Lanes> }

// What the floods from one block have in common. `states` has a column for each bit.
pub type Flood {
  pub readonly states: List<Lanes>,
  pub readonly reach: Mask,
  waves: Waves,
  tide: Tide,
  dipping: List<Lanes>,
  needs: Needs,
}

pub spec fn Flood.state(self, circuit: Circuit, lane: Int) -> State {
  State.of(circuit, in_lane(@states, lane))
}

// What it has worked out is true of each lane that holds a patch.
pub spec fn Flood.fits(self, circuit: Circuit) -> Bool {
  @waves.fit(circuit)
    and @tide.fits(circuit)
    and @needs.fit(circuit)
    and @dipping.size == circuit.colors.size
    and @states.size >= circuit.gates.size
    and @tide.made == @states[..circuit.gates.size]
    and every lane in 0..lane_count {
      if is_patch(circuit, in_lane(@states, lane)) { @is_true_of(circuit, lane) }
    }
}

// A lane is left out if it needs more moves than this, or doesn't clear the hurdles in time.
pub data Target { moves: Size, hurdles: read Hurdles }

pub simd fn Flood.new(circuit: Circuit, block: Block) -> Flood {
  proved require block.layout.has_start()
  claim result.fits(circuit), block.layout.opens_within(circuit, result.reach)
  claim result.states.size == circuit.state_bits
  claim every bit, column in result.states {
    every lane in 0..lane_count { column.contains(lane) == block.holds(lane, bit) }
  }

  states = block.unpack(circuit.state_bits)
  (waves, reach) = Waves.new(circuit, block.layout)
  made = states[..circuit.dip_count()]
  var tide = Tide {
    made: copy made,
    open: copy made,
    closed: List.filled(3 * circuit.colors.size, no_lanes),
    active: [],
  }

  prove every lane in 0..lane_count {
    if is_patch(circuit, in_lane(states, lane)) { tide.is_ready(circuit, waves, 0, lane) }
  } by {
    patch_is_opened(circuit, in_lane(tide.made, lane))
    prove every dip in 0..circuit.gates.size {
      if is_in(in_lane(tide.made, lane), dip) { block.layout.in_any.contains(dip) }
    }
  }

  tide.survey(circuit, waves, 0)
  (needs, dipping) = (Needs.new(circuit, waves, tide), dipping_lanes(circuit, tide))
  Flood { states, reach, waves, tide, dipping, needs }
}

inline fn Needs.new(circuit: Circuit, waves: Waves, tide: Tide) -> Needs {
  proved require waves.fit(circuit), tide.fits(circuit)
  claim result.fit(circuit)
  claim every lane in 0..lane_count {
    if tide.is_surveyed(circuit, waves, 0, lane) {
      result.show(circuit, in_lane(tide.made, lane), lane)
    }
  }

  proof constant_lanes()
  var unmade = copy tide.closed
  for at, dip in tide.active {
    invariant every group, column in unmade {
      every lane in 0..lane_count {
        column.contains(lane)
          == (tide.closed[group].contains(lane) or any each in tide.active[..at] {
            circuit.gates[each].group == group and not is_set(tide.made, each, lane)
          })
      }
    }

    group = circuit.gates[dip].group
    unmade[group] = unmade[group].union(all_lanes.without(tide.made[dip]))
  }

  needs = Needs {
    unfinished: List.filled_by(circuit.colors.size, color => {
      unmade[group_of(color, :plain)].union(unmade[group_of(color, :topcoat)])
    }),
    unprimed: List.filled_by(circuit.colors.size, color => unmade[group_of(color, :primer)]),
  }

  prove every lane in 0..lane_count {
    if tide.is_surveyed(circuit, waves, 0, lane) {
      needs.show(circuit, in_lane(tide.made, lane), lane)
    }
  } by {
    made = in_lane(tide.made, lane)
    prove every group, column in unmade {
      column.contains(lane) == has_unmade(circuit, made, group)
    }

    prove every color in 0..circuit.colors.size {
      needs.unfinished[color].contains(lane) == is_unfinished(circuit, made, color)
    } by {
      groups_tell(circuit, made, color)
    }
  }

  needs
}

inline fn dipping_lanes(circuit: Circuit, tide: Tide) -> List<Lanes> {
  claim result.size == circuit.colors.size, has_dipping(circuit, tide, tide.active, result)

  var dipping = List.filled(circuit.colors.size, no_lanes)
  for dip in tide.active {
    color = circuit.gates[dip].color
    dipping[color] = dipping[color].union(tide.open[dip].without(tide.made[dip]))
  }

  dipping
}

// Returns the lanes where playing the color would dip something.
pub inline fn Flood.dipping_lanes(self, color: Size) -> Lanes {
  claim every circuit: Circuit {
    every lane in 0..lane_count {
      made = in_lane(@states, lane)
      if @fits(circuit) and is_patch(circuit, made) and can_dip(circuit, made, color) {
        result.contains(lane)
      }
    }
  }

  @dipping[color]
}

pub inline fn Flood.forced_lanes(self, circuit: ProofOnly<Circuit>, color: Size) -> Lanes {
  proved require @fits(circuit)
  claim every lane in 0..lane_count {
    state = @state(circuit, lane)
    if is_patch(circuit, state.made) and result.contains(lane) {
      state.standing(circuit).forces(circuit, color)
    }
  }

  lanes = @needs.forced(@tide.closed, color)
  prove every lane in 0..lane_count {
    state = @state(circuit, lane)
    if is_patch(circuit, state.made) and lanes.contains(lane) {
      state.standing(circuit).forces(circuit, color)
    }
  } by {
    prove is_forced(circuit, in_lane(@tide.made, lane), color)
  }

  lanes
}

// A color is forced when all of its remaining regions touch the patch. Any solution has to play it
// once for each dip that the toughest of them needs. Playing it now, that many times, finishes the
// color for no more moves or dye, and only adds to what the other moves reach.
inline fn Needs.forced(self, closed: [Lanes], color: Size) -> Lanes {
  claim color < @unfinished.size,
    every lane in 0..lane_count { result.contains(lane) == @force(closed, color, lane) }

  out_of_reach = closed[group_of(color, :plain)].union(closed[group_of(color, :primer)])
  @unfinished[color].without(out_of_reach)
}

// The lane's child by this color can be finished in this many moves, which meets the target.
pub spec fn Flood.can_meet(
  self,
  circuit: Circuit,
  played: Int,
  target: Target,
  lane: Int,
  moves: Int,
) -> Bool {
  state = @state(circuit, lane)
  is_patch(circuit, state.made)
    and can_dip(circuit, state.made, played)
    and moves <= target.moves
    and state.after(circuit, played).wins_in(circuit, moves)
}

// Plays a color in these lanes, and returns the children that meet the target, by their estimates.
pub simd fn Flood.children(
  self,
  circuit: Circuit,
  played: Size,
  lanes: Lanes,
  target: Target,
) -> List<Moves> {
  require target.moves < 1 << 15, played < circuit.colors.size
  proved require @fits(circuit), target.hurdles.are_true(circuit)
  claim every moves in result {
    moves.color == played and every child in moves.children { lanes.contains(child.lane()) }
  }

  claim every moves in result { moves.estimate <= target.moves }

  // No child that could meet the target is left out, and none has an estimate that's too high.
  claim every lane in 0..lane_count {
    every moves in 0..target.moves + 1 {
      if lanes.contains(lane) and @can_meet(circuit, played, target, lane, moves) {
        has_child(result, played, lane, moves)
      }
    }
  }

  needs = @needs_after(played)
  (uses, supplied) = @uses_after(circuit, played, needs)
  var score = Score.new(target.moves, needs)
  live = lanes.intersection(supplied).without(score.spare.negative_lanes())
  prove every lane in 0..lane_count {
    every moves in 0..target.moves + 1 {
      if lanes.contains(lane) and @can_meet(circuit, played, target, lane, moves) {
        live.contains(lane) and @is_hope(circuit, played, target, needs, uses, score, lane, moves)
      }
    }
  } by {
    first_move_is_planned(circuit, self, played, target, needs, uses, supplied, score, lane, moves)
  }

  if live.is_empty() { return [] }

  var distance = Counter.new<32>(0)
  finished = @finish(circuit, played, target, needs, uses, live, edit score, edit distance)
  if finished.is_empty() { return [] }
  by_estimate(played, target.moves, finished, score.spare, @waves.closed_count(), distance.values())
}

// Each lane's distance is the shared part, plus its word of the tile.
inline fn by_estimate(
  color: Size,
  target: Size,
  lanes: Lanes,
  spare: Counter<16>,
  shared: Int,
  distances: [Lanes],
) -> List<Moves> {
  claim every moves in result { moves.estimate <= target }

  claim every moves in result {
    moves.color == color and every child in moves.children { lanes.contains(child.lane()) }
  }

  claim every lane in 0..lane_count {
    if lanes.contains(lane) { has_child(result, color, lane, target - spare.value(lane)) }
  }

  var all_moves = List<Moves>(), left = lanes
  while left.lowest() is some(first) {
    invariant every lane in 0..lane_count {
      if left.contains(lane) {
        lanes.contains(lane)
      } else {
        not lanes.contains(lane) or has_child(all_moves, color, lane, target - spare.value(lane))
      }
    }

    (value, same) = spare.alike(first, left)
    left = left.without(same)
    all_moves.push(Moves {
      color,
      estimate: target - value,
      children: children_in(same, shared, distances),
    })
  }

  all_moves
}

inline fn children_in(lanes: Lanes, shared: Int, distances: [Lanes]) -> List<Child> {
  claim every lane: Int {
    lanes.contains(lane) == any child in result { child.lane() == lane }
  }

  var children = List<Child>()
  children.reserve_exact(lanes.count())
  for lane in lanes.walk() {
    invariant every each: Int {
      if _rest.has_left(each) { lanes.contains(each) }
    }

    invariant every each: Int {
      (lanes.contains(each) and not _rest.has_left(each))
        == any child in children { child.lane() == each }
    }

    children.push(Child.new(lane, shared + Int(word_in(distances, lane))))
  }

  children
}

// The lanes that have at least this many uses of a dye.
type Uses { two: Lanes, three: Lanes }

inline fn Flood.needs_after(self, played: Size) -> Needs {
  var needs = @needs
  needs.unfinished[played] = @tide.closed[group_of(played, :plain)].union(@needs.unprimed[played])
  needs.unprimed[played] = @tide.closed[group_of(played, :primer)]
  needs
}

// Also returns the lanes that would have enough of each dye for its own moves.
inline fn Flood.uses_after(
  self,
  circuit: Circuit,
  played: Size,
  needs: Needs,
) -> (List<Uses>, Lanes) {
  claim result.0.size == circuit.colors.size
  claim every lane in 0..lane_count {
    child = @state(circuit, lane).after(circuit, played)
    show_uses(circuit, result.0, child, lane)
      and (result.1.contains(lane) or needs.exceed(circuit, child, lane))
  }

  proof constant_lanes()
  var uses = List<Uses>(), supplied = all_lanes
  for number, color in circuit.colors {
    spent = Int(number == played)
    (one, two) =
      (color.lanes_with_uses(@states, spent + 1), color.lanes_with_uses(@states, spent + 2))
    uses.push(Uses { two, three: color.lanes_with_uses(@states, spent + 3) })
    supplied = supplied
      .without(needs.unfinished[number].without(one))
      .without(needs.unprimed[number].without(two))
  }

  (uses, supplied)
}

// `spare` is how far each lane's bound is below the target, and `credit` is how far its sum is
// below its bound.
type Score { spare: Counter<16>, credit: Counter<6> }

inline fn Score.new(target: Size, needs: Needs) -> Score {
  proved require target < 1 << 15, needs.unprimed.size == needs.unfinished.size
  claim every lane in 0..lane_count {
    result.credit.value(lane) == 0
      and if needs.total(lane) <= target { result.spare.value(lane) == target - needs.total(lane) }
  }

  var spare = Counter.new<16>(target)
  for color in 0..needs.unfinished.size {
    spare.decrement(needs.unfinished[color])
    spare.decrement(needs.unprimed[color])
  }

  Score { spare, credit: Counter.new<6>(0) }
}

// Adds a move to the sum of each wild lane, and returns the lanes that no longer meet the target.
inline fn Score.pay(edit self, wild: Lanes) -> Lanes {
  claim every lane in 0..lane_count {
    (spare, credit) = ((old @spare).value(lane), (old @credit).value(lane))
    is_prepaid = wild.contains(lane) and credit > 0
    left = spare - Int(wild.contains(lane) and not is_prepaid)
    @credit.value(lane) == credit - Int(is_prepaid)
      and if 0 <= left < 1 << 15 { @spare.value(lane) == left and not result.contains(lane) }
  }

  prepaid = wild.intersection(@credit.nonzero_lanes())
  @credit.decrement(prepaid)
  @spare.decrement(wild.without(prepaid))
  @spare.negative_lanes()
}

// Makes the one real move, plays the easier game to its end, and returns the lanes that get there.
// `distance` adds up the dips that are still closed after each move.
simd fn Flood.finish(
  self,
  circuit: Circuit,
  played: Size,
  target: Target,
  take first_needs: Needs,
  uses: [Uses],
  lanes: Lanes,
  edit score: Score,
  edit distance: Counter<32>,
) -> Lanes {
  proved require @fits(circuit), target.hurdles.are_true(circuit), target.moves < 1 << 15
  proved require first_needs.fit(circuit),
    uses.size == circuit.colors.size,
    played < circuit.colors.size
  claim every lane in 0..lane_count {
    if result.contains(lane) { lanes.contains(lane) }
  }

  claim every lane in 0..lane_count {
    every moves in 0..target.moves + 1 {
      if lanes.contains(lane)
          and @is_hope(circuit, played, target, first_needs, uses, old score, lane, moves) {
        result.contains(lane) and target.moves - score.spare.value(lane) <= moves
      }
    }
  }

  spec (start_needs, start_score) = (first_needs, score)
  var tide = copy @tide, needs = first_needs
  var allowed = List.filled_by(uses.size, color => lanes_if(color == played))
  var live = lanes, finished = no_lanes, move: Size = 0
  prove every lane in 0..lane_count {
    every moves in 0..target.moves + 1 {
      if @is_hope(circuit, played, target, start_needs, uses, start_score, lane, moves) {
        is_planned(
          circuit,
          @hope(circuit, played, target, lane, moves),
          @waves,
          0,
          tide,
          allowed,
          needs,
          score,
        )
      }
    }
  } by {
    same_colors_dip_alike(
      circuit,
      in_lane(tide.made, lane),
      in_lane(tide.made, lane),
      in_lane(allowed, lane),
      just(circuit, played),
    )
  }

  loop {
    invariant every lane in 0..lane_count {
      if live.contains(lane) or finished.contains(lane) { lanes.contains(lane) }
    }

    invariant every lane in 0..lane_count {
      every moves in 0..target.moves + 1 {
        if lanes.contains(lane)
            and @is_hope(circuit, played, target, start_needs, uses, start_score, lane, moves) {
          if live.contains(lane) {
            is_planned(
              circuit,
              @hope(circuit, played, target, lane, moves),
              @waves,
              move,
              tide,
              allowed,
              needs,
              score,
            )
          } else {
            finished.contains(lane) and score.bounds(@hope(circuit, played, target, lane, moves))
          }
        }
      }
    }

    live = @make_move(circuit, move, allowed, needs, score, live, edit tide)
    unfinished = needs.unfinished_lanes()
    finished = finished.union(live.without(unfinished))
    live = live.intersection(unfinished)
    if live.is_empty() { return finished }

    move += 1
    live = @clear_hurdles(circuit, target, move, needs, score, live, edit tide)
    if live.is_empty() { return finished }
    count_closed(tide.open, tide.active, edit distance)
    live = @plan_move(circuit, move, tide, uses, live, edit needs, edit score, edit allowed)
  }
}

inline fn Needs.unfinished_lanes(self) -> Lanes {
  claim every lane in 0..lane_count { result.contains(lane) == @are_left(lane) }

  var lanes = no_lanes
  for column in @unfinished { lanes = lanes.union(column) }
  lanes
}

// Each of the next three takes a stage of one move, and returns the lanes that are still live.
inline fn Flood.make_move(
  self,
  circuit: Circuit,
  move: Size,
  allowed: [Lanes],
  needs: Needs,
  score: Score,
  live: Lanes,
  edit tide: Tide,
) -> Lanes {
  proved require @waves.fit(circuit), tide.fits(circuit)
  claim tide.fits(circuit),
    every lane in 0..lane_count {
      if result.contains(lane) { live.contains(lane) }
    }

  claim every hope: Hope {
    if live.contains(hope.lane)
        and is_planned(circuit, hope, @waves, move, old tide, allowed, needs, score) {
      result.contains(hope.lane)
        and score.bounds(hope)
        and is_moved(circuit, hope, @waves, move + 1, tide, needs, score)
    }
  }

  tide.dip(circuit, proof_only(@waves), proof_only(move), allowed, live)
}

inline fn Flood.clear_hurdles(
  self,
  circuit: Circuit,
  target: Target,
  move: Size,
  needs: Needs,
  score: Score,
  live: Lanes,
  edit tide: Tide,
) -> Lanes {
  proved require @waves.fit(circuit),
    tide.fits(circuit),
    needs.fit(circuit),
    target.hurdles.are_true(circuit)
  claim tide.fits(circuit),
    every lane in 0..lane_count {
      if result.contains(lane) { live.contains(lane) }
    }

  claim every hope: Hope {
    if live.contains(hope.lane)
        and hope.target == target.moves
        and is_moved(circuit, hope, @waves, move, old tide, needs, score) {
      result.contains(hope.lane) and is_cleared(circuit, hope, @waves, move, tide, needs, score)
    }
  }

  tide.survey(circuit, @waves, move)
  cleared = target.hurdles.clearing(target.moves + 1 - move, tide.open, needs.unfinished, live)
  prove every hope: Hope {
    if live.contains(hope.lane)
        and hope.target == target.moves
        and is_moved(circuit, hope, @waves, move, old tide, needs, score) {
      cleared.contains(hope.lane) and is_cleared(circuit, hope, @waves, move, tide, needs, score)
    }
  } by {
    hope_clears(circuit, hope, @waves, move, tide, needs, score, target.hurdles)
  }

  cleared
}

inline fn Flood.plan_move(
  self,
  circuit: Circuit,
  move: Size,
  tide: Tide,
  uses: [Uses],
  live: Lanes,
  edit needs: Needs,
  edit score: Score,
  edit allowed: [Lanes],
) -> Lanes {
  proved require tide.fits(circuit),
    needs.fit(circuit),
    uses.size == circuit.colors.size,
    allowed.size == uses.size
  claim needs.fit(circuit),
    every lane in 0..lane_count {
      if result.contains(lane) { live.contains(lane) }
    }

  claim every lane in 0..lane_count {
    if not live.contains(lane) and (old score).spare.value(lane) < 1 << 15 {
      score.spare.value(lane) == (old score).spare.value(lane)
    }
  }

  claim every hope: Hope {
    if live.contains(hope.lane)
        and (old needs).are_left(hope.lane)
        and show_uses(circuit, uses, hope.child, hope.lane)
        and is_cleared(circuit, hope, @waves, move, tide, old needs, old score) {
      result.contains(hope.lane)
        and is_planned(circuit, hope, @waves, move, tide, allowed, needs, score)
    }
  }

  wild = choose_colors(tide.closed, uses, live, edit needs, edit score.credit, edit allowed)
  spec credited = score
  over = score.pay(wild)
  prove every hope: Hope {
    if live.contains(hope.lane)
        and (old needs).are_left(hope.lane)
        and show_uses(circuit, uses, hope.child, hope.lane)
        and is_cleared(circuit, hope, @waves, move, tide, old needs, old score) {
      not over.contains(hope.lane)
        and is_planned(circuit, hope, @waves, move, tide, allowed, needs, score)
    }
  } by {
    (lane, made) = (hope.lane, in_lane(tide.made, hope.lane))
    left = (old score).moves_left(hope, old needs)
    choice_is_safe(
      circuit,
      hope.at(made),
      left,
      tide.closed,
      uses,
      wild.contains(lane),
      old needs,
      needs,
      allowed,
      lane,
    )
  }

  live.without(over)
}

inline fn count_closed(open: [Lanes], active: [u16], edit distance: Counter<32>) {
  whole = active.size.round_down(8)
  for first in 0..whole by 8 {
    distance.add_eight(at => all_lanes.without(open[active[first + at]]))
  }

  if whole < active.size {
    distance.add_eight(at => if active.get(whole + at) is some(dip) {
      all_lanes.without(open[dip])
    } else {
      no_lanes
    })
  }
}

// Sets the lanes that may dip each color on this move, and returns those where the move is wild.
inline fn choose_colors(
  closed: [Lanes],
  uses: [Uses],
  live: Lanes,
  edit needs: Needs,
  edit credit: Counter<6>,
  edit allowed: [Lanes],
) -> Lanes {
  proved require needs.unfinished.size == uses.size,
    needs.unprimed.size == uses.size,
    allowed.size == uses.size
  claim needs.unfinished.size == uses.size, needs.unprimed.size == uses.size
  claim every lane in 0..lane_count {
    result.contains(lane)
      == (live.contains(lane)
        and every color in 0..uses.size { not (old needs).force(closed, color, lane) })
  }

  claim every color in 0..uses.size {
    every lane in 0..lane_count {
      is_chosen(closed, uses, result.contains(lane), old needs, needs, allowed, color, lane)
    }
  }

  claim every lane in 0..lane_count {
    (before, total) = ((old credit).value(lane), (old needs).total(lane))
    if before + total < 64 {
      credit.value(lane)
        == before + if result.contains(lane) { total - needs.total(lane) } else { 0 }
    }
  }

  var wild = live
  for color in 0..uses.size {
    invariant every done in 0..color {
      every lane in 0..lane_count {
        allowed[done].contains(lane) == needs.force(closed, done, lane)
      }
    }

    invariant every lane in 0..lane_count {
      wild.contains(lane)
        == (live.contains(lane) and every done in 0..color { not needs.force(closed, done, lane) })
    }

    allowed[color] = needs.forced(closed, color)
    wild = wild.without(allowed[color])
  }

  for color, left in uses {
    invariant every done in 0..color {
      every lane in 0..lane_count {
        is_chosen(closed, uses, wild.contains(lane), old needs, needs, allowed, done, lane)
      }
    }

    invariant every lane in 0..lane_count {
      (before, total) = ((old credit).value(lane), (old needs).total_below(color, lane))
      if before + total < 64 {
        credit.value(lane)
          == before + if wild.contains(lane) { total - needs.total_below(color, lane) } else { 0 }
      }
    }

    spec earlier = needs
    finishing = allowed[color].without(needs.unprimed[color])
    needs.unfinished[color] = needs.unfinished[color].without(finishing)

    // An unforced move has to leave a use to finish the color, and another if it misses a primer.
    misses_primer = closed[group_of(color, :primer)]
    affordable = left.three.union(left.two.without(misses_primer))
    allowed[color] = allowed[color].union(wild.intersection(affordable))

    primed = needs.unprimed[color].intersection(allowed[color]).without(misses_primer)
    needs.unprimed[color] = needs.unprimed[color].without(primed)
    credit.increment(primed.intersection(wild))
    prove every lane in 0..lane_count {
      needs.total_below(color, lane) == earlier.total_below(color, lane)
    }
  }

  wild
}
