// A lower bound on the moves that are needed, for a block of states at once. A bound that's too
// high would make the search call a par proved when it isn't, so it comes from an easier game.
//
// There, forced colors are played as usual, which is never a loss. But when nothing is forced, a
// wild move dips every color at once and spends nothing, which is as good as any real move.
// Wherever that game has got to, a color still needs a move of its own if it's unfinished, and two
// if a primer is left. The bound is the most that the moves so far and those ever add up to.
//
// A forced move leaves that sum as it was. A wild move adds one, less one for each color whose last
// primer it makes.
import ./circuit { Circuit, group_count, group_of }
import ./counter { Counter }
import ./family { Child, Moves }
import ./hurdles { Hurdles }
import ./lanes { Lanes, all_lanes, lanes_if, no_lanes, word_in }
import ./mask { Mask }
import ./packing { Block }

// The dips that some lane hasn't made, by the first move that could make them. Those for move m
// are dips[starts[m]..starts[m + 1]]. A flood doesn't look at a dip before then.
type Waves { dips: List<u16>, starts: List<Size>, last_of_group: [Size; group_count] }

// For each color, the lanes where it needs one move of its own, and those where it needs another.
type Needs { unfinished: List<Lanes>, unprimed: List<Lanes> }

// What the floods from one block have in common. `states` has a column for each bit, `open` has one
// for each dip, and `closed` has the lanes where some dip of a group isn't open.
pub type Flood {
  pub readonly states: List<Lanes>,
  pub readonly reach: Mask,
  waves: Waves,
  open: List<Lanes>,
  closed: List<Lanes>,
  dipping: List<Lanes>,
  needs: Needs,
}

// A lane is left out if it needs more moves than this, or doesn't clear the hurdles in time.
pub data Target { moves: Size, hurdles: read Hurdles }

pub simd fn Flood.new(circuit: Circuit, block: Block) -> Flood {
  states = block.unpack(circuit.state_bits)
  (waves, reach) = waves_from(circuit, block)
  color_count = circuit.colors.size
  var open = copy states[..circuit.dip_count()], closed = List.filled(3 * color_count, no_lanes)
  waves.close_later_groups(0, edit closed)
  var unmade = copy closed, dipping = List.filled(color_count, no_lanes)
  find_open(circuit, states, waves.at(0), edit open, edit closed)
  for dip in waves.at(0) {
    gate = circuit.gates[dip]
    unmade[gate.group] = unmade[gate.group].union(all_lanes.without(states[dip]))
    dipping[gate.color] = dipping[gate.color].union(open[dip].without(states[dip]))
  }

  needs = Needs {
    unfinished: List.filled_by(color_count, color => {
      unmade[group_of(color, :plain)].union(unmade[group_of(color, :topcoat)])
    }),
    unprimed: List.filled_by(color_count, color => unmade[group_of(color, :primer)]),
  }

  Flood { states, reach, waves, open, closed, dipping, needs }
}

// Also returns the dips that have been opened in any lane.
inline fn waves_from(circuit: Circuit, block: Block) -> (Waves, Mask) {
  var reach = circuit.empty_mask(0), dips = List<u16>()
  dips.reserve(circuit.dip_count())
  block.layout.in_any.each_below(circuit.dip_count(), dip => dips.push(u16(dip)))
  circuit.add_neighbors(dips, edit reach)
  dips.clear()

  var seen = copy block.layout.in_all, next = copy reach
  var starts: List<Size> = [0], last_of_group = [Size(0); group_count]
  loop {
    first = dips.size
    next.each_without(seen, dip => dips.push(u16(dip)))
    if dips.size == first { return (Waves { dips, starts, last_of_group }, reach) }
    for dip in dips[first..] { last_of_group[circuit.gates[dip].group] = starts.size - 1 }
    starts.push(dips.size)
    seen.add_all(next)
    circuit.add_neighbors(dips[first..], edit next)
  }
}

inline fn Waves.at(self, move: Size) -> [u16] {
  if move + 1 < @starts.size { @dips[@starts[move]..@starts[move + 1]] } else { @dips[..0] }
}

// A group that has a dip in a later wave is closed in every lane.
inline fn Waves.close_later_groups(self, move: Size, edit closed: [Lanes]) {
  for group, edit lanes in closed { lanes = lanes_if(@last_of_group[group] > move) }
}

// Returns the lanes where playing the color would dip something.
pub inline fn Flood.dipping_lanes(self, color: Size) -> Lanes { @dipping[color] }

pub inline fn Flood.forced_lanes(self, color: Size) -> Lanes { @needs.forced(@closed, color) }

// A color is forced when all of its remaining regions touch the patch. Any solution has to play it
// once for each dip that the toughest of them needs. Playing it now, that many times, finishes the
// color for no more moves or dye, and only adds to what the other moves reach.
inline fn Needs.forced(self, closed: [Lanes], color: Size) -> Lanes {
  out_of_reach = closed[group_of(color, :plain)].union(closed[group_of(color, :primer)])
  @unfinished[color].without(out_of_reach)
}

// Plays a color in these lanes, and returns the children that meet the target, by their estimates.
pub simd fn Flood.children(
  self,
  circuit: Circuit,
  played: Size,
  lanes: Lanes,
  target: Target,
) -> List<Moves> {
  needs = @needs_after(played)
  var spare = Counter.new<16>(target.moves), live = lanes, uses = List<Uses>()
  for number, color in circuit.colors {
    spent = Int(number == played)
    two = color.lanes_with_uses(@states, spent + 2)
    uses.push(Uses { two, three: color.lanes_with_uses(@states, spent + 3) })
    live = live.without(needs.unfinished[number].without(color.lanes_with_uses(@states, spent + 1)))
    live = live.without(needs.unprimed[number].without(two))
    spare.decrement(needs.unfinished[number])
    spare.decrement(needs.unprimed[number])
  }

  live = live.without(spare.negative_lanes())
  if live.is_empty() { return [] }

  var distance = Counter.new<32>(0), moves = List<Moves>()
  var finished = @finish(circuit, played, target, needs, uses, live, edit spare, edit distance)
  if finished.is_empty() { return [] }

  // Before its wave, a dip is closed in every lane.
  var shared = 0
  for start in @waves.starts[2..] { shared += @waves.dips.size - start }
  distances = distance.values()
  while finished.lowest() is some(first) {
    (left, same) = spare.alike(first, finished)
    finished = finished.without(same)
    var children = List<Child>()
    children.reserve_exact(same.count())
    same.each(lane => children.push(Child.new(lane, shared + Int(word_in(distances, lane)))))
    moves.push(Moves { color: played, estimate: target.moves - left, children })
  }

  moves
}

// The lanes that have at least this many uses of a dye.
type Uses { two: Lanes, three: Lanes }

inline fn Flood.needs_after(self, played: Size) -> Needs {
  var needs = @needs
  needs.unfinished[played] = @closed[group_of(played, :plain)].union(@needs.unprimed[played])
  needs.unprimed[played] = @closed[group_of(played, :primer)]
  needs
}

// Makes the one real move, plays the easier game to its end, and returns the lanes that get there.
// `spare` is how far each lane's bound is below the target, and `credit` is how far its sum is
// below its bound. `distance` adds up the dips that are still closed after each move.
simd fn Flood.finish(
  self,
  circuit: Circuit,
  played: Size,
  target: Target,
  take needs: Needs,
  uses: [Uses],
  lanes: Lanes,
  edit spare: Counter<16>,
  edit distance: Counter<32>,
) -> Lanes {
  // The active dips are those that could be made next, in some lane.
  var made = copy @states[..circuit.dip_count()], open = copy @open, closed = copy @closed
  var active = copy @waves.at(0)
  var allowed = List.filled_by(uses.size, color => lanes_if(color == played))
  var live = lanes, finished = no_lanes, credit = Counter.new<6>(0), move: Size = 0
  loop {
    live = make_dips(circuit, open, allowed, live, edit made, edit active)
    var unfinished = no_lanes
    for column in needs.unfinished { unfinished = unfinished.union(column) }
    finished = finished.union(live.without(unfinished))
    live = live.intersection(unfinished)
    if live.is_empty() { return finished }

    move += 1
    active.extend(@waves.at(move))
    @waves.close_later_groups(move, edit closed)
    find_open(circuit, made, active, edit open, edit closed)
    live = target.hurdles.clearing(target.moves + 1 - move, open, needs.unfinished, live)
    if live.is_empty() { return finished }
    count_closed(open, active, edit distance)

    wild = choose_colors(closed, uses, live, edit needs, edit credit, edit allowed)
    prepaid = wild.intersection(credit.nonzero_lanes())
    credit.decrement(prepaid)
    spare.decrement(wild.without(prepaid))
    live = live.without(spare.negative_lanes())
  }
}

inline fn count_closed(open: [Lanes], active: [u16], edit distance: Counter<32>) {
  whole = active.size.round_down(8)
  for first in 0..whole by 8 {
    distance.add_eight(at => all_lanes.without(open[active[first + at]]))
  }

  if whole < active.size {
    distance.add_eight(at => if active.get(whole + at) is some(dip) {
      all_lanes.without(open[dip])
    } else {
      no_lanes
    })
  }
}

// Sets the lanes that may dip each color on this move, and returns those where the move is wild.
inline fn choose_colors(
  closed: [Lanes],
  uses: [Uses],
  live: Lanes,
  edit needs: Needs,
  edit credit: Counter<6>,
  edit allowed: [Lanes],
) -> Lanes {
  var wild = live
  for color in 0..uses.size {
    allowed[color] = needs.forced(closed, color)
    wild = wild.without(allowed[color])
  }

  for color, left in uses {
    finishing = allowed[color].without(needs.unprimed[color])
    needs.unfinished[color] = needs.unfinished[color].without(finishing)

    // An unforced move has to leave a use to finish the color, and another if it misses a primer.
    misses_primer = closed[group_of(color, :primer)]
    affordable = left.three.union(left.two.without(misses_primer))
    allowed[color] = allowed[color].union(wild.intersection(affordable))

    primed = needs.unprimed[color].intersection(allowed[color]).without(misses_primer)
    needs.unprimed[color] = needs.unprimed[color].without(primed)
    credit.increment(primed.intersection(wild))
  }

  wild
}

// Sets the lanes where each active dip is open, and adds the rest to its group's closed lanes.
simd fn find_open(
  circuit: Circuit,
  made: [Lanes],
  active: [u16],
  edit open: [Lanes],
  edit closed: [Lanes],
) {
  require open.size == circuit.gates.size

  for dip in active {
    group = circuit.gates[dip].group
    found = circuit.open_lanes(made, dip)
    open[dip] = found
    closed[group] = closed[group].union(all_lanes.without(found))
  }
}

// Makes the open dips that are allowed, and returns the live lanes that made any. The other lanes
// get every dip, so that it stops being active once all of the live ones have it.
simd fn make_dips(
  circuit: Circuit,
  open: [Lanes],
  allowed: [Lanes],
  live: Lanes,
  edit made: [Lanes],
  edit active: List<u16>,
) -> Lanes {
  require open.size == made.size, made.size == circuit.gates.size

  idle = all_lanes.without(live)
  var moved = no_lanes, kept = 0
  for at in 0..active.size {
    dip = active[at]
    dipped = open[dip].intersection(allowed[circuit.gates[dip].color])
    moved = moved.union(dipped.without(made[dip]))
    after = made[dip].union(dipped).union(idle)
    made[dip] = after
    active[kept] = dip
    kept += Int(after != all_lanes)
  }

  active.truncate(kept)
  moved.intersection(live)
}
