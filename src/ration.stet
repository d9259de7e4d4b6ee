// Looks for an order of the scarce dyes that finishes the map, in however many moves.
//
// When there's no solution to beat, the search has to try every way of playing the dyes that never
// run out. But they can't change whether there is one. So here they spread as far as they can
// between the other moves, which leaves only the order of those to choose.
import ./circuit { Circuit }
import ./level { Dye }
import ./mask { Mask, is_listed, is_rising }
import ./memory { Need }
import ./standing { is_in, own_moves_are_needed }
import ./state { State, can_dip, covering_state_wins, has_work, is_opened, is_unfinished }

// Work is counted in dips and words that are looked at. A move costs about this much besides.
const move_work = 32

// Moves can go thousands deep, so a longer list of open dips is made again when it's next needed.
const max_kept_dips = 256

// A move's call and its short lists take about this much.
const move_bytes = 1024

pub type OutOfWork {}

// `reach` is every dip that has been opened. `uses` has what's left of each color that's scarce.
type Position { made: Mask, reach: Mask, uses: List<Int> }

spec fn Position.fits(self, circuit: Circuit) -> Bool {
  @uses.size == circuit.colors.size and every opener in 0..circuit.gates.size {
    every dip in 0..circuit.gates.size {
      if @made.contains(opener) and circuit.opens_dip(opener, dip) { @reach.contains(dip) }
    }
  }
}

spec fn Position.state(self, circuit: Circuit) -> State {
  opaque

  claim result.uses == @uses,
    every dip in 0..circuit.gates.size { is_in(result.made, dip) == @made.contains(dip) }

  State { made: range_list(0, circuit.gates.size).map(dip => @made.contains(dip)), uses: @uses }
}

spec fn can_win(circuit: Circuit, state: State) -> Bool {
  any moves: Int { state.wins_in(circuit, moves) }
}

proof fn covering_can_win(circuit: Circuit, ahead: State, behind: State) {
  require ahead.covers(circuit, behind)
  claim if can_win(circuit, behind) { can_win(circuit, ahead) }

  prove every moves: Int {
    if behind.wins_in(circuit, moves) { ahead.wins_in(circuit, moves) }
  } by {
    covering_state_wins(circuit, ahead, behind, moves, moves)
  }
}

// The color is scarce, and playing it next leads to a win.
spec fn leads_to_win(circuit: Circuit, state: State, color: Int) -> Bool {
  state.uses_of(color) > 0
    and can_dip(circuit, state.made, color)
    and can_win(circuit, state.after(circuit, color))
}

// Once the other dyes dip nothing, a solution has to go on with a scarce one.
proof fn scarce_move_wins(circuit: Circuit, state: State) {
  require has_work(circuit, state.made),
    every color in 0..circuit.colors.size {
      if can_dip(circuit, state.made, color) { circuit.colors[color].tokens is not none }
    }

  claim if can_win(circuit, state) {
    any color in 0..circuit.colors.size { leads_to_win(circuit, state, color) }
  }

  prove every moves: Int {
    if state.wins_in(circuit, moves) {
      any color in 0..circuit.colors.size { leads_to_win(circuit, state, color) }
    }
  } by {
    prove leads_to_win(circuit, state, state.useful_move(circuit, moves))
  }
}

proof fn spent_color_loses(circuit: Circuit, state: State, color: Int) {
  require 0 <= color < circuit.colors.size, circuit.colors[color].tokens is not none
  require state.uses_of(color) == 0, is_unfinished(circuit, state.made, color)
  claim not can_win(circuit, state)

  prove every moves: Int { not state.wins_in(circuit, moves) } by {
    if state.wins_in(circuit, moves) {
      own_moves_are_needed(circuit, state.standing(circuit), moves)
    }
  }
}

// Returns the memory that `find_solution` could take, which keeps a position for each scarce move.
pub fn memory_need(circuit: Circuit) -> Need {
  position_bytes = 16 * circuit.empty_mask(0).words.size + move_bytes
  Need { common: (circuit.state_bits - circuit.dip_count()) * position_bytes }
}

// Returns a solution, which may be far from the shortest, or none if the level has none.
pub fn find_solution(circuit: Circuit, work: Size) -> List<Dye>? {
  claim every moves: Int {
    if succeeds and State.start(circuit).wins_in(circuit, moves) { result is not none }
  }

  var work_left: Int = work
  var start = Position {
    made: circuit.empty_mask(0),
    reach: circuit.empty_mask(0),
    uses: circuit.colors.map(color => color.tokens.map(tokens => tokens.high - tokens.low) else 0),
  }

  start.make(circuit, [0])
  proof covering_can_win(circuit, start.state(circuit), State.start(circuit))
  order = try find_order(circuit, start, edit work_left)
  moves_for(circuit, start, order)
}

// Returns the scarce colors to play, with the last one first.
simd fn find_order(circuit: Circuit, take position: Position, edit work_left: Int) -> List<Size>?
    fails OutOfWork {
  proved require position.fits(circuit), position.made.contains(0)
  claim if succeeds and can_win(circuit, (old position).state(circuit)) { result is not none }

  if work_left <= 0 { fail OutOfWork {} }

  spec first = position.state(circuit)
  var open = position.spread(circuit, edit work_left)
  if open.is_empty() { return List<Size>() }

  spec state = position.state(circuit)
  proof covering_can_win(circuit, state, first)
  prove is_listed(open, open[0]) and circuit.has_color(open[0], circuit.gates[open[0]].color)
  proof scarce_move_wins(circuit, state)
  for color, uses in position.uses {
    invariant every tried in 0..color { not leads_to_win(circuit, state, tried) }
    invariant is_rising(open),
      every dip: Int {
        is_listed(open, dip) == (position.reach.contains(dip) and not position.made.contains(dip))
      }

    if uses <= 0 { continue }
    dips = open.filter(dip => circuit.gates[dip].color == color)
    work_left -= open.size + position.work_to_make(dips)
    if dips.is_empty() { continue }

    var next = copy position
    next.make(circuit, dips)

    // A move that finishes its color is never a loss, and what's left of that dye no longer
    // matters.
    if not next.lacks(circuit, color, edit work_left) {
      proof covering_can_win(circuit, next.state(circuit), state)
      return (try find_order(circuit, next, edit work_left)) + [color]
    }

    next.uses[color] -= 1
    proof covering_can_win(circuit, next.state(circuit), state.after(circuit, color))
    if uses == 1 {
      proof spent_color_loses(circuit, next.state(circuit), color)
      continue
    }

    if open.size > max_kept_dips { open = List<u16>() }
    if find_order(circuit, next, edit work_left) is some(order) { return order + [color] }
    if open.is_empty() { open = position.open_dips() }
  }

  none
}

// Fills in the other moves, each of which plays the free color that has the most dips open.
fn moves_for(circuit: Circuit, take position: Position, take order: List<Size>) -> List<Dye> {
  proved require position.fits(circuit)

  var moves = List<Dye>()
  loop {
    open = position.open_dips()
    if open.is_empty() { return moves }

    var counts = List.filled(circuit.colors.size, 0)
    for dip in free_of(circuit, open) { counts[circuit.gates[dip].color] += 1 }
    busiest = counts.find_max_by(count => count) else panic("an open dip has a color")
    color = if counts[busiest] > 0 {
      busiest
    } else {
      order.pop() else panic("the order finishes the map")
    }

    position.make(circuit, open.filter(dip => circuit.gates[dip].color == color))
    moves.push(circuit.colors[color].dye)
  }
}

inline fn free_of(circuit: Circuit, dips: [u16]) -> List<u16> {
  dips.filter(dip => circuit.colors[circuit.gates[dip].color].tokens is none)
}

inline fn Position.open_dips(self) -> List<u16> {
  claim is_rising(result),
    every dip: Int {
      is_listed(result, dip) == (@reach.contains(dip) and not @made.contains(dip))
    }

  var open = List<u16>()
  @reach.list_without(@made, edit open)
  open
}

// Around a large region, a dip can have neighbors all over the mask.
inline fn Position.work_to_make(self, dips: [u16]) -> Int { dips.size * @reach.words.size / 16 }

// Plays the dyes that never run out until they dip nothing more, and returns the dips left open.
inline fn Position.spread(edit self, circuit: Circuit, edit work_left: Int) -> List<u16> {
  proved require @fits(circuit)
  claim @fits(circuit),
    @uses == old @uses,
    every dip: Int {
      if (old @made).contains(dip) { @made.contains(dip) }
    }

  claim is_rising(result),
    every dip: Int {
      is_listed(result, dip) == (@reach.contains(dip) and not @made.contains(dip))
    }

  claim every dip in result {
    dip < circuit.gates.size
      and circuit.gates[dip].color < circuit.colors.size
      and circuit.colors[circuit.gates[dip].color].tokens is not none
  }

  loop {
    open = @open_dips()
    free = free_of(circuit, open)
    work_left -= move_work + @made.words.size + open.size + @work_to_make(free)
    if free.is_empty() { return open }
    @make(circuit, free)
  }
}

inline fn Position.make(edit self, circuit: Circuit, dips: [u16]) {
  proved require @fits(circuit), is_rising(dips)
  claim @fits(circuit), @uses == old @uses
  claim every dip: Int {
    @made.contains(dip) == ((old @made).contains(dip) or is_listed(dips, dip))
  }

  for at, dip in dips {
    invariant every each: Int {
      @made.contains(each) == ((old @made).contains(each) or is_listed(dips[..at], each))
    }

    @made.add(dip)
  }

  circuit.add_neighbors(dips, edit @reach)
}

// Regions are numbered outward, so a dip that's left is soonest found from the end.
inline fn Position.lacks(self, circuit: Circuit, color: Size, edit work_left: Int) -> Bool {
  claim if result { is_unfinished(circuit, @state(circuit).made, color) }

  for dip in reverse 1..circuit.dip_count() {
    work_left -= 1
    if circuit.gates[dip].color == color and not @made.has(dip) { return true }
  }

  false
}
