// The work of the check on scarce dyes, which looks for an order of them that finishes the map, in
// however many moves. scarce_check.stet says when it runs.
//
// When there's no solution to beat, the search has to try every way of playing the dyes that never
// run out. But they can't change whether there is one. So here they spread as far as they can
// between the other moves, which leaves only the order of those to choose.
import ./circuit { Circuit }
import ./level { Dye }
import ./mask { Mask, is_listed, is_rising }
import ./memory { Need }
import ./standing { is_in, own_moves_are_needed }
import ./state { State, can_dip, covering_state_wins, has_work, is_opened, is_unfinished }

// Work is counted in dips and words that are looked at. A move costs about this much besides.
const move_work = 32

// A move's call and its list of uses take about this much.
const move_bytes = 1024

pub type OutOfWork {}

// `reach` is every dip that has been opened. `uses` has what's left of each color that's scarce.
type Position { made: Mask, reach: Mask, uses: List<Int> }

// All that's been made was reached, and all that it opens is too, unless the opener is `pending`.
spec fn Position.fits(self, circuit: Circuit, pending: [u16]) -> Bool {
  @uses.size == circuit.colors.size
    and (every dip: Int {
      if @made.contains(dip) { @reach.contains(dip) }
    })
    and (every dip: Int {
      if @reach.contains(dip) { dip < circuit.gates.size }
    })
    and every opener in 0..circuit.gates.size {
      every dip in 0..circuit.gates.size {
        if @made.contains(opener) and circuit.opens_dip(opener, dip) {
          @reach.contains(dip) or is_listed(pending, opener)
        }
      }
    }
}

// Only the dips of scarce dyes are left open.
spec fn Position.is_spread(self, circuit: Circuit) -> Bool {
  every dip in 1..circuit.gates.size {
    if @reach.contains(dip) and is_free(circuit, dip) { @made.contains(dip) }
  }
}

// Some of the dips are left to make, and all of those are open.
spec fn Position.reaches_rest(self, dips: Mask) -> Bool {
  (any dip: Int { dips.contains(dip) and not @made.contains(dip) }) and every dip: Int {
    if dips.contains(dip) { @reach.contains(dip) }
  }
}

// There's a mask for each color, with its dips.
spec fn are_color_masks(circuit: Circuit, masks: [Mask]) -> Bool {
  masks.size == circuit.colors.size and every color, mask in masks {
    every dip: Int { mask.contains(dip) == circuit.has_color(dip, color) }
  }
}

spec fn Position.state(self, circuit: Circuit) -> State {
  opaque

  claim result.uses == @uses,
    every dip in 0..circuit.gates.size { is_in(result.made, dip) == @made.contains(dip) }

  State { made: range_list(0, circuit.gates.size).map(dip => @made.contains(dip)), uses: @uses }
}

spec fn can_win(circuit: Circuit, state: State) -> Bool {
  any moves: Int { state.wins_in(circuit, moves) }
}

proof fn covering_can_win(circuit: Circuit, ahead: State, behind: State) {
  require ahead.covers(circuit, behind)
  claim if can_win(circuit, behind) { can_win(circuit, ahead) }

  prove every moves: Int {
    if behind.wins_in(circuit, moves) { ahead.wins_in(circuit, moves) }
  } by {
    covering_state_wins(circuit, ahead, behind, moves, moves)
  }
}

// The color is scarce, and playing it next leads to a win.
spec fn leads_to_win(circuit: Circuit, state: State, color: Int) -> Bool {
  state.uses_of(color) > 0
    and can_dip(circuit, state.made, color)
    and can_win(circuit, state.after(circuit, color))
}

// Once the other dyes dip nothing, a solution has to go on with a scarce one.
proof fn scarce_move_wins(circuit: Circuit, state: State) {
  require has_work(circuit, state.made),
    every color in 0..circuit.colors.size {
      if can_dip(circuit, state.made, color) { circuit.colors[color].tokens is not none }
    }

  claim if can_win(circuit, state) {
    any color in 0..circuit.colors.size { leads_to_win(circuit, state, color) }
  }

  prove every moves: Int {
    if state.wins_in(circuit, moves) {
      any color in 0..circuit.colors.size { leads_to_win(circuit, state, color) }
    }
  } by {
    prove leads_to_win(circuit, state, state.useful_move(circuit, moves))
  }
}

proof fn spent_color_loses(circuit: Circuit, state: State, color: Int) {
  require 0 <= color < circuit.colors.size, circuit.colors[color].tokens is not none
  require state.uses_of(color) == 0, is_unfinished(circuit, state.made, color)
  claim not can_win(circuit, state)

  prove every moves: Int { not state.wins_in(circuit, moves) } by {
    if state.wins_in(circuit, moves) {
      own_moves_are_needed(circuit, state.standing(circuit), moves)
    }
  }
}

proof fn opened_are_reached(circuit: Circuit, position: Position) {
  require position.fits(circuit, [])
  claim every dip in 0..circuit.gates.size {
    if is_opened(circuit, position.state(circuit).made, dip) { position.reach.contains(dip) }
  }
}

// With this many scarce uses, the check can always be run to its end. That's why such a level gets
// a par or "none".
//
// A dye's last use has to finish its color, and `find_order` plays such a move without trying any
// other. So only the earlier uses can be put in different orders. Those have the most when four
// dyes have three uses each, which leaves two of each to arrange, in 8! / (2! 2! 2! 2!) = 2,520
// ways. No other way of sharing twelve uses has over 1,680. Trying an order takes little work,
// since it makes each dip only once.
const few_uses = 12

// Returns whether `find_solution` will soon end, however much work it's allowed.
pub fn is_quick(circuit: Circuit) -> Bool { use_count(circuit) <= few_uses }

fn use_count(circuit: Circuit) -> Int { circuit.state_bits - circuit.dip_count() }

// Returns the memory that `find_solution` could take, which keeps a position for each scarce move.
pub fn memory_need(circuit: Circuit) -> Need {
  position_bytes = 16 * circuit.empty_mask(0).words.size + move_bytes
  Need { common: use_count(circuit) * position_bytes }
}

// Returns a solution, which may be far from the shortest, or none if the level has none.
pub fn find_solution(circuit: Circuit, work: Size) -> List<Dye>? {
  claim every moves: Int {
    if succeeds and State.start(circuit).wins_in(circuit, moves) { result is not none }
  }

  var work_left: Int = work
  var start = Position {
    made: circuit.empty_mask(0),
    reach: circuit.empty_mask(0),
    uses: circuit.colors.map(color => color.tokens.map(tokens => tokens.high - tokens.low) else 0),
  }

  start.reach.add(0)
  first = start.after(circuit, [0], edit work_left)
  proof covering_can_win(circuit, first.state(circuit), State.start(circuit))
  order = try find_order(circuit, color_masks(circuit), first, edit work_left)
  moves_for(circuit, start, order)
}

fn color_masks(circuit: Circuit) -> List<Mask> {
  claim are_color_masks(circuit, result)

  var masks = List.filled(circuit.colors.size, circuit.empty_mask(0))
  for dip in 1..circuit.dip_count() {
    invariant masks.size == circuit.colors.size,
      every color, mask in masks {
        every each: Int {
          mask.contains(each) == (each < dip and circuit.has_color(each, color))
        }
      }

    masks[circuit.gates[dip].color].add(dip)
  }

  masks
}

// Returns the scarce colors to play, with the last one first.
simd fn find_order(
  circuit: Circuit,
  masks: [Mask],
  position: Position,
  edit work_left: Int,
) -> List<Size>? fails OutOfWork {
  spec state = position.state(circuit)
  proved require are_color_masks(circuit, masks),
    position.fits(circuit, []),
    position.is_spread(circuit),
    position.made.contains(0)
  claim if succeeds and can_win(circuit, state) { result is not none }

  if work_left <= 0 { fail OutOfWork {} }
  if position.made.has_all(position.reach) { return List<Size>() }
  work_left -= move_work + position.uses.count(uses => uses > 0) * position.made.words.size

  // A move that finishes its color is never a loss, and what's left of that dye no longer matters.
  for color, uses in position.uses {
    if uses > 0 and position.can_finish(masks[color]) {
      next = position.after(circuit, position.open_among(masks[color]), edit work_left)
      proof covering_can_win(circuit, next.state(circuit), state)
      return (try find_order(circuit, masks, next, edit work_left)) + [color]
    }
  }

  proof opened_are_reached(circuit, position)
  prove every dip: Int {
    if position.reach.contains(dip) and not position.made.contains(dip) {
      has_work(circuit, state.made)
    }
  } by {
    prove circuit.has_color(dip, circuit.gates[dip].color)
  }

  proof scarce_move_wins(circuit, state)
  for color, uses in position.uses {
    invariant every tried in 0..color { not leads_to_win(circuit, state, tried) }

    // A dye's last use has to finish its color.
    if uses <= 1 {
      proof if uses == 1 and can_dip(circuit, state.made, color) {
        prove any dip: Int {
          masks[color].contains(dip) and not position.reach.contains(dip)
        }

        prove every dip in 0..circuit.gates.size {
          if is_in(state.after(circuit, color).made, dip) { position.reach.contains(dip) }
        }

        spent_color_loses(circuit, state.after(circuit, color), color)
      }

      continue
    }

    dips = position.open_among(masks[color])
    if dips.is_empty() { continue }

    var next = position.after(circuit, dips, edit work_left)
    next.uses[color] -= 1
    proof covering_can_win(circuit, next.state(circuit), state.after(circuit, color))
    if find_order(circuit, masks, next, edit work_left) is some(order) { return order + [color] }
  }

  none
}

// Fills in the other moves, each of which plays the free color that has the most dips open.
fn moves_for(circuit: Circuit, take position: Position, take order: List<Size>) -> List<Dye> {
  var moves = List<Dye>()
  position.make(circuit, [0])
  loop {
    open = position.open_among(position.reach)
    if open.is_empty() { return moves }

    var counts = List.filled(circuit.colors.size, 0)
    for dip in open {
      if is_free(circuit, dip) { counts[circuit.gates[dip].color] += 1 }
    }

    busiest = counts.find_max_by(count => count) else panic("an open dip has a color")
    color = if counts[busiest] > 0 {
      busiest
    } else {
      order.pop() else panic("the order finishes the map")
    }

    position.make(circuit, open.filter(dip => circuit.gates[dip].color == color))
    moves.push(circuit.colors[color].dye)
  }
}

// The dip's dye never runs out.
inline fn is_free(circuit: Circuit, dip: Size) -> Bool {
  circuit.colors[circuit.gates[dip].color].tokens is none
}

inline fn Position.can_finish(self, dips: Mask) -> Bool {
  claim result == @reaches_rest(dips)

  @reach.has_all(dips) and not @made.has_all(dips)
}

inline fn Position.open_among(self, dips: Mask) -> List<u16> {
  claim is_rising(result),
    every dip: Int {
      is_listed(result, dip)
        == (dips.contains(dip) and @reach.contains(dip) and not @made.contains(dip))
    }

  var reached = copy @reach, open = List<u16>()
  reached.retain_all(dips)
  reached.list_without(@made, edit open)
  open
}

// Makes the dips, and then plays the dyes that never run out until they dip nothing more. This is
// how orders are tried. It goes from dip to dip, and not move by move, so it takes no longer on a
// long map than on a square one. But it can't say which moves it played.
inline fn Position.after(
  self,
  circuit: Circuit,
  take dips: List<u16>,
  edit work_left: Int,
) -> Position {
  proved require @fits(circuit, []), @is_spread(circuit), every dip in dips { @reach.contains(dip) }
  claim result.fits(circuit, []), result.is_spread(circuit), result.uses == @uses
  claim every dip: Int {
    if @made.contains(dip) or is_listed(old dips, dip) { result.made.contains(dip) }
  }

  var next = copy self
  for at, dip in dips {
    invariant next.reach == @reach,
      next.uses == @uses,
      every each: Int {
        next.made.contains(each) == (@made.contains(each) or is_listed(dips[..at], each))
      }

    next.made.add(dip)
  }

  spec first = next.made
  while dips.pop() is some(opener) {
    invariant next.fits(circuit, dips), next.is_spread(circuit), next.uses == @uses
    invariant every dip: Int {
      if first.contains(dip) { next.made.contains(dip) }
    }

    work_left -= circuit.opens[opener].size
    next.open(circuit, circuit.opens[opener], edit dips)
  }

  next
}

// Opens the dips. Those that are new and free are made at once, and added to `pending`.
inline fn Position.open(edit self, circuit: Circuit, dips: [u16], edit pending: List<u16>) {
  proved require @is_spread(circuit)
  claim @is_spread(circuit), @uses == old @uses
  claim every dip: Int {
    @reach.contains(dip) == ((old @reach).contains(dip) or is_listed(dips, dip))
  }

  claim every dip: Int {
    if (old @made).contains(dip) { @made.contains(dip) }
  }

  claim every dip: Int {
    if is_listed(old pending, dip) { is_listed(pending, dip) }
  }

  claim every dip: Int {
    if @made.contains(dip) {
      (old @made).contains(dip) or (is_listed(pending, dip) and @reach.contains(dip))
    }
  }

  for dip in dips {
    if @reach.has(dip) { continue }
    @reach.add(dip)
    if is_free(circuit, dip) {
      @made.add(dip)
      pending.push(dip)
    }
  }
}

// Makes just these dips, as one move does. Going move by move is slower than `after`, so it's only
// used to spell out the moves of the order that was found.
inline fn Position.make(edit self, circuit: Circuit, dips: [u16]) {
  proved require is_rising(dips)

  for dip in dips { @made.add(dip) }
  circuit.add_neighbors(dips, edit @reach)
}
