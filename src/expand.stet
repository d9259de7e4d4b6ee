// Which moves from a block of states are worth searching.
import parallel
import ./circuit { Circuit }
import ./family { Family, Moves, Parents, has_child, has_finisher }
import ./flood { Flood, Target, forced_state_wins }
import ./lanes { Lanes, first_lanes, lane_count }
import ./packing { Block, Layout, Rows }
import ./puzzle { Puzzle }
import ./replay { Stored, holds_games, is_played }
import ./standing { is_in, is_patch, patch_grows }
import ./state {
  State, can_dip, covering_child_covers, covering_state_wins, finished_state_wins, has_work,
  in_lane, more_bits_cover,
}
import ./walls { Walls }

// `walls` has an item for each color.
pub type Expander { pub readonly circuit: Circuit, walls: List<Walls?> }
  claim @walls.size == @circuit.colors.size
  claim every color, each in @walls {
    if each is some(walls) { walls.fit(@circuit, color) }
  }

pub fn Expander.new(puzzle: Puzzle) -> Expander {
  claim result.circuit.is_wiring_of(puzzle)

  circuit = Circuit.new(puzzle)
  walls = List.filled_by(circuit.colors.size, color => Walls.find(circuit, color))
  Expander { circuit, walls }
}

// The one row of the state that no move has been made in.
pub fn Expander.start(self) -> Rows {
  claim result.layout.has_start(),
    result.layout.is_below(@circuit.state_bits),
    is_played(@circuit, result.bits(0), 0)
  claim every bit: Int {
    is_in(result.bits(0), bit) == (bit == 0 or @circuit.gates.size <= bit < @circuit.state_bits)
  }

  claim State.of(@circuit, result.bits(0)).covers(@circuit, State.start(@circuit))

  mask = @circuit.start()
  rows = Rows { layout: Layout { in_all: mask, in_any: mask }, width: 1, words: [0] }
  rows
}

// Returns whether some dye is too scarce to get through its own walls.
pub fn Expander.is_walled_in(self) -> Bool {
  claim if result {
    every moves: Int { not State.start(@circuit).wins_in(@circuit, moves) }
  }

  start = @start()
  states = start.block([0]).unpack(@circuit.state_bits)
  spec state = State.of(@circuit, in_lane(states, 0))
  prove every moves: Int {
    if State.start(@circuit).wins_in(@circuit, moves) { state.wins_in(@circuit, moves) }
  } by {
    covering_state_wins(@circuit, state, State.start(@circuit), moves, moves)
  }

  for each in @walls {
    if each is some(walls) and not walls.lanes_with_enough(@circuit, states, false).has(0) {
      return true
    }
  }

  false
}

// Leaves out the alternatives to a forced move, and the moves after which the target can't be
// met. Returns none if no move is left.
pub simd fn Expander.expand(self, take block: Block, target: Target) -> Family? {
  proved require block.layout.has_start(),
    block.size <= lane_count,
    target.hurdles.are_true(@circuit)
  claim if result is some(family) {
    (every moves in family.moves { moves.estimate <= target.moves }) and every depth: Size {
      if holds_games(@circuit, old block, depth) { family.is_sound(@circuit, depth) }
    }
  }

  // A child that finishes the map has an estimate of 0.
  claim if result is some(family)
      and (every lane in 0..old block.size { is_in_play(@circuit, (old block).bits(lane)) }) {
    has_finisher(family.moves) or family.has_work(@circuit)
  }

  // Each state that could meet the target has a child that still can.
  claim every lane in 0..old block.size {
    every left in 0..target.moves + 1 {
      if can_win(@circuit, State.of(@circuit, (old block).bits(lane)), left + 1) {
        result is some(family) and family.leads_on(@circuit, left)
      }
    }
  }

  flood = Flood.new(@circuit, block)
  moves = @children(flood, first_lanes(block.size), target)
  spec parents = block
  prove every lane in 0..parents.size {
    every left in 0..target.moves + 1 {
      state = State.of(@circuit, parents.bits(lane))
      if can_win(@circuit, state, left + 1) { has_winner(@circuit, moves, state, lane, left) }
    }
  } by {
    (bits, state) = (parents.bits(lane), State.of(@circuit, parents.bits(lane)))
    flooded = flood.state(@circuit, lane)
    patch_grows(@circuit, bits, flooded.made)
    more_bits_cover(@circuit, bits, flooded.made)
    more_bits_cover(@circuit, flooded.made, bits)
    covering_state_wins(@circuit, flooded, state, left + 1, left + 1)
    prove every color in 0..@circuit.colors.size {
      if flooded.after(@circuit, color).wins_in(@circuit, left) {
        state.after(@circuit, color).wins_in(@circuit, left)
      }
    } by {
      covering_child_covers(@circuit, state, flooded, color)
    }
  }

  prove every each in moves {
    every child in each.children {
      bits = parents.bits(child.lane())
      if is_in_play(@circuit, bits) and not has_finisher(moves) {
        has_work(@circuit, State.of(@circuit, bits).after(@circuit, each.color).made)
      }
    }
  } by {
    (bits, flooded) = (parents.bits(child.lane()), flood.state(@circuit, child.lane()))
    patch_grows(@circuit, bits, flooded.made)
    prove is_in_play(@circuit, flooded.made)
  }

  if moves.is_empty() { return none }
  Family {
    parents: Frozen.of(Parents { block: Stored.new(@circuit, block), reach: flood.reach }),
    moves,
  }
}

// The lane has a child that can be finished in the moves that are left.
spec fn has_winner(circuit: Circuit, moves: [Moves], state: State, lane: Int, left: Int) -> Bool {
  any color in 0..circuit.colors.size {
    has_child(moves, color, lane, left) and state.after(circuit, color).wins_in(circuit, left)
  }
}

pub spec fn is_in_play(circuit: Circuit, made: [Bool]) -> Bool {
  is_patch(circuit, made) and has_work(circuit, made)
}

pub spec fn can_win(circuit: Circuit, state: State, moves: Int) -> Bool {
  is_in_play(circuit, state.made) and state.wins_in(circuit, moves)
}

spec fn is_good_move(circuit: Circuit, state: State, color: Int, left: Int) -> Bool {
  can_dip(circuit, state.made, color) and state.after(circuit, color).wins_in(circuit, left)
}

spec fn stay_within(all_moves: [Moves], lanes: Lanes, target: Int) -> Bool {
  every moves in all_moves {
    moves.estimate <= target and every child in moves.children { lanes.contains(child.lane()) }
  }
}

// If one of these children finishes the map, then one of `all_moves` has an estimate of 0.
spec fn show_finish(circuit: Circuit, flood: Flood, moves: Moves, all_moves: [Moves]) -> Bool {
  has_finisher(all_moves) or every child in moves.children {
    state = flood.state(circuit, child.lane())
    if is_in_play(circuit, state.made) { has_work(circuit, state.after(circuit, moves.color).made) }
  }
}

inline fn Expander.children(self, flood: Flood, used: Lanes, target: Target) -> List<Moves> {
  proved require flood.fits(@circuit), target.hurdles.are_true(@circuit)
  claim stay_within(result, used, target.moves),
    every moves in result { show_finish(@circuit, flood, moves, result) }
  claim every lane in 0..lane_count {
    every left in 0..target.moves + 1 {
      state = flood.state(@circuit, lane)
      if used.contains(lane) and can_win(@circuit, state, left + 1) {
        has_winner(@circuit, result, state, lane, left)
      }
    }
  }

  playing = @playing_lanes(flood, used)
  by_color = parallel.filled_by(playing.size, color => @play(flood, color, playing[color], target))
  spec found = by_color
  var moves = List<Moves>()
  for color, some_moves in take by_color {
    invariant stay_within(moves, used, target.moves),
      every done in found[..color] {
        every each in done { moves.has(each) }
      }

    moves.append(some_moves)
  }

  prove every color, lanes in playing {
    every lane in 0..lane_count {
      every left in 0..target.moves + 1 {
        state = flood.state(@circuit, lane)
        if lanes.contains(lane)
            and is_patch(@circuit, state.made)
            and is_good_move(@circuit, state, color, left) {
          has_winner(@circuit, moves, state, lane, left)
        }
      }
    }
  } by {
    prove has_child(found[color], color, lane, left)
    prove has_child(moves, color, lane, left)
  }

  moves
}

// Returns the lanes that should play each color. One with several forced colors plays the first.
inline fn Expander.playing_lanes(self, flood: Flood, used: Lanes) -> List<Lanes> {
  proved require flood.fits(@circuit)
  claim result.size == @circuit.colors.size,
    every lanes in result {
      every lane in 0..lane_count {
        if lanes.contains(lane) { used.contains(lane) }
      }
    }

  claim every lane in 0..lane_count {
    every left: Size {
      state = flood.state(@circuit, lane)
      if used.contains(lane) and can_win(@circuit, state, left + 1) {
        any color, lanes in result {
          lanes.contains(lane) and is_good_move(@circuit, state, color, left)
        }
      }
    }
  }

  var forced = List<Lanes>(), unforced = used
  for color in 0..@circuit.colors.size {
    invariant forced.size == color
    invariant every lane in 0..lane_count {
      used.contains(lane)
        == (unforced.contains(lane) or any lanes in forced { lanes.contains(lane) })
    }

    invariant every done, lanes in forced {
      every lane in 0..lane_count {
        state = flood.state(@circuit, lane)
        if lanes.contains(lane) and is_patch(@circuit, state.made) {
          state.standing(@circuit).forces(@circuit, done)
        }
      }
    }

    forced.push(unforced.intersection(flood.forced_lanes(proof_only(@circuit), color)))
    unforced = unforced.without(forced[color])
  }

  playing = List.filled_by(forced.size, color => {
    useful = flood.dipping_lanes(color)
      .intersection(@circuit.colors[color].lanes_with_uses(flood.states, 1))
    unforced.union(forced[color]).intersection(useful)
  })

  prove every lane in 0..lane_count {
    every left: Size {
      state = flood.state(@circuit, lane)
      if used.contains(lane) and can_win(@circuit, state, left + 1) {
        any color, lanes in playing {
          lanes.contains(lane) and is_good_move(@circuit, state, color, left)
        }
      }
    }
  } by {
    state = flood.state(@circuit, lane)
    if forced.find_where(lanes => lanes.contains(lane)) is some(first) {
      forced_state_wins(@circuit, state, first, left + 1)
      prove playing[first].contains(lane)
    } else {
      prove playing[state.useful_move(@circuit, left + 1)].contains(lane)
    }
  }

  playing
}

simd fn Expander.play(
  self,
  flood: Flood,
  color: Size,
  lanes: Lanes,
  target: Target,
) -> List<Moves> {
  proved require flood.fits(@circuit), target.hurdles.are_true(@circuit)
  claim stay_within(result, lanes, target.moves),
    every moves in result { show_finish(@circuit, flood, moves, result) }
  claim every lane in 0..lane_count {
    every left in 0..target.moves + 1 {
      if lanes.contains(lane) and flood.can_meet(@circuit, color, target, lane, left) {
        has_child(result, color, lane, left)
      }
    }
  }

  if lanes.is_empty() { return [] }

  enough = if @walls[color] is some(walls) {
    walls.lanes_with_enough(@circuit, flood.states, true)
  } else {
    lanes
  }

  found = flood.children(@circuit, color, lanes.intersection(enough), target)
  prove every moves in found {
    every child in moves.children {
      state = flood.state(@circuit, child.lane())
      if is_in_play(@circuit, state.made)
          and not has_work(@circuit, state.after(@circuit, color).made) {
        has_finisher(found)
      }
    }
  } by {
    finished_state_wins(@circuit, flood.state(@circuit, child.lane()).after(@circuit, color), 0)
  }

  found
}
