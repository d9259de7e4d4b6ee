// Cuts in the form that a flood tests, for all of its lanes at once.
import ./circuit { Circuit }
import ./cut { Board, Colors, Cut }
import ./lanes { Lanes, lane_count }
import ./standing { Area, Standing, is_in, is_patch, meets, patch_enters }

// A position clears a hurdle if it has opened one of the dips, or finished one of the colors.
pub data Hurdle { dips: List<u16>, colors: Colors }

pub spec fn Hurdle.bars(self, circuit: Circuit, standing: Standing) -> Bool {
  (every dip in @dips { not standing.reaches(dip) }) and every color in 0..circuit.colors.size {
    if has_bit32(@colors, color) { standing.lacks(color) }
  }
}

// No patch that it holds back can be finished in this many moves.
pub spec fn Hurdle.is_true(self, circuit: Circuit, moves: Int) -> Bool {
  opaque

  every standing: Standing {
    if is_patch(circuit, standing.reach) and @bars(circuit, standing) {
      not standing.wins_in(circuit, moves)
    }
  }
}

pub fn Hurdle.of<n>(board: Board<n>, cut: Cut<n>) -> Hurdle {
  proved require not cut.dips.contains(0)
  claim every moves: Int {
    if cut.is_true(board.circuit, moves) { result.is_true(board.circuit, moves) }
  }

  hurdle = Hurdle { dips: board.entrances(cut), colors: cut.colors }
  spec circuit = board.circuit
  spec area = Area { dips: range_list(0, circuit.gates.size).map(dip => cut.dips.contains(dip)) }
  prove every standing: Standing {
    if is_patch(circuit, standing.reach) and hurdle.bars(circuit, standing) {
      cut.bars(circuit, standing)
    }
  } by {
    if meets(circuit, standing.reach, area) { patch_enters(circuit, standing.reach, area) }
  }

  hurdle
}

// A position that can be finished in m moves clears each hurdle in by_moves[m].
pub type Hurdles { pub readonly by_moves: List<List<Hurdle>> = [] }

pub spec fn Hurdles.are_true(self, circuit: Circuit) -> Bool {
  every moves, hurdles in @by_moves {
    every hurdle in hurdles { hurdle.is_true(circuit, moves) }
  }
}

// Every flood pays for every hurdle, so only the newest are kept for each number of moves.
const max_hurdles = 128

pub fn Hurdles.new() -> Hurdles { Hurdles {} }

pub fn Hurdles.add(edit self, moves: Size, take hurdle: Hurdle) {
  claim every circuit: Circuit {
    if (old self).are_true(circuit) and hurdle.is_true(circuit, moves) { @are_true(circuit) }
  }

  @by_moves.grow_to(moves + 1, [])
  @by_moves[moves].push_unique(hurdle)
  if @by_moves[moves].size > max_hurdles { @by_moves[moves].remove(0) }
}

pub spec fn Hurdle.holds_lane(self, open: [Lanes], unfinished: [Lanes], lane: Int) -> Bool {
  (every dip in @dips { dip < open.size and not open[dip].contains(lane) })
    and every color, column in unfinished {
      if has_bit32(@colors, color) { column.contains(lane) }
    }
}

pub spec fn Hurdles.hold_lane(
  self,
  moves: Int,
  open: [Lanes],
  unfinished: [Lanes],
  lane: Int,
) -> Bool {
  0 <= moves < @by_moves.size
    and any hurdle in @by_moves[moves] { hurdle.holds_lane(open, unfinished, lane) }
}

// Returns the lanes that clear all of the hurdles for this many moves. `open` has a column for each
// dip, and `unfinished` for each color.
pub simd fn Hurdles.clearing(
  self,
  moves: Int,
  open: [Lanes],
  unfinished: [Lanes],
  lanes: Lanes,
) -> Lanes {
  claim every lane in 0..lane_count {
    if result.contains(lane) {
      lanes.contains(lane)
    } else {
      not lanes.contains(lane) or @hold_lane(moves, open, unfinished, lane)
    }
  }

  var cleared = lanes
  for hurdle in (@by_moves.get(moves) else return lanes) {
    cleared = cleared.without(hurdle.held_lanes(open, unfinished, cleared))
  }

  cleared
}

inline fn Hurdle.held_lanes(self, open: [Lanes], unfinished: [Lanes], lanes: Lanes) -> Lanes {
  claim every lane in 0..lane_count {
    if result.contains(lane) { @holds_lane(open, unfinished, lane) }
  }

  var held = lanes, at: Size = 0
  while at + 8 <= @dips.size and not held.is_empty() {
    invariant at <= @dips.size, are_closed(@dips[..at], open, held)

    held = without_open(held, @dips[at..][..8], open)
    at += 8
  }

  if held.is_empty() { return held }
  held = without_open(held, @dips[at..], open)
  for color, column in unfinished {
    if ((@colors >> color) & 1) == 1 { held = held.intersection(column) }
  }

  held
}

spec fn are_closed(dips: [u16], open: [Lanes], lanes: Lanes) -> Bool {
  every lane in 0..lane_count {
    every dip in dips {
      if lanes.contains(lane) { dip < open.size and not open[dip].contains(lane) }
    }
  }
}

inline fn without_open(lanes: Lanes, dips: [u16], open: [Lanes]) -> Lanes {
  claim are_closed(dips, open, result),
    every lane in 0..lane_count {
      if result.contains(lane) { lanes.contains(lane) }
    }

  var left = lanes
  for dip in dips { left = left.without(open[dip]) }
  left
}
