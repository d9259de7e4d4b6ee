// Cuts in the form that a flood tests, for all of its lanes at once.
import ./cut { Colors }
import ./lanes { Lanes }

// A position clears a hurdle if it has opened one of the dips, or finished one of the colors.
pub data Hurdle { dips: List<u16>, colors: Colors }

// A position that can be finished in m moves clears each hurdle in by_moves[m].
pub type Hurdles { pub readonly by_moves: List<List<Hurdle>> = [] }

// Every flood pays for every hurdle, so only the newest are kept for each number of moves.
const max_hurdles = 128

pub fn Hurdles.new() -> Hurdles { Hurdles {} }

pub fn Hurdles.add(edit self, moves: Size, take hurdle: Hurdle) {
  @by_moves.grow_to(moves + 1, [])
  @by_moves[moves].push_unique(hurdle)
  if @by_moves[moves].size > max_hurdles { @by_moves[moves].remove(0) }
}

// Returns the lanes that clear all of the hurdles for this many moves. `open` has a column for each
// dip, and `unfinished` for each color.
pub simd fn Hurdles.clearing(
  self,
  moves: Int,
  open: [Lanes],
  unfinished: [Lanes],
  lanes: Lanes,
) -> Lanes {
  var cleared = lanes
  for hurdle in (@by_moves.get(moves) else return lanes) {
    var held = cleared, at = 0
    while at + 8 <= hurdle.dips.size and not held.is_empty() {
      for dip in hurdle.dips[at..][..8] { held = held.without(open[dip]) }
      at += 8
    }

    if held.is_empty() { continue }
    for dip in hurdle.dips[at..] { held = held.without(open[dip]) }
    for color, column in unfinished {
      if ((hurdle.colors >> color) & 1) == 1 { held = held.intersection(column) }
    }

    cleared = cleared.without(held)
  }

  cleared
}
