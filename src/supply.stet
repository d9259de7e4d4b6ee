// Whether there's enough of a scarce dye to finish its color, if all other dyes were free. Only
// playing that dye can change the answer.
import ./circuit { Circuit, group_of }
import ./lanes { Lanes, all_lanes, no_lanes }

// Where a color walls off some of the map. `own` has its dips, `free` has the others that can be
// made without it, and `beyond` has the rest.
pub type Walls { color: Size, own: List<u16>, free: List<u16>, beyond: List<u16> }

// Returns none if the dye can't run out, or isn't needed on the way to any of its own regions. Then
// it takes only the one or two uses that a flood checks for.
pub fn Walls.find(circuit: Circuit, color: Size) -> Walls? {
  if circuit.colors[color].tokens is none { return none }

  var is_open = List.filled(circuit.dip_count(), false), free: List<u16> = [0], done = 0
  is_open[0] = true
  while done < free.size {
    for dip in circuit.opens[free[done]] {
      if not replace(edit is_open[dip], true) and circuit.gates[dip].color != color {
        free.push(dip)
      }
    }

    done += 1
  }

  var own = List<u16>(), beyond = List<u16>()
  for dip in 1..circuit.dip_count() {
    if circuit.gates[dip].color == color {
      own.push(u16(dip))
    } else if not is_open[dip] {
      beyond.push(u16(dip))
    }
  }

  topcoats = group_of(color, :topcoat)
  if own.all(dip => is_open[dip] or circuit.gates[dip].group == topcoats) { return none }
  Walls { color, own, free, beyond }
}

// Returns the lanes that have enough, or that would have after playing the dye.
pub simd fn Walls.lanes_with_enough(
  self,
  circuit: Circuit,
  states: [Lanes],
  is_played: Bool,
) -> Lanes {
  var made = copy states, uses: Size = 0
  if is_played {
    for dip in @own { made[dip] = circuit.open_lanes(states, dip) }
    uses += 1
  }

  // These are the dips to look at again, since one of their openers has changed.
  var own = copy @own, others = copy @beyond, enough = all_lanes
  for dip in @free { made[dip] = all_lanes }
  while not (own.is_empty() and others.is_empty()) {
    is_own_turn = others.is_empty()
    dips = if is_own_turn { own.take() } else { others.take() }
    var moved = no_lanes
    for at, open in dips.map(dip => circuit.open_lanes(made, dip)) {
      dipped = open.without(made[dips[at]])
      if dipped.is_empty() { continue }
      made[dips[at]] = open
      moved = moved.union(dipped)
      for next in circuit.opens[dips[at]] {
        if circuit.gates[next].color == @color { own.push(next) } else { others.push(next) }
      }
    }

    if is_own_turn {
      uses += 1
      enough = enough.without(moved.without(circuit.colors[@color].lanes_with_uses(states, uses)))
    }
  }

  enough
}
