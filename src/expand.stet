// Which moves from a block of states are worth searching.
import ./circuit { Circuit }
import ./family { Family, Moves, Parents }
import ./flood { Flood, Target }
import ./lanes { first_lanes }
import ./packing { Block }
import ./puzzle { Puzzle }
import ./supply { Walls }

// `walls` has an item for each color.
pub type Expander { pub readonly circuit: Circuit, walls: List<Walls?> }

pub fn Expander.new(puzzle: Puzzle) -> Expander {
  circuit = Circuit.new(puzzle)
  walls = List.filled_by(circuit.colors.size, color => Walls.find(circuit, color))
  Expander { circuit, walls }
}

// Returns whether some dye is too scarce to get through its own walls.
pub fn Expander.is_walled_in(self) -> Bool {
  start = Block.of_one(@circuit.start()).unpack(@circuit.state_bits)
  @walls.any(
    each => each is some(walls) and walls.lanes_with_enough(@circuit, start, false).is_empty()
  )
}

// Leaves out the alternatives to a forced move, and the moves after which the target can't be
// met. Returns none if no move is left.
pub simd fn Expander.expand(self, take block: Block, target: Target) -> Family? {
  var (flood, scratch) = Flood.new(@circuit, block)
  var unforced = first_lanes(block.size)
  for color in 0..@walls.size { unforced = unforced.without(flood.forced_lanes(color)) }

  // A lane with several forced colors plays the first.
  var forced = first_lanes(block.size).without(unforced), moves = List<Moves>()
  for color in 0..@walls.size {
    var lanes = unforced.union(forced.intersection(flood.forced_lanes(color)))
    forced = forced.without(lanes)
    lanes = lanes.intersection(flood.dipping_lanes(color))
    lanes = lanes.intersection(@circuit.colors[color].lanes_with_uses(flood.states, 1))
    if lanes.is_empty() { continue }
    if @walls[color] is some(walls) {
      lanes = lanes.intersection(walls.lanes_with_enough(@circuit, flood.states, true))
    }

    flood.each_estimate(@circuit, color, lanes, target, edit scratch, (estimate, same) => {
      moves.push(Moves { color, estimate, lanes: same })
    })
  }

  if moves.is_empty() { return none }
  Family { parents: Frozen.of(Parents { block, reach: flood.reach }), moves }
}
