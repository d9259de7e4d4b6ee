// Which moves from a block of states are worth searching.
import parallel
import ./circuit { Circuit }
import ./family { Family, Moves, Parents }
import ./flood { Flood, Target }
import ./lanes { Lanes, first_lanes }
import ./packing { Block }
import ./puzzle { Puzzle }
import ./replay { Stored }
import ./supply { Walls }

// `walls` has an item for each color.
pub type Expander { pub readonly circuit: Circuit, walls: List<Walls?> }

pub fn Expander.new(puzzle: Puzzle) -> Expander {
  circuit = Circuit.new(puzzle)
  walls = List.filled_by(circuit.colors.size, color => Walls.find(circuit, color))
  Expander { circuit, walls }
}

// Returns whether some dye is too scarce to get through its own walls.
pub fn Expander.is_walled_in(self) -> Bool {
  start = Block.of_one(@circuit.start()).unpack(@circuit.state_bits)
  @walls.any(
    each => each is some(walls) and walls.lanes_with_enough(@circuit, start, false).is_empty()
  )
}

// Leaves out the alternatives to a forced move, and the moves after which the target can't be
// met. Returns none if no move is left.
pub simd fn Expander.expand(self, take block: Block, target: Target) -> Family? {
  flood = Flood.new(@circuit, block)
  var unforced = first_lanes(block.size)
  for color in 0..@walls.size {
    unforced = unforced.without(flood.forced_lanes(proof_only(@circuit), color))
  }

  // A lane with several forced colors plays the first.
  var forced = first_lanes(block.size).without(unforced), playing = List<Lanes>()
  for number, color in @circuit.colors {
    lanes = unforced.union(forced.intersection(flood.forced_lanes(proof_only(@circuit), number)))
    forced = forced.without(lanes)
    useful = flood.dipping_lanes(number).intersection(color.lanes_with_uses(flood.states, 1))
    playing.push(lanes.intersection(useful))
  }

  var moves = List<Moves>()
  for some_moves in take parallel.filled_by(
    playing.size,
    color => @play(flood, color, playing[color], target),
  ) {
    moves.append(some_moves)
  }

  if moves.is_empty() { return none }
  Family {
    parents: Frozen.of(Parents { block: Stored.new(@circuit, block), reach: flood.reach }),
    moves,
  }
}

simd fn Expander.play(
  self,
  flood: Flood,
  color: Size,
  lanes: Lanes,
  target: Target,
) -> List<Moves> {
  if lanes.is_empty() { return [] }

  enough = @walls[color].map(walls => walls.lanes_with_enough(@circuit, flood.states, true))
  flood.children(@circuit, color, lanes.intersection(enough else lanes), target)
}
