// On a large map, a block's states differ in far more dips than moves. So it can wait without the
// columns for its dips, which are worked out again from the moves if it's ever needed.
import ./circuit { Circuit }
import ./lanes { Lanes, first_lanes, lanes_if, no_lanes }
import ./packing { Block, Layout }

// A `stripped` block lacks its first columns.
pub type Stored = whole(Block) | stripped(Block)

// With fewer columns than this, the memory isn't worth the time.
const min_stripped = 384

pub fn Stored.new(circuit: Circuit, take block: Block, threshold: Size = min_stripped) -> Stored {
  count = block.layout.columns_below(circuit.dip_count())
  if count < threshold { return :whole(block) }

  block.columns = copy block.columns[count..]
  :stripped(block)
}

pub fn Stored.layout(self) -> read Layout {
  match self {
    :whole(block) | :stripped(block) => block.layout
  }
}

// `depth` is the number of moves that its states have made.
pub inline fn Stored.with_block<T: Owned>(
  self,
  circuit: Circuit,
  depth: Size,
  use: fn(Block) -> T,
) -> T {
  match self {
    :whole(block) => use(block)
    :stripped(block) => use(restore(circuit, block, depth))
  }
}

simd fn restore(circuit: Circuit, stripped: Block, depth: Size) -> Block {
  count = stripped.layout.columns_below(circuit.dip_count())
  var block = Block { ..stripped, columns: List.filled(count, no_lanes) + stripped.columns }, at = 0
  made = replay(circuit, block.unpack(circuit.move_bit(depth)), first_lanes(block.size), depth)
  stripped.layout.each_varying(bit => {
    if at < count { block.columns[at] = made[bit] }
    at += 1
  })

  block
}

// Plays the moves that these columns hold, and returns a column for each dip.
inline fn replay(circuit: Circuit, columns: [Lanes], used: Lanes, depth: Size) -> List<Lanes> {
  var made = List.filled(circuit.dip_count(), no_lanes), reach = circuit.empty_mask(0)
  var active = copy circuit.opens[0]
  made[0] = used
  for dip in active + [0] { reach.add(dip) }

  for move in 0..depth {
    digits = columns[circuit.move_bit(move)..circuit.move_bit(move + 1)]
    playing = List.filled_by(circuit.colors.size, color => lanes_with(digits, color, used))
    dipped = active.map(
      dip => circuit.open_lanes(made, dip).intersection(playing[circuit.gates[dip].color])
    )
    for at, dip in active.take() {
      if made[dip].is_empty() and not dipped[at].is_empty() {
        for next in circuit.opens[dip] {
          if not reach.has(next) { active.push(next) }
          reach.add(next)
        }
      }

      made[dip] = made[dip].union(dipped[at])
      if made[dip] != used { active.push(dip) }
    }
  }

  made
}

inline fn lanes_with(digits: [Lanes], number: Int, used: Lanes) -> Lanes {
  var lanes = used
  for place, digit in digits {
    lanes = lanes.without(digit.flipped(lanes_if(((number >> place) & 1) == 1)))
  }

  lanes
}
