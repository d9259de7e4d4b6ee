// How much memory a batch can take, from the time that it leaves the queue until its children are
// in it. slow/memory.sh checks these figures against the built program.
import ./circuit { Circuit }
import ./lanes { lane_count }
import ./memory { Need, megabyte }
import ./packing { Layout }
import ./replay { min_stripped }

const column_bytes = lane_count / 8

// A child takes four bytes, and a share of its list and its family.
const child_bytes = 12

// Sifting has a few lists with the number of each row.
const pick_bytes = 32

// How many bits differ between a batch's states: of their dips, and of their tokens and moves.
pub data Columns { dips: Int, others: Int }

pub fn Columns.at_most(circuit: Circuit, depth: Size) -> Columns {
  Columns { dips: circuit.dip_count(), others: circuit.move_bit(depth) - circuit.dip_count() }
}

pub fn Columns.of_layout(circuit: Circuit, layout: Layout) -> Columns {
  dips = layout.columns_below(circuit.dip_count())
  Columns { dips, others: layout.column_count() - dips }
}

// A flood has a column for each bit of the state, and two tides with two for each dip. The thread
// itself takes a little too.
pub fn flood_bytes(state_bits: Int) -> Int { 5 * state_bits * column_bytes + megabyte }

// The batch has `count` states, which are picked out of the `candidates`.
pub fn batch_need(
  circuit: Circuit,
  depth: Size,
  count: Size,
  candidates: Size,
  columns: Columns,
) -> Need {
  row_bits = columns.dips + columns.others
  stored_bits = min(columns.dips, min_stripped) + columns.others
  per_state = (row_bits + stored_bits) / 8 + pick_bytes + circuit.colors.size * child_bytes

  // To take one child from a list, the whole list is copied.
  copied_bytes = 4 * min(candidates, count * lane_count)

  // A core also has two copies of its block, and unpacks every move to replay them.
  block_columns = 2 * row_bits + circuit.move_bit(depth) - circuit.state_bits
  Need {
    common: count * per_state + copied_bytes,
    per_core: flood_bytes(circuit.state_bits) + block_columns * column_bytes,
  }
}
