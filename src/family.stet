// A block of states, with the moves from them that are worth searching. A child takes only a bit
// here, and gets a mask of its own when its turn comes.
import parallel
import ./circuit { Circuit }
import ./lanes { Lanes, all_lanes, first_of, no_lanes, transpose }
import ./mask { Mask }
import ./packing { Block, Layout, Rows }

// The lanes where playing a color leads to a state with this estimate.
pub data Moves { color: Size, estimate: Size, lanes: Lanes }

// `reach` has each dip that's been opened in any of the parents.
pub data Parents { block: Block, reach: Mask }

pub data Family { parents: Frozen<Parents>, moves: List<Moves> }

pub inline fn Family.size(self) -> Size { @moves.sum(moves => moves.lanes.count()) }

// Removes up to `count` of the children whose estimate is at most `limit`, if there are any.
pub inline fn Family.take_up_to(edit self, limit: Int, count: Size) -> Family? {
  var taken = List<Moves>(), left = count
  for edit moves in @moves {
    if moves.estimate > limit or left == 0 { continue }
    lanes = first_of(moves.lanes, left)
    taken.push(Moves { ..moves, lanes })
    moves.lanes = moves.lanes.without(lanes)
    left -= lanes.count()
  }

  if taken.is_empty() { return none }
  @moves.retain(moves => not moves.lanes.is_empty())
  Family { parents: @parents, moves: taken }
}

// Asks about each child in the order of its moves and lanes.
pub fn Family.retain(edit self, is_kept: fn() -> Bool) {
  for edit moves in @moves {
    var kept = no_lanes
    moves.lanes.each(lane => {
      if is_kept() { kept.add(lane) }
    })

    moves.lanes = kept
  }

  @moves.retain(moves => not moves.lanes.is_empty())
}

// Returns the children in the order of their families, moves and lanes. `depth` is the parents'.
pub simd fn children_of(circuit: Circuit, families: [Family], depth: Size) -> Rows {
  layout = layout_for(circuit, families, depth)
  width = layout.column_count().ceil_div(64)
  owned = columns_by_color(circuit, layout, depth)
  var bounds: List<Int> = [0]
  for number, family in families { bounds.push(bounds[number] + family.size() * width) }

  var words = List.filled(bounds[families.size], u64(0))
  parallel.parts(edit words, bounds, (number, edit part) => {
    write_children(circuit, families[number], layout, owned, depth, edit part)
  })

  Rows { layout, width, words }
}

// Gives a column to each bit that differs between the parents, or that a move could change.
fn layout_for(circuit: Circuit, families: [Family], depth: Size) -> Layout {
  var in_all = circuit.empty_mask(depth + 1), in_any = circuit.empty_mask(depth + 1)
  in_all.add_all(families[0].parents.block.layout.in_all)
  for family in families {
    for k, word in family.parents.block.layout.in_all.words { in_all.words[k] &= word }
    in_any.add_all(family.parents.block.layout.in_any)
    in_any.add_all(family.parents.reach)
  }

  for token in circuit.dip_count()..circuit.state_bits { in_all.remove(token) }
  for bit in circuit.move_bit(depth)..circuit.move_bit(depth + 1) { in_any.add(bit) }
  Layout { in_all, in_any }
}

// Returns the columns that each color's move can change.
fn columns_by_color(circuit: Circuit, layout: Layout, depth: Size) -> List<Mask> {
  var owned = List.filled(circuit.colors.size, Mask.empty(layout.column_count())), column: Size = 0
  layout.each_varying(bit => {
    if bit < circuit.dip_count() { owned[circuit.gates[bit].color].add(column) }
    column += 1
  })

  move_column = layout.columns_below(circuit.move_bit(depth))
  for number, color in circuit.colors {
    if color.tokens is some(tokens) {
      for token in layout.columns_below(tokens.low)..layout.columns_below(tokens.high) {
        owned[number].add(token)
      }
    }

    for digit in 0..column - move_column {
      owned[number].add_if(move_column + digit, ((number >> digit) & 1) == 1)
    }
  }

  owned
}

simd fn write_children(
  circuit: Circuit,
  family: Family,
  layout: Layout,
  owned: [Mask],
  depth: Size,
  edit rows: [u64],
) {
  (before, changes) = parents_and_changes(circuit, family.parents.value, layout, depth)
  width = before.size / 64
  var lanes = [u16(0); 512], first: Size = 0
  for moves in family.moves {
    var count: Size = 0
    moves.lanes.each(lane => {
      lanes[count] = u16(lane)
      count += 1
    })

    for k, mask in owned[moves.color].words {
      (words, flips) = (before[64 * k..][..64], changes[64 * k..][..64])
      for at, lane in lanes[..count] {
        (low, high) = (lane & 63, lane >> 6)
        rows[(first + at) * width + k] = words[low].words[high] ^ (flips[low].words[high] & mask)
      }
    }

    first += count
  }
}

// Returns tiles with each parent's row, and with the bits that would flip if it played every color.
inline fn parents_and_changes(
  circuit: Circuit,
  parents: Parents,
  layout: Layout,
  depth: Size,
) -> (List<Lanes>, List<Lanes>) {
  block = parents.block
  states = block.unpack(circuit.state_bits)
  size = layout.column_count().round_up(64)
  var before = List.filled(size, no_lanes), changes = List.filled(size, no_lanes)
  var column = 0, stored = 0
  layout.each_varying(bit => {
    if block.layout.in_all.has(bit) {
      before[column] = all_lanes
    } else {
      if block.layout.in_any.has(bit) {
        before[column] = block.columns[stored]
        stored += 1
      }

      if bit < circuit.dip_count() and parents.reach.has(bit) {
        changes[column] = circuit.open_lanes(states, bit).without(states[bit])
      }
    }

    column += 1
  })

  for color in circuit.colors {
    tokens = color.tokens else continue
    var lower = no_lanes
    for token in layout.columns_below(tokens.low)..layout.columns_below(tokens.high) {
      changes[token] = before[token].without(lower)
      lower = before[token]
    }
  }

  changes[layout.columns_below(circuit.move_bit(depth))..].fill(all_lanes)
  transpose(edit before)
  transpose(edit changes)
  (before, changes)
}
