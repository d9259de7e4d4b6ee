// How the children that have been taken from the queue get masks of their own.
part of family

// Lists the children in the order of their families, moves and lanes.
pub spec fn listed(families: [Family]) -> [ChildOf] {
  last = families.last() else return []
  listed(families[..families.size - 1]) + listed_in(last.parents, last.moves)
}

pub spec fn listed_in(parents: Frozen<Parents>, all_moves: [Moves]) -> [ChildOf] {
  claim result.size == all_moves.sum(moves => moves.children.size),
    every each in result { each.parents == parents }

  last = all_moves.last() else return []
  listed_in(parents, all_moves[..all_moves.size - 1])
    + last.children.map(child => ChildOf { parents, color: last.color, child })
}

// The row has the child's state, and the moves that led to it. `depth` is the parent's.
pub spec fn is_row_of(circuit: Circuit, rows: Rows, row: Int, child: ChildOf, depth: Int) -> Bool {
  is_played(circuit, rows.bits(row), depth + 1)
    and have_same_dips(circuit, rows.bits(row), child.state(circuit).made)
    and State.of(circuit, rows.bits(row)).covers(circuit, child.state(circuit))
}

// Returns a row for each child that's listed. `depth` is the parents'.
pub simd fn children_of(circuit: Circuit, families: [Family], depth: Size) -> Rows {
  proved require every family in families { family.parents.are_sound(circuit, depth) }
  claim result.layout.has_start(), result.layout.is_below(circuit.move_start(depth + 1))
  claim result.words.size == listed(families).size * result.width
  claim every row, child in listed(families) {
    if child.has_parent() { is_row_of(circuit, result, row, child, depth) }
  }

  layout = layout_for(circuit, families, depth)
  format = RowFormat {
    layout,
    width: layout.column_count().ceil_div(64),
    owned: columns_by_color(circuit, layout, depth),
    depth,
  }

  words = write_families(circuit, format, families)
  spec followed = format
  rows = Rows { layout: format.layout, width: format.width, words }
  prove every row, child in listed(families) {
    if child.has_parent() { is_row_of(circuit, rows, row, child, depth) }
  } by {
    listed_has_family(families, row)
    written_is_row(circuit, followed, rows, row, child)
  }

  rows
}

// How a batch's rows are laid out. `owned` has the columns that each color's move can change.
type RowFormat { layout: Layout, width: Size, owned: List<Mask>, depth: Size }

// Gives a column to each bit that differs between the parents, or that a move could change.
pub fn layout_for(circuit: Circuit, families: [Family], depth: Size) -> Layout {
  proved require every family in families { family.parents.are_sound(circuit, depth) }
  claim result.has_start(), result.is_below(circuit.move_start(depth + 1))
  claim every family in families { has_room(circuit, result, family.parents, depth) }

  var in_all = circuit.empty_mask(depth + 1), in_any = circuit.empty_mask(depth + 1)
  in_all.add_all(families[0].parents.block.layout().in_all)
  for at, family in families {
    invariant in_all.contains(0),
      every bit: Int {
        if in_any.contains(bit) { bit < circuit.move_start(depth) }
      }

    invariant every done in families[..at] { spans(Layout { in_all, in_any }, done.parents) }

    in_all.retain_all(family.parents.block.layout().in_all)
    in_any.add_all(family.parents.block.layout().in_any)
    in_any.add_all(family.parents.reach)
  }

  spec (all_before, any_before) = (in_all, in_any)
  for token in circuit.dip_count()..circuit.state_bits {
    invariant every bit: Int {
      in_all.contains(bit) == (all_before.contains(bit) and not (circuit.gates.size <= bit < token))
    }

    in_all.remove(token)
  }

  for digit in circuit.move_bit(depth)..circuit.move_bit(depth + 1) {
    invariant every bit: Int {
      in_any.contains(bit) == (any_before.contains(bit) or circuit.move_start(depth) <= bit < digit)
    }

    in_any.add(digit)
  }

  Layout { in_all, in_any }
}

fn columns_by_color(circuit: Circuit, layout: Layout, depth: Size) -> List<Mask> {
  claim result.size == circuit.colors.size
  claim every color, mask in result {
    every bit: Int {
      if layout.varies(bit) {
        mask.contains(layout.column_of(bit)) == is_owned(circuit, color, bit, depth)
      }
    }
  }

  first_digit = circuit.move_bit(depth)
  var owned = List.filled(circuit.colors.size, Mask.empty(layout.column_count()))
  for (column, bit) in layout.varying() {
    invariant _rest.layout == layout, owned.size == circuit.colors.size
    invariant every mask in owned {
      every each: Int {
        if mask.contains(each) { each < _rest.column }
      }
    }

    invariant every color, mask in owned {
      every done in 0.._rest.from {
        if layout.varies(done) {
          mask.contains(layout.column_of(done)) == is_owned(circuit, color, done, depth)
        }
      }
    }

    spec before = owned
    if bit < circuit.dip_count() {
      owned[circuit.gates[bit].color].add(column)
    } else if bit < circuit.state_bits {
      for color, edit mask in owned { mask.add_if(column, circuit.colors[color].has_token(bit)) }
    } else if bit >= first_digit {
      for color, edit mask in owned {
        mask.add_if(column, ((u64(color) >> (bit - first_digit)) & 1) == 1)
      }
    }

    prove every color, mask in owned {
      every each: Int {
        mask.contains(each)
          == (before[color].contains(each)
            or (each == column and is_owned(circuit, color, bit, depth)))
      }
    }
  }

  owned
}

inline fn write_families(circuit: Circuit, format: RowFormat, families: [Family]) -> List<u64> {
  proved require every family in families { format.suits(circuit, family.parents) }
  claim result.size == listed(families).size * format.width,
    are_written(circuit, format, result, listed(families))

  var bounds: List<Int> = [0]
  for number, family in families {
    invariant bounds.size == number + 1,
      every done, bound in bounds { bound == listed(families[..done]).size * format.width }

    bounds.push(bounds[number] + family.size() * format.width)
  }

  var words = List.filled(bounds[families.size], u64(0))
  parallel.parts(edit words, bounds, (number, edit part) => {
    invariant words.size == bounds[families.size],
      every done in 0..number {
        are_written(
          circuit,
          format,
          words[bounds[done]..bounds[done + 1]],
          listed_in(families[done].parents, families[done].moves),
        )
      }

    write_children(circuit, format, families[number], edit part)
  })

  proof families_are_written(circuit, format, words, bounds, families, families.size)
  words
}

simd fn write_children(circuit: Circuit, format: RowFormat, family: Family, edit rows: [u64]) {
  claim if format.suits(circuit, family.parents) {
    are_written(circuit, format, rows, listed_in(family.parents, family.moves))
  }

  (before, changes) = family.parents.block.with_block(circuit, format.depth, block => {
    parents_and_changes(circuit, format, block, family.parents.reach)
  })

  spec is_suited = format.suits(circuit, family.parents)
  prove if is_suited {
    are_tiles_of(circuit, format, family.parents.block.block(), before, changes)
  }

  var first: Size = 0
  for at, moves in family.moves {
    invariant first == listed_in(family.parents, family.moves[..at]).size,
      first * format.width <= rows.size
    invariant if is_suited {
      are_written(
        circuit,
        format,
        rows[..first * format.width],
        listed_in(family.parents, family.moves[..at]),
      )
    }

    end = first + moves.children.size
    write_moves(format, moves, before, changes, edit rows[first * format.width..end * format.width])
    prove if is_suited {
      are_written(
        circuit,
        format,
        rows[..end * format.width],
        listed_in(family.parents, family.moves[..at + 1]),
      )
    } by {
      children =
        moves.children.map(child => ChildOf { parents: family.parents, color: moves.color, child })
      moves_are_written(
        circuit,
        format,
        family.parents,
        moves,
        before,
        changes,
        rows[first * format.width..end * format.width],
      )
      written_parts_join(
        circuit,
        format,
        rows[..end * format.width],
        listed_in(family.parents, family.moves[..at]),
        children,
      )
    }

    first = end
  }

  proof if is_suited {
    written_start_is_enough(
      circuit,
      format,
      rows,
      first * format.width,
      listed_in(family.parents, family.moves),
    )
  }
}

inline fn write_moves(
  format: RowFormat,
  moves: Moves,
  before: [Lanes],
  changes: [Lanes],
  edit rows: [u64],
) {
  claim moves.color < format.owned.size,
    has_words(format, moves, before, changes, rows, format.width)

  owned = format.owned[moves.color]
  for k in 0..format.width {
    // The first `k` words of every child are written.
    invariant has_words(format, moves, before, changes, rows, k)

    (words, flips, mask) = (before[64 * k..][..64], changes[64 * k..][..64], owned.words[k])
    for row, child in moves.children {
      // So is word `k` of the children before this one.
      invariant every done in 0..row {
        rows.get(done * format.width + k) == child_word(format, moves, before, changes, done, k)
      }

      rows[row * format.width + k] =
        word_in(words, child.lane()) ^ (word_in(flips, child.lane()) & mask)
    }
  }
}

// Returns tiles with each parent's row, and with the bits that would flip if it played every color.
simd fn parents_and_changes(
  circuit: Circuit,
  format: RowFormat,
  block: Block,
  reach: Mask,
) -> (List<Lanes>, List<Lanes>) {
  claim if format.is_wide_enough()
      and block.layout.has_start()
      and block.layout.opens_within(circuit, reach)
      and spans_layout(format.layout, block.layout) {
    are_tiles_of(circuit, format, block, result.0, result.1)
  }

  states = block.unpack(circuit.state_bits)
  var before = List.filled(64 * format.width, no_lanes)
  var changes = List.filled(64 * format.width, no_lanes)
  var stored: Size = 0
  spec is_suited = block.layout.has_start()
    and block.layout.opens_within(circuit, reach)
    and spans_layout(format.layout, block.layout)
  proof constant_lanes()
  for (column, bit) in format.layout.varying() {
    invariant every later in _rest.column..before.size { before[later] == no_lanes }
    invariant if is_suited { stored == block.layout.column_of(_rest.from) }
    invariant if is_suited {
      every done in 0.._rest.from {
        if format.layout.varies(done) { has_columns(circuit, format, block, before, changes, done) }
      }
    }

    prove if is_suited { stored == block.layout.column_of(bit) }

    if block.layout.in_all.has(bit) {
      before[column] = all_lanes
    } else if block.layout.in_any.has(bit) {
      before[column] = block.columns[stored]
      stored += 1
    }

    changes[column] = flipping_lanes(circuit, block, states, reach, bit)
  }

  spec (columns, flips) = (before, changes)
  transpose(edit before)
  transpose(edit changes)
  (before, changes)
}

// Returns the lanes where a move of the right color would flip the bit.
inline fn flipping_lanes(
  circuit: Circuit,
  block: Block,
  states: [Lanes],
  reach: Mask,
  bit: Size,
) -> Lanes {
  proved require states.size == circuit.state_bits,
    every each, column in states {
      every lane in 0..lane_count { column.contains(lane) == block.holds(lane, each) }
    }

  claim if block.layout.has_start() and block.layout.opens_within(circuit, reach) {
    every lane in 0..lane_count {
      result.contains(lane) == flips(circuit, block.bits(lane), bit)
    }
  }

  if bit >= circuit.state_bits { return all_lanes }
  if bit >= circuit.dip_count() {
    is_lowest = circuit.colors.any(color => color.tokens is some(tokens) and tokens.low == bit)
    return if is_lowest { states[bit] } else { states[bit].without(states[bit - 1]) }
  }

  if block.layout.in_all.has(bit) or not reach.has(bit) { return no_lanes }

  circuit.open_lanes(states, bit).without(states[bit])
}
