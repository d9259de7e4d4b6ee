// Why each row holds its child.
part of family

spec fn spans_layout(layout: Layout, part: Layout) -> Bool {
  every bit: Int {
    (if layout.in_all.contains(bit) { part.in_all.contains(bit) })
      and if part.in_any.contains(bit) { layout.in_any.contains(bit) }
  }
}

spec fn spans(layout: Layout, parents: Parents) -> Bool {
  spans_layout(layout, parents.block.block().layout) and every bit: Int {
    if parents.reach.contains(bit) { layout.in_any.contains(bit) }
  }
}

// The layout can hold these parents, and any child of theirs.
spec fn has_room(circuit: Circuit, layout: Layout, parents: Parents, depth: Int) -> Bool {
  spans(layout, parents)
    and layout.in_all.contains(0)
    and (every token in circuit.gates.size..circuit.state_bits {
      not layout.in_all.contains(token)
    })
    and every digit in circuit.move_start(depth)..circuit.move_start(depth + 1) {
      layout.varies(digit)
    }
}

spec fn is_owned(circuit: Circuit, color: Int, bit: Int, depth: Int) -> Bool {
  if not (0 <= color < circuit.colors.size) or bit < 0 { return false }
  if bit < circuit.gates.size { return circuit.gates[bit].color == color }
  if bit < circuit.state_bits {
    return circuit.colors[color].tokens is some(tokens) and tokens.low <= bit < tokens.high
  }

  place = bit - circuit.move_start(depth)
  0 <= place < 64 and has_bit(u64(color), place)
}

// A move makes an open dip, spends the lowest token of a run, and sets a digit.
spec fn flips(circuit: Circuit, bits: [Bool], bit: Int) -> Bool {
  if bit >= circuit.state_bits { return true }
  if bit < circuit.gates.size {
    return is_opened(circuit, bits, bit) and not is_in(bits, bit)
  }

  is_in(bits, bit)
    and (not is_in(bits, bit - 1)
      or any color in circuit.colors { color.tokens is some(tokens) and tokens.low == bit })
}

spec fn child_has(circuit: Circuit, bits: [Bool], color: Int, bit: Int, depth: Int) -> Bool {
  is_in(bits, bit) != (is_owned(circuit, color, bit, depth) and flips(circuit, bits, bit))
}

spec fn RowFormat.is_wide_enough(self) -> Bool {
  every bit: Int {
    if @layout.varies(bit) { @layout.column_of(bit) < 64 * @width }
  }
}

spec fn RowFormat.suits(self, circuit: Circuit, parents: Parents) -> Bool {
  parents.are_sound(circuit, @depth)
    and has_room(circuit, @layout, parents, @depth)
    and @is_wide_enough()
    and @owned.size == circuit.colors.size
    and every color, mask in @owned {
      every bit: Int {
        if @layout.varies(bit) {
          mask.contains(@layout.column_of(bit)) == is_owned(circuit, color, bit, @depth)
        }
      }
    }
}

spec fn has_columns(
  circuit: Circuit,
  format: RowFormat,
  block: Block,
  before: [Lanes],
  changes: [Lanes],
  bit: Int,
) -> Bool {
  column = format.layout.column_of(bit)
  column < before.size and column < changes.size and every lane in 0..lane_count {
    before[column].contains(lane) == block.holds(lane, bit)
      and changes[column].contains(lane) == flips(circuit, block.bits(lane), bit)
  }
}

spec fn are_tiles_of(
  circuit: Circuit,
  format: RowFormat,
  block: Block,
  before: [Lanes],
  changes: [Lanes],
) -> Bool {
  before.size == 64 * format.width and changes.size == 64 * format.width and every bit: Int {
    every lane in 0..min(block.size, lane_count) {
      column = format.layout.column_of(bit)
      if format.layout.varies(bit) {
        is_in_word(before, column / 64 * 64, lane, column % 64) == block.holds(lane, bit)
          and is_in_word(changes, column / 64 * 64, lane, column % 64)
            == flips(circuit, block.bits(lane), bit)
      }
    }
  }
}

spec fn child_word(
  format: RowFormat,
  moves: Moves,
  before: [Lanes],
  changes: [Lanes],
  row: Int,
  k: Int,
) -> u64? {
  lane = (try moves.children.get(row)).lane()
  (word, flipping) = (try before.get(64 * k + lane % 64), try changes.get(64 * k + lane % 64))
  word.words[lane / 64]
    ^ (flipping.words[lane / 64] & try (try format.owned.get(moves.color)).words.get(k))
}

// Each child's row has its first `count` words.
spec fn has_words(
  format: RowFormat,
  moves: Moves,
  before: [Lanes],
  changes: [Lanes],
  rows: [u64],
  count: Int,
) -> Bool {
  every row in 0..moves.children.size {
    every k in 0..count {
      rows.get(row * format.width + k) is some(word)
        and child_word(format, moves, before, changes, row, k) == word
    }
  }
}

// The row that starts at this word has the child's bit in each column.
spec fn is_written(
  circuit: Circuit,
  format: RowFormat,
  words: [u64],
  start: Int,
  child: ChildOf,
) -> Bool {
  child.color < circuit.colors.size and every bit: Int {
    column = format.layout.column_of(bit)
    if format.layout.varies(bit) {
      words.get(start + column / 64) is some(word)
        and has_bit(word, column % 64)
          == child_has(circuit, child.parent_bits(), child.color, bit, format.depth)
    }
  }
}

spec fn are_written(
  circuit: Circuit,
  format: RowFormat,
  words: [u64],
  children: [ChildOf],
) -> Bool {
  opaque

  every row, child in children {
    if child.has_parent() {
      is_written(circuit, format, words, row * format.width, child)
    }
  }
}

proof fn moves_are_written(
  circuit: Circuit,
  format: RowFormat,
  parents: Frozen<Parents>,
  moves: Moves,
  before: [Lanes],
  changes: [Lanes],
  words: [u64],
) {
  spec children = moves.children.map(child => ChildOf { parents, color: moves.color, child })

  require format.suits(circuit, parents),
    are_tiles_of(circuit, format, parents.block.block(), before, changes)
  require moves.color < format.owned.size,
    has_words(format, moves, before, changes, words, format.width)

  claim are_written(circuit, format, words, children)

  prove every row, child in children {
    every bit: Int {
      column = format.layout.column_of(bit)
      if child.has_parent() and format.layout.varies(bit) {
        words.get(row * format.width + column / 64) is some(word)
          and has_bit(word, column % 64)
            == child_has(circuit, child.parent_bits(), child.color, bit, format.depth)
      }
    }
  } by {
    (lane, k, place) =
      (child.child.lane(), format.layout.column_of(bit) / 64, format.layout.column_of(bit) % 64)
    prove words.get(row * format.width + k) == child_word(format, moves, before, changes, row, k)
    prove format.owned[moves.color].contains(format.layout.column_of(bit))
      == is_owned(circuit, moves.color, bit, format.depth)
  }
}

proof fn written_start_is_enough(
  circuit: Circuit,
  format: RowFormat,
  words: [u64],
  end: Int,
  children: [ChildOf],
) {
  require 0 <= end <= words.size, are_written(circuit, format, words[..end], children)
  claim are_written(circuit, format, words, children)
}

proof fn written_parts_join(
  circuit: Circuit,
  format: RowFormat,
  words: [u64],
  first: [ChildOf],
  rest: [ChildOf],
) {
  spec middle = first.size * format.width

  require middle <= words.size,
    are_written(circuit, format, words[..middle], first),
    are_written(circuit, format, words[middle..], rest)

  claim are_written(circuit, format, words, first + rest)
}

proof fn families_are_written(
  circuit: Circuit,
  format: RowFormat,
  words: [u64],
  bounds: [Int],
  families: [Family],
  count: Int,
) {
  require 0 <= count <= families.size, bounds.size == families.size + 1
  require every done, bound in bounds {
    bound == listed(families[..done]).size * format.width and bound <= words.size
  }

  require every done, family in families {
    bounds[done] <= bounds[done + 1]
      and are_written(
        circuit,
        format,
        words[bounds[done]..bounds[done + 1]],
        listed_in(family.parents, family.moves),
      )
  }

  decreases count
  claim are_written(circuit, format, words[..bounds[count]], listed(families[..count]))

  if count > 0 {
    last = families[count - 1]
    families_are_written(circuit, format, words, bounds, families, count - 1)
    written_parts_join(
      circuit,
      format,
      words[..bounds[count]],
      listed(families[..count - 1]),
      listed_in(last.parents, last.moves),
    )
  }
}

proof fn listed_has_family(families: [Family], row: Int) {
  require 0 <= row < listed(families).size
  claim any family in families { family.parents == listed(families)[row].parents }
}

proof fn written_is_row(circuit: Circuit, format: RowFormat, rows: Rows, row: Int, child: ChildOf) {
  require format.suits(circuit, child.parents),
    child.has_parent(),
    rows.layout == format.layout,
    rows.width == format.width
  require is_written(circuit, format, rows.words, row * format.width, child)
  claim is_row_of(circuit, rows, row, child, format.depth)

  (parent, bits, block) = (child.parent_bits(), rows.bits(row), child.parents.block.block())
  prove every bit: Int {
    if is_in(parent, bit) { block.layout.in_any.contains(bit) }
  }

  prove every bit in 0..circuit.move_start(format.depth + 1) {
    is_in(bits, bit) == child_has(circuit, parent, child.color, bit, format.depth)
  }

  child_is_played(circuit, parent, bits, child.color, format.depth)
  child_keeps_tokens(circuit, parent, bits, child.color, format.depth)
}

proof fn digits_tell_apart(a: u64, b: u64, width: Int) {
  require 0 <= width <= 5,
    a < 1 << width,
    b < 1 << width,
    every place in 0..width { has_bit(a, place) == has_bit(b, place) }
  claim a == b

  cases width
}

proof fn child_is_played(circuit: Circuit, parent: [Bool], bits: [Bool], color: Int, depth: Int) {
  require 0 <= color < circuit.colors.size,
    depth >= 0,
    is_played(circuit, parent, depth),
    is_in(parent, 0)
  require every digit in circuit.move_start(depth)..circuit.move_start(depth + 1) {
    not is_in(parent, digit)
  }

  require every bit in 0..circuit.move_start(depth + 1) {
    is_in(bits, bit) == child_has(circuit, parent, color, bit, depth)
  }

  claim have_same_dips(circuit, bits, dipped(circuit, parent, just(circuit, color))),
    is_played(circuit, bits, depth + 1)

  same_moves_make_alike(circuit, bits, parent, depth)
  prove spells(circuit, bits, depth, color)
  prove every other in 0..circuit.colors.size {
    if spells(circuit, bits, depth, other) { other == color }
  } by {
    digits_tell_apart(u64(other), u64(color), circuit.move_width())
  }

  unfold is_played(circuit, bits, depth + 1)
}

proof fn child_keeps_tokens(
  circuit: Circuit,
  parent: [Bool],
  bits: [Bool],
  played: Int,
  depth: Int,
) {
  require 0 <= played < circuit.colors.size
  require every bit in 0..circuit.state_bits {
    is_in(bits, bit) == child_has(circuit, parent, played, bit, depth)
  }

  claim every number, color in circuit.colors {
    if color.tokens is some(tokens) {
      top_run(bits, tokens.low, tokens.high)
        >= top_run(parent, tokens.low, tokens.high) - Int(number == played)
    }
  }
}
