// A block of states, with the moves from them that are worth searching. A child takes four bytes
// here, and gets a mask of its own when its turn comes.
import parallel
import ./circuit { Circuit }
import ./lanes { Lanes, all_lanes, lane_count, no_lanes, transpose, word_in }
import ./mask { Mask }
import ./packing { Block, Layout, Rows }
import ./replay { Stored }

// A parent's lane, under a distance that ranks the children with one estimate. Nearer is better.
pub type Child { bits: u32 }

// Children that are farther than this from the end all rank alike.
pub const max_distance = (1 << 23) - 1

pub inline fn Child.new(lane: Size, distance: Size) -> Child {
  claim if lane < lane_count { result.lane() == lane }

  Child { bits: u32(min(distance, max_distance) * lane_count + lane) }
}

pub inline fn Child.lane(self) -> Size { @bits % lane_count }
pub inline fn Child.distance(self) -> Size { @bits / lane_count }

// The children that come from playing one color, and have one estimate. None is nearer than
// `nearest`.
pub data Moves { color: Size, estimate: Size, children: List<Child>, nearest: Size = 0 }

// One of the children comes from this lane and color, and has at most this estimate.
pub spec fn has_child(all_moves: [Moves], color: Int, lane: Int, estimate: Int) -> Bool {
  any moves in all_moves {
    moves.color == color
      and moves.estimate <= estimate
      and any child in moves.children { child.lane() == lane }
  }
}

// States are ranked by their estimates, and then by their distances.
pub data Rank { estimate: Int, distance: Size = max_distance }

// `reach` has each dip that's been opened in any of the parents.
pub data Parents { block: Stored, reach: Mask }

pub data Family { parents: Frozen<Parents>, moves: List<Moves> }

pub inline fn Family.size(self) -> Size { @moves.sum(moves => moves.children.size) }

// The children that have an estimate, or only those of them that are one particular state.
pub data Selection { estimate: Int, state: ChildOf? = none }
pub data ChildOf { parents: Frozen<Parents>, color: Size, child: Child }

pub spec fn Family.count(self, selection: Selection) -> Int {
  claim result >= 0

  count_in(@parents, @moves, selection)
}

pub spec fn count_in(parents: Frozen<Parents>, all_moves: [Moves], selection: Selection) -> Int {
  all_moves.sum(moves => moves.count(parents, selection))
}

pub spec fn Moves.count(self, parents: Frozen<Parents>, selection: Selection) -> Int {
  claim 0 <= result <= @children.size

  if @estimate != selection.estimate { return 0 }
  state = selection.state else return @children.size
  if state.parents == parents and state.color == @color {
    @children.count_of(state.child)
  } else {
    0
  }
}

// Removes up to `count` of the children that rank no worse than the limit, if there are any.
pub fn Family.take_up_to(edit self, limit: Rank, count: Size) -> Family? {
  claim every selection: Selection {
    @count(selection) + (if result is some(part) { part.count(selection) } else { 0 })
      == (old self).count(selection)
  }

  var taken = List<Moves>(), left = count
  for edit moves in @moves {
    invariant every selection: Selection {
      @count(selection) + count_in(@parents, taken, selection) == (old self).count(selection)
    }

    farthest = if moves.estimate < limit.estimate { max_distance } else { limit.distance }
    if moves.estimate > limit.estimate or moves.nearest > farthest or left == 0 { continue }
    children = moves.take_within(farthest, left)
    left -= children.size
    if not children.is_empty() {
      taken.push(Moves { color: moves.color, estimate: moves.estimate, children })
    }
  }

  if taken.is_empty() { return none }
  @moves.retain(moves => not moves.children.is_empty())
  Family { parents: @parents, moves: taken }
}

fn Moves.take_within(edit self, farthest: Size, count: Size) -> List<Child> {
  claim @color == old @color, @estimate == old @estimate
  claim @children.size + result.size == old @children.size
  claim every child: Child {
    @children.count_of(child) + result.count_of(child) == (old @children).count_of(child)
  }

  if farthest == max_distance and @children.size <= count { return @children.take() }

  var near = copy @children, size = 0
  for at in 0..@children.size {
    invariant every later in at..@children.size { @children[later] == (old @children)[later] }
    invariant every each: Child {
      @children[..at - size].count_of(each) + near[..size].count_of(each)
        == (old @children)[..at].count_of(each)
    }

    child = @children[at]
    near[size] = child
    @children[at - size] = child
    size += Int((child.distance() <= farthest) & (size < count))
  }

  if size < count { @nearest = farthest + 1 }
  @children.truncate(@children.size - size)
  near.truncate(size)
  near
}

// Returns the children in the order of their families, moves and lanes. `depth` is the parents'.
pub simd fn children_of(circuit: Circuit, families: [Family], depth: Size) -> Rows {
  layout = layout_for(circuit, families, depth)
  width = layout.column_count().ceil_div(64)
  owned = columns_by_color(circuit, layout, depth)
  var bounds: List<Int> = [0]
  for number, family in families { bounds.push(bounds[number] + family.size() * width) }

  var words = List.filled(bounds[families.size], u64(0))
  parallel.parts(edit words, bounds, (number, edit part) => {
    write_children(circuit, families[number], layout, owned, depth, edit part)
  })

  Rows { layout, width, words }
}

// Gives a column to each bit that differs between the parents, or that a move could change.
fn layout_for(circuit: Circuit, families: [Family], depth: Size) -> Layout {
  var in_all = circuit.empty_mask(depth + 1), in_any = circuit.empty_mask(depth + 1)
  in_all.add_all(families[0].parents.block.layout().in_all)
  for family in families {
    for k, word in family.parents.block.layout().in_all.words { in_all.words[k] &= word }
    in_any.add_all(family.parents.block.layout().in_any)
    in_any.add_all(family.parents.reach)
  }

  for token in circuit.dip_count()..circuit.state_bits { in_all.remove(token) }
  for bit in circuit.move_bit(depth)..circuit.move_bit(depth + 1) { in_any.add(bit) }
  Layout { in_all, in_any }
}

// Returns the columns that each color's move can change.
fn columns_by_color(circuit: Circuit, layout: Layout, depth: Size) -> List<Mask> {
  var owned = List.filled(circuit.colors.size, Mask.empty(layout.column_count())), column: Size = 0
  layout.each_varying(bit => {
    if bit < circuit.dip_count() { owned[circuit.gates[bit].color].add(column) }
    column += 1
  })

  move_column = layout.columns_below(circuit.move_bit(depth))
  for number, color in circuit.colors {
    if color.tokens is some(tokens) {
      for token in layout.columns_below(tokens.low)..layout.columns_below(tokens.high) {
        owned[number].add(token)
      }
    }

    for digit in 0..column - move_column {
      owned[number].add_if(move_column + digit, ((number >> digit) & 1) == 1)
    }
  }

  owned
}

simd fn write_children(
  circuit: Circuit,
  family: Family,
  layout: Layout,
  owned: [Mask],
  depth: Size,
  edit rows: [u64],
) {
  (before, changes) = family.parents.block.with_block(circuit, depth, block => {
    parents_and_changes(circuit, block, family.parents.reach, layout, depth)
  })

  width = before.size / 64
  var first: Size = 0
  for moves in family.moves {
    for k, mask in owned[moves.color].words {
      (words, flips) = (before[64 * k..][..64], changes[64 * k..][..64])
      var at = first * width + k
      for child in moves.children {
        rows[at] = word_in(words, child.lane()) ^ (word_in(flips, child.lane()) & mask)
        at += width
      }
    }

    first += moves.children.size
  }
}

// Returns tiles with each parent's row, and with the bits that would flip if it played every color.
simd fn parents_and_changes(
  circuit: Circuit,
  block: Block,
  reach: Mask,
  layout: Layout,
  depth: Size,
) -> (List<Lanes>, List<Lanes>) {
  states = block.unpack(circuit.state_bits)
  size = layout.column_count().round_up(64)
  var before = List.filled(size, no_lanes), changes = List.filled(size, no_lanes)
  var column = 0, stored = 0
  layout.each_varying(bit => {
    if block.layout.in_all.has(bit) {
      before[column] = all_lanes
    } else {
      if block.layout.in_any.has(bit) {
        before[column] = block.columns[stored]
        stored += 1
      }

      if bit < circuit.dip_count() and reach.has(bit) {
        changes[column] = circuit.open_lanes(states, bit).without(states[bit])
      }
    }

    column += 1
  })

  for color in circuit.colors {
    tokens = color.tokens else continue
    var lower = no_lanes
    for token in layout.columns_below(tokens.low)..layout.columns_below(tokens.high) {
      changes[token] = before[token].without(lower)
      lower = before[token]
    }
  }

  changes[layout.columns_below(circuit.move_bit(depth))..].fill(all_lanes)
  transpose(edit before)
  transpose(edit changes)
  (before, changes)
}
