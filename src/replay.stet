// On a large map, a block's states differ in far more dips than moves. So it can wait without the
// columns for its dips, which are worked out again from the moves if it's ever needed.
part proofs/replay

import ./circuit { Circuit }
import ./lanes { Lanes, constant_lanes, first_lanes, lane_count, lanes_if, no_lanes }
import ./mask { Mask, is_listed }
import ./packing { Block, Layout }
import ./standing { is_in, is_patch, patch_grows, start_is_patch }
import ./state { dipped, in_lane, is_opened, is_set }

// The digits of one of a mask's moves are those of this color's number.
pub spec fn spells(circuit: Circuit, bits: [Bool], move: Int, color: Int) -> Bool {
  0 <= color < circuit.colors.size and every place in 0..circuit.move_width() {
    is_in(bits, circuit.move_start(move) + place) == has_bit(u64(color), place)
  }
}

pub spec fn colors_of_move(circuit: Circuit, bits: [Bool], move: Int) -> [Bool] {
  opaque

  claim result.size == circuit.colors.size,
    every color in 0..circuit.colors.size {
      is_in(result, color) == spells(circuit, bits, move, color)
    }

  range_list(0, circuit.colors.size).map(color => spells(circuit, bits, move, color))
}

// The dips that a mask's first moves make.
pub spec fn made_by(circuit: Circuit, bits: [Bool], depth: Int) -> [Bool] {
  if depth <= 0 { return [true] }
  dipped(circuit, made_by(circuit, bits, depth - 1), colors_of_move(circuit, bits, depth - 1))
}

// A mask's dips are just those that its moves make.
pub spec fn is_played(circuit: Circuit, bits: [Bool], depth: Int) -> Bool {
  opaque

  have_same_dips(circuit, bits, made_by(circuit, bits, depth))
}

pub spec fn have_same_dips(circuit: Circuit, bits: [Bool], other: [Bool]) -> Bool {
  every dip in 0..circuit.gates.size { is_in(bits, dip) == is_in(other, dip) }
}

// Each lane holds a state that this many moves have led to.
pub spec fn holds_games(circuit: Circuit, block: Block, depth: Int) -> Bool {
  0 < block.size <= lane_count
    and block.layout.has_start()
    and block.layout.is_below(circuit.move_start(depth))
    and every lane in 0..block.size { is_played(circuit, block.bits(lane), depth) }
}

pub spec fn are_alike(block: Block, other: Block) -> Bool {
  block.layout == other.layout and block.size == other.size and every lane in 0..block.size {
    every bit: Int { block.holds(lane, bit) == other.holds(lane, bit) }
  }
}

// A `stripped` block lacks its first columns. Only a proof still has the whole of it.
pub type Stored = whole(Block) | stripped(Block, ProofOnly<Block>)

pub spec fn Stored.block(self) -> Block {
  match self {
    :whole(block) => block
    :stripped(_, block) => block
  }
}

pub spec fn Stored.is_sound(self, circuit: Circuit, depth: Int) -> Bool {
  holds_games(circuit, @block(), depth)
    and if self is :stripped(part, whole) { is_part_of(circuit, part, whole) }
}

spec fn is_part_of(circuit: Circuit, part: Block, whole: Block) -> Bool {
  count = whole.layout.column_of(circuit.gates.size)
  part.layout == whole.layout
    and part.size == whole.size
    and count <= whole.columns.size
    and part.columns == whole.columns[count..]
}

// With fewer columns than this, the memory isn't worth the time.
pub const min_stripped = 384

pub fn Stored.new(circuit: Circuit, take block: Block, threshold: Size = min_stripped) -> Stored {
  claim result.block() == old block,
    every depth: Size {
      if holds_games(circuit, old block, depth) { result.is_sound(circuit, depth) }
    }

  count = block.layout.columns_below(circuit.dip_count())
  if count < threshold { return :whole(block) }

  spec whole = block
  block.columns = copy block.columns[count..]
  :stripped(block, proof_only(whole))
}

pub fn Stored.layout(self) -> read Layout {
  match self {
    :whole(block) | :stripped(block, _) => block.layout
  }
}

// `depth` is the number of moves that its states have made.
pub inline fn Stored.with_block<T: Owned>(
  self,
  circuit: Circuit,
  depth: Size,
  use: fn(Block) -> T,
) -> T {
  match self {
    :whole(block) => use(block)
    :stripped(block, whole) => use(restore(circuit, block, depth, whole))
  }
}

simd fn restore(circuit: Circuit, stripped: Block, depth: Size, whole: ProofOnly<Block>) -> Block {
  claim if holds_games(circuit, whole, depth) and is_part_of(circuit, stripped, whole) {
    are_alike(result, whole)
  }

  count = stripped.layout.columns_below(circuit.dip_count())
  var block = Block { ..stripped, columns: List.filled(count, no_lanes) + stripped.columns }
  spec (blank, is_sound) =
    (block, holds_games(circuit, whole, depth) and is_part_of(circuit, stripped, whole))
  columns = block.unpack(circuit.move_bit(depth))
  made = replay(circuit, columns, first_lanes(block.size), depth)

  prove every lane in 0..block.size {
    if is_sound {
      have_same_dips(circuit, in_lane(made, lane), whole.bits(lane))
    }
  } by {
    same_moves_make_alike(circuit, in_lane(columns, lane), whole.bits(lane), depth)
  }

  for (at, bit) in stripped.layout.varying() {
    invariant block.columns.size == blank.columns.size,
      every later in count..blank.columns.size { block.columns[later] == blank.columns[later] }
    invariant every dip in 0..min(_rest.from, circuit.gates.size) {
      if stripped.layout.varies(dip) { block.columns[stripped.layout.column_of(dip)] == made[dip] }
    }

    if at < count { block.columns[at] = made[bit] }
  }

  block
}

// Plays the moves that these columns hold, and returns a column for each dip.
inline fn replay(circuit: Circuit, columns: [Lanes], used: Lanes, depth: Size) -> List<Lanes> {
  claim result.size == circuit.gates.size
  claim every lane in 0..lane_count {
    if used.contains(lane) {
      have_same_dips(
        circuit,
        in_lane(result, lane),
        made_by(circuit, in_lane(columns, lane), depth),
      )
    }
  }

  proof constant_lanes()
  var made = List.filled(circuit.dip_count(), no_lanes)
  var reach = circuit.empty_mask(0)
  var active = List<u16>()
  made[0] = used
  reach.add(0)
  activate(circuit.opens[0], edit reach, edit active)

  for move in 0..depth {
    invariant made.size == circuit.gates.size, is_tracked(circuit, made, used, reach, active)
    invariant every lane in 0..lane_count {
      if used.contains(lane) {
        have_same_dips(circuit, in_lane(made, lane), made_by(circuit, in_lane(columns, lane), move))
      }
    }

    digits = columns[circuit.move_bit(move)..circuit.move_bit(move + 1)]
    playing = List.filled_by(circuit.colors.size, color => lanes_with(digits, color, used))
    spec before = made
    play(circuit, playing, used, edit made, edit reach, edit active)
    prove every lane in 0..lane_count {
      if used.contains(lane) {
        have_same_dips(
          circuit,
          in_lane(made, lane),
          made_by(circuit, in_lane(columns, lane), move + 1),
        )
      }
    } by {
      bits = in_lane(columns, lane)
      prove every color in 0..circuit.colors.size {
        is_set(playing, color, lane) == spells(circuit, bits, move, color)
      }

      prove every dip in 0..circuit.gates.size {
        is_opened(circuit, in_lane(before, lane), dip)
          == is_opened(circuit, made_by(circuit, bits, move), dip)
      }
    }
  }

  made
}

// Makes one move in each lane. The active dips are those in reach that some lane hasn't made.
inline fn play(
  circuit: Circuit,
  playing: [Lanes],
  used: Lanes,
  edit made: [Lanes],
  edit reach: Mask,
  edit active: List<u16>,
) {
  proved require made.size == circuit.gates.size, is_tracked(circuit, made, used, reach, active)
  claim is_tracked(circuit, made, used, reach, active)
  claim every dip in 0..circuit.gates.size {
    every lane in 0..lane_count {
      if used.contains(lane) {
        made[dip].contains(lane)
          == ((old made)[dip].contains(lane) or is_dipped(circuit, playing, old made, dip, lane))
      }
    }
  }

  dips = active.take()
  dipping =
    dips.map(dip => circuit.open_lanes(made, dip).intersection(playing[circuit.gates[dip].color]))
  for at, dip in dips {
    invariant reach.contains(0), opens_are_reached(circuit, made, reach), not is_listed(active, 0)
    invariant every each in 1..made.size {
      if reach.contains(each) {
        is_listed(active, each) or is_listed(dips[at..], each) or has_lanes(made[each], used)
      }
    }

    invariant every each, column in made {
      every lane in 0..lane_count {
        column.contains(lane)
          == ((old made)[each].contains(lane)
            or (is_listed(dips[..at], each) and is_dipped(circuit, playing, old made, each, lane)))
      }
    }

    if made[dip].is_empty() and not dipping[at].is_empty() {
      activate(circuit.opens[dip], edit reach, edit active)
    }

    made[dip] = made[dip].union(dipping[at])
    if made[dip] != used { active.push(dip) }
  }
}

inline fn activate(dips: [u16], edit reach: Mask, edit active: List<u16>) {
  claim every dip: Int {
    reach.contains(dip) == ((old reach).contains(dip) or is_listed(dips, dip))
  }

  claim every dip: Int {
    is_listed(active, dip)
      == (is_listed(old active, dip) or (is_listed(dips, dip) and not (old reach).contains(dip)))
  }

  for dip in dips {
    if not reach.has(dip) { active.push(dip) }
    reach.add(dip)
  }
}

inline fn lanes_with(digits: [Lanes], number: Size, used: Lanes) -> Lanes {
  claim every lane in 0..lane_count {
    result.contains(lane)
      == (used.contains(lane)
        and every place, digit in digits { digit.contains(lane) == has_bit(u64(number), place) })
  }

  var lanes = used
  for place, digit in digits {
    lanes = lanes.without(digit.flipped(lanes_if(((u64(number) >> place) & 1) == 1)))
  }

  lanes
}
