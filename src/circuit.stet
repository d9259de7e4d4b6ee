// The game on bitmasks, as a circuit that plays 512 states at once.
//
// Each dip that the map needs has a bit, so a plain region has one and a two-dip region has two.
// Making a dip opens others: the first of two opens the second, and a region's last opens the first
// dip of each neighbor. Above those bits, each use of a dye that can run out has a token, and
// tokens are spent from the lowest up.
//
// A state is the dips that have been made and the tokens that are left. So one state has at least
// another's progress and supplies exactly when it has all of the other's bits. The rest of its mask
// spells out the moves that led to it, so its ancestors needn't be kept.
import ./bits { Bits }
import ./lanes { Lanes, all_lanes, no_lanes }
import ./level { Dye, dye_count }
import ./mask { Mask }
import ./puzzle { Puzzle }

// The bits from `low` up to `high`.
pub data Tokens { low: Size, high: Size }

// `tokens` is none if the dye can't run out.
pub data Color { dye: Dye, tokens: Tokens? }

// A plain region has only one dip. The others have a primer, and then a topcoat.
pub type Kind = plain | primer | topcoat

// The dips of one color and kind are a group.
pub const group_count = 3 * dye_count
pub type Group = u8 where it < group_count
pub inline fn group_of(color: Size, kind: Kind) -> Group { u8(3 * color + Int(kind)) }

// A dip is open once any of its openers has been made. A gate lists a fixed number of them, with
// repeats if it has fewer, so that nearly all gates are worked out without a loop.
const gate_width = 6
pub data Gate { openers: [u16; gate_width], has_more: Bool, color: ColorNumber, group: Group }
pub type ColorNumber = u8 where it < dye_count

// 512 bits of the neighbor masks. Regions are numbered outward, so only a short run of dips, from
// `first_dip` on, have neighbors there.
type Band { first_dip: Size, masks: List<Bits<8>> }
const band_width = 512

pub type Circuit {
  pub readonly colors: List<Color>,
  pub readonly gates: List<Gate>,
  pub readonly opens: List<List<u16>>,
  openers: List<List<u16>>,
  bands: List<Band>,
  pub readonly state_bits: Size,
}

// The start takes one bit, for a dip that's made before the game begins.
pub fn bits_needed(puzzle: Puzzle) -> Int {
  var bits = 1
  for dye in 0..dye_count {
    bits += dip_count(puzzle, dye) + (token_count(puzzle, dye) else 0)
  }

  bits
}

fn dip_count(puzzle: Puzzle, dye: Dye) -> Int {
  puzzle.regions[1..].sum(region => if region.paint.dye == dye { region.paint.dips } else { 0 })
}

// Every useful move makes a dip, so a supply that's enough for all of them can't run out.
fn token_count(puzzle: Puzzle, dye: Dye) -> Size? {
  supply = try puzzle.supplies[dye]
  if supply < dip_count(puzzle, dye) { supply } else { none }
}

pub fn Circuit.new(puzzle: Puzzle) -> Circuit {
  opens = opened_dips(puzzle)
  var openers = List.filled(opens.size, List<u16>())
  openers[0].push(0)
  for dip, opened in opens {
    for other in opened { openers[other].push(u16(dip)) }
  }

  var colors = List<Color>(), number_of = [ColorNumber(0); dye_count], state_bits = opens.size
  for dye in 0..dye_count {
    if dip_count(puzzle, dye) == 0 { continue }
    count = token_count(puzzle, dye)
    tokens = count.map(uses => Tokens { low: state_bits, high: state_bits + uses })
    number_of[dye] = u8(colors.size)
    colors.push(Color { dye, tokens })
    state_bits += count else 0
  }

  var gates: List<Gate> = [Gate.new(openers[0], 0, :plain)]
  for region in puzzle.regions[1..] {
    color = number_of[region.paint.dye]
    if region.paint.dips == 1 {
      gates.push(Gate.new(openers[gates.size], color, :plain))
    } else {
      gates.push(Gate.new(openers[gates.size], color, :primer))
      gates.push(Gate.new(openers[gates.size], color, :topcoat))
    }
  }

  Circuit { colors, gates, bands: neighbor_masks(opens), opens, openers, state_bits }
}

// Lists the dips that each dip opens.
fn opened_dips(puzzle: Puzzle) -> List<List<u16>> {
  // Region r has the bits from first_bit[r] up to first_bit[r + 1].
  var first_bit: List<u16> = [0, 1]
  for number, region in puzzle.regions[1..] {
    first_bit.push(first_bit[number + 1] + u16(region.paint.dips))
  }

  var opens = List<List<u16>>()
  for number, region in puzzle.regions {
    for topcoat in first_bit[number] + 1..first_bit[number + 1] { opens.push([u16(topcoat)]) }
    opens.push(region.neighbors.map(neighbor => first_bit[neighbor]))
  }

  opens
}

fn Gate.new(all_openers: [u16], color: ColorNumber, kind: Kind) -> Gate {
  var openers = [all_openers[0]; gate_width]
  for at, dip in all_openers.first_items(gate_width) { openers[at] = dip }
  Gate { openers, has_more: all_openers.size > gate_width, color, group: group_of(color, kind) }
}

fn neighbor_masks(opens: [List<u16>]) -> List<Band> {
  var bands = List.filled(opens.size.ceil_div(band_width), Band { first_dip: 0, masks: [] })
  for dip, opened in opens {
    for other in opened {
      edit band = bands[other / band_width]
      if band.masks.is_empty() { band.first_dip = dip }
      band.masks.grow_to(dip - band.first_dip + 1, Bits.empty<8>())
      band.masks[dip - band.first_dip].add(other % band_width)
    }
  }

  bands
}

pub inline fn Circuit.dip_count(self) -> Size { @gates.size }

// Returns the first bit of a move, which holds the number of its color.
pub fn Circuit.move_bit(self, move: Size) -> Size {
  @state_bits + move * u64(@colors.size).bit_width()
}

// A mask has room for one more move than it holds.
pub fn Circuit.empty_mask(self, depth: Size) -> Mask {
  Mask.empty(@move_bit(depth + 1).round_up(band_width))
}

pub fn Circuit.start(self) -> Mask {
  var mask = @empty_mask(0)
  mask.add(0)
  for token in @dip_count()..@state_bits { mask.add(token) }
  mask
}

pub fn Circuit.moves_in(self, mask: Mask, depth: Size) -> List<Dye> {
  List.filled_by(depth, move => {
    var color = 0
    for bit in reverse @move_bit(move)..@move_bit(move + 1) {
      color = 2 * color + Int(mask.has(bit))
    }

    @colors[color].dye
  })
}

// Adds the neighbor mask of each dip. The dips have to be in order.
pub inline fn Circuit.add_neighbors(self, dips: [u16], edit reach: Mask) {
  for number, band in @bands {
    var found = Bits.empty<8>()
    for dip in dips[dips.partition_point(each => each < band.first_dip)..] {
      found = found.union(band.masks.get(dip - band.first_dip) else break)
    }

    edit words = reach.words[8 * number..][..8]
    for k in 0..8 { words[k] |= found.words[k] }
  }
}

// Returns the lanes where the dip has been opened, whether or not it's been made. `columns` has
// one for each bit of the states.
pub inline fn Circuit.open_lanes(self, columns: [Lanes], dip: Size) -> Lanes {
  gate = @gates[dip]
  var open = columns[gate.openers[0]]
  for k in 1..gate_width { open = open.union(columns[gate.openers[k]]) }
  if gate.has_more {
    for opener in @openers[dip][gate_width..] { open = open.union(columns[opener]) }
  }

  open
}

// Returns the lanes that can play the color at least this many more times.
pub inline fn Color.lanes_with_uses(self, columns: [Lanes], uses: Size) -> Lanes {
  require uses > 0

  tokens = @tokens else return all_lanes
  if uses <= tokens.high - tokens.low { columns[tokens.high - uses] } else { no_lanes }
}
