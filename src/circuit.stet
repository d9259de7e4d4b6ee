// The game on bitmasks, as a circuit that plays 512 states at once.
//
// Each dip that the map needs has a bit, so a plain region has one and a two-dip region has two.
// Making a dip opens others: the first of two opens the second, and a region's last opens the first
// dip of each neighbor. Above those bits, each use of a dye that can run out has a token, and
// tokens are spent from the lowest up.
//
// A state is the dips that have been made and the tokens that are left. So one state has at least
// another's progress and supplies exactly when it has all of the other's bits. The rest of its mask
// spells out the moves that led to it, so its ancestors needn't be kept.
part wiring, proofs/wiring, proofs/solutions

import ./bits { Bits }
import ./lanes { Lanes, all_lanes, lane_count, no_lanes }
import ./level { Dye, Supplies, dye_count }
import ./mask { Mask, is_rising }
import ./puzzle { Puzzle }
import ./rules { dips_needed, dyes_all, is_beside, touches_patch }
import ./standing { Standing, covering_wins, is_in, wins_by_move, wins_when_done }
import ./state { State, in_lane, is_opened, is_set, top_run }

// The bits from `low` up to `high`.
pub data Tokens { low: Size, high: Size }

// `tokens` is none if the dye can't run out.
pub data Color { dye: Dye, tokens: Tokens? }

// A plain region has only one dip. The others have a primer, and then a topcoat.
pub type Kind = plain | primer | topcoat

// The dips of one color and kind are a group.
pub const group_count = 3 * dye_count
pub type Group = u8 where it < group_count
pub inline fn group_of(color: Size, kind: Kind) -> Group { u8(3 * color + Int(kind)) }

// A dip is open once any of its openers has been made. A gate lists a fixed number of them, with
// repeats if it has fewer, so that nearly all gates are worked out without a loop.
const gate_width = 6
pub data Gate { openers: [u16; gate_width], has_more: Bool, color: ColorNumber, group: Group }
pub type ColorNumber = u8 where it < dye_count

// 512 bits of the neighbor masks. Regions are numbered outward, so only a short run of dips, from
// `first_dip` on, have neighbors there.
type Band { first_dip: Size, masks: List<Bits<8>> }
const band_width = 512

pub type Circuit {
  pub readonly colors: List<Color>,
  pub readonly gates: List<Gate>,
  pub readonly opens: List<List<u16>>,
  openers: List<List<u16>>,
  bands: List<Band>,
  pub readonly state_bits: Size,
}
  claim 0 < @gates.size <= @state_bits, @opens.size == @gates.size, @openers.size == @gates.size
  claim @colors.size <= dye_count, every gate in @gates[1..] { gate.color < @colors.size }
  claim every gate in @gates { gate.group / 3 == gate.color }
  claim not is_first_of_two(@gates, 0), not is_second_of_two(@gates, 0)
  claim pairs_coats(@gates, @opens)
  claim every opened in @opens {
    every dip in opened { dip < @gates.size }
  }
  claim inverts(@openers, @opens)
  claim every dip, gate in @gates { gate.lists(@openers[dip]) }
  claim every color in @colors {
    if color.tokens is some(tokens) { @gates.size <= tokens.low <= tokens.high <= @state_bits }
  }
  claim are_apart(@colors)
  claim are_below(@bands, @gates.size)
  claim every opener, opened in @opens {
    every dip in opened { is_in_band(@bands, opener, dip) }
  }

spec fn is_first_of_two(gates: [Gate], dip: Int) -> Bool {
  0 <= dip < gates.size and gates[dip].group % 3 == 1
}

spec fn is_second_of_two(gates: [Gate], dip: Int) -> Bool {
  0 <= dip < gates.size and gates[dip].group % 3 == 2
}

spec fn is_edge(opens: [List<u16>], opener: Int, dip: Int) -> Bool {
  0 <= opener < opens.size and any each in opens[opener] { each == dip }
}

// A topcoat comes just after its primer, which is all that opens it.
spec fn pairs_coats(gates: [Gate], opens: [List<u16>]) -> Bool {
  every dip in 0..gates.size {
    is_first_of_two(gates, dip) == is_second_of_two(gates, dip + 1)
      and if is_first_of_two(gates, dip) {
        gates[dip].color == gates[dip + 1].color
          and every opener in 0..gates.size { is_edge(opens, opener, dip + 1) == (opener == dip) }
      }
  }
}

spec fn inverts(openers: [List<u16>], opens: [List<u16>]) -> Bool {
  every dip in 1..openers.size {
    every opener: Int { is_edge(openers, dip, opener) == is_edge(opens, opener, dip) }
  }
}

spec fn Gate.lists(self, all_openers: [u16]) -> Bool {
  all_openers.size > 0
    and @has_more == (all_openers.size > gate_width)
    and every k in 0..gate_width {
      @openers[k] == all_openers[if k < all_openers.size { k } else { 0 }]
    }
}

spec fn is_in_band(bands: [Band], opener: Int, dip: Int) -> Bool {
  bands.get(dip / band_width) is some(band)
    and band.masks.get(opener - band.first_dip) is some(mask)
    and mask.contains(dip % band_width)
}

spec fn are_below(bands: [Band], limit: Int) -> Bool {
  every number, band in bands {
    every mask in band.masks {
      every bit: Int {
        if mask.contains(bit) { band_width * number + bit < limit }
      }
    }
  }
}

// No two colors share a dye or a token.
spec fn are_apart(colors: [Color]) -> Bool {
  every later in 0..colors.size {
    every at in 0..later {
      colors[at].dye < colors[later].dye
        and if colors[at].tokens is some(first) and colors[later].tokens is some(second) {
          first.high <= second.low
        }
    }
  }
}

pub spec fn Circuit.opens_dip(self, opener: Int, dip: Int) -> Bool {
  claim if result { 0 <= opener < @gates.size and 0 <= dip < @gates.size }

  is_edge(@opens, opener, dip)
}

// The start has no color.
pub spec fn Circuit.has_color(self, dip: Int, color: Int) -> Bool {
  0 < dip < @gates.size and @gates[dip].color == color
}

pub spec fn Circuit.is_primer(self, dip: Int) -> Bool { is_first_of_two(@gates, dip) }
pub spec fn Circuit.is_topcoat(self, dip: Int) -> Bool { is_second_of_two(@gates, dip) }

pub inline fn Circuit.dip_count(self) -> Size { @gates.size }

pub spec fn Circuit.move_width(self) -> Int {
  claim 0 <= result <= 5, @colors.size < 1 << result

  u64(@colors.size).bit_width()
}

pub spec fn Circuit.move_start(self, move: Int) -> Int {
  claim result >= @state_bits

  if move <= 0 { @state_bits } else { @move_start(move - 1) + @move_width() }
}

pub proof fn moves_rise(circuit: Circuit, move: Int, later: Int) {
  require 0 <= move < later

  about circuit.move_start(move), circuit.move_start(later)
  claim circuit.move_start(move) + circuit.move_width() <= circuit.move_start(later)
}

// Returns the first bit of a move, which holds the number of its color.
pub fn Circuit.move_bit(self, move: Size) -> Size {
  claim result == @move_start(move)

  @state_bits + move * u64(@colors.size).bit_width()
}

// A mask has room for one more move than it holds.
pub fn Circuit.empty_mask(self, depth: Size) -> Mask {
  claim every bit: Int { not result.contains(bit) }

  Mask.empty(@move_bit(depth + 1).round_up(band_width))
}

pub fn Circuit.start(self) -> Mask {
  claim every bit: Int {
    result.contains(bit) == (bit == 0 or @gates.size <= bit < @state_bits)
  }

  var mask = @empty_mask(0)
  mask.add(0)
  for token in @dip_count()..@state_bits { mask.add(token) }
  mask
}

pub fn Circuit.moves_in(self, mask: Mask, depth: Size) -> List<Dye> {
  claim result.size == depth

  List.filled_by(depth, move => {
    var color = 0
    for bit in reverse @move_bit(move)..@move_bit(move + 1) {
      color = 2 * color + Int(mask.has(bit))
    }

    @colors[color].dye
  })
}

// Adds the neighbor mask of each dip. The dips have to be in order.
pub inline fn Circuit.add_neighbors(self, dips: [u16], edit reach: Mask) {
  proved require is_rising(dips)
  claim reach.words.size == old reach.words.size
  claim every bit: Int {
    if reach.contains(bit) { bit < @gates.size or (old reach).contains(bit) }
  }

  claim every bit: Int {
    if (old reach).contains(bit) { reach.contains(bit) }
  }

  claim every opener in dips {
    every dip in 0..@gates.size {
      if @opens_dip(opener, dip) { reach.contains(dip) }
    }
  }

  for number, band in @bands {
    invariant every opener in dips {
      every dip in 0..band_width * number {
        if @opens_dip(opener, dip) { reach.contains(dip) }
      }
    }

    reach.add_band(number, band.neighbors_of(dips))
  }
}

inline fn Band.neighbors_of(self, dips: [u16]) -> Bits<8> {
  claim every bit: Int {
    if result.contains(bit) {
      any mask in @masks { mask.contains(bit) }
    }
  }

  proved require is_rising(dips)
  claim every opener in dips {
    if @masks.get(opener - @first_dip) is some(mask) {
      every bit: Int {
        if mask.contains(bit) { result.contains(bit) }
      }
    }
  }

  var found = Bits.empty<8>()
  first = dips.partition_point(each => each < @first_dip)
  for dip in dips[first..] { found = found.union(@masks.get(dip - @first_dip) else break) }

  found
}

// Returns the lanes where the dip has been opened, whether or not it's been made. `columns` has
// one for each bit of the states.
pub inline fn Circuit.open_lanes(self, columns: [Lanes], dip: Size) -> Lanes {
  claim if dip > 0 {
    every lane in 0..lane_count {
      result.contains(lane) == is_opened(self, in_lane(columns, lane), dip)
    }
  }

  gate = @gates[dip]
  var open = columns[gate.openers[0]]
  for k in 1..gate_width { open = open.union(columns[gate.openers[k]]) }
  if gate.has_more {
    for opener in @openers[dip][gate_width..] { open = open.union(columns[opener]) }
  }

  prove every lane in 0..lane_count {
    open.contains(lane) == any each in @openers[dip] { is_set(columns, each, lane) }
  }

  prove if dip > 0 {
    every opener: Int { is_edge(@openers, dip, opener) == @opens_dip(opener, dip) }
  }

  open
}

pub inline fn Color.has_token(self, bit: Size) -> Bool {
  @tokens is some(tokens) and tokens.low <= bit < tokens.high
}

// Returns the lanes that can play the color at least this many more times.
pub inline fn Color.lanes_with_uses(self, columns: [Lanes], uses: Size) -> Lanes {
  require uses > 0
  claim every lane in 0..lane_count {
    result.contains(lane)
      or (@tokens is some(tokens)
        and top_run(in_lane(columns, lane), tokens.low, tokens.high) < uses)
  }

  tokens = @tokens else return all_lanes
  if uses <= tokens.high - tokens.low { columns[tokens.high - uses] } else { no_lanes }
}
