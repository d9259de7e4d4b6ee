// How a puzzle's circuit is built.
part of circuit

// Region r has the dips from first_dip(r) up to first_dip(r + 1).
pub spec fn first_dip(puzzle: Puzzle, region: Int) -> Int {
  require 0 <= region <= puzzle.regions.size
  claim result >= region

  if region <= 1 {
    region
  } else {
    first_dip(puzzle, region - 1) + puzzle.regions[region - 1].paint.dips
  }
}

// A region's first dip opens its second, and its last opens the first dip of each neighbor.
spec fn lists_opened(puzzle: Puzzle, opens: [List<u16>], region: Int) -> Bool {
  require 0 <= region < puzzle.regions.size

  (first, last) = (first_dip(puzzle, region), first_dip(puzzle, region + 1) - 1)
  neighbors = puzzle.regions[region].neighbors
  last < opens.size
    and (first == last or (opens[first].size == 1 and opens[first][0] == last))
    and opens[last].size == neighbors.size
    and every at, neighbor in neighbors {
      neighbor <= puzzle.regions.size and opens[last][at] == first_dip(puzzle, neighbor)
    }
}

// A region's dips have its color, and are either plain or a primer and a topcoat.
spec fn lists_gates(puzzle: Puzzle, colors: [Color], gates: [Gate], region: Int) -> Bool {
  require 0 < region < puzzle.regions.size

  (first, last) = (first_dip(puzzle, region), first_dip(puzzle, region + 1) - 1)
  last < gates.size
    and gates[first].color < colors.size
    and colors[gates[first].color].dye == puzzle.regions[region].paint.dye
    and gates[last].color == gates[first].color
    and gates[first].group == 3 * gates[first].color + (last - first)
    and gates[last].group == 3 * gates[first].color + 2 * (last - first)
}

pub spec fn Circuit.is_wiring_of(self, puzzle: Puzzle) -> Bool {
  puzzle.regions.size > 0
    and @gates.size == first_dip(puzzle, puzzle.regions.size)
    and (every region in 0..puzzle.regions.size { lists_opened(puzzle, @opens, region) })
    and (every region in 1..puzzle.regions.size { lists_gates(puzzle, @colors, @gates, region) })
    and has_supplies(puzzle, @colors)
}

// A color that has tokens has one for each use that the level provides.
spec fn has_supplies(puzzle: Puzzle, colors: [Color]) -> Bool {
  every color in colors {
    if color.tokens is some(tokens) {
      is_scarce(puzzle, color.dye)
        and puzzle.supplies[color.dye] is some(supply)
        and supply == tokens.high - tokens.low
    }
  }
}

// The supply is less than the dips that its color needs.
pub spec fn is_scarce(puzzle: Puzzle, dye: Dye) -> Bool {
  opaque

  puzzle.regions.size > 0
    and puzzle.supplies[dye] is some(supply)
    and supply < puzzle.regions[1..].sum(region => if region.paint.dye == dye {
      region.paint.dips
    } else {
      0
    })
}

// The moves would be a solution if only the scarce dyes had limits, which is how the circuit plays.
pub spec fn solves_loosely(puzzle: Puzzle, moves: [Dye]) -> Bool {
  dyes_all(puzzle, moves) and every dye in 0..dye_count {
    if is_scarce(puzzle, dye) and puzzle.supplies[dye] is some(supply) {
      moves.count(move => move == dye) <= supply
    }
  }
}

// The start takes one bit, for a dip that's made before the game begins.
pub fn bits_needed(puzzle: Puzzle) -> Int {
  var bits = 1
  for dye in 0..dye_count {
    bits += dips_of(puzzle, dye) + (token_count(puzzle, dye) else 0)
  }

  bits
}

// The widest mask has this many bits.
pub const max_bits = 64 * 256

pub data TooLarge { bits: Int }

pub fn check_size(puzzle: Puzzle) {
  claim fails == (bits_needed(puzzle) > max_bits)

  bits = bits_needed(puzzle)
  if bits > max_bits { fail TooLarge { bits } }
}

pub fn dips_of(puzzle: Puzzle, dye: Dye) -> Int {
  puzzle.regions[1..].sum(region => if region.paint.dye == dye { region.paint.dips } else { 0 })
}

// Every useful move makes a dip, so a supply that's enough for all of them can't run out.
fn token_count(puzzle: Puzzle, dye: Dye) -> Size? {
  claim result == if is_scarce(puzzle, dye) { puzzle.supplies[dye] } else { none }

  supply = try puzzle.supplies[dye]
  if supply < dips_of(puzzle, dye) { supply } else { none }
}

// These are the supplies as the search has them, with no limit on a dye that can't run out.
pub fn scarce_supplies(puzzle: Puzzle) -> Supplies {
  claim every dye in 0..dye_count {
    result[dye] == if is_scarce(puzzle, dye) { puzzle.supplies[dye] } else { none }
  }

  var supplies = puzzle.supplies
  for dye in 0..dye_count { supplies[dye] = token_count(puzzle, dye) }
  supplies
}

pub fn Circuit.new(puzzle: Puzzle) -> Circuit {
  claim result.is_wiring_of(puzzle)

  opens = opened_dips(puzzle)
  openers = inverse_of(opens)
  (colors, state_bits) = colors_of(puzzle, opens.size)
  gates = gates_of(puzzle, colors, openers)
  prove every dip in 1..gates.size {
    gates[dip].color < colors.size and gates[dip].group / 3 == gates[dip].color
  } by {
    prove lists_gates(puzzle, colors, gates, region_of(puzzle, dip, puzzle.regions.size))
  }

  proof coats_are_paired(puzzle, colors, gates, opens)
  Circuit { colors, gates, bands: neighbor_masks(opens), opens, openers, state_bits }
}

// Lists the dips that each dip opens.
fn opened_dips(puzzle: Puzzle) -> List<List<u16>> {
  claim puzzle.regions.size > 0, result.size == first_dip(puzzle, puzzle.regions.size)
  claim every region in 0..puzzle.regions.size { lists_opened(puzzle, result, region) }

  var first_bit: List<u16> = [0, 1]
  for number, region in puzzle.regions[1..] {
    invariant first_bit.size == number + 2
    invariant every each, bit in first_bit { bit == first_dip(puzzle, each) }

    first_bit.push(first_bit[number + 1] + u16(region.paint.dips))
  }

  var opens = List<List<u16>>()
  for number, region in puzzle.regions {
    invariant opens.size == first_dip(puzzle, number)
    invariant every done in 0..number { lists_opened(puzzle, opens, done) }

    if number > 0 and region.paint.dips == 2 { opens.push([first_bit[number] + 1]) }
    opens.push(region.neighbors.map(neighbor => first_bit[neighbor]))
  }

  opens
}

// Lists the dips that open each dip. The start opens itself.
fn inverse_of(opens: [List<u16>]) -> List<List<u16>> {
  claim result.size == opens.size, inverts(result, opens)
  claim every opened in opens {
    every dip in opened { dip < opens.size }
  }

  var openers = List.filled(opens.size, List<u16>())
  openers[0].push(0)
  for dip, opened in opens {
    for at, other in opened {
      invariant openers.size == opens.size, every each in opened[..at] { each < opens.size }
      invariant every each in 1..opens.size {
        every opener: Int {
          is_edge(openers, each, opener)
            == ((opener < dip and is_edge(opens, opener, each))
              or (opener == dip and any done in opened[..at] { done == each }))
        }
      }

      openers[other].push(u16(dip))
    }
  }

  openers
}

// Also returns where the tokens end.
fn colors_of(puzzle: Puzzle, first_token: Size) -> (List<Color>, Size) {
  claim result.0.size <= dye_count,
    result.1 >= first_token,
    are_apart(result.0),
    has_supplies(puzzle, result.0)
  claim every color in result.0 {
    if color.tokens is some(tokens) { first_token <= tokens.low <= tokens.high <= result.1 }
  }

  var colors = List<Color>(), end = first_token
  for dye in 0..dye_count {
    if dips_of(puzzle, dye) == 0 { continue }
    count = token_count(puzzle, dye)
    colors.push(Color { dye, tokens: count.map(uses => Tokens { low: end, high: end + uses }) })
    end += count else 0
  }

  (colors, end)
}

fn gates_of(puzzle: Puzzle, colors: [Color], openers: [List<u16>]) -> List<Gate> {
  claim puzzle.regions.size > 0, result.size == first_dip(puzzle, puzzle.regions.size)
  claim result[0].group == 0, result[0].color == 0
  claim every region in 1..puzzle.regions.size { lists_gates(puzzle, colors, result, region) }
  claim every dip, gate in result { dip < openers.size and gate.lists(openers[dip]) }

  var gates: List<Gate> = [Gate.new(openers[0], 0, :plain)]
  for done, region in puzzle.regions[1..] {
    invariant gates.size == first_dip(puzzle, done + 1), gates[0].group == 0, gates[0].color == 0
    invariant every each in 1..done + 1 { lists_gates(puzzle, colors, gates, each) }

    color =
      u8(colors.find_where(each => each.dye == region.paint.dye) else panic("the dye has a dip"))
    if region.paint.dips == 1 {
      gates.push(Gate.new(openers[gates.size], color, :plain))
    } else {
      gates.push(Gate.new(openers[gates.size], color, :primer))
      gates.push(Gate.new(openers[gates.size], color, :topcoat))
    }
  }

  gates
}

fn Gate.new(all_openers: [u16], color: ColorNumber, kind: Kind) -> Gate {
  claim result.lists(all_openers), result.color == color, result.group == 3 * color + Int(kind)

  var openers = [all_openers[0]; gate_width]
  for at, dip in all_openers.first_items(gate_width) { openers[at] = dip }
  Gate { openers, has_more: all_openers.size > gate_width, color, group: group_of(color, kind) }
}

fn neighbor_masks(opens: [List<u16>]) -> List<Band> {
  proved require every opened in opens {
    every dip in opened { dip < opens.size }
  }

  claim are_below(result, opens.size)

  claim every opener, opened in opens {
    every dip in opened { is_in_band(result, opener, dip) }
  }

  var bands = List.filled(opens.size.ceil_div(band_width), Band { first_dip: 0, masks: [] })
  for dip, opened in opens {
    invariant every band in bands {
      band.masks.is_empty() or band.first_dip + band.masks.size <= dip
    }

    invariant every opener in 0..dip {
      every each in opens[opener] { is_in_band(bands, opener, each) }
    }

    for at, other in opened {
      invariant every band in bands {
        band.masks.is_empty() or band.first_dip + band.masks.size <= dip + 1
      }

      invariant every opener in 0..dip {
        every each in opens[opener] { is_in_band(bands, opener, each) }
      }

      invariant every each in opened[..at] { is_in_band(bands, dip, each) }

      edit band = bands[other / band_width]
      if band.masks.is_empty() { band.first_dip = dip }
      band.masks.grow_to(dip - band.first_dip + 1, Bits.empty<8>())
      band.masks[dip - band.first_dip].add(other % band_width)
    }
  }

  bands
}
