// Why a position can't be finished in some number of moves, in a form that holds for many others.
//
// This is about the game where no dye runs out, so what can't be done there can't be done at all.
part proofs/cut

import ./bits { Bits }
import ./circuit { Circuit, group_of }
import ./mask { Mask }
import ./standing {
  Standing, covering_wins, forced_move_wins, own_moves_are_needed, wins_when_done,
}

// A set of colors has a bit for the number of each.
pub type Colors = u32

pub inline fn only(color: Size) -> Colors {
  claim every each: Int { has_bit32(result, each) == (each == color) }

  u32(1) << color
}

// `reach` is every dip that has been opened, whether or not it's been made.
pub data Position<n> { made: Bits<n>, reach: Bits<n>, unfinished: Colors }

// A cut holds back each position that has opened none of its dips and finished none of its colors.
// It's a cut for m moves if none of those can be finished in m. `openers` are those of its dips.
pub data Cut<n> { dips: Bits<n>, openers: Bits<n>, colors: Colors }

pub spec fn Cut.bars<n>(self, circuit: Circuit, standing: Standing) -> Bool {
  (every dip in 0..circuit.gates.size {
    if @dips.contains(dip) { not standing.reaches(dip) }
  })
    and every color in 0..circuit.colors.size {
      if has_bit32(@colors, color) { standing.lacks(color) }
    }
}

// It's a cut for this many moves.
pub spec fn Cut.is_true<n>(self, circuit: Circuit, moves: Int) -> Bool {
  opaque

  every standing: Standing {
    if @bars(circuit, standing) { not standing.wins_in(circuit, moves) }
  }
}

// Nothing behind it can be finished by playing this color, and then this many more moves.
pub spec fn Cut.blocks<n>(self, circuit: Circuit, color: Int, moves: Int) -> Bool {
  opaque

  every standing: Standing {
    if @bars(circuit, standing) { not standing.after(circuit, color).wins_in(circuit, moves) }
  }
}

pub spec fn Cut.has_openers<n>(self, circuit: Circuit) -> Bool {
  every opener: Int {
    @openers.contains(opener)
      == any dip in 0..circuit.gates.size { @dips.contains(dip) and circuit.opens_dip(opener, dip) }
  }
}

pub spec fn Cut.is_sound<n>(self, circuit: Circuit, moves: Int) -> Bool {
  @has_openers(circuit) and @is_true(circuit, moves)
}

pub spec fn Cut.is_ahead_of<n>(self, position: Position<n>) -> Bool {
  (every dip: Int {
    if @dips.contains(dip) { not position.reach.contains(dip) }
  })
    and every color in 0..32 {
      if has_bit32(@colors, color) { has_bit32(position.unfinished, color) }
    }
}

pub spec fn Cut.includes<n>(self, other: Cut<n>) -> Bool {
  (every dip: Int {
    if other.dips.contains(dip) { @dips.contains(dip) }
  })
    and every color in 0..32 {
      if has_bit32(other.colors, color) { has_bit32(@colors, color) }
    }
}

// Its reach has all that its dips have opened, and only a color that's all made is finished.
pub spec fn Position.is_sound<n>(self, circuit: Circuit) -> Bool {
  @made.contains(0)
    and (every dip: Int {
      if @made.contains(dip) { @reach.contains(dip) }
    })
    and (every opener in 0..circuit.gates.size {
      every dip in 0..circuit.gates.size {
        if @made.contains(opener) and circuit.opens_dip(opener, dip) { @reach.contains(dip) }
      }
    })
    and (every color in 0..32 {
      if has_bit32(@unfinished, color) { color < circuit.colors.size }
    })
    and every dip in 1..circuit.gates.size {
      @made.contains(dip) or has_bit32(@unfinished, circuit.gates[dip].color)
    }
}

pub spec fn Position.forces<n>(self, circuit: Circuit, color: Int) -> Bool {
  has_bit32(@unfinished, color) and every dip in 0..circuit.gates.size {
    if circuit.has_color(dip, color) and not circuit.is_topcoat(dip) { @reach.contains(dip) }
  }
}

// The other position has all that this one has, and all that the move would open.
pub spec fn Position.leads_to<n>(self, circuit: Circuit, move: Move, other: Position<n>) -> Bool {
  (every dip: Int {
    if @reach.contains(dip) { other.reach.contains(dip) }
  })
    and (every color in 0..32 {
      if has_bit32(other.unfinished, color) { has_bit32(@unfinished, color) }
    })
    and every opener in 0..circuit.gates.size {
      every dip in 0..circuit.gates.size {
        if @reach.contains(opener)
            and move.makes(circuit, opener)
            and circuit.opens_dip(opener, dip) {
          other.reach.contains(dip)
        }
      }
    }
}

pub inline fn Cut.empty<n>() -> Cut<n> {
  claim every dip: Int {
    not result.dips.contains(dip) and not result.openers.contains(dip)
  },
    result.colors == 0

  Cut { dips: Bits.empty<n>(), openers: Bits.empty<n>(), colors: 0 }
}

pub inline fn Cut.holds_back<n>(self, position: Position<n>) -> Bool {
  claim result == @is_ahead_of(position)

  @dips.intersection(position.reach).is_empty() and (@colors & ~position.unfinished) == 0
}

pub inline fn Cut.add_all<n>(edit self, other: Cut<n>) {
  claim every dip: Int {
    @dips.contains(dip) == ((old @dips).contains(dip) or other.dips.contains(dip))
  }

  claim every dip: Int {
    @openers.contains(dip) == ((old @openers).contains(dip) or other.openers.contains(dip))
  }

  claim every color in 0..32 {
    has_bit32(@colors, color) == (has_bit32(old @colors, color) or has_bit32(other.colors, color))
  }

  @dips = @dips.union(other.dips)
  @openers = @openers.union(other.openers)
  @colors |= other.colors
}

type Color<n> { dips: Bits<n>, first_dips: Bits<n>, topcoats: Bits<n> }

// The map in masks of n words, for playing one position at a time.
pub type Board<n> {
  pub readonly circuit: ProofOnly<Circuit>,
  opens: List<Bits<n>>,
  openers: List<Bits<n>>,
  colors: List<Color<n>>,
  pub readonly all_dips: Bits<n>,
}
  claim are_masks_of(@circuit, @opens, @openers, @circuit.gates.size)
  claim are_colors_of(@circuit, @colors, @circuit.gates.size)
  claim every dip: Int { @all_dips.contains(dip) == (0 <= dip < @circuit.gates.size) }

// The masks say what the first `count` dips open.
spec fn are_masks_of<n>(
  circuit: Circuit,
  opens: [Bits<n>],
  openers: [Bits<n>],
  count: Int,
) -> Bool {
  opens.size == circuit.gates.size
    and openers.size == circuit.gates.size
    and (every opener, mask in opens {
      every dip: Int {
        mask.contains(dip) == (opener < count and circuit.opens_dip(opener, dip))
      }
    })
    and every dip, mask in openers {
      every opener: Int {
        mask.contains(opener) == (opener < count and circuit.opens_dip(opener, dip))
      }
    }
}

// The masks have the first `count` dips.
spec fn are_colors_of<n>(circuit: Circuit, colors: [Color<n>], count: Int) -> Bool {
  colors.size == circuit.colors.size and every number, color in colors {
    every dip: Int {
      is_own = dip < count and circuit.has_color(dip, number)
      color.dips.contains(dip) == is_own
        and color.topcoats.contains(dip) == (is_own and circuit.is_topcoat(dip))
        and color.first_dips.contains(dip) == (is_own and not circuit.is_topcoat(dip))
    }
  }
}

pub fn Board.new<n>(circuit: Circuit) -> Board<n> {
  claim result.circuit == circuit

  var all_dips = Bits.empty<n>()
  var opens = List.filled(circuit.dip_count(), all_dips), openers = copy opens
  for dip in 0..circuit.dip_count() {
    invariant every each: Int { all_dips.contains(each) == (0 <= each < dip) }

    all_dips.add(dip)
    spec (opens_before, openers_before) = (opens, openers)
    for at, opened in circuit.opens[dip] {
      invariant every opener, mask in opens {
        every each: Int {
          mask.contains(each)
            == (opens_before[opener].contains(each)
              or (opener == dip and any done in circuit.opens[dip][..at] { done == each }))
        }
      }

      invariant every each, mask in openers {
        every opener: Int {
          mask.contains(opener)
            == (openers_before[each].contains(opener)
              or (opener == dip and any done in circuit.opens[dip][..at] { done == each }))
        }
      }

      opens[dip].add(opened)
      openers[opened].add(dip)
    }
  }

  Board { circuit: proof_only(circuit), opens, openers, colors: colors_of<n>(circuit), all_dips }
}

fn colors_of<n>(circuit: Circuit) -> List<Color<n>> {
  claim are_colors_of(circuit, result, circuit.gates.size)

  empty = Bits.empty<n>()
  var colors =
    List.filled(circuit.colors.size, Color { dips: empty, first_dips: empty, topcoats: empty })

  // The start has no color.
  for dip in 1..circuit.dip_count() {
    gate = circuit.gates[dip]
    edit color = colors[gate.color]
    color.dips.add(dip)
    if gate.group == group_of(gate.color, :topcoat) {
      color.topcoats.add(dip)
    } else {
      color.first_dips.add(dip)
    }
  }

  colors
}

pub inline fn Board.color_count<n>(self) -> Size { @colors.size }

pub simd fn Board.position<n>(self, state: Mask) -> Position<n> {
  claim result.is_sound(@circuit)

  var made = @all_dips, unfinished: Colors = 0
  for k, word in state.words.first_items(n) { made.words[k] &= word }
  made.add(0)
  for number, color in @colors {
    invariant every each in 0..32 {
      has_bit32(unfinished, each) == (each < number and not made.covers(@colors[each].dips))
    }

    if not made.covers(color.dips) { unfinished |= only(number) }
  }

  Position { made, reach: with_masks(made, @opens, made), unfinished }
}

inline fn with_masks<n>(start: Bits<n>, masks: [Bits<n>], dips: Bits<n>) -> Bits<n> {
  claim every bit: Int {
    result.contains(bit)
      == (start.contains(bit)
        or any dip, mask in masks { dips.contains(dip) and mask.contains(bit) })
  }

  var found = start
  for dip in dips.walk() {
    invariant every each: Int {
      if _rest.has_left(each) { dips.contains(each) }
    }

    invariant every bit: Int {
      found.contains(bit)
        == (start.contains(bit) or any each, mask in masks {
          dips.contains(each) and not _rest.has_left(each) and mask.contains(bit)
        })
    }

    found.add_all(masks[dip])
  }

  found
}

// A move plays one color, or is wild and plays them all.
pub type Move = color(Size) | wild

pub spec fn Move.plays(self, color: Int) -> Bool {
  if self is :color(number) { number == color }
}

pub spec fn Move.makes(self, circuit: Circuit, dip: Int) -> Bool {
  if self is :color(number) { circuit.has_color(dip, number) }
}

// Returns the next move of the easier game that flood.stet describes.
pub inline fn Board.easy_move<n>(self, position: Position<n>) -> Move {
  claim if result is :color(forced) { position.forces(@circuit, forced) }

  var within_reach: Colors = 0
  for number, color in @colors {
    invariant every each in 0..32 {
      if has_bit32(within_reach, each) {
        each < number and position.reach.covers(@colors[each].first_dips)
      }
    }

    within_reach |= u32(Int(position.reach.covers(color.first_dips))) << number
  }

  forced = within_reach & position.unfinished
  if forced == 0 { :wild } else { :color(forced.trailing_zeros()) }
}

// A wild move is only made when no color is forced, so it can't finish one.
pub inline fn Board.play<n>(self, position: Position<n>, move: Move) -> Position<n> {
  proved require position.is_sound(@circuit)
  claim result.is_sound(@circuit), position.leads_to(@circuit, move, result)

  var dips = position.reach.without(position.made), unfinished = position.unfinished
  if move is :color(number) {
    dips = dips.intersection(@colors[number].dips)
    unfinished &= ~(u32(Int(position.reach.covers(@colors[number].dips))) << number)
  }

  Position {
    made: position.made.union(dips),
    reach: with_masks(position.reach, @opens, dips),
    unfinished,
  }
}

pub spec fn Position.own_moves_of<n>(self, circuit: Circuit, color: Int) -> Int {
  Int(has_bit32(@unfinished, color)) + Int(any dip in 0..circuit.gates.size {
    circuit.has_color(dip, color) and circuit.is_topcoat(dip) and not @reach.contains(dip)
  })
}

pub spec fn Position.own_moves<n>(self, circuit: Circuit) -> Int {
  range_list(0, circuit.colors.size).sum(color => @own_moves_of(circuit, color))
}

// Each unfinished color needs a move of its own, and another if a topcoat isn't open yet.
pub inline fn Board.own_moves<n>(self, position: Position<n>) -> Int {
  proved require position.is_sound(@circuit)
  claim result == position.own_moves(@circuit), if position.unfinished != 0 { result > 0 }

  proof unfinished_are_counted(position.unfinished, @colors.size)
  prove every count in 0..@colors.size + 1 {
    ones_below(position.unfinished, count)
        + @colors[..count].sum(color => Int(not position.reach.covers(color.topcoats)))
      == range_list(0, count).sum(color => position.own_moves_of(@circuit, color))
  }

  position.unfinished.count_ones()
    + @colors.sum(color => Int(not position.reach.covers(color.topcoats)))
}

// Returns a cut for any number of moves below `own_moves`.
pub inline fn Board.own_moves_cut<n>(self, position: Position<n>) -> Cut<n> {
  claim result.is_ahead_of(position), result.has_openers(@circuit)
  claim every moves: Int {
    if moves < position.own_moves(@circuit) { result.is_true(@circuit, moves) }
  }

  var cut = Cut { ..Cut.empty<n>(), colors: position.unfinished }
  for number, color in @colors {
    invariant cut.colors == position.unfinished,
      cut.is_ahead_of(position),
      cut.has_openers(@circuit)
    invariant every done in 0..number { keeps_primer(@circuit, cut, position, done) }

    if color.topcoats.without(position.reach).highest() is some(dip) { @add_dip(edit cut, dip) }
  }

  prove every moves: Int {
    if moves < position.own_moves(@circuit) { cut.is_true(@circuit, moves) }
  } by {
    own_moves_cut_is_true(@circuit, cut, position, moves)
  }

  cut
}

// The move opens none of the cut's dips.
pub spec fn Cut.survives<n>(self, circuit: Circuit, position: Position<n>, move: Move) -> Bool {
  @is_ahead_of(position) and every opener in 0..circuit.gates.size {
    if @openers.contains(opener) and move.makes(circuit, opener) {
      not position.reach.contains(opener)
    }
  }
}

// Takes a cut that holds the position back after the move. Widens it until each position that it
// holds back, which this one is among, would be behind the old cut after that move.
pub inline fn Board.step_back<n>(self, edit cut: Cut<n>, position: Position<n>, move: Move) {
  proved require cut.has_openers(@circuit), cut.survives(@circuit, position, move)
  claim cut.has_openers(@circuit), cut.is_ahead_of(position)
  claim every moves: Int {
    every color in 0..@circuit.colors.size {
      if move.plays(color) and (old cut).is_true(@circuit, moves) {
        cut.blocks(@circuit, color, moves)
      }
    }
  }

  var added = cut.openers.without(cut.dips), colors = cut.colors
  if move is :color(number) {
    added = added.intersection(@colors[number].dips)
    colors &= only(number)
  }

  cut.dips = cut.dips.union(added)
  cut.openers = with_masks(cut.openers, @openers, added)

  // The move can't finish a color while one of its dips isn't open.
  spec widened = cut
  while colors != 0 {
    invariant cut.has_openers(@circuit),
      cut.is_ahead_of(position),
      cut.includes(widened),
      cut.colors == widened.colors
    invariant every color in 0..@circuit.colors.size {
      if has_bit32(cut.colors, color) and move.plays(color) and not has_bit32(colors, color) {
        has_dip_of(@circuit, cut, color)
      }
    }

    dips = @colors[colors.trailing_zeros()].dips
    colors &= colors - 1
    if not cut.dips.intersection(dips).is_empty() { continue }
    @add_dip(
      edit cut,
      dips.without(position.reach).highest() else panic("the color stays unfinished"),
    )
  }

  prove every moves: Int {
    every color in 0..@circuit.colors.size {
      if move.plays(color) and (old cut).is_true(@circuit, moves) {
        cut.blocks(@circuit, color, moves)
      }
    }
  } by {
    step_blocks(@circuit, cut, old cut, color, moves)
  }
}

inline fn Board.add_dip<n>(self, edit cut: Cut<n>, dip: Size) {
  claim cut.colors == old cut.colors,
    if (old cut).has_openers(@circuit) { cut.has_openers(@circuit) }
  claim every each: Int {
    cut.dips.contains(each) == (each == dip or (old cut).dips.contains(each))
  }

  cut.dips.add(dip)
  cut.openers = cut.openers.union(@openers[dip])
}

// Returns the dips of a cut that can be opened from outside it. A patch that has opened any of the
// cut's dips has opened one of these.
pub simd fn Board.entrances<n>(self, cut: Cut<n>) -> List<u16> {
  claim every dip in 0..@circuit.gates.size {
    every opener in 0..@circuit.gates.size {
      if cut.dips.contains(dip)
          and @circuit.opens_dip(opener, dip)
          and not cut.dips.contains(opener) {
        any each in result { each == dip }
      }
    }
  }

  var dips = List<u16>()
  for dip in cut.dips.walk() {
    invariant every done in 0..@openers.size {
      if cut.dips.contains(done)
          and not _rest.has_left(done)
          and not cut.dips.covers(@openers[done]) {
        any each in dips { each == done }
      }
    }

    if not cut.dips.covers(@openers[dip]) { dips.push(u16(dip)) }
  }

  dips
}
