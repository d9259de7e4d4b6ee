// Why a position can't be finished in some number of moves, in a form that holds for many others.
//
// This is about the game where no dye runs out, so what can't be done there can't be done at all.
import ./bits { Bits }
import ./circuit { Circuit, group_of }
import ./mask { Mask }

// A set of colors has a bit for the number of each.
pub type Colors = u32
pub inline fn only(color: Size) -> Colors { u32(1) << color }

// `reach` is every dip that has been opened, whether or not it's been made.
pub data Position<n> { made: Bits<n>, reach: Bits<n>, unfinished: Colors }

// A cut holds back each position that has opened none of its dips and finished none of its colors.
// It's a cut for m moves if none of those can be finished in m. `openers` are those of its dips.
pub data Cut<n> { dips: Bits<n>, openers: Bits<n>, colors: Colors }

pub inline fn Cut.empty<n>() -> Cut<n> {
  Cut { dips: Bits.empty<n>(), openers: Bits.empty<n>(), colors: 0 }
}

pub inline fn Cut.holds_back<n>(self, position: Position<n>) -> Bool {
  @dips.intersection(position.reach).is_empty() and (@colors & ~position.unfinished) == 0
}

pub inline fn Cut.add_all<n>(edit self, other: Cut<n>) {
  @dips = @dips.union(other.dips)
  @openers = @openers.union(other.openers)
  @colors |= other.colors
}

type Color<n> { dips: Bits<n>, first_dips: Bits<n>, topcoats: Bits<n> }

// The map in masks of n words, for playing one position at a time.
pub type Board<n> {
  opens: List<Bits<n>>,
  openers: List<Bits<n>>,
  colors: List<Color<n>>,
  pub readonly all_dips: Bits<n>,
}

pub fn Board.new<n>(circuit: Circuit) -> Board<n> {
  empty = Bits.empty<n>()
  var board = Board {
    opens: List.filled(circuit.dip_count(), empty),
    openers: List.filled(circuit.dip_count(), empty),
    colors: List.filled(circuit.colors.size, Color {
      dips: empty,
      first_dips: empty,
      topcoats: empty,
    }),
    all_dips: empty,
  }

  for dip, gate in circuit.gates {
    board.all_dips.add(dip)
    for opened in circuit.opens[dip] {
      board.opens[dip].add(opened)
      board.openers[opened].add(dip)
    }

    // The start has no color.
    if dip == 0 { continue }
    edit color = board.colors[gate.color]
    color.dips.add(dip)
    if gate.group == group_of(gate.color, :topcoat) {
      color.topcoats.add(dip)
    } else {
      color.first_dips.add(dip)
    }
  }

  board
}

pub inline fn Board.color_count<n>(self) -> Size { @colors.size }

pub simd fn Board.position<n>(self, state: Mask) -> Position<n> {
  var made = @all_dips, unfinished: Colors = 0
  for k, word in state.words.first_items(n) { made.words[k] &= word }
  for number, color in @colors {
    if not made.covers(color.dips) { unfinished |= only(number) }
  }

  Position { made, reach: with_masks(made, @opens, made), unfinished }
}

inline fn with_masks<n>(start: Bits<n>, masks: [Bits<n>], dips: Bits<n>) -> Bits<n> {
  var found = start
  dips.each(dip => { found = found.union(masks[dip]) })
  found
}

// A move plays one color, or is wild and plays them all.
pub type Move = color(Size) | wild

// Returns the next move of the easier game that flood.stet describes.
pub inline fn Board.easy_move<n>(self, position: Position<n>) -> Move {
  var within_reach: Colors = 0
  for number, color in @colors {
    within_reach |= u32(Int(position.reach.covers(color.first_dips))) << number
  }

  forced = within_reach & position.unfinished
  if forced == 0 { :wild } else { :color(forced.trailing_zeros()) }
}

// A wild move is only made when no color is forced, so it can't finish one.
pub inline fn Board.play<n>(self, position: Position<n>, move: Move) -> Position<n> {
  var dips = position.reach.without(position.made), unfinished = position.unfinished
  if move is :color(number) {
    dips = dips.intersection(@colors[number].dips)
    unfinished &= ~(u32(Int(position.reach.covers(@colors[number].dips))) << number)
  }

  Position {
    made: position.made.union(dips),
    reach: with_masks(position.reach, @opens, dips),
    unfinished,
  }
}

// Each unfinished color needs a move of its own, and another if a topcoat isn't open yet.
pub inline fn Board.own_moves<n>(self, position: Position<n>) -> Int {
  position.unfinished.count_ones()
    + @colors.sum(color => Int(not position.reach.covers(color.topcoats)))
}

// Returns a cut for any number of moves below `own_moves`.
pub inline fn Board.own_moves_cut<n>(self, position: Position<n>) -> Cut<n> {
  var cut = Cut { ..Cut.empty<n>(), colors: position.unfinished }
  for color in @colors {
    if color.topcoats.without(position.reach).highest() is some(dip) { @add_dip(edit cut, dip) }
  }

  cut
}

// Takes a cut that holds the position back after the move. Widens it until each position that it
// holds back, which this one is among, would be behind the old cut after that move.
pub inline fn Board.step_back<n>(self, edit cut: Cut<n>, position: Position<n>, move: Move) {
  var added = cut.openers.without(cut.dips), colors = cut.colors
  if move is :color(number) {
    added = added.intersection(@colors[number].dips)
    colors &= only(number)
  }

  cut.dips = cut.dips.union(added)
  cut.openers = with_masks(cut.openers, @openers, added)

  // The move can't finish a color while one of its dips isn't open.
  while colors != 0 {
    dips = @colors[colors.trailing_zeros()].dips
    colors &= colors - 1
    if not cut.dips.intersection(dips).is_empty() { continue }
    @add_dip(
      edit cut,
      dips.without(position.reach).highest() else panic("the color stays unfinished"),
    )
  }
}

inline fn Board.add_dip<n>(self, edit cut: Cut<n>, dip: Size) {
  cut.dips.add(dip)
  cut.openers = cut.openers.union(@openers[dip])
}

// Returns the dips of a cut that can be opened from outside it. A patch that has opened any of the
// cut's dips has opened one of these.
pub simd fn Board.entrances<n>(self, cut: Cut<n>) -> List<u16> {
  var dips = List<u16>()
  cut.dips.each(dip => {
    if not cut.dips.covers(@openers[dip]) { dips.push(u16(dip)) }
  })

  dips
}
