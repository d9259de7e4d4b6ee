// The game on bitmasks.
//
// Each dip that the map needs has a bit, so a plain region has one and a two-dip region has two.
// Making a dip opens others: the first of two opens the second, and a region's last opens the first
// dip of each neighbor. Above those bits, each use of a dye that can run out has a token, and
// tokens are spent from the lowest up.
//
// A state is the dips that have been made and the tokens that are left. So one state has at least
// another's progress and supplies exactly when it has all of the other's bits.
import ./bits { Bits }
import ./level { Dye, dye_count }
import ./puzzle { Puzzle }

// The bits that belong to one dye. A primer is the first dip of a region that needs two. `tokens`
// is none if the dye can't run out.
pub data Color<n> {
  dye: Dye,
  dips: Bits<n>,
  first_dips: Bits<n>,
  primers: Bits<n>,
  tokens: Bits<n>?,
}

// A state, with its reach, which is every dip that has been opened, whether or not it's been made.
pub data Position<n> { state: Bits<n>, reach: Bits<n> }

// Above this many words, it's quicker to skip the empty words of a neighbor mask.
const max_dense_words = 16

// opens[bit] is the neighbor mask of a dip. Regions are numbered outward, so its bits are close
// together, and open_words[bit] is the range of words that they're in.
pub type Board<n> {
  opens: List<Bits<n>>,
  open_words: List<(Size, Size)>,
  pub readonly colors: List<Color<n>>,
  pub readonly all_dips: Bits<n>,
  pub readonly start: Bits<n>,
}

// The start takes one bit, for a dip that's made before the game begins.
pub fn bits_needed(puzzle: Puzzle) -> Int {
  var bits = 1
  for dye in 0..dye_count {
    bits += dip_count(puzzle, dye) + (token_count(puzzle, dye) else 0)
  }

  bits
}

fn dip_count(puzzle: Puzzle, dye: Dye) -> Int {
  puzzle.regions[1..].sum(region => if region.paint.dye == dye { region.paint.dips } else { 0 })
}

// Every useful move makes a dip, so a supply that's enough for all of them can't run out.
fn token_count(puzzle: Puzzle, dye: Dye) -> Size? {
  supply = try puzzle.supplies[dye]
  if supply < dip_count(puzzle, dye) { supply } else { none }
}

pub fn Board.new<n>(puzzle: Puzzle) -> Board<n> {
  // Region r has the bits from first_bit[r] up to first_bit[r + 1].
  var first_bit: List<Size> = [0, 1]
  for number, region in puzzle.regions[1..] {
    first_bit.push(first_bit[number + 1] + region.paint.dips)
  }

  var next_bit = first_bit[puzzle.regions.size]
  var opens = List.filled(next_bit, Bits.empty<n>())
  for number, region in puzzle.regions {
    last_bit = first_bit[number + 1] - 1
    for bit in first_bit[number]..last_bit { opens[bit].add(bit + 1) }
    for neighbor in region.neighbors { opens[last_bit].add(first_bit[neighbor]) }
  }

  var colors = List<Color<n>>(), all_dips = span<n>(0, next_bit), start = span<n>(0, 1)
  for dye in 0..dye_count {
    empty = Bits.empty<n>()
    var color = Color { dye, dips: empty, first_dips: empty, primers: empty, tokens: none }
    for number, region in puzzle.regions {
      if number == 0 or region.paint.dye != dye { continue }
      color.first_dips.add(first_bit[number])
      if region.paint.dips == 2 { color.primers.add(first_bit[number]) }
      for bit in first_bit[number]..first_bit[number + 1] { color.dips.add(bit) }
    }

    if token_count(puzzle, dye) is some(count) {
      tokens = span<n>(next_bit, next_bit + count)
      color.tokens = tokens
      start = start.union(tokens)
      next_bit += count
    }

    if not color.dips.is_empty() { colors.push(color) }
  }

  open_words = opens.map(mask => used_words(mask))
  Board { opens, open_words, colors, all_dips, start }
}

fn used_words<n>(mask: Bits<n>) -> (Size, Size) {
  first = mask.words.find_where(word => word != 0) else return (0, 0)
  last = mask.words.find_last_where(word => word != 0) else panic("a word is in use")
  (first, last + 1)
}

fn span<n>(low: Size, high: Size) -> Bits<n> {
  var bits = Bits.empty<n>()
  for bit in low..high { bits.add(bit) }
  bits
}

// Works out a state's reach, which isn't stored, since it would double the size of a state.
pub inline fn Board.position<n>(self, state: Bits<n>) -> Position<n> {
  made = state.intersection(@all_dips)
  @with_dips(Position { state, reach: made }, made)
}

pub inline fn Board.is_finished<n>(self, position: Position<n>) -> Bool {
  position.state.covers(@all_dips)
}

// Returns the position after a move, or none if the dye has run out or would dip nothing.
pub inline fn Board.play<n>(self, position: Position<n>, color: Color<n>) -> Position<n>? {
  dips = position.open_dips().intersection(color.dips)
  if dips.is_empty() { return none }

  var next = position
  if color.tokens is some(tokens) {
    next.state.remove(try tokens.intersection(next.state).lowest())
  }

  @with_dips(next, dips)
}

// Makes the dips, whatever their colors, and spends nothing.
pub inline fn Board.with_dips<n>(self, position: Position<n>, dips: Bits<n>) -> Position<n> {
  var reach = position.reach
  dips.each(bit => {
    if n <= max_dense_words {
      reach = reach.union(@opens[bit])
    } else {
      (low, high) = @open_words[bit]
      for k in low..high { reach.words[k] |= @opens[bit].words[k] }
    }
  })

  Position { state: position.state.union(dips), reach }
}

pub inline fn Position.open_dips<n>(self) -> Bits<n> { @reach.without(@state) }

// A color is forced when all of its remaining regions touch the patch. Any solution has to play it
// once for each dip that the toughest of them needs. Playing it now, that many times, finishes the
// color for no more moves or dye, and only adds to what the other moves reach.
pub inline fn Position.forces<n>(self, color: Color<n>) -> Bool {
  @reach.covers(color.first_dips) and not @state.covers(color.dips)
}
