// The game on bitmasks, a state at a time. This is the plain version of circuit.stet, which the
// tests compare with it. The bits are numbered in the same way.
import random
import ./bits { Bits }
import ./game { Game }
import ./helpers { puzzle_of }
import ./level { Dye, dye_count }
import ./model { Model, Recipe, random_model }
import ./puzzle { Puzzle }

// The bits that belong to one dye. A primer is the first dip of a region that needs two. `tokens`
// is none if the dye can't run out.
pub data Color<n> {
  dye: Dye,
  dips: Bits<n>,
  first_dips: Bits<n>,
  primers: Bits<n>,
  tokens: Bits<n>?,
}

// A state, with its reach, which is every dip that has been opened, whether or not it's been made.
pub data Position<n> { state: Bits<n>, reach: Bits<n> }

// Above this many words, it's quicker to skip the empty words of a neighbor mask.
const max_dense_words = 16

// opens[bit] is the neighbor mask of a dip. Regions are numbered outward, so its bits are close
// together, and open_words[bit] is the range of words that they're in.
pub type Board<n> {
  opens: List<Bits<n>>,
  open_words: List<(Size, Size)>,
  pub readonly colors: List<Color<n>>,
  pub readonly all_dips: Bits<n>,
  pub readonly start: Bits<n>,
}

// The start takes one bit, for a dip that's made before the game begins.
pub fn bits_needed(puzzle: Puzzle) -> Int {
  var bits = 1
  for dye in 0..dye_count {
    bits += dip_count(puzzle, dye) + (token_count(puzzle, dye) else 0)
  }

  bits
}

fn dip_count(puzzle: Puzzle, dye: Dye) -> Int {
  puzzle.regions[1..].sum(region => if region.paint.dye == dye { region.paint.dips } else { 0 })
}

// Every useful move makes a dip, so a supply that's enough for all of them can't run out.
fn token_count(puzzle: Puzzle, dye: Dye) -> Size? {
  supply = try puzzle.supplies[dye]
  if supply < dip_count(puzzle, dye) { supply } else { none }
}

pub fn Board.new<n>(puzzle: Puzzle) -> Board<n> {
  // Region r has the bits from first_bit[r] up to first_bit[r + 1].
  var first_bit: List<Size> = [0, 1]
  for number, region in puzzle.regions[1..] {
    first_bit.push(first_bit[number + 1] + region.paint.dips)
  }

  var next_bit = first_bit[puzzle.regions.size]
  var opens = List.filled(next_bit, Bits.empty<n>())
  for number, region in puzzle.regions {
    last_bit = first_bit[number + 1] - 1
    for bit in first_bit[number]..last_bit { opens[bit].add(bit + 1) }
    for neighbor in region.neighbors { opens[last_bit].add(first_bit[neighbor]) }
  }

  var colors = List<Color<n>>(), all_dips = span<n>(0, next_bit), start = span<n>(0, 1)
  for dye in 0..dye_count {
    empty = Bits.empty<n>()
    var color = Color { dye, dips: empty, first_dips: empty, primers: empty, tokens: none }
    for number, region in puzzle.regions {
      if number == 0 or region.paint.dye != dye { continue }
      color.first_dips.add(first_bit[number])
      if region.paint.dips == 2 { color.primers.add(first_bit[number]) }
      for bit in first_bit[number]..first_bit[number + 1] { color.dips.add(bit) }
    }

    if token_count(puzzle, dye) is some(count) {
      tokens = span<n>(next_bit, next_bit + count)
      color.tokens = tokens
      start = start.union(tokens)
      next_bit += count
    }

    if not color.dips.is_empty() { colors.push(color) }
  }

  open_words = opens.map(mask => used_words(mask))
  Board { opens, open_words, colors, all_dips, start }
}

fn used_words<n>(mask: Bits<n>) -> (Size, Size) {
  first = mask.words.find_where(word => word != 0) else return (0, 0)
  last = mask.words.find_last_where(word => word != 0) else panic("a word is in use")
  (first, last + 1)
}

fn span<n>(low: Size, high: Size) -> Bits<n> {
  var bits = Bits.empty<n>()
  for bit in low..high { bits.add(bit) }
  bits
}

// Works out a state's reach, which isn't stored, since it would double the size of a state.
pub inline fn Board.position<n>(self, state: Bits<n>) -> Position<n> {
  made = state.intersection(@all_dips)
  @with_dips(Position { state, reach: made }, made)
}

pub inline fn Board.is_finished<n>(self, position: Position<n>) -> Bool {
  position.state.covers(@all_dips)
}

// Returns the position after a move, or none if the dye has run out or would dip nothing.
pub inline fn Board.play<n>(self, position: Position<n>, color: Color<n>) -> Position<n>? {
  dips = position.open_dips().intersection(color.dips)
  if dips.is_empty() { return none }

  var next = position
  if color.tokens is some(tokens) {
    next.state.remove(try tokens.intersection(next.state).lowest())
  }

  @with_dips(next, dips)
}

// Makes the dips, whatever their colors, and spends nothing.
pub inline fn Board.with_dips<n>(self, position: Position<n>, dips: Bits<n>) -> Position<n> {
  var reach = position.reach
  dips.each(bit => {
    if n <= max_dense_words {
      reach = reach.union(@opens[bit])
    } else {
      (low, high) = @open_words[bit]
      for k in low..high { reach.words[k] |= @opens[bit].words[k] }
    }
  })

  Position { state: position.state.union(dips), reach }
}

pub inline fn Position.open_dips<n>(self) -> Bits<n> { @reach.without(@state) }

// A color is forced when all of its remaining regions touch the patch. Any solution has to play it
// once for each dip that the toughest of them needs. Playing it now, that many times, finishes the
// color for no more moves or dye, and only adds to what the other moves reach.
pub inline fn Position.forces<n>(self, color: Color<n>) -> Bool {
  @reach.covers(color.first_dips) and not @state.covers(color.dips)
}

// Returns the length of a shortest solution, by trying every move.
pub fn Board.shortest_from<n>(self, start: Position<n>) -> Size? {
  var positions: List<Position<n>> = [start], moves: Size = 0, seen = Set<List<u64>>()
  while not positions.is_empty() {
    if positions.any(position => @is_finished(position)) { return moves }
    children = positions.flat_map(position => @colors.filter_map(color => @play(position, color)))
    positions = children.filter(child => seen.add(child.state.words.list()))
    moves += 1
  }

  none
}

// Returns the position after the moves, or none if one of them can't be made.
fn position_after(board: Board<2>, moves: Str) -> Position<2>? {
  var position = board.position(board.start)
  for letter in moves.bytes {
    color = try board.colors.first_where(each => each.dye == Int(letter - 'a'))
    position = try board.play(position, color)
  }

  position
}

fn surpasses(text: Str, first: Str, second: Str) -> Bool {
  board = Board.new<2>(puzzle_of(text))
  a = position_after(board, first) else panic("the first moves can't be made")
  b = position_after(board, second) else panic("the second moves can't be made")
  a.state.covers(b.state)
}

fn forced_dyes(text: Str) -> List<Dye> {
  board = Board.new<2>(puzzle_of(text))
  board.colors.filter(color => board.position(board.start).forces(color)).map(color => color.dye)
}

test "a bit is needed for each dip, and for each use of a dye that can run out" {
  expect bits_needed(puzzle_of("AbCb")) == 5
  expect bits_needed(puzzle_of("AbCb\ndye b 1\ndye c 2\ndye z 9")) == 6
}

test "a dye that has run out, or would dip nothing, can't be played" {
  board = Board.new<2>(puzzle_of("abcb\ndye b 1"))
  expect position_after(board, "bc") is not none
  expect position_after(board, each("c", "bcb")) is none
}

test "a first dip counts as progress" {
  expect surpasses("Bac\nstart 1 2", "cb", "c") and not surpasses("Bac\nstart 1 2", "c", "b")
}

test "more territory doesn't make up for less dye" {
  expect surpasses("bacbcb\nstart 1 2", "bcb", "cb")
  expect not surpasses("bacbcb\nstart 1 2\ndye b 2", "bcb", "cb")
}

// Returns every sequence of up to `depth` moves that can be made.
fn openings(board: Board<2>, depth: Int) -> List<Text> {
  if depth == 0 { return [""] }
  shorter = openings(board, depth - 1)
  longer = shorter.flat_map(moves => ["a", "b", "c", "d"].map(letter => moves + letter))
  Set.of(shorter + longer).keys().filter(moves => position_after(board, moves) is not none)
}

test "a mask covers another exactly when it has as much progress and dye" (recipe: Recipe) {
  model = recipe.model()
  puzzle = puzzle_of(model.text())
  board = Board.new<2>(puzzle)
  scarce = "abcd".bytes.filter(letter => token_count(puzzle, Int(letter - 'a')) is not none)
  games = openings(board, 3).map(moves => {
    position = position_after(board, moves) else panic("an opening can be played")
    used = scarce.map(letter => Int(moves.bytes.count(move => move == letter)))
    (position.state, model.dips_after(moves) + used)
  })

  for (first, first_costs) in games {
    for (second, second_costs) in games {
      var is_no_worse = true
      for at, cost in first_costs { is_no_worse = is_no_worse and cost <= second_costs[at] }
      expect first.covers(second) == is_no_worse
    }
  }
}

test "a color is forced when all of its regions touch the patch" {
  expect forced_dyes("bacb\nstart 1 2") == [2]
  expect forced_dyes("BacB\nstart 1 2") == [2] and forced_dyes("Bacd\nstart 1 2") == [1, 2]
}

// Plays the chosen moves on the masks and on the referee's regions, side by side.
fn check_play<n>(model: Model, choices: [u8]) {
  puzzle = puzzle_of(model.text())
  board = Board.new<n>(puzzle)
  var position = board.position(board.start), game = Game.new(puzzle)
  var supplies = copy puzzle.supplies
  for choice in choices {
    expect board.is_finished(position) == (game.cells_left() == 0)
    expect board.position(position.state) == position
    playable = board.colors.filter(color => board.play(position, color) is not none)
    expect playable.map(color => color.dye)
      == [Dye(0), 1, 2, 3].filter(dye => game.gains()[dye].dipped > 0 and supplies[dye] != 0)
    if playable.is_empty() { return }

    color = playable[Int(choice) % playable.size]
    position = board.play(position, color) else panic("it was playable")
    game.play(color.dye)
    if supplies[color.dye] is some(supply) { supplies[color.dye] = supply - 1 }
  }
}

test "the masks agree with the referee" (recipe: Recipe, choices: List<u8>) {
  check_play<2>(recipe.model(), choices)
}

test "masks of many words agree with the referee, whether or not their empty words are skipped" {
  var rng = random.new(each(0..5))
  var model = random_model(edit rng, 30, 30, 4, true)
  model.supplies = Map.of_pairs([(u8('a'), 100), (u8('b'), 15), (u8('c'), 70)])
  choices = List.filled_by(300, _ => u8(rng.below(256)))
  check_play<16>(model, choices)
  check_play<32>(model, choices)
}
