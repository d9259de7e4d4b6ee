// A slow, obvious model of the game, which works on the cells of the map and calls none of the
// program's code. It also makes the levels for generated tests.
import random

// A level that's small enough for the model to solve.
pub data Recipe { seed: u32, has_two_dips: Bool, has_limits: Bool }

// A map, with a supply for each letter that has one. The start is a row and a column, from 0.
pub data Model { rows: List<Text>, start: (Int, Int), supplies: Map<u8, Int> }

pub fn Recipe.model(self) -> Model {
  var rng = random.new(@seed)
  height = 1 + rng.below(5)
  width = 2 + rng.below(4)
  var model = random_model(edit rng, height, width, 2 + rng.below(3), @has_two_dips)
  for letter in "abcd".bytes {
    if @has_limits and rng.below(2) == 0 { model.supplies[letter] = 1 + rng.below(4) }
  }

  model
}

pub fn random_model(
  edit rng: random.Rng,
  height: Int,
  width: Int,
  colors: Int,
  has_two_dips: Bool,
) -> Model {
  start = (rng.below(height), rng.below(width))
  var rows = List<Text>()
  for row in 0..height {
    var symbols = ""
    for column in 0..width {
      // Holes are only where the row and the column are both odd, so they can't cut a cell off.
      is_hole = row % 2 == 1 and column % 2 == 1 and (row, column) != start and rng.below(4) == 0
      first = if has_two_dips and rng.below(5) == 0 { u8('A') } else { u8('a') }
      symbols.push_char(if is_hole { '.' } else { Char(first + u8(rng.below(colors))) })
    }

    rows.push(symbols)
  }

  Model { rows, start, supplies: Map() }
}

// Writes the level as a designer would.
pub fn Model.text(self) -> Text {
  var text = "{@rows.join("\n")}\nstart {@start.0 + 1} {@start.1 + 1}\n"
  for letter, supply in @supplies { text.add("dye {Char(letter)} {supply}\n") }
  text
}

// Returns how many cells the moves leave undyed. It doesn't look at the supplies.
pub fn Model.cells_left(self, moves: [u8]) -> Int { @dips_after(moves).count(left => left > 0) }

// Returns how many dips each cell still needs after the moves.
pub fn Model.dips_after(self, moves: [u8]) -> List<Int> {
  var dips = @first_dips()
  for letter in moves { dips = @play(dips, letter) }
  dips
}

pub fn Model.can_afford(self, moves: [u8]) -> Bool {
  @supplies.all((letter, supply) => moves.count(move => move == letter) <= supply)
}

pub fn Model.is_solution(self, moves: [u8]) -> Bool {
  @can_afford(moves) and @cells_left(moves) == 0
}

// Returns whether the letter would dip any cell, if it were played after the moves.
pub fn Model.can_dip(self, moves: [u8], letter: u8) -> Bool {
  dips = @dips_after(moves)
  @play(dips, letter) != dips
}

// Returns moves that dye the whole map, and each dip something. It doesn't look at the supplies.
pub fn Model.random_play(self, edit rng: random.Rng) -> List<u8> {
  var moves = List<u8>()
  while @cells_left(moves) > 0 {
    letter = rng.choice(@symbols()) else panic("a map has cells")
    if @can_dip(moves, letter.lower_ascii()) { moves.push(letter.lower_ascii()) }
  }

  moves
}

// Returns the length of a shortest solution, by trying every move that changes anything.
pub fn Model.shortest(self) -> Int? {
  letters = Set.of(@symbols().map(symbol => symbol.lower_ascii()))
  var states = Set.of([(@first_dips(), List<u8>())]), moves = 0
  while states.size > 0 {
    var next = Set<(List<Int>, List<u8>)>()
    for (dips, spent) in states {
      if dips.all(left => left == 0) { return moves }
      for letter in letters {
        now_spent = if @supplies.has(letter) { (spent + [letter]).sorted() } else { spent }
        after = @play(dips, letter)
        if after != dips and @can_afford(now_spent) { next.add((after, now_spent)) }
      }
    }

    states = next
    moves += 1
  }

  none
}

// Returns the par at each supply of a dye, from 0 up to the first that's as good as having no
// limit.
pub fn Model.pars_by_supply(self, letter: u8) -> List<Int?> {
  var varied = copy self, pars = List<Int?>()
  _ = varied.supplies.swap_remove(letter)
  unlimited = varied.shortest()
  while not pars.has(unlimited) {
    varied.supplies[letter] = pars.size
    pars.push(varied.shortest())
  }

  pars
}

// Returns what --supplies should add to a report that has this solution.
pub fn Model.supply_table(self, moves: [u8]) -> Text {
  var needed = List<u8>(), text = ""
  for cell, dips in @first_dips() {
    if dips > 0 { needed.push_unique(@symbols()[cell].lower_ascii()) }
  }

  needed.sort()
  counts = needed.map(letter => "{Char(letter)} {moves.count(move => move == letter)}")
  if not moves.is_empty() { text += "uses:     {counts.join(", ")}\n" }
  for letter in needed { text += @supply_rows(letter) }
  text
}

fn Model.supply_rows(self, letter: u8) -> Text {
  pars = @pars_by_supply(letter)
  own = min(@supplies.get(letter) else pars.size, pars.size - 1)
  var rows = List<Text>(), low = 0
  for same in pars.chunks_by(par => par) {
    end = low + same.size
    range = if end == pars.size { " or more" } else if same.size > 1 { " to {end - 1}" } else { "" }
    words = same[0].map(par => "{par} (proved shortest)")
      else "none (there isn't enough dye for any solution)"
    rows.push("{low}{range}: {words}{if low <= own < end { " <- this level" } else { "" }}\n")
    low = end
  }

  "dye {Char(letter)}:    {rows.join(" ".repeat(10))}"
}

// Returns how many dips each cell needs as the game begins.
fn Model.first_dips(self) -> List<Int> {
  var dips = @symbols().map(symbol => if symbol == '.' { 0 } else if symbol < 'a' { 2 } else { 1 })
  for cell in @spread([@start.0 * @rows[0].size + @start.1]) { dips[cell] = 0 }
  dips
}

fn Model.play(self, dips: [Int], letter: u8) -> List<Int> {
  symbols = @symbols()
  var touching = List<Int>()
  for cell, symbol in symbols {
    if symbol.lower_ascii() != letter or dips[cell] == 0 { continue }
    if @beside(cell).any(other => symbols[other] != '.' and dips[other] == 0) {
      touching.push(cell)
    }
  }

  var after = copy dips
  for cell in @spread(touching) { after[cell] -= 1 }
  after
}

// Adds the cells that are joined to these by cells with the same symbol.
fn Model.spread(self, take cells: List<Int>) -> List<Int> {
  symbols = @symbols()
  var done = 0
  while done < cells.size {
    for other in @beside(cells[done]) {
      if symbols[other] == symbols[cells[done]] { cells.push_unique(other) }
    }

    done += 1
  }

  cells
}

fn Model.beside(self, cell: Int) -> List<Int> {
  width = @rows[0].size
  [cell - width, cell - 1, cell + 1, cell + width].filter(other => {
    0 <= other < width * @rows.size
      and (other / width == cell / width or other % width == cell % width)
  })
}

fn Model.symbols(self) -> List<u8> { @rows.join("").into_bytes() }
