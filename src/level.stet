// A level as its designer writes it: a map of letters, with a start and a supply of each dye.

pub const dye_count = 26

// A dye is known by its letter, and numbered from a.
pub type Dye = Int where 0 <= it < dye_count

pub fn letter(dye: Dye) -> Char { Char(u8('a' + dye)) }

// A cell's color, and how many dips of that dye it takes to absorb it.
pub data Paint { dye: Dye, dips: Dips }
pub type Dips = Int where 1 <= it <= 2

// How many times each dye may be played, or none if it never runs out.
pub type Supplies = [Size?; dye_count]

// The cells are listed row by row, with none for a hole. `start` is the index of a painted one.
pub data Level { width: Size, cells: List<Paint?>, start: Size, supplies: Supplies }

pub table Problem | message: Str {
  unknown_line    | "expected \"start ROW COLUMN\", \"dye LETTER COUNT\" or a row with no spaces"
  unknown_symbol  | "a row may only have the letters a to z and A to Z, and . for a hole"
  stray_hash      | "a comment's # has to stand alone, and a hole is a period"
  uneven_row      | "this row isn't as long as the first"
  second_map      | "a level has one map, with its rows together"
  bad_start       | "expected \"start ROW COLUMN\", both counted from 1"
  second_start    | "the start was already given"
  start_off_map   | "the start isn't on a colored cell"
  bad_supply      | "expected \"dye LETTER COUNT\", with a small letter and a count of 0 or more"
  second_supply   | "this dye's supply was already given"
  no_cells        | "the map has no colored cells"
}

// A problem with the level as a whole has no line.
pub data ParseError { line: Int?, problem: Problem }

// The row and the column are counted from 1.
type StartLine { line: Int, row: Int, column: Int }

// What has been read so far.
type Draft {
  width: Size = 0,
  cells: List<Paint?> = [],
  last_row_line: Int? = none,
  start: StartLine? = none,
  supplies: Supplies = [none; dye_count],
}

// One of a line's words has a # in it, though no comment has begun.
spec fn has_stray_hash(words: [Str]) -> Bool {
  any at, word in words {
    word.has('#') and every earlier in 0..at + 1 { words[earlier] != "#" }
  }
}

// A row is a line with one word before any comment.
spec fn is_row(words: [Str]) -> Bool {
  words.size > 0 and words[0] != "#" and (words.size == 1 or words[1] == "#")
}

// Each row but the first is on the line after another.
spec fn has_rows_together(lines: [Str]) -> Bool {
  every later, line in lines {
    every earlier in 0..later {
      if is_row(lines[earlier].words().list()) and is_row(line.words().list()) {
        is_row(lines[later - 1].words().list())
      }
    }
  }
}

// A line ends at a line feed, a carriage return, or the two together. This makes each a line feed.
fn with_line_feeds(text: Str) -> Text { text.replace("\r\n", "\n").replace("\r", "\n") }

pub fn Level.parse(text: Str) -> Level {
  spec lines = with_line_feeds(text.trim_prefix("\u{feff}")).lines()
  claim if succeeds {
    every line in lines { not has_stray_hash(line.words().list()) }
  }

  claim if succeeds { has_rows_together(lines) }

  var draft = Draft {}
  for index, line in with_line_feeds(text.trim_prefix("\u{feff}")).lines() {
    invariant has_rows_together(lines[..index])
    invariant if draft.last_row_line is some(last) {
      0 < last <= index and is_row(lines[last - 1].words().list())
    } else {
      every earlier in 0..index { not is_row(lines[earlier].words().list()) }
    }

    words = line.words().list()
    draft.add_line(index + 1, without_comment(words)) catch problem {
      fail ParseError { line: index + 1, problem }
    }
  }

  start = draft.start_cell()
  Level { width: draft.width, cells: draft.cells, start, supplies: draft.supplies }
}

fn without_comment(words: [Str]) -> [Str] {
  claim fails == has_stray_hash(words)
  claim if succeeds { (result.size == 1) == is_row(words) }

  at = words.find_where(word => word.has('#')) else return words
  if words[at] != "#" { fail Problem.stray_hash }
  words[..at]
}

fn Draft.add_line(edit self, line: Int, words: [Str]) {
  claim if succeeds and words.size == 1 {
    @last_row_line == line and if old @last_row_line is some(last) { line == last + 1 }
  }

  claim if words.size != 1 { @last_row_line == old @last_row_line }

  match words {
    [] => {}
    [row] => @add_row(line, row)
    ["start", row, column] => @set_start(line, row, column)
    ["start", ..] => fail Problem.bad_start
    ["dye", name, count] => @set_supply(name, count)
    ["dye", ..] => fail Problem.bad_supply
    else => fail Problem.unknown_line
  }
}

fn Draft.add_row(edit self, line: Int, row: Str) {
  if @last_row_line is some(last) and line != last + 1 { fail Problem.second_map }
  @last_row_line = line

  if @cells.is_empty() { @width = row.size }
  for symbol in row.bytes {
    @cells.push(match symbol {
      'a'..='z' => Paint { dye: Int(symbol - 'a'), dips: 1 }
      'A'..='Z' => Paint { dye: Int(symbol - 'A'), dips: 2 }
      '.' => none
      else => fail Problem.unknown_symbol
    })
  }

  if row.size != @width { fail Problem.uneven_row }
}

fn Draft.set_start(edit self, line: Int, row_text: Str, column_text: Str) {
  row = row_text.to_int() else fail Problem.bad_start
  column = column_text.to_int() else fail Problem.bad_start
  if row < 1 or column < 1 { fail Problem.bad_start }
  if @start is not none { fail Problem.second_start }
  @start = StartLine { line, row, column }
}

fn Draft.set_supply(edit self, name: Str, count_text: Str) {
  if name.size != 1 or name[0] is not 'a'..='z' { fail Problem.bad_supply }
  dye = Int(name[0] - 'a')
  number = count_text.to_int() else fail Problem.bad_supply
  count = Size.of(number) else fail Problem.bad_supply
  if @supplies[dye] is not none { fail Problem.second_supply }
  @supplies[dye] = count
}

// With no start line, the patch starts on the first colored cell.
fn Draft.start_cell(self) -> Size {
  first = @cells.find_where(cell => cell is not none)
    else fail ParseError { line: none, problem: :no_cells }
  start = @start else return first

  off_map = ParseError { line: start.line, problem: :start_off_map }
  if start.row > @cells.size / @width or start.column > @width { fail off_map }
  cell = (start.row - 1) * @width + start.column - 1
  if @cells[cell] is none { fail off_map }
  cell
}
