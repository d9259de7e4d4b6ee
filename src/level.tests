import ./model { Recipe }

test "a level has a map, a start and supplies, in any order" {
  level = Level.parse("# Two rows\ndye c 3\n a.\r\nBc  # a comment\n\nstart 2 1\ndye a 0")
  expect level.width == 2 and level.start == 2
  expect level.cells
    == [Paint { dye: 0, dips: 1 }, none, Paint { dye: 1, dips: 2 }, Paint { dye: 2, dips: 1 }]
  expect level.supplies[0] == 0 and level.supplies[1] is none and level.supplies[2] == 3
}

test "the start is the first colored cell, unless it's given" {
  expect Level.parse("..\n.a").start == 3
}

test "a row may spell a keyword" { expect Level.parse("dye").cells.size == 3 }

test "a byte-order mark is ignored" { expect Level.parse("\u{feff}ab").width == 2 }

test "a mistake is reported with its line" {
  expect Level.parse("ab\na b") fails ParseError { line: 2, problem: :unknown_line }
  expect Level.parse("ab\na1") fails ParseError { line: 2, problem: :unknown_symbol }
  expect Level.parse("ab\naé") fails ParseError { line: 2, problem: :unknown_symbol }
  expect Level.parse("\nab\nabc") fails ParseError { line: 3, problem: :uneven_row }
  expect Level.parse("ab\n\nabc") fails ParseError { line: 3, problem: :second_map }
  expect Level.parse("start 1 1\nstart 1 1") fails ParseError { line: 2, problem: :second_start }
  expect Level.parse("dye a 1\ndye a 1") fails ParseError { line: 2, problem: :second_supply }
  expect Level.parse(each("", "..", "dye a 1")) fails ParseError { line: none, problem: :no_cells }
}

test "a start has to be on the map" {
  expect Level.parse("a.\nstart {each("0 1", "1 -1", "1", "1 1 1", "x 1")}") fails ParseError {
    line: 2,
    problem: :bad_start,
  }

  expect Level.parse(
    "a.\nstart {each("1 2", "1 3", "2 1", "9223372036854775807 1")}"
  ) fails ParseError { line: 2, problem: :start_off_map }
}

test "a supply needs a small letter and a count" {
  expect Level.parse(
    "ab\ndye {each("A 1", "ab 1", "a -1", "a x", "a", "a 99999999999999999999")}"
  ) fails ParseError { line: 2, problem: :bad_supply }
}

test "a damaged level is refused, or starts on a colored cell" (position: u8, new_byte: u8?) {
  var text = copy "# level\nstart 2 2\ndye b 2\naB.\nbca\n".bytes
  index = Int(position) % text.size
  if new_byte is some(byte) { text[index] = byte } else { text.truncate(index) }
  level = Level.parse(text.utf8_lossy()) catch _ { return }
  expect level.cells[level.start] is not none and level.cells.size % level.width == 0
}

test "a # against any symbol or word is refused, with its line" (recipe: Recipe) {
  text = recipe.model().text()
  for at in 0..text.size {
    line = text[..at].count("\n") + 1
    expect Level.parse("{text[..at]}#{text[at..]}") fails ParseError { line, .. }
  }
}

test "comments don't change a level, whatever they say" (recipe: Recipe, remark: Text) {
  text = recipe.model().text()
  space = each(" ", "\t")
  comment = each("#", "#\r", "#{space}{remark.replace("\n", "#").replace("\r", "#")} ##a#")
  expect Level.parse("{comment}\n{text.replace("\n", "{space}{comment}\n")}{comment}")
    == Level.parse(text)
}

test "other lines may come before or after the rows, but not between" (recipe: Recipe) {
  rows = recipe.model().rows
  other = each("", " \t", "\r", "#", "# ab", "start 1 1", "dye a 1", "\n# ab\ndye a 1")
  for at in 0..=rows.size {
    var lines = copy rows
    lines.insert(at, other)
    if at == 0 or at == rows.size {
      expect Level.parse(lines.join("\n")).cells == Level.parse(rows.join("\n")).cells
    } else {
      line = at + other.count("\n") + 2
      expect Level.parse(lines.join("\n")) fails ParseError { line, .. }
    }
  }
}

table LineEnd | symbols: Str {
  lf          | "\n"
  cr          | "\r"
  cr_lf       | "\r\n"
}

// Gives each line the next of the ends, and a line feed once those run out.
fn with_ends(lines: [Str], ends: [LineEnd]) -> Text {
  var text = ""
  for at, line in lines {
    end = ends.get(at) else :lf
    text.add(line)

    // A line feed just after a carriage return wouldn't end a line of its own.
    text.add(if end is :lf and text.ends_with("\r") { "\r" } else { end.symbols })
  }

  text
}

type Reading = level(Level) | mistake(ParseError)

fn reading_of(text: Str) -> Reading {
  :level(Level.parse(text) catch e { return :mistake(e) })
}

test "a level or its mistake is the same, whichever line ends it has" (
  recipe: Recipe,
  place: u8,
  ends: List<LineEnd>,
) {
  text = recipe.model().text()
  var lines = text.lines()
  lines.insert(Int(place) % (lines.size + 1), each("", " ", "# ab", "dye e 1 # ab", "a#", "ab"))
  expect reading_of(with_ends(lines, ends)) == reading_of(lines.join("\n"))
}

test "nothing else ends a line" {
  symbol = each("\t", "\u{0}", "\u{b}", "\u{c}", "\u{1c}", "\u{85}", "\u{2028}", "\u{2029}")
  expect Level.parse("ab # {symbol}cd") == Level.parse("ab")
}
