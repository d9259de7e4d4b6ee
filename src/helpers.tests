// What the tests share, such as conversions between the program's types and text.
import ./budget { Limits }
import ./level { Dye, Level }
import ./mask { Mask }
import ./memory { Memory, megabyte }
import ./packing { Block, Layout, Rows }
import ./puzzle { Puzzle }
import ./verdict { Verdict }

// Limits that no search in the tests reaches.
pub const generous = Limits { states: 1_000_000, time: 1h, memory: 1000 }

pub fn puzzle_of(text: Str) -> Puzzle { Puzzle.collapse(Level.parse(text)) }

// A comb whose teeth are all absorbed at once. It needs one bit for each tooth, and one more.
pub fn comb(teeth: Int) -> Puzzle { puzzle_of("{"aa".repeat(teeth)}\n{"b.".repeat(teeth)}") }

pub fn dyes(letters: [u8]) -> List<Dye> { letters.map(letter => Dye(Int(letter - 'a'))) }

pub fn letters(moves: [Dye]) -> List<u8> { moves.map(dye => u8('a' + dye)) }

// The verdict of a search that ended with these moves.
pub fn shortest_is(moves: [u8]) -> Verdict { Verdict.new(dyes(moves), none) }

// Packs masks of one width, a bit at a time.
pub fn rows_of(masks: [Mask]) -> Rows {
  var layout = Layout { in_all: masks[0], in_any: masks[0] }
  for mask in masks {
    layout.in_any.add_all(mask)
    for k, word in mask.words { layout.in_all.words[k] &= word }
  }

  width = layout.column_count() / 64 + 1
  words = masks.flat_map(mask => {
    var row = Mask.empty(64 * width)
    for (column, bit) in layout.varying() { row.add_if(column, mask.has(bit)) }
    row.words
  })

  Rows { layout, width, words }
}

pub fn block_of(masks: [Mask]) -> Block {
  rows = rows_of(masks)
  rows.block(rows.all())
}

// Memory that grows by `step` megabytes each time that it's read. Besides that, `leftovers` are
// resident, of which ten megabytes go back each time that they're asked after.
pub shared type FakeMemory { pub megabytes: Int = 0, pub step: Int = 0, pub leftovers: Int = 0 }

pub FakeMemory is Memory {
  fn resident(edit self) -> Int {
    @megabytes += @step
    (@megabytes + @leftovers) * megabyte
  }

  fn idle(edit self) -> Int {
    @leftovers = max(@leftovers - 10, 0)
    @leftovers * megabyte
  }
}
