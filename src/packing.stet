// Two compact ways to hold many masks, which both store only the bits that differ between them.
// Rows are easy to regroup, and a block is quick to compute with.
import ./lanes { Lanes, all_lanes, first_lanes, lane_count, lanes_if, no_lanes, transpose }
import ./mask { Mask, word_below }

// The bits that vary are those in `in_any` but not `in_all`. They have a column each, in order.
pub data Layout { in_all: Mask, in_any: Mask }

pub inline fn Layout.each_varying(self, visit: fn(Size)) { @in_any.each_without(@in_all, visit) }

pub inline fn Layout.columns_below(self, bit: Size) -> Size {
  var count: Size = 0
  for k in 0..bit.ceil_div(64) {
    count += (@in_any.words[k] & ~@in_all.words[k] & word_below(bit, k)).count_ones()
  }

  count
}

pub inline fn Layout.column_count(self) -> Size { @columns_below(64 * @in_any.words.size) }

// Each mask is a row of `width` words, with a bit for each column.
pub data Rows { layout: Layout, width: Size, words: List<u64> }

pub fn Rows.size(self) -> Size { @words.size / @width }

pub fn Rows.all(self) -> List<u32> { List.filled_by(@size(), row => u32(row)) }

pub simd fn Rows.mask_at(self, row: Size) -> Mask {
  words = @words.chunk(row, @width)
  var mask = @layout.in_all, column: Size = 0
  @layout.each_varying(bit => {
    mask.add_if(bit, ((words[column >> 6] >> (column & 63)) & 1) == 1)
    column += 1
  })

  mask
}

// Each mask has a lane in every column. The lanes past `size` mean nothing.
pub data Block { layout: Layout, size: Size, columns: List<Lanes> }

pub fn Block.of_one(mask: Mask) -> Block {
  Block { layout: Layout { in_all: mask, in_any: mask }, size: 1, columns: [] }
}

// Returns the first `count` columns of the picked rows, with nothing in the spare lanes.
pub simd fn Rows.columns(self, picks: [u32], count: Size) -> List<Lanes> {
  require picks.size <= lane_count

  var tiles = List.filled(count.round_up(64), no_lanes)
  for k in 0..tiles.size / 64 {
    edit tile = tiles[64 * k..][..64]
    for lane, row in picks { tile[lane & 63].words[lane >> 6] = @words[row * @width + k] }
  }

  transpose(edit tiles)
  tiles.truncate(count)
  tiles
}

pub simd fn Rows.block(self, picks: [u32]) -> Block {
  require 0 < picks.size <= lane_count

  used = first_lanes(picks.size)
  var columns = @columns(picks, @layout.column_count())
  var layout = Layout { in_all: @layout.in_all, in_any: @layout.in_all }, at = 0, kept = 0
  @layout.each_varying(bit => {
    column = columns[at]
    layout.in_all.add_if(bit, column == used)
    layout.in_any.add_if(bit, column != no_lanes)
    columns[kept] = column
    kept += Int((column != used) & (column != no_lanes))
    at += 1
  })

  Block { layout, size: picks.size, columns: copy columns[..kept] }
}

// Returns a column for each of the first `count` bits, whether or not it varies.
pub simd fn Block.unpack(self, count: Size) -> List<Lanes> {
  var columns = List.filled(count, no_lanes), at = 0
  for bit, edit column in columns { column = lanes_if(@layout.in_all.has(bit)) }
  @layout.each_varying(bit => {
    if bit < count { columns[bit] = @columns[at] }
    at += 1
  })

  columns
}

pub fn Block.mask_at(self, lane: Size) -> Mask {
  var mask = @layout.in_all, at = 0
  @layout.each_varying(bit => {
    mask.add_if(bit, @columns[at].has(lane))
    at += 1
  })

  mask
}
