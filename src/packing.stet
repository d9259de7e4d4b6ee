// Two compact ways to hold many masks, which both store only the bits that differ between them.
// Rows are easy to regroup, and a block is quick to compute with.
import ./circuit { Circuit }
import ./lanes { Lanes, first_lanes, is_in_word, lane_count, lanes_if, no_lanes, transpose }
import ./mask { Mask, word_below }
import ./standing { is_in }

// The bits that vary are those in `in_any` but not `in_all`. They have a column each, in order.
pub data Layout { in_all: Mask, in_any: Mask }

pub spec fn Layout.varies(self, bit: Int) -> Bool {
  @in_any.contains(bit) and not @in_all.contains(bit)
}

spec fn Layout.width(self) -> Int { 64 * max(@in_all.words.size, @in_any.words.size) }

pub spec fn Layout.is_below(self, limit: Int) -> Bool {
  every bit: Int {
    if @in_any.contains(bit) { bit < limit }
  }
}

pub spec fn Layout.has_start(self) -> Bool {
  @in_all.contains(0) and every bit: Int {
    if @in_all.contains(bit) { @in_any.contains(bit) }
  }
}

// The reach has only dips, and has each that any of the masks has opened.
pub spec fn Layout.opens_within(self, circuit: Circuit, reach: Mask) -> Bool {
  (every bit: Int {
    if reach.contains(bit) { bit < circuit.gates.size }
  })
    and every opener in 0..circuit.gates.size {
      every dip in 0..circuit.gates.size {
        if @in_any.contains(opener) and circuit.opens_dip(opener, dip) { reach.contains(dip) }
      }
    }
}

// How many of the lower bits vary.
pub spec fn Layout.column_of(self, bit: Int) -> Int {
  claim result >= 0

  if bit <= 0 { 0 } else { @column_of(bit - 1) + Int(@varies(bit - 1)) }
}

pub proof fn columns_rise(layout: Layout, low: Int, high: Int) {
  require low < high

  about layout.column_of(low), layout.column_of(high)
  claim layout.column_of(low) + Int(layout.varies(low)) <= layout.column_of(high)
}

pub proof fn columns_skip(layout: Layout, low: Int, high: Int) {
  require low <= high, every bit in low..high { not layout.varies(bit) }
  claim layout.column_of(low) == layout.column_of(high)
}

// Goes through the bits that vary, each with its column. It has passed those below `from`, and
// `word` has those that are left of the last of the words that it has read.
pub type Varying {
  pub readonly layout: read Layout,
  pub readonly from: ProofOnly<Int> = proof_only(0),
  pub readonly column: Size = 0,
  words_read: Size = 0,
  word: u64 = 0,
}
  claim @from >= 0, @column == @layout.column_of(@from), @from <= 64 * @words_read
  claim every bit in @from..64 * @words_read {
    if @layout.varies(bit) { bit / 64 == @words_read - 1 }
  }
  claim every place in 0..64 {
    bit = 64 * (@words_read - 1) + place
    has_bit(@word, place) == (bit >= @from and @layout.varies(bit))
  }

pub inline fn Layout.varying(self) -> Varying {
  claim result.layout == self, result.from == 0

  Varying { layout: self }
}

pub Varying is Iterator {
  inline fn next(edit self) -> (Size, Size)? {
    claim @layout == old @layout
    claim if result is some((column, bit)) {
      @layout.varies(bit)
        and old @from <= bit
        and @from == bit + 1
        and column == old @column
        and column == @layout.column_of(bit)
        and @column == column + 1
    } else {
      @from == old @from
        and @column == old @column
        and @column == @layout.column_of(64 * @layout.in_any.words.size)
    }

    claim every bit: Int {
      if old @from <= bit and @layout.varies(bit) { result is some((_, first)) and first <= bit }
    }

    while @word == 0 {
      invariant every place in 0..64 {
        bit = 64 * (@words_read - 1) + place
        has_bit(@word, place) == (bit >= @from and @layout.varies(bit))
      }

      if @words_read >= @layout.in_any.words.size {
        proof columns_skip(
          @layout,
          min(@from, 64 * @layout.in_any.words.size),
          max(@from, 64 * @layout.in_any.words.size),
        )
        return none
      }

      @word = @layout.varying_in(@words_read)
      @words_read += 1
    }

    bit = 64 * (@words_read - 1) + @word.trailing_zeros()
    proof columns_skip(@layout, @from, bit)
    @word &= @word -% 1
    @from = proof_only(bit + 1)
    @column += 1
    (@column - 1, bit)
  }
}

inline fn Layout.varying_in(self, k: Size) -> u64 {
  claim every place in 0..64 { has_bit(result, place) == @varies(64 * k + place) }

  @in_any.words[k] & ~@in_all.words[k]
}

spec fn ones_below(word: u64, place: Int) -> Int {
  if place <= 0 { 0 } else { ones_below(word, place - 1) + Int(has_bit(word, place - 1)) }
}

proof fn ones_are_counted(word: u64) { claim word.count_ones() == ones_below(word, 64) }

pub inline fn Layout.columns_below(self, bit: Size) -> Size {
  claim result == @column_of(bit)

  var count: Size = 0
  for k in 0..bit.ceil_div(64) {
    invariant count == @column_of(min(64 * k, bit))

    word = @varying_in(k) & word_below(bit, k)
    prove every place in 0..65 {
      count + ones_below(word, place) == @column_of(min(64 * k + place, bit))
    }

    proof ones_are_counted(word)
    count += word.count_ones()
  }

  count
}

pub inline fn Layout.column_count(self) -> Size {
  claim every bit: Int {
    if @varies(bit) { @column_of(bit) < result }
  }

  @columns_below(64 * @in_any.words.size)
}

// Each mask is a row of `width` words, with a bit for each column.
pub data Rows { layout: Layout, width: Size, words: List<u64> }

pub spec fn Rows.has_column(self, row: Int, column: Int) -> Bool {
  at = row * @width + column / 64
  0 <= at < @words.size and has_bit(@words[at], column % 64)
}

pub spec fn Rows.holds(self, row: Int, bit: Int) -> Bool {
  @layout.in_all.contains(bit) or (@layout.varies(bit) and @has_column(row, @layout.column_of(bit)))
}

pub spec fn Rows.bits(self, row: Int) -> [Bool] {
  opaque

  claim every bit: Int { is_in(result, bit) == @holds(row, bit) }

  range_list(0, @layout.width()).map(bit => @holds(row, bit))
}

pub fn Rows.size(self) -> Size { @words.size / @width }

pub fn Rows.all(self) -> List<u32> {
  claim @width > 0, result.size == @words.size / @width, every at, row in result { row == at }

  List.filled_by(@size(), row => u32(row))
}

pub simd fn Rows.mask_at(self, row: Size) -> Mask {
  words = @words.chunk(row, @width)
  var mask = @layout.in_all
  for (column, bit) in @layout.varying() {
    mask.add_if(bit, ((words[column >> 6] >> (column & 63)) & 1) == 1)
  }

  mask
}

// Each mask has a lane in every column. The lanes past `size` mean nothing.
pub data Block { layout: Layout, size: Size, columns: List<Lanes> }

pub spec fn Block.holds(self, lane: Int, bit: Int) -> Bool {
  column = @layout.column_of(bit)
  @layout.in_all.contains(bit)
    or (@layout.varies(bit) and column < @columns.size and @columns[column].contains(lane))
}

pub spec fn Block.bits(self, lane: Int) -> [Bool] {
  opaque

  claim every bit: Int { is_in(result, bit) == @holds(lane, bit) }

  range_list(0, @layout.width()).map(bit => @holds(lane, bit))
}

// Returns the first `count` columns of the picked rows, with nothing in the spare lanes.
pub simd fn Rows.columns(self, picks: [u32], count: Size) -> List<Lanes> {
  require picks.size <= lane_count
  claim result.size == count
  claim every number, column in result {
    every lane in 0..lane_count {
      column.contains(lane) == (lane < picks.size and @has_column(picks[lane], number))
    }
  }

  var tiles = List.filled(count.round_up(64), no_lanes)
  for k in 0..tiles.size / 64 { @gather(picks, k, edit tiles[64 * k..][..64]) }

  spec words = tiles
  transpose(edit tiles)
  prove every number in 0..count {
    every lane in 0..lane_count {
      tiles[number].contains(lane) == (lane < picks.size and @has_column(picks[lane], number))
    }
  } by {
    k = number / 64
    prove words[64 * k + lane % 64].words[lane / 64] == @word_for(picks, lane, k)
  }

  tiles.truncate(count)
  tiles
}

spec fn Rows.word_for(self, picks: [u32], lane: Int, k: Int) -> u64 {
  require lane >= 0

  if lane < picks.size { @words.get(picks[lane] * @width + k) else 0 } else { 0 }
}

inline fn Rows.gather(self, picks: [u32], k: Size, edit tile: [Lanes]) {
  require tile.size == 64, picks.size <= lane_count
  proved require every column in tile { column == no_lanes }
  claim every lane in 0..lane_count {
    tile[lane % 64].words[lane / 64] == @word_for(picks, lane, k)
  }

  for lane, row in picks { tile[lane & 63].words[lane >> 6] = @words[row * @width + k] }
}

pub simd fn Rows.block(self, picks: [u32]) -> Block {
  require 0 < picks.size <= lane_count
  claim result.size == picks.size
  claim if @layout.has_start() {
    result.layout.has_start() and every bit: Int {
      if result.layout.in_any.contains(bit) { @layout.in_any.contains(bit) }
    }
  }

  claim every lane, row in picks {
    every bit: Int { result.holds(lane, bit) == @holds(row, bit) }
  }

  used = first_lanes(picks.size)
  var columns = @columns(picks, @layout.column_count())
  var layout = Layout { in_all: @layout.in_all, in_any: @layout.in_all }, kept: Size = 0
  spec gathered = columns
  for (at, bit) in @layout.varying() {
    invariant _rest.layout == @layout, columns.size == gathered.size, kept <= _rest.column
    invariant kept == layout.column_of(_rest.from)
    invariant every each: Int {
      if layout.in_all.contains(each) { layout.in_any.contains(each) }
    }

    invariant every each: Int {
      if layout.in_any.contains(each) {
        @layout.in_all.contains(each) or @layout.in_any.contains(each)
      }
    }

    invariant every later in _rest.column..columns.size { columns[later] == gathered[later] }
    invariant every each: Int {
      if each >= _rest.from or not @layout.varies(each) {
        not layout.varies(each) and layout.in_all.contains(each) == @layout.in_all.contains(each)
      }
    }

    invariant every each in 0.._rest.from {
      if @layout.varies(each) { @is_copied(picks, layout, columns[..kept], each) }
    }

    spec before = layout
    column = columns[at]
    prove used.contains(0) and not no_lanes.contains(0)
    layout.in_all.add_if(bit, column == used)
    layout.in_any.add_if(bit, column != no_lanes)
    columns[kept] = column
    prove every each in 0..bit + 1 { layout.column_of(each) == before.column_of(each) }
    prove layout.column_of(bit) == kept
    kept += Int((column != used) & (column != no_lanes))
  }

  Block { layout, size: picks.size, columns: copy columns[..kept] }
}

// The layout and the columns have the same bit as the picked rows do.
spec fn Rows.is_copied(self, picks: [u32], layout: Layout, columns: [Lanes], bit: Int) -> Bool {
  (if layout.varies(bit) { layout.column_of(bit) < columns.size }) and every lane, row in picks {
    @holds(row, bit)
      == (layout.in_all.contains(bit)
        or (layout.varies(bit) and columns[layout.column_of(bit)].contains(lane)))
  }
}

// Returns a column for each of the first `count` bits, whether or not it varies.
pub simd fn Block.unpack(self, count: Size) -> List<Lanes> {
  claim result.size == count
  claim every bit, column in result {
    every lane in 0..lane_count { column.contains(lane) == @holds(lane, bit) }
  }

  var columns = List.filled(count, no_lanes)
  for bit, edit column in columns { column = lanes_if(@layout.in_all.has(bit)) }
  for (at, bit) in @layout.varying() {
    invariant every each, column in columns {
      every lane in 0..lane_count {
        column.contains(lane)
          == if each < _rest.from { @holds(lane, each) } else { @layout.in_all.contains(each) }
      }
    }

    if bit < count { columns[bit] = @columns[at] }
  }

  columns
}

pub fn Block.mask_at(self, lane: Size) -> Mask {
  var mask = @layout.in_all
  for (at, bit) in @layout.varying() { mask.add_if(bit, @columns[at].has(lane)) }
  mask
}
