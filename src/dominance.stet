// Dominance. This is the only place where a state that has been taken from the queue is dropped.
//
// Comparing every pair would cost far more than it saves. A state is usually surpassed by one
// that's much like it, so a batch is split into clusters of similar states, and only the pairs
// within a cluster are compared. One that's missed just goes on being searched.
import parallel
import ./lanes { Lanes, all_lanes, first_lanes, lane_count, lanes_if, no_lanes, transpose, word_in }
import ./mask { word_below }
import ./packing { Rows }

// A row begins with its dips, and its tokens make up the rest of its state. These count columns.
pub data Widths { dips: Size, state: Size }

// Returns the picked rows that aren't covered by another in their cluster, with similar ones
// together. All have to be the same number of moves from the start.
pub fn sift(rows: Rows, widths: Widths, edit picks: [u32]) -> List<u32> {
  if picks.size <= lane_count { return uncovered(rows, widths.state, picks) }

  middle = split(rows, widths.dips, edit picks)
  halves = [0, middle, picks.size]
  parallel.map_parts(edit picks, halves, (_, edit half) => sift(rows, widths, edit half)).flatten()
}

// Moves the rows that have a certain dip to the front, and returns how many there are.
fn split(rows: Rows, dip_columns: Size, edit picks: [u32]) -> Size {
  column = dividing_column(rows, dip_columns, picks) else return picks.size / 2
  (words, width) = (rows.words[column / 64..], rows.width)
  var lacking = List.filled(picks.size, u32(0)), count = 0
  for at in 0..picks.size {
    row = picks[at]
    picks[count] = row
    lacking[at - count] = row
    count += Int((words[row * width] >> (column % 64)) & 1)
  }

  picks[count..].copy_from(lacking[..picks.size - count])
  count
}

// Returns the farthest dip that between a quarter and three quarters of a sample have. Far dips
// matter most, so a state seldom differs there from the one that surpasses it.
fn dividing_column(rows: Rows, dip_columns: Size, picks: [u32]) -> Size? {
  for k in reverse 0..dip_columns.ceil_div(64) {
    // These are the binary digits of each column's count.
    var digits = [u64(0); 5]
    for sample in 0..31 {
      var carry = rows.words[picks[sample * picks.size / 31] * rows.width + k]
      for edit digit in digits { (digit, carry) = (digit ^ carry, digit & carry) }
    }

    balanced = (digits[3] ^ digits[4]) & word_below(dip_columns, k)
    if balanced != 0 { return 64 * k + balanced.bit_width() - 1 }
  }

  none
}

// Returns the rows of a cluster that no other covers. Of several equal ones, the last survives.
simd fn uncovered(rows: Rows, state_columns: Size, picks: [u32]) -> List<u32> {
  covers = covering_lanes(rows.columns(picks, state_columns), picks.size)
  var alive = first_lanes(picks.size), survivors = copy picks, count = 0
  for lane, row in picks {
    others = alive.without(single_lanes[lane])
    survives = covers[lane].intersection(others).is_empty()
    alive = others.union(alive.intersection(lanes_if(survives)))
    survivors[count] = row
    count += Int(survives)
  }

  survivors.truncate(count)
  survivors
}

const single_lanes: List<Lanes> =
  List.filled_by(lane_count, lane => { first_lanes(lane + 1).without(first_lanes(lane)) })

// Returns, for each lane, the lanes that have all of its bits. That's the AND of those bits'
// columns, which is looked up for four bits at a time.
inline fn covering_lanes(take columns: List<Lanes>, count: Size) -> List<Lanes> {
  used = first_lanes(count)
  var varying = 0
  for at in 0..columns.size {
    column = columns[at]
    columns[varying] = column
    varying += Int((column != used) & (column != no_lanes))
  }

  columns.truncate(varying)
  columns.grow_to(varying.round_up(64), no_lanes)
  var words = copy columns, covers = List.filled(count, used), tables = List.filled(256, all_lanes)
  transpose(edit words)
  for first in 0..varying by 64 {
    fill_tables(columns[first..][..64], edit tables)
    narrow(edit covers, words[first..][..64], tables)
  }

  covers
}

simd fn narrow(edit covers: [Lanes], tile: [Lanes], tables: [Lanes]) {
  require tile.size == 64, tables.size == 256, covers.size <= lane_count

  for lane, edit cover in covers {
    word = word_in(tile, lane)
    var lanes = cover
    for nibble in 0..16 {
      lanes = lanes.intersection(tables[16 * nibble + Int((word >> (4 * nibble)) & 15)])
    }

    cover = lanes
  }
}

// Each four columns get a table, with the AND of each subset. The empty subset is left as it is.
simd fn fill_tables(columns: [Lanes], edit tables: [Lanes]) {
  require columns.size == 64, tables.size == 256

  for at, column in columns {
    (first, half) = (at / 4 * 16, 1 << (at % 4))
    for subset in first..first + half {
      tables[subset + half] = tables[subset].intersection(column)
    }
  }
}
