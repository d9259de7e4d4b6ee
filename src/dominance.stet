// Dominance. This is the only place where a state that has been taken from the queue is dropped.
//
// Comparing every pair would cost far more than it saves. A state is usually surpassed by one
// that's much like it, so a batch is split into clusters of similar states, and only the pairs
// within a cluster are compared. One that's missed just goes on being searched.
import parallel
import ./lanes {
  Lanes, all_lanes, first_lanes, is_in_word, lane_count, lanes_if, no_lanes, transpose, word_in,
}
import ./mask { word_below }
import ./packing { Rows }

// A row begins with its dips, and its tokens make up the rest of its state. These count columns.
pub data Widths { dips: Size, state: Size }

// One row has each of the other's bits in the first columns.
pub spec fn has_all_of(rows: Rows, columns: Int, row: Int, other: Int) -> Bool {
  every column in 0..columns {
    if rows.has_column(other, column) { rows.has_column(row, column) }
  }
}

// The survivors are some of the picked rows, and each of the rest has one that covers it.
pub spec fn stand_for(rows: Rows, columns: Int, survivors: [u32], picks: [u32]) -> Bool {
  (every survivor in survivors { picks.has(survivor) }) and every pick in picks {
    any survivor in survivors { has_all_of(rows, columns, survivor, pick) }
  }
}

// Returns the picked rows that aren't covered by another in their cluster, with similar ones
// together. All have to be the same number of moves from the start.
pub fn sift(rows: Rows, widths: Widths, edit picks: [u32]) -> List<u32> {
  claim stand_for(rows, widths.state, result, old picks)

  if picks.size <= lane_count { return uncovered(rows, widths.state, picks) }

  middle = split(rows, widths.dips, edit picks)
  spec sorted = copy picks
  halves = [0, middle, picks.size]
  parts = parallel.map_parts(edit picks, halves, (_, edit half) => sift(rows, widths, edit half))
  prove parts.size == 2
  prove stand_for(rows, widths.state, parts[0], sorted[..middle])
  prove stand_for(rows, widths.state, parts[1], sorted[middle..])
  parts.flatten()
}

// Moves the rows that have a certain dip to the front, and returns how many there are.
fn split(rows: Rows, dip_columns: Size, edit picks: [u32]) -> Size {
  claim result <= picks.size, every row: u32 { picks.count_of(row) == (old picks).count_of(row) }

  column = dividing_column(rows, dip_columns, picks) else return picks.size / 2
  (words, width) = (rows.words[column / 64..], rows.width)
  var lacking = List.filled(picks.size, u32(0)), count = 0
  for at in 0..picks.size {
    invariant every later in at..picks.size { picks[later] == (old picks)[later] }
    invariant every each: u32 {
      picks[..count].count_of(each) + lacking[..at - count].count_of(each)
        == (old picks)[..at].count_of(each)
    }

    row = picks[at]
    picks[count] = row
    lacking[at - count] = row
    count += Int((words[row * width] >> (column % 64)) & 1)
  }

  picks[count..].copy_from(lacking[..picks.size - count])
  count
}

// Returns the farthest dip that between a quarter and three quarters of a sample have. Far dips
// matter most, so a state seldom differs there from the one that surpasses it.
fn dividing_column(rows: Rows, dip_columns: Size, picks: [u32]) -> Size? {
  for k in reverse 0..dip_columns.ceil_div(64) {
    // These are the binary digits of each column's count.
    var digits = [u64(0); 5]
    for sample in 0..31 {
      var carry = rows.words[picks[sample * picks.size / 31] * rows.width + k]
      for edit digit in digits { (digit, carry) = (digit ^ carry, digit & carry) }
    }

    balanced = (digits[3] ^ digits[4]) & word_below(dip_columns, k)
    if balanced != 0 { return 64 * k + balanced.bit_width() - 1 }
  }

  none
}

// Returns the rows of a cluster that no other covers. Of several equal ones, the last survives.
simd fn uncovered(rows: Rows, state_columns: Size, picks: [u32]) -> List<u32> {
  claim stand_for(rows, state_columns, result, picks)

  covers = covering_lanes(rows.columns(picks, state_columns), picks.size)
  var alive = first_lanes(picks.size), survivors = copy picks, count = 0
  prove every lane, row in picks {
    every other in 0..lane_count {
      if covers[lane].contains(other) {
        other < picks.size and has_all_of(rows, state_columns, picks[other], row)
      }
    }
  }

  for lane, row in picks {
    invariant count <= lane,
      survivors.size == picks.size,
      every survivor in survivors { picks.has(survivor) }
    invariant every other in lane..picks.size { alive.contains(other) }
    invariant every other in 0..lane {
      if alive.contains(other) { survivors[..count].has(picks[other]) }
    }

    invariant every pick in picks {
      any other in 0..picks.size {
        alive.contains(other) and has_all_of(rows, state_columns, picks[other], pick)
      }
    }

    others = alive.without(singles.lanes[lane])
    survives = covers[lane].intersection(others).is_empty()
    alive = others.union(alive.intersection(lanes_if(survives)))
    survivors[count] = row
    count += Int(survives)
  }

  survivors.truncate(count)
  survivors
}

type Singles { lanes: List<Lanes> }
  claim every lane, single in @lanes {
    every other in 0..lane_count { single.contains(other) == (other == lane) }
  }

const singles = Singles.new()

fn Singles.new() -> Singles {
  Singles {
    lanes: List.filled_by(lane_count, lane => first_lanes(lane + 1).without(first_lanes(lane))),
  }
}

// The other lane is in each of these columns that the lane is in.
spec fn follows(columns: [Lanes], lane: Int, other: Int) -> Bool {
  every column in columns {
    if column.contains(lane) { column.contains(other) }
  }
}

// Returns, for each lane, the lanes that have all of its bits. That's the AND of those bits'
// columns, which is looked up for four bits at a time.
inline fn covering_lanes(take columns: List<Lanes>, count: Size) -> List<Lanes> {
  claim result.size == count
  claim every lane, cover in result {
    every other in 0..lane_count {
      if cover.contains(other) { other < count and follows(old columns, lane, other) }
    }
  }

  used = first_lanes(count)
  drop_constant(edit columns, used)
  columns.grow_to(columns.size.round_up(64), no_lanes)
  var words = copy columns, covers = List.filled(count, used), tables = List.filled(256, all_lanes)
  transpose(edit words)
  for tile in 0..columns.size / 64 {
    invariant every lane, cover in covers {
      every other in 0..lane_count {
        if cover.contains(other) { other < count and follows(columns[..64 * tile], lane, other) }
      }
    }

    first = 64 * tile

    fill_tables(columns[first..][..64], edit tables)
    narrow(edit covers, words[first..][..64], tables)
    prove every lane, cover in covers {
      every other in 0..lane_count {
        if cover.contains(other) { follows(columns[first..][..64], lane, other) }
      }
    } by {
      prove every place in 0..64 {
        if columns[first + place].contains(lane) { columns[first + place].contains(other) }
      } by {
        prove tables[entry_for(word_in(words[first..][..64], lane), place / 4)].contains(other)
        entry_has_bit(word_in(words[first..][..64], lane), place)
      }
    }
  }

  covers
}

// A column that has all of the lanes, or none, tells no two of them apart.
inline fn drop_constant(edit columns: List<Lanes>, used: Lanes) {
  claim every column in old columns { column == used or column == no_lanes or columns.has(column) }

  var varying = 0
  for at in 0..columns.size {
    column = columns[at]
    columns[varying] = column
    varying += Int((column != used) & (column != no_lanes))
  }

  columns.truncate(varying)
}

inline fn entry_for(word: u64, nibble: Size) -> Size {
  require nibble < 16
  claim result / 16 == nibble

  16 * nibble + Int((word >> (4 * nibble)) & 15)
}

spec fn has_column_at(entry: Int, place: Int) -> Bool {
  0 <= entry < 256 and entry / 16 == place / 4 and has_bit(u64(entry % 16), place % 4)
}

proof fn entry_has_bit(word: u64, place: Int) {
  require 0 <= place < 64
  claim has_column_at(entry_for(word, place / 4), place) == has_bit(word, place)
}

simd fn narrow(edit covers: [Lanes], tile: [Lanes], tables: [Lanes]) {
  require tile.size == 64, tables.size == 256, covers.size <= lane_count
  claim every lane, cover in covers {
    every other in 0..lane_count {
      if cover.contains(other) {
        (old covers)[lane].contains(other) and every nibble in 0..16 {
          tables[entry_for(word_in(tile, lane), nibble)].contains(other)
        }
      }
    }
  }

  for lane, edit cover in covers {
    word = word_in(tile, lane)
    var lanes = cover
    for nibble in 0..16 { lanes = lanes.intersection(tables[entry_for(word, nibble)]) }

    cover = lanes
  }
}

// Each four columns get a table, with the AND of each subset. The empty subset is left as it is.
simd fn fill_tables(columns: [Lanes], edit tables: [Lanes]) {
  require columns.size == 64, tables.size == 256
  claim every entry in 0..256 { is_filled(columns, tables, entry) }

  for at, column in columns {
    invariant every entry in 0..at / 4 * 16 + (1 << (at % 4)) {
      if entry < 256 { is_filled(columns, tables, entry) }
    }

    (first, half) = (at / 4 * 16, 1 << (at % 4))
    for subset in first..first + half {
      invariant every entry in 0..subset + half { is_filled(columns, tables, entry) }

      tables[subset + half] = tables[subset].intersection(column)
    }
  }
}

// An entry has only the lanes that are in each of its columns.
spec fn is_filled(columns: [Lanes], tables: [Lanes], entry: Int) -> Bool {
  require columns.size == 64, 0 <= entry < tables.size

  every place in 0..64 {
    every lane in 0..lane_count {
      if has_column_at(entry, place) and tables[entry].contains(lane) {
        columns[place].contains(lane)
      }
    }
  }
}
