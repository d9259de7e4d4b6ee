// A yes or no for each of 512 games, which are played side by side. Each game has a lane.
import ./bits { Bits }
import ./mask { word_below }

pub const lane_count = 512

pub type Lanes = Bits<8>

pub const no_lanes: Lanes = Bits { words: [u64(0); 8] }
pub const all_lanes: Lanes = Bits { words: [u64.max_value(); 8] }

pub proof fn constant_lanes() {
  claim every lane: Int {
    not no_lanes.contains(lane) and all_lanes.contains(lane) == (0 <= lane < lane_count)
  }
}

pub inline fn lanes_if(is_set: Bool) -> Lanes {
  claim every lane in 0..lane_count { result.contains(lane) == is_set }

  Bits { words: [u64.wrap(-Int(is_set)); 8] }
}

pub fn first_lanes(count: Size) -> Lanes {
  claim every lane: Int { result.contains(lane) == (0 <= lane < count) }

  var lanes = no_lanes
  for k in 0..count.ceil_div(64) { lanes.words[k] = word_below(count, k) }
  lanes
}

pub inline fn word_in(tile: [Lanes], lane: Size) -> u64 { tile[lane & 63].words[lane >> 6] }

// One of the 64 bits of a lane's word, in the tile that starts at `first`.
pub spec fn is_in_word(tiles: [Lanes], first: Int, lane: Int, bit: Int) -> Bool {
  0 <= lane < lane_count
    and 0 <= first
    and first + 64 <= tiles.size
    and has_bit(tiles[first + lane % 64].words[lane / 64], bit)
}

// Turns each tile of 64 columns into a word for every lane, or back again.
pub simd fn transpose(edit tiles: [Lanes]) {
  claim every column in 0..tiles.size / 64 * 64 {
    every lane in 0..lane_count {
      is_in_word(tiles, column / 64 * 64, lane, column % 64) == (old tiles)[column].contains(lane)
        and tiles[column].contains(lane)
          == is_in_word(old tiles, column / 64 * 64, lane, column % 64)
    }
  }

  for number in 0..tiles.size / 64 {
    invariant every at in 64 * number..tiles.size { tiles[at] == (old tiles)[at] }
    invariant every at in 0..64 * number {
      every k in 0..8 {
        every bit in 0..64 {
          has_bit(tiles[at].words[k], bit)
            == has_bit((old tiles)[at / 64 * 64 + bit].words[k], at % 64)
        }
      }
    }

    transpose_tile(edit tiles[64 * number..][..64])
  }
}

// Word k of each column is a row in a square of 64 by 64 bits. A row and a place in it each have
// two octal digits, and this swaps their high digits and then their low ones.
inline fn transpose_tile(edit tile: [Lanes]) {
  require tile.size == 64
  claim every k in 0..8 {
    every row in 0..64 {
      every place in 0..64 {
        has_bit(tile[row].words[k], place) == has_bit((old tile)[place].words[k], row)
      }
    }
  }

  for low in 0..8 {
    invariant every row in 0..64 {
      if row % 8 >= low { tile[row] == (old tile)[row] }
    }

    invariant every done in 0..low { has_high_swapped(tile, old tile, done) }

    swap_high_digits(edit tile, low)
  }

  spec halfway = copy tile
  for high in 0..8 {
    invariant every row in 8 * high..64 { tile[row] == halfway[row] }
    invariant every done in 0..high { has_low_swapped(tile, halfway, done) }

    swap_low_digits(edit tile, high)
  }

  prove every k in 0..8 {
    every row in 0..64 {
      every place in 0..64 {
        has_bit(tile[row].words[k], place) == has_bit((old tile)[place].words[k], row)
      }
    }
  } by {
    prove has_low_swapped(tile, halfway, row / 8), has_high_swapped(halfway, old tile, place % 8)
    prove has_bit(tile[row].words[k], place)
      == has_bit(halfway[row / 8 * 8 + place % 8].words[k], place / 8 * 8 + row % 8)
  }
}

spec fn has_high_swapped(tile: [Lanes], before: [Lanes], low: Int) -> Bool {
  require tile.size == 64, before.size == 64, 0 <= low < 8

  every k in 0..8 {
    every high in 0..8 {
      every place in 0..64 {
        has_bit(tile[8 * high + low].words[k], place)
          == has_bit(before[place / 8 * 8 + low].words[k], 8 * high + place % 8)
      }
    }
  }
}

spec fn has_low_swapped(tile: [Lanes], before: [Lanes], high: Int) -> Bool {
  require tile.size == 64, before.size == 64, 0 <= high < 8

  every k in 0..8 {
    every low in 0..8 {
      every place in 0..64 {
        has_bit(tile[8 * high + low].words[k], place)
          == has_bit(before[8 * high + place % 8].words[k], place / 8 * 8 + low)
      }
    }
  }
}

inline fn swap_high_digits(edit tile: [Lanes], low: Size) {
  require tile.size == 64, low < 8
  claim has_high_swapped(tile, old tile, low)
  claim every row in 0..64 {
    if row % 8 != low { tile[row] == (old tile)[row] }
  }

  var group = [[u64(0); 8]; 8]
  for i in 0..8 { group[i] = tile[low + 8 * i].words }
  transpose_bytes(edit group)
  for i in 0..8 { tile[low + 8 * i].words = group[i] }
}

inline fn swap_low_digits(edit tile: [Lanes], high: Size) {
  require tile.size == 64, high < 8
  claim has_low_swapped(tile, old tile, high)
  claim every row in 0..64 {
    if row / 8 != high { tile[row] == (old tile)[row] }
  }

  var group = [[u64(0); 8]; 8]
  for i in 0..8 { group[i] = tile[8 * high + i].words }
  transpose_bits(edit group)
  for i in 0..8 { tile[8 * high + i].words = group[i] }
}

inline fn transpose_bytes(edit group: [[u64; 8]; 8]) {
  claim every i in 0..8 {
    every k in 0..8 {
      every bit in 0..64 {
        has_bit(group[i][k], bit) == has_bit((old group)[bit / 8][k], 8 * i + bit % 8)
      }
    }
  }

  exchange(edit group, 4, 32, 0x0000_0000_ffff_ffff)
  exchange(edit group, 2, 16, 0x0000_ffff_0000_ffff)
  exchange(edit group, 1, 8, 0x00ff_00ff_00ff_00ff)
}

inline fn transpose_bits(edit group: [[u64; 8]; 8]) {
  claim every i in 0..8 {
    every k in 0..8 {
      every bit in 0..64 {
        has_bit(group[i][k], bit) == has_bit((old group)[bit % 8][k], bit / 8 * 8 + i)
      }
    }
  }

  exchange(edit group, 4, 4, 0x0f0f_0f0f_0f0f_0f0f)
  exchange(edit group, 2, 2, 0x3333_3333_3333_3333)
  exchange(edit group, 1, 1, 0x5555_5555_5555_5555)
}

// For each pair that's `distance` apart, swaps the high bits of one with the low bits of the other.
inline fn exchange(edit group: [[u64; 8]; 8], distance: Int, shift: Int, low: u64) {
  for i in 0..8 {
    if (i & distance) == 0 {
      for k in 0..8 {
        (a, b) = (group[i][k], group[i | distance][k])
        group[i][k] = (a & low) | ((b <<% shift) & ~low)
        group[i | distance][k] = ((a >> shift) & low) | (b & ~low)
      }
    }
  }
}
