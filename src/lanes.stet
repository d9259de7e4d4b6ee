// A yes or no for each of 512 games, which are played side by side. Each game has a lane.
import ./bits { Bits }
import ./mask { word_below }

pub const lane_count = 512

pub type Lanes = Bits<8>

pub const no_lanes: Lanes = Bits { words: [u64(0); 8] }
pub const all_lanes: Lanes = Bits { words: [u64.max_value(); 8] }

pub inline fn lanes_if(is_set: Bool) -> Lanes { Bits { words: [u64.wrap(-Int(is_set)); 8] } }

pub fn first_lanes(count: Size) -> Lanes {
  var lanes = no_lanes
  for k in 0..count.ceil_div(64) { lanes.words[k] = word_below(count, k) }
  lanes
}

pub inline fn word_in(tile: [Lanes], lane: Size) -> u64 { tile[lane & 63].words[lane >> 6] }

// Turns each tile of 64 columns into a word for every lane, or back again.
pub simd fn transpose(edit tiles: [Lanes]) {
  for number in 0..tiles.size / 64 {
    edit tile = tiles[64 * number..][..64]
    for first in 0..8 {
      var group = [[u64(0); 8]; 8]
      for i in 0..8 { group[i] = tile[first + 8 * i].words }
      exchange(edit group, 4, 32, 0x0000_0000_ffff_ffff)
      exchange(edit group, 2, 16, 0x0000_ffff_0000_ffff)
      exchange(edit group, 1, 8, 0x00ff_00ff_00ff_00ff)
      for i in 0..8 { tile[first + 8 * i].words = group[i] }
    }

    for eighth in 0..8 {
      var group = [[u64(0); 8]; 8]
      for i in 0..8 { group[i] = tile[8 * eighth + i].words }
      exchange(edit group, 4, 4, 0x0f0f_0f0f_0f0f_0f0f)
      exchange(edit group, 2, 2, 0x3333_3333_3333_3333)
      exchange(edit group, 1, 1, 0x5555_5555_5555_5555)
      for i in 0..8 { tile[8 * eighth + i].words = group[i] }
    }
  }
}

// For each pair that's `distance` apart, swaps the high bits of one with the low bits of the other.
inline fn exchange(edit group: [[u64; 8]; 8], distance: Int, shift: Int, low: u64) {
  for i in 0..8 {
    if (i & distance) == 0 {
      for k in 0..8 {
        (a, b) = (group[i][k], group[i | distance][k])
        group[i][k] = (a & low) | ((b <<% shift) & ~low)
        group[i | distance][k] = ((a >> shift) & low) | (b & ~low)
      }
    }
  }
}
