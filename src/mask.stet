// A bitmask whose width is chosen as the program runs.

pub data Mask { words: List<u64> }

pub spec fn Mask.contains(self, bit: Int) -> Bool {
  opaque

  claim if result { 0 <= bit < 64 * @words.size }

  0 <= bit < 64 * @words.size and has_bit(@words[bit / 64], bit % 64)
}

pub fn Mask.empty(width: Size) -> Mask {
  claim result.words.size == width.ceil_div(64), every bit: Int { not result.contains(bit) }

  Mask { words: List.filled(width.ceil_div(64), u64(0)) }
}

pub inline fn Mask.has(self, bit: Size) -> Bool {
  claim result == @contains(bit)

  ((@words[bit >> 6] >> (bit & 63)) & 1) == 1
}

pub inline fn Mask.add(edit self, bit: Size) {
  claim @words.size == old @words.size
  claim every each: Int {
    @contains(each) == (each == bit or (old self).contains(each))
  }

  @add_if(bit, true)
}

// This takes no branch.
pub inline fn Mask.add_if(edit self, bit: Size, is_member: Bool) {
  claim @words.size == old @words.size
  claim every each: Int {
    @contains(each) == ((is_member and each == bit) or (old self).contains(each))
  }

  @words[bit >> 6] |= u64(Int(is_member)) << (bit & 63)
}

pub inline fn Mask.remove(edit self, bit: Size) {
  claim @words.size == old @words.size
  claim every each: Int {
    @contains(each) == (each != bit and (old self).contains(each))
  }

  @words[bit >> 6] &= ~(u64(1) << (bit & 63))
}

// The other mask may be narrower.
pub inline fn Mask.add_all(edit self, other: Mask) {
  claim @words.size == old @words.size
  claim every bit: Int {
    @contains(bit) == (other.contains(bit) or (old self).contains(bit))
  }

  for k, word in other.words { @words[k] |= word }
}

// Visits the members that the other mask lacks, from the lowest to the highest.
pub inline fn Mask.each_without(self, other: Mask, visit: fn(Size)) {
  for k in 0..@words.size { each_bit(k, @words[k] & ~other.words[k], visit) }
}

pub inline fn Mask.each_below(self, limit: Size, visit: fn(Size)) {
  for k in 0..limit.ceil_div(64) { each_bit(k, @words[k] & word_below(limit, k), visit) }
}

// Returns word k of the mask that has every bit below the limit.
pub inline fn word_below(limit: Size, k: Size) -> u64 {
  require 64 * k < limit
  claim every bit in 0..64 { has_bit(result, bit) == (64 * k + bit < limit) }

  u64.max_value() >> max(0, 64 * (k + 1) - limit)
}

inline fn each_bit(k: Size, word: u64, visit: fn(Size)) {
  var left = word
  while left != 0 {
    visit(64 * k + left.trailing_zeros())
    left &= left - 1
  }
}
