// A bitmask whose width is chosen as the program runs.

import ./bits { Bits }

pub data Mask { words: List<u64> }

pub spec fn Mask.contains(self, bit: Int) -> Bool {
  opaque

  claim if result { 0 <= bit < 64 * @words.size }

  0 <= bit < 64 * @words.size and has_bit(@words[bit / 64], bit % 64)
}

pub fn Mask.empty(width: Size) -> Mask {
  claim result.words.size == width.ceil_div(64), every bit: Int { not result.contains(bit) }

  Mask { words: List.filled(width.ceil_div(64), u64(0)) }
}

pub inline fn Mask.has(self, bit: Size) -> Bool {
  claim result == @contains(bit)

  ((@words[bit >> 6] >> (bit & 63)) & 1) == 1
}

pub inline fn Mask.add(edit self, bit: Size) {
  claim @words.size == old @words.size
  claim every each: Int {
    @contains(each) == (each == bit or (old self).contains(each))
  }

  @add_if(bit, true)
}

// This takes no branch.
pub inline fn Mask.add_if(edit self, bit: Size, is_member: Bool) {
  claim @words.size == old @words.size
  claim every each: Int {
    @contains(each) == ((is_member and each == bit) or (old self).contains(each))
  }

  @words[bit >> 6] |= u64(Int(is_member)) << (bit & 63)
}

pub inline fn Mask.remove(edit self, bit: Size) {
  claim @words.size == old @words.size
  claim every each: Int {
    @contains(each) == (each != bit and (old self).contains(each))
  }

  @words[bit >> 6] &= ~(u64(1) << (bit & 63))
}

// The other mask may be narrower.
pub inline fn Mask.add_all(edit self, other: Mask) {
  claim @words.size == old @words.size
  claim every bit: Int {
    @contains(bit) == (other.contains(bit) or (old self).contains(bit))
  }

  for k, word in other.words { @words[k] |= word }
}

pub inline fn Mask.retain_all(edit self, other: Mask) {
  claim @words.size == old @words.size
  claim every bit: Int {
    @contains(bit) == (other.contains(bit) and (old self).contains(bit))
  }

  for k, edit word in @words { word &= other.words.get(k) else 0 }
}

// Adds one of the mask's stretches of 512 bits.
pub inline fn Mask.add_band(edit self, number: Size, band: Bits<8>) {
  claim @words.size == old @words.size
  claim every bit: Int {
    @contains(bit) == ((old self).contains(bit) or band.contains(bit - 512 * number))
  }

  edit words = @words[8 * number..][..8]
  for k in 0..8 { words[k] |= band.words[k] }
}

// The other mask may be narrower.
pub inline fn Mask.has_all(self, other: Mask) -> Bool {
  claim result == every bit: Int {
    if other.contains(bit) { @contains(bit) }
  }

  for k, word in other.words {
    if (word & ~@words[k]) != 0 { return false }
  }

  true
}

pub inline fn Mask.has_all_below(self, limit: Size) -> Bool {
  claim if result {
    every bit in 0..limit { @contains(bit) }
  }

  for k in 0..limit.ceil_div(64) {
    if (word_below(limit, k) & ~@words[k]) != 0 { return false }
  }

  true
}

pub spec fn is_rising(list: [u16]) -> Bool {
  every later in 0..list.size {
    every at in 0..later { list[at] < list[later] }
  }
}

pub spec fn is_listed(list: [u16], bit: Int) -> Bool {
  any each in list { each == bit }
}

// Pushes the members that the other mask lacks, from the lowest to the highest.
pub inline fn Mask.list_without(self, other: Mask, edit list: List<u16>) {
  spec first = old list.size
  claim (old list).is_prefix_of(list), is_rising(list[first..])
  claim every bit: Int {
    is_listed(list[first..], bit) == (@contains(bit) and not other.contains(bit))
  }

  for k in 0..@words.size {
    invariant every bit: Int {
      is_listed(list[first..], bit) == (bit < 64 * k and @contains(bit) and not other.contains(bit))
    }

    push_bits(edit list, proof_only(first), k, @words[k] & ~other.words[k])
  }
}

// Pushes the members below the limit, in the same order.
pub inline fn Mask.list_below(self, limit: Size, edit list: List<u16>) {
  proved require list.is_empty()
  claim is_rising(list), every bit: Int { is_listed(list, bit) == (@contains(bit) and bit < limit) }

  for k in 0..limit.ceil_div(64) {
    invariant is_rising(list),
      every bit: Int {
        is_listed(list, bit) == (bit < 64 * k and @contains(bit) and bit < limit)
      }

    push_bits(edit list, proof_only(0), k, @words[k] & word_below(limit, k))
  }
}

// Returns word k of the mask that has every bit below the limit.
pub inline fn word_below(limit: Size, k: Size) -> u64 {
  require 64 * k < limit
  claim every bit in 0..64 { has_bit(result, bit) == (64 * k + bit < limit) }

  u64.max_value() >> max(0, 64 * (k + 1) - limit)
}

// Pushes the members in word k. The list is in order from `first` on.
inline fn push_bits(edit list: List<u16>, first: ProofOnly<Int>, k: Size, word: u64) {
  proved require 0 <= first <= list.size,
    is_rising(list[first..]),
    every bit: Int {
      if is_listed(list[first..], bit) { bit < 64 * k }
    }

  claim (old list).is_prefix_of(list), is_rising(list[first..])
  claim every bit: Int {
    is_listed(list[first..], bit)
      == (is_listed((old list)[first..], bit)
        or (0 <= bit - 64 * k < 64 and has_bit(word, bit - 64 * k)))
  }

  prove every each in list[first..] { each < 64 * k } by { prove is_listed(list[first..], each) }
  var left = word
  while left != 0 {
    invariant every place in 0..64 {
      if has_bit(left, place) {
        has_bit(word, place) and every each in list[first..] { each < 64 * k + place }
      }
    }

    invariant every bit: Int {
      is_listed(list[first..], bit)
        == (is_listed((old list)[first..], bit)
          or (0 <= bit - 64 * k < 64
            and has_bit(word, bit - 64 * k)
            and not has_bit(left, bit - 64 * k)))
    }

    list.push(u16(64 * k + left.trailing_zeros()))
    left &= left - 1
  }
}
