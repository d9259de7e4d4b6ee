// A set of small numbers, held in n words, up to 32. The size is fixed when the program is built,
// so a narrow set stays in registers and its loops are unrolled.

pub data Bits<n> { words: [u64; n] }

pub spec fn Bits.contains<n>(self, bit: Int) -> Bool {
  opaque

  claim if result { 0 <= bit < 64 * n }

  0 <= bit < 64 * n and has_bit(@words[bit / 64], bit % 64)
}

pub inline fn Bits.empty<n>() -> Bits<n> {
  claim every bit: Int { not result.contains(bit) }

  Bits { words: [u64(0); n] }
}

pub inline fn Bits.has<n>(self, bit: Size) -> Bool {
  claim result == @contains(bit), bit < 64 * n

  ((@words[bit >> 6] >> (bit & 63)) & 1) == 1
}

pub inline fn Bits.add<n>(edit self, bit: Size) {
  claim every each: Int {
    @contains(each) == (each == bit or (old self).contains(each))
  }

  @words[bit >> 6] |= u64(1) << (bit & 63)
}

pub inline fn Bits.add_all<n>(edit self, other: Bits<n>) {
  claim every bit: Int {
    @contains(bit) == ((old self).contains(bit) or other.contains(bit))
  }

  for k in 0..n { @words[k] |= other.words[k] }
}

pub inline fn Bits.union<n>(self, other: Bits<n>) -> Bits<n> {
  claim every bit: Int {
    result.contains(bit) == (@contains(bit) or other.contains(bit))
  }

  var words = @words
  for k in 0..n { words[k] |= other.words[k] }
  Bits { words }
}

pub inline fn Bits.intersection<n>(self, other: Bits<n>) -> Bits<n> {
  claim every bit: Int {
    result.contains(bit) == (@contains(bit) and other.contains(bit))
  }

  var words = @words
  for k in 0..n { words[k] &= other.words[k] }
  Bits { words }
}

pub inline fn Bits.without<n>(self, other: Bits<n>) -> Bits<n> {
  claim every bit: Int {
    result.contains(bit) == (@contains(bit) and not other.contains(bit))
  }

  var words = @words
  for k in 0..n { words[k] &= ~other.words[k] }
  Bits { words }
}

pub inline fn Bits.flipped<n>(self, other: Bits<n>) -> Bits<n> {
  claim every bit: Int {
    result.contains(bit) == (@contains(bit) != other.contains(bit))
  }

  var words = @words
  for k in 0..n { words[k] ^= other.words[k] }
  Bits { words }
}

pub inline fn Bits.is_empty<n>(self) -> Bool {
  claim result == every bit: Int { not @contains(bit) }

  if n % 8 != 0 { return @words == [u64(0); n] }

  // This is one vector to compare.
  var folded = [u64(0); 8]
  for part in 0..n / 8 {
    for k in 0..8 { folded[k] |= @words[8 * part + k] }
  }

  folded == [u64(0); 8]
}

// Returns whether this set has every member of the other.
pub inline fn Bits.covers<n>(self, other: Bits<n>) -> Bool {
  claim result == every bit: Int {
    if other.contains(bit) { @contains(bit) }
  }

  other.without(self).is_empty()
}

pub inline fn Bits.count<n>(self) -> Int {
  claim result >= 0,
    if result > 0 {
      any bit: Int { @contains(bit) }
    }

  var total = 0
  for k in 0..n {
    // A word's lowest set bit is a member. The prover is slow to find one by itself.
    prove @words[k] == 0 or @contains(64 * k + @words[k].trailing_zeros())
    total += @words[k].count_ones()
  }

  total
}

// Returns a bit for each word that isn't empty.
inline fn Bits.used_words<n>(self) -> u32 {
  claim every k in 0..32 { has_bit32(result, k) == (k < n and @words[k] != 0) }

  var used: u32 = 0
  for k in 0..n {
    used |= if @words[k] != 0 { u32(1) << k } else { 0 }
  }

  used
}

pub inline fn Bits.lowest<n>(self) -> Size? {
  claim if result is some(bit) {
    @contains(bit)
  } else {
    every bit: Int { not @contains(bit) }
  }

  k = @used_words().trailing_zeros()
  if k < n { 64 * k + @words[k].trailing_zeros() } else { none }
}

pub inline fn Bits.highest<n>(self) -> Size? {
  claim if result is some(bit) {
    @contains(bit)
  } else {
    every bit: Int { not @contains(bit) }
  }

  k = @used_words().bit_width() - 1
  if k >= 0 { 64 * k + @words[k].bit_width() - 1 } else { none }
}

pub inline fn Bits.remove<n>(edit self, bit: Size) { @words[bit >> 6] &= ~(u64(1) << (bit & 63)) }

// Goes through a set from the lowest member to the highest. `word` is what's left of word k, and
// `used` has a bit for each later word that isn't empty.
pub type Walk<n> { bits: read Bits<n>, used: u32, k: Size = 0, word: u64 = 0 }
  claim @k < n,
    every at in 0..32 {
      if has_bit32(@used, at) { at < n and @bits.words[at] != 0 }
    }
  claim @word == 0 or not has_bit32(@used, @k)

pub spec fn Walk.has_left<n>(self, bit: Int) -> Bool {
  opaque

  0 <= bit < 64 * n
    and ((bit / 64 == @k and has_bit(@word, bit % 64))
      or (has_bit32(@used, bit / 64) and has_bit(@bits.words[bit / 64], bit % 64)))
}

pub inline fn Bits.walk<n>(self) -> Walk<n> {
  claim every bit: Int { result.has_left(bit) == @contains(bit) }

  Walk { bits: self, used: @used_words() }
}

pub Walk<n> is Iterator {
  inline fn next(edit self) -> Size? {
    claim if result is some(bit) {
      (old self).has_left(bit)
    } else {
      every bit: Int { not (old self).has_left(bit) }
    }

    claim every bit: Int {
      @has_left(bit) == ((old self).has_left(bit) and not (result is some(taken) and taken == bit))
    }

    if @word == 0 {
      if @used == 0 { return none }
      @k = @used.trailing_zeros()
      @used &= @used - 1
      @word = @bits.words[@k]
    }

    bit = 64 * @k + @word.trailing_zeros()
    @word &= @word -% 1
    bit
  }
}

pub inline fn Bits.each<n>(self, visit: fn(Size)) {
  for member in @walk() { visit(member) }
}

pub inline fn Bits.members<n>(self) -> List<u16> {
  var members = List<u16>()
  members.reserve_exact(@count())
  @each(member => members.push(u16(member)))
  members
}
