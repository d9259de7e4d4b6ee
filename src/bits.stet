// A set of small numbers, held in n words, up to 32. The size is fixed when the program is built,
// so a narrow set stays in registers and its loops are unrolled.

pub data Bits<n> { words: [u64; n] }

pub inline fn Bits.empty<n>() -> Bits<n> { Bits { words: [u64(0); n] } }

pub inline fn Bits.has<n>(self, bit: Size) -> Bool { ((@words[bit >> 6] >> (bit & 63)) & 1) == 1 }

pub inline fn Bits.add<n>(edit self, bit: Size) { @words[bit >> 6] |= u64(1) << (bit & 63) }

pub inline fn Bits.union<n>(self, other: Bits<n>) -> Bits<n> {
  var words = @words
  for k in 0..n { words[k] |= other.words[k] }
  Bits { words }
}

pub inline fn Bits.intersection<n>(self, other: Bits<n>) -> Bits<n> {
  var words = @words
  for k in 0..n { words[k] &= other.words[k] }
  Bits { words }
}

pub inline fn Bits.without<n>(self, other: Bits<n>) -> Bits<n> {
  var words = @words
  for k in 0..n { words[k] &= ~other.words[k] }
  Bits { words }
}

pub inline fn Bits.flipped<n>(self, other: Bits<n>) -> Bits<n> {
  var words = @words
  for k in 0..n { words[k] ^= other.words[k] }
  Bits { words }
}

pub inline fn Bits.is_empty<n>(self) -> Bool {
  if n % 8 != 0 { return @words == [u64(0); n] }

  // This is one vector to compare.
  var folded = [u64(0); 8]
  for part in 0..n / 8 {
    for k in 0..8 { folded[k] |= @words[8 * part + k] }
  }

  folded == [u64(0); 8]
}

// Returns whether this set has every member of the other.
pub inline fn Bits.covers<n>(self, other: Bits<n>) -> Bool { other.without(self).is_empty() }

pub inline fn Bits.count<n>(self) -> Int {
  var total = 0
  for k in 0..n { total += @words[k].count_ones() }
  total
}

// Returns a bit for each word that isn't empty.
inline fn Bits.used_words<n>(self) -> u32 {
  var used: u32 = 0
  for k in 0..n {
    used |= if @words[k] != 0 { u32(1) << k } else { 0 }
  }

  used
}

pub inline fn Bits.lowest<n>(self) -> Size? {
  k = @used_words().trailing_zeros()
  if k < n { 64 * k + @words[k].trailing_zeros() } else { none }
}

pub inline fn Bits.highest<n>(self) -> Size? {
  k = @used_words().bit_width() - 1
  if k >= 0 { 64 * k + @words[k].bit_width() - 1 } else { none }
}

pub inline fn Bits.remove<n>(edit self, bit: Size) { @words[bit >> 6] &= ~(u64(1) << (bit & 63)) }

// Visits the members from the lowest to the highest.
pub inline fn Bits.each<n>(self, visit: fn(Size)) {
  var used = @used_words()
  while used != 0 {
    k = used.trailing_zeros()
    used &= used - 1
    var word = @words[k]
    while word != 0 {
      visit(64 * k + word.trailing_zeros())
      word &= word - 1
    }
  }
}

pub inline fn Bits.members<n>(self) -> List<u16> {
  var members = List<u16>()
  members.reserve_exact(@count())
  @each(member => members.push(u16(member)))
  members
}
