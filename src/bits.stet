// A set of small numbers, held in n words. The size is fixed when the program is built, so a narrow
// set stays in registers and its loops are unrolled.

pub data Bits<n> { words: [u64; n] }

pub inline fn Bits.empty<n>() -> Bits<n> { Bits { words: [u64(0); n] } }

pub inline fn Bits.has<n>(self, bit: Size) -> Bool { ((@words[bit >> 6] >> (bit & 63)) & 1) == 1 }

pub inline fn Bits.add<n>(edit self, bit: Size) { @words[bit >> 6] |= u64(1) << (bit & 63) }

pub inline fn Bits.union<n>(self, other: Bits<n>) -> Bits<n> {
  var words = @words
  for k in 0..n { words[k] |= other.words[k] }
  Bits { words }
}

pub inline fn Bits.intersection<n>(self, other: Bits<n>) -> Bits<n> {
  var words = @words
  for k in 0..n { words[k] &= other.words[k] }
  Bits { words }
}

pub inline fn Bits.without<n>(self, other: Bits<n>) -> Bits<n> {
  var words = @words
  for k in 0..n { words[k] &= ~other.words[k] }
  Bits { words }
}

pub inline fn Bits.flipped<n>(self, other: Bits<n>) -> Bits<n> {
  var words = @words
  for k in 0..n { words[k] ^= other.words[k] }
  Bits { words }
}

pub inline fn Bits.is_empty<n>(self) -> Bool { @words == [u64(0); n] }

// Returns whether this set has every member of the other.
pub inline fn Bits.covers<n>(self, other: Bits<n>) -> Bool {
  var missing: u64 = 0
  for k in 0..n { missing |= other.words[k] & ~@words[k] }
  missing == 0
}

pub inline fn Bits.count<n>(self) -> Int {
  var total = 0
  for k in 0..n { total += @words[k].count_ones() }
  total
}

pub inline fn Bits.lowest<n>(self) -> Size? {
  for k in 0..n {
    if @words[k] != 0 { return 64 * k + @words[k].trailing_zeros() }
  }

  none
}

pub inline fn Bits.highest<n>(self) -> Size? {
  if @is_empty() { return none }

  var k = n - 1
  while @words[k] == 0 { k -= 1 }
  64 * k + @words[k].bit_width() - 1
}

pub inline fn Bits.remove<n>(edit self, bit: Size) { @words[bit >> 6] &= ~(u64(1) << (bit & 63)) }

// Visits the members from the lowest to the highest.
pub inline fn Bits.each<n>(self, visit: fn(Size)) {
  for k in 0..n {
    var word = @words[k]
    while word != 0 {
      visit(64 * k + word.trailing_zeros())
      word &= word - 1
    }
  }
}
