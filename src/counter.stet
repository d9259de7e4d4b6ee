// A small signed number for each lane, with a column for each of its n binary digits.
import ./lanes { Lanes, lanes_if, no_lanes, transpose }

pub type Counter<n> { digits: [Lanes; n] }

pub inline fn Counter.new<n>(value: Int) -> Counter<n> {
  var digits = [no_lanes; n]
  for place in 0..n { digits[place] = lanes_if(((value >> place) & 1) == 1) }
  Counter { digits }
}

pub inline fn Counter.increment<n>(edit self, lanes: Lanes, first_place: Size = 0) {
  var carry = lanes, place = first_place
  while place < n and not carry.is_empty() {
    (@digits[place], carry) = (@digits[place].flipped(carry), carry.intersection(@digits[place]))
    place += 1
  }
}

// Adds eight columns at once, which takes far fewer steps than adding them in turn.
pub inline fn Counter.add_eight<n>(edit self, column: fn(Int) -> Lanes) {
  var fours = [no_lanes; 2]
  for half in 0..2 {
    first = @add_two(0, column(4 * half), column(4 * half + 1))
    second = @add_two(0, column(4 * half + 2), column(4 * half + 3))
    fours[half] = @add_two(1, first, second)
  }

  eights = @add_two(2, fours[0], fours[1])
  @increment(eights, 3)
}

// Returns the carry.
inline fn Counter.add_two<n>(edit self, place: Size, a: Lanes, b: Lanes) -> Lanes {
  carry = a.intersection(b).union(a.flipped(b).intersection(@digits[place]))
  @digits[place] = @digits[place].flipped(a.flipped(b))
  carry
}

pub inline fn Counter.decrement<n>(edit self, lanes: Lanes) {
  var borrow = lanes, place = 0
  while place < n and not borrow.is_empty() {
    (@digits[place], borrow) = (@digits[place].flipped(borrow), borrow.without(@digits[place]))
    place += 1
  }
}

pub inline fn Counter.negative_lanes<n>(self) -> Lanes { @digits[n - 1] }

pub inline fn Counter.nonzero_lanes<n>(self) -> Lanes {
  var lanes = no_lanes
  for digit in @digits { lanes = lanes.union(digit) }
  lanes
}

// Returns a tile with each lane's value. None may be negative.
pub inline fn Counter.values<n>(self) -> [Lanes; 64] {
  var tile = [no_lanes; 64]
  tile[..n].copy_from(@digits)
  transpose(edit tile)
  tile
}

// Visits each value that these lanes have, with the lanes that have it. None may be negative.
pub inline fn Counter.each_value<n>(self, lanes: Lanes, visit: fn(Int, Lanes)) {
  var left = lanes
  while left.lowest() is some(lane) {
    var value = 0, same = left
    for place in 0..n {
      is_set = @digits[place].has(lane)
      value |= Int(is_set) << place
      same = same.without(@digits[place].flipped(lanes_if(is_set)))
    }

    visit(value, same)
    left = left.without(same)
  }
}
