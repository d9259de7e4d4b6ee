// A small signed number for each lane, with a column for each binary digit.
import ./lanes { Lanes, lanes_if, no_lanes }

const digit_count = 16

pub type Counter { digits: [Lanes; digit_count] }

pub inline fn Counter.new(value: i16) -> Counter {
  var digits = [no_lanes; digit_count]
  for place in 0..digit_count { digits[place] = lanes_if(((value >> place) & 1) == 1) }
  Counter { digits }
}

pub inline fn Counter.increment(edit self, lanes: Lanes) {
  var carry = lanes, place = 0
  while place < digit_count and not carry.is_empty() {
    (@digits[place], carry) = (@digits[place].flipped(carry), carry.intersection(@digits[place]))
    place += 1
  }
}

pub inline fn Counter.decrement(edit self, lanes: Lanes) {
  var borrow = lanes, place = 0
  while place < digit_count and not borrow.is_empty() {
    (@digits[place], borrow) = (@digits[place].flipped(borrow), borrow.without(@digits[place]))
    place += 1
  }
}

pub inline fn Counter.negative_lanes(self) -> Lanes { @digits[digit_count - 1] }

pub inline fn Counter.nonzero_lanes(self) -> Lanes {
  var lanes = no_lanes
  for digit in @digits { lanes = lanes.union(digit) }
  lanes
}

// Visits each value that these lanes have, with the lanes that have it. None may be negative.
pub inline fn Counter.each_value(self, lanes: Lanes, visit: fn(Int, Lanes)) {
  var left = lanes
  while left.lowest() is some(lane) {
    var value = 0, same = left
    for place in 0..digit_count {
      is_set = @digits[place].has(lane)
      value |= Int(is_set) << place
      same = same.without(@digits[place].flipped(lanes_if(is_set)))
    }

    visit(value, same)
    left = left.without(same)
  }
}
