// A small signed number for each lane, with a column for each of its n binary digits.
import ./lanes { Lanes, lane_count, lanes_if, no_lanes, transpose }

pub type Counter<n> { digits: [Lanes; n] }

// A lane's number, read without a sign.
pub spec fn Counter.value<n>(self, lane: Int) -> Int {
  claim 0 <= result < 1 << n

  value_below(@digits, lane, n)
}

spec fn value_below(digits: [Lanes], lane: Int, place: Int) -> Int {
  require 0 <= place <= digits.size
  claim 0 <= result < 1 << place

  if place == 0 { return 0 }
  value_below(digits, lane, place - 1)
    + if digits[place - 1].contains(lane) { 1 << (place - 1) } else { 0 }
}

proof fn digit_counts(digits: [Lanes], lane: Int, at: Int, digit: Lanes, place: Int) {
  require 0 <= at < digits.size, 0 <= place <= digits.size
  claim value_below(digits.with_item_at(at, digit), lane, place)
    == value_below(digits, lane, place)
      + if at < place {
        (if digit.contains(lane) { 1 << at } else { 0 })
          - (if digits[at].contains(lane) { 1 << at } else { 0 })
      } else {
        0
      }
}

pub inline fn Counter.new<n>(value: Int) -> Counter<n> {
  claim if 0 <= value < 1 << n {
    every lane in 0..lane_count { result.value(lane) == value }
  }

  var digits = [no_lanes; n]
  for place in 0..n { digits[place] = lanes_if(((value >> place) & 1) == 1) }
  Counter { digits }
}

pub inline fn Counter.increment<n>(edit self, lanes: Lanes, first_place: Size = 0) {
  claim every lane in 0..lane_count {
    sum = (old self).value(lane) + if lanes.contains(lane) { 1 << first_place } else { 0 }
    if sum < 1 << n { @value(lane) == sum }
  }

  var carry = lanes, place = first_place
  while place < n and not carry.is_empty() {
    invariant every lane in 0..lane_count {
      @value(lane) + (if carry.contains(lane) { 1 << place } else { 0 })
        == (old self).value(lane) + if lanes.contains(lane) { 1 << first_place } else { 0 }
    }

    spec (before, digit) = (@digits, @digits[place].flipped(carry))
    (@digits[place], carry) = (@digits[place].flipped(carry), carry.intersection(@digits[place]))
    prove every lane in 0..lane_count {
      @value(lane)
        == value_below(before, lane, n)
          + (if digit.contains(lane) { 1 << place } else { 0 })
          - (if before[place].contains(lane) { 1 << place } else { 0 })
    } by {
      digit_counts(before, lane, place, digit, n)
    }

    place += 1
  }
}

// Adds eight columns at once, which takes far fewer steps than adding them in turn.
pub inline fn Counter.add_eight<n>(edit self, column: fn(Int) -> Lanes) {
  var fours = [no_lanes; 2]
  for half in 0..2 {
    first = @add_two(0, column(4 * half), column(4 * half + 1))
    second = @add_two(0, column(4 * half + 2), column(4 * half + 3))
    fours[half] = @add_two(1, first, second)
  }

  eights = @add_two(2, fours[0], fours[1])
  @increment(eights, 3)
}

// Returns the carry.
inline fn Counter.add_two<n>(edit self, place: Size, a: Lanes, b: Lanes) -> Lanes {
  carry = a.intersection(b).union(a.flipped(b).intersection(@digits[place]))
  @digits[place] = @digits[place].flipped(a.flipped(b))
  carry
}

pub inline fn Counter.decrement<n>(edit self, lanes: Lanes) {
  claim every lane in 0..lane_count {
    difference = (old self).value(lane) - Int(lanes.contains(lane))
    if difference >= 0 { @value(lane) == difference }
  }

  var borrow = lanes, place = 0
  while place < n and not borrow.is_empty() {
    invariant every lane in 0..lane_count {
      @value(lane) - (if borrow.contains(lane) { 1 << place } else { 0 })
        == (old self).value(lane) - Int(lanes.contains(lane))
    }

    spec (before, digit) = (@digits, @digits[place].flipped(borrow))
    (@digits[place], borrow) = (@digits[place].flipped(borrow), borrow.without(@digits[place]))
    prove every lane in 0..lane_count {
      @value(lane)
        == value_below(before, lane, n)
          + (if digit.contains(lane) { 1 << place } else { 0 })
          - (if before[place].contains(lane) { 1 << place } else { 0 })
    } by {
      digit_counts(before, lane, place, digit, n)
    }

    place += 1
  }
}

pub inline fn Counter.negative_lanes<n>(self) -> Lanes {
  claim every lane in 0..lane_count { result.contains(lane) == (@value(lane) >= 1 << (n - 1)) }

  @digits[n - 1]
}

pub inline fn Counter.nonzero_lanes<n>(self) -> Lanes {
  claim every lane in 0..lane_count { result.contains(lane) == (@value(lane) > 0) }

  var lanes = no_lanes
  for digit in @digits { lanes = lanes.union(digit) }
  lanes
}

// Returns a tile with each lane's value. None may be negative.
pub inline fn Counter.values<n>(self) -> [Lanes; 64] {
  var tile = [no_lanes; 64]
  tile[..n].copy_from(@digits)
  transpose(edit tile)
  tile
}

// Returns the value of one lane, which mustn't be negative, and all of these lanes that have it.
pub inline fn Counter.alike<n>(self, lane: Size, lanes: Lanes) -> (Int, Lanes) {
  claim every each in 0..lane_count {
    if result.1.contains(each) { lanes.contains(each) and @value(each) == result.0 }
  }

  var value = 0, same = lanes
  for place in 0..n {
    invariant every each in 0..lane_count {
      if same.contains(each) {
        lanes.contains(each) and value_below(@digits, each, place) == value
      }
    }

    is_set = @digits[place].has(lane)
    value += Int(is_set) << place
    same = same.without(@digits[place].flipped(lanes_if(is_set)))
  }

  (value, same)
}
