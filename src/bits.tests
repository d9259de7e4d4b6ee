fn bits_of(members: [u8]) -> Bits<4> {
  var bits = Bits.empty<4>()
  for member in members { bits.add(member) }
  bits
}

fn members_of(bits: Bits<4>) -> List<u8> {
  var members = List<u8>()
  bits.each(member => members.push(u8(member)))
  members
}

test "Bits agrees with the built-in Set" (first: List<u8>, second: List<u8>, removed: u8) {
  (a, b) = (bits_of(first), bits_of(second))
  (set_a, set_b) = (Set.of(first), Set.of(second))
  expect members_of(a) == set_a.keys().sorted()
  expect members_of(a.union(b)) == set_a.union(set_b).keys().sorted()
  expect members_of(a.intersection(b)) == set_a.intersection(set_b).keys().sorted()
  expect members_of(a.without(b)) == set_a.difference(set_b).keys().sorted()
  expect a.covers(b) == set_a.has_all(set_b) and a.union(b).covers(b)
  expect a.count() == set_a.size and a.is_empty() == first.is_empty()
  expect a.highest() == first.max().map(member => Size(member))
  expect a.flipped(b) == a.union(b).without(a.intersection(b))
  expect a.has(removed) == set_a.has(removed)
  expect a.lowest() == first.min().map(member => Size(member))

  var rest = copy a
  rest.remove(removed)
  expect rest == a.without(bits_of([removed]))
}
