import random
import ./bits { Bits }

fn random_bits(edit rng: random.Rng, count: Int) -> Bits<16> {
  var bits = Bits.empty<16>()
  for _ in 0..count { bits.add(rng.below(1024)) }
  bits
}

test "a library finds the cuts that a scan of the list does, or enough of them" {
  size = each(0, 63, 64, 512, 1100)
  var rng = random.new(size), library = Library.new<16>()
  cuts = List.filled_by(size, _ => {
    Cut { ..Cut.empty<16>(), dips: random_bits(edit rng, 40), colors: u32(rng.below(4)) }
  })

  for cut in cuts { library.add(cut) }
  for edge_size in 0..20 {
    made = random_bits(edit rng, 10)
    reach = made.union(random_bits(edit rng, 3 * edge_size))
    position = Position { made, reach, unfinished: u32(rng.below(4)) }
    found = library.holding_back(position).map(cut => copy cut)
    expect found.all(cut => cut.holds_back(position) and cuts.has(cut))
    expect found.size >= min(enough_cuts, cuts.count(cut => cut.holds_back(position)))
  }
}

test "the oldest cuts are forgotten" {
  var library = Library.new<8>()
  library.add(Cut.empty<8>())
  position = Position { made: Bits.empty<8>(), reach: Bits.empty<8>(), unfinished: 0 }
  for _ in 1..max_pages * lane_count { library.add(Cut { ..Cut.empty<8>(), colors: 1 }) }
  expect library.holding_back(position).size == 1
  library.add(Cut { ..Cut.empty<8>(), colors: 1 })
  expect library.holding_back(position).is_empty() and library.page_count() == max_pages
}
