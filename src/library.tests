import random
import ./bits { Bits }

fn random_bits(edit rng: random.Rng, count: Int) -> Bits<16> {
  var bits = Bits.empty<16>()
  for _ in 0..count { bits.add(rng.below(1024)) }
  bits
}

test "it finds the cuts that a scan of the list does" {
  size = each(0, 63, 64, 512, 1100)
  var rng = random.new(size), library = Library.new<16>()
  for _ in 0..size {
    library.add(Cut {
      ..Cut.empty<16>(),
      dips: random_bits(edit rng, 40),
      colors: u32(rng.below(4)),
    })
  }

  for edge_size in 0..20 {
    made = random_bits(edit rng, 10)
    reach = made.union(random_bits(edit rng, 3 * edge_size))
    position = Position { made, reach, unfinished: u32(rng.below(4)) }
    var found = List<Cut<16>>()
    library.each_holding_back(position, at => found.push(library.cuts[at]))
    expect found == library.cuts.filter(cut => cut.holds_back(position))
  }
}
