part of circuit

// Returns which of the first `count` regions a dip belongs to.
spec fn region_of(puzzle: Puzzle, dip: Int, count: Int) -> Int {
  require 0 < count <= puzzle.regions.size
  claim 0 <= result < count
  claim if 0 <= dip < first_dip(puzzle, count) {
    first_dip(puzzle, result) <= dip < first_dip(puzzle, result + 1)
  }

  if count == 1 or first_dip(puzzle, count - 1) <= dip {
    count - 1
  } else {
    region_of(puzzle, dip, count - 1)
  }
}

proof fn dips_rise(puzzle: Puzzle, low: Int, high: Int) {
  require 0 <= low <= high <= puzzle.regions.size

  about first_dip(puzzle, low), first_dip(puzzle, high)
  claim first_dip(puzzle, low) + high - low <= first_dip(puzzle, high)
}

proof fn coats_are_paired(puzzle: Puzzle, colors: [Color], gates: [Gate], opens: [List<u16>]) {
  require puzzle.regions.size > 0,
    gates.size == first_dip(puzzle, puzzle.regions.size),
    opens.size == gates.size
  require gates[0].group == 0
  require every region in 0..puzzle.regions.size { lists_opened(puzzle, opens, region) }
  require every region in 1..puzzle.regions.size { lists_gates(puzzle, colors, gates, region) }
  claim pairs_coats(gates, opens)

  count = puzzle.regions.size
  prove every dip in 0..gates.size {
    is_first_of_two(gates, dip) == is_second_of_two(gates, dip + 1)
  } by {
    region = region_of(puzzle, dip, count)
    prove if region > 0 { lists_gates(puzzle, colors, gates, region) }
    prove if region + 1 < count { lists_gates(puzzle, colors, gates, region + 1) }
  }

  prove every dip in 0..gates.size {
    if is_first_of_two(gates, dip) {
      gates[dip].color == gates[dip + 1].color
        and every opener in 0..gates.size { is_edge(opens, opener, dip + 1) == (opener == dip) }
    }
  } by {
    region = region_of(puzzle, dip, count)
    prove region > 0
      and lists_gates(puzzle, colors, gates, region)
      and lists_opened(puzzle, opens, region)
    prove dip == first_dip(puzzle, region) and dip + 2 == first_dip(puzzle, region + 1)
    prove every other in 0..count + 1 { first_dip(puzzle, other) != dip + 1 }
    prove every opener in 0..gates.size { is_edge(opens, opener, dip + 1) == (opener == dip) } by {
      prove lists_opened(puzzle, opens, region_of(puzzle, opener, count))
    }
  }
}
