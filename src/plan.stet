// Which supply of a dye to search next.
import ./circuit { bits_needed, max_bits }
import ./ladder { Ladder }

pub type Plan {
  spare_bits: Int,  // Each use of a scarce dye takes one of these from the mask.
  own: Size,        // The level's own rung has had its search, with all of the limits.
  given_up: Set<Size> = Set(),
  tried: Set<Size> = Set(),  // These have had their turn in the current pass.
}

pub fn Plan.new(ladder: Ladder) -> Plan {
  Plan {
    spare_bits: max_bits - bits_needed(ladder.puzzle_at(ladder.top())),
    own: min(ladder.puzzle.supplies[ladder.dye] else ladder.top(), ladder.top()),
  }
}

pub fn Plan.begin_pass(edit self) { @tried = Set() }

pub fn Plan.give_up(edit self, rung: Size) { @given_up.add(rung) }

// The top rung goes first, since its bound holds for them all. Any other can settle those on either
// side of it, so it's the middle of the longest run. A glance, which sifts no states, only looks
// for where the unsolvable rungs end.
pub fn Plan.next(edit self, ladder: Ladder, is_glance: Bool) -> Size? {
  untried = @open_rungs(ladder).filter(rung => not @tried.has(rung))
  runs = runs_in(untried)
  run = if is_glance {
    runs.first_where(each => ladder.rungs[each[0] - 1] is :unsolvable)
  } else {
    runs.max_by(each => each.size)
  }

  rung = if untried.has(ladder.top()) {
    ladder.top()
  } else {
    try run.map(each => each[each.size / 2])
  }

  @tried.add(rung)
  rung
}

// Returns the unsettled rungs that are worth a search. More dye than the best solution uses is much
// like having no limit, so a rung with that much has to wait until those below are settled.
pub fn Plan.open_rungs(self, ladder: Ladder) -> List<Size> {
  best = ladder.rungs[ladder.top()].moves()
  var open = List<Size>(), is_lowest = true
  for rung in 1..ladder.rungs.size {
    if ladder.rungs[rung].is_settled() or rung == @own { continue }
    is_telling = replace(edit is_lowest, false) or ladder.rungs[rung - 1].moves() != best
    if @given_up.has(rung) { continue }
    if rung == ladder.top() or (is_telling and rung <= @spare_bits) { open.push(rung) }
  }

  open
}

// Splits the rungs wherever one is skipped.
fn runs_in(rungs: [Size]) -> List<List<Size>> {
  var runs = List<List<Size>>(), run = List<Size>()
  for at, rung in rungs {
    run.push(rung)
    if rungs.get(at + 1) != rung + 1 { runs.push(run.take()) }
  }

  runs
}

expect runs_in([1, 3, 4, 7]) == [[1], [3, 4], [7]]
