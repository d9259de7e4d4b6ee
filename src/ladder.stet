// What's known about the par at each supply of one dye, with the others as the level has them.
//
// More dye never hurts. So a solution counts for every supply that can afford it, and a search's
// bound counts wherever there's no more of any dye than that search had.
import ./circuit { dips_of }
import ./game { can_afford }
import ./level { Dye, Supplies, dye_count }
import ./par { Par }
import ./puzzle { Puzzle }
import ./solver { Verdict }

// There's a rung for each supply up to the dips that the color needs. That much can't run out, so
// the top rung also stands for any more, and for no limit.
pub type Ladder { pub readonly dye: Dye, supplies: Supplies, pub readonly rungs: List<Par> }

// The supplies from `low` to `high`. With no `high`, that includes having no limit.
pub data Row { low: Size, high: Size?, par: Par }

pub fn Row.has(self, supply: Size?) -> Bool {
  is_at_most(@low, supply) and is_at_most(supply, @high)
}

// A supply of none has no limit.
fn is_at_most(supply: Size?, other: Size?) -> Bool {
  most = other else return true
  supply is some(count) and count <= most
}

pub fn with_supply(take supplies: Supplies, dye: Dye, supply: Size?) -> Supplies {
  supplies[dye] = supply
  supplies
}

// Returns none if no region needs the dye. Otherwise the level can't be solved without it.
pub fn Ladder.new(puzzle: Puzzle, dye: Dye) -> Ladder? {
  dips = dips_of(puzzle, dye)
  if dips == 0 { return none }

  var rungs = List.filled(dips + 1, Par.undecided(0))
  rungs[0] = :unsolvable
  Ladder { dye, supplies: puzzle.supplies, rungs }
}

pub fn Ladder.top(self) -> Size { @rungs.size - 1 }

// Returns the largest supply that a rung stands for.
pub fn Ladder.supply_at(self, rung: Size) -> Size? {
  if rung < @top() { rung } else { none }
}

pub fn Ladder.puzzle_at(self, puzzle: Puzzle, rung: Size) -> Puzzle {
  Puzzle { ..puzzle, supplies: with_supply(@supplies, @dye, @supply_at(rung)) }
}

// Takes in a verdict on the same map with the `searched` supplies, which may differ in any dye.
pub fn Ladder.learn(edit self, searched: Supplies, verdict: Verdict) {
  @learn_bound(searched, verdict.par())
  if verdict.solution() is some(moves) { @learn_solution(moves) }
}

fn Ladder.learn_bound(edit self, searched: Supplies, found: Par) {
  for other in 0..dye_count {
    if other != @dye and not is_at_most(@supplies[other], searched[other]) { return }
  }

  for rung in 0..@rungs.size {
    if is_at_most(@supply_at(rung), searched[@dye]) {
      @rungs[rung] = @rungs[rung].with_bound(found)
    }
  }
}

fn Ladder.learn_solution(edit self, moves: [Dye]) {
  if not can_afford(with_supply(@supplies, @dye, none), moves) { return }

  for rung in moves.count(move => move == @dye)..@rungs.size {
    @rungs[rung] = @rungs[rung].with_solution(moves.size)
  }
}

// Neighboring supplies with the same par share a row.
pub fn Ladder.rows(self) -> List<Row> {
  var rows = List<Row>(), low: Size = 0
  for rung, par in @rungs {
    if @rungs.get(rung + 1) == par { continue }
    rows.push(Row { low, high: @supply_at(rung), par })
    low = rung + 1
  }

  rows
}
