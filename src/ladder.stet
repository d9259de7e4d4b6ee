// What's known about the par at each supply of one dye, with the others as the level has them.
//
// More dye never hurts. So a solution counts for every supply that can afford it, and a search's
// bound counts wherever there's no more of any dye than that search had.
import ./circuit { dips_of }
import ./game { can_afford }
import ./level { Dye, Supplies, dye_count }
import ./par { Par }
import ./puzzle { Puzzle }
import ./rules { dips_needed, dyes_all, is_within, solves_with }
import ./verdict { Verdict }

// There's a rung for each supply up to the dips that the color needs. That much can't run out, so
// the top rung also stands for any more, and for no limit.
pub type Ladder {
  pub readonly puzzle: read Puzzle,
  pub readonly dye: Dye,
  pub readonly rungs: List<Par>,
}
  claim @rungs.size > 0, @rungs.size == dips_of(@puzzle, @dye) + 1
  claim every rung, par in @rungs { can_be_played(@puzzle, @dye, rung, par) }
  claim every rung, par in @rungs {
    cant_be_beaten(@puzzle, @dye, if rung + 1 < @rungs.size { rung } else { none }, par)
  }
  claim every higher, par in @rungs {
    every lower in 0..higher { may_follow(par, @rungs[lower]) }
  }
  claim every par in @rungs { par.is_settled() == (par.moves() == par.at_least()) }
  claim every method {
    @puzzle == old @puzzle and @dye == old @dye and every moves: List<Dye> {
      if (old self).counts(moves) { @counts(moves) }
    }
  }

// Neither the par nor its "at least" rises, where having none counts as higher than any.
spec fn may_follow(par: Par, above: Par) -> Bool {
  is_at_most(par.moves(), above.moves()) and is_at_most(par.at_least(), above.at_least())
}

spec fn can_be_played(puzzle: Puzzle, dye: Dye, supply: Size?, par: Par) -> Bool {
  if par.moves() is some(count) {
    any moves: List<Dye> {
      solves_with(puzzle, dye, supply, moves) and moves.size == count
    }
  }
}

spec fn cant_be_beaten(puzzle: Puzzle, dye: Dye, supply: Size?, par: Par) -> Bool {
  every moves: List<Dye> {
    if solves_with(puzzle, dye, supply, moves) { par.allows(moves.size) }
  }
}

// If the supply allows the moves, there's a par, and it's no longer than they are.
spec fn is_as_good(puzzle: Puzzle, dye: Dye, supply: Size?, par: Par, moves: [Dye]) -> Bool {
  if solves_with(puzzle, dye, supply, moves) { par.moves() is some(count) and count <= moves.size }
}

// The moves count on every rung that allows them.
pub spec fn Ladder.counts(self, moves: [Dye]) -> Bool {
  every rung, par in @rungs { is_as_good(@puzzle, @dye, @supply_at(rung), par, moves) }
}

// The supplies from `low` to `high`. With no `high`, that includes having no limit.
pub data Row { low: Size, high: Size?, par: Par }

pub fn Row.has(self, supply: Size?) -> Bool {
  is_at_most(@low, supply) and is_at_most(supply, @high)
}

// A supply of none has no limit.
fn is_at_most(supply: Size?, other: Size?) -> Bool {
  most = other else return true
  supply is some(count) and count <= most
}

fn with_supply(take supplies: Supplies, dye: Dye, supply: Size?) -> Supplies {
  supplies[dye] = supply
  supplies
}

// Returns none if no region needs the dye. Otherwise the level can't be solved without it.
pub fn Ladder.new(puzzle: Puzzle, dye: Dye) -> Ladder? {
  dips = dips_of(puzzle, dye)
  if dips == 0 { return none }

  var rungs = List.filled(dips + 1, Par.undecided(0))
  rungs[0] = :unsolvable
  prove every moves: List<Dye> { not solves_with(puzzle, dye, 0, moves) } by {
    unplayed_dye_dips_nothing(puzzle, dye, moves)
  }

  Ladder { puzzle, dye, rungs }
}

proof fn unplayed_dye_dips_nothing(puzzle: Puzzle, dye: Dye, moves: [Dye]) {
  claim every region in 1..puzzle.regions.size {
    if puzzle.regions[region].paint.dye == dye and moves.count(move => move == dye) == 0 {
      dips_needed(puzzle, moves, region) > 0
    }
  }

  if moves.size > 0 {
    unplayed_dye_dips_nothing(puzzle, dye, moves[..moves.size - 1])
  }
}

pub fn Ladder.top(self) -> Size { @rungs.size - 1 }

// Returns the largest supply that a rung stands for.
pub fn Ladder.supply_at(self, rung: Size) -> Size? {
  if rung < @top() { rung } else { none }
}

pub fn Ladder.puzzle_at(self, rung: Size) -> Puzzle {
  Puzzle { ..@puzzle, supplies: with_supply(@puzzle.supplies, @dye, @supply_at(rung)) }
}

// Takes in a verdict on the same map with the `searched` supplies, which may differ in any dye.
pub fn Ladder.learn(edit self, searched: Supplies, verdict: Verdict) {
  proved require is_bound_on(@puzzle, searched, verdict.par)
  proved require if verdict.solution is some(moves) { dyes_all(@puzzle, moves) }

  @learn_bound(searched, verdict.par)
  if verdict.solution is some(moves) { @learn_solution(moves) }
}

// Nobody could beat the par on the puzzle's map, if it had these supplies.
pub spec fn is_bound_on(puzzle: Puzzle, supplies: Supplies, par: Par) -> Bool {
  every moves: List<Dye> {
    if dyes_all(puzzle, moves) and is_within(supplies, moves) { par.allows(moves.size) }
  }
}

fn Ladder.learn_bound(edit self, searched: Supplies, found: Par) {
  proved require is_bound_on(@puzzle, searched, found)

  for other in 0..dye_count {
    if other != @dye and not is_at_most(@puzzle.supplies[other], searched[other]) { return }
  }

  for rung in 0..@rungs.size {
    if is_at_most(@supply_at(rung), searched[@dye]) {
      @rungs[rung] = @rungs[rung].with_bound(found)
    }
  }
}

pub fn Ladder.learn_solution(edit self, moves: [Dye]) {
  proved require dyes_all(@puzzle, moves)
  claim if moves.count(move => move == @dye) <= dips_of(@puzzle, @dye) { @counts(moves) }

  if not can_afford(with_supply(@puzzle.supplies, @dye, none), moves) { return }

  for rung in moves.count(move => move == @dye)..@rungs.size {
    @rungs[rung] = @rungs[rung].with_solution(moves.size)
  }
}

// The row has the par of the rung at each of its ends.
spec fn Ladder.has_row(self, row: Row) -> Bool {
  last = row.high else @rungs.size - 1
  row.low <= last < @rungs.size
    and row.high != @rungs.size - 1
    and @rungs[row.low] == row.par
    and @rungs[last] == row.par
}

// The solution at a row's low end and the bound at its high end hold all the way between.
proof fn row_is_true(ladder: Ladder, row: Row, supply: Size?) {
  require ladder.has_row(row), row.has(supply)
  claim can_be_played(ladder.puzzle, ladder.dye, supply, row.par),
    cant_be_beaten(ladder.puzzle, ladder.dye, supply, row.par)
}

// Neighboring supplies with the same par share a row.
pub fn Ladder.rows(self) -> List<Row> {
  claim every supply: Size? { result.count(row => row.has(supply)) == 1 }

  // Every row is true of every supply in its range.
  claim every row in result {
    every supply: Size? {
      if row.has(supply) {
        can_be_played(@puzzle, @dye, supply, row.par)
          and cant_be_beaten(@puzzle, @dye, supply, row.par)
      }
    }
  } by {
    row_is_true(self, row, supply)
  }

  // Moves that count on the rungs do so in the rows.
  claim every moves: List<Dye> {
    every row in result {
      every supply: Size? {
        if @counts(moves) and row.has(supply) { is_as_good(@puzzle, @dye, supply, row.par, moves) }
      }
    }
  }

  // The rows agree, and a par that meets its "at least" is proved.
  claim every row in result {
    every above in result {
      if above.low < row.low { may_follow(row.par, above.par) }
    }
  }

  claim every row in result {
    row.par.is_settled() == (row.par.moves() == row.par.at_least())
  }

  var rows = List<Row>(), low: Size = 0
  for rung, par in @rungs {
    invariant low <= rung, rung < @rungs.size or low == rung
    invariant every at in low..rung { @rungs.get(rung) == @rungs[at] }
    invariant every row in rows { @has_row(row) }
    invariant every supply: Size? {
      rows.count(row => row.has(supply)) == Int(low == @rungs.size or not is_at_most(low, supply))
    }

    if @rungs.get(rung + 1) == par { continue }
    rows.push(Row { low, high: @supply_at(rung), par })
    low = rung + 1
  }

  rows
}
