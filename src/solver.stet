// Runs the search until it's over or reaches a limit, and says what's known about the par.
import ./budget { Limits }
import ./circuit { bits_needed, max_bits, solves_loosely }
import ./footprint { flood_bytes }
import ./game { is_solution }
import ./head_start { HeadStart }
import ./level { Dye }
import ./memory { limit_cores }
import ./par { Par }
import ./puzzle { Puzzle }
import ./rules { solves }
import ./scarce_check { ScarceCheck }
import ./schedule
import ./search { Search, search_bounds }
import ./verdict { Verdict }

pub data Outcome { verdict: Verdict, sifted: Int, dropped: Int, is_out_of_memory: Bool = false }

pub fn solve(puzzle: Puzzle, head_start: HeadStart, limits: Limits) -> Outcome {
  require bits_needed(puzzle) <= max_bits
  claim if result.verdict.solution is some(moves) { solves(puzzle, moves) }

  // Whatever a player does, they can't beat the verdict.
  claim every moves: List<Dye> {
    if solves(puzzle, moves) { result.verdict.par.allows(moves.size) }
  }

  // Nor could they with more of a dye that can't run out.
  claim every moves: List<Dye> {
    if solves_loosely(puzzle, moves) { result.verdict.par.allows(moves.size) }
  }

  // The rival stands, unless the search has a shorter one.
  claim if head_start.rival() is some(first) {
    result.verdict.solution is some(moves) and (moves == first or moves.size < first.size)
  }

  claim schedule.run.calls.size == 1
    and any schedule.run(search, _, _) returned _ { is_fair_to(result.verdict.par, search) }

  // Whatever stopped the search, the solution is the best that it had found.
  claim any schedule.run(search, _, _) returned _ {
    if search.best is some(best) { result.verdict.solution is some(moves) and moves == best }
  }

  outcome = search_for_par(puzzle, head_start, limits)
  if outcome.verdict.solution is some(moves) and not is_solution(puzzle, moves) {
    panic("the referee rejected the search's solution")
  }

  outcome
}

// Nothing is called certain while a state that could change it is still waiting, and "at least" is
// the lowest bound of those that are.
spec fn is_fair_to(par: Par, search: Search) -> Bool {
  lowest = match par {
    :shortest(_) | :unsolvable => return every bound: Size { not search.is_waiting(bound) }
    :best_found(_, at_least) | :undecided(at_least) => at_least
  }

  search.is_waiting(lowest) and every bound in 0..lowest { not search.is_waiting(bound) }
}

fn search_for_par(puzzle: Puzzle, head_start: HeadStart, limits: Limits) -> Outcome {
  claim every moves: List<Dye> {
    if solves_loosely(puzzle, moves) { result.verdict.par.allows(moves.size) }
  }

  limit_cores(limits.memory, flood_bytes(bits_needed(puzzle)))
  var search = Search.new(puzzle, head_start.rival())
  is_out_of_memory = schedule.run(edit search, ScarceCheck.new(head_start), limits)
  verdict = Verdict.new(search.best, search.front()?.bound)
  prove every moves: List<Dye> {
    if solves_loosely(puzzle, moves) { verdict.par.allows(moves.size) }
  } by {
    search_bounds(search, puzzle, moves)
  }

  Outcome { verdict, sifted: search.sifted, dropped: search.dropped, is_out_of_memory }
}
