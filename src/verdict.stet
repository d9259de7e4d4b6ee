// What one search has shown: a par, and the solution that goes with it.
import ./circuit { solves_loosely }
import ./level { Dye }
import ./par { Par }
import ./puzzle { Puzzle }
import ./rules { solves }

pub type Verdict { pub readonly par: Par, pub readonly solution: List<Dye>? }
  claim @par.moves() == @solution?.size

// `waiting_bound` is the lowest bound of the states that are still waiting, if any are.
pub fn Verdict.new(best: List<Dye>?, waiting_bound: Size?) -> Verdict {
  // Nothing is called certain while a state that could change it is still waiting.
  claim (result.par is :shortest(_) | :unsolvable) == (waiting_bound is none)
  claim (result.par is :unsolvable | :undecided(_)) == (best is none)
  claim result.par.is_settled() == (waiting_bound is none)

  par: Par = match (best?.size, waiting_bound) {
    (some(moves), none) => :shortest(moves)
    (some(moves), some(bound)) => :best_found(moves, bound)
    (none, none) => :unsolvable
    (none, some(bound)) => :undecided(bound)
  }

  Verdict { par, solution: best }
}

// This is what `solve` claims of its solution and its bound.
pub spec fn Verdict.is_true_of(self, puzzle: Puzzle) -> Bool {
  (if @solution is some(moves) { solves(puzzle, moves) }) and every moves: List<Dye> {
    if solves_loosely(puzzle, moves) { @par.allows(moves.size) }
  }
}
