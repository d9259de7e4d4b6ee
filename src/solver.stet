// Runs the search until it's over or reaches a limit, and says what's known about the par.
import ./board { Board, bits_needed }
import ./game { is_solution, is_within }
import ./level { Dye }
import ./puzzle { Puzzle }
import ./schedule { Limits }
import ./search { Search }

pub const max_bits = 64 * 256

// `at_least` is a number of moves that no solution can beat.
pub type Verdict =
  | shortest(moves: List<Dye>)
  | best_found(moves: List<Dye>, at_least: Size)
  | unsolvable
  | undecided(at_least: Size)

pub data Outcome { verdict: Verdict, sifted: Int, dropped: Int }

pub data TooLarge { bits: Int }

// `known` is a solution to beat, if there is one.
pub fn solve(puzzle: Puzzle, known: List<Dye>?, limits: Limits) -> Outcome {
  claim if succeeds and result.verdict.solution() is some(moves) {
    is_solution(puzzle, moves) and is_within(puzzle.supplies, moves)
  }

  bits = bits_needed(puzzle)
  if bits > max_bits { fail TooLarge { bits } }
  outcome = match bits.ceil_div(64) {
    1 => solve_in<1>(puzzle, known, limits)
    2 => solve_in<2>(puzzle, known, limits)
    3 => solve_in<3>(puzzle, known, limits)
    4 => solve_in<4>(puzzle, known, limits)
    5..=8 => solve_in<8>(puzzle, known, limits)
    9..=16 => solve_in<16>(puzzle, known, limits)
    17..=32 => solve_in<32>(puzzle, known, limits)
    33..=64 => solve_in<64>(puzzle, known, limits)
    else => solve_in<256>(puzzle, known, limits)
  }

  if outcome.verdict.solution() is some(moves) and not is_solution(puzzle, moves) {
    panic("the referee rejected the search's solution")
  }

  outcome
}

pub fn Verdict.solution(self) -> [Dye]? {
  match self {
    :shortest(moves) | :best_found(moves, _) => moves[..]
    :unsolvable | :undecided(_) => none
  }
}

// Searches with masks of n words.
fn solve_in<n>(puzzle: Puzzle, known: List<Dye>?, limits: Limits) -> Outcome {
  var search = Search.new(Board.new<n>(puzzle), known)
  schedule.run(edit search, limits)
  verdict = verdict_on(search.best, search.front()?.bound)
  Outcome { verdict, sifted: search.sifted, dropped: search.dropped }
}

// `waiting_bound` is the lowest bound of the states that are still waiting, if any are.
fn verdict_on(best: List<Dye>?, waiting_bound: Size?) -> Verdict {
  // Nothing is called certain while a state that could change it is still waiting.
  claim (result is :shortest(_) | :unsolvable) == (waiting_bound is none)
  claim (result is :unsolvable | :undecided(_)) == (best is none)

  match (best, waiting_bound) {
    (some(moves), none) => :shortest(moves)
    (some(moves), some(bound)) => :best_found(moves, bound)
    (none, none) => :unsolvable
    (none, some(bound)) => :undecided(bound)
  }
}
