// What's known about a par, without its solution. What two searches know can be put together.

// `at_least` is a number of moves that no solution can beat.
pub type Par =
  | shortest(moves: Size)
  | best_found(moves: Size, at_least: Size)
  | unsolvable
  | undecided(at_least: Size)

// It would still be true if a solution had this many moves.
pub spec fn Par.allows(self, moves: Int) -> Bool {
  match self {
    :shortest(par) => par <= moves
    :best_found(_, at_least) | :undecided(at_least) => at_least <= moves
    :unsolvable => false
  }
}

pub fn Par.is_settled(self) -> Bool { self is :shortest(_) | :unsolvable }

pub fn Par.moves(self) -> Size? {
  match self {
    :shortest(moves) | :best_found(moves, _) => moves
    :unsolvable | :undecided(_) => none
  }
}

// Returns none if no number of moves is enough.
pub fn Par.at_least(self) -> Size? {
  claim every moves: Int { @allows(moves) == (result is some(bound) and bound <= moves) }

  match self {
    :shortest(bound) | :best_found(_, bound) | :undecided(bound) => bound
    :unsolvable => none
  }
}

// Adds that there's a solution with this many moves.
pub fn Par.with_solution(self, moves: Size) -> Par {
  between(@at_least() else return :unsolvable, min(@moves() else moves, moves))
}

// Adds that nobody can do better here than `easier` allows.
pub fn Par.with_bound(self, easier: Par) -> Par {
  (some(own), some(other)) = (@at_least(), easier.at_least()) else return :unsolvable
  between(max(own, other), @moves())
}

// A par that meets its "at least" is proved.
fn between(at_least: Size, best: Size?) -> Par {
  moves = best else return :undecided(at_least)
  if moves == at_least { :shortest(moves) } else { :best_found(moves, at_least) }
}
