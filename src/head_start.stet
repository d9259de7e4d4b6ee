// The solutions that are in hand before a search begins.
import ./level { Dye }

// `known` has the designer's own moves, and `greedy` has greedy play's unless that got stuck.
pub data HeadStart { known: List<Dye>? = none, greedy: List<Dye>? = none }

// Returns the solution that the search has to beat. The designer's own wins a tie.
pub fn HeadStart.rival(self) -> List<Dye>? {
  known = @known else return @greedy
  if @greedy is some(moves) and moves.size < known.size { moves } else { known }
}
