// Dominance. This is the only place where a state that has been taken from the queue is dropped.
import parallel
import ./bits { Bits }
import ./shelf { Shelf }
import ./waiting { Link }

pub data Candidate<n> { state: Bits<n>, link: Link }

// Returns the candidates that aren't covered by another of them, or by a state that's been kept.
// Of several equal ones, one survives. All have to be the same number of moves from the start.
pub fn sift<n>(take candidates: List<Candidate<n>>, kept: Shelf<n>) -> List<Candidate<n>> {
  // A set that covers another is the larger number, so now only an earlier candidate can cover one.
  // This order also puts similar states together, which is what makes a shelf fast.
  parallel.sort_with(edit candidates, (a, b) => a.state.is_above(b.state))
  candidates.dedup_by(candidate => candidate.state)

  var batch = Shelf.new<n>()
  batch.append(candidates.map(candidate => candidate.state))
  survives = parallel.filled_by(candidates.size, at => {
    state = candidates[at].state
    batch.find_cover(state, at) is none and kept.find_cover(state, kept.size()) is none
  })

  var survivors = List<Candidate<n>>()
  for at, candidate in candidates {
    if survives[at] { survivors.push(candidate) }
  }

  survivors
}
