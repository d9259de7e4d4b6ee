// Lower bounds on what it takes to finish from a position. A bound that's too high would make the
// search call a par proved when it isn't, so each comes from playing an easier game.
import ./bits { Bits }
import ./board { Board, Color, Position }

// Returns at most the number of moves that are needed, or none if it sees that none would do.
//
// In the easier game, forced colors are played as usual, which is never a loss. But when nothing is
// forced, one move dips every color at once and spends nothing, which is as good as any real move.
pub inline fn fewest_moves<n>(board: Board<n>, start: Position<n>) -> Size? {
  // A dye's last use has to finish its color, so it can only be a forced move.
  var unforced = Bits.empty<n>()
  for color in board.colors {
    if color.tokens is some(tokens) and tokens.intersection(start.state).count() < 2 { continue }
    unforced = unforced.union(color.dips)
  }

  var position = start, moves: Size = 0
  while not board.is_finished(position) {
    var allowed = Bits.empty<n>(), forced_count = 0
    for color in board.colors {
      if position.forces(color) {
        allowed = allowed.union(color.dips)
        forced_count += 1
      }
    }

    dips = position.open_dips().intersection(if forced_count > 0 { allowed } else { unforced })
    if dips.is_empty() { return none }
    position = board.with_dips(position, dips)
    moves += max(forced_count, 1)
  }

  moves
}

// Returns whether there's enough of this dye to finish its color, if all other dyes were free. Only
// playing this dye can change the answer.
pub inline fn has_enough<n>(board: Board<n>, start: Position<n>, color: Color<n>) -> Bool {
  tokens = color.tokens else return true
  var position = start, uses_left = tokens.intersection(start.state).count()
  while not position.state.covers(color.dips) {
    var dips = position.open_dips().without(color.dips)
    if dips.is_empty() {
      if uses_left == 0 { return false }
      uses_left -= 1
      dips = position.open_dips()
    }

    position = board.with_dips(position, dips)
  }

  true
}
