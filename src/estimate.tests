// Lower bounds on what it takes to finish from one position. These are the plain versions of
// flood.stet and walls.stet, which the tests compare with them.
import ./bits { Bits }
import ./board { Board, Color, Position }
import ./helpers { puzzle_of }
import ./model { Recipe }

// Returns at most the number of moves that are needed, or none if it sees that none would do.
//
// In the easier game, forced colors are played as usual, which is never a loss. But when nothing is
// forced, one move dips every color at once and spends nothing, which is as good as any real move.
// Wherever that game has got to, each color still takes moves of its own, so the bound is the most
// that the moves so far and those ever add up to.
pub inline fn fewest_moves<n>(board: Board<n>, start: Position<n>) -> Size? {
  if board.colors.any(color => not has_uses(start, color, own_moves(start, color))) { return none }

  var position = start, moves: Size = 0, bound: Size = 0
  while not board.is_finished(position) {
    var forced = Bits.empty<n>(), unforced = Bits.empty<n>(), forced_count = 0
    for color in board.colors {
      if position.forces(color) {
        forced = forced.union(color.dips)
        forced_count += 1
      } else if has_uses(
        position,
        color,
        if position.reach.covers(color.primers) { 2 } else { 3 },
      ) {
        // The move leaves a use to finish the color, and another if it misses a primer.
        unforced = unforced.union(color.dips)
      }
    }

    dips = position.open_dips().intersection(if forced_count > 0 { forced } else { unforced })
    if dips.is_empty() { return none }
    bound = max(bound, moves + board.colors.sum(color => own_moves(position, color)))
    position = board.with_dips(position, dips)
    moves += max(forced_count, 1)
  }

  bound
}

// Returns how many more dips the color's toughest region needs.
inline fn own_moves<n>(position: Position<n>, color: Color<n>) -> Int {
  Int(not position.state.covers(color.dips)) + Int(not position.state.covers(color.primers))
}

inline fn has_uses<n>(position: Position<n>, color: Color<n>, uses: Int) -> Bool {
  tokens = color.tokens else return true
  tokens.intersection(position.state).count() >= uses
}

// Returns whether there's enough of this dye to finish its color, if all other dyes were free. Only
// playing this dye can change the answer.
pub inline fn has_enough<n>(board: Board<n>, start: Position<n>, color: Color<n>) -> Bool {
  tokens = color.tokens else return true
  var position = start, uses_left = tokens.intersection(start.state).count()
  while not position.state.covers(color.dips) {
    var dips = position.open_dips().without(color.dips)
    if dips.is_empty() {
      if uses_left == 0 { return false }
      uses_left -= 1
      dips = position.open_dips()
    }

    position = board.with_dips(position, dips)
  }

  true
}

// Tries each move that the plain bound allows, with no dominance and no cuts.
pub fn can_finish<n>(board: Board<n>, start: Position<n>, moves: Int) -> Bool {
  if fewest_moves(board, start) is not some(needed) or needed > moves { return false }
  needed == 0 or board.colors.any(color => {
    board.play(start, color) is some(next) and can_finish(board, next, moves - 1)
  })
}

fn estimate(text: Str) -> Size? {
  board = Board.new<2>(puzzle_of(text))
  fewest_moves(board, board.position(board.start))
}

fn has_enough_of_all(text: Str) -> Bool {
  board = Board.new<2>(puzzle_of(text))
  board.colors.all(color => has_enough(board, board.position(board.start), color))
}

test "the estimate is exact along a corridor" {
  expect estimate("a") == 0 and estimate("abCb") == 4
}

test "each color's last moves are counted apart" { expect estimate(".b.\ncaD\nstart 2 2") == 4 }

test "when nothing is forced, one move takes every color" {
  expect estimate("cbacb\nstart 1 3") == 3
}

test "a move that takes every color doesn't save the moves for their primers" {
  expect estimate("..B..\ncbacb\n..C..\nstart 2 3") == 4
}

test "a dye's last two uses wait for all of its primers" {
  expect estimate("CbacB\nstart 1 3\ndye b 2") == 5
  expect estimate("CbacB\nstart 1 3\ndye b 2\ndye c 2") is none
}

test "two dyes can each be waiting for the other" {
  text = "cbacb\nstart 1 3\ndye b 1\ndye c 1"
  expect has_enough_of_all(text) and estimate(text) is none
}

test "a dye is needed once for each dip on the way to its farthest region" {
  expect has_enough_of_all("baBcb\nstart 1 2\ndye b 3")
  expect not has_enough_of_all("baBcb\nstart 1 2\ndye b {each(0..3)}")
}

test "neither bound rules out the model's shortest solution" (recipe: Recipe) {
  model = recipe.model()
  shortest = model.shortest() else return
  expect has_enough_of_all(model.text())
  expect estimate(model.text()) is some(moves) and moves <= shortest
}
