import ./estimate { can_finish, fewest_moves }
import ./expand { Expander }
import ./flood { Target }
import ./games { random_games }
import ./helpers { puzzle_of, rows_of }
import ./model { random_model }

// Returns the lane and the color of each move that's worth searching.
fn moves_within(expander: Expander, rows: Rows, moves: Size, hurdles: Hurdles) -> Set<(Int, Int)> {
  var kept = Set<(Int, Int)>()
  family = expander.expand(rows.block(rows.all()), Target { moves, hurdles }) else return kept
  for each in family.moves {
    for child in each.children { kept.add((child.lane(), each.color)) }
  }

  kept
}

// The plain bound is nearly exact on smaller maps, which would leave nothing to learn.
test "hurdles stop some of the moves that can't finish in time, and none that can" {
  var rng = random.new(each(0..3))
  model = random_model(edit rng, 13, 13, 6, each(false, true))
  games = random_games(model, 1, 5, 6)
  (board, expander) = (games.board, Expander.new(puzzle_of(model.text())))
  rows = rows_of(games.played.map(game => games.mask_of(game)))
  picks = rows.all()
  lowest = games.played.filter_map(game => fewest_moves(board, game.position)).min()
    else panic("no dye is scarce")

  var tutor = Tutor.new(games.circuit), hurdles = Hurdles.new(), stopped_count = 0
  for moves in lowest - 1..=lowest + 1 {
    tutor.study(Samples { rows, picks, moves: moves + 1 }, 16 * min_work, edit hurdles)
    all = moves_within(expander, rows, moves, Hurdles.new())
    for (lane, color) in all.difference(moves_within(expander, rows, moves, hurdles)) {
      expect games.played[lane].after(board, color) is some(child)
        and not can_finish(board, child.position, moves)
      stopped_count += 1
    }
  }

  expect stopped_count > 0
}
