import ./estimate { fewest_moves, has_enough }
import ./games { Games, larger_model, random_games }
import ./helpers { block_of, puzzle_of }
import ./hurdles { Hurdles }
import ./model { Model, Recipe }

// Lists each child's lane, color and estimate, a state at a time.
fn plain_children(games: Games) -> List<(Int, Int, Int)> {
  board = games.board
  var children = List<(Int, Int, Int)>()
  for lane, game in games.played {
    forced = board.colors.find_where(color => game.position.forces(color))
    for number, color in board.colors {
      if forced is some(only) and number != only { continue }
      next = board.play(game.position, color) else continue
      if not has_enough(board, next, color) { continue }
      children.push((lane, number, fewest_moves(board, next) else continue))
    }
  }

  children
}

fn check_expand(model: Model, seed: Int, count: Int, depth: Int) {
  games = random_games(model, seed, count, depth)
  if games.played.is_empty() { return }

  expander = Expander.new(puzzle_of(model.text()))
  block = block_of(games.played.map(game => games.mask_of(game)))
  hurdles = Hurdles.new()
  var children = List<(Int, Int, Int)>()
  if expander.expand(block, Target { moves: 1000, hurdles }) is some(family) {
    for moves in family.moves {
      for child in moves.children { children.push((child.lane(), moves.color, moves.estimate)) }
    }
  }

  expect children.sorted() == plain_children(games)
}

test "a block has the children that its states have one by one" (recipe: Recipe, depth: u8) {
  check_expand(recipe.model(), recipe.seed, 10, depth % 5)
}

test "a block has its states' children on larger maps" {
  seed = each(0..20)
  check_expand(larger_model(seed), seed, 10, each(1, 6, 12))
}

test "a block has its states' children with every lane in use" {
  check_expand(larger_model(3), 1, 512, 7)
}

test "a block has its states' children where a dye's walls make it only just enough" {
  var model = larger_model(each(1, 6, 16))
  model.supplies = Map.of_pairs([(u8('a'), each(2..7))])
  check_expand(model, 1, 30, 5)
}

test "a dye is needed once for each of its walls" {
  supply = each(0..5)
  expect Expander.new(puzzle_of("baBcb\nstart 1 2\ndye b {supply}")).is_walled_in() == (supply < 3)
}
