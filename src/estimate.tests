import ./helpers { puzzle_of }
import ./model { Recipe }

fn estimate(text: Str) -> Size? {
  board = Board.new<2>(puzzle_of(text))
  fewest_moves(board, board.position(board.start))
}

fn has_enough_of_all(text: Str) -> Bool {
  board = Board.new<2>(puzzle_of(text))
  board.colors.all(color => has_enough(board, board.position(board.start), color))
}

test "the estimate is exact along a corridor" {
  expect estimate("a") == 0 and estimate("abCb") == 4
}

test "each color's last moves are counted apart" { expect estimate(".b.\ncaD\nstart 2 2") == 4 }

test "when nothing is forced, one move takes every color" {
  expect estimate("cbacb\nstart 1 3") == 3
}

test "a move that takes every color doesn't save the moves for their primers" {
  expect estimate("..B..\ncbacb\n..C..\nstart 2 3") == 4
}

test "a dye's last two uses wait for all of its primers" {
  expect estimate("CbacB\nstart 1 3\ndye b 2") == 5
  expect estimate("CbacB\nstart 1 3\ndye b 2\ndye c 2") is none
}

test "two dyes can each be waiting for the other" {
  text = "cbacb\nstart 1 3\ndye b 1\ndye c 1"
  expect has_enough_of_all(text) and estimate(text) is none
}

test "a dye is needed once for each dip on the way to its farthest region" {
  expect has_enough_of_all("baBcb\nstart 1 2\ndye b 3")
  expect not has_enough_of_all("baBcb\nstart 1 2\ndye b {each(0..3)}")
}

test "neither bound rules out the model's shortest solution" (recipe: Recipe) {
  model = recipe.model()
  shortest = model.shortest() else return
  expect has_enough_of_all(model.text())
  expect estimate(model.text()) is some(moves) and moves <= shortest
}
