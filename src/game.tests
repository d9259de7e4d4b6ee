import ./helpers { dyes, letters, puzzle_of }
import ./model { Recipe }

fn solves(text: Str, moves: Str) -> Bool { is_solution(puzzle_of(text), dyes(moves)) }

test "a move absorbs only the neighbors of its color" {
  expect solves("abcb", "bcb") and not solves("abcb", "bc") and not solves("abcb", "cbb")
}

test "a capital region needs two dips, which needn't be in a row" {
  expect solves("aB", "bb") and not solves("aB", "b")
  expect solves("aB\nc.", "bcb")
}

test "a region that has had one dip isn't part of the patch" {
  expect not solves("aBc", "bcb") and solves("aBc", "bbc")
}

test "a dip doesn't spread to a region that it uncovers" {
  expect not solves("aBb", "bb") and solves("aBb", "bbb")
}

test "the start needs no dips" { expect solves("A", "") }

test "a solution can't use more dye than there is, even on a move that does nothing" {
  expect solves("abcb\ndye b 2", "bcb")
  expect not solves("abcb\ndye b 1", "bcb") and not solves("abcb\ndye b 2", "bbcb")
}

type FirstFour = Int where 0 <= it < 4

test "the referee agrees with the model" (recipe: Recipe, moves: List<FirstFour>) {
  model = recipe.model()
  puzzle = puzzle_of(model.text())
  var game = Game.new(puzzle), played = List<Dye>()
  for dye in moves {
    expected_left = game.cells_left() - game.gains()[dye].absorbed
    game.play(dye)
    played.push(dye)
    expect game.cells_left() == model.cells_left(letters(played))
    expect game.cells_left() == expected_left
    expect is_solution(puzzle, played) == model.is_solution(letters(played))
  }
}
