import ./helpers { dyes, letters, puzzle_of }
import ./model { Recipe }

fn accepts(text: Str, moves: Str) -> Bool { is_solution(puzzle_of(text), dyes(moves)) }

test "a move absorbs only the neighbors of its color" {
  expect accepts("abcb", "bcb") and not accepts("abcb", "bc") and not accepts("abcb", "cbb")
}

test "a capital region needs two dips, which needn't be in a row" {
  expect accepts("aB", "bb") and not accepts("aB", "b")
  expect accepts("aB\nc.", "bcb")
}

test "a region that has had one dip isn't part of the patch" {
  expect not accepts("aBc", "bcb") and accepts("aBc", "bbc")
}

test "a dip doesn't spread to a region that it uncovers" {
  expect not accepts("aBb", "bb") and accepts("aBb", "bbb")
}

test "the start needs no dips" { expect accepts("A", "") }

test "a solution can't use more dye than there is, even on a move that does nothing" {
  expect accepts("abcb\ndye b 2", "bcb")
  expect not accepts("abcb\ndye b 1", "bcb") and not accepts("abcb\ndye b 2", "bbcb")
}

type FirstFour = Int where 0 <= it < 4

test "the referee agrees with the model" (recipe: Recipe, moves: List<FirstFour>) {
  model = recipe.model()
  puzzle = puzzle_of(model.text())
  var game = Game.new(puzzle), played = List<Dye>()
  for dye in moves {
    expected_left = game.cells_left() - game.gains()[dye].absorbed
    game.play(dye)
    played.push(dye)
    expect game.cells_left() == model.cells_left(letters(played))
    expect game.cells_left() == expected_left
    expect is_solution(puzzle, played) == model.is_solution(letters(played))
  }
}
