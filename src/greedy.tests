import ./helpers { dyes, letters, puzzle_of }
import ./model { Recipe }

fn greedy_on(text: Str) -> Greedy { Greedy.play(puzzle_of(text)) }

test "greedy play takes the most cells, and not the most regions" {
  expect greedy_on("bab\n.c.\nccc\nstart 1 2").moves == dyes("cb")
}

test "a tie goes to the most first dips, and then to the earlier letter" {
  expect greedy_on("BaCC\nstart 1 2").moves == dyes("ccbb")
  expect greedy_on("cab\nstart 1 2").moves == dyes("bc")
}

test "greedy play gets stuck when it has wasted a dye" {
  expect greedy_on("bbacb\nstart 1 3\ndye b 1") == Greedy { moves: dyes("bc"), cells_left: 1 }
}

test "greedy play follows the model's rules, and always takes as many cells as it can" (
  recipe: Recipe,
) {
  model = recipe.model()
  greedy = greedy_on(model.text())
  moves = letters(greedy.moves)
  expect model.can_afford(moves) and model.cells_left(moves) == greedy.cells_left
  for done in 0..=moves.size {
    left = model.cells_left(moves.first_items(done + 1))
    for letter in "abcd".bytes {
      other = moves[..done] + [letter]
      if model.can_afford(other) { expect model.cells_left(other) >= left }
    }
  }
}
