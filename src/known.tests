import random
import ./helpers { dyes, letters, puzzle_of }
import ./model { Recipe }

fn read_on(level: Str, text: Str) -> List<Dye> { read_solution(puzzle_of(level), text) }

test "spaces are ignored" {
  expect read_on("azb", each("z b", "zb", "  z   b ")) == dyes("zb")
}

test "an empty text is no moves" {
  text = each("", "  ")
  expect read_on("AA", text).is_empty()
  expect read_on("ab", text) fails :unfinished(1)
}

test "any other character is a mistake, wherever it is" {
  other = each("B", "\t", "\n", ",", "1", "`", "\{", "é", "\u{a0}")
  expect read_on("ab", each("{other}b", "b{other}", "b b {other}")) fails :bad_character
}

test "the first move that dips nothing is a mistake" {
  expect read_on("abc", "c c b c") fails :dips_nothing(1)
  expect read_on("abc", "b z c") fails :dips_nothing(2)
  expect read_on("abc", "b  c c c") fails :dips_nothing(3)
  expect read_on("A", "a") fails :dips_nothing(1)
}

test "a first dip counts as a dip, but leaves its cells undyed" {
  expect read_on("aBBc", "b b c") == dyes("bbc")
  expect read_on("aBBc", "b") fails :unfinished(3)
}

test "a dye may be used up, but not overdrawn" {
  expect read_on("abcb\ndye b 2\ndye z 0", "bcb") == dyes("bcb")
  expect read_on("abcb\ndye b 1", "bcb") fails :out_of_dye(3, 1)
  expect read_on("abcb\ndye b 1\ndye c 0", "bcb") fails :out_of_dye(2, 2)
}

test "a dye that has run out doesn't hide another mistake" {
  expect read_on("abc\ndye b 0", "bcc") fails :dips_nothing(3)
  expect read_on("abc\ndye b 0", "b") fails :unfinished(1)
}

test "moves are judged as the model judges them" (recipe: Recipe, seed: u32) {
  model = recipe.model()
  var rng = random.new(seed)
  var moves = model.random_play(edit rng)
  if rng.below(3) == 0 {
    moves.insert(rng.below(moves.size + 1), u8('a' + rng.below(5)))
  }

  if rng.below(3) == 0 { moves.truncate(rng.below(moves.size + 1)) }

  (level, text) = (model.text(), moves.utf8_lossy())
  for at in 0..moves.size {
    if not model.can_dip(moves[..at], moves[at]) {
      expect read_on(level, text) fails Mistake.dips_nothing(move) and move == at + 1
      return
    }
  }

  if model.cells_left(moves) > 0 {
    expect read_on(level, text) fails Mistake.unfinished(left) and left == model.cells_left(moves)
  } else if model.can_afford(moves) {
    expect letters(read_on(level, text)) == moves
  } else {
    expect read_on(level, text) fails Mistake.out_of_dye(move, dye)
      and model.can_afford(moves[..move - 1])
      and not model.can_afford(moves[..move])
      and letters([dye]) == [moves[move - 1]]
  }
}
