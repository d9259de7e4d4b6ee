import ./helpers { puzzle_of }
import ./model { Recipe }

const ample = 1 << 30

fn circuit_of(text: Str) -> Circuit { Circuit.new(puzzle_of(text)) }

// One arm needs x y x y, and the other y x y x.
const arms = "yxyxayxyx\nstart 1 5\n"

test "dyes that would each last by themselves may not last together" {
  expect not may_have_enough(circuit_of("{arms}dye x 2\ndye y 2"), ample)
  expect may_have_enough(circuit_of(arms + each("dye x 3\ndye y 2", "dye x 2\ndye y 3")), ample)
}

test "given the work, it says just whether the model has a solution" (recipe: Recipe) {
  model = recipe.model()
  expect may_have_enough(circuit_of(model.text()), ample) == (model.shortest() is not none)
}

test "when the work runs out, nothing is ruled out" {
  expect may_have_enough(circuit_of("{arms}dye x 2\ndye y 2"), each(0, 1, 100))
}

test "it follows the longest run of scarce moves that a mask can hold" {
  corridor = circuit_of("a{"bc".repeat(4096)}\ndye b 4095\ndye c 4095")
  expect not may_have_enough(corridor, ample)
}

test "moves that finish their colors aren't tried in every order" {
  keys = "bcdefghijklmnopqrstu".bytes
  teeth = keys.map(key => "{Char(key)}.{Char(key)}.").join("")
  supplies = keys.map(key => "dye {Char(key)} 1\n").join("")
  level = "yxyx{"a".repeat(80)}yxyx\n....{teeth}....\nstart 1 5\ndye x 2\ndye y 2\n{supplies}"
  expect not may_have_enough(circuit_of(level), 100_000)
}
