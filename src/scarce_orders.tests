import ./helpers { FakeMemory, dyes, letters, puzzle_of }
import ./memory { Memory, Room }
import ./model { Recipe }

const ample = 1 << 30

fn circuit_of(text: Str) -> Circuit { Circuit.new(puzzle_of(text)) }

// One arm needs x y x y, and the other y x y x.
const arms = "yxyxayxyx\nstart 1 5\n"

test "dyes that would each last by themselves may not last together" {
  expect find_solution(circuit_of("{arms}dye x 2\ndye y 2"), ample) is none
  (supplies, moves) = each(("dye x 3\ndye y 2", "xyxyx"), ("dye x 2\ndye y 3", "yxyxy"))
  expect find_solution(circuit_of(arms + supplies), ample) == dyes(moves)
}

test "given the work, the check finds a solution just when the model has one" (recipe: Recipe) {
  model = recipe.model()
  found = find_solution(circuit_of(model.text()), ample)
  expect (found is none) == (model.shortest() is none)
  if found is some(moves) { expect model.is_solution(letters(moves)) }
}

test "when the work runs out, nothing is ruled out" {
  expect find_solution(circuit_of("{arms}dye x 2\ndye y 2"), each(0, 1, 100)) fails OutOfWork {}
}

test "the check follows the longest run of scarce moves that a mask can hold" {
  corridor = circuit_of("a{"bc".repeat(4096)}\ndye b 4095\ndye c 4095")
  expect find_solution(corridor, ample) is none
}

test "moves that finish their colors aren't tried in every order" {
  keys = "bcdefghijklmnopqrstu".bytes
  teeth = keys.map(key => "{Char(key)}.{Char(key)}.").join("")
  supplies = keys.map(key => "dye {Char(key)} 1\n").join("")
  level = "yxyx{"a".repeat(80)}yxyx\n....{teeth}....\nstart 1 5\ndye x 2\ndye y 2\n{supplies}"
  expect find_solution(circuit_of(level), 100_000) is none
}

// Each dye has a corridor that takes all of its uses, so every order can be played to the end. They
// all fail, since there's none of the dye z.
test "however a dozen uses are shared, trying their orders takes little work" {
  var level = "az\na\n", supplies = "dye z 0\n"
  for number, uses in each("66", "444", "345", "3333", "22233", "222222", "111111111111").bytes {
    (dye, count) = (Char(u8('b' + number)), Int(uses - '0'))
    level += "a{"{dye}a".repeat(count)}\na\na{dye}\na\n"
    supplies += "dye {dye} {count}\n"
  }

  rows = level.lines().map(row => row.pad_end(13, '.')).join("\n")
  expect find_solution(circuit_of(supplies + rows), 2_000_000) is none
}

test "the check tries the other moves after a dead end, with hundreds of dips open" {
  teeth = "z.".repeat(256)
  level = "yxyx{"aa".repeat(256)}yxyxz\n....{teeth}.....\nstart 1 5\ndye x 2\ndye y 3\ndye z 1"
  expect find_solution(circuit_of(level), ample) == dyes("yxyxyz")
}

test "even the most scarce moves fit in half of the least memory"
    with Memory = FakeMemory { megabytes: 51 } {
  var room = Room.new(100)
  room.measure()
  expect room.has(memory_need(circuit_of("a{"bc".repeat(4096)}\ndye b 4095\ndye c 4095")))
}
