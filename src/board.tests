import random
import ./helpers { puzzle_of }
import ./game { Game }
import ./model { Model, Recipe, random_model }

// Returns the position after the moves, or none if one of them can't be made.
fn position_after(board: Board<2>, moves: Str) -> Position<2>? {
  var position = board.position(board.start)
  for letter in moves.bytes {
    color = try board.colors.first_where(each => each.dye == Int(letter - 'a'))
    position = try board.play(position, color)
  }

  position
}

fn surpasses(text: Str, first: Str, second: Str) -> Bool {
  board = Board.new<2>(puzzle_of(text))
  a = position_after(board, first) else panic("the first moves can't be made")
  b = position_after(board, second) else panic("the second moves can't be made")
  a.state.covers(b.state)
}

fn forced_dyes(text: Str) -> List<Dye> {
  board = Board.new<2>(puzzle_of(text))
  board.colors.filter(color => board.position(board.start).forces(color)).map(color => color.dye)
}

test "a bit is needed for each dip, and for each use of a dye that can run out" {
  expect bits_needed(puzzle_of("AbCb")) == 5
  expect bits_needed(puzzle_of("AbCb\ndye b 1\ndye c 2\ndye z 9")) == 6
}

test "a dye that has run out, or would dip nothing, can't be played" {
  board = Board.new<2>(puzzle_of("abcb\ndye b 1"))
  expect position_after(board, "bc") is not none
  expect position_after(board, each("c", "bcb")) is none
}

test "a first dip counts as progress" {
  expect surpasses("Bac\nstart 1 2", "cb", "c") and not surpasses("Bac\nstart 1 2", "c", "b")
}

test "more territory doesn't make up for less dye" {
  expect surpasses("bacbcb\nstart 1 2", "bcb", "cb")
  expect not surpasses("bacbcb\nstart 1 2\ndye b 2", "bcb", "cb")
}

// Returns every sequence of up to `depth` moves that can be made.
fn openings(board: Board<2>, depth: Int) -> List<Text> {
  if depth == 0 { return [""] }
  shorter = openings(board, depth - 1)
  longer = shorter.flat_map(moves => ["a", "b", "c", "d"].map(letter => moves + letter))
  Set.of(shorter + longer).keys().filter(moves => position_after(board, moves) is not none)
}

test "a mask covers another exactly when it has as much progress and dye" (recipe: Recipe) {
  model = recipe.model()
  puzzle = puzzle_of(model.text())
  board = Board.new<2>(puzzle)
  scarce = "abcd".bytes.filter(letter => token_count(puzzle, Int(letter - 'a')) is not none)
  games = openings(board, 3).map(moves => {
    position = position_after(board, moves) else panic("an opening can be played")
    used = scarce.map(letter => Int(moves.bytes.count(move => move == letter)))
    (position.state, model.dips_after(moves) + used)
  })

  for (first, first_costs) in games {
    for (second, second_costs) in games {
      var is_no_worse = true
      for at, cost in first_costs { is_no_worse = is_no_worse and cost <= second_costs[at] }
      expect first.covers(second) == is_no_worse
    }
  }
}

test "a color is forced when all of its regions touch the patch" {
  expect forced_dyes("bacb\nstart 1 2") == [2]
  expect forced_dyes("BacB\nstart 1 2") == [2] and forced_dyes("Bacd\nstart 1 2") == [1, 2]
}

// Plays the chosen moves on the masks and on the referee's regions, side by side.
fn check_play<n>(model: Model, choices: [u8]) {
  puzzle = puzzle_of(model.text())
  board = Board.new<n>(puzzle)
  var position = board.position(board.start), game = Game.new(puzzle)
  var supplies = copy puzzle.supplies
  for choice in choices {
    expect board.is_finished(position) == (game.cells_left() == 0)
    expect board.position(position.state) == position
    playable = board.colors.filter(color => board.play(position, color) is not none)
    expect playable.map(color => color.dye)
      == [Dye(0), 1, 2, 3].filter(dye => game.gains()[dye].dipped > 0 and supplies[dye] != 0)
    if playable.is_empty() { return }

    color = playable[Int(choice) % playable.size]
    position = board.play(position, color) else panic("it was playable")
    game.play(color.dye)
    if supplies[color.dye] is some(supply) { supplies[color.dye] = supply - 1 }
  }
}

test "the masks agree with the referee" (recipe: Recipe, choices: List<u8>) {
  check_play<2>(recipe.model(), choices)
}

test "so do masks of many words, whether or not their empty words are skipped" {
  var rng = random.new(each(0..5))
  var model = random_model(edit rng, 30, 30, 4, true)
  model.supplies = Map.of_pairs([(u8('a'), 100), (u8('b'), 15), (u8('c'), 70)])
  choices = List.filled_by(300, _ => u8(rng.below(256)))
  check_play<16>(model, choices)
  check_play<32>(model, choices)
}
