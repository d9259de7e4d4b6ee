import random
import ./bits { Bits }
import ./board { Board }
import ./estimate { can_finish }
import ./helpers { letters, puzzle_of }
import ./model { Recipe, random_model }

fn search_of(text: Str) -> Search { Search.new(puzzle_of(text), none) }

fn solved(text: Str) -> Search {
  var search = search_of(text)
  while search.front() is some(front) { search.advance(front.depth, front.rank(), 1000) }
  search
}

test "a map of one region takes no moves" { expect solved("aa").best == List<Dye>() }

test "a scarce dye is saved until it can finish its color" {
  expect solved("bbacb\nstart 1 3\ndye b 1").best.map(moves => letters(moves)) == "cb".bytes
}

test "a level with too little dye has no solution" { expect solved("abcb\ndye b 1").best is none }

test "forced moves aren't tried in other orders" {
  expect solved(".b.\ncad\n.e.\nstart 2 2").sifted == 3
}

test "it finds a solution that's as short as the model's" (recipe: Recipe) {
  model = recipe.model()
  best = solved(model.text()).best
  expect best.map(moves => Int(moves.size)) == model.shortest()
  if best is some(moves) { expect model.is_solution(letters(moves)) }
}

test "the lower bound holds, whatever order the states are taken in" (recipe: Recipe) {
  model = recipe.model()
  shortest = model.shortest()
  var search = search_of(model.text()), rng = random.new(recipe.seed)
  while search.front() is some(front) {
    if shortest is some(moves) { expect front.bound <= moves }
    depth = rng.below(search.depth_count())
    search.advance(depth, search.cutoff(depth, 1 + rng.below(3)), 1 + rng.below(3))
  }

  expect search.best.map(moves => Int(moves.size)) == shortest
}

fn replay(board: Board<2>, moves: [Dye]) -> Bits<2> {
  var position = board.position(board.start)
  for dye in moves {
    color = board.colors.first_where(each => each.dye == dye) else panic("the dye is on the map")
    position = board.play(position, color) else panic("the move can be made")
  }

  position.state
}

test "each state that leaves the queue is kept, or covered by one that's kept at its depth" {
  var rng = random.new(each(0..5))
  var model = random_model(edit rng, 9, 9, 5, true)
  model.supplies = Map.of_pairs([(u8('a'), 5), (u8('b'), 5)])
  var search = search_of(model.text())
  board = Board.new<2>(puzzle_of(model.text()))
  while search.front() is some(front) {
    depth = front.depth
    rows = search.rows_of(depth, search.layers[depth].take_up_to(front.rank(), 700))
    states = rows.all().map(row => {
      replay(board, search.expander.circuit.moves_in(rows.mask_at(row), depth))
    })

    survivors = search.survivors_of(rows, rows.all())
    expect states.all(taken => survivors.any(row => states[row].covers(taken)))
    search.expand_rows(depth, rows, survivors)
  }

  expect search.dropped > 0
}

// The solution to beat is one move too long, so a hurdle that's too high would hide the par.
test "hurdles don't change the par, with or without scarce dyes" {
  var rng = random.new(each(0..4))
  var model = random_model(edit rng, 11, 11, 6, each(false, true))
  for letter in each("", "ab").bytes { model.supplies[letter] = 4 }
  shortest = solved(model.text()).best else panic("there's enough dye")

  puzzle = puzzle_of(model.text())
  var search = Search.new(puzzle, shortest + [Dye(5)])
  search.begin_studying()
  while search.front() is some(front) {
    search.study_work = min_work
    search.advance(front.depth, front.rank(), 1000)
  }

  board = Board.new<4>(puzzle)
  expect search.best is some(moves)
    and model.is_solution(letters(moves))
    and not can_finish(board, board.position(board.start), moves.size - 1)
}
