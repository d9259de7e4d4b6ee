import random
import ./bits { Bits }
import ./board { Board, Position }
import ./circuit { bits_needed }
import ./estimate { can_finish }
import ./helpers { letters, puzzle_of }
import ./hurdles { Hurdle }
import ./model { Model, Recipe, random_model }
import ./reference { shortest_solution }

fn search_of(text: Str) -> Search { Search.new(puzzle_of(text), none) }

fn solved(text: Str) -> Search {
  var search = search_of(text)
  while search.front() is some(front) { search.advance(front.depth, front.rank(), 1000) }
  search
}

test "a map of one region takes no moves" { expect solved("aa").best == List<Dye>() }

test "a scarce dye is saved until it can finish its color" {
  expect solved("bbacb\nstart 1 3\ndye b 1").best.map(moves => letters(moves)) == "cb".bytes
}

test "a level with too little dye has no solution" { expect solved("abcb\ndye b 1").best is none }

test "forced moves aren't tried in other orders" {
  expect solved(".b.\ncad\n.e.\nstart 2 2").sifted == 3
}

test "the search finds a solution that's as short as the model's" (recipe: Recipe) {
  model = recipe.model()
  best = solved(model.text()).best
  expect best.map(moves => Int(moves.size)) == model.shortest()
  if best is some(moves) { expect model.is_solution(letters(moves)) }
}

test "the lower bound holds, whatever order the states are taken in" (recipe: Recipe) {
  model = recipe.model()
  shortest = model.shortest()
  var search = search_of(model.text()), rng = random.new(recipe.seed)
  while search.front() is some(front) {
    if shortest is some(moves) { expect front.bound <= moves }
    depth = rng.below(search.depth_count())
    search.advance(depth, search.cutoff(depth, 1 + rng.below(3)), 1 + rng.below(3))
  }

  expect search.best.map(moves => Int(moves.size)) == shortest
}

fn replay(board: Board<2>, moves: [Dye]) -> Bits<2> {
  var position = board.position(board.start)
  for dye in moves {
    color = board.colors.first_where(each => each.dye == dye) else panic("the dye is on the map")
    position = board.play(position, color) else panic("the move can be made")
  }

  position.state
}

test "each state that leaves the queue is kept, or covered by one that's kept at its depth" {
  var rng = random.new(each(0..5))
  var model = random_model(edit rng, 9, 9, 5, true)
  model.supplies = Map.of_pairs([(u8('a'), 5), (u8('b'), 5)])
  var search = search_of(model.text())
  board = Board.new<2>(puzzle_of(model.text()))
  while search.front() is some(front) {
    depth = front.depth
    rows = search.rows_of(depth, search.layers[depth].take_up_to(front.rank(), 700))
    states = rows.all().map(row => {
      replay(board, search.expander.circuit.moves_in(rows.mask_at(row), depth))
    })

    survivors = search.survivors_of(rows, rows.all())
    expect states.all(taken => survivors.any(row => states[row].covers(taken)))
    search.expand_rows(depth, rows, survivors)
  }

  expect search.dropped > 0
}

// The solution to beat is one move too long, so a hurdle that's too high would hide the par.
test "hurdles don't change the par, with or without scarce dyes" {
  var rng = random.new(each(0..4))
  var model = random_model(edit rng, 11, 11, 6, each(false, true))
  for letter in each("", "ab").bytes { model.supplies[letter] = 4 }
  shortest = solved(model.text()).best else panic("there's enough dye")

  puzzle = puzzle_of(model.text())
  var search = Search.new(puzzle, shortest + [Dye(5)])
  search.begin_studying()
  while search.front() is some(front) {
    search.study_work = min_work
    search.advance(front.depth, front.rank(), 1000)
  }

  board = Board.new<4>(puzzle)
  expect search.best is some(moves)
    and model.is_solution(letters(moves))
    and not can_finish(board, board.position(board.start), moves.size - 1)
}

// Searches with a solution to beat that's `slack` moves too long, and studies at every step.
// Wherever it might be stopped, its lowest bound has to be true, and in the end it has to find a
// par.
fn studied(text: Str, shortest: [Dye], slack: Size) -> Search {
  var search = Search.new(puzzle_of(text), shortest + List.filled(slack, Dye(25)))
  search.begin_studying()
  while search.front() is some(front) {
    expect front.bound <= shortest.size
    search.study_work = min_work
    search.advance(front.depth, front.rank(), 1000)
  }

  expect search.best?.size == shortest.size

  // A false hurdle seldom costs the par, so some are tried by themselves.
  board = Board.new<32>(puzzle_of(text))
  for moves, hurdles in search.hurdles.by_moves {
    for hurdle in hurdles.last_items(2) {
      expect not can_finish(board, farthest_behind(board, hurdle), moves)
    }
  }

  search
}

// Makes one dip after another, for as long as the position doesn't clear the hurdle.
fn farthest_behind(board: Board<32>, hurdle: Hurdle) -> Position<32> {
  var position = board.position(board.start), tried = Bits.empty<32>()
  while position.open_dips().without(tried).lowest() is some(dip) {
    var single = Bits.empty<32>()
    single.add(dip)
    tried.add(dip)
    next = board.with_dips(position, single)
    var clears = hurdle.dips.any(each => next.reach.has(each))
    for number, color in board.colors {
      if ((hurdle.colors >> number) & 1) == 1 and next.state.covers(color.dips) { clears = true }
    }

    if not clears { position = next }
  }

  position
}

// Hangs regions of the dye z from the start, which is moved to the corner. One more move takes them
// all. They're numbered before the rest of the map, so they push its dips up into higher bits.
fn with_teeth(model: Model, count: Int) -> Model {
  var rows = model.rows.map(row => "..".repeat(count) + row)
  rows[0] = model.rows[0][..1].repeat(2 * count) + model.rows[0]
  rows[1] = "z.".repeat(count) + model.rows[1]
  Model { ..model, rows, start: (0, 0) }
}

test "the par and the lower bound hold with hurdles, at the edges of each course's masks" {
  set_time_limit(120s)
  (seed, slack) = each((0, 1), (2, 3))
  var rng = random.new(seed)
  model = Model { ..random_model(edit rng, 11, 11, 6, true), start: (0, 0) }
  shortest = shortest_solution<4>(model) else panic("no dye is scarce")
  (dips, words) =
    each((512, 8), (513, 16), (560, 16), (1024, 16), (1025, 32), (1570, 32), (2048, 32))
  text = with_teeth(model, dips - bits_needed(puzzle_of(model.text()))).text()
  search = studied(text, shortest + [Dye(25)], slack)
  expect (words, search.tutor) is (8, some(:narrow(_)))
    | (16, some(:medium(_)))
    | (32, some(:wide(_)))
  expect search.hurdles != Hurdles.new()
}

test "the par and the lower bound hold with hurdles, on a map of noise that has over 512 dips" {
  var rng = random.new(1)
  model = random_model(edit rng, 32, 32, 4, false)
  search =
    studied(model.text(), shortest_solution<16>(model) else panic("no dye is scarce"), each(1, 3))
  expect search.tutor is some(:medium(_)) and search.hurdles != Hurdles.new()
}
