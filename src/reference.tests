// A second solver, for maps that are too large for the model. It takes one state at a time, depth
// first, and has no lanes, no queue, no dominance and no hurdles.
import random
import ./board { Board, Position }
import ./estimate { fewest_moves, has_enough }
import ./helpers { puzzle_of }
import ./level { Dye }
import ./model { Model, Recipe, random_model }

// `too_few` has the most moves that each state has failed to finish in.
type Reference<n> { board: Board<n>, too_few: Map<List<u64>, Int> }

// Returns none if the level can't be solved. It has to fit in n words.
pub fn shortest_solution<n>(model: Model) -> List<Dye>? {
  if solution_within<n>(model, 64 * n) is none { return none }
  var moves = 0
  loop {
    if solution_within<n>(model, moves) is some(solution) { return solution }
    moves += 1
  }
}

fn solution_within<n>(model: Model, moves: Int) -> List<Dye>? {
  board = Board.new<n>(puzzle_of(model.text()))
  start = board.position(board.start)
  var reference = Reference { board, too_few: Map() }
  reference.finish(start, moves).map(backward => backward.reversed())
}

// Returns the moves with the last one first.
fn Reference.finish<n>(edit self, position: Position<n>, moves: Int) -> List<Dye>? {
  state = position.state.words.list()
  if moves <= (@too_few.get(state) else -1) { return none }
  @too_few[state] = moves
  needed = try fewest_moves(@board, position)
  if needed > moves { return none }
  if needed == 0 { return List<Dye>() }

  forced = @board.colors.find_where(color => position.forces(color))
  for number in 0..@board.colors.size {
    if number != (forced else number) { continue }
    next = @board.play(position, @board.colors[number]) else continue
    if not has_enough(@board, next, @board.colors[number]) { continue }
    rest = @finish(next, moves - 1) else continue
    return rest + [@board.colors[number].dye]
  }

  none
}

test "the reference agrees with the model" (recipe: Recipe) {
  model = recipe.model()
  expect shortest_solution<2>(model).map(moves => Int(moves.size)) == model.shortest()
}

test "the reference agrees with the model on six dyes, where few moves are forced" {
  var rng = random.new(each(0..4))
  var model = random_model(edit rng, 4, 5, 6, true)
  for letter in each("", "abcdef").bytes { model.supplies[letter] = 2 }
  expect shortest_solution<2>(model).map(moves => Int(moves.size)) == model.shortest()
}
