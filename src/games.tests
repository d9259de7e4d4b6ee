// Random games on the plain board, for the circuit to be compared with.
import random
import ./board { Board, Position }
import ./circuit { Circuit }
import ./helpers { puzzle_of }
import ./level { Dye }
import ./mask { Mask }
import ./model { Model, random_model }

pub data Played { position: Position<16>, moves: List<Dye> }

pub data Games { board: Board<16>, circuit: Circuit, played: List<Played> }

// Tries to play `count` games for `depth` moves, and leaves out those that end sooner.
pub fn random_games(model: Model, seed: Int, count: Int, depth: Int) -> Games {
  puzzle = puzzle_of(model.text())
  board = Board.new<16>(puzzle)
  var rng = random.new(seed), played = List<Played>()
  for _ in 0..count {
    var game = Played { position: board.position(board.start), moves: [] }
    for _ in 0..4 * depth * board.colors.size {
      if game.moves.size == depth { break }
      game = game.after(board, rng.below(board.colors.size)) else continue
    }

    if game.moves.size == depth { played.push(game) }
  }

  Games { board, circuit: Circuit.new(puzzle), played }
}

pub fn Played.after(self, board: Board<16>, color: Int) -> Played? {
  position = try board.play(@position, board.colors[color])
  Played { position, moves: @moves + [board.colors[color].dye] }
}

pub fn Games.mask_of(self, game: Played) -> Mask {
  var mask = @circuit.empty_mask(game.moves.size)
  game.position.state.each(bit => mask.add(bit))
  for move, dye in game.moves {
    color = @board.colors.count(each => each.dye < dye)
    for digit in 0..5 {
      if ((color >> digit) & 1) == 1 { mask.add(@circuit.move_bit(move) + digit) }
    }
  }

  mask
}

// A map of up to 25 by 25, with few or many colors, of which some may be scarce.
pub fn larger_model(seed: Int) -> Model {
  var rng = random.new(seed)
  (side, colors) = ([8, 12, 25][seed % 3], [2, 3, 4, 6, 26][seed % 5])
  var model = random_model(edit rng, side, side, colors, seed % 4 > 0)
  for letter in "abc".bytes {
    if rng.below(2) == 0 { model.supplies[letter] = 2 + rng.below(side) }
  }

  model
}
