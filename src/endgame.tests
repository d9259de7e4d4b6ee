import random
import ./bits { Bits }
import ./games { random_games }
import ./model { random_model }

// Each position is asked about with every number of moves, and each cut is then tried on them all.
fn check_endgames(seed: Int, side: Int, colors: Int, has_two_dips: Bool) {
  var rng = random.new(seed)
  games = random_games(
    random_model(edit rng, side, side, colors, has_two_dips),
    seed,
    10,
    1 + seed % side,
  )
  board = Board.new<8>(games.circuit)
  positions = games.played.map(game => board.position(games.mask_of(game)))
  shortest = games.played.map(
    game => games.board.shortest_from(game.position) else panic("no dye is scarce")
  )
  var libraries = List.filled(40, Library.new<8>())
  for at, position in positions {
    var analyst = Analyst.new(board, libraries, 1_000_000)
    for moves in 0..=shortest[at] {
      cut = analyst.judge(position, moves)
      expect (cut is none) == (moves == shortest[at])
      if cut is some(found) { expect found.holds_back(position) }
    }

    found = take analyst.found
    for moves, cuts in found {
      for cut in cuts {
        for other, needed in shortest {
          expect needed > moves or not cut.holds_back(positions[other])
        }

        libraries[moves].add(cut)
      }
    }
  }
}

test "an endgame is refuted exactly when it can't be won" (seed: u32, has_two_dips: Bool) {
  check_endgames(seed, 3 + seed % 2, 2 + seed % 3, has_two_dips)
}

test "an endgame on a larger map is refuted exactly when it can't be won" {
  check_endgames(each(0..8), 6, each(4, 5), each(false, true))
}

// Tries every move from the best position that the cut holds back, which real play may never reach.
fn can_beat(board: Board<8>, cut: Cut<8>, moves: Int) -> Bool {
  reach = board.all_dips.without(cut.dips)
  var positions: List<Position<8>> = [
    Position { made: Bits.empty<8>(), reach, unfinished: cut.colors },
  ]
  for _ in 0..moves {
    for position in positions.take() {
      for color in 0..board.color_count() {
        positions.push_unique(Position {
          ..board.play(position, :color(color)),
          made: position.made,
        })
      }
    }
  }

  positions.any(position => position.unfinished == 0)
}

test "a cut holds for every position behind it" {
  var rng = random.new(each(0..10))
  games = random_games(random_model(edit rng, 5, 5, 4, each(false, true)), 1, 1, 0)
  (board, libraries) = (Board.new<8>(games.circuit), List.filled(12, Library.new<8>()))
  var analyst = Analyst.new(board, libraries, 1_000_000)
  for moves in 0..12 {
    _ = analyst.judge(board.position(games.circuit.start()), moves)
  }

  for moves, cuts in analyst.found { expect not cuts.any(cut => can_beat(board, cut, moves)) }
}

test "an analyst stops when its work runs out" {
  var rng = random.new(1)
  games = random_games(random_model(edit rng, 20, 20, 6, false), 1, 1, 0)
  (board, libraries) = (Board.new<8>(games.circuit), List.filled(40, Library.new<8>()))
  var analyst = Analyst.new(board, libraries, 100)
  expect analyst.judge(board.position(games.circuit.start()), 30) fails OutOfWork {}
}
