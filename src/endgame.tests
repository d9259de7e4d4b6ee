import random
import ./games { random_games }
import ./model { random_model }

// Each position is asked about with every number of moves, and each cut is then tried on them all.
fn check_endgames(seed: Int, side: Int, colors: Int, has_two_dips: Bool) {
  var rng = random.new(seed)
  games = random_games(
    random_model(edit rng, side, side, colors, has_two_dips),
    seed,
    10,
    1 + seed % side,
  )
  board = Board.new<8>(games.circuit)
  positions = games.played.map(game => board.position(games.mask_of(game)))
  shortest = games.played.map(
    game => games.board.shortest_from(game.position) else panic("no dye is scarce")
  )
  var libraries = List.filled(40, Library.new<8>())
  for at, position in positions {
    var analyst = Analyst.new(board, libraries, 1_000_000)
    for moves in 0..=shortest[at] {
      cut = analyst.judge(position, moves)
      expect (cut is none) == (moves == shortest[at])
      if cut is some(found) { expect found.holds_back(position) }
    }

    found = take analyst.found
    for moves, cuts in found {
      for cut in cuts {
        for other, needed in shortest {
          expect needed > moves or not cut.holds_back(positions[other])
        }

        libraries[moves].add(cut)
      }
    }
  }
}

test "an endgame is refuted exactly when it can't be won" (seed: u32, has_two_dips: Bool) {
  check_endgames(seed, 3 + seed % 2, 2 + seed % 3, has_two_dips)
}

test "so it is on larger maps" { check_endgames(each(0..8), 6, each(4, 5), each(false, true)) }

test "it stops when its work runs out" {
  var rng = random.new(1)
  games = random_games(random_model(edit rng, 20, 20, 6, false), 1, 1, 0)
  (board, libraries) = (Board.new<8>(games.circuit), List.filled(40, Library.new<8>()))
  var analyst = Analyst.new(board, libraries, 100)
  expect analyst.judge(board.position(games.circuit.start()), 30) fails OutOfWork {}
}
