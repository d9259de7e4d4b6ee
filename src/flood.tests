import ./estimate { fewest_moves }
import ./games { larger_model, random_games }
import ./helpers { block_of, puzzle_of }
import ./lanes { first_lanes, lane_count }
import ./model { Model, Recipe }

fn check_flood(model: Model, seed: Int, depth: Int, limit: Size) {
  games = random_games(model, seed, 12, depth)
  if games.played.is_empty() { return }

  (board, circuit) = (games.board, games.circuit)
  block = block_of(games.played.map(game => games.mask_of(game)))
  hurdles = Hurdles.new()
  flood = Flood.new(circuit, block)
  for number, color in board.colors {
    var lanes = no_lanes, expected: List<Size?> = List.filled(lane_count, none)
    for lane, game in games.played {
      dips = game.position.open_dips().intersection(color.dips)
      expect flood.dipping_lanes(number).has(lane) != dips.is_empty()
      expect flood.forced_lanes(proof_only(circuit), number).has(lane)
        == game.position.forces(color)
      child = board.play(game.position, color) else continue
      lanes.add(lane)
      if fewest_moves(board, child) is some(moves) and moves <= limit { expected[lane] = moves }
    }

    var found: List<Size?> = List.filled(lane_count, none)
    for moves in flood.children(circuit, number, lanes, Target { moves: limit, hurdles }) {
      for child in moves.children { found[child.lane()] = moves.estimate }
    }

    expect found == expected
  }
}

test "each lane gets the plain estimate" (recipe: Recipe, depth: u8, limit: u8) {
  check_flood(recipe.model(), recipe.seed, depth % 5, limit % 16)
}

test "each lane gets the plain estimate on larger maps" {
  seed = each(0..20)
  (depth, limit) = each((2, 1000), (8, 20), (14, 8))
  check_flood(larger_model(seed), seed, depth, limit)
}

test "a distance adds up the dips that are still closed after each move" {
  (circuit, hurdles) = (Circuit.new(puzzle_of("abcbcb")), Hurdles.new())
  flood = Flood.new(circuit, block_of([circuit.start()]))
  moves = flood.children(circuit, 0, first_lanes(1), Target { moves: 9, hurdles })
  expect moves[0].children[0].distance() == 3 + 2 + 1
}
