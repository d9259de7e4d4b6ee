import ./games { larger_model, random_games }
import ./helpers { block_of, comb, puzzle_of }
import ./model { Model, Recipe }

test "a bit is needed for each dip, and for each use of a dye that can run out" {
  expect bits_needed(puzzle_of("AbCb")) == 5
  expect bits_needed(puzzle_of("AbCb\ndye b 1\ndye c 2\ndye z 9")) == 6
}

test "a level that needs more than the widest mask is refused" {
  expect check_size(comb(max_bits)) fails TooLarge { bits: 16_385 }
}

fn check_circuit(model: Model, seed: Int, depth: Int) {
  games = random_games(model, seed, 8, depth)
  circuit = games.circuit
  expect circuit.state_bits == bits_needed(puzzle_of(model.text()))
  if games.played.is_empty() { return }

  columns = block_of(games.played.map(game => games.mask_of(game))).unpack(circuit.state_bits)
  for lane, game in games.played {
    if depth == 0 { expect games.mask_of(game) == circuit.start() }
    expect circuit.moves_in(games.mask_of(game), depth) == game.moves

    var made = List<u16>(), reach = circuit.empty_mask(0)
    game.position.state.intersection(games.board.all_dips).each(dip => made.push(u16(dip)))
    circuit.add_neighbors(made, edit reach)
    for dip in 1..circuit.dip_count() {
      expect circuit.open_lanes(columns, dip).has(lane) == game.position.reach.has(dip)
      expect reach.has(dip) == game.position.reach.has(dip)
    }

    for number, color in games.board.colors {
      left = color.tokens.map(tokens => tokens.intersection(game.position.state).count())
      for uses in 1..6 {
        expect circuit.colors[number].lanes_with_uses(columns, uses).has(lane)
          == (uses <= (left else uses))
      }
    }
  }
}

test "the circuit agrees with the plain board" (recipe: Recipe, depth: u8) {
  check_circuit(recipe.model(), recipe.seed, depth % 5)
}

test "the circuit agrees with the plain board on larger maps" {
  seed = each(0..15)
  check_circuit(larger_model(seed), seed, each(3, 25))
}
