import ./games { Games, Played, larger_model, random_games }
import ./helpers { block_of }

// Returns a family with every move that can be made, and the children that the plain board gets.
fn every_move(games: Games, parents: [Played], depth: Size) -> (Family, List<Mask>) {
  var moves = List<Moves>(), children = List<Mask>(), reach = games.circuit.empty_mask(depth)
  for parent in parents { parent.position.reach.each(dip => reach.add(dip)) }
  for color in 0..games.board.colors.size {
    var playing = List<Child>()
    for lane, parent in parents {
      children.push(games.mask_of(parent.after(games.board, color) else continue))
      playing.push(Child.new(lane, 9))
    }

    moves.push(Moves { color, estimate: 1, children: playing })
  }

  block = Stored.new(games.circuit, block_of(parents.map(parent => games.mask_of(parent))), 40)
  (Family { parents: Frozen.of(Parents { block, reach }), moves }, children)
}

test "the children are those of the plain board, with their moves and what's left of each dye" {
  (seed, depth) = (each(0..15), each(0, 3, 20))
  games = random_games(larger_model(seed), seed, 75, depth)
  if games.played.is_empty() { return }

  made = games.played.chunks(70).map(parents => every_move(games, parents, depth))
  rows = children_of(games.circuit, made.map(pair => pair.0), depth)
  expect List.filled_by(rows.size(), row => rows.mask_at(row)) == made.flat_map(pair => pair.1)
}
