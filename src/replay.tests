import ./games { larger_model, random_games }
import ./helpers { block_of }

test "a block that's stripped of its dips comes back as it was" {
  (seed, depth) = (each(0..15), each(0, 3, 20))
  games = random_games(larger_model(seed), seed, 20, depth)
  if games.played.is_empty() { return }

  block = block_of(games.played.map(game => games.mask_of(game)))
  stored = Stored.new(games.circuit, block, threshold: 0)
  expect stored is :stripped(_, _) and stored.layout() == block.layout
  expect stored.with_block(games.circuit, depth, restored => restored == block)
}
