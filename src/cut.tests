import ./games { larger_model, random_games }

test "a position moves as it does on the plain board" {
  seed = each(0..15)
  games = random_games(larger_model(seed), seed, 3, each(2, 9))
  board = Board.new<16>(games.circuit)
  for game in games.played {
    position = board.position(games.mask_of(game))
    expect position.reach == game.position.reach
    for color in 0..board.color_count() {
      child = game.after(games.board, color) else continue
      expect board.play(position, :color(color)) == board.position(games.mask_of(child))
    }
  }
}

test "what's held back before a move is behind the old cut after it" {
  seed = 3 * each(0..8)
  games = random_games(larger_model(seed), seed, 20, each(3, 8, 14))
  board = Board.new<8>(games.circuit)
  positions = games.played.map(game => board.position(games.mask_of(game)))
  for at, position in positions {
    move = Move.color(at % board.color_count())
    child = board.play(position, move)
    after = board.own_moves_cut(child)
    var before = copy after
    board.step_back(edit before, position, move)
    expect before.holds_back(position)
    for other in positions.filter(each => before.holds_back(each)) {
      expect after.holds_back(board.play(other, move))
      expect board.own_moves(board.play(other, move)) >= board.own_moves(child)
    }

    for other in positions {
      expect board.entrances(before).any(dip => other.reach.has(dip))
        != before.dips.intersection(other.reach).is_empty()
    }
  }
}
