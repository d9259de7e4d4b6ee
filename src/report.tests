fn excess(greedy_moves: Size, par: Size) -> Text {
  greedy_text(Greedy { moves: List.filled(greedy_moves, Dye(0)), cells_left: 0 }, par)
}

test "greedy play's excess is rounded to the nearest percent, and a half goes up" {
  expect excess(4, 3) == "4 moves, 1 over par (+33%)"
  expect excess(5, 3) == "5 moves, 2 over par (+67%)"
  expect excess(9, 8) == "9 moves, 1 over par (+13%)"
}
