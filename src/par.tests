test "the shorter solution is kept, and is proved if it meets the bound" {
  expect Par.undecided(5).with_solution(8) == :best_found(8, 5)
  expect Par.best_found(8, 5).with_solution(9) == :best_found(8, 5)
  expect Par.best_found(8, 5).with_solution(5) == :shortest(5)
  expect Par.shortest(5).with_solution(6) == :shortest(5)
}

test "the higher bound is kept, and proves a solution that meets it" {
  expect Par.undecided(5).with_bound(:best_found(9, 6)) == :undecided(6)
  expect Par.undecided(5).with_bound(:unsolvable) == :unsolvable
  expect Par.best_found(8, 5).with_bound(:undecided(4)) == :best_found(8, 5)
  expect Par.best_found(8, 5).with_bound(:shortest(8)) == :shortest(8)
  expect Par.unsolvable.with_bound(:shortest(8)) == :unsolvable
}
