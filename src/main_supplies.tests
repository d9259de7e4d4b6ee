// The table that --supplies prints, with and without --known.
import server/scenarios { CommandResult }
import ./command { dyemap, keep, printed, refusal, solution_in }
import ./helpers { FakeMemory }
import ./memory { Memory }
import ./model { Recipe }

test "--supplies shows the par at every supply of each dye" with scenarios {
  expected = """
    map:      14 cells in 12 regions
    par:      11 (proved shortest)
    solution: a a c b c c b c a a a
    greedy:   stuck after 9 moves, with 2 cells left
              b b b c c c a a a
    search:   31 states sifted, 3 dropped as surpassed
    uses:     a 5, b 2, c 4
    dye a:    0 to 2: none (there isn't enough dye for any solution)
              3 to 4: 12 (proved shortest)
              5 or more: 11 (proved shortest) <- this level
    dye b:    0 to 1: none (there isn't enough dye for any solution)
              2 to 3: 11 (proved shortest) <- this level
              4 or more: 10 (proved shortest)
    dye c:    0 to 2: none (there isn't enough dye for any solution)
              3 or more: 11 (proved shortest) <- this level
    """
  expect dyemap("--supplies", "dye b 3\nbAb.A\nBcCca\nBbbCb\n") == printed(0, expected)
}

test "a dye's rows may reach far below what the solution uses" with scenarios {
  expected = """
    map:      66 cells in 51 regions
    par:      12 (proved shortest)
    solution: g r g b b y r g y b g r
    greedy:   stuck after 15 moves, with 1 cell left
              g r b y g b b r y g b r y g b
    search:   59 states sifted, 10 dropped as surpassed
    uses:     b 3, g 4, r 3, y 2
    dye b:    0 to 2: none (there isn't enough dye for any solution)
              3 or more: 12 (proved shortest) <- this level
    dye g:    0: none (there isn't enough dye for any solution)
              1 or more: 12 (proved shortest) <- this level
    dye r:    0: none (there isn't enough dye for any solution)
              1 or more: 12 (proved shortest) <- this level
    dye y:    0: none (there isn't enough dye for any solution)
              1 or more: 12 (proved shortest) <- this level
    """
  expect dyemap("--supplies", keep) == printed(0, expected)
}

test "an unsolvable level's table says which dye to add" with scenarios {
  expected = """
    map:      16 cells in 8 regions
    par:      none (there isn't enough dye for any solution)
    greedy:   stuck after 4 moves, with 1 cell left
              a b c a
    search:   0 states sifted, 0 dropped as surpassed
    dye a:    0 or more: none (there isn't enough dye for any solution) <- this level
    dye b:    0 to 1: none (there isn't enough dye for any solution) <- this level
              2 or more: 4 (proved shortest)
    dye c:    0 to 1: none (there isn't enough dye for any solution) <- this level
              2 or more: 5 (proved shortest)
    """
  expect dyemap("--supplies", "dye b 1\ndye c 1\nccbb\naabc\nacac\naacb\n") == printed(1, expected)
}

test "the table has no par if two dyes are each too scarce" with scenarios {
  expected = """
    map:      3 cells in 3 regions
    par:      none (there isn't enough dye for any solution)
    greedy:   stuck after 1 move, with 2 cells left
              g
    search:   0 states sifted, 0 dropped as surpassed
    dye b:    0 or more: none (there isn't enough dye for any solution) <- this level
    dye g:    0 or more: none (there isn't enough dye for any solution) <- this level
    """
  expect dyemap("--supplies", "dye g 1\ndye b 0\nrGb\n") == printed(1, expected)
}

test "the table lists only the dyes that some region needs" with scenarios {
  expected = """
    map:      4 cells in 4 regions
    par:      3 (proved shortest)
    solution: g b g
    greedy:   3 moves, which matches par
              g b g
    search:   0 states sifted, 0 dropped as surpassed
    uses:     b 1, g 2
    dye b:    0: none (there isn't enough dye for any solution)
              1 or more: 3 (proved shortest) <- this level
    dye g:    0 to 1: none (there isn't enough dye for any solution)
              2 or more: 3 (proved shortest) <- this level
    """
  expect dyemap("--supplies", "dye g 1000\ndye y 0\nRgbg\n") == printed(0, expected)
}

test "a map that's already one color has an empty table" with scenarios {
  expected = """
    map:      2 cells in 1 region
    par:      0 (proved shortest)
    greedy:   0 moves, which matches par
    search:   0 states sifted, 0 dropped as surpassed
    """
  expect dyemap("--supplies", "dye r 0\nRR\n") == printed(0, expected)
}

test "a level that's refused gets no table" with scenarios {
  expect dyemap("--supplies", "rgb\ngb\n") == refusal("line 2: this row isn't as long as the first")
}

test "the table is what rerunning the model gives, after the usual report" (recipe: Recipe)
    with scenarios {
  model = recipe.model()
  usual = dyemap("", model.text())
  moves = solution_in(usual.stdout)
  expect dyemap("--supplies", model.text())
    == CommandResult { ..usual, stdout: usual.stdout + model.supply_table(moves) }
}

test "a table that its limits stop says what's known, and that it isn't all proved" with scenarios {
  expected = """
    uses:     b 2, c 1
    dye b:    0: none (there isn't enough dye for any solution)
              1: unknown (no solution found; the shortest would be at least 2)
              2 or more: 3 (best found; the shortest is at least 2) <- this level
    dye c:    0: none (there isn't enough dye for any solution)
              1 or more: 3 (best found; the shortest is at least 2) <- this level
    table:    not all proved
    """
  for limit in ["--states 0", "--time 0s"] {
    expect dyemap("trap --supplies {limit}") == printed(0, dyemap("trap {limit}").stdout + expected)
  }
}

test "a table that memory stops says so" with scenarios, Memory = FakeMemory { megabytes: 999 } {
  run = dyemap("trap --supplies")
  expect run.exit_code == 0 and run.stdout.starts_with(dyemap("trap").stdout)
  expect run.stdout.ends_with("\ntable:    not all proved (stopped by --memory)\n")
}

test "the table goes on from a report with known moves" with scenarios {
  expected = """
    map:      12 cells in 9 regions
    par:      6 (proved shortest)
    solution: a a b a c b
    greedy:   7 moves, 1 over par (+17%)
              a c b b c a a
    search:   0 states sifted, 0 dropped as surpassed
    uses:     a 3, b 2, c 1
    dye a:    0 to 1: none (there isn't enough dye for any solution)
              2: 7 (proved shortest)
              3 or more: 6 (proved shortest) <- this level
    dye b:    0 to 1: none (there isn't enough dye for any solution)
              2 or more: 6 (proved shortest) <- this level
    dye c:    0: none (there isn't enough dye for any solution)
              1 or more: 6 (proved shortest) <- this level
    """
  expect dyemap("--known 'a a b a c b' --supplies", "baaa\nBcAb\nbcbc\n") == printed(0, expected)
}

test "known moves give a row its par, though the report has a shorter solution" with scenarios {
  expected = """
    map:      9 cells in 8 regions
    par:      6 (proved shortest)
    solution: a c a b b c
    greedy:   6 moves, which matches par
              a c a b b c
    search:   0 states sifted, 0 dropped as surpassed
    uses:     a 2, b 2, c 2
    dye a:    0 to 1: none (there isn't enough dye for any solution)
              2 or more: 6 (proved shortest) <- this level
    dye b:    0 to 1: none (there isn't enough dye for any solution)
              2 or more: 6 (proved shortest) <- this level
    dye c:    0: none (there isn't enough dye for any solution)
              1: 7 (best found; the shortest is at least 6)
              2 or more: 6 (proved shortest) <- this level
    table:    not all proved
    """
  expect dyemap("--known abacbab --states 0 --supplies", "Cab\nAcc\ncBa\n") == printed(0, expected)
}

test "known moves that meet a row's bound settle it" with scenarios {
  expected = """
    map:      12 cells in 8 regions
    par:      5 (proved shortest)
    solution: a b a a b
    greedy:   5 moves, which matches par
              a b a a b
    search:   0 states sifted, 0 dropped as surpassed
    uses:     a 3, b 2
    dye a:    0 to 1: none (there isn't enough dye for any solution)
              2: 6 (proved shortest)
              3 or more: 5 (proved shortest) <- this level
    dye b:    0 to 1: none (there isn't enough dye for any solution)
              2 or more: 5 (proved shortest) <- this level
    """
  expect dyemap("--known bbbaba --states 0 --supplies", "dye b 4\nccba\nbaBA\naabA\n")
    == printed(0, expected)
}
