// The report, its exit codes and the limits. The command's other tests are in main_level.tests,
// main_known.tests and main_supplies.tests.
import server/scenarios { run_command, start_command, write_file }
import ./command { dyemap, entry, printed, solution_in, trap, with_machine }
import ./helpers { FakeMemory }
import ./memory { Memory }
import ./model { Recipe }

test "a report has a par, a solution and how greedy play does" with scenarios {
  expected = """
    map:      5 cells in 4 regions
    par:      2 (proved shortest)
    solution: c b
    greedy:   3 moves, 1 over par (+50%)
              b c b
    search:   1 state sifted, 0 dropped as surpassed
    """
  expect dyemap("trap") == printed(0, expected)
  expect dyemap("", trap) == printed(0, expected)
}

test "a level can have a comment, a start, a supply, holes and two-dip cells" with scenarios {
  cove = "# A cove\nstart 1 1\ndye a 3\n\nc.ac\nBbaC\n.abB\n"
  expected = """
    map:      10 cells in 9 regions
    par:      8 (proved shortest)
    solution: b b b a c c b b
    greedy:   9 moves, 1 over par (+13%)
              b b b a c b c b b
    search:   7 states sifted, 0 dropped as surpassed
    """
  with_machine(() => {
    write_file("cove.txt", cove)
    expect run_command("cove.txt") == printed(0, expected)
  })
}

test "a two-dip region takes the same dye twice" with scenarios {
  expected = """
    map:      4 cells in 3 regions
    par:      4 (proved shortest)
    solution: c c b b
    greedy:   4 moves, which matches par
              c c b b
    search:   0 states sifted, 0 dropped as surpassed
    """
  expect dyemap("", "start 1 2\nBaCC\n") == printed(0, expected)
}

test "a map that's already one color has a par of 0" with scenarios {
  expected = """
    map:      1 cell in 1 region
    par:      0 (proved shortest)
    greedy:   0 moves, which matches par
    search:   0 states sifted, 0 dropped as surpassed
    """
  expect dyemap("", "A") == printed(0, expected)
}

test "a level with too little dye has no par" with scenarios {
  expected = """
    map:      4 cells in 4 regions
    par:      none (there isn't enough dye for any solution)
    greedy:   stuck after 2 moves, with 1 cell left
              b c
    search:   0 states sifted, 0 dropped as surpassed
    """
  expect dyemap("", "abcb\ndye b 1") == printed(1, expected)
}

// The proofs start after a level is read, and end before the report is written.
test "what's printed for a level's text is true of its cells" (recipe: Recipe) with scenarios {
  model = recipe.model()
  run = dyemap("", model.text())
  moves = solution_in(run.stdout)
  if model.shortest() is some(par) {
    expect run.exit_code == 0 and entry(run.stdout, "par:") == "{par} (proved shortest)"
    expect moves.size == par and model.is_solution(moves)
  } else {
    expect run.exit_code == 1 and moves.is_empty()
    expect entry(run.stdout, "par:") == "none (there isn't enough dye for any solution)"
  }
}

test "output that's lost is reported" with scenarios {
  with_machine(() => {
    process = start_command("trap")
    process.close_output()
    expect process.wait_for_exit(1m) == 3
  })
}

test "a par that isn't proved is labeled as best found" with scenarios {
  expected = """
    map:      5 cells in 4 regions
    par:      3 (best found; the shortest is at least 2)
    solution: b c b
    greedy:   3 moves, which matches par
              b c b
    search:   0 states sifted, 0 dropped as surpassed
    """
  expect dyemap("trap --states 0") == printed(0, expected)
  expect dyemap("trap --time 0s") == printed(0, expected)
}

test "a search that's stopped early doesn't call a level unsolvable" with scenarios {
  expected = """
    map:      5 cells in 4 regions
    par:      unknown (no solution found; the shortest would be at least 2)
    greedy:   stuck after 2 moves, with 1 cell left
              b c
    search:   0 states sifted, 0 dropped as surpassed
    """
  expect dyemap("--states 0", "{trap}dye b 1") == printed(4, expected)
}

test "a stop by memory is reported like one by time, and says so"
    with scenarios, Memory = FakeMemory { megabytes: 999 } {
  (input, exit_code) = each((trap, u8(0)), ("{trap}dye b 1", u8(4)))
  timed = dyemap("--time 0s", input).stdout
  expect timed.ends_with(" surpassed\n")
  expect dyemap("", input) == printed(exit_code, "{timed.trim_end()} (stopped by --memory)")
  expect dyemap("--states 0", input).stdout == timed
  expect entry(dyemap("--memory 2000", input).stdout, "par:") == "2 (proved shortest)"
}

test "--memory is a whole number from 100 to 1,000,000" with scenarios {
  expected = """
    map:      3 cells in 3 regions
    par:      2 (proved shortest)
    solution: g b
    greedy:   2 moves, which matches par
              g b
    search:   0 states sifted, 0 dropped as surpassed
    """
  for limit in [100, 1_000_000] {
    expect dyemap("--memory {limit}", "rgb\n") == printed(0, expected)
  }

  for limit in ["99", "1000001", "0", "-100", "100.5", "1e3", "100M", ""] {
    run = dyemap("--memory {limit}", "rgb\n")
    expect run.exit_code == 2 and run.stdout.is_empty() and run.stderr.contains("--memory")
  }
}
