// These tests run the real main on a simulated machine.
import server/scenarios { CommandResult, run_command, start_command }
import ./helpers { FakeMemory }
import ./memory { Memory }
import ./model { Recipe }

// Greedy play takes the two b cells first, and has to come back for the third.
const trap = "bbacb\nstart 1 3\n"

fn with_tool(scene: fn()) {
  scenarios.run(main, autostart: false, files: [("trap", trap)], scene)
}

fn printed(exit_code: u8, lines: Str) -> CommandResult {
  CommandResult { exit_code, stdout: "{lines}\n" }
}

fn refusal(message: Str) -> CommandResult {
  CommandResult { exit_code: 2, stderr: "dyemap: {message}\n" }
}

test "it prints a par, a solution and how greedy play does" with scenarios {
  expected = """
    map:      5 cells in 4 regions
    par:      2 (proved shortest)
    solution: c b
    greedy:   3 moves, 1 over par (+50%)
              b c b
    search:   1 state sifted, 0 dropped as surpassed
    """
  with_tool(() => {
    expect run_command("trap") == printed(0, expected)
    expect run_command("", input: trap) == printed(0, expected)
  })
}

test "a par that isn't proved is labeled as best found" with scenarios {
  expected = """
    map:      5 cells in 4 regions
    par:      3 (best found; the shortest is at least 2)
    solution: b c b
    greedy:   3 moves, which matches par
              b c b
    search:   0 states sifted, 0 dropped as surpassed
    """
  with_tool(() => {
    expect run_command("trap --states 0") == printed(0, expected)
    expect run_command("trap --time 0s") == printed(0, expected)
  })
}

test "a level with too little dye has no par" with scenarios {
  expected = """
    map:      4 cells in 4 regions
    par:      none (there isn't enough dye for any solution)
    greedy:   stuck after 2 moves, with 1 cell left
              b c
    search:   0 states sifted, 0 dropped as surpassed
    """
  with_tool(() => {
    expect run_command("", input: "abcb\ndye b 1") == printed(1, expected)
  })
}

test "a search that's stopped early doesn't call a level unsolvable" with scenarios {
  expected = """
    map:      5 cells in 4 regions
    par:      unknown (no solution found; the shortest would be at least 2)
    greedy:   stuck after 2 moves, with 1 cell left
              b c
    search:   0 states sifted, 0 dropped as surpassed
    """
  with_tool(() => {
    expect run_command("--states 0", input: "{trap}dye b 1") == printed(4, expected)
  })
}

test "a stop by memory is reported like one by time, and says so"
    with scenarios, Memory = FakeMemory { megabytes: 999 } {
  (input, exit_code) = each((trap, u8(0)), ("{trap}dye b 1", u8(4)))
  with_tool(() => {
    timed = run_command("--time 0s", input: input).stdout
    expect timed.ends_with(" surpassed\n")
    expect run_command("", input: input)
      == printed(exit_code, "{timed.trim_end()} (stopped by --memory)")
    expect run_command("--states 0", input: input).stdout == timed
    expect entry(run_command("--memory 2000", input: input).stdout, "par:") == "2 (proved shortest)"
  })
}

test "--memory is a whole number from 100 to 1,000,000" with scenarios {
  expected = """
    map:      3 cells in 3 regions
    par:      2 (proved shortest)
    solution: g b
    greedy:   2 moves, which matches par
              g b
    search:   0 states sifted, 0 dropped as surpassed
    """
  with_tool(() => {
    for limit in [100, 1_000_000] {
      expect run_command("--memory {limit}", input: "rgb\n") == printed(0, expected)
    }

    for limit in ["99", "1000001", "0", "-100", "100.5", "1e3", "100M", ""] {
      run = run_command("--memory {limit}", input: "rgb\n")
      expect run.exit_code == 2 and run.stdout.is_empty() and run.stderr.contains("--memory")
    }
  })
}

test "a map that's already one color has a par of 0" with scenarios {
  expected = """
    map:      1 cell in 1 region
    par:      0 (proved shortest)
    greedy:   0 moves, which matches par
    search:   0 states sifted, 0 dropped as surpassed
    """
  with_tool(() => { expect run_command("", input: "A") == printed(0, expected) })
}

test "bad input is refused" with scenarios {
  with_tool(() => {
    expect run_command("x") == refusal("\"x\": no such file or folder")
    expect run_command("", input: "") == refusal("the map has no colored cells")
    expect run_command("", input: "ab\na") == refusal("line 2: this row isn't as long as the first")
    expect run_command("", input: "a.b") == refusal("holes cut off the cell at row 1, column 3")
    expect run_command("", input: "a{"BC".repeat(4096)}")
      == refusal("the level needs 16385 bits, and a mask holds 16384")
    expect run_command("trap --states -1").exit_code == 2
  })
}

test "walls that are drawn as # are refused" with scenarios {
  message = "a comment's # has to stand alone, and a hole is a period"
  with_tool(() => {
    expect run_command("", input: "rg#bb\ngb#rr\nrb#gg\n") == refusal("line 1: {message}")
    expect run_command("", input: "# A cut corner\n##gb\nrgbr\nbrgb\n")
      == refusal("line 2: {message}")
    expect run_command("", input: "rgb\ngbr\ndye r 2#two\n") == refusal("line 3: {message}")
    expect run_command("", input: "#note\nrgb\n") == refusal("line 1: {message}")
  })
}

test "anything may follow a # that stands alone" with scenarios {
  input = "#\n# Level #3, with no ## walls\n\nrgb # top\ngbr\t#\n\nstart 1 1 # the corner\n"
  expected = """
    map:      6 cells in 6 regions
    par:      3 (proved shortest)
    solution: g b r
    greedy:   3 moves, which matches par
              g b r
    search:   0 states sifted, 0 dropped as surpassed
    """
  with_tool(() => { expect run_command("", input: input) == printed(0, expected) })
}

test "two maps in one file are refused" with scenarios {
  message = "a level has one map, with its rows together"
  with_tool(() => {
    expect run_command("", input: "rgb\ngbr\n\nbrg\nrgb\n") == refusal("line 4: {message}")
    expect run_command("", input: "# One\nrgb\ngbr\n# Two\ndye r 1\nbrg\nrgb\n")
      == refusal("line 6: {message}")
    expect run_command("", input: "rgb\n\nrg\n") == refusal("line 3: {message}")
  })
}

test "output that's lost is reported" with scenarios {
  with_tool(() => {
    process = start_command("trap")
    process.close_output()
    expect process.wait_for_exit(1m) == 3
  })
}

// Returns what follows a label in the report.
fn entry(report: Str, label: Str) -> Str? {
  report.lines().filter_map(line => line.strip_prefix(label)).first()?.trim()
}

// The proofs start after a level is read, and end before the report is written.
test "what's printed for a level's text is true of its cells" (recipe: Recipe) with scenarios {
  model = recipe.model()
  with_tool(() => {
    run = run_command("", input: model.text())
    moves = (entry(run.stdout, "solution:") else "").replace(" ", "")
    if model.shortest() is some(par) {
      expect run.exit_code == 0 and entry(run.stdout, "par:") == "{par} (proved shortest)"
      expect moves.size == par and model.is_solution(moves)
    } else {
      expect run.exit_code == 1 and moves.is_empty()
      expect entry(run.stdout, "par:") == "none (there isn't enough dye for any solution)"
    }
  })
}
