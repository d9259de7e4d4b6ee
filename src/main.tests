// These tests run the real main on a simulated machine.
import random
import server/scenarios { CommandResult, start_command }
import ./circuit { Circuit }
import ./command { dyemap, entry, keep, printed, refusal, solution_in, trap, with_machine }
import ./helpers { FakeMemory, dyes, letters, puzzle_of }
import ./memory { Memory }
import ./model { Recipe, random_model }
import ./scarce_orders { find_solution }

test "it prints a par, a solution and how greedy play does" with scenarios {
  expected = """
    map:      5 cells in 4 regions
    par:      2 (proved shortest)
    solution: c b
    greedy:   3 moves, 1 over par (+50%)
              b c b
    search:   1 state sifted, 0 dropped as surpassed
    """
  expect dyemap("trap") == printed(0, expected)
  expect dyemap("", trap) == printed(0, expected)
}

test "a par that isn't proved is labeled as best found" with scenarios {
  expected = """
    map:      5 cells in 4 regions
    par:      3 (best found; the shortest is at least 2)
    solution: b c b
    greedy:   3 moves, which matches par
              b c b
    search:   0 states sifted, 0 dropped as surpassed
    """
  expect dyemap("trap --states 0") == printed(0, expected)
  expect dyemap("trap --time 0s") == printed(0, expected)
}

test "a level with too little dye has no par" with scenarios {
  expected = """
    map:      4 cells in 4 regions
    par:      none (there isn't enough dye for any solution)
    greedy:   stuck after 2 moves, with 1 cell left
              b c
    search:   0 states sifted, 0 dropped as surpassed
    """
  expect dyemap("", "abcb\ndye b 1") == printed(1, expected)
}

test "a search that's stopped early doesn't call a level unsolvable" with scenarios {
  expected = """
    map:      5 cells in 4 regions
    par:      unknown (no solution found; the shortest would be at least 2)
    greedy:   stuck after 2 moves, with 1 cell left
              b c
    search:   0 states sifted, 0 dropped as surpassed
    """
  expect dyemap("--states 0", "{trap}dye b 1") == printed(4, expected)
}

test "a stop by memory is reported like one by time, and says so"
    with scenarios, Memory = FakeMemory { megabytes: 999 } {
  (input, exit_code) = each((trap, u8(0)), ("{trap}dye b 1", u8(4)))
  timed = dyemap("--time 0s", input).stdout
  expect timed.ends_with(" surpassed\n")
  expect dyemap("", input) == printed(exit_code, "{timed.trim_end()} (stopped by --memory)")
  expect dyemap("--states 0", input).stdout == timed
  expect entry(dyemap("--memory 2000", input).stdout, "par:") == "2 (proved shortest)"
}

test "--memory is a whole number from 100 to 1,000,000" with scenarios {
  expected = """
    map:      3 cells in 3 regions
    par:      2 (proved shortest)
    solution: g b
    greedy:   2 moves, which matches par
              g b
    search:   0 states sifted, 0 dropped as surpassed
    """
  for limit in [100, 1_000_000] {
    expect dyemap("--memory {limit}", "rgb\n") == printed(0, expected)
  }

  for limit in ["99", "1000001", "0", "-100", "100.5", "1e3", "100M", ""] {
    run = dyemap("--memory {limit}", "rgb\n")
    expect run.exit_code == 2 and run.stdout.is_empty() and run.stderr.contains("--memory")
  }
}

test "a map that's already one color has a par of 0" with scenarios {
  expected = """
    map:      1 cell in 1 region
    par:      0 (proved shortest)
    greedy:   0 moves, which matches par
    search:   0 states sifted, 0 dropped as surpassed
    """
  expect dyemap("", "A") == printed(0, expected)
}

test "bad input is refused" with scenarios {
  expect dyemap("x") == refusal("\"x\": no such file or folder")
  expect dyemap("", "") == refusal("the map has no colored cells")
  expect dyemap("", "ab\na") == refusal("line 2: this row isn't as long as the first")
  expect dyemap("", "a.b") == refusal("holes cut off the cell at row 1, column 3")
  expect dyemap("", "a{"BC".repeat(4096)}")
    == refusal("the level needs 16385 bits, and a mask holds 16384")
  expect dyemap("trap --states -1").exit_code == 2
}

test "walls that are drawn as # are refused" with scenarios {
  message = "a comment's # has to stand alone, and a hole is a period"
  expect dyemap("", "rg#bb\ngb#rr\nrb#gg\n") == refusal("line 1: {message}")
  expect dyemap("", "# A cut corner\n##gb\nrgbr\nbrgb\n") == refusal("line 2: {message}")
  expect dyemap("", "rgb\ngbr\ndye r 2#two\n") == refusal("line 3: {message}")
  expect dyemap("", "#note\nrgb\n") == refusal("line 1: {message}")
}

test "anything may follow a # that stands alone" with scenarios {
  input = "#\n# Level #3, with no ## walls\n\nrgb # top\ngbr\t#\n\nstart 1 1 # the corner\n"
  expected = """
    map:      6 cells in 6 regions
    par:      3 (proved shortest)
    solution: g b r
    greedy:   3 moves, which matches par
              g b r
    search:   0 states sifted, 0 dropped as surpassed
    """
  expect dyemap("", input) == printed(0, expected)
}

test "two maps in one file are refused" with scenarios {
  message = "a level has one map, with its rows together"
  expect dyemap("", "rgb\ngbr\n\nbrg\nrgb\n") == refusal("line 4: {message}")
  expect dyemap("", "# One\nrgb\ngbr\n# Two\ndye r 1\nbrg\nrgb\n") == refusal("line 6: {message}")
  expect dyemap("", "rgb\n\nrg\n") == refusal("line 3: {message}")
}

test "a carriage return ends a row's comment" with scenarios {
  expected = """
    map:      6 cells in 6 regions
    par:      3 (proved shortest)
    solution: g b r
    greedy:   3 moves, which matches par
              g b r
    search:   0 states sifted, 0 dropped as surpassed
    """
  expect dyemap("", "rgb # top\rgbr\r") == printed(0, expected)
}

test "a supply isn't lost in the comment above it, where line ends are mixed" with scenarios {
  expected = """
    map:      4 cells in 4 regions
    par:      none (there isn't enough dye for any solution)
    greedy:   stuck after 2 moves, with 1 cell left
              g b
    search:   0 states sifted, 0 dropped as surpassed
    """
  expect dyemap("", "# Cave\rdye g 1\r\nrgbg\n") == printed(1, expected)
}

test "carriage returns count toward gaps, and a mistake's line" with scenarios {
  expect dyemap("", "rgb\r\ngbr\rbr\n") == refusal("line 3: this row isn't as long as the first")
  expect dyemap("", "rgb\r\r\ngbr\n")
    == refusal("line 3: a level has one map, with its rows together")
}

test "output that's lost is reported" with scenarios {
  with_machine(() => {
    process = start_command("trap")
    process.close_output()
    expect process.wait_for_exit(1m) == 3
  })
}

// The proofs start after a level is read, and end before the report is written.
test "what's printed for a level's text is true of its cells" (recipe: Recipe) with scenarios {
  model = recipe.model()
  run = dyemap("", model.text())
  moves = solution_in(run.stdout)
  if model.shortest() is some(par) {
    expect run.exit_code == 0 and entry(run.stdout, "par:") == "{par} (proved shortest)"
    expect moves.size == par and model.is_solution(moves)
  } else {
    expect run.exit_code == 1 and moves.is_empty()
    expect entry(run.stdout, "par:") == "none (there isn't enough dye for any solution)"
  }
}

test "--supplies shows the par at every supply of each dye" with scenarios {
  expected = """
    map:      14 cells in 12 regions
    par:      11 (proved shortest)
    solution: a a c b c c b c a a a
    greedy:   stuck after 9 moves, with 2 cells left
              b b b c c c a a a
    search:   31 states sifted, 3 dropped as surpassed
    uses:     a 5, b 2, c 4
    dye a:    0 to 2: none (there isn't enough dye for any solution)
              3 to 4: 12 (proved shortest)
              5 or more: 11 (proved shortest) <- this level
    dye b:    0 to 1: none (there isn't enough dye for any solution)
              2 to 3: 11 (proved shortest) <- this level
              4 or more: 10 (proved shortest)
    dye c:    0 to 2: none (there isn't enough dye for any solution)
              3 or more: 11 (proved shortest) <- this level
    """
  expect dyemap("--supplies", "dye b 3\nbAb.A\nBcCca\nBbbCb\n") == printed(0, expected)
}

test "a dye's rows may reach far below what the solution uses" with scenarios {
  expected = """
    map:      66 cells in 51 regions
    par:      12 (proved shortest)
    solution: g r g b b y r g y b g r
    greedy:   stuck after 15 moves, with 1 cell left
              g r b y g b b r y g b r y g b
    search:   59 states sifted, 10 dropped as surpassed
    uses:     b 3, g 4, r 3, y 2
    dye b:    0 to 2: none (there isn't enough dye for any solution)
              3 or more: 12 (proved shortest) <- this level
    dye g:    0: none (there isn't enough dye for any solution)
              1 or more: 12 (proved shortest) <- this level
    dye r:    0: none (there isn't enough dye for any solution)
              1 or more: 12 (proved shortest) <- this level
    dye y:    0: none (there isn't enough dye for any solution)
              1 or more: 12 (proved shortest) <- this level
    """
  expect dyemap("--supplies", keep) == printed(0, expected)
}

test "an unsolvable level's table says which dye to add" with scenarios {
  expected = """
    map:      16 cells in 8 regions
    par:      none (there isn't enough dye for any solution)
    greedy:   stuck after 4 moves, with 1 cell left
              a b c a
    search:   0 states sifted, 0 dropped as surpassed
    dye a:    0 or more: none (there isn't enough dye for any solution) <- this level
    dye b:    0 to 1: none (there isn't enough dye for any solution) <- this level
              2 or more: 4 (proved shortest)
    dye c:    0 to 1: none (there isn't enough dye for any solution) <- this level
              2 or more: 5 (proved shortest)
    """
  expect dyemap("--supplies", "dye b 1\ndye c 1\nccbb\naabc\nacac\naacb\n") == printed(1, expected)
}

test "it has no par if two dyes are each too scarce" with scenarios {
  expected = """
    map:      3 cells in 3 regions
    par:      none (there isn't enough dye for any solution)
    greedy:   stuck after 1 move, with 2 cells left
              g
    search:   0 states sifted, 0 dropped as surpassed
    dye b:    0 or more: none (there isn't enough dye for any solution) <- this level
    dye g:    0 or more: none (there isn't enough dye for any solution) <- this level
    """
  expect dyemap("--supplies", "dye g 1\ndye b 0\nrGb\n") == printed(1, expected)
}

test "it lists only the dyes that some region needs" with scenarios {
  expected = """
    map:      4 cells in 4 regions
    par:      3 (proved shortest)
    solution: g b g
    greedy:   3 moves, which matches par
              g b g
    search:   0 states sifted, 0 dropped as surpassed
    uses:     b 1, g 2
    dye b:    0: none (there isn't enough dye for any solution)
              1 or more: 3 (proved shortest) <- this level
    dye g:    0 to 1: none (there isn't enough dye for any solution)
              2 or more: 3 (proved shortest) <- this level
    """
  expect dyemap("--supplies", "dye g 1000\ndye y 0\nRgbg\n") == printed(0, expected)
}

test "a map that's already one color has an empty table" with scenarios {
  expected = """
    map:      2 cells in 1 region
    par:      0 (proved shortest)
    greedy:   0 moves, which matches par
    search:   0 states sifted, 0 dropped as surpassed
    """
  expect dyemap("--supplies", "dye r 0\nRR\n") == printed(0, expected)
}

test "a level that's refused gets no table" with scenarios {
  expect dyemap("--supplies", "rgb\ngb\n") == refusal("line 2: this row isn't as long as the first")
}

test "the table is what rerunning the model gives, after the usual report" (recipe: Recipe)
    with scenarios {
  model = recipe.model()
  usual = dyemap("", model.text())
  moves = solution_in(usual.stdout)
  expect dyemap("--supplies", model.text())
    == CommandResult { ..usual, stdout: usual.stdout + model.supply_table(moves) }
}

test "a table that its limits stop says what's known, and that it isn't all proved" with scenarios {
  expected = """
    uses:     b 2, c 1
    dye b:    0: none (there isn't enough dye for any solution)
              1: unknown (no solution found; the shortest would be at least 2)
              2 or more: 3 (best found; the shortest is at least 2) <- this level
    dye c:    0: none (there isn't enough dye for any solution)
              1 or more: 3 (best found; the shortest is at least 2) <- this level
    table:    not all proved
    """
  for limit in ["--states 0", "--time 0s"] {
    expect dyemap("trap --supplies {limit}") == printed(0, dyemap("trap {limit}").stdout + expected)
  }
}

test "a table that memory stops says so" with scenarios, Memory = FakeMemory { megabytes: 999 } {
  run = dyemap("trap --supplies")
  expect run.exit_code == 0 and run.stdout.starts_with(dyemap("trap").stdout)
  expect run.stdout.ends_with("\ntable:    not all proved (stopped by --memory)\n")
}

test "--known gives a par before the search has begun" with scenarios {
  expected = """
    map:      66 cells in 51 regions
    par:      12 (best found; the shortest is at least 11)
    solution: g r g b b y r g y b g r
    greedy:   stuck after 15 moves, with 1 cell left
              g r b y g b b r y g b r y g b
    search:   0 states sifted, 0 dropped as surpassed
    """
  moves = each("'g r g b b y r g y b g r'", "grgbbyrgybgr")
  expect dyemap("--known {moves} {each("--states 0", "--time 0s")}", keep) == printed(0, expected)
}

test "known moves can be proved shortest, and greedy play is measured against them" with scenarios {
  expected = """
    map:      12 cells in 9 regions
    par:      7 (proved shortest)
    solution: a c b a c a c
    greedy:   8 moves, 1 over par (+14%)
              a c a b a a c c
    search:   0 states sifted, 0 dropped as surpassed
    """
  expect dyemap("--known acbacac", "bAbA\naaca\nbccC\n") == printed(0, expected)
}

test "known moves win a tie with greedy play" with scenarios {
  expected = """
    map:      12 cells in 9 regions
    par:      7 (best found; the shortest is at least 6)
    solution: a a a b b b c
    greedy:   7 moves, which matches par
              a c b b c a a
    search:   0 states sifted, 0 dropped as surpassed
    """
  expect dyemap("--known 'a a a b b b c' --states 0", "baaa\nBcAb\nbcbc\n") == printed(0, expected)
}

test "known moves give way to greedy play's, if those are fewer" with scenarios {
  expected = """
    map:      12 cells in 9 regions
    par:      7 (best found; the shortest is at least 6)
    solution: a c b b c a a
    greedy:   7 moves, which matches par
              a c b b c a a
    search:   0 states sifted, 0 dropped as surpassed
    """
  expect dyemap("--known 'a a b b b a b c' --states 0", "baaa\nBcAb\nbcbc\n")
    == printed(0, expected)
}

test "the table goes on from a report with known moves" with scenarios {
  expected = """
    map:      12 cells in 9 regions
    par:      6 (proved shortest)
    solution: a a b a c b
    greedy:   7 moves, 1 over par (+17%)
              a c b b c a a
    search:   0 states sifted, 0 dropped as surpassed
    uses:     a 3, b 2, c 1
    dye a:    0 to 1: none (there isn't enough dye for any solution)
              2: 7 (proved shortest)
              3 or more: 6 (proved shortest) <- this level
    dye b:    0 to 1: none (there isn't enough dye for any solution)
              2 or more: 6 (proved shortest) <- this level
    dye c:    0: none (there isn't enough dye for any solution)
              1 or more: 6 (proved shortest) <- this level
    """
  expect dyemap("--known 'a a b a c b' --supplies", "baaa\nBcAb\nbcbc\n") == printed(0, expected)
}

test "known moves give a row its par, though the report has a shorter solution" with scenarios {
  expected = """
    map:      9 cells in 8 regions
    par:      6 (proved shortest)
    solution: a c a b b c
    greedy:   6 moves, which matches par
              a c a b b c
    search:   0 states sifted, 0 dropped as surpassed
    uses:     a 2, b 2, c 2
    dye a:    0 to 1: none (there isn't enough dye for any solution)
              2 or more: 6 (proved shortest) <- this level
    dye b:    0 to 1: none (there isn't enough dye for any solution)
              2 or more: 6 (proved shortest) <- this level
    dye c:    0: none (there isn't enough dye for any solution)
              1: 7 (best found; the shortest is at least 6)
              2 or more: 6 (proved shortest) <- this level
    table:    not all proved
    """
  expect dyemap("--known abacbab --states 0 --supplies", "Cab\nAcc\ncBa\n") == printed(0, expected)
}

test "known moves that meet a row's bound settle it" with scenarios {
  expected = """
    map:      12 cells in 8 regions
    par:      5 (proved shortest)
    solution: a b a a b
    greedy:   5 moves, which matches par
              a b a a b
    search:   0 states sifted, 0 dropped as surpassed
    uses:     a 3, b 2
    dye a:    0 to 1: none (there isn't enough dye for any solution)
              2: 6 (proved shortest)
              3 or more: 5 (proved shortest) <- this level
    dye b:    0 to 1: none (there isn't enough dye for any solution)
              2 or more: 5 (proved shortest) <- this level
    """
  expect dyemap("--known bbbaba --states 0 --supplies", "dye b 4\nccba\nbaBA\naabA\n")
    == printed(0, expected)
}

test "no moves solve a map that's already one color" with scenarios {
  expect dyemap("--known ''", "A") == dyemap("", "A")
}

test "a mistake in the known moves is refused" with scenarios {
  (moves, input, message) = each(
    ("G b", "rGb\n", "the moves may only have the letters a to z, and spaces"),
    ("g b g", "rgb\n", "move 3 dips no region"),
    ("g", "rGGb\n", "the moves end with 3 cells left"),
    ("", "rg\n", "the moves end with 1 cell left"),
    ("b c b", "{trap}dye b 1", "move 3 uses more of dye b than the level provides"),
    ("g b g", "dye g 1\nrgbg\n", "move 3 uses more of dye g than the level provides"),
    ("b c b", "abcb\ndye c 0", "move 2 uses more of dye c than the level provides"),
  )

  expect dyemap("--known '{moves}' {each("", "--supplies")}", input)
    == refusal("--known: {message}")
}

test "known moves are kept when memory stops the search"
    with scenarios, Memory = FakeMemory { megabytes: 999 } {
  run = dyemap("--known grgbbyrgybgr", keep)
  expect run.exit_code == 0 and run.stdout.ends_with(" (stopped by --memory)\n")
  expect entry(run.stdout, "solution:") == "g r g b b y r g y b g r"
}

test "only a shorter solution replaces the known moves, wherever the search is stopped" (
  recipe: Recipe,
  seed: u32,
) with scenarios {
  model = recipe.model()
  var rng = random.new(seed)
  known = model.random_play(edit rng).utf8_lossy()
  for states in [0, 3, 1_000_000] {
    run = dyemap("--known '{known}' --states {states}", model.text())
    if not model.can_afford(known) {
      expect run.exit_code == 2 and run.stdout.is_empty() and run.stderr.contains("--known")
      continue
    }

    moves = solution_in(run.stdout)
    par = entry(run.stdout, "par:") else ""
    expect run.exit_code == 0 and par.starts_with("{moves.size} (") and model.is_solution(moves)
    expect moves == known or moves.size < known.size
    expect par.ends_with("(proved shortest)") or states < 1_000_000
    if par.ends_with("(proved shortest)") { expect model.shortest() == moves.size }
  }
}

// Plays a solution's scarce moves in the same order, and between them the free dye that dips least.
fn dawdle(puzzle: Puzzle, solution: [Dye]) -> List<Dye> {
  var scarce = solution.filter(dye => puzzle.supplies[dye] is not none).reversed()
  var play = game.Game.new(puzzle), moves = List<Dye>()
  while play.cells_left() > 0 {
    gains = play.gains()
    free = dyes("abcdefgh").filter(dye => puzzle.supplies[dye] is none and gains[dye].dipped > 0)
    dye = free.min_by(each => gains[each].dipped) else scarce.pop() else panic("the order wins")
    if gains[dye].dipped == 0 { continue }
    play.play(dye)
    moves.push(dye)
  }

  moves
}

test "known moves never cost the solution that the check on scarce dyes finds without them"
    with scenarios {
  set_time_limit(120s)
  (supplies, states) = each(("2222", 100), ("3322", 300))
  var compared = 0
  for seed in 0..20 {
    var rng = random.new(seed)
    var model = random_model(edit rng, 18, 18, 8, false)
    for at, uses in supplies.bytes { model.supplies[u8('a' + at)] = Int(uses - '0') }
    puzzle = puzzle_of(model.text())
    rough = (find_solution(Circuit.new(puzzle), 1_000_000) catch _ { continue }) else continue
    without = solution_in(dyemap("--states {states}", model.text()).stdout)
    if without.bytes != letters(rough) { continue }

    known = letters(dawdle(puzzle, rough)).utf8_lossy()
    run = dyemap("--states {states} --known {known}", model.text())
    expect run.exit_code == 0 and solution_in(run.stdout).size <= without.size
    compared += Int(known.size > without.size)
  }

  expect compared >= 5
}
