// The report that starts from --known moves.
import random
import server/scenarios
import ./circuit { Circuit }
import ./command { dyemap, entry, keep, printed, refusal, solution_in, trap }
import ./game { Game }
import ./helpers { FakeMemory, dyes, letters, puzzle_of }
import ./level { Dye }
import ./memory { Memory }
import ./model { Recipe, random_model }
import ./puzzle { Puzzle }
import ./scarce_orders { find_solution }

// Plays a solution's scarce moves in the same order, and between them the free dye that dips least.
fn dawdle(puzzle: Puzzle, solution: [Dye]) -> List<Dye> {
  var scarce = solution.filter(dye => puzzle.supplies[dye] is not none).reversed()
  var play = Game.new(puzzle), moves = List<Dye>()
  while play.cells_left() > 0 {
    gains = play.gains()
    free = dyes("abcdefgh").filter(dye => puzzle.supplies[dye] is none and gains[dye].dipped > 0)
    dye = free.min_by(each => gains[each].dipped) else scarce.pop() else panic("the order wins")
    if gains[dye].dipped == 0 { continue }
    play.play(dye)
    moves.push(dye)
  }

  moves
}

test "--known gives a par before the search has begun" with scenarios {
  expected = """
    map:      66 cells in 51 regions
    par:      12 (best found; the shortest is at least 11)
    solution: g r g b b y r g y b g r
    greedy:   stuck after 15 moves, with 1 cell left
              g r b y g b b r y g b r y g b
    search:   0 states sifted, 0 dropped as surpassed
    """
  moves = each("'g r g b b y r g y b g r'", "grgbbyrgybgr")
  expect dyemap("--known {moves} {each("--states 0", "--time 0s")}", keep) == printed(0, expected)
}

test "known moves can be proved shortest, and greedy play is measured against them" with scenarios {
  expected = """
    map:      12 cells in 9 regions
    par:      7 (proved shortest)
    solution: a c b a c a c
    greedy:   8 moves, 1 over par (+14%)
              a c a b a a c c
    search:   0 states sifted, 0 dropped as surpassed
    """
  expect dyemap("--known acbacac", "bAbA\naaca\nbccC\n") == printed(0, expected)
}

test "known moves win a tie with greedy play" with scenarios {
  expected = """
    map:      12 cells in 9 regions
    par:      7 (best found; the shortest is at least 6)
    solution: a a a b b b c
    greedy:   7 moves, which matches par
              a c b b c a a
    search:   0 states sifted, 0 dropped as surpassed
    """
  expect dyemap("--known 'a a a b b b c' --states 0", "baaa\nBcAb\nbcbc\n") == printed(0, expected)
}

test "known moves give way to greedy play's, if those are fewer" with scenarios {
  expected = """
    map:      12 cells in 9 regions
    par:      7 (best found; the shortest is at least 6)
    solution: a c b b c a a
    greedy:   7 moves, which matches par
              a c b b c a a
    search:   0 states sifted, 0 dropped as surpassed
    """
  expect dyemap("--known 'a a b b b a b c' --states 0", "baaa\nBcAb\nbcbc\n")
    == printed(0, expected)
}

test "if --known is given twice, the last one counts" with scenarios {
  expected = """
    map:      3 cells in 3 regions
    par:      2 (proved shortest)
    solution: c b
    greedy:   2 moves, which matches par
              b c
    search:   0 states sifted, 0 dropped as surpassed
    """
  expect dyemap("--known x --known 'c b'", "start 1 2\nbac\n") == printed(0, expected)
}

test "no moves solve a map that's already one color" with scenarios {
  expect dyemap("--known ''", "A") == dyemap("", "A")
}

test "a mistake in the known moves is refused" with scenarios {
  (moves, input, message) = each(
    ("G b", "rGb\n", "the moves may only have the letters a to z, and spaces"),
    ("g b g", "rgb\n", "move 3 dips no region"),
    ("g", "rGGb\n", "the moves end with 3 cells left"),
    ("", "rg\n", "the moves end with 1 cell left"),
    ("b c b", "{trap}dye b 1", "move 3 uses more of dye b than the level provides"),
    ("g b g", "dye g 1\nrgbg\n", "move 3 uses more of dye g than the level provides"),
    ("b c b", "abcb\ndye c 0", "move 2 uses more of dye c than the level provides"),
  )

  expect dyemap("--known '{moves}' {each("", "--supplies")}", input)
    == refusal("--known: {message}")
}

test "known moves are kept when memory stops the search"
    with scenarios, Memory = FakeMemory { megabytes: 999 } {
  run = dyemap("--known grgbbyrgybgr", keep)
  expect run.exit_code == 0 and run.stdout.ends_with(" (stopped by --memory)\n")
  expect entry(run.stdout, "solution:") == "g r g b b y r g y b g r"
}

test "only a shorter solution replaces the known moves, wherever the search is stopped" (
  recipe: Recipe,
  seed: u32,
) with scenarios {
  model = recipe.model()
  var rng = random.new(seed)
  known = model.random_play(edit rng).utf8_lossy()
  for states in [0, 3, 1_000_000] {
    run = dyemap("--known '{known}' --states {states}", model.text())
    if not model.can_afford(known) {
      expect run.exit_code == 2 and run.stdout.is_empty() and run.stderr.contains("--known")
      continue
    }

    moves = solution_in(run.stdout)
    par = entry(run.stdout, "par:") else ""
    expect run.exit_code == 0 and par.starts_with("{moves.size} (") and model.is_solution(moves)
    expect moves == known or moves.size < known.size
    expect par.ends_with("(proved shortest)") or states < 1_000_000
    if par.ends_with("(proved shortest)") { expect model.shortest() == moves.size }
  }
}

test "known moves never cost the solution that the check on scarce dyes finds without them"
    with scenarios {
  set_time_limit(120s)
  (supplies, states) = each(("2222", 100), ("3322", 300))
  var compared = 0
  for seed in 0..20 {
    var rng = random.new(seed)
    var model = random_model(edit rng, 18, 18, 8, false)
    for at, uses in supplies.bytes { model.supplies[u8('a' + at)] = Int(uses - '0') }
    puzzle = puzzle_of(model.text())
    rough = (find_solution(Circuit.new(puzzle), 1_000_000) catch _ { continue }) else continue
    without = solution_in(dyemap("--states {states}", model.text()).stdout)
    if without.bytes != letters(rough) { continue }

    known = letters(dawdle(puzzle, rough)).utf8_lossy()
    run = dyemap("--states {states} --known {known}", model.text())
    expect run.exit_code == 0 and solution_in(run.stdout).size <= without.size
    compared += Int(known.size > without.size)
  }

  expect compared >= 5
}
