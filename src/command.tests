// Runs the real main on a simulated machine, for the tests of the whole command.
import server/scenarios { CommandResult, run_command }
import ./main

// Greedy play takes the two b cells first, and has to come back for the third.
pub const trap = "bbacb\nstart 1 3\n"

pub const keep = """
  start 1 1
  dye r 3

  ygrrbyg..
  rbgyrgbr.
  gyBBBBygb
  brBrgBrry
  ygByrBgbg
  rbBBBBybr
  .gyrgbrgy
  ..rbyygrb
  """

// The machine has that first level in a file called trap.
pub fn with_machine(scene: fn()) {
  scenarios.run(main.main, autostart: false, files: [("trap", trap)], scene)
}

// Runs the command on a new machine. Compare its result with `printed` or `refusal`.
pub fn dyemap(arguments: Str, input: Str = "") -> CommandResult {
  var outcome: CommandResult? = none
  with_machine(() => { outcome = run_command(arguments, input: input) })
  outcome else panic("the scene has run")
}

pub fn printed(exit_code: u8, lines: Str) -> CommandResult {
  CommandResult { exit_code, stdout: "{lines}\n" }
}

pub fn refusal(message: Str) -> CommandResult {
  CommandResult { exit_code: 2, stderr: "dyemap: {message}\n" }
}

// Returns what follows a label in the report.
pub fn entry(report: Str, label: Str) -> Str? {
  report.lines().filter_map(line => line.strip_prefix(label)).first()?.trim()
}

pub fn solution_in(report: Str) -> Text { (entry(report, "solution:") else "").replace(" ", "") }
