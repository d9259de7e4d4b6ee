// dyemap [LEVEL]
//
// Reads a region-dyeing puzzle, and describes it.
import cli
import io
import system
import ./greedy { Greedy }
import ./level { Level, ParseError }
import ./puzzle { Puzzle }
import ./report { report }

// Sets the par for a region-dyeing puzzle.
data Options {
  level: cli.File?,  // the level, which is otherwise read from standard input
}

Options is cli.Cli { level as "LEVEL" }

const bad_input: u8 = 2
const output_lost: u8 = 3

fn main() -> u8 {
  options = cli.read<Options>("dyemap") catch e { return cli.report(e) }
  input = io.reader_or_stdin(options.level?.path()).read_all() catch e {
    return complain(bad_input, "{e}")
  }

  level = Level.parse(input.utf8_lossy()) catch e { return complain(bad_input, describe(e)) }
  puzzle = Puzzle.collapse(level) catch cell {
    return complain(bad_input, "holes cut off the cell at row {cell.row}, column {cell.column}")
  }

  io.write_stdout(report(puzzle, Greedy.play(puzzle))) catch e {
    return complain(output_lost, "the output was lost: {e}")
  }

  0
}

fn describe(error: ParseError) -> Text {
  line = error.line else return error.problem.message
  "line {line}: {error.problem.message}"
}

// Prints the message on standard error, and returns the exit code.
fn complain(exit_code: u8, message: Str) -> u8 {
  io.report(exit_code, "dyemap: {system.unquoted_line(message)}")
}
