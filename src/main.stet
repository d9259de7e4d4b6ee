// dyemap [LEVEL] [--states N] [--time DURATION] [--memory N] [--supplies] [--known MOVES]
//
// Reads a region-dyeing puzzle, and prints its par, a solution and how greedy play does.
import cli
import io
import system
import ./budget { Limits, StateLimit }
import ./circuit { bits_needed, check_size, max_bits }
import ./game
import ./greedy { Greedy }
import ./head_start { HeadStart }
import ./known { Mistake, moves_in, read_solution }
import ./level { Dye, Level, ParseError, letter }
import ./memory { Megabytes }
import ./par { Par }
import ./puzzle { Puzzle }
import ./report { report, supply_table }
import ./rules { solves }
import ./solver { solve }
import ./survey { Survey }

// Sets the par for a region-dyeing puzzle.
data Options {
  level: cli.File?,                  // the level, which is otherwise read from standard input
  states: StateLimit = 100_000_000,  // stop after sifting this many states
  time: Duration = 30s,              // stop after searching for this long
  memory: Megabytes = 1000,          // stop before taking more than this many megabytes
  supplies: Bool,                    // also show what each dye's supply does to the par
  known: Text?,                      // start from this solution, such as "g r g b"
}

Options is cli.Cli { level as "LEVEL", known as "--known MOVES" }

const bad_input: u8 = 2
const output_lost: u8 = 3

table exit_code_of(par: Par) -> u8 {
  :shortest(_) or :best_found(_, _) => 0
  :unsolvable                       => 1
  :undecided(_)                     => 4
}

fn main() -> u8 {
  // What's printed is the report, or the table for the same puzzle.
  claim before io.write_stdout(text) {
    any report(puzzle, outcome, _) returned usual {
      text == usual
        or any Survey.run(_, _, _, _) returned survey {
          survey.puzzle == puzzle and text == supply_table(outcome, survey)
        }
    }
  }

  // The report is on what the solver and greedy play made of one puzzle.
  claim before report(puzzle, outcome, greedy) {
    any Greedy.play(played) returned play {
      any solve(solved, _, _) returned found {
        played == puzzle and solved == puzzle and play == greedy and found == outcome
      }
    }
  }

  // The search starts from greedy play's solution, or from known moves that are no longer.
  claim before report(_, outcome, greedy) {
    any cli.read<Options> returned options {
      any solve(_, head_start, _) returned found {
        start = head_start.rival()
        found == outcome
          and (start == greedy.solution()
            or (options.known is some(text)
              and start is some(moves)
              and moves == moves_in(text.bytes)))
          and if greedy.solution() is some(greedy_moves) {
            start is some(moves) and moves.size <= greedy_moves.size
          }
      }
    }
  }

  // Whatever stopped the search, a report has the known moves, or else a shorter solution.
  claim before report(puzzle, outcome, _) {
    any cli.read<Options> returned options {
      if options.known is some(text) {
        solves(puzzle, moves_in(text.bytes))
          and outcome.verdict.solution is some(moves)
          and (moves == moves_in(text.bytes) or moves.size < moves_in(text.bytes).size)
      }
    }
  }

  // The known moves count in the table, wherever the supply allows them.
  claim before supply_table(_, survey) {
    any cli.read<Options> returned options {
      if options.known is some(text) { survey.counts(moves_in(text.bytes)) }
    }
  }

  // That puzzle is the level that was read.
  claim before report(reported, _, _) {
    any Level.parse(_) returned level {
      any Puzzle.collapse(collapsed) returned puzzle { collapsed == level and puzzle == reported }
    }
  }

  // The table can't change the report, since that's printed before any work on it begins.
  claim before Survey.run(_, _, _, _) { io.write_stdout returned _ }

  // No time limit covers play outside the search, so only a level that fits is ever played.
  claim before game.Game.new(played) { bits_needed(played) <= max_bits }

  // Only the solver can call a level unsolvable, and only as it was written.
  claim if result == 1 {
    any report(_, outcome, _) returned _ { outcome.verdict.par is :unsolvable }
  }

  options = cli.read<Options>("dyemap") catch e { return cli.report(e) }
  input = io.reader_or_stdin(options.level?.path()).read_all() catch e {
    return complain(bad_input, "{e}")
  }

  level = Level.parse(input.utf8_lossy()) catch e { return complain(bad_input, describe(e)) }
  puzzle = Puzzle.collapse(level) catch cell {
    return complain(bad_input, "holes cut off the cell at row {cell.row}, column {cell.column}")
  }

  check_size(puzzle) catch large {
    return complain(bad_input, "the level needs {large.bits} bits, and a mask holds {max_bits}")
  }

  var known: List<Dye>? = none
  if options.known is some(text) {
    known = read_solution(puzzle, text) catch mistake {
      return complain(bad_input, "--known: {describe_mistake(mistake)}")
    }
  }

  greedy = Greedy.play(puzzle)
  limits = Limits { states: options.states, time: options.time, memory: options.memory }
  outcome = solve(puzzle, HeadStart { known, greedy: greedy.solution() }, limits)
  {
    io.write_stdout(report(puzzle, outcome, greedy))
    if options.supplies {
      io.write_stdout(supply_table(outcome, Survey.run(puzzle, outcome, known, limits)))
    }
  } catch e {
    return complain(output_lost, "the output was lost: {e}")
  }

  exit_code_of(outcome.verdict.par)
}

fn describe(error: ParseError) -> Text {
  line = error.line else return error.problem.message
  "line {line}: {error.problem.message}"
}

fn describe_mistake(mistake: Mistake) -> Text {
  match mistake {
    :bad_character => "the moves may only have the letters a to z, and spaces"
    :dips_nothing(move) => "move {move} dips no region"
    :unfinished(cells) => "the moves end with {cells.with_noun("cell", "cells")} left"
    :out_of_dye(move, dye) => "move {move} uses more of dye {letter(dye)} than the level provides"
  }
}

// Prints the message on standard error, and returns the exit code.
fn complain(exit_code: u8, message: Str) -> u8 {
  io.report(exit_code, "dyemap: {system.unquoted_line(message)}")
}
