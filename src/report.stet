// What the designer is told.
import ./greedy { Greedy }
import ./ladder { Ladder, Row }
import ./level { Dye, letter }
import ./par { Par }
import ./puzzle { Puzzle }
import ./solver { Outcome }
import ./survey { Survey }

pub fn report(puzzle: Puzzle, outcome: Outcome, greedy: Greedy) -> Text {
  claim before line(label, shown) {
    label != "par:"
      or any par_text(par) returned words { par == outcome.verdict.par and shown == words }
  }

  cells = puzzle.cell_count().with_noun("cell", "cells")
  var text = line("map:", "{cells} in {puzzle.regions.size.with_noun("region", "regions")}")
  text += line("par:", par_text(outcome.verdict.par))
  solution = outcome.verdict.solution
  if solution is some(moves) and not moves.is_empty() { text += line("solution:", spell(moves)) }

  text += line("greedy:", greedy_text(greedy, solution?.size))
  if not greedy.moves.is_empty() { text += line("", spell(greedy.moves)) }

  sifted = outcome.sifted.with_noun("state", "states")
  dropped = outcome.dropped.with_commas()
  stop = stop_text(outcome.is_out_of_memory)
  text + line("search:", "{sifted} sifted, {dropped} dropped as surpassed{stop}")
}

// What --supplies adds to the report.
pub fn supply_table(outcome: Outcome, survey: Survey) -> Text {
  var text = ""
  if outcome.verdict.solution is some(moves) and not moves.is_empty() {
    text += line("uses:", uses_text(moves))
  }

  for ladder in survey.ladders {
    text += dye_lines(ladder, survey.puzzle.supplies[ladder.dye])
  }

  if survey.is_settled() { return text }
  text + line("table:", "not all proved{stop_text(survey.is_out_of_memory)}")
}

fn uses_text(moves: [Dye]) -> Text {
  moves.sorted().chunks_by(dye => dye).map(same => "{letter(same[0])} {same.size}").join(", ")
}

fn dye_lines(ladder: Ladder, own_supply: Size?) -> Text {
  var text = ""
  for row in ladder.rows() {
    label = if row.low == 0 { "dye {letter(ladder.dye)}:" } else { "" }
    mark = if row.has(own_supply) { " <- this level" } else { "" }
    text += line(label, "{range_text(row)}: {par_text(row.par)}{mark}")
  }

  text
}

fn range_text(row: Row) -> Text {
  high = row.high else return "{row.low} or more"
  if high == row.low { "{high}" } else { "{row.low} to {high}" }
}

fn stop_text(is_out_of_memory: Bool) -> Str {
  if is_out_of_memory { " (stopped by --memory)" } else { "" }
}

fn par_text(par: Par) -> Text {
  claim result.ends_with("(proved shortest)") == (par is :shortest(_))
  claim result.starts_with("none") == (par is :unsolvable)
  claim if par.moves() is some(moves) { result.starts_with("{moves} (") }
  claim if par is :best_found(_, at_least) | :undecided(at_least) {
    result.ends_with(" at least {at_least})")
  }

  match par {
    :shortest(moves) => "{moves} (proved shortest)"
    :best_found(moves, at_least) => "{moves} (best found; the shortest is at least {at_least})"
    :unsolvable => "none (there isn't enough dye for any solution)"
    :undecided(at_least) => "unknown (no solution found; the shortest would be at least {at_least})"
  }
}

fn greedy_text(greedy: Greedy, par: Size?) -> Text {
  moves = greedy.moves.size.with_noun("move", "moves")
  if greedy.cells_left > 0 {
    return "stuck after {moves}, with {greedy.cells_left.with_noun("cell", "cells")} left"
  }

  par_moves = par else panic("the search starts from greedy play's solution")
  extra = greedy.moves.size - par_moves
  if extra == 0 { return "{moves}, which matches par" }
  "{moves}, {extra} over par (+{(200 * extra + par_moves) / (2 * par_moves)}%)"
}

fn spell(moves: [Dye]) -> Text { moves.map(dye => "{letter(dye)}").join(" ") }

fn line(label: Str, text: Str) -> Text { "{label.pad_end(10)}{text}\n" }
