// What the designer is told.
import ./greedy { Greedy }
import ./level { Dye, letter }
import ./puzzle { Puzzle }

pub fn report(puzzle: Puzzle, greedy: Greedy) -> Text { map_line(puzzle) + greedy_lines(greedy) }

fn map_line(puzzle: Puzzle) -> Text {
  cells = puzzle.cell_count().with_noun("cell", "cells")
  line("map:", "{cells} in {puzzle.regions.size.with_noun("region", "regions")}")
}

fn greedy_lines(greedy: Greedy) -> Text {
  moves = greedy.moves.size.with_noun("move", "moves")
  summary = if greedy.cells_left > 0 {
    "stuck after {moves}, with {greedy.cells_left.with_noun("cell", "cells")} left"
  } else {
    moves
  }

  line("greedy:", summary)
    + if greedy.moves.is_empty() { "" } else { line("", spell(greedy.moves)) }
}

fn spell(moves: [Dye]) -> Text { moves.map(dye => "{letter(dye)}").join(" ") }

fn line(label: Str, text: Str) -> Text { "{label.pad_end(10)}{text}\n" }
