# dyemap

Sets the par for a region-dyeing puzzle. Give it a colored map, and it prints the fewest moves, a solution and how badly greedy play does.

The player has one patch, and each move picks a dye. Every region of that color that touches the patch gets a dip. Most regions join the patch on their first dip, and some need two. Some dyes run out. The game ends when the patch is the whole map.

## Running it
`stet build` makes tmp/main.

    $ tmp/main levels/keep.txt
    map:      66 cells in 51 regions
    par:      12 (proved shortest)
    solution: g r g b b y r g y b g r
    greedy:   stuck after 15 moves, with 1 cell left
              g r b y g b b r y g b r y g b
    search:   40 states sifted, 6 dropped as surpassed

With no file, it reads standard input. The search stops after `--time` (30s by default) or `--states` (100 million), and a par that it hasn't proved by then says so:

    $ tmp/main levels/keep.txt --states 20 | grep par:
    par:      12 (best found; the shortest is at least 11)

A run gives the same answer every time, unless it's stopped by the clock.

| Exit code | Meaning |
|-|-|
| 0 | There's a par, proved or best found |
| 1 | The level has too little dye to be solved |
| 2 | The level or an option is wrong, or the level is too large |
| 3 | The output couldn't be written |
| 4 | The search reached a limit before it found any solution |

## Writing a level
    # A comment
    start 1 2    # The row and column where the patch starts. By default, the first colored cell.
    dye r 2      # r can be played twice. A dye with no such line never runs out.

    rgBB.
    brgrb

A small letter is a color, a capital is that color needing two dips, and a period is a hole. Cells with the same symbol that share an edge are one region. The rows have to be equally long, and holes mustn't cut any cell off from the start.

## How it works
A state is one bitmask, with a bit for each dip that's been made and for each use of a scarce dye that's left (src/board.stet). So one state surpasses another exactly when it has all of its bits, and a shelf of kept states tests that 512 at a time (src/shelf.stet). A color whose remaining regions all touch the patch is a forced move. The search is best-first (src/search.stet), and takes turns with quick dives for a good solution (src/schedule.stet).

These are single maps of random noise in six colors, on four cores. Maps of one size vary a lot.

| Map | Result | States | Time | Memory |
|-|-|-:|-:|-:|
| 20 by 20 | proved | 8,000 | 0.01 s | 3 MB |
| 26 by 26 (levels/noise.txt) | proved | 2 million | 3 s | 90 MB |
| 30 by 30 | proved | 4.8 million | 14 s | 170 MB |
| 140 by 140 | best found | 230,000 | 30 s | 210 MB |

## What's proved, checked and tested
**Checked on every run.** A referee, which uses none of the bitmasks, replays the solution to see that it dyes the whole map and stays within the supplies. The program panics if it doesn't.

**Proved.**
- The solver never returns a solution that the referee hasn't accepted.
- The referee never accepts one that uses more of a dye than the level provides.
- The verdict is "proved shortest" or "unsolvable" exactly when the search reports that no state is still waiting. That the search is right about this is only tested.

**Only tested,** mostly against a slow model that plays cell by cell and tries every move:
- A par that's labeled as proved is the shortest, "at least" is true wherever the search stops, and an unsolvable level has no solution.
- A state is dropped only when another has at least its progress and supplies in no more moves.
- Reading a level, collapsing it into regions, the referee's replay, greedy play and the printed report.
