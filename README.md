# dyemap

dyemap sets the par for a level of a region-dyeing puzzle. You give it a colored map, and it prints the fewest moves that solve it, a solution, and how badly a greedy player does.

The player has one patch of the map, and each move picks a dye. Every region of that color that touches the patch gets a dip. Most regions join the patch on their first dip, but some need two. Some dyes are scarce, which means that they can run out. The game ends when the patch is the whole map.

## Writing a level and getting its par
Run `stet build` to make the program, tmp/main. Then give it a level's file, or send the level to its standard input.

    $ cat levels/cove.txt
    # A cove
    start 1 1
    dye a 3

    c.ac
    BbaC
    .abB
    $ tmp/main levels/cove.txt
    map:      10 cells in 9 regions
    par:      8 (proved shortest)
    solution: b b b a c c b b
    greedy:   9 moves, 1 over par (+13%)
              b b b a c b c b b
    search:   7 states sifted, 0 dropped as surpassed

A level has these parts:
- **The map.** A small letter is a color, a capital is that color needing two dips, and a period is a hole. Cells with the same symbol that share an edge are one region. The rows have to be equally long and on consecutive lines, and holes mustn't cut any cell off from the start.
- **The start.** `start 1 1` gives the row and column where the patch starts. Without it, the patch starts on the first colored cell.
- **Supplies.** `dye a 3` says that a can be played three times. A dye with no such line never runs out.
- **Comments.** A `#` starts a comment when it has white space or the line's edge on each side. Outside a comment, any other `#` is a mistake.

A line ends at a line feed, a carriage return or the two together, and nowhere else. A file may mix them.

The `par:` line gives one of four answers, and the exit code goes with it.

| The par | What it means | Exit code |
|-|-|-|
| proved shortest | Nobody can do better. | 0 |
| best found | The search reached a limit. The line also says how many moves a solution needs at least. | 0 |
| none | The level has too little dye to be solved. | 1 |
| unknown | The search reached a limit before it found any solution. | 4 |

The exit code is 2 if the level or an option is wrong or the level is too large, and 3 if the output couldn't be written.

The greedy player always takes the most cells that one move can. The `search:` line counts states, which are positions partway through a game. A state is sifted when the search looks at it, and dropped as surpassed if another has at least its progress and dye after as many moves.

## Options
### Stopping the search
The search stops at the first of these limits that it reaches.

| Option | What it limits | Default |
|-|-|-|
| `--time 10s` | How long the search runs | 30s |
| `--states N` | How many states it sifts | 100 million |
| `--memory N` | The whole run's peak resident memory, from 100 to 1,000,000 megabytes | 1,000 |

    $ tmp/main levels/keep.txt --states 20 | grep par:
    par:      12 (best found; the shortest is at least 11)

If memory stops the search, the `search:` line ends with ` (stopped by --memory)`. The program doesn't check that your machine has that much free. A run gives the same answer every time, on any number of cores, unless the clock or memory stops one of its searches.

### Starting from a solution
`--known MOVES` hands back a solution that you already have. The moves are small letters, and spaces are ignored. However soon the search stops, they're the solution that's printed, unless greedy play or the search has a shorter one.

    $ tmp/main levels/keep.txt --states 0 --known "g r g b b y r g y b g r" | head -n 3
    map:      66 cells in 51 regions
    par:      12 (best found; the shortest is at least 11)
    solution: g r g b b y r g y b g r

Each move has to dip some region, and together they have to dye the whole map on the dye that the level provides. Otherwise you get a message in place of the report.

    $ tmp/main levels/keep.txt --known "g r g b b y r g y b g r g"
    dyemap: --known: move 13 dips no region

### Choosing a supply
`--supplies` prints the usual report, and then a table of what each dye's supply does to the par.

    $ printf 'dye b 3\nbAb.A\nBcCca\nBbbCb\n' | tmp/main --supplies | tail -n 9
    uses:     a 5, b 2, c 4
    dye a:    0 to 2: none (there isn't enough dye for any solution)
              3 to 4: 12 (proved shortest)
              5 or more: 11 (proved shortest) <- this level
    dye b:    0 to 1: none (there isn't enough dye for any solution)
              2 to 3: 11 (proved shortest) <- this level
              4 or more: 10 (proved shortest)
    dye c:    0 to 2: none (there isn't enough dye for any solution)
              3 or more: 11 (proved shortest) <- this level

`uses:` counts the dyes in the printed solution, and "or more" includes having no limit. Each dye's rows change that dye alone, so after you change one supply, run it again before you change another.

The table gets `--time` and `--states` once more, for all of its searches together. A row that they don't settle says "best found" or "unknown", and the last line is then `table:    not all proved`.

## Limits
- A level has to fit the mask, which is the row of up to 16,384 bits that holds a state. It takes one bit for the start, one for each dip that its regions need, and one for each use of a scarce dye. That's enough for about 150 by 150 cells in six random colors, and a larger level is refused.
- A `#` with spaces around it starts a comment, even if you meant it as a wall. Draw walls as holes.
- A one-word title that's as wide as the map, and just above it, is read as a row. Make a title a comment.
- Ctrl-C prints nothing, so `--time` is the way to stop a run. On a very long map, `--time 1s` can take nearly 3 s.
- A best found may be far from the shortest, on a very long map or with scarce dyes. Raising a low `--states` can give a worse one.
- A level with at most twelve uses of scarce dyes in all gets a par or "none" at the default limits. With more, the answer may stay "unknown".
- Two-dip cells and scarce dyes slow the table. It takes 0.1 to 0.3 s for a plain map of 20 by 20 in six colors, but the one for `levels/noise.sh 1 20 20 6 30` isn't settled in 30 s.
- More time can't settle a row whose supply doesn't fit the mask.
- On a level that's far too hard to prove, memory grows by 50 to 150 bytes for each state. So even a small map with many colors can reach the default `--memory` in under 10 s.

These times are for random maps in six colors, on four cores with AVX-512. Maps of one size vary a lot. A pack is the twelve levels that `levels/pack.sh FOLDER` writes, and its memory is that of the largest.

| Map | Result | States | Time | Memory |
|-|-|-:|-:|-:|
| 26 by 26 (levels/noise.txt) | proved | 37,000 | 0.013 s | 7 MB |
| A pack, at 26 and 18 a side | proved | 500,000 | 0.14 s | 11 MB |
| A pack, at 38 and 30 a side, with 8 uses | proved | 7 million | 2.9 s | 50 MB |
| 50 by 50 | proved | 28 million | 21 s | 280 MB |
| 140 by 140 | best found | 18 million | 30 s | 820 MB |

## What's proved, and what's only tested
The proofs hold for every level that fits the mask and for every limit, on any run that ends without a crash. They're about the answers that the program works out. Reading the options, the exit codes and the wording of the output are only tested, except where this section says otherwise.

**Your level is read as you wrote it.**
- It's proved that a level with a stray `#`, or a gap between its rows, is refused. It's also proved that the regions are the map's connected areas of one symbol, and are neighbors exactly when they share an edge.
- The rest of reading is only tested, such as where lines end, the map, start and supplies, cells that are cut off, and which line a mistake is on. So is the fact that a good level goes on to get a report.

**The solution works.**
- This is checked on every run. A referee replays the solution, and the program crashes unless it dyes the whole map within the supplies. It's proved that the referee accepts exactly such moves.
- It's only tested that the search finds a solution that passes.

**The par can be trusted.**
- It's proved that no player can beat a proved par or an "at least", and that a level with a par of "none" has no solution. That covers every shortcut that the search takes. A state is dropped as surpassed only when another has at least its progress and supplies, in as many moves.
- It's proved that the answer is "proved shortest" or "none" exactly when no state is left to try. The words for the `par:` line use those two labels in just those cases, and give the par and the "at least" that were worked out.
- It's only tested that the search gets far enough to be of use, and that twelve scarce uses get a par or "none". A search that did nothing, and said "best found", would meet the proofs.

**A stopped search still gives its best.**
- It's proved that the answer has the best solution found so far, whichever limit stopped the search.
- It's only tested that the search ends, doesn't crash and keeps to its limits. That includes keeping within `--memory`, and not stopping before half of it is used. For those the program relies on estimates with a margin.

**Greedy play is a fair comparison.**
- It's proved that it stays within the supplies, and has no cells left exactly when it has dyed the whole map. The par is then no longer than its moves.
- Which dye it picks is only tested, and so is the rule that it's stuck only when no dye that's left would help.

**Your own solution counts.**
- It's proved that `--known` accepts exactly the moves that are described above, and that the answer then has those very moves or a shorter solution. Every row of the table whose supply allows them has a par that's no longer.
- Which mistake is reported is only tested. So is the rule that your moves don't cost you a shorter solution from the check on scarce dyes, which is described below.

**The table is true.**
- It's proved that each supply of a listed dye is in exactly one row. That row's par can be played on that much dye, nobody can beat its proved par or its "at least", and "none" means that nobody can solve it.
- It's proved that neither the par nor its "at least" rises with more dye, that "none" follows only "none", and that "unknown" never follows a par. A par that meets its "at least" is labeled as proved, and your level's own report is printed before any work on the table begins.
- Printing the table is only tested, including which dyes are listed and which row is marked. So is settling the rows within the limits. A table that said "unknown" everywhere would meet the proofs.

The tests also compare the answers with a slow model that tries every move, on maps of up to 6 by 6 (src/model.tests), with a plain solver up to 32 by 32 (src/reference.tests), and with an earlier version up to 56 by 56 (test/verdicts.sh). The table is compared with the slow model, and with reruns of the program (test/supplies.sh).

## Working on the code
Run `stet prove --thorough` and `stet test --thorough --scripts` after a change. `slow/memory.sh tmp/main` measures the real peak of memory, with or without `--supplies`, and has to be run by hand. NOTES.md has the rules that this page leaves out.

- **States** are stored and played 512 at a time (src/circuit.stet, src/packing.stet). Similar ones are compared in pairs, to drop those that are surpassed (src/dominance.stet).
- **The bound** on the moves that a state still needs comes from an easier game, where one move can dip every color (src/flood.stet). The search sharpens it by playing out some endings in full, and learning the hurdles that make them fail (src/tutor.stet).
- **The search** (src/search.stet) takes turns between the states with the lowest bound, and dives, which take the best states at one depth after another to find a solution early (src/schedule.stet). src/budget.stet keeps it within its limits.
- **The check on scarce dyes** tries just the orders of those dyes, and lets the others spread freely in between (src/scarce_orders.stet). That gives a rough solution, or shows that there's none. src/scarce_check.stet says when it runs.
- **The table** uses each search's solution and bound for many supplies, since more dye never hurts (src/ladder.stet). src/plan.stet picks the supply to search next, and src/survey.stet shares out the limits.

The claims use the game's rules in src/rules.stet, which fit on a page. The main ones are on `solve` in src/solver.stet, and on `Ladder.rows` in src/ladder.stet. To follow the proof, start with `Search.is_complete` in src/search.stet. src/standing.stet and src/state.stet have the reasons why a move may be skipped, and src/proofs/ has the longer lemmas. `stet doc FILE --code` prints a file without its proofs.
