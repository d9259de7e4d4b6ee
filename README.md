# dyemap

Sets the par for a region-dyeing puzzle. Give it a colored map, and it prints the fewest moves, a solution and how badly greedy play does.

The player has one patch, and each move picks a dye. Every region of that color that touches the patch gets a dip. Most regions join the patch on their first dip, and some need two. Some dyes run out. The game ends when the patch is the whole map.

## Running it
`stet build` makes tmp/main.

    $ tmp/main levels/keep.txt
    map:      66 cells in 51 regions
    par:      12 (proved shortest)
    solution: g r g b b y r g y b g r
    greedy:   stuck after 15 moves, with 1 cell left
              g r b y g b b r y g b r y g b
    search:   59 states sifted, 10 dropped as surpassed

With no file, it reads standard input. The search stops at `--time` (30s by default), `--states` (100 million) or `--memory` (1,000), whichever comes first, and a par that it hasn't proved by then says so:

    $ tmp/main levels/keep.txt --states 20 | grep par:
    par:      12 (best found; the shortest is at least 11)

`--memory N` is in megabytes of 1,048,576 bytes, from 100 to 1,000,000. The whole run's peak resident memory stays within N, on any level that fits the mask and is at most a megabyte of text. N has to fit in your machine's free memory, since the program doesn't check that. The search isn't stopped for memory before it has used half of N, and when it is, the `search:` line ends with ` (stopped by --memory)`. Each core needs up to about 6 MB, or more on a very long map, so a low N may leave some of them idle.

A run gives the same answer every time, on any number of cores, unless it's stopped by the clock or by memory. Where those stop it may differ between runs, and so may the answer.

| Exit code | Meaning |
|-|-|
| 0 | There's a par, proved or best found |
| 1 | The level has too little dye to be solved |
| 2 | The level or an option is wrong, or the level is too large |
| 3 | The output couldn't be written |
| 4 | The search reached a limit before it found any solution |

## Starting from a solution
`--known MOVES` hands back a solution that you already have. The moves are small letters, as on the `solution:` line, and spaces are ignored. However soon the search stops, they're the solution that's printed, unless greedy play or the search has a shorter one. Giving them doesn't cost you a shorter solution that the check on scarce dyes (see How it works) finds without them.

    $ tmp/main levels/keep.txt --states 0 --known "g r g b b y r g y b g r" | head -n 3
    map:      66 cells in 51 regions
    par:      12 (best found; the shortest is at least 11)
    solution: g r g b b y r g y b g r

Each move has to dip some region, and together they have to dye the whole map, on the dye that the level provides. Otherwise there's no report, and the exit code is 2.

    $ tmp/main levels/keep.txt --known "g r g b b y r g y b g r g"
    dyemap: --known: move 13 dips no region

## Choosing a supply
`--supplies` prints the usual report, and then what each dye's supply does to the par. Each dye's rows change that dye alone, with the other supplies as the level has them. So after you change one supply, run it again before you change another.

    $ printf 'dye b 3\nbAb.A\nBcCca\nBbbCb\n' | tmp/main --supplies | tail -n 9
    uses:     a 5, b 2, c 4
    dye a:    0 to 2: none (there isn't enough dye for any solution)
              3 to 4: 12 (proved shortest)
              5 or more: 11 (proved shortest) <- this level
    dye b:    0 to 1: none (there isn't enough dye for any solution)
              2 to 3: 11 (proved shortest) <- this level
              4 or more: 10 (proved shortest)
    dye c:    0 to 2: none (there isn't enough dye for any solution)
              3 or more: 11 (proved shortest) <- this level

`uses:` counts the dyes in the printed solution. Moves from `--known` count in every row whose supply allows them, even if the report has a shorter solution. Every dye that some region needs is listed, even on an unsolvable level, and "or more" includes having no limit. The exit code is that of the level as written.

The table gets `--time` and `--states` once more, for all of its searches together, and `--memory` is for the whole run. A row that they leave unsettled says "best found" or "unknown", and so may one whose supply would make the level too large for the mask. The last line is then `table:    not all proved`, followed by ` (stopped by --memory)` if memory stopped any of the table's searches. The marked row may know more than the `par:` line. The table is the same on every run, unless the clock or memory stopped a search.

## Writing a level
    # A comment
    start 1 2    # The row and column where the patch starts. By default, the first colored cell.
    dye r 2      # r can be played twice. A dye with no such line never runs out.

    rgBB.
    brgrb

A small letter is a color, a capital is that color needing two dips, and a period is a hole. Cells with the same symbol that share an edge are one region. The rows have to be equally long and on consecutive lines, and holes mustn't cut any cell off from the start.

A `#` starts a comment when it stands alone, with white space or the line's edge on each side. Outside a comment, any other `#` is a mistake.

A line ends at a line feed, a carriage return, or a carriage return and line feed together, and nowhere else. They may be mixed. Comments, gaps between rows and the line numbers of mistakes all go by that.

## How it works
- **States.** A state is one bitmask, with a bit for each dip that's been made and for each use of a scarce dye that's left. They're stored and played 512 at a time, with a column for each bit that differs between them (src/packing.stet, src/circuit.stet).
- **Search.** It's best-first (src/search.stet). Dives take the best states at each depth in turn, and between them it takes those with the lowest bound of all (src/schedule.stet). A color whose remaining regions all touch the patch is a forced move.
- **Dominance.** One state surpasses another exactly when it has all of its bits. A batch is split into clusters of similar states, and every pair in a cluster is compared (src/dominance.stet).
- **The bound.** An easier game, where one move can dip every color, says how many moves a state needs at least (src/flood.stet, with its dips in src/tide.stet). The search sharpens that as it runs, by playing out some of that game's endings in full, and learning why they fail (src/tutor.stet).
- **Scarce dyes.** While it has no solution, the search also tries just the orders of the scarce dyes, with the others spreading freely in between (src/scarce_orders.stet). With up to twelve scarce uses in all, that finds a solution or shows that there's none, within a few seconds on any map that fits the mask. With more, the answer may stay "unknown". Until a dive beats it, such a solution may be two or three times as long as the shortest. If the search began from `--known` moves and greedy play is stuck, this check comes after a limit has stopped it.
- **Memory.** Before each batch, the search measures its resident memory (src/memory.stet), and works out how much more that batch could take (src/footprint.stet).
- **The table.** More dye never hurts, so one search's solution and bound count for many supplies, of every dye (src/ladder.stet). The dyes take turns to search a supply that's still open (src/plan.stet), each with a share of the limits (src/survey.stet). A table for 20 by 20 in six colors takes 0.1 to 0.3 s, or far longer if every dye is scarce.

These are maps of random noise in six colors, on four cores with AVX-512. Maps of one size vary a lot. `levels/pack.sh FOLDER` writes a pack of twelve: four plain ones, and eight smaller ones with two-dip cells, half of which have two scarce dyes. A pack's time is for all twelve, and its memory is for the largest.

| Map | Result | States | Time | Memory |
|-|-|-:|-:|-:|
| 26 by 26 (levels/noise.txt) | proved | 37,000 | 0.013 s | 7 MB |
| The pack, at 26 and 18 a side | proved | 500,000 | 0.14 s | 11 MB |
| The pack, at 38 and 30 a side, with 8 uses | proved | 7 million | 2.9 s | 50 MB |
| 50 by 50 | proved | 28 million | 21 s | 280 MB |
| 140 by 140 | best found | 18 million | 30 s | 820 MB |

On a level that's far too hard to prove, memory grows by about 50 bytes for each state sifted, or up to about 150 on the largest maps. So even a small map, if it has many colors, can reach the default `--memory` in under 10 s.

## What's proved, checked and tested
The proofs hold for every level that fits the mask and for every limit, on any run that ends without a panic. They're about the answers that the program works out. Reading the input and printing those answers are only tested, except where this list says otherwise.

**Proved.**
- No player can beat a par that's labeled as proved, or the "at least" of a search that was stopped. A level that's called unsolvable has no solution. This covers every shortcut that the search takes, down to its bitmasks.
- The answer is "proved shortest" or "none" exactly when the search has no state left to try.
- A state is dropped as surpassed only when another has at least its progress and supplies, in the same number of moves. The search skips other states too, such as the alternatives to a forced move. But while a shorter solution exists, it keeps a state that leads to one as short.
- The referee, which replays moves without the bitmasks, accepts exactly those that dye the whole map within the supplies.
- Greedy play stays within the supplies, and has no cells left exactly when it has dyed the whole map. The par is then no longer than its moves.
- Whichever limit stops the search, the answer has the best solution found so far.
- The check on `--known` passes exactly when the moves are small letters and spaces, each dips some region, and they dye the whole map within the supplies. Whichever limit stops the search, the answer then has those very moves, or a shorter solution.
- A level with a stray `#`, or a gap between its rows, is refused.
- The regions are the map's connected areas of one symbol, and two are neighbors exactly when they share an edge.
- The words for the `par:` line give the number of moves and the "at least" that were worked out for the level that was read. They end in "(proved shortest)" exactly when the search proved that.
- Each supply of a listed dye is in exactly one row of the table, and that row is true of it: its par can be played on that much dye, nobody can beat a proved par or an "at least", and "none" means that nobody can solve it.
- With more of a dye, neither a row's par nor its "at least" ever rises, "none" follows only "none", and "unknown" never follows a par. A row's par that meets its "at least" is labeled as proved.
- A row whose supply allows the `--known` moves has a par, and it's no longer than they are.
- The level's own report is printed before any work on the table begins.

**Checked on every run.** The solution dyes the whole map, and uses no more of a dye than the level provides. The referee replays it, and the program panics if it breaks either rule. So the solver never gives a wrong solution, but it's only tested that the search finds a right one.

**Only tested.**
- Reading the options and the file, and the rest of reading a level's text: where its lines end, that its map, start and supplies are taken as written, which line a mistake is on, and when a cell is cut off.
- That a good level, with good `--known` moves or none, goes on to get a report.
- The rest of the report: the counts of cells and states, spelling the moves as letters, its other words and numbers, and putting its lines together. The exit codes are only tested too.
- That `--known` doesn't cost the solution that the check on scarce dyes would have found.
- Which mistake in `--known` is reported, and its move or count of cells.
- That the search ends, doesn't panic and keeps to its limits. A search that did nothing, and said "best found", would meet the claims.
- That a run keeps within `--memory`, and isn't stopped before half of it. What a batch could take is an estimate with a margin. `slow/memory.sh tmp/main` measures the real peak on levels of many shapes, and has to be run by hand.
- Printing the table: each row's range beside its par, the `uses:` line, which dyes are listed and which row is marked, and that this row knows as much as the `par:` line.
- That the table's searches settle the rows, share their limits and keep to them, and aren't stopped by each other's freed memory. A table that said "unknown" everywhere would meet the claims. `slow/memory.sh tmp/main --supplies` measures their memory.
- That a level with up to twelve scarce uses gets a par or "none" at the default limits (test/scarce_in_time.sh and test/scarce_many_shapes.sh).
- That the bound, the hurdles that the search learns to sharpen it, dominance and the checks on scarce dyes rule out enough to be of use.
- Which dye greedy play picks, and that it's stuck only when no dye that's left would help.

The tests also check the verdicts without relying on the proofs or on src/rules.stet:

| Maps | Compared with |
|-|-|
| Up to 6 by 6 | A slow model that plays cell by cell and tries every move (src/model.tests) |
| Up to 32 by 32, some unsolvable, and small ones padded to 2,048 dips | A plain solver with no dominance or hurdles (src/reference.tests) |
| Up to 56 by 56 | The verdicts of the program before it was tuned (test/verdicts.sh) |

The table is compared with that slow model on maps of up to 5 by 5, and with reruns of the program at 20 by 20 (test/supplies.sh).

The claims use the game's rules in src/rules.stet, which fit on a page. The main ones are on `solve` in src/solver.stet, and on `Ladder.rows` in src/ladder.stet. To follow the proof, start with `Search.is_complete` in src/search.stet. src/standing.stet and src/state.stet have the reasons why a move may be skipped, and src/proofs/ has the longer lemmas. `stet doc FILE --code` prints a file without its proofs.
