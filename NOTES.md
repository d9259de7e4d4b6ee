# Notes

## Rules that must always hold
1. The solution that I'm given dyes the whole map, in as many moves as the par, and uses no more of a dye than the level provides.
2. A state is dropped only when another has at least its progress and supplies in no more moves.
3. A par that hasn't been proved shortest is labeled as best found. No player can beat a proved par or an "at least", and "none" means that nobody can solve the level.
4. Every row of the `--supplies` table is true of every supply in its range: its par can be played on that much dye, and rule 3 holds for it. Asking for the table never changes my level's own report.
5. Greedy play follows the same rules as the solution, and never beats the par.
6. A level with a stray `#`, or a gap between its rows, is refused and never given a par.
7. A level means the same whichever of the three line ends it's written with.
8. A run keeps within `--memory`, with or without the table, on any level that fits the mask and is at most a megabyte of text. One that it stops still gives me the best solution that it found.
9. Whatever stopped the search, my `--known` moves count. The report, and every row of the table whose supply allows them, has a par that's no longer than they are. They're the solution that's printed, unless that's shorter.
10. At the default limits, a level that fits the mask and has at most twelve scarce uses gets a par or "none".

## Other rules
### The game
- A dip doesn't spread. A move dips only the regions that touched the patch as it began. So where a plain region lies behind a two-dip region of its own color, or the other way round, the far one takes another move.
- The two dips needn't be in a row, since a first dip never wears off. The region that the patch starts on needs none, even if it's a capital.
- The same dye may be played twice in a row, and each move uses one of its supply.
- A dye is scarce only if its supply is less than the dips that its color needs. A larger supply can't run out, so states aren't compared by it.
- In greedy play, a tie goes to the dye that gives the most cells a first dip, and then to the earlier letter. It doesn't save dye, so it can get stuck.
- Greedy play's excess is a percentage of the par that's printed, rounded to the nearest whole number with halves going up, even if that par is only the best found.

### Levels
- A byte-order mark is ignored, and a supply for a color that isn't on the map is allowed.
- A mistake in a level is reported with its line, or a cut-off cell with its row and column. Only the first is reported. Within a line, a stray `#` comes before any other mistake, and then a gap above the row.
- A level that's too large is refused before any of it is played. Dips and moves are counted in 16 bits, so the limit in src/wiring.stet could be doubled at most.

### The search
- Rule 2 is about states that could still improve the par. The search doesn't queue a state that can't finish on the dye that's left, or can't beat a solution in hand. Nor does it go on once no order of the scarce dyes can finish the map, or try the alternatives to a forced move, which is a color whose remaining regions all touch the patch. While a shorter solution exists, it keeps a state that leads to one as short.
- Every dip counts as progress. So a state isn't surpassed by one that has only reached a region which it has absorbed, even if that region leads nowhere new. A surpassed state isn't always noticed, and is then searched like any other.
- The search isn't strictly best-first, since most states are taken in dives. A state that's passed over goes on waiting.
- If several solutions are shortest, any of them may be printed. Which one, the counts of states, and what a stopped search has found can all differ between versions.
- The check on scarce dyes runs while the search has no solution. It first comes within about a tenth of a second, or after the first batch on a very long map, so a lower limit may give "unknown" however few uses there are. With up to twelve, it ends within a few seconds on any map. With some 20 or more, even a map of 20 by 20 may get "unknown". Its solution may be two or three times as long as the shortest.
- The clock is only read between batches of states, which is why a search can run past `--time`.

### Memory
- A megabyte is 1,048,576 bytes.
- Memory stops the search when its next step might not fit, so a run that would just have fitted may be stopped too. But it's never stopped before it has used half of `--memory`.
- Each core needs up to about 6 MB, or more on a very long map, so a low `--memory` may leave some of them idle.
- If a batch might not fit even on one core, though less than half of `--memory` has been used, it's made smaller. That can change the counts of states in a run that memory doesn't go on to stop. No level is known to need it.

### The table
- Every dye that some region needs is listed, even on an unsolvable level. The marked row knows at least as much as the `par:` line, and may know more.
- The exit code is that of the level as written, or 3 if the table can't be written after the report.
- The table's searches take the dyes in turn, and each gets only a share of `--time` and `--states`. A supply that needs more is searched again from the start, once the others have had their turn. So the clock can stop one search before the table's time is up, and limits that are only just enough for the reruns may not settle every row.
- The table doesn't search the level as written again, or a supply that memory has stopped or that doesn't fit the mask. Their rows can still learn from other searches. If memory stopped any of its searches, `not all proved` is followed by ` (stopped by --memory)`.
- A supply of 0 is "none" without a search. With `--states 0` the table still has what can be seen from the start of a game, but with `--time 0s` it searches nothing. A row that nothing bounds says "at least 0".
- Freed memory takes about a second to go back to the system, and a search of the table waits for that before it's stopped by memory. The wait counts against the table's `--time`, except for the one that follows a usual search that memory stopped.

### Known moves
- Only one mistake in `--known` is reported, and only if the level has none. A wrong character comes first, then a move that dips nothing, then cells that are left, and then the first move whose dye has run out.
- A move that only gives a region its first dip does dip something. A letter that isn't on the map doesn't.
- If `--known` is given twice, the last one counts, as with any option.
- The search starts from the shorter of my moves and greedy play's solution, so the counts of states, and what a stopped search has found, can differ from a run without them.
- If greedy play is stuck and a limit stops a search that began from my moves, the check on scarce dyes then runs, for at least as long as it could have without them. That can take up to a second more. It's left out if no state was sifted, or if there are over twelve scarce uses and no memory is left for it.
