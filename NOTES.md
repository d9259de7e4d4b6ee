# Notes

## Open questions
SPEC.md is a brief, so these were decided here. The owner may want them otherwise.

- **Does a dip spread?** No. A move dips only the regions that touched the patch as it began. This shows only where a plain region lies behind a two-dip region of its own color, or the other way round: the far one takes another move.
- **Do the two dips have to be in a row?** No. A first dip never wears off.
- **Does "dropped only when" forbid a bound?** It's read as a rule about states that could still improve the par. The search doesn't queue a state that can't finish on the dye that's left, or can't beat a solution in hand, since a best-first search would never get to it. Nor does it try the alternatives to a forced move, or go on once no order of the scarce dyes can finish the map.
- **What counts as progress?** Every dip. So a state isn't surpassed by one that has only reached a region which it has absorbed, even if that region leads nowhere new. Counting only the regions reached and the colors finished would be a looser rule, and in a trial it left about a sixth as many states.
- **How strictly is the search best-first?** Most states are taken in dives, which take the lowest bounds at one depth after another. Between dives, it takes the lowest bound at any depth. A state that's passed over goes on waiting.
- **What is greedy play?** Each move takes the dye that absorbs the most cells at once. Ties go to the dye that gives the most cells a first dip, and then to the earlier letter. It doesn't save dye, so it can get stuck.
- **How large can a level be?** The widest mask has 16,384 bits, which holds about 150 by 150 cells of six-color noise. A level takes a bit for each dip that its regions need, and one for each use of a scarce dye. A larger one is refused before any of it is played. Dips and moves are counted in 16 bits, so the limit in src/solver.stet could be doubled at most.
- **Should there be a limit on memory?** There's none. At the usual limits, 20 by 20 cells in 26 colors take 4.6 GB, and a run that's out of memory prints no par, not even the best found. The search could stop at a limit on memory, as it does at `--time`.
- **Is "unknown" enough when many dyes are scarce?** It's what a level with some 20 or more scarce uses may get, even at 20 by 20. A surpassed state is only noticed within its own batch. Remembering earlier states would spare many, but they'd all have to stay in memory.
- **Should a map be one block of rows, with no `#` against it?** It needn't be. A `#` starts a comment even inside a row, and blank lines are skipped. So walls that are drawn as `#` in one column cut the map off there, and two maps of one width in a file are read as one. The par is then for a map that wasn't meant, and only the count of cells shows it. Both could be refused.

## Rules that must always hold
1. The solution that I'm given dyes the whole map, in as many moves as the par.
2. No solution uses more of a dye than the level provides.
3. A state is dropped only when another has at least its progress and supplies in no more moves.
4. A par that hasn't been proved shortest is labeled as best found. If it's labeled as proved, no player can beat it, and otherwise no player can beat its "at least".
5. My level is called unsolvable only if nobody can solve it.
6. Greedy play follows the same rules as the solution, and never beats the par.

## Other rules
- The region that the patch starts on needs no dips, even if it's a capital.
- The same dye may be played twice in a row, and each move uses one of its supply.
- A dye is scarce only if its supply is less than the dips that its color needs. A larger supply can't run out, so states aren't compared by it.
- If several solutions are shortest, any of them may be printed. Which one, the counts of states, and what a stopped search has found can all differ between versions.
- A surpassed state isn't always noticed, and is then searched like any other.
- A supply for a color that isn't on the map is allowed.
- A mistake in a level is reported with its line, or a cut-off cell with its row and column. Only the first is reported.
- Greedy play's excess is a percentage of the par that's printed, rounded to the nearest whole number with halves going up, even if that par is only the best found.
- The clock is read between batches, so the search may run a second or so past `--time`.
