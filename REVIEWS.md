# Reviews

## 2027-01-08, at 1779ae0
I found one bug, and no false par, bound, solution or table row. Times are on four cores.

### Bug: a long map with only seven scarce uses gets "unknown"
README.md says that with up to about a dozen scarce uses, the search "soon finds a solution or shows that there's none", and NOTES.md allows "unknown" from some 20. These levels have seven, and fit the mask. With no options, each runs for 30 s, prints `par: unknown` and exits with 4.

    { printf 'dye e 3\ndye h 2\ndye f 2\n'; sh levels/noise.sh 341 10 1000 12 10; } | tmp/main
    { printf 'dye l 2\ndye j 2\ndye g 3\n'; sh levels/noise.sh 228 10 1000 12 10; } | tmp/main
    { printf 'dye d 2\ndye a 5\n'; sh levels/noise.sh 608 10 1000 8 10; } | tmp/main

The right answers are "none" for the first, and a par for the other two, within seconds. A plain Python script that tries every order of the scarce dyes settles each in under a second.
- The program does say "none" for the first with `--time 6m`, after 174 s.
- The script's solutions to the others have 3,849 and 2,734 moves, and `--known` accepts both.

Square maps show it more mildly. All those that I ran at the default limits got an answer, but `noise.sh 672 120 120 8 10` with `dye f 2`, `dye c 2` and `dye d 3` took 26 of its 30 s to say "none". The script took 0.3 s.

### For the owner to decide
The first four are gaps that README.md or NOTES.md names.
1. **A poor `--known` can make the par worse.** The level in test/rationed.sh gets 129 with no options. Given a valid solution of 167 moves, it still prints 167 at the default limits.
2. **The table can say "unknown" for a supply that your own moves solve.** `printf 'Cab\nAcc\ncBa\n' | tmp/main --states 0 --supplies --known abacbab` says so for one use of c, which is all that those moves take.
3. **A row can stay "unknown" whatever the limits,** if its supply wouldn't fit the mask. A two-color checkerboard of 128 by 128 says so for supplies of 1 to 126, and nothing in the output says that more time won't help.
4. **`--known` moves that overspend a dye are refused.** This is the open question in NOTES.md. It works as described there, and I'd keep it.
5. **Ctrl-C prints nothing,** so a long run's best solution is lost.
6. **A one-word title that's as wide as the map is read as a row.** `Cave` above `rgbr` and `gbrg` gives a proved par for 12 cells.
7. **A lone carriage return doesn't end a line.** Such a file is usually refused, but `printf 'rgb # top\rgbr\r'` gives the par of its first row alone.
8. **Two-dip cells slow the table too.** README.md gives 0.1 to 0.3 s for 20 by 20, and warns only of scarce dyes. With `noise.sh 1 20 20 6 30` it isn't settled in 30 s. On two such maps, the table took less than twice as long as one rerun for each row.

### What I tried
- About 33,000 levels of up to 6 by 6, against a breadth-first solver of my own. They had holes, two-dip cells and scarce dyes, and mixed `--supplies`, low limits, and good and bad `--known` moves. The pars, bounds, rows, greedy play, mistakes and exit codes all agreed.
- About 2,200 levels of up to 70 by 100, in up to 26 colors, replaying each solution and greedy play.
- Rows from about 1,600 tables of up to 20 by 20, against reruns on the transposed map.
- Handing about 200 reports' solutions back by `--known`, and some 50 tables on 1, 3 and 16 cores.
- Thirty extreme levels: lines, combs, rings, checkerboards, exactly 16,384 bits and one more, and a megabyte of text. None panicked or overran `--time`. Those that fit the mask kept within `--memory`, and weren't stopped before half of it.
- Odd text and options, a level given twice, a link, a pipe, a full disk, and the program piped into itself.
