# Reviews

## 2027-01-08, at 1779ae0
I found one bug, and no false par, bound, solution or table row. Times are on four cores.

### Bug: a long map with only seven scarce uses gets "unknown"
README.md says that with up to about a dozen scarce uses, the search "soon finds a solution or shows that there's none", and NOTES.md allows "unknown" from some 20. These levels have seven, and fit the mask. With no options, each runs for 30 s, prints `par: unknown` and exits with 4.

    { printf 'dye e 3\ndye h 2\ndye f 2\n'; sh levels/noise.sh 341 10 1000 12 10; } | tmp/main
    { printf 'dye l 2\ndye j 2\ndye g 3\n'; sh levels/noise.sh 228 10 1000 12 10; } | tmp/main
    { printf 'dye d 2\ndye a 5\n'; sh levels/noise.sh 608 10 1000 8 10; } | tmp/main

The right answers are "none" for the first, and a par for the other two, within seconds. A plain Python script that tries every order of the scarce dyes settles each in under a second.
- The program does say "none" for the first with `--time 6m`, after 174 s.
- The script's solutions to the others have 3,849 and 2,734 moves, and `--known` accepts both.

Square maps show it more mildly. All those that I ran at the default limits got an answer, but `noise.sh 672 120 120 8 10` with `dye f 2`, `dye c 2` and `dye d 3` took 26 of its 30 s to say "none". The script took 0.3 s.

### For the owner to decide
The first four are gaps that README.md or NOTES.md names.
1. **A poor `--known` can make the par worse.** The level in test/rationed.sh gets 129 with no options. Given a valid solution of 167 moves, it still prints 167 at the default limits.
2. **The table can say "unknown" for a supply that your own moves solve.** `printf 'Cab\nAcc\ncBa\n' | tmp/main --states 0 --supplies --known abacbab` says so for one use of c, which is all that those moves take.
3. **A row can stay "unknown" whatever the limits,** if its supply wouldn't fit the mask. A two-color checkerboard of 128 by 128 says so for supplies of 1 to 126, and nothing in the output says that more time won't help.
4. **`--known` moves that overspend a dye are refused.** This is the open question in NOTES.md. It works as described there, and I'd keep it.
5. **Ctrl-C prints nothing,** so a long run's best solution is lost.
6. **A one-word title that's as wide as the map is read as a row.** `Cave` above `rgbr` and `gbrg` gives a proved par for 12 cells.
7. **A lone carriage return doesn't end a line.** Such a file is usually refused, but `printf 'rgb # top\rgbr\r'` gives the par of its first row alone.
8. **Two-dip cells slow the table too.** README.md gives 0.1 to 0.3 s for 20 by 20, and warns only of scarce dyes. With `noise.sh 1 20 20 6 30` it isn't settled in 30 s. On two such maps, the table took less than twice as long as one rerun for each row.

### What I tried
- About 33,000 levels of up to 6 by 6, against a breadth-first solver of my own. They had holes, two-dip cells and scarce dyes, and mixed `--supplies`, low limits, and good and bad `--known` moves. The pars, bounds, rows, greedy play, mistakes and exit codes all agreed.
- About 2,200 levels of up to 70 by 100, in up to 26 colors, replaying each solution and greedy play.
- Rows from about 1,600 tables of up to 20 by 20, against reruns on the transposed map.
- Handing about 200 reports' solutions back by `--known`, and some 50 tables on 1, 3 and 16 cores.
- Thirty extreme levels: lines, combs, rings, checkerboards, exactly 16,384 bits and one more, and a megabyte of text. None panicked or overran `--time`. Those that fit the mask kept within `--memory`, and weren't stopped before half of it.
- Odd text and options, a level given twice, a link, a pipe, a full disk, and the program piped into itself.

## 2027-01-08, a second review, at f01c57b
I found two slow cases on very long maps, and a wider reach for the bug above. I found no false par, bound, solution or table row, and no panic. Times are on four cores.

### The bug above also affects square maps
This level is 80 by 80, with a dozen scarce uses. With no options, it prints `par: unknown` after 30 s and exits with 4. So does seed 2.

    { printf 'dye %s 4\n' a b c; sh levels/noise.sh 1 80 80 6 0; } | tmp/main

The right answer is "none", and README.md says that it comes soon. A Python script that tries every order of the scarce dyes takes 4 s. The program takes 45 s, with `--time 2m`. The smaller maps that I ran at the default limits were all answered, though one of 60 by 60 took 27 s.

### Bug: a long map with a single scarce use gets "unknown"
This is a strip of 2 by 3,000 beside one long region, whose dye can be played once and is also needed at the far end. With no options, it prints `par: unknown` after 30 s, having sifted under 300 states, and exits with 4.

    { echo 'dye z 1'; sh levels/noise.sh 1 2 3000 6 0 |
      awk '{ print $0 (NR == 1 ? "z" : "."); row = $0 } END { gsub(/./, "z", row); print row "." }'
    } | tmp/main

It should soon get a par, by the same sentence of README.md. It's listed apart from the bug above because there's no order to choose: play the other dyes until they dip nothing, and then z. A script does that in 0.2 s, and `--known` accepts its 3,333 moves. With `--time 4m`, the program proves a par of 2,273 after 85 s. It's "unknown" with `noise.sh 1 3 2000 12 0` too.

### Bug, minor: a very long corridor gets greedy play's moves as its par
No dye is scarce here.

    sh levels/noise.sh 1 2 8000 6 10 | tmp/main

The shortest is 6,855, which a plain breadth-first search with dominance, in C++, finds in 0.6 s on one core. After 30 s, the program prints `9317 (best found; the shortest is at least 6854)`, and says that greedy play "matches par". The label is true, but greedy play is really 36% over. With `--time 2m`, it proves 6,855 after 61 s.

### For the owner to decide
1. **A wall with spaces around it still gives the par of another map.** The rows `rg # bb`, `gb # rr` and `rb # gg` give "3 (proved shortest)", for the two left columns alone. That follows the rule for comments.
2. **A higher `--states` can give a worse par.** `noise.sh 35 26 26 6 0` gets 35 with `--states 1000`, and 36 with 2000. Doubling the limit made 9 of about 1,100 levels worse, all from limits of 5,000 or less.
3. **A rough solution can still be the par at the default limits.** `noise.sh 1 60 60 6 0`, with four uses each of a, b and c, gets 192 with "at least 63". My script's first solution, which makes no attempt to be short, has 191 moves. README.md names this gap, but the report doesn't say when a par is that rough.

### What I tried
Most of these levels were shaped as a designer might draw them: rooms with doors, mazes, rivers, islands, blobs, tiles, mirrors, zones of color and long tails. Half started from a random cell.
- About 2,100 levels of up to 125 by 125, or as many cells in a strip, with `--memory 100`. I replayed every solution, and about 850 were within reach of an exact solver of my own, which agreed. None went over the memory, or was stopped before half of it.
- About 2,000 tables on such levels, of up to 16 by 16 or as many cells. On about 1,400, I checked both ends of as many rows as that solver could settle.
- About 1,100 levels with a limit on states, on one core and then on 2, 5 or 32 with `--memory 100`. Unless memory stopped it, the report was the same.
- About 1,800 maps of noise, of up to 50 by 50, with a dozen uses spread over two to twelve dyes.
- Memory on long maps that start in the middle, and with a poor `--known` and `--supplies` together. The 26-color level from the ticket on memory gets its report under `ulimit -v 3000000`.
- Huge times, supplies and starts, Unicode spaces, and a megabyte of one-cell rows, blank lines or comment marks.
- The clock. With the machine otherwise idle, the worst overrun was 3 s, on the level with one use of z, using `noise.sh 1 1 15000 24 0` and `--time 1s`.
