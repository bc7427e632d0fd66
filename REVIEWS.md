# Reviews

The owner has settled all seven points below, in the ticket "Hidden characters, too little memory and
unrounded bids". README.md and NOTES.md say what holds now.

## 2027-01-08, of 29b5e28: no bug found

### What was tried
- About 8,700 random games, built in and from files, with up to 8 cells and 12 chips, against a
  separate search of every purse, bid and move. The files had holes, `drop`, `full`, shapes and
  unlike goals. The printed thresholds, set counts, fair purses, head starts, verdicts, round bids
  and moves all agreed. So did a match in each game: its seals, prices, purses and result, and the
  computer's bids against those of `advise`.
- 1,500 runs each of `advise` and `play` with up to 65,534 chips, empty and full purses, `--round`
  up to 65,534 and many illegal answers. None panicked, overbid, lost a chip or broke its promise.
- Odd values and places for the options, and bad answers at the prompt. Closed input and a full
  disk.
- Game files that were cut short, or had a byte-order mark, odd spaces and line ends, repeated
  lines, or comments and titles that look like statements. Files reached by links, pipes and odd
  names.
- The largest games: `drop:4x7:4` took 8 s, a file with 1.9 billion positions 6 s, and one with
  92,378 `wins` lines 6 s. Large games took about 4 bytes a position, or 8 with unlike goals.

### For the owner to decide
README.md or NOTES.md gives the first three as deliberate.

1. **A bid may stay unrounded, and nothing says why.** With the default purses,
   `advise tictactoe --round 10` says `Bid 16`, since 10 and 20 would both give up the draw. So the
   very first bid breaks a stack, and it looks as if the option was ignored. Should the advice say
   that no round bid is safe?
2. **A safe round bid is missed if it needs a star.**
   `advise tictactoe --purse 53 --token x --round 5` says `Bid 16`, though `15*` also forces the
   win. Should rounding add the star?
3. **A game that's too large for the machine isn't refused.** With memory limited to 8 GB,
   `solve drop:4x7:4` stops with a stack trace and exit code 102, and doesn't say that it needs 18
   GB. Should the program say what a game needs before it starts?
4. **A smaller game from a file can take more than "about 8" bytes a position** (NOTES.md, rule 6).
   A `drop` board with columns of 1, 1, 1, 2, 9 and 3 cells and unlike goals has 2.9 million
   positions, and took 42 MB, or 14 bytes each. With 5 cells in the last column it's 9.4 bytes, and
   with 9 it's 8.2. The 14 bytes come to under 20 MB too much, so it isn't counted as a bug. Should
   the rule allow for it?

## 2027-01-08, of 582651a: no bug found

This looked where the review above didn't: at exact answers in larger games, older versions, a real
terminal, and files that are hard on the solver. The points above are still open.

### What was tried
- 697 games with at least 9 cells, up to 60 million positions and 13 to 400 chips, against a
  separate solver, from empty and part-filled boards. Of those, 516 were random files, run with 1
  to 16 threads. All the thresholds, head starts, and counts of positions and sets agreed.
- The same check on part-filled boards of the largest games: `drop:4x7:4`, `drop:8x3:4`,
  `drop:5x5:4`, `row:5x4:4` and `row:4x5:4`. Four of those have over 2^31 positions. All agreed.
- 2,500 random runs of `solve`, `advise` and `play` against a build from before `--round`, with and
  without `--round 1`, and the 1,233 on built-in games against a build from before game files. Only
  the random seals differed. Five large built-in games also kept their speed and memory.
- `play` on a terminal, with Ctrl-C, Ctrl-D, an arrow key, a hang-up, a stop and resume, and input
  that doesn't block. A line of 100 MB, and 500,000 bad answers running.
- The program piped into itself, a game on standard input, a file's text twice over, and a path and
  a `--board` that aren't UTF-8.
- `drop` files with very uneven columns and 1.4 to 2 billion positions. They took 12 to 16 s and 8.1
  bytes a position, and a board and its mirror image gave X the same threshold for a win.

### For the owner to decide
1. **A large game with hundreds of thousands of `wins` lines is slow.** Hex on a `drop` board 3 wide
   and 9 high has 1.1 billion positions. With a line for every path between a player's edges,
   426,398 in all, it took 97 s. The same game took 10 s with just the 1,414 paths that have no
   spare cell. "Any 6 cells" on that board, in 296,010 lines, took 92 s. This needs both a generated
   file and a game near the limit, so it isn't counted as a bug. Should such files be quicker?
2. **A title's control characters go to the terminal as they are.** With the escape code `ESC [2J`
   in `name`, `solve` prints the code, which clears the screen. So someone else's game file could
   hide or fake what's shown. Should they be escaped or refused?
3. **A stray carriage return can change the game with no warning.** One with no line feed after it
   counts as a space, though some editors show a new line. So `name Foo`, a carriage return and
   `drop` give a game called "Foo drop" in which stones don't drop. Windows line ends are fine, and
   a file with only carriage returns is refused. Should a stray one be refused too?
