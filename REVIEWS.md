# Reviews

## 2027-01-08, of 29b5e28: no bug found

### What was tried
- About 8,700 random games, built in and from files, with up to 8 cells and 12 chips, against a
  separate search of every purse, bid and move. The files had holes, `drop`, `full`, shapes and
  unlike goals. The printed thresholds, set counts, fair purses, head starts, verdicts, round bids
  and moves all agreed. So did a match in each game: its seals, prices, purses and result, and the
  computer's bids against those of `advise`.
- 1,500 runs each of `advise` and `play` with up to 65,534 chips, empty and full purses, `--round`
  up to 65,534 and many illegal answers. None panicked, overbid, lost a chip or broke its promise.
- Odd values and places for the options, and bad answers at the prompt. Closed input and a full
  disk.
- Game files that were cut short, or had a byte-order mark, odd spaces and line ends, repeated
  lines, or comments and titles that look like statements. Files reached by links, pipes and odd
  names.
- The largest games: `drop:4x7:4` took 8 s, a file with 1.9 billion positions 6 s, and one with
  92,378 `wins` lines 6 s. Large games took about 4 bytes a position, or 8 with unlike goals.

### For the owner to decide
README.md or NOTES.md gives the first three as deliberate.

1. **A bid may stay unrounded, and nothing says why.** With the default purses,
   `advise tictactoe --round 10` says `Bid 16`, since 10 and 20 would both give up the draw. So the
   very first bid breaks a stack, and it looks as if the option was ignored. Should the advice say
   that no round bid is safe?
2. **A safe round bid is missed if it needs a star.**
   `advise tictactoe --purse 53 --token x --round 5` says `Bid 16`, though `15*` also forces the
   win. Should rounding add the star?
3. **A game that's too large for the machine isn't refused.** With memory limited to 8 GB,
   `solve drop:4x7:4` stops with a stack trace and exit code 102, and doesn't say that it needs 18
   GB. Should the program say what a game needs before it starts?
4. **A smaller game from a file can take more than "about 8" bytes a position** (NOTES.md, rule 6).
   A `drop` board with columns of 1, 1, 1, 2, 9 and 3 cells and unlike goals has 2.9 million
   positions, and took 42 MB, or 14 bytes each. With 5 cells in the last column it's 9.4 bytes, and
   with 9 it's 8.2. The 14 bytes come to under 20 MB too much, so it isn't counted as a bug. Should
   the rule allow for it?
