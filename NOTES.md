# Notes

## Rules that must always hold
1. The total number of chips never changes.
2. Nobody bids more than they hold, whatever `--round` is.
3. A threshold is the fewest chips that will do. With at least that many, following the advice gets
   its result against any bids and moves, and with one fewer the other player can stop it. The
   computer too gets all that it can force. This holds for both sides, however unlike their goals,
   and with any `--round`: rounding never costs a win or a draw, and changes no threshold, verdict
   or starting purse. `--round 1` changes nothing at all.
4. The advice says that no multiple is safe only when every multiple that the player could bid,
   starred or not, gives away something that they could force.
5. The computer fixes its bid before it sees the player's.
6. Millions of positions take a few bytes each, however many chips there are. A game from a file
   takes about 8 at most, which allows a few tens of MB on top.
7. In a game from a file, a player wins just when they hold one of their own sets, or `full` gives
   them the board.
8. No stone goes on a hole.
9. Nothing in a game file puts a control character on the terminal.

## Other rules
README.md gives most of the rules. These are the ones that it leaves out.

### Games and matches
- In every game a move adds a stone. Games whose positions can repeat are left out.
- The token changes hands only in a tie, so a starred bid that's higher than the other keeps it.
- `--board` may have any number of each player's stones, but not a finished game or a floating
  stone.
- A bid or a move that isn't allowed is asked for again, and the computer's sealed bid stands.

### Purses and advice
- In finding the middle of several fair splits, the token counts as half a chip.
- If no split is fair, `advise` and `play` default to one with which X just wins, or to even purses
  if moving chips doesn't change the winner.
- With `--token` and no `--purse`, the purses are the fair ones for that holder that are nearest to
  the split that `solve` gives. If that holder has none, the rule above applies.
- `--purse` alone doesn't move the token, which stays with its holder in the fair purses.
- A player with no safe bid is told so, and is still given a bid and a move. With `--round`, that's
  the nearest multiple that they hold, so they're never told that no multiple is safe.
- `--round` may be more than `--chips`. Zero is then the only multiple that can be bid.

### Game files
- A game file is UTF-8, with or without a byte-order mark. Any other counts as one that can't be
  read.
- Only a cell's letter may be a capital, so `X wins a1` is an unknown statement. A cell outside a1
  to i9 is malformed, and so is a board with a space or a stone in it.
- A tab counts as a space, a comment may be indented, and a title has one space between its words. A
  `#` later in a line is ordinary text.
- Of a file's faults, a bad line is reported first, then a missing `name` or `board`, and then too
  many positions. Sets are held against the first `board`, even if it's too large to solve.
- A winning set counts in `Winning sets` even if it contains another.
- The players have different goals if their winning sets differ, or if the file has `full`.

### Memory and exit codes
- The amounts in a refusal for memory are in MB of a million bytes, with the need rounded up and the
  limit down. Swap doesn't count, and of `ulimit -v` it's the soft limit.
- The exit code is 2 for a bad command line or game file or too little memory, 1 if the input ends
  or fails during a match or the output fails, 102 if the system refuses memory to a game that
  passed the check, and otherwise 0, whoever wins.
