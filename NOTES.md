# Notes

## Open questions
None.

## Rules that must always hold
1. The total number of chips never changes.
2. Nobody bids more than they hold.
3. With at least the stated threshold, following the advice wins against any bids and moves.
4. A threshold is the fewest chips that will do: with one fewer, the other player can stop me.
5. The computer fixes its bid before it sees mine.
6. Millions of positions take a few bytes each, however many chips there are. A game from a file
   takes about 8 at most, which allows a few tens of MB on top.
7. In a game from a file, a player wins just when they hold one of their own sets, or `full` gives
   them the board.
8. No stone goes on a hole.
9. Rules 3 and 4 hold for both sides, however unlike their goals, and the computer gets all that it
   can force.
10. Rules 2, 3 and 9 hold with any `--round`, which changes no threshold, verdict or starting purse.
    A bid is never made round at the cost of a win or a draw that could be forced. With `--round 1`,
    every answer is the same as without it.
11. Nothing in a game file puts a control character on my terminal.
12. The advice says that no multiple is safe only when every multiple I could bid, starred or not,
    gives away something that I could force.

## Other rules
- In every game a move adds a stone. Games whose positions can repeat are left out.
- Ties are as in Develin and Payne's "Discrete bidding games": the token's holder either wins the tie
  and hands the token over, or loses the tie and keeps it.
- The winning bidder has to move, and can't pass or make the other player move.
- A purse is fair if neither player can force a win. If there's none, as in Hex, the program says so
  and gives a split that one chip would tip.
- A side has at most 9 cells. A built-in game has at most 2^32 positions, and one from a file 2^31.
  There are at most 65,534 chips, so that a threshold fits in two bytes.
- A refusal for memory comes after every other. Its amounts are in MB of a million bytes, with the
  need rounded up and the limit down. Swap doesn't count, and of `ulimit -v` it's the soft limit.
- A file's players have different goals if their winning sets differ, or if it has `full`.
- The computer's bid needn't be hard to guess: `advise` for its side, with the same `--round`, gives it.
- `--round N` gives the multiple of N that's nearest to the unrounded bid, and the lower one in a tie,
  of those that the player holds and that keep what they can force. If there's none, the token's
  holder tries the same with the star changed, and failing that the bid stays unrounded.
- A player with no safe bid has nothing to keep, and gets the nearest multiple that they hold. So
  they're never told that no multiple is safe.
- `--round` may be more than `--chips`. Zero is then the only multiple that can be bid.
- `--purse` alone doesn't move the token, which stays with its holder in the fair purses.
- A threshold for a draw guarantees a draw or better. One that no purse reaches is shown as "never".
- If several splits are fair, the middle one is given, counting the token as half a chip.
- If none is fair, `advise` and `play` default to a split with which X just wins, or to even purses
  if moving chips doesn't change the winner.
- With `--token` and no `--purse`, the purses are the fair ones for that holder that are nearest to
  the split that `solve` gives. If that holder has none, the rule above applies.
- The token changes hands only in a tie, so a starred bid that's higher than the other keeps it.
- A player with no safe bid is told so, and is still given a bid and a move.
- `--board` may have any number of each player's stones, but not a finished game or a floating stone.
- A bid or a move that isn't allowed is asked for again, and the computer's sealed bid stands.
- In a game file, only a cell's letter may be a capital, so `X wins a1` is an unknown statement. A
  cell outside a1 to i9 is malformed, and so is a board with a space or a stone in it.
- A tab counts as a space, a comment may be indented, and a title has one space between its words. A
  `#` later in a line is ordinary text.
- A game file is UTF-8, with or without a byte-order mark. Any other counts as one that can't be read.
- Of a file's faults, a bad line is reported first, then a missing `name` or `board`, and then too
  many positions. Sets are held against the first `board`, even if it's too large to solve.
- A winning set counts in `Winning sets` even if it contains another.
- The exit code is 2 for a bad command line or game file or too little memory, 1 if the input ends or
  fails during a match or the output fails, 102 if the system refuses memory to a game that passed
  the check, and otherwise 0, whoever wins.
