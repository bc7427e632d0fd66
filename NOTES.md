# Notes

## Open questions
The spec leaves these open. Each has the answer that the program uses.

- **Which games?** Three families in which a move adds a stone: k in a row, the same with stones
  that drop down a column, and Hex. Games whose positions can repeat are left out.
- **How does the token break a tie?** As in Develin and Payne's "Discrete bidding games": its holder
  either wins the tie and hands the token over, or loses the tie and keeps it.
- **May the winning bidder pass, or make the other player move?** No, the winner has to move.
- **What is a fair purse?** One with which neither player can force a win. If there's none, as in
  Hex, the program says so and gives a split that one chip would tip.
- **How small is small?** A side has at most 9 cells, and a game at most 2^32 positions. There are
  at most 65,534 chips, so that a threshold fits in two bytes.
- **Should a game that's too large for the machine be refused?** It isn't. The largest takes 18 GB,
  and without that the program runs out of memory. A lower limit would shut out larger machines.
- **Should the computer's bid be hard to guess?** It isn't: `advise` for its side gives it. The
  computer still gets all that it can force. It could choose among its safe bids at random.
- **Should `--purse` alone move the token, if that would make the match fair?** It doesn't. The
  token stays with its holder in the fair purses.

## Rules that must always hold
1. The total number of chips never changes.
2. Nobody bids more than they hold.
3. With at least the stated threshold, following the advice wins against any bids and moves.
4. A threshold is the fewest chips that will do: with one fewer, the other player can stop me.
5. The computer fixes its bid before it sees mine.
6. Millions of positions take a few bytes each, however many chips there are.

## Other rules
- A threshold for a draw guarantees a draw or better. One that no purse reaches is shown as "never".
- If several splits are fair, the middle one is given, counting the token as half a chip.
- If none is fair, `advise` and `play` default to a split with which X just wins, or to even purses
  if moving chips doesn't change the winner.
- With `--token` and no `--purse`, the purses are the fair ones for that holder that are nearest to
  the split that `solve` gives. If that holder has none, the rule above applies.
- The token changes hands only in a tie, so a starred bid that's higher than the other keeps it.
- A player with no safe bid is told so, and is still given a bid and a move.
- `--board` may have any number of each player's stones, but not a finished game or a floating stone.
- A bid or a move that isn't allowed is asked for again, and the computer's sealed bid stands.
- The exit code is 2 for a bad command line, 1 if the input ends or fails during a match or the
  output fails, 102 if the system refuses the memory, and otherwise 0, whoever wins.
