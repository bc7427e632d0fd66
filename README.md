# bidding

Solves small board games in which every move is auctioned. Both players bid chips in secret, and the
higher bidder pays the other and moves. One player holds a token, written `*`, that decides ties: a
bid of `5*` wins a tie and hands the token over, while a plain `5` loses the tie and keeps it.

    stet build -o tmp/bidding

    tmp/bidding solve tictactoe                  # thresholds and fair starting purses
    tmp/bidding solve drop:5x4:4 --chips 1000
    tmp/bidding play hex:4 --as o --purse 60     # a match against the computer

| Game | Rules |
|-|-|
| `row:WxH:K` | K in a row wins, on a board W wide and H high. `tictactoe` is `row:3x3:3`. |
| `drop:WxH:K` | The same, but a stone drops to the bottom of its column. |
| `hex:N` | Hex, up to `hex:4`. X joins left to right, and O top to bottom. |
| `file:PATH` | A game of your own, as described below. |

`--chips` is the total, from 0 to 65,534, and is 100 unless you say. `--board` starts from a
position, top row first. For `advise` and `play`, `--as` is your side, `--purse` your share of the
chips and `--token` its holder. They default to X and the fair purses. If you give just `--token`,
the chips are shared out as fairly as they can be for that holder.

    $ tmp/bidding advise tictactoe --board x../.o./... --as o --purse 60 --token x
      3  X . .
      2  . O .
      1  . . .
         a b c

    Fewest chips   with the token  without it
    for X to win               55          56
    for X to draw              52          52
    for O to win               49          49
    for O to draw              45          46

    Purses: X 40*, O 60 (* is the token). O can force a win.
    Bid 20. If that wins the auction, play a2.

In a match, the computer shows the SHA-256 of its bid and some random digits before it asks for
yours, and reveals them afterward. To check one, run `printf %s 'REVEALED TEXT' | sha256sum`.

## Round bids
If your chips are in stacks, give `advise` or `play` the option `--round N`, where N is from 1 to
65,534, and is 1 unless you say. The program then bids the multiple of N that's nearest to its usual
bid, or the lower of two that are equally near. Zero counts, and a star carries over. So with
`--round 5`, 8 becomes 10, `8*` becomes `10*` and 2 becomes 0. The move is chosen for that bid.

It never rounds to more than the purse holds, or to a bid that gives away a win or a draw that could
be forced. It takes the multiple on the other side instead. If that won't do either, the token's
holder takes the nearest multiple that's safe with the star changed, so 16 may become `15*`. Failing
that, it keeps its usual bid, and `advise` adds a last line such as `No multiple of 10 is safe.` So
some bids won't be round, above all when a purse is close to its threshold.

In a match, the computer makes the bid that `advise` gives its side with the same `--round`. Your own
bids aren't rounded, and the thresholds, verdicts and starting purses stay as they are.

## A game of your own
Write the game in a text file, and name it as in `tmp/bidding solve file:maker.txt`.

    name Maker and Breaker
    board .../.../...
    # X needs a line, and O only has to stop that.
    x shape a1 b1 c1
    x shape a1 b2 c3
    full o

Each line is one statement, in any order. Blank lines, and those that begin with `#`, are skipped.
Extra spaces and Windows line ends don't matter, and a cell's letter may be a capital.

| Statement | Meaning |
|-|-|
| `name TEXT` | Required. The title that `solve` and `play` print. |
| `board ROWS` | Required. Up to 9 rows of up to 9, top row first, with `.` for a cell and `_` for a hole, which is never played. It needs at least one cell. |
| `drop` | A stone goes on the lowest empty cell of its column, falling past holes. |
| `WHO wins CELLS` | Holding all of these cells wins at once. WHO is `x`, `o` or `either`. |
| `WHO shape CELLS` | So does holding any copy of this pattern, slid, turned by right angles or flipped, whose cells are all on the board. Write it anywhere from a1 to i9. Its gaps may lie over holes. |
| `full x`, `full o` | That player wins a full board on which nobody holds a winning set. Otherwise that's a draw. |

Only `wins` and `shape` may be repeated, and a player may have no sets. Cells are named by their
place in the whole rectangle, with a1 at the bottom left. A hole is drawn as `_`, and `--board` needs
`_` just where the file has one. `solve` says how many different winning sets each player has, and
with `full` the thresholds for a draw are left out.

A game may have up to 2^31 positions. They number 3 to the power of the cells, which allows 19 cells
however they're spread. With `drop`, each column of n cells multiplies them by 2^(n+1) - 1.

A file with a mistake is refused with exit code 2 and the number of its first bad line. That includes
a set with no cells or with a cell twice, a `wins` cell that's a hole or off the board, and a shape
that fits nowhere. Lines are counted by their line feeds. Any line is bad, even a comment or a blank
one, if it has a carriage return with no line feed right after it, a Unicode line or paragraph
separator (U+2028, U+2029), or a control character other than a tab (U+0000 to U+001F, U+007F to
U+009F).

## How it works
An extra chip never hurts, so a position needs only the fewest chips with which X wins: one 16-bit
number with the token, and one without. O's thresholds are X's in the mirrored position, and a draw
takes whatever denies the other player a win. Positions are ranked, so the table has no keys, and
it's filled backward from the full boards, on all cores. Each run solves its game afresh.

If a file gives the players different goals, O's thresholds come from a second table, for the game
with the goals swapped. That makes about 8 bytes a position in place of 4. Holes take no room.
A huge game with hundreds of thousands of winning sets may be slow: one with 1.1 billion positions
and 426,398 `wins` lines took 97 s.

| Game | Positions | Time on 4 cores | Memory |
|-|-:|-:|-:|
| `drop:5x4:4` | 29 million | 0.1 s | 119 MB |
| `hex:4` | 43 million | 0.2 s | 178 MB |
| `drop:6x4:4` | 888 million | 3 s | 3.6 GB |
| `row:5x4:4` | 3.5 billion | 15 s | 14 GB |
| `drop:4x7:4`, the largest allowed | 4.2 billion | 14 s | 18 GB |
| A file with 19 cells and different goals | 1.2 billion | 5 s | 9.4 GB |
| The same with 27 cells and `drop`, near the limit | 2.1 billion | 10 s | 17 GB |

A game is counted as needing 4 bytes a position, or 8 if its file gives the players different goals.
If that's more than the machine's total memory, a container's limit or `ulimit -v`, it's refused
before solving, with exit code 2 and both amounts. A limit that can't be learned is ignored. **A game
that passes may still run out of memory,** since solving takes a little more than that, other
programs use some too, and `ulimit -v` also counts addresses that are only reserved.

To read the code, start with src/auction.stet and src/threshold.stet, and then ranking, solver and
advice. `stet doc FILE --code` prints a file without its proofs.

## What's proved
These hold for every allowed game, built in or from a file, and every board, number of chips and
`--round`. "Can force" is defined in src/perfect_play.stet, by every bid, reply and move, with no
mention of thresholds.

The proofs cover the answers that the program works out. Reading the command line or a game file,
and printing those answers, are mostly only tested, as the next section lists.

- **Chips.** An auction never changes the total number of chips, and none is settled with a bid
  that's more than its bidder holds. The higher bid wins, and ties go as described above.
- **Thresholds.** With at least a threshold a player can force that result, and with any fewer chips
  they can't. If they're short of the threshold for a win, the opponent can force a draw or better.
  This is proved of the solver that really runs, and rests on no check at run time.
- **The solver** stores one entry for each position of a built-in game, and at most two for a game
  from a file. It finishes without a panic.
- **Advice.** A player who starts with the threshold for a win, and at each turn makes the bid and
  the move that `advise` works out, wins against any legal bids and moves. With the threshold for a
  draw, they don't lose. The match ends within a turn for each empty cell. The line that begins
  with `Bid` has that bid, with its star, and those moves.
- **Round bids.** With `--round N`, the advice and the computer bid the multiple of N that's nearest
  to the usual bid, among those that the player can afford and that give away no win or draw they
  could force. Of two that are equally near, it's the lower. The star is changed only if no multiple
  will do otherwise. If none will do either way, or the bid is already round, it stays as it was.
  The advice ends by saying that no multiple is safe just when every multiple that the player could
  bid, starred or not, gives something away.
- **The computer** keeps the advice's promise in `play`. A match never panics, has at most one
  auction for each empty cell, and only stops without a result if the input or the output gives out.
- **No cheating.** A match starts with the side, chips and token in your options. Each turn leaves
  the purses as its auction did and adds one stone for the winner, on your cell if you won. The
  result that's announced is the one on the last board.
- **The seal.** In each auction the computer seals one bid before it asks for yours, and that's the
  bid it makes and reveals. Until you've bid, the auction shows only its prompts and the SHA-256 of
  that bid with 96 fresh random bits.
- **Fair purses.** With purses that are called fair, neither player can force a win. If several
  splits are fair, the middle one is chosen. If none is, the program finds a split where one chip
  tips the game from X to O, or else moving chips doesn't change the winner. Without `--purse`,
  `advise` and `play` start from fair purses if the token's holder has any.
- **Rules.** The legal moves are just the empty cells where a stone wouldn't float. A hole is never
  a cell, and a stone that drops goes on the lowest empty cell of its column. A player has won just
  when they have K in a straight line, or in Hex a chain that joins their two edges.
- **A file's rules.** A player wins just when they hold one of their own sets, or `full` gives them
  the board. The search for a shape finds all its copies that fit on the board, and no others.
- **What you type.** At a prompt, the first answer that's a legal bid or move is the one that
  counts, and any legal one can be typed as the advice prints it. A `--board` that's accepted is
  read as the stones that you typed, with none floating, and with `_` just at the holes.
- **No wasted wait.** No command line is refused once solving has begun.
- **Memory.** No game is solved if its 4 or 8 bytes a position come to more than the total memory or
  the `ulimit -v` that the system reports. Only such a game is refused for memory, and only once
  every other check has passed.

That a file's title has no control character is checked on every run, by its type.

The proofs assume that memory doesn't run out, and that Stet's own libraries are right. They don't
show that SHA-256 hides a bid or that the random bytes are unpredictable. Nor is the computer's bid
hard to guess: it's the one that `advise` gives its side with the same `--round`, and the promise
holds even if you know it.

## What's only tested
- Reading the options, the game's name and each line that you type, and the exit codes.
- That every legal `--board` is accepted, and that the game and the board you gave are the ones that
  are solved, advised on and played.
- Turning a game file's lines into its board, its rules and each player's sets. Also its refusals
  and their line numbers, including those for hidden characters, and that a set is counted once.
- That the title is the only text from a file that's printed.
- The amounts in a refusal for memory, on a faked machine. The real `ulimit -v` was tried by hand. A
  container's limit comes from Stet's library, as part of the total, and hasn't been tried.
- That a name such as `a2` means the right cell, both in the advice and in a move that you type.
- Drawing the board, and the rest of the wording: the tables, verdicts, purses and prices. On small
  games, the printed thresholds and verdicts are compared with a search of every purse, bid and
  move, and the printed plan is followed for both players.
- That `--token` moves no more chips than it has to.
- That `--round` changes nothing that `advise` prints above the line with the bid.

Time and memory were measured by hand.
