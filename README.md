# bidding

This command shows what happens to a small board game when every move is auctioned. Both players bid
chips in secret, and the higher bidder pays the other and has to make the move. The command works
out how many chips it takes to win, suggests bids and moves, and plays a match against you. It knows
tic-tac-toe, Hex and small games like Connect Four, and you can write a game of your own.

One player holds a token, written `*`, that decides ties. The holder's bid of `5*` wins a tie and
hands the token over, while a plain `5` loses the tie and keeps it.

## Solve a game
Build the program in the project's top folder.

    stet build -o tmp/bidding

Then solve tic-tac-toe.

    $ tmp/bidding solve tictactoe
    3 in a row, on a 3 by 3 board
    Solved 19,683 positions for 100 chips.

      3  . . .
      2  . . .
      1  . . .
         a b c

    Fewest chips   with the token  without it
    for X to win               53          53
    for X to draw              48          48
    for O to win               53          53
    for O to draw              48          48

    Fair purses: X 50*, O 50 (* is the token). Neither player can force a win.

    Given a free X on  the fairest purses are
                   a1  X 37*, O 63
                   a2  X 38*, O 62
                   a3  X 37*, O 63
                   b1  X 38*, O 62
                   b2  X 34, O 66*
                   b3  X 38*, O 62
                   c1  X 37*, O 63
                   c2  X 38*, O 62
                   c3  X 37*, O 63

The answer has three parts.

- **The thresholds** are the fewest chips that guarantee a result, when the opponent has the rest.
  With 53 of the 100 chips X can force a win, and with 52 O can prevent it. With 48 X can force a
  draw or better. A result that no purse guarantees is shown as `never`.
- **The fair purses** share out the chips and the token so that neither player can force a win. Here
  each gets 50 chips, and X gets the token. Some games, such as Hex, have no fair purses, and the
  program then gives a split that one chip would tip, if there is one.
- **The head starts** show what each cell is worth. If X is given the center, b2, for nothing, the
  game is fair when X has just 34 chips, and O has 66 and the token. A row that says `X just wins`
  has no fair purses, and gives a split that one chip would tip. A row says `none` if moving chips
  doesn't change the winner.

You can name any of these games in place of `tictactoe`.

| Game | Rules |
|-|-|
| `row:WxH:K` | K in a row wins, on a board W wide and H high. `tictactoe` is `row:3x3:3`. |
| `drop:WxH:K` | The rules are the same, but a stone drops to the bottom of its column. |
| `hex:N` | This is Hex, up to `hex:4`. X joins left to right, and O joins top to bottom. |
| `file:PATH` | This is [a game of your own](#write-a-game-of-your-own). |

`--chips` sets the total number of chips, which is 100 unless you say. `--board` starts from a
position, which you write from the top row down, as in `x../.o./...`.

## Get advice
`advise` says what your purse can force, and gives the bid and the move that do it.

    $ tmp/bidding advise tictactoe --board x../.o./... --as o --purse 60 --token x
      3  X . .
      2  . O .
      1  . . .
         a b c

    Fewest chips   with the token  without it
    for X to win               55          56
    for X to draw              52          52
    for O to win               49          49
    for O to draw              45          46

    Purses: X 40*, O 60 (* is the token). O can force a win.
    Bid 20. If that wins the auction, play a2.

`--as` is your side, `--purse` is your share of the chips, and `--token` is the token's holder. They
default to X and the fair purses. If you give just `--token`, the chips are shared out as fairly as
they can be for that holder.

If your chips are in stacks, add `--round 5` to get bids in multiples of 5, wherever that's safe.
[Round bids](#round-bids) has the details.

## Play a match
`play` takes the same options as `advise`. It asks for your bid at each turn, such as `12` or `12*`,
and for a cell, such as `b2`, when you win the auction.

    tmp/bidding play hex:4 --as o --purse 60

The computer fixes its bid first. It shows the SHA-256 of that bid and some random digits before it
asks for yours, and reveals them afterward. To check one, run
`printf %s 'REVEALED TEXT' | sha256sum`.

## Write a game of your own
Describe the game in a text file. This one comes with the project.

    $ cat games/maker.txt
    name Maker and Breaker
    board .../.../...
    # X needs a line, and O only has to stop that.
    x shape a1 b1 c1
    x shape a1 b2 c3
    full o

    $ tmp/bidding solve file:games/maker.txt --chips 12
    Maker and Breaker
    Solved 19,683 positions for 12 chips.
    Winning sets: X 8, O 0.

      3  . . .
      2  . . .
      1  . . .
         a b c

    Fewest chips  with the token  without it
    for X to win               6           6
    for O to win               7           7

    No purses are fair. The closest: X 6, O 6* (* is the token).
    X wins with those, and loses with a chip fewer.

    Given a free X on  the fairest purses are
                   a1  X 4, O 8* (X just wins)
                   a2  X 4*, O 8 (X just wins)
                   a3  X 4, O 8* (X just wins)
                   b1  X 4*, O 8 (X just wins)
                   b2  X 3*, O 9 (X just wins)
                   b3  X 4*, O 8 (X just wins)
                   c1  X 4, O 8* (X just wins)
                   c2  X 4*, O 8 (X just wins)
                   c3  X 4, O 8* (X just wins)

`solve` says how many different winning sets each player has. This game can't be drawn, because of
its `full` line, so the thresholds for a draw are left out.

Each line of the file is one statement, and they may come in any order. Blank lines, and those that
begin with `#`, are skipped.

| Statement | Meaning |
|-|-|
| `name TEXT` | This is required. It's the title that `solve` and `play` print. |
| `board ROWS` | This is required. Write up to 9 rows of up to 9 places, top row first, with `.` for a cell and `_` for a hole, which is never played. There has to be at least one cell. |
| `drop` | A stone goes on the lowest empty cell of its column, falling past holes. |
| `WHO wins CELLS` | Holding all of these cells wins at once. WHO is `x`, `o` or `either`. |
| `WHO shape CELLS` | Holding any copy of this pattern wins at once. A copy may be slid, turned by right angles or flipped, so long as its cells are all on the board, and its gaps may lie over holes. Write the pattern anywhere from a1 to i9. |
| `full x`, `full o` | That player wins a full board on which nobody holds a winning set. Otherwise that's a draw. |

Only `wins` and `shape` may be repeated, and a player may have no sets. Cells are named by their
place in the whole rectangle, with a1 at the bottom left. A hole is drawn as `_`, and `--board`
needs `_` just where the file has one.

## What's proved
These hold for every allowed game, built in or from a file, and for every board, number of chips and
`--round`. They cover the answers that the program works out. Reading your input and printing those
answers are mostly [only tested](#whats-only-tested).

"Can force" is defined in src/perfect_play.stet by every bid, reply and move, with no mention of
thresholds.

**The thresholds are exact.**
- With at least a threshold a player can force that result, and with any fewer chips they can't.
- If a player is short of the threshold for a win, the opponent can force a draw or better.
- This is proved of the solver that really runs, and rests on no check at run time.

**The advice works.**
- A player who starts with the threshold for a win, and at each turn makes the bid and the move that
  `advise` works out, wins against any legal bids and moves. With the threshold for a draw, they
  don't lose. The match ends within a turn for each empty cell.
- The line that begins with `Bid` has that bid, with its star, and those moves.
- The computer keeps the same promise in `play`.

**Rounding gives nothing away.**
- The advice and the computer bid the multiple that's nearest to the usual bid, among those that the
  player can afford and that give away no win or draw. Of two that are equally near, it's the lower.
- The star is changed only if no multiple will do otherwise. If none will do either way, or the bid
  is already round, it stays as it was.
- The advice ends by saying that no multiple is safe just when every multiple that the player could
  bid, starred or not, gives something away.

**Fair purses are fair.**
- With purses that are called fair, neither player can force a win. If several splits are fair, the
  middle one is chosen.
- If none is fair, the program finds a split where one chip tips the game from X to O, or else
  moving chips doesn't change the winner.
- Without `--purse`, `advise` and `play` start from fair purses if the token's holder has any.

**The rules are kept.**
- An auction never changes the total number of chips, and none is settled with a bid that's more
  than its bidder holds. The higher bid wins, and the token decides ties as described above.
- The legal moves are just the empty cells where a stone wouldn't float. A hole is never a cell, and
  a stone that drops goes on the lowest empty cell of its column.
- In a built-in game, a player has won just when they have K in a straight line, or in Hex a chain
  that joins their two edges.
- In a game from a file, a player wins just when they hold one of their own sets, or `full` gives
  them the board. The search for a shape finds all its copies that fit on the board, and no others.

**A match is honest.**
- It starts with the side, chips and token in your options. Each turn leaves the purses as its
  auction did and adds one stone for the winner, on your cell if you won. The result that's
  announced is the one on the last board.
- In each auction the computer seals one bid before it asks for yours, and that's the bid it makes
  and reveals. Until you've bid, the auction shows only its prompts and the SHA-256 of that bid with
  96 fresh random bits.
- A match never panics, has at most one auction for each empty cell, and only stops without a result
  if the input or the output gives out.

**What you type is what counts.**
- At a prompt, the first answer that's a legal bid or move is the one that's used, and any legal one
  can be typed as the advice prints it.
- A `--board` that's accepted is read as the stones that you typed, with none floating, and with `_`
  just at the holes.

**Solving is bounded, and isn't wasted.**
- The solver stores one entry for each position of a built-in game, and at most two for a game from
  a file. It finishes without a panic.
- No command line is refused once solving has begun.
- No game is solved if its 4 or 8 bytes a position come to more than the total memory or the
  `ulimit -v` that the system reports. Only such a game is refused for memory, and only once every
  other check has passed.

The proofs assume that memory doesn't run out, and that Stet's own libraries are right. They don't
show that SHA-256 hides a bid or that the random bytes are unpredictable. Nor is the computer's bid
hard to guess: it's the one that `advise` gives its side with the same `--round`, and the promise
holds even if you know it.

## What's only tested
**Tests cover how your input is read.**
- The options, the game's name and each line that you type are read correctly, and a name such as
  `a2` means the right cell, both in the advice and in your moves.
- Every legal `--board` is accepted, and the game and the board that you gave are the ones that are
  solved, advised on and played.
- A game file's lines become its board, its rules and each player's sets, with each set counted
  once.
- A bad file is refused with the right line number, even for a hidden character.
- `--token` moves no more chips than it has to.

**Tests cover what's printed.**
- The board, tables, verdicts, purses, prices and exit codes are right. On small games, the printed
  thresholds and verdicts are compared with a search of every purse, bid and move, and the printed
  plan is followed for both players.
- `--round` changes nothing that `advise` prints above the line with the bid.
- The title is the only text from a file that's printed. That it has no control character is also
  checked on every run, by its type.
- A refusal for memory has the right amounts, on a faked machine.

Time, memory and the real `ulimit -v` were tried by hand. A container's limit comes from Stet's
library, as part of the total memory, and hasn't been tried.

## Fine points
NOTES.md has the smaller rules that this page leaves out.

### Round bids
`advise` and `play` take `--round N`, where N is from 1 to 65,534, and is 1 unless you say. The
program then bids the multiple of N that's nearest to its usual bid, or the lower of two that are
equally near. Zero counts, and a star carries over. So with `--round 5`, 8 becomes 10, `8*` becomes
`10*` and 2 becomes 0. The move is chosen for that bid.

It never rounds to more than the purse holds, or to a bid that gives away a win or a draw that could
be forced. It takes the multiple on the other side instead. If that won't do either, the token's
holder takes the nearest multiple that's safe with the star changed, so 16 may become `15*`. Failing
that, it keeps its usual bid, and `advise` adds a last line such as `No multiple of 10 is safe.` So
some bids won't be round, above all when a purse is close to its threshold.

In a match, the computer makes the bid that `advise` gives its side with the same `--round`. Your
own bids aren't rounded, and the thresholds, verdicts and starting purses stay as they are.

### Mistakes in a game file
Extra spaces and Windows line ends don't matter, and a cell's letter may be a capital.

A file with a mistake is refused with exit code 2 and the number of its first bad line. That
includes a set with no cells or with a cell twice, a `wins` cell that's a hole or off the board, and
a shape that fits nowhere.

Lines are counted by their line feeds. Any line is bad, even a comment or a blank one, if it has a
carriage return with no line feed right after it, a Unicode line or paragraph separator (U+2028,
U+2029), or a control character other than a tab (U+0000 to U+001F, U+007F to U+009F).

### Size, time and memory
`--chips` may be from 0 to 65,534, and a board's side has at most 9 cells. A built-in game may have
up to 2^32 positions, and a game from a file up to 2^31. The positions number 3 to the power of the
cells, which allows a file 19 cells however they're spread. If stones drop, each column of n cells
multiplies them by 2^(n+1) - 1 instead. Holes take no room.

| Game | Positions | Time on 4 cores | Memory |
|-|-:|-:|-:|
| `drop:5x4:4` | 29 million | 0.1 s | 119 MB |
| `hex:4` | 43 million | 0.2 s | 178 MB |
| `drop:6x4:4` | 888 million | 3 s | 3.6 GB |
| `row:5x4:4` | 3.5 billion | 15 s | 14 GB |
| `drop:4x7:4`, the largest allowed | 4.2 billion | 14 s | 18 GB |
| A file with 19 cells and different goals | 1.2 billion | 5 s | 9.4 GB |
| The same with 27 cells and `drop`, near the limit | 2.1 billion | 10 s | 17 GB |

Each run solves its game afresh. A huge game with hundreds of thousands of winning sets may be slow:
one with 1.1 billion positions and 426,398 `wins` lines took 97 s.

A game is counted as needing 4 bytes a position, or 8 if its file gives the players different goals.
If that's more than the machine's total memory, a container's limit or `ulimit -v`, it's refused
before solving, with exit code 2 and both amounts. A limit that can't be learned is ignored. **A
game that passes may still run out of memory,** since solving takes a little more than that, other
programs use some too, and `ulimit -v` also counts addresses that are only reserved.

## How it works
The auction and its ties are those of Develin and Payne's "Discrete bidding games".

An extra chip never hurts, so a position needs only the fewest chips with which X wins: one 16-bit
number with the token, and one without. O's thresholds are X's in the mirrored position, and a draw
takes whatever denies the other player a win. Positions are ranked, so the table has no keys, and
it's filled backward from the full boards, on all cores. If a file gives the players different
goals, O's thresholds come from a second table, for the game with the goals swapped.

To read the code, start with src/auction.stet and src/threshold.stet, and go on to ranking.stet,
solver.stet and advice.stet. `stet doc FILE --code` prints a file without its proofs. A module's
tests are beside it, and those that run the whole program are in src/end_to_end/, by subject.
`stet prove` proves the claims, and `stet test --scripts` runs the tests.
