# bidding

Solves small board games in which every move is auctioned. Both players bid chips in secret, and the
higher bidder pays the other and moves. One player holds a token, written `*`, that decides ties: a
bid of `5*` wins a tie and hands the token over, while a plain `5` loses the tie and keeps it.

    stet build -o tmp/bidding

    tmp/bidding solve tictactoe                  # thresholds and fair starting purses
    tmp/bidding solve drop:5x4:4 --chips 1000
    tmp/bidding play hex:4 --as o --purse 60     # a match against the computer

| Game | Rules |
|-|-|
| `row:WxH:K` | K in a row wins, on a board W wide and H high. `tictactoe` is `row:3x3:3`. |
| `drop:WxH:K` | The same, but a stone drops to the bottom of its column. |
| `hex:N` | Hex, up to `hex:4`. X joins left to right, and O top to bottom. |

`--chips` is the total, from 0 to 65,534, and is 100 unless you say. `--board` starts from a
position, top row first. For `advise` and `play`, `--as` is your side, `--purse` your share of the
chips and `--token` its holder. They default to X and the fair purses.

    $ tmp/bidding advise tictactoe --board x../.o./... --as o --purse 60 --token x
      3  X . .
      2  . O .
      1  . . .
         a b c

    Fewest chips   with the token  without it
    for X to win               55          56
    for X to draw              52          52
    for O to win               49          49
    for O to draw              45          46

    Purses: X 40*, O 60 (* is the token). O can force a win.
    Bid 20. If that wins the auction, play a2.

In a match, the computer shows the SHA-256 of its bid and some random digits before it asks for
yours, and reveals them afterward. To check one, run `printf %s 'REVEALED TEXT' | sha256sum`.

## How it works
An extra chip never hurts, so a position needs only the fewest chips with which X wins: one 16-bit
number with the token, and one without. O's thresholds are X's in the mirrored position, and a draw
takes whatever denies the other player a win. Positions are ranked, so the table has no keys, and
it's filled backward from the full boards, on all cores. Each run solves its game afresh.

| Game | Positions | Time on 4 cores | Memory |
|-|-:|-:|-:|
| `drop:5x4:4` | 29 million | 0.1 s | 119 MB |
| `hex:4` | 43 million | 0.2 s | 178 MB |
| `drop:6x4:4` | 888 million | 3 s | 3.6 GB |
| `row:5x4:4` | 3.5 billion | 15 s | 14 GB |
| `drop:4x7:4`, the largest allowed | 4.2 billion | 14 s | 18 GB |

To read the code, start with src/auction.stet and src/threshold.stet, and then ranking, solver and
advice.

## What's proved
- An auction never changes the total number of chips, and none is settled with a bid that's more
  than its bidder holds.
- A player who starts with at least the threshold for a win and follows the advice wins any match
  that's played to its end, whatever the opponent bids and plays. With the threshold for a draw,
  they don't lose. This rests on a **check at run time**: the solver isn't proved, so before each
  bid the stored threshold is checked against those one move on, and a mismatch stops the program.
- For one auction, the threshold is the fewest chips that will do: with fewer, every bid has a reply
  that leaves the player short of what they need next.
- In each auction the computer seals one bid before it asks for yours, and that's the bid it makes.

## What's only tested
- That the stored thresholds are the fewest for a whole game. They're compared with a search of
  every purse, bid and move, on small games and on the endgames of large ones.
- The games' moves and endings, which are compared with a plain version, and the ranking.
- The fair purses, the loop that runs a match, and all that's read and printed, including the seal.

Time and memory were measured by hand.
