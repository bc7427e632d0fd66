#!/bin/sh
# Runs the built program, $PROGRAM, on games with tens of millions of positions.
set -eu

expect_line() {
  grep -qE -- "$1" out || { echo "expected '$1', but got: $(cat out)"; exit 1; }
}

# Hex is the same for both players and has no draws, so half the chips and the token must win it.
"$PROGRAM" solve hex:4 --chips 65534 > out
expect_line '^Solved 43,046,721 positions'
expect_line '^for X to win +32767 +32768$'
expect_line '^for O to win +32767 +32768$'

"$PROGRAM" solve drop:5x4:4 --chips 1000 > out
expect_line '^Solved 28,629,151 positions'
expect_line '^for X to win +552 +553$'

# Someone who never bids loses four auctions running.
printf '0\n0\n0\n0\n' | "$PROGRAM" play hex:4 > out
expect_line '^The computer wins\.$'
