#!/bin/sh
# Runs the built program, $PROGRAM, on games with tens of millions of positions.
set -eu

expect_line() {
  grep -qE -- "$1" out || { echo "expected '$1', but got: $(cat out)"; exit 1; }
}

# Hex is the same for both players and has no draws, so half the chips and the token must win it.
"$PROGRAM" solve hex:4 --chips 65534 > out
expect_line '^Solved 43,046,721 positions'
expect_line '^for X to win +32767 +32768$'
expect_line '^for O to win +32767 +32768$'

"$PROGRAM" solve drop:5x4:4 --chips 1000 > out
expect_line '^Solved 28,629,151 positions'
expect_line '^for X to win +552 +553$'

# A built-in game has the same answers when it's written as a file, even if O is given one more set
# that adds nothing, so that O's table is solved separately.
cat > four.txt << END
name Four in a row
board ...../...../...../.....
drop
either shape a1 b1 c1 d1
either shape a1 b2 c3 d4
o wins a1 b1 c1 d1 e1
END
"$PROGRAM" solve drop:5x4:4 --chips 1000 | tail -n +3 > built_in
"$PROGRAM" solve file:"$PWD/four.txt" --chips 1000 > out
expect_line '^Winning sets: X 17, O 18\.$'
tail -n +4 out | diff - built_in

# Someone who never bids loses four auctions running.
printf '0\n0\n0\n0\n' | "$PROGRAM" play hex:4 > out
expect_line '^The computer wins\.$'

# With round bids, the computer's first bid is the one that its side is advised to make.
"$PROGRAM" advise hex:4 --chips 65534 --as o --purse 40000 --token x --round 1000 > out
expect_line '^Bid [0-9]+000\. '
bid=$(sed -n 's/^Bid \([0-9]*\).*/\1/p' out)
yes 0 | "$PROGRAM" play hex:4 --chips 65534 --purse 25534 --token x --round 1000 > out
expect_line "^Your bid \(0 to 25534, .*O bid $bid,"
expect_line '^The computer wins\.$'

# Each command exits with 1 if nobody reads its output. Descriptor 4 is a pipe with no reader.
mkfifo pipe
exec 3<> pipe 4> pipe 3<&-
for command in solve advise play; do
  status=0
  printf '0\n0\n' | "$PROGRAM" "$command" hex:2 >&4 2> out || status=$?
  [ "$status" = 1 ] || { echo "$command exited with $status after its output was closed"; exit 1; }
  expect_line '^bidding: "standard output"'
done
