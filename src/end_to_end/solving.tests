// What `solve` prints for the built-in games.
import server/scenarios { CommandResult, run_command }
import ../main { with_tool }

test "solve prints the thresholds, the fair purses and what each head start is worth"
    with scenarios {
  expected = """
    2 in a row, on a 3 by 1 board
    Solved 27 positions for 8 chips.

      1  . . .
         a b c

    Fewest chips   with the token  without it
    for X to win                5           6
    for X to draw               3           4
    for O to win                5           6
    for O to draw               3           4

    Fair purses: X 4*, O 4 (* is the token). Neither player can force a win.

    Given a free X on  the fairest purses are
                   a1  X 3, O 5*
                   b1  X 1, O 7*
                   c1  X 3, O 5*

    """

  with_tool(() => {
    expect run_command("solve row:3x1:2 --chips 8") == CommandResult { stdout: expected }
  })
}

test "solve says when no purses are fair" with scenarios {
  expected = """
    Hex, on a 2 by 2 board: X joins left to right, and O top to bottom
    Solved 81 positions for 6 chips.

      2  X .
       1  . .
           a b

    Fewest chips  with the token  without it
    for X to win               2           3
    for O to win               4           5

    No purses are fair. The closest: X 2*, O 4 (* is the token).
    X wins with those, and loses with a chip fewer.

    Given a free X on  the fairest purses are
                   a1  X 1*, O 5 (X just wins)
                   b1  X 1*, O 5 (X just wins)
                   b2  none

    """

  with_tool(() => {
    expect run_command("solve hex:2 --chips 6 --board x./..") == CommandResult { stdout: expected }
  })
}

test "solve gives a head start for each empty cell of a Hex board" with scenarios {
  expected = """
    Hex, on a 3 by 3 board: X joins left to right, and O top to bottom
    Solved 19,683 positions for 9 chips.

      3  . O .
       2  . . .
        1  X . .
            a b c

    Fewest chips  with the token  without it
    for X to win               4           4
    for O to win               6           6

    No purses are fair. The closest: X 4, O 5* (* is the token).
    X wins with those, and loses with a chip fewer.

    Given a free X on  the fairest purses are
                   a2  X 4, O 5* (X just wins)
                   a3  X 4, O 5* (X just wins)
                   b1  X 1*, O 8 (X just wins)
                   b2  X 1*, O 8 (X just wins)
                   c1  X 3, O 6* (X just wins)
                   c2  X 2*, O 7 (X just wins)
                   c3  X 3, O 6* (X just wins)

    """

  with_tool(() => {
    expect run_command("solve hex:3 --chips 9 --board .o./.../x..")
      == CommandResult { stdout: expected }
  })
}

test "a win that no purse can force is shown as never" with scenarios {
  expected = """
    3 in a row, on a 4 by 2 board where stones drop
    Solved 2,401 positions for 1 chip.

      2  . . . .
      1  . . . .
         a b c d

    Fewest chips   with the token  without it
    for X to win            never       never
    for X to draw               0           0
    for O to win            never       never
    for O to draw               0           0

    Fair purses: X 1, O 0* (* is the token). Neither player can force a win.

    Given a free X on  the fairest purses are
                   a1  X 0*, O 1
                   b1  X 0*, O 1
                   c1  X 0*, O 1
                   d1  X 0*, O 1

    """

  with_tool(() => {
    expect run_command("solve drop:4x2:3 --chips 1") == CommandResult { stdout: expected }
  })
}

test "with no chips, only the token counts" with scenarios {
  with_tool(() => {
    output = run_command("solve hex:2 --chips 0").stdout
    expect output.contains("for X to win               0       never\n")
    expect output.contains("No purses are fair, and moving chips doesn't change the winner.\n")
  })
}
