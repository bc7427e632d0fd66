// What `solve` prints for the built-in games.
import server/scenarios { CommandResult, run_command }
import ../main { with_tool }

test "solve prints the thresholds, the fair purses and what each head start is worth"
    with scenarios {
  expected = """
    2 in a row, on a 3 by 1 board
    Solved 27 positions for 8 chips.

      1  . . .
         a b c

    Fewest chips   with the token  without it
    for X to win                5           6
    for X to draw               3           4
    for O to win                5           6
    for O to draw               3           4

    Fair purses: X 4*, O 4 (* is the token). Neither player can force a win.

    Given a free X on  the fairest purses are
                   a1  X 3, O 5*
                   b1  X 1, O 7*
                   c1  X 3, O 5*

    """

  with_tool(() => {
    expect run_command("solve row:3x1:2 --chips 8") == CommandResult { stdout: expected }
  })
}

test "solve says when no purses are fair" with scenarios {
  expected = """
    Hex, on a 2 by 2 board: X joins left to right, and O top to bottom
    Solved 81 positions for 6 chips.

      2  X .
       1  . .
           a b

    Fewest chips  with the token  without it
    for X to win               2           3
    for O to win               4           5

    No purses are fair. The closest: X 2*, O 4 (* is the token).
    X wins with those, and loses with a chip fewer.

    Given a free X on  the fairest purses are
                   a1  X 1*, O 5 (X just wins)
                   b1  X 1*, O 5 (X just wins)
                   b2  none

    """

  with_tool(() => {
    expect run_command("solve hex:2 --chips 6 --board x./..") == CommandResult { stdout: expected }
  })
}

test "with no chips, only the token counts" with scenarios {
  with_tool(() => {
    output = run_command("solve hex:2 --chips 0").stdout
    expect output.contains("for X to win               0       never\n")
    expect output.contains("No purses are fair, and moving chips doesn't change the winner.\n")
  })
}
