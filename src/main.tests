import server/scenarios { CommandResult, run_command }

fn with_tool(scene: fn()) { scenarios.run(main, autostart: false, scene) }

fn refusal(message: Str) -> CommandResult {
  CommandResult { exit_code: 2, stderr: "bidding: {message}\n" }
}

test "a bad game, board or number of chips is refused" with scenarios {
  with_tool(() => {
    expect run_command("solve go") == refusal(NotationError.unknown_game.message)
    expect run_command("solve hex:5") == refusal(GameError.too_large.message)
    expect run_command("solve hex:2 --board .") == refusal(NotationError.wrong_shape.message)
    expect run_command("solve hex:2 --board xx/..") == refusal(UsageError.game_over.message)
    expect run_command("advise hex:2 --purse 101") == refusal(UsageError.purse_too_large.message)
    expect run_command("solve hex:2 --chips 65535").exit_code == 2
    expect run_command("solve hex:2 --chips -1").exit_code == 2
  })
}

test "solve prints the thresholds, the fair purses and what each head start is worth"
    with scenarios {
  expected = """
    2 in a row, on a 3 by 1 board
    Solved 27 positions for 8 chips.

      1  . . .
         a b c

    Fewest chips   with the token  without it
    for X to win                5           6
    for X to draw               3           4
    for O to win                5           6
    for O to draw               3           4

    Fair purses: X 4*, O 4 (* is the token). Neither player can force a win.

    Given a free X on  the fairest purses are
                   a1  X 3, O 5*
                   b1  X 1, O 7*
                   c1  X 3, O 5*

    """

  with_tool(() => {
    expect run_command("solve row:3x1:2 --chips 8") == CommandResult { stdout: expected }
  })
}

test "solve says when no purses are fair" with scenarios {
  expected = """
    Hex, on a 2 by 2 board: X joins left to right, and O top to bottom
    Solved 81 positions for 6 chips.

      2  X .
       1  . .
           a b

    Fewest chips  with the token  without it
    for X to win               2           3
    for O to win               4           5

    No purses are fair. The closest: X 2*, O 4 (* is the token).
    X wins with those, and loses with a chip fewer.

    Given a free X on  the fairest purses are
                   a1  X 1*, O 5 (X just wins)
                   b1  X 1*, O 5 (X just wins)
                   b2  none

    """

  with_tool(() => {
    expect run_command("solve hex:2 --chips 6 --board x./..") == CommandResult { stdout: expected }
  })
}

test "advise says what a purse can force, and how" with scenarios {
  expected = """
      3  X . .
      2  . O .
      1  . . .
         a b c

    Fewest chips   with the token  without it
    for X to win               55          56
    for X to draw              52          52
    for O to win               49          49
    for O to draw              45          46

    Purses: X 40*, O 60 (* is the token). O can force a win.
    Bid 20. If that wins the auction, play a2.

    """

  with_tool(() => {
    expect run_command("advise tictactoe --board x../.o./... --as o --purse 60 --token x")
      == CommandResult { stdout: expected }
  })
}
