// What `advise` prints for the built-in games, and the purses that it starts from.
import server/scenarios { CommandResult, run_command }
import ../main { with_tool }

test "advise says what a purse can force, and how" with scenarios {
  expected = """
      3  X . .
      2  . O .
      1  . . .
         a b c

    Fewest chips   with the token  without it
    for X to win               55          56
    for X to draw              52          52
    for O to win               49          49
    for O to draw              45          46

    Purses: X 40*, O 60 (* is the token). O can force a win.
    Bid 20. If that wins the auction, play a2.

    """

  with_tool(() => {
    expect run_command("advise tictactoe --board x../.o./... --as o --purse 60 --token x")
      == CommandResult { stdout: expected }
  })
}

test "advice that needs the token has its star" with scenarios {
  with_tool(() => {
    expect run_command("advise tictactoe --board xx./oo./...").stdout
      .ends_with("X can force a win.\nBid 50*. If that wins the auction, play c3.\n")
  })
}

test "advice has a second move if spending the token changes the best one" with scenarios {
  expected = """
      3  . . . .
      2  O X . O
      1  X O O X
         a b c d

    Fewest chips   with the token  without it
    for X to win                3           4
    for X to draw               3           4
    for O to win                4           5
    for O to draw               4           5

    Purses: X 3, O 4* (* is the token). O can force a win.
    Bid 1*. If that wins the auction, play b3, or d3 if it cost the token.

    """

  with_tool(() => {
    expect run_command(
      "advise drop:4x3:3 --chips 7 --board ..../ox.o/xoox --as o --purse 4 --token o"
    ) == CommandResult { stdout: expected }
  })
}

test "advice for a draw has a bid and its moves too" with scenarios {
  expected = """
      3  . . .
      2  . . .
      1  . . .
         a b c

    Fewest chips   with the token  without it
    for X to win                5           6
    for X to draw               4           5
    for O to win                5           6
    for O to draw               4           5

    Purses: X 4*, O 5 (* is the token). X can force a draw, but not a win.
    Bid 1*. If that wins the auction, play a1, or b2 if it cost the token.

    """

  with_tool(() => {
    expect run_command("advise tictactoe --chips 9 --as x --token x")
      == CommandResult { stdout: expected }
  })
}

test "what the command line leaves out is as in the fair purses" with scenarios {
  (options, purses) = each(
    ("", "X 1, O 7*"),
    ("--as o", "X 1, O 7*"),
    ("--token x", "X 1*, O 7"),
    ("--purse 8", "X 8, O 0*"),
    ("--as o --purse 3", "X 5, O 3*"),
  )
  with_tool(() => {
    advised = run_command("advise row:3x1:2 --chips 8 --board .x. {options}")
    expect advised.stdout.contains("Purses: {purses} (")
  })
}

test "the default purses are as fair as they can be, whoever is given the token" with scenarios {
  (options, verdict) = each(
    ("tictactoe --chips 9 --token x", "X 4*, O 5 (* is the token). X can force a draw, but not"),
    ("hex:3 --chips 100 --token o", "X 51, O 49* (* is the token). X can force a win."),
  )
  with_tool(() => {
    expect run_command("advise {options}").stdout.contains(verdict)
  })
}
