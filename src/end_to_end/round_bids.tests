// The option --round, in `advise` and then in `play`.
import server/scenarios { CommandResult, run_command, write_file }
import ../main { refusal, with_tool }
import ./game_files { maker_and_breaker }
import ./matches { dialogue }

test "--round gives the nearest multiple, with the star, and the move for that bid" with scenarios {
  position = """
      3  X . .
      2  . O .
      1  . . .
         a b c

    Fewest chips   with the token  without it
    for X to win               22          23
    for X to draw              21          21
    for O to win               20          20
    for O to draw              18          19
    """

  lost = "X loses against the best play, so no bid is safe"
  (options, purses, verdict, bid) = each(
    ("--as o --purse 25 --round 5", "X 15*, O 25", "O can force a win", "10"),
    ("--as x --purse 15 --round 5", "X 15*, O 25", lost, "10*"),
    ("--as o --purse 39 --round 5", "X 1*, O 39", "O can force a win", "0"),
    ("--as x --purse 22 --round 1", "X 22*, O 18", "X can force a win", "8*"),
  )
  expected = """
    {position}

    Purses: {purses} (* is the token). {verdict}.
    Bid {bid}. If that wins the auction, play a2.

    """

  with_tool(() => {
    expect run_command("advise tictactoe --chips 40 --board x../.o./... --token x {options}")
      == CommandResult { stdout: expected }
  })
}

test "--round takes the lower of two multiples that are equally near" with scenarios {
  expected = """
      3  . . .
      2  . . .
      1  X O .
         a b c

    Fewest chips   with the token  without it
    for X to win               15          16
    for X to draw              14          14
    for O to win               17          17
    for O to draw              15          16

    Purses: X 25*, O 5 (* is the token). X can force a win.
    Bid 4. If that wins the auction, play b2.

    """

  command = "advise drop:3x3:3 --chips 30 --board .../.../xo. --as x --purse 25 --token x"
  with_tool(() => {
    expect run_command(command).stdout.contains("\nBid 6. ")
    expect run_command("{command} --round 4") == CommandResult { stdout: expected }
  })
}

test "--round works for a game from a file" with scenarios {
  expected = """
      3  . . .
      2  . O .
      1  X . .
         a b c

    Fewest chips  with the token  without it
    for X to win              14          15
    for O to win              16          17

    Purses: X 18, O 12* (* is the token). X can force a win.
    Bid 5. If that wins the auction, play a3.

    """

  options = "--chips 30 --board .../.o./x.. --as x --purse 18 --token o --round 5"
  with_tool(() => {
    write_file("maker.txt", maker_and_breaker)
    expect run_command("advise file:maker.txt {options}") == CommandResult { stdout: expected }
  })
}

test "--round never gives away a win, or bids more than the purse" with scenarios {
  (options, bid) = each(
    ("--chips 40 --board x../.o./... --purse 22 --round 5", "8*"),
    ("--chips 40 --board x../.o./... --purse 23 --round 5", "8"),
    ("--chips 40 --board x../.o./... --purse 24 --round 5", "10"),
    ("--chips 40 --board xx./oo./... --purse 29 --round 10", "20"),
    ("--chips 40 --board xx./oo./... --purse 9 --round 5", "5*"),
    ("--chips 14 --board xx./oo./... --purse 7 --round 65534", "7*"),
  )
  with_tool(() => {
    expect run_command("advise tictactoe --token x {options}").stdout.contains("\nBid {bid}. ")
  })
}

test "--round changes nothing above the line with the bid, and --round 1 nothing" with scenarios {
  command =
    "advise {each("tictactoe --chips 43", "hex:3 --as o --token o", "drop:3x3:3 --purse 37")}"
  with_tool(() => {
    usual = run_command(command)
    expect run_command("{command} --round 1") == usual
    for round in [2, 10, 65_534] {
      expect run_command("{command} --round {round}").stdout.cut_text("\nBid ").0
        == usual.stdout.cut_text("\nBid ").0
    }
  })
}

test "--round adds a star if that's what makes a multiple safe" with scenarios {
  expected = """
      3  . . X
      2  . O .
      1  . X .
         a b c

    Fewest chips   with the token  without it
    for X to win               15          16
    for X to draw              13          14
    for O to win               17          18
    for O to draw              15          16

    Purses: X 13*, O 17 (* is the token). X can force a draw, but not a win.
    Bid 5*. If that wins the auction, play a3.

    """

  with_tool(() => {
    expect run_command("advise tictactoe --purse 53 --token x --round 5").stdout
      .ends_with("X can force a win.\nBid 15*. If that wins the auction, play b2.\n")
    expect run_command(
      "advise tictactoe --chips 30 --board ..x/.o./.x. --purse 13 --token x --round 5"
    ) == CommandResult { stdout: expected }
  })
}

test "advise says so when no multiple is safe" with scenarios {
  expected = """
      3  X . .
      2  . X .
      1  . . O
         a b c

    Fewest chips   with the token  without it
    for X to win               14          15
    for X to draw              13          14
    for O to win               17          18
    for O to draw              16          17

    Purses: X 14*, O 16 (* is the token). X can force a win.
    Bid 7. If that wins the auction, play a1.
    No multiple of 5 is safe.

    """

  with_tool(() => {
    expect run_command(
      "advise tictactoe --chips 30 --board x../.x./..o --purse 14 --token x --round 5"
    ) == CommandResult { stdout: expected }

    for round in ["10", "65534"] {
      expect run_command("advise tictactoe --round {round}").stdout
        .ends_with("Bid 16. If that wins the auction, play b2.\nNo multiple of {round} is safe.\n")
    }
  })
}

test "a round bid needs no explanation, and play gives none" with scenarios {
  expected = """
      3  O . X
      2  . . .
      1  X O O
         a b c

    Fewest chips   with the token  without it
    for X to win               15          16
    for X to draw              15          16
    for O to win               15          16
    for O to draw              15          16

    Purses: X 20*, O 10 (* is the token). X can force a win.
    Bid 15. If that wins the auction, play b2.

    """

  with_tool(() => {
    expect run_command(
      "advise tictactoe --chips 30 --board o.x/.../xoo --purse 20 --token x --round 5"
    ) == CommandResult { stdout: expected }

    played = run_command("play tictactoe --round 10", input: "0\n")
    expect played.stdout.contains("O bid 16,") and not played.stdout.contains("multiple")
  })
}

test "the computer bids as advise does with the same --round, and the person as they like"
    with scenarios {
  game = "tictactoe --chips 42 --token x --round 5"
  with_tool(() => {
    expect run_command("advise {game} --board x../.o./... --as o --purse 26").stdout
      .contains("\nBid 10. ")
    expect run_command("advise {game} --board x../.o./.x. --as o --purse 39").stdout
      .contains("\nBid 5. ")

    played = run_command("play {game} --board x../.o./... --purse 16", input: "13\nb1\n2*\n")
    expect dialogue(played.stdout)[..7] == [
      "Purses: X 16*, O 26",
      "Your bid (0 to 16, with * to win a tie): O bid 10",
      "X wins the auction, and pays 13 chips.",
      "Your move: X plays b1.",
      "Purses: X 3*, O 39",
      "Your bid (0 to 3, with * to win a tie): O bid 5",
      "O wins the auction, and pays 5 chips.",
    ]
  })
}

test "the computer adds a star as advise does, and pays the token for a tie" with scenarios {
  with_tool(() => {
    played = run_command("play tictactoe --as o --purse 47 --token x --round 5", input: "15\n")
    expect dialogue(played.stdout)[..5] == [
      "Purses: X 53*, O 47",
      "Your bid (0 to 47): X bid 15*",
      "X wins the tie, and pays 15 chips and the token.",
      "X plays b2.",
      "Purses: X 38, O 62*",
    ]
  })
}

test "a bad --round is refused without solving the game, and solve takes none" with scenarios {
  with_tool(() => {
    for game in ["tictactoe", "row:5x4:4"] {
      expect run_command("solve {game} --round 5") == refusal("unknown option --round (see --help)")
      for command in ["advise", "play"] {
        for round in ["0", "-5", "65535", "2.5", "five", ""] {
          refused = run_command("{command} {game} --round {round}")
          expect (refused.exit_code, refused.stdout) == (2, "")
          expect refused.stderr.starts_with("bidding: --round ")
        }
      }
    }
  })
}

test "the help for advise and play describes --round" with scenarios {
  with_tool(() => {
    expect run_command("{each("advise", "play")} --help").stdout.contains("--round N     round the")
    expect not run_command("solve --help").stdout.contains("--round")
  })
}
