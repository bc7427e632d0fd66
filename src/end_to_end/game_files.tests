// Games from files, and the files that are refused.
import server/scenarios { CommandResult, run_command, write_file }
import ../main { refusal, with_tool }
import ../notation { NotationError }

pub const maker_and_breaker: Str = embed "../../games/maker.txt"

test "solve counts a file's winning sets, and leaves out draws if it gives a full board away"
    with scenarios {
  expected = """
    Maker and Breaker
    Solved 19,683 positions for 12 chips.
    Winning sets: X 8, O 0.

      3  . . .
      2  . . .
      1  . . .
         a b c

    Fewest chips  with the token  without it
    for X to win               6           6
    for O to win               7           7

    No purses are fair. The closest: X 6, O 6* (* is the token).
    X wins with those, and loses with a chip fewer.

    Given a free X on  the fairest purses are
                   a1  X 4, O 8* (X just wins)
                   a2  X 4*, O 8 (X just wins)
                   a3  X 4, O 8* (X just wins)
                   b1  X 4*, O 8 (X just wins)
                   b2  X 3*, O 9 (X just wins)
                   b3  X 4*, O 8 (X just wins)
                   c1  X 4, O 8* (X just wins)
                   c2  X 4*, O 8 (X just wins)
                   c3  X 4, O 8* (X just wins)

    """

  with_tool(() => {
    write_file("maker.txt", maker_and_breaker)
    expect run_command("solve file:maker.txt --chips 12") == CommandResult { stdout: expected }
  })
}

test "tic-tac-toe can be written as a file, in any order and with Windows line ends"
    with scenarios {
  file = "either shape G7 H8 I9\r\n\r\n  either  wins a1 b1 c1 \r\neither shape a1 a2 a3\r\n"
    + "board .../.../...\r\nname Noughts and crosses\r\n"
  expected = """
    Noughts and crosses
    Solved 19,683 positions for 9 chips.
    Winning sets: X 8, O 8.

      3  . . .
      2  . . .
      1  . . .
         a b c

    Fewest chips   with the token  without it
    for X to win                5           6
    for X to draw               4           5
    for O to win                5           6
    for O to draw               4           5

    Fair purses: X 5, O 4* (* is the token). Neither player can force a win.

    Given a free X on  the fairest purses are
                   a1  X 3*, O 6 (X just wins)
                   a2  X 4, O 5*
                   a3  X 3*, O 6 (X just wins)
                   b1  X 4, O 5*
                   b2  X 3*, O 6
                   b3  X 4, O 5*
                   c1  X 3*, O 6 (X just wins)
                   c2  X 4, O 5*
                   c3  X 3*, O 6 (X just wins)

    """

  with_tool(() => {
    write_file("games/noughts.txt", file)
    expect run_command("solve file:games/noughts.txt --chips 9")
      == CommandResult { stdout: expected }
  })
}

test "a file's stones may drop past holes, and its players may have different shapes"
    with scenarios {
  file = """
    name The well
    board .._/._./...
    drop
    x shape a1 b1 a2
    o shape a1 c1
    """

  expected = """
    The well
    Solved 735 positions for 15 chips.
    Winning sets: X 3, O 4.

      3  . . _
      2  . _ .
      1  . . .
         a b c

    Fewest chips   with the token  without it
    for X to win               11          12
    for X to draw              10          10
    for O to win                6           6
    for O to draw               4           5

    Fair purses: X 10*, O 5 (* is the token). Neither player can force a win.

    Given a free X on  the fairest purses are
                   a1  X 8*, O 7
                   b1  X 8, O 7*
                   c1  X 9, O 6*

    """

  with_tool(() => {
    write_file("well.txt", file)
    expect run_command("solve file:well.txt --chips 15") == CommandResult { stdout: expected }
  })
}

test "a file's sets may come before its board, and drop after it" with scenarios {
  expected = """
    Late drop
    Solved 105 positions for 8 chips.
    Winning sets: X 4, O 1.

      3  . .
      2  _ .
      1  . .
         a b

    Fewest chips  with the token  without it
    for X to win               4           4
    for O to win               5           5

    No purses are fair. The closest: X 4, O 4* (* is the token).
    X wins with those, and loses with a chip fewer.

    Given a free X on  the fairest purses are
                   a1  X 3, O 5* (X just wins)
                   b1  X 2, O 6* (X just wins)

    """

  with_tool(() => {
    write_file(
      "game.txt",
      "\u{feff}o wins a1 a3\nx shape a1 b1\n  # The stones fall.\nboard ../_./..\nfull o\n"
        + "name  Late   drop\n\tdrop \n",
    )
    expect run_command("solve file:game.txt --chips 8") == CommandResult { stdout: expected }
  })
}

test "a file's cells may be spread over the largest rectangle" with scenarios {
  file = """
    name Far corners
    board ._______./_________/_________/_________/____.____/_________/_________/_________/._______.
    x shape a1 e5
    o wins a1 i9
    o wins a9 i1
    full x
    """

  expected = """
    Far corners
    Solved 243 positions for 20 chips.
    Winning sets: X 4, O 2.

      9  . _ _ _ _ _ _ _ .
      8  _ _ _ _ _ _ _ _ _
      7  _ _ _ _ _ _ _ _ _
      6  _ _ _ _ _ _ _ _ _
      5  _ _ _ _ . _ _ _ _
      4  _ _ _ _ _ _ _ _ _
      3  _ _ _ _ _ _ _ _ _
      2  _ _ _ _ _ _ _ _ _
      1  . _ _ _ _ _ _ _ .
         a b c d e f g h i

    Fewest chips  with the token  without it
    for X to win               9           9
    for O to win              12          12

    No purses are fair. The closest: X 9, O 11* (* is the token).
    X wins with those, and loses with a chip fewer.

    Given a free X on  the fairest purses are
                   a1  X 5, O 15* (X just wins)
                   a9  X 5, O 15* (X just wins)
                   e5  X 5, O 15* (X just wins)
                   i1  X 5, O 15* (X just wins)
                   i9  X 5, O 15* (X just wins)

    """

  with_tool(() => {
    write_file("far.txt", file)
    expect run_command("solve file:far.txt --chips 20") == CommandResult { stdout: expected }
  })
}

test "a title may have a tab, and letters from any language" with scenarios {
  expected = """
    Kleine Mühle
    Solved 49 positions for 10 chips.
    Winning sets: X 2, O 2.

      2  . .
      1  . .
         a b

    Fewest chips   with the token  without it
    for X to win                7           7
    for X to draw               4           4
    for O to win                7           7
    for O to draw               4           4

    Fair purses: X 5*, O 5 (* is the token). Neither player can force a win.

    Given a free X on  the fairest purses are
                   a1  X 4, O 6*
                   b1  X 4, O 6*

    """

  with_tool(() => {
    write_file("game.txt", "name Kleine\tMühle\r\ndrop\r\nboard ../..\r\neither shape a1 b2\r\n")
    expect run_command("solve file:game.txt --chips 10") == CommandResult { stdout: expected }
  })
}

test "advise takes a board with holes, and gives O a plan for O's own sets" with scenarios {
  file = """
    name Fork
    board ._./...
    x wins a1 b1
    x wins b1 c1
    o wins a2 c2
    o wins a1 c1
    """

  expected = """
      2  . _ .
      1  O . .
         a b c

    Fewest chips   with the token  without it
    for X to win                8           9
    for X to draw               7           7
    for O to win                4           4
    for O to draw               2           3

    Purses: X 6*, O 4 (* is the token). O can force a win.
    Bid 4. If that wins the auction, play c1.

    """

  with_tool(() => {
    write_file("fork.txt", file)
    expect run_command("advise file:fork.txt --chips 10 --board ._./o.. --as o --purse 4 --token x")
      == CommandResult { stdout: expected }
  })
}

test "a bad file is refused by its name and its first bad line" with scenarios {
  (file, reason) = each(
    (
      "name Ring\n\n# The middle is a hole.\nx wins a1 b2 c3\nboard .../._./...\n",
      "line 4: the set has a cell that's a hole or off the board",
    ),
    (
      "name Ring\nboard .../._./...\neither shape a1 b1 c1\no shape a1 b1 a2 b2\n",
      "line 4: the shape fits nowhere on the board",
    ),
    (
      "name Twenty cells\nboard ...../...../...../.....\neither shape a1 b1 c1 d1\n",
      "the game has more than 2^31 positions, which is too many to solve",
    ),
    (
      "x wins b1\nboard ..\nname Two boards\nboard .\n",
      "line 4: a file has name, board, drop and full at most once each",
    ),
    (
      "name Bad board\nx wins i9\nboard ../.\nboard .\n",
      "line 3: board needs up to 9 equal rows of up to 9 . or _, with / between them",
    ),
    ("board .\n", "the game needs a name"),
    ("name Nothing\n", "the game needs a board"),
  )
  with_tool(() => {
    write_file("a:b.txt", file)
    expect run_command("{each("solve", "advise", "play")} file:a:b.txt")
      == refusal("a:b.txt: {reason}")
  })
}

test "a file that can't be read is refused by its name" with scenarios {
  with_tool(() => {
    write_file("games/latin.txt", concat(["name Caf", [u8(0xe9)], "\nboard .\n"]))
    path = each("missing.txt", "games", "games/latin.txt")
    refused = run_command("solve file:{path}")
    expect (refused.exit_code, refused.stdout) == (2, "")
    expect refused.stderr.starts_with("bidding: {path}: ")
    expect run_command("solve file:").exit_code == 2
  })
}

test "a line break that isn't a line feed is refused, and doesn't hide a statement" with scenarios {
  (command, file, line) = each(
    ("solve", "name Foo\rdrop\nboard .../.../...\neither shape a1 b1 c1\n", 1),
    (
      "advise",
      "name Maker\r\nboard .../.../...\r\n# O only has to block.\rfull o\r\nx shape a1 b1 c1\r\n",
      3,
    ),
    ("solve", "name Pasted\nboard ../..\n\n# Stones fall.\u{2028}drop\neither shape a1 b1\n", 4),
  )
  with_tool(() => {
    write_file("game.txt", file)
    expect run_command("{command} file:game.txt") == refusal(
      "game.txt: line {line}: the line has a stray carriage return or Unicode line break"
    )
  })
}

test "a control character is refused without being printed" with scenarios {
  with_tool(() => {
    write_file("game.txt", "board ../..\nname Clear\u{1b}[2J\neither shape a1 b1\n")
    expect run_command("{each("solve", "advise", "play")} file:game.txt")
      == refusal("game.txt: line 2: the line has a control character")
  })
}

test "a board that doesn't suit the file is refused" with scenarios {
  with_tool(() => {
    write_file("gap.txt", "name Gap\nboard ._.\nx wins a1\nfull o")
    expect run_command("solve file:gap.txt --board ...")
      == refusal(NotationError.covered_hole.message)
    expect run_command("solve file:gap.txt --board {each("x_.", "o_x", "o_o")}")
      == refusal("the game is already over on that board")
  })
}

test "the help mentions game files" with scenarios {
  with_tool(() => { expect run_command("--help").stdout.contains("file:PATH") })
}
