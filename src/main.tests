import codec
import random
import sha256
import unix { FakeProcess, Process }
import server/scenarios { CommandResult, becomes_true, run_command, start_command, write_file }

fn with_tool(scene: fn()) { scenarios.run(main, autostart: false, scene) }

fn refusal(message: Str) -> CommandResult {
  CommandResult { exit_code: 2, stderr: "bidding: {message}\n" }
}

test "a bad game, board or number of chips is refused" with scenarios {
  with_tool(() => {
    expect run_command("solve go") == refusal(NotationError.unknown_game.message)
    expect run_command("solve hex:5") == refusal(GameError.too_large.message)
    expect run_command("solve hex:2 --board .") == refusal(NotationError.wrong_shape.message)
    expect run_command("solve hex:2 --board xx/..") == refusal(UsageError.game_over.message)
    expect run_command("advise hex:2 --purse 101") == refusal(UsageError.purse_too_large.message)
    expect run_command("solve hex:2 --chips 65535").exit_code == 2
    expect run_command("solve hex:2 --chips -1").exit_code == 2
  })
}

// Solving this game would take 14 GB, and far longer than a test may run.
test "a purse that's too large is refused without solving the game" with scenarios {
  with_tool(() => {
    expect run_command("{each("advise", "play")} row:5x4:4 --purse 101")
      == refusal(UsageError.purse_too_large.message)
  })
}

test "solve prints the thresholds, the fair purses and what each head start is worth"
    with scenarios {
  expected = """
    2 in a row, on a 3 by 1 board
    Solved 27 positions for 8 chips.

      1  . . .
         a b c

    Fewest chips   with the token  without it
    for X to win                5           6
    for X to draw               3           4
    for O to win                5           6
    for O to draw               3           4

    Fair purses: X 4*, O 4 (* is the token). Neither player can force a win.

    Given a free X on  the fairest purses are
                   a1  X 3, O 5*
                   b1  X 1, O 7*
                   c1  X 3, O 5*

    """

  with_tool(() => {
    expect run_command("solve row:3x1:2 --chips 8") == CommandResult { stdout: expected }
  })
}

test "solve says when no purses are fair" with scenarios {
  expected = """
    Hex, on a 2 by 2 board: X joins left to right, and O top to bottom
    Solved 81 positions for 6 chips.

      2  X .
       1  . .
           a b

    Fewest chips  with the token  without it
    for X to win               2           3
    for O to win               4           5

    No purses are fair. The closest: X 2*, O 4 (* is the token).
    X wins with those, and loses with a chip fewer.

    Given a free X on  the fairest purses are
                   a1  X 1*, O 5 (X just wins)
                   b1  X 1*, O 5 (X just wins)
                   b2  none

    """

  with_tool(() => {
    expect run_command("solve hex:2 --chips 6 --board x./..") == CommandResult { stdout: expected }
  })
}

test "advise says what a purse can force, and how" with scenarios {
  expected = """
      3  X . .
      2  . O .
      1  . . .
         a b c

    Fewest chips   with the token  without it
    for X to win               55          56
    for X to draw              52          52
    for O to win               49          49
    for O to draw              45          46

    Purses: X 40*, O 60 (* is the token). O can force a win.
    Bid 20. If that wins the auction, play a2.

    """

  with_tool(() => {
    expect run_command("advise tictactoe --board x../.o./... --as o --purse 60 --token x")
      == CommandResult { stdout: expected }
  })
}

test "advice that needs the token has its star" with scenarios {
  with_tool(() => {
    expect run_command("advise tictactoe --board xx./oo./...").stdout
      .ends_with("X can force a win.\nBid 50*. If that wins the auction, play c3.\n")
  })
}

test "what the command line leaves out is as in the fair purses" with scenarios {
  (options, purses) = each(
    ("", "X 1, O 7*"),
    ("--as o", "X 1, O 7*"),
    ("--token x", "X 1*, O 7"),
    ("--purse 8", "X 8, O 0*"),
    ("--as o --purse 3", "X 5, O 3*"),
  )
  with_tool(() => {
    advised = run_command("advise row:3x1:2 --chips 8 --board .x. {options}")
    expect advised.stdout.contains("Purses: {purses} (")
  })
}

test "the default purses are as fair as they can be, whoever is given the token" with scenarios {
  (options, verdict) = each(
    ("tictactoe --chips 9 --token x", "X 4*, O 5 (* is the token). X can force a draw, but not"),
    ("hex:3 --chips 100 --token o", "X 51, O 49* (* is the token). X can force a win."),
  )
  with_tool(() => {
    expect run_command("advise {options}").stdout.contains(verdict)
  })
}

// The lines of a match from its first purses on, without the boards and the random seals.
fn dialogue(output: Str) -> List<Text> {
  output.lines()[4..]
    .filter(line => not (line.is_empty() or line.starts_with(" ") or line.starts_with("Seal")))
    .map(line => "{line.cut_text(", sealed").0}")
}

test "a match asks again after a bid or a move that isn't allowed" with scenarios {
  with_tool(() => {
    played = run_command("play row:2x1:2 --chips 4", input: "3\n-1\n\n 1* \nc1\na1\n0*\n0\n")
    expect played.exit_code == 0
    expect dialogue(played.stdout) == [
      "Purses: X 2*, O 2",
      "Your bid (0 to 2, with * to win a tie): Bid a whole number from 0 to 2.",
      "Your bid (0 to 2, with * to win a tie): Bid a whole number from 0 to 2.",
      "Your bid (0 to 2, with * to win a tie): Bid a whole number from 0 to 2.",
      "Your bid (0 to 2, with * to win a tie): O bid 1",
      "X wins the tie, and pays 1 chip and the token.",
      "Your move: Play one of a1 b1.",
      "Your move: X plays a1.",
      "Purses: X 1, O 3*",
      "Your bid (0 to 1): You don't hold the token.",
      "Your bid (0 to 1): O bid 2",
      "O wins the auction, and pays 2 chips.",
      "O plays b1.",
      "Purses: X 3, O 1*",
      "It's a draw.",
    ]
  })
}

test "a match shows the person's side, the price of each move and the board after it"
    with scenarios {
  with_tool(() => {
    played = run_command("play row:2x1:1 --chips 4 --as o --purse 4", input: "3\nb1\n")
    expect played.stdout.starts_with("1 in a row, on a 2 by 1 board. You are O.\n")
    expect played.stdout.lines().last_items(8) == [
      "O wins the auction, and pays 3 chips.",
      "Your move: O plays b1.",
      "",
      "  1  . O",
      "     a b",
      "",
      "Purses: X 3*, O 1",
      "You win.",
    ]
  })
}

test "the largest bid is paid in full" with scenarios {
  with_tool(() => {
    played = run_command("play hex:1 --chips 65534 --purse 65534", input: "65534\r\nA1")
    expect played.stdout.ends_with("Purses: X 0*, O 65534\nYou win.\n")
  })
}

test "a match whose input ends has no result" with scenarios {
  with_tool(() => {
    played = run_command("play tictactoe", input: each("", "50\n"))
    expect (played.exit_code, played.stderr)
      == (1, "bidding: the input ended before the match did\n")
  })
}

test "the computer's bid is sealed before any input, and is the same whatever comes"
    with scenarios {
  with_tool(() => {
    process = start_command("play tictactoe")
    expect becomes_true(1s, () => process.stdout().contains("Your bid"))
    shown = process.stdout()

    process.type_text(each("0\n", "15\n", "16\n", "16*\n", "17\n", "50\n"))
    expect becomes_true(1s, () => process.stdout().contains("O bid 16, sealed as '16 "))
    secret = "{process.stdout().split('\'').list()[1]}"
    expect shown.contains("Seal: {codec.hex(sha256.sha256(secret))}\n")

    process.close_input()
    expect process.wait_for_exit(1s) == 1
  })
}

test "until the person bids, all that they see of the computer's bid is a hash with a fresh salt"
    with scenarios {
  with_tool(() => {
    played = run_command("play row:2x1:2 --chips 4 --purse 0", input: "0\n0\n")
    [_, first, _, second, _] = played.stdout.split('\'').list() else panic("expected two secrets")
    salts = [first, second].map(secret => secret.words().list()[1])
    expect salts.all(salt => salt.size == 24) and salts[0] != salts[1]

    expect played.stderr == ""
    expect played.stdout.cut_text("Your bid").0.lines()[4..] == [
      "",
      "  1  . .",
      "     a b",
      "",
      "Purses: X 0*, O 4",
      "Seal: {codec.hex(sha256.sha256(first))}",
    ]
  })
}

test "a person with the threshold can beat the computer, and one with a chip fewer is beaten"
    with scenarios {
  with_tool(() => {
    command = "play row:1x1:1 --chips 10 --as o --token x --purse"
    expect run_command("{command} 6", input: "5\na1\n").stdout.ends_with("You win.\n")
    expect run_command("{command} 5", input: "5\n").stdout.ends_with("The computer wins.\n")
  })
}

test "the computer gets what it can force, against a person who bids and moves at random"
    with scenarios {
  (command, endings) = each(
    ("row:2x3:3 --chips 11 --board x./../.. --purse 1 --token o", "The computer wins."),
    ("tictactoe --chips 8 --as o --purse 3 --token x", "The computer wins."),
    ("hex:3 --chips 6 --purse 3 --token o", "The computer wins."),
    ("drop:3x3:3 --chips 6 --purse 3", "The computer wins. It's a draw."),
    ("file:maker.txt --chips 7 --purse 3 --token o", "The computer wins."),
    ("file:maker.txt --chips 7 --as o --purse 3 --token o", "The computer wins."),
    ("tictactoe --chips 8 --as o --purse 3 --token x --round 3", "The computer wins."),
    ("drop:3x3:3 --chips 6 --purse 3 --round 2", "The computer wins. It's a draw."),
  )

  // Whatever isn't allowed at a prompt is passed over.
  answers = "0 1 2 3 4 0* 1* 2* a1 a2 a3 b1 b2 b3 c1 c2 c3".words().list()
  var rng = random.new(1)
  with_tool(
    () => for _ in 0..10 {
      write_file(
        "maker.txt",
        "name M\nboard .../.../...\nx shape a1 b1 c1\nx shape a1 b2 c3\nfull o",
      )
      input = List.filled_by(400, _ => answers[rng.below(answers.size)]).join("\n")
      played = run_command("play {command}", input: input)
      expect played.exit_code == 0
      expect played.stdout.lines().last() is some(ending) and endings.contains(ending)
    }
  )
}

test "with no chips, only the token counts" with scenarios {
  with_tool(() => {
    output = run_command("solve hex:2 --chips 0").stdout
    expect output.contains("for X to win               0       never\n")
    expect output.contains("No purses are fair, and moving chips doesn't change the winner.\n")
  })
}

test "solve counts a file's winning sets, and leaves out draws if it gives a full board away"
    with scenarios {
  file = """
    name Maker and Breaker
    board .../.../...
    # X needs a line, and O only has to stop that.
    x shape a1 b1 c1
    x shape a1 b2 c3
    full o
    """

  expected = """
    Maker and Breaker
    Solved 19,683 positions for 12 chips.
    Winning sets: X 8, O 0.

      3  . . .
      2  . . .
      1  . . .
         a b c

    Fewest chips  with the token  without it
    for X to win               6           6
    for O to win               7           7

    No purses are fair. The closest: X 6, O 6* (* is the token).
    X wins with those, and loses with a chip fewer.

    Given a free X on  the fairest purses are
                   a1  X 4, O 8* (X just wins)
                   a2  X 4*, O 8 (X just wins)
                   a3  X 4, O 8* (X just wins)
                   b1  X 4*, O 8 (X just wins)
                   b2  X 3*, O 9 (X just wins)
                   b3  X 4*, O 8 (X just wins)
                   c1  X 4, O 8* (X just wins)
                   c2  X 4*, O 8 (X just wins)
                   c3  X 4, O 8* (X just wins)

    """

  with_tool(() => {
    write_file("maker.txt", file)
    expect run_command("solve file:maker.txt --chips 12") == CommandResult { stdout: expected }
  })
}

test "tic-tac-toe can be written as a file, in any order and with Windows line ends"
    with scenarios {
  file = "either shape G7 H8 I9\r\n\r\n  either  wins a1 b1 c1 \r\neither shape a1 a2 a3\r\n"
    + "board .../.../...\r\nname Noughts and crosses\r\n"
  expected = """
    Noughts and crosses
    Solved 19,683 positions for 9 chips.
    Winning sets: X 8, O 8.

      3  . . .
      2  . . .
      1  . . .
         a b c

    Fewest chips   with the token  without it
    for X to win                5           6
    for X to draw               4           5
    for O to win                5           6
    for O to draw               4           5

    Fair purses: X 5, O 4* (* is the token). Neither player can force a win.

    Given a free X on  the fairest purses are
                   a1  X 3*, O 6 (X just wins)
                   a2  X 4, O 5*
                   a3  X 3*, O 6 (X just wins)
                   b1  X 4, O 5*
                   b2  X 3*, O 6
                   b3  X 4, O 5*
                   c1  X 3*, O 6 (X just wins)
                   c2  X 4, O 5*
                   c3  X 3*, O 6 (X just wins)

    """

  with_tool(() => {
    write_file("games/noughts.txt", file)
    expect run_command("solve file:games/noughts.txt --chips 9")
      == CommandResult { stdout: expected }
  })
}

test "a file's stones may drop past holes, and its players may have different shapes"
    with scenarios {
  file = """
    name The well
    board .._/._./...
    drop
    x shape a1 b1 a2
    o shape a1 c1
    """

  expected = """
    The well
    Solved 735 positions for 15 chips.
    Winning sets: X 3, O 4.

      3  . . _
      2  . _ .
      1  . . .
         a b c

    Fewest chips   with the token  without it
    for X to win               11          12
    for X to draw              10          10
    for O to win                6           6
    for O to draw               4           5

    Fair purses: X 10*, O 5 (* is the token). Neither player can force a win.

    Given a free X on  the fairest purses are
                   a1  X 8*, O 7
                   b1  X 8, O 7*
                   c1  X 9, O 6*

    """

  with_tool(() => {
    write_file("well.txt", file)
    expect run_command("solve file:well.txt --chips 15") == CommandResult { stdout: expected }
  })
}

test "a file's cells may be spread over the largest rectangle" with scenarios {
  file = """
    name Far corners
    board ._______./_________/_________/_________/____.____/_________/_________/_________/._______.
    x shape a1 e5
    o wins a1 i9
    o wins a9 i1
    full x
    """

  expected = """
    Far corners
    Solved 243 positions for 20 chips.
    Winning sets: X 4, O 2.

      9  . _ _ _ _ _ _ _ .
      8  _ _ _ _ _ _ _ _ _
      7  _ _ _ _ _ _ _ _ _
      6  _ _ _ _ _ _ _ _ _
      5  _ _ _ _ . _ _ _ _
      4  _ _ _ _ _ _ _ _ _
      3  _ _ _ _ _ _ _ _ _
      2  _ _ _ _ _ _ _ _ _
      1  . _ _ _ _ _ _ _ .
         a b c d e f g h i

    Fewest chips  with the token  without it
    for X to win               9           9
    for O to win              12          12

    No purses are fair. The closest: X 9, O 11* (* is the token).
    X wins with those, and loses with a chip fewer.

    Given a free X on  the fairest purses are
                   a1  X 5, O 15* (X just wins)
                   a9  X 5, O 15* (X just wins)
                   e5  X 5, O 15* (X just wins)
                   i1  X 5, O 15* (X just wins)
                   i9  X 5, O 15* (X just wins)

    """

  with_tool(() => {
    write_file("far.txt", file)
    expect run_command("solve file:far.txt --chips 20") == CommandResult { stdout: expected }
  })
}

test "advise takes a board with holes, and gives O a plan for O's own sets" with scenarios {
  file = """
    name Fork
    board ._./...
    x wins a1 b1
    x wins b1 c1
    o wins a2 c2
    o wins a1 c1
    """

  expected = """
      2  . _ .
      1  O . .
         a b c

    Fewest chips   with the token  without it
    for X to win                8           9
    for X to draw               7           7
    for O to win                4           4
    for O to draw               2           3

    Purses: X 6*, O 4 (* is the token). O can force a win.
    Bid 4. If that wins the auction, play c1.

    """

  with_tool(() => {
    write_file("fork.txt", file)
    expect run_command("advise file:fork.txt --chips 10 --board ._./o.. --as o --purse 4 --token x")
      == CommandResult { stdout: expected }
  })
}

test "a bad file is refused by its name and its first bad line" with scenarios {
  (file, reason) = each(
    (
      "name Ring\n\n# The middle is a hole.\nx wins a1 b2 c3\nboard .../._./...\n",
      "line 4: the set has a cell that's a hole or off the board",
    ),
    (
      "name Ring\nboard .../._./...\neither shape a1 b1 c1\no shape a1 b1 a2 b2\n",
      "line 4: the shape fits nowhere on the board",
    ),
    (
      "name Twenty cells\nboard ...../...../...../.....\neither shape a1 b1 c1 d1\n",
      "the game has more than 2^31 positions, which is too many to solve",
    ),
    ("board .\n", "the game needs a name"),
    ("name Nothing\n", "the game needs a board"),
  )
  with_tool(() => {
    write_file("a:b.txt", file)
    expect run_command("{each("solve", "advise", "play")} file:a:b.txt")
      == refusal("a:b.txt: {reason}")
  })
}

test "a file that can't be read is refused by its name" with scenarios {
  with_tool(() => {
    write_file("games/latin.txt", concat(["name Caf", [u8(0xe9)], "\nboard .\n"]))
    path = each("missing.txt", "games", "games/latin.txt")
    refused = run_command("solve file:{path}")
    expect (refused.exit_code, refused.stdout) == (2, "")
    expect refused.stderr.starts_with("bidding: {path}: ")
    expect run_command("solve file:").exit_code == 2
  })
}

test "a board that doesn't suit the file is refused" with scenarios {
  with_tool(() => {
    write_file("gap.txt", "name Gap\nboard ._.\nx wins a1\nfull o")
    expect run_command("solve file:gap.txt --board ...")
      == refusal(NotationError.covered_hole.message)
    expect run_command("solve file:gap.txt --board {each("x_.", "o_x", "o_o")}")
      == refusal(UsageError.game_over.message)
  })
}

test "a match on a file's game has its title, refuses a hole and gives the full board away"
    with scenarios {
  with_tool(() => {
    write_file("gap.txt", "name Gap\nboard ._.\nx wins a1 c1\nfull o")
    played =
      run_command("play file:gap.txt --chips 4 --as o --purse 4 --token o", input: "1\nb1\nC1\n0\n")
    expect played.stdout.starts_with("Gap. You are O.\n")
    expect played.stdout.contains("Your move: Play one of a1 c1.\nYour move: O plays c1.\n")
    expect played.stdout.ends_with("  1  X _ O\n     a b c\n\nPurses: X 1, O 3*\nYou win.\n")
  })
}

test "the help mentions game files" with scenarios {
  with_tool(() => { expect run_command("--help").stdout.contains("file:PATH") })
}

test "--round gives the nearest multiple, with the star, and the move for that bid" with scenarios {
  position = """
      3  X . .
      2  . O .
      1  . . .
         a b c

    Fewest chips   with the token  without it
    for X to win               22          23
    for X to draw              21          21
    for O to win               20          20
    for O to draw              18          19
    """

  lost = "X loses against the best play, so no bid is safe"
  (options, purses, verdict, bid) = each(
    ("--as o --purse 25 --round 5", "X 15*, O 25", "O can force a win", "10"),
    ("--as x --purse 15 --round 5", "X 15*, O 25", lost, "10*"),
    ("--as o --purse 39 --round 5", "X 1*, O 39", "O can force a win", "0"),
    ("--as x --purse 22 --round 1", "X 22*, O 18", "X can force a win", "8*"),
  )
  expected = """
    {position}

    Purses: {purses} (* is the token). {verdict}.
    Bid {bid}. If that wins the auction, play a2.

    """

  with_tool(() => {
    expect run_command("advise tictactoe --chips 40 --board x../.o./... --token x {options}")
      == CommandResult { stdout: expected }
  })
}

test "--round takes the lower of two multiples that are equally near" with scenarios {
  expected = """
      3  . . .
      2  . . .
      1  X O .
         a b c

    Fewest chips   with the token  without it
    for X to win               15          16
    for X to draw              14          14
    for O to win               17          17
    for O to draw              15          16

    Purses: X 25*, O 5 (* is the token). X can force a win.
    Bid 4. If that wins the auction, play b2.

    """

  command = "advise drop:3x3:3 --chips 30 --board .../.../xo. --as x --purse 25 --token x"
  with_tool(() => {
    expect run_command(command).stdout.contains("\nBid 6. ")
    expect run_command("{command} --round 4") == CommandResult { stdout: expected }
  })
}

test "--round works for a game from a file" with scenarios {
  file = """
    name Maker and Breaker
    board .../.../...
    # X needs a line, and O only has to stop that.
    x shape a1 b1 c1
    x shape a1 b2 c3
    full o
    """

  expected = """
      3  . . .
      2  . O .
      1  X . .
         a b c

    Fewest chips  with the token  without it
    for X to win              14          15
    for O to win              16          17

    Purses: X 18, O 12* (* is the token). X can force a win.
    Bid 5. If that wins the auction, play a3.

    """

  options = "--chips 30 --board .../.o./x.. --as x --purse 18 --token o --round 5"
  with_tool(() => {
    write_file("maker.txt", file)
    expect run_command("advise file:maker.txt {options}") == CommandResult { stdout: expected }
  })
}

test "--round never gives away a win, or bids more than the purse" with scenarios {
  (options, bid) = each(
    ("--chips 40 --board x../.o./... --purse 22 --round 5", "8*"),
    ("--chips 40 --board x../.o./... --purse 23 --round 5", "8"),
    ("--chips 40 --board x../.o./... --purse 24 --round 5", "10"),
    ("--chips 40 --board xx./oo./... --purse 29 --round 10", "20"),
    ("--chips 40 --board xx./oo./... --purse 9 --round 5", "5*"),
    ("--chips 14 --board xx./oo./... --purse 7 --round 65534", "7*"),
  )
  with_tool(() => {
    expect run_command("advise tictactoe --token x {options}").stdout.contains("\nBid {bid}. ")
  })
}

test "--round changes nothing above the line with the bid, and --round 1 nothing" with scenarios {
  command =
    "advise {each("tictactoe --chips 43", "hex:3 --as o --token o", "drop:3x3:3 --purse 37")}"
  with_tool(() => {
    usual = run_command(command)
    expect run_command("{command} --round 1") == usual
    for round in [2, 10, 65_534] {
      expect run_command("{command} --round {round}").stdout.cut_text("\nBid ").0
        == usual.stdout.cut_text("\nBid ").0
    }
  })
}

test "the computer bids as advise does with the same --round, and the person as they like"
    with scenarios {
  game = "tictactoe --chips 42 --token x --round 5"
  with_tool(() => {
    expect run_command("advise {game} --board x../.o./... --as o --purse 26").stdout
      .contains("\nBid 10. ")
    expect run_command("advise {game} --board x../.o./.x. --as o --purse 39").stdout
      .contains("\nBid 5. ")

    played = run_command("play {game} --board x../.o./... --purse 16", input: "13\nb1\n2*\n")
    expect dialogue(played.stdout)[..7] == [
      "Purses: X 16*, O 26",
      "Your bid (0 to 16, with * to win a tie): O bid 10",
      "X wins the auction, and pays 13 chips.",
      "Your move: X plays b1.",
      "Purses: X 3*, O 39",
      "Your bid (0 to 3, with * to win a tie): O bid 5",
      "O wins the auction, and pays 5 chips.",
    ]
  })
}

test "a bad --round is refused without solving the game, and solve takes none" with scenarios {
  with_tool(() => {
    for game in ["tictactoe", "row:5x4:4"] {
      expect run_command("solve {game} --round 5") == refusal("unknown option --round (see --help)")
      for command in ["advise", "play"] {
        for round in ["0", "-5", "65535", "2.5", "five", ""] {
          refused = run_command("{command} {game} --round {round}")
          expect (refused.exit_code, refused.stdout) == (2, "")
          expect refused.stderr.starts_with("bidding: --round ")
        }
      }
    }
  })
}

test "the help for advise and play describes --round" with scenarios {
  with_tool(() => {
    expect run_command("{each("advise", "play")} --help").stdout.contains("--round N     round the")
    expect not run_command("solve --help").stdout.contains("--round")
  })
}

test "a line break that isn't a line feed is refused, and doesn't hide a statement" with scenarios {
  (command, file, line) = each(
    ("solve", "name Foo\rdrop\nboard .../.../...\neither shape a1 b1 c1\n", 1),
    (
      "advise",
      "name Maker\r\nboard .../.../...\r\n# O only has to block.\rfull o\r\nx shape a1 b1 c1\r\n",
      3,
    ),
    ("solve", "name Pasted\nboard ../..\n\n# Stones fall.\u{2028}drop\neither shape a1 b1\n", 4),
  )
  with_tool(() => {
    write_file("game.txt", file)
    expect run_command("{command} file:game.txt") == refusal(
      "game.txt: line {line}: the line has a stray carriage return or Unicode line break"
    )
  })
}

test "a control character is refused without being printed" with scenarios {
  with_tool(() => {
    write_file("game.txt", "board ../..\nname Clear\u{1b}[2J\neither shape a1 b1\n")
    expect run_command("{each("solve", "advise", "play")} file:game.txt")
      == refusal("game.txt: line 2: the line has a control character")
  })
}

test "a title may have a tab, and letters from any language" with scenarios {
  expected = """
    Kleine Mühle
    Solved 49 positions for 10 chips.
    Winning sets: X 2, O 2.

      2  . .
      1  . .
         a b

    Fewest chips   with the token  without it
    for X to win                7           7
    for X to draw               4           4
    for O to win                7           7
    for O to draw               4           4

    Fair purses: X 5*, O 5 (* is the token). Neither player can force a win.

    Given a free X on  the fairest purses are
                   a1  X 4, O 6*
                   b1  X 4, O 6*

    """

  with_tool(() => {
    write_file("game.txt", "name Kleine\tMühle\r\ndrop\r\nboard ../..\r\neither shape a1 b2\r\n")
    expect run_command("solve file:game.txt --chips 10") == CommandResult { stdout: expected }
  })
}

fn ulimit(bytes: Int) -> FakeProcess {
  FakeProcess { limits: Map.of_pairs([(:memory, (bytes, unix.unlimited))]) }
}

test "a game that needs more memory than it may have is refused, with both amounts"
    with scenarios, Process = ulimit(2000 * 1024) {
  with_tool(() => {
    expect run_command("{each("solve", "advise", "play")} row:4x3:3")
      == refusal("the game needs 3 MB of memory, but the limit here is 2 MB")
  })
}

test "the largest game is refused under ulimit -v 8000000"
    with scenarios, Process = ulimit(8_000_000 * 1024) {
  with_tool(() => {
    expect run_command("solve drop:4x7:4")
      == refusal("the game needs 16914 MB of memory, but the limit here is 8192 MB")
  })
}

test "a file's game needs 4 bytes a position, or 8 if the players' goals differ"
    with scenarios, Process = ulimit(4 * 531_441) {
  game = "name T\nboard ..../..../....\nx wins a1 b1\no wins b1 a1\n"
  with_tool(() => {
    write_file("same.txt", game)
    expect run_command("solve file:same.txt").exit_code == 0

    write_file("unlike.txt", "{game}{each("full x", "o wins c3")}")
    expect run_command("solve file:unlike.txt")
      == refusal("the game needs 5 MB of memory, but the limit here is 2 MB")
  })
}

test "every other refusal comes before the one for memory" with scenarios, Process = ulimit(1) {
  (command, message) = each(
    ("solve hex:5", GameError.too_large.message),
    ("solve hex:2 --board .", NotationError.wrong_shape.message),
    ("solve hex:2 --board xx/..", UsageError.game_over.message),
    ("play hex:2 --purse 101", UsageError.purse_too_large.message),
    ("advise file:game.txt", "game.txt: the game needs a name"),
  )
  with_tool(() => {
    write_file("game.txt", "board ../..")
    expect run_command(command) == refusal(message)
  })
}

test "--round adds a star if that's what makes a multiple safe" with scenarios {
  expected = """
      3  . . X
      2  . O .
      1  . X .
         a b c

    Fewest chips   with the token  without it
    for X to win               15          16
    for X to draw              13          14
    for O to win               17          18
    for O to draw              15          16

    Purses: X 13*, O 17 (* is the token). X can force a draw, but not a win.
    Bid 5*. If that wins the auction, play a3.

    """

  with_tool(() => {
    expect run_command("advise tictactoe --purse 53 --token x --round 5").stdout
      .ends_with("X can force a win.\nBid 15*. If that wins the auction, play b2.\n")
    expect run_command(
      "advise tictactoe --chips 30 --board ..x/.o./.x. --purse 13 --token x --round 5"
    ) == CommandResult { stdout: expected }
  })
}

test "the computer adds a star as advise does, and pays the token for a tie" with scenarios {
  with_tool(() => {
    played = run_command("play tictactoe --as o --purse 47 --token x --round 5", input: "15\n")
    expect dialogue(played.stdout)[..5] == [
      "Purses: X 53*, O 47",
      "Your bid (0 to 47): X bid 15*",
      "X wins the tie, and pays 15 chips and the token.",
      "X plays b2.",
      "Purses: X 38, O 62*",
    ]
  })
}

test "advise says so when no multiple is safe" with scenarios {
  expected = """
      3  X . .
      2  . X .
      1  . . O
         a b c

    Fewest chips   with the token  without it
    for X to win               14          15
    for X to draw              13          14
    for O to win               17          18
    for O to draw              16          17

    Purses: X 14*, O 16 (* is the token). X can force a win.
    Bid 7. If that wins the auction, play a1.
    No multiple of 5 is safe.

    """

  with_tool(() => {
    expect run_command(
      "advise tictactoe --chips 30 --board x../.x./..o --purse 14 --token x --round 5"
    ) == CommandResult { stdout: expected }

    for round in ["10", "65534"] {
      expect run_command("advise tictactoe --round {round}").stdout
        .ends_with("Bid 16. If that wins the auction, play b2.\nNo multiple of {round} is safe.\n")
    }
  })
}

test "a round bid needs no explanation, and play gives none" with scenarios {
  expected = """
      3  O . X
      2  . . .
      1  X O O
         a b c

    Fewest chips   with the token  without it
    for X to win               15          16
    for X to draw              15          16
    for O to win               15          16
    for O to draw              15          16

    Purses: X 20*, O 10 (* is the token). X can force a win.
    Bid 15. If that wins the auction, play b2.

    """

  with_tool(() => {
    expect run_command(
      "advise tictactoe --chips 30 --board o.x/.../xoo --purse 20 --token x --round 5"
    ) == CommandResult { stdout: expected }

    played = run_command("play tictactoe --round 10", input: "0\n")
    expect played.stdout.contains("O bid 16,") and not played.stdout.contains("multiple")
  })
}
