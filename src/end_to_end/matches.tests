// Matches against the computer, and its sealed bids.
import codec
import random
import sha256
import server/scenarios { becomes_true, run_command, start_command, write_file }
import ../main { with_tool }
import ./game_files { maker_and_breaker }

// The lines of a match from its first purses on, without the boards and the random seals.
pub fn dialogue(output: Str) -> List<Text> {
  output.lines()[4..]
    .filter(line => not (line.is_empty() or line.starts_with(" ") or line.starts_with("Seal")))
    .map(line => "{line.cut_text(", sealed").0}")
}

test "a match asks again after a bid or a move that isn't allowed" with scenarios {
  with_tool(() => {
    played = run_command("play row:2x1:2 --chips 4", input: "3\n-1\n\n 1* \nc1\na1\n0*\n0\n")
    expect played.exit_code == 0
    expect dialogue(played.stdout) == [
      "Purses: X 2*, O 2",
      "Your bid (0 to 2, with * to win a tie): Bid a whole number from 0 to 2.",
      "Your bid (0 to 2, with * to win a tie): Bid a whole number from 0 to 2.",
      "Your bid (0 to 2, with * to win a tie): Bid a whole number from 0 to 2.",
      "Your bid (0 to 2, with * to win a tie): O bid 1",
      "X wins the tie, and pays 1 chip and the token.",
      "Your move: Play one of a1 b1.",
      "Your move: X plays a1.",
      "Purses: X 1, O 3*",
      "Your bid (0 to 1): You don't hold the token.",
      "Your bid (0 to 1): O bid 2",
      "O wins the auction, and pays 2 chips.",
      "O plays b1.",
      "Purses: X 3, O 1*",
      "It's a draw.",
    ]
  })
}

test "a match shows the person's side, the price of each move and the board after it"
    with scenarios {
  with_tool(() => {
    played = run_command("play row:2x1:1 --chips 4 --as o --purse 4", input: "3\nb1\n")
    expect played.stdout.starts_with("1 in a row, on a 2 by 1 board. You are O.\n")
    expect played.stdout.lines().last_items(8) == [
      "O wins the auction, and pays 3 chips.",
      "Your move: O plays b1.",
      "",
      "  1  . O",
      "     a b",
      "",
      "Purses: X 3*, O 1",
      "You win.",
    ]
  })
}

test "the largest bid is paid in full" with scenarios {
  with_tool(() => {
    played = run_command("play hex:1 --chips 65534 --purse 65534", input: "65534\r\nA1")
    expect played.stdout.ends_with("Purses: X 0*, O 65534\nYou win.\n")
  })
}

test "a match whose input ends has no result" with scenarios {
  with_tool(() => {
    played = run_command("play tictactoe", input: each("", "50\n"))
    expect (played.exit_code, played.stderr)
      == (1, "bidding: the input ended before the match did\n")
  })
}

test "a match on a file's game has its title, refuses a hole and gives the full board away"
    with scenarios {
  with_tool(() => {
    write_file("gap.txt", "name Gap\nboard ._.\nx wins a1 c1\nfull o")
    played =
      run_command("play file:gap.txt --chips 4 --as o --purse 4 --token o", input: "1\nb1\nC1\n0\n")
    expect played.stdout.starts_with("Gap. You are O.\n")
    expect played.stdout.contains("Your move: Play one of a1 c1.\nYour move: O plays c1.\n")
    expect played.stdout.ends_with("  1  X _ O\n     a b c\n\nPurses: X 1, O 3*\nYou win.\n")
  })
}

test "the computer's bid is sealed before any input, and is the same whatever comes"
    with scenarios {
  with_tool(() => {
    process = start_command("play tictactoe")
    expect becomes_true(1s, () => process.stdout().contains("Your bid"))
    shown = process.stdout()

    process.type_text(each("0\n", "15\n", "16\n", "16*\n", "17\n", "50\n"))
    expect becomes_true(1s, () => process.stdout().contains("O bid 16, sealed as '16 "))
    secret = "{process.stdout().split('\'').list()[1]}"
    expect shown.contains("Seal: {codec.hex(sha256.sha256(secret))}\n")

    process.close_input()
    expect process.wait_for_exit(1s) == 1
  })
}

test "until the person bids, all that they see of the computer's bid is a hash with a fresh salt"
    with scenarios {
  with_tool(() => {
    played = run_command("play row:2x1:2 --chips 4 --purse 0", input: "0\n0\n")
    [_, first, _, second, _] = played.stdout.split('\'').list() else panic("expected two secrets")
    salts = [first, second].map(secret => secret.words().list()[1])
    expect salts.all(salt => salt.size == 24) and salts[0] != salts[1]

    expect played.stderr == ""
    expect played.stdout.cut_text("Your bid").0.lines()[4..] == [
      "",
      "  1  . .",
      "     a b",
      "",
      "Purses: X 0*, O 4",
      "Seal: {codec.hex(sha256.sha256(first))}",
    ]
  })
}

test "a person with the threshold can beat the computer, and one with a chip fewer is beaten"
    with scenarios {
  with_tool(() => {
    command = "play row:1x1:1 --chips 10 --as o --token x --purse"
    expect run_command("{command} 6", input: "5\na1\n").stdout.ends_with("You win.\n")
    expect run_command("{command} 5", input: "5\n").stdout.ends_with("The computer wins.\n")
  })
}

test "the computer gets what it can force, against a person who bids and moves at random"
    with scenarios {
  (command, endings) = each(
    ("row:2x3:3 --chips 11 --board x./../.. --purse 1 --token o", "The computer wins."),
    ("tictactoe --chips 8 --as o --purse 3 --token x", "The computer wins."),
    ("hex:3 --chips 6 --purse 3 --token o", "The computer wins."),
    ("drop:3x3:3 --chips 6 --purse 3", "The computer wins. It's a draw."),
    ("file:maker.txt --chips 7 --purse 3 --token o", "The computer wins."),
    ("file:maker.txt --chips 7 --as o --purse 3 --token o", "The computer wins."),
    ("tictactoe --chips 8 --as o --purse 3 --token x --round 3", "The computer wins."),
    ("drop:3x3:3 --chips 6 --purse 3 --round 2", "The computer wins. It's a draw."),
  )

  // Whatever isn't allowed at a prompt is passed over.
  answers = "0 1 2 3 4 0* 1* 2* a1 a2 a3 b1 b2 b3 c1 c2 c3".words().list()
  var rng = random.new(1)
  with_tool(
    () => for _ in 0..10 {
      write_file("maker.txt", maker_and_breaker)
      input = List.filled_by(400, _ => answers[rng.below(answers.size)]).join("\n")
      played = run_command("play {command}", input: input)
      expect played.exit_code == 0
      expect played.stdout.lines().last() is some(ending) and endings.contains(ending)
    }
  )
}
