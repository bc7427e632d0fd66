// Games that are too large for the machine's memory.
import unix { FakeProcess, Process }
import server/scenarios { run_command, write_file }
import ../game { GameError }
import ../main { refusal, with_tool }
import ../notation { NotationError }

fn ulimit(bytes: Int) -> FakeProcess {
  FakeProcess { limits: Map.of_pairs([(:memory, (bytes, unix.unlimited))]) }
}

test "a game that needs more memory than it may have is refused, with both amounts"
    with scenarios, Process = ulimit(2000 * 1024) {
  with_tool(() => {
    expect run_command("{each("solve", "advise", "play")} row:4x3:3")
      == refusal("the game needs 3 MB of memory, but the limit here is 2 MB")
  })
}

test "the largest game is refused under ulimit -v 8000000"
    with scenarios, Process = ulimit(8_000_000 * 1024) {
  with_tool(() => {
    expect run_command("solve drop:4x7:4")
      == refusal("the game needs 16914 MB of memory, but the limit here is 8192 MB")
  })
}

test "a file's game needs 4 bytes a position, or 8 if the players' goals differ"
    with scenarios, Process = ulimit(4 * 531_441) {
  game = "name T\nboard ..../..../....\nx wins a1 b1\no wins b1 a1\n"
  with_tool(() => {
    write_file("same.txt", game)
    expect run_command("solve file:same.txt").exit_code == 0

    write_file("unlike.txt", "{game}{each("full x", "o wins c3")}")
    expect run_command("solve file:unlike.txt")
      == refusal("the game needs 5 MB of memory, but the limit here is 2 MB")
  })
}

test "every other refusal comes before the one for memory" with scenarios, Process = ulimit(1) {
  (command, message) = each(
    ("solve hex:5", GameError.too_large.message),
    ("solve hex:2 --board .", NotationError.wrong_shape.message),
    ("solve hex:2 --board xx/..", "the game is already over on that board"),
    ("play hex:2 --purse 101", "--purse can't be more than --chips"),
    ("advise file:game.txt", "game.txt: the game needs a name"),
  )
  with_tool(() => {
    write_file("game.txt", "board ../..")
    expect run_command(command) == refusal(message)
  })
}
