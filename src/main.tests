// Mistakes in the command line, and the helpers for every test that runs the whole program. The
// rest of those tests are in end_to_end/, with a file for each subject.
import server/scenarios { CommandResult, run_command }

pub fn with_tool(scene: fn()) { scenarios.run(main, autostart: false, scene) }

pub fn refusal(message: Str) -> CommandResult {
  CommandResult { exit_code: 2, stderr: "bidding: {message}\n" }
}

test "a bad game, board or number of chips is refused" with scenarios {
  with_tool(() => {
    expect run_command("solve go") == refusal(NotationError.unknown_game.message)
    expect run_command("solve hex:5") == refusal(GameError.too_large.message)
    expect run_command("solve hex:2 --board .") == refusal(NotationError.wrong_shape.message)
    expect run_command("solve hex:2 --board xx/..") == refusal(UsageError.game_over.message)
    expect run_command("play drop:3x3:3 --board .../x../...")
      == refusal(NotationError.floating_stone.message)
    expect run_command("advise hex:2 --purse 101") == refusal(UsageError.purse_too_large.message)
    expect run_command("solve hex:2 --chips 65535").exit_code == 2
    expect run_command("solve hex:2 --chips -1").exit_code == 2
  })
}

// Solving this game would take 14 GB, and far longer than a test may run.
test "a purse that's too large is refused without solving the game" with scenarios {
  with_tool(() => {
    expect run_command("{each("advise", "play")} row:5x4:4 --purse 101")
      == refusal(UsageError.purse_too_large.message)
  })
}
