// The examples in README.md run as they're shown.
import server/scenarios { CommandResult, run_command, write_file }
import ../main { with_tool }
import ./game_files { maker_and_breaker }

const readme: Str = embed "../../README.md"

// An example is indented, and ends at the next prompt or the next line that isn't.
fn shown_after(command: Str) -> Text {
  (_, some(rest)) = readme.cut_text("    $ {command}\n") else panic("README.md lacks an example")
  var shown = ""
  for line in rest.lines() {
    if line.starts_with("    $ ") or not (line.is_empty() or line.starts_with("    ")) { break }
    shown.add("{line.trim_prefix("    ")}\n")
  }

  "{shown.trim_end()}\n"
}

test "each command in README.md prints what's shown under it" with scenarios {
  commands = readme.lines().filter_map(line => line.strip_prefix("    $ tmp/bidding "))
  expect not commands.is_empty()
  with_tool(() => {
    write_file("games/maker.txt", maker_and_breaker)
    for command in commands {
      expect run_command(command) == CommandResult { stdout: shown_after("tmp/bidding {command}") }
    }
  })
}

test "README.md shows games/maker.txt as it is" {
  expect shown_after("cat games/maker.txt") == maker_and_breaker
}
