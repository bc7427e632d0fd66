// bidding COMMAND GAME [OPTIONS]
import cli
import io
import system
import unix { Machine, Process }
import ./advice { State }
import ./auction { Chips, Purses }
import ./fairness
import ./game { Game, GameError, Position }
import ./game_file
import ./memory
import ./notation { NotationError }
import ./play
import ./player { Player }
import ./report
import ./rounding { Round }
import ./solver { Solution }

// Solves board games in which every move is auctioned, and the winning bidder pays the loser.
//
// GAME is tictactoe, row:4x4:3 (three in a row, on a board 4 wide and 4 high), drop:5x4:4 (four in
// a row, with stones that drop down a column), hex:4 or file:PATH (a game of your own, in a file
// that README.md describes).
data Options {
  chips: Chips = 100,  // how many chips there are in all
  board: Text?,        // the position to start from, top row first, as in x../.o./...
  command: Command,
}

type Command =
  | solve(game: cli.Setting)         // print the thresholds and the fair starting purses
  | advise(game: cli.Setting, Seat)  // suggest a bid and a move
  | play(game: cli.Setting, Seat)    // play a match against the computer

data Seat {
  side: Player = :x,  // which side is yours
  purse: Chips?,      // how many of the chips are yours (the fair share by default)
  token: Player?,     // who holds the token (as in the fair purses by default)
  round: Round = 1,   // round the program's bids to multiples of N, where that's safe
}

Options is cli.Cli { board as "--board ROWS", command as "COMMAND" }
Seat is cli.Cli { side as "--as", token as "--token" }

table UsageError  | message: Str {
  game_over       | "the game is already over on that board"
  purse_too_large | "--purse can't be more than --chips"
}

// A game file couldn't be read, or has a mistake in it.
data BadFile { message: Text }

fn load_game(name: cli.Setting) -> Game {
  file = name.setting().after_prefix("file:") else return notation.parse_game(name.text())
  text = io.read_text("{file}") catch error { fail BadFile { message: error.unquoted() } }
  game_file.parse(text) catch error {
    line = if error.line is some(number) { "line {number}: " } else { "" }
    fail BadFile { message: "{file}: {line}{error.problem.message}" }
  }
}

// Reads --board, which has to show a game that's still going on.
fn starting_position(game: Game, board: Str?) -> Position {
  claim if succeeds { game.is_valid(result) and game.outcome(result) is none }

  position = if board is some(rows) { notation.parse_position(game, rows) } else { Position {} }
  if game.outcome(position) is not none { fail UsageError.game_over }
  position
}

fn Seat.check_purse(self, total: Chips) {
  claim if succeeds and @purse is some(asked) { asked <= total }

  if @purse is some(chips) and chips > total { fail UsageError.purse_too_large }
}

// Whatever the command line leaves out is as in the fair purses.
fn starting_state(solution: Solution, position: Position, seat: Seat) -> State {
  proved require solution.game.is_valid(position)
  proved require if seat.purse is some(asked) { asked <= solution.total }
  claim result.position == position and result.purses.total() == solution.total
  claim if seat.purse is some(asked) { result.purses.chips(seat.side) == asked }
  claim if seat.token is some(holder) { result.purses.token == holder }

  // Someone who doesn't choose a purse gets a fair match if there is one, whoever has the token.
  claim if seat.purse is none {
    fairness.has_fairest_shares(solution, position, result.purses)
  }

  fair = fairness.fairest_purses(solution, position, seat.token)
  chips = seat.purse else return State { position, purses: fair }
  State { position, purses: Purses.split(solution.total, seat.side, chips, fair.token) }
}

spec fn is_as_asked(
  options: Options,
  seat: Seat,
  solution: Solution,
  state: State,
  side: Player,
  round: Round,
) -> Bool {
  side == seat.side
    and round == seat.round
    and state.purses.total() == options.chips
    and (seat.token is none or seat.token == state.purses.token)
    and if seat.purse is some(asked) {
      state.purses.chips(side) == asked
    } else {
      fairness.has_fairest_shares(solution, state.position, state.purses)
    }
}

fn run(options: Options) {
  // Solving can take gigabytes, so every mistake in the command line is found before it starts.
  claim if solver.solve called { succeeds or fails play.Abandoned or fails io.Error }

  // No game is solved until the limits on memory have been looked up, and it's within all that are
  // known.
  claim before solver.solve(solved, _) {
    needed = solver.bytes_needed(solved)
    last Machine.memory returned machine
      and last Process.resource_limit(:memory) returned ulimit
      and (machine is not :ok(found) or needed <= found.total)
      and (ulimit is not :ok(soft, _) or needed <= soft)
  }

  // The refusal for memory goes by this game's need, and every other refusal comes before it.
  claim before memory.check_room(needed) {
    last load_game returned loaded and needed == solver.bytes_needed(loaded)
  }

  claim if memory.check_room called and solver.solve never called { fails memory.Shortage }

  // Advice and matches are for the side, the chips, the token and the round that were asked for.
  claim before report.suggestion(solution, state, side, round) {
    options.command is :advise(_, seat) and is_as_asked(options, seat, solution, state, side, round)
  }

  claim before play.play_match(solution, state, side, round) {
    options.command is :play(_, seat) and is_as_asked(options, seat, solution, state, side, round)
  }

  (:solve(name) | :advise(name, _) | :play(name, _)) = options.command
  game = load_game(name)
  position = starting_position(game, options.board)
  if options.command is :advise(_, seat) | :play(_, seat) { seat.check_purse(options.chips) }
  memory.check_room(solver.bytes_needed(game))

  solution = solver.solve(game, options.chips)
  match options.command {
    :solve(_) => io.write_stdout(report.summary(solution, position))
    :advise(_, seat) => {
      state = starting_state(solution, position, seat)
      io.write_stdout(report.suggestion(solution, state, seat.side, seat.round))
    }
    :play(_, seat) =>
      play.play_match(solution, starting_state(solution, position, seat), seat.side, seat.round)
  }
}

fn report_error(exit_code: u8, message: Str) -> u8 {
  io.report(exit_code, "bidding: {system.unquoted_line(message)}")
}

fn main() -> u8 {
  // The claims on `run` cover every game that's solved.
  claim never uses solver.solve except [run]

  options = cli.read<Options>("bidding") catch error { return cli.report(error) }
  run(options) catch failure {
    return match failure {
      GameError(error) => report_error(2, error.message)
      NotationError(error) => report_error(2, error.message)
      BadFile(error) => report_error(2, error.message)
      UsageError(error) => report_error(2, error.message)
      memory.Shortage(shortage) => report_error(2, shortage.message())
      play.Abandoned(_) => report_error(1, "the input ended before the match did")
      io.Error(error) => report_error(1, "{error}")
    }
  }

  0
}
