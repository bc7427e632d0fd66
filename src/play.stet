// A match at the terminal, between a person and the computer.
import codec
import io
import sha256
import ./advice { State }
import ./auction { Bid, Purses, Sale }
import ./game { Cell, Game, Outcome, Position, a_game_in_play_has_room, a_move_fills_one_cell }
import ./notation { bid_text, board_text, cell_name, purses_text }
import ./perfect_play { Goal }
import ./player { Player }
import ./rounding { Round }
import ./solver { Solution }

// The input ended before the match did.
pub data Abandoned {}

const instructions = """
  The higher bidder pays the other, and moves. A * marks the token, whose holder decides ties:
  bid 5* to win a tie and hand the token over, or a plain 5 to lose a tie and keep it.
  The computer bids first, and shows a seal, which is the SHA-256 of what it will reveal.
  """

pub fn play_match(solution: Solution, start: State, person: Player, round: Round)
    fails Abandoned | io.Error {
  spec computer = person.opponent()
  proved require start.fits(solution)

  // Unless the input or the output gives out, the match gets to a result, with at most one auction
  // for each empty cell.
  claim never panics
  claim hold_auction.calls.size <= solution.game.empty_cells(start.position)
  claim if succeeds { outcome_text called }
  claim if fails {
    io.Reader.read_line returned none or io.Reader.read_line failed _ or io.write_stdout failed _
  }

  // The computer wins if it starts with the threshold for a win, and doesn't lose with the one for
  // a draw.
  claim before outcome_text(outcome, reader) {
    reader == person and advice.keeps_promise(solution, start, computer, outcome)
  }

  // The computer doesn't cheat. Each turn starts where the last one ended, and the result that's
  // announced is the one on the last board.
  claim before play_turn(_, now, player, _, _) { is_current(now, start) and player == person }
  claim before outcome_text(outcome, _) {
    any end: State {
      is_current(end, start) and solution.game.outcome(end.position) == outcome
    }
  }

  // Every turn has the round that was asked for.
  claim before play_turn(_, _, _, used, _) { used == round }

  // The board and the purses that the person sees are the current ones.
  claim before board_text(_, shown) {
    any now: State { is_current(now, start) and shown == now.position }
  }

  claim before purses_text(shown) {
    any now: State { is_current(now, start) and shown == now.purses }
  }

  // The total number of chips never changes.
  claim before purses_text(purses) { purses.x + purses.o == solution.total }

  // Nothing outside the auction learns the computer's bid, or reads the person's.
  claim never uses advice.best_bid except [hold_auction]
  claim never uses Stdin except [io.stdin, ask]
  claim never uses ask except [ask_bid, ask_move]
  claim never uses ask_bid except [hold_auction]

  game = solution.game
  say("{notation.game_title(game)}. You are {person.letter}.\n{instructions}")

  var state = start, input = io.stdin()
  loop {
    invariant state.keeps_goals_of(start, solution, computer)
    invariant is_current(state, start)
    invariant hold_auction.calls.size + game.empty_cells(state.position)
      == game.empty_cells(start.position)

    say("\n{board_text(game, state.position)}\n\nPurses: {purses_text(state.purses)}")
    if game.outcome(state.position) is some(outcome) {
      // This only makes the proof quicker.
      prove state.keeps_goals_of(start, solution, computer)
      proof advice.kept_goals_are_met(solution, start, state, computer, outcome)
      say(outcome_text(outcome, person))
      return
    }

    proof a_game_in_play_has_room(game, state.position)
    state = play_turn(solution, state, person, round, edit input)
  }
}

// The turns so far have taken the match from `start` to this state.
spec fn is_current(state: State, start: State) -> Bool {
  if play_turn called { last play_turn returned state } else { state == start }
}

fn play_turn(
  solution: Solution,
  state: State,
  person: Player,
  round: Round,
  edit input: io.Reader,
) -> State {
  proved require state.is_in_play(solution)

  // A turn leaves the purses as its auction did, and adds one stone for that auction's winner. A
  // person who wins gets the cell that they chose.
  claim before hold_auction(_, held_in, bidder, used, _) {
    held_in == state and bidder == person and used == round
  }

  claim before ask_move(game, position, _) { game == solution.game and position == state.position }
  claim if succeeds {
    last hold_auction returned sold and result.purses == sold.purses and any played: Cell {
      solution.game.is_move(state.position, played)
        and result.position == state.position.with_stone(sold.winner, played)
        and (sold.winner != person or ask_move returned played)
    }
  }

  game = solution.game
  sale = hold_auction(solution, state, person, round, edit input)
  paid = State { ..state, purses: sale.purses }
  cell = if sale.winner == person {
    ask_move(game, state.position, edit input)
  } else {
    advice.best_move(solution, paid, sale.winner)
  }

  say("{sale.winner.letter} plays {cell_name(game, cell)}.")
  proof a_move_fills_one_cell(game, state.position, sale.winner, cell)
  paid.after_move(sale.winner, cell)
}

fn hold_auction(
  solution: Solution,
  state: State,
  person: Player,
  round: Round,
  edit input: io.Reader,
) -> Sale {
  proved require state.is_in_play(solution)
  claim if succeeds { result.purses.total() == solution.total }
  claim every goal: Goal {
    if succeeds and state.can_force(solution, person.opponent(), goal) {
      solution.aim(person.opponent(), goal).can_force_after(state.position, result)
    }
  }

  // The computer seals one bid, before the person is asked for theirs, and that's the bid it makes.
  // It depends on just the board, the purses and the round, even if the person has typed ahead.
  claim seal.calls.size <= 1
  claim before seal(bid) {
    bid == advice.best_bid(solution, state, person.opponent(), round)
  }

  claim before ask_bid(_, _, _) { seal returned _ }
  claim before Purses.settle(_, player, bid, _) { player != person and seal(bid) returned _ }
  claim before Purses.settle(purses, _, _, reply) {
    purses == state.purses and ask_bid returned reply
  }

  claim if succeeds { Purses.settle returned result }
  claim never uses Stdin except [ask_bid]

  // Until the person has bid, they're shown only the seal and a prompt that isn't told the bid.
  claim never uses Stdout except [seal, ask_bid, open_seal, announce_sale]
  claim never uses Log
  claim before ask_bid(purses, player, _) { purses == state.purses and player == person }
  claim before announce_sale(_, _, _, _) { ask_bid returned _ }
  claim before open_seal(_, bid, secret) { ask_bid returned _ and seal(bid) returned secret }

  // No auction counts unless its seal was opened.
  claim if succeeds { open_seal returned _ }

  computer = person.opponent()
  bid = advice.best_bid(solution, state, computer, round)
  secret = seal(bid)
  reply = ask_bid(state.purses, person, edit input)
  sale = state.purses.settle(computer, bid, reply)
  open_seal(computer, bid, secret)
  announce_sale(state.purses, bid, reply, sale)
  sale
}

// Prints a commitment to the bid, and returns the text that opens it.
fn seal(bid: Bid) -> Text {
  // All that's shown is the secret's hash.
  claim if succeeds { io.printed() == "Seal: {codec.hex(sha256.sha256(result))}\n" }

  // The secret has at least 96 fresh random bits, or the person could hash every bid to find it.
  claim if succeeds {
    any Random.bytes(_) returned salt {
      salt.size >= 12 and result == "{bid_text(bid)} {codec.hex(salt)}"
    }
  }

  secret = "{bid_text(bid)} {codec.hex(Random.bytes(12))}"
  say("Seal: {codec.hex(sha256.sha256(secret))}")
  secret
}

fn open_seal(computer: Player, bid: Bid, secret: Str) {
  claim if succeeds {
    io.printed() is some(shown)
      and shown.contains(" {bid_text(bid)},")
      and shown.contains("'{secret}'")
  }

  say("{computer.letter} bid {bid_text(bid)}, sealed as '{secret}'.")
}

fn announce_sale(purses: Purses, bid: Bid, reply: Bid, sale: Sale) {
  price = max(bid.chips, reply.chips).with_noun("chip", "chips")
  token = if sale.purses.token == purses.token { "" } else { " and the token" }
  contest = if bid.chips == reply.chips { "tie" } else { "auction" }
  say("{sale.winner.letter} wins the {contest}, and pays {price}{token}.")
}

fn ask_bid(purses: Purses, person: Player, edit input: io.Reader) -> Bid {
  claim if succeeds { purses.allows(person, result) }

  // The bid is the first one typed that's allowed.
  claim if succeeds {
    last ask returned typed and notation.parse_bid(typed) == result
  }

  claim before ask(_, _) {
    every ask(_, _) returned typed {
      not (notation.parse_bid(typed) is some(refused) and purses.allows(person, refused))
    }
  }

  chips = purses.chips(person)
  star = if purses.token == person { ", with * to win a tie" } else { "" }
  loop {
    match notation.parse_bid(ask("Your bid (0 to {chips}{star}): ", edit input)) {
      some(bid) if purses.allows(person, bid) => return bid
      some(bid) if bid.chips <= chips => say("You don't hold the token.")
      else => say("Bid a whole number from 0 to {chips}.")
    }
  }
}

fn ask_move(game: Game, position: Position, edit input: io.Reader) -> Cell {
  claim if succeeds { game.is_move(position, result) }

  // The move is the first one typed that's legal.
  claim if succeeds {
    last ask returned typed and notation.parse_move(game, position, typed) == result
  }

  claim before ask(_, _) {
    every ask(_, _) returned typed { notation.parse_move(game, position, typed) is none }
  }

  loop {
    if notation.parse_move(game, position, ask("Your move: ", edit input)) is some(cell) {
      return cell
    }

    say("Play one of {game.moves(position).map(cell => cell_name(game, cell)).join(" ")}.")
  }
}

fn ask(prompt: Str, edit input: io.Reader) -> Text {
  io.write_stdout(prompt)
  line = input.read_line() else {
    say("")
    fail Abandoned {}
  }

  line.trim().utf8_lossy()
}

// Unlike Console.print, this fails if the line is lost, so that main can choose the exit code.
fn say(line: Str) { io.write_stdout("{line}\n") }

fn outcome_text(outcome: Outcome, person: Player) -> Str {
  claim (result == "You win.") == (outcome == :won_by(person))
  claim (result == "The computer wins.") == (outcome == :won_by(person.opponent()))

  match outcome {
    :won_by(winner) => if winner == person { "You win." } else { "The computer wins." }
    :drawn => "It's a draw."
  }
}
