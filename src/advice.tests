import random
import ./notation
import ./plain_rules
import ./plain_search { Searches }
import ./random_games
import ./replies { legal_bids, possible_sales }

fn solved(name: Str, total: Int) -> Solution { solver.solve(notation.parse_game(name), total) }

fn state_of(solution: Solution, board: Str, purses: Purses) -> State {
  State { position: notation.parse_position(solution.game, board), purses }
}

fn result_for(outcome: Outcome, player: Player) -> Prospect {
  if outcome == :drawn { :draw } else if outcome == :won_by(player) { :win } else { :loss }
}

// Follows the advice against every bid and move, and returns the worth of the worst ending.
fn worst_ending(
  solution: Solution,
  state: State,
  player: Player,
  round: Round,
  edit known: Map<State, Int>,
) -> Int {
  if known.get(state) is some(worth) { return worth }
  if plain_rules.outcome(solution.game, state.position) is some(outcome) {
    return result_for(outcome, player).worth
  }

  bid = best_bid(solution, state, player, round)
  var worst = Prospect.win.worth
  for sale in possible_sales(state.purses, player, bid) {
    paid = State { ..state, purses: sale.purses }
    var moves = solution.game.moves(state.position)
    if sale.winner == player { moves = [best_move(solution, paid, player)] }
    for cell in moves {
      next = paid.after_move(sale.winner, cell)
      worst = min(worst, worst_ending(solution, next, player, round, edit known))
    }
  }

  known[state] = worst
  worst
}

test "the prospect is the best that can be forced, and the advice gets it against all play" {
  set_time_limit(120s)
  total = each(0, 3, 8)
  solution = solved(each("tictactoe", "hex:3", "drop:3x3:3", "row:5x1:3"), total)
  check_advice(solution, each(Player.all), round: 1)
}

test "the advice gets the best that can be forced for both sides, however unlike their goals" {
  set_time_limit(120s)
  var rng = random.new(2)
  for _ in 0..150 {
    solution = solver.solve(random_games.custom(edit rng, max_cells: 7), rng.below(7))
    for player in Player.all { check_advice(solution, player, round: 1) }
  }
}

test "advice with round bids gets the best that can be forced, against all play" {
  set_time_limit(120s)
  var rng = random.new(3)
  for _ in 0..60 {
    solution = solver.solve(random_games.custom(edit rng, max_cells: 5), rng.below(13))
    for player in Player.all { check_advice(solution, player, round: 2 + rng.below(5)) }
  }
}

fn check_advice(solution: Solution, player: Player, round: Round) {
  total = solution.total
  var searches = Searches.new(solution.game, total, player), known = Map<State, Int>()
  for chips in 0..=total {
    for token in Player.all {
      start = State { position: Position {}, purses: Purses.split(total, player, chips, token) }
      promised = prospect(solution, start, player)
      expect (promised == :win) == searches.wins.can_force(Position {}, chips, token == player)
      expect (promised != :loss) == searches.draws.can_force(Position {}, chips, token == player)
      expect worst_ending(solution, start, player, round, edit known) == promised.worth
    }
  }
}

// Whether the player keeps their prospect against every reply and move, judged one move ahead.
fn keeps_prospect(solution: Solution, state: State, player: Player, bid: Bid) -> Bool {
  before = prospect(solution, state, player).worth
  possible_sales(state.purses, player, bid).all(sale => {
    paid = State { ..state, purses: sale.purses }
    kept = solution.game.moves(state.position)
      .map(cell => prospect(solution, paid.after_move(sale.winner, cell), player).worth >= before)
    if sale.winner == player { kept.has(true) } else { not kept.has(false) }
  })
}

test "the bid is the nearest multiple that keeps the prospect, of all that could be bid" {
  set_time_limit(120s)
  solution = solved("tictactoe", 20)
  (board, player) = (each("x../.o./...", "xx./oo./...", "xo./xo./o.."), each(Player.all))
  for chips in 0..=20 {
    for token in Player.all {
      state = state_of(solution, board, Purses.split(20, player, chips, token))
      usual = best_bid(solution, state, player, round: 1)
      sound =
        legal_bids(state.purses, player).filter(bid => keeps_prospect(solution, state, player, bid))

      // Any multiple with the usual bid's star comes before those with the star changed.
      for round in 1..=21 {
        nearest = sound.filter(bid => bid.chips % round == 0).min_by(bid => {
          (bid.offers_token != usual.offers_token, (bid.chips - usual.chips).abs(), bid.chips)
        })

        expect best_bid(solution, state, player, round) == (nearest else usual)
      }
    }
  }
}

test "the exact threshold wins with the most chips, against replies within one of the bid" {
  total = auction.max_chips
  solution = solved(each("row:4x3:3", "drop:4x4:4", "hex:3"), total)
  (player, round) = (each(Player.all), each(1, 10))
  var rng = random.new(1)
  for _ in 0..200 {
    token = Player.all[rng.below(2)]
    chips = needed(solution, Position {}, player, :win).chips(token == player)
    var state = State { position: Position {}, purses: Purses.split(total, player, chips, token) }
    while solution.game.outcome(state.position) is none {
      bid = best_bid(solution, state, player, round)
      reply = Bid {
        chips: (bid.chips + rng.below(3) - 1).clamp(0, state.purses.chips(player.opponent())),
        offers_token: state.purses.token != player and rng.below(2) == 0,
      }

      sale = state.purses.settle(player, bid, reply)
      state.purses = sale.purses
      state = state.after_move(sale.winner, best_move(solution, state, sale.winner))
    }

    expect plain_rules.outcome(solution.game, state.position) == :won_by(player)
  }
}

test "a player who can end the game does so" {
  solution = solved("tictactoe", 100)
  state = state_of(solution, ".../.x./x..", Purses { x: 90, o: 10, token: :o })
  expect best_bid(solution, state, :x, round: 1) == Bid { chips: 11 }
  expect notation.cell_name(solution.game, best_move(solution, state, :x)) == "c3"
}

test "a player who is lost still tries to block" {
  solution = solved("tictactoe", 100)
  state = state_of(solution, ".../.x./x..", Purses { x: 90, o: 10, token: :o })
  expect best_bid(solution, state, :o, round: 1) == Bid { chips: 10, offers_token: true }
  expect notation.cell_name(solution.game, best_move(solution, state, :o)) == "c3"
}

test "the match that the proof is about reaches its end" {
  solution = solved("tictactoe", 100)
  start = State { position: Position {}, purses: Purses { x: 53, o: 47, token: :o } }
  passes = List.filled(9, Reply { bid: Bid { chips: 0 }, cell: 0 })
  expect follow_advice(solution, start, :x, round: each(1, 5), passes) == :won_by(:x)
  expect follow_advice(solution, start, :x, round: 1, passes[..2]) fails :out_of_replies
  expect follow_advice(solution, start, :x, round: 1, [
    Reply { bid: Bid { chips: 48 }, cell: 0 },
  ]) fails :foul
}
