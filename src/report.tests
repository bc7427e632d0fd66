import random
import ./auction { Purses }
import ./plain_search { Search, Searches }
import ./replies { possible_sales }

test "the printed plan keeps the prospect, however the auction is won" {
  game = notation.parse_game("drop:4x3:3")
  solution = solver.solve(game, 7)
  (player, round) = (each(Player.all), each(1, 3))
  var rng = random.new(1), plans_with_two_moves = 0
  for _ in 0..2000 {
    var position = Position {}
    while game.outcome(position) is none {
      state = State {
        position,
        purses: Purses.split(7, :x, rng.below(8), Player.all[rng.below(2)]),
      }

      if check_plan(solution, state, player, round).contains("the token") {
        plans_with_two_moves += 1
      }

      moves = game.moves(position)
      position = position.with_stone(Player.all[rng.below(2)], moves[rng.below(moves.size)])
    }
  }

  expect plans_with_two_moves > 0
}

// Follows the printed plan as a reader would, against each reply that loses to it, and returns it.
fn check_plan(solution: Solution, state: State, player: Player, round: Round) -> Text {
  plan = plan_text(solution.game, advice.best_plan(solution, state, player, round))
  words = plan.words().map(word => word.trim_suffix(".").trim_suffix(","))
  bid = notation.parse_bid(words[1]) else panic("the plan starts with its bid")
  expect bid == advice.best_bid(solution, state, player, round)
  cells = words.filter_map(word => notation.parse_move(solution.game, state.position, word))
  for sale in possible_sales(state.purses, player, bid) {
    if sale.winner != player { continue }
    cell = if sale.purses.token == state.purses.token { cells[0] } else { cells[cells.size - 1] }
    next = State { ..state, purses: sale.purses }.after_move(player, cell)
    expect advice.prospect(solution, next, player).worth
      >= advice.prospect(solution, state, player).worth
  }

  plan
}

fn fewest_by_search(edit search: Search, position: Position, has_token: Bool) -> Text {
  for chips in 0..=search.total {
    if search.can_force(position, chips, has_token) { return "{chips}" }
  }

  "never"
}

test "the printed thresholds and verdicts are those that a search of every purse finds" {
  (name, board) =
    each(("tictactoe", "oo./..x/..."), ("drop:3x3:3", ".../.../.x."), ("row:3x1:3", "xo."))
  (game, total, player) = (notation.parse_game(name), each(0..=6), each(Player.all))
  (solution, position) = (solver.solve(game, total), notation.parse_position(game, board))
  var searches = Searches.new(game, total, player)
  round = each(1, 4)

  rows = summary(solution, position).lines().map(line => line.words().list().join(" "))
  for goal in ["win", "draw"] {
    edit search = if goal == "win" { searches.wins } else { searches.draws }
    chips = [true, false].map(has_token => fewest_by_search(edit search, position, has_token))
    expect rows.has("for {player.letter} to {goal} {chips.join(" ")}")
  }

  for chips in 0..=total {
    for token in Player.all {
      verdict = if searches.wins.can_force(position, chips, token == player) {
        "can force a win."
      } else if searches.draws.can_force(position, chips, token == player) {
        "can force a draw, but not a win."
      } else {
        "loses against the best play, so no bid is safe."
      }

      state = State { position, purses: Purses.split(total, player, chips, token) }
      expect suggestion(solution, state, player, round).contains("{player.letter} {verdict}\nBid ")
    }
  }
}
