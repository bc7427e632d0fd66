import random

test "the printed plan keeps the prospect, however the auction is won" {
  game = notation.parse_game("drop:4x3:3")
  solution = solver.solve(game, 7)
  var rng = random.new(1), plans_with_two_moves = 0
  for _ in 0..2000 {
    var position = Position {}
    while game.outcome(position) is none {
      state = State {
        position,
        purses: Purses.split(7, :x, rng.below(8), Player.all[rng.below(2)]),
      }

      if check_plan(solution, state).contains("the token") { plans_with_two_moves += 1 }
      moves = game.moves(position)
      position = position.with_stone(Player.all[rng.below(2)], moves[rng.below(moves.size)])
    }
  }

  expect plans_with_two_moves > 0
}

// Follows X's plan as a reader would, against each reply that loses to it, and returns the plan.
fn check_plan(solution: Solution, state: State) -> Text {
  bid = advice.best_bid(solution, state, :x)
  plan = plan_text(solution, state, :x, bid)
  cells = plan.words().filter_map(word => {
    notation.parse_move(solution.game, state.position, word.trim_suffix(".").trim_suffix(","))
  })

  for chips in 0..=state.purses.o {
    sale = state.purses.settle(:x, bid, Bid { chips })
    if sale.winner != :x { continue }
    cell = if sale.purses.token == state.purses.token { cells[0] } else { cells[cells.size - 1] }
    next = State { ..state, purses: sale.purses }.after_move(:x, cell)
    expect advice.prospect(solution, next, :x).worth >= advice.prospect(solution, state, :x).worth
  }

  plan
}
