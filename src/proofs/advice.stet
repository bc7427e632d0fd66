// The proof that following the advice gets the promised result, against any bids and moves.
part of advice

// The opponent's part in one turn. The move only counts if the bid wins.
pub data Reply { bid: Bid, cell: Cell }

pub type Interruption = out_of_replies | foul

// Follows the plan that `advise` prints at each turn, as a person would, against these replies.
pub fn follow_advice(
  solution: Solution,
  start: State,
  player: Player,
  round: Round,
  replies: [Reply],
) -> Outcome fails Interruption {
  proved require start.fits(solution)

  // With at least the threshold for a win, the match is won. With the one for a draw, it isn't
  // lost.
  claim if succeeds { keeps_promise(solution, start, player, result) }

  // Unless the opponent breaks a rule, the match ends within a turn for each empty cell.
  claim never panics
  claim terminates
  claim if replies.size >= solution.game.empty_cells(start.position) { succeeds or fails :foul }

  var state = start
  for turn, reply in replies {
    invariant state.keeps_goals_of(start, solution, player)
    invariant turn + solution.game.empty_cells(state.position)
      == solution.game.empty_cells(start.position)

    if solution.game.outcome(state.position) is not none { break }
    state = follow_for_one_turn(solution, state, player, round, reply) else fail Interruption.foul
  }

  outcome = solution.game.outcome(state.position) else {
    proof a_game_in_play_has_room(solution.game, state.position)
    fail Interruption.out_of_replies
  }

  proof kept_goals_are_met(solution, start, state, player, outcome)
  outcome
}

// Returns none only if the opponent breaks a rule.
fn follow_for_one_turn(
  solution: Solution,
  state: State,
  player: Player,
  round: Round,
  reply: Reply,
) -> State? {
  spec game = solution.game
  proved require state.is_in_play(solution)
  claim if state.purses.allows(player.opponent(), reply.bid)
      and game.is_move(state.position, reply.cell) {
    result is not none
  }

  claim if result is some(next) {
    next.keeps_goals_of(state, solution, player)
      and game.empty_cells(next.position) == game.empty_cells(state.position) - 1
  }

  if not state.purses.allows(player.opponent(), reply.bid) { return none }
  plan = best_plan(solution, state, player, round)
  sale = state.purses.settle(player, plan.bid, reply.bid)

  // The bid keeps each goal within reach, and so does the move that follows.
  prove every goal: Goal {
    if state.can_force(solution, player, goal) {
      solution.aim(player, goal).can_force_after(state.position, sale)
    }
  }

  cell = if sale.winner == player { plan.move_after(state.purses, sale) } else { reply.cell }
  if not solution.game.moves(state.position).has(cell) { return none }
  proof a_move_fills_one_cell(game, state.position, sale.winner, cell)
  State { ..state, purses: sale.purses }.after_move(sale.winner, cell)
}

// The player can still force whatever they could earlier.
pub spec fn State.keeps_goals_of(self, earlier: State, solution: Solution, player: Player) -> Bool {
  @fits(solution) and every goal: Goal {
    if earlier.can_force(solution, player, goal) { @can_force(solution, player, goal) }
  }
}

pub proof fn kept_goals_are_met(
  solution: Solution,
  start: State,
  end: State,
  player: Player,
  outcome: Outcome,
) {
  require start.fits(solution), end.keeps_goals_of(start, solution, player)
  require solution.game.outcome(end.position) == outcome
  claim keeps_promise(solution, start, player, outcome)

  stated_thresholds_are_exact(solution, start, player)
}

proof fn sound_bids_give_nothing_away(solution: Solution, state: State, player: Player, bid: Bid) {
  spec goal = best_goal(solution, state, player)
  spec aim = solution.aim(player, goal)
  spec stakes = aim.stakes(state.position)

  require state.is_in_play(solution)

  claim rounding.is_sound(stakes, state.purses, player, bid)
    == gives_nothing_away(solution, state, player, bid)

  stated_thresholds_are_exact(solution, state, player)
  perfect_play.safe_bids_force_the_goal(aim, state.position, state.purses)

  if threshold.is_safe(stakes, state.purses, player, bid) {
    a_safe_bid_is_enough(solution, state, player, bid, goal)
  }
}

proof fn a_safe_bid_is_enough(
  solution: Solution,
  state: State,
  player: Player,
  bid: Bid,
  goal: Goal,
) {
  spec aim = solution.aim(player, goal)

  require state.fits(solution)
  require threshold.is_safe(aim.stakes(state.position), state.purses, player, bid)

  claim aim.is_forced_by(state.position, state.purses, bid)
  claim solution.aim(player, :draw).is_forced_by(state.position, state.purses, bid)

  perfect_play.a_draw_needs_no_more(aim, state.position, 32)
  perfect_play.safe_bids_force_the_goal(solution.aim(player, :draw), state.position, state.purses)
}

proof fn the_best_prospect_is_enough(
  solution: Solution,
  state: State,
  player: Player,
  best: Cell,
  goal: Goal,
) {
  spec sale = Sale { winner: player, purses: state.purses }

  require state.fits(solution), solution.game.is_move(state.position, best)
  require every cell in solution.game.moves(state.position) {
    prospect(solution, state.after_move(player, cell), player).worth
      <= prospect(solution, state.after_move(player, best), player).worth
  }

  claim if solution.aim(player, goal).can_force_after(state.position, sale) {
    state.after_move(player, best).can_force(solution, player, goal)
  }

  a_move_fills_one_cell(solution.game, state.position, player, best)
  prove every cell in solution.game.moves(state.position) {
    if state.after_move(player, cell).can_force(solution, player, goal) {
      state.after_move(player, best).can_force(solution, player, goal)
    }
  } by {
    a_move_fills_one_cell(solution.game, state.position, player, cell)
  }

  unfold solution.aim(player, goal).can_force_after(state.position, sale)
}
