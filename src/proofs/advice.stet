// The proof that following the advice gets the promised result, against any bids and moves.
part of advice

// The opponent's part in one turn. The move only counts if the bid wins.
pub data Reply { bid: Bid, cell: Cell }

// Plays the advice against these replies. Returns none if they run out, or one breaks the rules.
pub fn follow_advice(
  solution: Solution,
  start: State,
  player: Player,
  replies: [Reply],
) -> Outcome? {
  require start.purses.total() == solution.total

  // With at least the threshold for a win, a match that's played to its end is won.
  claim if result is some(outcome)
      and needed(solution, start.position, player, :win).is_met(start.purses, player) {
    outcome == :won_by(player)
  }

  // With at least the threshold for a draw, it isn't lost.
  claim if result is some(outcome)
      and needed(solution, start.position, player, :draw).is_met(start.purses, player) {
    outcome != :won_by(player.opponent())
  }

  var state = start, current = prospect(solution, start, player)
  spec promised = current
  for reply in replies {
    invariant state.purses.total() == solution.total
    invariant current == prospect(solution, state, player) and current.worth >= promised.worth

    if solution.game.outcome(state.position) is not none { break }
    (state, current) = try follow_for_one_turn(solution, state, player, reply)
  }

  solution.game.outcome(state.position)
}

// Returns the state after the turn, and the player's prospect there.
fn follow_for_one_turn(
  solution: Solution,
  state: State,
  player: Player,
  reply: Reply,
) -> (State, Prospect)? {
  require state.purses.total() == solution.total
  claim if result is some((next, later)) {
    next.purses.total() == solution.total
      and later == prospect(solution, next, player)
      and later.worth >= prospect(solution, state, player).worth
  }

  if not state.purses.allows(player.opponent(), reply.bid) { return none }
  sale = state.purses.settle(player, best_bid(solution, state, player), reply.bid)
  prove if prospect(solution, state, player) == :win {
    keeps_goal(solution, state.position, sale, player, :win)
  }

  prove if prospect(solution, state, player) == :draw {
    keeps_goal(solution, state.position, sale, player, :draw)
  }

  paid = State { ..state, purses: sale.purses }
  cell = if sale.winner == player { best_move(solution, paid, player) } else { reply.cell }
  if sale.winner != player and not solution.game.moves(state.position).has(cell) { return none }
  next = paid.after_move(sale.winner, cell)
  (next, prospect(solution, next, player))
}

// Whatever the reply to this bid, the player can still meet the goal's threshold after the move.
pub spec fn secures(
  solution: Solution,
  state: State,
  player: Player,
  bid: Bid,
  goal: Goal,
) -> Bool {
  every reply: Bid {
    if state.purses.allows(player.opponent(), reply) {
      keeps_goal(solution, state.position, state.purses.settle(player, bid, reply), player, goal)
    }
  }
}

// After this sale, the player has a move that meets the goal's threshold, or the opponent has no
// move that puts it out of reach.
pub spec fn keeps_goal(
  solution: Solution,
  position: Position,
  sale: Sale,
  player: Player,
  goal: Goal,
) -> Bool {
  moves = solution.game.moves(position)
  if sale.winner == player {
    any cell in moves {
      needed(solution, position.with_stone(player, cell), player, goal).is_met(sale.purses, player)
    }
  } else {
    every cell in moves {
      needed(solution, position.with_stone(player.opponent(), cell), player, goal)
        .is_met(sale.purses, player)
    }
  }
}

// The player has a move that needs no more than `if_won`, unless that's out of reach, and none of
// the opponent's moves leaves them needing more than `if_lost`.
spec fn covers_moves(
  stakes: Stakes,
  solution: Solution,
  position: Position,
  player: Player,
  goal: Goal,
  has_token: Bool,
) -> Bool {
  (if_won, if_lost) = (stakes.if_won.chips(has_token), stakes.if_lost.chips(has_token))
  moves = solution.game.moves(position)
  has_own_move = any cell in moves {
    needed(solution, position.with_stone(player, cell), player, goal).chips(has_token) <= if_won
  }

  (has_own_move or if_won > solution.total) and every cell in moves {
    needed(solution, position.with_stone(player.opponent(), cell), player, goal).chips(has_token)
      <= if_lost
  }
}

proof fn safe_bid_secures(
  stakes: Stakes,
  solution: Solution,
  state: State,
  player: Player,
  bid: Bid,
  goal: Goal,
) {
  require state.purses.total() == solution.total
  require threshold.is_safe(stakes, state.purses, player, bid)
  require covers_moves(stakes, solution, state.position, player, goal, has_token: true)
  require covers_moves(stakes, solution, state.position, player, goal, has_token: false)
  claim secures(solution, state, player, bid, goal)
}
