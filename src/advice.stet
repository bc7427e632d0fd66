// Reads a solution, to say what a player can force and how.
part proofs/advice

import ./auction { Bid, Purses, Sale }
import ./game { Cell, Outcome, Position, a_game_in_play_has_room, a_move_fills_one_cell }
import ./perfect_play { Goal }
import ./player { Player }
import ./rounding { Round, is_preferred }
import ./solver { Solution }
import ./threshold { Stakes, Threshold, already_won, out_of_reach }

// A match, between two auctions or before the winner's move.
pub data State { position: Position, purses: Purses }

pub fn State.after_move(self, player: Player, cell: Cell) -> State {
  State { position: @position.with_stone(player, cell), purses: @purses }
}

pub spec fn State.fits(self, solution: Solution) -> Bool {
  solution.game.is_valid(@position) and @purses.total() == solution.total
}

pub spec fn State.is_in_play(self, solution: Solution) -> Bool {
  @fits(solution) and solution.game.outcome(@position) is none
}

pub spec fn State.can_force(self, solution: Solution, player: Player, goal: Goal) -> Bool {
  solution.aim(player, goal).can_force(@position, @purses)
}

// The best result that a player can force.
pub table Prospect | worth: Int {
  loss             | 0
  draw             | 1
  win              | 2
}

// Every threshold that the program states or plays by comes from here.
pub fn needed(solution: Solution, position: Position, player: Player, goal: Goal) -> Threshold {
  spec aim = solution.aim(player, goal)
  claim never panics
  claim terminates
  claim if solution.game.is_valid(position) { result == aim.fewest_chips(position) }

  proof perfect_play.a_draw_denies_a_win(solution.aim(player, :draw), position)

  // The rules decide a finished game, since the table is only proved for one that goes on.
  if solution.game.outcome(position) is some(outcome) {
    return if meets(outcome, player, goal) { already_won } else { out_of_reach(solution.total) }
  }

  match goal {
    :win => solution.to_win(position, player)
    :draw => solution.to_win(position, player.opponent()).to_deny(solution.total)
  }
}

// With a stated threshold a player can force that goal, and with any fewer chips they can't.
pub proof fn stated_thresholds_are_exact(solution: Solution, state: State, player: Player) {
  require state.fits(solution)
  claim needed(solution, state.position, player, :win).is_met(state.purses, player)
    == state.can_force(solution, player, :win)
  claim needed(solution, state.position, player, :draw).is_met(state.purses, player)
    == state.can_force(solution, player, :draw)
  claim if state.can_force(solution, player, :win) { state.can_force(solution, player, :draw) }

  perfect_play.thresholds_are_exact(solution.aim(player, :win), state.position, state.purses)

  // The same goes for a draw, which never needs more chips than a win.
  perfect_play.thresholds_are_exact(solution.aim(player, :draw), state.position, state.purses)
  perfect_play.a_draw_needs_no_more(solution.aim(player, :win), state.position, 32)
}

// Just when a player is short of the threshold for a win, the opponent can be sure to stop them.
pub proof fn a_player_who_is_short_can_be_stopped(
  solution: Solution,
  state: State,
  player: Player,
) {
  require state.fits(solution)
  claim needed(solution, state.position, player, :win).is_met(state.purses, player)
    != state.can_force(solution, player.opponent(), :draw)

  stated_thresholds_are_exact(solution, state, player.opponent())
}

// With the threshold for a win the player won, and with the one for a draw they didn't lose.
pub spec fn keeps_promise(
  solution: Solution,
  start: State,
  player: Player,
  outcome: Outcome,
) -> Bool {
  if needed(solution, start.position, player, :win).is_met(start.purses, player) {
    return outcome == :won_by(player)
  }

  outcome != :won_by(player.opponent())
    or not needed(solution, start.position, player, :draw).is_met(start.purses, player)
}

fn meets(outcome: Outcome, player: Player, goal: Goal) -> Bool {
  match outcome {
    :won_by(winner) => winner == player
    :drawn => goal == :draw
  }
}

pub fn prospect(solution: Solution, state: State, player: Player) -> Prospect {
  // The verdict is exactly what the player can force.
  claim if state.fits(solution) { (result == :win) == state.can_force(solution, player, :win) }
  claim if state.fits(solution) {
    (result != :loss) == state.can_force(solution, player, :draw)
  }

  proof if state.fits(solution) { stated_thresholds_are_exact(solution, state, player) }
  if needed(solution, state.position, player, :win).is_met(state.purses, player) { return :win }
  if needed(solution, state.position, player, :draw).is_met(state.purses, player) { return :draw }
  :loss
}

// All the advice for one turn. A player who has spent the token on a tie may need a different move.
pub data Plan { bid: Bid, move: Cell, move_if_token_spent: Cell }

pub fn Plan.move_after(self, purses: Purses, sale: Sale) -> Cell {
  if sale.purses.token == purses.token { @move } else { @move_if_token_spent }
}

pub fn best_plan(solution: Solution, state: State, player: Player, round: Round) -> Plan {
  proved require state.is_in_play(solution)
  claim never panics
  claim terminates
  claim result.bid == best_bid(solution, state, player, round)

  // However the bid wins, the plan has the best move for the purses that the auction really leaves.
  claim every reply: Bid {
    if state.purses.allows(player.opponent(), reply) {
      sale = state.purses.settle(player, result.bid, reply)
      if sale.winner == player {
        result.move_after(state.purses, sale)
          == best_move(solution, State { ..state, purses: sale.purses }, player)
      }
    }
  }

  bid = best_bid(solution, state, player, round)
  move = move_after_paying(solution, state, player, bid, state.purses.token)
  if not bid.offers_token { return Plan { bid, move, move_if_token_spent: move } }
  move_if_token_spent = move_after_paying(solution, state, player, bid, player.opponent())
  Plan { bid, move, move_if_token_spent }
}

fn move_after_paying(
  solution: Solution,
  state: State,
  player: Player,
  bid: Bid,
  token: Player,
) -> Cell {
  proved require state.is_in_play(solution)

  purses = Purses.split(solution.total, player, state.purses.chips(player) - bid.chips, token)
  best_move(solution, State { ..state, purses }, player)
}

// Returns a bid that keeps the player's prospect, whatever the reply, and is round if it can be.
pub fn best_bid(solution: Solution, state: State, player: Player, round: Round) -> Bid {
  spec usual = usual_bid(solution, state, player, best_stakes(solution, state, player))
  proved require state.is_in_play(solution)
  claim never panics
  claim terminates

  // The advice never bids more than the player holds.
  claim state.purses.allows(player, result)

  // Whatever the player can force, this bid forces it.
  claim every aimed_at: Goal {
    if state.can_force(solution, player, aimed_at) {
      solution.aim(player, aimed_at).is_forced_by(state.position, state.purses, result)
    }
  }

  // Rounding only ever moves the bid to a multiple, and leaves one that's round as it is.
  claim if usual.chips % round == 0 { result == usual }
  claim result == usual or result.chips % round == 0

  // The bid is round whenever a round one would give nothing away, with a star or without. It keeps
  // the usual star if it can, and is then the nearest of those, and the lower in a tie.
  claim every other: Bid {
    if other.chips % round == 0 and gives_nothing_away(solution, state, player, other) {
      result.chips % round == 0 and is_preferred(result, other, usual)
    }
  } by {
    sound_bids_give_nothing_away(solution, state, player, other)
  }

  stakes = best_stakes(solution, state, player)
  choices = rounding.sound_bids(stakes, state.purses, player)
  bid = rounding.round_bid(choices, usual_bid(solution, state, player, stakes), round)
  proof sound_bids_give_nothing_away(solution, state, player, bid)
  bid
}

// The player can make this bid, and it forces whatever they can force.
pub spec fn gives_nothing_away(solution: Solution, state: State, player: Player, bid: Bid) -> Bool {
  state.purses.allows(player, bid) and every goal: Goal {
    if state.can_force(solution, player, goal) {
      solution.aim(player, goal).is_forced_by(state.position, state.purses, bid)
    }
  }
}

// A player who is lost still plays for a draw.
fn best_goal(solution: Solution, state: State, player: Player) -> Goal {
  if prospect(solution, state, player) == :win { :win } else { :draw }
}

fn best_stakes(solution: Solution, state: State, player: Player) -> Stakes {
  proved require state.is_in_play(solution)

  find_stakes(solution, state.position, player, best_goal(solution, state, player))
}

// The bid before any rounding.
fn usual_bid(solution: Solution, state: State, player: Player, stakes: Stakes) -> Bid {
  spec safe = stakes.safe_bids(state.purses, player)

  // The bid is safe if any is, and then has a star only if it needs one.
  claim state.purses.allows(player, result)
  claim safe.is_empty() or (safe.has(result) and result.offers_token == safe.plain.is_empty())

  (position, purses) = (state.position, state.purses)

  // At half the gap between the stakes, winning the auction is as good as losing it. But a move
  // that ends the game is worth anything, and one chip more than the opponent has is always enough.
  has_token = purses.token == player
  price = max(stakes.if_lost.chips(has_token) - stakes.if_won.chips(has_token), 0) / 2
  unbeatable = purses.chips(player.opponent()) + 1
  wanted = if can_win_at_once(solution, position, player) {
    unbeatable
  } else {
    min(price, unbeatable)
  }

  // A player with no safe bid offers what the move is worth, and hopes for a mistake.
  stakes.safe_bids(purses, player).nearest(wanted)
    else Bid { chips: min(wanted, purses.chips(player)), offers_token: has_token }
}

fn find_stakes(solution: Solution, position: Position, player: Player, goal: Goal) -> Stakes {
  spec aim = solution.aim(player, goal)
  proved require solution.game.is_in_play(position)
  claim result.threshold() == needed(solution, position, player, goal)
  claim result == aim.stakes(position)

  var if_won = out_of_reach(solution.total), if_lost = already_won
  moves = solution.game.moves(position)
  proof perfect_play.stakes_cover_just_the_moves(aim, position, aim.stakes(position))
  for done, cell in moves {
    spec so_far = Stakes { if_won, if_lost }

    invariant aim.stakes(position).covers(so_far)
      and if_won.is_at_most(out_of_reach(solution.total))
    invariant every earlier in moves[..done] { so_far.covers(aim.stakes_on(position, earlier)) }

    proof a_move_fills_one_cell(solution.game, position, player, cell)
    proof a_move_fills_one_cell(solution.game, position, player.opponent(), cell)
    (own, other) = (position.with_stone(player, cell), position.with_stone(player.opponent(), cell))
    if_won = if_won.lower(needed(solution, own, player, goal))
    if_lost = if_lost.higher(needed(solution, other, player, goal))
  }

  stakes = Stakes { if_won, if_lost }
  proof perfect_play.stakes_cover_just_the_moves(aim, position, stakes)
  prove stakes == aim.stakes(position)
  proof unfold aim.fewest_chips(position)
  stakes
}

fn can_win_at_once(solution: Solution, position: Position, player: Player) -> Bool {
  solution.game.moves(position).any(cell => wins_at_once(solution, position, player, cell))
}

fn wins_at_once(solution: Solution, position: Position, player: Player, cell: Cell) -> Bool {
  solution.game.outcome(position.with_stone(player, cell)) == :won_by(player)
}

// Returns the move for a player who has won the auction and paid.
pub fn best_move(solution: Solution, state: State, player: Player) -> Cell {
  proved require state.is_in_play(solution)
  claim never panics
  claim terminates

  // The move is legal, and no other leaves a better prospect.
  claim solution.game.moves(state.position).has(result)
  claim every cell in solution.game.moves(state.position) {
    prospect(solution, state.after_move(player, cell), player).worth
      <= prospect(solution, state.after_move(player, result), player).worth
  }

  // If any move would force a goal, this one does.
  claim every goal: Goal {
    sale = Sale { winner: player, purses: state.purses }
    if solution.aim(player, goal).can_force_after(state.position, sale) {
      state.after_move(player, result).can_force(solution, player, goal)
    }
  } by {
    the_best_prospect_is_enough(solution, state, player, result, goal)
  }

  moves = solution.game.moves(state.position)
  moves.max_by(cell => merit(solution, state, player, cell)) else panic("the board is full")
}

// Orders moves by the prospect that they leave, then by whether they end the game, and then by how
// few chips the player will need.
fn merit(solution: Solution, state: State, player: Player, cell: Cell) -> (Int, Bool, Int) {
  next = state.after_move(player, cell)
  has_token = state.purses.token == player
  chips = Goal.all.sum(goal => needed(solution, next.position, player, goal).chips(has_token))
  (
    prospect(solution, next, player).worth,
    wins_at_once(solution, state.position, player, cell),
    -chips,
  )
}
