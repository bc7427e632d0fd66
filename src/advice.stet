// Reads a solution, to say what a player can force and how.
part proofs/advice

import ./auction { Bid, Purses, Sale }
import ./game { Cell, Outcome, Position }
import ./perfect_play { Goal }
import ./player { Player }
import ./solver { Solution }
import ./threshold { Stakes, Threshold, already_won, out_of_reach }

// A match, between two auctions or before the winner's move.
pub data State { position: Position, purses: Purses }

pub fn State.after_move(self, player: Player, cell: Cell) -> State {
  State { position: @position.with_stone(player, cell), purses: @purses }
}

// The best result that a player can force.
pub table Prospect | worth: Int {
  loss             | 0
  draw             | 1
  win              | 2
}

pub fn needed(solution: Solution, position: Position, player: Player, goal: Goal) -> Threshold {
  // The rules decide a finished game, so that the guarantee doesn't rest on the table here.
  if solution.game.outcome(position) is some(outcome) {
    return if meets(outcome, player, goal) { already_won } else { out_of_reach(solution.total) }
  }

  match goal {
    :win => solution.to_win(position, player)
    :draw => solution.to_win(position, player.opponent()).to_deny(solution.total)
  }
}

fn meets(outcome: Outcome, player: Player, goal: Goal) -> Bool {
  match outcome {
    :won_by(winner) => winner == player
    :drawn => goal == :draw
  }
}

pub fn prospect(solution: Solution, state: State, player: Player) -> Prospect {
  if needed(solution, state.position, player, :win).is_met(state.purses, player) { return :win }
  if needed(solution, state.position, player, :draw).is_met(state.purses, player) { return :draw }
  :loss
}

// Returns a bid that keeps the player's prospect, whatever the reply. The game mustn't be over.
pub fn best_bid(solution: Solution, state: State, player: Player) -> Bid {
  require state.purses.total() == solution.total

  // The advice never bids more than the player holds.
  claim state.purses.allows(player, result)
  claim if prospect(solution, state, player) == :win {
    secures(solution, state, player, result, :win)
  }

  claim if prospect(solution, state, player) == :draw {
    secures(solution, state, player, result, :draw)
  }

  (position, purses) = (state.position, state.purses)
  goal: Goal = if prospect(solution, state, player) == :win { :win } else { :draw }
  stakes = stakes_at(solution, position, player, goal)

  // At half the gap between the stakes, winning the auction is as good as losing it. But a move
  // that ends the game is worth anything, and one chip more than the opponent has is always enough.
  has_token = purses.token == player
  price = max(stakes.if_lost.chips(has_token) - stakes.if_won.chips(has_token), 0) / 2
  unbeatable = purses.chips(player.opponent()) + 1
  wanted = if can_win_at_once(solution, position, player) {
    unbeatable
  } else {
    min(price, unbeatable)
  }

  // A player with no safe bid offers what the move is worth, and hopes for a mistake.
  bid = stakes.safe_bid(purses, player, wanted)
    else return Bid { chips: min(wanted, purses.chips(player)), offers_token: has_token }

  proof safe_bid_secures(stakes, solution, state, player, bid, goal)
  bid
}

fn stakes_at(solution: Solution, position: Position, player: Player, goal: Goal) -> Stakes {
  claim result.threshold() == needed(solution, position, player, goal)
  claim covers_moves(result, solution, position, player, goal, has_token: true)
  claim covers_moves(result, solution, position, player, goal, has_token: false)

  var if_won = out_of_reach(solution.total), if_lost = already_won
  for cell in solution.game.moves(position) {
    (own, other) = (position.with_stone(player, cell), position.with_stone(player.opponent(), cell))
    if_won = if_won.lower(needed(solution, own, player, goal))
    if_lost = if_lost.higher(needed(solution, other, player, goal))
  }

  // The solver isn't proved, so each entry is checked against its successors before it's relied on.
  stakes = Stakes { if_won, if_lost }
  if stakes.threshold() != needed(solution, position, player, goal) {
    panic("a stored threshold doesn't follow from those after it")
  }

  stakes
}

fn can_win_at_once(solution: Solution, position: Position, player: Player) -> Bool {
  solution.game.moves(position).any(cell => wins_at_once(solution, position, player, cell))
}

fn wins_at_once(solution: Solution, position: Position, player: Player, cell: Cell) -> Bool {
  solution.game.outcome(position.with_stone(player, cell)) == :won_by(player)
}

// Returns the move for a player who has won the auction and paid. The game mustn't be over.
pub fn best_move(solution: Solution, state: State, player: Player) -> Cell {
  // The move is legal, and no other leaves a better prospect.
  claim solution.game.moves(state.position).has(result)
  claim every cell in solution.game.moves(state.position) {
    prospect(solution, state.after_move(player, cell), player).worth
      <= prospect(solution, state.after_move(player, result), player).worth
  }

  moves = solution.game.moves(state.position)
  moves.max_by(cell => merit(solution, state, player, cell)) else panic("the board is full")
}

// Orders moves by the prospect that they leave, then by whether they end the game, and then by how
// few chips the player will need.
fn merit(solution: Solution, state: State, player: Player, cell: Cell) -> (Int, Bool, Int) {
  next = state.after_move(player, cell)
  has_token = state.purses.token == player
  chips = Goal.all.sum(goal => needed(solution, next.position, player, goal).chips(has_token))
  (
    prospect(solution, next, player).worth,
    wins_at_once(solution, state.position, player, cell),
    -chips,
  )
}
