// What perfect play can force, for claims to compare with. None of its functions is ever built.
part proofs/perfect_play, proofs/symmetry

import ./auction { Bid, Chips, Purses, Sale }
import ./game {
  Cell, Game, Outcome, Position, a_mirror_follows_a_move, a_mirror_has_the_same_moves,
  a_mirror_swaps_the_winner, a_move_fills_one_cell,
}
import ./player { Player }
import ./threshold { Stakes, Threshold, already_won, out_of_reach }

// A player whose goal is a draw would take a win too.
pub type Goal = win | draw

// One player's goal in a game that has `total` chips.
pub data Aim { game: Game, total: Chips, player: Player, goal: Goal }

pub spec fn Aim.is_met_by(self, outcome: Outcome) -> Bool {
  outcome == :won_by(@player) or (outcome == :drawn and @goal == :draw)
}

// The player has a bid that gets the goal against any reply and any later play. This comes straight
// from the rules, and knows nothing of thresholds.
pub spec fn Aim.can_force(self, position: Position, purses: Purses) -> Bool {
  opaque

  decreases (@game.empty_cells(position), 2)

  if @game.ending(position) is some(outcome) { return @is_met_by(outcome) }
  any bid: Bid { @is_forced_by(position, purses, bid) }
}

pub spec fn Aim.is_forced_by(self, position: Position, purses: Purses, bid: Bid) -> Bool {
  decreases (@game.empty_cells(position), 1)

  purses.allows(@player, bid) and every reply: Bid {
    if purses.allows(@player.opponent(), reply) {
      @can_force_after(position, purses.settle(@player, bid, reply))
    }
  }
}

// The player won the auction and has a good move, or lost it and can answer every move.
pub spec fn Aim.can_force_after(self, position: Position, sale: Sale) -> Bool {
  opaque

  decreases (@game.empty_cells(position), 0)

  proof moves_fill_cells(@game, position, sale.winner)

  if sale.winner == @player {
    any cell: Cell {
      @game.is_move(position, cell)
        and @can_force(position.with_stone(sale.winner, cell), sale.purses)
    }
  } else {
    every cell: Cell {
      if @game.is_move(position, cell) {
        @can_force(position.with_stone(sale.winner, cell), sale.purses)
      }
    }
  }
}

// The threshold, worked backward from the end of the game with no table.
pub spec fn Aim.fewest_chips(self, position: Position) -> Threshold {
  opaque

  decreases (@game.empty_cells(position), 33)
  claim result.fits(@total)

  if @game.ending(position) is some(outcome) {
    return if @is_met_by(outcome) { already_won } else { out_of_reach(@total) }
  }

  @stakes_below(position, 32).threshold()
}

pub spec fn Aim.stakes(self, position: Position) -> Stakes { @stakes_below(position, 32) }

// The stakes if the players could only move on this cell.
pub spec fn Aim.stakes_on(self, position: Position, cell: Cell) -> Stakes {
  Stakes {
    if_won: @fewest_chips(position.with_stone(@player, cell)),
    if_lost: @fewest_chips(position.with_stone(@player.opponent(), cell)),
  }
}

// The stakes if the players could only move on the cells below `end`.
pub spec fn Aim.stakes_below(self, position: Position, end: Int) -> Stakes {
  opaque

  require 0 <= end <= 32
  decreases (@game.empty_cells(position), end)
  claim result.if_won.fits(@total) and result.if_lost.fits(@total)

  if end == 0 {
    return Stakes { if_won: out_of_reach(@total), if_lost: already_won }
  }

  (cell, others) = (end - 1, @stakes_below(position, end - 1))
  if not @game.is_move(position, cell) { return others }
  proof a_move_fills_one_cell(@game, position, @player, cell)
  proof a_move_fills_one_cell(@game, position, @player.opponent(), cell)
  Stakes {
    if_won: others.if_won.lower(@fewest_chips(position.with_stone(@player, cell))),
    if_lost: others.if_lost.higher(@fewest_chips(position.with_stone(@player.opponent(), cell))),
  }
}

// With the threshold a player can force the goal, and with any fewer chips they can't.
pub proof fn thresholds_are_exact(aim: Aim, position: Position, purses: Purses) {
  require purses.total() == aim.total
  decreases (aim.game.empty_cells(position), 2)
  claim aim.fewest_chips(position).is_met(purses, aim.player) == aim.can_force(position, purses)

  if aim.game.ending(position) is not none { return }
  stakes = aim.stakes(position)
  safe_bids_force_the_goal(aim, position, purses)
  if stakes.threshold().is_met(purses, aim.player) {
    prove stakes.safe_bids(purses, aim.player).nearest(0) is some(bid)
      and aim.is_forced_by(position, purses, bid)
  } else {
    prove every bid: Bid { not aim.is_forced_by(position, purses, bid) } by {
      threshold.no_bid_is_safe_below(stakes, purses, aim.player, bid)
    }
  }
}
