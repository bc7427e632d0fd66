// Moves a bid to a round number of chips, as far as that's safe.
import ./auction { Bid, Purses, max_chips }
import ./player { Player }
import ./threshold { Stakes }

// Round bids are the multiples of this.
pub type Round = Int where 1 <= it <= max_chips

// Returns the nearest multiple that the player can risk, or else the bid as it is. Safe bids have
// no gaps between them, so only the multiples on either side need trying.
pub fn round_bid(stakes: Stakes, purses: Purses, player: Player, bid: Bid, round: Round) -> Bid {
  excess = bid.chips % round
  if excess == 0 { return bid }

  (below, above) = (bid.chips - excess, bid.chips - excess + round)
  (nearer, farther) = if 2 * excess <= round { (below, above) } else { (above, below) }
  if can_risk(stakes, purses, player, nearer) { return Bid { ..bid, chips: nearer } }
  if can_risk(stakes, purses, player, farther) { return Bid { ..bid, chips: farther } }
  bid
}

// A player with no safe bid has nothing to lose, and can risk all that they hold.
fn can_risk(stakes: Stakes, purses: Purses, player: Player, chips: Int) -> Bool {
  safe = stakes.safe_bid(purses, player, wanted: chips) else return chips <= purses.chips(player)
  safe.chips == chips
}
