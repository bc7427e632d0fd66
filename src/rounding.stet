// Moves a bid to a round number of chips, as far as that's safe.
import ./auction { Bid, Purses, max_chips }
import ./player { Player }
import ./threshold { Stakes, is_safe }

// Round bids are the multiples of this.
pub type Round = Int where 1 <= it <= max_chips

// Returns the nearest multiple that the player can risk, with its star changed if it has to be, or
// else the bid as it is. Safe bids have no gaps between them, so only the multiples on either side
// need trying.
pub fn round_bid(stakes: Stakes, purses: Purses, player: Player, bid: Bid, round: Round) -> Bid {
  proved require stakes.if_lost.fits(purses.total())
  proved require is_sound(stakes, purses, player, bid)

  // The bid has a star just if the bids that `can_risk` looks up do.
  proved require if stakes.safe_bid(purses, player, bid.chips) is some(safe) { safe == bid }

  claim is_sound(stakes, purses, player, result)
  claim result == bid or result.chips % round == 0
  claim every other: Bid {
    if other.chips % round == 0 and is_sound(stakes, purses, player, other) {
      result.chips % round == 0 and is_preferred(result, other, bid)
    }
  } by {
    threshold.every_safe_bid_is_found(stakes, purses, player, other)
  }

  excess = bid.chips % round
  if excess == 0 { return bid }

  (below, above) = (bid.chips - excess, bid.chips - excess + round)
  (nearer, farther) = if 2 * excess <= round { (below, above) } else { (above, below) }
  if can_risk(stakes, purses, player, nearer) { return Bid { ..bid, chips: nearer } }
  if can_risk(stakes, purses, player, farther) { return Bid { ..bid, chips: farther } }

  // Only adding a star can help, since the bid has one just if no plain bid is safe. And a star
  // only allows a lower bid, never a higher one.
  starred = Bid { chips: below, offers_token: true }
  if stakes.safe_starred_bid(purses, player, wanted: below) == starred { starred } else { bid }
}

// The player can make the bid, and it's safe if any is.
pub spec fn is_sound(stakes: Stakes, purses: Purses, player: Player, bid: Bid) -> Bool {
  purses.allows(player, bid)
    and (stakes.safe_bid(purses, player, 0) is none or is_safe(stakes, purses, player, bid))
}

// A bid with the usual bid's star comes before one with the star changed. Otherwise the bid has to
// be nearer to `usual` than the other one is, or else as near and no higher.
pub spec fn is_preferred(bid: Bid, other: Bid, usual: Bid) -> Bool {
  if bid.offers_token != other.offers_token { return bid.offers_token == usual.offers_token }
  (gap, other_gap) = ((bid.chips - usual.chips).abs(), (other.chips - usual.chips).abs())
  gap < other_gap or (gap == other_gap and bid.chips <= other.chips)
}

// A player with no safe bid has nothing to lose, and can risk all that they hold.
fn can_risk(stakes: Stakes, purses: Purses, player: Player, chips: Int) -> Bool {
  safe = stakes.safe_bid(purses, player, wanted: chips) else return chips <= purses.chips(player)
  safe.chips == chips
}
