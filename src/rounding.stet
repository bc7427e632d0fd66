// Moves a bid to a round number of chips, as far as that's safe.
import ./auction { Bid, Chips, Purses, max_chips }
import ./bid_ranges { BidRanges, ChipRange, no_chips }
import ./player { Player }
import ./threshold { Stakes, is_safe }

// Round bids are the multiples of this.
pub type Round = Int where 1 <= it <= max_chips

// The bids that rounding may choose from. Those are the safe ones, but a player with no safe bid
// has nothing to lose, and can risk all that they hold.
pub fn sound_bids(stakes: Stakes, purses: Purses, player: Player) -> BidRanges {
  proved require stakes.if_lost.fits(purses.total())
  claim every bid: Bid {
    if result.has(bid) { is_sound(stakes, purses, player, bid) }
  }

  // A sound bid is only left out if it has a star, and is just as sound without it.
  claim every bid: Bid {
    if is_sound(stakes, purses, player, bid) {
      result.has(bid) or result.has(Bid { chips: bid.chips })
    }
  } by {
    threshold.every_safe_bid_is_found(stakes, purses, player, bid)
  }

  safe = stakes.safe_bids(purses, player)
  if not safe.is_empty() { return safe }
  held = ChipRange { least: 0, most: purses.chips(player) }
  BidRanges { plain: held, starred: if purses.token == player { held } else { no_chips } }
}

// The player can make the bid, and it's safe if any is.
pub spec fn is_sound(stakes: Stakes, purses: Purses, player: Player, bid: Bid) -> Bool {
  purses.allows(player, bid)
    and (stakes.safe_bids(purses, player).is_empty() or is_safe(stakes, purses, player, bid))
}

// Returns the nearest multiple among the choices, with its star changed if it has to be, or else
// the usual bid.
pub fn round_bid(choices: BidRanges, usual: Bid, round: Round) -> Bid {
  proved require choices.has(usual)
  claim choices.has(result)
  claim result == usual or result.chips % round == 0
  claim every other: Bid {
    if other.chips % round == 0 and choices.has(other) {
      result.chips % round == 0 and is_preferred(result, other, usual)
    }
  }

  for offers_token in [usual.offers_token, not usual.offers_token] {
    if nearest_multiple(choices.range(offers_token), usual.chips, round) is some(chips) {
      return Bid { chips, offers_token }
    }
  }

  usual
}

// A bid with the usual bid's star comes before one with the star changed. Otherwise the bid has to
// be nearer to `usual` than the other one is, or else as near and no higher.
pub spec fn is_preferred(bid: Bid, other: Bid, usual: Bid) -> Bool {
  if bid.offers_token != other.offers_token { return bid.offers_token == usual.offers_token }
  (gap, other_gap) = ((bid.chips - usual.chips).abs(), (other.chips - usual.chips).abs())
  gap < other_gap or (gap == other_gap and bid.chips <= other.chips)
}

// A range has no gaps, so only the multiples on either side of its nearest number need trying.
fn nearest_multiple(range: ChipRange, wanted: Chips, round: Round) -> Chips? {
  claim if result is some(chips) { range.has(chips) and chips % round == 0 }

  nearest = try range.nearest(wanted)
  excess = nearest % round
  (below, above) = (nearest - excess, nearest - excess + round)
  (nearer, farther) = if 2 * excess <= round { (below, above) } else { (above, below) }
  if range.has(nearer) { nearer } else if range.has(farther) { farther } else { none }
}
