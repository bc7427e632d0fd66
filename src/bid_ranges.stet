// Sets of bids that have no gaps, such as the safe ones.
import ./auction { Bid, Chips, max_chips }

// This includes both its ends, and is empty if they're the wrong way round.
pub data ChipRange { least: Size, most: Int } where most <= max_chips

pub const no_chips = ChipRange { least: 1, most: 0 }

pub fn ChipRange.is_empty(self) -> Bool { @least > @most }

pub fn ChipRange.has(self, chips: Int) -> Bool { @least <= chips <= @most }

pub fn ChipRange.nearest(self, wanted: Int) -> Chips? {
  if @is_empty() { return none }
  wanted.clamp(@least, @most)
}

// The bids that keep the token, and those that offer it.
pub data BidRanges { plain: ChipRange, starred: ChipRange }

pub fn BidRanges.is_empty(self) -> Bool { @plain.is_empty() and @starred.is_empty() }

pub fn BidRanges.range(self, offers_token: Bool) -> ChipRange {
  if offers_token { @starred } else { @plain }
}

pub spec fn BidRanges.has(self, bid: Bid) -> Bool { @range(bid.offers_token).has(bid.chips) }

// Returns the bid that's nearest to `wanted`. It has a star only if there's no plain bid.
pub fn BidRanges.nearest(self, wanted: Int) -> Bid? {
  claim if result is some(bid) { @has(bid) } else { @is_empty() }

  offers_token = @plain.is_empty()
  Bid { chips: try @range(offers_token).nearest(wanted), offers_token }
}
