// Works backward through one auction, from the chips that a player needs after it to those that
// they need before it. An extra chip never hurts, so one threshold stands for every purse.
import ./auction { Bid, Chips, Purses, Sale }
import ./bid_ranges { BidRanges, ChipRange, no_chips }
import ./player { Player }

// The fewest chips that guarantee a player's goal. It's one more than the total if no purse does.
pub data Threshold { with_token: u16, without_token: u16 }

pub const already_won = Threshold { with_token: 0, without_token: 0 }

pub fn out_of_reach(total: Chips) -> Threshold {
  Threshold { with_token: u16(total + 1), without_token: u16(total + 1) }
}

pub fn Threshold.chips(self, has_token: Bool) -> Int {
  if has_token { @with_token } else { @without_token }
}

pub fn Threshold.is_met(self, purses: Purses, player: Player) -> Bool {
  purses.chips(player) >= @chips(purses.token == player)
}

pub spec fn Threshold.is_at_most(self, other: Threshold) -> Bool {
  @with_token <= other.with_token and @without_token <= other.without_token
}

// A game with this many chips could have this threshold. Holding the token never hurts.
pub spec fn Threshold.fits(self, total: Chips) -> Bool {
  @with_token <= @without_token <= total + 1
}

// What the opponent needs to keep a player below this threshold.
pub fn Threshold.to_deny(self, total: Chips) -> Threshold {
  Threshold {
    with_token: u16(total + 1 - @without_token),
    without_token: u16(total + 1 - @with_token),
  }
}

pub inline fn Threshold.lower(self, other: Threshold) -> Threshold {
  Threshold {
    with_token: min(@with_token, other.with_token),
    without_token: min(@without_token, other.without_token),
  }
}

pub inline fn Threshold.higher(self, other: Threshold) -> Threshold {
  Threshold {
    with_token: max(@with_token, other.with_token),
    without_token: max(@without_token, other.without_token),
  }
}

// What a player will need after an auction: after their own best move if they win it, and after the
// opponent's best move if they lose it.
pub data Stakes { if_won: Threshold, if_lost: Threshold }

// These stakes take in all that the others do: a move as good for each of the two players.
pub spec fn Stakes.covers(self, other: Stakes) -> Bool {
  @if_won.is_at_most(other.if_won) and other.if_lost.is_at_most(@if_lost)
}

// Returns what the player needs before the auction. A bid has to be small enough to pay, and large
// enough that being outbid pays for the opponent's move, so this is near the mean of the stakes.
pub inline fn Stakes.threshold(self) -> Threshold {
  (won_with, won_without) = (Int(@if_won.with_token), Int(@if_won.without_token))
  (lost_with, lost_without) = (Int(@if_lost.with_token), Int(@if_lost.without_token))

  // The holder may keep the token or offer it, with a bid of zero or of more.
  keep_and_pass = lost_with
  keep_and_bid = max(won_with + 1, mean_up(won_with, lost_with))
  won_either_way = max(won_with, won_without)
  offer_alone = max(won_without, lost_with - 1)
  offer_and_bid = max(won_either_way + 1, mean_up(won_either_way, lost_with - 1))

  // Otherwise the opponent takes the move by paying either the token or one more chip.
  lost_either_way = max(lost_with, lost_without - 1)
  Threshold {
    with_token: u16(min(min(keep_and_pass, keep_and_bid), min(offer_alone, offer_and_bid))),
    without_token: u16(max(won_without, mean_up(won_without, lost_either_way))),
  }
}

inline fn mean_up(a: Int, b: Int) -> Int { (a + b + 1) >> 1 }

// The bids that leave the player with enough, whatever the reply. The fewest chips make up for
// being outbid, and the most are all that the player can spare.
pub fn Stakes.safe_bids(self, purses: Purses, player: Player) -> BidRanges {
  claim every bid: Bid {
    if result.has(bid) { is_safe(self, purses, player, bid) }
  }

  // Just those who have the threshold get any.
  claim result.is_empty() != @threshold().is_met(purses, player)

  chips = purses.chips(player)
  (spare_with, spare_without) = (chips - @if_won.with_token, chips - @if_won.without_token)
  (short_with, short_without) = (@if_lost.with_token - chips, @if_lost.without_token - chips)
  if purses.token != player {
    least = max(max(short_with, short_without - 1), 0)
    return BidRanges { plain: ChipRange { least, most: spare_without }, starred: no_chips }
  }

  // A bid of zero never beats another, so it needs no chips to spare.
  plain = ChipRange { least: max(short_with, 0), most: max(spare_with, 0) }

  // A star wins a tie, so one chip fewer may do, but the player has to be able to spare the token.
  starred = ChipRange { least: max(short_with - 1, 0), most: min(plain.most, spare_without) }
  BidRanges { plain, starred }
}

pub spec fn has_enough_after(stakes: Stakes, sale: Sale, player: Player) -> Bool {
  needed = if sale.winner == player { stakes.if_won } else { stakes.if_lost }
  needed.is_met(sale.purses, player)
}

// The player can make this bid, and has enough afterward against every reply.
pub spec fn is_safe(stakes: Stakes, purses: Purses, player: Player, bid: Bid) -> Bool {
  purses.allows(player, bid) and every reply: Bid {
    if purses.allows(player.opponent(), reply) {
      has_enough_after(stakes, purses.settle(player, bid, reply), player)
    }
  }
}

// The threshold is the fewest chips that will do: below it, every bid has a reply that beats it.
pub proof fn no_bid_is_safe_below(stakes: Stakes, purses: Purses, player: Player, bid: Bid) {
  require max(stakes.if_lost.with_token, stakes.if_lost.without_token) <= purses.total() + 1
  require not stakes.threshold().is_met(purses, player)
  claim not is_safe(stakes, purses, player, bid)

  every_safe_bid_is_found(stakes, purses, player, bid)
}

// `safe_bids` leaves out a safe bid only if it has a star, and is safe without it. That happens
// when the opponent is too poor to tie, so that the token isn't really at stake.
pub proof fn every_safe_bid_is_found(stakes: Stakes, purses: Purses, player: Player, bid: Bid) {
  spec safe = stakes.safe_bids(purses, player)

  require max(stakes.if_lost.with_token, stakes.if_lost.without_token) <= purses.total() + 1

  claim if is_safe(stakes, purses, player, bid) { safe.has(bid) or safe.plain.has(bid.chips) }

  // The replies that matter are zero, a tie with or without the token, and one chip more.
  try_reply(stakes, purses, player, bid, Bid { chips: 0 })
  try_reply(stakes, purses, player, bid, Bid { chips: bid.chips })
  try_reply(stakes, purses, player, bid, Bid { chips: bid.chips, offers_token: true })
  if bid.chips < auction.max_chips {
    try_reply(stakes, purses, player, bid, Bid { chips: bid.chips + 1 })
  }
}

proof fn try_reply(stakes: Stakes, purses: Purses, player: Player, bid: Bid, reply: Bid) {
  claim if is_safe(stakes, purses, player, bid) and purses.allows(player.opponent(), reply) {
    has_enough_after(stakes, purses.settle(player, bid, reply), player)
  }
}
