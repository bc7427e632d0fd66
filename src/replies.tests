// Lists the ways that an auction can go, for tests that try them all.
import ./auction { Bid, Purses, Sale }
import ./player { Player }

pub fn legal_bids(purses: Purses, player: Player) -> List<Bid> {
  var bids = List<Bid>()
  for chips in 0..=purses.chips(player) {
    bids.push(Bid { chips })
    if purses.token == player { bids.push(Bid { chips, offers_token: true }) }
  }

  bids
}

// How the auction ends after each reply that the opponent could make to this bid.
pub fn possible_sales(purses: Purses, player: Player, bid: Bid) -> List<Sale> {
  legal_bids(purses, player.opponent()).map(reply => purses.settle(player, bid, reply))
}
