// The auction for one move. Both players bid in secret, and the higher bidder pays the other.
import ./player { Player }

// One more than this stands for "no purse is enough", and still fits in two bytes.
pub const max_chips = 65_534

pub type Chips = Int where 0 <= it <= max_chips

// Each player's chips, and who holds the token that breaks ties.
pub data Purses { x: Chips, o: Chips, token: Player } where x + o <= max_chips

// The token's holder wins a tie only by offering the token, and parts with it only in a tie.
pub data Bid { chips: Chips, offers_token: Bool = false }

// How an auction ended. The winner makes the next move.
pub data Sale { winner: Player, purses: Purses }

// Gives `player` that many of the chips, and the opponent the rest.
pub fn Purses.split(total: Chips, player: Player, chips: Chips, token: Player) -> Purses {
  require chips <= total
  claim result.total() == total and result.chips(player) == chips and result.token == token

  match player {
    :x => Purses { x: chips, o: total - chips, token }
    :o => Purses { x: total - chips, o: chips, token }
  }
}

pub fn Purses.total(self) -> Chips { @x + @o }

pub fn Purses.chips(self, player: Player) -> Chips {
  claim result == if player == :x { @x } else { @o }

  match player {
    :x => @x
    :o => @o
  }
}

pub fn Purses.allows(self, player: Player, bid: Bid) -> Bool {
  // A player may bid all that they hold, and nothing more.
  claim if bid.chips > @chips(player) { not result }
  claim if bid.chips <= @chips(player) { result == not (bid.offers_token and @token != player) }

  bid.chips <= @chips(player) and (@token == player or not bid.offers_token)
}

// Settles `player`'s bid against the opponent's reply.
pub fn Purses.settle(self, player: Player, bid: Bid, reply: Bid) -> Sale {
  // Nobody bids more than they hold.
  proved require @allows(player, bid) and @allows(player.opponent(), reply)

  // The total number of chips never changes.
  claim result.purses.x + result.purses.o == @x + @o

  // The higher bid wins, and goes to the loser.
  claim if bid.chips != reply.chips { (result.winner == player) == (bid.chips > reply.chips) }
  claim result.purses.chips(result.winner) == @chips(result.winner) - max(bid.chips, reply.chips)

  // The token's holder wins a tie just when they offered it.
  claim if bid.chips == reply.chips {
    (result.winner == @token)
      == if @token == player { bid.offers_token } else { reply.offers_token }
  }

  // The token changes hands just when its holder wins a tie.
  claim (result.purses.token != @token) == (bid.chips == reply.chips and result.winner == @token)

  is_tie = bid.chips == reply.chips
  spends_token = is_tie and (bid.offers_token or reply.offers_token)
  token = if spends_token { @token.opponent() } else { @token }
  winner = if is_tie {
    token.opponent()
  } else if bid.chips > reply.chips {
    player
  } else {
    player.opponent()
  }

  price = max(bid.chips, reply.chips)
  Sale { winner, purses: Purses.split(@total(), winner, @chips(winner) - price, token) }
}
