fn needs(with_token: u16, without_token: u16) -> Threshold {
  Threshold { with_token, without_token }
}

fn sudden_death(total: Chips) -> Stakes {
  Stakes { if_won: already_won, if_lost: out_of_reach(total) }
}

test "when the next move wins, it takes half the chips and the token, or more than half" {
  expect sudden_death(10).threshold() == needs(5, 6)
  expect sudden_death(11).threshold() == needs(6, 6)
  expect sudden_death(0).threshold() == needs(0, 1)
  expect sudden_death(auction.max_chips).threshold() == needs(32_767, 32_768)
}

test "when the next move loses, only the token helps" {
  stakes = Stakes { if_won: out_of_reach(10), if_lost: already_won }
  expect stakes.threshold() == needs(0, 11)
  expect stakes.safe_bids(Purses { x: 7, o: 3, token: :x }, :x).nearest(5) == Bid { chips: 0 }
}

test "a safe bid is as near the wanted one as it can be, and keeps the token if it can" {
  stakes = sudden_death(10)
  rich = Purses { x: 8, o: 2, token: :x }
  expect stakes.safe_bids(rich, :x).nearest(0) == Bid { chips: 3 }
  expect stakes.safe_bids(rich, :x).nearest(5) == Bid { chips: 5 }
  expect stakes.safe_bids(rich, :x).nearest(99) == Bid { chips: 8 }

  even = Purses { x: 5, o: 5, token: :x }
  expect stakes.safe_bids(even, :x).nearest(0) == Bid { chips: 5, offers_token: true }
  expect stakes.safe_bids(even, :o).nearest(5) is none
}

test "denying a threshold takes all the other chips, and one more" {
  expect needs(3, 4).to_deny(10) == needs(7, 8)
  expect already_won.to_deny(10) == out_of_reach(10)
  expect out_of_reach(10).to_deny(10) == already_won
}
