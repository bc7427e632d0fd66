import ./threshold { Threshold, already_won, out_of_reach }

const purses = Purses { x: 19, o: 21, token: :x }

// With these stakes, X's safe bids without a star run from `least` to `most`.
fn safe_between(least: u16, most: u16) -> Stakes {
  Stakes {
    if_won: Threshold { with_token: 19 - most, without_token: 19 - most },
    if_lost: Threshold { with_token: 19 + least, without_token: 19 + least },
  }
}

fn round_for_x(stakes: Stakes, held: Purses, usual: Bid, round: Round) -> Bid {
  round_bid(sound_bids(stakes, held, :x), usual, round)
}

fn rounded(stakes: Stakes, chips: Int, round: Round) -> Int {
  round_for_x(stakes, purses, Bid { chips }, round).chips
}

test "a bid goes to the nearest multiple, and to the lower one in a tie" {
  stakes = safe_between(0, 19)
  expect rounded(stakes, 8, round: 5) == 10
  expect rounded(stakes, 2, round: 5) == 0
  expect rounded(stakes, 6, round: 4) == 4
  expect rounded(stakes, 15, round: 5) == 15
  expect rounded(stakes, 7, round: 1) == 7
  expect rounded(stakes, 19, round: max_chips) == 0
}

test "a star carries over" {
  stakes = Stakes { if_won: already_won, if_lost: out_of_reach(40) }
  (even, bid) = (Purses { x: 20, o: 20, token: :x }, Bid { chips: 20, offers_token: true })
  expect round_for_x(stakes, even, bid, round: each(5, 7)) == bid

  lost = Stakes { if_won: out_of_reach(40), if_lost: out_of_reach(40) }
  expect round_for_x(lost, even, Bid { ..bid, chips: 8 }, round: 5) == Bid { ..bid, chips: 10 }
}

test "a multiple that isn't safe gives way to the one on the other side" {
  expect rounded(safe_between(5, 9), 8, round: 5) == 5
  expect rounded(safe_between(6, 10), 7, round: 5) == 10
}

test "a star is added only if no plain multiple is safe, even a farther one" {
  (bid, starred) = (Bid { chips: 6 }, Bid { chips: 5, offers_token: true })
  expect round_for_x(safe_between(6, 9), purses, bid, round: 5) == starred
  expect round_for_x(safe_between(6, 10), purses, bid, round: 5) == Bid { chips: 10 }
  expect round_for_x(safe_between(1, 19), purses, bid, max_chips) == Bid { ..starred, chips: 0 }
}

test "a bid stays as it is if no multiple is safe" {
  bid = Bid { chips: 8 }
  expect round_for_x(safe_between(7, 9), purses, bid, round: 5) == bid
  expect round_for_x(safe_between(2, 19), purses, bid, round: max_chips) == bid
}

test "no star is added by a player who lacks the token, or can't spare it" {
  (stakes, bid) = (safe_between(6, 9), Bid { chips: 8 })
  expect round_for_x(stakes, Purses { ..purses, token: :o }, bid, round: 5) == bid

  needs_token = Stakes { ..stakes, if_won: Threshold { with_token: 10, without_token: 15 } }
  expect round_for_x(needs_token, purses, bid, round: 5) == bid
}

test "a bid isn't rounded up past the purse, even if it's lost anyway" {
  lost = Stakes { if_won: out_of_reach(40), if_lost: out_of_reach(40) }
  expect rounded(each(safe_between(0, 19), lost), 18, round: 5) == 15
}

test "the multiple above may be more chips than any game has" {
  (rich, bid) = (Purses { x: max_chips, o: 0, token: :x }, Bid { chips: max_chips })
  stakes = Stakes { if_won: already_won, if_lost: already_won }
  expect round_for_x(stakes, rich, bid, round: 40_000) == Bid { chips: 40_000 }
}
