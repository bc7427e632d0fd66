const purses = Purses { x: 6, o: 4, token: :o }

test "the higher bidder pays the other, and the token stays put" {
  expect purses.settle(:x, Bid { chips: 5 }, Bid { chips: 4, offers_token: true })
    == Sale { winner: :x, purses: Purses { x: 1, o: 9, token: :o } }
  expect purses.settle(:x, Bid { chips: 1 }, Bid { chips: 4, offers_token: true })
    == Sale { winner: :o, purses: Purses { x: 10, o: 0, token: :o } }
}

test "the holder wins a tie by handing over the token, or loses it and keeps the token" {
  expect purses.settle(:o, Bid { chips: 2, offers_token: true }, Bid { chips: 2 })
    == Sale { winner: :o, purses: Purses { x: 8, o: 2, token: :x } }
  expect purses.settle(:o, Bid { chips: 2 }, Bid { chips: 2 })
    == Sale { winner: :x, purses: Purses { x: 4, o: 6, token: :o } }
}

test "a player can bid only the chips and the token that they hold" {
  expect purses.allows(:x, Bid { chips: 6 })
  expect purses.allows(:o, Bid { chips: 0, offers_token: true })
  expect not purses.allows(:o, Bid { chips: 5 })
  expect not purses.allows(:x, Bid { chips: 0, offers_token: true })
}
