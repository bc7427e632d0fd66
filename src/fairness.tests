import ./notation
import ./plain_search { Search }

test "each kind of balance means what it says, by a search of every purse" {
  (name, board) = each(
    ("tictactoe", "x../.o./..."),
    ("tictactoe", "oo./o.x/.x."),
    ("hex:2", "../.."),
    ("drop:3x3:3", ".../.../x.."),
    ("row:1x1:1", "."),
  )
  (game, total) = (notation.parse_game(name), each(0..=7))
  position = notation.parse_position(game, board)
  Split { purses, balance } = fairest_split(solver.solve(game, total), position)

  var for_x = Search { game, total, player: :x }, for_o = Search { game, total, player: :o }
  var winners = Map<Purses, Text>()
  for x in 0..=total {
    for token in Player.all {
      var names = ""
      if for_x.can_force(position, x, token == :x) { names.add("X") }
      if for_o.can_force(position, total - x, token == :o) { names.add("O") }
      winners[Purses { x, o: total - x, token }] = names
    }
  }

  expect (balance == :drawn) == winners.values().has("")
  match balance {
    :drawn => {
      expect winners[purses] == ""
      fair = winners.keys().filter(other => winners[other] == "")
      expect purses == fair.sorted_by(other => (other.x, other.token == :x))[fair.size / 2]
    }
    :knife_edge => {
      expect winners[purses] == "X"
      expect winners[Purses { ..purses, x: purses.x - 1, o: purses.o + 1 }] == "O"
    }
    :one_sided => {
      expect winners.all(
        (other, names) => names == winners[Purses { ..purses, token: other.token }]
      )
      expect (purses.x - purses.o).abs() <= 1
    }
  }
}

test "moving the token moves no more chips than it takes to keep the purses fair" {
  game = notation.parse_game("tictactoe")
  position = notation.parse_position(game, each(".../.../...", "x../.o./...", "xo./ox./..o"))
  (total, token) = (each(0..=20), each(Player.all))
  solution = solver.solve(game, total)
  fair = List
    .filled_by(total + 1, x => Purses { x, o: total - x, token })
    .filter(purses => advice.prospect(solution, State { position, purses }, :x) == :draw)
  given = fairest_split(solution, position).purses
  if fair.min_by(purses => (purses.x - given.x).abs()) is some(nearest) {
    expect fairest_purses(solution, position, token) == nearest
  }
}

test "an empty board is fair with even purses, and an odd chip goes against the token" {
  game = notation.parse_game("tictactoe")
  expect fairest_split(solver.solve(game, 100), Position {}).purses
    == Purses { x: 50, o: 50, token: :x }
  expect fairest_split(solver.solve(game, 101), Position {}).purses
    == Purses { x: 51, o: 50, token: :o }
}
