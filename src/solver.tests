import random
import ./built_in { Kind }
import ./notation
import ./plain_search { Search }
import ./random_games

fn check_against_search(name: Str, board: Str, total: Chips) {
  game = notation.parse_game(name)
  check_from(game, notation.parse_position(game, board), total)
}

// Searches from the board with every purse, and compares all that the search met on its way.
fn check_from(game: Game, start: Position, total: Chips) {
  solution = solve(game, total)
  for player in Player.all {
    var search = Search { game, total, player }
    for chips in 0..=total {
      for has_token in [true, false] { _ = search.can_force(start, chips, has_token) }
    }

    for (x, o, chips, has_token), wins in search.known {
      expect (chips >= solution.to_win(Position { x, o }, player).chips(has_token)) == wins
    }
  }
}

test "the thresholds of tiny games agree with a search of every purse" {
  (name, board) =
    each(("row:1x1:1", "."), ("row:4x1:2", "...."), ("hex:2", "../.."), ("drop:3x2:3", ".../..."))
  check_against_search(name, board, each(0..=12))
}

test "the thresholds of games with many blocks agree with a search of every purse" {
  set_time_limit(120s)
  (name, board) =
    each(("tictactoe", ".../.../..."), ("hex:3", ".../.../..."), ("drop:4x3:3", "..../..../.xo."))
  check_against_search(name, board, each(0, 1, 5))
}

test "the thresholds of games with holes and unlike goals agree with a search of every purse" {
  set_time_limit(120s)
  var rng = random.new(1)
  for _ in 0..150 {
    check_from(random_games.custom(edit rng, max_cells: 7), Position {}, rng.below(7))
  }
}

test "a built-in game has only one table" {
  expect solve(notation.parse_game(each("tictactoe", "drop:3x2:3", "hex:2")), 5).mirror_table
    is none
}

// Develin and Payne give this share in "Discrete bidding games".
test "with many chips, winning tic-tac-toe takes 133/256 of them" {
  total = each(25_600, auction.max_chips)
  needed = solve(notation.parse_game("tictactoe"), total).to_win(Position {}, :x)
  expect (needed.chips(has_token: true) - total * 133 / 256).abs() <= 1
}

test "the endgames of tables with millions of positions agree with a search of every purse" {
  set_time_limit(120s)
  (name, board) = each(
    ("row:4x4:4", "x.o./.xo./o.x./.ox."),
    ("hex:4", ".x.o/o.x./.ox./x..o"),
    ("drop:5x4:4", "...../..x../oxo.x/xooxo"),
  )
  check_against_search(name, board, 6)
}

test "every board with up to a million positions gets solved" {
  set_time_limit(120s)
  (kind, width, height) = (each(Kind.all), each(1..=9), each(1..=9))
  game = Game.new(kind, width, height, max(width, height)) catch _ { return }
  if game.position_count() > 1_000_000 { return }

  // An empty board is the same for both players, so less than half the chips can't be sure to win.
  needed = solve(game, auction.max_chips).to_win(Position {}, :x)
  expect needed.with_token >= auction.max_chips / 2
}
