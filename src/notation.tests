import ./game { GameError }
import ./game_file

test "games are read by name" {
  expect parse_game("tictactoe") == parse_game("row:3x3:3")
  expect parse_game("drop:5x4:3") == Game.new(:drop, 5, 4, 3)
  expect parse_game("hex:4") == Game.new(:hex, 4, 4, 4)
  expect parse_game(
    each("", "chess", "row:3:3", "row:3x3", "hex:3:3")
  ) fails NotationError.unknown_game
  expect parse_game(
    each("hex:0", "hex:", "row:10x1:3", "row:3x3:-1")
  ) fails NotationError.bad_length
  expect parse_game("hex:5") fails GameError.too_large
}

test "every name gives the game that it says, unless that can't be won or is too large" {
  (kind, width, height, run) = (each(Kind.row, Kind.drop), each(1..=9), each(1..=9), each(1..=9))
  name = "{kind.name}:{width}x{height}:{run}"
  column_fillings = if kind == :row { F64(3).powi(height) } else { F64(2).powi(height + 1) - 1.0 }
  if run > width and run > height {
    expect parse_game(name) fails GameError.run_too_long
  } else if column_fillings.powi(width) > F64(2).powi(32) {
    expect parse_game(name) fails GameError.too_large
  } else {
    game = parse_game(name)
    :built_in(built_in) = game.rules else panic("the game is built in")
    expect (built_in.kind, game.board.width, game.board.height, built_in.run)
      == (kind, width, height, run)
  }
}

fn drawn(name: Str, board: Str) -> List<Text> {
  game = parse_game(name)
  board_text(game, parse_position(game, board)).lines().map(line => "{line}")
}

test "a board is drawn the way up that it was written" {
  expect drawn("drop:3x2:3", "x../oX.") == ["  2  X . .", "  1  O X .", "     a b c"]
  expect drawn("hex:2", each("x./.o", "X./.O")) == ["  2  X .", "   1  . O", "       a b"]
}

test "a board that can't come up in the game is refused" {
  expect drawn("hex:2", each("", "..", "../.", ".../..", "../../")) fails NotationError.wrong_shape
  expect drawn("hex:2", each("../.0", "../.é")) fails NotationError.unknown_symbol
  expect drawn("drop:2x2:2", "x./.o") fails NotationError.floating_stone
  expect drawn("tictactoe", "xxx/ooo/...") fails NotationError.two_winners
}

const well = "name The well\nboard .._/._./...\ndrop\nx wins a1 a2\no wins b1 b3"

test "a hole is written and drawn as _, just where the game has one" {
  game = game_file.parse(well)
  expect board_text(game, parse_position(game, ".o_/._./.xO")).lines()
    == ["  3  . O _", "  2  . _ .", "  1  . X O", "     a b c"]
  expect parse_position(game, each(".../._./...", ".._/.x./.o.")) fails NotationError.covered_hole
  expect parse_position(game, ".._/._./_..") fails NotationError.unknown_symbol
  expect drawn("hex:2", "../._") fails NotationError.unknown_symbol
}

test "a stone falls past a hole, and can't be played on one" {
  game = game_file.parse(well)
  expect parse_position(game, ".o_/._./...") fails NotationError.floating_stone
  position = parse_position(game, ".._/._./.x.")
  expect game.moves(position).map(cell => cell_name(game, cell)) == ["a1", "b3", "c1"]
  expect parse_move(game, position, each("b2", "c3")) is none
}

test "only a legal move is read" {
  game = parse_game("drop:3x2:3")
  position = parse_position(game, ".../.x.")
  expect parse_move(game, position, each("b2", "B2")) == game.cell_at(1, 1)
  expect parse_move(game, position, each("", "b1", "a2", "d1", "b3")) is none
}

test "a bid reads back" (bid: Bid) { expect parse_bid(bid_text(bid)) == bid }

test "a bid is a whole number, with at most one star" {
  expect parse_bid("12*") == Bid { chips: 12, offers_token: true }
  expect parse_bid(each("", "*", "-1", "1.5", "1**", "65535", "99999999999999999999")) is none
}
