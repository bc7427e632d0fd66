// Reads and writes games, boards, cells and bids.
import ./auction { Bid, Chips, Purses }
import ./family { Kind }
import ./game { Cell, Game, Position, Side }
import ./player { Player }

pub table NotationError | message: Str {
  unknown_game          | "name a game like tictactoe, row:4x4:3, drop:5x4:4 or hex:4"
  bad_length            | "a side or a run has from 1 to 9 cells"
  wrong_shape           | "the board needs each of the game's rows in full, with / between them"
  unknown_symbol        | "each cell of the board is x, o or a period"
  floating_stone        | "the board has a stone with nothing under it"
  two_winners           | "both players have won on that board"
}

pub fn parse_game(text: Str) -> Game {
  match text.split(':').list() {
    ["tictactoe"] => Game.new(:row, 3, 3, 3)
    ["row", sides, run] => parse_run_game(:row, sides, run)
    ["drop", sides, run] => parse_run_game(:drop, sides, run)
    ["hex", length] => {
      side = parse_length(length)
      Game.new(:hex, side, side, side)
    }
    else => fail NotationError.unknown_game
  }
}

fn parse_run_game(kind: Kind, sides: Str, run: Str) -> Game {
  (width, some(height)) = sides.cut('x') else fail NotationError.unknown_game
  Game.new(kind, parse_length(width), parse_length(height), parse_length(run))
}

fn parse_length(text: Str) -> Side {
  number = text.parse_digits(10) else fail NotationError.bad_length
  Side.of(number) else fail NotationError.bad_length
}

pub fn game_title(game: Game) -> Text {
  board = "{game.width} by {game.height}"
  match game.family.kind {
    :row => "{game.family.run} in a row, on a {board} board"
    :drop => "{game.family.run} in a row, on a {board} board where stones drop"
    :hex => "Hex, on a {board} board: X joins left to right, and O top to bottom"
  }
}

// The position has what this line of a board shows, in the first `columns` cells of a row.
spec fn shows_row(game: Game, position: Position, row: Int, line: Str, columns: Int) -> Bool {
  columns <= line.size and every column in 0..columns {
    cell = column * game.height + row
    has_bit(position.x, cell) == (line[column] is 'x' | 'X')
      and has_bit(position.o, cell) == (line[column] is 'o' | 'O')
  }
}

// Reads rows from the top down, as in x../.o./...
pub fn parse_position(game: Game, text: Str) -> Position {
  claim if succeeds { game.is_valid(result) }
  claim if succeeds {
    typed = text.split('/').list()
    typed.size == game.height and every level in 0..game.height {
      shows_row(game, result, level, typed[game.height - 1 - level], game.width)
    }
  }

  lines = text.split('/').list()
  if lines.size != game.height { fail NotationError.wrong_shape }

  var position = Position {}
  for row, line in lines.reversed() {
    if line.char_count() != game.width { fail NotationError.wrong_shape }
    for column, symbol in line.bytes {
      invariant every below in 0..row {
        shows_row(game, position, below, lines[game.height - 1 - below], game.width)
      }

      invariant shows_row(game, position, row, line, min(column, game.width))
      invariant every at in 0..64 {
        if position.is_taken(at) {
          at % game.height < row or (at % game.height == row and at / game.height < column)
        }
      }

      player: Player = match symbol {
        'x' | 'X' => :x
        'o' | 'O' => :o
        '.' => continue
        else => fail NotationError.unknown_symbol
      }

      cell = game.cell_at(column, row)
      if not game.moves(position).has(cell) { fail NotationError.floating_stone }
      position = position.with_stone(player, cell)
    }
  }

  if game.has_won(:x, position.x) and game.has_won(:o, position.o) {
    fail NotationError.two_winners
  }

  position
}

// Each row of a Hex board is half a cell further right than the one above.
pub fn board_text(game: Game, position: Position) -> Text {
  slant = if game.family.kind == :hex { " " } else { "" }
  var text = ""
  for row in reverse 0..game.height {
    text.add("{slant.repeat(game.height - 1 - row)}  {row + 1} ")
    for column in 0..game.width {
      text.add(" {position.owner(game.cell_at(column, row))?.letter else "."}")
    }

    text.add("\n")
  }

  text.add("{slant.repeat(game.height)}    ")
  for column in 0..game.width { text.add(" {column_letter(column)}") }
  text
}

fn column_letter(column: Int) -> Char { Char('a' + u8(column)) }

pub fn cell_name(game: Game, cell: Cell) -> Text {
  "{column_letter(cell / game.height)}{cell % game.height + 1}"
}

// Returns the legal move that has this name, if there is one.
pub fn parse_move(game: Game, position: Position, text: Str) -> Cell? {
  claim if result is some(cell) {
    game.is_move(position, cell) and cell_name(game, cell) == text.lower_ascii()
  } else {
    every move in game.moves(position) { cell_name(game, move) != text.lower_ascii() }
  }

  name = text.lower_ascii()
  for cell in game.moves(position) {
    if cell_name(game, cell) == name { return cell }
  }

  none
}

// Any legal move can be typed, just as the advice prints it.
pub proof fn a_move_reads_back(game: Game, position: Position, cell: Cell) {
  require game.is_move(position, cell)
  claim parse_move(game, position, cell_name(game, cell)) == cell
}

// In a bid or a purse, a star stands for the token.
pub fn chips_text(chips: Int, has_token: Bool) -> Text {
  if has_token { "{chips}*" } else { "{chips}" }
}

pub fn bid_text(bid: Bid) -> Text { chips_text(bid.chips, bid.offers_token) }

pub fn parse_bid(text: Str) -> Bid? {
  claim if result is some(bid) {
    bid.offers_token == text.ends_with("*")
      and text.bytes[..text.size - Int(bid.offers_token)].parse_digits(10) == Int(bid.chips)
  }

  number = try text.trim_suffix("*").parse_digits(10)
  Bid { chips: try Chips.of(number), offers_token: text.ends_with("*") }
}

// Any bid can be typed, just as the advice prints it.
pub proof fn a_bid_reads_back(bid: Bid) { claim parse_bid(bid_text(bid)) == bid }

pub fn purses_text(purses: Purses) -> Text {
  "X {chips_text(purses.x, purses.token == :x)}, O {chips_text(purses.o, purses.token == :o)}"
}
