// Reads and writes games, boards, cells and bids.
import ./auction { Bid, Chips, Purses }
import ./board { Place, Side }
import ./built_in { BuiltIn, Kind }
import ./game { Cell, Game, Position }
import ./player { Player }

pub table NotationError | message: Str {
  unknown_game          | "name a game like tictactoe, row:4x4:3, drop:5x4:4 or hex:4"
  bad_length            | "a side or a run has from 1 to 9 cells"
  wrong_shape           | "the board needs each of the game's rows in full, with / between them"
  unknown_symbol        | "each cell of the board is x, o or a period"
  covered_hole          | "the board needs a _ wherever the game has a hole"
  floating_stone        | "the board has a stone with nothing under it"
  two_winners           | "both players have won on that board"
}

pub fn parse_game(text: Str) -> Game {
  match text.split(':').list() {
    ["tictactoe"] => Game.new(:row, 3, 3, 3)
    ["row", sides, run] => parse_run_game(:row, sides, run)
    ["drop", sides, run] => parse_run_game(:drop, sides, run)
    ["hex", length] => {
      side = parse_length(length)
      Game.new(:hex, side, side, side)
    }
    else => fail NotationError.unknown_game
  }
}

fn parse_run_game(kind: Kind, sides: Str, run: Str) -> Game {
  (width, some(height)) = sides.cut('x') else fail NotationError.unknown_game
  Game.new(kind, parse_length(width), parse_length(height), parse_length(run))
}

fn parse_length(text: Str) -> Side {
  number = text.parse_digits(10) else fail NotationError.bad_length
  Side.of(number) else fail NotationError.bad_length
}

pub fn game_title(game: Game) -> Text {
  match game.rules {
    :built_in(built_in) => built_in_title(built_in)
    :custom(custom) => custom.name
  }
}

fn built_in_title(built_in: BuiltIn) -> Text {
  board = "{built_in.width} by {built_in.height}"
  match built_in.kind {
    :row => "{built_in.run} in a row, on a {board} board"
    :drop => "{built_in.run} in a row, on a {board} board where stones drop"
    :hex => "Hex, on a {board} board: X joins left to right, and O top to bottom"
  }
}

// The position has on this cell what the typed lines show at its place.
spec fn shows_cell(game: Game, position: Position, lines: [Str], cell: Int) -> Bool {
  require 0 <= cell < game.cell_count() and lines.size == game.board.height

  place = game.board.places[cell]
  symbol = lines[game.board.height - 1 - place.row].get(place.column) else return false
  has_bit(position.x, cell) == (symbol is 'x' | 'X')
    and has_bit(position.o, cell) == (symbol is 'o' | 'O')
}

// In its first `columns` places, the line has a _ just where this row of the board has a hole.
spec fn shows_holes(game: Game, row: Int, line: Str, columns: Int) -> Bool {
  columns <= line.size and every column in 0..columns {
    (line[column] == '_') != game.board.places.has(Place { column, row })
  }
}

// Reads rows from the top down, as in x../.o./..., with _ for a hole.
pub fn parse_position(game: Game, text: Str) -> Position {
  claim if succeeds { game.is_valid(result) }
  claim if succeeds {
    typed = text.split('/').list()
    typed.size == game.board.height
      and every cell in 0..game.cell_count() { shows_cell(game, result, typed, cell) }
      and every level in 0..typed.size {
        shows_holes(game, level, typed[typed.size - 1 - level], game.board.width)
      }
  }

  lines = text.split('/').list()
  if lines.size != game.board.height { fail NotationError.wrong_shape }

  var position = Position {}
  for row, line in lines.reversed() {
    if line.char_count() != game.board.width { fail NotationError.wrong_shape }
    for column, symbol in line.bytes {
      invariant every below in 0..row {
        shows_holes(game, below, lines[lines.size - 1 - below], game.board.width)
      }

      invariant shows_holes(game, row, line, min(column, game.board.width))
      invariant every cell, place in game.board.places {
        if place.row < row or (place.row == row and place.column < column) {
          shows_cell(game, position, lines, cell)
        } else {
          not position.is_taken(cell)
        }
      }

      cell = game.cell_at(column, row) else {
        if symbol == '_' { continue }
        fail NotationError.covered_hole
      }

      player: Player = match symbol {
        'x' | 'X' => :x
        'o' | 'O' => :o
        '.' => continue
        else => fail NotationError.unknown_symbol
      }

      if not game.moves(position).has(cell) { fail NotationError.floating_stone }
      position = position.with_stone(player, cell)
    }
  }

  if game.has_won(:x, position.x) and game.has_won(:o, position.o) {
    fail NotationError.two_winners
  }

  position
}

// Each row of a Hex board is half a cell further right than the one above.
pub fn board_text(game: Game, position: Position) -> Text {
  slant = if game.is_hex() { " " } else { "" }
  var text = ""
  for row in reverse 0..game.board.height {
    text.add("{slant.repeat(game.board.height - 1 - row)}  {row + 1} ")
    for column in 0..game.board.width { text.add(" {place_symbol(game, position, column, row)}") }

    text.add("\n")
  }

  text.add("{slant.repeat(game.board.height)}    ")
  for column in 0..game.board.width { text.add(" {column_letter(column)}") }
  text
}

fn place_symbol(game: Game, position: Position, column: Int, row: Int) -> Str {
  cell = game.cell_at(column, row) else return "_"
  position.owner(cell)?.letter else "."
}

fn column_letter(column: Int) -> Char { Char('a' + u8(column)) }

pub fn cell_name(game: Game, cell: Cell) -> Text {
  require cell < game.cell_count()

  Place { column, row } = game.board.places[cell]
  "{column_letter(column)}{row + 1}"
}

// Returns the legal move that has this name, if there is one.
pub fn parse_move(game: Game, position: Position, text: Str) -> Cell? {
  claim if result is some(cell) {
    game.is_move(position, cell) and cell_name(game, cell) == text.lower_ascii()
  } else {
    every move in game.moves(position) { cell_name(game, move) != text.lower_ascii() }
  }

  name = text.lower_ascii()
  for cell in game.moves(position) {
    if cell_name(game, cell) == name { return cell }
  }

  none
}

// Any legal move can be typed, just as the advice prints it.
pub proof fn a_move_reads_back(game: Game, position: Position, cell: Cell) {
  require game.is_move(position, cell)
  claim parse_move(game, position, cell_name(game, cell)) == cell

  prove game.moves(position).has(cell)
  prove cell_name(game, cell).lower_ascii() == cell_name(game, cell)
  prove every other: Cell {
    if other < game.cell_count() and cell_name(game, other) == cell_name(game, cell) {
      other == cell
    }
  }
}

// In a bid or a purse, a star stands for the token.
pub fn chips_text(chips: Int, has_token: Bool) -> Text {
  if has_token { "{chips}*" } else { "{chips}" }
}

pub fn bid_text(bid: Bid) -> Text { chips_text(bid.chips, bid.offers_token) }

pub fn parse_bid(text: Str) -> Bid? {
  claim if result is some(bid) {
    bid.offers_token == text.ends_with("*")
      and text.bytes[..text.size - Int(bid.offers_token)].parse_digits(10) == Int(bid.chips)
  }

  number = try text.trim_suffix("*").parse_digits(10)
  Bid { chips: try Chips.of(number), offers_token: text.ends_with("*") }
}

// Any bid can be typed, just as the advice prints it.
pub proof fn a_bid_reads_back(bid: Bid) { claim parse_bid(bid_text(bid)) == bid }

pub fn purses_text(purses: Purses) -> Text {
  "X {chips_text(purses.x, purses.token == :x)}, O {chips_text(purses.o, purses.token == :o)}"
}
