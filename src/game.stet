// The board games, on bitboards. Nothing here knows whose turn it is, since an auction decides
// that.
part proofs/game

import ./board { Board, Place, Side, a_rectangle_has_a_power_of_fillings }
import ./built_in { BuiltIn, Kind, transposing_undoes_itself }
import ./custom { Custom, holds_all }
import ./player { Player }

// A cell's number on a board that's small enough to solve.
pub type Cell = Int where 0 <= it < 32

// A set of cells, with a bit for each.
pub type Stones = u64

const max_positions = 1 << 32

// A game from a file may need a table for each player.
pub const max_custom_positions = 1 << 31

pub data Position { x: Stones = 0, o: Stones = 0 }

pub type Outcome = won_by(Player) | drawn

pub table GameError | message: Str {
  run_too_long      | "a run that long doesn't fit on the board"
  uneven_hex        | "a Hex board has equal sides"
  too_large         | "the game has more than 2^32 positions, which is too many to solve"
}

pub type Rules = built_in(BuiltIn) | custom(Custom)

pub type Game { pub readonly board: Board, pub readonly rules: Rules }
  claim 1 <= @board.cell_count() <= 32 and @board.positions() <= max_positions
  claim if @rules is :built_in(built_in) { is_board_for(@board, built_in) }
  claim if @rules is :custom(custom) { has_sets_on(@board, custom) }

pub fn Game.new(kind: Kind, width: Side, height: Side, run: Side) -> Game {
  claim if succeeds {
    result.rules is :built_in(built_in)
      and (built_in.kind, built_in.width, built_in.height, built_in.run)
        == (kind, width, height, run)
  }

  claim if succeeds {
    result.position_count() == count_positions(kind, width, height)
  }

  // A game is only refused for the reason that's given.
  claim if fails GameError.run_too_long { run > width and run > height }
  claim if fails GameError.uneven_hex { kind == :hex and not (width == height == run) }
  claim if fails GameError.too_large {
    width * height > 32 or count_positions(kind, width, height) > 1 << 32
  }

  if run > max(width, height) { fail GameError.run_too_long }
  if kind == :hex and (width != run or height != run) { fail GameError.uneven_hex }
  if width * height > 32 { fail GameError.too_large }
  board = Board.new(width, height, drops: kind == :drop)
  proof a_rectangle_has_a_power_of_fillings(board, 0)
  if board.has_more_positions_than(max_positions) { fail GameError.too_large }

  Game { board, rules: :built_in(BuiltIn.new(kind, width, height, run)) }
}

pub fn Game.custom(board: Board, custom: Custom) -> Game {
  require 1 <= board.cell_count() <= 32 and not board.has_more_positions_than(max_custom_positions)
  require has_sets_on(board, custom)
  claim result.board == board and result.rules == :custom(custom)

  Game { board, rules: :custom(custom) }
}

fn has_sets_on(board: Board, custom: Custom) -> Bool {
  require board.cell_count() <= 32

  end = u64(1) << board.cell_count()
  custom.x_sets.all(set => set < end) and custom.o_sets.all(set => set < end)
}

// Either player may win any number of auctions, so this counts every way to fill the board.
spec fn count_positions(kind: Kind, width: Side, height: Side) -> Int {
  if kind == :drop { ((2 << height) - 1).power(width) } else { Int(3).power(width * height) }
}

pub inline fn cell_bit(cell: Cell) -> Stones { u64(1) << cell }

pub fn Position.owner(self, cell: Cell) -> Player? {
  claim (result == :x) == has_bit(@x, cell)
  claim (result is not none) == @is_taken(cell)

  if @x & cell_bit(cell) != 0 { :x } else if @o & cell_bit(cell) != 0 { :o } else { none }
}

pub fn Position.with_stone(self, player: Player, cell: Cell) -> Position {
  claim every other in 0..64 {
    has_bit(result.x, other) == (has_bit(@x, other) or (other == cell and player == :x))
      and has_bit(result.o, other) == (has_bit(@o, other) or (other == cell and player == :o))
  }

  match player {
    :x => Position { x: @x | cell_bit(cell), o: @o }
    :o => Position { x: @x, o: @o | cell_bit(cell) }
  }
}

pub fn Game.cell_count(self) -> Int { @board.cell_count() }

// Returns none for a hole, or a place that's off the board.
pub fn Game.cell_at(self, column: Int, row: Int) -> Cell? {
  cell = try @board.index_of(Place { column, row })
  cell
}

pub fn Game.position_count(self) -> Int {
  claim never panics
  claim terminates
  claim result == @board.positions() and result <= 1 << 32

  @board.count_fillings(0, @board.stack_count()) else panic("the game is too large")
}

// Whether a stone on this cell would be at the bottom of its stack, or on top of another.
fn Game.is_supported(self, position: Position, cell: Cell) -> Bool {
  @board.is_bottom(cell) or position.owner(cell - 1) is not none
}

// The cells where the next stone may go, if the game isn't over.
pub fn Game.moves(self, position: Position) -> List<Cell> {
  claim never panics
  claim every cell: Cell { result.has(cell) == @is_move(position, cell) }
  claim result.is_empty() == @is_full(position)

  // Any empty cell will do, except that a stone that drops needs a stone on the next cell down its
  // column, if there is one.
  claim every cell, place in @board.places {
    has_cell_below = cell > 0 and @board.places[cell - 1].column == place.column
    floats = @board.drops and has_cell_below and not position.is_taken(cell - 1)
    result.has(cell) == (not position.is_taken(cell) and not floats)
  }

  // No stone goes on a hole, since a hole isn't among the places.
  claim every cell in result { cell < @board.places.size }

  var moves = List<Cell>()
  for cell in 0..@cell_count() {
    invariant moves.size <= cell

    if position.owner(cell) is none and @is_supported(position, cell) { moves.push(cell) }
  }

  moves
}

// A stone that drops goes on the lowest empty cell of its column, whatever holes it passes.
pub proof fn a_stone_falls_past_holes(game: Game, position: Position, cell: Cell) {
  spec places = game.board.places

  require game.board.drops, game.is_valid(position), cell < game.cell_count()

  claim game.is_move(position, cell)
    == (not position.is_taken(cell) and every other, place in places {
      if place.column == places[cell].column and place.row < places[cell].row {
        position.is_taken(other)
      }
    })

  if not game.board.is_bottom(cell) and position.is_taken(cell - 1) {
    a_stone_has_no_gap_under_it(game, position, cell - 1)
  }
}

// Returns none while the game goes on.
pub fn Game.outcome(self, position: Position) -> Outcome? {
  claim never panics
  claim terminates
  claim result == @ending(position)
  claim if result is none { not @is_full(position) }

  // In a game from a file, a player wins just when they hold one of their own sets, or `full` gives
  // them the board. Play stops at the first set, so the players never both hold one.
  claim if @rules is :custom(custom) {
    x_holds = any set in custom.x_sets { holds_all(position.x, set) }
    o_holds = any set in custom.o_sets { holds_all(position.o, set) }
    is_spent = @is_full(position) and not x_holds and not o_holds
    (x_holds and o_holds)
      or ((result == :won_by(:x)) == (x_holds or (is_spent and custom.full_winner == :x))
        and (result == :won_by(:o)) == (o_holds or (is_spent and custom.full_winner == :o))
        and (result == :drawn) == (is_spent and custom.full_winner is none))
  }

  if @has_won(:x, position.x) { return :won_by(:x) }
  if @has_won(:o, position.o) { return :won_by(:o) }
  if @moves(position).is_empty() { @full_outcome() } else { none }
}

// How the game ends if the board fills, and neither player has won by their stones.
pub fn Game.full_outcome(self) -> Outcome {
  claim if @rules is :built_in(_) { result == :drawn }

  if @rules is :custom(custom) and custom.full_winner is some(player) { return :won_by(player) }
  :drawn
}

pub fn Game.is_hex(self) -> Bool { @rules is :built_in(built_in) and built_in.kind == :hex }

// Returns the game in which X has O's goal. A built-in game is its own mirror.
pub fn Game.mirror(self) -> Game {
  match @rules {
    :built_in(_) => self
    :custom(custom) => Game { board: @board, rules: :custom(custom.swapped()) }
  }
}

// Returns the position in which X stands as `player` does in this one. For O, it's a position of
// the mirror.
pub fn Game.seen_by(self, player: Player, position: Position) -> Position {
  if player == :x { return position }
  if @rules is :built_in(built_in) and built_in.kind == :hex {
    return Position { x: built_in.transposed(position.o), o: built_in.transposed(position.x) }
  }

  Position { x: position.o, o: position.x }
}

pub fn Game.has_won(self, player: Player, stones: Stones) -> Bool {
  claim never panics
  claim terminates

  // A built-in game is won by a straight run that's long enough, or in Hex by a chain.
  claim if @rules is :built_in(built_in) and built_in.is_on_board(stones) {
    result
      == if built_in.kind == :hex {
        built_in.has_path(player, stones)
      } else {
        built_in.has_line(stones)
      }
  }

  match @rules {
    :built_in(built_in) => built_in.has_won(player, stones)
    :custom(custom) => custom.has_won(player, stones)
  }
}
