// The board games, on bitboards. Nothing here knows whose turn it is, since an auction decides
// that.
part proofs/game, proofs/lines, proofs/paths

import ./player { Player }

// A row's number is one digit.
pub type Side = Int where 1 <= it <= 9

// Cells are numbered up each column, from the bottom left.
pub type Cell = Int where 0 <= it < 32

// A set of cells, with a bit for each.
pub type Stones = u64

const max_positions = 1 << 32

pub type Kind =
  | row   // a stone goes on any empty cell, and a straight run wins
  | drop  // the same, but a stone falls to the bottom of its column
  | hex   // X joins left to right, and O joins top to bottom

pub data Position { x: Stones = 0, o: Stones = 0 }

pub type Outcome = won_by(Player) | drawn

pub table GameError | message: Str {
  run_too_long      | "a run that long doesn't fit on the board"
  uneven_hex        | "a Hex board has equal sides"
  too_large         | "the game has more than 2^32 positions, which is too many to solve"
}

pub type Game {
  pub readonly kind: Kind,
  pub readonly width: Side,
  pub readonly height: Side,
  pub readonly run: Side,  // The fewest stones that can win.
  bottom_row: Stones,
} where width * height <= 32
  claim if @kind == :hex { @width == @height }
  claim count_positions(@kind, @width, @height) <= max_positions
  claim every cell in 0..64 {
    has_bit(@bottom_row, cell) == (cell < @width * @height and cell % @height == 0)
  }

pub fn Game.new(kind: Kind, width: Side, height: Side, run: Side) -> Game {
  claim if succeeds {
    (result.kind, result.width, result.height, result.run) == (kind, width, height, run)
  }

  // A game is only refused for the reason that's given.
  claim if fails GameError.run_too_long { run > width and run > height }
  claim if fails GameError.uneven_hex { kind == :hex and not (width == height == run) }
  claim if fails GameError.too_large {
    width * height > 32 or count_positions(kind, width, height) > 1 << 32
  }

  if run > max(width, height) { fail GameError.run_too_long }
  if kind == :hex and (width != run or height != run) { fail GameError.uneven_hex }
  if width * height > 32 { fail GameError.too_large }
  if count_positions(kind, width, height) > max_positions { fail GameError.too_large }

  var bottom_row: Stones = 0
  for column in 0..width {
    prove every cell in column * height..column * height + height {
      cell % height == cell - column * height
    }

    bottom_row |= stone_at(column * height)
  }

  Game { kind, width, height, run, bottom_row }
}

// Either player may win any number of auctions, so this counts every way to fill the board.
fn count_positions(kind: Kind, width: Side, height: Side) -> Int {
  require width * height <= 32
  claim never panics

  if kind == :drop { ((2 << height) - 1).pow(width) } else { Int(3).pow(width * height) }
}

pub inline fn stone_at(cell: Cell) -> Stones { u64(1) << cell }

pub fn Position.owner(self, cell: Cell) -> Player? {
  claim (result == :x) == has_bit(@x, cell)
  claim (result is not none) == @is_taken(cell)

  if @x & stone_at(cell) != 0 { :x } else if @o & stone_at(cell) != 0 { :o } else { none }
}

pub fn Position.with_stone(self, player: Player, cell: Cell) -> Position {
  claim every other in 0..64 {
    has_bit(result.x, other) == (has_bit(@x, other) or (other == cell and player == :x))
      and has_bit(result.o, other) == (has_bit(@o, other) or (other == cell and player == :o))
  }

  match player {
    :x => Position { x: @x | stone_at(cell), o: @o }
    :o => Position { x: @x, o: @o | stone_at(cell) }
  }
}

pub fn Game.cell_count(self) -> Int { @width * @height }

pub fn Game.cell_at(self, column: Int, row: Int) -> Cell { column * @height + row }

// A stack is a series of cells that fill in order. It's a column if stones drop, and otherwise one
// cell, so that all the games share their moves and their ranking.
pub fn Game.stack_height(self) -> Side {
  if @kind == :drop { @height } else { 1 }
}

pub fn Game.stack_count(self) -> Int {
  claim result >= 1 and result * @stack_height() == @cell_count()

  @cell_count() / @stack_height()
}

// The number of ways to fill one stack, in part or in whole.
pub fn Game.stack_states(self) -> Int { (2 << @stack_height()) - 1 }

pub fn Game.position_count(self) -> Int {
  claim never panics
  claim terminates
  claim result == @stack_states().power(@stack_count()) and result <= 1 << 32

  count_positions(@kind, @width, @height)
}

// Whether a stone on this cell would be at the bottom of its stack, or on top of another.
fn Game.is_supported(self, position: Position, cell: Cell) -> Bool {
  cell % @stack_height() == 0 or position.owner(cell - 1) is not none
}

// The cells where the next stone may go, if the game isn't over.
pub fn Game.moves(self, position: Position) -> List<Cell> {
  claim never panics
  claim every cell: Cell { result.has(cell) == @is_move(position, cell) }
  claim result.is_empty() == @is_full(position)

  // Any empty cell will do, except that a stone that drops needs the floor or a stone under it.
  claim every cell: Cell {
    floats = @kind == :drop and cell % @height > 0 and not position.is_taken(cell - 1)
    result.has(cell) == (cell < @width * @height and not position.is_taken(cell) and not floats)
  }

  var moves = List<Cell>()
  for cell in 0..@cell_count() {
    if position.owner(cell) is none and @is_supported(position, cell) { moves.push(cell) }
  }

  moves
}

// Returns none while the game goes on.
pub fn Game.outcome(self, position: Position) -> Outcome? {
  claim never panics
  claim terminates
  claim result == @ending(position)
  claim if result is none { not @is_full(position) }

  if @has_won(:x, position.x) { return :won_by(:x) }
  if @has_won(:o, position.o) { return :won_by(:o) }
  if @moves(position).is_empty() { :drawn } else { none }
}

// Returns the position in which X stands as `player` does in this one.
pub fn Game.seen_by(self, player: Player, position: Position) -> Position {
  if player == :x { return position }
  match @kind {
    :row | :drop => Position { x: position.o, o: position.x }
    :hex => Position { x: @transposed(position.o), o: @transposed(position.x) }
  }
}

fn Game.transposed(self, stones: Stones) -> Stones {
  require @width == @height
  claim never panics
  claim every cell in 0..64 {
    has_bit(result, cell) == (cell < @cell_count() and has_bit(stones, @transposed_cell(cell)))
  }

  var mirrored: Stones = 0
  for cell in 0..@cell_count() {
    invariant every other in 0..64 {
      from = @transposed_cell(other)
      has_bit(mirrored, other) == (from < cell and has_bit(stones, from))
    }

    proof transposing_undoes_itself(self)
    prove @transposed_cell(cell) == cell % @height * @height + cell / @height

    if stones & stone_at(cell) == 0 { continue }
    mirrored |= stone_at(@cell_at(column: cell % @height, row: cell / @height))
  }

  mirrored
}

pub fn Game.has_won(self, player: Player, stones: Stones) -> Bool {
  claim never panics
  claim terminates

  // Except in Hex, a player has won just when they have a straight run that's long enough.
  claim if @kind != :hex and @is_on_board(stones) { result == @has_line(stones) }

  // In Hex, it's just when a chain of their stones joins their two edges.
  claim if @kind == :hex and @is_on_board(stones) { result == @has_path(player, stones) } by {
    transposing_turns_paths(self, stones)
  }

  match @kind {
    :row | :drop => @has_run(stones)
    :hex => @joins_left_to_right(if player == :x { stones } else { @transposed(stones) })
  }
}

// Each pass keeps the stones that end a run which is one longer, in each of four directions.
fn Game.has_run(self, stones: Stones) -> Bool {
  claim if @is_on_board(stones) { result == @has_line(stones) }

  var upward = stones, across = stones, rising = stones, falling = stones
  for length in 1..@run {
    // Each set has the stones that end a run of this length.
    invariant @are_line_ends(upward, stones, Line { right: 0, up: 1, length })
    invariant @are_line_ends(across, stones, Line { right: 1, up: 0, length })

    // The diagonals work in the same way.
    invariant @are_line_ends(rising, stones, Line { right: 1, up: 1, length })
      and @are_line_ends(falling, stones, Line { right: 1, up: -1, length })

    // A stone ends a longer run just when it's one step on from the end of a run.
    proof {
      a_step_extends_lines(self, upward, stones, Line { right: 0, up: 1, length })
      a_step_extends_lines(self, across, stones, Line { right: 1, up: 0, length })
      a_step_extends_lines(self, rising, stones, Line { right: 1, up: 1, length })
      a_step_extends_lines(self, falling, stones, Line { right: 1, up: -1, length })
    }

    upward = stones & @up(upward)
    across = stones & @right(across)
    rising = stones & @right(@up(rising))
    falling = stones & @right(@down(falling))
  }

  proof {
    a_line_has_an_end(self, upward, stones, Line { right: 0, up: 1, length: @run })
    a_line_has_an_end(self, across, stones, Line { right: 1, up: 0, length: @run })
    a_line_has_an_end(self, rising, stones, Line { right: 1, up: 1, length: @run })
    a_line_has_an_end(self, falling, stones, Line { right: 1, up: -1, length: @run })
  }

  upward | across | rising | falling != 0
}

// Floods from the left column.
fn Game.joins_left_to_right(self, stones: Stones) -> Bool {
  claim if @is_on_board(stones) { result == @has_path(:x, stones) }

  var reached = stones & (stone_at(@height) - 1)
  spec var steps = 0
  loop {
    invariant 0 <= steps <= reached
    invariant if @is_on_board(stones) { @are_path_ends(reached, stones, steps) }
    decreases u64.max_value() - reached

    grown = @spread(reached, stones)
    if grown == reached { break }
    proof if @is_on_board(stones) { spreading_extends_paths(self, reached, stones, steps) }
    spec steps += 1
    reached = grown
  }

  proof if @is_on_board(stones) {
    stones_on_the_board_are_small(self, reached)
    a_settled_flood_decides(self, reached, stones, steps)
  }

  reached >> @cell_at(@width - 1, 0) != 0
}

// Adds the stones that touch those reached. A hexagon touches the four cells beside it, and two on
// the rising diagonal.
inline fn Game.spread(self, reached: Stones, stones: Stones) -> Stones {
  (above, below) = (reached | @up(reached), reached | @down(reached))
  reached | (stones & (above | below | @right(above) | @left(below)))
}

inline fn Game.up(self, stones: Stones) -> Stones { (stones <<% 1) & ~@bottom_row }
inline fn Game.down(self, stones: Stones) -> Stones { (stones & ~@bottom_row) >> 1 }
inline fn Game.right(self, stones: Stones) -> Stones { stones <<% @height }
inline fn Game.left(self, stones: Stones) -> Stones { stones >> @height }
