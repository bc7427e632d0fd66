// Who has won in the built-in games, on bitboards.
part proofs/lines, proofs/paths

import ./board { Side }
import ./game { Cell, Stones, cell_bit, stones_on_the_board_are_small }
import ./player { Player }

pub type Kind =
  | row   // a stone goes on any empty cell, and a straight run wins
  | drop  // the same, but a stone falls to the bottom of its column
  | hex   // X joins left to right, and O joins top to bottom

// One built-in game, as its name gives it. The Board has the same size and dropping, and a claim on
// Game keeps the two in step. They're here too because the solver asks `has_won` about every set of
// stones, and a few plain numbers are all that its shifts and its proofs need. The kind also picks
// the game's title.
pub type BuiltIn {
  pub readonly kind: Kind,
  pub readonly width: Side,
  pub readonly height: Side,
  pub readonly run: Side,  // The fewest stones that can win.
  bottom_row: Stones,
} where width * height <= 32
  claim if @kind == :hex { @width == @height }
  claim every cell in 0..64 {
    has_bit(@bottom_row, cell) == (cell < @width * @height and cell % @height == 0)
  }

pub fn BuiltIn.new(kind: Kind, width: Side, height: Side, run: Side) -> BuiltIn {
  require width * height <= 32, kind != :hex or width == height
  claim (result.kind, result.width, result.height, result.run) == (kind, width, height, run)

  var bottom_row: Stones = 0
  for column in 0..width { bottom_row |= cell_bit(column * height) }

  BuiltIn { kind, width, height, run, bottom_row }
}

pub fn BuiltIn.cell_count(self) -> Int { @width * @height }

fn BuiltIn.cell_number(self, column: Int, row: Int) -> Cell { column * @height + row }

pub fn BuiltIn.transposed(self, stones: Stones) -> Stones {
  require @width == @height
  claim never panics
  claim every cell in 0..64 {
    has_bit(result, cell) == (cell < @cell_count() and has_bit(stones, @transposed_cell(cell)))
  }

  var mirrored: Stones = 0
  for cell in 0..@cell_count() {
    invariant every other in 0..64 {
      from = @transposed_cell(other)
      has_bit(mirrored, other) == (from < cell and has_bit(stones, from))
    }

    proof transposing_undoes_itself(self)
    prove @transposed_cell(cell) == cell % @height * @height + cell / @height

    if stones & cell_bit(cell) == 0 { continue }
    mirrored |= cell_bit(@cell_number(column: cell % @height, row: cell / @height))
  }

  mirrored
}

pub fn BuiltIn.has_won(self, player: Player, stones: Stones) -> Bool {
  claim never panics
  claim terminates

  // Except in Hex, a player has won just when they have a straight run that's long enough.
  claim if @kind != :hex and @is_on_board(stones) { result == @has_line(stones) }

  // In Hex, it's just when a chain of their stones joins their two edges.
  claim if @kind == :hex and @is_on_board(stones) { result == @has_path(player, stones) } by {
    transposing_turns_paths(self, stones)
  }

  match @kind {
    :row | :drop => @has_run(stones)
    :hex => @joins_left_to_right(if player == :x { stones } else { @transposed(stones) })
  }
}

// Each pass keeps the stones that end a run which is one longer, in each of four directions.
fn BuiltIn.has_run(self, stones: Stones) -> Bool {
  claim if @is_on_board(stones) { result == @has_line(stones) }

  var upward = stones, across = stones, rising = stones, falling = stones
  for length in 1..@run {
    // Each set has the stones that end a run of this length.
    invariant @are_line_ends(upward, stones, Line { right: 0, up: 1, length })
      and @are_line_ends(across, stones, Line { right: 1, up: 0, length })

    // The diagonals work in the same way.
    invariant @are_line_ends(rising, stones, Line { right: 1, up: 1, length })
      and @are_line_ends(falling, stones, Line { right: 1, up: -1, length })

    // A stone ends a longer run just when it's one step on from the end of a run.
    proof {
      a_step_extends_lines(self, upward, stones, Line { right: 0, up: 1, length })
      a_step_extends_lines(self, across, stones, Line { right: 1, up: 0, length })
      a_step_extends_lines(self, rising, stones, Line { right: 1, up: 1, length })
      a_step_extends_lines(self, falling, stones, Line { right: 1, up: -1, length })
    }

    upward = stones & @up(upward)
    across = stones & @right(across)
    rising = stones & @right(@up(rising))
    falling = stones & @right(@down(falling))
  }

  proof {
    a_line_has_an_end(self, upward, stones, Line { right: 0, up: 1, length: @run })
    a_line_has_an_end(self, across, stones, Line { right: 1, up: 0, length: @run })
    a_line_has_an_end(self, rising, stones, Line { right: 1, up: 1, length: @run })
    a_line_has_an_end(self, falling, stones, Line { right: 1, up: -1, length: @run })
  }

  upward | across | rising | falling != 0
}

// Floods from the left column.
fn BuiltIn.joins_left_to_right(self, stones: Stones) -> Bool {
  claim if @is_on_board(stones) { result == @has_path(:x, stones) }

  var reached = stones & (cell_bit(@height) - 1)
  spec var steps = 0
  loop {
    invariant 0 <= steps <= reached
    invariant if @is_on_board(stones) { @are_path_ends(reached, stones, steps) }
    decreases u64.max_value() - reached

    grown = @spread(reached, stones)
    if grown == reached { break }
    proof if @is_on_board(stones) { spreading_extends_paths(self, reached, stones, steps) }
    spec steps += 1
    reached = grown
  }

  proof if @is_on_board(stones) {
    stones_on_the_board_are_small(reached, @cell_count())
    a_settled_flood_decides(self, reached, stones, steps)
  }

  reached >> @cell_number(@width - 1, 0) != 0
}

// Adds the stones that touch those reached. A hexagon touches the four cells beside it, and two on
// the rising diagonal.
inline fn BuiltIn.spread(self, reached: Stones, stones: Stones) -> Stones {
  (above, below) = (reached | @up(reached), reached | @down(reached))
  reached | (stones & (above | below | @right(above) | @left(below)))
}

inline fn BuiltIn.up(self, stones: Stones) -> Stones { (stones <<% 1) & ~@bottom_row }
inline fn BuiltIn.down(self, stones: Stones) -> Stones { (stones & ~@bottom_row) >> 1 }
inline fn BuiltIn.right(self, stones: Stones) -> Stones { stones <<% @height }
inline fn BuiltIn.left(self, stones: Stones) -> Stones { stones >> @height }
