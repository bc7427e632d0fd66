// Why flooding a bitboard finds just the paths across a Hex board.
part of built_in

// A chain of these stones joins left to right for X, or bottom to top for O.
pub spec fn BuiltIn.has_path(self, player: Player, stones: Stones) -> Bool {
  opaque

  any steps: Int { @has_path_within(player, stones, steps) }
}

spec fn BuiltIn.has_path_within(self, player: Player, stones: Stones, steps: Int) -> Bool {
  match player {
    :x => any row in 0..@height { @ends_path(:x, stones, @width - 1, row, steps) }
    :o => any column in 0..@width { @ends_path(:o, stones, column, @height - 1, steps) }
  }
}

// There's a stone here, at most this many steps along a chain from the player's first edge.
spec fn BuiltIn.ends_path(
  self,
  player: Player,
  stones: Stones,
  column: Int,
  row: Int,
  steps: Int,
) -> Bool {
  opaque

  decreases steps + 1

  if steps < 0 or not @has_stone(stones, column, row) { return false }
  if (if player == :x { column } else { row }) == 0 { return true }
  @ends_path(player, stones, column, row, steps - 1)
    or @ends_path(player, stones, column, row - 1, steps - 1)
    or @ends_path(player, stones, column, row + 1, steps - 1)
    or @ends_path(player, stones, column - 1, row, steps - 1)
    or @ends_path(player, stones, column + 1, row, steps - 1)
    or @ends_path(player, stones, column - 1, row - 1, steps - 1)
    or @ends_path(player, stones, column + 1, row + 1, steps - 1)
}

spec fn BuiltIn.has_stone(self, stones: Stones, column: Int, row: Int) -> Bool {
  0 <= column < @width and 0 <= row < @height and has_bit(stones, column * @height + row)
}

spec fn BuiltIn.are_path_ends(self, ends: Stones, stones: Stones, steps: Int) -> Bool {
  @is_on_board(ends) and every column: Int {
    every row: Int {
      @has_stone(ends, column, row) == @ends_path(:x, stones, column, row, steps)
    }
  }
}

proof fn spreading_reaches_the_neighbors(
  built_in: BuiltIn,
  ends: Stones,
  stones: Stones,
  column: Int,
  row: Int,
) {
  require built_in.is_on_board(ends), 0 <= column < built_in.width, 0 <= row < built_in.height

  spec touches = built_in.has_stone(ends, column, row - 1)
    or built_in.has_stone(ends, column, row + 1)
    or built_in.has_stone(ends, column - 1, row)
    or built_in.has_stone(ends, column + 1, row)
    or built_in.has_stone(ends, column - 1, row - 1)
    or built_in.has_stone(ends, column + 1, row + 1)
  claim built_in.has_stone(built_in.spread(ends, stones), column, row)
    == (built_in.has_stone(ends, column, row)
      or (built_in.has_stone(stones, column, row) and touches))

  // No shift wraps from the top of one column to the bottom of the next.
  the_bottom_row_is_row_zero(built_in, column, row)
  the_bottom_row_is_row_zero(built_in, column - 1, row)
  the_bottom_row_is_row_zero(built_in, column, row + 1)
  the_bottom_row_is_row_zero(built_in, column + 1, row + 1)
  the_bottom_row_is_row_zero(built_in, column + 1, 0)
  the_bottom_row_is_row_zero(built_in, column + 2, 0)
}

proof fn the_bottom_row_is_row_zero(built_in: BuiltIn, column: Int, row: Int) {
  claim built_in.has_stone(built_in.bottom_row, column, row)
    == (0 <= column < built_in.width and row == 0)
}

proof fn spreading_extends_paths(built_in: BuiltIn, ends: Stones, stones: Stones, steps: Int) {
  require built_in.is_on_board(stones), steps >= 0, built_in.are_path_ends(ends, stones, steps)
  claim built_in.are_path_ends(built_in.spread(ends, stones), stones, steps + 1)

  prove every column: Int {
    every row: Int {
      built_in.has_stone(built_in.spread(ends, stones), column, row)
        == built_in.ends_path(:x, stones, column, row, steps + 1)
    }
  } by {
    if 0 <= column < built_in.width and 0 <= row < built_in.height {
      spreading_reaches_the_neighbors(built_in, ends, stones, column, row)
    }
  }
}

proof fn a_settled_flood_stays(
  built_in: BuiltIn,
  ends: Stones,
  stones: Stones,
  steps: Int,
  later: Int,
) {
  require built_in.is_on_board(stones),
    0 <= steps <= later,
    built_in.are_path_ends(ends, stones, steps)
  require built_in.spread(ends, stones) == ends
  decreases later
  claim built_in.are_path_ends(ends, stones, later)

  if later == steps { return }
  a_settled_flood_stays(built_in, ends, stones, steps, later - 1)
  spreading_extends_paths(built_in, ends, stones, later - 1)
}

proof fn more_steps_lose_no_path(built_in: BuiltIn, stones: Stones, steps: Int, more: Int) {
  require steps <= more, built_in.has_path_within(:x, stones, steps)
  decreases more - steps
  claim built_in.has_path_within(:x, stones, more)

  if more > steps { more_steps_lose_no_path(built_in, stones, steps, more - 1) }
}

proof fn a_settled_flood_decides(built_in: BuiltIn, ends: Stones, stones: Stones, steps: Int) {
  spec first = (built_in.width - 1) * built_in.height

  require built_in.is_on_board(stones), steps >= 0, built_in.are_path_ends(ends, stones, steps)
  require built_in.spread(ends, stones) == ends

  claim (ends >> first != 0) == built_in.has_path(:x, stones)

  prove every row in 0..64 {
    has_bit(ends >> first, row) == built_in.has_stone(ends, built_in.width - 1, row)
  }

  prove (ends >> first != 0) == built_in.has_path_within(:x, stones, steps)
  prove every other: Int {
    if built_in.has_path_within(:x, stones, other) { built_in.has_path_within(:x, stones, steps) }
  } by {
    if other < steps {
      more_steps_lose_no_path(built_in, stones, other, steps)
    } else {
      a_settled_flood_stays(built_in, ends, stones, steps, other)
    }
  }
}

// Numbers that are off the board stay as they are.
pub spec fn BuiltIn.transposed_cell(self, cell: Int) -> Int {
  opaque

  require @width == @height
  claim if 0 <= cell < @cell_count() { 0 <= result < @cell_count() } else { result == cell }

  if 0 <= cell < @cell_count() { cell % @height * @height + cell / @height } else { cell }
}

pub proof fn transposing_undoes_itself(built_in: BuiltIn) {
  require built_in.width == built_in.height
  claim every cell in 0..64 {
    built_in.transposed_cell(built_in.transposed_cell(cell)) == cell
  }
}

proof fn transposing_turns_path_ends(built_in: BuiltIn, stones: Stones, steps: Int) {
  require built_in.width == built_in.height
  decreases steps + 1
  claim every column: Int {
    every row: Int {
      built_in.ends_path(:o, stones, column, row, steps)
        == built_in.ends_path(:x, built_in.transposed(stones), row, column, steps)
    }
  }

  if steps >= 0 { transposing_turns_path_ends(built_in, stones, steps - 1) }
}

proof fn transposing_turns_paths(built_in: BuiltIn, stones: Stones) {
  require built_in.width == built_in.height
  claim built_in.has_path(:o, stones) == built_in.has_path(:x, built_in.transposed(stones))

  prove every steps: Int {
    built_in.has_path_within(:o, stones, steps)
      == built_in.has_path_within(:x, built_in.transposed(stones), steps)
  } by {
    transposing_turns_path_ends(built_in, stones, steps)
  }
}
