// Why flooding a bitboard finds just the paths across a Hex board.
part of family

// A chain of these stones joins left to right for X, or bottom to top for O.
pub spec fn Family.has_path(self, player: Player, stones: Stones) -> Bool {
  opaque

  any steps: Int { @has_path_within(player, stones, steps) }
}

spec fn Family.has_path_within(self, player: Player, stones: Stones, steps: Int) -> Bool {
  match player {
    :x => any row in 0..@height { @ends_path(:x, stones, @width - 1, row, steps) }
    :o => any column in 0..@width { @ends_path(:o, stones, column, @height - 1, steps) }
  }
}

// There's a stone here, at most this many steps along a chain from the player's first edge.
spec fn Family.ends_path(
  self,
  player: Player,
  stones: Stones,
  column: Int,
  row: Int,
  steps: Int,
) -> Bool {
  opaque

  decreases steps + 1

  if steps < 0 or not @has_stone(stones, column, row) { return false }
  if (if player == :x { column } else { row }) == 0 { return true }
  @ends_path(player, stones, column, row, steps - 1)
    or @ends_path(player, stones, column, row - 1, steps - 1)
    or @ends_path(player, stones, column, row + 1, steps - 1)
    or @ends_path(player, stones, column - 1, row, steps - 1)
    or @ends_path(player, stones, column + 1, row, steps - 1)
    or @ends_path(player, stones, column - 1, row - 1, steps - 1)
    or @ends_path(player, stones, column + 1, row + 1, steps - 1)
}

spec fn Family.has_stone(self, stones: Stones, column: Int, row: Int) -> Bool {
  0 <= column < @width and 0 <= row < @height and has_bit(stones, column * @height + row)
}

spec fn Family.are_path_ends(self, ends: Stones, stones: Stones, steps: Int) -> Bool {
  @is_on_board(ends) and every column: Int {
    every row: Int {
      @has_stone(ends, column, row) == @ends_path(:x, stones, column, row, steps)
    }
  }
}

proof fn spreading_reaches_the_neighbors(
  family: Family,
  ends: Stones,
  stones: Stones,
  column: Int,
  row: Int,
) {
  require family.is_on_board(ends), 0 <= column < family.width, 0 <= row < family.height

  spec touches = family.has_stone(ends, column, row - 1)
    or family.has_stone(ends, column, row + 1)
    or family.has_stone(ends, column - 1, row)
    or family.has_stone(ends, column + 1, row)
    or family.has_stone(ends, column - 1, row - 1)
    or family.has_stone(ends, column + 1, row + 1)
  claim family.has_stone(family.spread(ends, stones), column, row)
    == (family.has_stone(ends, column, row) or (family.has_stone(stones, column, row) and touches))

  // No shift wraps from the top of one column to the bottom of the next.
  the_bottom_row_is_row_zero(family, column, row)
  the_bottom_row_is_row_zero(family, column - 1, row)
  the_bottom_row_is_row_zero(family, column, row + 1)
  the_bottom_row_is_row_zero(family, column + 1, row + 1)
  the_bottom_row_is_row_zero(family, column + 1, 0)
  the_bottom_row_is_row_zero(family, column + 2, 0)
}

proof fn the_bottom_row_is_row_zero(family: Family, column: Int, row: Int) {
  claim family.has_stone(family.bottom_row, column, row)
    == (0 <= column < family.width and row == 0)
}

proof fn spreading_extends_paths(family: Family, ends: Stones, stones: Stones, steps: Int) {
  require family.is_on_board(stones), steps >= 0, family.are_path_ends(ends, stones, steps)
  claim family.are_path_ends(family.spread(ends, stones), stones, steps + 1)

  prove every column: Int {
    every row: Int {
      family.has_stone(family.spread(ends, stones), column, row)
        == family.ends_path(:x, stones, column, row, steps + 1)
    }
  } by {
    if 0 <= column < family.width and 0 <= row < family.height {
      spreading_reaches_the_neighbors(family, ends, stones, column, row)
    }
  }
}

proof fn a_settled_flood_stays(
  family: Family,
  ends: Stones,
  stones: Stones,
  steps: Int,
  later: Int,
) {
  require family.is_on_board(stones), 0 <= steps <= later, family.are_path_ends(ends, stones, steps)
  require family.spread(ends, stones) == ends
  decreases later
  claim family.are_path_ends(ends, stones, later)

  if later == steps { return }
  a_settled_flood_stays(family, ends, stones, steps, later - 1)
  spreading_extends_paths(family, ends, stones, later - 1)
}

proof fn more_steps_lose_no_path(family: Family, stones: Stones, steps: Int, more: Int) {
  require steps <= more, family.has_path_within(:x, stones, steps)
  decreases more - steps
  claim family.has_path_within(:x, stones, more)

  if more > steps { more_steps_lose_no_path(family, stones, steps, more - 1) }
}

proof fn a_settled_flood_decides(family: Family, ends: Stones, stones: Stones, steps: Int) {
  spec first = (family.width - 1) * family.height

  require family.is_on_board(stones), steps >= 0, family.are_path_ends(ends, stones, steps)
  require family.spread(ends, stones) == ends

  claim (ends >> first != 0) == family.has_path(:x, stones)

  prove every row in 0..64 {
    has_bit(ends >> first, row) == family.has_stone(ends, family.width - 1, row)
  }

  prove (ends >> first != 0) == family.has_path_within(:x, stones, steps)
  prove every other: Int {
    if family.has_path_within(:x, stones, other) { family.has_path_within(:x, stones, steps) }
  } by {
    if other < steps {
      more_steps_lose_no_path(family, stones, other, steps)
    } else {
      a_settled_flood_stays(family, ends, stones, steps, other)
    }
  }
}

// Numbers that are off the board stay as they are.
pub spec fn Family.transposed_cell(self, cell: Int) -> Int {
  opaque

  require @width == @height
  claim if 0 <= cell < @cell_count() { 0 <= result < @cell_count() } else { result == cell }

  if 0 <= cell < @cell_count() { cell % @height * @height + cell / @height } else { cell }
}

pub proof fn transposing_undoes_itself(family: Family) {
  require family.width == family.height
  claim every cell in 0..64 { family.transposed_cell(family.transposed_cell(cell)) == cell }
}

proof fn transposing_turns_path_ends(family: Family, stones: Stones, steps: Int) {
  require family.width == family.height
  decreases steps + 1
  claim every column: Int {
    every row: Int {
      family.ends_path(:o, stones, column, row, steps)
        == family.ends_path(:x, family.transposed(stones), row, column, steps)
    }
  }

  if steps >= 0 { transposing_turns_path_ends(family, stones, steps - 1) }
}

proof fn transposing_turns_paths(family: Family, stones: Stones) {
  require family.width == family.height
  claim family.has_path(:o, stones) == family.has_path(:x, family.transposed(stones))

  prove every steps: Int {
    family.has_path_within(:o, stones, steps)
      == family.has_path_within(:x, family.transposed(stones), steps)
  } by {
    transposing_turns_path_ends(family, stones, steps)
  }
}
