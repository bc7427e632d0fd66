// Why flooding a bitboard finds just the paths across a Hex board.
part of game

// A chain of these stones joins left to right for X, or bottom to top for O.
pub spec fn Game.has_path(self, player: Player, stones: Stones) -> Bool {
  opaque

  any steps: Int { @has_path_within(player, stones, steps) }
}

spec fn Game.has_path_within(self, player: Player, stones: Stones, steps: Int) -> Bool {
  match player {
    :x => any row in 0..@height { @ends_path(:x, stones, @width - 1, row, steps) }
    :o => any column in 0..@width { @ends_path(:o, stones, column, @height - 1, steps) }
  }
}

// There's a stone here, at most this many steps along a chain from the player's first edge.
spec fn Game.ends_path(
  self,
  player: Player,
  stones: Stones,
  column: Int,
  row: Int,
  steps: Int,
) -> Bool {
  opaque

  decreases steps + 1

  if steps < 0 or not @has_stone(stones, column, row) { return false }
  if (if player == :x { column } else { row }) == 0 { return true }
  @ends_path(player, stones, column, row, steps - 1)
    or @ends_path(player, stones, column, row - 1, steps - 1)
    or @ends_path(player, stones, column, row + 1, steps - 1)
    or @ends_path(player, stones, column - 1, row, steps - 1)
    or @ends_path(player, stones, column + 1, row, steps - 1)
    or @ends_path(player, stones, column - 1, row - 1, steps - 1)
    or @ends_path(player, stones, column + 1, row + 1, steps - 1)
}

spec fn Game.has_stone(self, stones: Stones, column: Int, row: Int) -> Bool {
  0 <= column < @width and 0 <= row < @height and has_bit(stones, column * @height + row)
}

spec fn Game.are_path_ends(self, ends: Stones, stones: Stones, steps: Int) -> Bool {
  @is_on_board(ends) and every column: Int {
    every row: Int {
      @has_stone(ends, column, row) == @ends_path(:x, stones, column, row, steps)
    }
  }
}

proof fn spreading_reaches_the_neighbors(
  game: Game,
  ends: Stones,
  stones: Stones,
  column: Int,
  row: Int,
) {
  require game.is_on_board(ends), 0 <= column < game.width, 0 <= row < game.height

  spec touches = game.has_stone(ends, column, row - 1)
    or game.has_stone(ends, column, row + 1)
    or game.has_stone(ends, column - 1, row)
    or game.has_stone(ends, column + 1, row)
    or game.has_stone(ends, column - 1, row - 1)
    or game.has_stone(ends, column + 1, row + 1)
  claim game.has_stone(game.spread(ends, stones), column, row)
    == (game.has_stone(ends, column, row) or (game.has_stone(stones, column, row) and touches))

  // No shift wraps from the top of one column to the bottom of the next.
  the_bottom_row_is_row_zero(game, column, row)
  the_bottom_row_is_row_zero(game, column - 1, row)
  the_bottom_row_is_row_zero(game, column, row + 1)
  the_bottom_row_is_row_zero(game, column + 1, row + 1)
  the_bottom_row_is_row_zero(game, column + 1, 0)
  the_bottom_row_is_row_zero(game, column + 2, 0)
}

proof fn the_bottom_row_is_row_zero(game: Game, column: Int, row: Int) {
  claim game.has_stone(game.bottom_row, column, row) == (0 <= column < game.width and row == 0)
}

proof fn spreading_extends_paths(game: Game, ends: Stones, stones: Stones, steps: Int) {
  require game.is_on_board(stones), steps >= 0, game.are_path_ends(ends, stones, steps)
  claim game.are_path_ends(game.spread(ends, stones), stones, steps + 1)

  prove every column: Int {
    every row: Int {
      game.has_stone(game.spread(ends, stones), column, row)
        == game.ends_path(:x, stones, column, row, steps + 1)
    }
  } by {
    if 0 <= column < game.width and 0 <= row < game.height {
      spreading_reaches_the_neighbors(game, ends, stones, column, row)
    }
  }
}

proof fn a_settled_flood_stays(game: Game, ends: Stones, stones: Stones, steps: Int, later: Int) {
  require game.is_on_board(stones), 0 <= steps <= later, game.are_path_ends(ends, stones, steps)
  require game.spread(ends, stones) == ends
  decreases later
  claim game.are_path_ends(ends, stones, later)

  if later == steps { return }
  a_settled_flood_stays(game, ends, stones, steps, later - 1)
  spreading_extends_paths(game, ends, stones, later - 1)
}

proof fn more_steps_lose_no_path(game: Game, stones: Stones, steps: Int, more: Int) {
  require steps <= more, game.has_path_within(:x, stones, steps)
  decreases more - steps
  claim game.has_path_within(:x, stones, more)

  if more > steps { more_steps_lose_no_path(game, stones, steps, more - 1) }
}

proof fn a_settled_flood_decides(game: Game, ends: Stones, stones: Stones, steps: Int) {
  spec first = (game.width - 1) * game.height

  require game.is_on_board(stones), steps >= 0, game.are_path_ends(ends, stones, steps)
  require game.spread(ends, stones) == ends

  claim (ends >> first != 0) == game.has_path(:x, stones)

  prove every row in 0..64 {
    has_bit(ends >> first, row) == game.has_stone(ends, game.width - 1, row)
  }

  prove (ends >> first != 0) == game.has_path_within(:x, stones, steps)
  prove every other: Int {
    if game.has_path_within(:x, stones, other) { game.has_path_within(:x, stones, steps) }
  } by {
    if other < steps {
      more_steps_lose_no_path(game, stones, other, steps)
    } else {
      a_settled_flood_stays(game, ends, stones, steps, other)
    }
  }
}

proof fn transposing_turns_path_ends(game: Game, stones: Stones, steps: Int) {
  require game.width == game.height
  decreases steps + 1
  claim every column: Int {
    every row: Int {
      game.ends_path(:o, stones, column, row, steps)
        == game.ends_path(:x, game.transposed(stones), row, column, steps)
    }
  }

  if steps >= 0 { transposing_turns_path_ends(game, stones, steps - 1) }
}

proof fn transposing_turns_paths(game: Game, stones: Stones) {
  require game.width == game.height
  claim game.has_path(:o, stones) == game.has_path(:x, game.transposed(stones))

  prove every steps: Int {
    game.has_path_within(:o, stones, steps)
      == game.has_path_within(:x, game.transposed(stones), steps)
  } by {
    transposing_turns_path_ends(game, stones, steps)
  }
}
