// Why shifting a bitboard finds the straight runs, and none that wrap around an edge.
part of game

// A run's length, and the step from each of its stones to the next.
spec data Line { right: Int, up: Int, length: Int }

pub spec fn Game.has_line(self, stones: Stones) -> Bool {
  opaque

  @has_line_like(stones, Line { right: 0, up: 1, length: @run })
    or @has_line_like(stones, Line { right: 1, up: 0, length: @run })
    or @has_line_like(stones, Line { right: 1, up: 1, length: @run })
    or @has_line_like(stones, Line { right: 1, up: -1, length: @run })
}

spec fn Game.has_line_like(self, stones: Stones, line: Line) -> Bool {
  any cell in 0..64 { @ends_line(stones, cell / @height, cell % @height, line) }
}

spec fn Game.ends_line(self, stones: Stones, column: Int, row: Int, line: Line) -> Bool {
  decreases line.length

  if not (0 <= column < @width and 0 <= row < @height) { return false }
  if not has_bit(stones, column * @height + row) { return false }
  shorter = Line { ..line, length: line.length - 1 }
  line.length <= 1 or @ends_line(stones, column - line.right, row - line.up, shorter)
}

pub spec fn Game.is_on_board(self, stones: Stones) -> Bool {
  every cell in @cell_count()..64 { not has_bit(stones, cell) }
}

spec fn Game.are_line_ends(self, ends: Stones, stones: Stones, line: Line) -> Bool {
  not @is_on_board(stones) or every cell in 0..64 {
    has_bit(ends, cell) == @ends_line(stones, cell / @height, cell % @height, line)
  }
}

spec fn Game.stepped(self, stones: Stones, line: Line) -> Stones {
  raised = if line.up == 0 { stones } else if line.up == 1 { @up(stones) } else { @down(stones) }
  if line.right == 1 { @right(raised) } else { raised }
}

proof fn a_step_moves_each_stone(game: Game, stones: Stones, line: Line, cell: Int) {
  spec column = cell / game.height - line.right
  spec row = cell % game.height - line.up
  spec from = column * game.height + row

  require 0 <= cell < game.cell_count(), 0 <= line.right <= 1, -line.right <= line.up <= 1

  claim has_bit(game.stepped(stones, line), cell)
    == (column >= 0 and 0 <= row < game.height and has_bit(stones, from))

  claim if column >= 0 and 0 <= row < game.height {
    0 <= from < 64 and from / game.height == column and from % game.height == row
  }
}

proof fn a_step_extends_lines(game: Game, ends: Stones, stones: Stones, line: Line) {
  spec longer = Line { ..line, length: line.length + 1 }
  spec next = stones & game.stepped(ends, line)

  require game.are_line_ends(ends, stones, line)
  require line.length >= 1, 0 <= line.right <= 1, -line.right <= line.up <= 1

  claim game.are_line_ends(next, stones, longer)

  if not game.is_on_board(stones) { return }
  prove every cell in 0..64 {
    has_bit(next, cell) == game.ends_line(stones, cell / game.height, cell % game.height, longer)
  } by {
    if cell < game.cell_count() { a_step_moves_each_stone(game, ends, line, cell) }
  }
}

proof fn a_line_has_an_end(game: Game, ends: Stones, stones: Stones, line: Line) {
  require game.are_line_ends(ends, stones, line)
  claim if game.is_on_board(stones) { (ends != 0) == game.has_line_like(stones, line) }
}
