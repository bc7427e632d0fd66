// Why shifting a bitboard finds the straight runs, and none that wrap around an edge.
part of built_in

// A run's length, and the step from each of its stones to the next.
spec data Line { right: Int, up: Int, length: Int }

pub spec fn BuiltIn.has_line(self, stones: Stones) -> Bool {
  opaque

  @has_line_like(stones, Line { right: 0, up: 1, length: @run })
    or @has_line_like(stones, Line { right: 1, up: 0, length: @run })
    or @has_line_like(stones, Line { right: 1, up: 1, length: @run })
    or @has_line_like(stones, Line { right: 1, up: -1, length: @run })
}

spec fn BuiltIn.has_line_like(self, stones: Stones, line: Line) -> Bool {
  any cell in 0..64 { @ends_line(stones, cell / @height, cell % @height, line) }
}

spec fn BuiltIn.ends_line(self, stones: Stones, column: Int, row: Int, line: Line) -> Bool {
  decreases line.length

  if not (0 <= column < @width and 0 <= row < @height) { return false }
  if not has_bit(stones, column * @height + row) { return false }
  shorter = Line { ..line, length: line.length - 1 }
  line.length <= 1 or @ends_line(stones, column - line.right, row - line.up, shorter)
}

pub spec fn BuiltIn.is_on_board(self, stones: Stones) -> Bool {
  every cell in @cell_count()..64 { not has_bit(stones, cell) }
}

spec fn BuiltIn.are_line_ends(self, ends: Stones, stones: Stones, line: Line) -> Bool {
  not @is_on_board(stones) or every cell in 0..64 {
    has_bit(ends, cell) == @ends_line(stones, cell / @height, cell % @height, line)
  }
}

spec fn BuiltIn.stepped(self, stones: Stones, line: Line) -> Stones {
  raised = if line.up == 0 { stones } else if line.up == 1 { @up(stones) } else { @down(stones) }
  if line.right == 1 { @right(raised) } else { raised }
}

proof fn a_step_moves_each_stone(built_in: BuiltIn, stones: Stones, line: Line, cell: Int) {
  spec column = cell / built_in.height - line.right
  spec row = cell % built_in.height - line.up
  spec from = column * built_in.height + row

  require 0 <= cell < built_in.cell_count(), 0 <= line.right <= 1, -line.right <= line.up <= 1

  claim has_bit(built_in.stepped(stones, line), cell)
    == (column >= 0 and 0 <= row < built_in.height and has_bit(stones, from))

  claim if column >= 0 and 0 <= row < built_in.height {
    0 <= from < 64 and from / built_in.height == column and from % built_in.height == row
  }
}

proof fn a_step_extends_lines(built_in: BuiltIn, ends: Stones, stones: Stones, line: Line) {
  spec longer = Line { ..line, length: line.length + 1 }
  spec next = stones & built_in.stepped(ends, line)

  require built_in.are_line_ends(ends, stones, line)
  require line.length >= 1, 0 <= line.right <= 1, -line.right <= line.up <= 1

  claim built_in.are_line_ends(next, stones, longer)

  if not built_in.is_on_board(stones) { return }
  prove every cell in 0..64 {
    has_bit(next, cell)
      == built_in.ends_line(stones, cell / built_in.height, cell % built_in.height, longer)
  } by {
    if cell < built_in.cell_count() { a_step_moves_each_stone(built_in, ends, line, cell) }
  }
}

proof fn a_line_has_an_end(built_in: BuiltIn, ends: Stones, stones: Stones, line: Line) {
  require built_in.are_line_ends(ends, stones, line)
  claim if built_in.is_on_board(stones) { (ends != 0) == built_in.has_line_like(stones, line) }
}
