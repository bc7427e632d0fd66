// Why shifting a bitboard finds the straight runs, and none that wrap around an edge.
part of family

// A run's length, and the step from each of its stones to the next.
spec data Line { right: Int, up: Int, length: Int }

pub spec fn Family.has_line(self, stones: Stones) -> Bool {
  opaque

  @has_line_like(stones, Line { right: 0, up: 1, length: @run })
    or @has_line_like(stones, Line { right: 1, up: 0, length: @run })
    or @has_line_like(stones, Line { right: 1, up: 1, length: @run })
    or @has_line_like(stones, Line { right: 1, up: -1, length: @run })
}

spec fn Family.has_line_like(self, stones: Stones, line: Line) -> Bool {
  any cell in 0..64 { @ends_line(stones, cell / @height, cell % @height, line) }
}

spec fn Family.ends_line(self, stones: Stones, column: Int, row: Int, line: Line) -> Bool {
  decreases line.length

  if not (0 <= column < @width and 0 <= row < @height) { return false }
  if not has_bit(stones, column * @height + row) { return false }
  shorter = Line { ..line, length: line.length - 1 }
  line.length <= 1 or @ends_line(stones, column - line.right, row - line.up, shorter)
}

pub spec fn Family.is_on_board(self, stones: Stones) -> Bool {
  every cell in @cell_count()..64 { not has_bit(stones, cell) }
}

spec fn Family.are_line_ends(self, ends: Stones, stones: Stones, line: Line) -> Bool {
  not @is_on_board(stones) or every cell in 0..64 {
    has_bit(ends, cell) == @ends_line(stones, cell / @height, cell % @height, line)
  }
}

spec fn Family.stepped(self, stones: Stones, line: Line) -> Stones {
  raised = if line.up == 0 { stones } else if line.up == 1 { @up(stones) } else { @down(stones) }
  if line.right == 1 { @right(raised) } else { raised }
}

proof fn a_step_moves_each_stone(family: Family, stones: Stones, line: Line, cell: Int) {
  spec column = cell / family.height - line.right
  spec row = cell % family.height - line.up
  spec from = column * family.height + row

  require 0 <= cell < family.cell_count(), 0 <= line.right <= 1, -line.right <= line.up <= 1

  claim has_bit(family.stepped(stones, line), cell)
    == (column >= 0 and 0 <= row < family.height and has_bit(stones, from))

  claim if column >= 0 and 0 <= row < family.height {
    0 <= from < 64 and from / family.height == column and from % family.height == row
  }
}

proof fn a_step_extends_lines(family: Family, ends: Stones, stones: Stones, line: Line) {
  spec longer = Line { ..line, length: line.length + 1 }
  spec next = stones & family.stepped(ends, line)

  require family.are_line_ends(ends, stones, line)
  require line.length >= 1, 0 <= line.right <= 1, -line.right <= line.up <= 1

  claim family.are_line_ends(next, stones, longer)

  if not family.is_on_board(stones) { return }
  prove every cell in 0..64 {
    has_bit(next, cell)
      == family.ends_line(stones, cell / family.height, cell % family.height, longer)
  } by {
    if cell < family.cell_count() { a_step_moves_each_stone(family, ends, line, cell) }
  }
}

proof fn a_line_has_an_end(family: Family, ends: Stones, stones: Stones, line: Line) {
  require family.are_line_ends(ends, stones, line)
  claim if family.is_on_board(stones) { (ends != 0) == family.has_line_like(stones, line) }
}
