// Its columns have 3, 0, 2 and 1 cells, and the third has a hole in its middle.
fn ragged(drops: Bool) -> Board {
  holes = [(1, 0), (1, 1), (1, 2), (2, 1), (3, 0), (3, 1)]
  Board.new(4, 3, drops, holes.map(((column, row)) => Place { column, row }))
}

test "cells are numbered up each column, and holes are passed over" {
  board = ragged(drops: each(false, true))
  expect board.places.map(place => (place.column, place.row))
    == [(0, 0), (0, 1), (0, 2), (2, 0), (2, 2), (3, 2)]
  expect board.index_of(Place { column: 2, row: 2 }) == 4
  expect board.index_of(Place { column: each(-1, 1, 2, 4), row: 1 }) is none
}

test "a stack is a column that has cells if stones drop, and otherwise a cell" {
  (drops, heights, positions) = each((true, "3 2 1", 15 * 7 * 3), (false, "1 1 1 1 1 1", 729))
  board = ragged(drops)
  expect List.filled_by(board.stack_count(), stack => "{board.stack_height(stack)}").join(" ")
    == heights
  expect board.has_more_positions_than(positions - 1)
  expect not board.has_more_positions_than(positions)
}

test "the largest boards have too many positions, and counting them doesn't overflow" {
  expect Board.new(9, 9, drops: each(false, true)).has_more_positions_than(1 << 32)
}
