// What a region's codes mean.
part of ranking

// How many stones a stack has, by its digit.
spec fn height_of(digit: Int) -> Int {
  claim result >= 0

  if digit <= 0 { 0 } else { 1 + height_of((digit - 1) / 2) }
}

proof fn height_is_a_logarithm(digit: Int, height: Int) {
  require digit >= 0, 0 <= height <= 9
  claim (height_of(digit) <= height) == (digit + 1 < 2 << height)

  if digit > 0 and height > 0 { height_is_a_logarithm((digit - 1) / 2, height - 1) }
}

// Here and below, the code's lowest digit is for the stack `first`.
spec fn stones_of(board: Board, code: Int, first: Int, end: Int) -> Int {
  require 0 <= first <= end <= board.stack_count()
  decreases end - first
  claim result >= 0

  if first == end { return 0 }
  radix = board.stack_states(first)
  stones_of(board, code / radix, first + 1, end) + height_of(code % radix)
}

spec fn digit_of(board: Board, code: Int, first: Int, stack: Int) -> Int {
  require 0 <= first <= stack < board.stack_count(), code >= 0
  decreases stack - first
  claim 0 <= result < board.stack_states(stack)

  radix = board.stack_states(first)
  if first == stack { code % radix } else { digit_of(board, code / radix, first + 1, stack) }
}

proof fn stones_fit_their_stacks(board: Board, code: Int, first: Int, end: Int) {
  spec cells = board.stack_start(end) - board.stack_start(first)

  require 0 <= first <= end <= board.stack_count(), code >= 0
  decreases end - first

  claim stones_of(board, code, first, end) <= cells
  claim if every stack in first..end {
    height_of(digit_of(board, code, first, stack)) >= board.stack_height(stack)
  } {
    stones_of(board, code, first, end) == cells
  }

  if first == end { return }
  radix = board.stack_states(first)
  height_is_a_logarithm(code % radix, board.stack_height(first))
  stones_fit_their_stacks(board, code / radix, first + 1, end)
}

spec fn owner_at_level(digit: Int, level: Int) -> Player? {
  claim (result is not none) == (0 <= level < height_of(digit))

  if digit <= 0 { return none }
  if level != height_of(digit) - 1 { return owner_at_level((digit - 1) / 2, level) }
  if digit % 2 == 1 { :x } else { :o }
}

// Whose stone the code has on this cell.
spec fn owner_in(board: Board, code: Int, first: Int, cell: Int) -> Player? {
  decreases board.stack_count() - first

  if not (0 <= first < board.stack_count()) { return none }
  radix = board.stack_states(first)
  if cell >= board.stack_start(first + 1) { return owner_in(board, code / radix, first + 1, cell) }
  owner_at_level(code % radix, cell - board.stack_start(first))
}

pub spec fn Region.first_cell(self) -> Int { @game.board.stack_start(@first_stack) }

pub spec fn Region.end_cell(self) -> Int { @game.board.stack_start(@end_stack) }

pub spec fn Region.has_cell(self, cell: Int) -> Bool { @first_cell() <= cell < @end_cell() }

spec fn Region.owner(self, rank: Int, cell: Int) -> Player? {
  require 0 <= rank < @size()

  if not @has_cell(cell) { return none }
  owner_in(@game.board, @codes.item_by_rank[rank], @first_stack, cell)
}

spec fn shows(position: Position, cell: Int, owner: Player?) -> Bool {
  has_bit(position.x, cell) == (owner == :x) and has_bit(position.o, cell) == (owner == :o)
}

spec fn agree(a: Position, b: Position, cell: Int) -> Bool {
  has_bit(a.x, cell) == has_bit(b.x, cell) and has_bit(a.o, cell) == has_bit(b.o, cell)
}

// The code gives the position's stones, from this stack to the end of the region.
spec fn Region.encodes(self, position: Position, code: Int, from: Int) -> Bool {
  require 0 <= from <= @end_stack

  every cell in @game.board.stack_start(from)..@end_cell() {
    shows(position, cell, owner_in(@game.board, code, from, cell))
  }
}

spec fn is_a_stack(position: Position, bottom: Int, height: Int) -> Bool {
  every cell in bottom..bottom + height {
    if position.is_taken(cell) {
      (cell == bottom or position.is_taken(cell - 1))
        and has_bit(position.x, cell) != has_bit(position.o, cell)
    }
  }
}

proof fn a_digit_extends_a_code(
  region: Region,
  position: Position,
  stack: Int,
  code: Int,
  digit: Int,
) {
  spec board = region.game.board
  spec radix = board.stack_states(stack)
  spec height = board.stack_height(stack)
  spec bottom = board.stack_start(stack)

  require region.first_stack <= stack < region.end_stack
  require 0 <= code < board.fillings(stack + 1, region.end_stack), 0 <= digit < radix

  claim 0 <= code * radix
    and code * radix + digit < board.fillings(stack, region.end_stack) <= 1 << 32
  claim every cell in bottom..region.end_cell() {
    owner_in(board, code * radix + digit, stack, cell)
      == if cell < bottom + height {
        owner_at_level(digit, cell - bottom)
      } else {
        owner_in(board, code, stack + 1, cell)
      }
  }

  claim if region.game.is_valid(position) { is_a_stack(position, bottom, height) }

  a_part_has_fewer_fillings(board, stack, region.end_stack)
}
