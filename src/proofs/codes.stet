// What a region's codes mean.
part of ranking

// How many stones a stack has, by its digit.
spec fn height_of(digit: Int) -> Int {
  claim result >= 0

  if digit <= 0 { 0 } else { 1 + height_of((digit - 1) / 2) }
}

proof fn height_is_a_logarithm(digit: Int, height: Int) {
  require digit >= 0, 0 <= height <= 9
  claim (height_of(digit) <= height) == (digit + 1 < 2 << height)

  if digit > 0 and height > 0 { height_is_a_logarithm((digit - 1) / 2, height - 1) }
}

spec fn stones_of(code: Int, radix: Int) -> Int {
  require radix >= 2
  decreases code
  claim result >= 0

  if code <= 0 { 0 } else { stones_of(code / radix, radix) + height_of(code % radix) }
}

spec fn digit_of(code: Int, radix: Int, place: Int) -> Int {
  require radix >= 2, code >= 0
  decreases place
  claim 0 <= result < radix

  if place <= 0 { code % radix } else { digit_of(code / radix, radix, place - 1) }
}

proof fn stones_fit_their_stacks(code: Int, radix: Int, stacks: Int, height: Int) {
  require 1 <= height <= 9, radix == (2 << height) - 1, radix >= 3
  require stacks >= 0, 0 <= code < radix.power(stacks)
  decreases stacks
  claim stones_of(code, radix) <= stacks * height
  claim if every place in 0..stacks { height_of(digit_of(code, radix, place)) >= height } {
    stones_of(code, radix) == stacks * height
  }

  if stacks == 0 { return }
  height_is_a_logarithm(code % radix, height)
  stones_fit_their_stacks(code / radix, radix, stacks - 1, height)
  prove digit_of(code, radix, 0) == code % radix
  prove every place in 0..stacks - 1 {
    digit_of(code / radix, radix, place) == digit_of(code, radix, place + 1)
  }
}

spec fn stone_at(digit: Int, level: Int) -> Player? {
  claim (result is not none) == (0 <= level < height_of(digit))

  if digit <= 0 { return none }
  if level != height_of(digit) - 1 { return stone_at((digit - 1) / 2, level) }
  if digit % 2 == 1 { :x } else { :o }
}

// Whose stone is this many cells after the code's first.
spec fn Region.owner_in(self, code: Int, offset: Int) -> Player? {
  decreases offset

  if offset < @stack_height { return stone_at(code % @radix, offset) }
  @owner_in(code / @radix, offset - @stack_height)
}

pub spec fn Region.first_cell(self) -> Int { @first_stack * @stack_height }

pub spec fn Region.end_cell(self) -> Int { @end_stack * @stack_height }

pub spec fn Region.has_cell(self, cell: Int) -> Bool { @first_cell() <= cell < @end_cell() }

spec fn Region.owner(self, rank: Int, cell: Int) -> Player? {
  require 0 <= rank < @size()

  if @has_cell(cell) { @owner_in(@codes.item_by_rank[rank], cell - @first_cell()) } else { none }
}

spec fn shows(position: Position, cell: Int, owner: Player?) -> Bool {
  has_bit(position.x, cell) == (owner == :x) and has_bit(position.o, cell) == (owner == :o)
}

spec fn agree(a: Position, b: Position, cell: Int) -> Bool {
  has_bit(a.x, cell) == has_bit(b.x, cell) and has_bit(a.o, cell) == has_bit(b.o, cell)
}

// The code gives the position's stones, from this cell to the end of the region.
spec fn Region.encodes(self, position: Position, code: Int, from: Int) -> Bool {
  every cell in from..@end_cell() { shows(position, cell, @owner_in(code, cell - from)) }
}

spec fn is_a_stack(position: Position, bottom: Int, height: Int) -> Bool {
  every cell in bottom..bottom + height {
    if position.is_taken(cell) {
      (cell == bottom or position.is_taken(cell - 1))
        and has_bit(position.x, cell) != has_bit(position.o, cell)
    }
  }
}

proof fn stack_is_on_the_board(region: Region, stack: Int) {
  require region.first_stack <= stack < region.end_stack

  spec height = region.stack_height
  spec bottom = stack * height
  claim 0 <= region.first_cell() <= bottom and bottom + height <= region.end_cell() <= 32
  claim every cell in bottom..bottom + height { cell % height == cell - bottom }
}

proof fn a_digit_extends_a_code(
  region: Region,
  position: Position,
  stack: Int,
  code: Int,
  digit: Int,
) {
  spec radix = Int(region.radix)
  spec height = region.stack_height
  spec bottom = stack * height

  require region.first_stack <= stack < region.end_stack
  require 0 <= code < radix.power(region.end_stack - stack - 1), 0 <= digit < radix

  claim 0 <= code * radix
    and code * radix + digit < radix.power(region.end_stack - stack) <= 1 << 32
  claim every cell in bottom..region.end_cell() {
    region.owner_in(code * radix + digit, cell - bottom)
      == if cell < bottom + height {
        stone_at(digit, cell - bottom)
      } else {
        region.owner_in(code, cell - bottom - height)
      }
  }

  claim if region.game.is_valid(position) { is_a_stack(position, bottom, height) }

  power_grows_with_exponent(radix, region.end_stack - stack, region.end_stack - region.first_stack)
}
