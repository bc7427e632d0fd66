// Numbers a game's positions from 0 with no gaps, so that a table of them needs no keys.
//
// The board is cut into a small inner region and an outer one. Positions with the same outer stones
// make a block, and a move in the outer region takes a whole block to another, item for item.
part proofs/codes

import ./counting_sort { Order }
import ./game { Game, Position, Side }
import ./player { Player }

// Enough that a block's setup is cheap, and few enough that most moves are between blocks.
const min_block_size = 200

pub data Ranking { inner: Region, outer: Region }

pub fn Ranking.new(game: Game) -> Ranking {
  var cut = 1
  while cut < game.stack_count() and game.stack_states().pow(cut) < min_block_size { cut += 1 }
  Ranking { inner: Region.new(game, 0, cut), outer: Region.new(game, cut, game.stack_count()) }
}

pub fn Ranking.rank(self, position: Position) -> Int {
  @outer.rank(position) * @inner.size() + @inner.rank(position)
}

// All the ways to fill some of the board's stacks, ranked by their number of stones. Those with the
// same number make a layer, and every move leads to the next layer.
//
// A filling's code has a digit for each stack. An empty stack is 0, and a stone on top of the digit
// d makes it 2d + 1 for X or 2d + 2 for O.
pub type Region {
  pub readonly game: Game,
  first_stack: Size,
  end_stack: Size,
  stack_height: Side,
  radix: u32,
  codes: Order,
}
  claim @first_stack <= @end_stack and @end_stack * @stack_height <= @game.cell_count()
  claim @stack_height == @game.stack_height()
  claim @radix == (2 << @stack_height) - 1 and 3 <= @radix <= 1023
  claim @codes.keys.size == Int(@radix).power(@end_stack - @first_stack)
    and @codes.keys.size <= 1 << 32
  claim every code, stones in @codes.keys { stones == stones_of(code, @radix) }
  claim @codes.layer_starts.size == (@end_stack - @first_stack) * @stack_height + 2

fn Region.new(game: Game, first_stack: Int, end_stack: Int) -> Region {
  require 0 <= first_stack <= end_stack <= game.stack_count()
  claim result.game == game
  claim result.first_stack == first_stack and result.end_stack == end_stack

  (radix, stack_height) = (u32(game.stack_states()), game.stack_height())
  stacks = end_stack - first_stack
  proof power_grows_with_exponent(radix, stacks, game.stack_count())
  prove Int(radix).power(stacks) <= game.position_count()
  prove stacks * stack_height <= 32

  var stone_counts = List.filled(Int(radix).pow(stacks), u8(0))
  for code in 1..stone_counts.size {
    invariant every done in 0..code {
      stone_counts[done] == stones_of(done, radix) and stone_counts[done] <= stacks * stack_height
    }

    proof stones_fit_their_stacks(code, radix, stacks, stack_height)
    stone_counts[code] = stone_counts[code / radix] + u8(stones_in(u32(code) % radix))
  }

  codes = Order.new(stone_counts, layer_count: stacks * stack_height + 1)
  Region { game, first_stack, end_stack, stack_height, radix, codes }
}

inline fn stones_in(digit: u32) -> Int {
  claim if digit < 1023 { result == height_of(digit) }

  stones = (digit + 1).bit_width() - 1
  proof if digit < 1023 {
    height_is_a_logarithm(digit, stones)
    height_is_a_logarithm(digit, max(stones - 1, 0))
  }

  stones
}

pub fn Region.size(self) -> Size { @codes.item_by_rank.size }

pub fn Region.layer_count(self) -> Int { @codes.layer_starts.size - 1 }

// The first rank that has this many stones, and the first that has more.
pub fn Region.layer(self, stones: Int) -> (Int, Int) {
  (@codes.layer_starts[stones], @codes.layer_starts[stones + 1])
}

fn Region.rank(self, position: Position) -> Int {
  claim never panics
  claim 0 <= result < @size()
  claim if @game.is_valid(position) {
    @encodes(position, @codes.item_by_rank[result], from: @first_cell())
  }

  var code = 0
  for stack in reverse @first_stack..@end_stack {
    invariant 0 <= code < Int(@radix).power(@end_stack - stack)
    invariant if @game.is_valid(position) { @encodes(position, code, from: stack * @stack_height) }

    proof stack_is_on_the_board(self, stack)
    digit = stack_digit(position, stack * @stack_height, @stack_height)
    proof a_digit_extends_a_code(self, position, stack, code, digit)
    code = code * @radix + digit
  }

  @codes.rank_by_item[code]
}

fn stack_digit(position: Position, bottom: Size, height: Side) -> Int {
  require bottom + height <= 32
  claim never panics
  claim 0 <= result < (2 << height) - 1
  claim if is_a_stack(position, bottom, height) {
    every cell in bottom..bottom + height { shows(position, cell, stone_at(result, cell - bottom)) }
  }

  var digit = 0
  for level in 0..height {
    invariant 0 <= digit < (2 << level) - 1 and height_of(digit) == level
    invariant if is_a_stack(position, bottom, height) {
      every cell in bottom..bottom + level { shows(position, cell, stone_at(digit, cell - bottom)) }
    }

    player = position.owner(bottom + level) else {
      prove every cell in bottom + level..bottom + height {
        if is_a_stack(position, bottom, height) { not position.is_taken(cell) }
      }

      break
    }

    digit = 2 * digit + 1 + Int(player)
  }

  digit
}

// Returns the region's stones, on an otherwise empty board.
pub fn Region.position(self, rank: Int) -> Position {
  require 0 <= rank < @size()
  claim never panics
  claim every cell in 0..64 { shows(result, cell, @owner(rank, cell)) }

  var position = Position {}, rest = @codes.item_by_rank[rank]
  for stack in @first_stack..@end_stack {
    spec done = stack * @stack_height

    invariant every cell in 0..64 {
      shows(position, cell, if cell < done { @owner(rank, cell) } else { none })
    }

    invariant every cell in done..@end_cell() { @owner(rank, cell) == @owner_in(rest, cell - done) }

    proof stack_is_on_the_board(self, stack)
    proof height_is_a_logarithm(rest % @radix, @stack_height)
    prove every cell in done..done + @stack_height {
      @owner(rank, cell) == stone_at(rest % @radix, cell - done)
    }

    position = with_stack(position, stack * @stack_height, rest % @radix)
    rest /= @radix
  }

  position
}

fn with_stack(below: Position, bottom: Size, digit: u32) -> Position {
  proved require digit < 1023 and bottom + height_of(digit) <= 32
  proved require every cell in bottom..64 { not below.is_taken(cell) }
  claim never panics
  claim every cell in 0..bottom { agree(result, below, cell) }
  claim every cell in bottom..64 { shows(result, cell, stone_at(digit, cell - bottom)) }

  var position = below, rest = digit
  for level in reverse 0..stones_in(digit) {
    invariant height_of(rest) == level
    invariant every cell in bottom..bottom + level {
      stone_at(rest, cell - bottom) == stone_at(digit, cell - bottom)
    }

    invariant every cell in 0..bottom + level { agree(position, below, cell) }
    invariant every cell in bottom + level..64 {
      shows(position, cell, stone_at(digit, cell - bottom))
    }

    position = position.with_stone(if rest % 2 == 1 { :x } else { :o }, bottom + level)
    rest = (rest - 1) / 2
  }

  position
}

// For each stack that has room, calls `visit` with the ranks after X's move and O's move there.
pub inline fn Region.each_move(self, rank: Int, visit: fn(u32, u32)) {
  code = @codes.item_by_rank[rank]
  var rest = code, place = 1
  for _ in @first_stack..@end_stack {
    digit = rest % @radix
    if stones_in(digit) < @stack_height {
      after_x = code + (digit + 1) * place
      visit(@codes.rank_by_item[after_x], @codes.rank_by_item[after_x + place])
    }

    rest /= @radix
    place *= @radix
  }
}
