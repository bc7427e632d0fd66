// Numbers a game's positions from 0 with no gaps, so that a table of them needs no keys.
//
// The board is cut into a small inner region and an outer one. Positions with the same outer stones
// make a block, and a move in the outer region takes a whole block to another, item for item.
part proofs/ranking

import ./counting_sort { Order }
import ./game { Game, Position }

// Enough that a block's setup is cheap, and few enough that most moves are between blocks.
const min_block_size = 200

pub data Ranking { inner: Region, outer: Region }

pub fn Ranking.new(game: Game) -> Ranking {
  var cut = 1
  while cut < game.stack_count() and game.stack_states().pow(cut) < min_block_size { cut += 1 }
  Ranking { inner: Region.new(game, 0, cut), outer: Region.new(game, cut, game.stack_count()) }
}

pub fn Ranking.rank(self, position: Position) -> Int {
  @outer.rank(position) * @inner.size() + @inner.rank(position)
}

// All the ways to fill some of the board's stacks, ranked by their number of stones. Those with the
// same number make a layer, and every move leads to the next layer.
//
// A filling's code has a digit for each stack. An empty stack is 0, and a stone on top of the digit
// d makes it 2d + 1 for X or 2d + 2 for O.
pub type Region { first_stack: Int, end_stack: Int, stack_height: Int, radix: u32, codes: Order }

fn Region.new(game: Game, first_stack: Int, end_stack: Int) -> Region {
  require 0 <= first_stack <= end_stack <= game.stack_count()

  (radix, stack_height) = (u32(game.stack_states()), game.stack_height())
  stacks = end_stack - first_stack
  proof power_grows_with_exponent(radix, stacks, game.stack_count())
  prove Int(radix).power(stacks) <= game.position_count()
  prove stacks * stack_height <= 32

  var stone_counts = List.filled(Int(radix).pow(stacks), u8(0))
  for code in 1..stone_counts.size {
    invariant every done in 0..code {
      stone_counts[done] == stones_of(done, radix) and stone_counts[done] <= stacks * stack_height
    }

    proof stones_fit_their_stacks(code, radix, stacks, stack_height)
    stone_counts[code] = stone_counts[code / radix] + u8(stones_in(u32(code) % radix))
  }

  codes = Order.new(stone_counts, layer_count: stacks * stack_height + 1)
  Region { first_stack, end_stack, stack_height, radix, codes }
}

inline fn stones_in(digit: u32) -> Int {
  claim if digit < 1023 { result == height_of(digit) }

  stones = (digit + 1).bit_width() - 1
  proof if digit < 1023 {
    height_is_a_logarithm(digit, stones)
    height_is_a_logarithm(digit, max(stones - 1, 0))
  }

  stones
}

pub fn Region.size(self) -> Size { @codes.item_by_rank.size }

pub fn Region.layer_count(self) -> Int { @codes.layer_starts.size - 1 }

// The first rank that has this many stones, and the first that has more.
pub fn Region.layer(self, stones: Int) -> (Int, Int) {
  (@codes.layer_starts[stones], @codes.layer_starts[stones + 1])
}

fn Region.rank(self, position: Position) -> Int {
  var code = 0
  for stack in reverse @first_stack..@end_stack {
    var digit = 0
    for level in 0..@stack_height {
      player = position.owner(stack * @stack_height + level) else break
      digit = 2 * digit + 1 + Int(player)
    }

    code = code * @radix + digit
  }

  @codes.rank_by_item[code]
}

// Returns the region's stones, on an otherwise empty board.
pub fn Region.position(self, rank: Int) -> Position {
  var position = Position {}, rest = @codes.item_by_rank[rank]
  for stack in @first_stack..@end_stack {
    digit = rest % @radix
    rest /= @radix

    // Below its leading 1, this has a bit for each stone, which is set for O.
    var owners = digit + 1
    for level in reverse 0..stones_in(digit) {
      cell = stack * @stack_height + level
      position = position.with_stone(if owners & 1 == 0 { :x } else { :o }, cell)
      owners >>= 1
    }
  }

  position
}

// For each stack that has room, calls `visit` with the ranks after X's move and O's move there.
pub inline fn Region.each_move(self, rank: Int, visit: fn(u32, u32)) {
  code = @codes.item_by_rank[rank]
  var rest = code, place = 1
  for _ in @first_stack..@end_stack {
    digit = rest % @radix
    if stones_in(digit) < @stack_height {
      after_x = code + (digit + 1) * place
      visit(@codes.rank_by_item[after_x], @codes.rank_by_item[after_x + place])
    }

    rest /= @radix
    place *= @radix
  }
}
