// Numbers a game's positions from 0 with no gaps, so that a table of them needs no keys.
//
// The board is cut into a small inner region and an outer one. Positions with the same outer stones
// make a block, and a move in the outer region takes a whole block to another, item for item.
import ./game { Game, Position }

// Enough that a block's setup is cheap, and few enough that most moves are between blocks.
const min_block_size = 200

pub data Ranking { inner: Region, outer: Region }

pub fn Ranking.new(game: Game) -> Ranking {
  var cut = 1
  while cut < game.stack_count() and game.stack_states().pow(cut) < min_block_size { cut += 1 }
  Ranking { inner: Region.new(game, 0, cut), outer: Region.new(game, cut, game.stack_count()) }
}

pub fn Ranking.rank(self, position: Position) -> Int {
  @outer.rank(position) * @inner.size() + @inner.rank(position)
}

// All the ways to fill some of the board's stacks, ranked by their number of stones. Those with the
// same number make a layer, and every move leads to the next layer.
//
// A filling's code has a digit for each stack. An empty stack is 0, and a stone on top of the digit
// d makes it 2d + 1 for X or 2d + 2 for O.
pub type Region {
  first_stack: Int,
  end_stack: Int,
  stack_height: Int,
  radix: u32,
  code_by_rank: List<u32>,
  rank_by_code: List<u32>,
  layer_starts: List<Int>,
}

fn Region.new(game: Game, first_stack: Int, end_stack: Int) -> Region {
  radix = u32(game.stack_states())
  size = game.stack_states().pow(end_stack - first_stack)
  cell_count = (end_stack - first_stack) * game.stack_height()

  // This is a counting sort of the codes.
  var stone_counts = List.filled(size, u8(0)), layer_starts = List.filled(cell_count + 2, 0)
  for code in 0..size {
    stone_counts[code] = stone_counts[code / radix] + u8(stones_in(u32(code) % radix))
    layer_starts[stone_counts[code] + 1] += 1
  }

  for layer in 1..layer_starts.size { layer_starts[layer] += layer_starts[layer - 1] }

  var next_rank = copy layer_starts
  var code_by_rank = List.filled(size, u32(0)), rank_by_code = List.filled(size, u32(0))
  for code, layer in stone_counts {
    code_by_rank[next_rank[layer]] = u32(code)
    rank_by_code[code] = u32(next_rank[layer])
    next_rank[layer] += 1
  }

  stack_height = game.stack_height()
  Region { first_stack, end_stack, stack_height, radix, code_by_rank, rank_by_code, layer_starts }
}

inline fn stones_in(digit: u32) -> Int { (digit + 1).bit_width() - 1 }

pub fn Region.size(self) -> Size { @code_by_rank.size }

pub fn Region.layer_count(self) -> Int { @layer_starts.size - 1 }

// The first rank that has this many stones, and the first that has more.
pub fn Region.layer(self, stones: Int) -> (Int, Int) {
  (@layer_starts[stones], @layer_starts[stones + 1])
}

fn Region.rank(self, position: Position) -> Int {
  var code = 0
  for stack in reverse @first_stack..@end_stack {
    var digit = 0
    for level in 0..@stack_height {
      player = position.owner(stack * @stack_height + level) else break
      digit = 2 * digit + 1 + Int(player)
    }

    code = code * @radix + digit
  }

  @rank_by_code[code]
}

// Returns the region's stones, on an otherwise empty board.
pub fn Region.position(self, rank: Int) -> Position {
  var position = Position {}, rest = @code_by_rank[rank]
  for stack in @first_stack..@end_stack {
    digit = rest % @radix
    rest /= @radix

    // Below its leading 1, this has a bit for each stone, which is set for O.
    var owners = digit + 1
    for level in reverse 0..stones_in(digit) {
      cell = stack * @stack_height + level
      position = position.with_stone(if owners & 1 == 0 { :x } else { :o }, cell)
      owners >>= 1
    }
  }

  position
}

// For each stack that has room, calls `visit` with the ranks after X's move and O's move there.
pub inline fn Region.each_move(self, rank: Int, visit: fn(u32, u32)) {
  code = @code_by_rank[rank]
  var rest = code, place = 1
  for _ in @first_stack..@end_stack {
    digit = rest % @radix
    if stones_in(digit) < @stack_height {
      after_x = code + (digit + 1) * place
      visit(@rank_by_code[after_x], @rank_by_code[after_x + place])
    }

    rest /= @radix
    place *= @radix
  }
}
