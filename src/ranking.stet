// Numbers a game's positions from 0 with no gaps, so that a table of them needs no keys.
//
// The board is cut into a small inner region and an outer one. Positions with the same outer stones
// make a block, and a move in the outer region takes a whole block to another, item for item.
part proofs/codes, proofs/ranking

import ./board { Board, Side, a_part_has_fewer_fillings, fillings_multiply }
import ./counting_sort { Order }
import ./game { Cell, Game, Position, same_cells_same_stones }
import ./player { Player }

// Enough that a block's setup is cheap, and few enough that most moves are between blocks.
const min_block_size = 200

pub type Ranking { pub readonly inner: Region, pub readonly outer: Region }
  claim @inner.game == @outer.game and @inner.end_cell() == @outer.first_cell()
  claim @inner.first_cell() == 0 and @outer.end_cell() == @inner.game.cell_count()
  claim @outer.size() * @inner.size() == @inner.game.position_count()

pub fn Ranking.new(game: Game) -> Ranking {
  claim never panics
  claim result.inner.game == game

  stacks = game.board.stack_count()
  var cut = 1
  while cut < stacks and count_fillings(game, 0, cut) < min_block_size { cut += 1 }
  proof fillings_multiply(game.board, 0, cut, stacks)
  Ranking { inner: Region.new(game, 0, cut), outer: Region.new(game, cut, stacks) }
}

pub fn Ranking.rank(self, position: Position) -> Int {
  spec size = @inner.size()
  claim never panics

  // No two positions share a rank, since a rank gives its position back.
  claim 0 <= result < @inner.game.position_count() and result / size < @outer.size()
  claim if @inner.game.is_valid(position) { @position(result / size, result % size) == position }

  (block, offset) = (@outer.rank(position), @inner.rank(position))
  proof if @inner.game.is_valid(position) {
    same_cells_same_stones(@position(block, offset).x, position.x)
    same_cells_same_stones(@position(block, offset).o, position.o)
  }

  block * @inner.size() + offset
}

// All the ways to fill some of the board's stacks, ranked by their number of stones. Those with the
// same number make a layer, and every move leads to the next layer.
//
// A filling's code has a digit for each stack. An empty stack is 0, and a stone on top of the digit
// d makes it 2d + 1 for X or 2d + 2 for O.
pub type Region { pub readonly game: Game, first_stack: Size, end_stack: Size, codes: Order }
  claim @first_stack <= @end_stack <= @game.board.stack_count()
  claim @codes.keys.size == @game.board.fillings(@first_stack, @end_stack)
    and @codes.keys.size <= 1 << 32
  claim every code, stones in @codes.keys {
    stones == stones_of(@game.board, code, @first_stack, @end_stack)
  }
  claim @codes.layer_starts.size
    == @game.board.stack_start(@end_stack) - @game.board.stack_start(@first_stack) + 2

fn Region.new(game: Game, first_stack: Int, end_stack: Int) -> Region {
  require 0 <= first_stack <= end_stack <= game.board.stack_count()
  claim never panics
  claim result.game == game
  claim result.first_stack == first_stack and result.end_stack == end_stack

  board = game.board
  var stone_counts: List<u8> = [0]
  for stack in reverse first_stack..end_stack {
    invariant stone_counts.size == board.fillings(stack, end_stack)
    invariant every code, stones in stone_counts {
      stones == stones_of(board, code, stack, end_stack)
        and stones <= board.stack_start(end_stack) - board.stack_start(stack)
    }

    radix = board.stack_states(stack)
    stone_counts = List.filled_by(count_fillings(game, stack, end_stack), code => {
      stone_counts[code / radix] + u8(stones_in(u32(code % radix)))
    })
  }

  cells = board.stack_start(end_stack) - board.stack_start(first_stack)
  Region { game, first_stack, end_stack, codes: Order.new(stone_counts, layer_count: cells + 1) }
}

fn count_fillings(game: Game, first_stack: Int, end_stack: Int) -> Int {
  require 0 <= first_stack <= end_stack <= game.board.stack_count()
  claim never panics
  claim result == game.board.fillings(first_stack, end_stack) and result <= 1 << 32

  proof a_part_has_fewer_fillings(game.board, first_stack, end_stack)
  game.board.count_fillings(first_stack, end_stack) else panic("the game is too large")
}

inline fn stones_in(digit: u32) -> Int {
  require digit < 1023
  claim result == height_of(digit)

  (digit + 1).bit_width() - 1
}

pub fn Region.size(self) -> Size { @codes.item_by_rank.size }

pub fn Region.layer_count(self) -> Int { @codes.layer_starts.size - 1 }

// The first rank that has this many stones, and the first that has more.
pub fn Region.layer(self, stones: Int) -> (Int, Int) {
  require 0 <= stones < @layer_count()

  (@codes.layer_starts[stones], @codes.layer_starts[stones + 1])
}

fn Region.rank(self, position: Position) -> Int {
  claim never panics
  claim 0 <= result < @size()
  claim if @game.is_valid(position) {
    @encodes(position, @codes.item_by_rank[result], from: @first_stack)
  }

  board = @game.board
  var code = 0
  for stack in reverse @first_stack..@end_stack {
    invariant if @game.is_valid(position) { @encodes(position, code, from: stack) }

    digit = stack_digit(position, board.stack_start(stack), board.stack_height(stack))
    proof a_digit_extends_a_code(self, position, stack, code, digit)
    code = code * board.stack_states(stack) + digit
  }

  @codes.rank_by_item[code]
}

fn stack_digit(position: Position, bottom: Size, height: Side) -> Int {
  require bottom + height <= 32
  claim never panics
  claim 0 <= result < (2 << height) - 1
  claim if is_a_stack(position, bottom, height) {
    every cell in bottom..bottom + height {
      shows(position, cell, owner_at_level(result, cell - bottom))
    }
  }

  var digit = 0
  for level in 0..height {
    invariant 0 <= digit < (2 << level) - 1 and height_of(digit) == level

    player = position.owner(bottom + level) else break
    digit = 2 * digit + 1 + Int(player)
  }

  digit
}

// Returns the region's stones, on an otherwise empty board.
pub fn Region.position(self, rank: Int) -> Position {
  require 0 <= rank < @size()
  claim never panics
  claim every cell in 0..64 { shows(result, cell, @owner(rank, cell)) }

  board = @game.board
  var position = Position {}, rest = @codes.item_by_rank[rank]
  for stack in @first_stack..@end_stack {
    spec done = board.stack_start(stack)

    invariant every cell in 0..64 {
      shows(position, cell, if cell < done { @owner(rank, cell) } else { none })
    }

    invariant every cell in done..@end_cell() {
      @owner(rank, cell) == owner_in(board, rest, stack, cell)
    }

    radix = u32(board.stack_states(stack))
    proof height_is_a_logarithm(rest % radix, board.stack_height(stack))

    position = with_stack(position, board.stack_start(stack), rest % radix)
    rest /= radix
  }

  position
}

fn with_stack(below: Position, bottom: Size, digit: u32) -> Position {
  proved require digit < 1023 and bottom + height_of(digit) <= 32
  proved require every cell in bottom..64 { not below.is_taken(cell) }
  claim never panics
  claim every cell in 0..bottom { agree(result, below, cell) }
  claim every cell in bottom..64 { shows(result, cell, owner_at_level(digit, cell - bottom)) }

  var position = below, rest = digit
  for level in reverse 0..stones_in(digit) {
    invariant height_of(rest) == level
    invariant every cell in bottom..bottom + level {
      owner_at_level(rest, cell - bottom) == owner_at_level(digit, cell - bottom)
    }

    invariant every cell in 0..bottom + level { agree(position, below, cell) }
    invariant every cell in bottom + level..64 {
      shows(position, cell, owner_at_level(digit, cell - bottom))
    }

    position = position.with_stone(if rest % 2 == 1 { :x } else { :o }, bottom + level)
    rest = (rest - 1) / 2
  }

  position
}

// A move in a region: the rank before it, and the ranks after X makes it and after O does.
pub data Move { before: u32, after_x: u32, after_o: u32, cell: ProofOnly<Cell> }

// Returns a move for each stack that has room.
pub fn Region.moves(self, rank: Int) -> List<Move> {
  require 0 <= rank < @size()
  claim never panics
  claim @has_moves(result, rank, rank + 1)

  board = @game.board
  (code, ranks) = (@codes.item_by_rank[rank], @codes.rank_by_item[..])
  var moves = List<Move>(), rest = code, place = 1
  moves.reserve(@end_stack - @first_stack)
  for stack in @first_stack..@end_stack {
    invariant place == board.fillings(@first_stack, stack)
    invariant every later in stack..@end_stack {
      digit_of(board, code, @first_stack, later) == digit_of(board, rest, stack, later)
    }

    invariant every move in moves { move.before == rank and @allows(move) }
    invariant every cell: Cell {
      if cell < board.stack_start(stack) and @is_move(rank, cell) {
        any move in moves { move.cell == cell }
      }
    }

    proof a_stack_has_one_move(self, rank, stack)
    proof fillings_multiply(board, @first_stack, stack, stack + 1)
    proof a_part_has_fewer_fillings(board, @first_stack, stack + 1)
    radix = u32(board.stack_states(stack))
    digit = rest % radix
    prove digit == digit_of(board, code, @first_stack, stack)
    if stones_in(digit) < board.stack_height(stack) {
      proof a_code_follows_a_move(self, rank, stack, :x)
      proof a_code_follows_a_move(self, rank, stack, :o)
      after_x = code + (digit + 1) * place
      moves.push(Move {
        before: u32(rank),
        after_x: ranks[after_x],
        after_o: ranks[after_x + place],
        cell: proof_only(@top(rank, stack)),
      })
    }

    rest /= radix
    place *= radix
  }

  moves
}
