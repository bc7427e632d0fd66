// Why a move between ranks is a move of the game.
part of ranking

pub spec fn Region.is_move(self, rank: Int, cell: Int) -> Bool {
  0 <= rank < @size() and @has_cell(cell) and @game.is_move(@position(rank), cell)
}

pub spec fn Region.is_full(self, rank: Int) -> Bool {
  every cell: Cell { not @is_move(rank, cell) }
}

pub spec fn Region.layer_of(self, rank: Int) -> Int {
  require 0 <= rank < @size()

  @codes.keys[@codes.item_by_rank[rank]]
}

pub spec fn Region.layer_start(self, stones: Int) -> Int {
  require 0 <= stones <= @layer_count()

  @codes.layer_starts[stones]
}

// The move is legal, and its ranks are those that the rules lead to, in the next layer.
pub spec fn Region.allows(self, move: Move) -> Bool {
  @is_move(move.before, move.cell)
    and @leads_to(move, :x, move.after_x)
    and @leads_to(move, :o, move.after_o)
}

pub spec fn Region.leads_to(self, move: Move, player: Player, after: u32) -> Bool {
  move.before < @size()
    and after < @size()
    and @position(after) == @position(move.before).with_stone(player, move.cell)
    and @layer_of(after) == @layer_of(move.before) + 1
}

// These are all the moves from the ranks in `first..end`, and no others.
pub spec fn Region.has_moves(self, moves: [Move], first: Int, end: Int) -> Bool {
  (every move in moves { first <= move.before < end and @allows(move) })
    and every rank in first..end {
      every cell: Cell {
        if @is_move(rank, cell) {
          any move in moves { move.before == rank and move.cell == cell }
        }
      }
    }
}

pub spec fn Ranking.position(self, block: Int, offset: Int) -> Position {
  require 0 <= block < @outer.size(), 0 <= offset < @inner.size()

  (outer, inner) = (@outer.position(block), @inner.position(offset))
  Position { x: outer.x | inner.x, o: outer.o | inner.o }
}

spec fn code_after(board: Board, code: Int, first: Int, stack: Int, player: Player) -> Int {
  require 0 <= first <= stack < board.stack_count(), code >= 0

  code + (digit_of(board, code, first, stack) + 1 + Int(player)) * board.fillings(first, stack)
}

// The cell just above a stack's stones.
spec fn top_of(board: Board, code: Int, first: Int, stack: Int) -> Int {
  require 0 <= first <= stack < board.stack_count(), code >= 0

  board.stack_start(stack) + height_of(digit_of(board, code, first, stack))
}

// A stack's stones are at its bottom.
proof fn a_stack_fills_upward(board: Board, code: Int, first: Int, stack: Int, cell: Int) {
  require 0 <= first <= stack < board.stack_count(), code >= 0
  require board.stack_start(stack) <= cell < board.stack_start(stack + 1)
  decreases stack - first
  claim (owner_in(board, code, first, cell) is not none)
    == (cell < top_of(board, code, first, stack))

  if first < stack {
    a_stack_fills_upward(board, code / board.stack_states(first), first + 1, stack, cell)
  }
}

proof fn a_move_changes_one_digit(board: Board, code: Int, first: Int, stack: Int, player: Player) {
  spec radix = board.stack_states(first)
  spec next = code_after(board, code, first, stack, player)

  require 0 <= first <= stack < board.stack_count(), code >= 0
  require top_of(board, code, first, stack) < board.stack_start(stack + 1)

  claim next > code
  claim if first == stack {
    next / radix == code / radix and next % radix == 2 * (code % radix) + 1 + Int(player)
  } else {
    next / radix == code_after(board, code / radix, first + 1, stack, player)
      and next % radix == code % radix
  }

  height_is_a_logarithm(digit_of(board, code, first, stack), board.stack_height(stack) - 1)
}

proof fn a_move_adds_one_stone(
  board: Board,
  code: Int,
  first: Int,
  stack: Int,
  end: Int,
  player: Player,
) {
  spec next = code_after(board, code, first, stack, player)
  spec top = top_of(board, code, first, stack)

  require 0 <= first <= stack < end <= board.stack_count(), 0 <= code < board.fillings(first, end)
  require top < board.stack_start(stack + 1)
  decreases stack - first

  claim code < next < board.fillings(first, end)
  claim stones_of(board, next, first, end) == stones_of(board, code, first, end) + 1
  claim every cell in 0..32 {
    owner_in(board, next, first, cell)
      == if cell == top { some(player) } else { owner_in(board, code, first, cell) }
  }

  a_move_changes_one_digit(board, code, first, stack, player)
  if first < stack {
    a_move_adds_one_stone(board, code / board.stack_states(first), first + 1, stack, end, player)
  }
}

spec fn Region.top(self, rank: Int, stack: Int) -> Int {
  require 0 <= rank < @size(), @first_stack <= stack < @end_stack

  top_of(@game.board, @codes.item_by_rank[rank], @first_stack, stack)
}

proof fn a_stack_has_one_move(region: Region, rank: Int, stack: Int) {
  spec board = region.game.board

  require 0 <= rank < region.size(), region.first_stack <= stack < region.end_stack

  claim every cell in board.stack_start(stack)..board.stack_start(stack + 1) {
    region.is_move(rank, cell) == (cell == region.top(rank, stack))
  }

  code = region.codes.item_by_rank[rank]
  prove every cell in board.stack_start(stack)..board.stack_start(stack + 1) {
    region.position(rank).is_taken(cell) == (cell < region.top(rank, stack))
  } by {
    a_stack_fills_upward(board, code, region.first_stack, stack, cell)
  }
}

proof fn a_code_follows_a_move(region: Region, rank: Int, stack: Int, player: Player) {
  spec board = region.game.board
  spec cell = region.top(rank, stack)
  spec code = region.codes.item_by_rank[rank]
  spec next = code_after(board, code, region.first_stack, stack, player)
  spec after = region.codes.rank_by_item[next]

  require 0 <= rank < region.size(), region.first_stack <= stack < region.end_stack
  require cell < board.stack_start(stack + 1)

  claim 0 <= next < region.size()
    and 0 <= cell < 32
    and region.position(after) == region.position(rank).with_stone(player, cell)
    and region.layer_of(after) == region.layer_of(rank) + 1

  a_move_adds_one_stone(board, code, region.first_stack, stack, region.end_stack, player)
  a_stack_fills_upward(board, code, region.first_stack, stack, cell)
  a_position_follows_its_owners(region, rank, after, player, cell)
}

proof fn a_position_follows_its_owners(
  region: Region,
  rank: Int,
  after: Int,
  player: Player,
  cell: Cell,
) {
  require 0 <= rank < region.size(), 0 <= after < region.size()
  require every other in 0..64 {
    region.owner(after, other)
      == if other == cell { some(player) } else { region.owner(rank, other) }
  }

  require region.owner(rank, cell) is none
  claim region.position(after) == region.position(rank).with_stone(player, cell)

  moved = region.position(rank).with_stone(player, cell)
  same_cells_same_stones(region.position(after).x, moved.x)
  same_cells_same_stones(region.position(after).o, moved.o)
}

pub proof fn only_the_last_layer_is_full(region: Region, rank: Int) {
  require 0 <= rank < region.size()
  claim region.is_full(rank) == (region.layer_of(rank) == region.layer_count() - 1)

  if not region.is_full(rank) {
    prove region.moves(rank).first() is some(move)
      and region.allows(move)
      and move.before == rank
      and region.layer_of(move.after_x) < region.layer_count()
    return
  }

  (board, code) = (region.game.board, region.codes.item_by_rank[rank])
  prove every stack in region.first_stack..region.end_stack {
    height_of(digit_of(board, code, region.first_stack, stack)) >= board.stack_height(stack)
  } by {
    a_stack_has_one_move(region, rank, stack)
    prove not region.is_move(rank, region.top(rank, stack))
  }

  stones_fit_their_stacks(board, code, region.first_stack, region.end_stack)
}

pub proof fn each_move_is_in_one_region(ranking: Ranking, block: Int, offset: Int) {
  require 0 <= block < ranking.outer.size(), 0 <= offset < ranking.inner.size()
  claim every cell: Cell {
    ranking.inner.game.is_move(ranking.position(block, offset), cell)
      == (ranking.outer.is_move(block, cell) or ranking.inner.is_move(offset, cell))
  }

  prove every cell in 0..64 {
    ranking.position(block, offset).is_taken(cell)
      == if cell < ranking.outer.first_cell() {
        ranking.inner.position(offset).is_taken(cell)
      } else {
        ranking.outer.position(block).is_taken(cell)
      }
  }
}
