// Why a move between ranks is a move of the game.
part of ranking

pub spec fn Region.is_move(self, rank: Int, cell: Int) -> Bool {
  0 <= rank < @size() and @has_cell(cell) and @game.is_move(@position(rank), cell)
}

pub spec fn Region.is_full(self, rank: Int) -> Bool {
  every cell: Cell { not @is_move(rank, cell) }
}

pub spec fn Region.layer_of(self, rank: Int) -> Int {
  require 0 <= rank < @size()

  @codes.keys[@codes.item_by_rank[rank]]
}

pub spec fn Region.layer_start(self, stones: Int) -> Int {
  require 0 <= stones <= @layer_count()

  @codes.layer_starts[stones]
}

// The move is legal, and its ranks are those that the rules lead to, in the next layer.
pub spec fn Region.allows(self, move: Move) -> Bool {
  @is_move(move.before, move.cell)
    and @leads_to(move, :x, move.after_x)
    and @leads_to(move, :o, move.after_o)
}

pub spec fn Region.leads_to(self, move: Move, player: Player, after: u32) -> Bool {
  move.before < @size()
    and after < @size()
    and @position(after) == @position(move.before).with_stone(player, move.cell)
    and @layer_of(after) == @layer_of(move.before) + 1
}

// These are all the moves from the ranks in `first..end`, and no others.
pub spec fn Region.has_moves(self, moves: [Move], first: Int, end: Int) -> Bool {
  (every move in moves { first <= move.before < end and @allows(move) })
    and every rank in first..end {
      every cell: Cell {
        if @is_move(rank, cell) {
          any move in moves { move.before == rank and move.cell == cell }
        }
      }
    }
}

pub spec fn Ranking.position(self, block: Int, offset: Int) -> Position {
  require 0 <= block < @outer.size(), 0 <= offset < @inner.size()

  (outer, inner) = (@outer.position(block), @inner.position(offset))
  Position { x: outer.x | inner.x, o: outer.o | inner.o }
}

spec fn Region.digit(self, code: Int, place: Int) -> Int {
  require code >= 0

  digit_of(code, @radix, place)
}

spec fn Region.code_after(self, code: Int, place: Int, player: Player) -> Int {
  require code >= 0

  code + (@digit(code, place) + 1 + Int(player)) * Int(@radix).power(place)
}

// A stack's stones are at its bottom.
proof fn a_stack_fills_upward(region: Region, code: Int, place: Int, offset: Int) {
  spec bottom = place * region.stack_height

  require code >= 0, place >= 0, bottom <= offset < bottom + region.stack_height
  decreases place

  claim (region.owner_in(code, offset) is not none)
    == (offset < bottom + height_of(region.digit(code, place)))

  if place > 0 {
    a_stack_fills_upward(region, code / region.radix, place - 1, offset - region.stack_height)
  }
}

proof fn a_move_changes_one_digit(region: Region, code: Int, place: Int, player: Player) {
  spec radix = Int(region.radix)
  spec next = region.code_after(code, place, player)

  require code >= 0, place >= 0, height_of(region.digit(code, place)) < region.stack_height

  claim next > code
  claim if place == 0 {
    next / radix == code / radix and next % radix == 2 * (code % radix) + 1 + Int(player)
  } else {
    next / radix == region.code_after(code / radix, place - 1, player)
      and next % radix == code % radix
  }

  height_is_a_logarithm(region.digit(code, place), region.stack_height - 1)
}

proof fn a_move_adds_one_stone(region: Region, code: Int, place: Int, stacks: Int, player: Player) {
  spec radix = Int(region.radix)
  spec next = region.code_after(code, place, player)
  spec level = height_of(region.digit(code, place))

  require 0 <= code < radix.power(stacks), 0 <= place < stacks, level < region.stack_height
  decreases place

  claim code < next < radix.power(stacks)
  claim stones_of(next, radix) == stones_of(code, radix) + 1
  claim every offset in 0..32 {
    region.owner_in(next, offset)
      == if offset == place * region.stack_height + level {
        some(player)
      } else {
        region.owner_in(code, offset)
      }
  }

  a_move_changes_one_digit(region, code, place, player)
  if place > 0 {
    a_move_adds_one_stone(region, code / radix, place - 1, stacks - 1, player)
  }
}

// The cell just above a stack's stones.
spec fn Region.top(self, rank: Int, stack: Int) -> Int {
  require 0 <= rank < @size()

  stack * @stack_height + height_of(@digit(@codes.item_by_rank[rank], stack - @first_stack))
}

proof fn a_stack_has_one_move(region: Region, rank: Int, stack: Int) {
  spec bottom = stack * region.stack_height

  require 0 <= rank < region.size(), region.first_stack <= stack < region.end_stack

  claim every cell in bottom..bottom + region.stack_height {
    region.is_move(rank, cell) == (cell == region.top(rank, stack))
  }

  code = region.codes.item_by_rank[rank]
  prove every cell in bottom..bottom + region.stack_height {
    region.position(rank).is_taken(cell) == (cell < region.top(rank, stack))
  } by {
    a_stack_fills_upward(region, code, stack - region.first_stack, cell - region.first_cell())
  }
}

proof fn a_code_follows_a_move(region: Region, rank: Int, stack: Int, player: Player) {
  spec cell = region.top(rank, stack)
  spec code = region.codes.item_by_rank[rank]
  spec next = region.code_after(code, stack - region.first_stack, player)
  spec after = region.codes.rank_by_item[next]

  require 0 <= rank < region.size(), region.first_stack <= stack < region.end_stack
  require cell < (stack + 1) * region.stack_height

  claim 0 <= next < region.size()
    and 0 <= cell < 32
    and region.position(after) == region.position(rank).with_stone(player, cell)
    and region.layer_of(after) == region.layer_of(rank) + 1

  stacks = region.end_stack - region.first_stack
  a_move_adds_one_stone(region, code, stack - region.first_stack, stacks, player)
  a_stack_fills_upward(region, code, stack - region.first_stack, cell - region.first_cell())
  a_position_follows_its_owners(region, rank, after, player, cell)
}

proof fn a_position_follows_its_owners(
  region: Region,
  rank: Int,
  after: Int,
  player: Player,
  cell: Cell,
) {
  require 0 <= rank < region.size(), 0 <= after < region.size()
  require every other in 0..64 {
    region.owner(after, other)
      == if other == cell { some(player) } else { region.owner(rank, other) }
  }

  require region.owner(rank, cell) is none
  claim region.position(after) == region.position(rank).with_stone(player, cell)

  moved = region.position(rank).with_stone(player, cell)
  same_cells_same_stones(region.position(after).x, moved.x)
  same_cells_same_stones(region.position(after).o, moved.o)
}

pub proof fn only_the_last_layer_is_full(region: Region, rank: Int) {
  require 0 <= rank < region.size()
  claim region.is_full(rank) == (region.layer_of(rank) == region.layer_count() - 1)

  if not region.is_full(rank) {
    prove region.moves(rank).first() is some(move)
      and region.allows(move)
      and move.before == rank
      and region.layer_of(move.after_x) < region.layer_count()
    return
  }

  (code, stacks) = (region.codes.item_by_rank[rank], region.end_stack - region.first_stack)
  prove every place in 0..stacks {
    height_of(region.digit(code, place)) >= region.stack_height
  } by {
    a_stack_has_one_move(region, rank, region.first_stack + place)
    prove not region.is_move(rank, region.top(rank, region.first_stack + place))
  }

  stones_fit_their_stacks(code, region.radix, stacks, region.stack_height)
}

pub proof fn each_move_is_in_one_region(ranking: Ranking, block: Int, offset: Int) {
  require 0 <= block < ranking.outer.size(), 0 <= offset < ranking.inner.size()
  claim every cell: Cell {
    ranking.inner.game.is_move(ranking.position(block, offset), cell)
      == (ranking.outer.is_move(block, cell) or ranking.inner.is_move(offset, cell))
  }

  prove ranking.outer.first_cell() % ranking.outer.stack_height == 0
  prove every cell in 0..64 {
    ranking.position(block, offset).is_taken(cell)
      == if cell < ranking.outer.first_cell() {
        ranking.inner.position(offset).is_taken(cell)
      } else {
        ranking.outer.position(block).is_taken(cell)
      }
  }
}
