// Why the solver's table holds the thresholds of perfect play. A position's stakes start with no
// move, and take in one move at a time, so they never pass the true stakes and end up at them.
part of solver

// What the table is meant to hold.
data Target { ranking: Ranking, total: Chips }

spec fn Target.aim(self) -> Aim {
  Aim { game: @ranking.inner.game, total: @total, player: :x, goal: :win }
}

spec fn Target.block_size(self) -> Int {
  claim result >= 1

  @ranking.inner.size()
}

spec fn Target.has(self, block: Int, offset: Int) -> Bool {
  0 <= block < @ranking.outer.size() and 0 <= offset < @block_size()
}

spec fn Target.position(self, block: Int, offset: Int) -> Position {
  if @has(block, offset) { @ranking.position(block, offset) } else { Position {} }
}

spec fn Target.answer(self, block: Int, offset: Int) -> Threshold {
  opaque

  @aim().fewest_chips(@position(block, offset))
}

spec fn Target.entry(self, rank: Int) -> Threshold {
  opaque

  @answer(rank / @block_size(), rank % @block_size())
}

// This part of the table, which starts at the rank `first`, has its answers.
spec fn Target.is_solved(self, entries: [Threshold], first: Int) -> Bool {
  every at, entry in entries { entry == @entry(first + at) }
}

spec fn Target.is_solved_to_the_end(self, entries: [Threshold], first: Int) -> Bool {
  @is_solved(entries, first) and first + entries.size == @ranking.outer.size() * @block_size()
}

proof fn a_block_has_adjacent_entries(target: Target, block: Int) {
  require block >= 0
  claim every offset in 0..target.block_size() {
    target.entry(block * target.block_size() + offset) == target.answer(block, offset)
  }
}

spec fn stakes_at(if_won: [Threshold], if_lost: [Threshold], offset: Int) -> Stakes {
  require 0 <= offset < min(if_won.size, if_lost.size)

  Stakes { if_won: if_won[offset], if_lost: if_lost[offset] }
}

spec fn Target.is_full(self, block: Int, offset: Int) -> Bool {
  @ranking.outer.is_full(block) and @ranking.inner.is_full(offset)
}

// X's threshold on a full board where neither player has won by their stones.
spec fn Target.if_full(self) -> Threshold {
  if @aim().is_met_by(@ranking.inner.game.full_outcome()) {
    already_won
  } else {
    out_of_reach(@total)
  }
}

spec fn Target.first_stakes(self, block: Int, offset: Int) -> Stakes {
  if @is_full(block, offset) { return Stakes { if_won: @if_full(), if_lost: @if_full() } }
  Stakes { if_won: out_of_reach(@total), if_lost: already_won }
}

spec fn Target.last_stakes(self, block: Int, offset: Int) -> Stakes {
  opaque

  claim result.covers(@first_stakes(block, offset))

  if @is_full(block, offset) {
    @first_stakes(block, offset)
  } else {
    @aim().stakes(@position(block, offset))
  }
}

spec fn Target.outer_stakes(self, move: Move, offset: Int) -> Stakes {
  Stakes { if_won: @answer(move.after_x, offset), if_lost: @answer(move.after_o, offset) }
}

spec fn Target.inner_stakes(self, block: Int, move: Move) -> Stakes {
  Stakes { if_won: @answer(block, move.after_x), if_lost: @answer(block, move.after_o) }
}

// The stakes after taking in these outer moves.
spec fn Target.stakes_after(self, block: Int, offset: Int, moves: [Move]) -> Stakes {
  move = moves.last() else return @first_stakes(block, offset)
  others = @stakes_after(block, offset, moves[..moves.size - 1])
  Stakes {
    if_won: others.if_won.lower(@answer(move.after_x, offset)),
    if_lost: others.if_lost.higher(@answer(move.after_o, offset)),
  }
}

// The stakes after all the outer moves, and none of the inner ones.
spec fn Target.middle_stakes(self, block: Int, offset: Int) -> Stakes {
  opaque

  require 0 <= block < @ranking.outer.size()

  @stakes_after(block, offset, @ranking.outer.moves(block))
}

proof fn a_move_is_covered(target: Target, block: Int, offset: Int, cell: Cell) {
  require target.has(block, offset)
  require target.ranking.outer.is_move(block, cell) or target.ranking.inner.is_move(offset, cell)
  claim target.last_stakes(block, offset)
    .covers(target.aim().stakes_on(target.position(block, offset), cell))

  each_move_is_in_one_region(target.ranking, block, offset)
  stakes_cover_just_the_moves(
    target.aim(),
    target.position(block, offset),
    target.last_stakes(block, offset),
  )
}

proof fn an_outer_move_keeps_the_offset(target: Target, move: Move, offset: Int) {
  spec position = target.position(move.before, offset)

  require target.ranking.outer.allows(move), 0 <= offset < target.block_size()

  claim target.outer_stakes(move, offset) == target.aim().stakes_on(position, move.cell)
  claim target.last_stakes(move.before, offset).covers(target.outer_stakes(move, offset))

  prove target.position(move.after_x, offset) == position.with_stone(:x, move.cell)
  prove target.position(move.after_o, offset) == position.with_stone(:o, move.cell)
  a_move_is_covered(target, move.before, offset, move.cell)
}

proof fn an_inner_move_keeps_the_block(target: Target, block: Int, move: Move) {
  spec position = target.position(block, move.before)

  require target.ranking.inner.allows(move), 0 <= block < target.ranking.outer.size()

  claim target.inner_stakes(block, move) == target.aim().stakes_on(position, move.cell)
  claim target.last_stakes(block, move.before).covers(target.inner_stakes(block, move))

  prove target.position(block, move.after_x) == position.with_stone(:x, move.cell)
  prove target.position(block, move.after_o) == position.with_stone(:o, move.cell)
  a_move_is_covered(target, block, move.before, move.cell)
}

proof fn outer_moves_are_covered(target: Target, block: Int, offset: Int, moves: [Move]) {
  spec stakes = target.stakes_after(block, offset, moves)

  require target.has(block, offset)
  require every move in moves { move.before == block and target.ranking.outer.allows(move) }

  claim target.last_stakes(block, offset).covers(stakes)
  claim stakes.covers(target.first_stakes(block, offset))
  claim every move in moves { stakes.covers(target.outer_stakes(move, offset)) }

  if moves.last() is some(move) {
    outer_moves_are_covered(target, block, offset, moves[..moves.size - 1])
    an_outer_move_keeps_the_offset(target, move, offset)
  }
}

proof fn the_middle_covers_the_outer_moves(target: Target, block: Int, offset: Int) {
  spec stakes = target.middle_stakes(block, offset)
  spec position = target.position(block, offset)

  require target.has(block, offset)

  claim target.last_stakes(block, offset).covers(stakes)
  claim stakes.covers(target.first_stakes(block, offset))
  claim every cell: Cell {
    if target.ranking.outer.is_move(block, cell) {
      stakes.covers(target.aim().stakes_on(position, cell))
    }
  }

  moves = target.ranking.outer.moves(block)
  outer_moves_are_covered(target, block, offset, moves)
  prove every move in moves { stakes.covers(target.aim().stakes_on(position, move.cell)) } by {
    an_outer_move_keeps_the_offset(target, move, offset)
  }
}

spec fn Target.is_on_the_way(self, block: Int, offset: Int, stakes: Stakes) -> Bool {
  require 0 <= block < @ranking.outer.size()

  stakes.covers(@middle_stakes(block, offset)) and @last_stakes(block, offset).covers(stakes)
}

proof fn all_the_moves_give_the_last_stakes(
  target: Target,
  block: Int,
  offset: Int,
  layer: InnerLayer,
  stakes: Stakes,
) {
  require target.has(block, offset), target.is_on_the_way(block, offset, stakes)
  require layer.first <= offset < layer.end
  require target.ranking.inner.has_moves(layer.moves, layer.first, layer.end)
  require every move in layer.moves {
    if move.before == offset { stakes.covers(target.inner_stakes(block, move)) }
  }

  claim stakes == target.last_stakes(block, offset)

  (aim, position) = (target.aim(), target.position(block, offset))
  the_middle_covers_the_outer_moves(target, block, offset)
  prove every move in layer.moves {
    if move.before == offset { stakes.covers(aim.stakes_on(position, move.cell)) }
  } by {
    an_inner_move_keeps_the_block(target, block, move)
  }

  each_move_is_in_one_region(target.ranking, block, offset)
  prove aim.is_covered_by(position, stakes)
  stakes_cover_just_the_moves(aim, position, stakes)
}

proof fn the_last_stakes_give_the_answer(target: Target, block: Int, offset: Int) {
  spec game = target.ranking.inner.game
  spec position = target.position(block, offset)

  require target.has(block, offset)

  claim target.answer(block, offset)
    == if game.has_won(:x, position.x) {
      already_won
    } else if game.has_won(:o, position.o) {
      out_of_reach(target.total)
    } else {
      target.last_stakes(block, offset).threshold()
    }

  each_move_is_in_one_region(target.ranking, block, offset)
  prove game.is_full(position) == target.is_full(block, offset)
  unfold target.answer(block, offset)
}

spec fn lists_wins(wins: [Bool], game: Game, player: Player) -> Bool {
  wins.size == 1 << game.cell_count() and every stones, has_won in wins {
    stones < 1 << 64 and has_won == game.has_won(player, u64(stones))
  }
}
