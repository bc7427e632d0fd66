// Works backward from the full boards to the empty one, to find X's threshold for a win in every
// position. O's thresholds are X's in the mirror, so they take no room if that's the same game.
part proofs/solver

import parallel
import ./auction { Chips }
import ./game { Cell, Game, Position, a_mirror_is_valid, stones_on_the_board_are_small }
import ./perfect_play { Aim, Goal, o_needs_what_x_does_in_the_mirror, stakes_cover_just_the_moves }
import ./player { Player }
import ./ranking { Move, Ranking, Region, each_move_is_in_one_region, only_the_last_layer_is_full }
import ./threshold { Stakes, Threshold, already_won, out_of_reach }

const blocks_per_task = 32
const bytes_per_threshold = 4

pub type Solution {
  pub readonly game: Game,
  pub readonly total: Chips,
  table: Table,
  mirror_table: Table?,
}
  claim @table.is_for(@game, @total)
  claim if @mirror_table is some(other) { other.is_for(@game.mirror(), @total) }
  // There's a second table just when the players' goals differ.
  claim (@mirror_table is none) == (@game.mirror() == @game)
  claim if @game.rules is :built_in(_) { @mirror_table is none }

// X's thresholds for a win.
type Table { total: Chips, ranking: Ranking, thresholds: List<Threshold> }
  // There's one entry for each position, however many chips there are, and each is right.
  claim @thresholds.size == @ranking.inner.game.position_count()
  claim Target { ranking: @ranking, total: @total }.is_solved(@thresholds, 0)

spec fn Table.is_for(self, game: Game, total: Chips) -> Bool {
  @ranking.inner.game == game and @total == total
}

// The size of a game's tables. Solving it takes a little more.
pub fn bytes_needed(game: Game) -> Int {
  claim if game.rules is :built_in(_) { result == 4 * game.board.positions() }
  claim if game.rules is :custom(custom) {
    has_one_goal = custom.x_sets == custom.o_sets and custom.full_winner is none
    result == (if has_one_goal { 4 } else { 8 }) * game.board.positions()
  }

  tables = if game.mirror() == game { 1 } else { 2 }
  tables * bytes_per_threshold * game.position_count()
}

pub fn solve(game: Game, total: Chips) -> Solution {
  // Every game that's allowed gets solved, if there's enough memory.
  claim never panics
  claim terminates
  claim result.game == game and result.total == total

  mirror = game.mirror()
  mirror_table = if mirror == game { none } else { some(Table.new(mirror, total)) }
  Solution { game, total, table: Table.new(game, total), mirror_table }
}

fn Table.new(game: Game, total: Chips) -> Table {
  claim never panics
  claim terminates
  claim result.is_for(game, total)

  ranking = Ranking.new(game)
  solver = BlockSolver.new(ranking, total)
  block_size = ranking.inner.size()
  var thresholds = List.filled(game.position_count(), already_won)

  // A layer's blocks depend only on the next layer, so they're solved on all cores at once.
  for stones in reverse 0..ranking.outer.layer_count() {
    spec solved = ranking.outer.layer_start(stones) * block_size

    invariant 0 <= solved <= thresholds.size
    invariant every rank in solved..thresholds.size {
      thresholds[rank] == solver.target.entry(rank)
    }

    (first, end) = ranking.outer.layer(stones)
    cut = end * block_size
    solver.solve_layer(stones, edit thresholds[first * block_size..cut], thresholds[cut..])
  }

  Table { total, ranking, thresholds }
}

pub spec fn Solution.aim(self, player: Player, goal: Goal) -> Aim {
  Aim { game: @game, total: @total, player, goal }
}

pub fn Solution.to_win(self, position: Position, player: Player) -> Threshold {
  spec aim = @aim(player, :win)
  claim never panics
  claim terminates
  claim result.fits(@total)

  // The table has the threshold of perfect play, for any game that isn't over.
  claim if @game.is_in_play(position) { result == aim.fewest_chips(position) }

  proof if player == :o and @game.is_in_play(position) {
    unfold @game.ending(position)
    a_mirror_is_valid(@game, position)
    o_needs_what_x_does_in_the_mirror(aim, position)
  }

  seen = @game.seen_by(player, position)
  if player == :o and @mirror_table is some(other) { other.get(seen) } else { @table.get(seen) }
}

fn Table.get(self, position: Position) -> Threshold {
  spec target = Target { ranking: @ranking, total: @total }
  claim never panics
  claim terminates
  claim result.fits(@total)
  claim if @ranking.inner.game.is_valid(position) { result == target.aim().fewest_chips(position) }

  rank = @ranking.rank(position)
  proof {
    unfold target.entry(rank)
    unfold target.answer(rank / target.block_size(), rank % target.block_size())
  }

  @thresholds[rank]
}

type InnerLayer { first: Int, end: Int, moves: List<Move> }

fn InnerLayer.new(inner: Region, stones: Int) -> InnerLayer {
  require 0 <= stones < inner.layer_count()
  claim never panics
  claim (result.first, result.end) == inner.layer(stones)
  claim inner.has_moves(result.moves, result.first, result.end)

  (first, end) = inner.layer(stones)
  var moves = List<Move>()
  for offset in first..end { moves.append(inner.moves(offset)) }

  InnerLayer { first, end, moves }
}

// All that's the same for every block.
type BlockSolver {
  lost: Threshold,
  if_full: Threshold,
  outer: read Region,
  inner_positions: List<Position>,
  inner_layers: List<InnerLayer>,
  // These are indexed by a player's stones.
  x_has_won: List<Bool>,
  o_has_won: List<Bool>,
  target: ProofOnly<Target>,
}
  claim @lost == out_of_reach(@target.total) and identical(@outer, @target.ranking.outer)
  claim @if_full == @target.if_full()
  claim @inner_positions.size == @target.block_size()
  claim every offset, position in @inner_positions {
    position == @target.ranking.inner.position(offset)
  }
  claim @inner_layers.size == @target.ranking.inner.layer_count()
  claim every stones, layer in @inner_layers {
    (layer.first, layer.end) == @target.ranking.inner.layer(stones)
      and @target.ranking.inner.has_moves(layer.moves, layer.first, layer.end)
  }
  claim lists_wins(@x_has_won, @outer.game, :x) and lists_wins(@o_has_won, @outer.game, :o)

fn BlockSolver.new(ranking: Ranking, total: Chips) -> BlockSolver {
  claim never panics
  claim identical(result.target, Target { ranking, total })

  inner = ranking.inner
  BlockSolver {
    lost: out_of_reach(total),
    if_full: if inner.game.full_outcome() == :won_by(:x) {
      already_won
    } else {
      out_of_reach(total)
    },
    outer: ranking.outer,
    inner_positions: List.filled_by(inner.size(), offset => inner.position(offset)),
    inner_layers: List.filled_by(inner.layer_count(), stones => InnerLayer.new(inner, stones)),
    x_has_won: list_wins(inner.game, :x),
    o_has_won: list_wins(inner.game, :o),
    target: proof_only(Target { ranking, total }),
  }
}

// Whether the player has won, for each way to hold some of the cells.
fn list_wins(game: Game, player: Player) -> List<Bool> {
  claim never panics
  claim lists_wins(result, game, player)

  if game.rules is :custom(custom) { return custom.list_wins(player, game.cell_count()) }
  parallel.filled_by(1 << game.cell_count(), stones => game.has_won(player, u64(stones)))
}

// `later` is the part of the table that follows the layer.
fn BlockSolver.solve_layer(self, stones: Int, edit layer: [Threshold], later: [Threshold]) {
  spec first_rank = @outer.layer_start(stones) * @target.block_size()
  spec end_rank = @outer.layer_start(stones + 1) * @target.block_size()
  proved require 0 <= stones < @outer.layer_count() and first_rank + layer.size == end_rank
  proved require @target.is_solved_to_the_end(later, end_rank)
  claim never panics
  claim @target.is_solved(layer, first_rank)

  size = @inner_positions.size
  first_block = @outer.layer(stones).0
  layer.parallel_chunks(blocks_per_task * size, (start, edit blocks) => {
    invariant every at in 0..min(start, layer.size) { layer[at] == @target.entry(first_rank + at) }

    prove blocks.size % size == 0
    @solve_blocks(stones, first_block + start / size, edit blocks, later)
  })
}

fn BlockSolver.solve_blocks(
  self,
  stones: Int,
  first_block: Int,
  edit blocks: [Threshold],
  later: [Threshold],
) {
  spec block_size = @target.block_size()
  spec end_block = @outer.layer_start(stones + 1)
  proved require 0 <= stones < @outer.layer_count() and blocks.size % block_size == 0
  proved require @outer.layer_start(stones) <= first_block
  proved require first_block * block_size + blocks.size <= end_block * block_size
  proved require @target.is_solved_to_the_end(later, end_block * block_size)
  claim never panics
  claim @target.is_solved(blocks, first_block * block_size)

  size = @inner_positions.size
  var if_won = List.filled(size, @lost), if_lost = List.filled(size, @lost)
  for done in 0..blocks.size / size {
    // The blocks so far have their answers.
    invariant done * size <= blocks.size
      and every at in 0..done * size { blocks[at] == @target.entry(first_block * size + at) }

    (block, at) = (first_block + done, done * size)
    prove block < end_block and at + size <= blocks.size
    @start_block(stones, block, later, edit if_won, edit if_lost)
    @finish_block(block, edit if_won, edit if_lost, edit blocks[at..at + size])
  }
}

// Sets the stakes of each of the block's positions from its outer moves.
inline fn BlockSolver.start_block(
  self,
  stones: Int,
  block: Int,
  later: [Threshold],
  edit if_won: [Threshold],
  edit if_lost: [Threshold],
) {
  spec block_size = @target.block_size()
  proved require if_won.size == block_size and if_lost.size == block_size
  proved require 0 <= block < @outer.size() and stones == @outer.layer_of(block)
  proved require 0 <= stones < @outer.layer_count()
  proved require @target.is_solved_to_the_end(later, @outer.layer_start(stones + 1) * block_size)
  claim never panics
  claim every offset in 0..block_size {
    stakes_at(if_won, if_lost, offset) == @target.middle_stakes(block, offset)
  } by {
    unfold @target.middle_stakes(block, offset)
  }

  (size, first_later) = (@inner_positions.size, @outer.layer(stones).1)
  if_won.fill(@lost)
  if_lost.fill(already_won)

  // The last layer's blocks end with full boards, where no move is left to change the result.
  if stones == @outer.layer_count() - 1 {
    first_full = @inner_layers[@inner_layers.size - 1].first
    if_won[first_full..].fill(@if_full)
    if_lost[first_full..].fill(@if_full)
  }

  prove every offset in 0..size {
    stakes_at(if_won, if_lost, offset) == @target.first_stakes(block, offset)
  } by {
    only_the_last_layer_is_full(@outer, block)
    only_the_last_layer_is_full(@target.ranking.inner, offset)
  }

  moves = @outer.moves(block)
  for done, move in moves {
    invariant every offset in 0..size {
      stakes_at(if_won, if_lost, offset) == @target.stakes_after(block, offset, moves[..done])
    }

    prove first_later <= min(move.after_x, move.after_o)
    prove (move.after_x + 1) * size <= @outer.size() * size
    prove (move.after_o + 1) * size <= @outer.size() * size
    after_x = later[(move.after_x - first_later) * size..][..size]
    after_o = later[(move.after_o - first_later) * size..][..size]
    prove every offset in 0..size { after_x[offset] == @target.answer(move.after_x, offset) } by {
      a_block_has_adjacent_entries(@target, move.after_x)
    }

    prove every offset in 0..size { after_o[offset] == @target.answer(move.after_o, offset) } by {
      a_block_has_adjacent_entries(@target, move.after_o)
    }

    keep_lower(edit if_won, after_x)
    keep_higher(edit if_lost, after_o)
  }
}

simd fn keep_lower(edit best: [Threshold], others: [Threshold]) {
  require others.size == best.size
  claim every i in 0..best.size { best[i] == (old best)[i].lower(others[i]) }

  for i in 0..best.size { best[i] = best[i].lower(others[i]) }
}

simd fn keep_higher(edit worst: [Threshold], others: [Threshold]) {
  require others.size == worst.size
  claim every i in 0..worst.size { worst[i] == (old worst)[i].higher(others[i]) }

  for i in 0..worst.size { worst[i] = worst[i].higher(others[i]) }
}

// Adds the inner moves to stakes that already cover the outer ones, and fills in the block.
simd fn BlockSolver.finish_block(
  self,
  block: Int,
  edit if_won: [Threshold],
  edit if_lost: [Threshold],
  edit entries: [Threshold],
) {
  spec size = @target.block_size()
  proved require if_won.size == size and if_lost.size == size and entries.size == size
  proved require 0 <= block < @outer.size()
  proved require every offset in 0..size {
    stakes_at(if_won, if_lost, offset) == @target.middle_stakes(block, offset)
  }

  claim never panics
  claim @target.is_solved(entries, block * size) by { a_block_has_adjacent_entries(@target, block) }

  outer = @outer.position(block)
  for stones, layer in reverse @inner_layers {
    spec solved = @target.ranking.inner.layer_start(stones)

    invariant every offset in solved..size { entries[offset] == @target.answer(block, offset) }
    invariant every offset in 0..solved {
      stakes_at(if_won, if_lost, offset) == @target.middle_stakes(block, offset)
    }

    (first, end) = (layer.first, layer.end)
    prove every move in layer.moves { move.after_x >= end and move.after_o >= end }
    layer.add_moves(entries, edit if_won, edit if_lost, @target, proof_only(block))
    work_backward(if_won[first..end], if_lost[first..end], edit entries[first..end])
    for offset in first..end {
      invariant every done in first..offset { entries[done] == @target.answer(block, done) }
      invariant every left in offset..end {
        entries[left] == @target.last_stakes(block, left).threshold()
      }

      invariant every done in end..size { entries[done] == @target.answer(block, done) }

      proof the_last_stakes_give_the_answer(@target, block, offset)
      inner = @inner_positions[offset]
      proof stones_on_the_board_are_small(outer.x | inner.x, @outer.game.cell_count())
      proof stones_on_the_board_are_small(outer.o | inner.o, @outer.game.cell_count())
      if @o_has_won[outer.o | inner.o] { entries[offset] = @lost }
      if @x_has_won[outer.x | inner.x] { entries[offset] = already_won }
    }
  }
}

inline fn InnerLayer.add_moves(
  self,
  entries: [Threshold],
  edit if_won: [Threshold],
  edit if_lost: [Threshold],
  target: ProofOnly<Target>,
  block: ProofOnly<Int>,
) {
  spec size = target.block_size()
  proved require if_won.size == size and if_lost.size == size and entries.size == size
  proved require 0 <= block < target.ranking.outer.size() and 0 <= @first <= @end <= size
  proved require target.ranking.inner.has_moves(@moves, @first, @end)
  proved require every move in @moves {
    Stakes { if_won: entries[move.after_x], if_lost: entries[move.after_o] }
      == target.inner_stakes(block, move)
  }

  proved require every offset in @first..@end {
    stakes_at(if_won, if_lost, offset) == target.middle_stakes(block, offset)
  }

  claim every offset in 0..@first {
    stakes_at(if_won, if_lost, offset) == stakes_at(old if_won, old if_lost, offset)
  }

  claim every offset in @first..@end {
    stakes_at(if_won, if_lost, offset) == target.last_stakes(block, offset)
  } by {
    all_the_moves_give_the_last_stakes(
      target,
      block,
      offset,
      self,
      stakes_at(if_won, if_lost, offset),
    )
  }

  prove every offset in @first..@end {
    target.is_on_the_way(block, offset, stakes_at(if_won, if_lost, offset))
  } by {
    the_middle_covers_the_outer_moves(target, block, offset)
  }

  for done, move in @moves {
    invariant every offset in @first..@end {
      target.is_on_the_way(block, offset, stakes_at(if_won, if_lost, offset))
    }

    invariant every earlier in @moves[..done] {
      stakes_at(if_won, if_lost, earlier.before).covers(target.inner_stakes(block, earlier))
    }

    proof an_inner_move_keeps_the_block(target, block, move)
    if_won[move.before] = if_won[move.before].lower(entries[move.after_x])
    if_lost[move.before] = if_lost[move.before].higher(entries[move.after_o])
  }
}

inline fn work_backward(if_won: [Threshold], if_lost: [Threshold], edit needed: [Threshold]) {
  require if_won.size == needed.size, if_lost.size == needed.size
  claim every i in 0..needed.size { needed[i] == stakes_at(if_won, if_lost, i).threshold() }

  for i in 0..needed.size {
    needed[i] = Stakes { if_won: if_won[i], if_lost: if_lost[i] }.threshold()
  }
}
