// Works backward from the full boards to the empty one, to find X's threshold for a win in every
// position. O's thresholds are those of the mirrored positions, so they take no room.
import parallel
import ./auction { Chips }
import ./game { Game, Position }
import ./player { Player }
import ./ranking { Move, Ranking, Region }
import ./threshold { Stakes, Threshold, already_won, out_of_reach }

const blocks_per_task = 32

pub type Solution {
  pub readonly game: Game,
  pub readonly total: Chips,
  ranking: Ranking,
  thresholds: List<Threshold>,
}

pub fn solve(game: Game, total: Chips) -> Solution {
  ranking = Ranking.new(game)
  solver = BlockSolver.new(game, total, ranking)
  block_size = ranking.inner.size()
  var thresholds = List.filled(game.position_count(), already_won)

  // A layer's blocks depend only on the next layer, so they're solved on all cores at once.
  for stones in reverse 0..ranking.outer.layer_count() {
    (first, end) = ranking.outer.layer(stones)
    cut = end * block_size
    solver.solve_layer(first, edit thresholds[first * block_size..cut], thresholds[cut..])
  }

  Solution { game, total, ranking, thresholds }
}

pub fn Solution.to_win(self, position: Position, player: Player) -> Threshold {
  @thresholds[@ranking.rank(@game.seen_by(player, position))]
}

type InnerLayer { first: Int, end: Int, moves: List<Move> }

fn InnerLayer.new(inner: Region, stones: Int) -> InnerLayer {
  (first, end) = inner.layer(stones)
  var moves = List<Move>()
  for offset in first..end { moves.append(inner.moves(offset)) }
  InnerLayer { first, end, moves }
}

// All that's the same for every block.
type BlockSolver {
  lost: Threshold,
  outer: read Region,
  inner_positions: List<Position>,
  inner_layers: List<InnerLayer>,
  // These are indexed by a player's stones.
  x_has_won: List<Bool>,
  o_has_won: List<Bool>,
}

fn BlockSolver.new(game: Game, total: Chips, ranking: Ranking) -> BlockSolver {
  inner = ranking.inner
  BlockSolver {
    lost: out_of_reach(total),
    outer: ranking.outer,
    inner_positions: List.filled_by(inner.size(), offset => inner.position(offset)),
    inner_layers: List.filled_by(inner.layer_count(), stones => InnerLayer.new(inner, stones)),
    x_has_won: winning_sets(game, :x),
    o_has_won: winning_sets(game, :o),
  }
}

fn winning_sets(game: Game, player: Player) -> List<Bool> {
  parallel.filled_by(1 << game.cell_count(), stones => game.has_won(player, u64(stones)))
}

// `later` is the part of the table that follows the layer.
fn BlockSolver.solve_layer(self, first_block: Int, edit layer: [Threshold], later: [Threshold]) {
  size = @inner_positions.size
  first_later = first_block + layer.size / size
  first_full = @inner_layers[@inner_layers.size - 1].first
  layer.parallel_chunks(blocks_per_task * size, (start, edit blocks) => {
    var if_won = List.filled(size, @lost), if_lost = List.filled(size, @lost)
    for at in 0..blocks.size by size {
      block = first_block + (start + at) / size
      if_won.fill(@lost)
      if_lost.fill(already_won)

      // The last layer's blocks end with full boards, where X has no move left to win by.
      if later.is_empty() { if_lost[first_full..].fill(@lost) }
      for move in @outer.moves(block) {
        keep_lower(edit if_won, later[(move.after_x - first_later) * size..][..size])
        keep_higher(edit if_lost, later[(move.after_o - first_later) * size..][..size])
      }

      @finish_block(@outer.position(block), edit if_won, edit if_lost, edit blocks[at..at + size])
    }
  })
}

simd fn keep_lower(edit best: [Threshold], others: [Threshold]) {
  require others.size == best.size

  for i in 0..best.size { best[i] = best[i].lower(others[i]) }
}

simd fn keep_higher(edit worst: [Threshold], others: [Threshold]) {
  require others.size == worst.size

  for i in 0..worst.size { worst[i] = worst[i].higher(others[i]) }
}

// Adds the inner moves to stakes that already cover the outer ones, and fills in the block.
simd fn BlockSolver.finish_block(
  self,
  outer: Position,
  edit if_won: [Threshold],
  edit if_lost: [Threshold],
  edit block: [Threshold],
) {
  for layer in reverse @inner_layers {
    for move in layer.moves {
      if_won[move.before] = if_won[move.before].lower(block[move.after_x])
      if_lost[move.before] = if_lost[move.before].higher(block[move.after_o])
    }

    (first, end) = (layer.first, layer.end)
    work_backward(if_won[first..end], if_lost[first..end], edit block[first..end])
    for offset in first..end {
      inner = @inner_positions[offset]
      if @o_has_won[outer.o | inner.o] { block[offset] = @lost }
      if @x_has_won[outer.x | inner.x] { block[offset] = already_won }
    }
  }
}

inline fn work_backward(if_won: [Threshold], if_lost: [Threshold], edit needed: [Threshold]) {
  require if_won.size == needed.size, if_lost.size == needed.size

  for i in 0..needed.size {
    needed[i] = Stakes { if_won: if_won[i], if_lost: if_lost[i] }.threshold()
  }
}
