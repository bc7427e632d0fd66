import random
import ./notation
import ./plain_rules
import ./random_games

test "each rank is a different position, and its moves lead to the ranks that the rules give" {
  check_ranks(
    notation.parse_game(each("row:1x1:1", "hex:2", "tictactoe", "drop:4x3:3", "drop:2x7:4"))
  )
}

test "ranks and their moves follow the rules on boards with holes and uneven columns" {
  var rng = random.new(1)
  for _ in 0..30 { check_ranks(random_games.custom(edit rng, max_cells: 9)) }
}

fn check_ranks(game: Game) {
  ranking = Ranking.new(game)
  block_size = ranking.inner.size()
  expect ranking.outer.size() * block_size == game.position_count()

  for rank in 0..game.position_count() {
    (block, offset) = (rank / block_size, rank % block_size)
    (outer, inner) = (ranking.outer.position(block), ranking.inner.position(offset))
    position = Position { x: outer.x | inner.x, o: outer.o | inner.o }
    expect ranking.rank(position) == rank

    inner_moves = ranking.inner.moves(offset)
      .map(move => { (rank - offset + move.after_x, rank - offset + move.after_o) })

    outer_moves = ranking.outer.moves(block).map(move => {
      (move.after_x * block_size + offset, move.after_o * block_size + offset)
    })

    reached = inner_moves + outer_moves
    expect reached == plain_rules.moves(game, position).map(cell => {
      (ranking.rank(position.with_stone(:x, cell)), ranking.rank(position.with_stone(:o, cell)))
    })
  }
}

test "the layers cover the ranks, in order of their stones" {
  region = Ranking.new(notation.parse_game(each("hex:2", "row:4x3:3", "drop:5x3:3"))).outer
  var covered = 0
  for stones in 0..region.layer_count() {
    (first, end) = region.layer(stones)
    expect first == covered
    covered = end
    for rank in first..end {
      position = region.position(rank)
      expect (position.x | position.o).count_ones() == stones
    }
  }

  expect covered == region.size()
}
