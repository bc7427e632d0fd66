import ./notation
import ./plain_rules

test "each rank is a different position, and its moves lead to the ranks that the rules give" {
  game = notation.parse_game(each("row:1x1:1", "hex:2", "tictactoe", "drop:4x3:3", "drop:2x7:4"))
  ranking = Ranking.new(game)
  block_size = ranking.inner.size()
  expect ranking.outer.size() * block_size == game.position_count()

  for rank in 0..game.position_count() {
    (block, offset) = (rank / block_size, rank % block_size)
    (outer, inner) = (ranking.outer.position(block), ranking.inner.position(offset))
    position = Position { x: outer.x | inner.x, o: outer.o | inner.o }
    expect ranking.rank(position) == rank

    var reached = List<(Int, Int)>()
    ranking.inner.each_move(offset, (x, o) => reached.push((rank - offset + x, rank - offset + o)))
    ranking.outer.each_move(block, (x, o) => {
      reached.push((x * block_size + offset, o * block_size + offset))
    })

    expect reached == plain_rules.moves(game, position).map(cell => {
      (ranking.rank(position.with_stone(:x, cell)), ranking.rank(position.with_stone(:o, cell)))
    })
  }
}

test "the layers cover the ranks, in order of their stones" {
  region = Ranking.new(notation.parse_game(each("hex:2", "row:4x3:3", "drop:5x3:3"))).outer
  var covered = 0
  for stones in 0..region.layer_count() {
    (first, end) = region.layer(stones)
    expect first == covered
    covered = end
    for rank in first..end {
      position = region.position(rank)
      expect (position.x | position.o).count_ones() == stones
    }
  }

  expect covered == region.size()
}
