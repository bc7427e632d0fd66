// Makes up games with holes and sets of their own, for tests.
import random
import ./board { Board, Place }
import ./custom { Custom }
import ./game { Game, Stones }
import ./player { Player }

pub fn custom(edit rng: random.Rng, max_cells: Int) -> Game {
  (width, height) = (1 + rng.below(9), 1 + rng.below(9))
  var places = List.filled_by(width * height, at => Place { column: at / height, row: at % height })
  rng.shuffle(edit places)
  cells = min(max_cells - rng.below(2) * rng.below(max_cells), places.size)
  board = Board.new(width, height, drops: rng.below(2) == 0, holes: places[cells..])

  x_sets = sets(edit rng, cells)
  o_sets = if rng.below(4) == 0 { x_sets } else { sets(edit rng, cells) }
  full_winner = Player.all.get(rng.below(4))
  Game.custom(board, Custom { name: "Random", x_sets, o_sets, full_winner })
}

fn sets(edit rng: random.Rng, cells: Int) -> List<Stones> {
  var found = List<Stones>()
  for _ in 0..rng.below(5) {
    var set: Stones = 0
    for _ in 0..2 + rng.below(3) { set |= u64(1) << rng.below(cells) }
    found.push(set)
  }

  found
}
