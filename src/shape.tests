import random
import ./random_games

// The same for all the copies of a pattern, and for no others. It turns a quarter at a time.
fn outline(places: [Place]) -> List<(Int, Int)> {
  var points = places.map(place => (place.column, place.row)), forms = List<List<(Int, Int)>>()
  for step in 0..8 {
    points = points.map(((x, y)) => if step == 4 { (-x, y) } else { (-y, x) }).sorted()
    (left, low) = points[0]
    forms.push(points.map(((x, y)) => (x - left, y - low)))
  }

  forms.sorted()[0]
}

fn subset(board: Board, bits: Int) -> List<Place> {
  board.places.filter(place => board.index_of(place) is some(cell) and (bits >> cell) & 1 == 1)
}

test "the copies are just the sets of the board's cells that have the pattern's outline" {
  var rng = random.new(1)
  for _ in 0..150 {
    board = random_games.custom(edit rng, max_cells: 9).board
    subsets = List.filled_by((1 << board.cell_count()) - 1, bits => subset(board, bits + 1))
    source = subsets[rng.below(subsets.size) & rng.below(subsets.size)]
    (right, up) = (rng.below(5), rng.below(5))
    pattern = source.map(place => Place { column: place.row + right, row: place.column + up })

    found = copies(board, pattern).map(moved => moved.sorted_by(place => (place.column, place.row)))
    expect Set.of(found) == Set.of(subsets.filter(places => outline(places) == outline(pattern)))
  }
}

test "an L lies eight ways, each in two places on a 3 by 3 board, and nowhere on a narrow one" {
  pattern = [(0, 0), (1, 0), (0, 1), (0, 2)].map(((column, row)) => Place { column, row })
  expect copies(Board.new(3, 3, drops: false), pattern).size == 16
  expect copies(Board.new(9, 1, drops: false), pattern).is_empty()
}
