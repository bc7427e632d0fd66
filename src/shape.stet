// Finds the copies of a pattern on a board.
import ./board { Board, Place }

// One of the eight ways to turn a pattern by right angles or flip it, and then a slide.
data Motion { swaps_axes: Bool, flips_columns: Bool, flips_rows: Bool, right: Int = 0, up: Int = 0 }

fn Motion.apply(self, place: Place) -> Place {
  (column, row) = if @swaps_axes { (place.row, place.column) } else { (place.column, place.row) }
  Place {
    column: @right + if @flips_columns { -column } else { column },
    row: @up + if @flips_rows { -row } else { row },
  }
}

// A pattern that's symmetric has the same copy several times, with its places in different orders.
pub fn copies(board: Board, pattern: [Place]) -> List<List<Place>> {
  require not pattern.is_empty()

  var found = List<List<Place>>()
  for way in 0..8 {
    turn = Motion {
      swaps_axes: way / 4 == 1,
      flips_columns: way / 2 % 2 == 1,
      flips_rows: way % 2 == 1,
    }

    first = turn.apply(pattern[0])
    for anchor in board.places {
      motion = Motion { ..turn, right: anchor.column - first.column, up: anchor.row - first.row }
      moved = pattern.map(place => motion.apply(place))
      if board.has_cells(moved) { found.push(moved) }
    }
  }

  found
}
