// Finds the copies of a pattern on a board.
import ./board { Board, Place }

// One of the eight ways to turn a pattern by right angles or flip it, and then a slide.
data Motion { swaps_axes: Bool, flips_columns: Bool, flips_rows: Bool, right: Int = 0, up: Int = 0 }

fn Motion.apply(self, place: Place) -> Place {
  (column, row) = if @swaps_axes { (place.row, place.column) } else { (place.column, place.row) }
  Place {
    column: @right + if @flips_columns { -column } else { column },
    row: @up + if @flips_rows { -row } else { row },
  }
}

spec fn is_copy(moved: [Place], pattern: [Place], motion: Motion) -> Bool {
  moved.size == pattern.size and every at, place in pattern {
    (column, row) = (moved[at].column - motion.right, moved[at].row - motion.up)
    unflipped = (
      if motion.flips_columns { -column } else { column },
      if motion.flips_rows { -row } else { row },
    )
    unflipped
      == if motion.swaps_axes { (place.row, place.column) } else { (place.column, place.row) }
  }
}

spec fn is_copy_on(board: Board, moved: [Place], pattern: [Place], motion: Motion) -> Bool {
  is_copy(moved, pattern, motion) and every place in moved { board.places.has(place) }
}

spec fn Motion.way(self) -> Int {
  4 * Int(@swaps_axes) + 2 * Int(@flips_columns) + Int(@flips_rows)
}

// A pattern that's symmetric has the same copy several times, with its places in different orders.
pub fn copies(board: Board, pattern: [Place]) -> List<List<Place>> {
  require not pattern.is_empty()

  // These are all the copies whose cells are cells of the board, and nothing else.
  claim every moved in result {
    any motion: Motion { is_copy_on(board, moved, pattern, motion) }
  }

  claim every motion: Motion {
    every moved: List<Place> {
      if is_copy_on(board, moved, pattern, motion) { result.has(moved) }
    }
  }

  var found = List<List<Place>>()
  for way in 0..8 {
    turn = Motion {
      swaps_axes: way / 4 == 1,
      flips_columns: way / 2 % 2 == 1,
      flips_rows: way % 2 == 1,
    }

    first = turn.apply(pattern[0])
    for done, anchor in board.places {
      invariant every known in found {
        any made: Motion { is_copy_on(board, known, pattern, made) }
      }

      invariant every made: Motion {
        every known: List<Place> {
          if is_copy_on(board, known, pattern, made)
              and (made.way() < way or (made.way() == way and board.places[..done].has(known[0]))) {
            found.has(known)
          }
        }
      }

      motion = Motion { ..turn, right: anchor.column - first.column, up: anchor.row - first.row }
      moved = pattern.map(place => motion.apply(place))

      if board.has_cells(moved) { found.push(moved) }
    }
  }

  found
}
