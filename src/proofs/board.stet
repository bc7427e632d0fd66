// What a board's cells and stacks are, and how many ways there are to fill them.
part of board

pub spec fn Place.is_within(self, width: Int, height: Int) -> Bool {
  0 <= @column < width and 0 <= @row < height
}

spec fn Place.is_before(self, other: Place) -> Bool {
  @column < other.column or (@column == other.column and @row < other.row)
}

spec fn are_in_order(places: [Place], width: Int, height: Int) -> Bool {
  every cell, place in places {
    place.is_within(width, height) and every earlier in 0..cell { places[earlier].is_before(place) }
  }
}

// These are the cells that come before `next`.
spec fn are_cells_before(
  places: [Place],
  next: Place,
  width: Int,
  height: Int,
  holes: [Place],
) -> Bool {
  are_in_order(places, width, height)
    and (every place in places { place.is_before(next) and not holes.has(place) })
    and (every place: Place {
      if place.is_within(width, height) and place.is_before(next) and not holes.has(place) {
        places.has(place)
      }
    })
    and if holes.is_empty() {
      places.size == next.column * height + next.row
        and every cell, place in places { cell == place.column * height + place.row }
    }
}

spec fn are_stack_starts(starts: [Int], places: [Place], drops: Bool) -> Bool {
  starts.size >= 1
    and starts[0] == 0
    and starts[starts.size - 1] == places.size
    and (every start in starts { 0 <= start <= places.size })
    and every stack in 0..starts.size - 1 {
      1 <= starts[stack + 1] - starts[stack] <= 9
        and every cell in starts[stack]..starts[stack + 1] {
          starts_stack(places, drops, cell) == (cell == starts[stack])
        }
    }
}

pub spec fn Board.is_rectangle(self) -> Bool {
  @places.size == @width * @height
    and every cell, place in @places { cell == place.column * @height + place.row }
}

pub spec fn Board.fillings(self, first: Int, end: Int) -> Int {
  require 0 <= first <= end <= @stack_count()
  decreases end - first
  claim result >= 1

  if first == end { 1 } else { @stack_states(first) * @fillings(first + 1, end) }
}

pub spec fn Board.positions(self) -> Int { @fillings(0, @stack_count()) }

pub proof fn fillings_multiply(board: Board, first: Int, cut: Int, end: Int) {
  require 0 <= first <= cut <= end <= board.stack_count()
  decreases cut - first
  claim board.fillings(first, end) == board.fillings(first, cut) * board.fillings(cut, end)

  if first < cut { fillings_multiply(board, first + 1, cut, end) }
}

pub proof fn a_part_has_fewer_fillings(board: Board, first: Int, end: Int) {
  require 0 <= first <= end <= board.stack_count()
  claim board.fillings(first, end) <= board.positions()

  fillings_multiply(board, 0, first, end)
  fillings_multiply(board, 0, end, board.stack_count())
}

// The height of every stack, if the board has no holes.
pub spec fn Board.even_height(self) -> Side {
  if @drops { @height } else { 1 }
}

proof fn a_rectangle_has_even_stacks(board: Board, stack: Int) {
  spec height = board.even_height()

  require board.is_rectangle(), 0 <= stack <= board.stack_count()
  decreases stack

  claim board.stack_start(stack) == stack * height

  if stack == 0 { return }
  a_rectangle_has_even_stacks(board, stack - 1)
  prove every cell in 0..board.cell_count() { board.is_bottom(cell) == (cell % height == 0) }

  (bottom, end) = (board.stack_start(stack - 1), board.stack_start(stack))
  prove end % height == 0
  prove if bottom + height < end { not board.is_bottom(bottom + height) }
}

pub proof fn a_rectangle_has_a_power_of_fillings(board: Board, first: Int) {
  spec stacks = board.stack_count()

  require board.is_rectangle(), 0 <= first <= stacks
  decreases stacks - first

  claim stacks == if board.drops { board.width } else { board.width * board.height }
  claim board.fillings(first, stacks) == ((2 << board.even_height()) - 1).power(stacks - first)

  a_rectangle_has_even_stacks(board, first)
  if first == stacks { return }
  a_rectangle_has_even_stacks(board, first + 1)
  a_rectangle_has_a_power_of_fillings(board, first + 1)
}
