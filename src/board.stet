// The shape of a board: which places in its rectangle are cells, and the order in which they fill.
// Holes get no number, so they cost nothing however many there are.
part proofs/board

// A row's number is one digit.
pub type Side = Int where 1 <= it <= 9

// This counts from 0 at the bottom left, and needn't be on any board.
pub data Place { column: Int, row: Int }

// Cells are numbered up each column, from the bottom left.
//
// A stack is a series of cells that fill in order. It's a column if stones drop, and otherwise one
// cell, so that all the games share their moves and their ranking.
pub type Board {
  pub readonly width: Side,
  pub readonly height: Side,
  pub readonly drops: Bool,
  pub readonly places: List<Place>,  // Where each cell is.
  stack_starts: List<Int>,           // This ends with the number of cells.
}
  claim are_in_order(@places, @width, @height)
  claim are_stack_starts(@stack_starts, @places, @drops)

pub fn Board.new(width: Side, height: Side, drops: Bool, holes: [Place] = []) -> Board {
  claim never panics
  claim (result.width, result.height, result.drops) == (width, height, drops)
  claim if holes.is_empty() { result.is_rectangle() }

  // Every place in the rectangle is a cell, except for the holes.
  claim every place: Place {
    result.places.has(place) == (place.is_within(width, height) and not holes.has(place))
  }

  var places = List<Place>()
  for column in 0..width {
    for row in 0..height {
      invariant are_cells_before(places, Place { column, row }, width, height, holes)

      if not holes.has(Place { column, row }) { places.push(Place { column, row }) }
    }
  }

  Board { width, height, drops, stack_starts: find_stack_starts(places, drops), places }
}

fn find_stack_starts(places: [Place], drops: Bool) -> List<Int> {
  proved require are_in_order(places, 9, 9)
  claim never panics
  claim are_stack_starts(result, places, drops)

  var starts = List<Int>()
  for cell in 0..places.size {
    // The stacks so far cover the cells so far, and the last is no taller than its top cell's row.
    invariant are_stack_starts(starts + [cell], places[..cell], drops)
    invariant if cell > 0 { cell - 1 - starts[starts.size - 1] <= places[cell - 1].row }

    if starts_stack(places, drops, cell) { starts.push(cell) }
  }

  starts.push(places.size)
  starts
}

fn starts_stack(places: [Place], drops: Bool, cell: Int) -> Bool {
  require 0 <= cell < places.size

  not drops or cell == 0 or places[cell - 1].column != places[cell].column
}

pub fn Board.cell_count(self) -> Size { @places.size }

// Where a place comes among the cells. It's none for a hole, or a place that's off the board.
pub fn Board.index_of(self, place: Place) -> Size? { @places.find(place) }

pub fn Board.has_cells(self, places: [Place]) -> Bool { places.all(place => @places.has(place)) }

// Whether a stone on this cell needs no other under it.
pub fn Board.is_bottom(self, cell: Int) -> Bool {
  require 0 <= cell < @cell_count()

  starts_stack(@places, @drops, cell)
}

pub fn Board.stack_count(self) -> Int { @stack_starts.size - 1 }

// A stack's lowest cell. One past the last stack, it's the number of cells.
pub fn Board.stack_start(self, stack: Int) -> Int {
  require 0 <= stack <= @stack_count()

  @stack_starts[stack]
}

pub fn Board.stack_height(self, stack: Int) -> Side {
  require 0 <= stack < @stack_count()

  @stack_starts[stack + 1] - @stack_starts[stack]
}

// The number of ways to fill one stack, in part or in whole.
pub fn Board.stack_states(self, stack: Int) -> Int {
  require 0 <= stack < @stack_count()
  claim 3 <= result <= 1023

  (2 << @stack_height(stack)) - 1
}

// The number of ways to fill these stacks, or none if that's over 2^32.
pub fn Board.count_fillings(self, first: Int, end: Int) -> Int? {
  require 0 <= first <= end <= @stack_count()
  claim never panics
  claim if result is some(count) { count == @fillings(first, end) }
  claim (result is none) == (@fillings(first, end) > 1 << 32)

  var count = 1
  for stack in reverse first..end {
    count *= @stack_states(stack)
    if count > 1 << 32 { return none }
  }

  count
}

// Either player may win any number of auctions, so a position is any way to fill the board.
pub fn Board.has_more_positions_than(self, limit: Int) -> Bool {
  require limit <= 1 << 32
  claim result == (@positions() > limit)

  count = @count_fillings(0, @stack_count()) else return true
  count > limit
}
