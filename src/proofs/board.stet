// What a board's cells and stacks are, and how many ways there are to fill them.
part of board

pub spec fn Place.is_within(self, width: Int, height: Int) -> Bool {
  0 <= @column < width and 0 <= @row < height
}

spec fn Place.is_before(self, other: Place) -> Bool {
  @column < other.column or (@column == other.column and @row < other.row)
}

spec fn are_in_order(places: [Place], width: Int, height: Int) -> Bool {
  every cell, place in places {
    place.is_within(width, height) and every earlier in 0..cell { places[earlier].is_before(place) }
  }
}

spec fn are_stack_starts(starts: [Int], places: [Place], drops: Bool) -> Bool {
  starts.size >= 1
    and starts[0] == 0
    and starts[starts.size - 1] == places.size
    and (every start in starts { 0 <= start <= places.size })
    and every stack in 0..starts.size - 1 {
      1 <= starts[stack + 1] - starts[stack] <= 9
        and every cell in starts[stack]..starts[stack + 1] {
          starts_stack(places, drops, cell) == (cell == starts[stack])
        }
    }
}

pub spec fn Board.is_rectangle(self) -> Bool {
  @places.size == @width * @height
    and every cell, place in @places { cell == place.column * @height + place.row }
}

pub spec fn Board.fillings(self, first: Int, end: Int) -> Int {
  require 0 <= first <= end <= @stack_count()
  decreases end - first
  claim result >= 1

  if first == end { 1 } else { @stack_states(first) * @fillings(first + 1, end) }
}

pub spec fn Board.positions(self) -> Int { @fillings(0, @stack_count()) }
