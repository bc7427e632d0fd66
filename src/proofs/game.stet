// Describes positions and moves a cell at a time, so that other proofs needn't look at bitboards.
part of game

pub spec fn Position.is_taken(self, cell: Int) -> Bool { has_bit(@x, cell) or has_bit(@o, cell) }

// Each stone is on the board, has one owner and isn't floating.
pub spec fn Game.is_valid(self, position: Position) -> Bool {
  every cell in 0..64 {
    if position.is_taken(cell) {
      @can_hold(position, cell) and has_bit(position.x, cell) != has_bit(position.o, cell)
    }
  }
}

pub spec fn Game.can_hold(self, position: Position, cell: Int) -> Bool {
  0 <= cell < @cell_count() and (cell % @stack_height() == 0 or position.is_taken(cell - 1))
}

pub spec fn Game.is_move(self, position: Position, cell: Int) -> Bool {
  @can_hold(position, cell) and not position.is_taken(cell)
}

pub spec fn Game.is_full(self, position: Position) -> Bool {
  every cell: Cell { not @is_move(position, cell) }
}

pub spec fn Game.ending(self, position: Position) -> Outcome? {
  opaque

  if @has_won(:x, position.x) { return :won_by(:x) }
  if @has_won(:o, position.o) { return :won_by(:o) }
  if @is_full(position) { :drawn } else { none }
}

pub spec fn Game.empty_cells(self, position: Position) -> Int {
  opaque

  claim 0 <= result <= @cell_count()

  range_list(0, @cell_count()).count(cell => not position.is_taken(cell))
}

pub proof fn a_move_fills_one_cell(game: Game, position: Position, player: Player, cell: Cell) {
  require game.is_move(position, cell)
  claim game.empty_cells(position.with_stone(player, cell)) == game.empty_cells(position) - 1
  claim if game.is_valid(position) { game.is_valid(position.with_stone(player, cell)) }

  next = position.with_stone(player, cell)
  cells = range_list(0, game.cell_count())
  count_differs_at(cells, cell, at => not position.is_taken(at), at => not next.is_taken(at))
}
