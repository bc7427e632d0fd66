// Describes positions and moves a cell at a time, so that other proofs needn't look at bitboards.
part of game

spec fn is_board_for(board: Board, built_in: BuiltIn) -> Bool {
  board.is_rectangle()
    and (board.width, board.height) == (built_in.width, built_in.height)
    and board.drops == (built_in.kind == :drop)
}

pub spec fn Position.is_taken(self, cell: Int) -> Bool { has_bit(@x, cell) or has_bit(@o, cell) }

// Each stone is on the board, has one owner and isn't floating.
pub spec fn Game.is_valid(self, position: Position) -> Bool {
  every cell in 0..64 {
    if position.is_taken(cell) {
      @can_hold(position, cell) and has_bit(position.x, cell) != has_bit(position.o, cell)
    }
  }
}

pub spec fn Game.can_hold(self, position: Position, cell: Int) -> Bool {
  0 <= cell < @cell_count() and (@board.is_bottom(cell) or position.is_taken(cell - 1))
}

pub spec fn Game.is_move(self, position: Position, cell: Int) -> Bool {
  @can_hold(position, cell) and not position.is_taken(cell)
}

pub spec fn Game.is_full(self, position: Position) -> Bool {
  every cell: Cell { not @is_move(position, cell) }
}

pub spec fn Game.ending(self, position: Position) -> Outcome? {
  opaque

  if @has_won(:x, position.x) { return :won_by(:x) }
  if @has_won(:o, position.o) { return :won_by(:o) }
  if @is_full(position) { @full_outcome() } else { none }
}

pub spec fn Game.is_in_play(self, position: Position) -> Bool {
  @is_valid(position) and @ending(position) is none
}

pub spec fn Game.empty_cells(self, position: Position) -> Int {
  opaque

  claim 0 <= result <= @cell_count()

  range_list(0, @cell_count()).count(cell => not position.is_taken(cell))
}

pub proof fn a_move_fills_one_cell(game: Game, position: Position, player: Player, cell: Cell) {
  require game.is_move(position, cell)
  claim game.empty_cells(position.with_stone(player, cell)) == game.empty_cells(position) - 1
  claim if game.is_valid(position) { game.is_valid(position.with_stone(player, cell)) }

  next = position.with_stone(player, cell)
  cells = range_list(0, game.cell_count())
  count_differs_at(cells, cell, at => not position.is_taken(at), at => not next.is_taken(at))
}

proof fn a_stone_has_no_gap_under_it(game: Game, position: Position, cell: Cell) {
  spec places = game.board.places

  require game.board.drops, game.is_valid(position), position.is_taken(cell)
  decreases cell

  claim every other in 0..cell {
    if places[other].column == places[cell].column { position.is_taken(other) }
  }

  if not game.board.is_bottom(cell) { a_stone_has_no_gap_under_it(game, position, cell - 1) }
}

pub proof fn same_cells_same_stones(a: Stones, b: Stones) {
  require every cell in 0..64 { has_bit(a, cell) == has_bit(b, cell) }
  claim a == b by bits
}

// Where this cell is in the position that O sees.
pub spec fn Game.mirrored_cell(self, cell: Cell) -> Cell {
  if @rules is :built_in(built_in) and built_in.kind == :hex {
    built_in.transposed_cell(cell)
  } else {
    cell
  }
}

pub proof fn a_mirror_has_the_same_moves(game: Game, position: Position, cell: Cell) {
  claim game.mirrored_cell(game.mirrored_cell(cell)) == cell
  claim game.mirror().is_move(game.seen_by(:o, position), game.mirrored_cell(cell))
    == game.is_move(position, cell)
}

pub proof fn a_mirror_follows_a_move(game: Game, position: Position, player: Player, cell: Cell) {
  require cell < game.cell_count()
  claim game.seen_by(:o, position.with_stone(player, cell))
    == game.seen_by(:o, position).with_stone(player.opponent(), game.mirrored_cell(cell))

  :built_in(built_in) = game.rules else return
  if built_in.kind != :hex { return }
  transposing_undoes_itself(built_in)
  moved_first = game.seen_by(:o, position.with_stone(player, cell))
  mirrored_first =
    game.seen_by(:o, position).with_stone(player.opponent(), game.mirrored_cell(cell))
  same_cells_same_stones(moved_first.x, mirrored_first.x)
  same_cells_same_stones(moved_first.o, mirrored_first.o)
}

pub proof fn a_mirror_swaps_the_winner(game: Game, position: Position) {
  require game.is_valid(position)

  spec mirror = game.seen_by(:o, position)
  claim game.mirror().has_won(:x, mirror.x) == game.has_won(:o, position.o)
  claim game.mirror().has_won(:o, mirror.o) == game.has_won(:x, position.x)
  claim game.mirror().is_full(mirror) == game.is_full(position)
  claim (game.mirror().full_outcome() == :won_by(:x)) == (game.full_outcome() == :won_by(:o))

  unfold BuiltIn.has_won
  if game.rules is :built_in(built_in) and built_in.kind == :hex {
    transposing_undoes_itself(built_in)
    same_cells_same_stones(built_in.transposed(mirror.o), position.x)
  }

  prove every cell: Cell {
    if game.is_move(position, cell) { not game.mirror().is_full(mirror) }
  }

  prove every cell: Cell {
    if game.mirror().is_move(mirror, cell) { not game.is_full(position) }
  } by {
    a_mirror_has_the_same_moves(game, position, game.mirrored_cell(cell))
  }
}

pub proof fn a_mirror_is_valid(game: Game, position: Position) {
  require game.is_valid(position)
  claim game.mirror().is_valid(game.seen_by(:o, position))
}

pub proof fn a_game_in_play_has_room(game: Game, position: Position) {
  require not game.is_full(position)
  claim game.empty_cells(position) > 0

  prove every cell: Cell {
    if game.is_move(position, cell) { game.empty_cells(position) > 0 }
  }
}

pub proof fn stones_on_the_board_are_small(stones: Stones, cell_count: Int) {
  require 0 <= cell_count <= 32, every cell in cell_count..64 { not has_bit(stones, cell) }
  claim stones < 1 << cell_count
}
