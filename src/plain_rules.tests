// The games' rules, a cell at a time, for tests to compare with. It calls none of the program's
// code.
import ./board { Place }
import ./game { Game, Outcome, Position }
import ./player { Player }

fn cell_at(game: Game, column: Int, row: Int) -> Int? {
  if game.rules is :custom(_) { return game.board.places.find(Place { column, row }) }
  if not (0 <= column < game.board.width and 0 <= row < game.board.height) { return none }
  column * game.board.height + row
}

// Returns none for an empty cell, a hole or a place that's off the board.
fn owner(game: Game, position: Position, column: Int, row: Int) -> Player? {
  cell = try cell_at(game, column, row)
  if (position.x >> cell) & 1 == 1 { return :x }
  if (position.o >> cell) & 1 == 1 { :o } else { none }
}

pub fn moves(game: Game, position: Position) -> List<Int> {
  drops = if game.rules is :built_in(built_in) { built_in.kind == :drop } else { game.board.drops }
  var cells = List<Int>()
  for column in 0..game.board.width {
    for row in 0..game.board.height {
      cell = cell_at(game, column, row) else continue
      if owner(game, position, column, row) is not none { continue }
      cells.push(cell)
      if drops { break }
    }
  }

  cells
}

pub fn after(position: Position, player: Player, cell: Int) -> Position {
  var next = position
  if player == :x { next.x += u64(1) << cell } else { next.o += u64(1) << cell }
  next
}

pub fn outcome(game: Game, position: Position) -> Outcome? {
  for player in Player.all {
    has_won = match game.rules {
      :built_in(built_in) if built_in.kind == :hex => has_path(game, position, player)
      :built_in(built_in) => has_run(game, position, player, built_in.run)
      :custom(custom) =>
        has_set(game, position, player, if player == :x { custom.x_sets } else { custom.o_sets })
    }

    if has_won { return :won_by(player) }
  }

  if not moves(game, position).is_empty() { return none }
  if game.rules is :custom(custom) and custom.full_winner is some(player) { return :won_by(player) }
  :drawn
}

fn has_set(game: Game, position: Position, player: Player, sets: [u64]) -> Bool {
  for set in sets {
    var missing = 0
    for cell, place in game.board.places {
      if (set >> cell) & 1 == 0 { continue }
      if owner(game, position, place.column, place.row) != player { missing += 1 }
    }

    if missing == 0 { return true }
  }

  false
}

fn has_run(game: Game, position: Position, player: Player, run: Int) -> Bool {
  for column in 0..game.board.width {
    for row in 0..game.board.height {
      for (right, up) in [(0, 1), (1, 0), (1, 1), (1, -1)] {
        var length = 0
        while owner(game, position, column + length * right, row + length * up) == player {
          length += 1
        }

        if length >= run { return true }
      }
    }
  }

  false
}

fn has_path(game: Game, position: Position, player: Player) -> Bool {
  var waiting =
    List.filled_by(game.board.width, i => if player == :x { (0, Int(i)) } else { (Int(i), 0) })
  var seen = Set<(Int, Int)>()
  while waiting.pop() is some((column, row)) {
    if owner(game, position, column, row) != player or seen.has((column, row)) { continue }
    progress = if player == :x { column } else { row }
    if progress == game.board.width - 1 { return true }
    seen.add((column, row))
    for (right, up) in [(0, 1), (1, 0), (1, 1), (0, -1), (-1, 0), (-1, -1)] {
      waiting.push((column + right, row + up))
    }
  }

  false
}
