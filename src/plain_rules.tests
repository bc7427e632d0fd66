// The games' rules, a cell at a time, for tests to compare with. It calls none of the program's
// code.
import ./game { Game, Outcome, Position }
import ./player { Player }

// Returns none for an empty cell, or one that's off the board.
fn owner(game: Game, position: Position, column: Int, row: Int) -> Player? {
  if not (0 <= column < game.board.width and 0 <= row < game.board.height) { return none }
  cell = column * game.board.height + row
  if (position.x >> cell) & 1 == 1 { return :x }
  if (position.o >> cell) & 1 == 1 { :o } else { none }
}

pub fn moves(game: Game, position: Position) -> List<Int> {
  var cells = List<Int>()
  for column in 0..game.board.width {
    for row in 0..game.board.height {
      if owner(game, position, column, row) is not none { continue }
      cells.push(column * game.board.height + row)
      if game.family.kind == :drop { break }
    }
  }

  cells
}

pub fn after(position: Position, player: Player, cell: Int) -> Position {
  var next = position
  if player == :x { next.x += u64(1) << cell } else { next.o += u64(1) << cell }
  next
}

pub fn outcome(game: Game, position: Position) -> Outcome? {
  for player in Player.all {
    has_won = if game.family.kind == :hex {
      has_path(game, position, player)
    } else {
      has_run(game, position, player)
    }

    if has_won { return :won_by(player) }
  }

  if moves(game, position).is_empty() { :drawn } else { none }
}

fn has_run(game: Game, position: Position, player: Player) -> Bool {
  for column in 0..game.board.width {
    for row in 0..game.board.height {
      for (right, up) in [(0, 1), (1, 0), (1, 1), (1, -1)] {
        var length = 0
        while owner(game, position, column + length * right, row + length * up) == player {
          length += 1
        }

        if length >= game.family.run { return true }
      }
    }
  }

  false
}

fn has_path(game: Game, position: Position, player: Player) -> Bool {
  var waiting =
    List.filled_by(game.board.width, i => if player == :x { (0, Int(i)) } else { (Int(i), 0) })
  var seen = Set<(Int, Int)>()
  while waiting.pop() is some((column, row)) {
    if owner(game, position, column, row) != player or seen.has((column, row)) { continue }
    progress = if player == :x { column } else { row }
    if progress == game.board.width - 1 { return true }
    seen.add((column, row))
    for (right, up) in [(0, 1), (1, 0), (1, 1), (0, -1), (-1, 0), (-1, -1)] {
      waiting.push((column + right, row + up))
    }
  }

  false
}
