// Reads a game from the text of a file, which has a statement on each line.
import ./board { Board, Place, Side }
import ./custom { Custom }
import ./game { Game, Stones, max_custom_positions, stone_at }
import ./player { Player }
import ./shape
import ./title

pub table Problem   | message: Str {
  stray_break       | "the line has a stray carriage return or Unicode line break"
  control_character | "the line has a control character"
  unknown_statement | "a statement begins with name, board, drop, full, x, o or either"
  bad_name          | "name needs a title"
  bad_board         | "board needs up to 9 equal rows of up to 9 . or _, with / between them"
  no_cells          | "the board has no cells"
  bad_drop          | "nothing follows drop"
  bad_full          | "write full x or full o"
  bad_goal          | "after x, o or either, write wins or shape and then some cells"
  bad_cell          | "a cell is from a1 to i9"
  repeated_cell     | "the set has a cell twice"
  repeated          | "a file has name, board, drop and full at most once each"
  not_on_board      | "the set has a cell that's a hole or off the board"
  fits_nowhere      | "the shape fits nowhere on the board"
  lacks_name        | "the game needs a name"
  lacks_board       | "the game needs a board"
  too_large         | "the game has more than 2^31 positions, which is too many to solve"
}

// There's no line number if the fault is with the file as a whole.
pub data FileError { problem: Problem, line: Int? = none }

// A `wins` or a `shape` statement.
data Goal { owners: List<Player>, is_shape: Bool, places: List<Place> } where not places.is_empty()

// What the lines so far have said. The board is found separately, since a set may come before it.
data Draft {
  keywords: Set<Text> = Set(),
  name: Text? = none,
  full_winner: Player? = none,
  goals: List<Goal> = [],
}

pub fn parse(text: Str) -> Game {
  lines = text.lines()
  found = find_board(lines)
  var draft = Draft {}
  for index, line in lines {
    draft.add(line, found) catch problem { fail FileError { problem, line: index + 1 } }
  }

  name = draft.name else fail FileError { problem: :lacks_name }
  board = found else fail FileError { problem: :lacks_board }
  if board.has_more_positions_than(max_custom_positions) { fail FileError { problem: :too_large } }

  Game.custom(board, Custom {
    name,  // allow(slow-guard): the title is checked just once.
    x_sets: winning_sets(board, draft.goals, :x),
    o_sets: winning_sets(board, draft.goals, :o),
    full_winner: draft.full_winner,
  })
}

// Returns the first board, unless it's malformed. That's reported when its line is reached.
fn find_board(lines: [Str]) -> Board? {
  drops = lines.any(line => line.trim() == "drop")
  line = try lines.first_where(line => line.words().first() == "board")
  parse_board(line.words().list()[1..], drops) catch _ { return none }
}

// Refuses what an editor or a terminal might not show as it's read, even in a comment.
fn check_characters(line: Str) {
  for char in line.chars {
    if char is '\r' | '\u{2028}' | '\u{2029}' { fail Problem.stray_break }
    if title.is_control(char) and char != '\t' { fail Problem.control_character }
  }
}

fn Draft.add(edit self, line: Str, board: Board?) {
  check_characters(line)
  if line.is_blank() or line.trim().starts_with("#") { return }

  words = line.words().list()
  (keyword, rest) = (words[0], words[1..])
  match keyword {
    "x" => return @add_goal([:x], rest, board)
    "o" => return @add_goal([:o], rest, board)
    "either" => return @add_goal([:x, :o], rest, board)
    "name" if rest.is_empty() => fail Problem.bad_name
    "name" => @name = rest.join(" ")
    "board" => _ = parse_board(rest, drops: false)
    "drop" => if not rest.is_empty() { fail Problem.bad_drop }
    "full" => {
      [who] = rest else fail Problem.bad_full
      @full_winner = some(Player.from_name(who) else fail Problem.bad_full)
    }
    else => fail Problem.unknown_statement
  }

  if @keywords.has(keyword) { fail Problem.repeated }
  @keywords.add(keyword)
}

fn Draft.add_goal(edit self, owners: List<Player>, words: [Str], found: Board?) {
  ["wins" | "shape", _, ..] = words else fail Problem.bad_goal
  var places = List<Place>()
  for word in words[1..] {
    place = parse_place(word) else fail Problem.bad_cell
    if places.has(place) { fail Problem.repeated_cell }
    places.push(place)
  }

  goal = Goal { owners, is_shape: words[0] == "shape", places }
  if found is some(board) and goal.sets_on(board).is_empty() {
    fail if goal.is_shape { Problem.fits_nowhere } else { Problem.not_on_board }
  }

  @goals.push(goal)
}

fn parse_place(word: Str) -> Place? {
  [letter, digit] = word.lower_ascii().bytes else return none
  if letter is not 'a'..='i' or digit is not '1'..='9' { return none }
  Place { column: Int(letter - 'a'), row: Int(digit - '1') }
}

fn parse_board(words: [Str], drops: Bool) -> Board {
  [text] = words else fail Problem.bad_board
  rows = text.split('/').list()
  height = Side.of(rows.size) else fail Problem.bad_board
  width = Side.of(rows[0].size) else fail Problem.bad_board

  var holes = List<Place>()
  for row, symbols in rows.reversed() {
    if symbols.size != width { fail Problem.bad_board }
    for column, symbol in symbols.bytes {
      match symbol {
        '.' => {}
        '_' => holes.push(Place { column, row })
        else => fail Problem.bad_board
      }
    }
  }

  if holes.size == width * height { fail Problem.no_cells }
  Board.new(width, height, drops, holes)
}

fn Goal.sets_on(self, board: Board) -> List<List<Place>> {
  if @is_shape { return shape.copies(board, @places) }
  if board.has_cells(@places) { [@places] } else { [] }
}

spec fn Goal.gives(self, board: Board, player: Player, set: Stones) -> Bool {
  @owners.has(player) and any places in @sets_on(board) { set == stones_on(board, places) }
}

// Each different set comes once. They're sorted, so that players with the same sets share a table.
fn winning_sets(board: Board, goals: [Goal], player: Player) -> List<Stones> {
  require board.cell_count() <= 32

  // A player gets all the sets of the statements that name them, and no others.
  claim every set: Stones {
    result.has(set) == any goal in goals { goal.gives(board, player, set) }
  }

  var sets = Set<Stones>()
  for done, goal in goals {
    invariant every set: Stones {
      sets.has(set) == any earlier in goals[..done] { earlier.gives(board, player, set) }
    }

    if not goal.owners.has(player) { continue }
    spec before = sets
    given = goal.sets_on(board)
    for added, places in given {
      invariant every set: Stones {
        sets.has(set)
          == (before.has(set) or any earlier in given[..added] { set == stones_on(board, earlier) })
      }

      sets.add(stones_on(board, places))
    }

    prove every set: Stones {
      sets.has(set) == (before.has(set) or goal.gives(board, player, set))
    }
  }

  sets.keys().sorted()
}

fn stones_on(board: Board, places: [Place]) -> Stones {
  require board.cell_count() <= 32
  claim every cell in 0..64 {
    has_bit(result, cell) == (cell < board.places.size and places.has(board.places[cell]))
  }

  var stones: Stones = 0
  for cell, place in board.places {
    if places.has(place) { stones |= stone_at(cell) }
  }

  stones
}
