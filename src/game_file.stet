// Reads a game from the text of a file, which has a statement on each line.
import ./board { Board, Place, Side }
import ./custom { Custom }
import ./game { Game, Stones, cell_bit, max_custom_positions }
import ./player { Player }
import ./shape
import ./title

pub table Problem   | message: Str {
  stray_break       | "the line has a stray carriage return or Unicode line break"
  control_character | "the line has a control character"
  unknown_statement | "a statement begins with name, board, drop, full, x, o or either"
  bad_name          | "name needs a title"
  bad_board         | "board needs up to 9 equal rows of up to 9 . or _, with / between them"
  no_cells          | "the board has no cells"
  bad_drop          | "nothing follows drop"
  bad_full          | "write full x or full o"
  bad_goal          | "after x, o or either, write wins or shape and then some cells"
  bad_cell          | "a cell is from a1 to i9"
  repeated_cell     | "the set has a cell twice"
  repeated          | "a file has name, board, drop and full at most once each"
  not_on_board      | "the set has a cell that's a hole or off the board"
  fits_nowhere      | "the shape fits nowhere on the board"
  lacks_name        | "the game needs a name"
  lacks_board       | "the game needs a board"
  too_large         | "the game has more than 2^31 positions, which is too many to solve"
}

// There's no line number if the fault is with the file as a whole.
pub data FileError { problem: Problem, line: Int? = none }

// A `board` statement. It takes the rest of the file to know whether stones drop.
data Layout { width: Side, height: Side, holes: List<Place> }

// A `wins` or a `shape` statement.
data Goal { line: Int, owners: List<Player>, is_shape: Bool, places: List<Place> }
  where not places.is_empty()

// What the lines have said. A goal may come before the board, so none is tried on it until the end.
data Draft {
  keywords: Set<Text> = Set(),
  name: Text? = none,
  layout: Layout? = none,
  drops: Bool = false,
  full_winner: Player? = none,
  goals: List<Goal> = [],       // These all come before `bad_line`.
  bad_line: FileError? = none,  // The first that's bad whatever the board is.
}

pub fn parse(text: Str) -> Game {
  draft = read_lines(text)
  (name, board) = draft.name_and_board() catch fault { fail draft.first_misfit() else fault }
  (x_sets, o_sets) = winning_sets(board, draft.goals)
  Game.custom(board, Custom {
    name,  // allow(slow-guard): the title is checked just once.
    x_sets,
    o_sets,
    full_winner: draft.full_winner,
  })
}

fn read_lines(text: Str) -> Draft {
  var draft = Draft {}
  for index, line in text.lines() {
    check_characters(line) catch problem { draft.note_problem(problem, index + 1) }
    draft.add(line, index + 1) catch problem { draft.note_problem(problem, index + 1) }

    // After a bad line, all that matters is the board, which may show that an earlier goal is bad.
    awaits_board = not draft.goals.is_empty() and not draft.keywords.has("board")
    if draft.bad_line is not none and not awaits_board { break }
  }

  draft
}

fn Draft.note_problem(edit self, problem: Problem, line: Int) {
  if @bad_line is none { @bad_line = FileError { problem, line } }
}

fn Draft.board(self) -> Board? {
  layout = try @layout
  Board.new(layout.width, layout.height, @drops, layout.holes)
}

// This finds every fault but a goal that doesn't fit the board.
fn Draft.name_and_board(self) -> (Text, Board) {
  if @bad_line is some(fault) { fail fault }
  name = @name else fail FileError { problem: :lacks_name }
  board = @board() else fail FileError { problem: :lacks_board }
  if board.has_more_positions_than(max_custom_positions) { fail FileError { problem: :too_large } }
  (name, board)
}

// A goal that doesn't fit the board is reported before any other fault.
fn Draft.first_misfit(self) -> FileError? {
  board = try @board()
  @goals.first_where(goal => goal.sets_on(board).is_empty())?.misfit()
}

// Refuses what an editor or a terminal might not show as it's read, even in a comment.
fn check_characters(line: Str) {
  for char in line.chars {
    if char is '\r' | '\u{2028}' | '\u{2029}' { fail Problem.stray_break }
    if title.is_control(char) and char != '\t' { fail Problem.control_character }
  }
}

fn Draft.add(edit self, line: Str, number: Int) {
  if line.is_blank() or line.trim().starts_with("#") { return }

  words = line.words().list()
  (keyword, rest) = (words[0], words[1..])
  match keyword {
    "x" => @add_goal([:x], rest, number)
    "o" => @add_goal([:o], rest, number)
    "either" => @add_goal([:x, :o], rest, number)
    else => @add_setting(keyword, rest)
  }
}

// The other statements come at most once each.
fn Draft.add_setting(edit self, keyword: Str, words: [Str]) {
  is_first = @keywords.add(keyword)
  match keyword {
    "name" if words.is_empty() => fail Problem.bad_name
    "name" => @name = words.join(" ")
    "board" => {
      layout = parse_layout(words)
      if is_first { @layout = layout }
    }
    "drop" if words.is_empty() => @drops = true
    "drop" => fail Problem.bad_drop
    "full" => {
      [who] = words else fail Problem.bad_full
      @full_winner = some(Player.from_name(who) else fail Problem.bad_full)
    }
    else => fail Problem.unknown_statement
  }

  if not is_first { fail Problem.repeated }
}

fn Draft.add_goal(edit self, owners: List<Player>, words: [Str], line: Int) {
  if @bad_line is not none { return }

  ["wins" | "shape", _, ..] = words else fail Problem.bad_goal
  var places = List<Place>()
  for word in words[1..] {
    place = parse_place(word) else fail Problem.bad_cell
    if places.has(place) { fail Problem.repeated_cell }
    places.push(place)
  }

  @goals.push(Goal { line, owners, is_shape: words[0] == "shape", places })
}

fn parse_place(word: Str) -> Place? {
  [letter, digit] = word.lower_ascii().bytes else return none
  if letter is not 'a'..='i' or digit is not '1'..='9' { return none }
  Place { column: Int(letter - 'a'), row: Int(digit - '1') }
}

fn parse_layout(words: [Str]) -> Layout {
  [text] = words else fail Problem.bad_board
  rows = text.split('/').list()
  height = Side.of(rows.size) else fail Problem.bad_board
  width = Side.of(rows[0].size) else fail Problem.bad_board

  var holes = List<Place>()
  for row, symbols in rows.reversed() {
    if symbols.size != width { fail Problem.bad_board }
    for column, symbol in symbols.bytes {
      match symbol {
        '.' => {}
        '_' => holes.push(Place { column, row })
        else => fail Problem.bad_board
      }
    }
  }

  if holes.size == width * height { fail Problem.no_cells }
  Layout { width, height, holes }
}

fn Goal.sets_on(self, board: Board) -> List<List<Place>> {
  if @is_shape { return shape.copies(board, @places) }
  if board.has_cells(@places) { [@places] } else { [] }
}

// The fault with a goal that has no sets on the board.
fn Goal.misfit(self) -> FileError {
  FileError { problem: if @is_shape { :fits_nowhere } else { :not_on_board }, line: @line }
}

spec fn Goal.gives(self, board: Board, player: Player, set: Stones) -> Bool {
  @owners.has(player) and any places in @sets_on(board) { set == stones_on(board, places) }
}

// Returns X's sets and O's, with each different set once. They're sorted, so that players with the
// same sets share a table.
fn winning_sets(board: Board, goals: [Goal]) -> (List<Stones>, List<Stones>) {
  require board.cell_count() <= 32
  claim fails == any goal in goals { goal.sets_on(board).is_empty() }

  // A player gets all the sets of the statements that name them, and no others.
  claim every set: Stones {
    if succeeds {
      result.0.has(set) == (any goal in goals { goal.gives(board, :x, set) })
        and result.1.has(set) == any goal in goals { goal.gives(board, :o, set) }
    }
  }

  var x_sets = Set<Stones>(), o_sets = Set<Stones>()
  for done, goal in goals {
    invariant every set: Stones {
      x_sets.has(set) == any earlier in goals[..done] { earlier.gives(board, :x, set) }
    }

    invariant every set: Stones {
      o_sets.has(set) == any earlier in goals[..done] { earlier.gives(board, :o, set) }
    }

    sets = goal.sets_on(board).map(places => stones_on(board, places))
    if sets.is_empty() { fail goal.misfit() }
    if goal.owners.has(:x) { x_sets.extend(sets) }
    if goal.owners.has(:o) { o_sets.extend(sets) }
  }

  (x_sets.keys().sorted(), o_sets.keys().sorted())
}

fn stones_on(board: Board, places: [Place]) -> Stones {
  require board.cell_count() <= 32
  claim every cell in 0..64 {
    has_bit(result, cell) == (cell < board.places.size and places.has(board.places[cell]))
  }

  var stones: Stones = 0
  for cell, place in board.places {
    if places.has(place) { stones |= cell_bit(cell) }
  }

  stones
}
