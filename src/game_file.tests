import ./notation

// A semicolon stands for the end of a line.
fn read(lines: Str) -> Game { parse(lines.replace(";", "\n")) }

fn custom_of(game: Game) -> Custom {
  :custom(custom) = game.rules else panic("the game is from a file")
  custom
}

fn sets_of(game: Game, player: Player) -> List<Text> {
  cells = List.filled_by(game.cell_count(), cell => Int(cell))
  custom_of(game).sets(player).map(set => {
    cells
      .filter(cell => (set >> cell) & 1 == 1)
      .map(cell => notation.cell_name(game, cell))
      .join(" ")
  })
}

test "each player gets their own sets and those for either, once each" {
  game = read("name T;board ._./...;x wins b1 a1;either wins C2;o shape h9 i9;o wins a1 b1;full x")
  expect sets_of(game, :x) == ["a1 b1", "c2"]
  expect sets_of(game, :o) == ["a1 a2", "a1 b1", "b1 c1", "c2", "c1 c2"]
  expect game.full_outcome() == :won_by(:x) and not game.board.drops
}

test "a shape's gaps may lie over holes, and a player may have no sets" {
  game = read("name T;board ._._.;x shape a1 a3")
  expect sets_of(game, :x) == ["a1 c1", "c1 e1"]
  expect sets_of(game, :o).is_empty() and game.full_outcome() == :drawn
}

test "order, comments, extra spaces and Windows line ends don't matter" {
  game = read("name Game #2 of é;board ../._;drop;x wins a1 a2;full o")
  expect custom_of(game).name == "Game #2 of é" and game.board.drops
  expect read(
    "\u{feff} full  o\r;\r; \t;x\twins A2  a1 \r;#drop; # name X;board ../._ \r; name  Game  #2 of é \r; drop \r;"
  ) == game
}

test "players who are given the same sets in different orders have the same goal" {
  game = read("name T;board ...;x wins a1;x wins b1 c1;o wins c1 b1;o wins a1")
  expect game.mirror() == game
}

test "a bad line is refused by its number, counting every line" {
  (line, problem) = each(
    ("pass", Problem.unknown_statement),
    ("X wins a1", :unknown_statement),
    ("name", :bad_name),
    ("drop x", :bad_drop),
    ("full", :bad_full),
    ("full either", :bad_full),
    ("full x o", :bad_full),
    ("x", :bad_goal),
    ("o has a1", :bad_goal),
    ("x wins", :bad_goal),
    ("either shape", :bad_goal),
    ("x wins a1 # corner", :bad_cell),
    ("x shape a1 A1", :repeated_cell),
    ("x wins a1 b2", :not_on_board),
    ("x wins d1", :not_on_board),
    ("x wins a4", :not_on_board),
    ("o shape a1 b1 a2 b2", :fits_nowhere),
    ("o shape a1 a4", :fits_nowhere),
  )
  expect read("# Ring;;{line};name T;board .../._./...;oops") fails FileError(error)
    and error == FileError { problem, line: 3 }
}

test "a cell is from a1 to i9" {
  expect read(
    "name T;board .;x shape {each("j1", "a0", "a10", "a01", "1a", "a", "é", "a1,")}"
  ) fails FileError { problem: :bad_cell, line: 3 }
}

test "a second name, board, drop or full is refused, even if it says the same" {
  expect read(
    "name T;board .;drop;full x;{each("name T", "board .", "drop", "full x", "full o")}"
  ) fails FileError { problem: :repeated, line: 5 }
}

test "sets aren't held against a board that's malformed or missing, nor against a second one" {
  rows = each("", "../.", "../", "/", ".x", ". .", ".é", "..........", "./././././././././.")
  expect read("x wins i9;board {rows};board .;name T") fails FileError {
    problem: :bad_board,
    line: 2,
  }

  expect read("x wins i9;board _/_;name T") fails FileError { problem: :no_cells, line: 2 }
  expect read("x wins b1;board ..;board .;name T") fails FileError { problem: :repeated, line: 3 }
  expect read("x wins i9;name T") fails FileError { problem: :lacks_board, line: none }
  expect read("x wins a1 a1;board {rows}") fails FileError { problem: :repeated_cell, line: 1 }
}

test "a set that doesn't fit is named before any later fault, wherever the board is" {
  rest = each("pass;board .", "board .;board ..", "board .;drop;drop", "board .\u{c}", "board .")
  expect read("x wins b1;{rest}") fails FileError { problem: :not_on_board, line: 1 }
  expect read("x wins a1;pass;x wins b1;board .") fails FileError { line: 2, .. }
}

test "a bad line comes before a missing name, and that before too many positions" {
  board = "board {List.filled(9, ".........").join("/")}"
  expect read("{board};x shape a1 i9;o wins i9 i9") fails FileError { line: 3, .. }
  expect read("board ...../...../...../.....;x wins f1") fails FileError { line: 2, .. }
  expect read(each("", board)) fails FileError { problem: :lacks_name, line: none }
  expect read("{board};name T;x shape a1 i9") fails FileError { problem: :too_large, line: none }
}

test "a game has at most 2^31 positions, and holes don't count" {
  spread = List.filled(9, "._______.").join("/")
  expect read("name T;board {spread[..1]}.{spread[2..]}").position_count() == 1_162_261_467
  expect read("name T;board {spread[..1]}..{spread[3..]}") fails FileError {
    problem: :too_large,
    ..,
  }

  tall = List.filled(6, "....").join("/")
  expect read("name T;board ..._/{tall};drop").position_count() == 255 * 255 * 255 * 127
  expect read("name T;board ..../{tall};drop") fails FileError { problem: :too_large, .. }
}

test "any text gives a game or a refusal" (lines: List<List<u8>>) {
  words = "name board drop full x o either wins shape a1 B2 i9 ../._ . _ # é".words().list()
  text = lines.map(line => line.map(pick => words[pick % words.size]).join(" ")).join(";")
  _ = read("{each("", "name T;board ../..;x shape ")}{text}") catch _ { return }
}

const lines_of_each_kind: List<Text> = [
  "name Mühle", "# Stones fall.", "drop", " \t", "board ../..", "x wins a1 a2", "full o", "#",
]

test "a file is the game that an editor shows, or is refused at a break that editors disagree on" {
  (usual, odd) = (each("\n", "\r\n"), each("\r", "\r\r\n", "\r \n", "\u{2028}", "\u{2029}"))
  (start, odd_line) = (each("", "\u{feff}"), each(0..lines_of_each_kind.size))
  var plain = copy start, mixed = copy start
  for index, line in lines_of_each_kind {
    plain.add("{line}{usual}")
    mixed.add("{line}{if index == odd_line { odd } else { usual }}")
  }

  expect parse(plain) == read("name Mühle;drop;board ../..;x wins a1 a2;full o")
  expect parse(mixed) fails FileError(error) and error.line == odd_line + 1
}

test "a carriage return at the very end has no line feed after it" {
  expect read("name T;board .;{each("", "drop ")}\r") fails FileError {
    problem: :stray_break,
    line: 3,
  }
}

test "a character is refused just if it's hidden, in a title, a comment or a line of its own" {
  for code in 0..0x2100 {
    if code == 0x0a { continue }
    char = Char.of(u32(code)) else panic("the surrogates come later")
    is_hidden = (code < 0x20 and code != 0x09) or 0x7f <= code <= 0x9f or code is 0x2028 | 0x2029
    for line in ["name A{char}B", "# {char} ", "{char} ", "drop{char} "] {
      var problem: Problem? = none
      _ = parse("board .\n{line}\nname T") catch error {
        if error.line == 2 { problem = error.problem }
      }

      expect (problem is some(:stray_break | :control_character)) == is_hidden
    }
  }
}

test "a title that's accepted is printed with no control character" (title: Text) {
  game = parse("board .\nname {title}") catch _ { return }
  expect notation.game_title(game).chars.all(char => 0x20 <= Int(char) < 0x7f or Int(char) >= 0xa0)
}

test "a hidden character takes its turn among a file's other faults" {
  hidden = each("\r ", "\u{c}", "\u{85}", "\u{2029}")
  expect read("pass;# {hidden};name T;board .") fails FileError { line: 1, .. }
  expect read("x wins b1;# {hidden};name T;board .") fails FileError { line: 1, .. }
  expect read("board .;# {hidden};pass") fails FileError { line: 2, .. }
  expect read("x wins a1;board .{hidden}") fails FileError { line: 2, .. }
}
