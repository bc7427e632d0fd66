// The two players. `letter` names one in a sentence, and `name` marks its stones on a board.
pub table Player | letter: Str {
  x              | "X"
  o              | "O"
}

pub fn Player.opponent(self) -> Player {
  claim result != self

  match self {
    :x => :o
    :o => :x
  }
}
