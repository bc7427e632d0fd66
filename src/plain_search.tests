// Decides a game by trying every bid, reply and move with every purse, for tests to compare with.
// It knows nothing of thresholds, and calls none of the program's code.
import ./game { Game, Position }
import ./plain_rules
import ./player { Player }

pub data Search {
  game: Game,
  total: Int,
  player: Player,
  accepts_draw: Bool = false,
  known: Map<(u64, u64, Int, Bool), Bool> = Map(),
}

// One player's search for a win, and their search for a draw or better.
pub data Searches { wins: Search, draws: Search }

pub fn Searches.new(game: Game, total: Int, player: Player) -> Searches {
  wins = Search { game, total, player }
  Searches { wins, draws: Search { ..wins, accepts_draw: true } }
}

// Whether the player can force a win, or a draw if that's accepted.
pub fn Search.can_force(edit self, position: Position, chips: Int, has_token: Bool) -> Bool {
  key = (position.x, position.o, chips, has_token)
  if @known.get(key) is some(answer) { return answer }
  answer = match plain_rules.outcome(@game, position) {
    some(:won_by(winner)) => winner == @player
    some(:drawn) => @accepts_draw
    none => @has_good_bid(position, chips, has_token)
  }

  @known[key] = answer
  answer
}

fn Search.has_good_bid(edit self, position: Position, chips: Int, has_token: Bool) -> Bool {
  for bid in 0..=chips {
    if @beats_every_reply(position, chips, has_token, bid) { return true }
  }

  false
}

fn Search.beats_every_reply(
  edit self,
  position: Position,
  chips: Int,
  has_token: Bool,
  bid: Int,
) -> Bool {
  for reply in 0..=@total - chips {
    is_good = if bid > reply {
      @has_good_move(position, chips - bid, has_token)
    } else if bid < reply {
      @beats_every_move(position, chips + reply, has_token)
    } else if has_token {
      @has_good_move(position, chips - bid, false) or @beats_every_move(position, chips + bid, true)
    } else {
      @has_good_move(position, chips - bid, false)
        and @beats_every_move(position, chips + bid, true)
    }

    if not is_good { return false }
  }

  true
}

fn Search.has_good_move(edit self, position: Position, chips: Int, has_token: Bool) -> Bool {
  for cell in plain_rules.moves(@game, position) {
    if @can_force(plain_rules.after(position, @player, cell), chips, has_token) { return true }
  }

  false
}

fn Search.beats_every_move(edit self, position: Position, chips: Int, has_token: Bool) -> Bool {
  opponent: Player = if @player == :x { :o } else { :x }
  for cell in plain_rules.moves(@game, position) {
    if not @can_force(plain_rules.after(position, opponent, cell), chips, has_token) {
      return false
    }
  }

  true
}
