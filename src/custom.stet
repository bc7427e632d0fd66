// Who has won in a game from a file.
import ./game { Stones }
import ./player { Player }
import ./title { Title }

const chunk_size = 1024

pub data Custom {
  name: Title,
  x_sets: List<Stones>,
  o_sets: List<Stones>,
  full_winner: Player?,  // Who gets a full board on which nobody holds a set.
}

pub fn Custom.sets(self, player: Player) -> [Stones] {
  match player {
    :x => @x_sets
    :o => @o_sets
  }
}

// Gives each player the other's goal.
pub fn Custom.swapped(self) -> Custom {
  Custom { name: @name, x_sets: @o_sets, o_sets: @x_sets, full_winner: @full_winner?.opponent() }
}

pub spec fn holds_all(stones: Stones, set: Stones) -> Bool {
  every cell in 0..64 {
    if has_bit(set, cell) { has_bit(stones, cell) }
  }
}

pub fn Custom.has_won(self, player: Player, stones: Stones) -> Bool {
  // A player has won just when they hold every cell of one of their own sets.
  claim if player == :x {
    result == any set in @x_sets { holds_all(stones, set) }
  }

  claim if player == :o {
    result == any set in @o_sets { holds_all(stones, set) }
  }

  @sets(player).any(set => stones & set == set)
}

// Whether the player has won, for each way to hold some of the cells. A file may have thousands of
// sets, so each chunk tries only those that its last and fullest entry holds.
pub fn Custom.list_wins(self, player: Player, cells: Int) -> List<Bool> {
  require 0 <= cells <= 32
  claim never panics
  claim result.size == 1 << cells
  claim every stones, has_won in result { has_won == @has_won(player, u64(stones)) }

  var wins = List.filled(1 << cells, false)
  wins.parallel_chunks(chunk_size, (first, edit chunk) => {
    fullest = u64(first + chunk_size - 1)
    in_reach = @sets(player).filter(set => fullest & set == set)
    for at in 0..chunk.size {
      chunk[at] = in_reach.any(set => u64(first + at) & set == set)
    }
  })

  wins
}
