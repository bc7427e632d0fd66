// Finds the split of the chips that favors neither player.
import ./advice { needed }
import ./auction { Purses }
import ./game { Position }
import ./solver { Solution }

pub type Balance =
  | drawn       // neither player can force a win
  | knife_edge  // no split is drawn: X wins with this one, and O wins if X has a chip fewer
  | one_sided   // no split is drawn, and moving chips doesn't change the winner

pub data Split { purses: Purses, balance: Balance }

pub fn fairest_split(solution: Solution, position: Position) -> Split {
  total = solution.total
  (x_wins, o_wins) = (needed(solution, position, :x, :win), needed(solution, position, :o, :win))

  // These run from X's poorest to X's richest, counting the token as half a chip.
  splits = List.filled_by(2 * (total + 1), step => {
    Purses.split(total, :x, step / 2, token: if step % 2 == 0 { :o } else { :x })
  })

  drawn = splits.filter(purses => not x_wins.is_met(purses, :x) and not o_wins.is_met(purses, :o))
  if not drawn.is_empty() {
    return Split { purses: drawn[drawn.size / 2], balance: :drawn }
  }

  for purses in splits {
    if purses.x > 0 and purses.x == x_wins.chips(purses.token == :x) {
      return Split { purses, balance: :knife_edge }
    }
  }

  Split { purses: splits[splits.size / 2], balance: :one_sided }
}
