// Finds the split of the chips that favors neither player.
import ./advice { State, needed }
import ./auction { Chips, Purses }
import ./game { Position }
import ./player { Player }
import ./solver { Solution }

pub type Balance =
  | drawn       // neither player can force a win
  | knife_edge  // no split is drawn: X wins with this one, and O wins if X has a chip fewer
  | one_sided   // no split is drawn, and moving chips doesn't change the winner

pub data Split { purses: Purses, balance: Balance }

spec fn can_win(solution: Solution, position: Position, purses: Purses, player: Player) -> Bool {
  solution.aim(player, :win).can_force(position, purses)
}

spec fn is_fair(solution: Solution, position: Position, purses: Purses) -> Bool {
  purses.total() == solution.total
    and not can_win(solution, position, purses, :x)
    and not can_win(solution, position, purses, :o)
}

// One chip takes the win from X to O.
spec fn is_knife_edge(solution: Solution, position: Position, purses: Purses) -> Bool {
  can_win(solution, position, purses, :x)
    and purses.x > 0
    and can_win(solution, position, Purses { ..purses, x: purses.x - 1, o: purses.o + 1 }, :o)
}

// While this player has the token, moving chips doesn't change whether X wins.
spec fn is_one_sided(solution: Solution, position: Position, token: Player) -> Bool {
  broke = Purses { x: 0, o: solution.total, token }
  every purses: Purses {
    if purses.total() == solution.total and purses.token == token {
      can_win(solution, position, purses, :x) == can_win(solution, position, broke, :x)
    }
  }
}

// No way to share out the chips is fairer, as long as the token stays where it is.
pub spec fn has_fairest_shares(solution: Solution, position: Position, purses: Purses) -> Bool {
  can_be_fair = any other: Purses {
    other.token == purses.token and is_fair(solution, position, other)
  }

  if can_be_fair { return is_fair(solution, position, purses) }
  is_knife_edge(solution, position, purses) or is_one_sided(solution, position, purses.token)
}

pub fn fairest_split(solution: Solution, position: Position) -> Split {
  proved require solution.game.is_valid(position)
  claim result.purses.total() == solution.total

  // Purses that are called fair are fair, and if any are, some are found.
  claim if result.balance == :drawn { is_fair(solution, position, result.purses) }
  claim every purses: Purses {
    if is_fair(solution, position, purses) { result.balance == :drawn }
  }

  // Of several fair splits, it gives the middle one.
  claim if result.balance == :drawn {
    fair = all_splits(solution.total).filter(purses => is_fair(solution, position, purses))
    result.purses == fair[fair.size / 2]
  }

  // Otherwise one chip tips the game, or only the token can matter.
  claim if result.balance == :knife_edge { is_knife_edge(solution, position, result.purses) }
  claim if result.balance == :one_sided {
    every token: Player { is_one_sided(solution, position, token) }
  }

  total = solution.total
  (x_wins, o_wins) = (needed(solution, position, :x, :win), needed(solution, position, :o, :win))
  proof thresholds_say_who_wins(solution, position)

  splits = all_splits(total)
  prove every purses: Purses {
    if purses.total() == total { splits.has(purses) }
  } by {
    prove splits[2 * purses.x + Int(purses.token == :x)] == purses
  }

  drawn = splits.filter(purses => not x_wins.is_met(purses, :x) and not o_wins.is_met(purses, :o))
  if not drawn.is_empty() {
    return Split { purses: drawn[drawn.size / 2], balance: :drawn }
  }

  for purses in splits {
    if purses.x > 0 and purses.x == x_wins.chips(purses.token == :x) {
      return Split { purses, balance: :knife_edge }
    }
  }

  prove every token: Player { not (0 < x_wins.chips(token == :x) <= total) } by {
    chips = x_wins.chips(token == :x)
    prove splits.has(Purses { x: chips, o: total - chips, token })
  }

  Split { purses: splits[splits.size / 2], balance: :one_sided }
}

// These run from X's poorest to X's richest, counting the token as half a chip.
fn all_splits(total: Chips) -> List<Purses> {
  claim result.size == 2 * (total + 1)
  claim every half_chips, purses in result {
    purses.total() == total and 2 * purses.x + Int(purses.token == :x) == half_chips
  }

  List.filled_by(2 * (total + 1), step => {
    Purses.split(total, :x, step / 2, token: if step % 2 == 0 { :o } else { :x })
  })
}

// Gives the token to `holder`, and moves as few of the fairest split's chips as make up for that.
pub fn fairest_purses(solution: Solution, position: Position, holder: Player?) -> Purses {
  proved require solution.game.is_valid(position)
  claim result.total() == solution.total and has_fairest_shares(solution, position, result)
  claim if holder is some(asked) {
    result.token == asked
  } else {
    result == fairest_split(solution, position).purses
  }

  proof thresholds_say_who_wins(solution, position)
  (total, fairest) = (solution.total, fairest_split(solution, position).purses)
  token = holder else return fairest

  to_win = needed(solution, position, :x, :win).chips(token == :x)
  to_draw = needed(solution, position, :o, :win).to_deny(total).chips(token == :x)
  chips = if to_draw < to_win {
    fairest.x.clamp(to_draw, to_win - 1)
  } else if 0 < to_win <= total {
    to_win
  } else {
    total.ceil_div(2)
  }

  Purses.split(total, :x, chips, token)
}

proof fn thresholds_say_who_wins(solution: Solution, position: Position) {
  require solution.game.is_valid(position)
  claim every purses: Purses {
    if purses.total() == solution.total {
      needed(solution, position, :x, :win).is_met(purses, :x)
          == can_win(solution, position, purses, :x)
        and needed(solution, position, :o, :win).is_met(purses, :o)
          == can_win(solution, position, purses, :o)
    }
  } by {
    advice.stated_thresholds_are_exact(solution, State { position, purses }, :x)

    // The same goes for O.
    advice.stated_thresholds_are_exact(solution, State { position, purses }, :o)
  }
}
