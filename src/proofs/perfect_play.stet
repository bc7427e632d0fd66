// Ties the stakes of an auction to the moves that may follow it.
part of perfect_play

pub proof fn safe_bids_force_the_goal(aim: Aim, position: Position, purses: Purses) {
  spec stakes = aim.stakes(position)

  require purses.total() == aim.total
  decreases (aim.game.empty_cells(position), 1)

  claim every bid: Bid {
    aim.is_forced_by(position, purses, bid) == threshold.is_safe(stakes, purses, aim.player, bid)
  }

  prove every sale: Sale {
    if sale.purses.total() == aim.total {
      threshold.has_enough_after(stakes, sale, aim.player) == aim.can_force_after(position, sale)
    }
  } by {
    stakes_are_exact(aim, position, sale)
  }
}

proof fn stakes_are_exact(aim: Aim, position: Position, sale: Sale) {
  require sale.purses.total() == aim.total
  decreases (aim.game.empty_cells(position), 0)
  claim threshold.has_enough_after(aim.stakes(position), sale, aim.player)
    == aim.can_force_after(position, sale)

  moves_fill_cells(aim.game, position, sale.winner)
  stakes_stand_for_moves(aim, position, sale.purses, 32)
  prove every cell: Cell {
    if aim.game.is_move(position, cell) {
      next = position.with_stone(sale.winner, cell)
      aim.fewest_chips(next).is_met(sale.purses, aim.player) == aim.can_force(next, sale.purses)
    }
  } by {
    thresholds_are_exact(aim, position.with_stone(sale.winner, cell), sale.purses)
  }
}

proof fn stakes_stand_for_moves(aim: Aim, position: Position, purses: Purses, end: Int) {
  require purses.total() == aim.total, 0 <= end <= 32
  decreases end
  claim aim.stakes_below(position, end).if_won.is_met(purses, aim.player) == any cell: Cell {
    cell < end
      and aim.game.is_move(position, cell)
      and aim.fewest_chips(position.with_stone(aim.player, cell)).is_met(purses, aim.player)
  }

  claim aim.stakes_below(position, end).if_lost.is_met(purses, aim.player) == every cell: Cell {
    if cell < end and aim.game.is_move(position, cell) {
      aim.fewest_chips(position.with_stone(aim.player.opponent(), cell)).is_met(purses, aim.player)
    }
  }

  unfold aim.stakes_below(position, end)
  if end > 0 { stakes_stand_for_moves(aim, position, purses, end - 1) }
}

proof fn moves_fill_cells(game: Game, position: Position, player: Player) {
  claim every cell: Cell {
    if game.is_move(position, cell) {
      game.empty_cells(position.with_stone(player, cell)) < game.empty_cells(position)
    }
  } by {
    a_move_fills_one_cell(game, position, player, cell)
  }
}

pub spec fn Aim.is_covered_by(self, position: Position, stakes: Stakes) -> Bool {
  stakes.if_won.is_at_most(out_of_reach(@total)) and every cell: Cell {
    if @game.is_move(position, cell) { stakes.covers(@stakes_on(position, cell)) }
  }
}

// The stakes cover every move and nothing more, so the order of the moves doesn't matter.
pub proof fn stakes_cover_just_the_moves(aim: Aim, position: Position, other: Stakes) {
  claim aim.is_covered_by(position, aim.stakes(position))
  claim if aim.is_covered_by(position, other) { other.covers(aim.stakes(position)) }

  stakes_cover_moves_below(aim, position, other, 32)
}

proof fn stakes_cover_moves_below(aim: Aim, position: Position, other: Stakes, end: Int) {
  require 0 <= end <= 32
  decreases end
  claim every cell: Cell {
    if cell < end and aim.game.is_move(position, cell) {
      aim.stakes_below(position, end).covers(aim.stakes_on(position, cell))
    }
  }

  claim if aim.is_covered_by(position, other) { other.covers(aim.stakes_below(position, end)) }

  if end > 0 { stakes_cover_moves_below(aim, position, other, end - 1) }
}

// What can force a win can force a draw.
pub proof fn a_draw_needs_no_more(aim: Aim, position: Position, end: Int) {
  spec for_draw = Aim { ..aim, goal: :draw }

  require 0 <= end <= 32
  decreases (aim.game.empty_cells(position), end)

  claim for_draw.stakes_below(position, end).if_won
    .is_at_most(aim.stakes_below(position, end).if_won)
  claim for_draw.stakes_below(position, end).if_lost
    .is_at_most(aim.stakes_below(position, end).if_lost)
  claim if end == 32 {
    for_draw.fewest_chips(position).is_at_most(aim.fewest_chips(position))
  }

  if end == 0 { return }
  a_draw_needs_no_more(aim, position, end - 1)
  if aim.game.is_move(position, end - 1) {
    a_move_fills_one_cell(aim.game, position, aim.player, end - 1)
    a_move_fills_one_cell(aim.game, position, aim.player.opponent(), end - 1)
    a_draw_needs_no_more(aim, position.with_stone(aim.player, end - 1), 32)
    a_draw_needs_no_more(aim, position.with_stone(aim.player.opponent(), end - 1), 32)
  }
}
