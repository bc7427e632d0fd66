// Why X's thresholds for a win, in a game and its mirror, give O's, and both players' for a draw.
part of perfect_play

pub proof fn a_draw_denies_a_win(aim: Aim, position: Position) {
  require aim.goal == :draw
  decreases (aim.game.empty_cells(position), 33)
  claim aim.fewest_chips(position) == aim.rival().fewest_chips(position).to_deny(aim.total)

  stakes_deny_the_rivals(aim, position, 32)

  // Bids are made at the same time, so it isn't obvious that one player can always force a result.
  one_side_has_a_safe_bid(aim.rival().stakes(position), aim.total)
}

proof fn one_side_has_a_safe_bid(stakes: Stakes, total: Chips) {
  require stakes.if_won.fits(total) and stakes.if_lost.fits(total)
  claim to_deny(stakes, total).threshold() == stakes.threshold().to_deny(total)
}

// The opponent's aim to win.
pub spec fn Aim.rival(self) -> Aim { Aim { ..self, player: @player.opponent(), goal: :win } }

spec fn to_deny(stakes: Stakes, total: Chips) -> Stakes {
  require stakes.if_won.fits(total) and stakes.if_lost.fits(total)

  Stakes { if_won: stakes.if_lost.to_deny(total), if_lost: stakes.if_won.to_deny(total) }
}

proof fn stakes_deny_the_rivals(aim: Aim, position: Position, end: Int) {
  require aim.goal == :draw, 0 <= end <= 32
  decreases (aim.game.empty_cells(position), end)
  claim aim.stakes_below(position, end)
    == to_deny(aim.rival().stakes_below(position, end), aim.total)

  if end == 0 { return }
  stakes_deny_the_rivals(aim, position, end - 1)

  // By induction, a draw denies a win after either player's move.
  if aim.game.is_move(position, end - 1) {
    a_move_fills_one_cell(aim.game, position, aim.player, end - 1)
    a_move_fills_one_cell(aim.game, position, aim.player.opponent(), end - 1)
    a_draw_denies_a_win(aim, position.with_stone(aim.player, end - 1))
    a_draw_denies_a_win(aim, position.with_stone(aim.player.opponent(), end - 1))
  }
}

// X's aim to win the game's mirror.
pub spec fn Aim.mirror(self) -> Aim {
  Aim { game: @game.mirror(), total: @total, player: :x, goal: :win }
}

pub proof fn o_needs_what_x_does_in_the_mirror(aim: Aim, position: Position) {
  require aim.player == :o and aim.goal == :win, aim.game.is_valid(position)
  require not (aim.game.has_won(:x, position.x) and aim.game.has_won(:o, position.o))
  decreases (aim.game.empty_cells(position), 1)
  claim aim.fewest_chips(position) == aim.mirror().fewest_chips(aim.game.seen_by(:o, position))

  (game, rival) = (aim.game, aim.mirror())
  mirror = game.seen_by(:o, position)
  a_mirror_swaps_the_winner(game, position)
  if game.ending(position) is not none { return }

  stakes_cover_just_the_moves(aim, position, rival.stakes(mirror))
  stakes_cover_just_the_moves(rival, mirror, aim.stakes(position))
  prove every cell: Cell {
    if game.is_move(position, cell) { rival.stakes(mirror).covers(aim.stakes_on(position, cell)) }
  } by {
    a_mirror_has_the_same_moves(game, position, cell)
    mirrored_moves_have_equal_stakes(aim, position, cell)
  }

  prove every cell: Cell {
    if rival.game.is_move(mirror, cell) {
      aim.stakes(position).covers(rival.stakes_on(mirror, cell))
    }
  } by {
    a_mirror_has_the_same_moves(game, position, game.mirrored_cell(cell))
    mirrored_moves_have_equal_stakes(aim, position, game.mirrored_cell(cell))
  }
}

proof fn mirrored_moves_have_equal_stakes(aim: Aim, position: Position, cell: Cell) {
  spec game = aim.game

  require aim.player == :o and aim.goal == :win, game.is_valid(position)
  require game.ending(position) is none, game.is_move(position, cell)
  decreases (game.empty_cells(position), 0)

  claim aim.stakes_on(position, cell)
    == aim.mirror().stakes_on(game.seen_by(:o, position), game.mirrored_cell(cell))

  prove every player: Player {
    aim.fewest_chips(position.with_stone(player, cell))
      == aim.mirror().fewest_chips(game.seen_by(:o, position.with_stone(player, cell)))
  } by {
    a_move_fills_one_cell(game, position, player, cell)
    o_needs_what_x_does_in_the_mirror(aim, position.with_stone(player, cell))
  }

  a_mirror_follows_a_move(game, position, :x, cell)
  a_mirror_follows_a_move(game, position, :o, cell)
}
