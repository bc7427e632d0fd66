// Words the solver's answers.
import unicode
import ./advice { Plan, State, needed }
import ./auction { Bid }
import ./fairness { fairest_split }
import ./game { Game, Position, a_move_fills_one_cell }
import ./notation { board_text, cell_name, purses_text }
import ./perfect_play { Goal }
import ./player { Player }
import ./rounding { Round }
import ./solver { Solution }

// The thresholds and the fair purses of a position, and what a head start there would be worth.
pub fn summary(solution: Solution, position: Position) -> Text {
  proved require solution.game.is_valid(position)

  game = solution.game
  chips = solution.total.with_noun("chip", "chips")
  """
    {notation.game_title(game)}
    Solved {game.position_count().with_commas()} positions for {chips}.
    {sets_line(game)}
    {board_text(game, position)}

    {thresholds_table(solution, position)}
    {fair_purses_text(solution, position)}

    {head_starts_table(solution, position)}
    """
}

// This is empty for a built-in game, and otherwise has its line end.
fn sets_line(game: Game) -> Text {
  :custom(custom) = game.rules else return ""
  "Winning sets: X {custom.x_sets.size}, O {custom.o_sets.size}.\n"
}

fn threshold_text(solution: Solution, chips: Int) -> Text {
  if chips > solution.total { "never" } else { "{chips}" }
}

// Hex has no draws, and nor has a game that gives a full board to a player.
fn goals(solution: Solution) -> List<Goal> {
  game = solution.game
  if game.is_hex() or game.full_outcome() != :drawn { [:win] } else { [:win, :draw] }
}

fn thresholds_table(solution: Solution, position: Position) -> Text {
  var rows: List<List<Text>> = [["Fewest chips", "with the token", "without it"]]
  for player in Player.all {
    for goal in goals(solution) {
      threshold = needed(solution, position, player, goal)
      rows.push([
        "for {player.letter} to {goal.name}",
        threshold_text(solution, threshold.with_token),
        threshold_text(solution, threshold.without_token),
      ])
    }
  }

  unicode.format_table(rows, [:left, :right, :right])
}

fn fair_purses_text(solution: Solution, position: Position) -> Text {
  proved require solution.game.is_valid(position)

  split = fairest_split(solution, position)
  purses = "{purses_text(split.purses)} (* is the token)"
  match split.balance {
    :drawn => "Fair purses: {purses}. Neither player can force a win."
    :knife_edge =>
      "No purses are fair. The closest: {purses}.\nX wins with those, and loses with a chip fewer."
    :one_sided => "No purses are fair, and moving chips doesn't change the winner."
  }
}

fn head_starts_table(solution: Solution, position: Position) -> Text {
  proved require solution.game.is_valid(position)

  var rows: List<List<Text>> = [["Given a free X on", "the fairest purses are"]]
  for cell in solution.game.moves(position) {
    split = fairest_split(solution, position.with_stone(:x, cell))
    purses = match split.balance {
      :drawn => purses_text(split.purses)
      :knife_edge => "{purses_text(split.purses)} (X just wins)"
      :one_sided => "none"
    }

    rows.push([cell_name(solution.game, cell), purses])
  }

  unicode.format_table(rows, [:right, :left])
}

// What a player can force with these purses, and the bid and move that do it.
pub fn suggestion(solution: Solution, state: State, player: Player, round: Round) -> Text {
  proved require state.is_in_play(solution)

  // The plan that's put into words is the one that the guarantee is about.
  claim before plan_text(_, plan) { plan == advice.best_plan(solution, state, player, round) }

  // The advice ends by saying that no multiple is safe just when each one, with a star or without,
  // can't be bid or gives something away.
  claim result.ends_with(" is safe.\n") == every bid: Bid {
    if bid.chips % round == 0 { not advice.gives_nothing_away(solution, state, player, bid) }
  }

  verdict = match advice.prospect(solution, state, player) {
    :win => "can force a win"
    :draw => "can force a draw, but not a win"
    :loss => "loses against the best play, so no bid is safe"
  }

  plan = advice.best_plan(solution, state, player, round)
  remark = if plan.bid.chips % round == 0 { "" } else { "No multiple of {round} is safe.\n" }

  // This only makes the proof quicker.
  prove not plan_text(solution.game, plan).ends_with(" is safe.")
  """
    {board_text(solution.game, state.position)}

    {thresholds_table(solution, state.position)}
    Purses: {purses_text(state.purses)} (* is the token). {player.letter} {verdict}.
    {plan_text(solution.game, plan)}
    {remark}
    """
}

fn plan_text(game: Game, plan: Plan) -> Text {
  // The guarantee needs all of the plan, down to the bid's star.
  claim result.starts_with("Bid {notation.bid_text(plan.bid)}.")
  claim if plan.move_if_token_spent == plan.move {
    result.ends_with("play {cell_name(game, plan.move)}.")
  } else {
    (kept, spent) = (cell_name(game, plan.move), cell_name(game, plan.move_if_token_spent))
    result.ends_with("play {kept}, or {spent} if it cost the token.")
  }

  bid = notation.bid_text(plan.bid)
  text = "Bid {bid}. If that wins the auction, play {cell_name(game, plan.move)}"
  if plan.move_if_token_spent == plan.move { return "{text}." }
  "{text}, or {cell_name(game, plan.move_if_token_spent)} if it cost the token."
}
