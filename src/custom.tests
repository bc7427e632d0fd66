import random
import ./random_games

test "the list of wins agrees with the rule, across many chunks" {
  var rng = random.new(1)
  for _ in 0..40 {
    game = random_games.custom(edit rng, max_cells: 14)
    :custom(custom) = game.rules else panic("the game has its own sets")
    for player in Player.all {
      expect custom.list_wins(player, game.cell_count())
        == List.filled_by(1 << game.cell_count(), stones => custom.has_won(player, u64(stones)))
    }
  }
}
