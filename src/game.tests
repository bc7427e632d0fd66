import random
import ./plain_rules
import ./random_games

test "random games on every board follow the plain rules" {
  (kind, width, height) = (each(Kind.all), each(1..=9), each(1..=9))
  var rng = random.new(1)
  for run in 1..=9 {
    game = Game.new(kind, width, height, run) catch _ { continue }
    for _ in 0..20 { check_random_game(game, edit rng) }
  }
}

test "random games with holes and sets of their own follow the plain rules" {
  var rng = random.new(1)
  for _ in 0..2000 {
    check_random_game(random_games.custom(edit rng, max_cells: 19), edit rng)
  }
}

test "a set wins only for its owner, and comes before a full board" {
  custom = Custom { name: "Test", x_sets: [0b011], o_sets: [], full_winner: :o }
  game = Game.custom(Board.new(3, 1, drops: false), custom)
  expect game.outcome(Position { o: 0b011 }) is none
  expect game.outcome(Position { x: 0b011, o: 0b100 }) == :won_by(:x)
  expect game.outcome(Position { x: 0b101, o: 0b010 }) == :won_by(:o)
}

fn check_random_game(game: Game, edit rng: random.Rng) {
  var position = Position {}
  while game.outcome(position) is none {
    moves = game.moves(position)
    expect moves.map(cell => Int(cell)) == plain_rules.moves(game, position)
    position = position.with_stone(Player.all[rng.below(2)], moves[rng.below(moves.size)])
    expect game.outcome(position) == plain_rules.outcome(game, position)
  }
}

test "every full Hex board has exactly one winner" {
  game = Game.new(:hex, 4, 4, 4)
  for x in 0..1 << 16 {
    position = Position { x: u64(x), o: u64(x) ^ 0xffff }
    expect game.has_won(:x, position.x) != game.has_won(:o, position.o)
  }
}

test "every set of stones in Hex wins just when it has a path" {
  set_time_limit(120s)
  (side, player) = (each(1..=4), each(Player.all))
  game = Game.new(:hex, side, side, side)
  for number in 0..1 << game.cell_count() {
    stones = u64(number)
    position = if player == :x { Position { x: stones } } else { Position { o: stones } }
    expect game.has_won(player, stones) == (plain_rules.outcome(game, position) == :won_by(player))
  }
}

test "a run doesn't wrap from the top of one column to the bottom of the next" {
  game = Game.new(:row, 3, 3, 3)
  expect game.has_won(:x, 0b000_111_000)
  expect not game.has_won(:x, 0b000_011_100)
}

test "a game has to be winnable, and small enough to solve" {
  expect Game.new(:row, 5, 4, 4).position_count() == 3_486_784_401
  expect Game.new(:drop, 4, 7, 4).position_count() == 4_228_250_625
  expect Game.new(:row, 7, 3, 3) fails :too_large
  expect Game.new(:drop, 9, 9, 4) fails :too_large
  expect Game.new(:row, 3, 3, 4) fails :run_too_long
  expect Game.new(:hex, 3, 4, 3) fails :uneven_hex
}
