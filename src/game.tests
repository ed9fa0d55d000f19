import random
import ./best_pit
import ./sketch { at, deal, dig, sketch }

const plain = [
  ".............",
  "......g......",
]

fn game_on(rows: [Str]) -> Game { Game(sketch(rows), [[0], [6], [12]]) }

fn Game.play_in_turn(edit self, moves: [Move]) {
  for move in moves { @play(@to_move(), move) }
}

fn Game.reach(self) -> Text {
  ledges_in_reach(@hill.floor, @wheel).map(block => block.name()).join(" ")
}

// ## Digging

test "one player pays to clear the dirt, and the next takes the gold" {
  var game = game_on(plain)
  game.play_in_turn([dig("f2", "g2"), dig("h2", "g1")])
  expect game.bank.cash[..3] == [18, 43, 20]
  expect game.to_move() == 2
}

test "the wheel swings two ledges each way from its last block, however far apart they are" {
  var game = game_on(plain)
  expect game.reach() == "e2 f2 g2 h2 i2"
  game.play_in_turn([dig("e2", "d2")])
  expect game.reach() == "b2 c2 f2 g2"
  game.play_in_turn([dig("b2", "a2")])
  expect game.reach() == "a1 c2 f2"
}

test "a bite's second block may touch by a corner, and be out of reach" {
  var game = game_on(["....", "....."])
  game.play(0, dig("d2", "e1"))
  expect game.reach() == "b2 c2"
  game.play(1, dig("b2", "a2"))
  expect game.hill.floor[..5] == [1, 1, 2, 1, 0]
}

test "a refused move changes nothing, even if its first block was fine" {
  var game = game_on(plain)
  expect game.play(1, dig("g2")) fails :not_your_turn
  expect game.play(0, dig("d2")) fails :out_of_reach
  expect game.play(0, dig("g1")) fails :unsafe_slope
  expect game.play(0, dig("g2", "g1")) fails :unsafe_slope
  expect game.play(0, dig("g2", "g2")) fails :no_such_block
  expect game.play(0, dig("g2", "i2")) fails :blocks_apart
  expect game == game_on(plain)
}

test "a game ends early if the hill runs out" {
  var game = game_on(["..."])
  game.play_in_turn([dig("c1", "b1"), dig("a1")])
  expect game.is_over()
  expect game.play(2, dig("a1")) fails :game_over
}

// ## Bounties

fn offer(coins: Coins, names: [Str]) -> Move { :offer(coins, names.map(name => at(name))) }

test "a bounty pays the player before its sponsor to uncover the gold" {
  var game = game_on(plain)
  game.play_in_turn([offer(6, ["f2", "g2"]), dig("i2")])
  expect game.bank.cash[..3] == [14, 19, 20]
  game.play_in_turn([dig("g2", "f2"), dig("h2", "g1")])
  expect game.bank.cash[..3] == [37, 19, 24]
}

test "an offer needs cash, and blocks that are still there" {
  var game = game_on(plain)
  expect game.play(0, offer(21, ["g2"])) fails :not_enough_cash
  expect game.play(0, offer(1, ["g2", "g3"])) fails :no_such_block
  expect game.play(0, offer(1, [])) fails :no_such_block
  expect game == game_on(plain)
}

test "a player has to dig between two offers" {
  var game = game_on(plain)
  game.play_in_turn([offer(1, ["a1"]), offer(1, ["a1"]), offer(1, ["a1"])])
  expect game.play(0, offer(1, ["a1"])) fails :must_dig
  game.play_in_turn([dig("g2"), dig("h2"), dig("i2"), offer(1, ["a1"])])
}

test "the last turn can still earn a bounty" {
  var game = game_on([".."])
  game.play_in_turn([offer(6, ["a1"]), dig("b1", "a1")])
  expect game.is_over()
  expect game.bank.cash[..3] == [14, 24, 20]
}

test "any game runs its full shift, and ends with the cash that was dug" (seed: Int) {
  var rng = random.new(seed)
  players = rng.between(2, 4)
  var game = deal(seed, players)
  terrain = game.hill.terrain
  while not game.is_over() {
    seat = game.to_move()
    ledges = rng.sample(ledges_in_reach(game.hill.floor, game.wheel), 2)
    if game.bank.cash[seat] > 0 and not game.must_dig[seat] and rng.chance(0.3) {
      game.play(seat, :offer(rng.between(1, game.bank.cash[seat]), ledges))
    } else {
      game.play(seat, :dig(Bite { first: ledges[0] }))
    }
  }

  dug = pit_value(terrain, game.hill.floor)
  expect game.turns_played == shift_length
  expect game.bank.cash[..players].sum() == 20 * players + dug
  expect dug <= pit_value(terrain, best_pit.find(terrain))
}
