import random { Rng }
import ./block { Block, width }
import ./game { Game }
import ./sketch { at, deal, dig, sketch }
import ./wheel { Bite, ledges_in_reach }

fn next_move(grade: Grade, game: Game) -> Move { choose(grade, View(game, game.to_move())) }

// ## The rookie

test "a rookie digs for buried ore only if it has a sample of it" {
  terrain = sketch(["      .", "     .g."])
  expect next_move(:rookie, Game(terrain, [[6], [0]])) == dig("g2", "g1")
  expect next_move(:rookie, Game(terrain, [[0], [6]])) == dig("g2")
}

test "a rookie takes a second block for a bounty only if that gains more than one block" {
  (coins, expected) = each((1, dig("e1")), (2, dig("g1", "h1")))
  var game = Game(sketch(["........."]), [[0], [1]])
  game.play(0, :offer(coins, [at("h1"), at("g1")]))
  expect next_move(:rookie, game) == expected
}

// What a rookie should expect from a bite: the blocks that it can see at their value, the others as
// the dirt of their depth, and the bounties that it collects. It's none if the game refuses the
// bite.
fn gain_on_trying(game: Game, bite: Bite) -> Int? {
  seat = game.to_move()
  var after = game
  after.play(seat, :dig(bite)) catch _ { return none }
  blocks: List<Block> = if bite.second is some(second) {
    [bite.first, second]
  } else {
    [bite.first]
  }

  value = blocks.sum(block => {
    if block.level == game.hill.floor[block.column] or game.holes[seat].has(block.column) {
      game.hill.terrain.material(block).value
    } else {
      -min((game.hill.terrain.surface[block.column] - block.level) / 2 + 1, 3)
    }
  })

  value + winnings(after, seat) - winnings(game, seat)
}

fn winnings(game: Game, seat: Int) -> Int {
  game.bank.bounties.filter(bounty => bounty.status == :paid(seat)).sum(bounty => bounty.coins)
}

// A slow rookie, which tries each top block with each block near it.
fn plain_rookie(game: Game) -> Move {
  var bites = List<Bite>()
  for column, level in game.hill.floor {
    if level == 0 { continue }
    first = Block { column, level }
    bites.push(Bite { first })
    for beside in max(column - 1, 0)..=min(column + 1, width - 1) {
      for height in max(level - 1, 1)..=min(level + 1, 8) {
        bites.push(Bite { first, second: Block { column: beside, level: height } })
      }
    }
  }

  allowed = bites.filter_map(bite => gain_on_trying(game, bite).map(gain => (bite, gain)))
  best = allowed.min_by(((bite, gain)) => {
    (-gain, bite.second is not none, bite.first.column, bite.second?.column else 0)
  })

  :dig(best?.0 else panic("no bite is allowed"))
}

// Offers often, and on blocks that will soon be dug.
fn random_move(edit rng: Rng, game: Game) -> Move {
  seat = game.to_move()
  ledges = rng.sample(ledges_in_reach(game.hill.floor, game.wheel), rng.between(1, 2))
  if game.must_dig[seat] or game.bank.cash[seat] < 1 { return :dig(Bite { first: ledges[0] }) }

  blocks = ledges.map(ledge => Block { ..ledge, level: max(ledge.level - rng.below(2), 1) })
  :offer(rng.between(1, min(game.bank.cash[seat], 4)), blocks)
}

test "a rookie moves as a plain one would, in any position" (seed: Int) {
  var rng = random.new(seed)
  var game = deal(seed, rng.between(2, 4))
  while not game.is_over() {
    move = next_move(:rookie, game)
    expect move == plain_rookie(game)
    game.play(game.to_move(), if rng.chance(0.5) { move } else { random_move(edit rng, game) })
  }
}

// ## Both grades

test "a computer player's move is legal, even on a small hill that runs out" (seed: Int) {
  grade = each(Grade.all)
  is_small = each(false, true)
  var rng = random.new(seed)
  var game = deal(seed, rng.between(2, 4))
  if is_small { game = Game(sketch([" .:c  #", "g#s:.c#g"]), game.holes) }
  while not game.is_over() {
    var tried = copy game
    expect tried.play(game.to_move(), next_move(grade, game)) succeeds
    if rng.chance(0.5) {
      game = tried
    } else {
      game.play(game.to_move(), random_move(edit rng, game))
    }
  }
}
