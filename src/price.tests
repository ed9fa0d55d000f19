import random { Rng }
import ./computer
import ./game { Game }
import ./hill { Hill, pit_value }
import ./sketch { at, deal, dig, sketch }

fn ask(game: Game, seat: Size, names: Str) -> Text {
  Price(View(game, seat), names.words().map(at)).line()
}

test "buried ore counts for whoever drilled it, and for everyone once it's bare" {
  var game = Game(sketch([" ... ", "..g.."]), [[2], [3]])
  expect ask(game, 0, "c1") == "Price: 4 blocks, net +21: b2 c2 d2 c1"
  expect ask(game, 1, "c1") == "Price: 4 blocks (1 unseen), net -4 or more: b2 c2 d2 c1"
  game.play(0, dig("c2"))
  expect ask(game, 1, "c1") == "Price: 3 blocks, net +22: b2 d2 c1"
}

test "a hidden block counts as the dirt that its shading shows" {
  game = Game(sketch([".", "g.", "g..", "g...", "g...."]), [[3], [4]])
  expect ask(game, 0, "a4") == "Price: 2 blocks (1 unseen), net -2 or more: a5 a4"
  expect ask(game, 0, "a3") == "Price: 4 blocks (2 unseen), net -5 or more: a5 a4 b4 a3"
  expect ask(game, 0, "a1")
    == "Price: 9 blocks (6 unseen), net -14 or more: a5 a4 b4 a3 b3 c3 a2 b2 a1"
}

test "a net of nothing has no sign" {
  game = Game(sketch(["........c"]), [[0], [1]])
  expect ask(game, 0, "i1 h1 g1 f1 e1 d1 c1 b1 a1")
    == "Price: 9 blocks, net 0: a1 b1 c1 d1 e1 f1 g1 h1 i1"
}

// ## Against really digging

fn standing_blocks(hill: Hill) -> List<Block> {
  var blocks = List<Block>()
  for column, height in hill.floor {
    for level in 1..=height { blocks.push(Block { column, level }) }
  }

  blocks
}

// A game after some turns, and one or more of its blocks, in any order and perhaps repeated.
fn random_question(edit rng: Rng) -> (Game, List<Block>) {
  var game = deal(rng.below(1_000_000), rng.between(2, 4))
  for _ in 0..rng.below(20) {
    game.play(game.to_move(), computer.choose(:rookie, View(game, game.to_move())))
  }

  standing = standing_blocks(game.hill)
  (game, List.filled_by(rng.between(1, 5), _ => standing[rng.below(standing.size)]))
}

// The hill without these blocks, or none if the slope rule refuses one as it comes up.
fn after_digging(take hill: Hill, blocks: [Block]) -> Hill? {
  for block in blocks {
    _ = hill.dig(block) catch _ { return none }
  }

  hill
}

test "the list can be dug in its order, and not with a block left out" (seed: Int) {
  var rng = random.new(seed)
  (game, named) = random_question(edit rng)
  blocks = Price(View(game, 0), named).blocks
  expect blocks == blocks.sorted_by(block => (-block.level, block.column))
  expect named.all(block => blocks.has(block))
  expect after_digging(game.hill, blocks) is not none
  for spared in blocks.filter(block => not named.has(block)) {
    expect after_digging(game.hill, blocks.filter(block => block != spared)) is none
  }
}

test "to a player who has drilled every column, the net is what digging earns" (seed: Int) {
  var rng = random.new(seed)
  (game, named) = random_question(edit rng)
  terrain = game.hill.terrain
  all_seeing = View(Game(terrain, [List.filled_by(width, column => column), []]), 0)
  price = Price(View { ..all_seeing, floor: game.hill.floor }, named)
  dug = after_digging(game.hill, price.blocks) else panic("the list can't be dug")
  expect price.net == pit_value(terrain, dug.floor) - pit_value(terrain, game.hill.floor)
}

test "a price's line is exact or says that it isn't, and never promises too much" (seed: Int) {
  var rng = random.new(seed)
  (game, named) = random_question(edit rng)
  for seat, holes in game.holes {
    (summary, listed) = Price(View(game, seat), named).line().cut_last(':')
    blocks = (listed else panic("nothing is listed")).words().map(at)
    dug = after_digging(game.hill, blocks) else panic("the list can't be dug")
    real = pit_value(dug.terrain, dug.floor) - pit_value(dug.terrain, game.hill.floor)
    size = "Price: {blocks.size.with_noun("block", "blocks")}"
    unseen = blocks.count(
      block => block.level < game.hill.floor[block.column] and not holes.has(block.column)
    )

    if unseen == 0 {
      expect summary == "{size}, net {screen.signed(real)}"
    } else {
      least = summary.strip_prefix("{size} ({unseen} unseen), net ")?.strip_suffix(" or more")
      expect least?.to_int() is some(net) and net <= real
    }
  }
}
