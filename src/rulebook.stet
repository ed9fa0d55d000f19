// The rules of a move, as README.md tells them to the players. The game is proved against these, so
// they have their own numbers, and mustn't be merged with the code that they judge.
part of game

// A game lasts 36 turns, unless the hill runs out first.
pub spec fn Game.has_turns_left(self) -> Bool {
  @turns_played < 36 and any column in 0..width { stands(@hill.floor, Block { column, level: 1 }) }
}

// Turns go round the crew, starting with the first seat.
pub spec fn Game.is_turn_of(self, seat: Int) -> Bool {
  rounds = @turns_played / @holes.size
  @turns_played == rounds * @holes.size + seat
}

pub spec fn Game.allows(self, seat: Seat, move: Move) -> Bool {
  @has_turns_left() and @is_turn_of(seat) and match move {
    :dig(bite) => @allows_bite(bite)
    :offer(coins, blocks) => @allows_offer(seat, coins, blocks)
  }
}

// The first block is a ledge in reach. A second touches it, and holds up nothing else.
spec fn Game.allows_bite(self, bite: Bite) -> Bool {
  is_in_reach(@hill.floor, @wheel, bite.first)
    and if bite.second is some(second) {
      touches(bite.first, second) and stands(@hill.floor, second) and every upper: Block {
        if holds_up(second, upper) and stands(@hill.floor, upper) { upper == bite.first }
      }
    }
}

// By a side or a corner.
spec fn touches(one: Block, other: Block) -> Bool {
  one != other and -1 <= one.column - other.column <= 1 and -1 <= one.level - other.level <= 1
}

spec fn Game.allows_offer(self, seat: Seat, coins: Coins, blocks: [Block]) -> Bool {
  not @must_dig[seat]
    and coins <= @bank.cash[seat]
    and blocks.size > 0
    and every block in blocks { stands(@hill.floor, block) }
}

spec fn bite_value(terrain: Terrain, bite: Bite) -> Int {
  terrain.material(bite.first).value
    + if bite.second is some(second) { terrain.material(second).value } else { 0 }
}
