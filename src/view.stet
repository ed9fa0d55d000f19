// What one player may know of a game. Their screen is drawn from this alone, and a computer player
// is given nothing else.
import ./bank { Bank, Seat, digging_limit, max_players }
import ./block { Block, Column, Material, max_height, width }
import ./game { Game, Move, shift_length }
import ./geology
import ./hill { Profile, stands }
import ./wheel { can_bite }

pub data View {
  seat: Seat,  // the viewer's
  surface: Profile,
  floor: Profile,
  known: [[Material?; max_height]; width],
  holes: List<Column>,  // the viewer's own
  wheel: Column,
  bank: Bank,
  crew_size: Int,
  turns_left: Int,  // counting the current one
  must_dig: Bool,   // whether the viewer offered on their last turn
}

pub fn View.material(self, block: Block) -> Material? { @known[block.column][block.level - 1] }

// Takes a hidden block to be the dirt that the shading shows.
pub fn View.apparent_material(self, block: Block) -> Material {
  claim if @material(block) is some(seen) { result == seen } else { not result.is_ore() }

  @material(block) else geology.layer(@surface, block)
}

// A block is hidden from a player while another lies on it, unless they drilled its column.
pub spec fn is_hidden(game: Game, seat: Seat, block: Block) -> Bool {
  block.level < game.hill.floor[block.column]
    and not (seat < game.holes.size and game.holes[seat].has(block.column))
}

// What a computer player takes for granted: there's a move to make, and the sums are small.
pub spec fn View.is_in_play(self) -> Bool {
  2 <= @crew_size <= max_players
    and (any height in @floor { height > 0 })
    and @bank.is_within(digging_limit)
}

// Whether the viewer may make this move on their turn. It never depends on what's hidden.
pub spec fn View.allows(self, move: Move) -> Bool {
  match move {
    :dig(bite) => can_bite(@floor, @wheel, bite)
    :offer(coins, blocks) => not @must_dig
      and coins <= @bank.cash[@seat]
      and blocks.size > 0
      and every block in blocks { stands(@floor, block) }
  }
}

pub fn View.new(game: Game, seat: Seat) -> View {
  require seat < game.holes.size
  claim every block: Block {
    result.material(block)
      == if is_hidden(game, seat, block) { none } else { game.hill.terrain.material(block) }
  }

  claim result.surface == game.hill.terrain.surface and result.floor == game.hill.floor
  claim result.holes == game.holes[seat] and result.wheel == game.wheel and result.bank == game.bank
  claim result.seat == seat and result.must_dig == game.must_dig[seat]
  claim result.crew_size == game.holes.size and result.turns_left == 36 - game.turns_played

  holes = game.holes[seat]
  var known: [[Material?; max_height]; width] = [[none; max_height]; width]
  for column in 0..width {
    lowest = if holes.has(column) { 1 } else { game.hill.floor[column] }
    known[column] = reveal_from(game.hill.terrain.ground[column], lowest)
  }

  View {
    seat,
    surface: game.hill.terrain.surface,
    floor: game.hill.floor,
    known,
    holes,
    wheel: game.wheel,
    bank: game.bank,
    crew_size: game.holes.size,
    turns_left: shift_length - game.turns_played,
    must_dig: game.must_dig[seat],
  }
}

fn reveal_from(column: [Material; max_height], lowest_level: Int) -> [Material?; max_height] {
  claim every row in 0..max_height {
    result[row] == if row + 1 >= lowest_level { column[row] } else { none }
  }

  var known: [Material?; max_height] = [none; max_height]
  for row in 0..max_height {
    if row + 1 >= lowest_level { known[row] = column[row] }
  }

  known
}
