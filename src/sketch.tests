// Lets a test draw a hill or deal a game, and name blocks and digs as a player would.
import random
import ./block { Block, Material, max_height, width }
import ./game { Game, Move }
import ./geology
import ./hill { Ground, Profile, Terrain }
import ./wheel { Bite }

// The rows go from the top down, with `.`, `:` and `#` for soil, clay and rock, and an ore's
// initial.
pub fn sketch(rows: [Str]) -> Terrain {
  var surface: Profile = [0; width]
  var ground: Ground = [[:soil; max_height]; width]
  for below, row in rows.reversed() {
    for column, symbol in row.bytes {
      if symbol == ' ' { continue }
      surface[column] = below + 1
      ground[column][below] = Material.all[".:#csg".find(symbol) else panic("no such material")]
    }
  }

  Terrain { surface, ground }
}

// The game that a site deals with this --seed.
pub fn deal(seed: Int, players: Size) -> Game {
  var rng = random.new(seed)
  terrain = geology.new_terrain(edit rng)
  Game(terrain, geology.drill(edit rng, terrain, players))
}

pub fn at(name: Str) -> Block { Block.from_name(name) else panic("no such block") }

pub fn dig(first: Str, second: Str? = none) -> Move {
  :dig(Bite { first: at(first), second: second.map(name => at(name)) })
}
