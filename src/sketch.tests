// Lets a test draw a hill, and name its blocks as a player would.
import ./block { Block, Material, max_height, width }
import ./hill { Ground, Profile, Terrain }

// The rows go from the top down, with `.`, `:` and `#` for soil, clay and rock, and an ore's
// initial.
pub fn sketch(rows: [Str]) -> Terrain {
  var surface: Profile = [0; width]
  var ground: Ground = [[:soil; max_height]; width]
  for below, row in rows.reversed() {
    for column, symbol in row.bytes {
      if symbol == ' ' { continue }
      surface[column] = below + 1
      ground[column][below] = Material.all[".:#csg".find(symbol) else panic("no such material")]
    }
  }

  Terrain { surface, ground }
}

pub fn at(name: Str) -> Block { Block.from_name(name) else panic("no such block") }
