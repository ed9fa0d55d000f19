import ./best_pit
import ./hill { pit_value }

test "a new hill is worth digging, and shows no ore on its surface" (seed: Int) {
  var rng = random.new(seed)
  terrain = new_terrain(edit rng)
  expect pit_value(terrain, best_pit.find(terrain)) > 0
  for column, level in terrain.surface { expect terrain.material(Block { column, level }) == :soil }
}

test "a block that isn't ore is what its shading says" (seed: Int) {
  var rng = random.new(seed)
  terrain = new_terrain(edit rng)
  for column, height in terrain.surface {
    for level in 1..=height {
      block = Block { column, level }
      material = terrain.material(block)
      expect material.is_ore() or material == layer(terrain.surface, block)
    }
  }
}

test "each player has three holes of their own, and some ore in them" (seed: Int) {
  var rng = random.new(seed)
  terrain = new_terrain(edit rng)
  for players in 2..=4 {
    holes = drill(edit rng, terrain, players)
    expect holes.map(own => own.size) == List.filled(players, 3)
    expect Set.of(holes.flat_map(own => own)).size == 3 * players
    for own in holes {
      expect own.any(column => terrain.ground[column].any(material => material.is_ore()))
    }
  }
}
