import random
import ./block { Material }
import ./hill { Ground }
import ./max_flow { best_value_by_flow, best_worth_by_flow }
import ./sketch { sketch }

fn best_value(terrain: Terrain) -> Int { pit_value(terrain, find(terrain)) }

test "a hill with nothing to gain is left alone" {
  terrain = each(sketch([]), sketch(["...", ":#:."]), sketch(["##:", ".c.."]))
  expect find(terrain) == terrain.surface
}

test "ore pays for the three blocks over it" {
  terrain = sketch([" ... ", "..g.."])
  expect find(terrain)[..5] == [1, 1, 0, 1, 1]
  expect best_value(terrain) == Material.gold.value - 3
}

test "two ores can pay for cover that neither would alone" {
  expect best_value(sketch(["####", ".c..."])) == 0
  expect best_value(sketch(["####", ".cc.."])) == 2 * Material.copper.value - 12
}

fn random_terrain(seed: Int) -> Terrain {
  var rng = random.new(seed)
  var surface: Profile = [0; width]
  var ground: Ground = [[:soil; max_height]; width]
  var height = rng.between(0, max_height)
  for column in 0..width {
    height = rng.between(max(height - 1, 0), min(height + 1, max_height))
    surface[column] = height
    for row in 0..max_height {
      ground[column][row] = Material.all[rng.below(if rng.chance(0.3) { 6 } else { 3 })]
    }
  }

  Terrain { surface, ground }
}

test "the best pit agrees with a maximum flow on any hill" (seed: Int) {
  terrain = random_terrain(seed)
  expect best_value(terrain) == best_value_by_flow(terrain)
}

// If each block cost a thousandth of a coin more, only the smallest of the best pits would still
// win.
test "the best pit digs nothing that gains nothing" (seed: Int) {
  terrain = random_terrain(seed)
  blocks = terrain.surface.sum() - find(terrain).sum()
  expect 1000 * best_value(terrain) - blocks
    == best_worth_by_flow(terrain, material => 1000 * material.value - 1)
}
