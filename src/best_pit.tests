import graph
import random
import ./block { Material }
import ./hill { Ground }
import ./sketch { sketch }

fn best_value(terrain: Terrain) -> Int { pit_value(terrain, find(terrain)) }

test "a hill with nothing to gain is left alone" {
  terrain = each(sketch([]), sketch(["...", ":#:."]), sketch(["##:", ".c.."]))
  expect find(terrain) == terrain.surface
}

test "ore pays for the three blocks over it" {
  terrain = sketch([" ... ", "..g.."])
  expect find(terrain)[..5] == [1, 1, 0, 1, 1]
  expect best_value(terrain) == Material.gold.value - 3
}

test "two ores can pay for cover that neither would alone" {
  expect best_value(sketch(["####", ".c..."])) == 0
  expect best_value(sketch(["####", ".cc.."])) == 2 * Material.copper.value - 12
}

// The textbook answer, which knows nothing of columns: all the ore, less a minimum cut.
pub fn best_value_by_flow(terrain: Terrain) -> Int {
  best_worth_by_flow(terrain, material => material.value)
}

fn best_worth_by_flow(terrain: Terrain, worth: fn(Material) -> Int) -> Int {
  source = width * max_height
  sink = source + 1
  var edges = List<(Int, Int)>(), capacities = List<u32>(), ore = 0
  for column in 0..width {
    for row in 0..terrain.surface[column] {
      node = column * max_height + row
      value = worth(terrain.ground[column][row])
      ore += max(value, 0)
      edges.push(if value > 0 { (source, node) } else { (node, sink) })
      capacities.push(u32(value.abs()))
      for beside in max(column - 1, 0)..min(column + 2, width) {
        if row + 1 >= terrain.surface[beside] { continue }
        edges.push((node, beside * max_height + row + 1))
        capacities.push(1_000_000)
      }
    }
  }

  network = graph.Network.from_edges(sink + 1, edges) else panic("every node is in range")
  ore - network.max_flow(source, sink, capacities).total
}

fn random_terrain(seed: Int) -> Terrain {
  var rng = random.new(seed)
  var surface: Profile = [0; width]
  var ground: Ground = [[:soil; max_height]; width]
  var height = rng.between(0, max_height)
  for column in 0..width {
    height = rng.between(max(height - 1, 0), min(height + 1, max_height))
    surface[column] = height
    for row in 0..max_height {
      ground[column][row] = Material.all[rng.below(if rng.chance(0.3) { 6 } else { 3 })]
    }
  }

  Terrain { surface, ground }
}

test "the best pit agrees with a maximum flow on any hill" (seed: Int) {
  terrain = random_terrain(seed)
  expect best_value(terrain) == best_value_by_flow(terrain)
}

// If each block cost a thousandth of a coin more, only the smallest of the best pits would still
// win.
test "the best pit digs nothing that gains nothing" (seed: Int) {
  terrain = random_terrain(seed)
  blocks = terrain.surface.sum() - find(terrain).sum()
  expect 1000 * best_value(terrain) - blocks
    == best_worth_by_flow(terrain, material => 1000 * material.value - 1)
}
