// A slow model of best_pit.stet, which shares none of its code.
import graph
import ./block { Material, max_height, width }
import ./hill { Terrain }

// The textbook answer, which knows nothing of columns: all the ore, less a minimum cut.
pub fn best_value_by_flow(terrain: Terrain) -> Int {
  best_worth_by_flow(terrain, material => material.value)
}

pub fn best_worth_by_flow(terrain: Terrain, worth: fn(Material) -> Int) -> Int {
  source = width * max_height
  sink = source + 1
  var edges = List<(Int, Int)>(), capacities = List<u32>(), ore = 0
  for column in 0..width {
    for row in 0..terrain.surface[column] {
      node = column * max_height + row
      value = worth(terrain.ground[column][row])
      ore += max(value, 0)
      edges.push(if value > 0 { (source, node) } else { (node, sink) })
      capacities.push(u32(value.abs()))
      for beside in max(column - 1, 0)..min(column + 2, width) {
        if row + 1 >= terrain.surface[beside] { continue }
        edges.push((node, beside * max_height + row + 1))
        capacities.push(1_000_000)
      }
    }
  }

  network = graph.Network.from_edges(sink + 1, edges) else panic("every node is in range")
  ore - network.max_flow(source, sink, capacities).total
}
