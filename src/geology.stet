// Makes a new hill: a lopsided ridge in three layers, with veins of ore under its surface.
import random { Rng }
import ./block { Block, Column, Material, max_height, width }
import ./hill { Ground, Profile, Terrain, stands }

const foot_height = 3  // No column starts lower.
const holes_per_player = 3

// A vein has one block in each of `length` columns in a row. A surface block's depth is 0.
data Vein { ore: Material, length: Int, min_depth: Int, max_depth: Int }

// A later vein cuts through an earlier one. The first is long enough for each of four players to
// have a sample of it.
const veins = [
  Vein { ore: :copper, length: 4, min_depth: 1, max_depth: 2 },
  Vein { ore: :copper, length: 3, min_depth: 1, max_depth: 3 },
  Vein { ore: :copper, length: 2, min_depth: 2, max_depth: 5 },
  Vein { ore: :silver, length: 3, min_depth: 2, max_depth: 4 },
  Vein { ore: :silver, length: 2, min_depth: 3, max_depth: 5 },
  Vein { ore: :gold, length: 1, min_depth: 3, max_depth: 5 },
  Vein { ore: :gold, length: 1, min_depth: 4, max_depth: 6 },
]

table layer_at_depth(depth: Int) -> Material {
  0..=1 => :soil
  2..=3 => :clay
  else  => :rock
}

// What a block is made of unless it's ore. Every player knows this.
pub fn layer(surface: Profile, block: Block) -> Material {
  layer_at_depth(surface[block.column] - block.level)
}

// Each block is either ore or the dirt of its layer.
pub spec fn is_as_shaded(surface: Profile, ground: Ground) -> Bool {
  every block: Block {
    material = ground[block.column][block.level - 1]
    not stands(surface, block) or material.is_ore() or material == layer(surface, block)
  }
}

pub fn new_terrain(edit rng: Rng) -> Terrain {
  claim is_as_shaded(result.surface, result.ground)

  surface = new_surface(edit rng)
  var ground: Ground = [[:soil; max_height]; width]
  for column in 0..width {
    invariant every block: Block {
      if block.column < column and stands(surface, block) {
        ground[block.column][block.level - 1] == layer(surface, block)
      }
    }

    for level in 1..=surface[column] {
      invariant every block: Block {
        if (block.column < column and stands(surface, block))
            or (block.column == column and block.level < level) {
          ground[block.column][block.level - 1] == layer(surface, block)
        }
      }

      ground[column][level - 1] = layer(surface, Block { column, level })
    }
  }

  for vein in veins {
    invariant is_as_shaded(surface, ground)

    lay_vein(edit ground, edit rng, surface, vein)
  }

  Terrain { surface, ground }
}

fn new_surface(edit rng: Rng) -> Profile {
  var surface: Profile = [max_height; width]
  summit = rng.between(3, width - 4)
  for column in reverse 0..summit { surface[column] = step_down(edit rng, surface[column + 1]) }
  for column in summit + 1..width { surface[column] = step_down(edit rng, surface[column - 1]) }
  surface
}

fn step_down(edit rng: Rng, height: Int) -> Int {
  if height > foot_height and rng.chance(0.55) { height - 1 } else { height }
}

// A vein wanders up and down, and follows the bottom where the hill is too low for it.
fn lay_vein(edit ground: Ground, edit rng: Rng, surface: Profile, vein: Vein) {
  first = rng.between(0, width - vein.length)
  var depth = rng.between(vein.min_depth, vein.max_depth)
  for column in first..first + vein.length {
    level = max(surface[column] - depth, 1)
    ground[column][level - 1] = vein.ore
    depth = rng.between(max(depth - 1, vein.min_depth), min(depth + 1, vein.max_depth))
  }
}

// Chooses the columns that each player has drilled. No two players share one, and at least one of
// each player's strikes ore.
pub fn drill(edit rng: Rng, terrain: Terrain, players: Size) -> List<List<Column>> {
  var undrilled = List.filled_by(width, column => Column(column))
  rng.shuffle(edit undrilled)
  var holes = List<List<Column>>()
  for _ in 0..players {
    strike = undrilled.find_where(
      column => terrain.ground[column].any(material => material.is_ore())
    ) else panic("the first vein crosses a column for each player")
    holes.push([undrilled.remove(strike)])
  }

  // The barren columns that were passed over are now at the front.
  rng.shuffle(edit undrilled)
  for edit own in holes {
    while own.size < holes_per_player { own.push(undrilled.remove(0)) }
    own.sort()
  }

  holes
}
