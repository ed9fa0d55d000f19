// The hill, and the slope rule. `dig` is the only way to remove a block.
import ./block { Block, Column, Material, holds_up, max_height, width }
import ./refusal { Refusal }

pub type Height = Int where 0 <= it <= max_height

// The height of each column. A pit is given by its floor, which is the profile that it leaves.
pub type Profile = [Height; width]

// What each column is made of, from the bottom up. Whatever is above the surface is ignored.
pub type Ground = [[Material; max_height]; width]

// The hill as it was before anyone dug.
pub data Terrain { surface: Profile, ground: Ground } where is_gentle(surface)

// Whether no column is more than one block higher than the next.
pub fn is_gentle(profile: Profile) -> Bool {
  every column in 1..width { -1 <= profile[column] - profile[column - 1] <= 1 }
}

pub fn Terrain.material(self, block: Block) -> Material { @ground[block.column][block.level - 1] }

pub fn stands(profile: Profile, block: Block) -> Bool { block.level <= profile[block.column] }

// The slope rule for one block: all the blocks that it holds up are gone.
pub spec fn holds_nothing_up(profile: Profile, block: Block) -> Bool {
  every upper: Block {
    if holds_up(block, upper) { not stands(profile, upper) }
  }
}

// The slope rule for a whole pit: it adds no block, and no block that it takes holds anything up.
pub spec fn is_safe_pit(terrain: Terrain, floor: Profile) -> Bool {
  (every column in 0..width { floor[column] <= terrain.surface[column] }) and every block: Block {
    if stands(terrain.surface, block) and not stands(floor, block) {
      holds_nothing_up(floor, block)
    }
  }
}

// The net value of a column's blocks, from its surface down to `floor`.
pub fn column_value(terrain: Terrain, column: Column, floor: Height) -> Int {
  claim result
    == range_list(floor, terrain.surface[column]).sum(row => terrain.ground[column][row].value)
  claim -3 * max_height <= result <= 24 * max_height

  top = terrain.surface[column]
  if floor >= top { return 0 }
  terrain.ground[column][floor..top].sum(material => material.value)
}

// The net value of all the blocks that a pit takes.
pub fn pit_value(terrain: Terrain, floor: Profile) -> Int {
  claim result == range_list(0, width).sum(column => column_value(terrain, column, floor[column]))
  claim -200 * width <= result <= 200 * width

  var total = 0
  for column in 0..width { total += column_value(terrain, column, floor[column]) }
  total
}

pub type Hill { pub readonly terrain: Terrain, pub readonly floor: Profile }
  claim is_safe_pit(@terrain, @floor)
  claim is_gentle(@floor)

pub fn Hill.new(terrain: Terrain) -> Hill { Hill { terrain, floor: terrain.surface } }

pub spec fn Hill.blocks_dug(self) -> Int {
  claim result <= width * max_height

  @terrain.surface.sum() - @floor.sum()
}

// A ledge is a block that the slope rule lets someone take now.
pub fn is_ledge(floor: Profile, block: Block) -> Bool {
  claim result == (stands(floor, block) and holds_nothing_up(floor, block))

  Block { column, level } = block
  proof higher_column_rests_on(floor, block, max(column - 1, 0))
  proof higher_column_rests_on(floor, block, column)
  proof higher_column_rests_on(floor, block, min(column + 1, width - 1))

  floor[column] == level
    and (column == 0 or floor[column - 1] <= level)
    and (column == width - 1 or floor[column + 1] <= level)
}

proof fn higher_column_rests_on(floor: Profile, block: Block, column: Column) {
  require -1 <= column - block.column <= 1
  claim if floor[column] > block.level { not holds_nothing_up(floor, block) }

  if floor[column] > block.level {
    upper = Block { column, level: block.level + 1 }
    prove holds_up(block, upper) and stands(floor, upper)
  }
}

pub fn Hill.dig(edit self, block: Block) -> Material {
  claim succeeds == (stands(old @floor, block) and holds_nothing_up(old @floor, block))
  claim @terrain == old @terrain
  claim if fails { @floor == old @floor }

  // It takes that block, and no other.
  claim if succeeds {
    every other: Block {
      stands(@floor, other) == (stands(old @floor, other) and other != block)
    }
  }

  claim if succeeds { @blocks_dug() == (old self).blocks_dug() + 1 }
  claim if succeeds { result == @terrain.material(block) }
  claim if succeeds {
    pit_value(@terrain, @floor) == pit_value(@terrain, old @floor) + result.value
  }

  if not stands(@floor, block) { fail Refusal.no_such_block }
  if not is_ledge(@floor, block) { fail Refusal.unsafe_slope }
  @floor[block.column] -= 1
  @terrain.material(block)
}
