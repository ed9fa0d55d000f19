// What the digging wheel can get at.
import ./block { Block, Column, width }
import ./hill { Profile, is_ledge }

// The swing is counted in ledges and not in columns, so that there's always something to dig.
const swing = 2

// The wheel reaches a ledge if at most one other lies between them.
pub spec fn is_in_reach(floor: Profile, wheel: Column, block: Block) -> Bool {
  is_ledge(floor, block)
    and ledge_count(floor, min(wheel, block.column) + 1, max(wheel, block.column)) <= 1
}

spec fn ledge_count(floor: Profile, first: Int, end: Int) -> Int {
  range_list(first, end).count(column => 0 <= column < width and has_ledge(floor, column))
}

// The ledge under the wheel if there is one, and the nearest few on each side, from left to right.
pub fn ledges_in_reach(floor: Profile, wheel: Column) -> List<Block> {
  claim every block in result { is_ledge(floor, block) }
  claim every block: Block { result.has(block) == is_in_reach(floor, wheel, block) }
  claim runs_left_to_right(result)

  // While any block is left, the highest one is a ledge.
  claim result.is_empty() == every height in floor { height == 0 }

  left = ledges_between(floor, 0, wheel)
  under = ledges_between(floor, wheel, wheel + 1)
  right = ledges_between(floor, wheel + 1, width)
  left.last_items(swing) + under + right.first_items(swing)
}

fn ledges_between(floor: Profile, first: Int, end: Int) -> List<Block> {
  require 0 <= first <= end <= width
  claim every block in result { is_ledge(floor, block) }
  claim if result.is_empty() {
    every column in first..end { not has_ledge(floor, column) }
  }

  // It has each ledge once, from left to right.
  claim result.size == ledge_count(floor, first, end) and runs_left_to_right(result)
  claim every at, block in result {
    first <= block.column < end and ledge_count(floor, first, block.column) == at
  }

  claim every column in first..end {
    if has_ledge(floor, column) {
      ledge_count(floor, first, column) < result.size
        and result[ledge_count(floor, first, column)].column == column
    }
  }

  var ledges = List<Block>()
  for column in first..end {
    if floor[column] == 0 { continue }
    top = Block { column, level: floor[column] }
    if is_ledge(floor, top) { ledges.push(top) }
  }

  ledges
}

spec fn runs_left_to_right(blocks: [Block]) -> Bool {
  every later in 0..blocks.size {
    every earlier in 0..later { blocks[earlier].column < blocks[later].column }
  }
}

spec fn has_ledge(floor: Profile, column: Column) -> Bool {
  floor[column] > 0 and is_ledge(floor, Block { column, level: floor[column] })
}

// A bite is one block, or two that touch. They're taken in order, so the first can free the second.
pub data Bite { first: Block, second: Block? = none }

pub fn Bite.blocks(self) -> List<Block> {
  if @second is some(second) { [@first, second] } else { [@first] }
}

// Blocks that meet at a corner touch too.
pub fn Bite.is_in_one_piece(self) -> Bool {
  second = @second else return true
  (second.column - @first.column).abs() <= 1 and (second.level - @first.level).abs() <= 1
}

// The first block is in reach, and a second touches it and is a ledge once the first is gone.
pub spec fn can_bite(floor: Profile, wheel: Column, bite: Bite) -> Bool {
  is_in_reach(floor, wheel, bite.first)
    and bite.is_in_one_piece()
    and if bite.second is some(second) {
      is_ledge(floor_after(floor, Bite { first: bite.first }), second)
    }
}

// Every bite that the wheel can take, from left to right by its first block and then its second.
// Those of one block come first.
pub fn bites_in_reach(floor: Profile, wheel: Column) -> List<Bite> {
  claim every bite in result { can_bite(floor, wheel, bite) }
  claim result.is_empty() == every height in floor { height == 0 }

  ledges = ledges_in_reach(floor, wheel)
  var bites = ledges.map(first => Bite { first })
  for first in ledges {
    bared = floor_after(floor, Bite { first })
    for column in max(first.column - 1, 0)..min(first.column + 2, width) {
      if bared[column] == 0 { continue }
      second = Block { column, level: bared[column] }
      bite = Bite { first, second }
      if is_ledge(bared, second) and bite.is_in_one_piece() { bites.push(bite) }
    }
  }

  bites
}

pub fn floor_after(floor: Profile, bite: Bite) -> Profile {
  var after = floor
  after[bite.first.column] = bite.first.level - 1
  if bite.second is some(second) { after[second.column] = second.level - 1 }
  after
}
