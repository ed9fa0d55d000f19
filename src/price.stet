// Works out what has to be dug to get at some blocks, and what a player can expect it to come to.
import ./block { Block, max_height, width }
import ./hill { Profile, stands }
import ./refusal { Refusal }
import ./screen
import ./view { View }

pub data Price { blocks: List<Block>, net: Int }

// The net goes by what the viewer can see. If it were the true one, anyone could find buried ore by
// asking the price of one block after another.
pub fn Price.new(view: View, named: [Block]) -> Price {
  if not named.all(block => stands(view.floor, block)) { fail Refusal.no_such_block }

  blocks = blocks_to_dig(view.floor, named)
  Price { blocks, net: blocks.sum(block => view.apparent_material(block).value) }
}

// The named blocks and all that have to go before them, from the top down and from left to right.
fn blocks_to_dig(floor: Profile, named: [Block]) -> List<Block> {
  var blocks = List<Block>()
  for level in reverse 1..max_height + 1 {
    for column in 0..width {
      block = Block { column, level }
      if stands(floor, block) and named.any(goal => is_in_cone(goal, block)) { blocks.push(block) }
    }
  }

  blocks
}

// What a block holds up spreads by one column on each side with each level.
fn is_in_cone(tip: Block, block: Block) -> Bool {
  (block.column - tip.column).abs() <= block.level - tip.level
}

// Such as "Price: 3 blocks, net -3: l5 m5 m4".
pub fn Price.line(self) -> Text {
  size = @blocks.size.with_noun("block", "blocks")
  "Price: {size}, net {screen.signed(@net)}: {screen.block_names(@blocks)}"
}
