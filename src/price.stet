// Works out what has to be dug to get at some blocks, and what a player can expect it to come to.
part proofs/price

import ./bank { Seat }
import ./block { Block, holds_up, max_height, width }
import ./game { Game }
import ./geology { is_as_shaded }
import ./hill { Profile, is_gentle, stands }
import ./refusal { Refusal }
import ./screen
import ./view { View, is_hidden }

// If any blocks are hidden from the asker, `unseen` counts them and `net` is the least it can be.
pub data Price { blocks: List<Block>, unseen: Int, net: Int }

spec fn is_just_what_must_go(floor: Profile, named: [Block], blocks: [Block]) -> Bool {
  (every block in named { blocks.has(block) })
    and is_in_reading_order(blocks)
    and can_be_dug_in_order(floor, blocks)
    and has_none_to_spare(named, blocks)
}

// From the top down and from left to right, so no block comes twice.
spec fn is_in_reading_order(blocks: [Block]) -> Bool {
  every later in 0..blocks.size {
    every earlier in 0..later { comes_before(blocks[earlier], blocks[later]) }
  }
}

spec fn comes_before(one: Block, other: Block) -> Bool {
  one.level > other.level or (one.level == other.level and one.column < other.column)
}

// Each block stands, and whatever it holds up is either gone or earlier in the list.
spec fn can_be_dug_in_order(floor: Profile, blocks: [Block]) -> Bool {
  every at, block in blocks {
    stands(floor, block) and every upper: Block {
      if holds_up(block, upper) and stands(floor, upper) { blocks[..at].has(upper) }
    }
  }
}

// Each block was named, or else is held up by another in the list, which couldn't go without it.
spec fn has_none_to_spare(named: [Block], blocks: [Block]) -> Bool {
  every block in blocks {
    named.has(block) or any lower in blocks { holds_up(lower, block) }
  }
}

// The net goes by what the viewer can see. If it were the true one, anyone could find buried ore by
// asking the price of one block after another.
pub fn Price.new(view: View, named: [Block]) -> Price {
  proved require is_gentle(view.floor)
  claim succeeds == every block in named { stands(view.floor, block) }
  claim if succeeds { is_just_what_must_go(view.floor, named, result.blocks) }
  claim if succeeds {
    result.net == result.blocks.sum(block => view.apparent_material(block).value)
  }

  claim if succeeds {
    result.unseen == result.blocks.count(block => view.material(block) is none)
  }

  if not named.all(block => stands(view.floor, block)) { fail Refusal.no_such_block }

  blocks = blocks_to_dig(view.floor, named)
  prove has_none_to_spare(named, blocks) by { none_is_spare(view.floor, named, blocks) }
  unseen = blocks.count(block => view.material(block) is none)
  Price { blocks, unseen, net: blocks.sum(block => view.apparent_material(block).value) }
}

// The named blocks and all that have to go before them, from the top down and from left to right.
fn blocks_to_dig(floor: Profile, named: [Block]) -> List<Block> {
  claim is_in_reading_order(result)
  claim every block: Block { result.has(block) == must_go(floor, named, block) }

  var blocks = List<Block>()
  for level in reverse 1..max_height + 1 {
    for column in 0..width {
      invariant every block: Block {
        blocks.has(block)
          == ((block.level > level or (block.level == level and block.column < column))
            and must_go(floor, named, block))
      }

      block = Block { column, level }
      if must_go(floor, named, block) { blocks.push(block) }
    }
  }

  blocks
}

fn must_go(floor: Profile, named: [Block], block: Block) -> Bool {
  stands(floor, block) and named.any(goal => is_in_cone(goal, block))
}

// What a block holds up spreads by one column on each side with each level.
fn is_in_cone(tip: Block, block: Block) -> Bool {
  (block.column - tip.column).abs() <= block.level - tip.level
}

// Such as "Price: 1 block, net -1: h8" or "Price: 2 blocks (1 unseen), net -2 or more: h8 h7".
pub fn Price.line(self) -> Text {
  size = @blocks.size.with_noun("block", "blocks")
  net = screen.signed(@net)
  summary = if @unseen == 0 {
    "{size}, net {net}"
  } else {
    "{size} ({@unseen} unseen), net {net} or more"
  }

  "Price: {summary}: {screen.block_names(@blocks)}"
}
