// What a computer player takes the position to be, with a guess for each block that it can't see.
import ./bank { Bounty, Seat, max_players, money_limit, sums_are_small }
import ./block { Block, Column, Material, max_height, width }
import ./geology
import ./hill { Ground, Profile }
import ./view { View }
import ./wheel { Bite, bites_in_reach, can_bite, floor_after }

// No bite is worth more than this to a computer player. At worst it clears `money_limit` bounties
// of `money_limit` coins each, and a veteran counts each coin once for every seat. One more such
// share covers the blocks themselves, and an imagined bounty.
pub const bite_limit = (max_players + 1) * money_limit * money_limit

pub data Outlook {
  seat: Seat,
  holes: List<Column>,  // that seat's own
  surface: Profile,
  ground: Ground,
  floor: Profile,
  wheel: Column,
  bounties: List<Bounty>,  // only the open ones
}

// There are so few bounties, and such small ones, that no sum of them can overflow. `imagined`
// leaves room for the offers that a veteran imagines making.
pub spec fn Outlook.has_small_bounties(self, imagined: Int) -> Bool {
  @bounties.size <= money_limit + imagined
    and every bounty in @bounties { bounty.coins <= money_limit }
}

// Takes each hidden block to be the dirt that the shading shows.
pub fn Outlook.new(view: View) -> Outlook {
  proved require view.is_in_play()
  claim result.floor == view.floor
    and result.wheel == view.wheel
    and result.has_small_bounties(imagined: 0)

  proof sums_are_small(view.bank)
  var ground: Ground = [[:soil; max_height]; width]
  for column in 0..width {
    for row in 0..max_height {
      ground[column][row] = view.apparent_material(Block { column, level: row + 1 })
    }
  }

  View { seat, holes, surface, floor, wheel, bank, .. } = view
  bounties = bank.bounties.filter(bounty => bounty.status is :open)
  Outlook { seat, holes, surface, ground, floor, wheel, bounties }
}

pub fn Outlook.material(self, block: Block) -> Material { @ground[block.column][block.level - 1] }

// What a digger takes a block to be worth. The others are supposed to have no sample of it.
fn Outlook.apparent_value(self, digger: Seat, block: Block) -> Int {
  is_seen = block.level == @floor[block.column] or (digger == @seat and @holes.has(block.column))
  if is_seen { @material(block).value } else { geology.layer(@surface, block).value }
}

// What a digger expects from a bite's blocks, and from the other players' bounties that it clears.
pub fn Outlook.gain(self, digger: Seat, bite: Bite) -> Int {
  proved require @has_small_bounties(imagined: 1)
  claim never panics
  claim result.abs() <= bite_limit

  floor = floor_after(@floor, bite)
  collected = @bounties.sum(bounty => {
    if bounty.sponsor != digger and bounty.is_cleared(floor) { bounty.coins } else { 0 }
  })

  second = if bite.second is some(block) { @apparent_value(digger, block) } else { 0 }
  @apparent_value(digger, bite.first) + second + collected
}

// The bite that gains most right now. Ties go to fewer blocks, and then to the leftmost.
pub fn Outlook.greediest_bite(self, digger: Seat) -> Bite {
  proved require @has_small_bounties(imagined: 1), any height in @floor { height > 0 }
  claim never panics
  claim can_bite(@floor, @wheel, result)

  bites = bites_in_reach(@floor, @wheel)
  bites.max_by(bite => @gain(digger, bite))
    else panic("a ledge is in reach while any block is left")
}
