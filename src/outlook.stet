// What a computer player takes the position to be, with a guess for each block that it can't see.
import ./bank { Bounty, Seat }
import ./block { Block, Column, max_height, width }
import ./geology
import ./hill { Ground, Profile }
import ./view { View }
import ./wheel { Bite, bites_in_reach, floor_after }

// It has only the bounties that are open.
pub data Outlook { ground: Ground, floor: Profile, wheel: Column, bounties: List<Bounty> }

// Takes each hidden block to be the dirt that the shading shows.
pub fn Outlook.new(view: View) -> Outlook {
  var ground: Ground = [[:soil; max_height]; width]
  for column in 0..width {
    for row in 0..max_height {
      block = Block { column, level: row + 1 }
      ground[column][row] = view.material(block) else geology.layer(view.surface, block)
    }
  }

  bounties = view.bank.bounties.filter(bounty => bounty.status is :open)
  Outlook { ground, floor: view.floor, wheel: view.wheel, bounties }
}

fn Outlook.value(self, block: Block) -> Int { @ground[block.column][block.level - 1].value }

// The value of a bite's blocks, and of the other players' bounties that it would collect.
fn Outlook.gain(self, digger: Seat, bite: Bite) -> Int {
  floor = floor_after(@floor, bite)
  collected = @bounties.sum(bounty => {
    if bounty.sponsor != digger and bounty.is_cleared(floor) { bounty.coins } else { 0 }
  })

  @value(bite.first) + collected + if bite.second is some(second) { @value(second) } else { 0 }
}

// The bite that gains most right now. Ties go to fewer blocks, and then to the leftmost.
pub fn Outlook.greediest_bite(self, digger: Seat) -> Bite {
  bites = bites_in_reach(@floor, @wheel)
  bites.max_by(bite => @gain(digger, bite))
    else panic("a ledge is in reach while any block is left")
}
