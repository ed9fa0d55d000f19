// The rules of play. Nothing here knows of names, connections or clocks.
part rulebook

import ./bank { Bank, Bounty, Coins, Seat, honors, max_players }
import ./block { Block, Column, holds_up, width }
import ./hill { Hill, Terrain, pit_value, stands }
import ./refusal { Refusal }
import ./wheel { Bite, is_in_reach, ledges_in_reach }

pub const shift_length = 36  // In turns. Two, three or four players get equal shares of them.

pub type Move = dig(Bite) | offer(coins: Coins, blocks: List<Block>)

// The columns that each player has drilled, by seat.
pub type Holes = List<List<Column>> where 2 <= it.size <= max_players

pub type Game {
  pub readonly hill: Hill,
  pub readonly holes: Holes,
  pub readonly bank: Bank,
  pub readonly wheel: Column = width / 2,
  pub readonly turns_played: Size = 0,
  pub readonly must_dig: [Bool; max_players] = [false; max_players],  // for the turn after an offer
}
  // Between them, the players have been paid or charged for each block that's gone, once.
  claim @bank.mined.sum() == pit_value(@hill.terrain, @hill.floor)

  // No bounty is paid for work that isn't done, and none is left open once it is.
  claim every bounty in @bank.bounties {
    if bounty.status is :paid(_) {
      every block in bounty.blocks { not stands(@hill.floor, block) }
    }
  }
  claim every bounty in @bank.bounties {
    if bounty.status is :open {
      any block in bounty.blocks { stands(@hill.floor, block) }
    }
  }

  // Nor is one taken back while there's still a chance to earn it.
  claim every bounty in @bank.bounties {
    if bounty.status is :returned and @turns_played < shift_length {
      every block in bounty.blocks { not stands(@hill.floor, block) }
    }
  }

  // Only the crew offer and collect bounties.
  claim @bank.has_only_seats_below(@holes.size)

  // No block gains or costs more than gold is worth.
  claim @bank.is_within(24 * @hill.blocks_dug())

  claim every method { honors(old @bank.bounties, @bank.bounties) }

pub fn Game.new(terrain: Terrain, holes: Holes) -> Game {
  claim result.hill.terrain == terrain and result.hill.floor == terrain.surface
  claim result.holes == holes and result.turns_played == 0 and result.bank.bounties.is_empty()
  claim every seat: Seat { result.bank.cash[seat] == 20 and not result.must_dig[seat] }

  Game { hill: Hill(terrain), holes, bank: Bank() }
}

pub fn Game.to_move(self) -> Seat {
  claim @is_turn_of(result)

  @turns_played % @holes.size
}

pub fn Game.is_over(self) -> Bool {
  claim result == not @has_turns_left()

  @turns_played >= shift_length or @hill.floor.all(height => height == 0)
}

pub fn Game.play(edit self, seat: Seat, move: Move) {
  claim never panics
  claim succeeds == (old self).allows(seat, move)
  claim if succeeds { @turns_played == old @turns_played + 1 } else { self == old self }
  claim @hill.terrain == old @hill.terrain and @holes == old @holes

  // A dig takes just the blocks that were named, and leaves the wheel at the last of them.
  claim if succeeds and move is :dig(bite) {
    every block: Block {
      stands(@hill.floor, block)
        == (stands(old @hill.floor, block) and block != bite.first and block != bite.second)
    }
  }

  claim if succeeds and move is :dig(bite) { @wheel == (bite.second else bite.first).column }

  // An offer digs nothing, and doesn't move the wheel.
  claim if move is :offer(_, _) {
    @hill == old @hill and @wheel == old @wheel and @bank.mined == old @bank.mined
  }

  // A player has to dig exactly when their own last move was an offer.
  claim if succeeds {
    every player: Seat {
      @must_dig[player] == if player == seat { move is :offer(_, _) } else { old @must_dig[player] }
    }
  }

  // What's dug is booked to its digger alone.
  claim if succeeds and move is :dig(bite) {
    @bank.mined[seat] == old @bank.mined[seat] + bite_value(@hill.terrain, bite)
  }

  claim every other in 0..max_players {
    other == seat or @bank.mined[other] == old @bank.mined[other]
  }

  // Whoever clears another player's bounty is paid for it, and nobody else is.
  claim every number, bounty in old @bank.bounties {
    if bounty.status is :open {
      every payee: Seat {
        (@bank.bounties[number].status == :paid(payee))
          == (payee == seat
            and seat != bounty.sponsor
            and every block in bounty.blocks { not stands(@hill.floor, block) })
      }
    }
  }

  // A bounty stays open for just as long as it can be earned, so none outlasts the last turn.
  claim if succeeds {
    every bounty in @bank.bounties {
      (bounty.status is :open)
        == (@has_turns_left() and any block in bounty.blocks { stands(@hill.floor, block) })
    }
  }

  // A bounty is posted as it was offered, out of cash that its sponsor had.
  claim if succeeds and move is :offer(coins, blocks) {
    coins <= old @bank.cash[seat]
      and @bank.bounties.size == old @bank.bounties.size + 1
      and @bank.bounties.last() is some(posted)
      and posted.sponsor == seat
      and posted.coins == coins
      and posted.blocks == blocks
  }

  claim if move is :dig(_) { @bank.bounties.size == old @bank.bounties.size }

  if @is_over() { fail Refusal.game_over }
  if seat != @to_move() { fail Refusal.not_your_turn }
  match move {
    :dig(bite) => @dig(seat, bite)
    :offer(coins, blocks) => @offer(seat, coins, blocks)
  }

  @must_dig[seat] = move is :offer(_, _)
  @turns_played += 1
  if @is_over() { @bank.return_unclaimed() }
}

fn Game.dig(edit self, seat: Seat, bite: Bite) {
  proved require seat < @holes.size
  claim never panics

  if not bite.is_in_one_piece() { fail Refusal.blocks_apart }

  // Work on copies, since the second block may be refused after the first is gone.
  var hill = @hill, bank = @bank
  bank.book(seat, hill.dig(bite.first))
  if not ledges_in_reach(@hill.floor, @wheel).has(bite.first) { fail Refusal.out_of_reach }
  if bite.second is some(second) { bank.book(seat, hill.dig(second)) }
  bank.settle_cleared(hill.floor, seat)

  @hill = hill
  @bank = bank
  @wheel = (bite.second else bite.first).column
}

fn Game.offer(edit self, seat: Seat, coins: Coins, blocks: [Block]) {
  proved require seat < @holes.size

  // Unclaimed money comes back, so without this rule everyone could wait for free, and nobody dig.
  if @must_dig[seat] { fail Refusal.must_dig }
  if blocks.is_empty() or not blocks.all(block => stands(@hill.floor, block)) {
    fail Refusal.no_such_block
  }

  @bank.offer(seat, coins, blocks)
}
