// The rules of play. Nothing here knows of names, connections or clocks.
import ./bank { Bank, Seat, max_players }
import ./block { Block, Column, width }
import ./hill { Hill, Terrain, pit_value, stands }
import ./refusal { Refusal }
import ./wheel { Bite, ledges_in_reach }

pub const shift_length = 36  // In turns. Two, three or four players get equal shares of them.

pub type Move = dig(Bite)

// The columns that each player has drilled, by seat.
pub type Holes = List<List<Column>> where 2 <= it.size <= max_players

pub type Game {
  pub readonly hill: Hill,
  pub readonly holes: Holes,
  pub readonly bank: Bank,
  pub readonly wheel: Column = width / 2,
  pub readonly turns_played: Size = 0,
}
  // Between them, the players have been paid or charged for each block that's gone, once.
  claim @bank.mined.sum() == pit_value(@hill.terrain, @hill.floor)

pub fn Game.new(terrain: Terrain, holes: Holes) -> Game {
  Game { hill: Hill(terrain), holes, bank: Bank() }
}

pub fn Game.to_move(self) -> Seat { @turns_played % @holes.size }

pub fn Game.is_over(self) -> Bool {
  @turns_played >= shift_length or @hill.floor.all(height => height == 0)
}

pub fn Game.play(edit self, seat: Seat, move: Move) {
  claim if succeeds { seat == old @to_move() and not old @is_over() }
  claim if succeeds { @turns_played == old @turns_played + 1 } else { self == old self }
  claim @hill.terrain == old @hill.terrain and @holes == old @holes

  if @is_over() { fail Refusal.game_over }
  if seat != @to_move() { fail Refusal.not_your_turn }
  match move {
    :dig(bite) => @dig(seat, bite)
  }

  @turns_played += 1
}

fn Game.dig(edit self, seat: Seat, bite: Bite) {
  if not bite.is_in_one_piece() { fail Refusal.blocks_apart }

  // Work on copies, since the second block may be refused after the first is gone.
  var hill = @hill, bank = @bank
  bank.book(seat, hill.dig(bite.first))
  if not ledges_in_reach(@hill.floor, @wheel).has(bite.first) { fail Refusal.out_of_reach }
  if bite.second is some(second) { bank.book(seat, hill.dig(second)) }

  @hill = hill
  @bank = bank
  @wheel = (bite.second else bite.first).column
}
