// The players' money, and the bounties that it's set aside for.
import ./block { Block, Material }
import ./hill { Profile, stands }
import ./refusal { Refusal }

pub const max_players = 4
pub const stake = 20  // What each player starts with.

// These two limits aren't rules of the game, and no game comes near them. They're only for proving
// that no sum overflows.
//
// Nobody gains or loses more than this by digging, or is deeper in debt. Any round number would do
// that's above the worth of a whole hill of gold.
pub const digging_limit = 1_000_000

// No player's cash and no open bounty is more than this, and nor is the number of open bounties.
// It's four players' digging and four players' debts, rounded up to leave room for their stakes.
pub const money_limit = 10 * digging_limit

pub type Seat = Int where 0 <= it < max_players
pub type Coins = Int where it >= 1

pub type Status = open | paid(Seat) | returned
pub data Bounty { sponsor: Seat, coins: Coins, blocks: List<Block>, status: Status = :open }

pub fn Bounty.is_cleared(self, floor: Profile) -> Bool {
  @blocks.all(block => not stands(floor, block))
}

// What a bounty has added to a player's cash so far. For its sponsor, that's negative.
pub spec fn Bounty.gain_for(self, seat: Int) -> Int {
  received = if @status is :paid(payee) and payee == seat { @coins } else { 0 }
  given = if @sponsor == seat and @status is not :returned { @coins } else { 0 }
  received - given
}

pub spec fn Bounty.set_aside(self) -> Int {
  if @status is :open { @coins } else { 0 }
}

// A bounty's status after `digger` has dug the hill down to `floor`.
pub spec fn Bounty.status_after(self, floor: Profile, digger: Seat) -> Status {
  if @status is not :open or any block in @blocks { stands(floor, block) } { return @status }
  if digger == @sponsor { :returned } else { :paid(digger) }
}

// No bounty is forgotten or has its terms changed, and one that's been settled stays as it is.
pub spec fn honors(before: [Bounty], after: [Bounty]) -> Bool {
  before.size <= after.size and every number, bounty in before {
    after[number] == Bounty { ..bounty, status: after[number].status }
      and (bounty.status is :open or after[number].status == bounty.status)
  }
}

pub type Bank {
  pub readonly cash: [Int; max_players] = [stake; max_players],  // Haulage can take it below zero.
  pub readonly mined: [Int; max_players] = [0; max_players],  // the net value of the blocks dug
  pub readonly bounties: List<Bounty> = [],  // every one ever offered, oldest first
}
  // The books account for each player's cash, and count each bounty once.
  claim every seat in 0..max_players {
    @cash[seat] == stake + @mined[seat] + @bounties.sum(bounty => bounty.gain_for(seat))
  }

  // Bounties neither make money nor lose it.
  claim @cash.sum() + @bounties.sum(bounty => bounty.set_aside())
    == max_players * stake + @mined.sum()
  claim every bounty in @bounties { bounty.status != :paid(bounty.sponsor) }
  claim every method { honors(old @bounties, @bounties) }

pub spec fn Bank.has_only_seats_below(self, players: Int) -> Bool {
  every bounty in @bounties {
    bounty.sponsor < players and if bounty.status is :paid(payee) { payee < players }
  }
}

// Nobody has gained or lost more than this by digging, or is deeper in debt.
pub spec fn Bank.is_within(self, limit: Int) -> Bool {
  every seat in 0..max_players { -limit <= @mined[seat] <= limit and -limit <= @cash[seat] }
}

// Bounties only move money, so a limit on digging and on debts keeps every sum far from overflow.
pub proof fn sums_are_small(bank: Bank) {
  require bank.is_within(digging_limit)
  claim every seat in 0..max_players { bank.cash[seat] <= money_limit }
  claim every bounty in bank.bounties { bounty.set_aside() <= money_limit }
  claim bank.bounties.count(bounty => bounty.status is :open) <= money_limit

  prove bank.bounties.sum(bounty => bounty.set_aside()) >= 0
  prove bank.bounties.count(bounty => bounty.status is :open)
    <= bank.bounties.sum(bounty => bounty.set_aside())
}

pub fn Bank.new() -> Bank { Bank {} }

// Pays a digger for ore, or charges them for hauling anything else.
pub fn Bank.book(edit self, digger: Seat, material: Material) {
  proved require @is_within(digging_limit)
  claim never panics

  proof sums_are_small(self)
  @cash[digger] += material.value
  @mined[digger] += material.value
}

pub fn Bank.offer(edit self, sponsor: Seat, coins: Coins, blocks: [Block]) {
  claim succeeds == (coins <= old @cash[sponsor])
  claim if succeeds { @cash[sponsor] == old @cash[sponsor] - coins }
  claim if fails { self == old self }

  if coins > @cash[sponsor] { fail Refusal.not_enough_cash }
  @cash[sponsor] -= coins
  @bounties.push(Bounty { sponsor, coins, blocks })
}

// Settles the bounties whose last block `digger` has just taken.
pub fn Bank.settle_cleared(edit self, floor: Profile, digger: Seat) {
  proved require @is_within(digging_limit)
  claim never panics
  claim every seat in 0..max_players { @cash[seat] >= old @cash[seat] }
  claim @mined == old @mined and @bounties.size == old @bounties.size
  claim every number, bounty in old @bounties {
    @bounties[number] == Bounty { ..bounty, status: bounty.status_after(floor, digger) }
  }

  for number in 0..@bounties.size {
    invariant @mined == old @mined
      and every seat in 0..max_players { @cash[seat] >= old @cash[seat] }
    invariant every at, was in old @bounties {
      @bounties[at]
        == if at < number { Bounty { ..was, status: was.status_after(floor, digger) } } else { was }
    }

    if @bounties[number].status is :open and @bounties[number].is_cleared(floor) {
      @release(number, digger)
    }
  }
}

// Gives each open bounty back to its sponsor.
pub fn Bank.return_unclaimed(edit self) {
  proved require @is_within(digging_limit)
  claim never panics
  claim every seat in 0..max_players { @cash[seat] >= old @cash[seat] }
  claim @mined == old @mined and @bounties.size == old @bounties.size
  claim every number, bounty in old @bounties {
    @bounties[number]
      == if bounty.status is :open { Bounty { ..bounty, status: :returned } } else { bounty }
  }

  for number in 0..@bounties.size {
    invariant @mined == old @mined
      and every seat in 0..max_players { @cash[seat] >= old @cash[seat] }
    invariant every at, was in old @bounties {
      @bounties[at]
        == if at < number and was.status is :open {
          Bounty { ..was, status: :returned }
        } else {
          was
        }
    }

    if @bounties[number].status is :open { @release(number, @bounties[number].sponsor) }
  }
}

// This is the only way out for money that's been set aside.
fn Bank.release(edit self, number: Size, to: Seat) {
  proved require @is_within(digging_limit)
  proved require number < @bounties.size and @bounties[number].status is :open
  claim never panics

  proof sums_are_small(self)
  edit bounty = @bounties[number]
  bounty.status = if to == bounty.sponsor { :returned } else { :paid(to) }
  @cash[to] += bounty.coins
}
