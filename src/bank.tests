import ./sketch { at, sketch }

// A floor of one level, with a space where a block is gone.
fn floor(row: Str) -> Profile { sketch([row]).surface }

fn bank_with_bounty() -> Bank {
  var bank = Bank()
  bank.offer(0, 5, [at("a1"), at("b1")])
  bank
}

test "money that's set aside can't be offered again" {
  var bank = bank_with_bounty()
  expect bank.offer(0, 16, [at("c1")]) fails :not_enough_cash
  bank.offer(0, 15, [at("c1")])
  expect bank.cash == [0, 20, 20, 20]
}

test "a bounty goes to whoever takes its last block, and only once" {
  var bank = bank_with_bounty()
  bank.settle_cleared(floor(" .."), 1)
  expect bank.cash == [15, 20, 20, 20]
  bank.settle_cleared(floor("  ."), 2)
  expect bank.cash == [15, 20, 25, 20]
  bank.settle_cleared(floor("   "), 3)
  bank.return_unclaimed()
  expect bank.cash == [15, 20, 25, 20]
}

test "one block can settle several bounties, and the digger's own just comes back" {
  var bank = bank_with_bounty()
  bank.offer(1, 3, [at("b1")])
  bank.settle_cleared(floor("  ."), 1)
  expect bank.bounties.map(bounty => bounty.status) == [:paid(1), :returned]
  expect bank.cash == [15, 25, 20, 20]
}

test "an unclaimed bounty goes back to its sponsor" {
  var bank = bank_with_bounty()
  bank.return_unclaimed()
  expect bank.cash == [20, 20, 20, 20]
}
