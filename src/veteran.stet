// The veteran tries each of its moves on a few hills that fit what it can see. It plays each one on
// as if everyone were greedy, and makes the move that leaves it furthest ahead of the others.
import ./bank { Bounty, Seat, max_players, money_limit, sums_are_small }
import ./block { Block, max_height, width }
import ./game { Move }
import ./outlook { Outlook, bite_limit }
import ./view { View }
import ./wheel { Bite, bites_in_reach, floor_after }

// Each hidden block is ore in one of the guesses, which is about how often it really is.
const guess_count = 4

// Looking further ahead wins fewer games, since the guesses and the greedy replies drift from the
// real ones.
const rounds_ahead = 2

// No lead is more than this, which is one bite for each turn that's imagined.
const lead_limit = rounds_ahead * max_players * bite_limit

pub fn choose(view: View) -> Move {
  proved require view.is_in_play()
  claim never panics
  claim view.allows(result)

  proof sums_are_small(view.bank)
  outlook = Outlook(view)
  bites = bites_in_reach(view.floor, view.wheel)
  moves = bites.map(bite => Move.dig(bite)) + offers(view, outlook, bites)
  guesses = List.filled_by(guess_count, number => with_guessed_ore(outlook, view, number))
  moves.max_by(move => guesses.sum(guess => lead_after(view, guess, move)))
    else panic("a ledge is in reach while any block is left")
}

// For each bite, the least bounty that should tempt the next player to take it.
fn offers(view: View, outlook: Outlook, bites: [Bite]) -> List<Move> {
  proved require view.is_in_play(),
    outlook.floor == view.floor,
    outlook.has_small_bounties(imagined: 0)
  proved require bites == bites_in_reach(outlook.floor, outlook.wheel)
  claim never panics
  claim every move in result { view.allows(move) }

  if view.must_dig { return [] }

  next = (view.seat + 1) % view.crew_size
  to_beat = outlook.gain(next, outlook.greediest_bite(next))
  bites.filter_map(bite => {
    coins = to_beat - outlook.gain(next, bite) + 1
    if coins <= view.bank.cash[view.seat] { Move.offer(coins, bite.blocks()) } else { none }
  })
}

// The ore follows a fixed pattern, so the same position always gets the same move.
fn with_guessed_ore(take outlook: Outlook, view: View, number: Size) -> Outlook {
  claim result.bounties == (old outlook).bounties

  for column in 0..width {
    for row in 0..max_height {
      block = Block { column, level: row + 1 }
      if view.material(block) is none and (2 * column + row) % guess_count == number {
        outlook.ground[column][row] = if outlook.material(block) is :soil {
          :copper
        } else {
          :silver
        }
      }
    }
  }

  outlook
}

// What the veteran gains on its rivals, summed over them, by this move and the turns that follow.
fn lead_after(view: View, take outlook: Outlook, move: Move) -> Int {
  proved require view.is_in_play(), outlook.has_small_bounties(imagined: 0)
  proved require if move is :offer(coins, _) { coins <= money_limit }
  claim never panics
  claim result.abs() <= lead_limit

  var lead = 0
  match move {
    :dig(bite) => lead += imagine_bite(edit outlook, view, view.seat, bite)
    :offer(coins, blocks) => outlook.bounties.push(Bounty { sponsor: view.seat, coins, blocks })
  }

  for turn in 1..min(rounds_ahead * view.crew_size, view.turns_left) {
    invariant outlook.has_small_bounties(imagined: 1) and lead.abs() <= turn * bite_limit

    if outlook.floor.all(height => height == 0) { break }
    digger = (view.seat + turn) % view.crew_size
    bite = outlook.greediest_bite(digger)
    lead += imagine_bite(edit outlook, view, digger, bite)
  }

  lead
}

// Returns what the bite adds to the veteran's lead. A bounty's coins count as its sponsor's until
// it's cleared, since they come back if it never is.
fn imagine_bite(edit outlook: Outlook, view: View, digger: Seat, bite: Bite) -> Int {
  proved require view.is_in_play(), outlook.has_small_bounties(imagined: 1)
  claim never panics
  claim outlook.has_small_bounties(imagined: 1) and result.abs() <= bite_limit

  floor = floor_after(outlook.floor, bite)
  mined = bite.blocks().sum(block => outlook.material(block).value)
  from_bounties = outlook.bounties.sum(bounty => {
    if not bounty.is_cleared(floor) { return 0 }
    lead_from(view, digger, bounty.coins) - lead_from(view, bounty.sponsor, bounty.coins)
  })

  outlook.floor = floor
  outlook.wheel = (bite.second else bite.first).column
  outlook.bounties.retain(bounty => not bounty.is_cleared(floor))
  lead_from(view, digger, mined) + from_bounties
}

// The veteran's own coins gain on every rival, and a rival's count against it once.
fn lead_from(view: View, earner: Seat, coins: Int) -> Int {
  if earner == view.seat { (view.crew_size - 1) * coins } else { -coins }
}
