import ./computer { Grade }
import ./game { Game }
import ./sketch { at, deal, dig, sketch }

fn next_move(game: Game) -> Move { choose(View(game, game.to_move())) }

test "a veteran takes ore that's in reach" {
  game = Game(sketch(["....g...."]), [[0], [1]])
  expect next_move(game) is :dig(bite) and bite.blocks().has(at("e1"))
}

test "a veteran doesn't uncover gold for the next player, where a rookie would" {
  grade = each(Grade.all)
  var game = Game(sketch(["::::::.::::::", "######g######"]), [[6], [0]])
  game.play(0, dig("f2"))
  game.play(1, dig("e2"))
  game.play(0, computer.choose(grade, View(game, 0)))
  game.play(1, computer.choose(:rookie, View(game, 1)))
  expect (game.bank.mined[1] > 0) == (grade is :rookie)
}

test "a veteran collects a bounty that's worth its while" {
  var game = deal(7, 2)
  game.play(0, :offer(15, [at("h8"), at("f7")]))
  game.play(1, dig("f7"))
  game.play(0, dig("e7"))
  game.play(1, next_move(game))
  expect game.bank.bounties[0].status == :paid(1)
}

// Returns the finished game, in which every other seat has a rookie.
fn play_against_rookies(seed: Int, players: Size, veteran: Seat) -> Game {
  var game = deal(seed, players)
  while not game.is_over() {
    seat = game.to_move()
    grade: Grade = if seat == veteran { :veteran } else { :rookie }
    game.play(seat, computer.choose(grade, View(game, seat)))
  }

  game
}

test "a veteran beats rookies as often as it must, and as README.md says" {
  set_time_limit(120s)
  var wins = [0; 5], with_bounty_paid = 0
  for players in 2..=4 {
    for seed in 1..=100 {
      for seat in 0..players {
        bank = play_against_rookies(seed, players, seat).bank
        if bank.cash[..players].count(cash => cash >= bank.cash[seat]) == 1 { wins[players] += 1 }
        if bank.bounties.any(bounty => bounty.sponsor == seat and bounty.status is :paid(_)) {
          with_bounty_paid += 1
        }
      }
    }
  }

  expect wins[2] >= 75 * 2 and wins[3] >= 45 * 3 and wins[4] >= 35 * 4
  expect with_bounty_paid >= 900 / 4
  expect wins[2..] == [193, 236, 217] and with_bounty_paid == 888
}
