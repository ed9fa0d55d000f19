// Starts the game, and takes it from each turn to the next.
part of site

pub fn Site.start(edit self, edit mail: Mail) {
  // A person's first turn isn't taken for them.
  claim if succeeds {
    every turn in 0..@turns_played() { @is_unattended_on(turn) }
  }

  if @game is not none { fail Refusal.already_started }
  if @crew.players.size < 2 { fail Refusal.too_few_players }

  var rng = random.new(
    if @settings.seed is some(seed) { i128(seed) } else { i128(Random.bytes(8).load_le64(0)) }
  )
  terrain = geology.new_terrain(edit rng)
  @begin_shift(edit mail, Game(terrain, geology.drill(edit rng, terrain, @crew.players.size)))
}

fn Site.begin_shift(edit self, edit mail: Mail, take game: Game) {
  require game.holes.size == @crew.players.size

  @game = game
  @announce(edit mail, "* The shift begins. The order is {@crew.roster()}.")
  @announce(edit mail, help.legend())
  for client in @clients() {
    mail.tell(client, "If you're cut off, come back with: {@rejoin_line(@crew.seat_of(client))}")
  }

  @begin_turn(edit mail)
}

pub fn Site.play(edit self, edit mail: Mail, client: ClientId, move: Move, now: MonotonicTime) {
  claim succeeds
    == (old @game is some(game)
      and game.allows(old @crew.seat_of(client), move)
      and not (old @crew.players)[old @crew.seat_of(client)].is_late(now))
  claim if succeeds { @turns_played() > old @turns_played() }
  claim before Game.play(game, mover, played) {
    if not Game.play called {
      old @game == game and mover == old @crew.seat_of(client) and played == move
    }
  }

  claim if fails { self == old self and mail == old mail }
  claim (fails :too_late)
    == ((old @crew.players)[old @crew.seat_of(client)].late_until is some(until) and now < until)

  // It makes up for the mover's missed turn, and nobody else's.
  claim if succeeds {
    every seat, was in old @crew.players {
      @crew.players[seat].has_missed_turn
        == (was.has_missed_turn and seat != old @crew.seat_of(client))
    }
  }

  seat = @crew.seat_of(client)
  if @crew.players[seat].is_late(now) { fail Refusal.too_late }
  @make_move(edit mail, seat, move)
  @crew.make_up_missed_turn(seat)
  prove @turns_played() == old @turns_played() + 1  // Without this, the search is a long one.
  @begin_turn(edit mail)
}

fn Site.make_move(edit self, edit mail: Mail, seat: Seat, move: Move) {
  claim never panics

  before = @game else fail Refusal.not_started
  var after = before
  after.play(seat, move)
  @announce(edit mail, report.of_move(before, move, after, @crew.names()))
  @game = after
}

// Takes a turn that no person will. A computer player makes its own move, and the foreman stands in
// for anyone else.
fn Site.move_unattended(edit self, edit mail: Mail) {
  proved require @game is some(game) and game.has_turns_left()

  // If the move were refused, the game would be stuck on this turn.
  claim Site.make_move never failed
  claim never panics
  claim @turns_played() == old @turns_played() + 1 and @crew.players == old @crew.players
  claim keeps_to_one_game(old self, self)

  // A computer player takes only its own turn, with its own view, and the foreman never takes it.
  claim before Site.make_move(_, _, mover, played) {
    old @game is some(game)
      and game.is_turn_of(mover)
      and played
        == if (old @crew.players)[mover].presence is :computer(grade) {
          computer.choose(grade, View(game, mover))
        } else {
          Move.dig(foreman.choose(View(game, mover)))
        }
  }

  seat = @started_game().to_move()
  view = View(@started_game(), seat)
  move: Move = if @crew.players[seat].presence is :computer(grade) {
    // What its view allows, the game allows too.
    proof computer.its_move_is_legal(grade, @started_game())
    computer.choose(grade, view)
  } else {
    @announce(edit mail, "* The foreman takes {@crew.players[seat].name}'s turn.")
    :dig(foreman.choose(view))
  }

  @make_move(edit mail, seat, move) catch _ { panic("they choose only legal moves") }
}

// Moves on to a person who is worth waiting for, and shows everyone the position or the results. If
// there's no such person, the rest of the game isn't played.
fn Site.begin_turn(edit self, edit mail: Mail) {
  require @game is not none
  claim never panics
  claim @turns_played() >= old @turns_played()
  claim @is_on_the_clock() or not @crew.has_a_person()
  claim @crew.players == old @crew.players and @settings == old @settings
  claim keeps_to_one_game(old self, self)
  claim every turn in old @turns_played()..@turns_played() { @is_unattended_on(turn) }

  while not @is_finished() and not @crew.players[@started_game().to_move()].is_waited_for() {
    invariant every turn in old @turns_played()..@turns_played() { @is_unattended_on(turn) }

    @move_unattended(edit mail)
  }

  now = Clock.monotonic()
  @deadline = now + @settings.turn_time
  game = @started_game()
  if game.is_over() {
    return @announce(edit mail, report.results(game, @crew.names()))
  }

  // allow(slow-guard): a site has at most four players
  for client in @clients() { @show_board(edit mail, game, client, now) }
}

// ## What the site's methods keep true of the turns

pub spec fn keeps_turns(before: Site, after: Site) -> Bool {
  keeps_to_one_game(before, after) and skips_nobody(before, after)
}

// The game isn't swapped for another, which could pay a bounty again.
spec fn keeps_to_one_game(before: Site, after: Site) -> Bool {
  if before.game is some(earlier) {
    after.game is some(later)
      and later.hill.terrain == earlier.hill.terrain
      and later.holes == earlier.holes
      and honors(earlier.bank.bounties, later.bank.bounties)
  }
}

// Once a turn has ended, play goes on by itself only for computer players and those who are gone.
spec fn skips_nobody(before: Site, after: Site) -> Bool {
  every turn in before.turns_played() + 1..after.turns_played() { after.is_unattended_on(turn) }
}

spec fn Site.is_unattended_on(self, turn: Int) -> Bool {
  @game is some(game)
    and @crew.players.get(turn % game.holes.size)?.presence is some(:gone | :computer(_))
}
