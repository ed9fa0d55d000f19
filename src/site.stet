// A site is where one crew gathers and plays one game. It decides who is told what.
//
// The hall hands it the time of each event, as `now`. It reads the clock itself only to begin a
// turn, so that the time that computer players took isn't charged to the next person.
import random
import ./bank { Seat, honors }
import ./block { Block }
import ./command { Name }
import ./computer { Grade }
import ./crew { Crew, Presence, new_key }
import ./foreman
import ./game { Game, Move }
import ./geology
import ./help
import ./hill { stands }
import ./mail { ClientId, Mail }
import ./price { Price }
import ./refusal { Refusal }
import ./report
import ./screen
import ./view { View }

// With a seed, every game is dealt the same hill.
pub data Settings { seed: Int?, turn_time: Duration }

pub type Site {
  name: Name,
  settings: Settings,
  crew: Crew,
  game: Game? = none,
  deadline: MonotonicTime? = none,  // for the current turn
}
  claim if @game is some(game) { game.holes.size == @crew.players.size } else { @deadline is none }

  // Once there's a game, nobody can take over a computer player's seat, or hand theirs to one.
  claim every pub method {
    if old @game is not none {
      every seat, was in old @crew.players {
        @crew.players[seat].name == was.name
          and @crew.players[seat].key == was.key
          and (was.key is not none or @crew.players[seat].presence == was.presence)
      }
    }
  }

  // Nothing that anyone does moves the deadline or changes the game, unless it ends the turn.
  claim every pub method {
    if old @game is some(before) and before.has_turns_left() {
      @turns_played() > before.turns_played or (@game == old @game and @deadline == old @deadline)
    }
  }

  // Each new turn has exactly one turn's time.
  claim every pub method { @settings == old @settings }
  claim every pub method {
    if @game != old @game {
      any Clock.monotonic() returned now { @deadline == now + @settings.turn_time }
    }
  }

  // This is so between calls from the hall, but not in the middle of one. With no person left, the
  // hall closes the site.
  claim every pub method {
    if (old self).is_on_the_clock() { @is_on_the_clock() or not @crew.has_a_person() }
  }

  // The game isn't swapped for another, which could pay a bounty again.
  claim every pub method {
    if old @game is some(before) { @game is some(after) and follows(before, after) }
  }

  // Once a turn has ended, play goes on by itself only for computer players and those who are gone.
  claim every pub method {
    every turn in old @turns_played() + 1..@turns_played() { @is_unattended_on(turn) }
  }

  // There's no other way to take a turn.
  claim every pub method except [start, play, leave, end_turn_if_overdue] { @game == old @game }

  // Nor is there another way for a player to be given up on.
  claim every pub method except [leave, end_turn_if_overdue] {
    if old @game is not none {
      every seat, was in old @crew.players {
        @crew.players[seat].presence is not :gone or was.presence is :gone
      }
    }
  }

  // Only the clock counts a turn as missed, or decides how long a seat's moves are too late.
  claim if @game is none {
    every player in @crew.players { not player.has_missed_turn and player.late_until is none }
  }
  claim every pub method except [end_turn_if_overdue] {
    if old @game is not none {
      every seat, was in old @crew.players {
        @crew.players[seat].late_until == was.late_until
          and (was.has_missed_turn or not @crew.players[seat].has_missed_turn)
      }
    }
  }

  // Only a move or a rejoin makes up for a missed turn.
  claim every pub method except [play, rejoin] {
    if old @game is not none {
      every seat, was in old @crew.players {
        @crew.players[seat].has_missed_turn or not was.has_missed_turn
      }
    }
  }

// A game in progress has a deadline. It isn't waiting for a computer player, or one who is gone.
spec fn Site.is_on_the_clock(self) -> Bool {
  if @game is some(game) and game.has_turns_left() {
    @deadline is not none and every seat, player in @crew.players {
      if game.is_turn_of(seat) { player.presence is :here(_) | :away(_) }
    }
  }
}

spec fn follows(before: Game, after: Game) -> Bool {
  after.hill.terrain == before.hill.terrain
    and after.holes == before.holes
    and honors(before.bank.bounties, after.bank.bounties)
}

spec fn Site.is_unattended_on(self, turn: Int) -> Bool {
  @game is some(game)
    and @crew.players.get(turn % game.holes.size)?.presence is some(:gone | :computer(_))
}

pub fn Site.new(name: Name, settings: Settings, now: MonotonicTime) -> Site {
  claim result.is_on_the_clock()

  Site { name, settings, crew: Crew(now) }
}

pub fn Site.is_finished(self) -> Bool {
  claim result == (not @crew.has_a_person() or (@game is some(game) and not game.has_turns_left()))

  not @crew.players.any(player => player.is_waited_for())
    or (@game is some(game) and game.is_over())
}

pub fn Site.clients(self) -> List<ClientId> {
  // The hall goes by this to tell who has gained or lost a seat.
  claim every client: ClientId {
    result.has(client) == any player in @crew.players { player.presence == :here(client) }
  }

  @crew.clients()
}

pub fn Site.turns_played(self) -> Int { @game?.turns_played else 0 }

// What a person types to get their seat back.
fn Site.rejoin_line(self, seat: Seat) -> Text {
  "rejoin {@name} {@crew.players[seat].key else panic("every person has a key")}"
}

fn Site.started_game(self) -> read Game {
  proved require @game is not none
  claim never panics

  @game else panic("there are no turns before the start")
}

// ## Coming and going

pub fn Site.join(edit self, edit mail: Mail, client: ClientId, name: Name, now: MonotonicTime) {
  @admit(name, new_key(), :here(client), now)
  @announce(edit mail, "* {name} joins {@name}. The crew is {@crew.roster()}.")
}

pub fn Site.hire(
  edit self,
  edit mail: Mail,
  client: ClientId,
  name: Name,
  grade: Grade,
  now: MonotonicTime,
) {
  hirer = @crew.players[@crew.seat_of(client)].name
  @admit(name, none, :computer(grade), now)
  @announce(edit mail, "* {hirer} hires {name}. The crew is {@crew.roster()}.")
}

pub fn Site.fire(edit self, edit mail: Mail, client: ClientId, name: Str) {
  // It takes out one computer player, and the others keep their order.
  claim succeeds
    == (old @game is none and any player in old @crew.players {
      player.name == name and player.presence is :computer(_)
    })

  claim if fails {
    self == old self
  } else {
    any seat in 0..old @crew.players.size {
      (old @crew.players)[seat].name == name
        and (old @crew.players)[seat].presence is :computer(_)
        and @crew.players == (old @crew.players)[..seat] + (old @crew.players)[seat + 1..]
    }
  }

  if @game is not none { fail Refusal.already_started }
  firer = @crew.players[@crew.seat_of(client)].name
  @crew.remove_computer(name)
  @announce(edit mail, "* {firer} fires {name}. The crew is {@crew.roster()}.")
}

fn Site.admit(edit self, name: Name, take key: Text?, presence: Presence, now: MonotonicTime) {
  proved require (key is none) == (presence is :computer(_))

  if @game is not none { fail Refusal.already_started }
  @crew.admit(name, key, presence, now)
}

// Takes the seat from any connection that still has it, since a player often knows that their old
// one is dead before the server does.
pub fn Site.rejoin(edit self, edit mail: Mail, client: ClientId, key: Str, now: MonotonicTime) {
  // A seat changes hands only for its own key, and then goes to whoever gave it.
  claim every seat, was in old @crew.players { @crew.players[seat] == was or was.key == key }
  claim if succeeds {
    any player in @crew.players {
      player.key == key and player.presence == :here(client) and not player.has_missed_turn
    }
  }

  claim if fails {
    every seat, was in old @crew.players {
      @crew.players[seat].has_missed_turn == was.has_missed_turn
    }
  }

  was = @crew.readmit(client, key, now)
  if was.client() is some(other) {
    mail.tell(other, "Your seat has moved to another connection.")
  }

  @announce(edit mail, "* {was.name} is back.")
  @look(edit mail, client, now)
}

pub fn Site.disconnect(edit self, edit mail: Mail, client: ClientId, now: MonotonicTime) {
  claim if old @game is not none {
    @crew.players[old @crew.seat_of(client)].presence == :away(now)
  }

  if @game is none { return @leave(edit mail, client) }

  seat = @crew.seat_of(client)
  @crew.mark_away(seat, now)
  @announce(edit mail, "* {@crew.players[seat].name} has lost the connection.")
}

pub fn Site.leave(edit self, edit mail: Mail, client: ClientId) {
  // Leaving doesn't cost another player their turn.
  claim if old @game is some(game) and not game.is_turn_of(old @crew.seat_of(client)) {
    @game == old @game
  }

  // It gives up the leaver's seat, and no other.
  claim if old @game is not none {
    every seat, was in old @crew.players {
      @crew.players[seat].presence
        == if seat == old @crew.seat_of(client) { :gone } else { was.presence }
    }
  }

  seat = @crew.seat_of(client)
  @announce(edit mail, "* {@crew.players[seat].name} leaves.")
  if @game is none {
    @crew.remove(seat)
    return
  }

  @crew.mark_gone(seat)
  if @started_game().to_move() == seat and not @is_finished() { @begin_turn(edit mail) }
}

// ## Playing

pub fn Site.start(edit self, edit mail: Mail) {
  // A person's first turn isn't taken for them.
  claim if succeeds {
    every turn in 0..@turns_played() { @is_unattended_on(turn) }
  }

  if @game is not none { fail Refusal.already_started }
  if @crew.players.size < 2 { fail Refusal.too_few_players }

  var rng = random.new(
    if @settings.seed is some(seed) { i128(seed) } else { i128(Random.bytes(8).load_le64(0)) }
  )
  terrain = geology.new_terrain(edit rng)
  @begin_shift(edit mail, Game(terrain, geology.drill(edit rng, terrain, @crew.players.size)))
}

fn Site.begin_shift(edit self, edit mail: Mail, take game: Game) {
  require game.holes.size == @crew.players.size

  @game = game
  @announce(edit mail, "* The shift begins. The order is {@crew.roster()}.")
  @announce(edit mail, help.legend())
  for client in @clients() {
    mail.tell(client, "If you're cut off, come back with: {@rejoin_line(@crew.seat_of(client))}")
  }

  @begin_turn(edit mail)
}

pub fn Site.play(edit self, edit mail: Mail, client: ClientId, move: Move, now: MonotonicTime) {
  claim succeeds
    == (old @game is some(game)
      and game.allows(old @crew.seat_of(client), move)
      and not (old @crew.players)[old @crew.seat_of(client)].is_late(now))
  claim if succeeds { @turns_played() > old @turns_played() }
  claim before Game.play(game, mover, played) {
    if not Game.play called {
      old @game == game and mover == old @crew.seat_of(client) and played == move
    }
  }

  claim if fails { self == old self and mail == old mail }
  claim (fails :too_late)
    == ((old @crew.players)[old @crew.seat_of(client)].late_until is some(until) and now < until)

  // It makes up for the mover's missed turn, and nobody else's.
  claim if succeeds {
    every seat, was in old @crew.players {
      @crew.players[seat].has_missed_turn
        == (was.has_missed_turn and seat != old @crew.seat_of(client))
    }
  }

  seat = @crew.seat_of(client)
  if @crew.players[seat].is_late(now) { fail Refusal.too_late }
  @make_move(edit mail, seat, move)
  @crew.make_up_missed_turn(seat)
  prove @turns_played() == old @turns_played() + 1  // Without this, the search is a long one.
  @begin_turn(edit mail)
}

fn Site.make_move(edit self, edit mail: Mail, seat: Seat, move: Move) {
  claim never panics

  before = @game else fail Refusal.not_started
  var after = before
  after.play(seat, move)
  @announce(edit mail, report.of_move(before, move, after, @crew.names()))
  @game = after
}

pub fn Site.is_overdue(self, now: MonotonicTime) -> Bool {
  @deadline is some(deadline) and deadline <= now
}

pub fn Site.end_turn_if_overdue(edit self, edit mail: Mail, now: MonotonicTime) {
  require not @is_finished()
  claim never panics  // Its change would be undone, and the game stuck on this turn.
  claim if old @deadline is some(deadline) and now >= deadline {
    @turns_played() > old @turns_played()
  } else {
    self == old self
  }

  // Nobody is given up on until they've had a whole turn's time to come back, or missed two turns.
  claim every seat, was in old @crew.players {
    @crew.players[seat].presence == was.presence
      or (was.presence is :away(since) and now - since >= @settings.turn_time)
      or (was.presence is :here(_)
        and was.has_missed_turn
        and @crew.players[seat].presence is :gone)
  }

  // The turn is held against its own seat alone, whose moves are then too late for a while.
  claim if old @is_overdue(now) and old @game is some(game) {
    every seat, was in old @crew.players {
      if game.is_turn_of(seat) {
        @crew.players[seat].has_missed_turn
          and @crew.players[seat].late_until == now + min(5s, @settings.turn_time / 2)
      } else {
        @crew.players[seat] == was
      }
    }
  }

  // A second missed turn costs a connected player their seat, just when another is kept waiting.
  claim if old @is_overdue(now) and old @game is some(game) {
    every seat, was in old @crew.players {
      if game.is_turn_of(seat) and was.presence is :here(client) {
        if was.has_missed_turn and any player in old @crew.players {
          player.presence is :here(other) and other != client
        } {
          @crew.players[seat].presence is :gone
        } else {
          @crew.players[seat].presence == was.presence
        }
      }
    }
  }

  if not @is_overdue(now) { return }

  seat = @started_game().to_move()
  if @crew.miss_turn(seat, now, @settings.turn_time) is :unseated(client) {
    @tell_of_unseating(edit mail, seat, client)
  }

  @move_unattended(edit mail)
  @begin_turn(edit mail)
}

// `client` has just lost the seat, so it no longer hears what the crew does.
fn Site.tell_of_unseating(self, edit mail: Mail, seat: Seat, client: ClientId) {
  notice = "* {@crew.players[seat].name} has missed too many turns, and leaves."
  @announce(edit mail, notice)
  mail.tell(client, notice)
  mail.tell(client, "Come back with: {@rejoin_line(seat)}")
}

// Takes a turn that no person will. A computer player makes its own move, and the foreman stands in
// for anyone else.
fn Site.move_unattended(edit self, edit mail: Mail) {
  proved require @game is some(game) and game.has_turns_left()

  // If the move were refused, the game would be stuck on this turn.
  claim Site.make_move never failed
  claim never panics
  claim @turns_played() == old @turns_played() + 1 and @crew.players == old @crew.players
  claim if old @game is some(before) { @game is some(after) and follows(before, after) }

  // A computer player takes only its own turn, with its own view, and the foreman never takes it.
  claim before Site.make_move(_, _, mover, played) {
    old @game is some(game)
      and game.is_turn_of(mover)
      and played
        == if (old @crew.players)[mover].presence is :computer(grade) {
          computer.choose(grade, View(game, mover))
        } else {
          Move.dig(foreman.choose(View(game, mover)))
        }
  }

  seat = @started_game().to_move()
  view = View(@started_game(), seat)
  move: Move = if @crew.players[seat].presence is :computer(grade) {
    // What its view allows, the game allows too.
    proof computer.its_move_is_legal(grade, @started_game())
    computer.choose(grade, view)
  } else {
    @announce(edit mail, "* The foreman takes {@crew.players[seat].name}'s turn.")
    :dig(foreman.choose(view))
  }

  @make_move(edit mail, seat, move) catch _ { panic("they choose only legal moves") }
}

// Moves on to a person who is worth waiting for, and shows everyone the position or the results. If
// there's no such person, the rest of the game isn't played.
fn Site.begin_turn(edit self, edit mail: Mail) {
  require @game is not none
  claim never panics
  claim @turns_played() >= old @turns_played()
  claim @is_on_the_clock() or not @crew.has_a_person()
  claim @crew.players == old @crew.players and @settings == old @settings
  claim if old @game is some(before) { @game is some(after) and follows(before, after) }
  claim every turn in old @turns_played()..@turns_played() { @is_unattended_on(turn) }

  while not @is_finished() and not @crew.players[@started_game().to_move()].is_waited_for() {
    invariant if old @game is some(before) { @game is some(after) and follows(before, after) }
    invariant every turn in old @turns_played()..@turns_played() { @is_unattended_on(turn) }

    @move_unattended(edit mail)
  }

  now = Clock.monotonic()
  @deadline = now + @settings.turn_time
  game = @started_game()
  if game.is_over() {
    return @announce(edit mail, report.results(game, @crew.names()))
  }

  // allow(slow-guard): a site has at most four players
  for client in @clients() { @show_board(edit mail, game, client, now) }
}

// ## Telling

pub fn Site.look(self, edit mail: Mail, client: ClientId, now: MonotonicTime) {
  // allow(slow-guard): a site has at most four players
  @show_board(edit mail, @game else fail Refusal.not_started, client, now)
}

fn Site.show_board(self, edit mail: Mail, game: Game, client: ClientId, now: MonotonicTime) {
  require game.holes.size == @crew.players.size, @deadline is not none
  require @crew.players.any(player => player.presence == :here(client))
  claim never panics

  // A seat's board is addressed only to the connection that has the seat.
  claim before screen.board(shown, _) { shown == View(game, @crew.seat_of(client)) }
  claim before Mail.tell(_, receiver, _) { receiver == client }

  view = View(game, @crew.seat_of(client))
  names = @crew.names()
  deadline = @deadline else panic("every turn has a deadline")
  heading = screen.heading(game.turns_played, deadline - now)
  prompt = screen.prompt(view, game.to_move(), names)
  mail.tell(client, "\n{heading}\n{screen.board(view, names)}\n{prompt}")
}

pub fn Site.price(self, edit mail: Mail, client: ClientId, named: [Block]) {
  claim succeeds
    == (@game is some(game) and every block in named { stands(game.hill.floor, block) })
  claim if fails { mail == old mail }

  // The asker gets one letter, with the price by their own view. Nobody else gets anything.
  claim Mail.tell.calls.size == if succeeds { 1 } else { 0 }
  claim before Price.new(seen, blocks) {
    @game is some(game) and seen == View(game, @crew.seat_of(client)) and blocks == named
  }

  claim before Mail.tell(_, receiver, text) {
    receiver == client and any Price.new returned quoted { text == quoted.line() }
  }

  game = @game else fail Refusal.not_started
  mail.tell(client, Price(View(game, @crew.seat_of(client)), named).line())
}

fn Site.announce(self, edit mail: Mail, text: Str) {
  for client in @clients() { mail.tell(client, text) }
}
