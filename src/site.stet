// A site is where one crew gathers and plays one game. It decides who is told what.
//
// The hall hands it the time of each event, as `now`. It reads the clock itself only to begin a
// turn, so that the time that computer players took isn't charged to the next person.
part site/seating, site/turns, site/deadlines

import random
import ./bank { Seat, honors }
import ./block { Block }
import ./command { Name }
import ./computer { Grade }
import ./crew { Crew, Presence, new_key }
import ./foreman
import ./game { Game, Move }
import ./geology
import ./help
import ./hill { stands }
import ./mail { ClientId, Mail }
import ./price { Price }
import ./refusal { Refusal }
import ./report
import ./screen
import ./view { View }

// With a seed, every game is dealt the same hill.
pub data Settings { seed: Int?, turn_time: Duration }

pub type Site {
  name: Name,
  settings: Settings,
  crew: Crew,
  game: Game? = none,
  deadline: MonotonicTime? = none,  // for the current turn
}
  claim if @game is some(game) { game.holes.size == @crew.players.size } else { @is_untimed() }

  // Each rule that's named here is spelled out at the end of the part that it's about.
  claim every pub method {
    keeps_seats(old self, self) and keeps_turns(old self, self) and keeps_time(old self, self)
  }

  // Each new turn has exactly one turn's time.
  claim every pub method {
    if @game != old @game {
      any Clock.monotonic() returned now { @deadline == now + @settings.turn_time }
    }
  }

  // Only these methods take a turn, give up on a player, or count or forgive a missed turn.
  claim every pub method except [start, play, leave, end_turn_if_overdue] { @game == old @game }
  claim every pub method except [leave, end_turn_if_overdue] { gives_up_on_nobody(old self, self) }
  claim every pub method except [end_turn_if_overdue] { counts_no_missed_turn(old self, self) }
  claim every pub method except [play, rejoin] { forgives_no_missed_turn(old self, self) }

pub fn Site.new(name: Name, settings: Settings, now: MonotonicTime) -> Site {
  claim result.is_on_the_clock()

  Site { name, settings, crew: Crew(now) }
}

pub fn Site.is_finished(self) -> Bool {
  claim result == (not @crew.has_a_person() or (@game is some(game) and not game.has_turns_left()))

  not @crew.players.any(player => player.is_waited_for())
    or (@game is some(game) and game.is_over())
}

pub fn Site.clients(self) -> List<ClientId> {
  // The hall goes by this to tell who has gained or lost a seat.
  claim every client: ClientId {
    result.has(client) == any player in @crew.players { player.presence == :here(client) }
  }

  @crew.clients()
}

pub fn Site.turns_played(self) -> Int { @game?.turns_played else 0 }

fn Site.started_game(self) -> read Game {
  proved require @game is not none
  claim never panics

  @game else panic("there are no turns before the start")
}

// ## Telling

pub fn Site.look(self, edit mail: Mail, client: ClientId, now: MonotonicTime) {
  // allow(slow-guard): a site has at most four players
  @show_board(edit mail, @game else fail Refusal.not_started, client, now)
}

fn Site.show_board(self, edit mail: Mail, game: Game, client: ClientId, now: MonotonicTime) {
  require game.holes.size == @crew.players.size, @deadline is not none
  require @crew.players.any(player => player.presence == :here(client))
  claim never panics

  // A seat's board is addressed only to the connection that has the seat.
  claim before screen.board(shown, _) { shown == View(game, @crew.seat_of(client)) }
  claim before Mail.tell(_, receiver, _) { receiver == client }

  view = View(game, @crew.seat_of(client))
  names = @crew.names()
  deadline = @deadline else panic("every turn has a deadline")
  heading = screen.heading(game.turns_played, deadline - now)
  prompt = screen.prompt(view, game.to_move(), names)
  mail.tell(client, "\n{heading}\n{screen.board(view, names)}\n{prompt}")
}

pub fn Site.price(self, edit mail: Mail, client: ClientId, named: [Block]) {
  claim succeeds
    == (@game is some(game) and every block in named { stands(game.hill.floor, block) })
  claim if fails { mail == old mail }

  // The asker gets one letter, with the price by their own view. Nobody else gets anything.
  claim Mail.tell.calls.size == if succeeds { 1 } else { 0 }
  claim before Price.new(seen, blocks) {
    @game is some(game) and seen == View(game, @crew.seat_of(client)) and blocks == named
  }

  claim before Mail.tell(_, receiver, text) {
    receiver == client and any Price.new returned quoted { text == quoted.line() }
  }

  game = @game else fail Refusal.not_started
  mail.tell(client, Price(View(game, @crew.seat_of(client)), named).line())
}

fn Site.announce(self, edit mail: Mail, text: Str) {
  for client in @clients() { mail.tell(client, text) }
}
