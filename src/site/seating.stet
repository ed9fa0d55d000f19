// Coming and going: who gets or gives up a seat, and what the crew hears of it.
part of site

pub fn Site.join(edit self, edit mail: Mail, client: ClientId, name: Name, now: MonotonicTime) {
  @admit(name, new_key(), :here(client), now)
  @announce(edit mail, "* {name} joins {@name}. The crew is {@crew.roster()}.")
}

pub fn Site.hire(
  edit self,
  edit mail: Mail,
  client: ClientId,
  name: Name,
  grade: Grade,
  now: MonotonicTime,
) {
  hirer = @crew.players[@crew.seat_of(client)].name
  @admit(name, none, :computer(grade), now)
  @announce(edit mail, "* {hirer} hires {name}. The crew is {@crew.roster()}.")
}

pub fn Site.fire(edit self, edit mail: Mail, client: ClientId, name: Str) {
  // It takes out one computer player, and the others keep their order.
  claim succeeds
    == (old @game is none and any player in old @crew.players {
      player.name == name and player.presence is :computer(_)
    })

  claim if fails {
    self == old self
  } else {
    any seat in 0..old @crew.players.size {
      (old @crew.players)[seat].name == name
        and (old @crew.players)[seat].presence is :computer(_)
        and @crew.players == (old @crew.players)[..seat] + (old @crew.players)[seat + 1..]
    }
  }

  if @game is not none { fail Refusal.already_started }
  firer = @crew.players[@crew.seat_of(client)].name
  @crew.remove_computer(name)
  @announce(edit mail, "* {firer} fires {name}. The crew is {@crew.roster()}.")
}

fn Site.admit(edit self, name: Name, take key: Text?, presence: Presence, now: MonotonicTime) {
  proved require (key is none) == (presence is :computer(_))

  if @game is not none { fail Refusal.already_started }
  @crew.admit(name, key, presence, now)
}

// Takes the seat from any connection that still has it, since a player often knows that their old
// one is dead before the server does.
pub fn Site.rejoin(edit self, edit mail: Mail, client: ClientId, key: Str, now: MonotonicTime) {
  // A seat changes hands only for its own key, and then goes to whoever gave it.
  claim every seat, was in old @crew.players { @crew.players[seat] == was or was.key == key }
  claim if succeeds {
    any player in @crew.players {
      player.key == key and player.presence == :here(client) and not player.has_missed_turn
    }
  }

  claim if fails {
    every seat, was in old @crew.players {
      @crew.players[seat].has_missed_turn == was.has_missed_turn
    }
  }

  was = @crew.readmit(client, key, now)
  if was.client() is some(other) {
    mail.tell(other, "Your seat has moved to another connection.")
  }

  @announce(edit mail, "* {was.name} is back.")
  @look(edit mail, client, now)
}

pub fn Site.disconnect(edit self, edit mail: Mail, client: ClientId, now: MonotonicTime) {
  claim if old @game is not none {
    @crew.players[old @crew.seat_of(client)].presence == :away(now)
  }

  if @game is none { return @leave(edit mail, client) }

  seat = @crew.seat_of(client)
  @crew.mark_away(seat, now)
  @announce(edit mail, "* {@crew.players[seat].name} has lost the connection.")
}

pub fn Site.leave(edit self, edit mail: Mail, client: ClientId) {
  // Leaving doesn't cost another player their turn.
  claim if old @game is some(game) and not game.is_turn_of(old @crew.seat_of(client)) {
    @game == old @game
  }

  // It gives up the leaver's seat, and no other.
  claim if old @game is not none {
    every seat, was in old @crew.players {
      @crew.players[seat].presence
        == if seat == old @crew.seat_of(client) { :gone } else { was.presence }
    }
  }

  seat = @crew.seat_of(client)
  @announce(edit mail, "* {@crew.players[seat].name} leaves.")
  if @game is none {
    @crew.remove(seat)
    return
  }

  @crew.mark_gone(seat)
  if @started_game().to_move() == seat and not @is_finished() { @begin_turn(edit mail) }
}

// What a person types to get their seat back.
fn Site.rejoin_line(self, seat: Seat) -> Text {
  "rejoin {@name} {@crew.players[seat].key else panic("every person has a key")}"
}

// ## What the site's methods keep true of the seats

// Once there's a game, nobody can take over a computer player's seat, or hand theirs to one.
pub spec fn keeps_seats(before: Site, after: Site) -> Bool {
  if before.game is not none {
    is_same_size(before, after) and every seat, was in before.crew.players {
      player = after.crew.players[seat]
      player.name == was.name
        and player.key == was.key
        and (was.key is not none or player.presence == was.presence)
    }
  }
}

pub spec fn gives_up_on_nobody(before: Site, after: Site) -> Bool {
  if before.game is not none {
    is_same_size(before, after) and every seat, was in before.crew.players {
      after.crew.players[seat].presence is not :gone or was.presence is :gone
    }
  }
}

spec fn is_same_size(before: Site, after: Site) -> Bool {
  after.crew.players.size == before.crew.players.size
}
