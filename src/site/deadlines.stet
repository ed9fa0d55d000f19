// Ends a turn whose time has run out. absence.stet has the rules for what that costs its player.
part of site

pub fn Site.is_overdue(self, now: MonotonicTime) -> Bool {
  @deadline is some(deadline) and deadline <= now
}

pub fn Site.end_turn_if_overdue(edit self, edit mail: Mail, now: MonotonicTime) {
  require not @is_finished()
  claim never panics  // Its change would be undone, and the game stuck on this turn.
  claim if old @deadline is some(deadline) and now >= deadline {
    @turns_played() > old @turns_played()
  } else {
    self == old self
  }

  // Nobody is given up on until they've had a whole turn's time to come back, or missed two turns.
  claim every seat, was in old @crew.players {
    @crew.players[seat].presence == was.presence
      or (was.presence is :away(since) and now - since >= @settings.turn_time)
      or (was.presence is :here(_)
        and was.has_missed_turn
        and @crew.players[seat].presence is :gone)
  }

  // The turn is held against its own seat alone, whose moves are then too late for a while.
  claim if old @is_overdue(now) and old @game is some(game) {
    every seat, was in old @crew.players {
      if game.is_turn_of(seat) {
        @crew.players[seat].has_missed_turn
          and @crew.players[seat].late_until == now + min(5s, @settings.turn_time / 2)
      } else {
        @crew.players[seat] == was
      }
    }
  }

  // A second missed turn costs a connected player their seat, just when another is kept waiting.
  claim if old @is_overdue(now) and old @game is some(game) {
    every seat, was in old @crew.players {
      if game.is_turn_of(seat) and was.presence is :here(client) {
        if was.has_missed_turn and any player in old @crew.players {
          player.presence is :here(other) and other != client
        } {
          @crew.players[seat].presence is :gone
        } else {
          @crew.players[seat].presence == was.presence
        }
      }
    }
  }

  if not @is_overdue(now) { return }

  seat = @started_game().to_move()
  if @crew.miss_turn(seat, now, @settings.turn_time) is :unseated(client) {
    @tell_of_unseating(edit mail, seat, client)
  }

  @move_unattended(edit mail)
  @begin_turn(edit mail)
}

// `client` has just lost the seat, so it no longer hears what the crew does.
fn Site.tell_of_unseating(self, edit mail: Mail, seat: Seat, client: ClientId) {
  notice = "* {@crew.players[seat].name} has missed too many turns, and leaves."
  @announce(edit mail, notice)
  mail.tell(client, notice)
  mail.tell(client, "Come back with: {@rejoin_line(seat)}")
}

// ## What the site's methods keep true of the clock

// Before the start there's no deadline, and nobody has missed one.
spec fn Site.is_untimed(self) -> Bool {
  @deadline is none
    and every player in @crew.players { not player.has_missed_turn and player.late_until is none }
}

pub spec fn keeps_time(before: Site, after: Site) -> Bool {
  after.settings == before.settings
    and adds_no_time(before, after)
    and stays_on_the_clock(before, after)
}

// Nothing that anyone does moves the deadline or changes the game, unless it ends the turn.
spec fn adds_no_time(before: Site, after: Site) -> Bool {
  if before.game is some(game) and game.has_turns_left() {
    after.turns_played() > game.turns_played
      or (after.game == before.game and after.deadline == before.deadline)
  }
}

// A site is on the clock between calls from the hall, but not in the middle of one. With no person
// left, the hall closes it.
spec fn stays_on_the_clock(before: Site, after: Site) -> Bool {
  if before.is_on_the_clock() { after.is_on_the_clock() or not after.crew.has_a_person() }
}

// A game in progress has a deadline. It isn't waiting for a computer player, or one who is gone.
spec fn Site.is_on_the_clock(self) -> Bool {
  if @game is some(game) and game.has_turns_left() {
    @deadline is not none and every seat, player in @crew.players {
      if game.is_turn_of(seat) { player.presence is :here(_) | :away(_) }
    }
  }
}

// No turn is newly counted as missed, and each seat's moves are too late for as long as they were.
pub spec fn counts_no_missed_turn(before: Site, after: Site) -> Bool {
  if before.game is not none {
    is_same_size(before, after) and every seat, was in before.crew.players {
      player = after.crew.players[seat]
      player.late_until == was.late_until and (was.has_missed_turn or not player.has_missed_turn)
    }
  }
}

pub spec fn forgives_no_missed_turn(before: Site, after: Site) -> Bool {
  if before.game is not none {
    is_same_size(before, after) and every seat, was in before.crew.players {
      after.crew.players[seat].has_missed_turn or not was.has_missed_turn
    }
  }
}
