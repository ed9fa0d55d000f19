// Ends a turn whose time has run out. absence.stet has the rules for what that costs its player.
part of site

pub fn Site.is_overdue(self, now: MonotonicTime) -> Bool {
  @deadline is some(deadline) and deadline <= now
}

pub fn Site.end_turn_if_overdue(edit self, edit mail: Mail, now: MonotonicTime) {
  require not @is_finished()
  claim never panics  // Its change would be undone, and the game stuck on this turn.
  claim if old @deadline is some(deadline) and now >= deadline {
    @turns_played() > old @turns_played()
  } else {
    self == old self
  }

  // Nobody is given up on until they've had a whole turn's time to come back, or missed two turns.
  claim every seat, was in old @crew.players {
    @crew.players[seat].presence == was.presence
      or (was.presence is :away(since) and now - since >= @settings.turn_time)
      or (was.presence is :here(_)
        and was.has_missed_turn
        and @crew.players[seat].presence is :gone)
  }

  // The turn is held against its own seat alone, whose moves are then too late for a while.
  claim if old @is_overdue(now) and old @game is some(game) {
    every seat, was in old @crew.players {
      if game.is_turn_of(seat) {
        @crew.players[seat].has_missed_turn
          and @crew.players[seat].late_until == now + min(5s, @settings.turn_time / 2)
      } else {
        @crew.players[seat] == was
      }
    }
  }

  // A second missed turn costs a connected player their seat, just when another is kept waiting.
  claim if old @is_overdue(now) and old @game is some(game) {
    every seat, was in old @crew.players {
      if game.is_turn_of(seat) and was.presence is :here(client) {
        if was.has_missed_turn and any player in old @crew.players {
          player.presence is :here(other) and other != client
        } {
          @crew.players[seat].presence is :gone
        } else {
          @crew.players[seat].presence == was.presence
        }
      }
    }
  }

  if not @is_overdue(now) { return }

  seat = @started_game().to_move()
  if @crew.miss_turn(seat, now, @settings.turn_time) is :unseated(client) {
    @tell_of_unseating(edit mail, seat, client)
  }

  @move_unattended(edit mail)
  @begin_turn(edit mail)
}

// `client` has just lost the seat, so it no longer hears what the crew does.
fn Site.tell_of_unseating(self, edit mail: Mail, seat: Seat, client: ClientId) {
  notice = "* {@crew.players[seat].name} has missed too many turns, and leaves."
  @announce(edit mail, notice)
  mail.tell(client, notice)
  mail.tell(client, "Come back with: {@rejoin_line(seat)}")
}
