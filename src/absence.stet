// What it costs a player when their turn runs out.
part of crew

// A player who is given up on was cut off, and one who is unseated is still connected. Either way
// they're then gone.
pub type Verdict = keeps_seat | given_up_on | unseated(ClientId)

// Nobody is given up on until they've had a whole turn's time to come back. Nobody is unseated
// until they miss a second turn in a row, and keep another person waiting.
fn Crew.verdict_on(self, seat: Seat, now: MonotonicTime, turn_time: Duration) -> Verdict {
  player = @players[seat]
  match player.presence {
    :away(since) if now - since >= turn_time => :given_up_on
    :here(client) if player.has_missed_turn and @has_company(client) => :unseated(client)
    :here(_) | :away(_) | :gone | :computer(_) => :keeps_seat
  }
}

fn Crew.has_company(self, client: ClientId) -> Bool {
  @players.any(player => player.presence is :here(other) and other != client)
}

// Holds a turn that has just run out against its seat, and carries out the verdict.
pub fn Crew.miss_turn(edit self, seat: Seat, now: MonotonicTime, turn_time: Duration) -> Verdict {
  verdict = @verdict_on(seat, now, turn_time)
  if verdict is not :keeps_seat { @mark_gone(seat) }
  @players[seat].has_missed_turn = true
  @players[seat].late_until = now + late_time(turn_time)
  verdict
}

pub fn Crew.make_up_missed_turn(edit self, seat: Seat) { @players[seat].has_missed_turn = false }

// Nobody can tell which turn a line was meant for. For this long after a turn runs out, a move from
// its seat is taken to be for that turn.
fn late_time(turn_time: Duration) -> Duration { min(5s, turn_time / 2) }

pub fn Player.is_late(self, now: MonotonicTime) -> Bool {
  @late_until is some(until) and now < until
}
