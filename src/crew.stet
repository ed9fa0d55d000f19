// The players at one site: their seats, their keys and their connections. Nothing here knows of the
// game, reads the clock or tells anyone anything.
part absence

import codec
import rate_limit { Bucket, BucketLimit }
import sha256
import ./bank { Seat, max_players }
import ./command { Name }
import ./computer { Grade }
import ./mail { ClientId }
import ./refusal { Refusal }

// The game waits one turn's time for a player who is away, and not at all for one who is gone. A
// computer player has no connection, and moves at once.
pub type Presence = here(ClientId) | away(since: MonotonicTime) | gone | computer(Grade)

pub data Player {
  name: Name,
  key: Text?,  // Whoever has it can take the seat.
  presence: Presence,
  rejoins: Bucket,  // Each seat has its own, or one player could keep another out.
  has_missed_turn: Bool = false,  // since they last moved or rejoined
  late_until: MonotonicTime? = none,  // Before this, their moves are refused.
}

pub fn Player.client(self) -> ClientId? {
  if @presence is :here(client) { client } else { none }
}

pub fn Player.is_waited_for(self) -> Bool { @presence is :here(_) | :away(_) }

// A player's seat is their place in `players`.
pub type Crew { pub readonly players: List<Player> = [], joins: Bucket }
  // Every person has a key, and no computer player has one.
  claim every player in @players { (player.key is none) == (player.presence is :computer(_)) }

pub fn Crew.new(now: MonotonicTime) -> Crew { Crew { joins: Bucket.full(arrival_pace, now) } }

pub fn new_key() -> Text { codec.hex(Random.bytes(16)) }

// ## Who is there

pub spec fn Crew.has_a_person(self) -> Bool {
  any player in @players { player.presence is :here(_) | :away(_) }
}

pub fn Crew.clients(self) -> List<ClientId> { @players.filter_map(player => player.client()) }

pub fn Crew.seat_of(self, client: ClientId) -> Seat {
  claim result < @players.size and @players[result].presence == :here(client)

  @players.find_where(player => player.presence == :here(client))
    else panic("the hall passes on only a site's own clients")
}

pub fn Crew.names(self) -> List<Text> { @players.map(player => "{player.name}") }

// Such as "ann, rex (rookie)".
pub fn Crew.roster(self) -> Text {
  entries = @players.map(player => {
    if player.presence is :computer(grade) {
      "{player.name} ({grade.name})"
    } else {
      "{player.name}"
    }
  })

  entries.join(", ")
}

// ## Coming and going

// The crew hears of each arrival and departure, so a flood of them would fill a player's outbox. A
// connection's own pace can't prevent that, since anyone can open another.
const arrival_pace = BucketLimit { n: 1, per: 1s, burst: 30 }

fn count_arrival(edit allowance: Bucket, now: MonotonicTime) {
  if allowance.try_take(arrival_pace, now) is :wait(_) { fail Refusal.too_often }
}

pub fn Crew.admit(edit self, name: Name, take key: Text?, presence: Presence, now: MonotonicTime) {
  proved require (key is none) == (presence is :computer(_))

  if @players.size == max_players { fail Refusal.site_full }
  if @players.any(player => player.name == name) { fail Refusal.name_taken }
  count_arrival(edit @joins, now)

  @players.push(Player { name, key, presence, rejoins: Bucket.full(arrival_pace, now) })
}

// The later seats move up.
pub fn Crew.remove(edit self, seat: Seat) { _ = @players.remove(seat) }

pub fn Crew.remove_computer(edit self, name: Str) {
  seat = @players.find_where(player => player.name == name and player.presence is :computer(_))
    else fail Refusal.not_a_computer
  _ = @players.remove(seat)
}

// Gives `client` the seat that has this key, and returns its player as they were until now.
pub fn Crew.readmit(edit self, client: ClientId, key: Str, now: MonotonicTime) -> Player {
  seat = @players.find_where(
    player => player.key is some(own) and sha256.constant_time_eq(own, key)
  ) else fail Refusal.wrong_key
  count_arrival(edit @players[seat].rejoins, now)

  was = @players[seat]
  @players[seat].presence = :here(client)
  @players[seat].has_missed_turn = false
  was
}

pub fn Crew.mark_away(edit self, seat: Seat, now: MonotonicTime) {
  proved require @is_person_in(seat)

  @players[seat].presence = :away(now)
}

pub fn Crew.mark_gone(edit self, seat: Seat) {
  proved require @is_person_in(seat)

  @players[seat].presence = :gone
}

pub spec fn Crew.is_person_in(self, seat: Seat) -> Bool {
  seat < @players.size and @players[seat].presence is not :computer(_)
}
