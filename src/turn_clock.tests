// Has a crew come, go and stall at random, and compares the hall with a plain model of the clock.
import random
import tasks
import ./command { Command }
import ./computer { Grade }
import ./hall { Shared }
import ./mail { ClientId }
import ./site { Settings, key_of, whole_game }
import ./wheel { Bite, ledges_in_reach }

const turn_ms = 4000

type Action = digs | looks | leaves | hangs_up | rejoins | waits
type Presence = here | away(since_ms: Int) | gone | computer

data Model { crew: List<Presence>, turns_played: Int = 0, now_ms: Int = 0, due_ms: Int = turn_ms }

fn Model.on_turn(self) -> Int { @turns_played % @crew.size }

fn Model.is_open(self) -> Bool {
  @turns_played < 36 and @crew.any(player => player is :here | :away(_))
}

fn Model.end_turn(edit self) {
  @turns_played += 1
  while @is_open() and @crew[@on_turn()] is :gone | :computer { @turns_played += 1 }
  @due_ms = @now_ms + turn_ms
}

fn Model.act(edit self, seat: Int, action: Action) {
  is_here = @crew[seat] is :here
  match action {
    :digs => if is_here and seat == @on_turn() { @end_turn() }
    :looks => {}
    :leaves => if is_here {
      @crew[seat] = :gone
      if seat == @on_turn() { @end_turn() }
    }
    :hangs_up => if is_here { @crew[seat] = :away(@now_ms) }
    :rejoins => if @crew[seat] is not :computer { @crew[seat] = :here }
    :waits => {
      @now_ms += 1000  // The hall looks at the clock once in each wait, after a second.
      if @now_ms >= @due_ms {
        late = @on_turn()
        if @crew[late] is :away(since_ms) and since_ms + turn_ms <= @now_ms { @crew[late] = :gone }
        @end_turn()
      }

      @now_ms += 500
    }
  }
}

fn act(edit client: ClientId, seat: Int, action: Action) {
  site = hall.find_site("quarry") else panic("the site has closed")
  game = whole_game(site)
  ledge = ledges_in_reach(game.hill.floor, game.wheel)[0]
  match action {
    :digs => attempt(client, :play(:dig(Bite { first: ledge })))
    :looks => attempt(client, :look)
    :leaves => attempt(client, :leave)
    :hangs_up => {
      hall.hang_up([client])
      client = hall.connect()
    }
    :rejoins => {
      client = hall.connect()
      if key_of(site, seat) is some(key) {
        hall.run(client, :rejoin("quarry", key))
      } else {
        expect hall.run(client, :rejoin("quarry", "")) fails :wrong_key
      }
    }
    :waits => _ = tasks.within(1.5s, hall.keep_time)
  }
}

// The model says whether it should have taken effect.
fn attempt(client: ClientId, command: Command) {
  hall.run(client, command) catch _ {}
}

test "turns end when a plain model says, however the crew comes, goes and stalls" (seed: Int) {
  has_computers = each(false, true)
  with Shared = hall.new(Settings { seed, turn_time: Duration.from_ms(turn_ms) }) {
    var rng = random.new(seed)
    var clients = List.filled_by(rng.between(2, 4), _ => hall.connect())
    var model = Model { crew: List.filled(clients.size, Presence.here) }
    for seat, client in clients {
      if has_computers and seat > 0 and rng.chance(0.6) {
        hall.run(clients[0], :hire("p{seat}", Grade.all[rng.below(Grade.all.size)]))
        model.crew[seat] = :computer
      } else {
        hall.run(client, :join("quarry", "p{seat}"))
      }
    }

    hall.run(clients[0], :start)

    while model.is_open() {
      expect hall.find_site("quarry")?.turns_played() == model.turns_played
      seat = rng.below(clients.size)
      action = if rng.chance(0.3) { Action.waits } else { Action.all[rng.below(Action.all.size)] }
      act(edit clients[seat], seat, action)
      model.act(seat, action)
    }

    expect hall.find_site("quarry") is none
  }
}
