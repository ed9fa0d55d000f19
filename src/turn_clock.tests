// Has a crew come, go and stall at random, and compares the hall with a plain model of the clock.
import random { Rng }
import tasks
import ./command { Command }
import ./computer { Grade }
import ./game { Move }
import ./hall { Shared }
import ./mail { ClientId }
import ./site { Settings, key_of, whole_game }
import ./wheel { Bite, ledges_in_reach }

const turn_ms = 4000

type Action = digs | looks | leaves | hangs_up | rejoins | waits
type Presence = here | away(since_ms: Int) | gone | computer

data Model {
  crew: List<Presence>,
  missed_in_a_row: [Int; 4] = [0; 4],
  ran_out_ms: [Int?; 4] = [none; 4],
  turns_played: Int = 0,
  now_ms: Int = 0,
  due_ms: Int = turn_ms,
}

fn Model.on_turn(self) -> Int { @turns_played % @crew.size }

fn Model.is_open(self) -> Bool {
  @turns_played < 36 and @crew.any(player => player is :here | :away(_))
}

fn Model.end_turn(edit self) {
  @turns_played += 1
  while @is_open() and @crew[@on_turn()] is :gone | :computer { @turns_played += 1 }
  @due_ms = @now_ms + turn_ms
}

fn Model.run_out_of_time(edit self) {
  late = @on_turn()
  @missed_in_a_row[late] += 1
  @ran_out_ms[late] = @now_ms
  if @crew[late] is :away(since_ms) and since_ms + turn_ms <= @now_ms { @crew[late] = :gone }
  if @crew[late] is :here and @missed_in_a_row[late] >= 2 {
    if @crew.count(player => player is :here) >= 2 { @crew[late] = :gone }
  }

  @end_turn()
}

fn Model.act(edit self, seat: Int, action: Action) {
  is_here = @crew[seat] is :here
  is_late = @ran_out_ms[seat] is some(then_ms) and @now_ms - then_ms < turn_ms / 2
  match action {
    :digs => if is_here and seat == @on_turn() and not is_late {
      @missed_in_a_row[seat] = 0
      @end_turn()
    }
    :looks => {}
    :leaves => if is_here {
      @crew[seat] = :gone
      if seat == @on_turn() { @end_turn() }
    }
    :hangs_up => if is_here { @crew[seat] = :away(@now_ms) }
    :rejoins => if @crew[seat] is not :computer {
      @crew[seat] = :here
      @missed_in_a_row[seat] = 0
    }
    :waits => {
      @now_ms += 1000  // The hall looks at the clock once in each wait, after a second.
      if @now_ms >= @due_ms { @run_out_of_time() }
      @now_ms += 500
    }
  }
}

fn act(edit client: ClientId, seat: Int, action: Action) {
  site = hall.find_site("quarry") else panic("the site has closed")
  game = whole_game(site)
  ledge = ledges_in_reach(game.hill.floor, game.wheel)[0]
  match action {
    :digs => attempt(client, :play(:dig(Bite { first: ledge })))
    :looks => attempt(client, :look)
    :leaves => attempt(client, :leave)
    :hangs_up => {
      hall.hang_up([client])
      client = hall.connect()
    }
    :rejoins => {
      client = hall.connect()
      if key_of(site, seat) is some(key) {
        hall.run(client, :rejoin("quarry", key))
      } else {
        expect hall.run(client, :rejoin("quarry", "")) fails :wrong_key
      }
    }
    :waits => _ = tasks.within(1.5s, hall.keep_time)
  }
}

// The model says whether it should have taken effect.
fn attempt(client: ClientId, command: Command) {
  hall.run(client, command) catch _ {}
}

// Starts a game. Returns a connection for each seat, and who is in it.
fn start_game(edit rng: Rng, has_computers: Bool) -> (List<ClientId>, List<Presence>) {
  clients = List.filled_by(rng.between(2, 4), _ => hall.connect())
  var crew = List.filled(clients.size, Presence.here)
  for seat, client in clients {
    if has_computers and seat > 0 and rng.chance(0.6) {
      hall.run(clients[0], :hire("p{seat}", Grade.all[rng.below(Grade.all.size)]))
      crew[seat] = :computer
    } else {
      hall.run(client, :join("quarry", "p{seat}"))
    }
  }

  hall.run(clients[0], :start)
  (clients, crew)
}

fn random_action(edit rng: Rng, idleness: F64) -> Action {
  if rng.chance(idleness) { :waits } else { Action.all[rng.below(Action.all.size)] }
}

test "turns end when a plain model says, however the crew comes, goes and stalls" (seed: Int) {
  has_computers = each(false, true)
  idleness = each(0.3, 0.8)
  with Shared = hall.new(Settings { seed, turn_time: Duration.from_ms(turn_ms) }) {
    var rng = random.new(seed)
    var (clients, crew) = start_game(edit rng, has_computers)
    var model = Model { crew }
    while model.is_open() {
      expect hall.find_site("quarry")?.turns_played() == model.turns_played
      seat = rng.below(clients.size)
      action = random_action(edit rng, idleness)
      act(edit clients[seat], seat, action)
      model.act(seat, action)
    }

    expect hall.find_site("quarry") is none
  }
}

// ## What mustn't happen, whatever the model says

// One seat's turns that have run out since it last moved or rejoined, and how many of those kept
// another person waiting while both were connected.
data Lapse { missed: Int = 0, waited_out: Int = 0 }

test "a stall costs others two turns at most, and only a stall costs a seat" (seed: Int) {
  with Shared = hall.new(Settings { seed, turn_time: Duration.from_ms(turn_ms) }) {
    var rng = random.new(seed)
    var (clients, _) = start_game(edit rng, rng.chance(0.5))
    var lapses = List.filled(clients.size, Lapse {})
    while hall.find_site("quarry") is some(before) {
      seat = rng.below(clients.size)
      action = random_action(edit rng, 0.7)
      act(edit clients[seat], seat, action)
      after = hall.find_site("quarry") else break

      has_turn_ended = after.turns_played() > before.turns_played()
      if action is :rejoins or (action is :digs and has_turn_ended) { lapses[seat] = Lapse {} }
      if action is not :waits { continue }

      late = whole_game(before).to_move()
      connected = before.clients()
      if has_turn_ended {
        lapses[late].missed += 1
        if connected.has(clients[late]) and connected.size > 1 { lapses[late].waited_out += 1 }
        expect lapses[late].waited_out <= 2
      }

      for unseated in connected.filter(client => not after.clients().has(client)) {
        expect unseated == clients[late] and lapses[late].missed >= 2
        expect not after.clients().is_empty()
        key = key_of(after, late) else panic("every person has a key")
        for client in connected {
          expect hall.take_outbox(client).text.contains(key) == (client == unseated)
        }
      }
    }
  }
}

// Tries a move, and returns whether it was refused as too late. Then nothing may come of it.
fn is_too_late(clients: [ClientId], seat: Int, move: Move) -> Bool {
  before = hall.find_site("quarry").map(whole_game)
  for client in clients { _ = hall.take_outbox(client) }
  hall.run(clients[seat], :play(move)) catch refusal {
    expect hall.find_site("quarry").map(whole_game) == before
    expect not clients.any(client => hall.has_mail(client))
    return refusal.message.starts_with("too late")
  }

  false
}

test "a move is too late just while it could be meant for a turn that ran out" (seed: Int) {
  (turn_time, grace) = each((1s, 500ms), (5s, 2.5s), (10s, 5s), (11s, 5s), (600s, 5s))
  with Shared = hall.new(Settings { seed, turn_time }) {
    var rng = random.new(seed)
    var (clients, _) = start_game(edit rng, rng.chance(0.5))
    var ran_out = List.filled(clients.size, MonotonicTime.distant_past())
    while hall.find_site("quarry") is some(site) {
      game = whole_game(site)
      seat = rng.below(clients.size)
      match rng.below(10) {
        0 => act(edit clients[seat], seat, [Action.leaves, :hangs_up][rng.below(2)])
        1..=2 => act(edit clients[seat], seat, :rejoins)
        3..=5 => {
          _ = tasks.sleep([1ms, grace - 1ms, grace, turn_time][rng.below(4)])
          if site.is_overdue(Clock.monotonic()) { ran_out[game.to_move()] = Clock.monotonic() }
          hall.check_clock("quarry")
        }
        else => {
          ledge = ledges_in_reach(game.hill.floor, game.wheel)[0]
          moves: List<Move> = [
            :dig(Bite { first: ledge }),
            :offer(1, [ledge]),
            :offer(999, [ledge]),
          ]
          expect is_too_late(clients, seat, moves[rng.below(3)])
            == (site.clients().has(clients[seat]) and Clock.monotonic() < ran_out[seat] + grace)
        }
      }
    }
  }
}
