import random
import ./site { key_of }
import ./sketch { at }

with Shared = new(Settings { seed: 1, turn_time: 2m })

pub fn run(client: ClientId, command: Command) {
  change((hall, mail) => hall.run(edit mail, client, command))
}

fn start_game(site: Name) -> List<ClientId> {
  (ann, bob) = (connect(), connect())
  run(ann, :join(site, "ann"))
  run(bob, :join(site, "bob"))
  run(ann, :start)
  [ann, bob]
}

pub fn hang_up(clients: [ClientId]) {
  for client in clients { change((hall, mail) => hall.disconnect(edit mail, client)) }
}

fn open_sites() -> List<Name> { shared_state.read(Shared, hall => hall.sites.keys()) }

pub fn find_site(name: Name) -> Site? {
  shared_state.read(Shared, hall => copy hall.sites.get(name))
}

pub fn change_site(name: Name, update: fn(edit Site, edit Mail)) {
  change((hall, mail) => hall.update_site(name, site => update(edit site, edit mail)))
}

test "a deserted game is cleared away once each player has missed a turn" {
  hang_up(start_game("quarry"))
  _ = tasks.within(3m, keep_time)
  expect open_sites() == ["quarry"]
  _ = tasks.within(2m, keep_time)
  expect open_sites().is_empty()
  expect shared_state.read(Shared, hall => hall.clients.is_empty())
}

test "abandoned games can't fill the hall, or push out one that's being played" {
  _ = start_game("quarry")
  for number in 0..max_clients + 5 { hang_up(start_game("site{number}")) }
  expect open_sites().size == max_clients
  expect open_sites().has("quarry")
}

test "a new site in a full hall replaces the deserted game with the fewest turns played" {
  for number in 0..2000 {
    clients = start_game("site{number}")
    if number != 700 { run(clients[0], :play(:offer(1, [at("a1")]))) }
    hang_up(clients)
  }

  expect open_sites().size == 2000
  _ = start_game("quarry")
  expect open_sites().size == 2000 and not open_sites().has("site700")
}

test "every site's clock runs, however many are overdue at once" {
  for number in 0..100 { _ = start_game("site{number}") }
  _ = tasks.within(121s, keep_time)
  for number in 0..100 { expect find_site("site{number}")?.turns_played() == 1 }
}

test "a client that stops reading is cut off, and the others aren't" {
  clients = start_game("quarry")
  for _ in 0..200 { run(clients[0], :look) }
  outbox = take_outbox(clients[0])
  expect outbox.is_last and outbox.text.ends_with("too far behind.\n")
  expect outbox.text.size < max_outbox_size + 100
  expect not take_outbox(clients[1]).is_last
}

// Each visit is on a new connection, so a connection's own pace would be no help.
test "however others come and go, a player hears a trickle and can get back in" (seed: Int) {
  has_started = each(false, true)
  var rng = random.new(seed)
  ann = if has_started { start_game("quarry")[0] } else { connect() }
  if not has_started { run(ann, :join("quarry", "ann")) }
  quarry = find_site("quarry") else panic("the site has closed")
  commands: List<Command> = [
    :join("quarry", "eve"),
    :rejoin("quarry", key_of(quarry, 1) else "guess"),
    :play(:offer(1, [at("a1")])),
    :look,
    :help,
    :leave,
    :quit,
  ]

  _ = take_outbox(ann)
  var lines_heard = 0
  for second in 0..3 {
    for _ in 0..60 {
      visitor = connect()
      for _ in 0..rng.between(1, 8) {
        run(visitor, commands[rng.below(commands.size)]) catch _ {}
      }

      hang_up([visitor])
    }

    // That's a line for each arrival, and another for each departure.
    lines_heard += take_outbox(ann).text.count("\n")
    expect lines_heard <= 2 * (30 + second)
    _ = tasks.sleep(1s)
  }

  if has_started {
    for _ in 0..30 {
      run(connect(), :rejoin("quarry", key_of(quarry, 0) else panic("no seat")))
    }
  }
}
