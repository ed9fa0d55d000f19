import random
import ./computer { Grade }
import ./site { key_of }
import ./sketch { at }

with Shared = new(Settings { seed: 1, turn_time: 2m })

// ## Driving a hall

// Other files' tests use these too. They're here because only this file can see inside a hall.

pub fn run(client: ClientId, command: Command) {
  change((hall, mail) => hall.run(edit mail, client, command))
}

pub fn hang_up(clients: [ClientId]) {
  for client in clients { change((hall, mail) => hall.disconnect(edit mail, client)) }
}

pub fn find_site(name: Name) -> Site? {
  shared_state.read(Shared, hall => copy hall.sites.get(name))
}

pub fn change_site(name: Name, update: fn(edit Site, edit Mail)) {
  change((hall, mail) => hall.update_site(name, site => update(edit site, edit mail)))
}

pub fn check_clock(name: Name) { end_overdue_turn(name) }

// ## The hall's own tests

fn start_game(site: Name) -> List<ClientId> {
  (ann, bob) = (connect(), connect())
  run(ann, :join(site, "ann"))
  run(bob, :join(site, "bob"))
  run(ann, :start)
  [ann, bob]
}

fn open_sites() -> List<Name> { shared_state.read(Shared, hall => hall.sites.keys()) }

test "a deserted game is cleared away once each player has missed a turn" {
  hang_up(start_game("quarry"))
  _ = tasks.within(3m, keep_time)
  expect open_sites() == ["quarry"]
  _ = tasks.within(2m, keep_time)
  expect open_sites().is_empty()
  expect shared_state.read(Shared, hall => hall.clients.is_empty())
}

test "abandoned games can't fill the hall, or push out one that's being played" {
  _ = start_game("quarry")
  for number in 0..max_clients + 5 { hang_up(start_game("site{number}")) }
  expect open_sites().size == max_clients
  expect open_sites().has("quarry")
}

test "a new site in a full hall replaces the deserted game with the fewest turns played" {
  for number in 0..2000 {
    clients = start_game("site{number}")
    if number != 700 { run(clients[0], :play(:offer(1, [at("a1")]))) }
    hang_up(clients)
  }

  expect open_sites().size == 2000
  _ = start_game("quarry")
  expect open_sites().size == 2000 and not open_sites().has("site700")
}

test "every site's clock runs, however many are overdue at once" {
  for number in 0..100 { _ = start_game("site{number}") }
  _ = tasks.within(121s, keep_time)
  for number in 0..100 { expect find_site("site{number}")?.turns_played() == 1 }
}

test "a client that stops reading is cut off, and the others aren't" {
  clients = start_game("quarry")
  for _ in 0..200 { run(clients[0], :look) }
  outbox = take_outbox(clients[0])
  expect outbox.is_last and outbox.text.ends_with("too far behind.\n")
  expect outbox.text.size < max_outbox_size + 100
  expect not take_outbox(clients[1]).is_last
}

test "a hire counts as a join toward a site's limit, and a refused one doesn't" {
  ann = connect()
  run(ann, :join("quarry", "ann"))
  for _ in 0..29 {
    expect run(ann, :hire("ann", :rookie)) fails :name_taken
    run(ann, :hire("rex", :rookie))
    run(ann, :fire("rex"))
  }

  expect run(ann, :hire("rex", :rookie)) fails :too_often
  expect run(connect(), :join("quarry", "bob")) fails :too_often
  _ = tasks.sleep(1s)
  run(ann, :hire("rex", :rookie))
}

// Each visit is on a new connection, so a connection's own pace would be no help.
test "however others come and go, a player hears a trickle and can get back in" (seed: Int) {
  has_started = each(false, true)
  var rng = random.new(seed)
  ann = if has_started { start_game("quarry")[0] } else { connect() }
  if not has_started { run(ann, :join("quarry", "ann")) }
  quarry = find_site("quarry") else panic("the site has closed")
  commands: List<Command> = [
    :join("quarry", "eve"),
    :rejoin("quarry", key_of(quarry, 1) else "guess"),
    :hire("rex", :rookie),
    :fire("rex"),
    :play(:offer(1, [at("a1")])),
    :look,
    :help,
    :leave,
    :quit,
  ]

  _ = take_outbox(ann)
  var lines_heard = 0
  for second in 0..3 {
    for _ in 0..60 {
      visitor = connect()
      for _ in 0..rng.between(1, 8) {
        run(visitor, commands[rng.below(commands.size)]) catch _ {}
      }

      hang_up([visitor])
    }

    // That's a line for each arrival, and another for each departure.
    lines_heard += take_outbox(ann).text.count("\n")
    expect lines_heard <= 2 * (30 + second)
    _ = tasks.sleep(1s)
  }

  if has_started {
    for _ in 0..30 {
      run(connect(), :rejoin("quarry", key_of(quarry, 0) else panic("no seat")))
    }
  }
}

// A site's proofs take both of these for granted.
test "the hall and its sites agree on who is where, and no finished site stays open" (seed: Int) {
  var rng = random.new(seed)
  var clients = List.filled_by(6, _ => connect())
  for _ in 0..200 {
    edit client = clients[rng.below(clients.size)]
    act_at_random(edit rng, edit client)

    sites = open_sites().filter_map(name => find_site(name).map(site => (name, site)))
    expect not sites.any(((_, site)) => site.is_finished())
    expect sites.all(((_, site)) => site.clients().all(seated => clients.has(seated)))
    for other in clients {
      seats = sites.flat_map(
        ((name, site)) => List.filled(site.clients().count(seated => seated == other), name)
      )
      listed = shared_state.read(Shared, hall => copy hall.clients.at(other).site)
      expect seats.size <= 1 and seats.first() == listed
    }
  }
}

fn act_at_random(edit rng: random.Rng, edit client: ClientId) {
  name: Name = "site{rng.below(2)}"
  key = if find_site(name) is some(site) { key_of(site, rng.below(3)) } else { none }
  command: Command = match rng.below(13) {
    0..=2 => :join(name, "p{rng.below(5)}")
    3..=4 => :rejoin(name, key else "guess")
    5 => :start
    6..=7 => :leave
    8 => {
      hang_up([client])
      client = connect()
      return
    }
    9..=10 => :hire("p{rng.below(5)}", Grade.all[rng.below(Grade.all.size)])
    11 => :fire("p{rng.below(5)}")
    else => {
      _ = tasks.sleep(2m)
      for open in open_sites() { end_overdue_turn(open) }
      return
    }
  }

  run(client, command) catch _ {}
}
