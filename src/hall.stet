// The state that all connections share: who is connected, and the sites that they're at. A change
// runs on a draft, so if it's refused or panics, the state stays as it was and nobody hears of it.
import shared_state { SharedState, Table, Tx, Visitor }
import tasks
import ./command { Command, Name }
import ./help
import ./mail { ClientId, Letter, Mail }
import ./refusal { Refusal }
import ./site { Settings, Site }

pub const max_clients = 2000
const max_outbox_size = 64 << 10  // A client that falls further behind than this is disconnected.
const output_added = tasks.Notify.new()

// What a client has yet to be sent. If `is_last` is set, its connection ends after that.
pub data Outbox { text: Text = "", is_last: Bool = false }

// Only `update_site` sets `site`, so that it always agrees with the sites' own lists.
data Client { outbox: Outbox = Outbox {}, site: Name? = none }

pub type Hall {
  settings: Settings,
  clients: Table<ClientId, Client> = Table(),
  sites: Table<Name, Site> = Table(),
  connections_so_far: Int = 0,
}

pub shared port Shared = SharedState<Hall>

fn Hall.visit_tables(edit self, edit visitor: Visitor) {
  @clients.visit(edit visitor)
  @sites.visit(edit visitor)
}

pub fn new(settings: Settings) -> SharedState<Hall> {
  shared_state.new(Hall { settings }, Hall.visit_tables)
}

// Makes a change and posts its mail in one step, so everyone hears of events in the same order.
pub fn change<E>(make: fn(edit Hall, edit Mail) fails E) {
  shared_state.change(Shared, (hall, tx) => {
    var mail = Mail {}
    make(edit hall, edit mail)
    for letter in mail.letters { hall.deliver(edit tx, letter) }
  })
}

// ## Outboxes

// Wakes a client's task when there's something in its outbox.
pub fn doorbell(client: ClientId) -> tasks.Notify { output_added.derive(Int(client)) }

pub fn has_mail(client: ClientId) -> Bool {
  shared_state.read(Shared, hall => hall.clients.at(client).outbox.text != "")
}

pub fn take_outbox(client: ClientId) -> Outbox {
  shared_state.change(
    Shared,
    (hall, _) => replace(edit hall.clients.at_to_edit(client).outbox, Outbox {}),
  )
}

fn Hall.deliver(edit self, edit tx: Tx, letter: Letter) {
  edit client = @clients.get_to_edit(letter.client) else return  // It left in this very change.
  edit outbox = client.outbox
  if outbox.is_last { return }
  is_full = outbox.text.size + letter.text.size > max_outbox_size
  outbox.is_last = is_full or letter.is_last
  outbox.text.add(if is_full { "Goodbye: you fell too far behind.\n" } else { letter.text })
  tx.wake_all(doorbell(letter.client))
}

// ## Clients and their commands

pub fn connect() -> ClientId {
  shared_state.change(Shared, (hall, _) => {
    hall.connections_so_far += 1
    client = ClientId(hall.connections_so_far)
    hall.clients.put(client, Client {})
    client
  })
}

pub fn Hall.disconnect(edit self, edit mail: Mail, client: ClientId) {
  // The time that a player has to come back runs from now.
  claim before Site.disconnect(_, _, _, since) {
    any Clock.monotonic() returned now { since == now }
  }

  if @clients.at(client).site is some(name) {
    @update_site(name, site => site.disconnect(edit mail, client, Clock.monotonic()))
  }

  @clients.remove(client)
}

pub fn Hall.run(edit self, edit mail: Mail, client: ClientId, command: Command) {
  now = Clock.monotonic()
  match command {
    :join(site_name, name) => {
      @refuse_if_seated(client)
      if not @sites.has(site_name) { @open_site(site_name, now) }
      @update_site(site_name, site => site.join(edit mail, client, name, now))
    }
    :rejoin(site_name, key) => {
      @refuse_if_seated(client)
      if not @sites.has(site_name) { fail Refusal.wrong_key }
      @update_site(site_name, site => site.rejoin(edit mail, client, key, now))
    }
    :hire(name, grade) => {
      @update_site(@site_of(client), site => site.hire(edit mail, client, name, grade, now))
    }
    :fire(name) => @update_site(@site_of(client), site => site.fire(edit mail, client, name))
    :start => @update_site(@site_of(client), site => site.start(edit mail))
    :play(move) => @update_site(@site_of(client), site => site.play(edit mail, client, move, now))
    :price(blocks) => @sites.at(@site_of(client)).price(edit mail, client, blocks)
    :look => @sites.at(@site_of(client)).look(edit mail, client, now)
    :leave => @leave(edit mail, client)
    :help => mail.tell(client, help.rules())
    :quit => {
      if @clients.at(client).site is not none { @leave(edit mail, client) }
      mail.dismiss(client, "Goodbye.")
    }
  }
}

fn Hall.leave(edit self, edit mail: Mail, client: ClientId) {
  @update_site(@site_of(client), site => site.leave(edit mail, client))
}

fn Hall.refuse_if_seated(self, client: ClientId) {
  if @clients.at(client).site is not none { fail Refusal.already_seated }
}

fn Hall.site_of(self, client: ClientId) -> Name {
  @clients.at(client).site else fail Refusal.not_seated
}

// ## Sites

// Ends the turns that run out of time, until it's canceled.
pub fn keep_time() {
  while tasks.sleep(1s) is :woke {
    now = Clock.monotonic()
    overdue =
      shared_state.read(Shared, hall => hall.sites.keys_where((_, site) => site.is_overdue(now)))
    for name in overdue {
      // A panic at one site mustn't end the server.
      tasks.isolated(() => end_overdue_turn(name)) catch why {
        Log.line("couldn't end a turn: {why}")
      }
    }
  }
}

// Players may have moved, or even finished, since the site was found to be overdue.
fn end_overdue_turn(name: Name) {
  change((hall, mail) => {
    if hall.sites.has(name) {
      // allow(slow-guard): it looks at four players and 13 columns
      hall.update_site(name, site => site.end_turn_if_overdue(edit mail, Clock.monotonic()))
    }
  })
}

fn Hall.open_site(edit self, name: Name, now: MonotonicTime) {
  @make_room_for_site()
  @sites.put(name, Site(name, @settings, now))
}

// A game outlives its connections for a few turns, so abandoned ones could pile up. Once there are
// as many sites as there can be clients, the deserted game with the fewest turns played is dropped.
fn Hall.make_room_for_site(edit self) {
  if @sites.size() < max_clients { return }

  deserted = @sites.keys_where((_, site) => site.clients().is_empty())
  dropped = deserted.min_by(name => @sites.at(name).turns_played())
    else panic("the other clients are too few to be at every site")
  @sites.remove(dropped)
}

// Every change to a site goes through here. However a connection gains or loses a seat, the hall
// learns of it by comparing the site's clients before and after. A finished site closes, which
// frees its name and all of its clients.
fn Hall.update_site<E>(edit self, name: Name, update: fn(edit Site) fails E) {
  edit site = @sites.at_to_edit(name)
  before = site.clients()
  update(edit site)
  is_finished = site.is_finished()
  after = if is_finished { List<ClientId>() } else { site.clients() }
  if is_finished { @sites.remove(name) }

  for client in before {
    if not after.has(client) { @clients.at_to_edit(client).site = none }
  }

  for client in after {
    if not before.has(client) { @clients.at_to_edit(client).site = name }
  }
}
