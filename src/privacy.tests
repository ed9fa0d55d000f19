// Plays the same random session in two halls that differ in everything that's secret from one
// person, and compares all the text that they're sent.
import clock { FakeRandom }
import random { Rng }
import tasks
import ./block { Column, Material }
import ./command
import ./computer { Grade }
import ./hall { Shared }
import ./hill { Terrain }
import ./mail { ClientId }
import ./site { Settings, Site, key_of, start_with, whole_game }
import ./sketch { deal }
import ./wheel { ledges_in_reach }

type Action = types(Text) | rejoins | reconnects | waits(Duration)
data Step { connection: Size, action: Action }

// Each person has two connections, and the last person is an outsider who never gets a seat.
type Session { clients: List<ClientId>, viewer: Size, seen: List<Text> = [] }

fn owner(connection: Size) -> Size { connection / 2 }

fn quarry() -> Site { hall.find_site("quarry") else panic("the site has closed") }

// `crew` has the grade of each seat that's hired, which the first seat isn't.
fn Session.new(crew: [Grade?], viewer: Size) -> Session {
  clients = List.filled_by(2 * (crew.size + 1), _ => hall.connect())
  var session = Session { clients, viewer }
  for seat, hired in crew {
    if hired is some(grade) {
      session.act(Step { connection: 0, action: :types("hire p{seat} {grade.name}") })
    } else {
      session.act(Step { connection: 2 * seat, action: :types("join quarry p{seat}") })
    }
  }

  session
}

fn Session.act(edit self, step: Step) {
  Step { connection, action } = step
  match action {
    :types(line) => @send(connection, line)
    :rejoins =>
      @send(connection, "rejoin quarry {key_of(quarry(), owner(connection)) else "guess"}")
    :reconnects => {
      hall.hang_up([@clients[connection]])
      @clients[connection] = hall.connect()
    }
    :waits(time) => _ = tasks.within(time, hall.keep_time)
  }

  @read_mail()
}

fn Session.send(edit self, connection: Size, line: Str) {
  hall.run(@clients[connection], command.parse(line)) catch refusal {
    if owner(connection) == @viewer { @seen.push(refusal.message) }
  }
}

fn Session.read_mail(edit self) {
  for connection, client in @clients {
    text = hall.take_outbox(client).text
    if owner(connection) == @viewer { @seen.push(text) }
  }
}

// Most steps are by the player whose turn it is, since they can probe the most.
fn random_step(edit rng: Rng, game: Game) -> Step {
  person = if rng.chance(0.7) { game.to_move() } else { rng.between(0, game.holes.size) }
  action: Action = match rng.below(20) {
    0 => :reconnects
    1 => :waits(2.5s)
    2..=4 => :rejoins
    else => :types(random_line(edit rng, game))
  }

  Step { connection: 2 * person + if rng.chance(0.1) { 1 } else { 0 }, action }
}

fn random_line(edit rng: Rng, game: Game) -> Text {
  ledge = rng.sample(ledges_in_reach(game.hill.floor, game.wheel), 1)[0]
  near = random_block(edit rng, ledge, 1).name()
  far = random_block(edit rng, ledge, 5).name()
  lines: List<Text> = [
    "dig {ledge.name()}",
    "dig {ledge.name()} {near}",
    "dig {ledge.name()} {far}",
    "dig {near}",
    "dig {far}",
    "dig {far} {near}",
    "dig {near} {far}",
    "offer 1 {near}",
    "offer 2 {near} {far}",
    "offer 99 {far}",
    "price {near}",
    "price {far} {near}",
    "look",
    "help",
    "start",
    "leave",
    "quit",
    "join quarry eve",
    "hire eve veteran",
    "fire p1",
  ]
  lines[rng.below(lines.size)]
}

fn random_block(edit rng: Rng, from: Block, distance: Int) -> Block {
  Block {
    column: rng.between(max(from.column - distance, 0), min(from.column + distance, width - 1)),
    level: rng.between(max(from.level - distance, 1), from.level),
  }
}

// Deals the game again with other holes for the others, and other ground wherever it's still
// hidden.
fn with_other_secrets(edit rng: Rng, game: Game, viewers: [Size]) -> Game {
  var ground = game.hill.terrain.ground
  for column, height in game.hill.floor {
    if viewers.any(seat => game.holes.get(seat) is some(own) and own.has(column)) { continue }
    for row in 0..height - 1 {
      ground[column][row] = Material.all[(Int(ground[column][row]) + rng.between(1, 5)) % 6]
    }
  }

  holes = List.filled_by(game.holes.size, seat => {
    if viewers.has(seat) {
      game.holes[seat]
    } else {
      List.filled_by(3, _ => Column(rng.below(width)))
    }
  })

  Game(Terrain { surface: game.hill.terrain.surface, ground }, holes)
}

// A computer player's moves may depend on its samples, so here those are the same in both halls.
test "until the end, nothing that a person is sent depends on what's secret from them" (seed: Int) {
  has_computers = each(false, true)
  var rng = random.new(seed)
  players = rng.between(2, 4)
  viewer = rng.between(0, players)
  crew = List.filled_by(players, seat => {
    if has_computers and seat > 0 and rng.chance(0.6) { rng.choice(Grade.all) } else { none }
  })

  settings = Settings { seed, turn_time: 3s }
  var steps = List<Step>()
  (seen, played) = with Shared = hall.new(settings), Random = FakeRandom() {
    var session = Session(crew, viewer)
    session.act(Step { connection: 0, action: :types("start") })
    var game = whole_game(quarry())
    for _ in 0..rng.between(20, 200) {
      step = random_step(edit rng, game)
      seen_so_far = session.seen.size
      session.act(step)
      site = hall.find_site("quarry") else {
        session.seen.truncate(seen_so_far)  // That step ended the game, which lays the hill open.
        break
      }

      steps.push(step)
      game = whole_game(site)
    }

    (session.seen, game)
  }

  with Shared = hall.new(settings), Random = FakeRandom() {
    var session = Session(crew, viewer)
    hired = List.filled_by(players, seat => Size(seat)).filter(seat => crew[seat] is not none)
    twin = with_other_secrets(edit rng, played, [viewer] + hired)
    hall.change_site("quarry", (site, mail) => start_with(edit site, edit mail, twin, viewer))
    session.read_mail()
    for step in steps { session.act(step) }

    for number, text in seen { expect session.seen.get(number) == text }
    expect session.seen.size == seen.size
  }
}

// Returns each line that the one person is sent in eight rounds, and the game after them.
fn watch(crew: [Grade?], game: Game) -> (List<Text>, Game) {
  with Shared = hall.new(Settings { seed: none, turn_time: 3s }), Random = FakeRandom() {
    var session = Session(crew, 0)
    hall.change_site("quarry", (site, mail) => start_with(edit site, edit mail, game, 0))
    for _ in 0..8 {
      for action in [
        Action.types("look"),
        :types("price d1 j1"),
        :reconnects,
        :rejoins,
        :waits(3.5s),
      ] {
        session.act(Step { connection: 0, action })
      }
    }

    (session.seen.join("").lines().map(line => "{line}"), whole_game(quarry()))
  }
}

test "nothing gives a computer player's samples away before one of its moves does" (seed: Int) {
  var rng = random.new(seed)
  crew =
    List.filled_by(rng.between(2, 4), seat => if seat > 0 { rng.choice(Grade.all) } else { none })
  (seen, played) = watch(crew, deal(seed, crew.size))
  (seen_in_twin, _) = watch(crew, with_other_secrets(edit rng, played, [0]))
  for number, line in seen {
    if line == seen_in_twin[number] { continue }

    for text in [line, seen_in_twin[number]] {
      expect text.words().list() is ["*", "p1" | "p2" | "p3", "digs" | "offers", ..]
    }

    break
  }
}
