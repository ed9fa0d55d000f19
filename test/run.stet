// Plays many four-player games at once against the built server, over real sockets. Every player
// offers a bounty on a line of the greatest length whenever they may, and asks the price of the
// whole hill on another.
//
// It runs with the program's path in PROGRAM and a free port in PORT.
import exec
import net
import settings
import tasks
import unix
import server/listener

const games = 100
const players = 4
const turns = 36

// Reads up to the next line that begins with `label`, and returns the rest of that line.
fn read_field(edit player: listener.Connection, label: Str) -> Text {
  loop {
    line = player.read_line(4096).utf8_lossy()
    if line.starts_with("No:") { panic("a fair command was refused") }
    if line.strip_prefix(label) is some(rest) { return rest }
  }
}

fn number_at(text: Str, index: Int) -> Int {
  text.words().get(index)?.to_int() else panic("a number is missing")
}

fn play_game(port: net.Port, number: Int) {
  var sockets = List<net.Conn>(), crew = List<listener.Connection>()
  for seat in 0..players {
    sockets.push(net.connect("127.0.0.1", port))
    crew.push(listener.wrap_outgoing(sockets[seat].id(), 30s))
    crew[seat].send("join site{number} p{seat}\n")
    _ = read_field(edit crew[seat], "* p{seat} joins")
  }

  crew[0].send("start\n")
  for turn in 0..turns {
    edit player = crew[turn % players]
    _ = read_field(edit player, "Turn {turn + 1} of")
    reach = read_field(edit player, "[In reach]: ")
    may_offer = read_field(edit player, "Your move:").contains("offer")
    if turn < players { price_whole_hill(edit player) }  // Nothing has been dug yet.
    move = if may_offer { "offer 1 {reach.cut('(').0}".pad_end(1024) } else { "dig {reach[..2]}" }
    player.send("{move}\n")
    player.flush()
  }

  for edit player in crew { check_results(edit player) }
}

fn price_whole_hill(edit player: listener.Connection) {
  foot = "abcdefghijklm".char_list().map(column => " {column}1").join("")
  player.send("price{foot.repeat(26)}".pad_end(1024) + "\n")
  price = read_field(edit player, "Price: ")
  listed = price.cut(':').1 else panic("a price lists no blocks")
  if listed.words().count() != number_at(price, 0) or not listed.ends_with(foot) {
    panic("a price's list is cut short")
  }
}

fn check_results(edit player: listener.Connection) {
  dug = number_at(read_field(edit player, "The [pit] you dug:"), 3)
  best = number_at(read_field(edit player, "The best [pit] you could have dug together:"), 3)
  if dug > best { panic("the crew beat the best pit") }

  var cash = 0
  for _ in 0..players { cash += number_at(read_field(edit player, "  p"), 3) }
  if cash != 20 * players + dug { panic("money appeared or vanished") }
}

fn main() {
  program = Env.get("PROGRAM") else panic("PROGRAM isn't set")
  port = settings.port("PORT") else panic("PORT isn't set")
  command = exec.any_program(program, ["--listen", "127.0.0.1:{port}"])
  :started(server) = exec.start(command, exec.Start { output: :pipe, error: :inherit })
    else panic("the server didn't start")
  if Exec.stream(server, :output)?.next() is none { panic("the server didn't start") }

  _ = tasks.map_index(games, number => play_game(port, number))

  // On Windows, :term is a kill.
  stopped = exec.stop(server, :term, 10s)
  if stopped is not :exited(0) and Process.system() is not :windows {
    panic("the server didn't stop cleanly")
  }
}
