// Times the built server's answers to a person who is followed by three veterans. Every other move
// is a bounty on the whole foot of the hill, which the veterans then have to weigh.
//
// It runs with the program's path in PROGRAM and a free port in PORT.
import exec
import net
import settings
import server/listener

const rounds = 9

// The same game is played this often, so that a pause of the machine isn't blamed on the server.
const attempts = 3

// Reads up to the next line that begins with `label`, and returns the rest of that line.
fn read_field(edit player: listener.Connection, label: Str) -> Text {
  loop {
    line = player.read_line(4096).utf8_lossy()
    if line.starts_with("No:") { panic("a fair command was refused") }
    if line.strip_prefix(label) is some(rest) { return rest }
  }
}

// Returns how long each move took to be answered.
fn play_game(port: net.Port) -> List<Duration> {
  socket = net.connect("127.0.0.1", port)
  var player = listener.wrap_outgoing(socket.id(), 30s)
  player.send("join quarry ann\nhire vi veteran\nhire wu veteran\nhire xi veteran\nstart\n")
  foot = "abcdefghijklm".char_list().map(column => "{column}1").join(" ")
  var times = List<Duration>()
  for round in 1..=rounds {
    reach = read_field(edit player, "[In reach]: ")
    may_offer = read_field(edit player, "Your move:").contains("offer")
    sent = Clock.monotonic()
    player.send(if may_offer { "offer 1 {foot}\n" } else { "dig {reach[..2]}\n" })
    _ = read_field(edit player, if round < rounds { "Turn " } else { "The shift is over." })
    times.push(Clock.monotonic() - sent)
  }

  times
}

fn main() {
  program = Env.get("PROGRAM") else panic("PROGRAM isn't set")
  port = settings.port("PORT") else panic("PORT isn't set")
  command = exec.any_program(program, ["--listen", "127.0.0.1:{port}", "--seed", "7"])
  :started(server) = exec.start(command, exec.Start { output: :pipe, error: :inherit })
    else panic("the server didn't start")
  if Exec.stream(server, :output)?.next() is none { panic("the server didn't start") }

  games = List.filled_by(attempts, _ => play_game(port))
  for round in 0..rounds {
    if games.all(times => times[round] > 100ms) { panic("a move took over a tenth of a second") }
  }

  _ = exec.stop(server, :term, 10s)
}
