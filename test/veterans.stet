// Times the built server's answers to a person who is followed by three veterans. Every other move
// is a bounty on the whole foot of the hill, which the veterans then have to weigh.
import net
import server/listener
import ./harness { read_field, with_built_server }

const rounds = 9

// The same game is played this often, so that a pause of the machine isn't blamed on the server.
const attempts = 3

// Returns how long each move took to be answered.
fn play_game(port: net.Port) -> List<Duration> {
  socket = net.connect("127.0.0.1", port)
  var player = listener.wrap_outgoing(socket.id(), 30s)
  player.send("join quarry ann\nhire vi veteran\nhire wu veteran\nhire xi veteran\nstart\n")
  foot = "abcdefghijklm".char_list().map(column => "{column}1").join(" ")
  var times = List<Duration>()
  for round in 1..=rounds {
    reach = read_field(edit player, "[In reach]: ")
    may_offer = read_field(edit player, "Your move:").contains("offer")
    sent = Clock.monotonic()
    player.send(if may_offer { "offer 1 {foot}\n" } else { "dig {reach[..2]}\n" })
    _ = read_field(edit player, if round < rounds { "Turn " } else { "The shift is over." })
    times.push(Clock.monotonic() - sent)
  }

  times
}

fn main() {
  with_built_server(["--seed", "7"], port => {
    games = List.filled_by(attempts, _ => play_game(port))
    for round in 0..rounds {
      if games.all(times => times[round] > 100ms) { panic("a move took over a tenth of a second") }
    }
  })
}
