// Plays many four-player games at once against the built server, over real sockets. Every player
// offers a bounty on a line of the greatest length whenever they may, and asks the price of the
// whole hill on another.
import net
import tasks
import server/listener
import ./harness { read_field, with_built_server }

const games = 100
const players = 4
const turns = 36

fn number_at(text: Str, index: Int) -> Int {
  text.words().get(index)?.to_int() else panic("a number is missing")
}

fn play_game(port: net.Port, number: Int) {
  var sockets = List<net.Conn>(), crew = List<listener.Connection>()
  for seat in 0..players {
    sockets.push(net.connect("127.0.0.1", port))
    crew.push(listener.wrap_outgoing(sockets[seat].id(), 30s))
    crew[seat].send("join site{number} p{seat}\n")
    _ = read_field(edit crew[seat], "* p{seat} joins")
  }

  crew[0].send("start\n")
  for turn in 0..turns {
    edit player = crew[turn % players]
    _ = read_field(edit player, "Turn {turn + 1} of")
    reach = read_field(edit player, "[In reach]: ")
    may_offer = read_field(edit player, "Your move:").contains("offer")
    if turn < players { price_whole_hill(edit player) }  // Nothing has been dug yet.
    move = if may_offer { "offer 1 {reach.cut('(').0}".pad_end(1024) } else { "dig {reach[..2]}" }
    player.send("{move}\n")
    player.flush()
  }

  for edit player in crew { check_results(edit player) }
}

fn price_whole_hill(edit player: listener.Connection) {
  foot = "abcdefghijklm".char_list().map(column => " {column}1").join("")
  player.send("price{foot.repeat(26)}".pad_end(1024) + "\n")
  price = read_field(edit player, "Price: ")
  listed = price.cut(':').1 else panic("a price lists no blocks")
  if listed.words().count() != number_at(price, 0) or not listed.ends_with(foot) {
    panic("a price's list is cut short")
  }
}

fn check_results(edit player: listener.Connection) {
  dug = number_at(read_field(edit player, "The [pit] you dug:"), 3)
  best = number_at(read_field(edit player, "The best [pit] you could have dug together:"), 3)
  if dug > best { panic("the crew beat the best pit") }

  var cash = 0
  for _ in 0..players { cash += number_at(read_field(edit player, "  p"), 3) }
  if cash != 20 * players + dug { panic("money appeared or vanished") }
}

fn main() {
  with_built_server([], port => {
    _ = tasks.map_index(games, number => play_game(port, number))
  })
}
