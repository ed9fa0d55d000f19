// Who Digs the Dirt: a game server for plain line-by-line clients. README.md has the rules.

import cli
import net
import tasks
import server/listener
import ./hall { Shared }
import ./price
import ./privacy
import ./screen
import ./site { Settings }
import ./talk

// Four turns of the longest kind still fit in talk.options' idle timeout.
type TurnSeconds = Int where 1 <= it <= 600

data Options is cli.Cli {
  listen: net.Address,              // where players connect
  turn_seconds: TurnSeconds = 120,  // how long a player has to move
  seed: Int?,                       // deals the same hill in every game, for practice
}

// There's no other way to draw a player's samples.
claim never uses screen.board except [site.Site.show_board]

// A price goes by their samples too.
claim never uses price.Price.new except [site.Site.price]

// The exit code is 2 for a bad option, and 1 for any other failure.
fn main() {
  Options { listen: address, turn_seconds, seed } = cli.read<Options>("who-digs-the-dirt")
  with Shared = hall.new(Settings { seed, turn_time: Duration.from_seconds(turn_seconds) }) {
    has_listened = listener.serve(
      address.host,
      address.port,
      talk.options,
      port => Console.line("listening on {address.line_with_port(port)}"),
      connection => talk.handle_connection(edit connection),
      talk.send_goodbye,
      background: hall.keep_time,
    )
    if not has_listened { tasks.quit(1) }
  }
}
