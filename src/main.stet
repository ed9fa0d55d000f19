// Who Digs the Dirt: a game server for plain line-by-line clients. README.md has the rules.

import cli
import net
import tasks
import server/listener
import ./hall { Shared }
import ./site { Settings }
import ./talk

data Options is cli.Cli {
  listen: net.Address,  // where players connect
  seed: Int?,           // deals the same hill in every game, for practice
}

// The exit code is 2 for a bad option, and 1 for any other failure.
fn main() {
  Options { listen: address, seed } = cli.read<Options>("who-digs-the-dirt")
  with Shared = hall.new(Settings { seed }) {
    has_listened = listener.serve(
      address.host,
      address.port,
      talk.options,
      port => Console.line("listening on {address.line_with_port(port)}"),
      connection => talk.handle_connection(edit connection),
      talk.send_goodbye,
    )
    if not has_listened { tasks.quit(1) }
  }
}
