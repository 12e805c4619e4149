// lounges --listen HOST:PORT [--limit 20] [--half-life 5m]
//
// A chat server whose lounges split when they're crowded and merge when they're quiet.

import cli
import net
import tasks
import server/listener
import ./chat { Shared }
import ./seating { Limit }
import ./talk
import ./ties { HalfLife }

data Options is cli.Cli {
  listen: net.Address,       // where residents connect
  limit: Limit = 20,         // the most people in a lounge
  half_life: HalfLife = 5m,  // how long a reply takes to lose half of its weight
}

// The exit code is 2 for a bad option, and 1 for any other failure.
fn main() {
  Options { listen: address, limit, half_life } = cli.read<Options>("lounges")
  with Shared = chat.new(chat.Settings { limit, half_life }) {
    has_listened = listener.serve(
      address.host,
      address.port,
      talk.options,
      port => Console.line("listening on {address.line_with_port(port)}"),
      connection => talk.handle_connection(edit connection),
      talk.send_goodbye,
    )
    if not has_listened { tasks.quit(1) }
  }
}
