// lounges --listen HOST:PORT [--limit 20] [--half-life 5m] [--merge-after 30s]
//
// A chat server whose lounges split when they're crowded and merge when they're quiet.

import cli
import net
import shared_state
import tasks
import server/listener
import ./chat { Shared }
import ./merging
import ./pace { Pace }
import ./seating { Limit }
import ./talk
import ./ties { HalfLife }

data Options is cli.Cli {
  listen: net.Address,               // where residents connect
  limit: Limit = 20,                 // the most people in a lounge
  half_life: HalfLife = 5m,          // how long a reply takes to lose half of its weight
  merge_after: merging.Delay = 30s,  // how long lounges stay emptied before they merge
}

// The exit code is 2 for a bad option, and 1 for any other failure.
fn main() {
  Options { listen: address, limit, half_life, merge_after } = cli.read<Options>("lounges")
  with Shared = chat.new(chat.Settings { limit, half_life, merge_after }), Pace = pace.new() {
    has_listened = listener.serve(
      address.host,
      address.port,
      talk.options,
      port => Console.line("listening on {address.line_with_port(port)}"),
      connection => talk.handle_connection(edit connection),
      talk.send_goodbye,
      background: keep_merging,
    )
    if not has_listened { tasks.quit(1) }
  }
}

fn keep_merging() {
  while tasks.sleep(1s) is :woke {
    tasks.isolated(() => {
      shared_state.change(
        Shared,
        (chat, tx) => chat.merge_quiet_lounges(edit tx, Clock.monotonic()),
      )
    }) catch why {
      Log.line("a merge failed: {why}")
    }
  }
}
