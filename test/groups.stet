// Other people's groups, by the thousand, on the built server. However many come and go, Ann stays
// in her group with Bob.
import net
import tasks
import ./pairs { Client, pair_up, pair_up_and_quit, pairs_at_once }
import ./server { with_server }

fn groups_that_broke_up(port: net.Port) {
  pair_up_and_quit(port, "ann", "bob")
  _ = tasks.map_index(10_000, max_tasks: pairs_at_once, i => {
    var pair = pair_up(port, "a{i}", "b{i}")
    pair.0.ask("quit", "bye quit")
    pair.1.ask("alone", "group b{i}")
    pair.1.ask("quit", "bye quit")
  })

  var ann = Client(port, "ann")
  ann.ask("group", "group ann bob")
}

fn main() { with_server([], groups_that_broke_up) }
