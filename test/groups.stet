// Other people's groups, by the thousand, on the built server. However many come and go, Ann stays
// in her group with Bob.
import net
import tasks
import ./client { arrive }
import ./pairs { ask, pair_up, pair_up_and_quit, pairs_at_once }
import ./server { with_server }

fn groups_that_broke_up(port: net.Port) {
  pair_up_and_quit(port, "ann", "bob")
  _ = tasks.map_index(10_000, max_tasks: pairs_at_once, i => {
    var pair = pair_up(port, "a{i}", "b{i}")
    ask(edit pair.0, "quit", "bye quit")
    ask(edit pair.1, "alone", "group b{i}")
    ask(edit pair.1, "quit", "bye quit")
  })

  var ann = arrive(port, "ann")
  ask(edit ann, "group", "group ann bob")
}

fn main() { with_server([], groups_that_broke_up) }
