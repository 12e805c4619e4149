// Other people's groups take all 10,000 places on the built server. New groups are refused, and Ann
// stays in hers with Bob.
import net
import tasks
import ./pairs { Client, pair_up, pair_up_and_quit, pairs_at_once, request }
import ./server { with_server }

fn all_places_taken(port: net.Port) {
  pair_up_and_quit(port, "ann", "bob")
  _ = tasks.map_index(4997, max_tasks: pairs_at_once, i => pair_up_and_quit(port, "a{i}", "b{i}"))
  var (cat, dan) = pair_up(port, "cat", "dan")
  var (eve, fay) = pair_up(port, "eve", "fay")

  refusal = "error too-many-groups the server can't remember any more roommates"
  var gus = Client(port, "gus"), hal = Client(port, "hal")
  request(edit gus, edit hal)
  hal.ask("together gus", refusal)

  // Uniting two groups adds nobody.
  request(edit cat, edit eve)
  eve.ask("together cat", "group cat dan eve fay")
  dan.hear("group cat dan eve fay")
  fay.hear("group cat dan eve fay")

  fay.ask("alone", "group fay")
  hal.ask("together gus", refusal)
  eve.hear("group cat dan eve")
  eve.ask("alone", "group eve")
  hal.ask("together gus", "group gus hal")

  var ann = Client(port, "ann")
  ann.ask("group", "group ann bob")
}

fn main() { with_server([], all_places_taken) }
