// Other people's groups take all 10,000 places on the built server. New groups are refused, and Ann
// stays in hers with Bob.
import net
import tasks
import ./client { arrive }
import ./pairs { ask, hear, pair_up, pair_up_and_quit, pairs_at_once, request }
import ./server { with_server }

fn all_places_taken(port: net.Port) {
  pair_up_and_quit(port, "ann", "bob")
  _ = tasks.map_index(4997, max_tasks: pairs_at_once, i => pair_up_and_quit(port, "a{i}", "b{i}"))
  var (cat, dan) = pair_up(port, "cat", "dan")
  var (eve, fay) = pair_up(port, "eve", "fay")

  refusal = "error too-many-groups the server can't remember any more roommates"
  var gus = arrive(port, "gus"), hal = arrive(port, "hal")
  request(edit gus, edit hal)
  ask(edit hal, "together gus", refusal)

  // Uniting two groups adds nobody.
  request(edit cat, edit eve)
  ask(edit eve, "together cat", "group cat dan eve fay")
  hear(edit dan, "group cat dan eve fay")
  hear(edit fay, "group cat dan eve fay")

  ask(edit fay, "alone", "group fay")
  ask(edit hal, "together gus", refusal)
  hear(edit eve, "group cat dan eve")
  ask(edit eve, "alone", "group eve")
  ask(edit hal, "together gus", "group gus hal")

  var ann = arrive(port, "ann")
  ask(edit ann, "group", "group ann bob")
}

fn main() { with_server([], all_places_taken) }
