// Other people's groups, by the thousand, on the built server. However many come and go, Ann stays
// in her group with Bob.
import net
import tasks
import ./server { with_server }

// Pairs come side by side, since one connection's lines are read slowly.
const pairs_at_once = 400

type Client { name: Text, socket: net.Conn, unread: List<u8> = [] }

fn Client.new(port: net.Port, name: Str) -> Client {
  var client = Client { name, socket: net.connect("127.0.0.1", port) }
  client.ask("hello {name}", "welcome {name}")
  client
}

fn Client.next_line(edit self) -> Text {
  loop {
    if @unread.find('\n') is some(end) {
      line = @unread[..end].utf8_lossy()
      @unread.remove_range(0, end + 1)
      return line
    }

    @unread.extend(tasks.limit_waits(60s, () => @socket.next()) else panic("the server hung up"))
  }
}

// Passes over the news of who is in which lounge.
fn Client.hear(edit self, expected: Str) {
  var line = @next_line()
  while line.cut(' ').0 is "lounge" | "joined" | "left" | "went" | "moved" { line = @next_line() }
  if line != expected {
    Log.line("{@name} expected {expected}, and heard {line}")
    panic("an unexpected line")
  }
}

fn Client.ask(edit self, line: Str, answer: Str) {
  @socket.add("{line}\n".bytes)
  @hear(answer)
}

fn request(edit asker: Client, edit asked: Client) {
  notice = "asked {asker.name} {asked.name}"
  asker.ask("together {asked.name}", notice)
  asked.hear(notice)
}

// The names are in alphabetical order.
fn pair_up(port: net.Port, one: Str, other: Str) -> (Client, Client) {
  var first = Client(port, one), second = Client(port, other)
  request(edit first, edit second)
  second.ask("together {one}", "group {one} {other}")
  first.hear("group {one} {other}")
  (first, second)
}

fn pair_up_and_quit(port: net.Port, one: Str, other: Str) {
  var pair = pair_up(port, one, other)
  pair.0.ask("quit", "bye quit")
  pair.1.ask("quit", "bye quit")
}

fn groups_that_broke_up(port: net.Port) {
  pair_up_and_quit(port, "ann", "bob")
  _ = tasks.map_index(10_000, max_tasks: pairs_at_once, i => {
    var pair = pair_up(port, "a{i}", "b{i}")
    pair.0.ask("quit", "bye quit")
    pair.1.ask("alone", "group b{i}")
    pair.1.ask("quit", "bye quit")
  })

  var ann = Client(port, "ann")
  ann.ask("group", "group ann bob")
}

fn all_places_taken(port: net.Port) {
  pair_up_and_quit(port, "ann", "bob")
  _ = tasks.map_index(4997, max_tasks: pairs_at_once, i => pair_up_and_quit(port, "a{i}", "b{i}"))
  var (cat, dan) = pair_up(port, "cat", "dan")
  var (eve, fay) = pair_up(port, "eve", "fay")

  refusal = "error too-many-groups the server can't remember any more roommates"
  var gus = Client(port, "gus"), hal = Client(port, "hal")
  request(edit gus, edit hal)
  hal.ask("together gus", refusal)

  // Uniting two groups adds nobody.
  request(edit cat, edit eve)
  eve.ask("together cat", "group cat dan eve fay")
  dan.hear("group cat dan eve fay")
  fay.hear("group cat dan eve fay")

  fay.ask("alone", "group fay")
  hal.ask("together gus", refusal)
  eve.hear("group cat dan eve")
  eve.ask("alone", "group eve")
  hal.ask("together gus", "group gus hal")

  var ann = Client(port, "ann")
  ann.ask("group", "group ann bob")
}

fn main() {
  with_server([], groups_that_broke_up)
  with_server([], all_places_taken)
}
