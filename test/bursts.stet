// Bursts in a large lounge on the built server, which has megabytes to send to each resident at
// once. They all read it as it comes, so each has to get every line.
import net
import tasks
import ./server { with_server }

type Client { name: Text, socket: net.Conn, unread: List<u8> = [], speakers: List<Int> = [] }

// Reads on until `is_last` has been true of a line. Nobody may be dropped meanwhile.
fn Client.read_until(edit self, is_last: fn([u8]) -> Bool) {
  loop {
    var start = 0
    while @unread[start..].find('\n') is some(size) {
      line = @unread[start..start + size]
      if line.starts_with("bye ") or line.starts_with("left ") { panic("somebody was dropped") }
      start += size + 1
      if is_last(line) { return @unread.remove_range(0, start) }
    }

    @unread.remove_range(0, start)
    @unread.extend(tasks.limit_waits(60s, () => @socket.next()) else panic("the server hung up"))
  }
}

fn name_of(number: Int) -> Text { "resident-number-{number.zero_pad(8)}" }

fn arrive(port: net.Port, count: Int) -> List<Client> {
  tasks.map_index(count, me => {
    var client = Client { name: name_of(me), socket: net.connect("127.0.0.1", port) }
    client.socket.add("hello {client.name}\n".bytes)
    client.read_until(line => line.starts_with("welcome "))
    client
  })
}

// Each asks the next to stay together, and then all of them accept at once.
fn unite(port: net.Port, count: Int) {
  var clients = arrive(port, count)
  tasks.each(edit clients, (me, client) => {
    if me < count - 1 { client.socket.add("together {name_of(me + 1)}\n".bytes) }
    if me > 0 {
      client.read_until(line => line.starts_with("asked {name_of(me - 1)} "))
    }
  })

  everyone = "group {List.filled_by(count, name_of).join(" ")}"
  tasks.each(edit clients, (me, client) => {
    if me > 0 { client.socket.add("together {name_of(me - 1)}\n".bytes) }
    client.read_until(line => line == everyone.bytes)
  })
}

// Each writes 19 messages in one go, which is within the pace.
fn talk(port: net.Port, count: Int, letters: Int) {
  var clients = arrive(port, count)
  _ = tasks.sleep(5s)
  text = "x".repeat(letters)
  tasks.each(edit clients, (_, client) => {
    client.socket.add("say {text}\n".repeat(19).bytes)
    var speakers = List<Int>()
    client.read_until(line => {
      said = line.strip_prefix("said resident-number-") else return false
      if said[9..] != text.bytes { panic("a message was damaged") }
      speakers.push(said[..8].to_int() else panic("a name that nobody gave"))
      speakers.size == 19 * count
    })

    client.speakers = speakers
  })

  order = clients[0].speakers
  if order.sorted() != List.filled_by(19 * count, at => at / 19) { panic("a message went astray") }
  if clients.any(client => client.speakers != order) { panic("the orders differ") }
}

fn main() {
  with_server(["--limit", "500"], port => unite(port, 450))
  with_server(["--limit", "200"], port => talk(port, 200, 1000))
  with_server(["--limit", "500"], port => talk(port, 500, 200))
}
