// On the built server, 1,000 residents replace their connections at once, which takes all 2,000
// that it allows. Each speaks just before, so messages race the replacements. Each message has to
// reach everyone in its lounge once, on one connection or the other, and nothing else may be heard.
import net
import tasks
import ./server { with_server }

const resident_count = 1000

// A resident's name is their number.
type Client { socket: net.Conn, lounge: Text = "", heard: List<Text> = [] }

fn connect(port: net.Port, me: Int) -> net.Conn {
  socket = net.connect("127.0.0.1", port)
  socket.add("hello {me} key-for-{me}\n".bytes)
  socket
}

// Returns all that comes, up to a moment when the last whole line starts with `start`.
fn read_until(socket: net.Conn, start: Str) -> List<Text> {
  var bytes = List<u8>()
  loop {
    bytes.extend(tasks.limit_waits(60s, () => socket.next()) else panic("the server hung up"))
    whole = bytes.strip_suffix("\n") else continue
    (before, last) = whole.cut_last('\n')
    if (last else before).starts_with(start) {
      return bytes.utf8_lossy().lines().map(line => copy line)
    }
  }
}

fn replace_everyone(port: net.Port) {
  var clients = List.filled_by(resident_count, me => Client { socket: connect(port, me) })
  tasks.each(edit clients, (_, client) => {
    if client.socket.next() is none { panic("the server hung up") }
  })

  tasks.each(edit clients, (_, client) => {
    client.socket.add("who\ndoor\n".bytes)
    lines = read_until(client.socket, "door open")
    client.lounge = lines[lines.size - 2]
  })

  started = Clock.monotonic()
  tasks.each(edit clients, (me, client) => {
    client.socket.add("say hi\n".bytes)
    var bytes = List<u8>()
    while not bytes.contains("said {me} hi\n") {
      bytes.extend(client.socket.next() else panic("the server hung up"))
    }

    first = replace(edit client.socket, connect(port, me))
    while first.next() is some(more) { bytes.extend(more) }
    heard = bytes.strip_suffix("bye replaced\n") else panic("no goodbye")
    client.heard = heard.utf8_lossy().lines().map(line => copy line)
  })

  Log.line("replaced everyone in {Clock.monotonic() - started}")

  tasks.each(edit clients, (me, client) => {
    client.socket.add("door\n".bytes)
    lines = read_until(client.socket, "door open")
    if lines[0] != "welcome {me}" or lines[1] != client.lounge { panic("a seat wasn't kept") }
    client.heard.extend(lines[2..lines.size - 1])
    expected = client.lounge.words().list()[2..].map(name => "said {name} hi")
    if client.heard.sorted() != expected.sorted() { panic("a message went astray") }
  })
}

fn main() {
  for limit in [2, 20, 500] {
    with_server(["--limit", "{limit}", "--merge-after", "1h"], replace_everyone)
  }
}
