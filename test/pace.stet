// The pace on the built server, where an ending and the next connection really race.
import net
import ./server { with_server }

// Sends all of `lines` on a new connection, and returns all that comes back.
fn visit(port: net.Port, lines: Str) -> Text {
  socket = net.connect("127.0.0.1", port)
  socket.add(lines.bytes)
  _ = Net.shutdown(socket)
  var answer = List<u8>()
  while socket.next() is some(bytes) { answer.extend(bytes) }
  answer.utf8_lossy()
}

// The client has closed its sending side while its lines wait their turns, and still loses none.
fn reconnect(port: net.Port) {
  started = Clock.monotonic()
  for turn in 0..3 {
    answer = visit(port, "hello eve\n{"say a\n".repeat(14)}")
    if answer != "welcome eve\nlounge 1 eve\n{"said eve a\n".repeat(14)}" {
      panic("a line was lost")
    }

    if not visit(port, "hello e?e\n").starts_with("error bad-name ") { panic("it wasn't refused") }
    if Clock.monotonic() - started < 200ms * (16 * (turn + 1) - 20) {
      panic("the pace was escaped")
    }
  }
}

fn main() { with_server([], reconnect) }
