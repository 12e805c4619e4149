// A connection to the built server, for the scripts in this folder.
import net
import streams { LineReader }
import tasks

pub type Client { pub readonly name: Text, socket: net.Conn, lines: LineReader }

// It doesn't say hello, since some scripts choose when and how.
pub fn Client.new(port: net.Port, name: Str) -> Client {
  socket = net.connect("127.0.0.1", port)
  Client { name, socket, lines: LineReader.new_fail_fast(max_line_bytes: 1 << 20) }
}

// Connects and says hello, and reads as far as the welcome.
pub fn arrive(port: net.Port, name: Str) -> Client {
  var client = Client(port, name)
  client.send("hello {name}\n")
  if client.next_line() != "welcome {name}" { panic("somebody wasn't welcomed") }
  client
}

pub fn Client.send(self, text: Str) { @socket.add(text.bytes) }

pub fn Client.stop_sending(self) { _ = Net.shutdown(@socket) }

// Returns the next line without its ending, or none if the server has closed the connection.
fn Client.try_next_line(edit self) -> Text? {
  if not @lines.next(() => tasks.limit_waits(60s, () => @socket.next())) { return none }
  line = @lines.line_with_ending().strip_suffix("\n") else panic("a line was cut short")
  line.utf8_lossy()
}

pub fn Client.next_line(edit self) -> Text { @try_next_line() else panic("the server hung up") }

// Reads as far as the line `last`, and returns those before it.
pub fn Client.lines_before(edit self, last: Str) -> List<Text> {
  var lines = List<Text>()
  loop {
    line = @next_line()
    if line == last { return lines }
    lines.push(line)
  }
}

// Returns all that comes until the server closes the connection.
pub fn Client.last_lines(edit self) -> List<Text> {
  var lines = List<Text>()
  while @try_next_line() is some(line) { lines.push(line) }
  lines
}
