// Clients that form groups, for the scripts in this folder.
import net
import tasks

// Pairs come side by side, since one connection's lines are read slowly.
pub const pairs_at_once = 400

pub type Client { name: Text, socket: net.Conn, unread: List<u8> = [] }

pub fn Client.new(port: net.Port, name: Str) -> Client {
  var client = Client { name, socket: net.connect("127.0.0.1", port) }
  client.ask("hello {name}", "welcome {name}")
  client
}

fn Client.next_line(edit self) -> Text {
  loop {
    if @unread.find('\n') is some(end) {
      line = @unread[..end].utf8_lossy()
      @unread.remove_range(0, end + 1)
      return line
    }

    @unread.extend(tasks.limit_waits(60s, () => @socket.next()) else panic("the server hung up"))
  }
}

// Passes over the news of who is in which lounge.
pub fn Client.hear(edit self, expected: Str) {
  var line = @next_line()
  while line.cut(' ').0 is "lounge" | "joined" | "left" | "went" | "moved" { line = @next_line() }
  if line != expected {
    Log.line("{@name} expected {expected}, and heard {line}")
    panic("an unexpected line")
  }
}

pub fn Client.ask(edit self, line: Str, answer: Str) {
  @socket.add("{line}\n".bytes)
  @hear(answer)
}

pub fn request(edit asker: Client, edit asked: Client) {
  notice = "asked {asker.name} {asked.name}"
  asker.ask("together {asked.name}", notice)
  asked.hear(notice)
}

// The names are in alphabetical order.
pub fn pair_up(port: net.Port, one: Str, other: Str) -> (Client, Client) {
  var first = Client(port, one), second = Client(port, other)
  request(edit first, edit second)
  second.ask("together {one}", "group {one} {other}")
  first.hear("group {one} {other}")
  (first, second)
}

pub fn pair_up_and_quit(port: net.Port, one: Str, other: Str) {
  var pair = pair_up(port, one, other)
  pair.0.ask("quit", "bye quit")
  pair.1.ask("quit", "bye quit")
}
