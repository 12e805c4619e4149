// The pace on the built server, where an ending and the next connection really race.
import net
import ./client { Client }
import ./server { with_server }

// Sends all of `text` on a new connection, and returns all that comes back.
fn answers_to(port: net.Port, text: Str) -> List<Text> {
  var client = Client(port, "eve")
  client.send(text)
  client.stop_sending()
  client.last_lines()
}

// The client has closed its sending side while its lines wait their turns, and still loses none.
fn reconnect(port: net.Port) {
  started = Clock.monotonic()
  for turn in 0..3 {
    answers = answers_to(port, "hello eve\n{"say a\n".repeat(14)}")
    if answers.join("\n") != "welcome eve\nlounge 1 eve{"\nsaid eve a".repeat(14)}" {
      panic("a line was lost")
    }

    [refusal] = answers_to(port, "hello e?e\n") else panic("a bad hello gets one line")
    if not refusal.starts_with("error bad-name ") { panic("it wasn't refused") }
    if Clock.monotonic() - started < 200ms * (16 * (turn + 1) - 20) {
      panic("the pace was escaped")
    }
  }
}

fn main() { with_server([], reconnect) }
