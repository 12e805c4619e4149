// What the scenes in this folder share. A scene runs the real main on a simulated network and
// clock, so a wait takes no time and a race can be repeated. Each connection goes by a name, which
// is usually its resident's.
import net
import tasks
import server/scenarios { close, wait, write_bytes, write_bytes_until }
import ../main { with_server }

with scenarios

// Sends text on the named connection, which stays open, and returns what arrives within a second.
pub fn send(connection: Str, text: Str) -> Text {
  write_bytes(connection, text, 1s).bytes().utf8_lossy()
}

pub fn receive(connection: Str) -> Text { send(connection, "") }

// Returns all that arrives in the whole of `time`, or until the server closes the connection.
// `send` would stop at the first pause.
pub fn send_and_listen(connection: Str, text: Str, time: Duration) -> Text {
  write_bytes_until(connection, text, time, _ => false).bytes().utf8_lossy()
}

pub fn discard_output(names: [Text]) {
  for name in names { _ = write_bytes(name, "", 10ms) }
}

// Returns all that the connection has yet to read, after it sends any `text`. The server has to
// close it.
pub fn last_words(connection: Str, text: Str = "") -> Text {
  reply = write_bytes_until(connection, text, 5s, so_far => so_far.is_closed())
  expect reply.is_closed()
  reply.bytes().utf8_lossy()
}

// Sends text on a new connection, which the server has to close at once, and returns the answer.
pub fn turned_away(text: Str) -> Text {
  reply = write_bytes("stranger", text, 1s)
  expect reply.is_closed()
  close("stranger")
  reply.bytes().utf8_lossy()
}

// Returns the first two words of the answer to a first line that's turned away.
pub fn refusal_of(hello: Str) -> Text {
  turned_away("{hello}\n").words().list().first_items(2).join(" ")
}

// The refusal has to be all that the sender gets.
pub fn expect_refused(name: Str, line: Str, code: Str) {
  answer = send(name, "{line}\n")
  expect answer.starts_with("error {code} ") and answer.count("\n") == 1
}

pub fn expect_heard(names: [Text], text: Str) {
  for name in names { expect receive(name) == text }
}

// Connects each resident under their own name, and discards what they're told of the arrivals.
pub fn connect(names: [Text]) {
  for name in names {
    expect send(name, "hello {name}\n").starts_with("welcome {name}\n")
  }

  discard_output(names)
}

// A scene's own connections read all that there is at each write, and can't be half closed. So some
// scenes need a plain socket.
pub fn connect_ann_by_socket(hello: Str = "hello ann\n") -> net.Conn {
  socket = net.connect("127.0.0.1", scenarios.port) catch _ { panic("the server is listening") }
  expect Net.write(socket, hello) is :sent
  wait(1s)
  socket
}

// Returns all that a plain socket has yet to read. The server has to close it.
pub fn read_to_end(socket: net.Conn) -> Text {
  var bytes = List<u8>()
  loop {
    outcome = tasks.limit_waits(5s, () => Net.read(socket, edit bytes, 1 << 20))
    if outcome is :closed { return bytes.utf8_lossy() }
    expect outcome is :ok(_)
  }
}

// Has the first of each pair reply to the second.
pub fn exchange_replies(pairs: [(Str, Str)]) {
  for (speaker, addressee) in pairs {
    expect send(speaker, "reply {addressee} hi\n").ends_with("replied {speaker} {addressee} hi\n")
  }
}

pub fn pair_up(one: Str, other: Str) {
  expect send(one, "together {other}\n").ends_with("asked {one} {other}\n")
  expect send(other, "together {one}\n").contains("\ngroup ")
}

// Ann and Bob form a group, and Bob quits.
pub fn pair_up_and_lose_bob(bobs_hello: Str) {
  expect send("bob", "{bobs_hello}\n").starts_with("welcome bob\n")
  connect(["ann"])
  pair_up("ann", "bob")
  expect send("bob", "quit\n") == "bye quit\n"
  expect receive("ann") == "group ann bob\nleft bob\n"
}

// Has newcomers say about 19 KB each, and returns all that their lounge is sent.
pub fn fill_backlog(speakers: Int) -> Text {
  text = "a".repeat(1000)
  var posted = ""
  for i in 0..speakers {
    _ = send("r{i}", "hello r{i}\n{"say {text}\n".repeat(19)}")
    posted.add("joined r{i}\n{"said r{i} {text}\n".repeat(19)}")
  }

  posted
}

pub const three: List<Text> = ["ann", "bob", "cat"]
pub const five: List<Text> = ["ann", "bob", "cat", "dan", "eve"]

// Takes Ann, Bob and Cat, who are in lounge 1 at a limit of 4. They stay there, and Dan and Eve end
// up in lounge 2.
pub fn split_off_dan_and_eve() {
  connect(["dan"])
  exchange_replies([("ann", "bob"), ("bob", "cat")])
  expect send("eve", "hello eve\n") == "welcome eve\nlounge 2 dan eve\n"
  discard_output(five)
}

// Starts with Ann, Bob and Cat in lounge 1, and Dan and Eve in lounge 2.
pub fn with_two_lounges(scenario: fn()) {
  with_server(["--limit", "4", "--merge-after", "1h"], () => {
    connect(three)
    split_off_dan_and_eve()
    scenario()
  })
}

pub const anns_hello = "hello ann ann-secret\n"

// Starts with Ann, Bob and Cat in lounge 1. Bob gave no key.
pub fn with_keys(scenario: fn()) {
  with_server(["--limit", "4", "--merge-after", "1h"], () => {
    for at, hello in [anns_hello, "hello bob\n", "hello cat cat-secret\n"] {
      expect send(three[at], hello).starts_with("welcome {three[at]}\n")
    }

    discard_output(three)
    scenario()
  })
}
