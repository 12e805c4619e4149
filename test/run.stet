// Move-in day on the built server: as many residents as it allows connect and talk at once, so
// their messages race the splits. Each message has to reach just those whom its speaker saw in the
// lounge. In a second rush, each of them visits a friend just before they talk.
import net
import tasks
import ./server { with_server }

const resident_count = 2000

// A resident's name is their number.
type Client {
  socket: net.Conn,
  unread: List<u8> = [],
  members: Set<Int> = Set(),
  audience: Set<Int> = Set(),  // The members when this client's own message came back.
  heard: List<Int> = [],
  has_met_friend: Bool = false,
  has_ended: Bool = false,
}

fn number(name: Str) -> Int { name.to_int() else panic("a name that nobody gave") }

// The next resident in a circle of five.
fn friend_of(me: Int) -> Int { me - me % 5 + (me + 1) % 5 }

fn Client.learn(edit self, me: Int, line: Str) {
  words = line.words().list()
  match words[0] {
    "welcome" | "moved" => {}
    "lounge" => @members = Set.of(words[2..].map(number))
    "joined" => @members.extend(words[1..].map(number))
    "left" => @members.remove_all(Set.of(words[1..].map(number)))
    "went" => @members.remove_all(Set.of(words[2..].map(number)))
    "said" => {
      @heard.push(number(words[1]))
      if number(words[1]) == me { @audience = @members }
    }
    "visited" => {
      if number(words[1]) == me { @has_met_friend = @members.has(friend_of(me)) }
    }
    "error" if words[1] == "already-here" => @has_met_friend = @members.has(friend_of(me))
    "bye" if words[1] == "quit" => @has_ended = true
    else => panic("an unexpected line")
  }
}

fn Client.read_more(edit self, me: Int, limit: Int) {
  @unread.extend(@socket.next() else panic("the server hung up"))
  end = @unread.find_last('\n') else return
  text = @unread[..end].utf8_lossy()
  @unread.remove_range(0, end + 1)
  for line in text.lines() {
    @learn(me, line)
    if @members.size > limit { panic("a lounge is over its limit") }
  }
}

fn expect_turned_away(port: net.Port) {
  socket = net.connect("127.0.0.1", port)
  reply = socket.next() else panic("the server hung up with no goodbye")
  if reply != "bye full\n".bytes { panic("one connection too many wasn't turned away") }
}

fn move_in(port: net.Port, limit: Int, with_visits: Bool) {
  var clients =
    List.filled_by(resident_count, _ => Client { socket: net.connect("127.0.0.1", port) })
  if with_visits {
    tasks.each(edit clients, (me, client) => {
      client.socket.add("hello {me}\n".bytes)
      while client.members.is_empty() { client.read_more(me, limit) }
    })
  }

  tasks.each(edit clients, (me, client) => {
    first_line = if with_visits { "visit {friend_of(me)}" } else { "hello {me}" }
    text = "x".repeat(if me % 10 == 0 { 1020 } else { 20 })
    client.socket.add("{first_line}\nsay {text}\n".bytes)
    while client.audience.is_empty() { client.read_more(me, limit) }
    if client.has_met_friend != with_visits { panic("a visit didn't end with its host") }
  })

  expect_turned_away(port)

  tasks.each(edit clients, (me, client) => {
    client.socket.add("quit\n".bytes)
    while not client.has_ended { client.read_more(me, limit) }
  })

  var listeners = List.filled(resident_count, List<Int>())
  for me, client in clients {
    for speaker in client.heard { listeners[speaker].push(me) }
  }

  for me, client in clients {
    if listeners[me] != client.audience.keys().sorted() { panic("a message went astray") }
  }
}

fn main() {
  for limit in [2, 20, 500] {
    for with_visits in [false, true] {
      with_server(
        ["--limit", "{limit}", "--merge-after", "0s"],
        port => move_in(port, limit, with_visits),
      )
    }
  }
}
