// Move-in day on the built server: as many residents as it allows connect and talk at once, so
// their messages race the splits. Each message has to reach just those whom its speaker saw in the
// lounge. In a second rush, each of them visits a friend just before they talk.
import net
import tasks
import ./client { Client }
import ./server { with_server }

const resident_count = 2000

// A resident's name is their number.
type Resident {
  client: Client,
  members: Set<Int> = Set(),
  audience: Set<Int> = Set(),  // The members when this resident's own message came back.
  heard: List<Int> = [],
  has_met_friend: Bool = false,
  has_ended: Bool = false,
}

fn number(name: Str) -> Int { name.to_int() else panic("a name that nobody gave") }

// The next resident in a circle of five.
fn friend_of(me: Int) -> Int { me - me % 5 + (me + 1) % 5 }

// Reads one line, and learns from it.
fn Resident.read_line(edit self, me: Int, limit: Int) {
  line = @client.next_line()
  words = line.words().list()
  match words[0] {
    "welcome" | "moved" => {}
    "lounge" => @members = Set.of(words[2..].map(number))
    "joined" => @members.extend(words[1..].map(number))
    "left" => @members.remove_all(Set.of(words[1..].map(number)))
    "went" => @members.remove_all(Set.of(words[2..].map(number)))
    "said" => {
      @heard.push(number(words[1]))
      if number(words[1]) == me { @audience = @members }
    }
    "visited" => {
      if number(words[1]) == me { @has_met_friend = @members.has(friend_of(me)) }
    }
    "error" if words[1] == "already-here" => @has_met_friend = @members.has(friend_of(me))
    "bye" if words[1] == "quit" => @has_ended = true
    else => panic("an unexpected line")
  }

  if @members.size > limit { panic("a lounge is over its limit") }
}

fn move_in(port: net.Port, limit: Int, with_visits: Bool) {
  var residents = List.filled_by(resident_count, me => Resident { client: Client(port, "{me}") })
  if with_visits {
    tasks.each(edit residents, (me, resident) => {
      resident.client.send("hello {me}\n")
      while resident.members.is_empty() { resident.read_line(me, limit) }
    })
  }

  tasks.each(edit residents, (me, resident) => {
    first_line = if with_visits { "visit {friend_of(me)}" } else { "hello {me}" }
    text = "x".repeat(if me % 10 == 0 { 1020 } else { 20 })
    resident.client.send("{first_line}\nsay {text}\n")
    while resident.audience.is_empty() { resident.read_line(me, limit) }
    if resident.has_met_friend != with_visits { panic("a visit didn't end with its host") }
  })

  var one_too_many = Client(port, "{resident_count}")
  if one_too_many.last_lines() != ["bye full"] {
    panic("one connection too many wasn't turned away")
  }

  tasks.each(edit residents, (me, resident) => {
    resident.client.send("quit\n")
    while not resident.has_ended { resident.read_line(me, limit) }
    if not resident.client.last_lines().is_empty() { panic("a line came after the goodbye") }
  })

  var listeners = List.filled(resident_count, List<Int>())
  for me, resident in residents {
    for speaker in resident.heard { listeners[speaker].push(me) }
  }

  for me, resident in residents {
    if listeners[me] != resident.audience.keys().sorted() { panic("a message went astray") }
  }
}

fn main() {
  for limit in [2, 20, 500] {
    for with_visits in [false, true] {
      with_server(
        ["--limit", "{limit}", "--merge-after", "0s"],
        port => move_in(port, limit, with_visits),
      )
    }
  }
}
