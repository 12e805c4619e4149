// Bursts in a large lounge on the built server, which has megabytes to send to each resident at
// once. They all read it as it comes, so each has to get every line.
import net
import tasks
import ./client { Client, arrive }
import ./server { with_server }

// Reads on until `is_last` has been true of a line. Nobody may be dropped meanwhile.
fn read_until(edit client: Client, is_last: fn(Str) -> Bool) {
  loop {
    line = client.next_line()
    if line.starts_with("bye ") or line.starts_with("left ") { panic("somebody was dropped") }
    if is_last(line) { return }
  }
}

fn name_of(number: Int) -> Text { "resident-number-{number.zero_pad(8)}" }

// Each asks the next to stay together, and then all of them accept at once.
fn unite(port: net.Port, count: Int) {
  var clients = tasks.map_index(count, me => arrive(port, name_of(me)))
  tasks.each(edit clients, (me, client) => {
    if me < count - 1 { client.send("together {name_of(me + 1)}\n") }
    if me > 0 {
      read_until(edit client, line => line.starts_with("asked {name_of(me - 1)} "))
    }
  })

  everyone = "group {List.filled_by(count, name_of).join(" ")}"
  tasks.each(edit clients, (me, client) => {
    if me > 0 { client.send("together {name_of(me - 1)}\n") }
    read_until(edit client, line => line == everyone)
  })
}

type Resident { client: Client, speakers: List<Int> = [] }

// Each writes 19 messages in one go, which is within the pace.
fn talk(port: net.Port, count: Int, letters: Int) {
  var residents = tasks.map_index(count, me => Resident { client: arrive(port, name_of(me)) })
  _ = tasks.sleep(5s)
  text = "x".repeat(letters)
  tasks.each(edit residents, (_, resident) => {
    resident.client.send("say {text}\n".repeat(19))
    var speakers = List<Int>()
    read_until(edit resident.client, line => {
      said = line.strip_prefix("said resident-number-") else return false
      if said[9..] != text { panic("a message was damaged") }
      speakers.push(said[..8].to_int() else panic("a name that nobody gave"))
      speakers.size == 19 * count
    })

    resident.speakers = speakers
  })

  order = residents[0].speakers
  if order.sorted() != List.filled_by(19 * count, at => at / 19) { panic("a message went astray") }
  if residents.any(resident => resident.speakers != order) { panic("the orders differ") }
}

fn main() {
  with_server(["--limit", "500"], port => unite(port, 450))
  with_server(["--limit", "200"], port => talk(port, 200, 1000))
  with_server(["--limit", "500"], port => talk(port, 500, 200))
}
