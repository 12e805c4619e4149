// On the built server, 1,000 residents replace their connections at once, which takes all 2,000
// that it allows. Each speaks just before, so messages race the replacements. Each message has to
// reach everyone in its lounge once, on one connection or the other, and nothing else may be heard.
import net
import tasks
import ./client { Client }
import ./server { with_server }

const resident_count = 1000

// A resident's name is their number.
type Resident { client: Client, lounge: Text = "", heard: List<Text> = [] }

fn connect(port: net.Port, me: Int) -> Client {
  client = Client(port, "{me}")
  client.send("hello {me} key-for-{me}\n")
  client
}

// Returns all that was waiting to be read. The answer to `door` marks the end of it.
fn catch_up(edit client: Client) -> List<Text> {
  client.send("door\n")
  client.lines_before("door open")
}

fn replace_everyone(port: net.Port) {
  var residents = List.filled_by(resident_count, me => Resident { client: connect(port, me) })
  tasks.each(edit residents, (me, resident) => { _ = resident.client.lines_before("welcome {me}") })
  tasks.each(edit residents, (_, resident) => {
    resident.client.send("who\n")
    resident.lounge = catch_up(edit resident.client).last() else panic("`who` wasn't answered")
  })

  started = Clock.monotonic()
  tasks.each(edit residents, (me, resident) => {
    resident.client.send("say hi\n")
    resident.heard = resident.client.lines_before("said {me} hi") + ["said {me} hi"]
    var first = replace(edit resident.client, connect(port, me))
    resident.heard.extend(first.last_lines())
    if resident.heard.pop() != "bye replaced" { panic("no goodbye") }
  })

  Log.line("replaced everyone in {Clock.monotonic() - started}")

  tasks.each(edit residents, (me, resident) => {
    lines = catch_up(edit resident.client)
    if lines[0] != "welcome {me}" or lines[1] != resident.lounge { panic("a seat wasn't kept") }
    resident.heard.extend(lines[2..])
    expected = resident.lounge.words().list()[2..].map(name => "said {name} hi")
    if resident.heard.sorted() != expected.sorted() { panic("a message went astray") }
    if not catch_up(edit resident.client).is_empty() { panic("something else was heard") }
  })
}

fn main() {
  for limit in [2, 20, 500] {
    with_server(["--limit", "{limit}", "--merge-after", "1h"], replace_everyone)
  }
}
