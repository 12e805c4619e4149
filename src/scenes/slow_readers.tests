// Residents who fall behind, and what the others see of it.
import net
import tasks
import server/scenarios { wait }
import ../main { with_server }
import ./helpers {
  anns_hello, connect, connect_ann_by_socket, discard_output, expect_refused, fill_backlog,
  last_words, pair_up, read_to_end, receive, refusal_of, send, send_and_listen,
}

with scenarios

fn read_a_little(socket: net.Conn) -> Text {
  var bytes = List<u8>()
  while bytes.size < 50_000 { expect Net.read(socket, edit bytes, 10_000) is :ok(_) }
  bytes.utf8_lossy()
}

// Takes Ann and Bob, who are connected. Ann stops reading while 17 others each send four long lines
// a second. Returns all that Bob hears before `left ann`.
fn talk_until_ann_is_dropped() -> Text {
  readers = [Text("bob")] + List.filled_by(17, i => "r{i}")
  connect(readers[1..])
  discard_output(readers + ["ann"])

  var heard = List.filled(readers.size, Text(""))
  for second in 0..20 {
    tasks.each(edit heard, (i, so_far) => {
      lines = "say {second.zero_pad(1000)}\n".repeat(if i == 0 { 0 } else { 4 })
      so_far.add(send_and_listen(readers[i], lines, 1s))
    })
  }

  expect heard.all(text => text == heard[0]) and heard[0].count("said ") == 20 * 17 * 4
  expect heard[0].count("left ann\n") == 1
  heard[0].cut_text("left ann\n").0
}

test "somebody who stops reading holds nobody up, and is dropped" {
  with_server([], () => {
    connect(["ann", "bob"])
    flood = "say {"a".repeat(1000)}\n".repeat(100)
    heard =
      send_and_listen("ann", flood[..50_250], 8s) + send_and_listen("ann", flood[50_250..], 11s)
    expect heard == "said ann {"a".repeat(1000)}\n".repeat(100)
    wait(3m)
    expect receive("ann") == "left bob\n"
  })
}

test "somebody who is behind is dropped once they have taken nothing for a minute, and no sooner" {
  with_server([], () => {
    ann = connect_ann_by_socket()
    _ = fill_backlog(speakers: 18)
    for _ in 0..2 {
      wait(50s)
      _ = read_a_little(ann)
    }

    wait(58s)
    expect not receive("r17").contains("left ann")
    wait(3s)
    expect receive("r17") == "left ann\n"
  })
}

test "somebody who is behind, but reading, can still speak" {
  with_server([], () => {
    ann = connect_ann_by_socket()
    _ = fill_backlog(speakers: 15)
    discard_output(["r14"])
    expect Net.write(ann, "say hi\n") is :sent
    wait(1s)
    _ = read_a_little(ann)
    expect receive("r14") == "said ann hi\n"
  })
}

test "somebody who falls a megabyte behind gets an unbroken run of messages, and then a goodbye" {
  with_server(["--limit", "71"], () => {
    connect(["bob"])
    posted = fill_backlog(speakers: 70)
    received = last_words("bob")
    heard = received.strip_suffix("bye too-slow\n") else panic("no goodbye")
    expect heard.size > 1 << 20 and posted.starts_with(heard)
  })
}

test "in a burst, those who read get every line, and nobody waits for Ann, who doesn't" {
  set_time_limit(120s)
  with_server(["--limit", "71"], () => {
    names = List.filled_by(70, i => "r{i}")
    connect(["ann"])
    _ = tasks.map(names, name => send_and_listen(name, "hello {name}\n", 5s))
    burst = "say {"a".repeat(1000)}\n".repeat(19)
    heard = tasks.map(names, name => {
      text = send_and_listen(name, burst, 500ms)
      text.lines().map(line => copy line.first_bytes(9))
    })

    expect heard.all(lines => lines == heard[0]) and heard[0].size == 70 * 19 + 1
    expect heard[0].filter(line => not line.starts_with("said ")) == ["left ann"]
  })
}

// Starts when Ann, who gave a key and is Bob's roommate, has been dropped. The scenario is given
// all that was accepted until then.
fn with_roommate_dropped(scenario: fn(Str)) {
  with_server([], () => {
    _ = send("ann", anns_hello)
    connect(["bob"])
    pair_up("ann", "bob")
    scenario(talk_until_ann_is_dropped())
  })
}

test "somebody who is dropped leaves at once, and gets all that was accepted until then" {
  with_roommate_dropped(accepted => {
    for line in ["where ann", "reply ann hi"] { expect_refused("bob", line, "offline") }
    expect send("bob", "group\n") == "group ann bob\n"

    expect last_words("ann", "say late\n") == "{accepted}bye too-slow\n"
    expect receive("bob") == ""
  })
}

test "somebody who was dropped arrives afresh, and their old connection can't disturb that" {
  with_roommate_dropped(accepted => {
    expect refusal_of("hello ann wrong-one") == "error wrong-key"
    greeting = send("ann-2", anns_hello)
    expect greeting.starts_with("welcome ann\nlounge 1 ann bob r0 ") and greeting.count("\n") == 3
    expect greeting.ends_with("\ngroup ann bob\n") and receive("bob") == "joined ann\n"

    expect last_words("ann") == "{accepted}bye too-slow\n"
    expect send("bob", "reply ann hi\n") == "replied bob ann hi\n"
    expect receive("ann-2") == "replied bob ann hi\n"
  })
}

test "somebody who has fallen a megabyte behind starts afresh on a new connection" {
  with_server(["--limit", "71"], () => {
    _ = send("ann", anns_hello)
    posted = fill_backlog(speakers: 70)
    expect send("ann-2", anns_hello).count("\n") == 2
    received = last_words("ann")
    heard = received.strip_suffix("bye too-slow\n") else panic("no goodbye")
    expect 1 << 20 < heard.size < posted.size and posted.starts_with(heard)
    expect send("ann-2", "say hi\n") == "said ann hi\n"
  })
}

test "somebody who is dropped outside a group loses their key, their door and their requests" {
  with_server([], () => {
    _ = send("ann", anns_hello)
    connect(["bob"])
    expect send("ann", "door closed\ntogether bob\n") == "joined bob\ndoor closed\nasked ann bob\n"
    _ = talk_until_ann_is_dropped()

    greeting = send("ann-2", "hello ann\n")
    expect greeting.starts_with("welcome ann\nlounge 1 ann bob r0 ") and greeting.count("\n") == 2
    expect send("ann-2", "door\n") == "door open\n"
    expect send("bob", "together ann\n") == "joined ann\nasked bob ann\n"
    expect send("bob", "group\n") == "group bob\n"
  })
}

test "a `quit` waits until its connection takes more, and its goodbye comes after the rest" {
  with_server([], () => {
    ann = connect_ann_by_socket()
    connect(["bob"])
    posted = fill_backlog(speakers: 10)
    expect receive("bob") == posted
    expect Net.write(ann, "quit\n") is :sent
    expect send_and_listen("bob", "", 2s) == ""

    expect read_to_end(ann) == "welcome ann\nlounge 1 ann\njoined bob\n{posted}bye quit\n"
    expect receive("bob") == "left ann\n"
  })
}

test "somebody who is behind, and closes their sending side, still gets the rest" {
  with_server([], () => {
    ann = connect_ann_by_socket()
    posted = fill_backlog(speakers: 15)
    _ = Net.shutdown(ann)
    var heard = ""
    for _ in 0..2 {
      heard.add(read_a_little(ann))
      wait(2s)
    }

    expect receive("r14").ends_with("left ann\n")
    expect heard + read_to_end(ann) == "welcome ann\nlounge 1 ann\n{posted}"
  })
}
