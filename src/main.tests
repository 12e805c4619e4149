// These tests run the real main on a simulated network and clock, so a wait takes no time and a
// race can be repeated.
import net
import tasks
import server/scenarios { checkpoint, close, send_sigterm, wait, write_bytes_until }
import ./scenes/helpers {
  anns_hello, connect, discard_output, expect_refused, fill_backlog, last_words, pair_up,
  pair_up_and_lose_bob, receive, refusal_of, send, send_and_listen, with_keys,
}

with scenarios

pub fn with_server(flags: [Str], scenario: fn()) {
  scenarios.run(main, settings: ["--listen", "127.0.0.1:8090"] + flags, scenario)
}

test "a shutdown during a flood gives everyone the same messages, and doesn't wait for the rest" {
  with_server([], () => {
    connect(["ann", "eve"])
    early = send("eve", "say a\n".repeat(100))
    since = checkpoint()
    send_sigterm()
    expect since.exit_codes() == [0]
    expect checkpoint().at - since.at < 1000
    heard = receive("ann")
    said = early + receive("eve")
    expect heard.ends_with("bye shutdown\n") and said.ends_with("bye shutdown\n")
    expect 20 <= heard.count("said eve a\n") < 100
      and heard.count("said eve a\n") == said.count("said eve a\n")
  })
}

test "a shutdown delivers what was accepted, and doesn't wait for idle residents" {
  with_server([], () => {
    connect(["ann", "bob"])
    expect send("ann", "say good night\n") == "said ann good night\n"
    since = checkpoint()
    send_sigterm()
    expect since.exit_codes() == [0]
    expect checkpoint().at - since.at < 1000
    heard = receive("bob")
    expect heard.starts_with("said ann good night\n") and heard.ends_with("bye shutdown\n")
  })
}

test "somebody who has fallen a megabyte behind starts afresh on a new connection" {
  with_server(["--limit", "71"], () => {
    _ = send("ann", anns_hello)
    posted = fill_backlog(speakers: 70)
    expect send("ann-2", anns_hello).count("\n") == 2
    received = last_words("ann")
    heard = received.strip_suffix("bye too-slow\n") else panic("no goodbye")
    expect 1 << 20 < heard.size < posted.size and posted.starts_with(heard)
    expect send("ann-2", "say hi\n") == "said ann hi\n"
  })
}

// Sends lines that end with `say z`, and returns all that arrives until that has come back.
fn send_flood(connection: Str, lines: Str) -> Text {
  reply =
    write_bytes_until(connection, "{lines}say z\n", 20s, so_far => so_far.bytes().ends_with(" z\n"))
  expect reply.bytes().ends_with(" z\n")
  reply.bytes().utf8_lossy()
}

// A stay of 20 lines, which uses up an allowance.
fn whole_allowance(name: Str) -> Text { "hello {name}\n{"say a\n".repeat(18)}quit\n" }

// How many lines' turns have passed. Any exchange in a scene takes about 150 ms more.
fn turns_since(start: scenarios.Checkpoint) -> Int { (checkpoint().at - start.at) / 200 }

test "a flood is slowed to five lines a second, and none of it is lost" {
  with_server([], () => {
    connect(["eve"])
    since = checkpoint()
    expect send_flood("eve", "say a\n".repeat(69)) == "said eve a\n".repeat(69) + "said eve z\n"
    expect 10_000 <= checkpoint().at - since.at <= 10_500
  })
}

test "a flood of lines that are too long is slowed too" {
  with_server([], () => {
    connect(["eve"])
    answers = send_and_listen("eve", "{"a".repeat(1025)}\n".repeat(40), 1s)
    expect 24 <= answers.count("error too-long ") <= 25
  })
}

table LineKind | line: Str {
  spoken       | "say a"
  asking       | "who"
  refused      | "reply nobody hi"
  unknown      | "dance"
  unprintable  | "say \x1b"
  blank        | ""
  too_long     | too_long_line
}

const too_long_line: Text = "a".repeat(2500)

test "lines of every kind are read at the same pace" (kinds: [LineKind; 29]) {
  with_server([], () => {
    connect(["eve"])
    since = checkpoint()
    answers = send_flood("eve", kinds.map(kind => "{kind.line}\n").join(""))
    expect answers.lines().size == 1 + kinds.count(kind => kind != :blank)
    expect turns_since(since) == 10  // Ten lines are beyond the burst.
  })
}

// For two seconds, sends the same sort of lines on one connection after another, waiting for each
// to be closed. Returns how many were answered.
fn reconnect_for_two_seconds(lines: fn(Int) -> Text) -> Int {
  deadline = Clock.monotonic() + 2s
  var answered = 0, turn = 0
  while Clock.monotonic() < deadline {
    answers = send_and_listen("flooder-{turn}", lines(turn), deadline - Clock.monotonic())
    answered += answers.lines()
      .count(line => line.cut(' ').0 is "welcome" | "error" | "bye" or line.starts_with("said r"))
    turn += 1
  }

  answered
}

test "reconnecting doesn't escape the pace, or slow somebody who is already in" {
  with_server([], () => {
    connect(["ann"])
    wait(5s)
    (answered, heard) = tasks.all(
      () => reconnect_for_two_seconds(turn => whole_allowance("r{turn}")),
      () => {
        _ = tasks.sleep(1s)
        send_and_listen("ann", "say z\n".repeat(20), 150ms)
      },
    )
    expect 29 <= answered <= 30
    expect heard.count("said ann z\n") == 20
  })
}

test "replacing my connection doesn't refill my allowance" {
  with_keys(() => {
    wait(5s)
    since = checkpoint()
    for turn in 0..4 {
      answers = send_flood("ann-{turn}", anns_hello + "say a\n".repeat(19))
      expect answers.count("said ann ") == 20
      expect turns_since(since) == 20 * turn
    }
  })
}

test "replacing my connection doesn't give me a flooder's allowance, or the flooder mine" {
  with_keys(() => {
    wait(5s)
    since = checkpoint()
    _ = send("eve", whole_allowance("eve"))
    burst = "say z\n".repeat(20)
    mine = send_and_listen("ann-2", anns_hello + burst, 250ms)
    expect mine.count("said ann z\n") == 20

    // The flooder's allowance pays for both hellos, and for these 21 lines.
    theirs = last_words("eve-2", "hello eve\n{burst}quit\n")
    expect theirs.ends_with("bye quit\n") and turns_since(since) == 23
  })
}

test "a refused hello is held to the pace too" {
  with_server([], () => {
    connect(["ann"])
    wait(5s)
    _ = send("eve", whole_allowance("eve"))
    expect 9 <= reconnect_for_two_seconds(_ => "hello ann\n") <= 10
  })
}

test "after a flood, the pace delays nobody in a crowd of newcomers by more than one line's turn" {
  set_time_limit(120s)
  with_server([], () => {
    connect(["ann"])
    _ = reconnect_for_two_seconds(turn => whole_allowance("r{turn}"))
    for turn in 0..2 { close("flooder-{turn}") }
    replies = tasks.map_index(
      1999,
      i => write_bytes_until("n{i}", "hello n{i}\n", 200ms, so_far => so_far.bytes().size > 0),
    )
    for i, reply in replies { expect reply.bytes().starts_with("welcome n{i}\n") }
  })
}

// What a connection sends, and the answer after which its client hangs up.
table Visit          | text: Str                  | last_answer: Str {
  quits              | "hello eve\nsay a\nquit\n" | "bye quit"
  hangs_up           | "hello eve\nsay a\n"       | "said eve a"
  hangs_up_in_a_line | "hello eve\nsay"           | "welcome eve"
  blank              | "\n"                       | "error no-hello"
  bad_name           | "hello e?e\n"              | "error bad-name"
  bad_key            | "hello eve short\n"        | "error bad-key"
  name_taken         | "hello ann\n"              | "error name-taken"
  wrong_key          | "hello bob wrong-one\n"    | "error wrong-key"
  too_long           | too_long_hello             | "error too-long"
}

const too_long_hello: Text = "hello {too_long_line}\n"

test "one connection after another is read at the pace of a single one" (visits: [Visit; 12]) {
  with_server([], () => {
    pair_up_and_lose_bob("hello bob")
    wait(5s)
    since = checkpoint()
    _ = send("eve", whole_allowance("eve"))

    var beyond_burst = 0
    for visit in visits {
      close("eve")
      reply = write_bytes_until(
        "eve",
        visit.text,
        2s,
        so_far => so_far.bytes().contains(visit.last_answer),
      )
      expect reply.bytes().contains(visit.last_answer)
      beyond_burst += visit.text.count("\n")
      expect turns_since(since) == beyond_burst
    }
  })
}

test "somebody who stops reading holds nobody up, and is dropped" {
  with_server([], () => {
    connect(["ann", "bob"])
    flood = "say {"a".repeat(1000)}\n".repeat(100)
    heard =
      send_and_listen("ann", flood[..50_250], 8s) + send_and_listen("ann", flood[50_250..], 11s)
    expect heard == "said ann {"a".repeat(1000)}\n".repeat(100)
    wait(3m)
    expect receive("ann") == "left bob\n"
  })
}

// A scene's own connections read all that there is, so a slow reader needs a socket.
fn connect_slow_ann() -> net.Conn {
  socket = net.connect("127.0.0.1", scenarios.port) catch _ { panic("the server is listening") }
  expect Net.write(socket, "hello ann\n") is :sent
  wait(1s)
  socket
}

fn read_a_little(socket: net.Conn) {
  var bytes = List<u8>()
  while bytes.size < 50_000 { expect Net.read(socket, edit bytes, 10_000) is :ok(_) }
}

test "somebody who is behind is dropped once they have taken nothing for a minute, and no sooner" {
  with_server([], () => {
    ann = connect_slow_ann()
    _ = fill_backlog(speakers: 18)
    for _ in 0..2 {
      wait(50s)
      read_a_little(ann)
    }

    wait(58s)
    expect not receive("r17").contains("left ann")
    wait(3s)
    expect receive("r17") == "left ann\n"
  })
}

test "a shutdown gives somebody who is behind time to catch up" {
  with_server([], () => {
    connect(["ann"])
    posted = fill_backlog(speakers: 10)
    for i in 0..10 { close("r{i}") }
    (heard, _) = tasks.all(
      () => {
        _ = tasks.sleep(2s)
        last_words("ann")
      },
      () => send_sigterm(),
    )
    expect heard.starts_with(posted) and heard.ends_with("bye shutdown\n")
  })
}

test "somebody who is behind, but reading, can still speak" {
  with_server([], () => {
    ann = connect_slow_ann()
    _ = fill_backlog(speakers: 15)
    discard_output(["r14"])
    expect Net.write(ann, "say hi\n") is :sent
    wait(1s)
    read_a_little(ann)
    expect receive("r14") == "said ann hi\n"
  })
}

test "somebody who falls a megabyte behind gets an unbroken run of messages, and then a goodbye" {
  with_server(["--limit", "71"], () => {
    connect(["bob"])
    posted = fill_backlog(speakers: 70)
    received = last_words("bob")
    heard = received.strip_suffix("bye too-slow\n") else panic("no goodbye")
    expect heard.size > 1 << 20 and posted.starts_with(heard)
  })
}

test "in a burst, those who read get every line, and nobody waits for Ann, who doesn't" {
  set_time_limit(120s)
  with_server(["--limit", "71"], () => {
    names = List.filled_by(70, i => "r{i}")
    connect(["ann"])
    _ = tasks.map(names, name => send_and_listen(name, "hello {name}\n", 5s))
    burst = "say {"a".repeat(1000)}\n".repeat(19)
    heard = tasks.map(names, name => {
      text = send_and_listen(name, burst, 500ms)
      text.lines().map(line => copy line.first_bytes(9))
    })

    expect heard.all(lines => lines == heard[0]) and heard[0].size == 70 * 19 + 1
    expect heard[0].filter(line => not line.starts_with("said ")) == ["left ann"]
  })
}

// Ann and Bob form a group, and Ann stops reading while 17 others each send four long lines a
// second. Returns all that Bob hears before `left ann`.
fn talk_until_ann_is_dropped() -> Text {
  readers = [Text("bob")] + List.filled_by(17, i => "r{i}")
  connect(readers)
  _ = send("ann", anns_hello)
  pair_up("ann", "bob")
  discard_output(readers + ["ann"])

  var heard = List.filled(readers.size, Text(""))
  for second in 0..20 {
    tasks.each(edit heard, (i, so_far) => {
      lines = "say {second.zero_pad(1000)}\n".repeat(if i == 0 { 0 } else { 4 })
      so_far.add(send_and_listen(readers[i], lines, 1s))
    })
  }

  expect heard.all(text => text == heard[0]) and heard[0].count("said ") == 20 * 17 * 4
  expect heard[0].count("left ann\n") == 1
  heard[0].cut_text("left ann\n").0
}

test "somebody who is dropped leaves at once, and gets all that was accepted until then" {
  with_server([], () => {
    accepted = talk_until_ann_is_dropped()
    for line in ["where ann", "reply ann hi"] { expect_refused("bob", line, "offline") }
    expect send("bob", "group\n") == "group ann bob\n"

    expect last_words("ann", "say late\n") == "{accepted}bye too-slow\n"
    expect receive("bob") == ""
  })
}

test "somebody who was dropped arrives afresh, and their old connection can't disturb that" {
  with_server([], () => {
    accepted = talk_until_ann_is_dropped()
    expect refusal_of("hello ann wrong-one") == "error wrong-key"
    greeting = send("ann-2", anns_hello)
    expect greeting.starts_with("welcome ann\nlounge 1 ann bob r0 ") and greeting.count("\n") == 3
    expect greeting.ends_with("\ngroup ann bob\n") and receive("bob") == "joined ann\n"

    expect last_words("ann") == "{accepted}bye too-slow\n"
    expect send("bob", "reply ann hi\n") == "replied bob ann hi\n"
    expect receive("ann-2") == "replied bob ann hi\n"
  })
}
