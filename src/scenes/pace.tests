// How fast lines are read, on one connection and from one to the next.
import tasks
import server/scenarios { checkpoint, close, send_sigterm, wait, write_bytes_until }
import ../main { with_server }
import ./helpers {
  anns_hello, connect, last_words, pair_up_and_lose_bob, send, send_and_listen, with_keys,
}

with scenarios

// Sends lines that end with `say z`, and returns all that arrives until that has come back.
fn send_flood(connection: Str, lines: Str) -> Text {
  reply =
    write_bytes_until(connection, "{lines}say z\n", 20s, so_far => so_far.bytes().ends_with(" z\n"))
  expect reply.bytes().ends_with(" z\n")
  reply.bytes().utf8_lossy()
}

// A stay of 20 lines, which uses up an allowance.
fn whole_allowance(name: Str) -> Text { "hello {name}\n{"say a\n".repeat(18)}quit\n" }

// How many lines' turns have passed. Any exchange in a scene takes about 150 ms more.
fn turns_since(start: scenarios.Checkpoint) -> Int { (checkpoint().at - start.at) / 200 }

test "a flood is slowed to five lines a second, and none of it is lost" {
  with_server([], () => {
    connect(["eve"])
    since = checkpoint()
    expect send_flood("eve", "say a\n".repeat(69)) == "said eve a\n".repeat(69) + "said eve z\n"
    expect 10_000 <= checkpoint().at - since.at <= 10_500
  })
}

test "a flood of lines that are too long is slowed too" {
  with_server([], () => {
    connect(["eve"])
    answers = send_and_listen("eve", "{"a".repeat(1025)}\n".repeat(40), 1s)
    expect 24 <= answers.count("error too-long ") <= 25
  })
}

table LineKind | line: Str {
  spoken       | "say a"
  asking       | "who"
  refused      | "reply nobody hi"
  unknown      | "dance"
  unprintable  | "say \x1b"
  blank        | ""
  too_long     | too_long_line
}

const too_long_line: Text = "a".repeat(2500)

test "lines of every kind are read at the same pace" (kinds: [LineKind; 29]) {
  with_server([], () => {
    connect(["eve"])
    since = checkpoint()
    answers = send_flood("eve", kinds.map(kind => "{kind.line}\n").join(""))
    expect answers.lines().size == 1 + kinds.count(kind => kind != :blank)
    expect turns_since(since) == 10  // Ten lines are beyond the burst.
  })
}

// For two seconds, sends the same sort of lines on one connection after another, waiting for each
// to be closed. Returns how many were answered.
fn reconnect_for_two_seconds(lines: fn(Int) -> Text) -> Int {
  deadline = Clock.monotonic() + 2s
  var answered = 0, turn = 0
  while Clock.monotonic() < deadline {
    answers = send_and_listen("flooder-{turn}", lines(turn), deadline - Clock.monotonic())
    answered += answers.lines()
      .count(line => line.cut(' ').0 is "welcome" | "error" | "bye" or line.starts_with("said r"))
    turn += 1
  }

  answered
}

test "reconnecting doesn't escape the pace, or slow somebody who is already in" {
  with_server([], () => {
    connect(["ann"])
    wait(5s)
    (answered, heard) = tasks.all(
      () => reconnect_for_two_seconds(turn => whole_allowance("r{turn}")),
      () => {
        _ = tasks.sleep(1s)
        send_and_listen("ann", "say z\n".repeat(20), 150ms)
      },
    )
    expect 29 <= answered <= 30
    expect heard.count("said ann z\n") == 20
  })
}

test "replacing my connection doesn't refill my allowance" {
  with_keys(() => {
    wait(5s)
    since = checkpoint()
    for turn in 0..4 {
      answers = send_flood("ann-{turn}", anns_hello + "say a\n".repeat(19))
      expect answers.count("said ann ") == 20
      expect turns_since(since) == 20 * turn
    }
  })
}

test "replacing my connection doesn't give me a flooder's allowance, or the flooder mine" {
  with_keys(() => {
    wait(5s)
    since = checkpoint()
    _ = send("eve", whole_allowance("eve"))
    burst = "say z\n".repeat(20)
    mine = send_and_listen("ann-2", anns_hello + burst, 250ms)
    expect mine.count("said ann z\n") == 20

    // The flooder's allowance pays for both hellos, and for these 21 lines.
    theirs = last_words("eve-2", "hello eve\n{burst}quit\n")
    expect theirs.ends_with("bye quit\n") and turns_since(since) == 23
  })
}

test "a refused hello is held to the pace too" {
  with_server([], () => {
    connect(["ann"])
    wait(5s)
    _ = send("eve", whole_allowance("eve"))
    expect 9 <= reconnect_for_two_seconds(_ => "hello ann\n") <= 10
  })
}

test "after a flood, the pace delays nobody in a crowd of newcomers by more than one line's turn" {
  set_time_limit(120s)
  with_server([], () => {
    connect(["ann"])
    _ = reconnect_for_two_seconds(turn => whole_allowance("r{turn}"))
    for turn in 0..2 { close("flooder-{turn}") }
    replies = tasks.map_index(
      1999,
      i => write_bytes_until("n{i}", "hello n{i}\n", 200ms, so_far => so_far.bytes().size > 0),
    )
    for i, reply in replies { expect reply.bytes().starts_with("welcome n{i}\n") }
  })
}

// What a connection sends, and the answer after which its client hangs up.
table ShortStay      | text: Str                  | last_answer: Str {
  quits              | "hello eve\nsay a\nquit\n" | "bye quit"
  hangs_up           | "hello eve\nsay a\n"       | "said eve a"
  hangs_up_in_a_line | "hello eve\nsay"           | "welcome eve"
  blank              | "\n"                       | "error no-hello"
  bad_name           | "hello e?e\n"              | "error bad-name"
  bad_key            | "hello eve short\n"        | "error bad-key"
  name_taken         | "hello ann\n"              | "error name-taken"
  wrong_key          | "hello bob wrong-one\n"    | "error wrong-key"
  too_long           | too_long_hello             | "error too-long"
}

const too_long_hello: Text = "hello {too_long_line}\n"

test "one connection after another is read at the pace of a single one" (stays: [ShortStay; 12]) {
  with_server([], () => {
    pair_up_and_lose_bob("hello bob")
    wait(5s)
    since = checkpoint()
    _ = send("eve", whole_allowance("eve"))

    var beyond_burst = 0
    for stay in stays {
      close("eve")
      reply =
        write_bytes_until("eve", stay.text, 2s, so_far => so_far.bytes().contains(stay.last_answer))
      expect reply.bytes().contains(stay.last_answer)
      beyond_burst += stay.text.count("\n")
      expect turns_since(since) == beyond_burst
    }
  })
}

test "a shutdown says goodbye to a newcomer whose hello is waiting its turn" {
  with_server([], () => {
    _ = send("eve", whole_allowance("eve"))
    (heard, _) = tasks.all(
      () => last_words("ann", "hello ann\n"),
      () => {
        _ = tasks.sleep(20ms)
        send_sigterm()
      },
    )
    expect heard == "bye shutdown\n"
  })
}
