// Who hears a message, where people arrive, and how lounges split and merge.
import tasks
import server/scenarios { close, wait }
import ../main { with_server }
import ./helpers {
  connect, discard_output, exchange_replies, expect_heard, expect_refused, five, receive, send,
  split_off_dan_and_eve, three,
}

with scenarios

test "a message reaches the speaker and the listeners, but not someone who comes later" {
  with_server([], () => {
    connect(["ann", "bob"])
    expect send("ann", "say hi all\r\n") == "said ann hi all\n"
    expect receive("bob") == "said ann hi all\n"
    expect send("cat", "hello cat\n") == "welcome cat\nlounge 1 ann bob cat\n"
  })
}

test "a lounge hears who comes and goes" {
  with_server([], () => {
    expect send("bob", "hello bob\n") == "welcome bob\nlounge 1 bob\n"
    expect send("ann", "hello ann\n") == "welcome ann\nlounge 1 ann bob\n"
    expect send("bob", "who\n") == "joined ann\nlounge 1 ann bob\n"
    close("ann")
    expect receive("bob") == "left ann\n"
  })
}

test "a message stays in its lounge" {
  with_server(["--limit", "2"], () => {
    connect(three)
    expect send("cat", "lounges\n") == "lounges 1:2 2:1\n"
    expect send("ann", "say psst\n") == "said ann psst\n"
    expect receive("bob") == "said ann psst\n" and receive("cat") == ""
  })
}

test "a reply is refused unless its addressee would hear it" {
  with_server(["--limit", "2"], () => {
    connect(three)
    expect_refused("ann", "reply cat hi", "elsewhere")
    expect_refused("ann", "reply dan hi", "offline")
    expect_refused("ann", "reply ann hi", "yourself")
    expect send("ann", "reply bob hi\n") == "replied ann bob hi\n"
    expect receive("bob") == "replied ann bob hi\n" and receive("cat") == ""
  })
}

test "somebody who reconnects rejoins their conversation, and a stranger the emptiest lounge" {
  with_server(["--limit", "5"], () => {
    connect(five)
    exchange_replies([("ann", "bob"), ("cat", "bob"), ("cat", "dan")])
    connect(["fay"])
    _ = send("dan", "quit\n")
    expect send("dan-2", "hello dan\n") == "welcome dan\nlounge 1 ann bob cat dan\n"
    expect send("gus", "hello gus\n") == "welcome gus\nlounge 2 eve fay gus\n"
  })
}

// Starts with a full lounge of five, in which Ann, Cat and Eve talk, and so do Bob and Dan.
fn with_two_conversations(scenario: fn()) {
  with_server(["--limit", "5"], () => {
    connect(five)
    exchange_replies([("ann", "cat"), ("eve", "cat"), ("bob", "dan")])
    discard_output(five)
    scenario()
  })
}

test "a crowded lounge splits between its conversations, and everyone is told" {
  with_two_conversations(() => {
    expect send("fay", "hello fay\n") == "welcome fay\nlounge 2 bob dan fay\n"
    expect_heard(["bob", "dan"], "moved 1 2 split\nlounge 2 bob dan fay\n")
    expect_heard(["ann", "cat", "eve"], "went 2 bob dan\n")
  })
}

test "a message that races a split reaches the whole lounge before it, or one side after it" {
  with_two_conversations(() => {
    names = five + ["fay"]
    lines = ["say hi\n", "say hi\n", "", "", "", "hello fay\n"]
    heard = simulate(
      only: [],
      () => tasks.map_index(6, i => send(names[i], lines[i]) + receive(names[i])),
    )
    for (speaker, side) in [("ann", "ann cat eve"), ("bob", "bob dan fay")] {
      var before_split = List<Str>(), after_split = List<Str>()
      for i, text in heard {
        (before, after) = text.cut_text(" 2 ")  // Every notice of the split names lounge 2.
        for _ in 0..before.count("said {speaker}") { before_split.push(names[i]) }
        for _ in 0..(after else panic("not told")).count("said {speaker}") {
          after_split.push(names[i])
        }
      }

      audiences = "{before_split.join(" ")}|{after_split.join(" ")}"
      expect audiences == "ann bob cat dan eve|" or audiences == "|{side}"
    }
  })
}

test "the first conversation in README.md runs as shown" {
  with_server(["--limit", "3"], () => {
    var heard = Map<Text, Text>()
    for (name, line) in [
      ("ann", "hello ann"),
      ("bob", "hello bob"),
      ("cat", "hello cat"),
      ("ann", "say where is the laundry?"),
      ("cat", "reply ann in the basement"),
      ("dan", "hello dan"),
    ] {
      answer = send(name, "{line}\n")
      heard.get_or_insert(name, "").add(answer)
    }

    for name, edit text in heard { text.add(receive(name)) }
    talk = "said ann where is the laundry?\nreplied cat ann in the basement\n"
    expect heard["ann"] == "welcome ann\nlounge 1 ann\njoined bob\njoined cat\n{talk}went 2 bob\n"
    expect heard["bob"]
      == "welcome bob\nlounge 1 ann bob\njoined cat\n{talk}moved 1 2 split\nlounge 2 bob dan\n"
    expect heard["cat"] == "welcome cat\nlounge 1 ann bob cat\n{talk}went 2 bob\n"
    expect heard["dan"] == "welcome dan\nlounge 2 bob dan\n"
  })
}

test "a split cuts a busy exchange that has faded before a slight one that's fresh" {
  (half_life, expected) = each(("1m", "ann bob"), ("10h", "bob cat"))
  with_server(["--limit", "4", "--half-life", half_life], () => {
    connect(["ann", "bob", "cat", "dan"])
    exchange_replies([("bob", "cat"), ("cat", "bob"), ("bob", "cat")])
    wait(3m)
    exchange_replies([("ann", "bob"), ("cat", "dan")])
    connect(["eve"])
    discard_output(["bob"])
    lounge = send("bob", "who\n")
    expect lounge.contains(expected) and lounge.contains("cat") == (half_life == "10h")
  })
}

test "lounges that have emptied merge after a while, and everyone is told" {
  with_server(["--limit", "4", "--merge-after", "20s"], () => {
    connect(three)
    split_off_dan_and_eve()
    for name in ["cat", "eve"] { close(name) }

    wait(18s)
    discard_output(["ann", "bob", "dan"])
    expect send("dan", "lounges\n") == "lounges 1:2 2:1\n"
    wait(4s)
    expect receive("dan") == "moved 2 1 merge\nlounge 1 ann bob dan\n"
    expect_heard(["ann", "bob"], "joined dan\n")
  })
}
