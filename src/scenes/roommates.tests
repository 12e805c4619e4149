// Staying together, and the requests that lead to it.
import tasks
import server/scenarios
import ../main { with_server }
import ./helpers {
  connect, discard_output, exchange_replies, expect_heard, expect_refused, pair_up, receive, send,
  three, with_two_lounges,
}

with scenarios

test "roommates stay together through a split, though each is talking to someone else" {
  with_server(["--limit", "4"], () => {
    connect(["ann", "bob", "cat", "dan"])
    pair_up("ann", "bob")
    exchange_replies([("ann", "cat"), ("cat", "ann"), ("bob", "dan")])
    expect send("eve", "hello eve\n") == "welcome eve\nlounge 2 dan eve\n"
  })
}

test "roommates in different lounges meet where there's room" {
  with_two_lounges(() => {
    expect send("eve", "together ann\ntogether ann\n") == "asked eve ann\nasked eve ann\n"
    expect send("ann", "group\n") == "asked eve ann\ngroup ann\n"
    expect send("ann", "together eve\n") == "joined eve\ngroup ann eve\n"
    expect receive("eve") == "moved 2 1 together\nlounge 1 ann bob cat eve\ngroup ann eve\n"
    expect receive("dan") == "went 1 eve\n"

    // Now lounge 1 is full, so it's cat who moves.
    pair_up("dan", "cat")
    expect send("cat", "who\n") == "lounge 2 cat dan\n"
  })
}

test "roommates in two full lounges cause a split, and no group outgrows a lounge" {
  with_server(["--limit", "2"], () => {
    connect(["ann", "bob", "cat", "dan"])
    pair_up("ann", "cat")
    expect receive("ann").ends_with("joined cat\ngroup ann cat\n")
    expect receive("bob") == "moved 1 3 split\nlounge 3 bob\n"

    _ = send("bob", "together ann\n")
    expect receive("ann") == "asked bob ann\n"
    expect_refused("ann", "together bob", "group-too-large")
  })
}

test "a roommate who reconnects gets into the group's lounge, even if it's full" {
  with_server(["--limit", "2"], () => {
    connect(["ann", "bob"])
    pair_up("ann", "bob")
    _ = send("bob", "quit\n")
    connect(["cat"])
    expect send("bob-2", "hello bob\n") == "welcome bob\nlounge 1 ann bob\ngroup ann bob\n"
    expect receive("cat") == "moved 1 2 split\nlounge 2 cat\n"
  })
}

test "whoever leaves a group leaves the rest of it together" {
  with_server([], () => {
    connect(three)
    for name in ["bob", "cat"] { pair_up(name, "ann") }
    discard_output(["bob", "cat"])
    expect send("ann", "alone\n") == "group ann\n"
    expect_heard(["bob", "cat"], "group bob cat\n")
  })
}

test "a request doesn't pass to the next holder of a name" {
  with_server([], () => {
    connect(["ann", "bob"])
    _ = send("ann", "together bob\n")
    _ = send("bob", "quit\n")
    expect send("other", "hello bob\ntogether ann\n").ends_with("asked bob ann\n")
  })
}

test "asking a roommate again leaves no consent behind, and `alone` withdraws a request" {
  with_server([], () => {
    connect(["ann", "bob"])
    pair_up("ann", "bob")
    discard_output(["ann"])
    expect send("ann", "together bob\n") == "group ann bob\n"
    expect send("bob", "alone\ntogether ann\n") == "group bob\nasked bob ann\n"
    expect send("bob", "alone\n") == "group bob\n"
    expect send("ann", "together bob\n") == "group ann\nasked bob ann\nasked ann bob\n"
  })
}

test "a 33rd open request is refused, with a warning of what `alone` would do" {
  with_server(["--limit", "40"], () => {
    others = List.filled_by(33, i => "r{i}")
    connect(others + ["ann", "bob"])
    pair_up("ann", "bob")
    for other in others[..32] {
      expect send("ann", "together {other}\n").ends_with("asked ann {other}\n")
    }

    expect send("ann", "together r32\n")
      == "error too-many-requests wait for an answer, or send alone, which also leaves your group\n"
    expect send("ann", "group\n") == "group ann bob\n"
  })
}

test "a request to somebody who has become my roommate no longer counts among my 32" {
  with_server(["--limit", "40"], () => {
    others = List.filled_by(32, i => "u{i}")
    connect(others + ["bob", "yan", "zed", "ann"])
    for other in others {
      expect send("ann", "together {other}\n") == "asked ann {other}\n"
    }

    pair_up("bob", "u0")
    _ = send("bob", "together ann\n")
    expect send("ann", "together bob\n") == "asked bob ann\ngroup ann bob u0\n"
    expect send("ann", "together zed\n") == "asked ann zed\n"
    expect_refused("ann", "together yan", "too-many-requests")
    expect send("u1", "together ann\n").ends_with("group ann bob u0 u1\n")
    expect send("ann", "together yan\n") == "group ann bob u0 u1\nasked ann yan\n"
  })
}

test "when two accept at once and only one fits, one is refused" {
  with_server(["--limit", "2"], () => {
    connect(three)
    _ = send("ann", "together bob\ntogether cat\n")
    replies =
      simulate(only: [], () => tasks.map(["bob", "cat"], name => send(name, "together ann\n")))
    expect replies.count(reply => reply.contains("\ngroup ann ")) == 1
    expect replies.count(reply => reply.contains("\nerror group-too-large ")) == 1
  })
}
