// Closed doors, and the invitations that let a guest through them.
import tasks
import server/scenarios
import ../main { with_server }
import ./helpers {
  connect, discard_output, exchange_replies, expect_heard, expect_refused, five, pair_up, receive,
  send, send_and_listen, three, with_two_lounges,
}

with scenarios

test "a closed door keeps out those in other lounges, but doesn't close mine" {
  with_two_lounges(() => {
    expect send("ann", "door\ndoor closed\ndoor\n") == "door open\ndoor closed\ndoor closed\n"
    for line in ["door ajar", "door open now"] { expect_refused("ann", line, "bad-command") }
    for line in ["where ann", "visit ann"] { expect_refused("dan", line, "door-closed") }
    expect_heard(five, "")
    for name in ["ann", "bob"] { expect send(name, "where ann\n") == "at ann 1\n" }
    expect_refused("bob", "visit ann", "already-here")

    expect send("dan", "visit bob\n").ends_with("lounge 1 ann bob cat dan\nvisited dan bob\n")
    expect send("ann", "door open\n") == "joined dan\ndoor open\n"
    expect send("eve", "where ann\n") == "went 1 dan\nat ann 1\n"
  })
}

test "a door that's closed during a visit lets it in first, or not at all" {
  with_two_lounges(() => {
    (ann, dan) = simulate(
      only: [],
      () => tasks.all(
        () => send("ann", "door closed\n") + receive("ann"),
        () => send("dan", "visit ann\n"),
      ),
    )
    expect ann
      == if dan.starts_with("error door-closed ") {
        "door closed\n"
      } else {
        "joined dan\nvisited dan ann\ndoor closed\n"
      }
  })
}

test "a closed door doesn't pass to the next holder of a free name" {
  with_server([], () => {
    connect(["ann"])
    expect send("ann", "door closed\nquit\n") == "door closed\nbye quit\n"
    expect send("other", "hello ann\ndoor\n") == "welcome ann\nlounge 1 ann\ndoor open\n"
  })
}

// After one reply between Eve and Ann, a split parts them, and Ann closes her door.
fn with_eve_split_from_ann(speaker: Str, addressee: Str, scenario: fn()) {
  with_server(["--limit", "4", "--merge-after", "1h"], () => {
    connect(["ann", "bob", "cat", "eve"])
    exchange_replies([(speaker, addressee)])
    for _ in 0..3 { exchange_replies([("ann", "bob"), ("bob", "cat")]) }
    expect send("dan", "hello dan\n") == "welcome dan\nlounge 2 dan eve\n"
    expect send("ann", "door closed\n").ends_with("door closed\n")
    expect send("eve", "quit\n").ends_with("bye quit\n")
    scenario()
  })
}

test "my own reply doesn't seat me with somebody whose door is closed, until they open it" {
  with_eve_split_from_ann("eve", "ann", () => {
    expect send("eve-2", "hello eve\nquit\n") == "welcome eve\nlounge 2 dan eve\nbye quit\n"
    expect send("ann", "door open\n") == "door open\n"
    expect send("eve-3", "hello eve\n") == "welcome eve\nlounge 1 ann bob cat eve\n"
  })
}

test "their reply to me seats me with somebody whose door is closed" {
  with_eve_split_from_ann("ann", "eve", () => {
    expect send("eve-2", "hello eve\n") == "welcome eve\nlounge 1 ann bob cat eve\n"
  })
}

test "a closed door doesn't count in the split that an arrival causes" {
  with_server(["--limit", "4", "--merge-after", "1h"], () => {
    connect(three + ["eve"])
    exchange_replies([("eve", "ann")])
    expect send("eve", "quit\n") == "bye quit\n"
    connect(["dan"])
    exchange_replies([("bob", "cat"), ("bob", "dan")])
    expect send("ann", "door closed\n").ends_with("door closed\n")

    expect send("eve-2", "hello eve\n") == "welcome eve\nlounge 2 ann eve\n"
    expect receive("ann") == "moved 1 2 split\nlounge 2 ann eve\n"
    expect receive("bob") == "went 2 ann\n"
  })
}

test "a closed door doesn't count in choosing the lounge to merge with" {
  with_server(["--limit", "4", "--merge-after", "20s"], () => {
    connect(three + ["eve"])
    exchange_replies([("eve", "ann")])
    for _ in 0..3 { exchange_replies([("ann", "bob"), ("bob", "cat")]) }
    connect(["dan", "fay", "gus", "hal"])
    exchange_replies([("dan", "fay"), ("eve", "hal")])
    expect send("gus", "visit dan\n").ends_with("visited gus dan\n")
    expect send("ann", "door closed\n").ends_with("door closed\n")
    for name in ["hal", "fay"] { expect send(name, "quit\n").ends_with("bye quit\n") }
    expect send("eve", "who\nlounges\n").ends_with("lounge 3 eve\nlounges 1:3 2:2 3:1\n")

    expect send_and_listen("eve", "", 18s) == ""
    expect send_and_listen("eve", "", 4s) == "moved 3 1 merge\nlounge 1 ann bob cat eve\n"
  })
}

fn invite(host: Str, guest: Str) {
  expect send(host, "invite {guest}\n").ends_with("invited {host} {guest}\n")
  expect receive(guest).ends_with("invited {host} {guest}\n")
}

test "an invitation lets its guest through a closed door once, unless the door is closed again" {
  with_two_lounges(() => {
    expect send("ann", "door\ndoor closed\n") == "door open\ndoor closed\n"
    for line in ["where ann", "visit ann"] { expect_refused("dan", line, "door-closed") }
    expect receive("ann") == "" and send("bob", "where ann\n") == "at ann 1\n"
    expect send("ann", "invite dan\n") == "invited ann dan\n"
    expect receive("dan") == "invited ann dan\n"
    expect send("ann", "alone\n") == "group ann\n"
    expect send("dan", "where ann\n") == "at ann 1\n"
    expect_refused("eve", "where ann", "door-closed")
    expect send("dan", "visit ann\n").ends_with("visited dan ann\n")

    expect send("dan", "visit eve\n").ends_with("visited dan eve\n")
    expect_refused("dan", "visit ann", "door-closed")
    invite("ann", "dan")
    expect send("ann", "door closed\n") == "door closed\n"
    expect_refused("dan", "visit ann", "door-closed")
    expect send("dan", "visit bob\n").ends_with("visited dan bob\n")
  })
}

test "a visit that has no room is refused, and leaves its invitation open" {
  with_two_lounges(() => {
    for (one, other) in [("ann", "bob"), ("ann", "cat"), ("dan", "eve")] { pair_up(one, other) }
    invite("ann", "dan")
    discard_output(five)
    expect_refused("dan", "visit ann", "no-room")
    expect_heard(five, "")
    expect send("ann", "door closed\n") == "door closed\n"
    expect_refused("dan", "visit ann", "door-closed")
    invite("ann", "dan")
    expect_refused("dan", "visit ann", "no-room")

    expect send("eve", "quit\n") == "bye quit\n"
    expect send("dan", "visit ann\n")
      == "left eve\nmoved 2 1 visit\nlounge 1 ann bob cat dan\nvisited dan ann\n"
    expect send("eve-2", "hello eve\n") == "welcome eve\nlounge 2 dan eve\ngroup dan eve\n"
    expect receive("dan") == "moved 1 2 split\nlounge 2 dan eve\n"
  })
}

test "a door is remembered for as long as a key, and an invitation only while both are connected" {
  with_two_lounges(() => {
    pair_up("ann", "bob")
    expect send("ann", "door closed\ninvite dan\nquit\n").ends_with("invited ann dan\nbye quit\n")
    discard_output(["dan"])
    expect_refused("dan", "where ann", "offline")
    expect send("ann-2", "hello ann\n")
      == "welcome ann\nlounge 1 ann bob cat\ngroup ann bob\ndoor closed\n"
    expect_refused("dan", "visit ann", "door-closed")

    expect send("ann-2", "invite eve\n") == "invited ann eve\n"
    expect send("eve", "quit\n") == "invited ann eve\nbye quit\n"
    expect send("eve-2", "hello eve\n") == "welcome eve\nlounge 2 dan eve\n"
    expect_refused("eve-2", "visit ann", "door-closed")

    expect send("ann-2", "quit\n") == "bye quit\n"
    expect send("bob", "alone\n").ends_with("group bob\n")
    expect send("ann-3", "hello ann\n") == "welcome ann\nlounge 1 ann bob cat\n"
    expect send("dan", "where ann\n").ends_with("at ann 1\n")
  })
}

test "an invitation is the guest's alone, though their roommates come along" {
  with_two_lounges(() => {
    pair_up("dan", "eve")
    _ = send("ann", "door closed\n")
    invite("ann", "dan")
    expect_refused("eve", "visit ann", "door-closed")
    expect send("dan", "door closed\nvisit ann\n").ends_with("visited dan ann\n")
    expect receive("eve").ends_with("visited dan ann\n")
  })
}

test "a 33rd open invitation is refused, and requests to stay together are counted apart" {
  with_server(["--limit", "50"], () => {
    others = List.filled_by(33, i => "r{i + 1}")
    connect(others + ["ann"])
    for other in others[..32] { invite("ann", other) }
    discard_output(["r33"])

    expect_refused("ann", "invite r33", "too-many-invitations")
    expect send("ann", "invite r1\n") == "invited ann r1\n"
    expect_heard(["r1", "r33"], "")
    expect_refused("ann", "invite a@b", "bad-name")
    expect_refused("ann", "invite ann", "yourself")
    expect_refused("ann", "invite zed", "offline")
    expect send("ann", "together r33\n") == "asked ann r33\n"
    expect send("r1", "quit\n") == "bye quit\n"
    invite("ann", "r33")
  })
}
