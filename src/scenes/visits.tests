// `where` and `visit`, while every door is open.
import tasks
import server/scenarios
import ./helpers {
  discard_output, exchange_replies, expect_heard, expect_refused, five, pair_up, receive, send,
  with_two_lounges,
}

with scenarios

test "`where` gives the lounge of anybody who is connected, and only the asker hears" {
  with_two_lounges(() => {
    expect send("dan", "where ANN\nwhere dan\n") == "at ann 1\nat dan 2\n"
    expect_refused("dan", "where zed", "offline")
    for line in ["where", "where a@b", "where ann bob"] { expect_refused("dan", line, "bad-name") }
    expect_heard(five, "")
  })
}

test "a visit takes me to a friend whom I couldn't reply to" {
  with_two_lounges(() => {
    expect send("dan", "reply ann hi\n")
      == "error elsewhere they are in another lounge, try: visit NAME\n"
    expect send("dan", "visit ann\n")
      == "moved 2 1 visit\nlounge 1 ann bob cat dan\nvisited dan ann\n"
    expect receive("ann") == "joined dan\nvisited dan ann\n"
    expect_heard(["bob", "cat"], "joined dan\n")
    expect receive("eve") == "went 1 dan\n"
    expect send("dan", "group\nreply ann hi\n") == "group dan\nreplied dan ann hi\n"

    expect_refused("dan", "visit ann", "already-here")
    expect_refused("dan", "visit dan", "yourself")
    expect_refused("dan", "visit zed", "offline")
    for line in ["visit a@b", "visit"] { expect_refused("dan", line, "bad-name") }
  })
}

test "a visit to a full lounge splits it, and an earlier visit counts as a reply" {
  with_two_lounges(() => {
    _ = send("dan", "visit ann\n")
    discard_output(five)
    expect send("eve", "visit ann\n") == "moved 2 1 visit\nlounge 1 ann dan eve\nvisited eve ann\n"
    expect_heard(["bob", "cat"], "moved 1 3 split\nlounge 3 bob cat\n")
    expect receive("ann") == "went 3 bob cat\njoined eve\nvisited eve ann\n"
    expect send("ann", "lounges\n") == "lounges 1:3 3:2\n"
  })
}

test "roommates come along, and stay with the host though that cuts the liveliest exchange" {
  with_two_lounges(() => {
    pair_up("dan", "eve")
    for _ in 0..3 { exchange_replies([("bob", "cat"), ("cat", "bob")]) }
    discard_output(five)

    arrival = "moved 2 1 visit\nlounge 1 cat dan eve\nvisited dan cat\n"
    expect send("dan", "visit cat\n") == arrival and receive("eve") == arrival
    expect_heard(["ann", "bob"], "moved 1 3 split\nlounge 3 ann bob\n")
  })
}

test "if the host's side is the smaller it moves, and the visitor goes straight there" {
  with_two_lounges(() => {
    exchange_replies([("cat", "bob")])
    _ = send("dan", "visit cat\n")
    discard_output(five)
    expect send("eve", "visit ann\n") == "moved 2 3 visit\nlounge 3 ann eve\nvisited eve ann\n"
    expect receive("ann") == "moved 1 3 split\nlounge 3 ann eve\nvisited eve ann\n"
    expect_heard(["bob", "cat", "dan"], "went 3 ann\n")
  })
}

test "two who visit each other at once meet, and don't swap lounges" {
  with_two_lounges(() => {
    (ann, dan) = simulate(
      only: [],
      () => tasks.all(() => send("ann", "visit dan\n"), () => send("dan", "visit ann\n")),
    )
    expect (ann + dan).count("moved ") == 1 and (ann + dan).count("error already-here ") == 1
    expect send("ann", "reply dan hi\n") == "replied ann dan hi\n"
  })
}

test "a message that races a visit reaches the whole lounge before it, or one side after it" {
  with_two_lounges(() => {
    _ = send("dan", "visit ann\n")
    discard_output(five)
    lines = ["say hi\n", "", "", "", "visit ann\n"]
    heard =
      simulate(only: [], () => tasks.map_index(5, i => send(five[i], lines[i]) + receive(five[i])))
    counts = heard.map(text => text.count("said ann hi\n"))
    expect counts == if heard[0].starts_with("said ") { [1, 1, 1, 1, 0] } else { [1, 0, 0, 1, 1] }
    expect heard[4].starts_with("moved 2 1 visit\n")
  })
}
