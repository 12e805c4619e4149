// Replacing a connection by bringing its key. What that does to an allowance is in pace.tests.
import tasks
import server/scenarios { close, wait }
import ../main { with_server }
import ./helpers {
  anns_hello, connect, connect_ann_by_socket, discard_output, expect_heard, expect_refused,
  fill_backlog, five, last_words, pair_up, read_to_end, receive, refusal_of, send, send_and_listen,
  split_off_dan_and_eve, with_keys,
}

with scenarios

test "my key replaces my connection, and nobody else hears of it" {
  with_keys(() => {
    expect send("ann-2", "hello ANN ann-secret\n") == "welcome ann\nlounge 1 ann bob cat\n"
    expect last_words("ann") == "bye replaced\n"
    expect_heard(["bob", "cat"], "")

    expect send("bob", "say hi\n") == "said bob hi\n"
    expect_heard(["ann-2", "cat"], "said bob hi\n")
    expect send("ann-2", "say back\n") == "said ann back\n"
    expect_heard(["bob", "cat"], "said ann back\n")
    expect send("ann-2", "quit\n") == "bye quit\n"
    expect_heard(["bob", "cat"], "left ann\n")
  })
}

test "a new connection keeps my seat in a full lounge, my group and my door" {
  with_keys(() => {
    connect(["dan"])
    pair_up("ann", "bob")
    _ = send("ann", "door closed\n")
    discard_output(five[..4])

    expect send("ann-2", anns_hello)
      == "welcome ann\nlounge 1 ann bob cat dan\ngroup ann bob\ndoor closed\n"
    expect_heard(["bob", "cat", "dan"], "")
    expect send("ann-2", "lounges\n") == "lounges 1:4\n"
  })
}

test "my requests and invitations stay open for a new connection, and aren't sent again" {
  with_keys(() => {
    split_off_dan_and_eve()
    _ = send("ann", "door closed\ninvite dan\ntogether cat\n")
    discard_output(five)

    expect send("ann-2", anns_hello) == "welcome ann\nlounge 1 ann bob cat\ndoor closed\n"
    expect_refused("eve", "visit ann", "door-closed")
    expect send("dan", "visit ann\n").ends_with("visited dan ann\n")
    expect receive("ann-2") == "joined dan\nvisited dan ann\n"
    expect send("cat", "together ann\n") == "joined dan\ngroup ann cat\n"
    expect receive("ann-2") == "group ann cat\n"
  })
}

test "a replacement can be replaced, and the key is forgotten when the last one quits" {
  with_keys(() => {
    for connection in ["ann-2", "ann-3"] {
      expect send(connection, anns_hello) == "welcome ann\nlounge 1 ann bob cat\n"
      wait(1s)
    }

    for connection in ["ann", "ann-2"] { expect last_words(connection) == "bye replaced\n" }
    expect send("bob", "who\n") == "lounge 1 ann bob cat\n"
    expect send("ann-3", "quit\n") == "bye quit\n"
    expect send("ann-4", "hello ann\n").starts_with("welcome ann\n")
    expect refusal_of("hello ann ann-secret") == "error name-taken"
  })
}

test "a replaced connection's waiting lines are dropped, even a `quit`" {
  rest = each("say late\n", "dance\n", "door closed\n", "quit\n")
  with_keys(() => {
    _ = send_and_listen("ann", "\n".repeat(30) + rest, 1s)
    expect send("ann-2", anns_hello) == "welcome ann\nlounge 1 ann bob cat\n"
    expect last_words("ann") == "bye replaced\n"
    wait(5s)
    expect_heard(["ann-2", "bob", "cat"], "")
  })
}

test "a connection that's partway through a line is replaced at once" {
  with_keys(() => {
    expect send("ann", "say never fini") == ""
    _ = send("ann-2", anns_hello)
    expect last_words("ann") == "bye replaced\n"
    wait(3m)
    expect_heard(["ann-2", "bob", "cat"], "")
  })
}

test "a connection that has stalled doesn't hold up its replacement, and keeps its own backlog" {
  with_server([], () => {
    _ = send("ann", anns_hello)
    posted = fill_backlog(speakers: 10)
    expect send("ann-2", "{anns_hello}quit\n").starts_with("welcome ann\nlounge 1 ann r0 ")
    expect last_words("ann") == "{posted}bye replaced\n"
  })
}

test "nobody hears when a replaced connection is finally lost" {
  is_closed_by_client = each(false, true)
  with_server([], () => {
    _ = send("ann", anns_hello)
    _ = fill_backlog(speakers: 10)
    for i in 0..10 { close("r{i}") }
    connect(["bob"])
    expect send("ann-2", anns_hello) == "welcome ann\nlounge 1 ann bob\n"

    if is_closed_by_client { close("ann") }
    wait(3m)
    expect_heard(["ann-2", "bob"], "")
    expect send("ann-2", "say hi\n") == "said ann hi\n"
  })
}

test "of those who bring my key at once, one stays, and each message reaches one of them" {
  with_keys(() => {
    clients = ["ann-2", "ann-3", "ann", "bob", "eve"]
    lines = [anns_hello, anns_hello, "", "say hi\n", "hello ann wrong-one\n"]
    heard = simulate(
      only: [],
      () => tasks.map_index(5, i => send(clients[i], lines[i]) + receive(clients[i])),
    )
    expect heard[..2].all(text => text.starts_with("welcome ann\nlounge 1 ann bob cat\n"))
    expect heard[..2].count(text => text.ends_with("bye replaced\n")) == 1
    expect heard[2].ends_with("bye replaced\n")
    expect heard[..3].join("").count("said bob hi\n") == 1
    expect heard[3] == "said bob hi\n" and receive("cat") == "said bob hi\n"
    expect heard[4].starts_with("error name-taken ")
  })
}

test "lines that race their connection's replacement are carried out before it, or not at all" {
  with_keys(() => {
    (first, second) = simulate(
      only: [],
      () => tasks.all(
        () => send("ann", "say hi\ndance\nquit\n") + receive("ann"),
        () => send("ann-2", anns_hello) + receive("ann-2"),
      ),
    )
    said = if first.starts_with("said ann hi\n") { "said ann hi\n" } else { "" }
    has_quit = first.ends_with("bye quit\n")
    expect has_quit or first.ends_with("bye replaced\n")
    expect second == "welcome ann\nlounge 1 ann bob cat\n"
    expect receive("bob") == said + if has_quit { "left ann\njoined ann\n" } else { "" }
    expect send("ann-2", "who\n") == "lounge 1 ann bob cat\n"
  })
}

test "a stalled connection that's replaced is told so, even if it had sent `quit` or hung up" {
  has_quit = each(true, false)
  with_server([], () => {
    ann = connect_ann_by_socket(anns_hello)
    posted = fill_backlog(speakers: 10)
    if has_quit { expect Net.write(ann, "quit\n") is :sent } else { _ = Net.shutdown(ann) }
    expect send("ann-2", anns_hello).starts_with("welcome ann\n")
    expect read_to_end(ann) == "welcome ann\nlounge 1 ann\n{posted}bye replaced\n"
  })
}
