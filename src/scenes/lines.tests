// Lines that are bad, too long or never finished, and connections that stay silent.
import server/scenarios { wait }
import ../main { with_server }
import ./helpers {
  connect, connect_ann_by_socket, expect_refused, read_to_end, receive, send, send_and_listen,
  turned_away,
}

with scenarios

test "a bad first line closes the connection, and a later one is only refused" {
  with_server([], () => {
    expect turned_away("say hi\nhello eve\n") == "error no-hello begin with: hello NAME\n"

    connect(["ann"])
    expect_refused("ann", "\ndance", "bad-command")
    longest = "a".repeat(1020)
    expect send("ann", "say {longest}a\nsay {longest}\n")
      == "error too-long a line is at most 1024 bytes\nsaid ann {longest}\n"
  })
}

test "a first line that's too long is refused, and closes the connection" {
  with_server([], () => {
    expect turned_away("hello {"a".repeat(1019)}\n")
      == "error too-long a line is at most 1024 bytes\n"
  })
}

// A web page chooses the method, the path and the body of what its visitor's browser sends.
test "an HTTP request is closed at its first line, and none of the rest is carried out" {
  method = each("POST", "GET", "hello")
  target = each("/", "*", "/ann", "http://ann/", "ann:80", "/{"a".repeat(2000)}")
  with_server([], () => {
    connect(["ann"])
    answer = turned_away("{method} {target} HTTP/1.1\r\n\r\nhello eve\nsay hi\n")
    expect receive("ann") == ""
    lines = answer.lines()
    expect lines.size <= 1 and lines.all(line => line.starts_with("error "))
  })
}

test "messages reach somebody who is partway through a line that's too long" {
  with_server([], () => {
    connect(["ann", "bob"])
    expect send("bob", "a".repeat(3072)) == "error too-long a line is at most 1024 bytes\n"
    _ = send("ann", "say hi\n")
    expect receive("bob") == "said ann hi\n"
    expect send("bob", "quit\nsay hi\n") == "said bob hi\n"
  })
}

test "a resident may listen in silence, but a stranger may not" {
  with_server([], () => {
    connect(["ann"])
    expect receive("stranger") == ""
    wait(5m)
    expect receive("stranger") == "bye idle\n"
    expect send("ann", "say still here\nquit\n") == "said ann still here\nbye quit\n"
  })
}

test "a stranger has a minute in all to say hello, however it's spread out" {
  with_server([], () => {
    for stranger in ["prompt", "late"] { expect send(stranger, "hel") == "" }
    wait(50s)
    expect send("prompt", "lo ann\n").starts_with("welcome ann\n")
    expect send("late", "lo") == ""
    wait(10s)
    expect receive("late") == "bye idle\n"
    expect send("prompt", "say hi\n") == "said ann hi\n"
  })
}

test "somebody who stops for a minute in the middle of a line is dropped, though they're sent things" {
  with_server([], () => {
    connect(["ann", "bob"])
    expect send("bob", "say never fini") == ""
    wait(50s)
    expect send("ann", "say hi\n") == "said ann hi\n"
    wait(15s)
    expect receive("ann") == "left bob\n"
    expect receive("bob") == "said ann hi\nbye idle\n"
  })
}

test "a line that has no ending when its client stops sending isn't carried out" {
  with_server([], () => {
    ann = connect_ann_by_socket()
    connect(["bob"])
    expect Net.write(ann, "say one\nsay two") is :sent
    _ = Net.shutdown(ann)
    expect read_to_end(ann) == "welcome ann\nlounge 1 ann\njoined bob\nsaid ann one\n"
    expect send_and_listen("bob", "", 5s) == "said ann one\nleft ann\n"
  })
}

test "commands are in lower case, and text may have a joiner but no tab or mark of direction" {
  with_server([], () => {
    connect(["ann"])
    for line in ["SAY hi", "door CLOSED", "hello bob"] {
      expect_refused("ann", line, "bad-command")
    }

    for line in ["say a\tb", "say a\u{200f}b"] { expect_refused("ann", line, "bad-text") }
    expect send("ann", "say a\u{200d}b\n") == "said ann a\u{200d}b\n"
    expect send("ann", "door\n") == "door open\n"
  })
}
