// Starting and stopping the server. The other scenes that run the real main are in scenes/, in a
// file for each subject.
import tasks
import server/scenarios { checkpoint, close, run_command, send_sigterm }
import ./scenes/helpers { connect, fill_backlog, last_words, receive, send }

with scenarios

pub fn with_server(flags: [Str], scenario: fn()) {
  scenarios.run(main, settings: ["--listen", "127.0.0.1:8090"] + flags, scenario)
}

test "a bad option exits with 2" {
  option = each("--limit 1", "--limit 501", "--half-life 0s")
  with_server([], () => {
    expect run_command("--listen 127.0.0.1:8091 {option}").exit_code == 2
  })
}

test "a second server on a port that's in use exits with 1, and doesn't say that it's listening" {
  with_server([], () => {
    second = run_command("--listen 127.0.0.1:8090")
    expect second.exit_code == 1 and not (second.stdout + second.stderr).contains("listening")
    connect(["ann"])
  })
}

test "a shutdown during a flood gives everyone the same messages, and doesn't wait for the rest" {
  with_server([], () => {
    connect(["ann", "eve"])
    early = send("eve", "say a\n".repeat(100))
    since = checkpoint()
    send_sigterm()
    expect since.exit_codes() == [0]
    expect checkpoint().at - since.at < 1000
    heard = receive("ann")
    said = early + receive("eve")
    expect heard.ends_with("bye shutdown\n") and said.ends_with("bye shutdown\n")
    expect 20 <= heard.count("said eve a\n") < 100
      and heard.count("said eve a\n") == said.count("said eve a\n")
  })
}

test "a shutdown delivers what was accepted, and doesn't wait for idle residents" {
  with_server([], () => {
    connect(["ann", "bob"])
    expect send("ann", "say good night\n") == "said ann good night\n"
    since = checkpoint()
    send_sigterm()
    expect since.exit_codes() == [0]
    expect checkpoint().at - since.at < 1000
    heard = receive("bob")
    expect heard.starts_with("said ann good night\n") and heard.ends_with("bye shutdown\n")
  })
}

test "a shutdown gives somebody who is behind time to catch up" {
  with_server([], () => {
    connect(["ann"])
    posted = fill_backlog(speakers: 10)
    for i in 0..10 { close("r{i}") }
    (heard, _) = tasks.all(
      () => {
        _ = tasks.sleep(2s)
        last_words("ann")
      },
      () => send_sigterm(),
    )
    expect heard.starts_with(posted) and heard.ends_with("bye shutdown\n")
  })
}

test "a shutdown says goodbye to those who haven't finished a hello too" {
  with_server([], () => {
    connect(["ann"])
    expect receive("silent") == "" and send("partway", "hello b") == ""
    since = checkpoint()
    send_sigterm()
    expect since.exit_codes() == [0] and checkpoint().at - since.at < 5000
    for connection in ["ann", "silent", "partway"] {
      expect last_words(connection) == "bye shutdown\n"
    }
  })
}
