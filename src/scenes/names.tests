// Who is given a name, and the keys that keep one for its holder.
import random
import tasks
import server/scenarios { close, wait }
import ../main { with_server }
import ./helpers {
  connect, expect_heard, last_words, pair_up_and_lose_bob, receive, refusal_of, send, three,
  with_keys,
}

with scenarios

test "a name is held until its connection ends" {
  with_server([], () => {
    connect(["ann"])
    expect refusal_of("hello Ann") == "error name-taken"

    close("ann")
    wait(1s)
    connect(["ann"])
  })
}

test "of those who ask for a name at once, one gets it" {
  with_server([], () => {
    replies = simulate(only: [], () => tasks.map_index(3, i => send("client-{i}", "hello ann\n")))
    expect replies.count(reply => reply.starts_with("welcome ann\n")) == 1
    expect replies.count(reply => reply.starts_with("error name-taken ")) == 2
  })
}

test "any other hello under a connected name is refused, and its holder hears nothing" {
  with_keys(() => {
    for hello in ["ann", "ann Ann-secret", "ann cat-secret", "bob", "bob ann-secret"] {
      expect refusal_of("hello {hello}") == "error name-taken"
    }

    expect refusal_of("hello ann short") == "error bad-key"
    expect_heard(three, "")
    expect send("ann", "who\n") == "lounge 1 ann bob cat\n"
  })
}

test "an absent roommate's name is kept for whoever has their key" {
  with_server([], () => {
    pair_up_and_lose_bob("hello bob Secret-12")
    for hello in ["hello bob", "hello bob secret-12"] {
      expect refusal_of(hello) == "error wrong-key"
    }

    expect receive("ann") == ""
    expect send("bob-2", "hello BOB Secret-12\n")
      == "welcome bob\nlounge 1 ann bob\ngroup ann bob\n"
    expect refusal_of("hello bob wrong-one") == "error name-taken"
    expect receive("ann") == "joined bob\n" and receive("bob-2") == ""
    expect send("bob-3", "hello bob Secret-12\n")
      == "welcome bob\nlounge 1 ann bob\ngroup ann bob\n"
  })
}

test "a roommate who races strangers for their name is the one who gets it" {
  with_server([], () => {
    pair_up_and_lose_bob("hello bob Secret-12")
    lines = ["hello bob\nalone\n", "hello bob Secret-12\n", "hello bob wrong-one\nalone\n"]
    replies = simulate(only: [], () => tasks.map_index(3, i => send("client-{i}", lines[i])))
    expect replies[1] == "welcome bob\nlounge 1 ann bob\ngroup ann bob\n"
    expect send("ann", "group\n") == "joined bob\ngroup ann bob\n"
  })
}

test "a roommate who gave no key returns with none" {
  with_server([], () => {
    pair_up_and_lose_bob("hello bob")
    expect refusal_of("hello bob Secret-12") == "error wrong-key"
    expect send("bob-2", "hello bob\n") == "welcome bob\nlounge 1 ann bob\ngroup ann bob\n"
  })
}

test "a name is free once its holder is neither connected nor in a group" {
  with_server([], () => {
    pair_up_and_lose_bob("hello bob Secret-12")
    expect send("ann", "alone\n") == "group ann\n"
    expect send("bob-2", "hello bob Another-key\n") == "welcome bob\nlounge 1 ann bob\n"
    expect send("bob-2", "quit\n") == "bye quit\n"
    expect send("bob-3", "hello bob\n") == "welcome bob\nlounge 1 ann bob\n"
  })
}

test "a key is 8 to 64 printable ASCII characters without spaces" {
  with_server([], () => {
    for size in [8, 64] {
      expect send("r{size}", "hello r{size} {"k".repeat(size)}\n").starts_with("welcome r{size}\n")
    }

    for key in [Text("1234567"), "k".repeat(65), "two long words", "contraseña"] {
      expect refusal_of("hello cat {key}") == "error bad-key"
    }

    expect refusal_of("hello c@t 1234567") == "error bad-name"
    expect refusal_of("hello r8 1234567") == "error bad-key"
  })
}

// Words that begin or end a first line in other protocols.
const protocol_words = [
  "HTTP/1.1", "HTTP/2.0", "RTSP/1.0", "SIP/2.0", "SSH-2.0-", "GET", "PROXY", "/",
]

test "every good key is let in, whatever else its hello looks like" (seed: u64) {
  with_server([], () => {
    var rng = random.new(seed), key = ""
    while key.size < 8 or (key.size < 56 and rng.below(3) == 0) {
      if rng.below(4) == 0 {
        key.push_char(Char(u8(0x21 + rng.below(94))))
      } else {
        key.add(protocol_words[rng.below(protocol_words.size)])
      }
    }

    expect send("ann", "hello ann {key}\n") == "welcome ann\nlounge 1 ann\n"
  })
}

test "a key may look like a version of HTTP" {
  key = each("HTTP/1.0", "HTTP/1.1", "HTTP/2.0")
  with_server([], () => {
    expect send("ann", "hello ann {key}\n") == "welcome ann\nlounge 1 ann\n"
    expect refusal_of("hello ann HTTP/0.9") == "error name-taken"
    expect send("ann-2", "hello ann {key}\r\n") == "welcome ann\nlounge 1 ann\n"
    expect last_words("ann") == "bye replaced\n"
  })
}

table KeyGiven | text: Str {
  no_key       | ""
  secret       | "Secret-12"
  lower_case   | "secret-12"
  longer       | "Secret-123"
}

// Who may have a name, by the rules in README.md.
type Register {
  connected: Map<Text, Text> = Map(),  // Each one's connection.
  connections_made: Int = 0,
  groups: List<Set<Text>> = [],
  keys: Map<Text, KeyGiven> = Map(),
}

fn Register.group_of(self, name: Str) -> Set<Text> {
  @groups.first_where(group => group.has(name)) else Set.of([copy name])
}

fn Register.say_hello(edit self, name: Str, key: KeyGiven) {
  hello = "hello {name} {key.text}"
  group = @group_of(name).keys().sorted()
  if @connected.has(name) and (key == :no_key or @keys[name] != key) {
    expect refusal_of(hello) == "error name-taken"
  } else if group.size > 1 and @keys[name] != key {
    expect refusal_of(hello) == "error wrong-key"
  } else {
    replaced = copy @connected.get(name)
    @connections_made += 1
    @connected[name] = "{name}-{@connections_made}"
    @keys[name] = key
    expect send(@connected[name], "{hello}\n")
      == "welcome {name}\nlounge 1 {@connected.keys().sorted().join(" ")}\n"
        + if group.size > 1 { "group {group.join(" ")}\n" } else { "" }
    if replaced is some(old_one) { expect last_words(old_one).ends_with("bye replaced\n") }
  }
}

test "a name is given to just those who may have it, after any history" (seed: u64) {
  set_time_limit(120s)
  names = ["ann", "bob", "cat"]
  with_server([], () => {
    var register = Register {}, rng = random.new(seed)
    for _ in 0..40 {
      name = names[rng.below(3)]
      other = names[rng.below(3)]
      is_connected = register.connected.has(name)
      connection = register.connected.get(name) else ""
      match rng.below(8) {
        0 | 1 if is_connected => {
          if rng.below(2) == 0 { expect send(connection, "quit\n").ends_with("bye quit\n") }
          close(connection)
          register.connected.swap_remove(name)
        }
        2 if is_connected => {
          expect send(connection, "alone\n").ends_with("group {name}\n")
          for edit group in register.groups { group.swap_remove(name) }
        }
        3..=6 if is_connected and register.connected.has(other) => {
          if register.group_of(name).has(other) { continue }
          expect send(connection, "together {other}\n").ends_with("asked {name} {other}\n")
          expect send(register.connected[other], "together {name}\n").contains("\ngroup ")
          united = register.group_of(name).union(register.group_of(other))
          register.groups = register.groups.filter(group => not group.has_any(united)) + [united]
        }
        else => register.say_hello(name, KeyGiven.all[rng.below(4)])
      }

      wait(1s)
    }
  })
}
