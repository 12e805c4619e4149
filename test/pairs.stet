// Forming groups, for the scripts in this folder.
import net
import ./client { Client, arrive }

// Pairs come side by side, since one connection's lines are read slowly.
pub const pairs_at_once = 400

// Passes over the news of who is in which lounge.
pub fn hear(edit client: Client, expected: Str) {
  var line = client.next_line()
  while line.cut(' ').0 is "lounge" | "joined" | "left" | "went" | "moved" {
    line = client.next_line()
  }

  if line != expected {
    Log.line("{client.name} expected {expected}, and heard {line}")
    panic("an unexpected line")
  }
}

pub fn ask(edit client: Client, line: Str, answer: Str) {
  client.send("{line}\n")
  hear(edit client, answer)
}

pub fn request(edit asker: Client, edit asked: Client) {
  notice = "asked {asker.name} {asked.name}"
  ask(edit asker, "together {asked.name}", notice)
  hear(edit asked, notice)
}

// The names are in alphabetical order.
pub fn pair_up(port: net.Port, one: Str, other: Str) -> (Client, Client) {
  var first = arrive(port, one), second = arrive(port, other)
  request(edit first, edit second)
  ask(edit second, "together {one}", "group {one} {other}")
  hear(edit first, "group {one} {other}")
  (first, second)
}

pub fn pair_up_and_quit(port: net.Port, one: Str, other: Str) {
  var pair = pair_up(port, one, other)
  ask(edit pair.0, "quit", "bye quit")
  ask(edit pair.1, "quit", "bye quit")
}
