// The lines that clients send, and those that they're sent. README.md describes them for users.
import ./name_keys { NameKey }
import ./seating { Lounge }

pub const max_line_size = 1024
const max_name_size = 24

pub data Hello { name: Text, key: NameKey? }

pub type Door = open | closed

pub type Command =
  | say(Text)
  | reply(addressee: Text, text: Text)
  | together(Text)
  | alone
  | locate(Text)
  | visit(Text)
  | invite(Text)
  | set_door(Door)
  | door
  | group
  | who
  | lounges

// Any line after the first. `quit` isn't a Command, since it's for the connection and not the chat.
pub type Input = command(Command) | quit | blank | bad(Refusal)

pub table Refusal      | code: Str              | explanation: Str {
  no_hello             | "no-hello"             | "begin with: hello NAME"
  bad_name             | "bad-name"             | "a name is 1 to 24 of a-z, 0-9, _ and -"
  bad_key              | "bad-key"              | "a key is 8 to 64 printable ASCII characters without spaces"
  name_taken           | "name-taken"           | "somebody is connected under that name"
  wrong_key            | "wrong-key"            | "give the key that this name last came with, or none if it had none"
  bad_text             | "bad-text"             | "a line is UTF-8 with no control characters"
  too_long             | "too-long"             | "a line is at most 1024 bytes"
  bad_command          | "bad-command"          | "try: say TEXT, reply NAME TEXT, together NAME, alone, where NAME, visit NAME, invite NAME, door, door open, door closed, group, who, lounges, quit"
  offline              | "offline"              | "nobody is connected under that name"
  elsewhere            | "elsewhere"            | "they are in another lounge, try: visit NAME"
  yourself             | "yourself"             | "that is your own name"
  group_too_large      | "group-too-large"      | "no lounge could hold you all"
  too_many_groups      | "too-many-groups"      | "the server can't remember any more roommates"
  too_many_requests    | "too-many-requests"    | "wait for an answer, or send alone, which also leaves your group"
  already_here         | "already-here"         | "they are in your lounge"
  door_closed          | "door-closed"          | "their door is closed"
  no_room              | "no-room"              | "no lounge could hold you both and your connected roommates"
  too_many_invitations | "too-many-invitations" | "you have 32 open, and door closed ends them all"
}

pub table Goodbye | code: Str {
  quit            | "quit"
  replaced        | "replaced"
  too_slow        | "too-slow"
  full            | "full"
  idle            | "idle"
  shutdown        | "shutdown"
}

// Why somebody was moved.
pub type Cause = split | merge | together | visit

pub type Notice =
  | welcome(name: Text)
  | said(speaker: Text, text: Text)
  | replied(speaker: Text, addressee: Text, text: Text)
  | lounge(lounge: Lounge, names: List<Text>)
  | lounges(sizes: List<(Lounge, Int)>)
  | moved(from: Lounge, to: Lounge, cause: Cause)
  | joined(names: List<Text>)
  | left(names: List<Text>)
  | went(to: Lounge, names: List<Text>)
  | asked(asker: Text, asked: Text)
  | group(names: List<Text>)
  | at(name: Text, lounge: Lounge)
  | visited(visitor: Text, host: Text)
  | invited(host: Text, guest: Text)
  | door(Door)
  | refused(Refusal)
  | bye(Goodbye)

pub fn Notice.line(self) -> Text {
  match self {
    :welcome(name) => "welcome {name}\n"
    :said(speaker, text) => "said {speaker} {text}\n"
    :replied(speaker, addressee, text) => "replied {speaker} {addressee} {text}\n"
    :lounge(lounge, names) => "lounge {Int(lounge)} {listed(names)}\n"
    :lounges(sizes) => {
      entries = sizes.sorted().map(((lounge, size)) => "{Int(lounge)}:{size}")
      "lounges {entries.join(" ")}\n"
    }
    :moved(from, to, cause) => "moved {Int(from)} {Int(to)} {cause.name}\n"
    :joined(names) => "joined {listed(names)}\n"
    :left(names) => "left {listed(names)}\n"
    :went(to, names) => "went {Int(to)} {listed(names)}\n"
    :asked(asker, asked) => "asked {asker} {asked}\n"
    :group(names) => "group {listed(names)}\n"
    :at(name, lounge) => "at {name} {Int(lounge)}\n"
    :visited(visitor, host) => "visited {visitor} {host}\n"
    :invited(host, guest) => "invited {host} {guest}\n"
    :door(door) => "door {door.name}\n"
    :refused(refusal) => "error {refusal.code} {refusal.explanation}\n"
    :bye(reason) => "bye {reason.code}\n"
  }
}

fn listed(names: [Text]) -> Text { names.sorted().join(" ") }

// Reads a connection's first line. Whatever follows a good name is judged as a key, even if it
// isn't printable.
pub fn parse_hello(line: [u8]) -> Hello fails Refusal {
  text = line.utf8_lossy()
  (verb, rest) = first_word(text)
  (word, key) = first_word(rest)
  name = {
    if verb != "hello" { fail Refusal.no_hello }
    parse_name(word)
  } catch refusal {
    _ = printable(line)  // Without a good name, bad text is the first thing to report.
    fail refusal
  }

  if key == "" { return Hello { name, key: none } }
  Hello { name, key: NameKey.parse(key) else fail Refusal.bad_key }
}

pub fn parse_input(line: [u8]) -> Input {
  if line.trim().is_empty() { return :blank }
  if line.trim_chars(" ") == "quit".bytes { return :quit }
  :command(parse_command(line) catch refusal { return :bad(refusal) })
}

fn parse_command(line: [u8]) -> Command fails Refusal {
  match first_word(printable(line)) {
    ("say", text) if text != "" => :say(text)
    ("reply", rest) => {
      (addressee, text) = first_word(rest)
      if text == "" { fail Refusal.bad_command }
      :reply(parse_name(addressee), text)
    }
    ("together", name) => :together(parse_name(name))
    ("alone", "") => :alone
    ("where", name) => :locate(parse_name(name))
    ("visit", name) => :visit(parse_name(name))
    ("invite", name) => :invite(parse_name(name))
    ("door", "") => :door
    ("door", word) => :set_door(Door.from_name(word) else fail Refusal.bad_command)
    ("group", "") => :group
    ("who", "") => :who
    ("lounges", "") => :lounges
    else => fail Refusal.bad_command
  }
}

// With a control character, such as CR, a message could pass for someone else's.
fn printable(line: [u8]) -> Str fails Refusal {
  text = line.utf8() else fail Refusal.bad_text
  if text.chars.any(char => char.is_unsafe_to_print()) { fail Refusal.bad_text }
  text
}

// Returns the first word and what follows it, without the spaces around either.
fn first_word(text: Str) -> (Str, Str) {
  (word, rest) = text.trim_chars(" ").cut(' ')
  (word, (rest else "").trim_chars(" "))
}

// Names are ASCII and lose their case, so that nobody can pose as "ann" by being "Ann".
fn parse_name(text: Str) -> Text fails Refusal {
  name = text.lower_ascii()
  is_plain = name.bytes.all(byte => byte is 'a'..='z' | '0'..='9' | '_' | '-')
  if not is_plain or not 1 <= name.size <= max_name_size { fail Refusal.bad_name }
  name
}
