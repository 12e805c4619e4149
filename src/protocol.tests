test "a hello gives a plain, lower-case name" {
  expect parse_hello("hello  Ann_B-2 ") == Hello { name: "ann_b-2", key: none }
  expect parse_hello("hello {"a".repeat(24)}") == Hello { name: "a".repeat(24), key: none }
  expect parse_hello("hello {each("", "änn", "a".repeat(25))}") fails :bad_name
  expect parse_hello(each("", "say hi", "helloann")) fails :no_hello
  expect parse_hello(each("say \x1b", "hello\tann", "hello ann\t", "hello c@t \0")) fails :bad_text
}

test "a key keeps its capitals, and not the spaces around it" {
  key = NameKey.parse("Secret-12") else panic("it's well formed")
  expect parse_hello("hello Ann  Secret-12 ") == Hello { name: "ann", key }
}

test "whatever follows a good name is a key or a bad key" {
  expect parse_hello("hello ann {each("bob", "\t")}") fails :bad_key
  for byte in 0..256 {
    line = concat(["hello ann Secret-12", [u8(byte)]])
    if 0x20 <= byte <= 0x7e {
      expect parse_hello(line).key is not none
    } else {
      expect parse_hello(line) fails :bad_key
    }
  }
}

test "commands are read" {
  expect parse_command("say  où est  la laverie? ") == :say("où est  la laverie?")
  expect parse_command("reply Bob floor 2") == :reply("bob", "floor 2")
  expect parse_command(each("say", "say  ", "reply bob", "dance")) fails :bad_command
}

test parse_input {
  "who"      => :command(:who)
  "quit"     => :quit
  "  quit "  => :quit
  "quit now" => :bad(:bad_command)
  "quit\t"   => :bad(:bad_text)
  " \t"      => :blank
}

test "`bad-command` lists the commands for reaching a friend" {
  command = each("where NAME", "visit NAME", "invite NAME", "door", "door open", "door closed")
  expect Refusal.bad_command.explanation.contains(" {command},")
}

test "text that could forge a line or drive a terminal is refused" {
  expect parse_command("say a{each("\r", "\x1b", "\0", "\u{2028}", "\u{202e}")}b") fails :bad_text
  expect parse_command(['s', 'a', 'y', ' ', 0xff]) fails :bad_text
}

test "whatever is said goes out as one line" (text: Text) {
  command = parse_command("say {text}") catch _ { return }
  :say(said) = command else panic("it began with say")
  expect Notice.said("ann", said).line().lines() == ["said ann {text.trim()}"]
}

// `bad-command` only lists the commands, and advises none of them.
test "no refusal advises `alone` without saying that it leaves your group" {
  refusal = each(Refusal.all)
  if refusal != :bad_command and refusal.explanation.contains("alone") {
    expect refusal.explanation.contains("leaves your group")
  }
}
