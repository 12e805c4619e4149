// The keys that keep a roommate's name for them while they're away.
import sha256
import shared_state { Table, Visitor }

// Its text is private and it has no format, so that no other module can send or log it.
pub type NameKey { text: Text }

pub fn NameKey.parse(text: Str) -> NameKey? {
  is_plain = text.bytes.all(byte => byte is '!'..='~')
  if is_plain and 8 <= text.size <= 64 { NameKey { text } } else { none }
}

// Somebody who gave no key has no row.
pub type NameKeys { by_name: Table<Text, NameKey> }

pub fn NameKeys.new() -> NameKeys { NameKeys { by_name: Table() } }

pub fn NameKeys.walk_tables(edit self, edit walker: Visitor) { @by_name.visit(edit walker) }

pub spec fn NameKeys.key_of(self, name: Str) -> NameKey? { @by_name.get(name) }

pub fn NameKeys.matches(self, name: Str, offered: NameKey?) -> Bool {
  claim result == (offered == @key_of(name))

  kept = @by_name.get(name) else return offered is none
  offered is some(key) and sha256.constant_time_eq(key.text, kept.text)
}

pub fn NameKeys.set(edit self, name: Str, key: NameKey?) {
  claim @key_of(name) == key
  claim every other: Text { other == name or @key_of(other) == (old self).key_of(other) }

  if key is some(given) { @by_name.put(name, given) } else { @by_name.remove(name) }
}
