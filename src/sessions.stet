// Which connection speaks for each resident. A name can pass from one connection to another, and
// the one that it was taken from may be slow to notice, so it isn't enough to tell them apart.
import shared_state { Table, Visitor }

// One connection's stay under a name. No two connections are given the same id.
pub data Session { name: Text, id: Int }

pub type Sessions {
  current: Table<Text, Int> = Table(),
  replaced: Table<Int, Text> = Table(),  // What each had yet to be sent, until it ends.
}

pub fn Sessions.new() -> Sessions { Sessions {} }

pub fn Sessions.walk_tables(edit self, edit walker: Visitor) {
  @current.visit(edit walker)
  @replaced.visit(edit walker)
}

pub fn Sessions.id_of(self, name: Str) -> Int? { @current.get(name) }

pub fn Sessions.is_current(self, session: Session) -> Bool { @id_of(session.name) == session.id }

pub spec fn Sessions.unsent(self, id: Int) -> Text? { @replaced.get(id) }

pub fn Sessions.begin(edit self, session: Session) { @current.put(session.name, session.id) }

// Puts `session` in the place of its name's current one, for which `unsent` is kept.
pub fn Sessions.replace(edit self, session: Session, take unsent: Text) {
  @replaced.put(@current.at(session.name), unsent)
  @begin(session)
}

pub fn Sessions.end(edit self, name: Str) { @current.remove(name) }

// Returns what was kept for a session that has been replaced, and forgets it.
pub fn Sessions.take_unsent(edit self, id: Int) -> Text? {
  unsent = try copy @replaced.get(id)
  @replaced.remove(id)
  unsent
}
