// Which connection speaks for each resident. A name can pass from one connection to another, so it
// isn't enough to tell them apart.
import shared_state { Table, Visitor }

// One connection's stay under a name. No two connections are given the same id.
pub data Session { name: Text, id: Int }

pub type Sessions { current: Table<Text, Int> }

pub fn Sessions.new() -> Sessions { Sessions { current: Table() } }

pub fn Sessions.visit(edit self, edit visitor: Visitor) { @current.visit(edit visitor) }

pub fn Sessions.id_of(self, name: Str) -> Int? { @current.get(name) }

pub fn Sessions.is_current(self, session: Session) -> Bool { @id_of(session.name) == session.id }

pub fn Sessions.begin(edit self, session: Session) { @current.put(session.name, session.id) }

pub fn Sessions.end(edit self, session: Session) {
  if @is_current(session) { @current.remove(session.name) }
}
