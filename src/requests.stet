// Requests to stay together that haven't been answered. It takes both people to form a group, so
// that nobody can attach themselves to someone else.
import shared_state { Table, Visitor }
import ./protocol { Refusal }

const max_open_per_asker = 32

pub type Requests { by_asker: Table<Text, Set<Text>> }

pub fn Requests.new() -> Requests { Requests { by_asker: Table() } }

pub fn Requests.visit(edit self, edit visitor: Visitor) { @by_asker.visit(edit visitor) }

pub fn Requests.has(self, asker: Str, asked: Str) -> Bool {
  @by_asker.get(asker) is some(open) and open.has(asked)
}

// Returns false if that request was already open.
pub fn Requests.add(edit self, asker: Str, asked: Str) -> Bool fails Refusal {
  if @has(asker, asked) { return false }
  edit open = @by_asker.get_or_insert(asker, Set())
  if open.size >= max_open_per_asker { fail Refusal.too_many_requests }
  open.add(asked)
}

pub fn Requests.remove(edit self, asker: Str, asked: Str) {
  if edit @by_asker.get_to_edit(asker) is some(open) { open.swap_remove(asked) }
}

// Drops every request from or to `name`.
pub fn Requests.forget(edit self, name: Str) {
  @by_asker.remove(name)
  for asker in @by_asker.keys_where((_, open) => open.has(name)) { @remove(asker, name) }
}
