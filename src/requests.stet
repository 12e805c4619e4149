// Requests from one resident to another that are still open. The chat has two sets of them. One is
// to stay together: it takes both people to form a group, so that nobody can attach themselves to
// someone else. The other is invitations, in which a host asks a guest to visit.
import shared_state { Table, Visitor }
import ./protocol { Refusal }

const max_open_per_asker = 32

pub type Requests {
  too_many: Refusal,  // For an asker who has all that they may have open.
  by_asker: Table<Text, Set<Text>> = Table(),
}

pub fn Requests.new(too_many: Refusal) -> Requests { Requests { too_many } }

pub fn Requests.walk_tables(edit self, edit walker: Visitor) { @by_asker.visit(edit walker) }

pub fn Requests.has(self, asker: Str, asked: Str) -> Bool {
  @by_asker.get(asker) is some(open) and open.has(asked)
}

pub spec fn Requests.opened_none(self, before: Requests) -> Bool {
  every asker: Text {
    every asked: Text {
      if @has(asker, asked) { before.has(asker, asked) }
    }
  }
}

pub spec fn Requests.opened_only(self, before: Requests, asker: Str, asked: Str) -> Bool {
  every one: Text {
    every other: Text {
      if @has(one, other) { before.has(one, other) or (one == asker and other == asked) }
    }
  }
}

pub spec fn Requests.has_none_about(self, name: Str) -> Bool {
  every other: Text { not @has(name, other) and not @has(other, name) }
}

// Returns false if that request was already open.
pub fn Requests.add(edit self, asker: Str, asked: Str) -> Bool fails Refusal {
  claim @opened_only(old self, asker, asked)
  claim if succeeds { @has(asker, asked) }
  claim (old self).opened_none(self)  // It ends none.

  if @has(asker, asked) { return false }
  edit open = @by_asker.get_or_insert(asker, Set())
  if open.size >= max_open_per_asker { fail @too_many }
  open.add(asked)
}

pub fn Requests.remove(edit self, asker: Str, asked: Str) {
  claim @opened_none(old self) and not @has(asker, asked)

  if edit @by_asker.get_to_edit(asker) is some(open) { open.swap_remove(asked) }
}

// Drops every request from one of `names` to another.
pub fn Requests.forget_among(edit self, names: Set<Text>) {
  claim every one: Text {
    every other: Text {
      @has(one, other) == ((old self).has(one, other) and not (names.has(one) and names.has(other)))
    }
  }

  for name in names {
    invariant every one: Text {
      every other: Text {
        @has(one, other)
          == ((old self).has(one, other)
            and not (names.has(one) and not _rest.has(one) and names.has(other)))
      }
    }

    if edit @by_asker.get_to_edit(name) is some(open) { open.retain(asked => not names.has(asked)) }
  }
}

// Drops every request from `asker`.
pub fn Requests.withdraw_all(edit self, asker: Str) {
  claim every one: Text {
    every other: Text {
      @has(one, other) == ((old self).has(one, other) and one != asker)
    }
  }

  @by_asker.remove(asker)
}

// Drops every request from or to `name`.
pub fn Requests.forget(edit self, name: Str) {
  claim @opened_none(old self)
  claim @has_none_about(name)

  @by_asker.remove(name)
  askers = @by_asker.keys_where((_, open) => open.has(name))
  prove every asker: Text {
    if @has(asker, name) { askers.has(asker) }
  }

  for at, asker in askers {
    invariant @opened_none(old self)
    invariant every other: Text { not @has(name, other) }
    invariant every other: Text {
      if @has(other, name) { askers[at..].has(other) }
    }

    @remove(asker, name)
  }
}
