// Tells residents what has changed between two seatings. It works from the difference, so no kind
// of move can go unannounced, and somebody who ends up where they began isn't bothered.
import shared_state { Tx }
import ./outboxes { Outboxes }
import ./protocol { Cause, Notice }
import ./seating { Lounge, Seating }

// Why people are moved. A visit can move others besides its visitors, by splitting a lounge.
pub type Reason = split | merge | together | visit(visitors: Set<Text>)

fn Reason.cause_for(self, name: Str) -> Cause {
  match self {
    :split => :split
    :merge => :merge
    :together => :together
    :visit(visitors) => if visitors.has(name) { :visit } else { :split }
  }
}

// The line that README.md promises somebody who is moved, for the claims.
spec fn moved_line(name: Str, from: Lounge, to: Lounge, reason: Reason) -> Text {
  cause: Cause = match reason {
    :visit(visitors) if visitors.has(name) => :visit
    :split | :visit(_) => :split
    :merge => :merge
    :together => :together
  }

  "moved {Int(from)} {Int(to)} {cause.name}\n"
}

// Between `earlier` and `later`, everyone whose lounge changed was told so before anything else.
pub spec fn told_movers_first(
  earlier: Outboxes,
  later: Outboxes,
  before: Seating,
  after: Seating,
  reason: Reason,
) -> Bool {
  every name: Text {
    if before.lounge_of(name) is some(from) and after.lounge_of(name) is some(to) and from != to {
      later.was_sent_first(earlier, name, moved_line(name, from, to, reason))
    }
  }
}

pub fn tell_movers(
  edit outboxes: Outboxes,
  edit tx: Tx,
  before: Seating,
  after: Seating,
  reason: Reason,
) {
  // Everyone whose lounge changed is told from where to where, and nobody else is told that.
  claim every name: Text {
    if before.lounge_of(name) is some(from) and after.lounge_of(name) is some(to) and from != to {
      outboxes.was_sent(old outboxes, name, moved_line(name, from, to, reason))
    } else {
      outboxes.is_untouched(old outboxes, name)
    }
  }

  for name in after.everyone() {
    if before.lounge_of(name) is some(from) and after.lounge_of(name) is some(to) and from != to {
      outboxes.send(edit tx, name, Frozen.of(Notice.moved(from, to, reason.cause_for(name)).line()))
    }
  }
}

// Tells each lounge that has changed who came and who went.
pub fn tell_lounges(edit outboxes: Outboxes, edit tx: Tx, before: Seating, after: Seating) {
  claim every name: Text { outboxes.only_grew(old outboxes, name) }
  claim every name: Text {
    after.is_present(name) or outboxes.is_untouched(old outboxes, name)
  }

  moves = moves_between(before, after)
  var changed = Set<Lounge>()
  for move in moves {
    if move.from is some(lounge) { changed.add(lounge) }
    if move.to is some(lounge) { changed.add(lounge) }
  }

  for lounge in changed {
    invariant every name: Text { outboxes.only_grew(old outboxes, name) }
    invariant every name: Text {
      after.is_present(name) or outboxes.is_untouched(old outboxes, name)
    }

    tell_lounge(edit outboxes, edit tx, lounge, after.members(lounge), moves)
  }
}

// `from` is none for somebody who has just connected, and `to` for somebody who has gone.
data Move { name: Text, from: Lounge?, to: Lounge? }

fn moves_between(before: Seating, after: Seating) -> List<Move> {
  claim every move in result { move.to == after.lounge_of(move.name) }

  before.everyone().union(after.everyone()).filter_map(name => {
    from = before.lounge_of(name)
    to = after.lounge_of(name)
    if from == to { none } else { Move { name, from, to } }
  })
}

// Those who came learn who is in the lounge, and those who stayed learn who went and who came.
fn tell_lounge(
  edit outboxes: Outboxes,
  edit tx: Tx,
  lounge: Lounge,
  members: Set<Text>,
  moves: [Move],
) {
  proved require every move in moves { move.to != lounge or members.has(move.name) }
  claim every name: Text {
    members.has(name) or outboxes.is_untouched(old outboxes, name)
  }

  claim every name: Text { outboxes.only_grew(old outboxes, name) }

  came = Set.of(moves.filter(move => move.to == lounge).map(move => copy move.name))
  outboxes.send_to_all(edit tx, came, Frozen.of(Notice.lounge(lounge, members.keys()).line()))

  var news = ""
  for to, gone in moves.filter(move => move.from == lounge).group_by(move => move.to) {
    names = gone.map(move => copy move.name)
    notice: Notice = if to is some(other) { :went(other, names) } else { :left(names) }
    news.add(notice.line())
  }

  if not came.is_empty() { news.add(Notice.joined(came.keys()).line()) }
  outboxes.send_to_all(edit tx, members.difference(came), Frozen.of(news))
}
