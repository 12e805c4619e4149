// Tells residents what has changed between two seatings. It works from the difference, so no kind
// of move can go unannounced, and somebody who ends up where they began isn't bothered.
import shared_state { Tx }
import ./outboxes { Outboxes }
import ./protocol { Cause, Notice }
import ./seating { Lounge, Seating }

// `from` is none for somebody who has just connected, and `to` for somebody who has gone.
data Move { name: Text, from: Lounge?, to: Lounge? }

// Between `earlier` and `later`, everyone whose lounge changed was told so before anything else.
pub spec fn told_movers_first(
  earlier: Outboxes,
  later: Outboxes,
  before: Seating,
  after: Seating,
  cause: Cause,
  visitors: Set<Text>,
) -> Bool {
  every name: Text {
    if before.lounge_of(name) is some(from) and after.lounge_of(name) is some(to) and from != to {
      why = if visitors.has(name) { Cause.visit } else { cause }
      later.was_sent_first(earlier, name, "moved {Int(from)} {Int(to)} {why.name}\n")
    }
  }
}

// `cause` is for everyone who moved but the `visitors`.
pub fn changes(
  edit outboxes: Outboxes,
  edit tx: Tx,
  before: Seating,
  after: Seating,
  cause: Cause?,
  visitors: Set<Text>,
) {
  proved require cause is not none or after.moved_nobody(before)
  claim every name: Text { outboxes.only_grew(old outboxes, name) }
  claim every name: Text {
    after.is_present(name) or outboxes.is_untouched(old outboxes, name)
  }

  claim if cause is some(why) {
    told_movers_first(old outboxes, outboxes, before, after, why, visitors)
  }

  if cause is some(why) {
    tell_movers(edit outboxes, edit tx, before, after, why, visitors)
  }

  spec told = outboxes
  moves = moves_between(before, after)
  var changed = Set<Lounge>()
  for move in moves {
    if move.from is some(lounge) { changed.add(lounge) }
    if move.to is some(lounge) { changed.add(lounge) }
  }

  for lounge in changed {
    invariant every name: Text { outboxes.only_grew(told, name) }
    invariant every name: Text { after.is_present(name) or outboxes.is_untouched(told, name) }

    tell_lounge(edit outboxes, edit tx, lounge, after.members(lounge), moves)
  }
}

fn tell_movers(
  edit outboxes: Outboxes,
  edit tx: Tx,
  before: Seating,
  after: Seating,
  cause: Cause,
  visitors: Set<Text>,
) {
  // Everyone whose lounge changed is told from where to where, and nobody else is told that.
  claim every name: Text {
    if before.lounge_of(name) is some(from) and after.lounge_of(name) is some(to) and from != to {
      why = if visitors.has(name) { Cause.visit } else { cause }
      outboxes.was_sent(old outboxes, name, "moved {Int(from)} {Int(to)} {why.name}\n")
    } else {
      outboxes.is_untouched(old outboxes, name)
    }
  }

  for name in after.everyone() {
    if before.lounge_of(name) is some(from) and after.lounge_of(name) is some(to) and from != to {
      why = if visitors.has(name) { Cause.visit } else { cause }
      outboxes.send(edit tx, name, Frozen.of(Notice.moved(from, to, why).line()))
    }
  }
}

fn moves_between(before: Seating, after: Seating) -> List<Move> {
  claim every move in result { move.to == after.lounge_of(move.name) }

  before.everyone().union(after.everyone()).filter_map(name => {
    from = before.lounge_of(name)
    to = after.lounge_of(name)
    if from == to { none } else { Move { name, from, to } }
  })
}

// Those who came learn who is in the lounge, and those who stayed learn who went and who came.
fn tell_lounge(
  edit outboxes: Outboxes,
  edit tx: Tx,
  lounge: Lounge,
  members: Set<Text>,
  moves: [Move],
) {
  proved require every move in moves { move.to != lounge or members.has(move.name) }
  claim every name: Text {
    members.has(name) or outboxes.is_untouched(old outboxes, name)
  }

  claim every name: Text { outboxes.only_grew(old outboxes, name) }

  came = Set.of(moves.filter(move => move.to == lounge).map(move => copy move.name))
  outboxes.send_to_all(edit tx, came, Frozen.of(Notice.lounge(lounge, members.keys()).line()))

  var news = ""
  for to, gone in moves.filter(move => move.from == lounge).group_by(move => move.to) {
    names = gone.map(move => copy move.name)
    notice: Notice = if to is some(other) { :went(other, names) } else { :left(names) }
    news.add(notice.line())
  }

  if not came.is_empty() { news.add(Notice.joined(came.keys()).line()) }
  outboxes.send_to_all(edit tx, members.difference(came), Frozen.of(news))
}
