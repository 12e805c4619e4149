import random

type SmallLimit = Int where 2 <= it <= 8
type Person = Int where 0 <= it <= 8

// How far the smaller side is from a quarter of the people, and then how much talk is cut.
fn rank(names: [Text], leavers: Set<Text>, ties: Ties, now: MonotonicTime) -> (Int, Int) {
  var cut = 0
  for leaver in leavers {
    for name in names {
      if not leavers.has(name) { cut += ties.between(leaver, name, now) }
    }
  }

  smaller = min(leavers.size, names.size - leavers.size)
  (max(names.size - 4 * smaller, 0), cut)
}

// Every way to send some people off, and not all, that parts no roommates.
fn fair_divisions(seating: Seating, names: [Text]) -> List<Set<Text>> {
  all = List.filled_by(1 << names.size, bits => {
    Set.of(names.filter(name => ((bits >> (names.find(name) else panic("it's listed"))) & 1) == 1))
  })

  all[1..all.size - 1].filter(
    leavers => leavers.all(name => leavers.has_all(seating.group_with(name)))
  )
}

test "an arrival splits a full lounge where a search of every division would" (
  limit: SmallLimit,
  roommates: List<(Person, Person)>,
  replies: List<(Person, Person, u8)>,
) {
  names = List.filled_by(limit + 1, person => "r{person}")
  var seating = Seating(limit), ties = Ties(5m), now = Clock.monotonic()
  for name in names[..limit] { admit(edit seating, name, Doors(), ties, now) }
  for (first, second) in roommates.first_items(3) {
    (one, other) = (names[first % limit], names[second % limit])
    if not seating.are_together(one, other) { _ = unite(edit seating, one, other, ties, now) }
  }

  for (speaker, addressee, seconds) in replies {
    now += 1s * Int(seconds)
    ties.record_reply(names[speaker % names.size], names[addressee % names.size], now)
  }

  admit(edit seating, names[limit], Doors(), ties, now)
  leavers = Set.of(names).difference(seating.members(Lounge(1)))
  expect seating.sizes().size == 2 and 2 * leavers.size <= names.size
  expect rank(names, leavers, ties, now)
    == fair_divisions(seating, names).map(division => rank(names, division, ties, now)).min()
}

test "a visit splits a lounge where a search of every division that keeps me with my host would" (
  limit: SmallLimit,
  extra_visitors: Person,
  roommates: List<(Person, Person)>,
  replies: List<(Person, Person, u8)>,
) {
  // The first `limit` fill the host's lounge, and the rest are the visitors.
  names = List.filled_by(limit + 1 + extra_visitors % 3 % limit, person => "r{person}")
  (host, visitor) = (names[0], names[limit])
  var seating = Seating(limit), ties = Ties(5m), now = Clock.monotonic()
  for name in names[..limit] { admit(edit seating, name, Doors(), ties, now) }
  for (first, second) in roommates.first_items(3) {
    (one, other) = (names[first % limit], names[second % limit])
    if not seating.are_together(one, other) { _ = unite(edit seating, one, other, ties, now) }
  }

  for name in names[limit..] { _ = seating.arrive(name) }
  for name in names[limit + 1..] { _ = seating.unite(visitor, name) }
  for (speaker, addressee, seconds) in replies {
    now += 1s * Int(seconds)
    ties.record_reply(names[speaker % names.size], names[addressee % names.size], now)
  }

  allowed = fair_divisions(seating, names).filter(leavers => {
    leavers.has(host) == leavers.has(visitor)
      and max(leavers.size, names.size - leavers.size) <= limit
  })

  visit(edit seating, visitor, host, ties, now) catch refusal {
    expect refusal == :no_room and allowed.is_empty()
    return
  }

  leavers = Set.of(names).difference(seating.members(Lounge(1)))
  expect allowed.has(leavers) and 2 * leavers.size <= names.size
  expect rank(names, leavers, ties, now)
    == allowed.map(division => rank(names, division, ties, now)).min()
}

test "a party of several groups is kept whole, though each is talking to someone else" {
  var seating = Seating(3), ties = Ties(5m)
  now = Clock.monotonic()
  for name in ["ann", "bob"] { admit(edit seating, name, Doors(), ties, now) }
  annex = seating.arrive("cat")
  seating.merge(seating.arrive("dan"), annex)
  ties.record_reply("cat", "ann", now)
  ties.record_reply("dan", "bob", now)

  expect settle(edit seating, annex, Lounge(1), ties, now)
  expect seating.lounge_of("cat") == seating.lounge_of("dan") and seating.size_of(Lounge(1)) == 3
}

test "a lounge of 200 in twenty separate conversations is split between them" {
  var seating = Seating(200), ties = Ties(5m), rng = random.new(1)
  var names = List.filled_by(200, person => "r{person}")
  now = Clock.monotonic()
  for name in names { admit(edit seating, name, Doors(), ties, now) }

  rng.shuffle(edit names)
  for circle in names.chunks(10) {
    for at in 1..10 {
      addressee = circle[rng.below(at)]
      for _ in 0..=rng.below(3) { ties.record_reply(circle[at], addressee, now) }
      for _ in 0..rng.below(3) { ties.record_reply(addressee, circle[at], now) }
    }
  }

  admit(edit seating, "newcomer", Doors(), ties, now)
  expect rank(names + ["newcomer"], seating.members(Lounge(2)), ties, now) == (0, 0)
}
