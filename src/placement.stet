// Chooses the lounge that somebody joins, and splits it if that would take it past its limit.
import ./announce { Reason }
import ./doors { Doors }
import ./partition { Crowd, Link }
import ./protocol { Refusal }
import ./seating { Group, Lounge, Seating, people_in }
import ./ties { Ties }

// A resident joins their roommates, or those that they've been talking to, or the emptiest lounge.
pub fn admit(edit seating: Seating, name: Str, doors: Doors, ties: Ties, now: MonotonicTime) {
  claim seating.is_present(name) and seating.joined_nobody(old seating)
  claim every other: Text {
    other == name or seating.is_present(other) == (old seating).is_present(other)
  }

  claim every known: Text {
    (old seating).group_of(known) is none
      or seating.group_of(known) == (old seating).group_of(known)
  }

  with_roommates = seating.group_with(name).filter_map(roommate => seating.lounge_of(roommate))
  home = with_roommates.first()
    else best_lounge(seating, Set.of([copy name]), seating.sizes(), (newcomer, other) => {
      pull_on_newcomer(newcomer, other, doors, ties, now)
    })

  annex = seating.arrive(name)
  if home is some(lounge) { _ = settle(edit seating, annex, lounge, ties, now) }
}

// A newcomer's own replies and visits to somebody whose door is closed don't draw them there.
fn pull_on_newcomer(
  newcomer: Str,
  other: Str,
  doors: Doors,
  ties: Ties,
  now: MonotonicTime,
) -> Int {
  match doors.door_of(other) {
    :open => ties.between(newcomer, other, now)
    :closed => ties.strength(other, newcomer, now)
  }
}

// Makes one group of two, and brings it together in whichever of their lounges has room. If neither
// has, one of them splits.
pub fn unite(edit seating: Seating, one: Str, other: Str, ties: Ties, now: MonotonicTime) -> Reason
    fails Refusal {
  claim seating.has_same_people(old seating)
  claim if succeeds { seating.are_together(one, other) }
  claim succeeds
    == ((old seating).fit_together(one, other) and (old seating).have_places(one, other))
  claim every name: Text {
    seating.group_of(name) == (old seating).group_of(
      if succeeds and (old seating).are_together(name, other) { one } else { name }
    )
  }

  origins = [one, other].map(name => seating.lounge_of(name) else panic("both are present"))
  annex = seating.unite(one, other)
  party = seating.members(annex)
  sizes = Map.of(origins, lounge => (lounge, seating.size_of(lounge)))
  roomy = sizes.filter((_, size) => size + party.size <= seating.limit)
  choices = if roomy.is_empty() { sizes } else { roomy }
  home = best_lounge(seating, party, choices, (member, name) => ties.between(member, name, now))
    else panic("they came from somewhere")
  if settle(edit seating, annex, home, ties, now) { :split } else { :together }
}

// Brings a visitor and their roommates to the host's lounge. The host and the host's roommates step
// out to meet them first, so that a split can't come between them.
pub fn visit(edit seating: Seating, visitor: Str, host: Str, ties: Ties, now: MonotonicTime)
    fails Refusal {
  claim seating.has_same_people(old seating) and seating.has_same_groups(old seating)
  claim succeeds == (old seating).can_meet(visitor, host)
  claim if succeeds { seating.lounge_of(visitor) == seating.lounge_of(host) }

  home = seating.lounge_of(host) else panic("the host is present")
  annex = seating.meet(visitor, host)
  _ = settle(edit seating, annex, home, ties, now)
}

// Of the lounges whose sizes are given, returns the one whose people pull hardest on `party`, by
// `pull(member, other)`. If that's a tie, as it is for strangers, it returns the emptiest.
pub fn best_lounge(
  seating: Seating,
  party: Set<Text>,
  sizes: Map<Lounge, Int>,
  pull: fn(Str, Str) -> Int,
) -> Lounge? {
  claim if result is some(lounge) { sizes.has(lounge) } else { sizes.is_empty() }

  var pulls = Map.of(sizes.keys(), lounge => (lounge, 0))
  for other in seating.everyone().difference(party) {
    if seating.lounge_of(other) is some(lounge) and pulls.has(lounge) {
      for member in party { pulls[lounge] += pull(member, other) }
    }
  }

  sizes.keys().min_by(lounge => (-pulls[lounge], sizes[lounge], lounge))
}

// Brings the party that's waiting in `annex` into `home`. Returns whether that took a split, which
// leaves the party whole.
fn settle(
  edit seating: Seating,
  annex: Lounge,
  home: Lounge,
  ties: Ties,
  now: MonotonicTime,
) -> Bool {
  proved require annex != home
  claim seating.has_same_people(old seating) and seating.has_same_groups(old seating)
  claim every one: Text {
    every other: Text {
      if (old seating).lounge_of(one) == annex and (old seating).lounge_of(other) == annex {
        seating.lounge_of(one) == seating.lounge_of(other)
      }
    }
  }

  if seating.size_of(annex) + seating.size_of(home) <= seating.limit {
    seating.merge(annex, home)
    return false
  }

  seating.divide(home, annex, choose_leavers(seating, annex, home, ties, now))
  true
}

// Divides the people of both lounges in two, and returns the groups on the smaller side. The search
// sees everyone in `annex` as one group, its last, so it can't part them.
fn choose_leavers(
  seating: Seating,
  annex: Lounge,
  home: Lounge,
  ties: Ties,
  now: MonotonicTime,
) -> Set<Group> {
  proved require annex != home
  claim seating.can_divide(home, annex, result)
  claim every one, _ in seating.groups_in(annex) {
    every other, _ in seating.groups_in(annex) { result.has(one) == result.has(other) }
  }

  at_home = seating.groups_in(home).entry_list()
  people = seating.members(home).union(seating.members(annex))
  crowd = Crowd {
    sizes: at_home.map(group => group.value) + [seating.size_of(annex)],
    links: links_among(seating, people, at_home.map(group => group.key), annex, ties, now),
    limit: seating.limit,
  }

  // The search starts from the two lounges as they are, so it always has a division that fits.
  start = List.filled_by(crowd.sizes.size, at => at >= at_home.size)
  prove crowd.fits(start) by {
    partition.last_groups_leave(crowd.sizes, start, at_home.size)
    prove partition.leavers_among(crowd.sizes, start) == seating.size_of(annex)
    prove crowd.sizes.sum() == seating.size_of(home) + seating.size_of(annex)
  }

  found = partition.divide(crowd, start)
  groups = at_home + seating.groups_in(annex).entry_list()
  sides = List.filled_by(groups.size, at => found[min(at, at_home.size)])
  spec sizes = groups.map(group => group.value)
  prove partition.leavers_among(sizes, sides) == partition.leavers_among(crowd.sizes, found) by {
    prove sizes[at_home.size..] == seating.groups_in(annex).entry_list().map(group => group.value)
    partition.last_groups_as_one(sizes, sides, crowd.sizes, found, at_home.size)
  }

  // No group is in both lounges.
  prove every i in 0..groups.size {
    every j in 0..i { groups[i].key != groups[j].key }
  }

  leaving = groups_on(groups, sides, true)
  leavers = groups.sum(group => if leaving.has(group.key) { group.value } else { 0 })
  if 2 * leavers <= people.size { leaving } else { groups_on(groups, sides, false) }
}

// Returns the groups that the search put on one side.
fn groups_on(groups: [MapEntry<Group, Int>], sides: [Bool], side: Bool) -> Set<Group> {
  proved require sides.size == groups.size
  proved require every i in 0..groups.size {
    every j in 0..i { groups[i].key != groups[j].key }
  }

  claim every at, group in groups { result.has(group.key) == (sides[at] == side) }

  spec leavers = partition.leavers_among(groups.map(group => group.value), sides)
  claim people_in(groups, result)
    == if side { leavers } else { groups.sum(group => group.value) - leavers }

  var chosen = Set<Group>()
  for at, group in groups {
    invariant every i in 0..groups.size {
      chosen.has(groups[i].key) == (i < at and sides[i] == side)
    }

    if sides[at] == side { chosen.add(group.key) }
  }

  chosen
}

// Returns the active exchanges among `people`, by the positions of their groups. Those in `annex`
// share the position after the last.
fn links_among(
  seating: Seating,
  people: Set<Text>,
  groups: [Group],
  annex: Lounge,
  ties: Ties,
  now: MonotonicTime,
) -> List<Link> {
  positions = Map.of(people.keys(), name => {
    if seating.lounge_of(name) == annex { return (copy name, groups.size) }
    group = seating.group_of(name) else panic("a member has a group")
    (copy name, groups.find(group) else panic("a member's group is listed"))
  })

  ties.active(people, now).filter_map(exchange => {
    other = try positions.get(exchange.addressee)
    Link { one: positions[exchange.speaker], other, weight: exchange.strength }
  })
}
