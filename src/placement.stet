// Chooses the lounge that somebody joins, and splits it if that would take it past its limit.
import ./partition { Crowd, Link }
import ./protocol { Cause, Refusal }
import ./seating { Group, Lounge, Seating }
import ./ties { Ties }

// A resident joins their roommates, or those that they've been talking to, or the emptiest lounge.
pub fn admit(edit seating: Seating, name: Str, ties: Ties, now: MonotonicTime) {
  with_roommates = seating.group_with(name).filter_map(roommate => seating.lounge_of(roommate))
  home = with_roommates.first()
    else best_lounge(seating, Set.of([copy name]), seating.sizes(), ties, now)
  annex = seating.arrive(name)
  if home is some(lounge) { _ = settle(edit seating, annex, lounge, ties, now) }
}

// Makes one group of two, and brings it together in whichever of their lounges has room. If neither
// has, one of them splits.
pub fn unite(edit seating: Seating, one: Str, other: Str, ties: Ties, now: MonotonicTime) -> Cause
    fails Refusal {
  claim seating.has_same_people(old seating)
  claim if succeeds { seating.are_together(one, other) }
  claim succeeds == (old seating).fit_together(one, other)
  claim every name: Text {
    seating.group_of(name) == (old seating).group_of(
      if succeeds and (old seating).are_together(name, other) { one } else { name }
    )
  }

  origins = [one, other].map(name => seating.lounge_of(name) else panic("both are present"))
  annex = seating.unite(one, other) else fail Refusal.group_too_large
  party = seating.members(annex)
  sizes = Map.of(origins, lounge => (lounge, seating.size_of(lounge)))
  roomy = sizes.filter((_, size) => size + party.size <= seating.limit)
  home = best_lounge(seating, party, if roomy.is_empty() { sizes } else { roomy }, ties, now)
    else panic("they came from somewhere")
  if settle(edit seating, annex, home, ties, now) { :split } else { :together }
}

// Of the lounges whose sizes are given, returns the one that `party` talks with most. If that's a
// tie, as it is for strangers, it returns the emptiest.
pub fn best_lounge(
  seating: Seating,
  party: Set<Text>,
  sizes: Map<Lounge, Int>,
  ties: Ties,
  now: MonotonicTime,
) -> Lounge? {
  claim if result is some(lounge) { sizes.has(lounge) } else { sizes.is_empty() }

  var pulls = Map.of(sizes.keys(), lounge => (lounge, 0))
  for name in seating.everyone().difference(party) {
    if seating.lounge_of(name) is some(lounge) and pulls.has(lounge) {
      for member in party { pulls[lounge] += ties.between(member, name, now) }
    }
  }

  sizes.keys().min_by(lounge => (-pulls[lounge], sizes[lounge], lounge))
}

// Brings those who are waiting in `annex` into `home`. Returns whether that took a split.
fn settle(
  edit seating: Seating,
  annex: Lounge,
  home: Lounge,
  ties: Ties,
  now: MonotonicTime,
) -> Bool {
  claim seating.has_same_people(old seating) and seating.has_same_groups(old seating)

  if seating.size_of(annex) + seating.size_of(home) <= seating.limit {
    seating.merge(annex, home)
    return false
  }

  seating.divide(home, annex, choose_leavers(seating, annex, home, ties, now))
  true
}

// Divides the people of both lounges in two, and returns the groups on the smaller side.
fn choose_leavers(
  seating: Seating,
  annex: Lounge,
  home: Lounge,
  ties: Ties,
  now: MonotonicTime,
) -> Set<Group> {
  people = seating.members(home).union(seating.members(annex))
  groups = people.keys().group_by(name => seating.group_of(name) else panic("a member has a group"))
  var positions = Map<Text, Size>()
  for position, names in groups.values() {
    for name in names { positions[name] = position }
  }

  links = ties.active(people, now).filter_map(exchange => {
    other = try positions.get(exchange.addressee)
    Link { one: positions[exchange.speaker], other, weight: exchange.strength }
  })

  crowd = Crowd { sizes: groups.map((_, names) => Int(names.size)), links, limit: seating.limit }

  // The search starts from the two lounges as they are, so it always has a division that fits.
  sides = partition.divide(crowd, groups.map((_, names) => seating.lounge_of(names[0]) == annex))
  smaller_side = 2 * people.count(name => sides[positions[name]]) <= people.size
  Set.of(groups.filter((_, names) => sides[positions[names[0]]] == smaller_side).keys())
}
