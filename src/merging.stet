// Merges lounges that have emptied.
import ./placement
import ./seating { Limit, Lounge, Seating }
import ./ties { Ties }

pub type Delay = Duration where it >= 0s

// A merge leaves at least a quarter of the seats free, so that the next arrival doesn't undo it.
// But it may take the last seat, rather than leave somebody alone.
fn should_merge(one: Int, other: Int, limit: Limit) -> Bool {
  one + other <= if min(one, other) == 1 { limit } else { 3 * limit / 4 }
}

// README.md's rule, for the claims.
spec fn can_merge(seating: Seating, due: Set<Lounge>, one: Lounge, other: Lounge) -> Bool {
  smaller = min(seating.size_of(one), seating.size_of(other))
  people = seating.size_of(one) + seating.size_of(other)
  one != other
    and due.has(one)
    and due.has(other)
    and smaller > 0
    and (4 * people <= 3 * seating.limit or (smaller == 1 and people <= seating.limit))
}

// Since when each lounge has been empty enough to merge with some other.
pub type Watch { delay: Delay, since: Map<Lounge, MonotonicTime> = Map() }

pub fn Watch.new(delay: Delay) -> Watch { Watch { delay } }

// Call this whenever the seating changes.
pub fn Watch.updated(self, seating: Seating, now: MonotonicTime) -> Watch {
  by_size = seating.sizes().entry_list().sorted_by(entry => entry.value)
  var since = Map<Lounge, MonotonicTime>()
  for lounge in by_size {
    emptiest_other = by_size.first_where(other => other.key != lounge.key) else continue
    if should_merge(lounge.value, emptiest_other.value, seating.limit) {
      since[lounge.key] = @since.get(lounge.key) else now
    }
  }

  Watch { delay: @delay, since }
}

// Returns the lounges that have been that empty for the whole delay.
pub fn Watch.due(self, now: MonotonicTime) -> Set<Lounge> {
  Set.of(@since.filter((_, since) => now - since >= @delay).keys())
}

// Merges as many of the `due` lounges as it should. Each time, the emptiest moves into the one that
// it has talked with most.
pub fn merge(edit seating: Seating, due: Set<Lounge>, ties: Ties, now: MonotonicTime) {
  claim seating.has_same_people(old seating) and seating.has_same_groups(old seating)
  claim before Seating.merge(so_far, from, into) { can_merge(so_far, due, from, into) }
  claim every one: Lounge {
    every other: Lounge { not can_merge(seating, due, one, other) }
  }

  while next_merge(seating, due, ties, now) is some((from, into)) { seating.merge(from, into) }
}

fn next_merge(
  seating: Seating,
  due: Set<Lounge>,
  ties: Ties,
  now: MonotonicTime,
) -> (Lounge, Lounge)? {
  claim if result is some((from, into)) {
    seating.size_of(from) + seating.size_of(into) <= seating.limit
  }

  claim if result is some((from, into)) { can_merge(seating, due, from, into) }
  claim if result is none {
    every one: Lounge {
      every other: Lounge { not can_merge(seating, due, one, other) }
    }
  }

  sizes = seating.sizes().filter((lounge, _) => due.has(lounge))
  from = try sizes.keys().min_by(lounge => (sizes[lounge], -Int(lounge)))
  hosts = sizes.filter(
    (lounge, size) => lounge != from and should_merge(sizes[from], size, seating.limit)
  )
  party = seating.members(from)
  into = try placement.best_lounge(
    seating,
    party,
    hosts,
    (member, name) => ties.between(member, name, now),
  )
  (from, into)
}
