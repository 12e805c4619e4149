import random

fn cut_of(crowd: Crowd, sides: [Bool]) -> Int {
  crowd.links.sum(link => if sides[link.one] != sides[link.other] { link.weight } else { 0 })
}

fn smaller_side(crowd: Crowd, sides: [Bool]) -> Int {
  var one = 0
  for group, size in crowd.sizes {
    if sides[group] { one += size }
  }

  min(one, crowd.sizes.sum() - one)
}

// The rule in plain terms: fit, then give each side a quarter, then cut least, then be even.
fn rank(crowd: Crowd, sides: [Bool]) -> (Bool, Int, Int, Int) {
  people = crowd.sizes.sum()
  smaller = smaller_side(crowd, sides)
  (people - smaller > crowd.limit, max(people - 4 * smaller, 0), cut_of(crowd, sides), -smaller)
}

fn first_group_apart(crowd: Crowd) -> List<Bool> {
  List.filled_by(crowd.sizes.size, group => group == 0)
}

type Few = Int where 0 <= it <= 7

test "a small crowd gets the best division there is" (
  extras: [Few; 8],
  count: Few,
  links: List<(Few, Few, u8)>,
  slack: Few,
) {
  sizes = extras[..max(count + 1, 2)].map(extra => extra + 1)
  crowd = Crowd {
    sizes,
    links: links.map(((one, other, weight)) => Link {
      one: one % sizes.size,
      other: other % sizes.size,
      weight,
    }),
    limit: max(sizes[0], sizes[1..].sum()) + slack,
  }

  ranks = List.filled_by(1 << sizes.size, bits => {
    rank(crowd, List.filled_by(sizes.size, group => ((bits >> group) & 1) == 1))
  })

  start = first_group_apart(crowd)
  expect rank(crowd, divide(crowd, start)) == ranks.min()
  expect rank(crowd, Search(crowd).locally(start)) <= rank(crowd, start)
}

test "the local search nearly always finds the best cut of a tangle" {
  var rng = random.new(1), misses = 0
  for _ in 0..100 {
    sizes = List.filled_by(14, _ => if rng.below(4) == 0 { 2 + rng.below(3) } else { 1 })
    links = List.filled_by(30, _ => Link {
      one: rng.below(14),
      other: rng.below(14),
      weight: rng.below(1024),
    })

    crowd = Crowd { sizes, links, limit: sizes.sum() - 1 }
    start = first_group_apart(crowd)
    if rank(crowd, Search(crowd).locally(start)) != rank(crowd, divide(crowd, start)) {
      misses += 1
    }
  }

  expect misses <= 2
}

test "the largest lounge is divided between its conversations, despite stray replies" {
  var rng = random.new(2), links = List<Link>(), people = List.filled_by(501, person => person)
  rng.shuffle(edit people)
  circle_size = each(5, 25, 167)
  for circle in people.chunks(circle_size) {
    for at, one in circle {
      links.push(Link { one, other: circle[(at + 1) % circle.size], weight: 1000 })
      for _ in 0..2 {
        links.push(Link { one, other: circle[rng.below(circle.size)], weight: 1000 })
      }
    }
  }

  for _ in 0..200 {
    links.push(Link { one: rng.below(501), other: rng.below(501), weight: 4 })
  }

  crowd = Crowd { sizes: List.filled(501, 1), links, limit: 500 }
  sides = divide(crowd, first_group_apart(crowd))
  expect cut_of(crowd, sides) < 1000 and smaller_side(crowd, sides) >= 126
}

type Many = Int where 22 <= it <= 300

// Shares the groups out among conversations of any size, whose ties are uneven and at least 100.
fn conversations_among(groups: [Int], edit rng: random.Rng) -> List<Link> {
  var links = List<Link>()
  for circle in groups.chunks(1 + rng.below(if rng.below(4) == 0 { groups.size } else { 30 })) {
    for at in 1..circle.size {
      for _ in 0..=Int(rng.below(4) == 0) {
        weight = 100 + rng.below(924)
        links.push(Link { one: circle[at], other: circle[rng.below(at)], weight })
      }
    }
  }

  links
}

// A crowd that has two sides with no talk between them, each with a quarter of the people or more.
// Its limit is the larger side's size, as when roommates bring two full lounges together.
fn separable_crowd(count: Many, edit rng: random.Rng) -> Crowd {
  sizes = List.filled_by(count, _ => if rng.below(5) == 0 { 2 + rng.below(3) } else { 1 })
  var groups = List.filled_by(count, group => group)
  rng.shuffle(edit groups)

  people = sizes.sum()
  people_before = List.filled_by(count, at => groups[..at].sum(group => sizes[group]))
  edges =
    List.filled_by(count, at => at).filter(at => people <= 4 * people_before[at] <= 3 * people)
  edge = edges[rng.below(edges.size)]
  links =
    conversations_among(groups[..edge], edit rng) + conversations_among(groups[edge..], edit rng)
  Crowd { sizes, links, limit: max(people_before[edge], people - people_before[edge]) }
}

test "no conversation is cut if none has to be" (count: Many, seed: u64, is_tight: Bool) {
  var rng = random.new(seed), crowd = separable_crowd(count, edit rng)
  if not is_tight { crowd.limit = crowd.sizes.sum() - 1 }

  (is_over_limit, shortfall, cut, _) = rank(crowd, divide(crowd, first_group_apart(crowd)))
  expect not is_over_limit and shortfall == 0 and cut == 0
}

test "faded replies are cut in place of live conversations" (count: Many, seed: u64) {
  var rng = random.new(seed), crowd = separable_crowd(count, edit rng)
  crowd.limit = crowd.sizes.sum() - 1
  for _ in 0..99 {
    crowd.links.push(Link { one: rng.below(count), other: rng.below(count), weight: 1 })
  }

  (_, shortfall, cut, _) = rank(crowd, divide(crowd, first_group_apart(crowd)))
  expect shortfall == 0 and cut < 100
}

test "a silent crowd is halved" {
  people = each(9, 41)
  crowd = Crowd { sizes: List.filled(people, 1), links: [], limit: people - 1 }
  expect smaller_side(crowd, divide(crowd, first_group_apart(crowd))) == people / 2
}
