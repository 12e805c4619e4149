// Lounge 1 has "1-0", "1-1" and so on.
fn lounges_of(limit: Limit, sizes: [Int]) -> Seating {
  require every size in sizes { 1 <= size <= limit }

  var seating = Seating(limit)
  for at, size in sizes {
    home = seating.arrive("{at + 1}-0")
    for seat in 1..size {
      annex = seating.arrive("{at + 1}-{seat}")
      seating.merge(annex, home)
    }
  }

  seating
}

fn after_merging(limit: Limit, sizes: [Int], ties: Ties) -> List<Int> {
  var seating = lounges_of(limit, sizes)
  now = Clock.monotonic()
  merge(edit seating, Watch(0s).updated(seating, now).due(now), ties, now)
  List.filled_by(sizes.size, at => seating.size_of(Lounge(at + 1)))
}

test "lounges merge up to three quarters full, and the smaller one moves" {
  expect after_merging(20, [7, 8], Ties(5m)) == [0, 15]
  expect after_merging(20, [8, 8], Ties(5m)) == [8, 8]
  expect after_merging(20, [3, 3, 3, 3], Ties(5m)) == [12, 0, 0, 0]
  expect after_merging(20, [3], Ties(5m)) == [3]
}

test "three quarters is rounded down, at a limit that isn't a multiple of four" {
  limit: Limit = each(7, 9, 10, 11, 499)
  most = Map.of_pairs([(7, 5), (9, 6), (10, 7), (11, 8), (499, 374)])[limit]
  expect after_merging(limit, [most - 2, 2], Ties(5m)) == [most, 0]
  expect after_merging(limit, [most - 1, 2], Ties(5m)) == [most - 1, 2]
}

test "any two small lounges merge just when README.md says" {
  limit: Limit = each(2..14)
  for one in 1..=limit {
    for other in 1..=one {
      is_roomy = F64(one + other) <= 0.75 * F64(limit)
      has_seat_for_one = other == 1 and one < limit
      expect after_merging(limit, [one, other], Ties(5m))
        == if is_roomy or has_seat_for_one { [one + other, 0] } else { [one, other] }
    }
  }
}

test "nobody stays alone while there's a seat" {
  expect after_merging(20, [19, 1], Ties(5m)) == [20, 0]
  expect after_merging(20, [20, 1], Ties(5m)) == [20, 1]
}

test "a lounge joins the one that it has talked with, even if another is emptier" {
  var ties = Ties(5m)
  expect after_merging(20, [13, 9, 2], ties) == [13, 11, 0]
  ties.record_reply("1-4", "3-0", Clock.monotonic())
  expect after_merging(20, [13, 9, 2], ties) == [15, 9, 0]
}

test "the delay goes on while lounges stay empty enough, and starts again if they fill" {
  start = Clock.monotonic()
  watch =
    Watch(30s).updated(lounges_of(20, [3, 4]), start).updated(lounges_of(20, [5, 4]), start + 10s)
  expect watch.due(start + 29s).is_empty() and watch.due(start + 30s).size == 2

  refilled =
    watch.updated(lounges_of(20, [8, 8]), start + 15s).updated(lounges_of(20, [7, 8]), start + 20s)
  expect refilled.due(start + 49s).is_empty() and refilled.due(start + 50s).size == 2
}
