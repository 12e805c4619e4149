// Lounge 1 has "1-0", "1-1" and so on.
fn lounges_of(limit: Limit, sizes: [Int]) -> Seating {
  var seating = Seating(limit)
  for at, size in sizes {
    home = seating.arrive("{at + 1}-0")
    for seat in 1..size {
      annex = seating.arrive("{at + 1}-{seat}")
      seating.merge(annex, home)
    }
  }

  seating
}

fn after_merging(limit: Limit, sizes: [Int], ties: Ties) -> List<Int> {
  var seating = lounges_of(limit, sizes)
  now = Clock.monotonic()
  merge(edit seating, Watch(0s).updated(seating, now).due(now), ties, now)
  List.filled_by(sizes.size, at => seating.size_of(Lounge(at + 1)))
}

test "lounges merge up to three quarters full, and the smaller one moves" {
  expect after_merging(20, [7, 8], Ties(5m)) == [0, 15]
  expect after_merging(20, [8, 8], Ties(5m)) == [8, 8]
  expect after_merging(20, [3, 3, 3, 3], Ties(5m)) == [12, 0, 0, 0]
  expect after_merging(20, [3], Ties(5m)) == [3]
}

test "nobody stays alone while there's a seat" {
  expect after_merging(20, [19, 1], Ties(5m)) == [20, 0]
  expect after_merging(20, [20, 1], Ties(5m)) == [20, 1]
}

test "a lounge joins the one that it has talked with, even if another is emptier" {
  var ties = Ties(5m)
  expect after_merging(20, [13, 9, 2], ties) == [13, 11, 0]
  ties.record_reply("1-4", "3-0", Clock.monotonic())
  expect after_merging(20, [13, 9, 2], ties) == [15, 9, 0]
}

test "the delay goes on while lounges stay empty enough, and starts again if they fill" {
  start = Clock.monotonic()
  watch =
    Watch(30s).updated(lounges_of(20, [3, 4]), start).updated(lounges_of(20, [5, 4]), start + 10s)
  expect watch.due(start + 29s).is_empty() and watch.due(start + 30s).size == 2

  refilled =
    watch.updated(lounges_of(20, [8, 8]), start + 15s).updated(lounges_of(20, [7, 8]), start + 20s)
  expect refilled.due(start + 49s).is_empty() and refilled.due(start + 50s).size == 2
}
