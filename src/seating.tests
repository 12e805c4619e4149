fn seated(limit: Limit, names: [Str]) -> Seating {
  var seating = Seating(limit)
  for name in names { _ = seating.arrive(name) }
  seating
}

// Adds as many absent roommates as the quota has room for, as if they were the last to leave.
pub fn with_absent_quota_full(seating: Seating) -> Seating {
  var filled = copy seating
  for i in 0..max_absent - seating.residents.count((_, one) => one.lounge is none) {
    if i % 2 == 0 { filled.groups_made += 1 }
    filled.residents["absent-{i}"] = Resident { group: Group(filled.groups_made - 1), lounge: none }
  }

  filled
}

test "a newcomer gets the lowest lounge number that's free" {
  var seating = seated(3, ["ann", "bob", "cat"])
  seating.merge(Lounge(2), Lounge(3))
  expect seating.members(Lounge(3)).keys() == ["bob", "cat"]
  expect seating.arrive("dan") == Lounge(2)
}

test "a group may fill a lounge, but no more" {
  var seating = seated(3, ["ann", "bob", "cat", "dan"])
  expect seating.unite("ann", "bob") is not none and seating.unite("cat", "bob") is not none
  expect seating.are_together("ann", "cat") and seating.lounge_of("ann") == seating.lounge_of("cat")

  _ = seating.leave("cat")
  expect seating.unite("dan", "ann") is none
  seating.leave_group("bob")
  expect seating.unite("dan", "ann") is not none
}

test "roommates find each other again, even after all of them have left" {
  var seating = seated(3, ["ann", "bob"])
  _ = seating.unite("ann", "bob")
  for name in ["ann", "bob"] { _ = seating.leave(name) }
  for name in ["bob", "ann"] { _ = seating.arrive(name) }
  expect seating.lounge_of("ann") == seating.lounge_of("bob")
}

test "only roommates are remembered, and the longest absent is forgotten first" {
  var seating = seated(3, ["ann", "bob", "cat", "dan"])
  for name in ["bob", "cat"] { _ = seating.unite("ann", name) }
  for name in ["bob", "ann", "dan"] { expect seating.leave(name, absent_quota: 2) is none }
  expect seating.are_together("ann", "bob") and seating.group_of("dan") is none

  expect seating.leave("cat", absent_quota: 2) == "bob"
  expect seating.are_together("ann", "cat") and seating.group_of("bob") is none
}

test "a division moves whole groups" {
  var seating = seated(3, ["ann", "bob", "cat"])
  pair = seating.unite("ann", "bob") else panic("two fit")
  seating.divide(pair, Lounge(3), Set.of([seating.residents["ann"].group]))
  expect seating.members(Lounge(3)).keys() == ["ann", "bob"]
  expect seating.members(pair).keys() == ["cat"]
}
