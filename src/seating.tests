fn seated(limit: Limit, names: [Str]) -> Seating {
  var seating = Seating(limit)
  for name in names { _ = seating.arrive(name) }
  seating
}

// Adds absent strangers, in pairs and perhaps one group of three.
pub fn with_strangers(seating: Seating, count: Int) -> Seating {
  require count >= 2

  var filled = copy seating
  for i in 0..count {
    if i % 2 == 0 and i < count - 1 { filled.groups_made += 1 }
    filled.residents["absent-{i}"] = Resident { group: Group(filled.groups_made - 1), lounge: none }
  }

  filled
}

// How many people the seating knows of, connected or not.
pub fn known_count(seating: Seating) -> Int { seating.residents.size }

test "a newcomer gets the lowest lounge number that's free" {
  var seating = seated(3, ["ann", "bob", "cat"])
  seating.merge(Lounge(2), Lounge(3))
  expect seating.members(Lounge(3)).keys() == ["bob", "cat"]
  expect seating.arrive("dan") == Lounge(2)
}

test "a group may fill a lounge, but no more" {
  var seating = seated(3, ["ann", "bob", "cat", "dan"])
  for name in ["ann", "cat"] { expect seating.unite(name, "bob") succeeds }
  expect seating.are_together("ann", "cat") and seating.lounge_of("ann") == seating.lounge_of("cat")

  seating.leave("cat")
  expect seating.unite("dan", "ann") fails :group_too_large
  seating.leave_group("bob")
  expect seating.unite("dan", "ann") succeeds
}

test "roommates find each other again, even after all of them have left" {
  var seating = seated(3, ["ann", "bob"])
  _ = seating.unite("ann", "bob")
  for name in ["ann", "bob"] { seating.leave(name) }
  for name in ["bob", "ann"] { _ = seating.arrive(name) }
  expect seating.lounge_of("ann") == seating.lounge_of("bob")
}

test "only roommates are remembered, and only until their group breaks up" {
  var seating = seated(3, ["ann", "bob", "cat", "dan"])
  for name in ["bob", "cat"] { _ = seating.unite("ann", name) }
  for name in ["bob", "dan"] { seating.leave(name) }
  expect seating.are_together("ann", "bob") and seating.group_of("dan") is none

  seating.leave_group("cat")
  expect seating.are_together("ann", "bob")
  seating.leave_group("ann")
  expect seating.group_of("bob") is none
}

test "a group that's too large is refused as such, even if there are also too many groups" {
  var seating = seated(2, ["ann", "bob", "cat", "dan"])
  _ = seating.unite("ann", "bob")
  seating = with_strangers(seating, 9998)
  expect seating.unite("cat", "ann") fails :group_too_large
  expect seating.unite("cat", "dan") fails :too_many_groups
}

test "a division moves whole groups" {
  var seating = seated(3, ["ann", "bob", "cat"])
  pair = seating.unite("ann", "bob")
  seating.divide(pair, Lounge(3), Set.of([seating.residents["ann"].group]))
  expect seating.members(Lounge(3)).keys() == ["ann", "bob"]
  expect seating.members(pair).keys() == ["cat"]
}
