// Who is in which lounge, and who has to stay with whom. This module keeps the rules, and others
// choose the moves.
part proofs/seating

import ./protocol { Refusal }

pub type Limit = Int where 2 <= it <= 500
pub type Lounge = distinct Int
pub type Group = distinct Int

// The most people in groups of two or more, connected or not.
const max_roommates = 10_000

// Somebody with no roommates is a group of one. `lounge` is none while they're disconnected.
data Resident { group: Group, lounge: Lounge? }

// A lounge exists for as long as somebody is in it.
pub type Seating {
  pub readonly limit: Limit,
  residents: Map<Text, Resident> = Map(),
  groups_made: Int = 0,
}
  // No lounge is over its limit.
  claim every lounge: Lounge {
    @residents.values().count(one => one.lounge == lounge) <= @limit
  }
  // Every group fits in a lounge, even if all of its absent members return.
  claim every group: Group {
    @residents.values().count(one => one.group == group) <= @limit
  }
  // No group is separated.
  claim every _, one in @residents {
    every _, other in @residents {
      one.group != other.group
        or one.lounge is none
        or other.lounge is none
        or one.lounge == other.lounge
    }
  }
  claim every _, one in @residents { Int(one.group) < @groups_made }

pub fn Seating.new(limit: Limit) -> Seating { Seating { limit } }

pub fn Seating.lounge_of(self, name: Str) -> Lounge? { (try @residents.get(name)).lounge }

pub fn Seating.group_of(self, name: Str) -> Group? { @residents.get(name)?.group }

// Somebody is known while they're connected or have a roommate.
pub fn Seating.knows(self, name: Str) -> Bool { @group_of(name) is not none }

pub fn Seating.is_present(self, name: Str) -> Bool { @lounge_of(name) is not none }

pub fn Seating.are_together(self, one: Str, other: Str) -> Bool {
  @group_of(one) is not none and @group_of(one) == @group_of(other)
}

pub fn Seating.size_of(self, lounge: Lounge) -> Int {
  claim result <= @limit

  prove @residents.values().count(one => one.lounge == lounge) <= @limit
  @residents.count((_, one) => one.lounge == lounge)
}

pub fn Seating.members(self, lounge: Lounge) -> Set<Text> {
  claim every name: Text { result.has(name) == (@lounge_of(name) == lounge) }

  var names = Set<Text>()
  for name, resident in @residents {
    if resident.lounge == lounge { names.add(name) }
  }

  names
}

pub fn Seating.everyone(self) -> Set<Text> {
  claim every name: Text { result.has(name) == @is_present(name) }

  var names = Set<Text>()
  for name, resident in @residents {
    if resident.lounge is not none { names.add(name) }
  }

  names
}

// Returns how many people are in each lounge.
pub fn Seating.sizes(self) -> Map<Lounge, Int> {
  claim every lounge: Lounge { (result.get(lounge) else 0) == @size_of(lounge) }
  claim every _, size in result { size > 0 }

  residents = @residents.values()
  var sizes = Map<Lounge, Int>()
  for at, resident in residents {
    invariant every lounge: Lounge {
      (sizes.get(lounge) else 0) == residents[..at].count(one => one.lounge == lounge)
    }

    if resident.lounge is some(lounge) { sizes.increment(lounge) }
  }

  sizes
}

// Returns how many of each group are in a lounge.
pub fn Seating.groups_in(self, lounge: Lounge) -> Map<Group, Int> {
  claim result.entry_list().sum(entry => entry.value) == @size_of(lounge)
  claim every groups: Set<Group> {
    people_in(result.entry_list(), groups) == @count_in(lounge, groups)
  }

  claim every group, _ in result { @has_group_in(lounge, group) }
  claim every name: Text {
    if @lounge_of(name) == lounge and @group_of(name) is some(group) { result.has(group) }
  }

  residents = @residents.values()
  var sizes = Map<Group, Int>()
  for at, resident in residents {
    invariant every _, size in sizes { size <= at }
    invariant every group, _ in sizes { @has_group_in(lounge, group) }
    invariant every one in residents[..at] { one.lounge != lounge or sizes.has(one.group) }
    invariant sizes.entry_list().sum(entry => entry.value)
      == residents[..at].count(one => one.lounge == lounge)
    invariant every groups: Set<Group> {
      people_in(sizes.entry_list(), groups)
        == residents[..at].count(one => one.lounge == lounge and groups.has(one.group))
    }

    if resident.lounge == lounge { sizes.increment(resident.group) }
  }

  sizes
}

pub spec fn Seating.has_group_in(self, lounge: Lounge, group: Group) -> Bool {
  any _, one in @residents { one.lounge == lounge and one.group == group }
}

// Adds up the sizes of some of the groups.
pub spec fn people_in(sizes: [MapEntry<Group, Int>], groups: Set<Group>) -> Int {
  sizes.sum(entry => if groups.has(entry.key) { entry.value } else { 0 })
}

// How many people in a lounge belong to these groups.
pub spec fn Seating.count_in(self, lounge: Lounge, groups: Set<Group>) -> Int {
  @residents.values().count(one => one.lounge == lounge and groups.has(one.group))
}

// Counts absent members too.
pub fn Seating.group_size(self, group: Group) -> Int {
  @residents.count((_, one) => one.group == group)
}

pub spec fn Seating.has_roommates(self, name: Str) -> Bool {
  @group_of(name) is some(group) and @group_size(group) > 1
}

// Returns how many people are in groups of two or more, connected or not.
fn Seating.roommate_count(self) -> Size {
  claim result == @residents.values().count(one => @group_size(one.group) > 1)

  residents = @residents.values()
  var sizes = Map<Group, Int>()
  for at, resident in residents {
    invariant every group: Group {
      (sizes.get(group) else 0) == residents[..at].count(one => one.group == group)
    }

    sizes.increment(resident.group)
  }

  residents.count(one => sizes[one.group] > 1)
}

// Returns everyone in a resident's group, present or not.
pub fn Seating.group_with(self, name: Str) -> Set<Text> {
  claim every other: Text { result.has(other) == @are_together(name, other) }

  group = @group_of(name)
  Set.of(@residents.filter((_, one) => one.group == group).keys())
}

pub fn Seating.roommates_of(self, name: Str) -> Set<Text> {
  @group_with(name).difference(Set.of([copy name]))
}

// Returns those in a resident's group who are connected.
pub fn Seating.present_with(self, name: Str) -> Set<Text> {
  claim every other: Text {
    result.has(other) == (@are_together(name, other) and @is_present(other))
  }

  group = @group_of(name)
  var names = Set<Text>()
  for other, resident in @residents {
    if resident.group == group and resident.lounge is not none { names.add(other) }
  }

  names
}

// Returns the lowest number that no lounge has.
fn Seating.unused_lounge(self) -> Lounge {
  claim every _, one in @residents { one.lounge != result }

  used = Set.of(@residents.values().map(one => one.lounge))
  var number = 1
  while used.has(Lounge(number)) { number += 1 }
  Lounge(number)
}

pub spec fn Seating.has_same_people(self, before: Seating) -> Bool {
  every name: Text { @is_present(name) == before.is_present(name) }
}

pub spec fn Seating.has_same_groups(self, before: Seating) -> Bool {
  every name: Text { @group_of(name) == before.group_of(name) }
}

// Any two who were roommates `before` still are, connected or not.
pub spec fn Seating.remembered_roommates(self, before: Seating) -> Bool {
  every one: Text {
    every other: Text {
      if one != other and before.are_together(one, other) { @are_together(one, other) }
    }
  }
}

// `name` has no roommates now, and any two others are roommates just if they were `before`.
pub spec fn Seating.parted_only(self, before: Seating, name: Str) -> Bool {
  every one: Text {
    every other: Text {
      if one != other {
        @are_together(one, other)
          == (before.are_together(one, other) and one != name and other != name)
      }
    }
  }
}

// Whether a lounge could hold both of their groups, counting those who are absent.
pub spec fn Seating.fit_together(self, one: Str, other: Str) -> Bool {
  @residents.values().count(r => r.group == @group_of(one))
      + @residents.values().count(r => r.group == @group_of(other))
    <= @limit
}

// Whether a lounge could hold those in their groups who are connected.
pub spec fn Seating.can_meet(self, one: Str, other: Str) -> Bool {
  @residents.values().count(r => {
    r.lounge is not none and (r.group == @group_of(one) or r.group == @group_of(other))
  }) <= @limit
}

// Whether at most 10,000 people would be in groups of two or more, if these two's groups were one.
pub spec fn Seating.have_places(self, one: Str, other: Str) -> Bool {
  @roommate_count() + Int(not @has_roommates(one)) + Int(not @has_roommates(other)) <= 10_000
}

// Any two who are roommates were roommates `before`.
pub spec fn Seating.joined_nobody(self, before: Seating) -> Bool {
  every one: Text {
    every other: Text {
      if one != other and @are_together(one, other) { before.are_together(one, other) }
    }
  }
}

// Seats a resident, and any roommates who are present, in a new lounge. That can't break a rule, so
// the caller is free to work out afterward which lounge they should join.
pub fn Seating.arrive(edit self, name: Str) -> Lounge {
  claim @lounge_of(name) == result and (old self).size_of(result) == 0
  claim every other: Text {
    other == name or @is_present(other) == (old self).is_present(other)
  }

  claim every known: Text {
    (old self).group_of(known) is none or @group_of(known) == (old self).group_of(known)
  }

  claim @joined_nobody(old self)

  group = @enroll(name)
  groups = [group]
  prove @residents.values().count(one => one.lounge is not none and groups.has(one.group))
    <= @residents.values().count(one => one.group == group)
  lounge = @set_aside(groups)
  @residents[name].lounge = lounge
  prove @residents.values().count(one => one.lounge == lounge)
    <= @residents.values().count(one => one.group == group)
  lounge
}

// Moves the connected members of some groups to a lounge of their own.
fn Seating.set_aside(edit self, groups: [Group]) -> Lounge {
  proved require @residents.values().count(one => one.lounge is not none and groups.has(one.group))
    <= @limit
  claim @has_same_people(old self) and @has_same_groups(old self)
  claim (old self).size_of(result) == 0
  claim every _, one in @residents {
    (one.lounge == result) == (groups.has(one.group) and one.lounge is not none)
  }

  lounge = @unused_lounge()
  prove @size_of(lounge) == 0
  for _, edit resident in @residents {
    if resident.lounge is not none and groups.has(resident.group) { resident.lounge = lounge }
  }

  lounge
}

// Returns a resident's group, after giving them one of their own if they're new.
fn Seating.enroll(edit self, name: Str) -> Group {
  claim @group_of(name) == result and @has_same_people(old self)
  claim every lounge: Lounge { @size_of(lounge) == (old self).size_of(lounge) }
  claim every known: Text {
    (old self).group_of(known) is none or @group_of(known) == (old self).group_of(known)
  }

  claim @joined_nobody(old self)

  if @group_of(name) is some(known) { return known }
  group = Group(@groups_made)
  @groups_made += 1
  @residents[name] = Resident { group, lounge: none }
  group
}

// Somebody with roommates stays in their group, so that a dropped connection doesn't separate them.
pub fn Seating.leave(edit self, name: Str) {
  require @is_present(name)
  claim not @is_present(name)
  claim every other: Text {
    other == name or @lounge_of(other) == (old self).lounge_of(other)
  }

  claim every other: Text {
    if @is_present(other) { @group_of(other) == (old self).group_of(other) }
  }

  claim @remembered_roommates(old self)
  claim @joined_nobody(old self)

  group = @residents[name].group
  has_roommates = @group_size(group) > 1
  @forget(name)
  if has_roommates { @residents[name] = Resident { group, lounge: none } }
}

fn Seating.forget(edit self, name: Str) {
  claim not @residents.has(name)
  claim every group: Group {
    @group_size(group) == (old self).group_size(group) - Int((old self).group_of(name) == group)
  }

  claim every other: Text {
    other == name or @residents.get(other) == (old @residents).get(other)
  }

  @residents.retain((other, _) => other != name)
}

// Moves everyone in `from` to `into`.
pub fn Seating.merge(edit self, from: Lounge, into: Lounge) {
  proved require @size_of(from) + @size_of(into) <= @limit
  claim @has_same_people(old self) and @has_same_groups(old self)
  claim every name: Text {
    @lounge_of(name)
      == if (old self).lounge_of(name) == from { into } else { (old self).lounge_of(name) }
  }

  for _, edit resident in @residents {
    if resident.lounge == from { resident.lounge = into }
  }
}

// Whether the `leaving` groups of two lounges would fit in one, and the rest in the other.
pub spec fn Seating.can_divide(self, home: Lounge, annex: Lounge, leaving: Set<Group>) -> Bool {
  leavers = @count_in(home, leaving) + @count_in(annex, leaving)
  leavers <= @limit and @size_of(home) + @size_of(annex) - leavers <= @limit
}

// Shares out the people of two lounges anew: the `leaving` groups go to `annex`, the rest to
// `home`.
pub fn Seating.divide(edit self, home: Lounge, annex: Lounge, leaving: Set<Group>) {
  proved require home != annex and @can_divide(home, annex, leaving)
  claim @has_same_people(old self) and @has_same_groups(old self)
  claim every name: Text {
    if (old self).lounge_of(name) == annex and @group_of(name) is some(group) {
      @lounge_of(name) == if leaving.has(group) { annex } else { home }
    }
  }

  spec before = (old @residents).values()
  for _, edit resident in @residents {
    if resident.lounge == home or resident.lounge == annex {
      resident.lounge = if leaving.has(resident.group) { annex } else { home }
    }
  }

  prove every lounge: Lounge {
    @residents.values().count(one => one.lounge == lounge) <= @limit
  } by {
    count_after_dividing(before, @residents.values(), home, annex, leaving, lounge)
  }
}

// Makes one group of two residents' groups, and seats it in a new lounge, as `arrive` does.
pub fn Seating.unite(edit self, one: Str, other: Str) -> Lounge fails Refusal {
  require @is_present(one), @is_present(other), not @are_together(one, other)
  claim @has_same_people(old self)
  claim succeeds == ((old self).fit_together(one, other) and (old self).have_places(one, other))
  claim (fails :group_too_large) == not (old self).fit_together(one, other)
  claim if fails { identical(self, old self) }
  claim if succeeds { (old self).size_of(result) == 0 }
  claim if succeeds { @lounge_of(one) == result and @lounge_of(other) == result }
  claim every name: Text {
    @group_of(name) == (old self).group_of(
      if succeeds and (old self).are_together(name, other) { one } else { name }
    )
  }

  kept = @residents[one].group
  absorbed = @residents[other].group
  (kept_size, absorbed_size) = (@group_size(kept), @group_size(absorbed))
  if kept_size + absorbed_size > @limit { fail Refusal.group_too_large }
  newcomers = Int(kept_size == 1) + Int(absorbed_size == 1)
  if @roommate_count() + newcomers > max_roommates { fail Refusal.too_many_groups }

  lounge = @set_aside([kept, absorbed])
  spec aside = @residents
  for _, edit resident in @residents {
    if resident.group == absorbed { resident.group = kept }
  }

  // Joining the groups moved nobody.
  prove every name: Text { @residents.get(name)?.lounge == aside.get(name)?.lounge }

  // Every group still fits in a lounge.
  prove every group: Group {
    @residents.values().count(resident => resident.group == group) <= @limit
  } by {
    count_after_uniting((old @residents).values(), @residents.values(), kept, absorbed, group)
  }

  lounge
}

// Seats two residents and their connected roommates in a new lounge, as `arrive` does.
pub fn Seating.meet(edit self, one: Str, other: Str) -> Lounge fails Refusal {
  require @is_present(one), @is_present(other)
  claim @has_same_people(old self) and @has_same_groups(old self)
  claim succeeds == (old self).can_meet(one, other)
  claim if fails { identical(self, old self) }
  claim if succeeds { (old self).size_of(result) == 0 }
  claim if succeeds { @lounge_of(one) == result and @lounge_of(other) == result }

  groups = [@residents[one].group, @residents[other].group]
  people =
    @residents.count((_, resident) => resident.lounge is not none and groups.has(resident.group))
  if people > @limit { fail Refusal.no_room }
  @set_aside(groups)
}

// Takes a resident out of their group. Nobody moves.
pub fn Seating.leave_group(edit self, name: Str) {
  require @is_present(name)
  claim every other: Text { @lounge_of(other) == (old self).lounge_of(other) }
  claim @parted_only(old self, name)

  group = @residents[name].group
  @residents[name].group = Group(@groups_made)
  @groups_made += 1

  // Somebody who is absent is only remembered while they have a roommate.
  if @group_size(group) == 1 {
    @residents.retain((_, one) => one.group != group or one.lounge is not none)
  }
}
