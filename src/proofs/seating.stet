// The lemmas that seating.stet's proofs cite.
part of seating

// How many are in a lounge once `home` and `annex` have been shared out anew.
proof fn count_after_dividing(
  before: [Resident],
  after: [Resident],
  home: Lounge,
  annex: Lounge,
  leaving: Set<Group>,
  lounge: Lounge,
) {
  require home != annex, after.size == before.size
  require every at, one in before {
    after[at].lounge
      == if one.lounge != home and one.lounge != annex {
        one.lounge
      } else if leaving.has(one.group) {
        some(annex)
      } else {
        some(home)
      }
  }

  spec leavers = before.count(one => one.lounge == home and leaving.has(one.group))
    + before.count(one => one.lounge == annex and leaving.has(one.group))
  claim after.count(one => one.lounge == lounge)
    == if lounge == annex {
      leavers
    } else if lounge == home {
      before.count(one => one.lounge == home) + before.count(one => one.lounge == annex) - leavers
    } else {
      before.count(one => one.lounge == lounge)
    }
}

// How many are in a group once `absorbed` has become part of `kept`.
proof fn count_after_uniting(
  before: [Resident],
  after: [Resident],
  kept: Group,
  absorbed: Group,
  group: Group,
) {
  require kept != absorbed, after.size == before.size
  require every at, one in before {
    after[at].group == if one.group == absorbed { kept } else { one.group }
  }

  claim after.count(one => one.group == group)
    == if group == kept {
      before.count(one => one.group == kept) + before.count(one => one.group == absorbed)
    } else if group == absorbed {
      0
    } else {
      before.count(one => one.group == group)
    }
}
