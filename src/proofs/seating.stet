// The lemmas that seating.stet's proofs cite.
part of seating

// How many are in a lounge once `home` and `annex` have been shared out anew.
proof fn count_after_dividing(
  before: [Resident],
  after: [Resident],
  home: Lounge,
  annex: Lounge,
  leaving: Set<Group>,
  lounge: Lounge,
) {
  require home != annex, after.size == before.size
  require every at, one in before {
    after[at].lounge
      == if one.lounge != home and one.lounge != annex {
        one.lounge
      } else if leaving.has(one.group) {
        some(annex)
      } else {
        some(home)
      }
  }

  spec leavers = before.count(one => one.lounge == home and leaving.has(one.group))
    + before.count(one => one.lounge == annex and leaving.has(one.group))
  claim after.count(one => one.lounge == lounge)
    == if lounge == annex {
      leavers
    } else if lounge == home {
      before.count(one => one.lounge == home) + before.count(one => one.lounge == annex) - leavers
    } else {
      before.count(one => one.lounge == lounge)
    }
}
