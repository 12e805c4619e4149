// Divides groups of people in two, cutting as little conversation as it can. That's NP-hard, so a
// small crowd is searched in full, and a large one by Fiduccia and Mattheyses's local search.
import graph

const max_groups_searched_in_full = 21  // A lounge of the default limit, and one newcomer.
const seed_count = 12
const max_passes = 8

// Conversation between two groups, given by their positions in `Crowd.sizes`.
pub data Link { one: Size, other: Size, weight: Int }

pub data Crowd { sizes: List<Int>, links: List<Link>, limit: Int }

// How many people are in the groups that are leaving.
pub spec fn leavers_among(sizes: [Int], is_leaving: [Bool]) -> Int {
  range_list(0, sizes.size)
    .sum(group => if is_leaving.get(group) == true { sizes[group] } else { 0 })
}

// If the groups from `first` on are leaving, the leavers are the sum of their sizes.
pub proof fn last_groups_leave(sizes: [Int], is_leaving: [Bool], first: Int) {
  require 0 <= first <= sizes.size, is_leaving.size == sizes.size
  require every group, leaves in is_leaving { leaves == (group >= first) }
  claim leavers_among(sizes, is_leaving) == sizes[first..].sum()

  prove every n in 0..=sizes.size {
    range_list(0, n).sum(group => if is_leaving.get(group) == true { sizes[group] } else { 0 })
      == sizes[min(first, n)..n].sum()
  }
}

// If the groups from `first` on share a side, taking them as one group leaves as many leavers.
pub proof fn last_groups_as_one(
  sizes: [Int],
  is_leaving: [Bool],
  joined: [Int],
  sides: [Bool],
  first: Int,
) {
  require 0 <= first <= sizes.size, is_leaving.size == sizes.size
  require joined.size == first + 1, sides.size == joined.size
  require every group in 0..first { joined[group] == sizes[group] }
  require joined[first] == sizes[first..].sum()
  require every group, leaves in is_leaving { leaves == sides[min(group, first)] }
  claim leavers_among(sizes, is_leaving) == leavers_among(joined, sides)

  spec shared =
    range_list(0, first).sum(group => if sides.get(group) == true { joined[group] } else { 0 })
  prove every n in first..=sizes.size {
    range_list(0, n).sum(group => if is_leaving.get(group) == true { sizes[group] } else { 0 })
      == shared + if sides[first] { sizes[first..n].sum() } else { 0 }
  }
}

// Whether both sides are within the limit.
pub spec fn Crowd.fits(self, is_leaving: [Bool]) -> Bool {
  leavers = leavers_among(@sizes, is_leaving)
  leavers <= @limit and @sizes.sum() - leavers <= @limit
}

// Lower is better, and an earlier field outranks the later ones.
data Score {
  shortfall: Int,  // How many more people the smaller side should have.
  cut: Int,
  imbalance: Int,
}

Score is Ordered

// A Crowd, laid out for searching.
type Search { sizes: List<Int>, neighbors: List<List<(Size, Int)>>, people: Int, least_side: Int }

fn Search.new(crowd: Crowd) -> Search {
  claim result.sizes == crowd.sizes and result.people == crowd.sizes.sum()
  claim result.least_side >= result.people - crowd.limit

  var weights = List.filled(crowd.sizes.size, Map<Size, Int>())
  for link in crowd.links {
    if link.one == link.other { continue }  // Talk within a group is never cut.
    weights[link.one].get_or_insert(link.other, 0) += link.weight
    weights[link.other].get_or_insert(link.one, 0) += link.weight
  }

  // The smaller side has to relieve the larger. It should also hold a quarter of the people, or the
  // cheapest cut would nearly always leave a newcomer alone.
  people = crowd.sizes.sum()
  least_side = max(people - crowd.limit, people.ceil_div(4))
  neighbors = weights.map(row => row.map((group, weight) => (group, weight)))
  Search { sizes: crowd.sizes, neighbors, people, least_side }
}

// `gains` has how much the cut would fall if each group changed sides.
data Division { is_leaving: List<Bool>, leavers: Int = 0, cut: Int = 0, gains: List<Int> }

// Whether a division's running count of leavers is right.
spec fn Search.is_counted(self, division: Division) -> Bool {
  division.is_leaving.size == @sizes.size
    and division.leavers == leavers_among(@sizes, division.is_leaving)
}

spec fn Search.shortfall(self, is_leaving: [Bool]) -> Int {
  leavers = leavers_among(@sizes, is_leaving)
  max(@least_side - min(leavers, @people - leavers), 0)
}

fn Search.division(self, is_leaving: [Bool]) -> Division {
  proved require is_leaving.size == @sizes.size
  claim @is_counted(result) and result.is_leaving == is_leaving

  var division = Division {
    is_leaving: List.filled(@sizes.size, false),
    gains: @neighbors.map(row => -row.sum(((_, weight)) => weight)),
  }

  for group, leaves in is_leaving {
    invariant every at in 0..@sizes.size {
      division.is_leaving[at] == (at < group and is_leaving[at])
    }

    if leaves { @flip(edit division, group) }
  }

  division
}

fn Search.flip(self, edit division: Division, group: Int) {
  proved require @is_counted(division)
  claim @is_counted(division)
  claim 0 <= group < @sizes.size
    and division.is_leaving
      == (old division.is_leaving).with_item_at(group, not (old division.is_leaving)[group])

  leaves = not division.is_leaving[group]
  division.is_leaving[group] = leaves
  division.leavers += if leaves { @sizes[group] } else { -@sizes[group] }
  division.cut -= division.gains[group]
  division.gains[group] = -division.gains[group]
  for (neighbor, weight) in @neighbors[group] {
    is_beside = division.is_leaving[neighbor] == leaves
    division.gains[neighbor] += if is_beside { -2 * weight } else { 2 * weight }
  }
}

fn Search.score_of(self, leavers: Int, cut: Int) -> Score {
  smaller = min(leavers, @people - leavers)
  Score { shortfall: max(@least_side - smaller, 0), cut, imbalance: @people - 2 * smaller }
}

fn Search.score(self, division: Division) -> Score { @score_of(division.leavers, division.cut) }

fn Search.score_after_flip(self, division: Division, group: Int) -> Score {
  change = if division.is_leaving[group] { -@sizes[group] } else { @sizes[group] }
  @score_of(division.leavers + change, division.cut - division.gains[group])
}

// Returns a side for each group. It never scores worse than `start`.
pub fn divide(crowd: Crowd, start: [Bool]) -> List<Bool> {
  require start.size == crowd.sizes.size, start.size >= 2
  claim result.size == start.size
  claim if crowd.fits(start) { crowd.fits(result) }

  search = Search(crowd)
  if start.size <= max_groups_searched_in_full {
    search.in_full(start)
  } else {
    search.locally(start)
  }
}

// Tries every division in Gray-code order, so each costs one flip. The last group stays put, since
// a mirror image scores the same.
fn Search.in_full(self, start: [Bool]) -> List<Bool> {
  proved require start.size == @sizes.size
  claim result.size == start.size and @shortfall(result) <= @shortfall(start)

  var division = @division(start), best = copy start, best_score = @score(division)
  for step in 1..(1 << (start.size - 1)) {
    invariant best_score.shortfall == @shortfall(best) <= @shortfall(start)

    @flip(edit division, u64(step).trailing_zeros())
    score = @score(division)
    if score < best_score {
      best = division.is_leaving
      best_score = score
    }
  }

  best
}

// Improves `start`, a division between conversations, and sides of two sizes grown from several
// seeds, and returns the best result.
fn Search.locally(self, start: [Bool]) -> List<Bool> {
  proved require start.size == @sizes.size
  claim result.size == start.size and @shortfall(result) <= @shortfall(start)

  var best = @improved(@division(start))
  between = @improved(@division(@between_conversations()))
  if @score(between) < @score(best) { best = between }
  for seed in 0..seed_count {
    invariant @is_counted(best) and @shortfall(best.is_leaving) <= @shortfall(start)

    for target in [@least_side, @people / 2] {
      candidate = @improved(@grown(seed * start.size / seed_count, target))
      if @score(candidate) < @score(best) { best = candidate }
    }
  }

  best.is_leaving
}

// Returns the most even division that keeps each conversation whole. Flipping one group at a time
// seldom finds it in a large crowd, where many conversations would have to be put right at once.
fn Search.between_conversations(self) -> List<Bool> {
  claim result.size == @sizes.size

  conversation_of = @conversations()
  var sizes = Map<Size, Int>()
  for group, conversation in conversation_of {
    sizes.get_or_insert(conversation, 0) += @sizes[group]
  }

  leaving = nearest_half(sizes)
  List.filled_by(@sizes.size, group => leaving.has(conversation_of[group]))
}

// Numbers each group's conversation. Links join them, strongest first, unless that would make one
// too large for a side.
fn Search.conversations(self) -> List<Size> {
  var links = List<Link>()
  for one, row in @neighbors {
    for (other, weight) in row {
      if one < other { links.push(Link { one, other, weight }) }
    }
  }

  var joined = graph.UnionFind(), sizes = copy @sizes
  for link in links.sorted_by(link => -link.weight) {
    one = joined.find(link.one)
    other = joined.find(link.other)
    size = sizes[one] + sizes[other]
    if size <= @people - @least_side and joined.union(one, other) { sizes[joined.find(one)] = size }
  }

  List.filled_by(@sizes.size, group => joined.find(group))
}

// Returns the keys whose sizes come nearest to half of the total.
fn nearest_half(sizes: Map<Size, Int>) -> Set<Size> {
  // Each sum that the sizes can make, and the key that first completed it.
  var completed_by = Map<Int, Size>()
  for key, size in sizes {
    for sum in [0] + completed_by.keys() { _ = completed_by.get_or_insert(sum + size, key) }
  }

  total = sizes.values().sum()
  var rest = completed_by.keys().min_by(sum => (2 * sum - total).abs()) else panic("it has sizes")
  var keys = Set<Size>()
  while rest > 0 {
    keys.add(completed_by[rest])
    rest -= sizes[completed_by[rest]]
  }

  keys
}

// Starts a side with `seed`, and adds whoever cuts least until it has `target` people.
fn Search.grown(self, seed: Int, target: Int) -> Division {
  claim @is_counted(result)

  var division = @division(List.filled_by(@sizes.size, group => group == seed))
  var staying = List.filled_by(@sizes.size, group => group).filter(group => group != seed)
  while division.leavers < target
      and staying.find_max_by(group => division.gains[group]) is some(at) {
    @flip(edit division, staying.swap_remove(at))
  }

  division
}

fn Search.improved(self, take start: Division) -> Division {
  proved require @is_counted(start)
  claim @is_counted(result) and @shortfall(result.is_leaving) <= @shortfall(start.is_leaving)

  var best = start
  for _ in 0..max_passes {
    next = @after_pass(best)
    if @score(next) >= @score(best) { break }
    best = next
  }

  best
}

// Flips every group once, best first, and goes back to the best point on the way. Taking bad flips
// too lets a whole conversation cross over, where any one of its members would make things worse.
fn Search.after_pass(self, take start: Division) -> Division {
  proved require @is_counted(start)
  claim @is_counted(result)

  var division = start, best_score = @score(division), since_best = List<Int>()
  var unflipped = List.filled_by(@sizes.size, group => group)
  while unflipped.find_min_by(group => @score_after_flip(division, group)) is some(at) {
    group = unflipped.swap_remove(at)
    @flip(edit division, group)
    since_best.push(group)
    if @score(division) < best_score {
      best_score = @score(division)
      since_best.clear()
    }
  }

  for group in since_best { @flip(edit division, group) }
  division
}
