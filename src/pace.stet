// How fast lines are read. Without a pace, one client could drown out a lounge, and have everyone
// there who is on a slower network dropped as too slow. An allowance of lines outlasts its
// connection, so reconnecting doesn't refill it.
import rate_limit { Bucket, Decision }
import shared_state { SharedState, Table, Visitor }

const rate = rate_limit.BucketLimit { n: 5, per: 1s, burst: 20 }

pub shared port Pace = SharedState<Allowances>

// An allowance is only made when none is left behind, so there are never more of them than there
// have been connections at once.
pub type Allowances {
  held: Table<Int, Bucket> = Table(),
  left_behind: Frozen<List<Bucket>> = Frozen.of([]),  // Counting a line doesn't copy these.
  ids_made: Int = 0,
}
  claim every id: Int { id <= @ids_made or not @held.has(id) }

spec fn Allowances.changed_only(self, before: Allowances, id: Int) -> Bool {
  every other: Int { other == id or @held.get(other) == before.held.get(other) }
}

fn Allowances.walk_tables(edit self, edit walker: Visitor) { @held.visit(edit walker) }

pub fn new() -> SharedState<Allowances> { shared_state.new(Allowances {}, Allowances.walk_tables) }

// Returns the id that the allowance is now held under, which is never given out again.
fn Allowances.take_over(edit self, now: MonotonicTime) -> Int {
  // It's nobody else's, and has no more lines than any that was left behind.
  claim not (old @held).has(result) and @changed_only(old self, result)
  claim every left in (old @left_behind).value {
    left.is_full(rate, now)
      or (@held.get(result) is some(taken)
        and taken.remaining(rate, now) <= left.remaining(rate, now))
  }

  var refilling = @left_behind.value.filter(left => not left.is_full(rate, now))
  bucket = match refilling.find_min_by(left => fullness(left, now)) {
    some(emptiest) => refilling.swap_remove(emptiest)
    none => Bucket.full(rate, now)
  }

  @left_behind = Frozen.of(refilling)
  @ids_made += 1
  @held.put(@ids_made, bucket)
  @ids_made
}

// Of two with as many whole lines, the fuller is nearer to its next.
fn fullness(bucket: Bucket, now: MonotonicTime) -> (Int, Int) {
  (bucket.remaining(rate, now), -bucket.time_until_refill(rate, now).micros())
}

fn Allowances.try_spend(edit self, id: Int, now: MonotonicTime) -> Decision {
  claim @changed_only(old self, id)

  @held.at_to_edit(id).try_take(rate, now)
}

// It does nothing if either connection has ended.
fn Allowances.trade(edit self, one: Int, other: Int) {
  claim every id: Int {
    id == one or id == other or @held.get(id) == (old @held).get(id)
  }

  claim if (old @held).has(one) and (old @held).has(other) {
    @held.get(one) == (old @held).get(other) and @held.get(other) == (old @held).get(one)
  }

  first = @held.get(one) else return
  second = @held.get(other) else return
  @held.put(one, second)
  @held.put(other, first)
}

// It's safe to repeat, as a cleanup has to be.
fn Allowances.leave_behind(edit self, id: Int) {
  claim @changed_only(old self, id)
  claim if (old @held).get(id) is some(left) {
    @left_behind.value == (old @left_behind).value + [left]
  }

  bucket = @held.get(id) else return
  @left_behind.edit_value(buckets => buckets.push(bucket))
  @held.remove(id)
}

// However the connection ends, even in a panic, dropping this leaves behind what remains of it.
pub unique type Allowance { pub readonly id: Int } cleanup leave_behind(id)

fn leave_behind(id: Int) { shared_state.change(Pace, (all, _) => all.leave_behind(id)) }

// Takes over the emptiest allowance that was left behind, or a full one if there's none.
pub fn take_over() -> Allowance {
  Allowance { id: shared_state.change(Pace, (all, _) => all.take_over(Clock.monotonic())) }
}

// Goes on with the allowance of a connection that this one has replaced, which gets this one's to
// leave behind. Otherwise a resident could have a full one whenever they liked.
pub fn Allowance.trade_with(self, replaced: Int) {
  shared_state.change(Pace, (all, _) => all.trade(@id, replaced))
}

// Counts one line, or says how long it has to wait for its turn.
pub fn Allowance.try_spend(self) -> Decision {
  shared_state.change(Pace, (all, _) => all.try_spend(@id, Clock.monotonic()))
}
