type Step =
  | connect
  | send(connection: u8, lines: u8)
  | trade(u8, u8)
  | end(connection: u8)
  | pass(ms: u8)

// The model measures an allowance in milliseconds of refilling: a line costs 200, and 4,000 is
// full.
data Held { id: Int, credit: Int }

test "allowances agree with a plain model, after any steps" (steps: List<Step>) {
  var all = Allowances {}, now = Clock.monotonic(), open = List<Held>(), left = List<Int>()
  for step in [Step.connect, :connect, :connect] + steps {
    match step {
      :connect => {
        left.sort_by(credit => -credit)
        open.push(Held { id: all.take_over(now), credit: left.pop() else 4000 })
      }
      :send(connection, lines) if not open.is_empty() => {
        edit held = open[connection % open.size]
        for _ in 0..lines {
          wait = Duration.from_ms(200 - held.credit)
          expect all.try_spend(held.id, now) == if wait > 0s { :wait(wait) } else { :allowed }
          if wait <= 0s { held.credit -= 200 }
        }
      }
      :trade(one, other) if not open.is_empty() => {
        (first, second) = (open[one % open.size], open[other % open.size])
        all.trade(first.id, second.id)
        open[one % open.size].credit = second.credit
        open[other % open.size].credit = first.credit
      }
      :end(connection) if not open.is_empty() => {
        held = open.remove(connection % open.size)
        for _ in 0..2 { all.leave_behind(held.id) }
        left.push(held.credit)
      }
      :pass(ms) => {
        now += Duration.from_ms(ms)
        for edit held in open { held.credit = min(held.credit + ms, 4000) }
        left = left.map(credit => credit + ms).filter(credit => credit < 4000)
      }
      else => {}
    }
  }
}

test "a newcomer takes the emptiest allowance, even if only by part of a line" {
  var all = Allowances {}
  start = Clock.monotonic()
  ids = List.filled_by(3, _ => all.take_over(start))
  for (id, after) in [(ids[1], 0ms), (ids[2], 50ms), (ids[0], 100ms)] {
    for _ in 0..20 { expect all.try_spend(id, start + after) == :allowed }
    all.leave_behind(id)
  }

  now = start + 100ms
  for expected in [Decision.wait(200ms), :wait(150ms), :wait(100ms), :allowed] {
    id = all.take_over(now)
    expect all.try_spend(id, now) == expected
  }
}

test "an allowance that was left behind is dropped once it's full" {
  var all = Allowances {}
  start = Clock.monotonic()
  for id in List.filled_by(3, _ => all.take_over(start)) {
    _ = all.try_spend(id, start)
    all.leave_behind(id)
  }

  _ = all.take_over(start + 200ms)
  expect all.left_behind.value.is_empty()
}
