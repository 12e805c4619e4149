test "a tie halves every half-life, until it's gone" {
  var ties = Ties(5m)
  now = Clock.monotonic()
  ties.record_reply("ann", "bob", now)
  expect [0s, 5m, 10m, 45m, 46m, 24h * 36_500].map(age => ties.between("bob", "ann", now + age))
    == [512, 256, 128, 1, 0, 0]

  ann = Set.of([Text("ann")])
  expect ties.active(ann, now) == [Exchange { speaker: "ann", addressee: "bob", strength: 512 }]
  expect ties.active(ann, now + 46m).is_empty()
}

test "a flood of replies counts for no more than one that was answered" {
  var ties = Ties(5m)
  now = Clock.monotonic()
  for _ in 0..100 { ties.record_reply("eve", "ann", now) }
  ties.record_reply("ann", "bob", now)
  ties.record_reply("bob", "ann", now)
  expect ties.between("ann", "eve", now) == 1023 and ties.between("ann", "bob", now) == 1024
}

test "a speaker with too many ties loses the weakest" {
  var ties = Ties(5m)
  now = Clock.monotonic()
  ties.record_reply("ann", "r0", now)
  for i in 0..=max_ties_per_speaker { ties.record_reply("ann", "r{i}", now + 1s * i) }
  expect ["r0", "r1", "r2"].map(name => ties.between("ann", name, now + 2m) > 0)
    == [true, false, true]
}

test "with too many speakers, the longest silent is forgotten" {
  var ties = Ties(5m)
  now = Clock.monotonic()
  for i in 0..max_speakers { ties.record_reply("r{i}", "ann", now) }
  for name in ["r0", "newcomer"] { ties.record_reply(name, "ann", now) }
  expect ["r0", "r1", "r2"].map(name => ties.between("ann", name, now) > 0) == [true, false, true]
}
