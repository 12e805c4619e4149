test "an outbox that overflows keeps what it had, and takes nothing after the gap" {
  var outboxes = Outboxes(), tx = Tx.for_test()
  outboxes.open("ann")
  for line in ["a".repeat(max_backlog_bytes - 1), "bb", "c"] {
    outboxes.send(edit tx, "ann", Frozen.of(line))
  }

  outbox = outboxes.drain("ann")
  expect outbox.has_overflowed and outbox.lines.size == 1

  outboxes.send(edit tx, "ann", Frozen.of("d"))
  expect outboxes.drain("ann") == Outbox { has_overflowed: true }
}
