test "an outbox that overflows keeps what it had, and takes nothing after the gap" {
  var outboxes = Outboxes(), tx = Tx.for_test()
  outboxes.open("ann")
  for line in ["a".repeat(max_backlog_bytes - 1), "bb", "c"] {
    outboxes.send(edit tx, "ann", Frozen.of(line))
  }

  output = outboxes.drain("ann")
  expect output.has_overflowed and output.text.size == max_backlog_bytes - 1

  outboxes.send(edit tx, "ann", Frozen.of("d"))
  expect outboxes.drain("ann") == Output { has_overflowed: true }
}
