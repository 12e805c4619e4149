test "an outbox is overdue until it's drained or closed" {
  var outboxes = Outboxes(), tx = Tx.for_test()
  names = Set.of<Text>(["ann", "bob"])
  for name in names { outboxes.open(name) }
  outboxes.send_to_all(edit tx, names, Frozen.of("a".repeat(overdue_bytes)))
  expect not outboxes.any_overdue(_ => true)

  outboxes.send_to_all(edit tx, names, Frozen.of("b"))
  expect outboxes.drain("ann").size == overdue_bytes + 1
  expect not outboxes.any_overdue(name => name == "ann") and outboxes.any_overdue(_ => true)
  outboxes.close("bob")
  expect not outboxes.any_overdue(_ => true)
}
