test "the server is behind until every overdue outbox has been drained or closed" {
  var outboxes = Outboxes(), tx = Tx.for_test()
  names = Set.of<Text>(["ann", "bob"])
  for name in names { outboxes.open(name) }
  outboxes.send_to_all(edit tx, names, Frozen.of("a".repeat(overdue_bytes)))
  expect outboxes.are_caught_up()

  outboxes.send_to_all(edit tx, names, Frozen.of("b"))
  expect outboxes.drain("ann").text.size == overdue_bytes + 1 and not outboxes.are_caught_up()
  outboxes.close("bob")
  expect outboxes.are_caught_up()
}
