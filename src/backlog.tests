import fake_net { FakeNet, Network }
import server/listener

with Network = fake_net.new_fake_network(fake_net.no_faults), Net = FakeNet {}

// A simulated socket takes 64 KB at a time.
test "a small socket is given everything if it's read promptly, and otherwise isn't waited for" {
  is_read = each(true, false)
  server = net.listen("127.0.0.1", 7000)
  client = net.connect("127.0.0.1", 7000)
  :ok(socket) = Net.accept(server) else panic("a client has connected")
  var connection = listener.wrap_outgoing(socket.id(), forever), backlog = Backlog()
  text = "a".repeat(2 << 20)
  started = Clock.monotonic()
  tasks.cancel_when(
    () => { expect backlog.send(edit connection, text) },
    () => {
      var bytes = List<u8>()
      while is_read and Net.read(client, edit bytes, 1 << 20) is :ok(_) {}
      _ = tasks.sleep(forever)
    },
  )

  expect backlog.bytes.size == if is_read { 0 } else { text.size - 65_536 }
  expect Clock.monotonic() - started < 10ms
}
