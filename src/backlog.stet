// What a connection's socket has been offered, and hasn't taken. Only this counts against a slow
// reader. The listener's `send` would wait for the socket, while more piled up unnoticed.
import net
import tasks
import server/listener { Connection, EndReason }

const max_bytes = 1 << 20
const write_timeout = 60s

// A socket that takes this much at one turn is keeping up. Even the smallest holds more.
const brisk_bytes = 16 << 10

pub type Backlog {
  bytes: List<u8> = [],
  stuck_since: MonotonicTime? = none,  // Since when the socket has taken none of them.
}

pub fn Backlog.new() -> Backlog { Backlog {} }

pub fn Backlog.is_empty(self) -> Bool { @bytes.is_empty() }

pub fn Backlog.is_too_large(self) -> Bool {
  claim result == (@bytes.size > 1_048_576)

  @bytes.size > max_bytes
}

// Offers the socket the backlog and then `text`, and keeps what it won't take. It returns false if
// that's all of it. It never waits for the socket, and fails if the connection is lost or has taken
// nothing for a minute.
pub fn Backlog.send(edit self, edit connection: Connection, text: Str) -> Bool fails EndReason {
  @bytes.extend(text)
  if @is_empty() { return true }
  var count = @offer(edit connection)
  if count == 0 { return false }

  // A small socket can't take much at once, however promptly it's read. So while it keeps up, it's
  // offered more at each of this task's turns.
  while count >= brisk_bytes and not @is_empty() and tasks.sleep(0s) is :woke {
    count = @offer(edit connection)
  }

  true
}

// Returns how many bytes the socket took.
fn Backlog.offer(edit self, edit connection: Connection) -> Int fails EndReason {
  // The socket is offered just the backlog, and just what it takes is taken off the front.
  claim before Net.write_some(_, offered) { offered == old @bytes }
  claim if succeeds {
    last Net.write_some returned :sent(result) and @bytes == (old @bytes)[result..]
  }

  :sent(count) = Net.write_some(connection.socket, @bytes) else fail EndReason.aborted
  if count == @bytes.size {
    self = Backlog {}  // That frees the memory too.
    return count
  }

  @bytes.remove_range(0, count)
  connection.send("")  // The listener now counts it as busy, so a shutdown gives it time.
  now = Clock.monotonic()
  since = if count > 0 { now } else { @stuck_since else now }
  if now - since >= write_timeout { fail EndReason.aborted }
  @stuck_since = since
  count
}

// Sends the backlog and then `text`, and waits until the socket has taken it all.
pub fn Backlog.send_all(edit self, edit connection: Connection, text: Str) fails EndReason {
  claim if succeeds { @is_empty() }

  _ = @send(edit connection, text)
  while not @is_empty() {
    wait_for_room(connection)
    if tasks.is_canceled() { fail EndReason.aborted }
    _ = @send(edit connection, "")
  }
}

// Waits until the socket has room, or the wait is canceled. The system only reports a lot of room,
// so it also returns after a second, for `send` to find out whether there's a little.
pub fn wait_for_room(connection: Connection) {
  _ = tasks.limit_waits(1s, () => Net.wait_for_any([], [connection.socket]))
}
