// Handles one connection: it reads the resident's commands, and sends them their outbox.
import net
import shared_state { Tx }
import tasks
import server/listener { Connection, EndReason }
import ./backlog { Backlog, wait_for_room }
import ./chat { Chat, SessionEnd, Shared }
import ./outboxes
import ./pace { Allowance }
import ./protocol { Command, Goodbye, Hello, Input, Notice, Refusal, max_line_size }
import ./sessions { Session }

pub const options: listener.Options = listener.Options {
  max_connections: 2000,
  files_per_connection: 0,
  memory_per_connection: 256 << 10,
  read_timeout: 60s,
  shutdown_timeout: 4s,
  // Otherwise the listener takes `hello ann HTTP/1.1` for a request. A real one is still closed,
  // as any bad first line is, since no request's target is a name.
  http: true,
  limits: tasks.Limits { cpu: :per_slice(10s), memory: 16 << 20 },
}

// In all. The listener's own timeouts start again with each byte.
const hello_timeout = 60s

// However the connection ends, even in a panic, dropping this ends its session.
unique type Presence { session: Session } cleanup leave(session)

fn leave(session: Session) -> SessionEnd {
  shared_state.change(Shared, (chat, tx) => chat.leave(edit tx, session, Clock.monotonic()))
}

pub fn handle_connection(edit connection: Connection) fails EndReason {
  // Nobody is called too slow unless their own socket was offered over 1 MiB more than it took.
  claim before Connection.send(_, bytes) {
    if bytes == "bye too-slow\n".bytes {
      any Net.write_some(_, offered) returned outcome {
        outcome is :sent(count) and offered.size - count > 1_048_576
      }
    }
  }

  hello = first_line(edit connection)
  allowance = pace.take_over()
  wait_for_first_turn(edit connection, allowance)

  // A bad first line closes the connection, since the client may be speaking some other protocol.
  presence = begin_session(hello, allowance) catch refusal {
    _ = take allowance
    return connection.send(Notice.refused(refusal).line())
  }

  connection.idle_timeout = forever  // A resident may only listen. TCP keepalive drops a dead one.
  var backlog = Backlog()
  ending = converse(edit connection, edit backlog, presence.session, allowance) catch reason {
    :interrupted(reason)
  }

  _ = take allowance  // Before any goodbye, since the client may reconnect as soon as it has one.
  see_off(edit connection, edit backlog, presence.session, ending)
}

// Why a resident's connection ends. An interruption goes back to the listener, which then calls
// `send_goodbye`.
type Ending = goodbye(Goodbye) | interrupted(EndReason)

// Ends a session, and sends all that was accepted while it was in the lounge, and then its goodbye.
fn see_off(edit connection: Connection, edit backlog: Backlog, session: Session, ending: Ending)
    fails EndReason {
  // Nothing more can be sent on an aborted connection, so its `Presence` does the leaving.
  if ending is :interrupted(:aborted) { fail EndReason.aborted }

  // The resident leaves before any wait for their socket, so that nobody goes on seeing them.
  SessionEnd { unsent, was_replaced } = leave(session)
  backlog.send_all(edit connection, unsent)

  // A replacement may come during any wait, so `converse` can end for another reason before it has
  // noticed. That reason came too late to count: a `quit`, say, didn't take the resident out.
  match if was_replaced { Ending.goodbye(:replaced) } else { ending } {
    :goodbye(goodbye) => connection.send(Notice.bye(goodbye).line())
    :interrupted(reason) => {
      // All has been sent. A failure in the middle of an answer would be a reset, with no goodbye.
      connection.mark_idle()
      fail reason
    }
  }
}

type FirstLine = whole(List<u8>) | too_long

fn first_line(edit connection: Connection) -> FirstLine fails EndReason {
  connection.mark_idle()  // A shutdown needn't wait for a client that has sent nothing.
  bytes = tasks.limit_waits(
    hello_timeout,
    () => connection.read_line(max_line_size),
  ) catch :too_long {
    return :too_long
  }

  :whole(bytes)
}

// It fails as soon as the connection is reset, so that its allowance is there for a client that
// reconnects.
fn wait_for_first_turn(edit connection: Connection, allowance: Allowance) fails EndReason {
  connection.mark_idle()  // The hello hasn't been taken up yet, so a shutdown owes it no answer.
  while allowance.try_spend() is :wait(delay) {
    // This is a sleep that notices a reset. The listener has none without a signal.
    _ = connection.wait_for(tasks.Notify.new(), delay, () => false)
    check_not_stopping()
  }
}

fn begin_session(hello: FirstLine, allowance: Allowance) -> Presence fails Refusal {
  :whole(bytes) = hello else fail Refusal.too_long
  Hello { name, key } = protocol.parse_hello(bytes)
  session = Session { name, id: allowance.id }
  replaced = shared_state.change(
    Shared,
    (chat, tx) => chat.connect(edit tx, session, key, Clock.monotonic()),
  )
  presence = Presence { session }
  if replaced is some(id) { allowance.trade_with(id) }
  presence
}

// Serves a resident until they quit, fall too far behind or are replaced, and returns which.
fn converse(
  edit connection: Connection,
  edit backlog: Backlog,
  session: Session,
  allowance: Allowance,
) -> Ending fails EndReason {
  // Each piece that's taken from the outbox is handed to the connection once, before the next.
  claim before take_output(owner) {
    owner == session and take_output.calls.size == Backlog.send.calls.size
  }

  claim before Backlog.send(_, _, text) {
    take_output.calls.size == Backlog.send.calls.size + 1
      and last take_output returned some(output)
      and text == output
  }

  // The one call that gives no piece is the last, on a connection that has been replaced.
  claim take_output.calls.size == Backlog.send.calls.size + Int(last take_output returned none)

  var reader = Reader {}
  loop {
    invariant take_output.calls.size == Backlog.send.calls.size
      and not last take_output returned none

    if send_output(edit connection, edit backlog, session) is some(goodbye) {
      return :goodbye(goodbye)
    }

    // Without this, a shutdown would wait for a resident who is only listening.
    connection.mark_idle()
    input = reader.next_input(edit connection, session, backlog, allowance) else continue
    match input {
      :blank => {}
      :bad(refusal) => refuse(session, refusal)
      :quit => return :goodbye(:quit)
      :command(command) => run(session, command) catch refusal { refuse(session, refusal) }
    }
  }
}

// Sends the resident's outbox, and waits for as long as their socket takes none of it. Returns a
// goodbye if the connection has to end.
fn send_output(edit connection: Connection, edit backlog: Backlog, session: Session) -> Goodbye?
    fails EndReason {
  loop {
    invariant take_output.calls.size == Backlog.send.calls.size
      and not last take_output returned none

    output = take_output(session) else return :replaced
    is_reading = backlog.send(edit connection, output)
    if backlog.is_too_large() { return :too_slow }
    if is_reading { return none }

    // New lines end the wait too, since they count against a slow reader only once they're offered.
    tasks.cancel_on_wake(outboxes.signal_for(session.name), () => wait_for_room(connection))
    if tasks.is_canceled() { fail EndReason.aborted }
  }
}

// Where the reading of a resident's lines has got to. It stops whenever there's something to send.
type Reader {
  waiting: Input? = none,     // A line that has been read, and whose turn hasn't come.
  is_skipping: Bool = false,  // Whether it's partway through a line that's too long.
}

// Returns the next line once its turn has come, or none if there may be something to send first. A
// line is read before it waits its turn, so that a client who has hung up is noticed at once.
fn Reader.next_input(
  edit self,
  edit connection: Connection,
  session: Session,
  backlog: Backlog,
  allowance: Allowance,
) -> Input? fails EndReason {
  input = @waiting.take() else try @read_input(edit connection, session, backlog)
  if not is_caught_up_for(session, input) {
    _ = tasks.sleep(0s)  // That lets the other connections' tasks catch up.
  } else if allowance.try_spend() is :wait(delay) {
    // Unlike a sleep, this notices a reset, so the allowance is there for a client that reconnects.
    signal = outboxes.signal_for(session.name)
    _ = connection.wait_for(signal, delay, () => has_news(session, backlog))
  } else {
    return input
  }

  check_not_stopping()
  @waiting = input
  none
}

// Returns none if there may be something to send first. A line that's too long is dropped a piece
// at a time, since `skip_line` would hold up the resident's messages until its end arrived.
fn Reader.read_input(
  edit self,
  edit connection: Connection,
  session: Session,
  backlog: Backlog,
) -> Input? fails EndReason {
  signal = outboxes.signal_for(session.name)
  line = connection.read_line_or(
    max_line_size,
    signal,
    () => has_news(session, backlog),
  ) catch :too_long {
    connection.skip(max_line_size)
    was_skipping = replace(edit @is_skipping, true)
    return if was_skipping { none } else { :bad(:too_long) }
  }

  bytes = try line
  was_skipping = replace(edit @is_skipping, false)
  if was_skipping { none } else { protocol.parse_input(bytes) }
}

// A read notices a shutdown by itself, but the waits for a line's turn don't.
fn check_not_stopping() fails EndReason {
  if listener.is_draining() { fail EndReason.draining }
  if tasks.is_canceled() { fail EndReason.aborted }
}

// Changes the chat for a resident. It returns none, and does nothing, if their connection has been
// replaced, as it may have been during any wait.
fn as_resident<R: Owned, E>(session: Session, act: fn(edit Chat, edit Tx) -> R fails E) -> R?
    fails E {
  shared_state.change(Shared, (chat, tx) => {
    claim (old chat).is_current(session) or identical(chat, old chat)

    if chat.is_current(session) { some(act(edit chat, edit tx)) } else { none }
  })
}

// Returns none if the connection has been replaced.
fn take_output(session: Session) -> Text? {
  as_resident(session, (chat, _) => chat.take_output(session.name))
}

// A line isn't carried out while the server is behind in a lounge that it may add to, or the server
// could come to offer a prompt reader more at once than any socket takes. Nobody waits for a slow
// reader, whose task goes on emptying their outbox into its backlog. Arriving and leaving don't
// wait at all, since they add little but a name.
fn is_caught_up_for(session: Session, input: Input) -> Bool {
  shared_state.read(Shared, chat => {
    chat.is_caught_up_around(session.name) and match input {
      :command(:together(other) | :visit(other) | :invite(other)) => chat.is_caught_up_around(other)
      else => true
    }
  })
}

// Whether there's anything to send, or the connection has been replaced.
fn has_news(session: Session, backlog: Backlog) -> Bool {
  not backlog.is_empty()
    or shared_state.read(
      Shared,
      chat => not chat.is_current(session) or chat.has_output(session.name),
    )
}

fn run(session: Session, command: Command) fails Refusal {
  name = session.name
  _ = as_resident(session, (chat, tx) => match command {
    :say(text) => chat.say(edit tx, name, text)
    :reply(addressee, text) => chat.reply(edit tx, name, addressee, text, Clock.monotonic())
    :together(other) => chat.ask_together(edit tx, name, other, Clock.monotonic())
    :alone => chat.leave_group(edit tx, name, Clock.monotonic())
    :locate(other) => chat.locate(edit tx, name, other)
    :visit(host) => chat.visit(edit tx, name, host, Clock.monotonic())
    :invite(guest) => chat.invite(edit tx, name, guest)
    :set_door(door) => chat.set_door(edit tx, name, door)
    :door => chat.show_door(edit tx, name)
    :group => chat.show_group(edit tx, name)
    :who => chat.show_lounge(edit tx, name)
    :lounges => chat.show_lounges(edit tx, name)
  })
}

// A refusal goes through the outbox too, so that it keeps its place among the other lines.
fn refuse(session: Session, refusal: Refusal) {
  _ = as_resident(session, (chat, tx) => chat.refuse(edit tx, session.name, refusal))
}

// The listener calls this whenever a connection ends, unless handle_connection returned normally.
pub fn send_goodbye(socket: net.Conn, reason: EndReason) {
  notice: Notice = match reason {
    :full => :bye(:full)
    :idle => :bye(:idle)
    :draining => :bye(:shutdown)
    :too_long => :refused(:too_long)
    :stopped(_) | :closed | :aborted => return
  }

  _ = Net.write(socket, notice.line())
}
