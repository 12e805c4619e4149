// What each connected resident has yet to be sent. A line is put in all of its recipients' outboxes
// by one change, so a later move can't alter who gets it, and a slow reader delays nobody else.
import shared_state { Table, Tx, Visitor }
import tasks

const max_backlog_bytes = 1 << 20
const output_added = tasks.Notify.new()

// An outbox that has overflowed takes no more lines, so that its reader never sees a gap.
data Outbox {
  // By position. A List would be copied for each new line, so a stalled reader would slow everyone.
  lines: Table<Int, Frozen<Text>> = Table(),
  count: Size = 0,
  bytes: Size = 0,
  has_overflowed: Bool = false,
}

fn Outbox.visit(edit self, edit visitor: Visitor) { @lines.visit(edit visitor) }

// What was taken from an outbox.
pub data Output { text: Text = "", has_overflowed: Bool = false }

pub type Outboxes { by_name: Table<Text, Outbox> }

pub fn Outboxes.new() -> Outboxes { Outboxes { by_name: Table() } }

pub fn Outboxes.visit(edit self, edit visitor: Visitor) {
  @by_name.visit_with_rows(edit visitor, Outbox.visit)
}

// What a resident's task waits on to learn that their outbox has changed.
pub fn signal_for(name: Str) -> tasks.Notify { output_added.derive_from_text(name) }

pub fn Outboxes.open(edit self, name: Str) { @by_name.put(name, Outbox {}) }

pub fn Outboxes.close(edit self, name: Str) { @by_name.remove(name) }

pub fn Outboxes.has_output(self, name: Str) -> Bool {
  outbox = @by_name.at(name)
  outbox.has_overflowed or outbox.count > 0
}

// Empties an outbox, and returns what was in it.
pub fn Outboxes.drain(edit self, name: Str) -> Output {
  outbox = @by_name.at(name)
  var output = Output { has_overflowed: outbox.has_overflowed }
  for at in 0..outbox.count { output.text.add(outbox.lines.at(at).value) }
  @by_name.put(name, Outbox { has_overflowed: output.has_overflowed })
  output
}

pub spec fn Outboxes.is_untouched(self, before: Outboxes, name: Str) -> Bool {
  identical(@by_name.get(name), before.by_name.get(name))
}

// Since `before`, `line` alone was added to the end of this outbox, unless it had no room.
pub spec fn Outboxes.was_sent(self, before: Outboxes, name: Str, line: Str) -> Bool {
  was = before.by_name.get(name) else return false
  now = @by_name.get(name) else return false
  if was.has_overflowed or was.bytes + line.size > 1_048_576 {
    return now.has_overflowed and now.count == was.count and identical(now.lines, was.lines)
  }

  not now.has_overflowed
    and now.count == was.count + 1
    and now.bytes == was.bytes + line.size
    and (every at in 0..was.count { now.lines.get(at) == was.lines.get(at) })
    and now.lines.get(was.count) is some(last)
    and last.value == line
}

pub fn Outboxes.send(edit self, edit tx: Tx, name: Str, line: Frozen<Text>) {
  claim @was_sent(old self, name, line.value)
  claim every other: Text { other == name or @is_untouched(old self, other) }

  edit outbox = @by_name.at_to_edit(name)
  if outbox.has_overflowed or outbox.bytes + line.value.size > max_backlog_bytes {
    outbox.has_overflowed = true
  } else {
    outbox.lines.put(outbox.count, line)
    outbox.count += 1
    outbox.bytes += line.value.size
  }

  tx.wake_all(signal_for(name))
}

pub fn Outboxes.send_to_all(edit self, edit tx: Tx, names: Set<Text>, line: Frozen<Text>) {
  claim every name: Text {
    if names.has(name) {
      @was_sent(old self, name, line.value)
    } else {
      @is_untouched(old self, name)
    }
  }

  for name in names { @send(edit tx, name, line) }
}
