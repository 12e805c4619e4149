// What each connected resident has yet to be sent. A line is put in all of its recipients' outboxes
// by one change, so a later move can't alter who gets it, and a slow reader delays nobody else.
import shared_state { Table, Tx, Visitor }
import tasks

const max_backlog_bytes = 1 << 20
const output_added = tasks.Notify.new()

// An outbox that has overflowed takes no more lines, so that its reader never sees a gap.
pub data Outbox { lines: List<Frozen<Text>> = [], bytes: Size = 0, has_overflowed: Bool = false }

pub fn Outbox.text(self) -> Text {
  var text = ""
  for line in @lines { text.add(line.value) }
  text
}

pub type Outboxes { by_name: Table<Text, Outbox> }

pub fn Outboxes.new() -> Outboxes { Outboxes { by_name: Table() } }

pub fn Outboxes.visit(edit self, edit visitor: Visitor) { @by_name.visit(edit visitor) }

// What a resident's task waits on to learn that their outbox has changed.
pub fn signal_for(name: Str) -> tasks.Notify { output_added.derive_from_text(name) }

pub fn Outboxes.open(edit self, name: Str) { @by_name.put(name, Outbox {}) }

pub fn Outboxes.close(edit self, name: Str) { @by_name.remove(name) }

pub fn Outboxes.has_output(self, name: Str) -> Bool {
  outbox = @by_name.at(name)
  outbox.has_overflowed or not outbox.lines.is_empty()
}

// Empties an outbox, and returns what was in it.
pub fn Outboxes.drain(edit self, name: Str) -> Outbox {
  edit outbox = @by_name.at_to_edit(name)
  emptied = Outbox { has_overflowed: outbox.has_overflowed }
  replace(edit outbox, emptied)
}

pub spec fn Outboxes.is_untouched(self, before: Outboxes, name: Str) -> Bool {
  @by_name.get(name) == before.by_name.get(name)
}

// Since `before`, `line` alone was added to the end of this outbox, unless it had no room.
pub spec fn Outboxes.was_sent(self, before: Outboxes, name: Str, line: Str) -> Bool {
  was = before.by_name.get(name) else return false
  now = @by_name.get(name) else return false
  if was.has_overflowed or was.bytes + line.size > 1_048_576 {
    return now.has_overflowed and now.lines == was.lines
  }

  not now.has_overflowed
    and now.lines.size == was.lines.size + 1
    and now.lines[..was.lines.size] == was.lines
    and now.lines[was.lines.size].value == line
}

pub fn Outboxes.send(edit self, edit tx: Tx, name: Str, line: Frozen<Text>) {
  claim @was_sent(old self, name, line.value)
  claim every other: Text { other == name or @is_untouched(old self, other) }

  edit outbox = @by_name.at_to_edit(name)
  if outbox.has_overflowed or outbox.bytes + line.value.size > max_backlog_bytes {
    outbox.has_overflowed = true
  } else {
    outbox.lines.push(line)
    outbox.bytes += line.value.size
  }

  tx.wake_all(signal_for(name))
}

pub fn Outboxes.send_to_all(edit self, edit tx: Tx, names: Set<Text>, line: Frozen<Text>) {
  claim every name: Text {
    if names.has(name) {
      @was_sent(old self, name, line.value)
    } else {
      @is_untouched(old self, name)
    }
  }

  for name in names { @send(edit tx, name, line) }
}
