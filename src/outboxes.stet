// What each connected resident has yet to be sent. A line is put in all of its recipients' outboxes
// by one change, so a later move can't alter who gets it, and a slow reader delays nobody else.
import shared_state { Table, Tx, Visitor }
import tasks

// An outbox that holds more than this is overdue: its connection's task hasn't had a turn lately.
const overdue_bytes = 256 << 10

const output_added = tasks.Notify.new()

type Outbox {
  // By position. A List would be copied for each new line.
  lines: Table<Int, Frozen<Text>> = Table(),
  count: Size = 0,
  bytes: Size = 0,
  text: ProofOnly<List<u8>> = proof_only([]),  // All that has been sent since it was drained.
}
  claim @text == joined(@lines, @count)
  claim @bytes == @text.size

// The first `count` lines, one after another.
spec fn joined(lines: Table<Int, Frozen<Text>>, count: Int) -> [u8] {
  if count <= 0 { return [] }
  line = lines.get(count - 1) else return []
  joined(lines, count - 1) + line.value.bytes
}

fn Outbox.walk_tables(edit self, edit walker: Visitor) { @lines.visit(edit walker) }

pub type Outboxes { by_name: Table<Text, Outbox> = Table(), overdue: Table<Text, Bool> = Table() }
  claim every name: Text { @overdue.has(name) == (@waiting(name).size > overdue_bytes) }

pub fn Outboxes.new() -> Outboxes { Outboxes {} }

pub fn Outboxes.walk_tables(edit self, edit walker: Visitor) {
  @by_name.visit_with_rows(edit walker, Outbox.walk_tables)
  @overdue.visit(edit walker)
}

// What a resident's task waits on to learn that their outbox has changed.
pub fn signal_for(name: Str) -> tasks.Notify { output_added.derive_from_text(name) }

pub fn Outboxes.open(edit self, name: Str) {
  @by_name.put(name, Outbox {})
  @overdue.remove(name)
}

pub fn Outboxes.close(edit self, name: Str) {
  @by_name.remove(name)
  @overdue.remove(name)
}

pub fn Outboxes.any_overdue(self, is_among: fn(Text) -> Bool) -> Bool {
  @overdue.any((name, _) => is_among(name))
}

pub fn Outboxes.has_output(self, name: Str) -> Bool {
  claim if @waiting(name).size > 0 { result }

  @by_name.at(name).count > 0
}

// Empties an outbox, and returns what was in it.
pub fn Outboxes.drain(edit self, name: Str) -> Text {
  claim result == (old self).waiting(name) and @waiting(name).size == 0
  claim every other: Text { other == name or @is_untouched(old self, other) }

  outbox = @by_name.at(name)
  var output = ""
  for at in 0..outbox.count {
    invariant output == joined(outbox.lines, at)

    output.add(outbox.lines.at(at).value)
  }

  @open(name)
  output
}

// What's in a resident's outbox, as they would read it.
pub spec fn Outboxes.waiting(self, name: Str) -> [u8] {
  outbox = @by_name.get(name) else return []
  outbox.text
}

pub spec fn Outboxes.is_untouched(self, before: Outboxes, name: Str) -> Bool {
  identical(@by_name.get(name), before.by_name.get(name))
}

// Since `before`, this outbox has lost nothing.
pub spec fn Outboxes.only_grew(self, before: Outboxes, name: Str) -> Bool {
  before.waiting(name).is_prefix_of(@waiting(name))
}

// Since `before`, `line` alone was added to the end of this outbox.
pub spec fn Outboxes.was_sent(self, before: Outboxes, name: Str, line: Str) -> Bool {
  @waiting(name) == before.waiting(name) + line.bytes
}

// Since `before`, `line` was the first to be added to this outbox.
pub spec fn Outboxes.was_sent_first(self, before: Outboxes, name: Str, line: Str) -> Bool {
  (before.waiting(name) + line.bytes).is_prefix_of(@waiting(name))
}

pub fn Outboxes.send(edit self, edit tx: Tx, name: Str, line: Frozen<Text>) {
  claim @was_sent(old self, name, line.value)
  claim every other: Text { other == name or @is_untouched(old self, other) }

  edit outbox = @by_name.at_to_edit(name)
  outbox.lines.put(outbox.count, line)
  outbox.count += 1
  outbox.bytes += line.value.size
  outbox.text = proof_only(outbox.text + line.value.bytes)
  if outbox.bytes > overdue_bytes { @overdue.put(name, true) }
  tx.wake_all(signal_for(name))
}

pub fn Outboxes.send_to_all(edit self, edit tx: Tx, names: Set<Text>, line: Frozen<Text>) {
  claim every name: Text {
    if names.has(name) {
      @was_sent(old self, name, line.value)
    } else {
      @is_untouched(old self, name)
    }
  }

  for name in names { @send(edit tx, name, line) }
}
