// The state that all connections share, and what each command does to it. A command is one change,
// which runs on a draft: nobody sees it half done, and if it fails or panics it leaves no trace.
import shared_state { SharedState, Tx, Visitor }
import ./outboxes { Outbox, Outboxes }
import ./protocol { Notice, Refusal }

pub shared port Shared = SharedState<Chat>

pub type Chat { outboxes: Outboxes = Outboxes() }

fn Chat.visit_tables(edit self, edit visitor: Visitor) { @outboxes.visit(edit visitor) }

pub fn new() -> SharedState<Chat> { shared_state.new(Chat {}, Chat.visit_tables) }

pub fn Chat.arrive(edit self, edit tx: Tx, name: Str) fails Refusal {
  if @outboxes.is_open(name) { fail Refusal.name_taken }
  @outboxes.open(name)
  @tell(edit tx, name, :welcome(name))
}

// Returns what the resident had yet to be sent. It's safe to repeat, as a cleanup has to be.
pub fn Chat.leave(edit self, name: Str) -> Outbox {
  if not @outboxes.is_open(name) { return Outbox {} }
  unsent = @outboxes.drain(name)
  @outboxes.close(name)
  unsent
}

pub fn Chat.say(edit self, edit tx: Tx, speaker: Str, text: Str) {
  @tell_all(edit tx, @outboxes.names(), :said(speaker, text))
}

pub fn Chat.has_output(self, name: Str) -> Bool { @outboxes.has_output(name) }

pub fn Chat.take_output(edit self, name: Str) -> Outbox { @outboxes.drain(name) }

pub fn Chat.refuse(edit self, edit tx: Tx, name: Str, refusal: Refusal) {
  @tell(edit tx, name, :refused(refusal))
}

fn Chat.tell(edit self, edit tx: Tx, name: Str, notice: Notice) {
  @outboxes.send(edit tx, name, Frozen.of(notice.line()))
}

fn Chat.tell_all(edit self, edit tx: Tx, names: Set<Text>, notice: Notice) {
  @outboxes.send_to_all(edit tx, names, Frozen.of(notice.line()))
}
