// The state that all connections share, and what each command does to it. A command is one change,
// which runs on a draft: nobody sees it half done, and if it fails or panics it leaves no trace.
import shared_state { SharedState, Tx, Visitor }
import ./announce { Reason }
import ./doors { Doors }
import ./merging { Watch }
import ./name_keys { NameKey, NameKeys }
import ./outboxes { Outboxes }
import ./placement
import ./protocol { Door, Notice, Refusal }
import ./requests { Requests }
import ./seating { Limit, Lounge, Seating }
import ./sessions { Session, Sessions }
import ./ties { HalfLife, Ties }

pub shared port Shared = SharedState<Chat>

pub data Settings { limit: Limit, half_life: HalfLife, merge_after: merging.Delay }

pub type Chat {
  seating: Frozen<Seating>,  // Only a change that reseats people pays for a copy.
  watch: Frozen<Watch>,
  ties: Ties,
  sessions: Sessions = Sessions(),
  keys: NameKeys = NameKeys(),
  doors: Doors = Doors(),
  requests: Requests = Requests(:too_many_requests),
  invitations: Requests = Requests(:too_many_invitations),  // From hosts to their guests.
  outboxes: Outboxes = Outboxes(),
}
  // Only connecting and disconnecting change who has a lounge.
  claim every pub method except [connect, leave] { @seating.has_same_people((old @seating).value) }
  // Nothing else changes which connection speaks for somebody.
  claim every pub method except [connect, leave] { identical(@sessions, old @sessions) }
  // Nothing parts roommates but their own wish. Seating's own claims keep them in one lounge.
  // `reseat` and `set_seating` are private, and their callers are covered.
  claim every method except [leave_group, reseat, set_seating] {
    @seating.remembered_roommates((old @seating).value)
  }
  // Nothing changes the key of somebody who is connected or has a roommate.
  claim every pub method { @kept_keys(old self) }
  // Nor their door, unless they set it.
  claim every pub method except [set_door] { @kept_doors(old self) }
  // Only `together` makes a request or a roommate. Its own claims say when.
  claim every pub method except [ask_together] {
    @requests.opened_none(old @requests) and @seating.joined_nobody((old @seating).value)
  }
  // No request is left open between roommates.
  claim every pub method {
    if not (old self).has_request_between_roommates() { not @has_request_between_roommates() }
  }
  // Only `invite` opens an invitation, and only these others end one.
  claim every pub method except [invite] { @invitations.opened_none(old @invitations) }
  claim every pub method except [invite, leave, visit, set_door] {
    identical(@invitations, old @invitations)
  }
  // What's in somebody's outbox stays there, in order, until they take it or leave. `connect` says
  // what becomes of it if their connection is replaced.
  claim every pub method except [take_output, connect] { @kept_output(old self) }
  // Whichever command moves somebody, the first line that it adds to their outbox says so. A
  // visit's reason names its visitors, so it makes this claim itself.
  claim every pub method except [visit] {
    @told_movers_first(old self, :split)
      or @told_movers_first(old self, :merge)
      or @told_movers_first(old self, :together)
  }

spec fn Chat.kept_keys(self, before: Chat) -> Bool {
  every name: Text {
    if before.seating.knows(name) and @seating.knows(name) {
      @keys.key_of(name) == before.keys.key_of(name)
    }
  }
}

spec fn Chat.kept_doors(self, before: Chat) -> Bool {
  every name: Text {
    if before.seating.knows(name) and @seating.knows(name) {
      @doors.door_of(name) == before.doors.door_of(name)
    }
  }
}

spec fn Chat.has_request_between_roommates(self) -> Bool {
  any one: Text {
    any other: Text {
      one != other and @requests.has(one, other) and @seating.are_together(one, other)
    }
  }
}

// Whether `name` is outside the lounge of a host whose door is closed, and has no invitation.
spec fn Chat.is_shut_out(self, name: Str, host: Str) -> Bool {
  @doors.door_of(host) == :closed
    and @seating.lounge_of(name) != @seating.lounge_of(host)
    and not @invitations.has(host, name)
}

spec fn Chat.kept_output(self, before: Chat) -> Bool {
  every name: Text {
    if before.seating.is_present(name) and @seating.is_present(name) {
      @outboxes.only_grew(before.outboxes, name)
    }
  }
}

spec fn Chat.told_movers_first(self, before: Chat, reason: Reason) -> Bool {
  announce.told_movers_first(
    before.outboxes, @outboxes, before.seating.value, @seating.value, reason,
  )
}

fn Chat.new(settings: Settings) -> Chat {
  Chat {
    seating: Frozen.of(Seating(settings.limit)),
    watch: Frozen.of(Watch(settings.merge_after)),
    ties: Ties(settings.half_life),
  }
}

fn Chat.walk_tables(edit self, edit walker: Visitor) {
  @ties.walk_tables(edit walker)
  @sessions.walk_tables(edit walker)
  @keys.walk_tables(edit walker)
  @doors.walk_tables(edit walker)
  @requests.walk_tables(edit walker)
  @invitations.walk_tables(edit walker)
  @outboxes.walk_tables(edit walker)
}

pub fn new(settings: Settings) -> SharedState<Chat> {
  shared_state.new(Chat(settings), Chat.walk_tables)
}

// Answers a hello. If somebody is connected under the name, their key replaces their connection
// with this one, and it returns the id of the session that it replaced. Otherwise they arrive.
pub fn Chat.connect(
  edit self,
  edit tx: Tx,
  session: Session,
  key: NameKey?,
  now: MonotonicTime,
) -> Int? fails Refusal {
  spec name = session.name
  spec before = (old @seating).value
  spec has_their_key = key == (old @keys).key_of(name)
  spec is_taken = before.is_present(name) and (key is none or not has_their_key)
  claim fails == (is_taken or (before.knows(name) and not has_their_key))
  claim (fails :name_taken) == is_taken
  claim if fails { identical(self, old self) }
  claim if succeeds { @seating.is_present(name) and @keys.key_of(name) == key }
  claim if succeeds { @sessions.id_of(name) == session.id }

  // Nobody gets into a group without the key of the roommate whose name they give.
  claim every other: Text {
    if succeeds and other != name and @seating.are_together(name, other) { has_their_key }
  }

  // Nobody loses their connection but to the key that they gave.
  claim every one: Text {
    if before.is_present(one) and @sessions.id_of(one) != (old @sessions).id_of(one) {
      one == name and key is not none and key == (old @keys).key_of(one)
    }
  }

  claim if succeeds and not before.is_present(name) { @only_arrived(old self, name) }
  claim if succeeds and before.is_present(name) {
    @only_replaced(old self, name) and result == (old @sessions).id_of(name)
  }

  replaced = @sessions.id_of(session.name)
  if @seating.is_present(session.name) {
    if key is none or not @keys.matches(session.name, key) { fail Refusal.name_taken }
    @replace_connection(edit tx, session)
  } else {
    if @seating.knows(session.name) and not @keys.matches(session.name, key) {
      fail Refusal.wrong_key
    }

    @arrive(edit tx, session, key, now)
  }

  replaced
}

// Since `before`, nobody but `name` has come or gone, no outbox has lost anything, and anyone who
// was moved was first told of a split.
spec fn Chat.only_arrived(self, before: Chat, name: Str) -> Bool {
  @told_movers_first(before, :split) and @kept_output(before) and every other: Text {
    other == name
      or (@seating.is_present(other) == before.seating.is_present(other)
        and @outboxes.only_grew(before.outboxes, other))
  }
}

// Seats somebody who wasn't connected.
fn Chat.arrive(edit self, edit tx: Tx, session: Session, key: NameKey?, now: MonotonicTime) {
  proved require not @seating.is_present(session.name)
  claim @seating.is_present(session.name) and @only_arrived(old self, session.name)

  name = session.name
  @keys.set(name, key)
  @sessions.begin(session)
  @welcome(edit tx, name)

  var next = copy @seating.value
  placement.admit(edit next, name, @doors, @ties, now)
  @reseat(edit tx, next, :split, now)
  @remind(edit tx, name)
}

// Since `before`, nothing has changed but `name`'s connection and outbox. All that was in the
// outbox has been set aside for the old connection.
spec fn Chat.only_replaced(self, before: Chat, name: Str) -> Bool {
  identical(self, Chat { ..before, sessions: @sessions, outboxes: @outboxes })
    and before.sessions.id_of(name) is some(replaced)
    and @sessions.unsent(replaced) is some(unsent)
    and unsent == before.outboxes.waiting(name)
    and every other: Text {
      other == name or @outboxes.is_untouched(before.outboxes, other)
    }
}

// Gives a connected resident's place to a new connection.
fn Chat.replace_connection(edit self, edit tx: Tx, session: Session) {
  claim @only_replaced(old self, session.name)

  name = session.name
  @sessions.replace(session, @outboxes.drain(name))
  @welcome(edit tx, name)
  @show_lounge(edit tx, name)
  @remind(edit tx, name)
}

// Begins a new outbox. That also wakes any connection that has just been replaced.
fn Chat.welcome(edit self, edit tx: Tx, name: Str) {
  claim every other: Text {
    other == name or @outboxes.is_untouched(old @outboxes, other)
  }

  @outboxes.open(name)
  @tell(edit tx, name, :welcome(name))
}

// Tells a new connection of its resident's roommates and closed door, if they have them.
fn Chat.remind(edit self, edit tx: Tx, name: Str) {
  claim every other: Text {
    other == name or @outboxes.is_untouched(old @outboxes, other)
  }

  if @seating.group_with(name).size > 1 { @show_group(edit tx, name) }
  if @doors.door_of(name) is :closed { @show_door(edit tx, name) }
}

pub fn Chat.is_current(self, session: Session) -> Bool { @sessions.is_current(session) }

// What a connection had yet to be sent when its session ended, and whether another had taken over.
pub data SessionEnd { unsent: Text = "", was_replaced: Bool = false }

// Ends a session. Its resident leaves too, unless it was replaced. It's safe to repeat, as a
// cleanup has to be.
pub fn Chat.leave(edit self, edit tx: Tx, session: Session, now: MonotonicTime) -> SessionEnd {
  spec name = session.name
  spec was_current = (old @sessions).is_current(session)
  claim if was_current { not @seating.is_present(name) }
  claim every other: Text {
    other == name or @seating.lounge_of(other) == (old @seating).lounge_of(other)
  }

  claim if not was_current { identical(self, Chat { ..old self, sessions: @sessions }) }
  spec set_aside = (old @sessions).unsent(session.id)
  claim if not was_current { result.unsent == (set_aside else "") }
  claim result.was_replaced == (not was_current and set_aside is not none)
  claim every one: Text {
    (was_current and one == name) or @sessions.id_of(one) == (old @sessions).id_of(one)
  }

  claim if was_current {
    @requests.has_none_about(name) and @invitations.has_none_about(name)
  }

  claim if was_current { result.unsent == (old @outboxes).waiting(name) }

  if not @sessions.is_current(session) {
    unsent = @sessions.take_unsent(session.id) else return SessionEnd {}
    return SessionEnd { unsent, was_replaced: true }
  }

  name = session.name
  @sessions.end(name)
  var next = copy @seating.value
  next.leave(name)
  @set_seating(edit tx, next, now)
  @requests.forget(name)
  @invitations.forget(name)
  @release_name(name)

  unsent = @outboxes.drain(name)
  @outboxes.close(name)
  SessionEnd { unsent }
}

// The first of two people to ask opens a request, and the second makes their groups one.
pub fn Chat.ask_together(edit self, edit tx: Tx, name: Str, other: Str, now: MonotonicTime)
    fails Refusal {
  claim @told_movers_first(old self, :together) or @told_movers_first(old self, :split)
  claim @requests.opened_only(old @requests, name, other)

  // It ends no request unless its two people are now roommates.
  claim every one: Text {
    every asked: Text {
      if (old @requests).has(one, asked) {
        @requests.has(one, asked) or @seating.are_together(one, asked)
      }
    }
  }

  // It takes both people's consent, and joins no groups but theirs.
  spec before = (old @seating).value
  spec was_asked = (old @requests).has(other, name)
  claim if not was_asked { @seating.has_same_groups(before) }
  claim every one: Text {
    before.are_together(one, other) or @seating.group_of(one) == before.group_of(one)
  }

  claim every one: Text {
    @seating.group_of(one) == before.group_of(one)
      or @seating.group_of(one) == before.group_of(name)
  }

  // And their consent is enough, if a lounge could hold them all and the server has places.
  claim if succeeds {
    @seating.are_together(name, other) or (not was_asked and @requests.has(name, other))
  }

  claim if was_asked
      and other != name
      and before.is_present(other)
      and before.fit_together(name, other)
      and before.have_places(name, other) {
    succeeds
  }

  @check_addressee(name, other)
  if @seating.are_together(name, other) { return @show_group(edit tx, name) }
  if not @requests.has(other, name) {
    if @requests.add(name, other) { @tell(edit tx, other, :asked(name, other)) }
    return @tell(edit tx, name, :asked(name, other))
  }

  var next = copy @seating.value
  reason = placement.unite(edit next, name, other, @ties, now)
  group = next.group_with(name)
  @requests.forget_among(group)
  @reseat(edit tx, next, reason, now)
  @announce_group(edit tx, group)
}

pub fn Chat.leave_group(edit self, edit tx: Tx, name: Str, now: MonotonicTime) {
  claim every other: Text { @seating.lounge_of(other) == (old @seating).lounge_of(other) }
  claim @seating.parted_only((old @seating).value, name)
  claim @requests.has_none_about(name)

  roommates = @seating.roommates_of(name)
  var next = copy @seating.value
  next.leave_group(name)
  @requests.forget(name)
  @set_seating(edit tx, next, now)
  @show_group(edit tx, name)
  @announce_group(edit tx, roommates)
  for roommate in roommates { @release_name(roommate) }
}

// Takes `name` and their connected roommates to the host's lounge, which splits if it has to.
pub fn Chat.visit(edit self, edit tx: Tx, name: Str, host: Str, now: MonotonicTime) fails Refusal {
  spec before = (old @seating).value
  claim succeeds
    == (before.is_present(host)
      and before.lounge_of(host) != before.lounge_of(name)
      and not (old self).is_shut_out(name, host)
      and before.can_meet(name, host))
  claim if succeeds {
    @seating.is_present(name) and @seating.lounge_of(name) == @seating.lounge_of(host)
  }

  claim if fails { identical(self, old self) }
  claim if succeeds { not @invitations.has(host, name) }
  claim @seating.has_same_groups(before)
  claim @told_movers_first(old self, :visit(before.present_with(name)))

  @check_addressee(name, host)
  if @lounge_of(host) == @lounge_of(name) { fail Refusal.already_here }
  @check_door(name, host)

  visitors = @seating.present_with(name)
  var next = copy @seating.value
  placement.visit(edit next, name, host, @ties, now)
  @ties.record_reply(name, host, now)
  @invitations.remove(host, name)
  @reseat(edit tx, next, :visit(visitors), now)
  @outboxes.send_to_all(edit tx, visitors, Frozen.of(Notice.visited(name, host).line()))
  @tell(edit tx, host, :visited(name, host))

  // Each of those three only added to outboxes.
  prove every one: Text { @outboxes.only_grew(old @outboxes, one) }
}

pub fn Chat.invite(edit self, edit tx: Tx, name: Str, guest: Str) fails Refusal {
  claim @invitations.opened_only(old @invitations, name, guest)
  claim if succeeds { @invitations.has(name, guest) }

  @check_addressee(name, guest)
  if @invitations.add(name, guest) { @tell(edit tx, guest, :invited(name, guest)) }
  @tell(edit tx, name, :invited(name, guest))
}

pub fn Chat.set_door(edit self, edit tx: Tx, name: Str, door: Door) {
  claim @doors.door_of(name) == door
  claim every other: Text {
    other == name or @doors.door_of(other) == (old @doors).door_of(other)
  }

  // Closing it ends its owner's invitations, and no others.
  claim every host: Text {
    every guest: Text {
      @invitations.has(host, guest)
        == ((old @invitations).has(host, guest) and (host != name or door == :open))
    }
  }

  @doors.set(name, door)
  if door is :closed { @invitations.withdraw_all(name) }
  @show_door(edit tx, name)
}

fn Chat.check_door(self, name: Str, host: Str) fails Refusal {
  if @doors.door_of(host) is :open or @lounge_of(name) == @lounge_of(host) { return }
  if not @invitations.has(host, name) { fail Refusal.door_closed }
}

// Forgets a key and a door if their name is now free.
fn Chat.release_name(edit self, name: Str) {
  if @seating.knows(name) { return }
  @keys.set(name, none)
  @doors.set(name, :open)
}

pub fn Chat.merge_quiet_lounges(edit self, edit tx: Tx, now: MonotonicTime) {
  claim @told_movers_first(old self, :merge)

  due = @watch.due(now)
  if due.size < 2 { return }
  var next = copy @seating.value
  merging.merge(edit next, due, @ties, now)
  @reseat(edit tx, next, :merge, now)
}

// Takes on a seating in which people may have been moved. They're told so before anything else.
fn Chat.reseat(edit self, edit tx: Tx, take next: Seating, reason: Reason, now: MonotonicTime) {
  claim identical(@seating.value, next)
  claim every name: Text { @outboxes.only_grew(old @outboxes, name) }
  claim every name: Text {
    next.is_present(name) or @outboxes.is_untouched(old @outboxes, name)
  }

  claim @told_movers_first(old self, reason)

  announce.tell_movers(edit @outboxes, edit tx, @seating.value, next, reason)
  @set_seating(edit tx, next, now)
}

// Every change of seating goes through here, so that the lounges hear of it. One that moves
// anybody has to come by way of `reseat`, as Chat's last claim requires.
fn Chat.set_seating(edit self, edit tx: Tx, take next: Seating, now: MonotonicTime) {
  claim identical(@seating.value, next)
  claim every name: Text { @outboxes.only_grew(old @outboxes, name) }
  claim every name: Text {
    next.is_present(name) or @outboxes.is_untouched(old @outboxes, name)
  }

  announce.tell_lounges(edit @outboxes, edit tx, @seating.value, next)
  @watch = Frozen.of(@watch.updated(next, now))
  @seating = Frozen.of(next)
}

pub fn Chat.say(edit self, edit tx: Tx, speaker: Str, text: Str) {
  claim @has_posted(old self, speaker, "said {speaker} {text}\n")

  @post(edit tx, speaker, Notice.said(speaker, text).line())
}

// The whole lounge hears a reply. It's refused if the person that it's meant for wouldn't.
pub fn Chat.reply(
  edit self,
  edit tx: Tx,
  speaker: Str,
  addressee: Str,
  text: Str,
  now: MonotonicTime,
) fails Refusal {
  claim if succeeds {
    @has_posted(old self, speaker, "replied {speaker} {addressee} {text}\n")
  }

  claim succeeds
    == (addressee != speaker
      and @seating.is_present(addressee)
      and @seating.lounge_of(addressee) == @seating.lounge_of(speaker))

  @check_addressee(speaker, addressee)
  if @lounge_of(addressee) != @lounge_of(speaker) { fail Refusal.elsewhere }
  @ties.record_reply(speaker, addressee, now)
  @post(edit tx, speaker, Notice.replied(speaker, addressee, text).line())
}

fn Chat.check_addressee(self, speaker: Str, addressee: Str) fails Refusal {
  if addressee == speaker { fail Refusal.yourself }
  if not @seating.is_present(addressee) { fail Refusal.offline }
}

// Since `before`, the line was added once to the outbox of everyone who was then in the speaker's
// lounge, and nothing was added to any other.
spec fn Chat.has_posted(self, before: Chat, speaker: Str, line: Str) -> Bool {
  before.seating.is_present(speaker) and every name: Text {
    if before.seating.lounge_of(name) == before.seating.lounge_of(speaker) {
      @outboxes.was_sent(before.outboxes, name, line)
    } else {
      @outboxes.is_untouched(before.outboxes, name)
    }
  }
}

fn Chat.post(edit self, edit tx: Tx, speaker: Str, line: Str) {
  @outboxes.send_to_all(edit tx, @seating.members(@lounge_of(speaker)), Frozen.of(copy line))
}

pub fn Chat.locate(edit self, edit tx: Tx, name: Str, other: Str) fails Refusal {
  claim succeeds == (@seating.is_present(other) and not (old self).is_shut_out(name, other))
  claim if fails { identical(self, old self) }
  claim if succeeds and @seating.lounge_of(other) is some(lounge) {
    @outboxes.was_sent(old @outboxes, name, "at {other} {Int(lounge)}\n")
  }

  claim every one: Text { one == name or @outboxes.is_untouched(old @outboxes, one) }

  if not @seating.is_present(other) { fail Refusal.offline }
  @check_door(name, other)
  @tell(edit tx, name, :at(other, @lounge_of(other)))
}

pub fn Chat.show_lounge(edit self, edit tx: Tx, name: Str) {
  lounge = @lounge_of(name)
  @tell(edit tx, name, :lounge(lounge, @seating.members(lounge).keys()))
}

pub fn Chat.show_lounges(edit self, edit tx: Tx, name: Str) {
  @tell(edit tx, name, :lounges(@seating.sizes().into_list()))
}

pub fn Chat.show_group(edit self, edit tx: Tx, name: Str) {
  @tell(edit tx, name, :group(@seating.group_with(name).keys()))
}

pub fn Chat.show_door(edit self, edit tx: Tx, name: Str) {
  @tell(edit tx, name, :door(@doors.door_of(name)))
}

fn Chat.announce_group(edit self, edit tx: Tx, names: Set<Text>) {
  claim every name: Text { @outboxes.only_grew(old @outboxes, name) }
  claim every name: Text {
    @seating.is_present(name) or @outboxes.is_untouched(old @outboxes, name)
  }

  present = names.filter(name => @seating.is_present(name))
  @outboxes.send_to_all(edit tx, present, Frozen.of(Notice.group(names.keys()).line()))
}

fn Chat.lounge_of(self, name: Str) -> Lounge {
  @seating.lounge_of(name) else panic("everyone who is connected is in a lounge")
}

// Whether nobody in `name`'s lounge has an overdue outbox.
pub fn Chat.is_caught_up_around(self, name: Str) -> Bool {
  // An outbox is overdue once it holds over 256 KiB. That's written out, and not taken from
  // `overdue_bytes` in outboxes.stet, so that a slip in the constant can't change the claim too.
  claim result == every other: Text {
    @seating.lounge_of(other) != @seating.lounge_of(name)
      or @outboxes.waiting(other).size <= 262_144
  }

  lounge = @seating.lounge_of(name)
  not @outboxes.any_overdue(other => @seating.lounge_of(other) == lounge)
}

pub fn Chat.has_output(self, name: Str) -> Bool { @outboxes.has_output(name) }

pub fn Chat.take_output(edit self, name: Str) -> Text {
  // It gives all that was in the outbox, in order, and leaves none of it to be given again.
  claim result == (old @outboxes).waiting(name) and @outboxes.waiting(name).size == 0
  claim every other: Text {
    other == name or @outboxes.is_untouched(old @outboxes, other)
  }

  @outboxes.drain(name)
}

pub fn Chat.refuse(edit self, edit tx: Tx, name: Str, refusal: Refusal) {
  @tell(edit tx, name, :refused(refusal))
}

fn Chat.tell(edit self, edit tx: Tx, name: Str, notice: Notice) {
  @outboxes.send(edit tx, name, Frozen.of(notice.line()))
}
