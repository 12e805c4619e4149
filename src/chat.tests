// Plays many residents against the chat, and checks the rules after each step. The checks use only
// the lines that residents are sent, and a plain model of who has agreed to stay with whom.
import random
import tasks

type Person = Int where 0 <= it <= 59

type Step =
  | arrive(Person)
  | replace(Person)
  | end_replaced(u8)
  | leave(Person)
  | say(Person)
  | reply(Person, Person)
  | ask(Person, Person)
  | agree(Person, Person)
  | alone(Person)
  | visit(Person, Person)
  | locate(Person, Person)
  | invite(Person, Person)
  | set_door(Person, Door)
  | pass(seconds: u8)

// What a client believes, from what it has been told.
data View {
  group: Set<Text>,
  lounge: Text = "",
  members: Set<Text> = Set(),
  heard: List<Text> = [],
  latest: List<Text> = [],  // The lines of the last delivery.
}

fn View.learn(edit self, line: Str) {
  words: List<Text> = line.words().map(word => copy word)
  match words {
    ["moved", from, to, _] => {
      expect from == @lounge and to != from
      @lounge = to
      @members.clear()
    }
    ["lounge", lounge, ..] => {
      expect @lounge == "" or @lounge == lounge
      @lounge = lounge
      @members = Set.of(words[2..])
    }
    ["joined", ..] => {
      for name in words[1..] { expect @members.add(name) }
    }
    ["left", ..] => {
      for name in words[1..] { expect @members.swap_remove(name) }
    }
    ["went", _, ..] => {
      for name in words[2..] { expect @members.swap_remove(name) }
    }
    ["said", ..] | ["replied", ..] => @heard.push(line)
    ["group", ..] => @group = Set.of(words[1..])
    else => {
      expect words[0] is "welcome" | "asked" | "visited" | "at" | "invited" | "door"
    }
  }
}

type World {
  chat: Chat,
  limit: Int,
  now: MonotonicTime,
  views: Map<Text, View> = Map(),
  sessions: Map<Text, Session> = Map(),  // Each name's latest.
  sessions_made: Int = 0,
  replaced: List<Session> = [],  // Those that have yet to end.
  asked: Set<(Text, Text)> = Set(),
  groups: List<Set<Text>> = [],
  closed: Set<Text> = Set(),
  invited: Set<(Text, Text)> = Set(),  // Hosts and their guests.
  strangers: Int = 0,                  // Absent roommates who take no steps.
}

fn World.new(limit: Limit) -> World {
  chat = Chat(Settings { limit, half_life: 5m, merge_after: 30s })
  World { chat, limit, now: Clock.monotonic() }
}

fn World.group_of(self, name: Str) -> Set<Text> {
  @groups.first_where(group => group.has(name)) else Set.of([copy name])
}

fn key_for(name: Str) -> NameKey {
  NameKey.parse("key-for-{name}") else panic("it's well formed")
}

fn World.new_session(edit self, name: Str) -> Session {
  @sessions_made += 1
  Session { name, id: @sessions_made }
}

fn World.take_step(edit self, step: Step) {
  var tx = Tx.for_test()
  match step {
    :arrive(person) if not @views.has("r{person}") => {
      crowd = @crowd_to_join("r{person}")
      @sessions["r{person}"] = @new_session("r{person}")
      expect @chat.connect(edit tx, @sessions["r{person}"], key_for("r{person}"), @now) is none
      @views["r{person}"] = View { group: Set.of([Text("r{person}")]) }
      @deliver()
      expect (@views["r{person}"].latest.last() == "door closed") == @closed.has("r{person}")
      @expect_joined("r{person}", crowd)
    }
    :replace(person) if @views.has("r{person}") => @replace("r{person}")
    :end_replaced(which) if not @replaced.is_empty() => {
      session = @replaced.remove(which % @replaced.size)
      expect @chat.leave(edit tx, session, @now) == SessionEnd { was_replaced: true }
      expect @chat.leave(edit tx, session, @now) == SessionEnd {}
      @expect_told([], "")
    }
    :leave(person) if @views.has("r{person}") => {
      expect @chat.leave(edit tx, @sessions["r{person}"], @now) == SessionEnd {}
      @views.swap_remove("r{person}")
      @invited.retain(((host, guest)) => host != "r{person}" and guest != "r{person}")
      @drop_requests("r{person}")
    }
    :alone(person) if @views.has("r{person}") => {
      @chat.leave_group(edit tx, "r{person}", @now)
      for edit group in @groups { group.swap_remove("r{person}") }
      @drop_requests("r{person}")
    }
    :say(person) if @views.has("r{person}") => {
      @chat.say(edit tx, "r{person}", "hi")
      @expect_heard_around("r{person}", "said r{person} hi")
    }
    :reply(one, other)
        if one != other and @views.get("r{one}") is some(view) and view.members.has("r{other}") => {
      @chat.reply(edit tx, "r{one}", "r{other}", "hi", @now)
      @expect_heard_around("r{one}", "replied r{one} r{other} hi")
    }
    :ask(one, other) => @ask("r{one}", "r{other}")
    :agree(one, other) => {
      @ask("r{one}", "r{other}")
      @ask("r{other}", "r{one}")
    }
    :visit(one, other) if @views.has("r{one}") => @visit("r{one}", "r{other}")
    :locate(one, other) if @views.has("r{one}") => @locate("r{one}", "r{other}")
    :invite(one, other) if @views.has("r{one}") => @invite("r{one}", "r{other}")
    :set_door(person, door) if @views.has("r{person}") => @set_door("r{person}", door)
    :pass(seconds) => {
      @now += 1s * Int(seconds)
      @chat.merge_quiet_lounges(edit tx, @now)
    }
    else => return  // That person is in no position to take the step.
  }

  @closed = @closed.filter(name => @views.has(name) or @group_of(name).size > 1)
  @deliver()
  @expect_rules()
  if step is :pass(seconds) and seconds >= 30 { @expect_nothing_to_merge() }
}

// Those in the lounge that a newcomer should go to, by the rule in README.md.
fn World.crowd_to_join(self, name: Text) -> Set<Text> {
  if @connected_with(name).keys() is [roommate, ..] { return @views[roommate].members }
  exchanges = @chat.ties.active(Set.of(@views.keys() + [name]), @now)
  best = @views.values().min_by(view => {
    pull = exchanges.sum(exchange => {
      ties.Exchange { speaker, addressee, strength } = exchange
      is_to_me = addressee == name and view.members.has(speaker)
      is_from_me = speaker == name and view.members.has(addressee)
      if is_to_me or (is_from_me and not @closed.has(addressee)) { strength } else { 0 }
    })

    (-pull, view.members.size, view.lounge.to_int() else panic("it's a number"))
  })

  copy best?.members else Set()
}

// If their lounge was full, it has split, and the newcomer is with some of them or alone.
fn World.expect_joined(self, name: Text, crowd: Set<Text>) {
  others = @views[name].members.difference(Set.of([name]))
  expect if crowd.size < @limit { others == crowd } else { crowd.has_all(others) }
}

// It leaves the model of groups, doors, requests and invitations alone, as the chat has to.
fn World.replace(edit self, name: Text) {
  var tx = Tx.for_test()
  session = @new_session(name)
  for key in [none, some(key_for("another"))] {
    expect @chat.connect(edit tx, session, key, @now) fails :name_taken
  }

  expect @chat.connect(edit tx, session, key_for(name), @now) == @sessions[name].id
  @replaced.push(replace(edit @sessions[name], session))

  view = replace(edit @views[name], View { group: Set.of([name]) })
  members = view.members.keys().sorted().join(" ")
  var greeting: List<Text> = ["welcome {name}", "lounge {view.lounge} {members}"]
  if view.group.size > 1 {
    greeting.push("group {view.group.keys().sorted().join(" ")}")
  }

  if @closed.has(name) { greeting.push("door closed") }
  @deliver()
  for one, told in @views {
    expect told.latest == if one == name { greeting } else { [] }
  }
}

// Has strangers take all but `spare` of the places for roommates.
fn World.fill_places(edit self, spare: Int) {
  @strangers = 10_000 - roommates_in(@groups).size - spare
  @chat.seating = Frozen.of(seating.with_strangers(@chat.seating.value, @strangers))
}

fn roommates_in(groups: [Set<Text>]) -> Set<Text> {
  Set.of(groups.filter(group => group.size > 1).flat_map(group => group.keys()))
}

fn World.drop_requests(edit self, name: Str) {
  @asked.retain(((one, other)) => one != name and other != name)
}

fn World.ask(edit self, one: Text, other: Text) {
  if not @views.has(one) or not @views.has(other) or @group_of(one).has(other) { return }
  var tx = Tx.for_test()
  united = @group_of(one).union(@group_of(other))
  is_answer = @asked.has((other, one))
  if is_answer and united.size > @limit {
    expect @chat.ask_together(edit tx, one, other, @now) fails :group_too_large
    return
  }

  regrouped = @groups.filter(group => not group.has_any(united)) + [united]
  if is_answer and @strangers + roommates_in(regrouped).size > 10_000 {
    expect @chat.ask_together(edit tx, one, other, @now) fails :too_many_groups
    return
  }

  @chat.ask_together(edit tx, one, other, @now)
  @asked.add((one, other))
  if is_answer {
    @groups = regrouped
    @asked.retain(((asker, asked)) => not united.has(asker) or not united.has(asked))
  }
}

fn World.connected_with(self, name: Str) -> Set<Text> {
  @group_of(name).filter(roommate => @views.has(roommate))
}

fn World.set_door(edit self, name: Text, door: Door) {
  var tx = Tx.for_test()
  @chat.set_door(edit tx, name, door)
  if door is :closed { @closed.add(name) } else { @closed.swap_remove(name) }
  if door is :closed { @invited.retain(((host, _)) => host != name) }
  @expect_told([name], "door {door.name}")
}

fn World.invite(edit self, name: Text, guest: Text) {
  var tx = Tx.for_test()
  if guest == name {
    expect @chat.invite(edit tx, name, guest) fails :yourself
  } else if not @views.has(guest) {
    expect @chat.invite(edit tx, name, guest) fails :offline
  } else if not @invited.has((name, guest)) and @invited.count(((host, _)) => host == name) == 32 {
    expect @chat.invite(edit tx, name, guest) fails :too_many_invitations
  } else {
    @chat.invite(edit tx, name, guest)
    is_new = @invited.add((name, guest))
    @expect_told(if is_new { [name, guest] } else { [name] }, "invited {name} {guest}")
  }
}

fn World.is_shut_out(self, name: Text, host: Text) -> Bool {
  @closed.has(host) and not @views[name].members.has(host) and not @invited.has((host, name))
}

fn World.locate(edit self, name: Text, other: Text) {
  var tx = Tx.for_test()
  if not @views.has(other) {
    expect @chat.locate(edit tx, name, other) fails :offline
  } else if @is_shut_out(name, other) {
    expect @chat.locate(edit tx, name, other) fails :door_closed
  } else {
    @chat.locate(edit tx, name, other)
    @expect_told([name], "at {other} {@views[other].lounge}")
  }
}

fn World.visit_refusal(self, name: Str, host: Str) -> Refusal? {
  if host == name { return :yourself }
  if not @views.has(host) { return :offline }
  if @views[name].members.has(host) { return :already_here }
  if @is_shut_out(name, host) { return :door_closed }
  if @connected_with(name).size + @connected_with(host).size > @limit { return :no_room }
  none
}

fn World.visit(edit self, name: Text, host: Text) {
  var tx = Tx.for_test()
  refusal = @visit_refusal(name, host)
  tie = @chat.ties.between(name, host, @now)
  @chat.visit(edit tx, name, host, @now) catch actual {
    expect actual == refusal and @chat.ties.between(name, host, @now) == tie
    return @expect_told([], "")
  }

  expect refusal is none
  @invited.swap_remove((host, name))
  before = copy @views
  @deliver()
  @expect_visited(before, name, host)
}

// Delivers the output, which has to be this one line for `names`, and nothing for anyone else.
fn World.expect_told(edit self, names: [Text], line: Str) {
  @deliver()
  for name, view in @views {
    expect view.latest == if names.has(name) { [Text(line)] } else { [] }
  }
}

fn World.expect_visited(self, before: Map<Text, View>, name: Str, host: Str) {
  visitors = @connected_with(name)
  crowd = before[host].members.union(visitors)
  home = before[host].lounge
  unused = List
    .filled_by(before.size + 1, at => "{at + 1}")
    .filter(number => not before.any((_, view) => view.lounge == number))
  leavers = crowd.filter(one => @views[one].lounge != home)
  expect @views[host].members.has_all(visitors)
  expect leavers.is_empty() == (crowd.size <= @limit) and 2 * leavers.size <= crowd.size
  expect leavers.all(one => @views[one].lounge == unused[0])

  for one, view in @views {
    from = before[one].lounge
    expect crowd.has(one) or view.lounge == from
    cause = if visitors.has(one) { "visit" } else { "split" }
    expect view.latest.count(line => line.starts_with("moved ")) == Int(view.lounge != from)
    if view.lounge != from {
      expect view.latest[0] == "moved {from} {view.lounge} {cause}"
    }

    is_told = visitors.has(one) or one == host
    expect view.latest.count(line => line.starts_with("visited ")) == Int(is_told)
    if is_told { expect view.latest.last() == "visited {name} {host}" }
  }
}

fn World.deliver(edit self) {
  for name, edit view in @views {
    output = @chat.take_output(name)
    view.latest = output.lines().map(line => copy line)
    for line in output.lines() { view.learn(line) }
  }
}

fn World.expect_heard_around(edit self, speaker: Str, line: Str) {
  audience = copy @views[speaker].members
  @deliver()
  for name, edit view in @views {
    if audience.has(name) { expect view.heard.pop() == line }
  }
}

fn World.expect_rules(self) {
  known = roommates_in(@groups).union(Set.of(@views.keys()))
  expect seating.known_count(@chat.seating.value) == known.size + @strangers
  expect name_keys.holders(@chat.keys) == known and doors.holders(@chat.doors) == @closed
  expect requests.open_pairs(@chat.requests) == @asked
  expect requests.open_pairs(@chat.invitations) == @invited
  expect sessions.kept_count(@chat.sessions) == @views.size + @replaced.size
  for name, view in @views {
    expect @chat.is_current(@sessions[name])
    expect view.members == Set.of(@views.filter((_, other) => other.lounge == view.lounge).keys())
    expect view.members.size <= @limit
    expect @chat.seating.group_with(name) == @group_of(name)
    expect view.group == @group_of(name)
    expect @group_of(name).all(roommate => view.members.has(roommate) or not @views.has(roommate))
    expect view.heard.is_empty()
  }
}

fn World.expect_nothing_to_merge(self) {
  sizes =
    @views.values().group_by(view => copy view.lounge).map((_, views) => Int(views.size)).sorted()
  if sizes is [smallest, next, ..] {
    expect 4 * (smallest + next) > 3 * @limit and (smallest > 1 or next == @limit)
  }
}

type SmallLimit = Int where 2 <= it <= 6

test "the rules hold after any steps" (limit: SmallLimit, steps: List<Step>) {
  var world = World(limit)
  for person in 0..8 { world.take_step(:arrive(person)) }
  for step in steps { world.take_step(step) }
}

test "the rules hold through rushes and lulls" {
  set_time_limit(120s)
  limit: Limit = each(2, 3, 5, 8, 24)
  var world = World(limit), rng = random.new(u64(limit))
  for turn in 0..3000 {
    one = rng.below(60)
    other = rng.below(60)
    is_rush = turn % 1000 < 500
    world.take_step(match rng.below(20) {
      0..=5 => if is_rush { :arrive(one) } else { :leave(one) }
      6 => if is_rush { :leave(one) } else { :arrive(one) }
      7 => :say(one)
      8 => :ask(one, other)
      9 | 10 => :agree(one, other)
      11 => :alone(one)
      12 => :pass(u8(rng.below(40)))
      else => :reply(one, other)
    })
  }
}

test "the rules hold among friends who keep visiting each other" {
  set_time_limit(120s)
  (limit, people): (Limit, Int) = each((2, 6), (3, 8), (4, 10), (7, 16), (24, 60))
  var world = World(limit), rng = random.new(u64(limit))
  for person in 0..people { world.take_step(:arrive(person)) }
  for _ in 0..3400 {
    one = rng.below(people)
    other = rng.below(people)
    world.take_step(match rng.below(34) {
      0..=3 => :arrive(one)
      4 => :leave(one)
      5 => :agree(one, other)
      6 | 7 => :alone(one)
      8 => :pass(u8(rng.below(40)))
      9 => :say(one)
      10 | 11 => :reply(one, other)
      12 | 13 => :locate(one, other)
      14 | 15 => :set_door(one, Door.all[rng.below(2)])
      16..=21 => :invite(one, other)
      22..=29 => :visit(one, other)
      30 | 31 => :replace(one)
      else => :end_replaced(u8(other))
    })
  }
}

test "a visit counts as one reply, from its sender to the host" {
  var world = World(4)
  for person in 0..4 { world.take_step(:arrive(person)) }
  for step in [Step.agree(0, 1), :agree(1, 2), :arrive(4), :agree(3, 4), :alone(2), :visit(3, 2)] {
    world.take_step(step)
  }

  var replied = Ties(5m)
  replied.record_reply("r3", "r2", world.now)
  everyone = Set.of(world.views.keys())
  expect world.chat.ties.active(everyone, world.now) == replied.active(everyone, world.now)
}

test "the rules hold when other groups fill the server" (seed: u64) {
  set_time_limit(120s)
  var world = World(4), rng = random.new(seed)
  for person in 0..12 { world.take_step(:arrive(person)) }
  for _ in 0..10 { world.take_step(:agree(rng.below(12), rng.below(12))) }
  for _ in 0..5 { world.take_step(:leave(rng.below(12))) }

  world.fill_places(spare: rng.below(3))
  for _ in 0..20 {
    one = rng.below(12)
    world.take_step(match rng.below(8) {
      0 | 1 => :arrive(one)
      2..=4 => :agree(one, rng.below(12))
      5 => :alone(one)
      else => :leave(one)
    })
  }
}

test "roommates who have left are still a group when other groups fill the server" {
  var world = World(4)
  for person in 0..4 { world.take_step(:arrive(person)) }
  for step in [Step.agree(0, 1), :agree(2, 3), :leave(0), :leave(1)] { world.take_step(step) }
  world.fill_places(spare: 0)

  for step in [Step.leave(2), :leave(3), :arrive(0)] { world.take_step(step) }
  expect world.views["r0"].group == Set.of<Text>(["r0", "r1"])
}

test "an absent roommate's place is free as soon as their group breaks up" {
  var world = World(4)
  for person in 0..4 { world.take_step(:arrive(person)) }
  for step in [Step.agree(0, 1), :leave(1)] { world.take_step(step) }
  world.fill_places(spare: 0)

  world.take_step(:agree(2, 3))
  expect world.views["r2"].group.size == 1
  for step in [Step.alone(0), :ask(3, 2)] { world.take_step(step) }
  expect world.views["r2"].group.size == 2
}

test "a connection that leaves twice doesn't take out the next holder of its name" {
  var world = World(4), tx = Tx.for_test()
  for person in 0..2 { world.take_step(:arrive(person)) }
  first = copy world.sessions["r0"]
  for step in [Step.leave(0), :arrive(0)] { world.take_step(step) }

  expect world.chat.leave(edit tx, first, world.now) == SessionEnd {}
  world.expect_told([], "")
  world.take_step(:say(0))
}

// Work takes no time in a test, but a copy of the outbox shows as memory: it would take about 400
// KB.
test "a new line doesn't copy those that are waiting in an outbox" {
  with Shared = new(Settings { limit: 20, half_life: 5m, merge_after: 30s }) {
    shared_state.change(Shared, (chat, tx) => {
      _ = chat.connect(edit tx, Session { name: "ann", id: 1 }, none, Clock.monotonic())
      _ = chat.take_output("ann")
      for _ in 0..50_000 { chat.say(edit tx, "ann", "a") }
    })

    tasks.isolated(limits: tasks.Limits { memory: 50_000 }, () => {
      for _ in 0..10 {
        shared_state.change(Shared, (chat, tx) => chat.say(edit tx, "ann", "b"))
      }
    })

    output = shared_state.change(Shared, (chat, _) => chat.take_output("ann"))
    expect output == "said ann a\n".repeat(50_000) + "said ann b\n".repeat(10)
  }
}
