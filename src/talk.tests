import ./chat

test "a line waits for the server to catch up in the lounges that it reaches, and in no others" {
  with Shared = chat.new(chat.Settings { limit: 2, half_life: 5m, merge_after: 30s }) {
    sessions = List.filled_by(3, id => Session { name: ["ann", "bob", "cat"][id], id })
    shared_state.change(Shared, (state, tx) => {
      for session in sessions { _ = state.connect(edit tx, session, none, Clock.monotonic()) }
      for _ in 0..300 { state.say(edit tx, "ann", "a".repeat(1000)) }
    })

    // Bob is in Ann's lounge, and Cat isn't.
    [ann, bob, cat] = sessions else panic("there are three")
    _ = take_output(ann)
    outward = ["together ann", "visit ann", "invite ann"].map(line => protocol.parse_input(line))
    expect not is_caught_up_for(ann, :command(:say("hi")))
      and is_caught_up_for(cat, :command(:say("hi")))
    expect not outward.any(input => is_caught_up_for(cat, input))

    _ = take_output(bob)
    expect is_caught_up_for(ann, :command(:say("hi")))
      and outward.all(input => is_caught_up_for(cat, input))
  }
}
