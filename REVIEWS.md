# Reviews

## 2027-01-09, at 4c1945e
All on the built server, over loopback.

### Bugs, worst first
**1. In a large, busy lounge, residents who read everything at once are dropped as `too-slow`.**
- **Input.** Run with `--limit 500`. 500 residents say hello, and read all that they're sent as soon as it comes. Then each writes 19 lines of `say` and 200 letters in one go, which is within their allowance.
- **Right answer.** Everyone stays, and gets all 9,500 messages. The drop is for a resident who falls 1 MiB behind, and these never leave anything unread. Rule 9 in NOTES.md says that nobody who's already in is slowed by anyone else.
- **What it did.** In five runs of five, 31 to 67 residents got `bye too-slow`, were closed and missed the rest. One was sent 13 KB, then nothing for 2.7 s, and then 1 MiB and the goodbye. The client took at most about 10 ms to empty all 500 sockets, so it wasn't the slow one.
- **Other inputs that did it.** 5 lines of 1,000 letters each dropped 28 to 279 of 500. 19 lines of 120 letters dropped 4 to 8, in three runs of five. 450 residents with 24-letter names, who each accept the previous one's `together` at the same moment, lost 280 with one line each.
- **Where it didn't.** The same kind of burst dropped nobody at `--limit 100`, or among 1,990 residents at the default of 20. Five residents who only listened were never dropped.

**2. A request to somebody who has since become my roommate still counts as open, even after they answer it.** This one is minor.
- **Input.** Run with `--limit 40`. Ann and Bob each send `together` to `u0` … `u31`, and those 32 each send `together bob`. Bob sends `together ann`, and Ann `together bob`, so all 34 are one group. The 32 each send `together ann`, and get the `group` line. Ann then sends `together zed`, who is connected.
- **Right answer.** `asked ann zed`. Everyone whom Ann asked has answered and is her roommate, so she's waiting for nobody, and the lounge has room.
- **What it did.** `error too-many-requests wait for an answer, or send alone, which also leaves your group`.

### For the owner to decide
README.md or NOTES.md allows each of these, but each could hurt a resident.
- **Reconnecting gets past a closed door.** Eve replies to Ann once, and is later split away from her. Ann's door is closed, so `visit ann` gets `door-closed`. Eve sends `quit` and `hello eve`, and is seated in Ann's lounge, since she has been "talking to" her. Ann never answered her. Should a closed door count when somebody arrives?
- **Keys can be guessed quickly.** 500 connections at a time tried about 2,000 keys a second against one connected resident, who heard nothing. A right guess now takes over their connection. Should wrong keys be limited for each name?
- **A stranger can end a keyless roommate's group.** While Ann was away, another client's `hello ann` and `alone` parted her from Bob. Should joining a group need a key?
- **A full server keeps out a resident with their key.** With 2,000 residents connected, `hello ann ann-secret` got `bye full`, so a dead connection would hold her name for minutes. Should a few places be kept for this?

### What else was tried, and held
- 48 random histories of 250 steps, at limits from 2 to 25, against a separate model of keys, replacements, groups, requests, doors, invitations, visits and who hears each message.
- Lines of 1,023 to 70,000 bytes with both endings, whole and in pieces; emoji, joiners and control characters; the edges of names, keys and options; half-closing; and shutting down.
- Replacing a connection that was stalled, partway through a long line, or had 20,000 lines waiting.
- The one-minute timeouts in real time, for silent, half-finished and stalled clients.
- A group of 450 visiting a full lounge of 500, where everyone had 64 ties (0.1 s). Merging after 1,290 of 1,990 left at once. 1,900 visits to one host at once.

## 2027-01-09, a second look, at cb80d5e
All on the built server, over loopback. The code hasn't changed since the review above, so its two bugs are still open.

### Bugs, worst first
**3. Somebody who has fallen 1 MiB behind stays in their lounge for minutes, and replies to them are accepted and lost.**
- **Input.** Use the default options. Ann reads steadily at 10 KB a second, and Bob reads everything at once. 17 others in their lounge each send four lines of `say` and 1,000 letters a second, for a minute. Ten seconds after they stop, Bob sends `where ann` and `reply ann still there?`.
- **Right answer.** Bob gets `left ann` once her queue has overflowed, and then `error offline` for both. NOTES.md says that a resident who falls 1 MiB behind is dropped, and SPEC.md that a message reaches those who were in the lounge when it was accepted.
- **What it did.** The last message that Ann ever got was sent at about 29 s, but `left ann` came at 170 s. Meanwhile Bob got `at ann 1` and `replied bob ann still there?`, and his later replies to her were accepted too. None reached her, and nothing warned him. She got `bye too-slow` at 207 s.
- **Another input.** At 4 KB a second, with a 4 KB receive buffer and 30 s of talk, she stayed for six minutes after her last message. In that time the lounge heard a `say` of hers, which she didn't get herself.

**4. A key such as `HTTP/1.1` gets the connection closed without a word.** This one is very minor.
- **Input.** `hello ann HTTP/1.1`. The keys `HTTP/1.0` and `HTTP/2.0` do the same, while `http/1.1` and `HTTP/1.1-secret` work.
- **Right answer.** `welcome ann`, since that's eight printable ASCII characters without spaces.
- **What it did.** It sent nothing, and closed the connection.

### For the owner to decide
README.md or NOTES.md allows each of these, but each could hurt a resident.
- **One client can stop all new groups until a restart.** It made 5,000 pairs under made-up names in 26 s, and hung up. The next two residents to agree got `too-many-groups`. Should a group whose members are all away expire?
- **A stranger can keep my name until a restart.** Ann, who had a key but no group, quit. A stranger took `ann` with another key, paired it with a second name, and quit both. Ann then got `wrong-key`, with her key or without. Expiry would end this too.
- **Roommates who never come back fill a group.** At `--limit 4`, two of a group of four left. Adding a third to the two who remained got `group-too-large`. They can only both send `alone` and start again. Should they be able to drop an absent member?
- **A closed door doesn't stop pestering.** From another lounge, `together ann` and `alone` over and over sent Ann 35 `asked` lines in 10 s, and she has no way to stop them. Should a closed door refuse requests?
- **Hanging up gets past the pace.** One client sent a hello and 19 messages, closed its sending side, and did it again every 20 ms. A listener got 1,602 messages in 10 s, where one allowance gives 70. Should each address have a limit?
- **What's sent just before a replacement is lost without notice.** Bob's reply to Ann's unread connection was accepted. Her new connection didn't get it, and neither was told. Should a replacement be sent the latest lines?

### What else was tried, and held
- 96 random histories of 90 s in real time, at limits from 2 to 10, against a separate model of fading, where people arrive, the best split and when lounges merge. They had about 52,000 arrivals and 5,000 splits.
- 400 splits at limits from 20 to 100, of chains, rings, trees and clusters with roommates. Every side had its quarter. Four trees of 60 or 100 people lost two exchanges where one would do, which README.md allows.
- With 10,000 absent roommates and 1,990 connected: mass departures, merging and a shutdown. The longest wait was 0.6 s, and everyone got `bye shutdown`.
- A group of 490 visiting a full lounge of 500, where all 1,000 people had 64 ties and 24-letter names (0.1 s).
- Replacing a connection whose allowance was empty, singly and 400 at once. None was refilled.
- Pastes of up to 700 KB, which took over two minutes at the pace, and later lines that look like HTTP or TLS.
- 30,000 names arriving, replacing their connections, visiting and leaving. Memory leveled off at 21 MB.
