# Reviews

## 2027-01-09, at 4c1945e
All on the built server, over loopback.

### Bugs, worst first
**1. In a large, busy lounge, residents who read everything at once are dropped as `too-slow`.**
- **Input.** Run with `--limit 500`. 500 residents say hello, and read all that they're sent as soon as it comes. Then each writes 19 lines of `say` and 200 letters in one go, which is within their allowance.
- **Right answer.** Everyone stays, and gets all 9,500 messages. The drop is for a resident who falls 1 MiB behind, and these never leave anything unread. Rule 9 in NOTES.md says that nobody who's already in is slowed by anyone else.
- **What it did.** In five runs of five, 31 to 67 residents got `bye too-slow`, were closed and missed the rest. One was sent 13 KB, then nothing for 2.7 s, and then 1 MiB and the goodbye. The client took at most about 10 ms to empty all 500 sockets, so it wasn't the slow one.
- **Other inputs that did it.** 5 lines of 1,000 letters each dropped 28 to 279 of 500. 19 lines of 120 letters dropped 4 to 8, in three runs of five. 450 residents with 24-letter names, who each accept the previous one's `together` at the same moment, lost 280 with one line each.
- **Where it didn't.** The same kind of burst dropped nobody at `--limit 100`, or among 1,990 residents at the default of 20. Five residents who only listened were never dropped.

**2. A request to somebody who has since become my roommate still counts as open, even after they answer it.** This one is minor.
- **Input.** Run with `--limit 40`. Ann and Bob each send `together` to `u0` … `u31`, and those 32 each send `together bob`. Bob sends `together ann`, and Ann `together bob`, so all 34 are one group. The 32 each send `together ann`, and get the `group` line. Ann then sends `together zed`, who is connected.
- **Right answer.** `asked ann zed`. Everyone whom Ann asked has answered and is her roommate, so she's waiting for nobody, and the lounge has room.
- **What it did.** `error too-many-requests wait for an answer, or send alone, which also leaves your group`.

### For the owner to decide
README.md or NOTES.md allows each of these, but each could hurt a resident.
- **Reconnecting gets past a closed door.** Eve replies to Ann once, and is later split away from her. Ann's door is closed, so `visit ann` gets `door-closed`. Eve sends `quit` and `hello eve`, and is seated in Ann's lounge, since she has been "talking to" her. Ann never answered her. Should a closed door count when somebody arrives?
- **Keys can be guessed quickly.** 500 connections at a time tried about 2,000 keys a second against one connected resident, who heard nothing. A right guess now takes over their connection. Should wrong keys be limited for each name?
- **A stranger can end a keyless roommate's group.** While Ann was away, another client's `hello ann` and `alone` parted her from Bob. Should joining a group need a key?
- **A full server keeps out a resident with their key.** With 2,000 residents connected, `hello ann ann-secret` got `bye full`, so a dead connection would hold her name for minutes. Should a few places be kept for this?

### What else was tried, and held
- 48 random histories of 250 steps, at limits from 2 to 25, against a separate model of keys, replacements, groups, requests, doors, invitations, visits and who hears each message.
- Lines of 1,023 to 70,000 bytes with both endings, whole and in pieces; emoji, joiners and control characters; the edges of names, keys and options; half-closing; and shutting down.
- Replacing a connection that was stalled, partway through a long line, or had 20,000 lines waiting.
- The one-minute timeouts in real time, for silent, half-finished and stalled clients.
- A group of 450 visiting a full lounge of 500, where everyone had 64 ties (0.1 s). Merging after 1,290 of 1,990 left at once. 1,900 visits to one host at once.
