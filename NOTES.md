# Notes

## Rules that always hold
1. While I'm connected, I'm in exactly one lounge. Once I've been dropped, nobody goes on seeing me there.
2. My lounge never has more people than its limit.
3. I'm never separated from the roommates that I agreed to stay with. I stay in their group until one of us sends `alone`, with no exception, however many others come and go.
4. A message reaches exactly those who were in the lounge when it was accepted, once each and in the same order, even during a split. If my connection is lost or dropped I may miss the last ones, but I never see a gap on it.
5. Whenever I'm moved I'm told, before I hear anything from the new lounge.
6. A split cuts as few active exchanges as the server can find. One that a visit causes first keeps the visitors with the host, whatever that cuts.
7. An accepted visit ends with me and my host in one lounge, even if it takes a split. A refused one changes nothing.
8. While my door is closed, nobody outside my lounge succeeds with `where` or `visit` on me unless they hold my open invitation, and nobody's own replies or visits to me count in choosing the lounge that they arrive in. My door doesn't count in a split that their arrival causes.
9. While I'm connected or in a group, nobody gets in under my name without the key that I gave. If I gave none, nobody replaces my connection.
10. A key is never sent out or logged.
11. Replacing my connection moves nobody, and nobody else hears of it.
12. Reconnecting never refills an allowance of lines, and nobody who's already in is slowed by anyone else.
13. If I read what I'm sent as it comes, I'm never dropped as too slow.

## Other rules
### Roommates
- A group's absent members count toward its size. The `together` that would make it larger than a lounge gets `group-too-large`.
- The `together` that would pass the 10,000 roommates gets `too-many-groups`, unless `group-too-large` applies too, and the request that it answers stays open. Somebody whose group has broken up stops counting at once, even if absent.
- A resident may have 32 requests to stay together open, each to somebody who is connected. There's no command to withdraw just a request, so the refusal of a 33rd warns that `alone` also leaves your group.

### Visits
- Only the host's door counts for a visit, and not their roommates'. A closed door doesn't keep me from being taken along on a roommate's visit.
- An invitation is the guest's alone, so their roommate can't use it. The guest's own visit uses it up, even through an open door. Being taken along on a roommate's visit doesn't, and nor does the guest's `door closed`.

### Replies, splits and merges
- A reply to somebody who is in another lounge, even one who has only just been moved, is refused, with the advice to visit them.
- Each reply closes half of the gap between its tie's weight and the maximum, in that direction. A tie counts for nothing after ten half-lives.
- The reply record keeps 64 ties for each of the 10,000 latest repliers, and drops the weakest. It goes by name, so whoever takes a free name also gets its ties.
- If the two sides of a split are the same size, either may be the one that moves.
- An emptied lounge joins the one that it has talked with most, whatever the doors there, or else the emptiest. Lounge numbers are used again.

### Lines
- Commands are in lower case, and so are `open` and `closed`. Capitals in a name are read as lower case.
- A client's line has at most 1,024 bytes, and no control characters, which include tabs and the marks that set the direction of text. A bad first line gets an `error` and closes the connection, even if it's HTTP or TLS. After that a bad line is only refused, and a blank one is ignored.
- Whatever follows a good name in a hello is judged as a key, so a control character there gets `bad-key` and not `bad-text`. Spaces around a key are ignored.
- A line that's blank or refused counts as one toward the pace, however long it is. A connection that never finishes a first line takes no allowance.

### Connections
- When my connection is replaced, my outbox is sent to the old one, before `bye replaced`, and never to the new one. The old one's lines that haven't been carried out are dropped, even a `quit`.
- While my connection takes nothing from my outbox, my own lines wait too, even a `quit`. After a minute of that I'm dropped.
- I may listen in silence for as long as I like, but I'm dropped if I stop for a minute in the middle of a line. A new connection has a minute to say hello.
- A replaced or dropped connection counts among the 2,000 until it's closed, which takes up to a minute if it has stopped reading.
