# Notes

## Open questions
- Should a closed door count in the split that an arrival causes? Rule 16 says that nobody's own replies decide where they arrive, but splits are to use the whole record. Today the door counts in choosing the lounge. If that's mine for another reason and it's full, their replies to me can still put them on my side of the split.

## Rules that always hold
1. While I'm connected, I'm in exactly one lounge.
2. My lounge never has more people than its limit.
3. I'm never separated from the roommates that I agreed to stay with. I stay in their group until one of us sends `alone`, with no exception, however many others come and go.
4. A message reaches exactly those who were in the lounge when it was accepted, once each and in the same order, even during a split. If my connection is lost or dropped I may miss the last ones, but I never see a gap on it.
5. Whenever I'm moved I'm told, before I hear anything from the new lounge.
6. A split cuts as few active exchanges as the server can find. One that a visit causes first keeps the visitors with the host, whatever that cuts.
7. While I'm in a group, nobody gets in under my name without the key that I gave.
8. A key is never sent out or logged.
9. Reconnecting never refills an allowance of lines, and nobody who's already in is slowed by anyone else.
10. An accepted visit ends with me and my host in one lounge, even if it takes a split. A refused one changes nothing.
11. While my door is closed, nobody outside my lounge succeeds with `where` or `visit` on me unless they hold my open invitation.
12. Only the key that I gave replaces my connection.
13. Replacing my connection moves nobody, and nobody else hears of it.
14. If I read what I'm sent as it comes, I'm never dropped as too slow.
15. Once I've been dropped, nobody goes on seeing me in the lounge.
16. While my door is closed, nobody's own replies or visits to me decide where they arrive.

## Other rules
- A group can't be larger than a lounge, counting its absent members. The request that would make it so is refused.
- One member of each group is enough to unite them. The rest are told, and may leave.
- A group outlasts its members' connections, but nothing survives a restart.
- At most 10,000 people may be in groups of two or more, connected or not. The `together` that would take the count past that gets `too-many-groups`, and the request that it answers stays open. Where `group-too-large` also applies, it comes first. Somebody whose group has broken up stops counting at once, even if absent.
- A request to stay together needs both people to be connected, and lapses when either leaves. A resident may have 32 open. There's no command to withdraw just a request, so the refusal of a 33rd warns that `alone` also leaves your group.
- A reply to somebody who is in another lounge, even one who has only just been moved, is refused, with the advice to visit them.
- Only the host's door counts for a visit, and not their roommates'. A closed door doesn't keep me from being taken along on a roommate's visit.
- An invitation is the guest's alone. Their roommate can't use it, and being taken along on a roommate's visit doesn't use it up. The guest's own visit does, even through an open door.
- `door closed` ends the invitations that I've sent, even if my door was closed already, and none that I hold.
- `open` and `closed` are in lower case, as commands are.
- If the two sides of a split are the same size, either may be the one that moves.
- Each reply closes half of the gap between its tie's weight and the maximum, in that direction. A tie counts for nothing after ten half-lives.
- The reply record keeps 64 ties for each of the 10,000 latest repliers, and drops the weakest.
- An emptied lounge joins the one that it has talked with most, or else the emptiest. Lounge numbers are used again.
- Capitals in a name are read as lower case.
- Whatever follows a good name in a hello is judged as a key, so a control character there gets `bad-key` and not `bad-text`. Spaces around a key are ignored.
- What was queued for a replaced connection is sent there, before `bye replaced`, and never to the new one.
- A replaced connection's lines that haven't been carried out are dropped, even a `quit`.
- The reply record goes by name, so whoever takes a free name also gets its ties.
- A client's line has at most 1,024 bytes, and no control characters, which include tabs and the marks that set the direction of text. A bad first line gets an `error` and closes the connection, even if it's HTTP or TLS. After that a bad line is only refused, and a blank one is ignored.
- A line that's blank or refused counts as one toward the pace, however long it is. A connection that never finishes a first line takes no allowance.
- Besides falling 1 MiB behind, a resident is dropped if they take nothing that's waiting for a minute, or stop for a minute in the middle of a line. They may listen in silence for as long as they like, but a new connection has a minute to say hello.
- While a resident's connection takes nothing that's waiting, their own lines wait too.
- At most 2,000 connections are open at once. A replaced or dropped one counts until it's closed, which takes up to a minute if it has stopped reading.
