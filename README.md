# Lounges

A chat server that divides a crowded lounge along its conversations and joins quiet lounges together, keeping people with those they talk to. Friends can find and visit each other. It keeps everything in memory, so nothing survives a restart. It has no accounts or encryption.

    stet build
    tmp/main --listen 127.0.0.1:7000 --limit 4

| Option | Default | Meaning |
|-|-|-|
| `--listen` | | Where residents connect |
| `--limit` | 20 | The most people in a lounge, from 2 to 500 |
| `--half-life` | 5m | How long a reply takes to lose half of its weight |
| `--merge-after` | 30s | How long lounges stay emptied before they merge |

Connect with any line-based TCP client, such as netcat. Here `>` marks what Ann types. Bob and Dan have agreed to stay together, and a fifth arrival splits the lounge.

    > hello ann
    welcome ann
    lounge 1 ann
    joined bob
    joined cat
    joined dan
    > say where is the laundry?
    said ann where is the laundry?
    replied cat ann in the basement
    moved 1 2 split
    lounge 2 ann cat

## The protocol
Lines are UTF-8, and end with LF or CR LF.

| You send | To |
|-|-|
| `hello NAME`, `hello NAME KEY` | Begin. A name is 1 to 24 of `a-z`, `0-9`, `_` and `-`. A key is 8 to 64 printable ASCII characters without spaces, and its capitals matter |
| `say TEXT` | Speak to your lounge |
| `reply NAME TEXT` | Do the same in answer to somebody there, which helps to keep you with them |
| `together NAME` | Ask to stay together. Once they ask you too, your groups become one, and any other requests within the new group end without notice |
| `alone` | Leave your group, and drop the requests from and to you |
| `where NAME` | Find somebody's lounge, or your own |
| `visit NAME` | Go to their lounge, with your connected roommates |
| `invite NAME` | Ask them to visit, even if your door is closed |
| `door closed`, `door open`, `door` | Set your door, or see how it's set |
| `who`, `group`, `lounges` | See your lounge, your group, or the size of every lounge |
| `quit` | Go |

| You're sent | When |
|-|-|
| `welcome NAME` | You're in |
| `said NAME TEXT`, `replied NAME TO TEXT` | A message was accepted. You get your own too |
| `moved FROM TO CAUSE` | You were moved. The cause is `split`, `merge`, `together` or `visit` |
| `lounge N NAME…` | You arrive, replace your connection, are moved or ask |
| `joined NAME…`, `went N NAME…`, `left NAME` | Others come, are moved to lounge N, or disconnect |
| `asked ASKER ASKED` | You ask or are asked to stay together |
| `group NAME…` | Your group changes, you return to it or you ask |
| `lounges N:SIZE…` | You ask |
| `at NAME N` | You ask where somebody is |
| `visited VISITOR HOST` | You visit, are taken along or are visited. It follows the news of the move |
| `invited HOST GUEST` | You invite or are invited. A repeat goes only to the host |
| `door closed`, `door open` | You set your door or ask, or you return to a closed one |
| `error CODE EXPLANATION` | A line was refused |
| `bye REASON` | The connection ends: `quit`, `replaced`, `too-slow`, `full`, `idle` or `shutdown` |

A key keeps your name for you while you're in a group. Whoever returns under an absent roommate's name must give the key that the roommate gave, or none if they gave none. A hello is refused with the first that applies of `bad-name`, `bad-key`, `name-taken` (somebody is connected under it, and you didn't bring a key that they gave) and `wrong-key`. That closes the connection, and nobody else hears of it. Once you're neither connected nor in a group with anybody, your key is forgotten and your name is free.

## Getting back in
If your laptop sleeps or changes network, the server takes minutes to notice. A hello with your name and the key that you gave replaces your connection, whether or not the old one still works. If you gave no key, you still have to wait.

The new connection gets `welcome` and your `lounge`, then your `group` if you have roommates, and `door closed` if your door is. The old one gets `bye replaced` as its last line, if it can be reached, and is closed. The new one doesn't wait for that. You haven't disconnected or arrived: you keep your seat, key, group and door, the requests and invitations from and to you stay open without being sent again, and nobody else is told.

## Doors and invitations
Your door starts open. While it's closed, people outside your lounge can't `where` or `visit` you without an invitation. It's remembered for as long as a key would be, whether or not you gave one. A closed door doesn't close the lounge: people can still arrive there, or visit somebody else in it.

An invitation lets your guest `where` you, and `visit` you once, bringing their roommates. It ends with that visit, when either of you disconnects, or whenever you send `door closed`, and nobody is told. You may have 32 open, counted separately from requests to stay together.

Only the sender hears of a refusal, which is the first of these that applies:

| Command | Refusals |
|-|-|
| `where` | `bad-name`, `offline`, `door-closed` |
| `visit` | `bad-name`, `yourself`, `offline`, `already-here`, `door-closed`, `no-room` (you, your host and the connected roommates of both outnumber the limit) |
| `invite` | `bad-name`, `yourself`, `offline`, `too-many-invitations` |

## Who goes where
- **Arriving.** You join your roommates, or else those you've been talking to, or else the emptiest lounge. Your own replies and visits to somebody whose door is closed count for nothing in that, though theirs to you still count.
- **Splitting.** A lounge splits in the same step that would take it past its limit. Groups stay whole, and each side gets at least a quarter of the people where groups allow. Within that, the server cuts as little recent conversation as it can find, and the smaller side moves. With up to 21 groups and single people it tries every split, and with more it uses a local search, which may miss the best. But if an allowed split would cut no conversation at all, it finds one.
- **Visiting.** You and your connected roommates join your host. If that splits their lounge, you all stay on one side with the host and the host's connected roommates, whatever that cuts. The smaller side still moves, even if it's the host's, to the lowest number that was unused before the visit. Each visitor is moved once, straight to where they end up, and anyone else who's moved gets the cause `split`. A visit counts as one reply from you to the host, and binds you no further.
- **Merging.** Two lounges merge if together they'd be at most three quarters full (7 people at a limit of 10), or if one has a single person and the other has a seat. Each must have been empty enough to merge for `--merge-after`.

## The pace
Each connection has an allowance of 20 lines, which refills at five a second. When it's empty, lines wait their turn. A connection that ends leaves behind what remains of its allowance, which goes on refilling and is dropped once full. When a connection's first line comes, it takes over the emptiest allowance left behind, or a full one if there's none, whatever its name or address. That first line counts too, accepted or refused, so a newcomer may wait up to a fifth of a second. If that line replaces your connection, the two then trade allowances, so you go on with the one that you had.

## Falling behind
You're dropped as too slow when your connection leaves over 1 MiB of what it has been offered. What the server hasn't yet got round to sending never counts: a burst's lines wait for the server to catch up, so they may take longer to deliver. Nobody waits for a slow reader.

If you're dropped you leave at once, just as if you had disconnected, and no more of your lines are carried out. You're still sent all that was accepted while you were in the lounge, and then `bye too-slow`, unless you take nothing for a minute. Your next hello is an ordinary arrival.

## Limits
- A name without a key is anybody's while its holder is away, and so is their place in their group.
- Keys travel unencrypted, and whoever has yours can replace your connection.
- Wrong keys aren't limited, since that would let a stranger lock you out. So a key should be long and random.
- What was sent to a connection that had died isn't sent again to its replacement.
- While 2,000 connections are open, a new one gets `bye full`, even if it would have replaced one of them.
- At most 10,000 people may be in groups of two or more, connected or not. A group is never forgotten to make room, so somebody who fills those places blocks new groups.
- Groups don't expire. A stranger can keep a free name by putting it in one, and absent roommates can't be removed, except by the rest sending `alone` and starting again.
- A closed door doesn't stop requests to stay together.
- A closed door counts in choosing the lounge that somebody arrives in, and not in a split that their arrival causes. So if they're sent to your lounge for another reason and it's full, their own replies to you can still put them on your side of the split.
- A visit to a full lounge splits it, whatever the doors of the others there, so one resident can have many moved.
- Many connections at once get an allowance each. A newcomer who takes over a flooder's allowance also leaves the flooder a full one.
- A connection whose lines are still waiting hasn't ended, even if its client has hung up. So a flooder who hangs up without waiting for answers counts as many connections at once.

## What's proved, and what's tested
Each rule here is proved, apart from what follows "Only tested". Lines for you wait in a queue of your own until they're sent.

- **Limits.** No lounge is ever over its limit, even after a split, and no group is too large for one. Only tested: that the limit is the one given by `--limit`, how little a split cuts, and that each side gets a quarter.
- **One lounge each.** From arriving until you leave, you're in exactly one lounge. Only tested: what counts as leaving, which includes losing your connection and being dropped by the server.
- **Roommates.** Those who are connected share a lounge. Connected or not, they stay in each other's group until one of them sends `alone`, which takes only its sender out.
- **Keys.** An absent roommate's name is given to just those who bring the key that the roommate came with, or none if they had none. No command changes that key meanwhile, and a refused arrival changes nothing. Only tested: that your name is freed and your key forgotten once you're neither connected nor in a group.
- **Replacing a connection.** While you're connected, a hello under your name is accepted just when you gave a key and it brings that key. That moves nobody, tells nobody else, and changes no key, group, door, request or invitation. Your whole queue is set aside for the old connection. Only tested: what each connection is then sent, and that the server tells the old one from the new, so that the old one can no longer speak for you or take you out when it ends.
- **Consent.** Two groups become one only when a member of each has sent `together` to the other, and the first request is still open. That's enough, if both are connected, a lounge could hold everyone and there are places for them among the 10,000 roommates. Nobody can open a request for somebody else, and leaving or `alone` drops those from and to you. No request stays open between roommates, and `together` ends no other. Only tested: that there are never more than 10,000 roommates.
- **Visits.** A visit is accepted just when the host is connected in another lounge, their door lets you in, and a lounge could hold you both and your connected roommates. It ends with you and your host in one lounge, even if it takes a split, and changes no group. A refused one changes nothing. Only tested: which refusal is given, which side moves and to what number, that nobody else moves, and that the visit counts as a reply.
- **Doors.** While your door is closed, nobody outside your lounge succeeds with `where` or `visit` on you unless they hold your open invitation. Everyone else's `where` gives your true lounge while you're connected. Only your own `door` command changes your door while you're connected or in a group. Only tested: that it starts open and is forgotten with your key, and that while it's closed nobody's own replies or visits to you choose the lounge that they arrive in.
- **Invitations.** Only your own `invite` opens an invitation from you, and only for the guest that you name. It ends with their accepted visit, when either of you leaves, or when you send `door closed`. Only tested: that nothing else ends it, and the limit of 32.
- **Messages.** An accepted message is added once to the end of the queue of everyone then in the speaker's lounge, and to nobody else's.
- **Queues.** No command removes or reorders what's in your queue, except that replacing your connection sets it aside. While you're in the chat, what's taken from it is handed to your connection once and in order. Only tested: that it's taken at all, that the rest is sent when you leave, and that it reaches the network.
- **Slow readers.** You're never sent `bye too-slow` unless your own connection was offered over 1 MiB more than it took. No line is left out of your queue for lack of room. Only tested: that a burst waits for the server to catch up, so that a prompt reader isn't offered that much at once; and that somebody who does fall behind is dropped at once, which bounds what's kept for them.
- **Moves.** Whichever command moves you, the first line that it queues for you is `moved`, with your old and new lounges. So it comes after all that you were sent in the old lounge, and before anything from the new one. It names the right cause for an arrival, a merge and a visit. Only tested: the cause when groups unite.
- **Merging.** A round of merges joins only pairs that the rule under "Who goes where" allows, and goes on until no such pair is left. Only tested: that a round is run and takes effect every second, which lounges have waited long enough for it, and which partner is chosen.
- **Allowances.** A connection's allowance is left behind just as it stands. A newcomer's has no more whole lines than any left behind that's still refilling. Nobody's arrival, line or leaving changes another connection's, except that a trade exchanges two as they stand. Only tested: that only a replaced connection and its replacement trade, that each line waits its turn, that every ending leaves its allowance behind, and that it stays there until it's taken or full.

The proofs are about commands that finish. Overflows, indexes and a few lookups are checked at run time, and a failed check would undo that command and end its connection, or skip that round of merges. The proofs also rely on Stet's `shared_state` to commit each command whole, one at a time.

Also only tested: that each line, including a hello and its key, is read correctly and runs the right command under its sender's name; that `moved` goes to nobody who stayed, beyond the step that sends it; the other notices; which lounge you arrive in; fading; timeouts; and that a new line doesn't copy those already in a queue.

The tests include races on a simulated network, random histories checked against what residents were told, small splits checked against a search of every division, large ones against crowds whose best split is known, and, on the built server, 2,000 residents arriving or visiting at once, 1,000 replacing their connections at once, bursts of up to 9,500 messages in a lounge of 500, and 10,000 roommates.
