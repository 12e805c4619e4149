# Lounges

Lounges is a chat server for student housing, where move-in week swings between hundreds of talkers and a handful. Residents connect over TCP and talk in rooms called lounges. When a lounge gets crowded, the server splits it between its conversations, and when lounges empty, it merges them. Roommates can ask to stay together, and friends can find and visit each other.

The server keeps everything in memory, so nothing survives a restart. It has no accounts or encryption.

## Running it
With Stet installed, build the server and start it from this folder:

    stet build
    tmp/main --listen 127.0.0.1:7000 --limit 3

It prints `listening on 127.0.0.1:7000`, and runs until it's sent SIGTERM, when it tells everyone `bye shutdown`. It exits with 2 if an option is bad, and with 1 if it can't listen.

| Option | Default | Meaning |
|-|-|-|
| `--listen` | | Where residents connect |
| `--limit` | 20 | The most people in a lounge, from 2 to 500 |
| `--half-life` | 5m | How long a reply takes to lose half of its weight, which is at least 1s |
| `--merge-after` | 30s | How long lounges stay emptied before they merge |

## A first conversation
Start the server as above, and open a terminal for each of Ann, Bob, Cat and Dan. Connect each with `nc 127.0.0.1 7000`, or any other line-based TCP client, when its turn first comes, since a new connection has only a minute to say hello. Then type these lines in order:

| Who | Types |
|-|-|
| Ann | `hello ann` |
| Bob | `hello bob` |
| Cat | `hello cat` |
| Ann | `say where is the laundry?` |
| Cat | `reply ann in the basement` |
| Dan | `hello dan` |

Dan would be the fourth in a lounge for three, so it splits. Cat has replied to Ann, and the server keeps those two together. This is all that each of them is sent:

Ann:

    welcome ann
    lounge 1 ann
    joined bob
    joined cat
    said ann where is the laundry?
    replied cat ann in the basement
    went 2 bob

Bob:

    welcome bob
    lounge 1 ann bob
    joined cat
    said ann where is the laundry?
    replied cat ann in the basement
    moved 1 2 split
    lounge 2 bob dan

Cat:

    welcome cat
    lounge 1 ann bob cat
    said ann where is the laundry?
    replied cat ann in the basement
    went 2 bob

Dan:

    welcome dan
    lounge 2 bob dan

## The protocol
Each side sends lines of UTF-8 text, which end with LF or CR LF. The lines for you wait in your outbox until your connection takes them.

| You send | To |
|-|-|
| `hello NAME`, `hello NAME KEY` | Begin. A name is 1 to 24 of `a-z`, `0-9`, `_` and `-`. A key is 8 to 64 printable ASCII characters without spaces, and its capitals matter |
| `say TEXT` | Speak to your lounge |
| `reply NAME TEXT` | Do the same in answer to somebody there, which helps to keep you with them |
| `together NAME` | Ask to stay together. Once they ask you too, your groups become one, and any other requests within the new group end without notice |
| `alone` | Leave your group, and drop the requests from and to you |
| `where NAME` | Find somebody's lounge, or your own |
| `visit NAME` | Go to their lounge, with your connected roommates |
| `invite NAME` | Ask them to visit, even if your door is closed |
| `door closed`, `door open`, `door` | Set your door, or see how it's set |
| `who`, `group`, `lounges` | See your lounge, your group, or the size of every lounge |
| `quit` | Go |

| You're sent | When |
|-|-|
| `welcome NAME` | You're in |
| `said NAME TEXT`, `replied NAME TO TEXT` | A message was accepted. You get your own too |
| `moved FROM TO CAUSE` | You were moved. The cause is `split`, `merge`, `together` or `visit` |
| `lounge N NAME…` | You arrive, replace your connection, are moved or ask |
| `joined NAME…`, `went N NAME…`, `left NAME` | Others come, are moved to lounge N, or disconnect |
| `asked ASKER ASKED` | You ask or are asked to stay together |
| `group NAME…` | Your group changes, you return to it or you ask |
| `lounges N:SIZE…` | You ask |
| `at NAME N` | You ask where somebody is |
| `visited VISITOR HOST` | You visit, are taken along or are visited. It follows the news of the move |
| `invited HOST GUEST` | You invite or are invited. A repeat goes only to the host |
| `door closed`, `door open` | You set your door or ask, or you return to a closed one |
| `error CODE EXPLANATION` | A line was refused |
| `bye REASON` | The connection ends: `quit`, `replaced`, `too-slow`, `full`, `idle` or `shutdown` |

A key keeps your name for you while you're in a group. Whoever returns under an absent roommate's name must give the key that the roommate gave, or none if they gave none. A hello is refused with the first that applies of `bad-name`, `bad-key`, `name-taken` (somebody is connected under it, and you didn't bring a key that they gave) and `wrong-key`. That closes the connection, and nobody else hears of it. Once you're neither connected nor in a group with anybody, your key is forgotten and your name is free.

## Getting back in
If your laptop sleeps or changes network, the server takes minutes to notice. A hello with your name and the key that you gave replaces your connection, whether or not the old one still works. If you gave no key, you still have to wait.

The new connection gets `welcome` and your `lounge`, then your `group` if you have roommates, and `door closed` if your door is. The old one gets `bye replaced` as its last line, if it can be reached, and is closed. The new one doesn't wait for that. You haven't disconnected or arrived: you keep your seat, key, group and door, the requests and invitations from and to you stay open without being sent again, and nobody else is told.

## Doors and invitations
Your door starts open. While it's closed, people outside your lounge can't `where` or `visit` you without an invitation. It's remembered for as long as a key would be, whether or not you gave one. A closed door doesn't close the lounge: people can still arrive there, or visit somebody else in it.

An invitation lets your guest `where` you, and `visit` you once, bringing their roommates. It ends with that visit, when either of you disconnects, or whenever you send `door closed`, and nobody is told. You may have 32 open, counted separately from requests to stay together.

Only the sender hears of a refusal, which is the first of these that applies:

| Command | Refusals |
|-|-|
| `where` | `bad-name`, `offline`, `door-closed` |
| `visit` | `bad-name`, `yourself`, `offline`, `already-here`, `door-closed`, `no-room` (you, your host and the connected roommates of both outnumber the limit) |
| `invite` | `bad-name`, `yourself`, `offline`, `too-many-invitations` |

## Who goes where
- **Arriving.** You join your roommates, or else those you've been talking to, or else the emptiest lounge. Your own replies and visits to somebody whose door is closed count for nothing in that, though theirs to you still count.
- **Splitting.** A lounge splits in the same step that would take it past its limit. Groups stay whole, and each side gets at least a quarter of the people where groups allow. Within that, the server cuts as little recent conversation as it can find, and the smaller side moves. With up to 21 groups and single people it tries every split, and with more it uses a local search, which may miss the best. But if an allowed split would cut no conversation at all, it finds one.
- **Visiting.** You and your connected roommates join your host. If that splits their lounge, you all stay on one side with the host and the host's connected roommates, whatever that cuts. The smaller side still moves, even if it's the host's, to the lowest number that was unused before the visit. Each visitor is moved once, straight to where they end up, and anyone else who's moved gets the cause `split`. A visit counts as one reply from you to the host, and binds you no further.
- **Merging.** Two lounges merge if together they'd be at most three quarters full (7 people at a limit of 10), or if one has a single person and the other has a seat. Each must have been empty enough to merge for `--merge-after`.

## The pace
Each connection has an allowance of 20 lines, which refills at five a second. When it's empty, lines wait their turn. A connection that ends leaves behind what remains of its allowance, which goes on refilling and is dropped once full. When a connection's first line comes, it takes over the emptiest allowance left behind, or a full one if there's none, whatever its name or address. That first line counts too, accepted or refused, so a newcomer may wait up to a fifth of a second. If that line replaces your connection, the two then trade allowances, so you go on with the one that you had.

## Falling behind
You're dropped as too slow when your connection leaves over 1 MiB of what it has been offered. What the server hasn't yet got round to sending never counts: a burst's lines wait for the server to catch up, so they may take longer to deliver. Nobody waits for a slow reader.

If you're dropped you leave at once, just as if you had disconnected, and no more of your lines are carried out. You're still sent all that was accepted while you were in the lounge, and then `bye too-slow`, unless you take nothing for a minute. Your next hello is an ordinary arrival.

## Limits
- A name without a key is anybody's while its holder is away, and so is their place in their group.
- Keys travel unencrypted, and whoever has yours can replace your connection.
- Wrong keys aren't limited, since that would let a stranger lock you out. So a key should be long and random.
- What was sent to a connection that had died isn't sent again to its replacement.
- While 2,000 connections are open, a new one gets `bye full`, even if it would have replaced one of them.
- At most 10,000 people may be in groups of two or more, connected or not. A group is never forgotten to make room, so somebody who fills those places blocks new groups.
- Groups don't expire. A stranger can keep a free name by putting it in one, and absent roommates can't be removed, except by the rest sending `alone` and starting again.
- A closed door doesn't stop requests to stay together.
- A closed door counts in choosing the lounge that somebody arrives in, and not in a split that their arrival causes. So if they're sent to your lounge for another reason and it's full, their own replies to you can still put them on your side of the split.
- A visit to a full lounge splits it, whatever the doors of the others there, so one resident can have many moved.
- Many connections at once get an allowance each. A newcomer who takes over a flooder's allowance also leaves the flooder a full one.
- A connection whose lines are still waiting hasn't ended, even if its client has hung up. So a flooder who hangs up without waiting for answers counts as many connections at once.

## What's proved, and what's tested
As a resident, you can rely on these things, which are proved for every history of commands. You're in exactly one lounge, and it's never over its limit. You're never parted from your roommates unless one of you asks, and nobody becomes your roommate without the consent of someone in your group. A message goes into the outboxes of exactly those who are in the lounge when it's accepted, and if you're moved, you're told before you hear from the new lounge. If you gave a key, nobody without it takes your name while you're connected or in a group. A closed door keeps uninvited people in other lounges from finding or visiting you.

Those proofs are about the server's decisions. That your lines are read correctly, and that your outbox reaches you over the network, is only tested. So is how good the server's choices are: where you arrive, how little conversation a split cuts, and which lounges it picks to merge.

To check it all yourself, run `stet prove --thorough` and then `stet test --thorough --scripts`.

### Where each proof stops
| Subject | What's proved | What's only tested |
|-|-|-|
| Limits | No lounge is ever over its limit, even after a split, and no group is too large for one. | The limit is the one given by `--limit`. A split cuts little, and gives each side a quarter. |
| One lounge each | From arriving until you leave, you're in exactly one lounge. | Losing your connection and being dropped both count as leaving. |
| Roommates | Those who are connected share a lounge. Connected or not, they stay in each other's group until one of them sends `alone`, which takes only its sender out. | There are never more than 10,000 roommates. |
| Consent | Two groups become one only when a member of each has sent `together` to the other, and the first request is still open. That's enough, if both are connected, a lounge could hold everyone and there are places for them among the 10,000. Nobody can open a request for somebody else, and leaving or `alone` drops those from and to you. No request stays open between roommates, and `together` ends no other. | You may have only 32 requests open. |
| Keys | An absent roommate's name is given to just those who bring the key that the roommate came with, or none if they had none. No command changes that key meanwhile, and a refused hello changes nothing. | Your name is freed and your key forgotten once you're neither connected nor in a group. |
| Replacing a connection | While you're connected, a hello under your name is accepted just when you gave a key and it brings that key. That moves nobody, tells nobody else, and changes no key, group, door, request or invitation. Your whole outbox is set aside for the old connection. | Each connection is then sent the right lines. The old one can no longer speak for you, or take you out when it ends. |
| Visits | A visit is accepted just when the host is connected in another lounge, their door lets you in, and a lounge could hold you both and your connected roommates. It ends with you and your host in one lounge, even if it takes a split, and changes no group. A refused one changes nothing. | The right refusal is given, the right side moves to the right number, and nobody else moves. The visit counts as a reply. |
| Doors | While your door is closed, nobody outside your lounge succeeds with `where` or `visit` on you unless they hold your open invitation. Everyone else's `where` gives your true lounge while you're connected. Only your own `door` command changes your door while you're connected or in a group. | Your door starts open, and is forgotten with your key. While it's closed, nobody's own replies or visits to you choose the lounge that they arrive in. |
| Invitations | Only your own `invite` opens an invitation from you, and only for the guest that you name. It ends with their accepted visit, when either of you leaves, or when you send `door closed`. | Nothing else ends it, and you may have only 32 open. |
| Messages | An accepted message is added once to the end of the outbox of everyone then in the speaker's lounge, and to nobody else's. | A new line doesn't copy those that are already in an outbox. |
| Outboxes | No command removes or reorders what's in your outbox, except that replacing your connection sets it aside. While you're in the chat, what's taken from it is handed to your connection once and in order. | It's taken at all, it reaches the network, and the rest is sent when you leave. |
| Slow readers | You're never sent `bye too-slow` unless your own connection was offered over 1 MiB more than it took. No line is left out of your outbox for lack of room. | A burst waits for the server to catch up, so a prompt reader isn't offered that much at once. Somebody who does fall behind is dropped at once, which bounds what's kept for them. |
| Moves | Whichever command moves you, the first line that it adds to your outbox is `moved`, with your old and new lounges. It names the right cause for an arrival, a merge and a visit. | The cause is right when groups unite. Nobody who stayed is sent `moved`. |
| Merging | A round of merges joins only pairs that the rule under "Who goes where" allows, and goes on until no such pair is left. | A round is run and takes effect every second, it takes just the lounges that have waited long enough, and each gets the right partner. |
| Allowances | A connection's allowance is left behind just as it stands. A newcomer's has no more whole lines than any left behind that's still refilling. Nobody's arrival, line or leaving changes another connection's, except that a trade exchanges two as they stand. | Only a replaced connection and its replacement trade, and each line waits its turn. Every ending leaves its allowance behind, where it stays until it's taken or full. |

It's also only tested that each line runs the right command under its sender's name, that the other notices are right, that replies fade, and that the timeouts hold.

The proofs are about commands that finish. Overflows, indexes and a few lookups are checked at run time, and a failed check would undo that command and end its connection, or skip that round of merges. The proofs also rely on Stet's `shared_state` to commit each command whole, one at a time.

### The tests
The scenes in src/scenes/ run the real server on a simulated network and clock, with a file for each subject, and include races. The tests beside each module check random histories against what residents were told, small splits against a search of every division, and large ones against crowds whose best split is known.

The scripts in test/ load the built server. They have 2,000 residents arrive or visit at once, and 1,000 replace their connections at once. They also send bursts of up to 9,500 messages in a lounge of 500, and fill all 10,000 places for roommates.
