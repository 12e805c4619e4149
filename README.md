# Lounges

A chat server that divides a crowded lounge along its conversations and joins quiet lounges together, keeping people with those they talk to. It keeps everything in memory, and has no accounts or encryption.

    stet build
    tmp/main --listen 127.0.0.1:7000 --limit 4

| Option | Default | Meaning |
|-|-|-|
| `--listen` | | Where residents connect |
| `--limit` | 20 | The most people in a lounge, from 2 to 500 |
| `--half-life` | 5m | How long a reply takes to lose half of its weight |
| `--merge-after` | 30s | How long lounges stay emptied before they merge |

Connect with any line-based TCP client, such as netcat. Here `>` marks what Ann types. Bob and Dan have agreed to stay together, and a fifth arrival splits the lounge.

    > hello ann
    welcome ann
    lounge 1 ann
    joined bob
    joined cat
    joined dan
    > say where is the laundry?
    said ann where is the laundry?
    replied cat ann in the basement
    moved 1 2 split
    lounge 2 ann cat

## The protocol
Lines are UTF-8, and end with LF or CR LF.

| You send | To |
|-|-|
| `hello NAME` | Begin. A name is 1 to 24 of `a-z`, `0-9`, `_` and `-` |
| `say TEXT` | Speak to your lounge |
| `reply NAME TEXT` | Do the same in answer to somebody there, which helps to keep you with them |
| `together NAME` | Ask to stay together. Once they ask you too, your groups become one |
| `alone` | Leave your group, and drop the requests from and to you |
| `who`, `group`, `lounges` | See your lounge, your group, or the size of every lounge |
| `quit` | Go |

| You're sent | When |
|-|-|
| `welcome NAME` | You're in |
| `said NAME TEXT`, `replied NAME TO TEXT` | A message was accepted. You get your own too |
| `moved FROM TO CAUSE` | You were moved. The cause is `split`, `merge` or `together` |
| `lounge N NAME…` | You arrive, are moved or ask |
| `joined NAME…`, `went N NAME…`, `left NAME` | Others come, are moved to lounge N, or disconnect |
| `asked ASKER ASKED` | You ask or are asked to stay together |
| `group NAME…` | Your group changes, you return to it or you ask |
| `lounges N:SIZE…` | You ask |
| `error CODE EXPLANATION` | A line was refused |
| `bye REASON` | The connection ends: `quit`, `too-slow`, `full`, `idle` or `shutdown` |

## Who goes where
- **Arriving.** You join your roommates, or else those you've been talking to, or else the emptiest lounge.
- **Splitting.** A lounge splits in the same step that would take it past its limit. Groups stay whole, and each side gets at least a quarter of the people where groups allow. Within that, the server cuts as little recent conversation as it can find, and the smaller side moves. With up to 21 groups and single people it tries every split, and with more it uses a local search.
- **Merging.** Two lounges merge if together they'd be at most three quarters full, or if one has a single person and the other has a seat. Each must have been empty enough to merge for `--merge-after`.

## What's proved, and what's tested
Proved:
- The seating never has a lounge over its limit, or a group too large for one. For a split this rests on a check: the sizes that the search proposes are checked on every call, and a bad answer would end that one connection and move nobody.
- Arriving puts you in exactly one lounge. No split, merge or grouping, and nobody else's coming or going, leaves you without one.
- Roommates who are connected share a lounge, and no command but `alone` takes them out of each other's group.
- An accepted message is queued once, at the end, for everyone then in the speaker's lounge, and for nobody else. The exception is somebody who would be over 1 MiB behind, whose queue takes no more.
- The step that announces moves queues a `moved` line for just those whose lounge changed, with the same exception.

Only tested: that queues reach the sockets in order; that a move is announced before anything from the new lounge; the other notices; that grouping takes both people's consent; that absent roommates are remembered; how small a split's cut is; fading; when lounges merge; and parsing. The tests include races on a simulated network, random histories checked against what residents were told, and 2,000 residents arriving at once on the built server.
