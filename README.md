# Ring Ordered Lounge Events

A gaming lounge wants all its computers to see tournament events in the same order, with no server.
This program has the rules that each computer follows, and a simulated room to try them in. You give
it a script of posts, crashes and network faults, and it prints what each computer saw.

As in the Totem protocol, a token goes round a *ring* of computers. It hands out message numbers,
collects requests for missing messages, and shows which messages are *safe*, meaning that every
member holds them. When the ring splits or re-forms, its unfinished messages are *settled* first.
Then the members give each other the events that they missed.

## An example
In [examples/final.txt](examples/final.txt), pc3 is cut off for a while. Each action begins with its
time in milliseconds.

    # The room splits in the middle of the final, and later heals.
    computers 3
    100 post pc1 The final begins
    120 post pc3 Ann takes the first round
    121 post pc2 Bo calls a timeout
    123 split pc1 pc2 | pc3
    130 post pc1 Bo takes the second round
    500 heal
    700 post pc3 Ann wins the final

Build the program and play that script, from the top of the project:

    stet build
    tmp/main run examples/final.txt --seed 2 --record

It prints a *journal* for each computer. Here is pc3's:

    pc3
          0 ms  starts
         29 ms  joins ring 1/pc1: pc1 pc2 pc3
        103 ms  delivers #1 from pc1: The final begins
        105 ms  marks #1 safe
        120 ms  delivers #2 from pc3: Ann takes the first round
        341 ms  settles ring 1/pc1 among pc3
        341 ms  leaves ring 1/pc1, with #2 unconfirmed
        341 ms  joins ring 2/pc3: pc3
        529 ms  settles ring 2/pc3 among pc3
        529 ms  leaves ring 2/pc3
        529 ms  joins ring 3/pc1: pc1 pc2 pc3
        535 ms  learns #3 of ring 1/pc1 from pc2: Bo calls a timeout
        535 ms  learns #1 of ring 2/pc1 from pc1: Bo takes the second round
        706 ms  delivers #1 from pc3: Ann wins the final
        716 ms  marks #1 safe

A ring is named by its number and its leader, and numbers its messages from 1. A computer *delivers*
a message when it shows it to its user. An *unconfirmed* message was delivered, but the ring ended
before the token showed that every member held it. Both sides of the split carry on, with no need
for a majority, and when it heals, pc3 *learns* the two events that it missed.

Each computer has a *record* of every event that it has delivered or learned. A record goes by ring
number, then leader, then message number, so a learned event may go in the middle. The records come
next, in one block for the computers that have the same one. A summary and an audit end the output:

    Record of pc1 pc2 pc3
    1. pc1: The final begins
    2. pc3: Ann takes the first round
    3. pc2: Bo calls a timeout
    4. pc1: Bo takes the second round
    5. pc3: Ann wins the final

    The room came to rest at 720 ms.
    Events posted: 5. Deliveries: 13. Events that nobody delivered: 0.
    Events learned late: 2. Computers that lack an event: 0.
    ok: no two computers delivered a pair of messages in opposite orders
    ok: every member held each message before it was marked safe
    ok: each old ring was settled before the next ring's messages
    ok: computers that changed ring together had delivered the same messages
    ok: each delivery was of a posted event, and none was repeated
    ok: each record held only delivered events, once each and in order

The summary counts the `learns` lines, and the computers, on or off, that lack an event that
somebody delivered.

## Commands
`run` plays a script from a file, or from standard input. `--summary` leaves out the journals, and
`--record` adds the records. `--seed` decides which packets are slow or lost, so the same script and
seed always give the same output. `invent` prints a random script:

    tmp/main invent --computers 8 --events 500 --faults 20 | tmp/main run --summary

The exit code is 0 if the audit found every rule met, 1 if one was broken, 2 for a bad script or
option, and 3 if output was lost.

## Scripts
The first line is `computers N`, which makes pc1 to pcN. Each other line is a time in milliseconds
and an action. Lines that begin with `#` are comments.

| Line | What happens |
|-|-|
| `100 post pc1 Ann wins` | pc1 has an event to tell everyone |
| `200 lose-token` | Every ring loses its token for good, and has to re-form |
| `300 crash pc2` | pc2 goes off |
| `400 restart pc2` | pc2 starts again |
| `500 split pc1 pc2 \| pc3` | The room splits. Any computers that aren't listed form one more side |
| `600 heal` | The split ends |
| `700 loss 20%` | From now on, each receiver misses this share of packets, tokens included |
| `800 delay 10` | From now on, a packet takes from 1 ms up to this. It's 3 at first |

## What's proved, and what's tested
A lounge can rely on these five promises. They're proved of the whole room, for any script and seed,
whatever its size or its timeouts.
1. **There's one order.** No two computers deliver or record a pair of events in opposite orders,
   even across splits and restarts. Each computer's events stay in the order that it posted them.
2. **Safe means safe.** By the time that a message is marked safe, every member of its ring has
   really held it.
3. **No crash loses an event** that was posted at a computer that was on. When a run ends, that
   computer has either delivered it or still has it.
4. **Nothing is repeated or made up.** No computer delivers an event twice, or one that its sender
   didn't post. No event is delivered under two numbers, and no two events under one.
5. **Records are true.** A record has just what its computer has delivered or learned, once each,
   and somebody delivered each of those events.

It's also proved of each computer that **old rings are settled first.** Between deliveries from two
rings, it has settled the first, unless it crashed out of that ring. It settles only when the token
shows that the others are ready, and then delivers or gives up each unfinished message that they
reported. The command is proved never to exit with 0 if the audit found a broken rule.
`stet prove --list-claims` lists the finer claims.

The proofs rest on a network that may lose, delay or repeat packets, but never forges, alters or
misdirects one. The simulated network is proved to be like that. They also rest on a computer's disk
outlasting a crash. They say what never happens, so they don't show that an event is ever delivered,
and they don't rule out a panic.

These things are **only tested,** many of them under generated faults:
- Once the faults stop, computers that can reach each other end up on one ring with one record, and
  each has delivered the events that were posted at it while it was on.
- With up to 40 computers, a `delay` of up to 100 and no loss, that ring forms within a minute and
  stays. The times in NOTES.md for getting over a fault and for catching up are tested too.
- Computers that move together to a new ring have delivered the same messages on the old one. Each
  lists as unconfirmed just what it delivered and didn't mark safe. Every run's audit checks both.
- When a computer settles a ring "among" others, they all deliver what it did, unless they crash.
- No computer delivers a message without those that its sender had already delivered on that ring.
- What's posted after one restart in a resting room comes after the earlier events, within the
  limits below.
- Scripts are read and played as written, and the audit, the counts, the "Nobody delivered" list and
  the rest of the printing are right.

To check it all, run `stet prove --thorough` and then `stet test --thorough --scripts`.

## Crashes and restarts
A computer that crashes forgets all but what's on its disk. That's its ring number, its own
undelivered events, its record and how much of that the others have.

An event that was waiting for the token goes out after the restart, ahead of later posts. An event
that already has a number never gets another. Its computer delivers it as it restarts, under its old
number, whether or not others did. This counts as a delivery, and marks nothing safe. The event
takes its old ring's place in the record, and those who lack it learn it.

       1014 ms  starts
       1014 ms  delivers #2 of ring 1/pc1 from pc2: Ann wins

If nobody delivered some events, `--record` lists them by the time that they were posted. It marks
as *kept* each one that its computer still has, numbered or not, whether that computer is on or off.
Those needn't be posted again. The others were posted at a computer that was off, and are lost.

    Nobody delivered
    1010 ms pc2 (kept): Ann wins
    2000 ms pc2: Bo wins

A computer can't be sure that it's alone, so for 300 ms after a restart it numbers no event on a
ring of one. That gives it time to hear of the room's later rings, so that what it posts next comes
after their events. Nothing else waits, and the start at 0 ms isn't a restart.

## Limits
A room has at most 200 computers, in a script and in `invent --computers`. A `delay` is at most
5000, and a script's times have to fit in 32 bits.

A bad network can hold up a room. These figures were measured with up to 40 computers.
- **A slow network is slow to form a ring that lasts.** At `delay 100` that usually takes under 4
  seconds, but longer after a slower spell. The script `computers 40`, `3000 delay 5000`,
  `28000 delay 100` takes 45 seconds with `--seed 134`, and the worst of about 10,000 scripts took
  47. At `delay 300`, random scripts have taken 33 seconds. At 500 a few take over a minute, and at
  1,000 a third do, or never get there.
- **On a slow network, one computer that keeps restarting can hold up the whole room.** With 40
  computers at `delay 100`, a restart every 3 seconds stops all deliveries until the restarts end.
- **Heavy loss breaks rings,** since it doesn't lengthen the timeouts. At `delay 3`, they keep
  breaking from 20% loss with 3 computers, and from 30% with 40, which seldom form one at 60%. At
  `delay 100` they last up to 50%.
- **Catching up brings at most 50 events for each round trip.** So 10,000 take about a second at
  `delay 3`, and about 30 seconds at `delay 300`.

A larger room is slower still. With no faults, 200 computers come to rest after 32 seconds at
`delay 100`, and after 120 at `delay 1000`.

**What's posted just after a restart may go before older events in the records.** That can happen
with a split, with loss, with a `delay` of over 100 or with several restarts at once. It can also
happen if all the computers that know of the older events are off.

**Large scripts take a while to simulate.** These times were measured by hand, on one machine. A
million events among 5 computers take about 7 seconds and 1.7 GB. Every millisecond is simulated,
even an idle one, so a four-hour script takes about 3 seconds with 5 computers, and 19 with 30. A
room of 200 takes:

| Network | With no fault | With one crash |
|-|-|-|
| `delay 3` | 0.1 seconds | 0.8 seconds |
| `delay 100` | 2.5 seconds | 12 seconds |

At `loss 50%` it takes 24 seconds, and at `delay 5000`, 51 seconds and 2 GB.

## The code
[src/node.stet](src/node.stet) has the rules that one computer follows, and is the place to start.
It uses `gather` to agree on members, `token` to pass the token, `recovery` and `settlement` to
finish an old ring, `ordering` to run a new one, `ledger` for its messages and deliveries, and
`catch_up` to fill in its `record`. `pace` times the network, and `timing` turns that into timeouts.
`lounge` and `network` are the simulator, `audit` checks a finished run, and `report` words it.

Eight files hold only rules and proofs, and are never run. `steps` spells out the rules that `node`
names in its claims. `history`, with its parts `numbering`, `posting`, `keeping`, `tokens`, `safety`
and `learning`, goes from there to the whole room.

Each module's tests are beside it. [src/whole_room](src/whole_room) has the tests that play a whole
room, in a file for each topic, and [src/testing](src/testing) has the helpers that tests share.
