# Ring Ordered Lounge Events

The computers of a gaming lounge put tournament events in one order, with no server. As in the
Totem protocol, a token goes round a ring of them, hands out message numbers, collects requests for
missing messages and shows which are safe. When the ring splits or re-forms, the survivors settle
its unfinished messages first, and then the members give each other the events that they missed. On
a slow network, the computers learn to wait longer for each other. This program simulates such a
room, and prints what each computer saw.

## Running it
    stet build
    tmp/main run examples/final.txt --seed 2
    tmp/main invent --computers 8 --events 500 --faults 20 | tmp/main run --summary

`run` plays a script, and `invent` prints a random one. The same script and `--seed` always give
the same output. Here is part of [the first run's](examples/final.out), in which pc3 is cut off:

    pc2
          0 ms  starts
         27 ms  joins ring 1/pc1: pc1 pc2 pc3
        103 ms  delivers #1 from pc1: The final begins
        109 ms  marks #1 safe
        352 ms  settles ring 1/pc1 among pc1 pc2
        352 ms    delivers #2 from pc3: Ann takes the first round
        352 ms    delivers #3 from pc2: Bo calls a timeout
        352 ms  leaves ring 1/pc1, with #2 #3 unconfirmed
        352 ms  joins ring 2/pc1: pc1 pc2

A ring is named by its number and its leader, and numbers its messages from 1. An *unconfirmed*
message was delivered, but the ring ended before the token showed that every member held it.

Each computer keeps a *record*, on disk, of every event that it has delivered or learned. When the
split heals, pc3 learns what it missed, even though the ring that numbered it is gone:

        529 ms  joins ring 3/pc1: pc1 pc2 pc3
        535 ms  learns #3 of ring 1/pc1 from pc2: Bo calls a timeout
        535 ms  learns #1 of ring 2/pc1 from pc1: Bo takes the second round

`run --record` prints the records, in one block for the computers that have the same one. A record
goes by ring number, then leader, then message number, so a late event may go in the middle. If
nobody delivered some events, a last block lists them by the time that they were posted.

    Record of pc1 pc2 pc3
    1. pc1: The final begins
    2. pc3: Ann takes the first round
    3. pc2: Bo calls a timeout
    4. pc1: Bo takes the second round
    5. pc3: Ann wins the final

An event that's waiting for the token is on disk too. If its computer crashes, it goes out after the
restart, ahead of later posts.

An event that has a number never gets another. If its computer crashes before delivering it, that
computer delivers it as it restarts, under its old number, whether or not others did. This counts as
a delivery, and marks nothing safe. The event takes its old ring's place in the record, and those
who lack it learn it.

       1014 ms  starts
       1014 ms  delivers #2 of ring 1/pc1 from pc2: Ann wins

So no crash loses an event that was posted at a computer that was on. Under "Nobody delivered",
"(kept)" marks each event that its computer still has, numbered or not, whether that computer is on
or off. Those needn't be posted again. The others were posted at a computer that was off.

    Nobody delivered
    1010 ms pc2 (kept): Ann wins
    2000 ms pc2: Bo wins

A computer can't be sure that it's alone, so for 300 ms after a restart it numbers no event on a
ring of one. Its events wait, as when a ring re-forms. Nothing else waits, and the start at 0 ms
isn't a restart. So when one computer restarts in a room that's at rest, what it posts next comes
after all that the room has delivered.

The summary counts the `learns` lines, and the computers, on or off, that lack an event that
somebody delivered.

The output ends with an audit of the run. The exit code is 0 if every rule held, 1 if one was
broken, 2 for a bad script or option, and 3 if output was lost.

## Scripts
The first line is `computers N`, which makes pc1 to pcN. Each other line is a time in milliseconds
and an action. Lines that begin with `#` are comments.

| Line | What happens |
|-|-|
| `100 post pc1 Ann wins` | pc1 has an event to tell everyone |
| `200 lose-token` | Every ring loses its token for good, and has to re-form |
| `300 crash pc2` | pc2 goes off, and forgets all but its ring number, its own undelivered events, its record and how much of that the others have |
| `400 restart pc2` | pc2 starts again, delivers its events that had a number, and sends those that were waiting for one |
| `500 split pc1 pc2 \| pc3` | The room splits. Any computers that aren't listed form one more side |
| `600 heal` | The split ends |
| `700 loss 20%` | From now on, each receiver misses this share of packets, tokens included |
| `800 delay 10` | From now on, a packet takes from 1 ms up to this. It's 3 at first |

## What's proved, and what's tested
**Proved of the whole room,** for any script and seed, whatever the size of the room or the timeouts:
- Two computers never deliver the same pair of events in opposite orders, even across splits and
  restarts. No event is delivered under two numbers, and no two events under one.
- No computer delivers an event twice, or one that its sender didn't post.
- By the time that a message is marked safe, every member of its ring has really held it. That
  includes leftovers that are marked while a ring is settled.
- A record has just what its computer has delivered or learned, once each, and somebody delivered
  each of those. It's in the order of ring number, leader and message number.
- Two records never have a pair of events in opposite orders, and none contradicts any computer's
  order of delivery.
- Each computer's events keep the order in which they were posted, in deliveries and in records,
  even across restarts.
- No crash loses an event that was posted at a computer that was on. When a run ends, that computer
  has either delivered it, or still has it and counts it as kept. One that was posted at a computer
  that was off is never counted as kept.

These rest on a network that may lose, delay or repeat packets, but never forges or alters one, or
gives a token to the wrong computer. The simulated network is proved to be one. They also rest on a
computer keeping its ring number, its record and its own undelivered events through a crash.

**Proved of one computer,** whatever packets it's given:
- While a ring runs, it marks a message safe only if it has delivered it, and that ring's token
  shows that every other member holds it. The token that it passes on says just what it has
  delivered, and shows no more of the others than the token that it got.
- Between deliveries from two rings, it has settled the first or has restarted. The exception is
  what a restart itself delivers, which comes straight after the start. It never goes back to an
  earlier ring, and its journal is only ever added to.
- A crash or a restart leaves the events that wait for the token as they were, and a later post goes
  behind them. A restart delivers just its own numbered events that it held and hadn't delivered.
- For 300 ms after a restart, it numbers no event on a ring of one.
- Its record only grows, even through a restart. It never learns a message that it has, or delivers
  one that it has learned.
- It learns only while its ring runs, and only from a packet that's meant for that ring. Learning
  marks nothing safe. It gives only what's in its record, and at most 50 events in a packet.

**Proved of how one computer settles an old ring.** That ring's *survivors* are its members that are
on the next ring, and its *leftovers* are its unfinished messages. Each survivor puts a *report* on
the next ring's token, and works out from all the reports a *plan* for the leftovers.
- A computer's report is true: it says just what it has delivered, marked safe and promised, and
  which other messages it holds, and from whom. It changes nobody else's report.
- It says that it's ready only once all have reported, and it holds all that the plan delivers.
- If the next ring breaks while it's ready, it *promises* the leftovers that it was ready to
  deliver, since another computer may have delivered them already. It promises nothing else.
- It settles only when the token shows that all the others are ready, or that the next ring is
  already running. It then delivers or gives up each leftover as planned, and delivers or marks
  safe nothing else on the old ring.
- The plan delivers every leftover that a survivor reported, with one exception. After a *gap*, a
  message that no survivor has, it gives up those whose sender is gone and that nobody promised.
- If every member survives, the plan calls safe just the messages before the first gap. If one is
  gone, it calls safe just what a survivor reported safe.

**Proved of the formula for the token's timeout:** it's long enough for a lap, if no hop takes more
than half of the measured round trip. Round trips of up to 6 ms, as at `delay 3`, don't lengthen it.
Measuring the round trip, and waiting for that long, are only tested.

**Proved of the command:** the exit code is never 0 if the audit found a broken rule.

**What the proofs leave out.** They say what never happens, so they don't show that an event is ever
delivered or learned. They don't rule out a panic. They stop at the journals, the records and the
set of kept events. They don't cover reading the script, the counts, making the "Nobody delivered"
list from those, or the printing.

**Audited at the end of every run,** and tested under generated faults, but not proved:
- Computers that move together from one ring to the next have delivered the same messages on it.
- A ring's "unconfirmed" list has just the delivered messages that weren't marked safe.

The audit also checks some of the proved rules again, as its lines in the output say.

**Only tested:**
- Once the faults stop, computers that can reach each other end up on one ring, and each has
  delivered its own events, but for those posted while it was off. The tests check that from the
  script and the journals.
- With up to 40 computers, a `delay` of up to 100 and no loss, that takes at most a minute, and the
  ring stays. A room that's fast again is as quick to get over a fault as [NOTES.md](NOTES.md) asks.
- The computers on a ring end up with the same record. With 12 at `delay 3`, one that missed 10,000
  events has them within 10 seconds, usually in about one, and live events take at most 100 ms.
- What's posted after one restart in a resting room, with no split, no loss and a `delay` of up to
  100, comes after all that the room had delivered.
- When a computer settles a ring "among" others, they all deliver what it did, unless they crash.
- No computer delivers a message without those that its sender had already delivered on that ring.
- The events that are listed as "(kept)" are just those that go out once every computer restarts.
- Scripts, the faults that they cause, the audit itself and the printing.

## Limits
A room has at most 200 computers, in a script and in `invent --computers`. A `delay` is at most
5000, and a script's times have to fit in 32 bits.

A bad network can hold up a room. These figures were measured with up to 40 computers.
- **A slow network is slow to form a ring that lasts.** At `delay 100` that usually takes under 4
  seconds, but longer after a slower spell. The script `computers 40`, `3000 delay 5000`,
  `28000 delay 100` takes 45 seconds with `--seed 134`, and the worst of about 10,000 scripts took
  47. At `delay 300`, random scripts have taken 33 seconds. At 500 a few take over a minute, and at
  1,000 a third do, or never get there.
- **On a slow network, one computer that keeps restarting can hold up the whole room.** With 40
  computers at `delay 100`, a restart every 3 seconds stops all deliveries until the restarts end.
- **Heavy loss breaks rings,** since it doesn't lengthen the timeouts. At `delay 3`, they keep
  breaking from 20% loss with 3 computers, and from 30% with 40, which seldom form one at 60%. At
  `delay 100` they last up to 50%.
- **Catching up brings at most 50 events for each round trip.** So 10,000 take about a second at
  `delay 3`, and about 30 seconds at `delay 300`.

A larger room is slower still. With no faults, 200 computers come to rest after 32 seconds at
`delay 100`, and after 120 at `delay 1000`.

**What's posted just after a restart may go before older events in the records.** That can happen
with a split, with loss, with a `delay` of over 100 or with several restarts at once. It can also
happen if all the computers that know of the older events are off.

**Large scripts take a while to simulate.** These times were measured by hand, on one machine. A
million events among 5 computers take about 7 seconds and 1.7 GB. Every millisecond is simulated,
even an idle one, so a four-hour script takes about 3 seconds with 5 computers, and 19 with 30. A
room of 200 takes:

| Network | With no fault | With one crash |
|-|-|-|
| `delay 3` | 0.1 seconds | 0.8 seconds |
| `delay 100` | 2.5 seconds | 12 seconds |

At `loss 50%` it takes 24 seconds, and at `delay 5000`, 51 seconds and 2 GB.

## The code
[src/node.stet](src/node.stet) has the rules that one computer follows, and is the place to start.
It uses `gather` to agree on members, `token` to pass the token, `recovery` and `settlement` to
finish an old ring, `ordering` to run a new one, `ledger` for its messages and deliveries, and
`catch_up` to fill in its `record`. `pace` times the network, and `timing` turns that into timeouts.
`lounge` and `network` are the simulator.

Eight files hold only proofs, and are never run. `steps` says what one step of a computer may do,
and `history`, with its parts `numbering`, `posting`, `keeping`, `tokens`, `safety` and `learning`,
goes from there to the whole room.
