# Ring Ordered Lounge Events

The computers of a gaming lounge put tournament events in one order, with no server. As in the
Totem protocol, a token goes round a ring of them, hands out message numbers, collects requests for
missing messages and shows which are safe. When the ring splits or re-forms, the survivors settle
its unfinished messages first. This program simulates such a room, and prints what each computer saw.

## Running it
    stet build
    tmp/main run examples/final.txt --seed 2
    tmp/main invent --computers 8 --events 500 --faults 20 | tmp/main run --summary

`run` plays a script, and `invent` prints a random one. The same script and `--seed` always give
the same output. Here is part of [the first run's](examples/final.out), in which pc3 is cut off:

    pc2
          0 ms  starts
         27 ms  joins ring 1/pc1: pc1 pc2 pc3
        103 ms  delivers #1 from pc1: The final begins
        109 ms  marks #1 safe
        352 ms  settles ring 1/pc1 among pc1 pc2
        352 ms    delivers #2 from pc3: Ann takes the first round
        352 ms    delivers #3 from pc2: Bo calls a timeout
        352 ms  leaves ring 1/pc1, with #2 #3 unconfirmed
        352 ms  joins ring 2/pc1: pc1 pc2

A ring is named by its number and its leader, and numbers its messages from 1. An *unconfirmed*
message was delivered, but the ring ended before the token showed that every member held it.

The output ends with an audit of the run. The exit code is 0 if every rule held, 1 if one was
broken, 2 for a bad script or option, and 3 if output was lost.

## Scripts
The first line is `computers N`, which makes pc1 to pcN. Each other line is a time in milliseconds
and an action. Lines that begin with `#` are comments.

| Line | What happens |
|-|-|
| `100 post pc1 Ann wins` | pc1 has an event to tell everyone |
| `200 lose-token` | Every ring loses its token for good, and has to re-form |
| `300 crash pc2` | pc2 goes off, and forgets all but its ring number |
| `400 restart pc2` | pc2 starts again |
| `500 split pc1 pc2 \| pc3` | The room splits. Any computers that aren't listed form one more side |
| `600 heal` | The split ends |
| `700 loss 20%` | From now on, each receiver misses this share of packets, tokens included |
| `800 delay 10` | From now on, a packet takes from 1 ms up to this. It's 3 at first |

## What's proved, and what's tested
Proved, whatever packets a computer is given:
- Two computers never deliver the same pair of numbered messages in opposite orders, even across
  splits and restarts.
- While a ring runs, a computer marks a message safe only if it has delivered it, and that ring's
  token shows that every other member holds it. The token that it passes on says just what it has
  delivered, and shows no more of the others than the token that it got.
- Between deliveries from two rings, a computer has settled the first or has restarted, and it never
  goes back to an earlier ring. Settling delivers or gives up each leftover in the survivors' plan.
- That plan never gives up a message that a survivor reported as delivered. If a member is gone, it
  calls nothing safe beyond what a survivor reported as safe.

Audited at the end of every run, and tested under generated faults, but not proved:
- Every member really held each message before it was marked safe, leftovers included.
- Computers that move together from one ring to the next have delivered the same messages on it.
- Only posted events are delivered, once each, and in one order when compared by event and not by
  number.

Only tested: that rings form and merge once the faults stop, that a computer's own events get
delivered, that each sender's events keep their order, and the network, scripts, audit and printing.

## The code
[src/node.stet](src/node.stet) has the rules that one computer follows, and is the place to start.
It uses `gather` to agree on members, `token` to pass the token, `recovery` and `settlement` to
finish an old ring, `ordering` to run a new one, and `ledger` for its messages and deliveries.
`lounge` and `network` are the simulator.

A million events among 5 computers take about 2 seconds. A room of 100 takes about a second, and
one of 400 over a minute.
