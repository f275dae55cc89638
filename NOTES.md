# Notes

## Open questions about the spec
**Is "the room" in rule 19 just the computers that are on?** It's taken to be. A restarted computer
can't hear of rings that only computers which are off know about. So if pc1 and pc2 play on without
pc3 and then both crash, what pc3 posts after its restart may still go before their events.

## Rules that must always hold
1. Two computers never deliver the same pair of messages in opposite orders, however long they wait.
2. A message is marked safe only after the token shows that all members hold it, however long that
   takes.
3. Leftovers from an old ring are settled before any new ring's messages.
4. Computers that move together from one ring to the next have delivered the same messages on it.
5. No computer delivers an event twice, or one that nobody posted.
6. Once the faults stop, computers that can reach each other end up on one ring, and each has
   delivered every event that was posted at it while it was on. With up to 40 computers, a `delay`
   of up to 100 and no loss, they're on that ring within 60,000 ms of the last fault or change of
   delay, the ring stays, and the run comes to rest however early its last line is.
7. An event gets at most one number, and a ring never gives one number to two events.
8. If a computer settles a ring among some others, each of them delivers all that it delivered on
   that ring, unless that one crashes first.
9. At `delay 3`, in a room that was always fast or has been for 60,000 ms, a new ring follows a lost
   token, a crash or a split in at most twice the time that fixed timers take. For a crash, they
   take about 280 ms with 5 computers, and 1,150 ms with 40.
10. A record only grows, even through a crash. It holds all that its computer has delivered or
    learned, and only events that somebody delivered, once each.
11. Two records never have a pair of events in opposite orders, and none contradicts any computer's
    order of delivery.
12. A computer learns only while its ring is running. It never learns an event that it has, or
    delivers one that it has learned. Learning marks nothing safe.
13. Once the faults stop, computers that are on and can reach each other end up with the same
    record.
14. A packet carries at most 50 events.
15. Live events don't wait for catching up. With 12 computers at `delay 3` and no loss, one that
    missed 10,000 events has them within 10,000 ms of joining the ring. Meanwhile, at ten posts a
    second, each is delivered everywhere within 100 ms.
16. A million events without faults take at most twice as long to simulate as they did before
    computers kept records.
17. Each computer's events keep the order in which they were posted, in deliveries and in records.
18. No crash loses an event that was posted at a computer that was on. It has been delivered, or its
    computer still has it.
19. When one computer restarts in a room that's at rest, with no split, no loss and a `delay` of at
    most 100, what it posts next comes after all that the room has delivered, in every record.

## Other rules that a user would notice
- A message is delivered first, as soon as all those before it are, and is marked safe later.
- "Every ring member" means the ring that numbered the message. If one of them is gone before the
  token shows that it holds the message, the message is settled as "unconfirmed", and is never
  marked safe. One computer may mark a message safe that another lists as unconfirmed.
- Both sides of a split carry on, with no need for a majority. Each learns what it missed once
  they're on one ring again.
- Computers on one ring give each other whatever their records lack, whoever posted it and however
  they came by it. That includes an unconfirmed message, and one that the learner gave up.
- Only events of earlier rings are learned. Those of the ring that's running are delivered.
- Catching up suffers the same loss, delay and splits as all else. If a fault interrupts it, what
  was learned stays.
- A computer asks one member at a time, and gets up to 50 events for each round trip. So 10,000 take
  about a second at `delay 3`, and about 30 at `delay 300`.
- A computer sends at most four events on each turn with the token, and none until every member has
  joined the ring. Waiting events carry over to the next ring.
- Waiting events are on disk, and outlast any number of crashes. After a restart they go out ahead
  of later posts, on whichever ring the computer joins, even a ring of one. Each is still one post.
- A computer doesn't list what it delivers on restarting as unconfirmed. It skips the other
  computers' messages in between, and learns them later if anybody delivered them.
- A room can come to rest while a computer that has kept events is off. The summary counts them
  among those that nobody delivered. One that another computer delivered isn't counted or listed.
- An event that's posted at a computer that's off is lost. The summary counts it as undelivered.
- Crashing a computer that's off does nothing. Restarting one that's on crashes it first.
- A leftover that no survivor holds is given up. So is any later one whose sender is gone, since it
  may be a reply to the lost one. The survivors' own messages are always delivered.
- If the next ring breaks while the old one is being settled, a computer that was ready to settle
  still delivers all that it was ready to, even if a sender has since gone or has settled first. So
  do those that it then settles with. It may deliver more, if a missing message turns up.
- If every member survives into the next ring, its token shows that all hold the leftovers, and
  they're marked safe. If that token is lost too, some computers may leave them unconfirmed.
- Each computer pings the others once a second, and goes by the slowest round trip of its last 20
  pings. It isn't told the `delay`, so a sudden slowdown may break a ring. A restart forgets them.
- A token is sent again every 10 ms. It's given up after 50 ms plus 10 ms for each member or, if
  that's longer, 50 ms plus a round trip plus half of one for each member.
- The limits, as measured with up to 40 computers. At `delay 100`, the lasting ring usually takes
  under 4 seconds, and the worst of thousands of random scripts took 19. At `delay 300` the worst
  took 33, at 500 a few take over a minute, and at 1,000 a third do, or never get there.
- Loss doesn't lengthen the timeouts. At `delay 3`, rings keep breaking from 20% loss with 3
  computers, and from 30% with 40, which seldom form one at 60%. At `delay 100` they last up to 50%.
- With no faults, 200 computers come to rest after 32 seconds at `delay 100`, and 120 at 1,000.
- A script's lines may be in any order, and those with the same time happen in the order written. A
  split replaces the one before it. Numbers have to fit in 32 bits, and a `delay` is at most 5000.
- After the last line, a run goes on until the room is at rest: each side is one ring, with one
  record and nothing left to send or to mark safe. It doesn't wait to see whether `loss` or `delay`
  would break that ring later. If no event reaches any computer for 90 seconds, live or by learning,
  it stops and says so. From 86 computers up, it waits 5 seconds plus one for each. Stopping isn't a
  broken rule, so the exit code is still 0.
- Idle time is simulated in full, and a script's times have no limit but their 32 bits.
- An invented script ends by restarting crashed computers and mending the network.
- In an event's text, control characters, line and paragraph separators, and direction overrides,
  embeddings and isolates are shown as U+FFFD. The direction marks U+200E, U+200F and U+061C are
  printed as posted.
