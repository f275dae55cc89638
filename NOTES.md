# Notes
There are no open questions about the spec.

## Rules that must always hold
1. Events have one order. No two computers' deliveries or records have a pair of events in opposite
   orders, and no record contradicts any computer's order of delivery, whatever the timeouts.
2. Each computer's events stay in the order in which they were posted, in deliveries and in records.
3. An event gets at most one number, and a ring never gives one number to two events. No computer
   delivers an event twice, or one that nobody posted.
4. A message is marked safe only after the token shows that all members hold it, however long that
   takes.
5. Leftovers from an old ring are settled before any new ring's messages.
6. Survivors agree. If a computer settles a ring among some others, each of them delivers all that
   it delivered on that ring, unless that one crashes first. So computers that move together from
   one ring to the next have delivered the same messages on it.
7. No crash loses an event that was posted at a computer that was on. It has been delivered, or its
   computer still has it.
8. A record only grows, even through a crash. It holds all that its computer has delivered or
   learned, and only events that somebody delivered, once each.
9. A computer learns only while its ring is running. It never learns an event that it has, or
   delivers one that it has learned. Learning marks nothing safe.
10. A packet carries at most 50 events.
11. Once the faults stop, computers that are on and can reach each other end up on one ring, with
    the same record, and each has delivered every event that was posted at it while it was on. With
    up to 40 computers, a `delay` of up to 100 and no loss, they're on that ring within 60,000 ms of
    the last fault or change of delay, the ring stays, and the run comes to rest however early its
    last line is.
12. When one computer restarts in a room that's at rest, with no split, no loss and a `delay` of at
    most 100, what it posts next comes after all that the room has delivered, in every record. Here
    "the room" is the computers that are on.
13. At `delay 3`, in a room that was always fast or has been for 60,000 ms, a new ring follows a
    crash or a split within about 560 ms with 5 computers, and 2,300 ms with 40. It follows a lost
    token within about 240 ms with 5, and 1,200 ms with 40. Other sizes are in line with those, at
    about 50 ms a computer for a crash or a split, and 28 for a lost token.
14. Live events don't wait for catching up. With 12 computers at `delay 3` and no loss, one that
    missed 10,000 events has them within 10,000 ms of joining the ring. Meanwhile, at ten posts a
    second, each is delivered everywhere within 100 ms.
15. A million events among 5 computers, without faults, take at most 10 seconds to simulate, on the
    machine that README.md's times come from.

## Other rules that a user would notice
### Delivering and marking safe
- A computer sends at most four events on each turn with the token, and none until every member has
  joined the ring.
- Waiting events outlast any number of rings and crashes. They go out on whichever ring the computer
  joins, even a ring of one, and each is still one post.
- A message is delivered first, as soon as all those before it are, and is marked safe later.
- "Every ring member" means the ring that numbered the message. If one of them is gone before the
  token shows that it holds the message, the message is settled as "unconfirmed", and is never
  marked safe. One computer may mark a message safe that another lists as unconfirmed.

### Settling a ring
- A leftover that no survivor holds is given up. So is any later one whose sender is gone, since it
  may be a reply to the lost one. The survivors' own messages are always delivered.
- If the next ring breaks while the old one is being settled, a computer that was ready to settle
  still delivers all that it was ready to, even if a sender has since gone or has settled first. So
  do those that it then settles with. It may deliver more, if a missing message turns up.
- If every member survives into the next ring, its token shows that all hold the leftovers, and
  they're marked safe. If that token is lost too, some computers may leave them unconfirmed.

### Catching up
- Computers on one ring give each other whatever their records lack, whoever posted it and however
  they came by it. That includes an unconfirmed message, and one that the learner gave up.
- Only events of earlier rings are learned. Those of the ring that's running are delivered.
- A computer asks one member at a time. Catching up suffers the same loss, delay and splits as all
  else, and if a fault interrupts it, what was learned stays.

### Crashes
- Crashing a computer that's off does nothing. Restarting one that's on crashes it first.
- A computer doesn't list what it delivers on restarting as unconfirmed. It skips the other
  computers' messages in between, and learns them later if anybody delivered them.
- A room can come to rest while a computer that has kept events is off. The summary counts them
  among those that nobody delivered. One that another computer delivered isn't counted or listed.

### Timeouts
- Each computer pings the others once a second, and goes by the slowest round trip of its last 20
  pings. It isn't told the `delay`, so a sudden slowdown may break a ring. A restart forgets them.
- A token is sent again every 10 ms. It's given up after 50 ms plus 10 ms for each member or, if
  that's longer, 50 ms plus a round trip plus half of one for each member.

### Scripts and output
- A script's lines may be in any order, and those with the same time happen in the order written. A
  split replaces the one before it.
- After the last line, a run goes on until the room is at rest: each side is one ring, with one
  record and nothing left to send or to mark safe. It doesn't wait to see whether `loss` or `delay`
  would break that ring later. If no event reaches any computer for 90 seconds, live or by learning,
  it stops and says so. From 86 computers up, it waits 5 seconds plus one for each. Stopping isn't a
  broken rule, so the exit code is still 0.
- An invented script ends by restarting crashed computers and mending the network.
- In an event's text, control characters, line and paragraph separators, and direction overrides,
  embeddings and isolates are shown as U+FFFD. The direction marks U+200E, U+200F and U+061C are
  printed as posted.
