# Notes

## Open questions about the spec
- **How slow a network must it cope with?** Here the timers are fixed, and suit a few milliseconds.
  With 40 computers and a `delay` of 25, no ring ever runs, and nothing is delivered. The timers
  could instead follow the script's `delay`, or grow each time that a ring breaks.

## Rules that must always hold
1. Two computers never deliver the same pair of messages in opposite orders.
2. A message is marked safe only after the token shows that all members hold it.
3. Leftovers from an old ring are settled before any new ring's messages.
4. Computers that move together from one ring to the next have delivered the same messages on it.
5. No computer delivers an event twice, or one that nobody posted.
6. Once the faults stop, computers that can reach each other end up on one ring, and each has
   delivered every event that it posted since it last started.
7. An event gets at most one number, and a ring never gives one number to two events.
8. If a computer settles a ring among some others, each of them delivers all that it delivered on
   that ring, unless that one crashes first.

## Other rules that a user would notice
- A message is delivered first, as soon as all those before it are, and is marked safe later.
- "Every ring member" means the ring that numbered the message. If one of them is gone before the
  token shows that it holds the message, the message is settled as "unconfirmed", and is never
  marked safe. One computer may mark a message safe that another lists as unconfirmed.
- Both sides of a split carry on, with no need for a majority. Neither is told later what it missed.
- A computer sends at most four events on each turn with the token, and none until every member has
  joined the ring. Waiting events carry over to the next ring, but a crash loses them.
- An event that's posted at a computer that's off is lost. The summary counts it as undelivered.
- Crashing a computer that's off does nothing. Restarting one that's on crashes it first.
- A leftover that no survivor holds is given up. So is any later one whose sender is gone, since it
  may be a reply to the lost one. The survivors' own messages are always delivered.
- If the next ring breaks while the old one is being settled, a computer that was ready to settle
  still delivers all that it was ready to, even if a sender has since gone or has settled first. So
  do those that it then settles with. It may deliver more, if a missing message turns up.
- If every member survives into the next ring, its token shows that all hold the leftovers, and
  they're marked safe. If that token is lost too, some computers may leave them unconfirmed.
- A token is sent again every 10 ms, and is given up after 50 ms plus 10 ms for each member. The
  timers don't adapt, so rings keep breaking from 30 or 40% loss, or from a `delay` of about 35 with
  3 computers and about 20 with 10 or more. A little beyond that, a large room forms no ring at all.
- A script's lines may be in any order, and those with the same time happen in the order written. A
  split replaces the one before it. Numbers have to fit in 32 bits.
- After the last line, a run goes on until the room is at rest: each side is one ring, with nothing
  left to send or to mark safe. It doesn't wait to see whether `loss` or `delay` would break that
  ring later. If no event reaches any computer for 100 token timeouts, it stops and says so. That
  isn't a broken rule, so the exit code is still 0.
- Idle time is simulated in full, and a script's times have no limit but their 32 bits.
- An invented script ends by restarting crashed computers and mending the network.
- Control characters in an event's text are shown as U+FFFD.
