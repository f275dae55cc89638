# Notes

## Open questions about the spec
- **Is a message delivered before it's safe?** The spec speaks of both. Here a message is delivered
  as soon as all those before it are, and is marked safe later.
- **Can a leftover be safe when the ring has lost a member?** Here "every ring member" means the
  ring that numbered the message. If one of them is gone before the token shows that it holds the
  message, the message is settled as "unconfirmed", and is never marked safe. Totem would call it
  safe among the survivors.
- **Do both sides of a split carry on?** Here they do, as in Totem, with no need for a majority.
  Neither side is told later what the other delivered meanwhile.

## Rules that must always hold
1. Two computers never deliver the same pair of messages in opposite orders.
2. A message is marked safe only after the token shows that all members hold it.
3. Leftovers from an old ring are settled before any new ring's messages.
4. Computers that move together from one ring to the next have delivered the same messages on it.
5. No computer delivers an event twice, or one that nobody posted.
6. Once the faults stop, computers that can reach each other end up on one ring, and each has
   delivered every event that it posted since it last started.
