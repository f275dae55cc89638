// How a computer gets the events of earlier rings that it missed. Once its ring runs, it asks each
// other member in turn for whatever its record lacks, until that member has no more to give. The
// token plays no part in this, so live events don't wait for it.
//
// Members learn only from each other, so one round of them all finds everything that the ring has.
import ./ledger { Ledger }
import ./record { Span }
import ./ring { Computer, Message, Millis, Ring, RingId }
import ./timing { resend_interval }

const events_per_gift = 50

// `outline` says what the sender's record has.
pub data Ask { ring: RingId, sender: Computer, outline: List<Span> }

// The first of the messages that an ask lacked. One that isn't full has them all.
pub data Gift { ring: RingId, sender: Computer, messages: List<Message> }

pub type CatchUp {
  givers: List<Computer> = [],  // The members that may have more to give. The last is being asked.
  next_ask: Millis = 0,
}

pub fn CatchUp.idle() -> CatchUp { CatchUp {} }

// It goes backward round the ring. So it starts with the member that has just passed it the token,
// and no two members start with the same one.
pub fn CatchUp.new(me: Computer, ring: Ring) -> CatchUp {
  later = ring.members.filter(member => member > me)
  CatchUp { givers: later + ring.members.filter(member => member < me) }
}

// Says which member to ask now, if any.
pub fn CatchUp.tick(edit self, now: Millis) -> Computer? {
  giver = try @givers.last()
  if now < @next_ask { return none }
  @next_ask = now + resend_interval
  giver
}

pub fn Ask.new(me: Computer, ledger: Ledger) -> Ask {
  Ask { ring: ledger.ring.id, sender: me, outline: ledger.record.outline() }
}

// This ring's own messages come last in a record. They're left out, since the token sees to them.
pub fn Ask.answer(self, me: Computer, ledger: Ledger) -> Gift? {
  if @ring != ledger.ring.id { return none }
  var messages = ledger.record.missing_from(@outline, events_per_gift)
  messages.retain(message => message.stamp.ring != @ring)
  Gift { ring: @ring, sender: me, messages }
}

pub fn CatchUp.accept(edit self, now: Millis, gift: Gift, edit ledger: Ledger) {
  if gift.ring != ledger.ring.id { return }
  had = ledger.record.size
  for message in gift.messages { ledger.learn(now, message) }

  // Only a gift that gets it further prompts the next ask, or copies would multiply.
  if ledger.record.size > had { @next_ask = now }
  if gift.messages.size < events_per_gift and @givers.last() == gift.sender {
    _ = @givers.pop()
    @next_ask = now
  }
}
