// How a computer gets the events of earlier rings that it missed. Once its ring runs, it asks each
// other member in turn for whatever its record lacks, until that member has no more to give. The
// token plays no part in this, so live events don't wait for it.
//
// Members learn only from each other, so one round of them all finds everything that the ring has.
import ./ledger { Ledger, goes_on_from, has_no_gap, has_shown, knows_no_more, still_holds }
import ./record { Span }
import ./ring { Computer, Message, Millis, Ring, RingId }
import ./timing { resend_interval }

const events_per_gift = 50

// `outline` says what the sender's record has, from the ring number `since` on.
pub data Ask { ring: RingId, sender: Computer, since: Int, outline: List<Span> }

// The asker has all the sender's events from before the ring number `since`. `messages` are the
// first that it lacks, unless its outline didn't go back that far.
pub data Gift { ring: RingId, sender: Computer, since: Int, messages: List<Message> }

pub type CatchUp {
  givers: List<Computer> = [],  // The members that may have more to give. The last is being asked.
  since: Int = 0,               // How far back its asks go.
  next_ask: Millis = 0,
  // For each computer, the ring number below which it has been seen to have all of our record, so
  // that each new ring needn't compare the whole tournament again.
  shared_below: Map<Computer, Int> = Map(),
}

pub fn CatchUp.new() -> CatchUp { CatchUp {} }

// It goes backward round the ring. So it starts with the member that has just passed it the token,
// and no two members start with the same one.
pub fn CatchUp.begin(edit self, me: Computer, ring: Ring) {
  @givers = ring.members.filter(member => member > me) + ring.members.filter(member => member < me)
  @since = ring.id.number
  @next_ask = 0
}

// Says which member to ask now, if any.
pub fn CatchUp.tick(edit self, now: Millis) -> Computer? {
  giver = try @givers.last()
  if now < @next_ask { return none }
  @next_ask = now + resend_interval
  giver
}

pub fn CatchUp.ask(self, me: Computer, ledger: Ledger) -> Ask {
  Ask { ring: ledger.ring.id, sender: me, since: @since, outline: ledger.record.outline(@since) }
}

pub fn CatchUp.answer(edit self, ask: Ask, me: Computer, ledger: Ledger) -> Gift? {
  claim if result is some(gift) {
    gift.messages.size <= events_per_gift
      and every message in gift.messages { has_shown(message, ledger.journal) }
  }

  ring = ledger.ring.id
  if ask.ring != ring { return none }
  edit since = @shared_below.get_or_insert(ask.sender, 0)
  if ask.since > since { return Gift { ring, sender: me, since, messages: [] } }

  // This ring's own messages come last in a record. They're left out, since the token sees to them.
  var messages = ledger.record.missing_from(ask.outline, since, events_per_gift)
  messages.retain(message => message.stamp.ring != ring)
  since = messages.first()?.stamp.ring.number else ring.number
  Gift { ring, sender: me, since, messages }
}

// Only a gift that gets it further prompts the next ask, or copies would multiply.
pub fn CatchUp.accept(edit self, now: Millis, gift: Gift, edit ledger: Ledger) {
  claim just_learns(
    if gift.ring == ledger.ring.id { gift.messages } else { [] },
    old ledger,
    ledger,
  )

  if gift.ring != ledger.ring.id { return }
  had = ledger.record.size
  for message in gift.messages { ledger.learn(now, message) }

  // The others may lack what it has just learned.
  if ledger.record.size > had {
    for _, edit number in @shared_below { number = min(number, gift.since) }
    @next_ask = now
  }

  if gift.since < @since {
    @since = gift.since
    @next_ask = now
  } else if gift.since == gift.ring.number and @givers.last() == gift.sender {
    _ = @givers.pop()
    @next_ask = now
  }
}

// Learning isn't delivering, and marks nothing safe.
spec fn just_learns(given: [Message], before: Ledger, after: Ledger) -> Bool {
  goes_on_from(before, after)
    and (every at in before.journal.size..after.journal.size {
      after.journal[at].notice is :learned(message) and given.has(message)
    })
    and knows_no_more(before, after)
    and still_holds(before, after)
    and (if has_no_gap(before) { has_no_gap(after) })
    and after.ring == before.ring
    and after.safe == before.safe
}
