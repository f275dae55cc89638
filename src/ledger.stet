// One computer's messages, and its journal of what it has delivered. Only this module can write
// the journal, so the claims here hold whatever the rest of the protocol or the network does.
import ./ring { Computer, Message, Millis, Ring, RingId, Stamp }

// What a computer tells its user.
pub type Notice = started | delivered(Message)

// `ring` is the ring that the computer was on.
pub data Entry { at: Millis, ring: RingId, notice: Notice }

pub type Ledger {
  pub readonly journal: List<Entry>,
  pub readonly ring: Ring,
  pub readonly delivered: Int = 0,  // Every message of this ring up to here has been delivered.
  held: Map<Int, Message> = Map(),  // This ring's messages, by number.
}
  claim every number, message in @held { message.stamp == Stamp { ring: @ring.id, number } }
  claim is_in_order(@journal)
  claim every entry in @journal { is_behind(entry, @ring.id, @delivered) }

// The one order that all computers follow: by ring, and then by the number within the ring.
spec fn precedes(first: Stamp, second: Stamp) -> Bool {
  first.ring.number < second.ring.number
    or (first.ring == second.ring and first.number < second.number)
}

spec fn may_follow(earlier: Entry, later: Entry) -> Bool {
  if earlier.notice is :delivered(first) and later.notice is :delivered(second) {
    precedes(first.stamp, second.stamp)
  } else {
    true
  }
}

spec fn is_in_order(journal: [Entry]) -> Bool {
  every j in 0..journal.size {
    every i in 0..j { may_follow(journal[i], journal[j]) }
  }
}

// Whether an entry could have been written by the time that `ring` had delivered up to `delivered`.
spec fn is_behind(entry: Entry, ring: RingId, delivered: Int) -> Bool {
  (entry.ring == ring or entry.ring.number < ring.number)
    and if entry.notice is :delivered(message) {
      message.stamp.ring == entry.ring and (entry.ring != ring or message.stamp.number <= delivered)
    } else {
      true
    }
}

// Two computers never deliver the same pair of messages in opposite orders.
pub proof fn orders_agree(one: Ledger, other: Ledger, a: Message, b: Message) {
  claim not (delivers_in_turn(one.journal, a, b) and delivers_in_turn(other.journal, b, a))
}

spec fn delivers_in_turn(journal: [Entry], first: Message, second: Message) -> Bool {
  any j in 0..journal.size {
    journal[j].notice == :delivered(second)
      and any i in 0..j { journal[i].notice == :delivered(first) }
  }
}

pub fn Ledger.new(now: Millis, take ring: Ring) -> Ledger {
  Ledger { journal: [Entry { at: now, ring: ring.id, notice: :started }], ring }
}

pub fn Ledger.holds(self, stamp: Stamp) -> Bool {
  stamp.ring == @ring.id and (stamp.number <= @delivered or @held.has(stamp.number))
}

// Keeps a message of this ring until its turn comes. Copies and other rings' messages are ignored.
pub fn Ledger.store(edit self, message: Message) {
  if message.stamp.ring == @ring.id and not @holds(message.stamp) {
    @held[message.stamp.number] = message
  }
}

// Delivers messages in order, as far as the first one that's missing.
pub fn Ledger.deliver_ready(edit self, now: Millis) {
  while @held.has(@delivered + 1) { @deliver_next(now) }
}

fn Ledger.deliver_next(edit self, now: Millis) {
  message = @held.get(@delivered + 1) else panic("a message is delivered only once it's held")
  @journal.push(Entry { at: now, ring: @ring.id, notice: :delivered(message) })
  @delivered += 1
}
