// One computer's messages, and its journal of what it has delivered. Only this module can write
// the journal, so the claims here hold whatever the rest of the protocol or the network does.
import ./ring { Computer, Message, Millis, Ring, RingId, Stamp }

// What a computer tells its user.
pub type Notice =
  | started
  | delivered(Message)
  | safe(first: Int, last: Int)  // Every member of the ring holds these messages.

// `ring` is the ring that the computer was on.
pub data Entry { at: Millis, ring: RingId, notice: Notice }

pub type Ledger {
  pub readonly journal: List<Entry>,
  pub readonly ring: Ring,
  pub readonly delivered: Int = 0,  // Every message of this ring up to here has been delivered.
  pub readonly safe: Int = 0,       // Every message of this ring up to here has been marked safe.
  held: Map<Int, Message> = Map(),  // This ring's messages that aren't safe yet, by number.
}
  claim 0 <= @safe <= @delivered
  claim every number, message in @held { message.stamp == Stamp { ring: @ring.id, number } }
  claim is_in_order(@journal)
  claim every entry in @journal { is_behind(entry, @ring.id, @delivered, @safe) }

// The one order that all computers follow: by ring, and then by the number within the ring.
spec fn precedes(first: Stamp, second: Stamp) -> Bool {
  first.ring.number < second.ring.number
    or (first.ring == second.ring and first.number < second.number)
}

spec fn may_follow(earlier: Entry, later: Entry) -> Bool {
  if earlier.notice is :delivered(first) and later.notice is :delivered(second) {
    precedes(first.stamp, second.stamp)
  } else {
    true
  }
}

spec fn is_in_order(journal: [Entry]) -> Bool {
  every j in 0..journal.size {
    every i in 0..j { may_follow(journal[i], journal[j]) }
  }
}

// Whether an entry goes no further than a ledger that has got this far.
spec fn is_behind(entry: Entry, ring: RingId, delivered: Int, safe: Int) -> Bool {
  is_earlier = entry.ring.number < ring.number
  (is_earlier or entry.ring == ring) and match entry.notice {
    :delivered(message) =>
      message.stamp.ring == entry.ring and (is_earlier or message.stamp.number <= delivered)
    :safe(_, last) => is_earlier or last <= safe
    else => true
  }
}

// Two computers never deliver the same pair of messages in opposite orders.
pub proof fn orders_agree(one: Ledger, other: Ledger, a: Message, b: Message) {
  claim not (delivers_in_turn(one.journal, a, b) and delivers_in_turn(other.journal, b, a))
}

spec fn delivers_in_turn(journal: [Entry], first: Message, second: Message) -> Bool {
  any j in 0..journal.size {
    journal[j].notice == :delivered(second)
      and any i in 0..j { journal[i].notice == :delivered(first) }
  }
}

pub fn Ledger.new(now: Millis, take ring: Ring) -> Ledger {
  Ledger { journal: [Entry { at: now, ring: ring.id, notice: :started }], ring }
}

pub fn Ledger.holds(self, stamp: Stamp) -> Bool {
  stamp.ring == @ring.id and (stamp.number <= @delivered or @held.has(stamp.number))
}

// The messages of this ring up to `last` that haven't arrived.
pub fn Ledger.missing(self, last: Int) -> List<Stamp> {
  var stamps = List<Stamp>()
  for number in @delivered + 1..=last {
    if not @held.has(number) { stamps.push(Stamp { ring: @ring.id, number }) }
  }

  stamps
}

// Returns the requested messages that this computer can send again, and crosses them off.
pub fn Ledger.answer(self, edit requests: Set<Stamp>) -> List<Message> {
  var found = List<Message>()
  for stamp in requests {
    if stamp.ring == @ring.id and @held.get(stamp.number) is some(message) { found.push(message) }
  }

  for message in found { requests.swap_remove(message.stamp) }
  found
}

// Keeps a message of this ring until its turn comes. Copies and other rings' messages are ignored.
pub fn Ledger.store(edit self, message: Message) {
  if message.stamp.ring == @ring.id and not @holds(message.stamp) {
    @held[message.stamp.number] = message
  }
}

// Delivers messages in order, as far as the first one that's missing.
pub fn Ledger.deliver_ready(edit self, now: Millis) {
  while @held.has(@delivered + 1) { @deliver_next(now) }
}

fn Ledger.deliver_next(edit self, now: Millis) {
  message = @held.get(@delivered + 1) else panic("a message is delivered only once it's held")
  @journal.push(Entry { at: now, ring: @ring.id, notice: :delivered(message) })
  @delivered += 1
}

// Marks as safe the messages that the token shows every member to hold. For each member that the
// token has visited, `held_through` has the number up to which that member lacks nothing.
pub fn Ledger.mark_safe(edit self, now: Millis, held_through: Map<Computer, Int>) {
  claim @safe == old @safe or all_hold(@ring.members, held_through, @safe)

  // Nothing more could have been marked.
  claim @safe == @delivered or not all_hold(@ring.members, held_through, @safe + 1)

  var last = @delivered
  for member in @ring.members { last = min(last, held_through.get(member) else 0) }
  @mark_safe_through(now, last)
}

pub spec fn all_hold(members: [Computer], held_through: Map<Computer, Int>, number: Int) -> Bool {
  every member in members { held_through.get(member) is some(held) and number <= held }
}

// Nobody will ask for a safe message again, so it's dropped.
fn Ledger.mark_safe_through(edit self, now: Millis, last: Int) {
  require last <= @delivered

  if last <= @safe { return }
  @journal.push(Entry { at: now, ring: @ring.id, notice: :safe(@safe + 1, last) })
  @held.retain((number, _) => number > last)
  @safe = last
}
