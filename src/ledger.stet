// One computer's messages, its journal of what it has shown, and its record. Only this module can
// write them, so the claims here hold whatever the rest of the protocol or the network does.
import ./record { Record, is_in_stamp_order }
import ./ring { Computer, Message, Millis, Ring, RingId, Stamp }
import ./settlement { Report, Settlement }

// What a computer tells its user.
pub type Notice =
  | started
  | crashed
  | joined(members: List<Computer>)
  | delivered(Message)
  | learned(Message)                     // An earlier ring's message that it had missed.
  | safe(first: Int, last: Int)          // Every member of the ring holds these messages.
  | settling(survivors: List<Computer>)  // The ring has ended, and its leftovers come next.
  | given_up(number: Int)
  | settled(unconfirmed: List<Int>)  // These were delivered, but will never be marked safe.

// `ring` is the ring that the computer was on.
pub data Entry { at: Millis, ring: RingId, notice: Notice }

// Whether a restart is delivering a message of the ring that the computer crashed out of. Any other
// delivery is made on the message's own ring, but a restart has already begun a new one.
spec fn is_restart_delivery(entry: Entry) -> Bool {
  entry.notice is :delivered(message) and message.stamp.ring != entry.ring
}

pub type Ledger {
  pub readonly journal: List<Entry>,
  pub readonly record: Record,
  pub readonly ring: Ring,
  pub readonly delivered: Int = 0,  // Every message of this ring up to here is delivered.
  pub readonly safe: Int = 0,       // Every message of this ring up to here has been marked safe.
  held: Map<Int, Message> = Map(),  // This ring's messages that aren't safe yet, by number.
  // Leftovers that it must deliver, whoever it settles with.
  pub readonly promised: Set<Int> = Set(),
}
  claim 0 <= @safe <= @delivered
  claim every number, message in @held { message.stamp == Stamp { ring: @ring.id, number } }
  claim is_in_order(@journal)
  claim every i in 1..@journal.size { may_come_next(@journal[i - 1], @journal[i]) }
  claim @journal.last() is some(latest) and latest.ring == @ring.id
  claim every entry in @journal { is_behind(entry, @ring.id, @delivered, @safe) }
  claim matches_journal(@record, @journal)
  claim shows_each_once(@journal)
  claim every method except [learn] { learns_only([], old self, self) }
  claim every method { goes_on_from(old self, self) }
  claim every method { still_holds(old self, self) }
  claim every pub method {
    if has_no_gap(old self) { has_no_gap(self) }
  }

// What has been shown is never changed or taken back.
pub spec fn goes_on_from(before: Ledger, after: Ledger) -> Bool {
  before.journal.is_prefix_of(after.journal)
    and every at in before.journal.size..after.journal.size {
      after.journal[at].ring == before.ring.id or after.journal[at].ring == after.ring.id
    }
}

// While it stays on a ring, it never comes to lack one of that ring's messages.
pub spec fn still_holds(before: Ledger, after: Ledger) -> Bool {
  every stamp: Stamp {
    if after.ring == before.ring and before.holds(stamp) { after.holds(stamp) }
  }
}

// The record has just what has been delivered or learned. So like the journal, it only grows.
pub spec fn matches_journal(record: Record, journal: [Entry]) -> Bool {
  opaque
  every message: Message { record.has(message) == has_shown(message, journal) }
}

pub spec fn has_shown(message: Message, journal: [Entry]) -> Bool {
  any entry in journal { message_in(entry) == message }
}

pub spec fn message_in(entry: Entry) -> Message? {
  if entry.notice is :delivered(message) | :learned(message) { message } else { none }
}

// A computer never learns a message that it has, or delivers one that it has learned.
pub spec fn shows_each_once(journal: [Entry]) -> Bool {
  opaque
  every j in 0..journal.size {
    every i in 0..j {
      if message_in(journal[i]) is some(first) and message_in(journal[j]) is some(second) {
        first.stamp != second.stamp
      }
    }
  }
}

pub spec fn learns_only(given: [Message], before: Ledger, after: Ledger) -> Bool {
  every at in before.journal.size..after.journal.size {
    if after.journal[at].notice is :learned(message) { given.has(message) }
  }
}

// Every message that's counted as delivered is in the journal. That's false only during `settle`.
pub spec fn has_no_gap(ledger: Ledger) -> Bool {
  every number in 1..=ledger.delivered { has_delivered(ledger, number) }
}

// Whether each of this ring's messages up to `last` has been delivered, or is waiting its turn.
pub spec fn holds_through(ledger: Ledger, last: Int) -> Bool {
  every number in 1..=last { has_delivered(ledger, number) or ledger.held.has(number) }
}

spec fn has_delivered(ledger: Ledger, number: Int) -> Bool {
  any entry in ledger.journal {
    entry.notice is :delivered(message)
      and message.stamp.ring == ledger.ring.id
      and message.stamp.number == number
  }
}

// The one order that all computers follow: by ring, and then by the number within the ring.
spec fn precedes(first: Stamp, second: Stamp) -> Bool {
  first.ring.number < second.ring.number
    or (first.ring == second.ring and first.number < second.number)
}

// A computer never goes back to an earlier ring, or to an earlier message.
spec fn may_follow(earlier: Entry, later: Entry) -> Bool {
  if earlier.notice is :delivered(first) and later.notice is :delivered(second) {
    precedes(first.stamp, second.stamp)
  } else {
    earlier.ring == later.ring or earlier.ring.number < later.ring.number
  }
}

// The only ways off a ring are to settle it and join another, or to start again after a crash.
// A restart's deliveries come straight after a start.
spec fn may_come_next(previous: Entry, next: Entry) -> Bool {
  (next.ring == previous.ring
      or next.notice is :started
      or (previous.notice is :settled(_) and next.notice is :joined(_)))
    and if is_restart_delivery(next) {
      previous.notice is :started or is_restart_delivery(previous)
    }
}

spec fn is_in_order(journal: [Entry]) -> Bool {
  every j in 0..journal.size {
    every i in 0..j { may_follow(journal[i], journal[j]) }
  }
}

// Whether an entry goes no further than a ledger that has got this far. What a restart delivers is
// from an earlier ring, like what's learned, so the counts for this ring don't cover it.
spec fn is_behind(entry: Entry, ring: RingId, delivered: Int, safe: Int) -> Bool {
  is_earlier = entry.ring.number < ring.number
  (is_earlier or entry.ring == ring) and match entry.notice {
    :delivered(message) if is_restart_delivery(entry) =>
      message.stamp.ring.number < entry.ring.number
    :delivered(message) => is_earlier or message.stamp.number <= delivered
    :learned(message) => message.stamp.ring.number < entry.ring.number
    :safe(_, last) => is_earlier or last <= safe
    else => true
  }
}

// Two computers never deliver the same pair of messages in opposite orders.
pub proof fn orders_agree(one: Ledger, other: Ledger, a: Message, b: Message) {
  claim not (delivers_in_turn(one.journal, a, b) and delivers_in_turn(other.journal, b, a))
}

spec fn delivers_in_turn(journal: [Entry], first: Message, second: Message) -> Bool {
  any j in 0..journal.size {
    journal[j].notice == :delivered(second)
      and any i in 0..j { journal[i].notice == :delivered(first) }
  }
}

// Between deliveries from two different rings, a computer has settled the first or has restarted,
// unless the first of them was itself part of a restart.
pub proof fn settles_between(ledger: Ledger, i: Int, j: Int) {
  require 0 <= i < j < ledger.journal.size

  claim if ledger.journal[i].notice is :delivered(first)
      and ledger.journal[j].notice is :delivered(second)
      and first.stamp.ring != second.stamp.ring {
    first.stamp.ring.number < second.stamp.ring.number
      and (is_restart_delivery(ledger.journal[i])
        or any k in i..j { ends_ring(ledger.journal, k, first.stamp.ring) })
  }

  finds_end(ledger.journal, i, j)
}

spec fn ends_ring(journal: [Entry], at: Int, ring: RingId) -> Bool {
  0 <= at < journal.size - 1
    and journal[at].ring == ring
    and (journal[at].notice is :settled(_) or journal[at + 1].notice is :started)
}

proof fn finds_end(journal: [Entry], i: Int, j: Int) {
  require 0 <= i <= j < journal.size
  require every k in 1..journal.size { may_come_next(journal[k - 1], journal[k]) }
  claim journal[j].ring == journal[i].ring
    or any k in i..j { ends_ring(journal, k, journal[i].ring) }

  if i < j { finds_end(journal, i, j - 1) }
}

// These four say whether a computer has a message:
//
//                    waiting its turn   delivered on this ring   delivered from an earlier one
//   is_undelivered   yes                no                       no
//   holds            yes                yes                      no
//   accounts_for     yes                yes                      yes
//   knows            yes                yes                      yes
//
// An event is "kept" only while its own computer has yet to deliver it. It's then in an undelivered
// message, or is still in the outbox.

pub spec fn is_undelivered(ledger: Ledger, message: Message) -> Bool {
  ledger.held.get(message.stamp.number) == message and message.stamp.number > ledger.delivered
}

// This goes by the stamp alone, and stays true once a safe message has been dropped from `held`.
pub fn Ledger.holds(self, stamp: Stamp) -> Bool {
  stamp.ring == @ring.id and (stamp.number <= @delivered or @held.has(stamp.number))
}

// It has delivered the message, or still may. This is for showing that no event is lost.
pub spec fn accounts_for(ledger: Ledger, message: Message) -> Bool {
  is_undelivered(ledger, message)
    or ledger.journal.any(entry => entry.notice == :delivered(message))
}

// This is for showing that no message is made up. So unlike `accounts_for`, it counts all that's in
// `held`, whatever its number, since any of that could be sent again.
pub spec fn knows(ledger: Ledger, message: Message) -> Bool {
  ledger.held.get(message.stamp.number) == message
    or ledger.journal.any(entry => entry.notice == :delivered(message))
}

pub spec fn knows_no_more(before: Ledger, after: Ledger) -> Bool {
  every message: Message {
    if knows(after, message) { knows(before, message) }
  }
}

pub fn Ledger.new(now: Millis, take ring: Ring) -> Ledger {
  Ledger {
    journal: [Entry { at: now, ring: ring.id, notice: :started }],
    record: Record.new(),
    ring,
  }
}

pub fn Ledger.is_all_safe(self) -> Bool { @held.is_empty() }

// The messages of this ring up to `last` that haven't arrived.
pub fn Ledger.missing(self, last: Int) -> List<Stamp> {
  claim every stamp in result {
    stamp.ring == @ring.id and @delivered < stamp.number <= last and not @held.has(stamp.number)
  }

  claim every number in @delivered + 1..=last {
    @held.has(number) or result.has(Stamp { ring: @ring.id, number })
  }

  var stamps = List<Stamp>()
  for number in @delivered + 1..=last {
    if not @held.has(number) { stamps.push(Stamp { ring: @ring.id, number }) }
  }

  stamps
}

// One sender's messages that are held and still wait their turn, in number order.
pub fn Ledger.undelivered_from(self, sender: Computer) -> List<Message> {
  claim every message: Message {
    result.has(message) == (message.sender == sender and is_undelivered(self, message))
  }

  claim is_in_stamp_order(result)

  last = @held.keys().max() else 0
  var found = List<Message>()
  for number in @delivered + 1..last + 1 {
    invariant is_in_stamp_order(found) and every message in found {
      message.sender == sender and is_undelivered(self, message) and message.stamp.number < number
    }

    invariant every done, message in @held {
      if @delivered < done < number and message.sender == sender { found.has(message) }
    }

    if @held.get(number) is some(message) and message.sender == sender { found.push(message) }
  }

  found
}

// Returns the requested messages that this computer can send again, and crosses them off.
pub fn Ledger.answer(self, edit requests: Set<Stamp>) -> List<Message> {
  claim every message in result { knows(self, message) }

  var found = List<Message>()
  for stamp in requests {
    if stamp.ring == @ring.id and @held.get(stamp.number) is some(message) { found.push(message) }
  }

  for message in found { requests.swap_remove(message.stamp) }
  found
}

// Holds a message of this ring until its turn comes. Copies and other rings' messages are ignored.
pub fn Ledger.store(edit self, message: Message) {
  claim every other: Message {
    if knows(self, other) { other == message or knows(old self, other) }
  }

  if message.stamp.ring == @ring.id and not @holds(message.stamp) {
    @held[message.stamp.number] = message
  }
}

// Delivers messages in order, as far as the first one that's missing.
pub fn Ledger.deliver_ready(edit self, now: Millis) {
  claim knows_no_more(old self, self)

  while @held.has(@delivered + 1) { @deliver_next(now) }
}

fn Ledger.deliver_next(edit self, now: Millis) {
  message = @held.get(@delivered + 1) else panic("a message is delivered only once it's held")
  @journal.push(Entry { at: now, ring: @ring.id, notice: :delivered(message) })
  _ = @record.add(message)
  @delivered += 1
}

// Adds a message that it missed to the record. Only an earlier ring's will do, since it may yet
// have to deliver any other.
pub fn Ledger.learn(edit self, now: Millis, message: Message) {
  claim knows_no_more(old self, self) and @safe == old @safe
  claim every at in old @journal.size..@journal.size { @journal[at].notice == :learned(message) }

  if message.stamp.ring.number < @ring.id.number and @record.add(message) {
    @journal.push(Entry { at: now, ring: @ring.id, notice: :learned(message) })
  }
}

// Marks as safe the messages that the token shows every member to hold. For each member that the
// token has visited, `held_through` has the number up to which that member lacks nothing.
pub fn Ledger.mark_safe(edit self, now: Millis, held_through: Map<Computer, Int>) {
  claim @safe == old @safe or all_hold(@ring.members, held_through, @safe)

  // Nothing more could have been marked.
  claim @safe == @delivered or not all_hold(@ring.members, held_through, @safe + 1)

  claim knows_no_more(old self, self)

  var last = @delivered
  for member in @ring.members { last = min(last, held_through.get(member) else 0) }
  @mark_safe_through(now, last)
}

pub spec fn all_hold(members: [Computer], held_through: Map<Computer, Int>, number: Int) -> Bool {
  every member in members { held_through.get(member) is some(held) and number <= held }
}

// Nobody will ask for a safe message again, so it's dropped.
fn Ledger.mark_safe_through(edit self, now: Millis, last: Int) {
  require last <= @delivered

  if last <= @safe { return }
  @journal.push(Entry { at: now, ring: @ring.id, notice: :safe(@safe + 1, last) })
  @held.retain((number, _) => number > last)
  @safe = last
}

pub fn Ledger.report(self, me: Computer) -> Report {
  claim is_report_of(result, me, self)

  var waiting = Map<Int, Computer>()
  for number, message in @held {
    if number > @delivered { waiting[number] = message.sender }
  }

  Report {
    computer: me,
    ring: @ring.id,
    delivered: @delivered,
    safe: @safe,
    waiting,
    promised: @promised,
  }
}

// A report lists just the messages that are held and not yet delivered, each with its real sender.
pub spec fn is_report_of(report: Report, me: Computer, ledger: Ledger) -> Bool {
  report.computer == me
    and report.ring == ledger.ring.id
    and report.delivered == ledger.delivered
    and report.safe == ledger.safe
    and report.promised == ledger.promised
    and every number: Int {
      report.waiting.get(number)
        == if number > ledger.delivered { ledger.held.get(number)?.sender } else { none }
    }
}

// The leftovers that have to arrive before this computer can settle.
pub fn Ledger.missing_leftovers(self, settlement: Settlement) -> List<Stamp> {
  claim result.is_empty() == has_leftovers(self, settlement)

  @missing(settlement.last).filter(stamp => not settlement.given_up.has(stamp.number))
}

pub spec fn has_leftovers(ledger: Ledger, settlement: Settlement) -> Bool {
  every number in ledger.delivered + 1..=settlement.last {
    settlement.given_up.has(number) or ledger.held.has(number)
  }
}

// Binds this computer to a settlement's deliveries, even if it ends up settling by another.
pub fn Ledger.promise(edit self, settlement: Settlement) {
  claim every number: Int {
    @promised.has(number)
      == ((old @promised).has(number) or is_left_to_deliver(number, settlement, self))
  }

  for number in @delivered + 1..=settlement.last {
    if not settlement.given_up.has(number) { @promised.add(number) }
  }
}

pub spec fn is_left_to_deliver(number: Int, settlement: Settlement, ledger: Ledger) -> Bool {
  ledger.delivered < number <= settlement.last and not settlement.given_up.has(number)
}

// Finishes the old ring as its survivors agreed, and joins the next. No leftover may be missing.
pub fn Ledger.settle(edit self, now: Millis, settlement: Settlement, take next: Ring) {
  proved require next.id.number > @ring.id.number
  proved require has_leftovers(self, settlement)
  claim @ring == old next and @delivered == 0 and @safe == 0

  claim carries_out(settlement, old self, @journal)
  claim knows_no_more(old self, self)

  @journal.push(Entry { at: now, ring: @ring.id, notice: :settling(settlement.survivors) })
  while @delivered < settlement.last {
    invariant @ring == old @ring and @safe == old @safe and @delivered >= old @delivered
    invariant @journal.size > old @journal.size and knows_no_more(old self, self)
    invariant every at in old @journal.size..@journal.size {
      is_called_for(@journal[at].notice, settlement, old self)
    }

    invariant every number in old @delivered + 1..=@delivered {
      @journal.any(entry => entry.ring == @ring.id and disposes_of(entry, number, settlement))
    }

    if settlement.given_up.has(@delivered + 1) { @give_up_next(now) } else { @deliver_next(now) }
  }

  @mark_safe_through(now, settlement.safe)
  var unconfirmed = List<Int>()
  for number in @safe + 1..=@delivered {
    if not settlement.given_up.has(number) { unconfirmed.push(number) }
  }

  @journal.push(Entry { at: now, ring: @ring.id, notice: :settled(unconfirmed) })
  @begin_ring(now, :joined(next.members), next)
}

// Whether the journal goes on from `before` by finishing its ring in just this way: every leftover
// is dealt with, and nothing else is delivered, given up or marked safe.
pub spec fn carries_out(settlement: Settlement, before: Ledger, journal: [Entry]) -> Bool {
  ring = before.ring.id
  (every at in before.journal.size..journal.size {
    if journal[at].ring == ring { is_called_for(journal[at].notice, settlement, before) }
  })
    and every number in before.delivered + 1..=settlement.last {
      journal.any(entry => entry.ring == ring and disposes_of(entry, number, settlement))
    }
}

spec fn is_called_for(notice: Notice, settlement: Settlement, before: Ledger) -> Bool {
  match notice {
    :settling(survivors) => survivors == settlement.survivors
    :delivered(message) =>
      message.stamp.number <= settlement.last and not settlement.given_up.has(message.stamp.number)
    :given_up(number) => settlement.given_up.has(number)
    :safe(first, last) => first == before.safe + 1 and first <= last and last == settlement.safe
    :settled(_) => true
    :started | :crashed | :joined(_) | :learned(_) => false
  }
}

pub fn Ledger.note_crash(edit self, now: Millis) {
  @journal.push(Entry { at: now, ring: @ring.id, notice: :crashed })
}

// Begins a ring of one, with what `Node.crash` says is left. The computer delivers its own
// undelivered messages now, under their old numbers, since it may be the only one that has them.
pub fn Ledger.restart(edit self, now: Millis, me: Computer, ring_number: Int) {
  proved require ring_number > @ring.id.number
  claim @ring == Ring.solo(me, ring_number)
  claim @delivered == 0 and @safe == 0 and @promised.is_empty()
  claim knows_no_more(old self, self)
  claim every message: Message {
    if message.sender == me and accounts_for(old self, message) { accounts_for(self, message) }
  }

  claim every at in old @journal.size..@journal.size {
    @journal[at].notice is :started or delivers_own(@journal[at], me, old self)
  }

  undelivered = @undelivered_from(me)
  @begin_ring(now, :started, Ring.solo(me, ring_number))
  for message in undelivered {
    @journal.push(Entry { at: now, ring: @ring.id, notice: :delivered(message) })
    _ = @record.add(message)
  }
}

pub spec fn delivers_own(entry: Entry, me: Computer, before: Ledger) -> Bool {
  entry.notice is :delivered(message) and message.sender == me and is_undelivered(before, message)
}

fn Ledger.begin_ring(edit self, now: Millis, take notice: Notice, take ring: Ring) {
  proved require ring.id.number > @ring.id.number
  proved require notice is :started
    or (notice is :joined(_) and @journal.last()?.notice is some(:settled(_)))

  var journal = replace(edit @journal, [])
  journal.push(Entry { at: now, ring: ring.id, notice })
  self = Ledger { journal, record: replace(edit @record, Record.new()), ring }
}

spec fn disposes_of(entry: Entry, number: Int, settlement: Settlement) -> Bool {
  if settlement.given_up.has(number) {
    entry.notice == :given_up(number)
  } else {
    entry.notice is :delivered(message) and message.stamp == Stamp { ring: entry.ring, number }
  }
}

fn Ledger.give_up_next(edit self, now: Millis) {
  @delivered += 1
  @journal.push(Entry { at: now, ring: @ring.id, notice: :given_up(@delivered) })
}
