// Checks a finished run against the rules. It looks only at what the computers showed and what the
// simulator saw, and calls none of the protocol's code.
import ./ledger { Entry }
import ./lounge { Run }
import ./ring { Computer, Message, RingId }

pub table Rule   | wording: Str {
  same_order     | "no two computers delivered a pair of messages in opposite orders"
  safe_is_held   | "every member held each message before it was marked safe"
  settled_first  | "each old ring was settled before the next ring's messages"
  same_leftovers | "computers that changed ring together had delivered the same messages"
  posted_once    | "each delivery was of a posted event, and none was repeated"
  true_records   | "each record held only delivered events, once each and in order"
}

pub fn Rule.is_met(self, run: Run) -> Bool {
  match self {
    :same_order => has_one_order(run)
    :safe_is_held => run.journals.all(journal => marks_only_held(journal, run))
    :settled_first => run.journals.all(journal => settles_first(journal))
    :same_leftovers => survivors_agree(run)
    :posted_once => run.journals.all(journal => delivers_posts_once(journal, run))
    :true_records => has_true_records(run)
  }
}

fn delivered_ids(journal: [Entry]) -> List<Int> {
  journal.filter_map(entry => {
    :delivered(message) = entry.notice else return none
    message.event.id
  })
}

// This goes by the events and not by their stamps, in case an event was numbered twice.
fn has_one_order(run: Run) -> Bool {
  orders = run.journals.map(journal => delivered_ids(journal))
  for index, order in orders {
    var positions = Map<Int, Int>()
    for position, id in order { positions[id] = position }
    for other in orders[..index] {
      if not other.filter_map(id => positions.get(id)).is_sorted() { return false }
    }
  }

  true
}

fn marks_only_held(journal: [Entry], run: Run) -> Bool {
  var members = List<Computer>(), ids_by_number = Map<Int, Int>()
  for entry in journal {
    match entry.notice {
      :joined(joined) => {
        members = joined
        ids_by_number.clear()
      }
      :delivered(message) => ids_by_number[message.stamp.number] = message.event.id
      :safe(first, last) => for number in first..=last {
        id = ids_by_number.get(number) else return false
        for member in members {
          held_at = run.first_held[member - 1].get(id) else return false
          if held_at > entry.at { return false }
        }
      }
      else => {}
    }
  }

  true
}

// A ring is settled when each message delivered on it is either safe or declared unconfirmed. A
// computer that crashes out of it may still deliver its own, until it goes on to another ring.
fn settles_first(journal: [Entry]) -> Bool {
  var open_ring: RingId? = none, unfinished = List<Int>(), latest_number = 0
  var crashed_out_of: RingId? = none
  for entry in journal {
    match entry.notice {
      :joined(_) => {
        if open_ring is not none or entry.ring.number <= latest_number { return false }
        open_ring = entry.ring
        latest_number = entry.ring.number
        crashed_out_of = none
      }
      :delivered(message) if is_restart_delivery(entry) => {
        is_own = message.sender == entry.ring.leader  // It restarts on a ring of one.
        if not is_own or crashed_out_of != message.stamp.ring { return false }
      }
      :delivered(message) => {
        if open_ring != message.stamp.ring { return false }
        unfinished.push(message.stamp.number)
      }
      :safe(first, last) => unfinished.retain(number => number < first or number > last)
      :settled(unconfirmed) => {
        if replace(edit unfinished, []) != unconfirmed { return false }
        open_ring = none
      }
      :crashed => {
        unfinished.clear()
        crashed_out_of = open_ring.take()
      }
      :started | :learned(_) | :settling(_) | :given_up(_) => {}
    }
  }

  true
}

// Only a restart delivers a message of another ring than the one that the computer is on.
fn is_restart_delivery(entry: Entry) -> Bool {
  entry.notice is :delivered(message) and message.stamp.ring != entry.ring
}

// Compares what computers delivered on the ring that they left, if they joined the same one next.
// One that has restarted leaves the ring of one that it started on, which nobody else was on. So
// neither its restart's deliveries nor those on the ring that it crashed out of are compared.
fn survivors_agree(run: Run) -> Bool {
  var delivered_by_move = Map<(RingId, RingId), List<Int>>()
  for journal in run.journals {
    var start = 0
    for at in 1..journal.size {
      if journal[at].notice is not :joined(_) { continue }
      move = (journal[at - 1].ring, journal[at].ring)
      delivered = delivered_ids(journal[start..at].filter(entry => entry.ring == move.0))
      if delivered_by_move.get_or_insert(move, delivered) != delivered { return false }
      start = at
    }
  }

  true
}

fn delivers_posts_once(journal: [Entry], run: Run) -> Bool {
  var seen = Set<Int>()
  for entry in journal {
    :delivered(message) = entry.notice else continue
    post = run.posts.get(message.event.id) else return false
    is_genuine = post.computer == message.sender and post.event == message.event
    if not is_genuine or not seen.add(message.event.id) { return false }
  }

  true
}

fn has_true_records(run: Run) -> Bool {
  var delivered = Map<Int, Message>()
  for journal in run.journals {
    for entry in journal {
      :delivered(message) = entry.notice else continue
      if not delivered.has(message.event.id) { delivered[message.event.id] = message }
    }
  }

  // `delivered` has one message for each event, so an event that's repeated is out of order too.
  run.records.all(record => {
    record.all(message => delivered.get(message.event.id) == message) and is_in_order(record)
  })
}

fn is_in_order(record: [Message]) -> Bool {
  for at in 1..record.size {
    if place_of(record[at - 1]) >= place_of(record[at]) { return false }
  }

  true
}

fn place_of(message: Message) -> (Int, Int, Int) {
  (message.stamp.ring.number, message.stamp.ring.leader, message.stamp.number)
}
