// Decides what becomes of an old ring's unfinished messages. The members of the new ring that come
// from that old ring are its survivors. They all decide from the same reports, so they all agree.
import ./ring { Computer, Ring, RingId }

// How far a computer got on its old ring.
pub data Report {
  computer: Computer,
  ring: RingId,
  delivered: Int,
  safe: Int,
  waiting: Map<Int, Computer>,  // The sender of each message that it holds and hasn't delivered.
}

pub data Settlement {
  survivors: List<Computer>,
  last: Int,  // Each message up to here is either delivered by every survivor, or given up by all.
  given_up: Set<Int>,
  safe: Int,  // Once every survivor holds its leftovers, the messages up to here are safe.
}

pub fn Settlement.plan(old_ring: Ring, reports: [Report]) -> Settlement {
  // A survivor never skips a message that another one has delivered.
  claim every report in reports {
    if report.ring == old_ring.id {
      report.delivered <= result.last
        and every number in result.given_up { number > report.delivered }
    }
  }

  // With a member gone, nothing is safe unless a survivor saw it so on the old ring's token.
  claim result.safe == 0
    or reports.any(report => report.ring == old_ring.id and report.safe == result.safe)
    or every member in old_ring.members {
      reports.any(report => report.ring == old_ring.id and report.computer == member)
    }

  own = reports.filter(report => report.ring == old_ring.id)
  survivors = own.map(report => report.computer)
  var senders = Map<Int, Computer>(), delivered = 0, safe = 0
  for at, report in own {
    // The proof passes without this, but takes longer to find.
    invariant every earlier in own[..at] { earlier.delivered <= delivered }

    delivered = max(delivered, report.delivered)
    safe = max(safe, report.safe)
    for number, sender in report.waiting { senders[number] = sender }
  }

  var unbroken = delivered, last = delivered
  while senders.has(unbroken + 1) { unbroken += 1 }
  for number, _ in senders { last = max(last, number) }

  // Past the first message that no survivor holds, an absent sender's message may be a reply to
  // that one. A survivor's can't be, since no survivor has delivered it.
  var given_up = Set<Int>()
  for number in unbroken + 1..=last {
    is_kept = senders.get(number) is some(sender) and survivors.has(sender)
    if not is_kept { given_up.add(number) }
  }

  if old_ring.members.all(member => survivors.has(member)) { safe = unbroken }
  Settlement { survivors, last, given_up, safe }
}
