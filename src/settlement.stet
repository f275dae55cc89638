// Decides what becomes of an old ring's unfinished messages. The members of the new ring that come
// from that old ring are its survivors. They all decide from the same reports, so they all agree.
import ./ring { Computer, Ring, RingId }

// How far a computer got on its old ring.
pub data Report {
  computer: Computer,
  ring: RingId,
  delivered: Int,
  safe: Int,
  waiting: Map<Int, Computer>,  // The sender of each message that it holds and hasn't delivered.
  promised: Set<Int>,  // Leftovers that it has already agreed to deliver, on a ring that broke.
}

pub data Settlement {
  survivors: List<Computer>,
  last: Int,  // Each message up to here is either delivered by every survivor, or given up by all.
  given_up: Set<Int>,
  safe: Int,  // Once every survivor holds its leftovers, the messages up to here are safe.
}

pub fn Settlement.plan(old_ring: Ring, reports: [Report]) -> Settlement {
  // A survivor never skips a message that another one has delivered.
  claim every report in reports {
    if report.ring == old_ring.id {
      report.delivered <= result.last
        and every number in result.given_up { number > report.delivered }
    }
  }

  claim names_survivors(result, old_ring.id, reports)
  claim gives_up_rightly(result, old_ring.id, reports)
  claim is_rightly_safe(result, old_ring, reports)

  own = reports.filter(report => report.ring == old_ring.id)
  survivors = own.map(report => report.computer)
  Pool { delivered, safe, senders, promised } = Pool.of(own)
  prove every computer: Computer {
    survivors.has(computer) == survives(computer, old_ring.id, reports)
  }

  prove every number: Int {
    promised.has(number) == is_promised(number, old_ring.id, reports)
  }

  prove every number, sender in senders { is_from(sender, number, old_ring.id, reports) }
  prove every number, _ in senders { is_held(number, old_ring.id, reports) }
  prove every number: Int {
    if is_held(number, old_ring.id, reports) { number <= delivered or senders.has(number) }
  }

  var unbroken = delivered, last = delivered
  while senders.has(unbroken + 1) {
    invariant unbroken >= delivered
      and every number in delivered + 1..=unbroken { senders.has(number) }

    unbroken += 1
  }

  for number, _ in senders {
    invariant last >= delivered and (last == delivered or senders.has(last))
    invariant every seen, _ in senders { _rest.has(seen) or seen <= last }

    last = max(last, number)
  }

  prove unbroken <= last
  prove is_unbroken(unbroken, old_ring.id, reports)
  prove not is_held(unbroken + 1, old_ring.id, reports)

  // Past the first message that no survivor holds, an absent sender's message may be a reply to
  // that one. A survivor's can't be, since no survivor has delivered it. Nor can a promised one,
  // since an earlier plan was to deliver it.
  var given_up = Set<Int>()
  for number in unbroken + 1..=last {
    is_delivered =
      senders.get(number) is some(sender) and (survivors.has(sender) or promised.has(number))
    if not is_delivered { given_up.add(number) }
  }

  prove every number: Int {
    given_up.has(number)
      == (unbroken < number <= last
        and not (senders.get(number) is some(sender)
          and (survivors.has(sender) or promised.has(number))))
  }

  has_everyone = old_ring.members.all(member => survivors.has(member))
  Settlement { survivors, last, given_up, safe: if has_everyone { unbroken } else { safe } }
}

// The furthest that any survivor has delivered and has marked safe, and what any of them has
// waiting or has promised.
data Pool { delivered: Int, safe: Int, senders: Map<Int, Computer>, promised: Set<Int> }

fn Pool.of(reports: [Report]) -> Pool {
  claim result.delivered >= 0 and result.safe >= 0
  claim result.delivered == 0 or any report in reports { report.delivered == result.delivered }
  claim result.safe == 0 or any report in reports { report.safe == result.safe }
  claim every report in reports {
    report.delivered <= result.delivered and report.safe <= result.safe
  }

  claim every report in reports {
    every number, _ in report.waiting { result.senders.has(number) }
  }

  claim every number, sender in result.senders {
    any report in reports { report.waiting.get(number) == sender }
  }

  claim every number: Int {
    result.promised.has(number) == reports.any(report => report.promised.has(number))
  }

  var senders = Map<Int, Computer>(), promised = Set<Int>(), delivered = 0, safe = 0
  for report in reports {
    delivered = max(delivered, report.delivered)
    safe = max(safe, report.safe)
    for number, sender in report.waiting { senders[number] = sender }
    promised.add_all(report.promised)
  }

  Pool { delivered, safe, senders, promised }
}

// All that `plan` promises, for the claims of the code that carries a settlement out.
pub spec fn is_plan(settlement: Settlement, old_ring: Ring, reports: [Report]) -> Bool {
  opaque
  names_survivors(settlement, old_ring.id, reports)
    and gives_up_rightly(settlement, old_ring.id, reports)
    and is_rightly_safe(settlement, old_ring, reports)
}

spec fn names_survivors(settlement: Settlement, ring: RingId, reports: [Report]) -> Bool {
  every computer: Computer {
    settlement.survivors.has(computer) == survives(computer, ring, reports)
  }
}

// The leftovers reach as far as the last message that a survivor holds. One of them is given up if
// no survivor holds it, or if it follows such a one, its sender is gone and no survivor has
// promised it. The rest are delivered.
spec fn gives_up_rightly(settlement: Settlement, ring: RingId, reports: [Report]) -> Bool {
  (settlement.last == 0 or is_held(settlement.last, ring, reports))
    and (every number: Int {
      if is_held(number, ring, reports) { number <= settlement.last }
    })
    and (every number in settlement.given_up {
      number <= settlement.last
        and not is_unbroken(number, ring, reports)
        and (not is_held(number, ring, reports) or any sender: Computer {
          is_from(sender, number, ring, reports)
            and not settlement.survivors.has(sender)
            and not is_promised(number, ring, reports)
        })
    })
    and every number in 1..=settlement.last {
      settlement.given_up.has(number)
        or is_unbroken(number, ring, reports)
        or (is_held(number, ring, reports) and is_promised(number, ring, reports))
        or any sender in settlement.survivors { is_from(sender, number, ring, reports) }
    }
}

// If every member survives, the messages before the first gap are safe, since each member has to
// fetch them all. With a member gone, only what a survivor saw safe on the old ring's token is.
spec fn is_rightly_safe(settlement: Settlement, old_ring: Ring, reports: [Report]) -> Bool {
  ring = old_ring.id
  if every member in old_ring.members { survives(member, ring, reports) } {
    settlement.safe <= settlement.last
      and (every number in settlement.given_up { number > settlement.safe })
      and is_unbroken(settlement.safe, ring, reports)
      and (settlement.safe == settlement.last or settlement.given_up.has(settlement.safe + 1))
  } else {
    (every report in reports {
      if report.ring == ring { report.safe <= settlement.safe }
    })
      and (settlement.safe == 0
        or any report in reports { report.ring == ring and report.safe == settlement.safe })
  }
}

spec fn survives(computer: Computer, ring: RingId, reports: [Report]) -> Bool {
  any report in reports { report.ring == ring and report.computer == computer }
}

// Whether some survivor holds this message.
pub spec fn is_held(number: Int, ring: RingId, reports: [Report]) -> Bool {
  any report in reports {
    report.ring == ring and (number <= report.delivered or report.waiting.has(number))
  }
}

// Whether the survivors hold every message up to this one, between them.
pub spec fn is_unbroken(last: Int, ring: RingId, reports: [Report]) -> Bool {
  every number in 1..=last { is_held(number, ring, reports) }
}

spec fn is_promised(number: Int, ring: RingId, reports: [Report]) -> Bool {
  any report in reports { report.ring == ring and report.promised.has(number) }
}

spec fn is_from(sender: Computer, number: Int, ring: RingId, reports: [Report]) -> Bool {
  any report in reports { report.ring == ring and report.waiting.get(number) == sender }
}
