// What the token carries around a new ring before it runs. On its first lap it collects a report
// from each member. After that it collects requests, until every member holds all its leftovers.
import ./ledger { Ledger }
import ./ring { Computer, Message, Stamp }
import ./settlement { Report, Settlement }

pub data Recovery {
  reports: List<Report> = [],
  // Leftovers that some member is missing, from any of the old rings.
  requests: Set<Stamp> = Set(),
  ready: Set<Computer> = Set(),  // The members that hold all their leftovers.
}

// The outcome of a turn. There's a settlement once this computer holds all that it calls for.
pub data Turn { broadcasts: List<Message> = [], settlement: Settlement? = none }

// From its report until it settles, a computer must deliver nothing, or the report would be stale.
pub fn Recovery.visit(edit self, me: Computer, members: [Computer], ledger: Ledger) -> Turn {
  // A computer speaks only for itself, and is ready only when it lacks nothing.
  claim every computer in @ready {
    (old @ready).has(computer) or (computer == me and result.settlement is not none)
  }

  claim if result.settlement is some(plan) { ledger.missing_leftovers(plan).is_empty() }

  if not @has_report_from(me) { @reports.push(ledger.report(me)) }
  if not members.all(member => @has_report_from(member)) { return Turn {} }

  broadcasts = ledger.answer(edit @requests)
  settlement = Settlement.plan(ledger.ring, @reports)
  missing = ledger.missing_leftovers(settlement)
  if not missing.is_empty() {
    @requests.extend(missing)
    return Turn { broadcasts }
  }

  @ready.add(me)
  Turn { broadcasts, settlement }
}

fn Recovery.has_report_from(self, computer: Computer) -> Bool {
  @reports.any(report => report.computer == computer)
}

pub fn Recovery.is_complete(self, members: [Computer]) -> Bool {
  members.all(member => @ready.has(member))
}
