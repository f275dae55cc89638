// What the token carries around a new ring before it runs. On its first lap it collects a report
// from each member. After that it collects requests, until every member holds all its leftovers.
import ./ledger { Ledger, has_leftovers, is_report_of, knows }
import ./ring { Computer, Message, Stamp }
import ./settlement { Report, Settlement, is_plan }

pub data Recovery {
  reports: List<Report> = [],
  // Leftovers that some member is missing, from any of the old rings.
  requests: Set<Stamp> = Set(),
  ready: Set<Computer> = Set(),  // The members that hold all their leftovers.
}

// The outcome of a turn. There's a settlement once this computer holds all that it calls for.
pub data Turn { broadcasts: List<Message> = [], settlement: Settlement? = none }

// From its report until it settles, a computer must deliver nothing, or the report would be stale.
pub fn Recovery.visit(edit self, me: Computer, members: [Computer], ledger: Ledger) -> Turn {
  // A computer speaks only for itself, and is ready only when it lacks nothing.
  claim every computer in @ready {
    (old @ready).has(computer) or (computer == me and result.settlement is not none)
  }

  claim adds_own_report((old self).reports, @reports, me, ledger)
  claim if result.settlement is some(plan) { is_ready_for(plan, @reports, members, ledger) }
  claim every message in result.broadcasts { knows(ledger, message) }

  if not @has_report_from(me) { @reports.push(ledger.report(me)) }
  if not members.all(member => @has_report_from(member)) { return Turn {} }

  broadcasts = ledger.answer(edit @requests)
  settlement = Settlement.plan(ledger.ring, @reports)
  missing = ledger.missing_leftovers(settlement)
  if not missing.is_empty() {
    @requests.extend(missing)
    return Turn { broadcasts }
  }

  @ready.add(me)
  Turn { broadcasts, settlement }
}

// A turn leaves the reports as they were, and adds a true one of its own if that's missing.
pub spec fn adds_own_report(
  before: [Report],
  after: [Report],
  me: Computer,
  ledger: Ledger,
) -> Bool {
  if before.any(report => report.computer == me) { return identical(after, before) }
  after.size == before.size + 1
    and identical(after[..before.size], before)
    and is_report_of(after[before.size], me, ledger)
}

// Every member has reported, this is the plan for those reports, and the ledger holds its
// leftovers.
pub spec fn is_ready_for(
  settlement: Settlement,
  reports: [Report],
  members: [Computer],
  ledger: Ledger,
) -> Bool {
  have_all_reported(members, reports)
    and is_plan(settlement, ledger.ring, reports)
    and has_leftovers(ledger, settlement)
}

pub spec fn have_all_reported(members: [Computer], reports: [Report]) -> Bool {
  every member in members { reports.any(report => report.computer == member) }
}

fn Recovery.has_report_from(self, computer: Computer) -> Bool {
  @reports.any(report => report.computer == computer)
}

pub fn Recovery.is_complete(self, members: [Computer]) -> Bool {
  members.all(member => @ready.has(member))
}
