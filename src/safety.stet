// Why a token can be believed, and so why every member really held whatever is marked safe.
part of history

spec fn tells_truth(room: Room) -> Bool {
  are_tokens_true(room)
    and has_current_reports(room)
    and runs_once_fetched(room)
    and marks_only_held(room)
}

// This is true after every step, so each member held a message by the time that it was marked.
spec fn marks_only_held(room: Room) -> Bool {
  opaque
  every node in room.nodes { are_marks_true(node.ledger, room.seen) }
}

spec fn are_marks_true(ledger: Ledger, seen: [Node]) -> Bool {
  is_safe(ledger.ring.id, ledger.safe, seen) and every entry in ledger.journal {
    if entry.notice is :safe(_, last) { is_safe(entry.ring, last, seen) }
  }
}

// Whether every member of this ring has held all its messages up to `last`.
spec fn is_safe(ring: RingId, last: Int, seen: [Node]) -> Bool {
  last <= 0 or any node in seen {
    node.ledger.ring.id == ring
      and every member in node.ledger.ring.members { has_held(member, ring, last, seen) }
  }
}

spec fn has_held(computer: Computer, ring: RingId, last: Int, seen: [Node]) -> Bool {
  any node in seen {
    node.me == computer and node.ledger.ring.id == ring and holds_through(node.ledger, last)
  }
}

// All that any token has ever said is true.
spec fn are_tokens_true(room: Room) -> Bool {
  opaque
  every token: Token {
    if has_token(token, room) { is_true(token, room.seen) }
  }
}

spec fn is_true(token: Token, seen: [Node]) -> Bool {
  match token.cargo {
    :ordering(ordering) => every member, number in ordering.held_through {
      has_held(member, token.ring.id, number, seen)
    }
    :recovery(recovery) => (every report in recovery.reports {
      token.ring.members.has(report.computer) and is_safe(report.ring, report.safe, seen)
    })
      and every computer in recovery.ready {
        have_all_reported(token.ring.members, recovery.reports)
          and has_fetched(computer, recovery.reports, seen)
      }
  }
}

// Whether a computer has held all its old ring's messages, as far as the survivors' first gap.
spec fn has_fetched(computer: Computer, reports: [Report], seen: [Node]) -> Bool {
  opaque
  every report in reports {
    every last: Int {
      if report.computer == computer and is_unbroken(last, report.ring, reports) {
        has_held(computer, report.ring, last, seen)
      }
    }
  }
}

spec fn have_all_fetched(reports: [Report], seen: [Node]) -> Bool {
  every report in reports { has_fetched(report.computer, reports, seen) }
}

// For as long as a computer is recovering, it's on the old ring that it named in its report.
spec fn has_current_reports(room: Room) -> Bool {
  opaque
  every token: Token {
    if has_token(token, room) and token.cargo is :recovery(recovery) {
      every report in recovery.reports {
        report.computer <= room.nodes.size
          and is_current(report, token.ring, room.nodes[report.computer - 1])
      }
    }
  }
}

spec fn is_current(report: Report, next: Ring, node: Node) -> Bool {
  node.ring.id.number >= next.id.number
    and if node.ring == next and token_of(node) is not none and not node.is_running() {
      node.ledger.ring.id == report.ring
    }
}

// A ring runs only once every member has fetched its leftovers, by the reports that all of them
// saw.
spec fn runs_once_fetched(room: Room) -> Bool {
  opaque
  every running: Token {
    every earlier: Token {
      if has_token(running, room)
          and has_token(earlier, room)
          and running.ring == earlier.ring
          and running.cargo is :ordering(_)
          and earlier.cargo is :recovery(recovery)
          and have_all_reported(earlier.ring.members, recovery.reports) {
        have_all_fetched(recovery.reports, room.seen)
      }
    }
  }
}

proof fn held_stays_held(seen: [Node], later: [Node]) {
  require seen.size <= later.size and every at in 0..seen.size { identical(later[at], seen[at]) }
  claim every computer: Computer {
    every ring: RingId {
      every last: Int {
        if has_held(computer, ring, last, seen) { has_held(computer, ring, last, later) }
      }
    }
  }

  claim every ring: RingId {
    every last: Int {
      if is_safe(ring, last, seen) { is_safe(ring, last, later) }
    }
  }

  claim every computer: Computer {
    every reports: List<Report> {
      if has_fetched(computer, reports, seen) { has_fetched(computer, reports, later) }
    }
  }

  claim every token: Token {
    if is_true(token, seen) { is_true(token, later) }
  }
}

proof fn wait_tells_truth(room: Room, step: Step) {
  require room.is_sound() and room.waits(step)
  claim tells_truth(room.after(step))

  wait_adds_no_token(room, step)
  held_stays_held(room.seen, room.after(step).seen)
  prove are_marks_true(step.node.ledger, room.seen)
}

proof fn turn_tells_truth(room: Room, step: Step, taken: Token) {
  require room.is_sound() and room.takes(step, taken)
  claim tells_truth(room.after(step))

  passed = token_of(step.node) else return
  later = room.after(step)
  held_stays_held(room.seen, later.seen)
  turn_passes_truth(room, step, taken, passed)
  turn_has_current_reports(room, step, taken, passed)
  turn_runs_once_fetched(room, step, taken, passed)
  turn_marks_truly(room, step, taken, passed)
}

// The token that's taken is true, and if it has this computer's report, that names its old ring.
proof fn taken_is_true(room: Room, step: Step, taken: Token) {
  require room.is_sound() and room.takes(step, taken)
  claim is_true(taken, room.seen)
  claim if taken.cargo is :recovery(recovery) {
    every report in recovery.reports {
      if report.computer == step.at + 1 { report.ring == room.nodes[step.at].ledger.ring.id }
    }
  }

  passed = token_of(step.node) else return
  turn_adds_one_token(room, step, taken, passed)
  if step.packet is none { return }

  // The search is long without these steps. No two rings share an id, so a computer that has
  // reached the token's ring number is on that very ring.
  node = room.nodes[step.at]
  prove is_ring(taken.ring, room)
  prove if token_of(node) is some(own) { has_token(own, room) and is_ring(node.ring, room) }
  prove taken.ring.id.number > node.ring.id.number or taken.ring == node.ring
}

proof fn ready_has_fetched(
  node: Node,
  settlement: Settlement,
  reports: [Report],
  members: [Computer],
  seen: [Node],
) {
  require is_ready_for(settlement, reports, members, node.ledger)
  require any other in seen { identical(other, node) }
  require every report in reports {
    if report.computer == node.me { report.ring == node.ledger.ring.id }
  }

  claim has_fetched(node.me, reports, seen)

  // The plan gives up nothing before the first gap, and the computer lacks nothing else.
  prove every last: Int {
    if is_unbroken(last, node.ledger.ring.id, reports) { holds_through(node.ledger, last) }
  }
}

proof fn turn_passes_truth(room: Room, step: Step, taken: Token, passed: Token) {
  require room.is_sound()
    and room.takes(step, taken)
    and identical(token_of(step.node), some(passed))
  claim is_true(passed, room.after(step).seen)

  seen = room.after(step).seen
  taken_is_true(room, step, taken)
  held_stays_held(room.seen, seen)
  prove identical(seen[room.seen.size + 1], step.node)
  prove is_true(taken, seen)
  match passed.cargo {
    :ordering(_) => {
      prove has_held(step.node.me, passed.ring.id, step.node.ledger.delivered, seen)
    }
    :recovery(recovery) => {
      prove every settlement: Settlement {
        if is_ready_for(settlement, recovery.reports, taken.ring.members, step.node.ledger) {
          has_fetched(step.node.me, recovery.reports, seen)
        }
      } by {
        ready_has_fetched(step.node, settlement, recovery.reports, taken.ring.members, seen)
      }
    }
  }
}

proof fn turn_has_current_reports(room: Room, step: Step, taken: Token, passed: Token) {
  require room.is_sound()
    and room.takes(step, taken)
    and identical(token_of(step.node), some(passed))
  claim has_current_reports(room.after(step))

  turn_adds_one_token(room, step, taken, passed)
  prove every report: Report {
    every next: Ring {
      if is_current(report, next, room.nodes[step.at]) { is_current(report, next, step.node) }
    }
  }
}

// When a computer settles, every member has fetched the leftovers in the reports that it goes by.
proof fn settler_finds_all_fetched(
  room: Room,
  step: Step,
  taken: Token,
  reports: [Report],
  settlement: Settlement,
) {
  require room.is_sound() and room.takes(step, taken)
  require settles_when_ready(room.nodes[step.at], taken, step.node.ledger)
  require adds_own_report(
    reports_on(taken, room.nodes[step.at]),
    reports,
    step.at + 1,
    room.nodes[step.at].ledger,
  )
  require is_ready_for(settlement, reports, taken.ring.members, room.nodes[step.at].ledger)
  claim have_all_fetched(reports, room.after(step).seen)
  claim every report in reports { is_safe(report.ring, report.safe, room.after(step).seen) }

  node = room.nodes[step.at]
  seen = room.after(step).seen
  passed = token_of(step.node) else return
  turn_adds_one_token(room, step, taken, passed)
  taken_is_true(room, step, taken)
  held_stays_held(room.seen, seen)
  if taken.cargo is :recovery(_) {
    prove identical(seen[room.seen.size], node)
    ready_has_fetched(node, settlement, reports, taken.ring.members, seen)
  } else {
    own = token_of(node) else return
    prove has_token(own, room) and own.ring == taken.ring
    prove own.cargo is :recovery(recovery) and identical(recovery.reports, reports)
    prove is_true(own, seen)
    prove have_all_fetched(reports, room.seen)
  }
}

proof fn turn_runs_once_fetched(room: Room, step: Step, taken: Token, passed: Token) {
  require room.is_sound()
    and room.takes(step, taken)
    and identical(token_of(step.node), some(passed))
  claim runs_once_fetched(room.after(step))

  seen = room.after(step).seen
  node = room.nodes[step.at]
  turn_adds_one_token(room, step, taken, passed)
  held_stays_held(room.seen, seen)
  prove every earlier: Token {
    if has_token(earlier, room) and earlier.ring == taken.ring {
      may_succeed(earlier, taken) and step.packet is not none
    }
  }

  if passed.cargo is :ordering(_)
      and taken.cargo is :recovery(recovery)
      and have_all_reported(taken.ring.members, recovery.reports) {
    prove any settlement: Settlement {
      is_ready_for(settlement, recovery.reports, taken.ring.members, node.ledger)
    }

    prove every settlement: Settlement {
      if is_ready_for(settlement, recovery.reports, taken.ring.members, node.ledger) {
        have_all_fetched(recovery.reports, seen)
      }
    } by {
      settler_finds_all_fetched(room, step, taken, recovery.reports, settlement)
    }
  }
}

proof fn plan_is_safe(node: Node, settlement: Settlement, reports: [Report], seen: [Node]) {
  require is_plan(settlement, node.ledger.ring, reports)
    and any other in seen { identical(other, node) }
  require have_all_fetched(reports, seen)
    and every report in reports { is_safe(report.ring, report.safe, seen) }
  claim is_safe(node.ledger.ring.id, settlement.safe, seen)
}

proof fn turn_marks_truly(room: Room, step: Step, taken: Token, passed: Token) {
  require room.is_sound()
    and room.takes(step, taken)
    and identical(token_of(step.node), some(passed))
  claim are_marks_true(step.node.ledger, room.after(step).seen)

  node = room.nodes[step.at]
  ledger = step.node.ledger
  seen = room.after(step).seen
  held_stays_held(room.seen, seen)
  turn_passes_truth(room, step, taken, passed)
  prove are_marks_true(node.ledger, seen)
  if passed.cargo is :ordering(ordering) and has_marked_safe(node.ledger, ledger) {
    prove ledger.ring == passed.ring
      and all_hold(ledger.ring.members, ordering.held_through, ledger.safe)
    prove every member in ledger.ring.members {
      has_held(member, ledger.ring.id, ledger.safe, seen)
    }
  }

  prove is_safe(ledger.ring.id, ledger.safe, seen)
  prove every last: Int {
    if last <= ledger.safe { is_safe(ledger.ring.id, last, seen) }
  }

  if ledger.ring != node.ledger.ring {
    prove every reports: List<Report> {
      every settlement: Settlement {
        if adds_own_report(reports_on(taken, node), reports, node.me, node.ledger)
            and is_ready_for(settlement, reports, taken.ring.members, node.ledger) {
          is_safe(node.ledger.ring.id, settlement.safe, seen)
        }
      }
    } by {
      settler_finds_all_fetched(room, step, taken, reports, settlement)
      plan_is_safe(node, settlement, reports, seen)
    }
  }
}
