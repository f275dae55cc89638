import ./testing/samples { trio }

// `waiting` has the number and the sender of each message.
fn report(computer: Computer, delivered: Int, safe: Int, waiting: [(Int, Computer)]) -> Report {
  Report {
    computer,
    ring: trio().id,
    delivered,
    safe,
    waiting: Map.of_pairs(waiting),
    promised: Set(),
  }
}

test "survivors fill each other's gaps, and share what they knew to be safe" {
  reports = [report(1, 2, 1, [(4, 3)]), report(2, 3, 2, [(5, 3)])]
  expect Settlement.plan(trio(), reports)
    == Settlement { survivors: [1, 2], last: 5, given_up: Set(), safe: 2 }
}

test "past a message that no survivor holds, only the survivors' own messages are delivered" {
  reports = [report(1, 1, 0, [(3, 3), (4, 1)]), report(2, 1, 1, [(5, 3), (6, 2)])]
  expect Settlement.plan(trio(), reports)
    == Settlement { survivors: [1, 2], last: 6, given_up: Set.of([2, 3, 5]), safe: 1 }
}

test "past a gap, an absent sender's message is delivered if a survivor has promised it" {
  bound = Report { ..report(2, 1, 0, [(3, 3), (4, 3)]), promised: Set.of([3]) }
  stranger = Report { ..report(4, 0, 0, []), ring: Ring.solo(4, 2).id, promised: Set.of([4]) }
  expect Settlement.plan(trio(), [report(1, 1, 0, []), bound, stranger])
    == Settlement { survivors: [1, 2], last: 4, given_up: Set.of([2, 4]), safe: 0 }
}

test "if every member survives, every leftover becomes safe" {
  reports = [report(1, 1, 0, []), report(2, 0, 0, [(2, 2)]), report(3, 1, 0, [(3, 3)])]
  expect Settlement.plan(trio(), reports).safe == 3
}

test "even if every member survives, nothing is safe past a message that none of them holds" {
  reports = [report(1, 1, 0, []), report(2, 1, 0, [(3, 2)]), report(3, 1, 0, [])]
  expect Settlement.plan(trio(), reports)
    == Settlement { survivors: [1, 2, 3], last: 3, given_up: Set.of([2]), safe: 1 }
}

test "a member that comes from another ring, as after a restart, isn't a survivor" {
  restarted = Report { ..report(3, 9, 9, [(11, 3)]), ring: Ring.solo(3, 2).id }
  expect Settlement.plan(trio(), [report(1, 2, 1, []), report(2, 2, 0, []), restarted])
    == Settlement { survivors: [1, 2], last: 2, given_up: Set(), safe: 1 }
}

test "a ring that had no messages leaves nothing to settle" {
  expect Settlement.plan(trio(), [report(2, 0, 0, [])])
    == Settlement { survivors: [2], last: 0, given_up: Set(), safe: 0 }
}
