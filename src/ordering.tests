import ./testing/samples { delivered_numbers, ledger_with, message, stamp }

fn outbox_of(count: Int) -> Deque<Event> {
  var outbox = Deque<Event>()
  for number in 1..=count { outbox.push_back(message(number).event) }
  outbox
}

// Takes a turn with nothing new to send.
fn Ordering.pass_by(edit self, me: Computer, edit ledger: Ledger) -> List<Message> {
  var outbox = outbox_of(0)
  @visit(0, me, edit ledger, edit outbox, is_paused: false)
}

test "the token hands out consecutive numbers, a few at each turn" {
  var token = Ordering { held_through: Map.of_pairs([(2, 0), (3, 0)]) }
  var ledger = ledger_with([]), outbox = outbox_of(6)
  expect token.visit(0, 1, edit ledger, edit outbox, is_paused: false)
    == [1, 2, 3, 4].map(number => message(number))
  expect token.visit(9, 1, edit ledger, edit outbox, is_paused: false) == [message(5), message(6)]
  expect token.last_number == 6 and delivered_numbers(ledger) == [1, 2, 3, 4, 5, 6]
}

test "no event is numbered until every member has joined the ring" {
  var token = Ordering { held_through: Map.of_pairs([(3, 0)]) }
  var ledger = ledger_with([]), outbox = outbox_of(1)
  expect token.visit(0, 1, edit ledger, edit outbox, is_paused: false).is_empty()
    and outbox.size == 1
}

test "a request stays on the token until it reaches a member that holds the message" {
  var token = Ordering { last_number: 3 }
  var first = ledger_with([2]), second = ledger_with([1]), third = ledger_with([1, 2, 3])
  expect token.pass_by(1, edit first).is_empty()
  expect token.requests == Set.of([stamp(1), stamp(3)])

  expect token.pass_by(2, edit second) == [message(1)]
  expect token.requests == Set.of([stamp(2), stamp(3)])

  expect token.pass_by(3, edit third).size == 2
  expect token.requests.is_empty()
}

test "a message is safe only as far as the member that's furthest behind" {
  var token = Ordering { last_number: 3 }
  var first = ledger_with([1, 2, 3]), second = ledger_with([1, 3]), third = ledger_with([1, 2])
  _ = token.pass_by(1, edit first)
  _ = token.pass_by(2, edit second)
  expect first.safe == 0 and second.safe == 0  // The token hasn't heard from the third yet.

  _ = token.pass_by(3, edit third)
  _ = token.pass_by(1, edit first)
  expect third.safe == 1 and first.safe == 1
  expect first.journal.last()?.notice == :safe(1, 1)
}
