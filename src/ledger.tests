import ./samples { delivered_numbers, ledger_with, message, stamp }

test "a message waits for those before it" {
  var ledger = ledger_with([3, 1])
  expect delivered_numbers(ledger) == [1]
  expect ledger.holds(stamp(3)) and not ledger.holds(stamp(2))

  ledger.store(message(2))
  ledger.deliver_ready(5)
  expect delivered_numbers(ledger) == [1, 2, 3]
}

test "another ring's message is ignored, even if that ring has the same number" {
  var ledger = ledger_with([])
  foreign = Stamp { ring: RingId { number: 1, leader: 4 }, number: 1 }
  ledger.store(Message { ..message(1), stamp: foreign })
  ledger.deliver_ready(0)
  expect delivered_numbers(ledger).is_empty() and not ledger.holds(foreign)
}

type SmallNumber = Int where 1 <= it <= 6

test "whatever arrives, each message before the first gap is delivered once" (
  arrivals: List<SmallNumber>,
) {
  var ledger = ledger_with([])
  for number in arrivals {
    ledger.store(message(number))
    ledger.deliver_ready(0)
  }

  var expected = List<Int>()
  while arrivals.any(number => number == expected.size + 1) { expected.push(expected.size + 1) }
  expect delivered_numbers(ledger) == expected
}
