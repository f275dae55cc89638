import ./testing/samples { delivered_numbers, ledger_with, message, stamp }

test "a message waits for those before it" {
  var ledger = ledger_with([3, 1])
  expect delivered_numbers(ledger) == [1]
  expect ledger.holds(stamp(3)) and not ledger.holds(stamp(2))

  ledger.store(message(2))
  ledger.deliver_ready(5)
  expect delivered_numbers(ledger) == [1, 2, 3]
}

test "another ring's message is ignored, even if that ring has the same number" {
  var ledger = ledger_with([])
  foreign = Stamp { ring: RingId { number: 1, leader: 4 }, number: 1 }
  ledger.store(Message { ..message(1), stamp: foreign })
  ledger.deliver_ready(0)
  expect delivered_numbers(ledger).is_empty() and not ledger.holds(foreign)
}

type SmallNumber = Int where 1 <= it <= 6

test "whatever arrives, each message before the first gap is delivered once" (
  arrivals: List<SmallNumber>,
) {
  var ledger = ledger_with([])
  for number in arrivals {
    ledger.store(message(number))
    ledger.deliver_ready(0)
  }

  var expected = List<Int>()
  while arrivals.any(number => number == expected.size + 1) { expected.push(expected.size + 1) }
  expect delivered_numbers(ledger) == expected
}

test "a report lists the messages that wait behind a gap, with their senders" {
  var ledger = ledger_with([1, 3])
  ledger.store(message(4, sender: 3))
  report = ledger.report(2)
  expect report.delivered == 1 and report.waiting.keys() == [3, 4]
  expect report.waiting.values() == [1, 3]
}

test "leftovers are delivered or given up before the next ring is joined" {
  var ledger = ledger_with([1, 4, 5])
  settlement = Settlement { survivors: [1, 2], last: 4, given_up: Set.of([3]), safe: 1 }
  expect ledger.missing_leftovers(settlement) == [stamp(2)]

  ledger.store(message(2))
  ledger.settle(7, settlement, Ring { id: RingId { number: 2, leader: 1 }, members: [1, 2] })

  // Message 5 arrived after the reports were made, so no survivor may deliver it.
  expected: List<Notice> = [
    :settling([1, 2]),
    :delivered(message(2)),
    :given_up(3),
    :delivered(message(4)),
    :safe(1, 1),
    :settled([2, 4]),
    :joined([1, 2]),
  ]
  expect ledger.journal[2..].map(entry => entry.notice) == expected

  ledger.store(message(1))
  ledger.deliver_ready(8)
  expect delivered_numbers(ledger) == [1, 2, 4]
  expect ledger.record.messages() == [message(1), message(2), message(4)]
}

test "promises add up, and are reported until the ring ends" {
  var ledger = ledger_with([1, 3, 4, 5])
  ledger.promise(Settlement { survivors: [1, 2], last: 4, given_up: Set.of([2, 3]), safe: 0 })
  ledger.promise(Settlement { survivors: [1, 3], last: 3, given_up: Set.of([2]), safe: 0 })
  expect ledger.report(1).promised == Set.of([3, 4])

  ledger.restart(9, 2, ring_number: 2)
  expect ledger.report(1).promised.is_empty()
}

test "a restart forgets the old ring's messages, but for those in the record" {
  var ledger = ledger_with([1, 3])
  ledger.restart(9, 2, ring_number: 2)
  expect not ledger.holds(stamp(3)) and ledger.report(1).waiting.is_empty()
  expect ledger.journal.last()?.notice == :started and ledger.record.messages() == [message(1)]
}

test "a restart delivers its own messages that were waiting their turn, in number order" {
  var ledger = ledger_with([5])
  for number in [6, 1, 3] { ledger.store(message(number, sender: 2)) }
  ledger.deliver_ready(0)
  ledger.restart(9, 2, ring_number: 2)
  ledger.restart(10, 2, ring_number: 3)
  own = [1, 3, 6].map(number => message(number, sender: 2))
  expect ledger.journal[2..].map(entry => entry.notice)
    == [:started, :delivered(own[1]), :delivered(own[2]), :started]
  expect ledger.record.messages() == own
}

test "an earlier ring's message is learned once, unless it was delivered" {
  var ledger = ledger_with([1])
  ledger.restart(9, 2, ring_number: 2)
  for number in [3, 1, 3, 2] { ledger.learn(10, message(number)) }
  expect ledger.journal[3..].map(entry => entry.notice)
    == [:learned(message(3)), :learned(message(2))]
  expect ledger.record.messages() == [message(1), message(2), message(3)]
  expect ledger.delivered == 0 and ledger.safe == 0 and ledger.is_all_safe()
}

test "a message that may yet be delivered isn't learned" {
  var ledger = ledger_with([]), early = message(1)
  early.stamp.ring.number = each(1, 2)
  ledger.learn(5, early)
  expect ledger.journal.size == 1 and ledger.record.messages().is_empty()
}
