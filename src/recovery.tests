import ./ring { Ring }
import ./testing/samples { ledger_with, message, stamp }

test "nobody is ready before every member has reported" {
  var token = Recovery {}
  expect token.visit(1, [1, 2], ledger_with([1])) == Turn {}
  expect token.visit(2, [1, 2], ledger_with([1])).settlement is not none
  expect not token.is_complete([1, 2])

  expect token.visit(1, [1, 2], ledger_with([1])).settlement is not none
  expect token.is_complete([1, 2]) and token.reports.size == 2
}

test "a survivor asks for a leftover until it has it, and only its old ring can answer" {
  members: List<Computer> = [1, 2, 4]
  ahead = ledger_with([1, 2])
  stranger = Ledger.new(0, Ring.solo(4, 1))
  var token = Recovery {}, behind = ledger_with([1])
  _ = token.visit(1, members, ahead)
  _ = token.visit(2, members, behind)
  _ = token.visit(4, members, stranger)

  // The answer is lost the first time.
  for _ in 0..2 {
    expect token.visit(2, members, behind).settlement is none
    expect token.requests == Set.of([stamp(2)])
    expect token.visit(4, members, stranger).broadcasts.is_empty()
    expect token.visit(1, members, ahead).broadcasts == [message(2)]
    expect not token.is_complete(members)
  }

  behind.store(message(2))
  expect token.visit(2, members, behind).settlement?.last == 2
  expect token.is_complete(members)
}
