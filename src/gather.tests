import ./testing/samples { fast, slow, trio }

fn join(sender: Computer, candidates: [Size], failed: [Size], ring_number: Int = 1) -> Join {
  Join { sender, candidates: BitSet.of(candidates), failed: BitSet.of(failed), ring_number }
}

fn announced(me: Computer, last_ring: Ring) -> Gather {
  var gather = Gather.new(0, me, last_ring)
  expect gather.tick(0, fast) == :announce
  gather
}

fn proposal(number: Int, members: List<Computer>) -> Step {
  :propose(Ring { id: RingId { number, leader: members[0] }, members })
}

test "the lowest member proposes a ring once all agree, with a number above any of theirs" {
  var gather = announced(1, trio())
  gather.hear(1, join(2, [1, 2, 3], []), fast)
  expect gather.tick(9, fast) == :wait and gather.tick(10, fast) == :announce

  gather.hear(11, join(3, [3, 2, 1], [], ring_number: 7), fast)
  expect gather.tick(20, fast) == proposal(8, [1, 2, 3])
}

test "news of another computer cancels the agreement so far" {
  var gather = announced(1, Ring.solo(1, 0))
  gather.hear(1, join(2, [1, 2], []), fast)
  gather.hear(2, join(3, [1, 2, 3], []), fast)
  expect gather.members() == [1, 2, 3] and gather.tick(10, fast) == :announce
}

test "a member that stays silent is left out" {
  var gather = announced(1, trio())
  gather.hear(1, join(2, [1, 2, 3], []), fast)
  expect gather.tick(agreement_timeout(3, fast), fast) == :announce
  expect gather.members() == [1, 2]

  gather.hear(140, join(3, [1, 2, 3, 4], []), fast)  // It's too late now.
  gather.hear(141, join(2, [1, 2, 3], [3]), fast)
  expect gather.tick(150, fast) == proposal(2, [1, 2])
}

test "a silent member is given longer on a slow network" {
  var gather = announced(1, trio())
  expect gather.tick(740, slow) == :announce and gather.members() == [1, 2, 3]
  expect gather.tick(750, slow) == :announce and gather.members() == [1]
}

test "a leader that agrees and then crashes is left out in the next round" {
  var gather = announced(2, trio())
  gather.hear(1, join(1, [1, 2, 3], [3]), fast)
  expect gather.tick(200, fast) == :announce and gather.members() == [1, 2]
  expect gather.tick(400, fast) == :announce and gather.members() == [2]
  expect gather.tick(410, fast) == proposal(2, [2])
}

test "a computer that has given up on us is left out, and its other opinions are ignored" {
  var gather = announced(1, trio())
  gather.hear(1, join(3, [1, 2, 3], [1, 2]), fast)
  expect gather.members() == [1, 2]
}

test "on a slow network, a computer that has given up on us may still come back and agree" {
  var gather = announced(1, trio())
  gather.hear(1, join(3, [1, 2, 3, 4], [1, 2]), slow)
  expect gather.join() == join(1, [1, 2, 3], [])

  gather.hear(90, join(2, [1, 2, 3], []), slow)
  gather.hear(95, join(3, [1, 2, 3], [], ring_number: 2), slow)
  expect gather.tick(100, slow) == proposal(3, [1, 2, 3])
}

test is_slow {
  10 => false
  11 => true
}

test "a computer that nobody answers proposes a ring of its own" {
  var gather = announced(4, Ring.solo(4, 2))
  expect gather.tick(10, fast) == proposal(3, [4])
}

test "a computer never gives up on itself, whatever it hears" {
  var gather = announced(1, trio())
  gather.hear(1, join(1, [1, 2, 3], [1]), fast)
  expect gather.members() == [1, 2, 3]
}

test "sets that were built in different ways agree, however high the computers go" {
  var gather = announced(1, Ring.solo(1, 0))
  gather.hear(1, join(200, [200, 64, 1, 129], [129]), fast)
  expect gather.members() == [1, 64, 200] and gather.tick(10, fast) == :announce

  gather.hear(11, join(64, [1, 64, 129, 200], [129]), fast)
  expect gather.tick(20, fast) == proposal(2, [1, 64, 200])
}
