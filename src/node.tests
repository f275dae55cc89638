import bitset { BitSet }
import ./ring { RingId, Stamp }
import ./testing/samples { delivered_numbers, delivered_texts }

// Two computers that the test passes packets between by hand.
type Pair { nodes: List<Node>, in_flight: List<(Computer, Packet)> = [], now: Millis = 0 }

fn Pair.send(edit self, from: Computer, sends: [Send]) {
  for send in sends {
    @in_flight.push(match send {
      :to_one(to, packet) => (to, packet)
      :to_all(packet) => (3 - from, packet)
    })
  }
}

// Each packet takes one millisecond, and arrives twice if it arrives at all.
fn Pair.run(edit self, duration: Millis, is_lost: fn(Packet) -> Bool) {
  for _ in 0..duration {
    @now += 1
    for (to, packet) in replace(edit @in_flight, []) {
      if is_lost(packet) { continue }
      for _ in 0..2 { @send(to, @nodes[to - 1].receive(@now, packet)) }
    }

    for me in 1..=2 { @send(me, @nodes[me - 1].tick(@now)) }
  }
}

fn running_pair() -> Pair {
  var pair = Pair { nodes: [Node.new(0, 1), Node.new(0, 2)] }
  pair.run(50, _ => false)
  expect pair.nodes.all(node => node.is_running() and node.ring.members == [1, 2])
  pair
}

test "a message isn't safe while one member lacks it, and is once it has been sent again" {
  var pair = running_pair()
  pair.nodes[0].post(Event { id: 1, text: "kick-off" })
  pair.run(200, packet => packet is :message(_))
  expect pair.nodes.map(node => (node.ledger.delivered, node.ledger.safe)) == [(1, 0), (0, 0)]

  pair.run(10, _ => false)
  expect pair.nodes.all(node => node.ledger.safe == 1 and delivered_numbers(node.ledger) == [1])
}

test "a token that's lost once is sent again, and the ring goes on" {
  var pair = running_pair()
  pair.run(5, packet => packet is :token(_))
  pair.run(200, _ => false)
  expect pair.nodes.all(node => node.is_running() and node.ledger.ring.id.number == 1)
}

test "the next ring doesn't run until the old ring's leftover has arrived" {
  var pair = running_pair()
  pair.nodes[0].post(Event { id: 1, text: "old" })
  pair.run(10, packet => packet is :message(_))
  pair.run(75, packet => packet is :message(_) | :token(_))
  pair.nodes[1].post(Event { id: 2, text: "new" })
  pair.run(200, packet => packet is :message(_))
  expect pair.nodes.all(node => node.ring.id.number == 2 and node.ledger.ring.id.number == 1)

  pair.run(20, _ => false)
  for node in pair.nodes {
    journal = node.ledger.journal
    expect delivered_texts(journal) == ["old", "new"]
    expect delivered_texts(journal.filter(entry => entry.ring.number == 1)) == ["old"]
    expect delivered_texts(journal.filter(entry => entry.ring.number == 2)) == ["new"]
  }
}

test "a leftover is marked safe once the other member has it, and never if that member is gone" {
  is_gone = each(false, true)
  var pair = running_pair()
  pair.nodes[0].post(Event { id: 1, text: "old" })
  pair.run(10, packet => packet is :message(_))
  if is_gone { pair.nodes[1].crash(pair.now) }
  pair.run(75, packet => packet is :message(_) | :token(_))
  pair.run(300, packet => packet is :message(_))
  expect not pair.nodes[0].ledger.journal.any(entry => entry.notice is :safe(_, _))

  pair.run(20, _ => false)
  notices = pair.nodes[0].ledger.journal.map(entry => entry.notice)
  expect notices.has(:safe(1, 1)) != is_gone and notices.has(:settled([1])) == is_gone
}

test "a crash loses neither the events that were waiting nor the ring number" {
  var pair = running_pair()
  pair.nodes[1].post(Event { id: 1, text: "unsent" })
  pair.nodes[1].restart(pair.now)
  pair.run(100, _ => false)
  for node in pair.nodes {
    expect node.is_running() and node.ring.members == [1, 2] and node.ring.id.number == 3
    expect delivered_numbers(node.ledger) == [1]
  }
}

// pc2 misses #1, so it can't deliver its own #2 before it crashes. pc1 may have missed #2.
test "an event that was numbered before a crash is delivered, and isn't numbered again" {
  is_heard = each(true, false)
  var pair = running_pair()
  pair.nodes[0].post(Event { id: 1, text: "missed" })
  pair.run(10, packet => packet is :message(_))
  pair.nodes[1].post(Event { id: 2, text: "numbered" })
  pair.run(10, packet => packet is :message(message) and (message.sender == 1 or not is_heard))
  expect pair.nodes[1].outbox.is_empty() and pair.nodes[1].ledger.delivered == 0

  pair.nodes[1].post(Event { id: 3, text: "waiting" })
  pair.nodes[1].restart(pair.now)
  pair.run(10, packet => packet is :message(_))
  pair.run(200, _ => false)
  for node in pair.nodes {
    record = node.ledger.record.messages()
    expect record.map(message => message.event.id) == [1, 2, 3]
    expect record[1].stamp == Stamp { ring: record[0].stamp.ring, number: 2 }
  }
}

test "a message that arrives after a computer has reported waits for the settlement" {
  var node = copy running_pair().nodes[1]
  stamp = Stamp { ring: node.ring.id, number: 1 }
  _ = node.tick(500)  // The token is long overdue.
  _ = node.receive(501, proposal([1, 2]))
  _ = node.receive(502, :message(Message {
    stamp,
    sender: 1,
    event: Event { id: 1, text: "late" },
  }))

  expect node.ring.id.number == 2 and node.ledger.holds(stamp)
  expect delivered_numbers(node.ledger).is_empty()
}

test "a computer takes a new ring's token only if it has the same members in mind" {
  var node = copy running_pair().nodes[1]
  _ = node.tick(500)
  expect node.receive(501, proposal([1, 2, 3])).is_empty()
  expect node.receive(502, proposal([1, 2])) is [:to_one(1, :token(_))]
}

test "a member's join from before the last ring ran doesn't shut anyone out of the next" {
  var node = copy running_pair().nodes[1]
  _ = node.tick(500)
  ring_number = each(0, 1)
  join = Join { sender: 1, candidates: BitSet.of([1, 2, 3]), failed: BitSet.of([3]), ring_number }
  _ = node.receive(501, :join(join))
  expect node.tick(502) is [:to_all(:join(own))] and own.failed.has(3) == (ring_number == 1)
}

test "a computer times a round trip by its own clock, whatever the other's says" {
  var one = Node.new(500, 1), other = Node.new(90_000, 2)
  expect one.tick(500).has(:to_all(:ping(1, 500)))
  expect other.receive(90_040, :ping(1, 500)) == [:to_one(1, :echo(500))]
  expect one.receive(570, :echo(500)).is_empty() and one.pace.round_trip == 70

  one.crash(580)
  expect one.tick(1500).is_empty() and one.receive(1501, :ping(2, 91_000)).is_empty()
  one.restart(1502)
  expect one.pace.round_trip == 0
}

test "a computer gives and learns only while its ring runs" {
  var pair = running_pair()
  pair.nodes[1].crash(pair.now)
  pair.nodes[0].post(Event { id: 1, text: "missed" })
  pair.run(300, _ => false)
  pair.nodes[1].restart(pair.now)
  pair.run(100, packet => packet is :gift(gift) and not gift.messages.is_empty())

  var giver = copy pair.nodes[0], learner = copy pair.nodes[1]
  ask = Packet.ask(learner.catch_up.ask(2, learner.ledger))
  [:to_one(2, gift)] = giver.receive(500, ask) else panic("a running member answers")
  is_running = each(true, false)
  if not is_running {
    _ = giver.tick(900)  // The token is long overdue.
    _ = learner.tick(900)
    if each(true, false) { _ = learner.receive(901, proposal([1, 2], 9)) }
  }

  _ = learner.receive(902, gift)
  expect (learner.ledger.record.size == 1) == is_running
  expect giver.receive(902, ask).is_empty() != is_running
}

fn proposal(members: List<Computer>, number: Int = 2) -> Packet {
  ring = Ring { id: RingId { number, leader: 1 }, members }
  :token(Token { ring, hop: 1, cargo: :recovery(Recovery {}) })
}
