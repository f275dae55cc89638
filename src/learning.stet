// Why a record holds only events that somebody delivered, and agrees with every other's order.
part of history

// Whatever has been learned, or has been sent in a gift, was first delivered by some computer.
spec fn shares_only_delivered(nodes: [Node], sent: [Send]) -> Bool {
  opaque
  (every node in nodes {
    every entry in node.ledger.journal {
      if entry.notice is :learned(message) { was_delivered(message, nodes) }
    }
  })
    and every send in sent {
      if send is :to_one(_, :gift(gift)) | :to_all(:gift(gift)) {
        every message in gift.messages { was_delivered(message, nodes) }
      }
    }
}

spec fn was_delivered(message: Message, nodes: [Node]) -> Bool {
  any node in nodes { delivers(message, node.ledger.journal) }
}

spec fn delivers(message: Message, journal: [Entry]) -> Bool {
  any entry in journal { entry.notice == :delivered(message) }
}

proof fn step_shares_only_delivered(room: Room, step: Step) {
  require shares_only_delivered(room.nodes, room.sent) and 0 <= step.at < room.nodes.size
  require if step.packet is some(packet) { was_sent(step.at + 1, packet, room.sent) }
  require shares_truly(room.nodes[step.at], step.packet, step.node, step.sends)
  claim shares_only_delivered(room.after(step).nodes, room.after(step).sent)

  later = room.after(step)
  prove every message: Message {
    if was_delivered(message, room.nodes) { was_delivered(message, later.nodes) }
  }
}

// A post, a crash or a restart is like a step with no packet and nothing to send.
proof fn cue_shares_only_delivered(room: Room, at: Int, node: Node) {
  require shares_only_delivered(room.nodes, room.sent) and 0 <= at < room.nodes.size
  require shares_truly(room.nodes[at], none, node, [])
  claim shares_only_delivered(room.nodes.with_item_at(at, node), room.sent)

  step_shares_only_delivered(room, Step { at, packet: none, node, sends: [] })
}

// A record has just what its computer delivered or learned, and somebody delivered each of those.
pub spec fn is_true_record(record: [Message], own: [Entry], journals: [List<Entry>]) -> Bool {
  opaque
  (every message: Message { record.has(message) == has_shown(message, own) })
    and every message in record {
      any journal in journals { delivers(message, journal) }
    }
}

// Two records never have a pair of events in opposite orders. So one never has an event twice.
pub spec fn records_share_order(one: [Message], other: [Message]) -> Bool {
  opaque
  every a: Int {
    every b: Int {
      not (lists_in_turn(one, a, b) and lists_in_turn(other, b, a))
    }
  }
}

// A record never contradicts a computer's order of delivery.
pub spec fn follows_deliveries(record: [Message], journal: [Entry]) -> Bool {
  opaque
  every a: Int {
    every b: Int {
      not (lists_in_turn(record, a, b) and has_events_in_turn(journal, b, a))
    }
  }
}

spec fn lists_in_turn(record: [Message], first: Int, second: Int) -> Bool {
  any j in 0..record.size {
    record[j].event.id == second and any i in 0..j { record[i].event.id == first }
  }
}

// Whether these are a computer's journal and record, as they're read out at the end of a run.
pub spec fn is_read_from(node: Node, journal: [Entry], record: [Message]) -> Bool {
  identical(journal, node.ledger.journal)
    and is_in_stamp_order(record)
    and every message: Message { record.has(message) == node.ledger.record.has(message) }
}

pub spec fn are_records_right(records: [List<Message>], journals: [List<Entry>]) -> Bool {
  opaque
  records.size == journals.size and every at, record in records {
    is_in_stamp_order(record)
      and is_true_record(record, journals[at], journals)
      and (every other in records { records_share_order(record, other) })
      and every journal in journals { follows_deliveries(record, journal) }
  }
}

pub proof fn records_agree(room: Room, records: [List<Message>], journals: [List<Entry>]) {
  require room.is_sound()
  require records.size == room.nodes.size and journals.size == room.nodes.size
  require every at, node in room.nodes { is_read_from(node, journals[at], records[at]) }
  claim are_records_right(records, journals)

  prove every record in records {
    every message in record { was_delivered(message, room.nodes) }
  }

  prove every record in records {
    every other in records { records_share_order(record, other) }
  } by {
    pair_of_records_agrees(room, record, other)
  }

  prove every record in records {
    every node in room.nodes { follows_deliveries(record, node.ledger.journal) }
  } by {
    record_follows(room, record, node)
  }
}

spec fn is_sorted_and_delivered(record: [Message], nodes: [Node]) -> Bool {
  is_in_stamp_order(record) and every message in record { was_delivered(message, nodes) }
}

// An event has one stamp, and both records are in the order of their stamps.
proof fn pair_of_records_agrees(room: Room, one: [Message], other: [Message]) {
  require room.is_sound()
  require is_sorted_and_delivered(one, room.nodes) and is_sorted_and_delivered(other, room.nodes)
  claim records_share_order(one, other)

  prove every message in one { is_sent(message, room.sent) }
  prove every message in other { is_sent(message, room.sent) }
}

proof fn record_follows(room: Room, record: [Message], node: Node) {
  require room.is_sound() and knows_only_sent(node, room.sent)
  require is_sorted_and_delivered(record, room.nodes)
  claim follows_deliveries(record, node.ledger.journal)

  prove every message in record { is_sent(message, room.sent) }
  prove every entry in node.ledger.journal {
    if entry.notice is :delivered(message) {
      knows(node.ledger, message) and is_sent(message, room.sent)
    }
  }
}
