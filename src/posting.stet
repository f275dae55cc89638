// Why each computer's events keep the order in which they were posted, through any restarts. It
// numbers them from the front of its outbox, and never goes back to an earlier ring.
part of history

spec fn numbers_in_post_order(room: Room) -> Bool {
  opaque
  (every message: Message {
    if is_sent(message, room.sent) {
      message.sender <= room.nodes.size and has_moved_past(room.nodes[message.sender - 1], message)
    }
  })
    and every one: Message {
      every other: Message {
        if is_sent(one, room.sent) and is_sent(other, room.sent) and is_posted_before(one, other) {
          comes_before(one.stamp, other.stamp)
        }
      }
    }
}

// Its sender has only later events waiting, and is still on its ring or has gone on to a later one.
spec fn has_moved_past(sender: Node, message: Message) -> Bool {
  (every event in sender.outbox.items() { event.id > message.event.id })
    and (message.stamp.ring == sender.ring.id or message.stamp.ring.number < sender.ring.id.number)
}

// An event's id is its place among all the posts.
spec fn is_posted_before(one: Message, other: Message) -> Bool {
  one.sender == other.sender and one.event.id < other.event.id
}

proof fn step_numbers_in_post_order(room: Room, step: Step) {
  require numbers_events_once(room) and uses_numbers_once(room) and room.allows(step)
  require numbers_in_post_order(room)
  claim numbers_in_post_order(room.after(step))

  later = room.after(step)
  prove every token: Token {
    if room.takes(step, token) { numbers_in_post_order(later) }
  } by {
    turn_numbers_in_post_order(room, step, token)
  }
}

proof fn turn_numbers_in_post_order(room: Room, step: Step, token: Token) {
  require numbers_events_once(room) and uses_numbers_once(room) and room.takes(step, token)
  require numbers_in_post_order(room)
  claim numbers_in_post_order(room.after(step))

  turn_replaces_token(room, step, token)
  later = room.after(step)
  node = room.nodes[step.at]
  taken = node.outbox.size - step.node.outbox.size
  prove token.ring.id == node.ring.id or token.ring.id.number > node.ring.id.number
  prove every message: Message {
    if is_sent(message, room.sent) and message.stamp.ring == token.ring.id {
      message.stamp.number <= last_number(token)
    }
  }

  prove every message: Message {
    if is_sent(message, later.sent) and not is_sent(message, room.sent) {
      message.stamp.ring == token.ring.id
        and message.sender == step.at + 1
        and last_number(token) < message.stamp.number <= last_number(token) + taken
        and message.event == node.outbox.items()[message.stamp.number - last_number(token) - 1]
    }
  }
}

// A computer never delivers an event ahead of one that the same sender posted earlier.
pub spec fn delivers_in_post_order(journal: [Entry]) -> Bool {
  opaque
  every j in 0..journal.size {
    every i in 0..j {
      if journal[i].notice is :delivered(first) and journal[j].notice is :delivered(second) {
        not is_posted_before(second, first)
      }
    }
  }
}

// Nor does a record have them that way round.
pub spec fn is_in_post_order(record: [Message]) -> Bool {
  opaque
  every j in 0..record.size {
    every i in 0..j { not is_posted_before(record[j], record[i]) }
  }
}

pub proof fn posts_stay_in_order(room: Room, records: [List<Message>], journals: [List<Entry>]) {
  require room.is_sound()
  require records.size == room.nodes.size and journals.size == room.nodes.size
  require every at, node in room.nodes { is_read_from(node, journals[at], records[at]) }
  claim every journal in journals { delivers_in_post_order(journal) }
  claim every record in records { is_in_post_order(record) }

  prove every at, node in room.nodes {
    delivers_in_post_order(node.ledger.journal) and is_in_post_order(records[at])
  } by {
    node_follows_post_order(room, node, records[at])
  }
}

proof fn node_follows_post_order(room: Room, node: Node, record: [Message]) {
  require room.is_sound() and knows_only_sent(node, room.sent)
  require is_sorted_and_delivered(record, room.nodes)
  claim delivers_in_post_order(node.ledger.journal) and is_in_post_order(record)

  prove every message in record { is_sent(message, room.sent) }
  prove every entry in node.ledger.journal {
    if entry.notice is :delivered(message) {
      knows(node.ledger, message) and is_sent(message, room.sent)
    }
  }
}
