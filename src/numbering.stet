// Why each event gets one number, and each number goes to one event.
part of history

// No event is numbered twice: it's in one outbox, or it has left that for one message.
spec fn numbers_events_once(room: Room) -> Bool {
  opaque
  (every at, node in room.nodes {
    node.me == at + 1 and has_posts_in_turn(node, room.posts) and knows_only_sent(node, room.sent)
  })
    and (every send in room.sent { send is not :to_one(_, :message(_)) })
    and every message: Message {
      if is_sent(message, room.sent) { is_only_home(message, room) }
    }
}

spec fn has_posts_in_turn(node: Node, posts: [Post]) -> Bool {
  events = node.outbox.items()
  every j in 0..events.size {
    is_posted(node.me, events[j], posts) and every i in 0..j { events[i].id < events[j].id }
  }
}

spec fn knows_only_sent(node: Node, sent: [Send]) -> Bool {
  every message: Message {
    if knows(node.ledger, message) { is_sent(message, sent) }
  }
}

// The message has a posted event, which is in no outbox and no other message.
spec fn is_only_home(message: Message, room: Room) -> Bool {
  is_posted(message.sender, message.event, room.posts)
    and (every node in room.nodes {
      every event in node.outbox.items() { event.id != message.event.id }
    })
    and every other: Message {
      if is_sent(other, room.sent) and other.event.id == message.event.id { other == message }
    }
}

proof fn step_numbers_events_once(room: Room, step: Step) {
  require numbers_events_once(room) and room.allows(step)
  claim numbers_events_once(room.after(step))
}

// No number is handed out twice. Copies of a ring's token may be on their way for a long time, but
// only one of them can still be taken, and it's past every number that the ring has used.
spec fn uses_numbers_once(room: Room) -> Bool {
  opaque
  (every node in room.nodes {
    if passed_on(node) is some(pass) { is_passed(pass, room) }
  })
    and (every send in room.sent { send is not :to_all(:token(_)) })
    and (every pass: Pass {
      if is_passed(pass, room) { has_begun(pass.ring, room) }
    })
    and (every message: Message {
      if is_sent(message, room.sent) { has_begun(message.stamp.ring, room) }
    })
    and has_one_token(room)
    and are_tokens_ahead(room)
    and are_stamps_unique(room.sent)
}

spec fn has_one_token(room: Room) -> Bool {
  every one: Pass {
    every other: Pass {
      if is_live(one, room) and is_live(other, room) and one.ring == other.ring { one == other }
    }
  }
}

spec fn are_tokens_ahead(room: Room) -> Bool {
  every pass: Pass {
    every message: Message {
      if is_live(pass, room) and is_sent(message, room.sent) and message.stamp.ring == pass.ring {
        message.stamp.number <= pass.last_number
      }
    }
  }
}

spec fn are_stamps_unique(sent: [Send]) -> Bool {
  every one: Message {
    every other: Message {
      if is_sent(one, sent) and is_sent(other, sent) and one.stamp == other.stamp { one == other }
    }
  }
}

spec fn is_passed(pass: Pass, room: Room) -> Bool {
  any send in room.sent { pass_in(send) == pass }
}

spec fn is_live(pass: Pass, room: Room) -> Bool {
  is_passed(pass, room)
    and pass.to <= room.nodes.size
    and could_take(room.nodes[pass.to - 1], pass.ring, pass.hop)
}

// A ring's leader has reached its number, and so will never propose it again.
spec fn has_begun(ring: RingId, room: Room) -> Bool {
  ring.leader <= room.nodes.size and ring.number <= room.nodes[ring.leader - 1].ring.id.number
}

proof fn step_uses_numbers_once(room: Room, step: Step) {
  require numbers_events_once(room) and uses_numbers_once(room) and room.allows(step)
  claim uses_numbers_once(room.after(step))

  later = room.after(step)
  prove every token: Token {
    if room.takes(step, token) { uses_numbers_once(later) }
  } by {
    turn_uses_numbers_once(room, step, token)
  }

  if not any token: Token { room.takes(step, token) } {
    prove every pass: Pass {
      if is_live(pass, later) { is_live(pass, room) }
    }

    prove every message: Message { is_sent(message, later.sent) == is_sent(message, room.sent) }
  }
}

// The token that's taken is its ring's only live one, or else the ring is new and has none.
// Afterward its copies are stale, and the one that's passed on takes its place.
proof fn turn_replaces_token(room: Room, step: Step, token: Token) {
  require numbers_events_once(room) and uses_numbers_once(room) and room.takes(step, token)
  claim if step.packet is none {
    not has_begun(token.ring.id, room)
  } else {
    is_live(pass_of(room.nodes[step.at].me, token), room)
  }

  claim every pass: Pass {
    if is_live(pass, room.after(step)) {
      pass == passed_on(step.node) or (is_live(pass, room) and pass.ring != token.ring.id)
    }
  }
}

proof fn turn_uses_numbers_once(room: Room, step: Step, token: Token) {
  require numbers_events_once(room) and uses_numbers_once(room) and room.takes(step, token)
  claim uses_numbers_once(room.after(step))

  turn_replaces_token(room, step, token)
  later = room.after(step)
  passed = passed_on(step.node) else return
  prove every message: Message {
    if is_sent(message, room.sent) and message.stamp.ring == token.ring.id {
      message.stamp.number <= last_number(token)
    }
  }

  prove every message: Message {
    if is_sent(message, later.sent) and not is_sent(message, room.sent) {
      message.stamp.ring == token.ring.id
        and message.sender == step.at + 1
        and last_number(token) < message.stamp.number <= passed.last_number
        and message.event
          == room.nodes[step.at].outbox.items()[message.stamp.number - last_number(token) - 1]
    }
  }

  prove has_one_token(later)
  prove are_tokens_ahead(later)
  prove are_stamps_unique(later.sent)
}
