// What's true of the whole room after any steps, in terms of all that has ever been sent. The
// simulator is proved to keep it true. Nothing here is built into the program.
import ./ledger { Entry, knows }
import ./lounge { Post }
import ./node {
  Node, Packet, Pass, Send, could_take, is_sent, is_step, is_turn, is_waiting, last_number,
  takes_token, pass_in, pass_of, passed_on,
}
import ./network { was_sent }
import ./ring { Computer, Event, Message, RingId }
import ./token { Token }

// Two computers never deliver the same pair of events in opposite orders, whatever their numbers.
pub spec fn has_one_order(one: [Entry], other: [Entry]) -> Bool {
  opaque
  every a: Int {
    every b: Int {
      not (has_events_in_turn(one, a, b) and has_events_in_turn(other, b, a))
    }
  }
}

// Two events never share a number, so a number means the same message to every computer.
pub spec fn has_one_numbering(one: [Entry], other: [Entry]) -> Bool {
  opaque
  every first in one {
    every second in other {
      if first.notice is :delivered(a) and second.notice is :delivered(b) {
        (a.stamp == b.stamp) == (a.event.id == b.event.id)
      }
    }
  }
}

// A computer never delivers an event twice, or one that its sender didn't post.
pub spec fn delivers_posts_once(journal: [Entry], posts: [Post]) -> Bool {
  opaque
  (every id: Int { not has_events_in_turn(journal, id, id) }) and every entry in journal {
    if entry.notice is :delivered(message) { is_posted(message.sender, message.event, posts) }
  }
}

// Whether a journal delivers the events with these ids in this order, whatever their numbers are.
spec fn has_events_in_turn(journal: [Entry], first: Int, second: Int) -> Bool {
  any j in 0..journal.size {
    is_delivery_of(second, journal[j]) and any i in 0..j { is_delivery_of(first, journal[i]) }
  }
}

spec fn is_delivery_of(id: Int, entry: Entry) -> Bool {
  entry.notice is :delivered(message) and message.event.id == id
}

// No event is numbered twice: it's in one outbox, or it has left that for one message.
pub spec fn numbers_events_once(nodes: [Node], posts: [Post], sent: [Send]) -> Bool {
  opaque
  (every at, node in nodes {
    node.me == at + 1 and has_posts_in_turn(node, posts) and knows_only_sent(node, sent)
  })
    and (every message: Message {
      if is_sent(message, sent) {
        is_posted(message.sender, message.event, posts) and every node in nodes {
          every event in node.outbox.items() { event.id != message.event.id }
        }
      }
    })
    and (every send in sent { send is not :to_one(_, :message(_)) })
    and every one: Message {
      every other: Message {
        if is_sent(one, sent) and is_sent(other, sent) and one.event.id == other.event.id {
          one == other
        }
      }
    }
}

pub spec fn is_posted(computer: Computer, event: Event, posts: [Post]) -> Bool {
  posts.get(event.id) is some(post) and post.computer == computer and post.event == event
}

spec fn has_posts_in_turn(node: Node, posts: [Post]) -> Bool {
  events = node.outbox.items()
  every j in 0..events.size {
    is_posted(node.me, events[j], posts) and every i in 0..j { events[i].id < events[j].id }
  }
}

spec fn knows_only_sent(node: Node, sent: [Send]) -> Bool {
  every message: Message {
    if knows(node.ledger, message) { is_sent(message, sent) }
  }
}

pub proof fn step_numbers_events_once(
  nodes: [Node],
  posts: [Post],
  sent: [Send],
  at: Int,
  packet: Packet?,
  after: Node,
  sends: [Send],
) {
  require 0 <= at < nodes.size and numbers_events_once(nodes, posts, sent)
  require if packet is some(given) { was_sent(nodes[at].me, given, sent) }
  require is_step(nodes[at], packet, after, sends)
  claim numbers_events_once(nodes.with_item_at(at, after), posts, sent + sends)
}

pub proof fn journals_agree(nodes: [Node], posts: [Post], sent: [Send]) {
  require numbers_events_once(nodes, posts, sent) and uses_numbers_once(nodes, sent)
  claim every one in nodes {
    every other in nodes {
      delivers_posts_once(one.ledger.journal, posts)
        and has_one_order(one.ledger.journal, other.ledger.journal)
        and has_one_numbering(one.ledger.journal, other.ledger.journal)
    }
  }

  prove every node in nodes {
    every entry in node.ledger.journal {
      if entry.notice is :delivered(message) {
        knows(node.ledger, message) and is_sent(message, sent)
      }
    }
  }
}

// No number is handed out twice. Copies of a ring's token may be on their way for a long time, but
// only one of them can still be taken, and it's past every number that the ring has used.
pub spec fn uses_numbers_once(nodes: [Node], sent: [Send]) -> Bool {
  opaque
  (every node in nodes {
    if passed_on(node) is some(pass) { is_passed(pass, sent) }
  })
    and (every send in sent { send is not :to_all(:token(_)) })
    and (every pass: Pass {
      if is_passed(pass, sent) { has_begun(pass.ring, nodes) }
    })
    and (every message: Message {
      if is_sent(message, sent) { has_begun(message.stamp.ring, nodes) }
    })
    and has_one_token(nodes, sent)
    and are_tokens_ahead(nodes, sent)
    and are_stamps_unique(sent)
}

spec fn has_one_token(nodes: [Node], sent: [Send]) -> Bool {
  every one: Pass {
    every other: Pass {
      if is_live(one, nodes, sent) and is_live(other, nodes, sent) and one.ring == other.ring {
        one == other
      }
    }
  }
}

spec fn are_tokens_ahead(nodes: [Node], sent: [Send]) -> Bool {
  every pass: Pass {
    every message: Message {
      if is_live(pass, nodes, sent) and is_sent(message, sent) and message.stamp.ring == pass.ring {
        message.stamp.number <= pass.last_number
      }
    }
  }
}

spec fn are_stamps_unique(sent: [Send]) -> Bool {
  every one: Message {
    every other: Message {
      if is_sent(one, sent) and is_sent(other, sent) and one.stamp == other.stamp { one == other }
    }
  }
}

spec fn is_passed(pass: Pass, sent: [Send]) -> Bool {
  any send in sent { pass_in(send) == pass }
}

spec fn is_live(pass: Pass, nodes: [Node], sent: [Send]) -> Bool {
  is_passed(pass, sent)
    and pass.to <= nodes.size
    and could_take(nodes[pass.to - 1], pass.ring, pass.hop)
}

// A ring's leader has reached its number, and so will never propose it again.
spec fn has_begun(ring: RingId, nodes: [Node]) -> Bool {
  ring.leader <= nodes.size and ring.number <= nodes[ring.leader - 1].ring.id.number
}

pub proof fn step_uses_numbers_once(
  nodes: [Node],
  posts: [Post],
  sent: [Send],
  at: Int,
  packet: Packet?,
  after: Node,
  sends: [Send],
) {
  require 0 <= at < nodes.size
    and numbers_events_once(nodes, posts, sent)
    and uses_numbers_once(nodes, sent)
  require if packet is some(given) { was_sent(nodes[at].me, given, sent) }
  require is_step(nodes[at], packet, after, sends)
  claim uses_numbers_once(nodes.with_item_at(at, after), sent + sends)

  prove every token: Token {
    if takes_token(nodes[at], packet, token) and is_turn(nodes[at], token, after, sends) {
      uses_numbers_once(nodes.with_item_at(at, after), sent + sends)
    }
  } by {
    turn_uses_numbers_once(nodes, posts, sent, at, packet, token, after, sends)
  }

  if is_waiting(nodes[at], packet, after, sends) {
    later = nodes.with_item_at(at, after)
    prove every pass: Pass {
      if is_live(pass, later, sent + sends) { is_live(pass, nodes, sent) }
    }

    prove every message: Message { is_sent(message, sent + sends) == is_sent(message, sent) }
  }
}

proof fn turn_uses_numbers_once(
  nodes: [Node],
  posts: [Post],
  sent: [Send],
  at: Int,
  packet: Packet?,
  token: Token,
  after: Node,
  sends: [Send],
) {
  require 0 <= at < nodes.size
    and numbers_events_once(nodes, posts, sent)
    and uses_numbers_once(nodes, sent)
  require if packet is some(given) { was_sent(nodes[at].me, given, sent) }
  require takes_token(nodes[at], packet, token) and is_turn(nodes[at], token, after, sends)
  claim uses_numbers_once(nodes.with_item_at(at, after), sent + sends)

  later = nodes.with_item_at(at, after)
  taken = pass_of(nodes[at].me, token)
  passed = passed_on(after) else return

  // The token that's taken is the ring's only live one, or else the ring is new and has none.
  prove nodes[at].me == at + 1
  prove if packet is none {
    not has_begun(token.ring.id, nodes)
  } else {
    is_live(taken, nodes, sent)
  }

  prove every pass: Pass {
    if is_live(pass, nodes, sent) and pass.ring == token.ring.id { pass == taken }
  }

  prove every message: Message {
    if is_sent(message, sent) and message.stamp.ring == token.ring.id {
      message.stamp.number <= taken.last_number
    }
  }

  // Afterward its copies are stale, and the one that's passed on takes its place.
  prove every pass: Pass {
    if is_live(pass, later, sent + sends) {
      pass == passed or (is_live(pass, nodes, sent) and pass.ring != token.ring.id)
    }
  }

  prove every message: Message {
    if is_sent(message, sent + sends) and not is_sent(message, sent) {
      message.stamp.ring == token.ring.id
        and message.sender == at + 1
        and taken.last_number < message.stamp.number <= passed.last_number
        and message.event == nodes[at].outbox.items()[message.stamp.number - taken.last_number - 1]
    }
  }

  prove has_one_token(later, sent + sends)
  prove are_tokens_ahead(later, sent + sends)
  prove are_stamps_unique(sent + sends)
}
