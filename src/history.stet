// What's true of the whole room after any steps, in terms of all that has ever been sent. The
// simulator is proved to keep it true. Nothing here is built into the program.
import ./ledger { Entry, knows }
import ./lounge { Post }
import ./node {
  Node, Packet, Pass, Send, could_take, is_sent, is_step, is_turn, is_waiting, last_number,
  may_take, pass_in, pass_of, passed_on,
}
import ./network { was_sent }
import ./ring { Computer, Event, Message, RingId }
import ./token { Token }

// Two computers never deliver the same pair of events in opposite orders, whatever their numbers.
pub spec fn has_one_order(one: [Entry], other: [Entry]) -> Bool {
  opaque
  every a: Int {
    every b: Int {
      not (has_events_in_turn(one, a, b) and has_events_in_turn(other, b, a))
    }
  }
}

// A computer never delivers an event twice, or one that its sender didn't post.
pub spec fn delivers_posts_once(journal: [Entry], posts: [Post]) -> Bool {
  opaque
  (every id: Int { not has_events_in_turn(journal, id, id) }) and every entry in journal {
    if entry.notice is :delivered(message) { is_posted(message.sender, message.event, posts) }
  }
}

// Whether a journal delivers the events with these ids in this order, whatever their numbers are.
spec fn has_events_in_turn(journal: [Entry], first: Int, second: Int) -> Bool {
  any j in 0..journal.size {
    is_delivery_of(second, journal[j]) and any i in 0..j { is_delivery_of(first, journal[i]) }
  }
}

spec fn is_delivery_of(id: Int, entry: Entry) -> Bool {
  entry.notice is :delivered(message) and message.event.id == id
}

// No event is numbered twice: it's in one outbox, or it has left that for one message.
pub spec fn numbers_events_once(nodes: [Node], posts: [Post], sent: [Send]) -> Bool {
  opaque
  (every at, node in nodes {
    node.me == at + 1 and has_posts_in_turn(node, posts) and knows_only_sent(node, sent)
  })
    and (every message: Message {
      if is_sent(message, sent) {
        is_posted(message.sender, message.event, posts) and every node in nodes {
          every event in node.outbox.items() { event.id != message.event.id }
        }
      }
    })
    and (every send in sent { send is not :to_one(_, :message(_)) })
    and every one: Message {
      every other: Message {
        if is_sent(one, sent) and is_sent(other, sent) and one.event.id == other.event.id {
          one == other
        }
      }
    }
}

pub spec fn is_posted(computer: Computer, event: Event, posts: [Post]) -> Bool {
  posts.get(event.id) is some(post) and post.computer == computer and post.event == event
}

spec fn has_posts_in_turn(node: Node, posts: [Post]) -> Bool {
  events = node.outbox.items()
  every j in 0..events.size {
    is_posted(node.me, events[j], posts) and every i in 0..j { events[i].id < events[j].id }
  }
}

spec fn knows_only_sent(node: Node, sent: [Send]) -> Bool {
  every message: Message {
    if knows(node.ledger, message) { is_sent(message, sent) }
  }
}

pub proof fn step_numbers_events_once(
  nodes: [Node],
  posts: [Post],
  sent: [Send],
  at: Int,
  packet: Packet?,
  after: Node,
  sends: [Send],
) {
  require 0 <= at < nodes.size and numbers_events_once(nodes, posts, sent)
  require if packet is some(given) { was_sent(nodes[at].me, given, sent) }
  require is_step(nodes[at], packet, after, sends)
  claim numbers_events_once(nodes.with_item_at(at, after), posts, sent + sends)
}

pub proof fn journals_agree(nodes: [Node], posts: [Post], sent: [Send]) {
  require numbers_events_once(nodes, posts, sent)
  claim every one in nodes {
    every other in nodes {
      delivers_posts_once(one.ledger.journal, posts)
        and has_one_order(one.ledger.journal, other.ledger.journal)
    }
  }

  prove every node in nodes {
    every entry in node.ledger.journal {
      if entry.notice is :delivered(message) {
        knows(node.ledger, message) and is_sent(message, sent)
      }
    }
  }
}
