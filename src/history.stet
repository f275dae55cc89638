// What's true of the whole room, whichever of the packets that were sent each computer gets, and
// whenever. The simulator is proved to keep it true. None of this is ever run.
//
// The rules for users are `safe_is_held`, `journals_agree`, `records_agree`, `posts_stay_in_order`
// and `posts_are_accounted_for`. They follow from `Room.is_sound`, which every change to a computer
// preserves, given only what steps.stet says of it.
//
// A change is a post, a lapse (a crash or a restart) or a step, which is either a turn with the
// token or a wait without it. A lemma that a change preserves a property is named for the two, as
// in `lapse_is_sound` and `turn_uses_numbers_once`.
part keeping, learning, numbering, posting, safety, tokens

import ./ledger {
  Entry, Ledger, all_hold, has_shown, holds_through, is_report_of, accounts_for, knows,
}
import ./lounge { Post }
import ./network { was_sent }
import ./node {
  Node, Packet, Pass, Send, could_take, has_marked_safe, has_yet_to_deliver, is_lapse, is_queueing,
  is_sent, is_step, is_truthful, is_turn, is_waiting, last_number, marks_nothing, pass_in, pass_of,
  passed_on, reports_on, settles_when_ready, shares_truly, takes_token, token_of,
}
import ./record { comes_before, is_in_stamp_order }
import ./recovery { adds_own_report, have_all_reported, is_ready_for }
import ./ring { Computer, Event, Message, Ring, RingId, Stamp }
import ./settlement { Report, Settlement, is_held, is_plan, is_unbroken }
import ./token { Token }

// `seen` has each computer as it was before and after each of its steps so far.
pub spec data Room { nodes: List<Node>, posts: List<Post>, sent: List<Send>, seen: List<Node> }

// The computer at this index gets a packet, or a tick if that's none. It becomes `node`, and sends.
pub spec data Step { at: Int, packet: Packet?, node: Node, sends: List<Send> }

spec fn Room.allows(self, step: Step) -> Bool {
  0 <= step.at < @nodes.size
    and (if step.packet is some(packet) { was_sent(step.at + 1, packet, @sent) })
    and is_step(@nodes[step.at], step.packet, step.node, step.sends)
}

pub spec fn Room.after(self, step: Step) -> Room {
  if not (0 <= step.at < @nodes.size) { return self }
  Room {
    ..self,
    nodes: @nodes.with_item_at(step.at, step.node),
    sent: @sent + step.sends,
    seen: @seen + [@nodes[step.at], step.node],
  }
}

// Whether the step is a turn with this token.
spec fn Room.takes(self, step: Step, token: Token) -> Bool {
  @allows(step)
    and takes_token(@nodes[step.at], step.packet, token)
    and is_turn(@nodes[step.at], token, step.node, step.sends)
    and is_truthful(@nodes[step.at], token, step.node, step.sends)
}

spec fn Room.waits(self, step: Step) -> Bool {
  @allows(step)
    and is_waiting(@nodes[step.at], step.packet, step.node, step.sends)
    and marks_nothing(@nodes[step.at], step.node, step.sends)
}

pub spec fn Room.is_sound(self) -> Bool {
  numbers_events_once(self)
    and uses_numbers_once(self)
    and numbers_in_post_order(self)
    and has_consistent_tokens(self)
    and tells_truth(self)
    and shares_only_delivered(@nodes, @sent)
    and loses_no_event(self)
}

pub proof fn step_is_sound(room: Room, step: Step) {
  require room.is_sound() and room.allows(step)
  claim room.after(step).is_sound()

  step_numbers_events_once(room, step)
  step_uses_numbers_once(room, step)
  step_numbers_in_post_order(room, step)
  step_shares_only_delivered(room, step)
  step_loses_no_event(room, step)
  if room.waits(step) {
    wait_has_consistent_tokens(room, step)
    wait_tells_truth(room, step)
  }

  prove every token: Token {
    if room.takes(step, token) { room.after(step).is_sound() }
  } by {
    turn_has_consistent_tokens(room, step, token)
    turn_tells_truth(room, step, token)
  }
}

pub proof fn post_is_sound(room: Room, post: Post, node: Node) {
  require room.is_sound() and post.computer <= room.nodes.size and post.event.id == room.posts.size
  require is_queueing(room.nodes[post.computer - 1], post.event, node)
  require post.was_on == room.nodes[post.computer - 1].is_on()

  spec later = Room {
    ..room,
    nodes: room.nodes.with_item_at(post.computer - 1, node),
    posts: room.posts + [post],
  }

  claim later.is_sound()

  cue_shares_only_delivered(room, post.computer - 1, node)
  post_loses_no_event(room, post, node)
  prove every pass: Pass { is_live(pass, later) == is_live(pass, room) }
  prove every token: Token { has_token(token, later) == has_token(token, room) }
  prove every token: Token {
    if is_live_token(token, later) { is_live_token(token, room) }
  }

  prove every ring: Ring {
    if is_ring(ring, later) { is_ring(ring, room) }
  }

  prove numbers_events_once(later)
  prove uses_numbers_once(later)
  prove numbers_in_post_order(later)
  prove has_consistent_tokens(later)
}

pub proof fn lapse_is_sound(room: Room, at: Int, node: Node) {
  require room.is_sound() and 0 <= at < room.nodes.size and is_lapse(room.nodes[at], node)
  claim Room { ..room, nodes: room.nodes.with_item_at(at, node) }.is_sound()

  cue_shares_only_delivered(room, at, node)
  lapse_loses_no_event(room, at, node)
  later = Room { ..room, nodes: room.nodes.with_item_at(at, node) }
  prove every pass: Pass {
    if is_live(pass, later) { is_live(pass, room) }
  }

  prove every token: Token { has_token(token, later) == has_token(token, room) }
  prove every token: Token {
    if is_live_token(token, later) { is_live_token(token, room) }
  }

  prove every ring: Ring {
    if is_ring(ring, later) {
      is_ring(ring, room) or (ring == node.ring and not has_begun(ring.id, room))
    }
  }

  prove numbers_events_once(later) and uses_numbers_once(later)
  prove has_consistent_tokens(later)
}

// A message is marked safe only once every member of its ring has really held it, whether that ring
// was running or being settled. The room is sound after every step, so none of them got it later.
pub proof fn safe_is_held(room: Room, node: Node, entry: Entry, ring: Ring) {
  require room.is_sound() and any other in room.nodes { identical(other, node) }
  require node.ledger.journal.has(entry) and is_ring(ring, room) and ring.id == entry.ring
  claim if entry.notice is :safe(_, last) and last >= 1 {
    every member in ring.members { has_held(member, ring.id, last, room.seen) }
  }

  prove are_marks_true(node.ledger, room.seen)
  prove every other in room.seen { is_ring(other.ledger.ring, room) }
}

// Two computers never deliver the same pair of events in opposite orders, whatever their numbers.
pub spec fn journals_share_order(one: [Entry], other: [Entry]) -> Bool {
  opaque
  every a: Int {
    every b: Int {
      not (has_events_in_turn(one, a, b) and has_events_in_turn(other, b, a))
    }
  }
}

// Two events never share a number, so a number means the same message to every computer.
pub spec fn journals_share_numbering(one: [Entry], other: [Entry]) -> Bool {
  opaque
  every first in one {
    every second in other {
      if first.notice is :delivered(a) and second.notice is :delivered(b) {
        (a.stamp == b.stamp) == (a.event.id == b.event.id)
      }
    }
  }
}

// A computer never delivers an event twice, or one that its sender didn't post.
pub spec fn delivers_posts_once(journal: [Entry], posts: [Post]) -> Bool {
  opaque
  (every id: Int { not has_events_in_turn(journal, id, id) }) and every entry in journal {
    if entry.notice is :delivered(message) { is_posted(message.sender, message.event, posts) }
  }
}

// Whether a journal delivers the events with these ids in this order, whatever their numbers are.
spec fn has_events_in_turn(journal: [Entry], first: Int, second: Int) -> Bool {
  any j in 0..journal.size {
    is_delivery_of(second, journal[j]) and any i in 0..j { is_delivery_of(first, journal[i]) }
  }
}

spec fn is_delivery_of(id: Int, entry: Entry) -> Bool {
  entry.notice is :delivered(message) and message.event.id == id
}

spec fn is_posted(computer: Computer, event: Event, posts: [Post]) -> Bool {
  posts.get(event.id) is some(post) and post.computer == computer and post.event == event
}

pub proof fn journals_agree(room: Room) {
  require room.is_sound()
  claim every one in room.nodes {
    every other in room.nodes {
      delivers_posts_once(one.ledger.journal, room.posts)
        and journals_share_order(one.ledger.journal, other.ledger.journal)
        and journals_share_numbering(one.ledger.journal, other.ledger.journal)
    }
  }

  prove every one in room.nodes {
    every other in room.nodes {
      delivers_posts_once(one.ledger.journal, room.posts)
        and journals_share_order(one.ledger.journal, other.ledger.journal)
        and journals_share_numbering(one.ledger.journal, other.ledger.journal)
    }
  } by {
    pair_agrees(room, one, other)
  }
}

// An event has the same stamp in both journals, and each journal is in the order of its stamps.
proof fn pair_agrees(room: Room, one: Node, other: Node) {
  require room.is_sound() and knows_only_sent(one, room.sent) and knows_only_sent(other, room.sent)
  claim journals_share_numbering(one.ledger.journal, other.ledger.journal)
  claim journals_share_order(one.ledger.journal, other.ledger.journal)
  claim delivers_posts_once(one.ledger.journal, room.posts)

  prove every entry in one.ledger.journal {
    if entry.notice is :delivered(message) {
      knows(one.ledger, message) and is_sent(message, room.sent)
    }
  }

  prove every entry in other.ledger.journal {
    if entry.notice is :delivered(message) {
      knows(other.ledger, message) and is_sent(message, room.sent)
    }
  }

  prove journals_share_numbering(one.ledger.journal, other.ledger.journal)
}
