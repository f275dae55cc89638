// Why no event is lost. It leaves its computer's outbox only for a message that the computer holds,
// and the computer delivers that message before it leaves the ring, by settling or by restarting.
part of history

spec fn loses_no_event(room: Room) -> Bool {
  has_every_post(room) and accounts_for_messages(room) and has_full_reports(room)
}

// Just the events that were posted at a computer that was on are in its outbox or have been sent.
spec fn has_every_post(room: Room) -> Bool {
  opaque
  every id, post in room.posts {
    post.event.id == id
      and post.computer <= room.nodes.size
      and post.was_on
        == (room.nodes[post.computer - 1].outbox.items().has(post.event)
          or is_numbered(post.event, room.sent))
  }
}

spec fn is_numbered(event: Event, sent: [Send]) -> Bool {
  any message: Message { is_sent(message, sent) and message.event == event }
}

spec fn accounts_for_messages(room: Room) -> Bool {
  opaque
  every message: Message {
    if is_sent(message, room.sent) {
      message.sender <= room.nodes.size
        and accounts_for(room.nodes[message.sender - 1].ledger, message)
    }
  }
}

// A report stays full, since its computer will never number anything more on that ring.
spec fn has_full_reports(room: Room) -> Bool {
  opaque
  every token: Token {
    if has_token(token, room) and token.cargo is :recovery(recovery) {
      every report in recovery.reports { is_full(report, room.sent) and has_left(report, room) }
    }
  }
}

spec fn has_left(report: Report, room: Room) -> Bool {
  report.computer <= room.nodes.size
    and report.ring.number < room.nodes[report.computer - 1].ring.id.number
}

// A report names each message's real sender, and leaves out none of its own computer's messages.
spec fn is_full(report: Report, sent: [Send]) -> Bool {
  opaque
  (every number, sender in report.waiting {
    any message: Message {
      is_sent(message, sent)
        and message.stamp == Stamp { ring: report.ring, number }
        and message.sender == sender
    }
  })
    and every message: Message {
      if is_sent(message, sent)
          and message.sender == report.computer
          and message.stamp.ring == report.ring {
        message.stamp.number <= report.delivered or report.waiting.has(message.stamp.number)
      }
    }
}

proof fn step_loses_no_event(room: Room, step: Step) {
  require room.is_sound() and room.allows(step)
  claim loses_no_event(room.after(step))

  step_has_every_post(room, step)
  step_accounts_for_messages(room, step)
  step_has_full_reports(room, step)
}

proof fn step_has_every_post(room: Room, step: Step) {
  require numbers_events_once(room) and has_every_post(room) and room.allows(step)
  claim has_every_post(room.after(step))
}

// A number means one message, so a computer that has the number has that message.
proof fn held_is_accounted_for(node: Node, message: Message, sent: [Send]) {
  require knows_only_sent(node, sent) and are_stamps_unique(sent) and is_sent(message, sent)
  require node.ledger.holds(message.stamp) and message.stamp.number >= 1
  claim accounts_for(node.ledger, message)

  prove every other: Message {
    if knows(node.ledger, other) and other.stamp == message.stamp { other == message }
  }

  prove every entry in node.ledger.journal {
    if entry.notice is :delivered(other) { knows(node.ledger, other) }
  }
}

proof fn step_accounts_for_messages(room: Room, step: Step) {
  require room.is_sound() and room.allows(step)
  claim accounts_for_messages(room.after(step))

  step_numbers_events_once(room, step)
  step_uses_numbers_once(room, step)
  later = room.after(step)
  node = room.nodes[step.at]
  prove knows_only_sent(step.node, later.sent) and are_stamps_unique(later.sent)
  prove every message: Message {
    if is_sent(message, later.sent)
        and step.node.ledger.holds(message.stamp)
        and message.stamp.number >= 1 {
      accounts_for(step.node.ledger, message)
    }
  } by {
    held_is_accounted_for(step.node, message, later.sent)
  }

  prove every message: Message {
    if is_sent(message, later.sent) and not is_sent(message, room.sent) {
      message.sender == node.me and accounts_for(step.node.ledger, message)
    }
  }

  if step.node.ledger.ring != node.ledger.ring {
    prove every token: Token {
      every message: Message {
        if room.takes(step, token) and is_sent(message, room.sent) and message.sender == node.me {
          accounts_for(step.node.ledger, message)
        }
      }
    } by {
      settler_delivers_own(room, step, token, message)
    }
  }

  prove every message: Message {
    if is_sent(message, room.sent) and message.sender == node.me {
      accounts_for(step.node.ledger, message)
    }
  }
}

proof fn own_report_is_full(room: Room, at: Int, report: Report) {
  require numbers_events_once(room) and accounts_for_messages(room) and 0 <= at < room.nodes.size
  require is_report_of(report, at + 1, room.nodes[at].ledger)
  claim is_full(report, room.sent)
}

// A plan delivers a survivor's own message, since every report that has it names the same sender.
proof fn plan_delivers_own(
  settlement: Settlement,
  ring: Ring,
  reports: [Report],
  message: Message,
  sent: [Send],
) {
  require is_plan(settlement, ring, reports) and every report in reports { is_full(report, sent) }
  require are_stamps_unique(sent) and is_sent(message, sent) and message.stamp.ring == ring.id
  require any report in reports { report.computer == message.sender and report.ring == ring.id }
  claim message.stamp.number <= settlement.last
    and not settlement.given_up.has(message.stamp.number)

  prove is_held(message.stamp.number, ring.id, reports)
}

proof fn settler_has_full_reports(room: Room, step: Step, taken: Token, reports: [Report]) {
  require room.is_sound() and room.takes(step, taken)
  require settles_when_ready(room.nodes[step.at], taken, step.node.ledger)
  require adds_own_report(
    reports_on(taken, room.nodes[step.at]),
    reports,
    step.at + 1,
    room.nodes[step.at].ledger,
  )
  claim every report in reports {
    is_full(report, room.sent)
      and if report.computer == step.at + 1 { report.ring == room.nodes[step.at].ledger.ring.id }
  }

  node = room.nodes[step.at]
  passed = token_of(step.node) else return
  turn_adds_one_token(room, step, taken, passed)
  taken_is_true(room, step, taken)
  prove every report: Report {
    if is_report_of(report, step.at + 1, node.ledger) { is_full(report, room.sent) }
  } by {
    own_report_is_full(room, step.at, report)
  }

  if taken.cargo is :ordering(_) {
    own = token_of(node) else return
    prove has_token(own, room) and own.ring == taken.ring
    prove own.cargo is :recovery(recovery) and identical(recovery.reports, reports)
  }
}

proof fn settler_delivers_own(room: Room, step: Step, taken: Token, message: Message) {
  require room.is_sound() and room.takes(step, taken)
  require step.node.ledger.ring != room.nodes[step.at].ledger.ring
  require knows_only_sent(step.node, room.after(step).sent)
    and are_stamps_unique(room.after(step).sent)
  require is_sent(message, room.sent) and message.sender == step.at + 1
  claim accounts_for(step.node.ledger, message)

  node = room.nodes[step.at]
  prove accounts_for(node.ledger, message) and is_sent(message, room.after(step).sent)
  if delivers(message, node.ledger.journal) { return }
  prove settles_when_ready(node, taken, step.node.ledger)
  prove every reports: List<Report> {
    every settlement: Settlement {
      if adds_own_report(reports_on(taken, node), reports, node.me, node.ledger)
          and is_ready_for(settlement, reports, taken.ring.members, node.ledger) {
        message.stamp.number <= settlement.last
          and not settlement.given_up.has(message.stamp.number)
      }
    }
  } by {
    settler_has_full_reports(room, step, taken, reports)
    plan_delivers_own(settlement, node.ledger.ring, reports, message, room.sent)
  }

  prove any entry in step.node.ledger.journal {
    entry.notice is :delivered(other) and other.stamp == message.stamp
  }
}

proof fn report_stays_full(room: Room, step: Step, report: Report) {
  require numbers_events_once(room) and room.allows(step) and is_full(report, room.sent)
  require has_left(report, room.after(step))
  claim is_full(report, room.after(step).sent)
}

proof fn step_has_full_reports(room: Room, step: Step) {
  require room.is_sound() and room.allows(step)
  claim has_full_reports(room.after(step))

  later = room.after(step)
  prove every report: Report {
    if has_left(report, room) { has_left(report, later) }
  }

  prove every report: Report {
    if is_full(report, room.sent) and has_left(report, later) { is_full(report, later.sent) }
  } by {
    report_stays_full(room, step, report)
  }

  prove every report: Report {
    if is_report_of(report, step.at + 1, room.nodes[step.at].ledger) { is_full(report, room.sent) }
  } by {
    own_report_is_full(room, step.at, report)
  }

  if room.waits(step) { wait_adds_no_token(room, step) }
  prove every taken: Token {
    if room.takes(step, taken) { has_full_reports(later) }
  } by {
    if token_of(step.node) is some(passed) { turn_adds_one_token(room, step, taken, passed) }
  }
}

proof fn post_loses_no_event(room: Room, post: Post, node: Node) {
  require room.is_sound()
  require post.computer <= room.nodes.size and post.event.id == room.posts.size
  require is_queueing(room.nodes[post.computer - 1], post.event, node)
  require post.was_on == room.nodes[post.computer - 1].is_on()

  spec later = Room {
    ..room,
    nodes: room.nodes.with_item_at(post.computer - 1, node),
    posts: room.posts + [post],
  }

  claim loses_no_event(later)

  prove every token: Token { has_token(token, later) == has_token(token, room) }
  prove has_every_post(later)
}

proof fn lapse_loses_no_event(room: Room, at: Int, node: Node) {
  require room.is_sound()
  require 0 <= at < room.nodes.size and is_lapse(room.nodes[at], node)
  claim loses_no_event(Room { ..room, nodes: room.nodes.with_item_at(at, node) })
}

// If its computer was on, an event has been delivered there or is kept. If not, it isn't kept.
pub spec fn is_accounted_for(post: Post, journals: [List<Entry>], kept: Set<Int>) -> Bool {
  opaque
  if post.was_on {
    kept.has(post.event.id)
      or (post.computer <= journals.size
        and any entry in journals[post.computer - 1] { is_delivery_of(post.event.id, entry) })
  } else {
    not kept.has(post.event.id)
  }
}

pub spec fn are_kept_ids(ids: Set<Int>, nodes: [Node]) -> Bool {
  every id: Int {
    ids.has(id) == any node in nodes { has_yet_to_deliver(node, id) }
  }
}

pub proof fn posts_are_accounted_for(room: Room, journals: [List<Entry>], kept: Set<Int>) {
  require room.is_sound() and are_kept_ids(kept, room.nodes)
  require journals.size == room.nodes.size
  require every at, node in room.nodes { identical(journals[at], node.ledger.journal) }
  claim every post in room.posts { is_accounted_for(post, journals, kept) }
}
