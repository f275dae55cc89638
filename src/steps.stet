// What a computer may do in one step, which is a tick or a packet, and at the end of this file, in
// a crash, a restart or a post. Node's methods are proved to follow these rules, and history.stet
// goes on from there to the whole room.
part of node

// All the rules of a step. `packet` is none for a tick.
pub spec fn is_step(before: Node, packet: Packet?, after: Node, sends: [Send]) -> Bool {
  shares_truly(before, packet, after, sends)
    and drops_nothing(before, after, sends)
    and shows_nothing_until_running(before, after)
    and ((is_waiting(before, packet, after, sends) and marks_nothing(before, after, sends))
      or any token: Token {
        takes_token(before, packet, token)
          and is_turn(before, token, after, sends)
          and is_truthful(before, token, after, sends)
      })
}

// The same rules, for just the part of a step in which it has the token.
spec fn follows_turn_rules(
  now: Millis,
  before: Node,
  token: Token,
  after: Node,
  sends: [Send],
) -> Bool {
  is_turn(before, token, after, sends)
    and is_truthful(before, token, after, sends)
    and learns_only([], before.ledger, after.ledger)
    and drops_nothing(before, after, sends)
    and waits_if_alone(now, before, after)
}

// Until it has settled, a computer shows nothing more, so the report that it gave stays true.
spec fn shows_nothing_until_running(before: Node, after: Node) -> Bool {
  after.is_running() or identical(after.ledger.journal, before.ledger.journal)
}

// For 300 ms after a restart, it numbers no event on a ring of one.
spec fn waits_if_alone(now: Millis, before: Node, after: Node) -> Bool {
  if before.restarted_at is some(at) and now < at + 300 and after.ring.members == [after.me] {
    after.outbox.size == before.outbox.size
  }
}

// The token is the packet, except that on a tick a leader may make one for a new ring.
pub spec fn takes_token(node: Node, packet: Packet?, token: Token) -> Bool {
  if packet is some(given) {
    given is :token(got) and identical(got, token) and could_take(node, token.ring.id, token.hop)
  } else {
    token.ring.id.leader == node.me
      and token.ring.id.number > node.ring.id.number
      and token.cargo is :recovery(recovery)
      and recovery.reports.is_empty()
      and recovery.ready.is_empty()
  }
}

// Without the token, a computer numbers nothing and sends no message. It may keep the message that
// it was given, give up on its token, or on a tick send that again.
pub spec fn is_waiting(before: Node, packet: Packet?, after: Node, sends: [Send]) -> Bool {
  after.me == before.me
    and after.ring == before.ring
    and after.outbox.items() == before.outbox.items()
    and (passed_on(after) is none or passed_on(after) == passed_on(before))
    and (every message: Message {
      if knows(after.ledger, message) {
        knows(before.ledger, message) or (packet is some(:message(got)) and got == message)
      }
    })
    and every send in sends {
      send is :to_all(:join(_) | :beacon(_) | :ping(_, _))
          | :to_one(_, :echo(_) | :ask(_) | :gift(_))
        or (packet is none and pass_in(send) is some(pass) and pass == passed_on(before))
    }
}

// With the token, it numbers some events from the front of its outbox, and passes the token to one
// computer. Any other message that it sends is one that it knew.
pub spec fn is_turn(before: Node, token: Token, after: Node, sends: [Send]) -> Bool {
  taken = before.outbox.size - after.outbox.size
  pass = passed_on(after) else return false
  after.me == before.me
    and after.ring == token.ring
    and taken >= 0
    and after.outbox.items() == before.outbox.items()[taken..]
    and pass.ring == token.ring.id
    and pass.hop == token.hop + 1
    and pass.last_number == last_number(token) + taken
    and sends.any(send => pass_in(send) == pass)
    and (every message: Message {
      if knows(after.ledger, message) { knows(before.ledger, message) or is_sent(message, sends) }
    })
    and every send in sends {
      if send is :to_all(:message(message)) {
        knows(before.ledger, message)
          or (message.sender == before.me
            and message.stamp.ring == token.ring.id
            and numbers_one_of(message, before.outbox.items()[..taken], last_number(token)))
      } else {
        pass_in(send) == pass
      }
    }
}

pub spec fn is_sent(message: Message, sends: [Send]) -> Bool {
  any send in sends { send is :to_all(:message(sent)) and sent == message }
}

// As much of a token on its way as the numbering depends on.
pub data Pass { to: Computer, ring: RingId, hop: Int, last_number: Int }

pub spec fn pass_of(to: Computer, token: Token) -> Pass {
  Pass { to, ring: token.ring.id, hop: token.hop, last_number: last_number(token) }
}

pub spec fn pass_in(send: Send) -> Pass? {
  if send is :to_one(to, :token(token)) { pass_of(to, token) } else { none }
}

// The token that a computer has passed on last, unless it has given up on that ring.
pub spec fn passed_on(node: Node) -> Pass? {
  match node.phase {
    :recovering(relay) | :ready(relay, _) | :running(relay) =>
      pass_of(relay.next_member, relay.token)
    :off | :gathering(_) => none
  }
}

pub spec fn last_number(token: Token) -> Int {
  if token.cargo is :ordering(ordering) { ordering.last_number } else { 0 }
}

// Whether a computer could take such a token, now or later. Once it couldn't, it never can again.
pub spec fn could_take(node: Node, ring: RingId, hop: Int) -> Bool {
  ring.number > node.ring.id.number
    or (passed_on(node) is some(pass) and ring == pass.ring and hop >= pass.hop)
}

// Without the token, a computer marks nothing safe, and a token that it sends again is unchanged.
pub spec fn marks_nothing(before: Node, after: Node, sends: [Send]) -> Bool {
  goes_on_from(before.ledger, after.ledger)
    and after.ledger.ring == before.ledger.ring
    and after.ledger.safe == before.ledger.safe
    and (token_of(after) is none or identical(token_of(after), token_of(before)))
    and sends_only(token_of(before), sends)
}

// With the token, it writes only the truth there, and marks safe only what the token shows.
pub spec fn is_truthful(before: Node, token: Token, after: Node, sends: [Send]) -> Bool {
  passed = token_of(after) else return false
  passed.ring == token.ring
    and goes_on_from(before.ledger, after.ledger)
    and sends_only(passed, sends)
    and match passed.cargo {
      :recovery(recovery) => token.cargo is :recovery(got)
        and identical(after.ledger, before.ledger)
        and not after.is_running()
        and is_honest_turn(got, recovery, token.ring, after)
      :ordering(ordering) => after.is_running()
        and overstates_nobody(ordering, token, after)
        and marks_by_token(ordering, token.ring, before.ledger, after.ledger)
        and if before.ledger.ring == token.ring {
          token.cargo is :ordering(_)
        } else {
          settles_when_ready(before, token, after.ledger)
        }
    }
}

// A message is marked safe only when its ring's token shows that every member holds it.
spec fn marks_by_token(passed: Ordering, ring: Ring, before: Ledger, after: Ledger) -> Bool {
  if has_marked_safe(before, after) { all_hold(ring.members, passed.held_through, after.safe) }
}

// Whether any more of the ring that the computer is now on has been marked safe.
pub spec fn has_marked_safe(before: Ledger, after: Ledger) -> Bool {
  after.safe != if after.ring == before.ring { before.safe } else { 0 }
}

// The token that's passed on tells the truth about this computer, and adds nothing about others.
spec fn overstates_nobody(passed: Ordering, token: Token, node: Node) -> Bool {
  every member, number in passed.held_through {
    if member == node.me {
      number == node.ledger.delivered
    } else {
      shows_held(token, member, number)
    }
  }
}

spec fn shows_held(token: Token, member: Computer, number: Int) -> Bool {
  token.cargo is :ordering(ordering)
    and ordering.held_through.get(member) is some(held)
    and number <= held
}

// A computer adds only its own report to a new ring's token, and only itself to those that are
// ready, once it holds its leftovers.
spec fn is_honest_turn(before: Recovery, after: Recovery, ring: Ring, node: Node) -> Bool {
  adds_own_report(before.reports, after.reports, node.me, node.ledger)
    and every computer in after.ready {
      before.ready.has(computer)
        or (computer == node.me
          and node.phase is :ready(_, settlement)
          and is_ready_for(settlement, after.reports, ring.members, node.ledger))
    }
}

// A ring is settled only when the next ring's token shows that all the other members are ready, and
// by the plan for the reports on that token. That covers the leftovers' safe marks.
pub spec fn settles_when_ready(before: Node, token: Token, after: Ledger) -> Bool {
  are_others_ready(before, token) and settles_by(reports_on(token, before), before, after)
}

spec fn are_others_ready(node: Node, token: Token) -> Bool {
  match token.cargo {
    :recovery(recovery) => every member in token.ring.members {
      member == node.me or recovery.ready.has(member)
    }
    :ordering(_) => node.phase is :ready(_, _) and node.ring == token.ring
  }
}

// A computer takes its turn with the token's ordering, or begins an empty one. If that's its first
// turn on the ring, it has to be ready to settle the old one.
spec fn may_order(node: Node, token: Token, ordering: Ordering, settlement: Settlement?) -> Bool {
  token.ring.members.has(node.me)
    and (match token.cargo {
      :ordering(given) => identical(ordering, given)
      :recovery(_) => ordering.last_number == 0 and ordering.held_through.is_empty()
    })
    and if settlement is some(agreed) {
      token.ring.id.number > node.ledger.ring.id.number
        and are_others_ready(node, token)
        and any reports: List<Report> {
          adds_own_report(reports_on(token, node), reports, node.me, node.ledger)
            and is_ready_for(agreed, reports, token.ring.members, node.ledger)
        }
    } else {
      token.ring == node.ledger.ring and token.cargo is :ordering(_)
    }
}

// Whether a computer has carried out the plan for these reports and its own, having first held all
// the leftovers in it.
spec fn settles_by(given: [Report], before: Node, after: Ledger) -> Bool {
  any reports: List<Report> {
    adds_own_report(given, reports, before.me, before.ledger) and any settlement: Settlement {
      is_ready_for(settlement, reports, after.ring.members, before.ledger)
        and carries_out(settlement, before.ledger, after.journal)
    }
  }
}

// Once a ring runs, its token has no reports, so a computer goes by those that it last passed on.
pub spec fn reports_on(token: Token, node: Node) -> [Report] {
  if token.cargo is :recovery(recovery) { return recovery.reports }
  if node.phase is :ready(relay, _) and relay.token.cargo is :recovery(recovery) {
    return recovery.reports
  }

  []
}

spec fn sends_only(token: Token?, sends: [Send]) -> Bool {
  every send in sends {
    if send is :to_one(_, :token(sent)) { identical(some(sent), token) }
  }
}

pub spec fn token_of(node: Node) -> Token? {
  match node.phase {
    :recovering(relay) | :ready(relay, _) | :running(relay) => relay.token
    :off | :gathering(_) => none
  }
}

// A computer learns only while its ring runs, and only what a gift for that ring has in it. It
// gives only what it has delivered or learned, and at most 50 events in a packet.
pub spec fn shares_truly(before: Node, packet: Packet?, after: Node, sends: [Send]) -> Bool {
  before.ledger.journal.is_prefix_of(after.ledger.journal)
    and learns_only(offered_to(before, packet), before.ledger, after.ledger)
    and every send in sends {
      if send is :to_one(_, :gift(gift)) | :to_all(:gift(gift)) {
        gift.messages.size <= 50
          and every message in gift.messages { has_shown(message, before.ledger.journal) }
      }
    }
}

spec fn offered_to(node: Node, packet: Packet?) -> [Message] {
  some(:gift(gift)) = packet else return []
  if node.is_running() and gift.ring == node.ring.id { gift.messages } else { [] }
}

// An event leaves the outbox only for a message that the computer broadcasts and goes on holding.
spec fn drops_nothing(before: Node, after: Node, sends: [Send]) -> Bool {
  taken = before.outbox.size - after.outbox.size
  still_holds(before.ledger, after.ledger)
    and taken >= 0
    and every event in before.outbox.items()[..taken] {
      any message: Message {
        is_sent(message, sends)
          and message.event == event
          and is_own_and_held(message, before.me, after.ledger)
      }
    }
}

// A lapse is a crash or a restart. It only forgets, except that a restart begins a ring of one with
// a new number, and may deliver its own messages under the numbers that they had. So it loses none
// of its own events, and it learns nothing, settles nothing and marks nothing safe.
pub spec fn is_lapse(before: Node, after: Node) -> Bool {
  after.me == before.me
    and token_of(after) is none
    and after.outbox.items() == before.outbox.items()
    and knows_no_more(before.ledger, after.ledger)
    and (every message: Message {
      if message.sender == before.me and accounts_for(before.ledger, message) {
        accounts_for(after.ledger, message)
      }
    })
    and before.ledger.journal.is_prefix_of(after.ledger.journal)
    and (every at in before.ledger.journal.size..after.ledger.journal.size {
      after.ledger.journal[at].notice is :crashed | :started
        or delivers_own(after.ledger.journal[at], before.me, before.ledger)
    })
    and if after.ring == before.ring {
      after.ledger.ring == before.ledger.ring and after.ledger.safe == before.ledger.safe
    } else {
      after.ring.id.leader == after.me
        and after.ring.id.number > before.ring.id.number
        and after.ledger.ring == after.ring
        and after.ledger.safe == 0
    }
}

// A post changes nothing but the outbox, and only adds its event there.
pub spec fn is_queueing(before: Node, event: Event, after: Node) -> Bool {
  after.me == before.me
    and after.ring == before.ring
    and identical(after.ledger, before.ledger)
    and identical(after.phase, before.phase)
    and after.outbox.items() == before.outbox.items() + if before.is_on() { [event] } else { [] }
}

// A computer's ledger stays on its old ring until the new one runs. It's ready only once it has
// reported, and holds all that the plan for the reports delivers.
spec fn fits_phase(phase: Phase, me: Computer, ring: Ring, ledger: Ledger) -> Bool {
  is_between_rings = ledger.ring.id.number < ring.id.number
  ledger.ring.id.number <= ring.id.number and match phase {
    :off => true
    :gathering(gather) => gather.join().sender == me
    :recovering(relay) => relay.token.ring == ring and is_between_rings
    :ready(relay, settlement) => relay.token.ring == ring
      and is_between_rings
      and relay.token.cargo is :recovery(recovery)
      and recovery.reports.any(report => report.computer == me)
      and is_ready_for(settlement, recovery.reports, ring.members, ledger)
    :running(relay) => relay.token.ring == ring and ledger.ring == ring
  }
}

// Its journal and its record only grow, even through a restart. Otherwise the rules about journals
// would cover only the time since the latest one.
spec fn takes_nothing_back(before: Ledger, after: Ledger) -> Bool {
  before.journal.is_prefix_of(after.journal) and every message: Message {
    if before.record.has(message) { after.record.has(message) }
  }
}

// If the next ring breaks while it's ready, it promises just the leftovers that it was ready to
// deliver. Nothing else changes its promises until it leaves the old ring.
spec fn promises_if_interrupted(before: Node, after: Node) -> Bool {
  if after.ledger.ring == before.ledger.ring {
    every number: Int {
      after.ledger.promised.has(number)
        == (before.ledger.promised.has(number)
          or (after.phase is :gathering(_) and is_ready_to_deliver(before, number)))
    }
  }
}

spec fn is_ready_to_deliver(node: Node, number: Int) -> Bool {
  node.phase is :ready(_, settlement) and is_left_to_deliver(number, settlement, node.ledger)
}
