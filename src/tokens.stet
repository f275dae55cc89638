// How the tokens that have been sent relate to each other, and to the rings that they name.
part of history

spec fn has_consistent_tokens(room: Room) -> Bool {
  names_rings_once(room) and has_final_reports(room)
}

// A computer only ever sends again a token that it has sent, and no two rings have the same id.
spec fn names_rings_once(room: Room) -> Bool {
  opaque
  (every node in room.nodes {
    if token_of(node) is some(token) and passed_on(node) is some(pass) {
      was_passed(pass.to, token, room)
    }
  })
    and every ring: Ring {
      if is_ring(ring, room) {
        has_begun(ring.id, room) and every other: Ring {
          if is_ring(other, room) and other.id == ring.id { other == ring }
        }
      }
    }
}

spec fn is_ring(ring: Ring, room: Room) -> Bool {
  room.nodes.any(node => node.ledger.ring == ring)
    or room.seen.any(node => node.ledger.ring == ring)
    or room.sent.any(send => send is :to_one(_, :token(token)) and token.ring == ring)
}

spec fn has_token(token: Token, room: Room) -> Bool {
  any to: Computer { was_passed(to, token, room) }
}

spec fn is_live_token(token: Token, room: Room) -> Bool {
  any to: Computer {
    was_passed(to, token, room) and is_live(pass_of(to, token), room)
  }
}

spec fn was_passed(to: Computer, token: Token, room: Room) -> Bool {
  any send in room.sent {
    send is :to_one(addressee, :token(sent)) and addressee == to and identical(sent, token)
  }
}

// A ring never goes back to recovering, and once all have reported, its reports never change.
spec fn has_final_reports(room: Room) -> Bool {
  opaque
  every live: Token {
    every earlier: Token {
      if is_live_token(live, room)
          and has_token(earlier, room)
          and earlier.ring.id == live.ring.id {
        may_succeed(earlier, live)
      }
    }
  }
}

spec fn may_succeed(earlier: Token, later: Token) -> Bool {
  :recovery(now) = later.cargo else return true
  earlier.cargo is :recovery(then)
    and if have_all_reported(earlier.ring.members, then.reports) {
      identical(now.reports, then.reports)
    }
}

proof fn wait_adds_no_token(room: Room, step: Step) {
  require numbers_events_once(room)
    and uses_numbers_once(room)
    and names_rings_once(room)
    and room.waits(step)
  claim every token: Token { has_token(token, room.after(step)) == has_token(token, room) }
  claim every token: Token {
    if is_live_token(token, room.after(step)) { is_live_token(token, room) }
  }
}

proof fn turn_adds_one_token(room: Room, step: Step, taken: Token, passed: Token) {
  require numbers_events_once(room) and uses_numbers_once(room) and room.takes(step, taken)
  require identical(token_of(step.node), some(passed))
  claim if step.packet is none {
    not has_begun(taken.ring.id, room)
  } else {
    has_token(taken, room) and is_live_token(taken, room)
  }

  claim every token: Token {
    has_token(token, room.after(step)) == (has_token(token, room) or identical(token, passed))
  }

  claim every token: Token {
    if is_live_token(token, room.after(step)) {
      identical(token, passed) or (is_live_token(token, room) and token.ring.id != taken.ring.id)
    }
  }

  turn_replaces_token(room, step, taken)
  prove every pass: Pass {
    if is_passed(pass, room) and is_live(pass, room.after(step)) {
      is_live(pass, room) and pass.ring != taken.ring.id
    }
  }
}

proof fn wait_has_consistent_tokens(room: Room, step: Step) {
  require room.is_sound() and room.waits(step)
  claim has_consistent_tokens(room.after(step))

  wait_adds_no_token(room, step)
  prove every ring: Ring {
    if is_ring(ring, room.after(step)) { is_ring(ring, room) }
  }
}

proof fn turn_has_consistent_tokens(room: Room, step: Step, taken: Token) {
  require room.is_sound() and room.takes(step, taken)
  claim has_consistent_tokens(room.after(step))

  passed = token_of(step.node) else return
  turn_adds_one_token(room, step, taken, passed)
  prove every ring: Ring {
    if is_ring(ring, room.after(step)) { is_ring(ring, room) or ring == taken.ring }
  }

  prove is_ring(taken.ring, room) or not has_begun(taken.ring.id, room)
  prove every earlier: Token {
    if has_token(earlier, room) and earlier.ring.id == taken.ring.id {
      is_ring(earlier.ring, room)
        and earlier.ring == taken.ring
        and may_succeed(earlier, taken)
        and may_succeed(earlier, passed)
    }
  }
}
