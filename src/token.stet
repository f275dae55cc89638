// The token, and how it gets from one member to the next over a network that loses packets.
import ./ordering { Ordering }
import ./recovery { Recovery }
import ./ring { Computer, Millis, Ring }
import ./timing { resend_interval, token_timeout }

pub type Cargo = recovery(Recovery) | ordering(Ordering)

// `hop` counts the times that it has been passed on, which tells a new token from a stale copy.
pub data Token { ring: Ring, hop: Int, cargo: Cargo }

// A member's copy of the token that it passed on last. It sends this again and again until the
// token has gone round and come back.
pub type Relay {
  pub readonly token: Token,
  pub readonly next_member: Computer,
  resend_at: Millis,
  passed_at: Millis,
}

// Passes on the token that this computer has just had its turn with.
pub fn Relay.new(now: Millis, me: Computer, take token: Token) -> Relay {
  members = token.ring.members
  Relay {
    next_member: members.first_where(member => member > me) else members[0],
    resend_at: now + resend_interval,
    passed_at: now,
    token: Token { ..token, hop: token.hop + 1 },
  }
}

// Whether this is the token coming round again. Taking a copy twice would fork the numbering.
pub fn Relay.awaits(self, token: Token) -> Bool {
  token.ring == @token.ring and token.hop >= @token.hop
}

pub type Step = wait | resend | give_up

pub fn Relay.tick(edit self, now: Millis, round_trip: Millis) -> Step {
  if now - @passed_at >= token_timeout(@token.ring.members.size, round_trip) { return :give_up }
  if now < @resend_at { return :wait }
  @resend_at = now + resend_interval
  :resend
}
