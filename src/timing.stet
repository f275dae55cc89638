// The protocol's timers. The timeouts grow with the slowest round trip that a computer has seen
// lately, which pace.stet measures. None of the rules about order or safety depends on them.
import ./ring { Millis }

// How often a token, a join or an ask is sent again, in case it was lost.
pub const resend_interval: Millis = 10

// How often a ring's leader announces it, so that rings which can hear each other merge.
pub const beacon_interval: Millis = 50

// How long a restarted computer numbers no event on a ring of one. That ring's number may be far
// below the room's, which would put its events first in every record. At `delay 100`, the others
// tell it their number within 200 ms.
pub const restart_pause: Millis = 300

// How long a member waits for the token to come back before it gives up on the ring. A hop is half
// a round trip, and there's a round trip to spare, since the slowest may not have been seen yet.
pub fn token_timeout(member_count: Int, round_trip: Millis) -> Millis {
  // It outlasts a lap in which no hop is slower than those that were timed.
  claim every hop: Millis {
    if member_count >= 1 and 0 <= 2 * hop <= round_trip { member_count * hop < result }
  }

  // At `delay 3`, where a round trip takes up to 6 ms, it has no extra patience.
  claim if member_count >= 1 and round_trip <= 6 { result == 50 + 10 * member_count }

  50 + max(resend_interval * member_count, round_trip * (member_count + 2) / 2)
}

// How long a computer waits for the others to agree on a new ring. It's longer than the token's
// timeout, since some of them may not notice until then that their ring has broken.
pub fn agreement_timeout(candidate_count: Int, round_trip: Millis) -> Millis {
  token_timeout(candidate_count, round_trip) + max(50, round_trip)
}
