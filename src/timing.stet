// The protocol's timers. They suit a network on which a packet takes a few milliseconds. On a
// slower one, rings break more often, but none of the rules about order or safety depends on them.
import ./ring { Millis }

// How often a token or a join is sent again, in case it was lost.
pub const resend_interval: Millis = 10

// How often a ring's leader announces it, so that rings which can hear each other merge.
pub const beacon_interval: Millis = 50

// How long a member waits for the token to come back before it gives up on the ring.
pub fn token_timeout(member_count: Int) -> Millis { 50 + resend_interval * member_count }

// How long a computer waits for the others to agree on a new ring. It's longer than the token's
// timeout, since some of them may not notice until then that their ring has broken.
pub fn agreement_timeout(candidate_count: Int) -> Millis { token_timeout(candidate_count) + 50 }
