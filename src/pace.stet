// How a computer learns how slow the network is. It pings everyone now and then, and times their
// echoes by its own clock. A lost packet gives no echo, so no fault can pass for slowness.
import ./ring { Millis }

const ping_interval: Millis = 1000

// Enough that even a pair of computers will have seen a slow trip, and few enough that a slow spell
// is forgotten 20 seconds after it ends.
const pings_remembered = 20

// `round_trip` is that of its slowest echo so far.
data Ping { sent_at: Millis, round_trip: Millis = 0 }

pub type Pace {
  // The slowest of the remembered pings, or 0 if none was answered.
  pub readonly round_trip: Millis = 0,
  pings: List<Ping> = [],
  next_ping: Millis,
}

pub fn Pace.new(now: Millis) -> Pace { Pace { next_ping: now } }

// Says whether to send a ping now.
pub fn Pace.tick(edit self, now: Millis) -> Bool {
  if now < @next_ping { return false }
  @next_ping = now + ping_interval
  if @pings.size == pings_remembered { _ = @pings.remove(0) }
  @pings.push(Ping { sent_at: now })
  @round_trip = @pings.map(ping => ping.round_trip).max() else 0
  true
}

// An echo of a forgotten ping is ignored, since it tells of the network as it was back then.
pub fn Pace.hear_echo(edit self, now: Millis, sent_at: Millis) {
  edit answered = @pings.last_where(ping => ping.sent_at == sent_at) else return
  answered.round_trip = now - sent_at
  @round_trip = max(@round_trip, answered.round_trip)
}
