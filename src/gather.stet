// How computers agree on the members of a new ring. Each broadcasts who it has heard of and who it
// has given up on. Both sets only grow, so the computers that can hear each other end up equal.
import bitset { BitSet }
import ./ring { Computer, Millis, Ring, RingId }
import ./timing { agreement_timeout, resend_interval }

// Each computer hears a hundred joins a second from each of the others, and compares their sets
// with its own. So the sets are bits, which are compared 64 computers at a time.
pub data Join {
  sender: Computer,
  candidates: BitSet,
  failed: BitSet,
  ring_number: Int,  // The latest ring that the sender has agreed to be on.
}

pub type Gather {
  own: Join,                      // What this computer broadcasts.
  agreed: BitSet = BitSet.new(),  // Those whose joins have the same two sets as ours.
  highest_ring_number: Int,
  has_announced: Bool = false,
  next_join: Millis,
  round_began_at: Millis,
}
  claim @own.candidates.has(@own.sender) and not @own.failed.has(@own.sender)

pub fn Gather.new(now: Millis, me: Computer, last_ring: Ring) -> Gather {
  var candidates = BitSet.new()
  for member in last_ring.members { candidates.add(member) }
  candidates.add(me)
  Gather {
    next_join: now,
    round_began_at: now,
    highest_ring_number: last_ring.id.number,
    own: Join { sender: me, candidates, failed: BitSet.new(), ring_number: last_ring.id.number },
  }
}

pub fn Gather.join(self) -> Join { @own }

// The ring that this computer has in mind.
pub fn Gather.members(self) -> List<Computer> {
  claim result.has(@own.sender)

  var members = @own.candidates
  members.remove_all(@own.failed)
  members.list().map(member => Computer(member))
}

pub fn Gather.hear(edit self, now: Millis, join: Join, round_trip: Millis) {
  if join.sender == @own.sender or @own.failed.has(join.sender) { return }

  // On a slow network, joins outlive the attempt that they were sent for. If we gave up on their
  // sender in return, our joins would outlive ours, and the room could go on like that for ever.
  // So we wait for it to form its ring and come back, or else to run out of time.
  if join.failed.has(@own.sender) and is_slow(round_trip) { return }

  @highest_ring_number = max(@highest_ring_number, join.ring_number)

  if not @own.candidates.has_all(join.candidates) or not @own.failed.has_all(join.failed) {
    @own.candidates.add_all(join.candidates)

    // A computer that has given up on us will never agree with us.
    if join.failed.has(@own.sender) {
      @own.failed.add(join.sender)
    } else {
      @own.failed.add_all(join.failed)
    }

    @start_round(now)
  }

  if join.candidates == @own.candidates and join.failed == @own.failed { @agreed.add(join.sender) }
}

// A computer announces an attempt, and then waits for at least `resend_interval` before it proposes
// a ring. If a round trip fits in that time, its joins and their answers are gone before its next
// attempt. There it's safe to give up in return, and waiting would only delay the new ring.
fn is_slow(round_trip: Millis) -> Bool { round_trip > resend_interval }

fn Gather.start_round(edit self, now: Millis) {
  @agreed.clear()
  @round_began_at = now
}

fn Gather.has_agreed(self, computer: Computer) -> Bool {
  computer == @own.sender or @agreed.has(computer)
}

pub type Step = wait | announce | propose(Ring)

// Says what to do now. Once all agree, the lowest member leads, and proposes the ring.
pub fn Gather.tick(edit self, now: Millis, round_trip: Millis) -> Step {
  if now < @next_join { return :wait }
  @next_join = now + resend_interval

  // The others get a chance to answer first, or a computer would start up and agree with itself.
  if not @has_announced {
    @has_announced = true
    return :announce
  }

  members = @members()
  if members.first() == @own.sender and members.all(member => @has_agreed(member)) {
    id = RingId { number: @highest_ring_number + 1, leader: @own.sender }
    return :propose(Ring { id, members })
  }

  // Those who did agree have to do so again, in case the leader has crashed since.
  if now - @round_began_at >= agreement_timeout(@own.candidates.count(), round_trip) {
    for member in members {
      if not @has_agreed(member) { @own.failed.add(member) }
    }

    @start_round(now)
  }

  :announce
}
