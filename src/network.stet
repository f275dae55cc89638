// The simulated network. It delays, reorders and loses packets, but never forges or alters one.
import random
import ./node { Packet, Send }
import ./ring { Computer, Millis, RingId }

pub const longest_delay = 5000

pub type Percent = Int where 0 <= it <= 100
pub type Delay = u32 where 1 <= it <= longest_delay

// The copies of a broadcast share one packet.
pub data Flight { from: Computer, to: Computer, packet: Frozen<Packet> }

pub type Network {
  computers: Int,
  rng: random.Rng,
  ping_rng: random.Rng,  // Pings and echoes draw apart, so they never change another packet's luck.
  catch_up_rng: random.Rng,  // So do asks and gifts.
  pub loss: Percent = 0,  // The chance that each receiver misses a packet.
  pub max_delay: Delay = 3,  // A packet takes from 1 ms up to this.
  sides: Map<Computer, Int> = Map(),  // Those that aren't listed are together on one more side.
  tokenless: Set<RingId> = Set(),  // The rings whose token never arrives again.
  in_flight: Map<Millis, List<Flight>> = Map(),  // By the time of arrival.
  pub readonly sent: ProofOnly<List<Send>> = proof_only([]),  // All that it has ever been given.
}
  claim every _, flights in @in_flight {
    every flight in flights { was_sent(flight.to, flight.packet, @sent) }
  }

pub spec fn was_sent(to: Computer, packet: Packet, sent: [Send]) -> Bool {
  any send in sent { is_for(to, packet, send) }
}

spec fn is_for(to: Computer, packet: Packet, send: Send) -> Bool {
  match send {
    :to_one(addressee, given) => addressee == to and identical(given, packet)
    :to_all(given) => identical(given, packet)
  }
}

pub fn Network.new(computers: Int, seed: Int) -> Network {
  Network {
    computers,
    rng: random.new(seed),
    ping_rng: random.stream(seed, 1),
    catch_up_rng: random.stream(seed, 2),
  }
}

// This replaces any earlier split, so a split with no sides heals the room.
pub fn Network.split(edit self, sides: [List<Computer>]) {
  @sides.clear()
  for index, side in sides {
    for computer in side { @sides[computer] = index }
  }
}

pub fn Network.connects(self, one: Computer, other: Computer) -> Bool {
  @sides.get(one) == @sides.get(other)
}

// Loses every copy of this ring's token, including those that are sent again later.
pub fn Network.lose_token(edit self, ring: RingId) { @tokenless.add(ring) }

pub fn Network.has_lost_token(self, ring: RingId) -> Bool { @tokenless.has(ring) }

pub fn Network.send_all(edit self, now: Millis, from: Computer, take sends: List<Send>) {
  claim identical(@sent, old @sent + old sends)

  for send in take sends { @send(now, from, send) }
}

fn Network.send(edit self, now: Millis, from: Computer, take send: Send) {
  claim identical(@sent, old @sent + [old send])

  @sent = proof_only(@sent + [send])
  match take send {
    :to_one(to, packet) => @launch(now, Flight { from, to, packet: Frozen.of(packet) })
    :to_all(packet) => {
      shared_packet = Frozen.of(packet)
      for to in 1..=@computers {
        if to != from { @launch(now, Flight { from, to, packet: shared_packet }) }
      }
    }
  }
}

fn Network.launch(edit self, now: Millis, take flight: Flight) {
  proved require was_sent(flight.to, flight.packet, @sent)

  // A computer that's alone on its ring passes the token to itself, without using the network.
  var delay = 1
  if flight.to != flight.from {
    if not @connects(flight.from, flight.to) { return }
    edit rng = match flight.packet {
      :ping(_, _) | :echo(_) => @ping_rng
      :ask(_) | :gift(_) => @catch_up_rng
      :token(_) | :message(_) | :join(_) | :beacon(_) => @rng
    }

    if rng.below(100) < @loss { return }
    delay = rng.between(1, @max_delay)
  }

  @in_flight.get_or_insert(now + delay, []).push(flight)
}

// Returns the packets that arrive in this millisecond. A split also cuts off those on their way.
pub fn Network.take_arrivals(edit self, now: Millis) -> List<Flight> {
  claim every flight in result { was_sent(flight.to, flight.packet, @sent) }

  var flights = @in_flight.swap_remove(now) else return []
  flights.retain(flight => @connects(flight.from, flight.to) and not @is_lost_token(flight.packet))
  flights
}

fn Network.is_lost_token(self, packet: Packet) -> Bool {
  packet is :token(token) and @has_lost_token(token.ring.id)
}
