// The rules that one computer follows. It's given packets and the time, and answers with packets
// to send. It knows nothing of the simulator, and uses no clock or network of its own.
//
//   gathering --> recovering --> ready --> running
//
// A computer goes back to gathering when the token is lost, or when it hears of another computer.
//
// The claims here only name their rules, which steps.stet spells out.
part steps

import ./catch_up { Ask, CatchUp, Gift }
import ./gather { Gather, Join }
import ./ledger {
  Ledger, all_hold, carries_out, delivers_own, goes_on_from, has_leftovers, has_no_gap, has_shown,
  is_left_to_deliver, is_undelivered, accounts_for, knows, knows_no_more, learns_only, still_holds,
}
import ./ordering { Ordering, is_own_and_held, numbers_one_of }
import ./pace { Pace }
import ./recovery { Recovery, adds_own_report, is_ready_for }
import ./ring { Computer, Event, Message, Millis, Ring, RingId }
import ./settlement { Report, Settlement }
import ./timing { beacon_interval, restart_pause }
import ./token { Cargo, Relay, Token }

pub type Packet =
  | token(Token)
  | message(Message)
  | join(Join)
  | beacon(leader: Computer)
  | ping(sender: Computer, sent_at: Millis)  // The time is by the sender's own clock.
  | echo(sent_at: Millis)                    // It answers a ping, and gives that time back.
  | ask(Ask)
  | gift(Gift)

pub type Send = to_one(Computer, Packet) | to_all(Packet)

type Phase =
  | off
  | gathering(Gather)         // It's agreeing on the members of a new ring.
  | recovering(Relay)         // It's on the new ring, fetching the old ring's leftovers.
  | ready(Relay, Settlement)  // It has them all, and waits for the other members to have theirs.
  | running(Relay)

pub type Node {
  pub readonly me: Computer,
  pub readonly ledger: Ledger,
  pub readonly ring: Ring,                      // The latest that it agreed to be on.
  pub readonly outbox: Deque<Event> = Deque(),  // Events that wait for the token.
  phase: Phase,
  pace: Pace,
  catch_up: CatchUp = CatchUp.new(),
  next_beacon: Millis = 0,
  restarted_at: Millis? = none,
}
  claim @ring.members.has(@me) and has_no_gap(@ledger)
  claim fits_phase(@phase, @me, @ring, @ledger)
  claim every pub method { takes_nothing_back(old @ledger, @ledger) }
  claim every method { promises_if_interrupted(old self, self) }
  claim every pub method except [restart] { @restarted_at == old @restarted_at }
  claim every pub method except [post, tick, receive] { is_lapse(old self, self) }

pub fn Node.new(now: Millis, me: Computer) -> Node {
  ring = Ring.solo(me, 0)
  Node {
    me,
    ledger: Ledger.new(now, ring),
    phase: :gathering(Gather.new(now, me, ring)),
    pace: Pace.new(now),
    ring,
  }
}

pub fn Node.is_on(self) -> Bool { @phase is not :off }
pub fn Node.is_running(self) -> Bool { @phase is :running(_) }

// Its kept events are its own that it has yet to deliver, whether or not they have a number.
pub fn Node.kept_ids(self) -> List<Int> {
  claim every id: Int { result.has(id) == has_yet_to_deliver(self, id) }

  @ledger.undelivered_from(@me).map(message => message.event.id) + @outbox.map(event => event.id)
}

pub spec fn has_yet_to_deliver(node: Node, id: Int) -> Bool {
  node.outbox.items().any(event => event.id == id) or any message: Message {
    message.sender == node.me and message.event.id == id and is_undelivered(node.ledger, message)
  }
}

// Queues an event, to be numbered and broadcast when the token next comes by on a running ring.
pub fn Node.post(edit self, take event: Event) {
  claim is_queueing(old self, old event, self)

  if @is_on() { @outbox.push_back(event) }
}

// A computer has these on disk, so they outlast a crash:
// - The number of its `ring`, so that it never goes back to an earlier ring.
// - Its `outbox`, whose events go out after the restart.
// - Its own undelivered messages, in the ledger, which the restart delivers. Their events never go
//   back in the outbox, since others may have delivered them under the numbers that they have.
// - Its record, in the ledger, and what `catch_up` knows of how much of that the others have.
//
// The ledger's journal goes on too, but only as a list of what the user was shown. The rest is
// replaced by the restart or by the next ring, apart from `next_beacon`, which just runs out.
pub fn Node.crash(edit self, now: Millis) {
  if not @is_on() { return }
  @ledger.note_crash(now)
  @phase = :off
}

// If the computer is on, it crashes first.
pub fn Node.restart(edit self, now: Millis) {
  claim @restarted_at == now

  @crash(now)
  @restarted_at = now
  @ring = Ring.solo(@me, @ring.id.number + 1)
  @ledger.restart(now, @me, @ring.id.number)
  @pace = Pace.new(now)
  @start_gathering(now)
}

// Lets the timers fire. It should be called every millisecond.
pub fn Node.tick(edit self, now: Millis) -> List<Send> {
  claim is_step(old self, none, self, result) and waits_if_alone(now, old self, self)

  var sends = List<Send>()
  if @is_running() and @me == @ring.id.leader and now >= @next_beacon {
    @next_beacon = now + beacon_interval
    sends.push(:to_all(:beacon(@me)))
  }

  round_trip = @pace.round_trip
  match edit @phase {
    :off => {}
    :gathering(gather) => match gather.tick(now, round_trip) {
      :wait => {}
      :announce => sends.push(:to_all(:join(gather.join())))
      :propose(ring) =>
        return @take_token(now, Token { ring, hop: 0, cargo: :recovery(Recovery {}) })
    }
    :recovering(relay) | :ready(relay, _) | :running(relay) => match relay.tick(now, round_trip) {
      :wait => {}
      :resend => sends.push(pass_on(relay))
      :give_up => @start_gathering(now)
    }
  }

  if @is_running() and @catch_up.tick(now) is some(giver) {
    sends.push(:to_one(giver, :ask(@catch_up.ask(@me, @ledger))))
  }

  if @is_on() and @pace.tick(now) { sends.push(:to_all(:ping(@me, now))) }
  sends
}

pub fn Node.receive(edit self, now: Millis, packet: Packet) -> List<Send> {
  claim is_step(old self, packet, self, result) and waits_if_alone(now, old self, self)

  if not @is_on() { return [] }
  match packet {
    :token(token) => return @take_token(now, token)
    :join(join) => @hear_join(now, join)
    :beacon(leader) => if @is_running() and not @ring.members.has(leader) { @start_gathering(now) }
    :ping(sender, sent_at) => return [:to_one(sender, :echo(sent_at))]
    :echo(sent_at) => @pace.hear_echo(now, sent_at)
    :ask(ask) => if @is_running() and @catch_up.answer(ask, @me, @ledger) is some(gift) {
      return [:to_one(ask.sender, :gift(gift))]
    }
    :gift(gift) => if @is_running() { @catch_up.accept(now, gift, edit @ledger) }
    :message(message) => {
      @ledger.store(message)
      if @is_running() { @ledger.deliver_ready(now) }
    }
  }

  []
}

fn Node.start_gathering(edit self, now: Millis) {
  // It has told the others that it's ready, so some of them may have settled already.
  if @phase is :ready(_, settlement) { @ledger.promise(settlement) }
  @phase = :gathering(Gather.new(now, @me, @ring))
}

fn Node.hear_join(edit self, now: Millis, join: Join) {
  // Every member of a ring that ran had agreed to it, so this join is from before then. Heeding it
  // would bring back its verdicts on who has failed, and shut them out of one ring after another.
  if join.ring_number < @ledger.ring.id.number and @ledger.ring.members.has(join.sender) { return }

  if @phase is not :gathering(_) and @breaks_ring(join) { @start_gathering(now) }
  if edit @phase is :gathering(gather) { gather.hear(now, join, @pace.round_trip) }
}

// A member's join counts unless it was sent before this ring was agreed. An outsider's has to wait
// until the ring runs, and until it stops ruling out our members, or it could break every ring
// that we try to form.
fn Node.breaks_ring(self, join: Join) -> Bool {
  if @ring.members.has(join.sender) { return join.ring_number >= @ring.id.number }
  @is_running() and not @ring.members.any(member => join.failed.has(member))
}

fn Node.take_token(edit self, now: Millis, token: Token) -> List<Send> {
  claim if (old self).awaits(token) {
    could_take(old self, token.ring.id, token.hop)
      and follows_turn_rules(now, old self, token, self, result)
  } else {
    identical(self, old self) and result.is_empty()
  }

  if not @awaits(token) { return [] }
  match token.cargo {
    :recovery(recovery) => @recover(now, token, recovery)
    :ordering(ordering) => {
      // The ordering was started by a member that saw every member ready.
      settlement: Settlement? = if @phase is :ready(_, agreed) { agreed } else { none }
      @order(now, token, ordering, settlement)
    }
  }
}

// Any other token is a stale copy, or is for a ring that this computer hasn't agreed to.
fn Node.awaits(self, token: Token) -> Bool {
  match @phase {
    :off => false
    :gathering(gather) => token.cargo is :recovery(_)
      and token.ring.id.number > @ring.id.number
      and token.ring.members == gather.members()
    :recovering(relay) => token.cargo is :recovery(_) and relay.awaits(token)
    :ready(relay, _) => relay.awaits(token)
    :running(relay) => token.cargo is :ordering(_) and relay.awaits(token)
  }
}

fn Node.recover(edit self, now: Millis, token: Token, take recovery: Recovery) -> List<Send> {
  proved require token.ring.id.number > @ledger.ring.id.number and token.ring.members.has(@me)
  proved require token.cargo is :recovery(given) and identical(given, recovery)
  claim follows_turn_rules(now, old self, token, self, result)

  turn = recovery.visit(@me, token.ring.members, @ledger)
  sends = broadcast(turn.broadcasts)
  if turn.settlement is not none and recovery.is_complete(token.ring.members) {
    return sends + @order(now, token, Ordering {}, turn.settlement)
  }

  relay = Relay.new(now, @me, Token { ..token, cargo: :recovery(recovery) })
  passed = pass_on(relay)
  @ring = token.ring
  @phase = if turn.settlement is some(agreed) { :ready(relay, agreed) } else { :recovering(relay) }
  sends + [passed]
}

// On this computer's first turn on a ring, `settlement` says how to finish the old one.
fn Node.order(
  edit self,
  now: Millis,
  token: Token,
  take ordering: Ordering,
  settlement: Settlement?,
) -> List<Send> {
  proved require may_order(self, token, ordering, settlement)
  claim follows_turn_rules(now, old self, token, self, result)

  is_paused = token.ring.members.size == 1 and @has_just_restarted(now)
  if settlement is some(agreed) {
    @ledger.settle(now, agreed, token.ring)
    @catch_up.begin(@me, token.ring)
  }

  sends = broadcast(ordering.visit(now, @me, edit @ledger, edit @outbox, is_paused))
  prove if settlement is some(agreed) { carries_out(agreed, old @ledger, @ledger.journal) }
  prove if settlement is not none { settles_when_ready(old self, token, @ledger) }

  relay = Relay.new(now, @me, Token { ..token, cargo: :ordering(ordering) })
  passed = pass_on(relay)
  @ring = token.ring
  @phase = :running(relay)
  sends + [passed]
}

fn Node.has_just_restarted(self, now: Millis) -> Bool {
  @restarted_at is some(at) and now - at < restart_pause
}

fn pass_on(relay: Relay) -> Send { :to_one(relay.next_member, :token(relay.token)) }

fn broadcast(messages: [Message]) -> List<Send> {
  messages.map(message => Send.to_all(:message(message)))
}
