// The simulator. It plays a script against a room of computers, one millisecond at a time.
import ./history {
  Room, Step, are_kept_ids, are_records_right, delivers_in_post_order, delivers_posts_once,
  is_accounted_for, is_in_post_order, is_read_from, journals_agree, journals_share_numbering,
  journals_share_order, lapse_is_sound, post_is_sound, posts_are_accounted_for, posts_stay_in_order,
  records_agree, step_is_sound,
}
import ./ledger { Entry }
import ./network { Network, was_sent }
import ./node { Node, Packet, Send }
import ./record { Record }
import ./ring { Computer, Event, Message, Millis }
import ./script { Action, Script }
import ./timing { token_timeout }

pub data Post {
  at: Millis,
  computer: Computer,
  event: Event,
  was_on: ProofOnly<Bool>,  // Whether the computer was on at the time.
}

// All that there is to know about a finished run. Lists by computer have pc1 at index 0.
pub data Run {
  posts: List<Post>,  // In the order that they happened. An event's id is its index here.
  journals: List<List<Entry>>,
  records: List<List<Message>>,
  kept: Set<Int>,  // The ids of the events that their own computers have yet to deliver.
  // When the simulator saw each computer come to hold an event.
  first_held: List<Map<Int, Millis>>,
  ended_at: Millis,
  is_at_rest: Bool,
}

type Lounge {
  nodes: List<Node>,
  network: Network,
  watch: Watch,
  posts: List<Post> = [],
  now: Millis = 0,
  // The computers' past states, so that a proof can say what each has held.
  seen: ProofOnly<List<Node>> = proof_only([]),
}
  // Among other things, every member has held each message that any computer has marked safe.
  claim Room { nodes: @nodes, posts: @posts, sent: @network.sent, seen: @seen }.is_sound()

spec fn Lounge.room(self) -> Room {
  Room { nodes: @nodes, posts: @posts, sent: @network.sent, seen: @seen }
}

// What the simulator sees for itself, without being told by the computers.
type Watch {
  first_held: List<Map<Int, Millis>>,
  // The latest cue, or the latest time that an event reached a computer.
  last_progress: Millis = 0,
}

// A run goes on after its last cue until the room is at rest. Under heavy loss that may never
// happen, so it also ends after this long without progress. A slow room has a minute to form its
// ring, and then needs a few laps of it. A very large room gets 100 of a fast network's timeouts.
fn patience(computers: Int) -> Millis { max(90_000, 100 * token_timeout(computers, 0)) }

// The same script and seed always give the same run.
pub fn play(script: Script, seed: Int) -> Run {
  claim every one in result.journals {
    delivers_posts_once(one, result.posts) and every other in result.journals {
      journals_share_order(one, other) and journals_share_numbering(one, other)
    }
  }

  claim are_records_right(result.records, result.journals)
  claim every journal in result.journals { delivers_in_post_order(journal) }
  claim every record in result.records { is_in_post_order(record) }
  claim every post in result.posts { is_accounted_for(post, result.journals, result.kept) }

  var lounge = Lounge {
    nodes: List.filled_by(script.computers, index => Node.new(0, index + 1)),
    network: Network.new(script.computers, seed),
    watch: Watch { first_held: List.filled(script.computers, Map<Int, Millis>()) },
  }

  for cue in script.cues.sorted_by(cue => cue.at) {
    while lounge.now < cue.at { lounge.advance() }
    lounge.act(cue.action)
  }

  while not lounge.is_at_rest() and not lounge.is_stuck() { lounge.advance() }
  spec room = lounge.room()
  proof journals_agree(room)

  is_at_rest = lounge.is_at_rest()
  kept = lounge.kept_ids()

  // Each computer is dropped once it's been read, so a long run is never held in memory twice.
  var journals = List<List<Entry>>(), records = List<List<Message>>()
  for done, node in take lounge.nodes {
    invariant journals.size == done and records.size == done
    invariant every at in 0..done { is_read_from(room.nodes[at], journals[at], records[at]) }

    journals.push(node.ledger.journal)
    records.push(node.ledger.record.messages())
  }

  proof records_agree(room, records, journals)
  proof posts_stay_in_order(room, records, journals)
  proof posts_are_accounted_for(room, journals, kept)
  Run {
    journals,
    records,
    kept,
    is_at_rest,
    ended_at: lounge.now,
    posts: take lounge.posts,
    first_held: take lounge.watch.first_held,
  }
}

fn Lounge.act(edit self, action: Action) {
  spec before = @room()
  @watch.last_progress = @now
  match action {
    :post(computer, text) => {
      event = Event { id: @posts.size, text }
      @nodes[computer - 1].post(event)
      post = Post { at: @now, computer, event, was_on: proof_only(@nodes[computer - 1].is_on()) }
      proof post_is_sound(before, post, @nodes[computer - 1])
      @posts.push(post)
    }
    :crash(computer) => {
      @nodes[computer - 1].crash(@now)
      proof lapse_is_sound(before, computer - 1, @nodes[computer - 1])
    }
    :restart(computer) => {
      @nodes[computer - 1].restart(@now)
      proof lapse_is_sound(before, computer - 1, @nodes[computer - 1])
    }
    :split(sides) => @network.split(sides)
    :heal => @network.split([])
    :lose_token => for node in @nodes { @network.lose_token(node.ring.id) }
    :loss(percent) => @network.loss = percent
    :delay(longest) => @network.max_delay = longest
  }
}

// Plays one millisecond.
fn Lounge.advance(edit self) {
  flights = @network.take_arrivals(@now)
  for flight in flights {
    invariant every each in flights { was_sent(each.to, each.packet, @network.sent) }

    @step_computer(flight.to, flight.packet)
  }

  for computer in 1..=@nodes.size { @step_computer(computer, none) }
  @now += 1
}

// Gives a computer a packet, or a tick if there's none, and sends what it answers with. It's
// inline, so that a tick doesn't pay for the tests of a packet.
inline fn Lounge.step_computer(edit self, computer: Computer, packet: read Packet?) {
  proved require if packet is some(given) { was_sent(computer, given, @network.sent) }
  claim @network.sent.size >= old @network.sent.size
    and identical(@network.sent[..old @network.sent.size], old @network.sent)

  spec before = @room()
  edit node = @nodes[computer - 1]
  had = node.ledger.record.size
  sends = if packet is some(given) { node.receive(@now, given) } else { node.tick(@now) }
  spec step = Step { at: computer - 1, packet, node, sends }
  proof step_is_sound(before, step)
  @seen = proof_only(before.after(step).seen)

  @watch.observe_sends(@now, node, sends)
  if packet is some(:message(message)) { @watch.observe(@now, node, message) }
  if packet is some(:gift(_)) and node.ledger.record.size > had { @watch.last_progress = @now }
  @network.send_all(@now, computer, sends)
}

fn Watch.observe_sends(edit self, now: Millis, node: Node, sends: [Send]) {
  for send in sends {
    if send is :to_all(:message(message)) { @observe(now, node, message) }
  }
}

// A computer can only come to hold a message by sending it or receiving it.
fn Watch.observe(edit self, now: Millis, node: Node, message: Message) {
  edit held = @first_held[node.me - 1]
  if node.ledger.holds(message.stamp) and not held.has(message.event.id) {
    held[message.event.id] = now
    @last_progress = now
  }
}

// Whether each side of the room is one working ring, with one record, and nothing left to send or
// to mark safe.
fn Lounge.is_at_rest(self) -> Bool {
  claim if result {
    every node in @nodes {
      if node.is_on() {
        node.is_running() and node.outbox.is_empty() and every other in @nodes {
          if other.is_on() and @network.connects(node.me, other.me) {
            other.ledger.ring.id == node.ledger.ring.id
          } else {
            not node.ledger.ring.members.has(other.me)
          }
        }
      }
    }
  }

  @nodes.all(node => not node.is_on() or @is_idle(node))
    and @has_one_record_on_each_ring()
    and @nodes.all(node => not node.is_on() or @is_with_all_it_can_reach(node))
}

fn Lounge.is_idle(self, node: Node) -> Bool {
  node.is_running()
    and not @network.has_lost_token(node.ring.id)
    and node.outbox.is_empty()
    and node.ledger.is_all_safe()
}

// Comparing the sizes first keeps this quick during a long spell of catching up.
fn Lounge.has_one_record_on_each_ring(self) -> Bool {
  @all_match_their_leaders((own, leaders) => own.size == leaders.size)
    and @all_match_their_leaders(
      (own, leaders) => own.missing_from(leaders.outline(0), 0, 1).is_empty()
    )
}

fn Lounge.all_match_their_leaders(self, matches: fn(Record, Record) -> Bool) -> Bool {
  @nodes.all(node => {
    not node.is_on() or matches(node.ledger.record, @nodes[node.ring.id.leader - 1].ledger.record)
  })
}

fn Lounge.is_with_all_it_can_reach(self, node: Node) -> Bool {
  @nodes.all(other => {
    is_reachable = other.is_on() and @network.connects(node.me, other.me)
    if is_reachable { other.ring.id == node.ring.id } else { not node.ring.members.has(other.me) }
  })
}

fn Lounge.kept_ids(self) -> Set<Int> {
  claim are_kept_ids(result, @nodes)

  var ids = Set<Int>()
  for at, node in @nodes {
    invariant are_kept_ids(ids, @nodes[..at])

    ids.extend(node.kept_ids())
  }

  ids
}

fn Lounge.is_stuck(self) -> Bool { @now - @watch.last_progress >= patience(@nodes.size) }
