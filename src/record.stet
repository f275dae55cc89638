// Every event that a computer has delivered or learned, once each, in the order of their stamps.
import ./ring { Message, RingId, Stamp }

// The messages of one ring, from number `first` to number `last`.
pub data Span { ring: RingId, first: Int, last: Int }

data Stretch { span: Span, messages: List<Message> }

// It's kept in unbroken stretches, so a late event goes in the middle without moving all the rest.
pub type Record { stretches: List<Stretch> = [], pub readonly size: Int = 0 }

pub fn Record.new() -> Record { Record {} }

pub fn Record.messages(self) -> List<Message> { @stretches.flat_map(stretch => stretch.messages) }

// Returns false, and changes nothing, if it already has a message with this stamp.
pub fn Record.add(edit self, message: Message) -> Bool {
  Stamp { ring, number } = message.stamp
  at = @stretches.partition_point(stretch => stretch.span.start() <= message.stamp)
  if at > 0 and @stretches[at - 1].span.ring == ring {
    edit previous = @stretches[at - 1]
    if number <= previous.span.last { return false }
    if number == previous.span.last + 1 {
      previous.span.last = number
      previous.messages.push(message)
      @size += 1
      return true
    }
  }

  span = Span { ring, first: number, last: number }
  @stretches.insert(at, Stretch { span, messages: [message] })
  @size += 1
  true
}

// Says which messages it has from the ring number `since` on, in order and without their events.
pub fn Record.outline(self, since: Int) -> List<Span> {
  @stretches[@find_ring(since)..].map(stretch => stretch.span)
}

// Its first messages from the ring number `since` on that another record's outline lacks.
pub fn Record.missing_from(self, outline: [Span], since: Int, limit: Size) -> List<Message> {
  var found = List<Message>(), passed = 0
  for stretch in @stretches[@find_ring(since)..] {
    var stamp = stretch.span.start()
    while stamp.number <= stretch.span.last {
      while passed < outline.size and outline[passed].end() < stamp { passed += 1 }
      if passed < outline.size and outline[passed].start() <= stamp {
        stamp.number = outline[passed].last + 1
      } else {
        if found.size == limit { return found }
        found.push(stretch.messages[stamp.number - stretch.span.first])
        stamp.number += 1
      }
    }
  }

  found
}

fn Record.find_ring(self, number: Int) -> Int {
  @stretches.partition_point(stretch => stretch.span.ring.number < number)
}

fn Span.start(self) -> Stamp { Stamp { ring: @ring, number: @first } }
fn Span.end(self) -> Stamp { Stamp { ring: @ring, number: @last } }
