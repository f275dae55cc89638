// Every event that a computer has delivered or learned, once each, in the order of their stamps.
import ./ring { Message, RingId, Stamp }

// The messages of one ring, from number `first` to number `last`.
pub data Span { ring: RingId, first: Int, last: Int }

data Stretch { span: Span, messages: List<Message> }

// It's stored in unbroken stretches, so a learned event goes in the middle without moving the rest.
pub type Record { stretches: List<Stretch> = [], pub readonly size: Size = 0 }
  claim every stretch in @stretches { fills_span(stretch) }
  claim every j in 0..@stretches.size {
    every i in 0..j { @stretches[i].span.end() < @stretches[j].span.start() }
  }

spec fn fills_span(stretch: Stretch) -> Bool {
  span = stretch.span
  span.first <= span.last
    and stretch.messages.size == span.last - span.first + 1
    and every at, message in stretch.messages {
      message.stamp.ring == span.ring and message.stamp.number == span.first + at
    }
}

pub spec fn Record.has(self, message: Message) -> Bool {
  opaque
  any stretch in @stretches { stretch.messages.has(message) }
}

// Lower ring number first, then lower leader, then lower message number. None comes twice.
pub spec fn is_in_stamp_order(messages: [Message]) -> Bool {
  every j in 0..messages.size {
    every i in 0..j { comes_before(messages[i].stamp, messages[j].stamp) }
  }
}

pub spec fn comes_before(one: Stamp, other: Stamp) -> Bool {
  one.ring.number < other.ring.number
    or (one.ring.number == other.ring.number and one.ring.leader < other.ring.leader)
    or (one.ring == other.ring and one.number < other.number)
}

pub fn Record.new() -> Record {
  claim every message: Message { not result.has(message) }

  Record {}
}

pub fn Record.messages(self) -> List<Message> {
  claim every message: Message { result.has(message) == @has(message) }
  claim is_in_stamp_order(result)

  var messages = List<Message>()
  messages.reserve(@size)
  for at, stretch in @stretches {
    invariant every message: Message {
      messages.has(message) == any i in 0..at { @stretches[i].messages.has(message) }
    }

    messages.extend(stretch.messages)
  }

  messages
}

// Returns false, and changes nothing, if it already has a message with this stamp.
pub fn Record.add(edit self, message: Message) -> Bool {
  claim result == every other: Message {
    if (old self).has(other) { other.stamp != message.stamp }
  }

  claim every other: Message {
    @has(other) == ((old self).has(other) or (result and other == message))
  }

  Stamp { ring, number } = message.stamp
  at = @stretches.partition_point(stretch => stretch.span.start() <= message.stamp)
  if at > 0 and @stretches[at - 1].span.ring == ring {
    edit previous = @stretches[at - 1]
    if number <= previous.span.last {
      spec found = previous.messages[number - previous.span.first]
      prove (old self).has(found) and found.stamp == message.stamp
      return false
    }

    if number == previous.span.last + 1 {
      previous.span.last = number
      previous.messages.push(message)
      @size += 1
      return true
    }
  }

  span = Span { ring, first: number, last: number }
  @stretches.insert(at, Stretch { span, messages: [message] })
  @size += 1
  true
}

// Says which messages it has from the ring number `since` on, in order and without their events.
pub fn Record.outline(self, since: Int) -> List<Span> {
  @stretches[@find_ring(since)..].map(stretch => stretch.span)
}

// Its first messages from the ring number `since` on that another record's outline lacks.
pub fn Record.missing_from(self, outline: [Span], since: Int, limit: Size) -> List<Message> {
  claim result.size <= limit and every message in result { @has(message) }

  var found = List<Message>(), passed = 0
  for stretch in @stretches[@find_ring(since)..] {
    var stamp = stretch.span.start()
    while stamp.number <= stretch.span.last {
      while passed < outline.size and outline[passed].end() < stamp { passed += 1 }
      if passed < outline.size and outline[passed].start() <= stamp {
        stamp.number = outline[passed].last + 1
      } else {
        if found.size == limit { return found }
        found.push(stretch.messages[stamp.number - stretch.span.first])
        stamp.number += 1
      }
    }
  }

  found
}

fn Record.find_ring(self, number: Int) -> Int {
  @stretches.partition_point(stretch => stretch.span.ring.number < number)
}

fn Span.start(self) -> Stamp { Stamp { ring: @ring, number: @first } }
fn Span.end(self) -> Stamp { Stamp { ring: @ring, number: @last } }
