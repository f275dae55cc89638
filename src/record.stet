// Every event that a computer has delivered or learned, once each, in the order of their stamps.
import ./ring { Message, RingId, Stamp }

// The messages of one ring, from number `first` to number `last`.
pub data Span { ring: RingId, first: Int, last: Int }

data Stretch { span: Span, messages: List<Message> }

// It's kept in unbroken stretches, so a late event goes in the middle without moving all the rest.
pub type Record { stretches: List<Stretch> = [] }

pub fn Record.new() -> Record { Record {} }

pub fn Record.messages(self) -> List<Message> { @stretches.flat_map(stretch => stretch.messages) }

// Returns false, and changes nothing, if it already has a message with this stamp.
pub fn Record.add(edit self, message: Message) -> Bool {
  Stamp { ring, number } = message.stamp
  at = @stretches.partition_point(stretch => stretch.span.start() <= message.stamp)
  if at > 0 and @stretches[at - 1].span.ring == ring {
    edit previous = @stretches[at - 1]
    if number <= previous.span.last { return false }
    if number == previous.span.last + 1 {
      previous.span.last = number
      previous.messages.push(message)
      return true
    }
  }

  span = Span { ring, first: number, last: number }
  @stretches.insert(at, Stretch { span, messages: [message] })
  true
}

fn Span.start(self) -> Stamp { Stamp { ring: @ring, number: @first } }
