// Values that the tests of several modules start from, and how they read a journal's deliveries.
import ../ledger { Entry, Ledger }
import ../lounge { Post }
import ../ring { Computer, Event, Message, Millis, Ring, RingId, Stamp }

// The longest round trips at `delay 3` and at `delay 100`.
pub const fast: Millis = 6
pub const slow: Millis = 200

pub fn trio() -> Ring {
  Ring { id: RingId { number: 1, leader: 1 }, members: [1, 2, 3] }
}

pub fn stamp(number: Int) -> Stamp { Stamp { ring: trio().id, number } }

pub fn message(number: Int, sender: Computer = 1) -> Message {
  Message { stamp: stamp(number), sender, event: Event { id: number, text: "event {number}" } }
}

// pc1 is on, and posts this event at 0 ms.
pub fn post_of(event: Event) -> Post {
  Post { at: 0, computer: 1, event, was_on: proof_only(true) }
}

// A ledger on the trio's ring, which has received these messages and delivered what it can.
pub fn ledger_with(numbers: [Int]) -> Ledger {
  var ledger = Ledger.new(0, trio())
  for number in numbers { ledger.store(message(number)) }
  ledger.deliver_ready(0)
  ledger
}

pub fn deliveries_in(entries: [Entry]) -> List<Message> {
  entries.filter_map(entry => {
    :delivered(delivery) = entry.notice else return none
    delivery
  })
}

pub fn delivered_texts(entries: [Entry]) -> List<Text> {
  deliveries_in(entries).map(delivery => delivery.event.text)
}

pub fn delivered_numbers(ledger: Ledger) -> List<Int> {
  deliveries_in(ledger.journal).map(delivery => delivery.stamp.number)
}
