// The names that the whole protocol shares: computers, rings and numbered messages.

// Computers are numbered from 1, and shown as pc1, pc2 and so on.
pub type Computer = Int where it >= 1

// A time, or a length of time, on the simulated clock.
pub type Millis = Int

// A leader never uses a number twice, so no two rings have the same id. The two sides of a split
// may pick the same number.
pub data RingId { number: Int, leader: Computer }

// The members are in ascending order, which is the order in which the token visits them.
pub data Ring { id: RingId, members: List<Computer> }

// Something that happened in the tournament. The id tells apart two events with the same text.
pub data Event { id: Int, text: Text }

// A message's place in the order. Each ring numbers its messages from 1.
pub data Stamp { ring: RingId, number: Int }

// Stamps go by ring number, then by leader, then by message number.
RingId is Ordered
Stamp is Ordered

pub data Message { stamp: Stamp, sender: Computer, event: Event }

// The ring that a computer is on when it starts, before it has heard from any other.
pub fn Ring.solo(computer: Computer, number: Int) -> Ring {
  Ring { id: RingId { number, leader: computer }, members: [computer] }
}

pub fn name_of(computer: Computer) -> Text { "pc{computer}" }

pub fn names_of(computers: [Computer]) -> Text {
  computers.map(computer => name_of(computer)).join(" ")
}
