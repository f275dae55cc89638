import ./ring { Event }

type Few = Int where 1 <= it <= 3
type Several = Int where 1 <= it <= 8

// A ring's number, its leader, and a message's number.
type Place = (Few, Few, Several)

fn message_at(place: (Int, Int, Int)) -> Message {
  stamp = Stamp { ring: RingId { number: place.0, leader: place.1 }, number: place.2 }
  Message { stamp, sender: 1, event: Event { id: 0, text: "{place}" } }
}

test "a record goes by ring number, then by leader, then by message number" {
  var record = Record.new()
  for place in [(10, 1, 1), (2, 10, 1), (2, 2, 10), (2, 2, 9), (1, 11, 12)] {
    expect record.add(message_at(place))
  }

  expected = [(1, 11, 12), (2, 2, 9), (2, 2, 10), (2, 10, 1), (10, 1, 1)]
  expect record.messages() == expected.map(place => message_at(place))
}

test "whatever is added, a record has each message once, in order" (places: List<Place>) {
  var record = Record.new(), seen = List<(Int, Int, Int)>()
  for (ring, leader, number) in places {
    place: (Int, Int, Int) = (ring, leader, number)
    expect record.add(message_at(place)) == not seen.has(place)
    seen.push_unique(place)
  }

  expect record.messages() == seen.sorted().map(place => message_at(place))
  expect record.size == seen.size
}

fn record_of(places: [Place]) -> Record {
  var record = Record.new()
  for (ring, leader, number) in places { _ = record.add(message_at((ring, leader, number))) }
  record
}

test "an outline shows just what another record could give" (
  own: List<Place>,
  theirs: List<Place>,
  since: Few,
  limit: u8,
) {
  one = record_of(own)
  other = record_of(theirs)
  lacked = one.messages()
    .filter(message => message.stamp.ring.number >= since and not other.messages().has(message))
  expect one.missing_from(other.outline(since), since, limit) == lacked.first_items(limit)
}
