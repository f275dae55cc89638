import ./ordering { Ordering }
import ./testing/samples { trio }
import ./token { Token }

// Who receives something in the first 20 ms, in ascending order.
fn Network.receivers(edit self) -> List<Computer> {
  var receivers = List<Computer>()
  for now in 0..20 {
    receivers.append(@take_arrivals(now).map(flight => flight.to))
  }

  receivers.sorted()
}

test "a broadcast reaches every other computer once" (seed: Int) {
  var network = Network.new(4, seed)
  network.send(0, 2, :to_all(:beacon(2)))
  expect network.receivers() == [1, 3, 4]
}

test "a split stops packets on their way, and a heal doesn't revive those sent during it" {
  var network = Network.new(4, 1)
  network.send(0, 1, :to_all(:beacon(1)))
  network.split([[3, 4]])
  expect network.receivers() == [2]

  network.send(0, 3, :to_all(:beacon(3)))
  network.split([])
  expect network.receivers() == [4]
}

test "total loss spares only what a computer sends to itself" {
  var network = Network.new(3, 1)
  network.loss = 100
  network.send(0, 1, :to_all(:beacon(1)))
  network.send(0, 1, :to_one(1, :beacon(1)))
  expect network.receivers() == [1]
}

test "losing a ring's token spares other packets" {
  var network = Network.new(3, 1)
  network.lose_token(trio().id)
  network.send(0, 1, :to_one(2, :token(Token {
    ring: trio(),
    hop: 1,
    cargo: :ordering(Ordering {}),
  })))

  network.send(0, 1, :to_one(3, :beacon(1)))
  expect network.receivers() == [3]
}
