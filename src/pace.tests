// Returns the times at which it pinged.
fn Pace.run(edit self, from: Millis, until: Millis) -> List<Millis> {
  var times = List<Millis>()
  for now in from..until {
    if @tick(now) { times.push(now) }
  }

  times
}

test "a computer pings when it starts, and then once a second" {
  var pace = Pace.new(70)
  expect pace.run(70, 2500) == [70, 1070, 2070] and pace.round_trip == 0
}

test "the slowest echo counts, until its ping is 20 seconds old" {
  var pace = Pace.new(0)
  _ = pace.run(0, 1001)
  pace.hear_echo(1010, 1000)
  pace.hear_echo(1030, 1000)
  expect pace.round_trip == 30

  pace.hear_echo(1500, 0)
  pace.hear_echo(1600, 1000)
  _ = pace.run(1600, 20_000)
  expect pace.round_trip == 1500

  _ = pace.run(20_000, 21_000)
  expect pace.round_trip == 600

  _ = pace.run(21_000, 21_001)
  expect pace.round_trip == 0
}

test "an echo that's left over from a slow spell long ago is ignored" {
  var pace = Pace.new(0)
  _ = pace.run(0, 20_001)
  pace.hear_echo(20_001, 0)
  expect pace.round_trip == 0
}
