// Tests of the simulator itself. What the computers do in it is tested in whole_room/.
import ./testing/rules { expect_every_rule }
import ./testing/runs { learning_times_of, rings_of, texts_of }
import ./testing/samples
import ./testing/scripts { cue, cues_missing, play_cues }

// How a script is played.

test "cues happen in the order of their times, and then in the order written" {
  run = play_cues(1, [cue(200, :post(1, "c")), cue(100, :post(1, "b")), cue(100, :post(1, "a"))], 1)
  expect texts_of(run, 1) == ["b", "a", "c"]
}

test "a lost token is lost on both sides of a split" {
  run = play_cues(4, [cue(0, :split([[1, 2]])), cue(100, :lose_token)], 1)
  expect rings_of(run, 1) == [[1, 2], [1, 2]] and rings_of(run, 3) == [[3, 4], [3, 4]]
}

test "a delay slows an event on its way, by no more than it says" {
  var waits = List<Millis>()
  for seed in 0..40 {
    run = play_cues(2, [cue(100, :delay(12)), cue(100, :post(1, "a"))], seed)
    waits.push(run.first_held[1][0] - run.first_held[0][0])
  }

  expect waits.min() == 1 and waits.max() == 12
}

// The audit of safe marks is only as good as these times.
test "the simulator sees an event held when it's sent or arrives, and not if it's ignored" {
  run = play_cues(3, [cue(100, :post(1, "a"))], 1)
  for index, journal in run.journals {
    delivery = journal.first_where(entry => entry.notice is :delivered(_))
    expect delivery is not none and run.first_held[index].get(0) == delivery?.at
  }

  var watch = Watch { first_held: [Map()] }
  watch.observe(5, Node.new(0, 1), samples.message(1))
  expect watch.first_held[0].is_empty()
}

// When a run ends.

// The room is idle when the last line strikes, so nothing but that line keeps the run going.
test "a run doesn't end until the rings have caught up with its last line" {
  last: Action = each(:heal, :split([[1], [2]]), :crash(2), :crash(4), :restart(4), :lose_token)
  cues = [cue(100, :split([[4]])), cue(1000, last)]
  expect_every_rule(Script { computers: 4, cues }, 1)
}

test "a run doesn't end on a ring whose token is lost" {
  run = play_cues(2, [cue(100, :lose_token)], 1)
  expect run.is_at_rest and rings_of(run, 1) == [[1, 2], [1, 2]]
}

test "a run ends even if the room can never come to rest" {
  run = play_cues(2, [cue(0, :loss(100)), cue(0, :post(1, "a"))], 1)
  expect not run.is_at_rest and texts_of(run, 1) == ["a"] and texts_of(run, 2).is_empty()
}

test "a run that's stuck is stopped after 90 seconds" {
  run = play_cues(2, [cue(0, :loss(100))], 1)
  expect not run.is_at_rest and run.ended_at == 90_000
}

test patience {
  40  => 90_000
  200 => 205_000
}

test "a run isn't stopped while a small room is still being patient" {
  cues = [cue(0, :delay(3000)), cue(30_000, :delay(100)), cue(30_000, :crash(2))]
  run = play_cues(2, cues, 1)
  expect run.is_at_rest and 40_000 < run.ended_at <= 90_000
}

test "a run isn't stopped while events are still getting through" {
  set_time_limit(120s)
  run = play_cues(2, [cue(0, :delay(100))] + List.filled(6000, cue(0, :post(1, "event"))), 1)
  expect run.is_at_rest and run.ended_at > 90_000
}

test "a run isn't stopped while events are still being learned" {
  set_time_limit(120s)
  run = play_cues(2, cues_missing(12_000) + [cue(5000, :delay(1500)), cue(5000, :restart(2))], 1)
  times = learning_times_of(run, 2)
  expect run.is_at_rest and times.size == 12_000 and times[11_999] - times[0] > 90_000
}
