import ./invent { invent }
import ./script { Cue }
import ./testing/mishaps { Beats, Mishap, Pause, Slack, Stretch, script_of, slow_script_of }
import ./testing/rules { expect_every_rule, expect_every_rule_of, final_sides }
import ./testing/runs { last_stay_of, learning_times_of, rings_of, texts_of }
import ./testing/samples
import ./testing/scripts {
  Seat, cue, cues_missing, cues_with_split, mending_at, play_cues, room_size,
}

test "a run ends even if the room can never come to rest" {
  run = play_cues(2, [cue(0, :loss(100)), cue(0, :post(1, "a"))], 1)
  expect not run.is_at_rest and texts_of(run, 1) == ["a"] and texts_of(run, 2).is_empty()
}

test "cues happen in the order of their times, and then in the order written" {
  run = play_cues(1, [cue(200, :post(1, "c")), cue(100, :post(1, "b")), cue(100, :post(1, "a"))], 1)
  expect texts_of(run, 1) == ["b", "a", "c"]
}

test "a lost token is lost on both sides of a split" {
  run = play_cues(4, [cue(0, :split([[1, 2]])), cue(100, :lose_token)], 1)
  expect rings_of(run, 1) == [[1, 2], [1, 2]] and rings_of(run, 3) == [[3, 4], [3, 4]]
}

test "a delay slows an event on its way, by no more than it says" {
  var waits = List<Millis>()
  for seed in 0..40 {
    run = play_cues(2, [cue(100, :delay(12)), cue(100, :post(1, "a"))], seed)
    waits.push(run.first_held[1][0] - run.first_held[0][0])
  }

  expect waits.min() == 1 and waits.max() == 12
}

test "a slow network that loses nothing delivers an event, and the room comes to rest" {
  (computers, longest) = each((40, u32(25)), (10, u32(50)), (3, u32(50)))
  run = play_cues(computers, [cue(0, :delay(longest)), cue(100, :post(1, "Ann wins"))], 1)
  expect run.is_at_rest
  for computer in 1..=computers { expect texts_of(run, computer) == ["Ann wins"] }
}

// The pairs hear of each other again just as some of them have given up on the rest.
test "the sides of a slow room don't keep giving up on each other after it heals" {
  set_time_limit(120s)
  pairs = List.filled_by(6, pair => List.filled_by(2, seat => Computer(2 * pair + seat + 1)))
  run = play_cues(12, [cue(0, :delay(100)), cue(4000, :split(pairs)), cue(6545, :heal)], 1)
  expect run.is_at_rest and run.ended_at < 60_000
}

test "a run isn't stopped while a small room is still being patient" {
  cues = [cue(0, :delay(3000)), cue(30_000, :delay(100)), cue(30_000, :crash(2))]
  run = play_cues(2, cues, 1)
  expect run.is_at_rest and 40_000 < run.ended_at <= 90_000
}

test "a run that's stuck is stopped after 90 seconds" {
  run = play_cues(2, [cue(0, :loss(100))], 1)
  expect not run.is_at_rest and run.ended_at == 90_000
}

test patience {
  40  => 90_000
  200 => 205_000
}

test "a run isn't stopped while events are still getting through" {
  set_time_limit(120s)
  run = play_cues(2, [cue(0, :delay(100))] + List.filled(6000, cue(0, :post(1, "event"))), 1)
  expect run.is_at_rest and run.ended_at > 90_000
}

test "a run isn't stopped while events are still being learned" {
  set_time_limit(120s)
  run = play_cues(2, cues_missing(12_000) + [cue(5000, :delay(1500)), cue(5000, :restart(2))], 1)
  times = learning_times_of(run, 2)
  expect run.is_at_rest and times.size == 12_000 and times[11_999] - times[0] > 90_000
}

// The audit of safe marks is only as good as these times.
test "the simulator sees an event held when it's sent or arrives, and not if it's ignored" {
  run = play_cues(3, [cue(100, :post(1, "a"))], 1)
  for index, journal in run.journals {
    delivery = journal.first_where(entry => entry.notice is :delivered(_))
    expect delivery is not none and run.first_held[index].get(0) == delivery?.at
  }

  var watch = Watch { first_held: [Map()] }
  watch.observe(5, Node.new(0, 1), samples.message(1))
  expect watch.first_held[0].is_empty()
}

test "every rule holds through any mishaps" (beats: Beats, seed: Int) {
  set_time_limit(120s)
  expect_every_rule(script_of(beats), seed)
}

test "every rule holds through invented scripts" (seed: Int) {
  set_time_limit(120s)
  expect_every_rule(invent(5, 60, 8, seed), seed)
}

// The room is idle when the last line strikes, so nothing but that line keeps the run going.
test "a run doesn't end until the rings have caught up with its last line" {
  last: Action = each(:heal, :split([[1], [2]]), :crash(2), :crash(4), :restart(4), :lose_token)
  cues = [cue(100, :split([[4]])), cue(1000, last)]
  expect_every_rule(Script { computers: 4, cues }, 1)
}

test "a run doesn't end on a ring whose token is lost" {
  run = play_cues(2, [cue(100, :lose_token)], 1)
  expect run.is_at_rest and rings_of(run, 1) == [[1, 2], [1, 2]]
}

type Mishaps = List<Mishap> where it.size <= 4

// The first time, from `start` on, that a computer settles a ring along with others.
fn Run.next_joint_settling(self, start: Millis) -> Millis? {
  @journals
    .filter_map(
      journal => journal.first_where(entry => {
        entry.at >= start and entry.notice is :settling(survivors) and survivors.size > 1
      })?.at
    )
    .min()
}

// Survivors settle within a few milliseconds of each other, so a fault seldom falls in between by
// chance. But a run repeats itself, so each mishap can be aimed by playing the script so far.
test "every rule holds through mishaps that strike when only some survivors have settled" (
  cut_off: Seat,
  pause: Pause,
  mishaps: Mishaps,
  seed: Int,
) {
  set_time_limit(120s)
  var at = 100 + pause / 2, cues = cues_with_split(at, [cut_off])
  for mishap in mishaps {
    action = mishap.action() else continue
    so_far = play_cues(room_size, cues + mending_at(at + 300), seed)
    at = 1 + (so_far.next_joint_settling(at) else break)
    cues.push(cue(at, action))
  }

  expect_every_rule(Script { computers: room_size, cues: cues + mending_at(at + 300) }, seed)
}

test "a slow room comes to rest after any mishaps, however early its last line is" (
  beats: Beats,
  slack: Slack,
  stretch: Stretch,
  seed: Int,
) {
  set_time_limit(120s)
  expect_every_rule(slow_script_of(beats, slack, stretch), seed)
}

test "a minute after any mishaps, each side of a slow room is on a ring that stays" (
  beats: Beats,
  slack: Slack,
  stretch: Stretch,
  seed: Int,
) {
  set_time_limit(240s)
  var script = slow_script_of(beats, slack, stretch)
  deadline = script.cues[script.cues.size - 1].at + 60_000
  for at in [deadline, deadline + 5000] {
    for computer in 1..=room_size { script.cues.push(cue(at, :post(computer, "late"))) }
  }

  run = play(script, seed)
  expect_every_rule_of(script, run)
  for side in final_sides(script) {
    for computer in side {
      expect last_stay_of(run, computer)[0].at <= deadline
      expect texts_of(run, computer).count(text => text == "late") == 2 * side.size
    }
  }
}

// Neither many faults, nor loss, nor a slow spell that ended a minute ago may leave it sluggish.
test "a fast room of 5 gets over a lost token within 240 ms, and a crash or a split within 540" {
  set_time_limit(120s)
  (past, at): (List<Cue>, Millis) = each(
    ([], 1001),
    (List.filled_by(20, turn => cue(100 + 90 * turn, :lose_token)), 2501),
    ([cue(100, :loss(60)), cue(2000, :loss(0))], 3001),
    ([cue(0, :delay(100)), cue(5000, :delay(3))], 65_000),
    ([cue(0, :delay(5000)), cue(5000, :delay(3))], 65_000),
  )

  (fault, limit): (Action, Millis) =
    each((:lose_token, 240), (:crash(5), 540), (:split([[1]]), 540))
  run = play_cues(5, past + [cue(at, fault)], 1)
  expect run.is_at_rest and at < run.ended_at <= at + limit
}
