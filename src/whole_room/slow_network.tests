// A slow room is patient enough to form a ring that lasts, and a fast room stays quick.
import ../lounge { play }
import ../ring { Computer, Millis }
import ../script { Action, Cue }
import ../testing/mishaps { Beats, Slack, Stretch, slow_script_of }
import ../testing/rules { expect_every_rule, expect_every_rule_of, final_sides }
import ../testing/runs { last_stay_of, texts_of }
import ../testing/scripts { cue, play_cues, room_size }

test "a slow network that loses nothing delivers an event, and the room comes to rest" {
  (computers, longest) = each((40, u32(25)), (10, u32(50)), (3, u32(50)))
  run = play_cues(computers, [cue(0, :delay(longest)), cue(100, :post(1, "Ann wins"))], 1)
  expect run.is_at_rest
  for computer in 1..=computers { expect texts_of(run, computer) == ["Ann wins"] }
}

// The pairs hear of each other again just as some of them have given up on the rest.
test "the sides of a slow room don't keep giving up on each other after it heals" {
  set_time_limit(120s)
  pairs = List.filled_by(6, pair => List.filled_by(2, seat => Computer(2 * pair + seat + 1)))
  run = play_cues(12, [cue(0, :delay(100)), cue(4000, :split(pairs)), cue(6545, :heal)], 1)
  expect run.is_at_rest and run.ended_at < 60_000
}

test "a slow room comes to rest after any mishaps, however early its last line is" (
  beats: Beats,
  slack: Slack,
  stretch: Stretch,
  seed: Int,
) {
  set_time_limit(120s)
  expect_every_rule(slow_script_of(beats, slack, stretch), seed)
}

test "a minute after any mishaps, each side of a slow room is on a ring that stays" (
  beats: Beats,
  slack: Slack,
  stretch: Stretch,
  seed: Int,
) {
  set_time_limit(240s)
  var script = slow_script_of(beats, slack, stretch)
  deadline = script.cues[script.cues.size - 1].at + 60_000
  for at in [deadline, deadline + 5000] {
    for computer in 1..=room_size { script.cues.push(cue(at, :post(computer, "afterward"))) }
  }

  run = play(script, seed)
  expect_every_rule_of(script, run)
  for side in final_sides(script) {
    for computer in side {
      expect last_stay_of(run, computer)[0].at <= deadline
      expect texts_of(run, computer).count(text => text == "afterward") == 2 * side.size
    }
  }
}

// Neither many faults, nor loss, nor a slow spell that ended a minute ago may leave it sluggish.
test "a fast room of 5 gets over a lost token within 240 ms, and a crash or a split within 540" {
  set_time_limit(120s)
  (past, at): (List<Cue>, Millis) = each(
    ([], 1001),
    (List.filled_by(20, turn => cue(100 + 90 * turn, :lose_token)), 2501),
    ([cue(100, :loss(60)), cue(2000, :loss(0))], 3001),
    ([cue(0, :delay(100)), cue(5000, :delay(3))], 65_000),
    ([cue(0, :delay(5000)), cue(5000, :delay(3))], 65_000),
  )

  (fault, limit): (Action, Millis) =
    each((:lose_token, 240), (:crash(5), 540), (:split([[1]]), 540))
  run = play_cues(5, past + [cue(at, fault)], 1)
  expect run.is_at_rest and at < run.ended_at <= at + limit
}
