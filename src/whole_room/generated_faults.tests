// Throws generated faults at a room, and checks every rule.
import ../invent { invent }
import ../lounge { Run }
import ../ring { Millis }
import ../script { Script }
import ../testing/mishaps { Beats, Mishap, Pause, script_of }
import ../testing/rules { expect_every_rule }
import ../testing/scripts { Seat, cue, cues_with_split, mending_at, play_cues, room_size }

test "every rule holds through any mishaps" (beats: Beats, seed: Int) {
  set_time_limit(120s)
  expect_every_rule(script_of(beats), seed)
}

test "every rule holds through invented scripts" (seed: Int) {
  set_time_limit(120s)
  expect_every_rule(invent(5, 60, 8, seed), seed)
}

type Mishaps = List<Mishap> where it.size <= 4

// The first time, from `start` on, that a computer settles a ring along with others.
fn Run.next_joint_settling(self, start: Millis) -> Millis? {
  @journals
    .filter_map(
      journal => journal.first_where(entry => {
        entry.at >= start and entry.notice is :settling(survivors) and survivors.size > 1
      })?.at
    )
    .min()
}

// Survivors settle within a few milliseconds of each other, so a fault seldom falls in between by
// chance. But a run repeats itself, so each mishap can be aimed by playing the script so far.
test "every rule holds through mishaps that strike when only some survivors have settled" (
  cut_off: Seat,
  pause: Pause,
  mishaps: Mishaps,
  seed: Int,
) {
  set_time_limit(120s)
  var at = 100 + pause / 2, cues = cues_with_split(at, [cut_off])
  for mishap in mishaps {
    action = mishap.action() else continue
    so_far = play_cues(room_size, cues + mending_at(at + 300), seed)
    at = 1 + (so_far.next_joint_settling(at) else break)
    cues.push(cue(at, action))
  }

  expect_every_rule(Script { computers: room_size, cues: cues + mending_at(at + 300) }, seed)
}
