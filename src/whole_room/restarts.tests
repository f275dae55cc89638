// A restarted computer rejoins the room, and what it posts next goes after the earlier events.
import server/scenarios
import ../main { expect_output, expect_records }
import ../ring { Computer, Millis }
import ../script { Action, Cue }
import ../testing/mishaps { Pause, Slack }
import ../testing/runs { last_stay_of, rings_of, texts_of }
import ../testing/scripts { Seat, cue, play_cues }

test "the leader's crash leaves a smaller ring, which it rejoins when it restarts" (seed: Int) {
  cues = [
    cue(100, :crash(1)),
    cue(110, :post(1, "unheard")),
    cue(110, :post(2, "without")),
    cue(600, :restart(1)),
    cue(800, :post(2, "with")),
  ]
  run = play_cues(3, cues, seed)
  expect texts_of(run, 1) == ["with"] and texts_of(run, 3) == ["without", "with"]
  expect rings_of(run, 3) == [[1, 2, 3], [2, 3], [1, 2, 3]]
}

test "a computer's journal keeps what it delivered before a restart" (seed: Int) {
  cues = [cue(50, :post(2, "before")), cue(100, :restart(1)), cue(500, :post(2, "after"))]
  run = play_cues(2, cues, seed)
  expect texts_of(run, 1) == ["before", "after"]
  lapses = run.journals[0].filter(entry => entry.notice is :started | :crashed)
  expect lapses.map(entry => (entry.at, entry.notice))
    == [(0, :started), (100, :crashed), (100, :started)]
}

test "a computer that restarts alone joins its ring at once, but its event waits" with scenarios {
  input = """
    computers 1
    0 post pc1 Doors open
    1000 restart pc1
    1000 post pc1 Ann wins
    """
  output = """
    pc1
          0 ms  starts
         10 ms  joins ring 1/pc1: pc1
         10 ms  delivers #1 from pc1: Doors open
         10 ms  marks #1 safe
       1000 ms  crashes
       1000 ms  starts
       1010 ms  joins ring 3/pc1: pc1
       1300 ms  delivers #1 from pc1: Ann wins
       1300 ms  marks #1 safe

    The room came to rest at 1301 ms.
    Events posted: 2. Deliveries: 2. Events that nobody delivered: 0.
    Events learned late: 0. Computers that lack an event: 0.
    """
  expect_output("run", input, output)
}

test "on a ring of one, events wait for 300 ms after each restart, but not after the start" {
  restarts: List<Millis> = each([], [0], [1000], [1000, 1200])
  at = restarts.last() else 0
  run = play_cues(1, restarts.map(time => cue(time, :restart(1))) + [cue(at, :post(1, "a"))], 1)
  expect last_stay_of(run, 1)[0].at == at + 10
  expect run.first_held[0][0] == at + if restarts.is_empty() { 10 } else { 300 }
}

test "a restarted computer doesn't wait on a ring with others" (seed: Int) {
  run = play_cues(2, [cue(1000, :restart(2)), cue(1000, :post(2, "a"))], seed)
  expect texts_of(run, 1) == ["a"] and run.ended_at < 1100
}

test "what's posted just after a restart goes after the rounds that it missed" with scenarios {
  input = """
    computers 3
    0 delay 30
    5000 crash pc3
    10000 lose-token
    15000 lose-token
    20000 post pc1 Round 1
    30000 post pc2 Round 2
    60000 restart pc3
    60005 post pc3 Ann wins the final
    80000 heal
    """
  output = """
    Record of pc1 pc2 pc3
    1. pc1: Round 1
    2. pc2: Round 2
    3. pc3: Ann wins the final

    The room came to rest at 80000 ms.
    Events posted: 3. Deliveries: 7. Events that nobody delivered: 0.
    Events learned late: 2. Computers that lack an event: 0.
    """
  expect_records(input, output)
}

test "a post after a restart may go first if all who know of later rings are off" with scenarios {
  input = """
    computers 3
    1000 crash pc3
    2000 lose-token
    3000 lose-token
    4000 post pc1 Round 1
    5000 crash pc1
    5000 crash pc2
    6000 restart pc3
    7000 post pc3 Ann wins
    8000 restart pc1
    8000 restart pc2
    20000 heal
    """
  output = """
    Record of pc1 pc2 pc3
    1. pc3: Ann wins
    2. pc1: Round 1

    The room came to rest at 20000 ms.
    Events posted: 2. Deliveries: 3. Events that nobody delivered: 0.
    Events learned late: 3. Computers that lack an event: 0.
    """
  expect_records(input, output)
}

type RoomSize = Int where 2 <= it <= 6
type Rounds = Int where 0 <= it <= 4
type Lag = Int where 0 <= it <= 600

// Plays a round on each of several rings, and then lets the room come to rest. The computer that
// will restart is either off for all of them, or on.
data Past { computers: RoomSize, rounds: Rounds, is_missed: Bool, is_slow: Bool }

fn Past.cues(self, absent: Computer, delay: Action) -> List<Cue> {
  var cues = List<Cue>()
  if @is_slow { cues.push(cue(0, delay)) }
  if @is_missed { cues.push(cue(100, :crash(absent))) }
  for round in 0..=@rounds {
    at = 3000 * (round + 1)
    cues += [cue(at, :lose_token), cue(at, :post(absent % @computers + 1, "round {round}"))]
  }

  cues
}

test "a post that follows a restart comes after all that a resting room had delivered" (
  past: Past,
  seat: Seat,
  slack: Slack,
  pause: Pause,
  lag: Lag,
  seed: Int,
) {
  set_time_limit(120s)
  computer = (seat - 1) % past.computers + 1
  delay = Action.delay(100 - slack)
  cues = past.cues(computer, delay)
  before = play_cues(past.computers, cues, seed)
  expect before.is_at_rest

  at = before.ended_at + pause
  ending = [cue(at, delay), cue(at, :restart(computer)), cue(at + lag, :post(computer, "final"))]
  for record in play_cues(past.computers, cues + ending, seed).records {
    expect record.size == before.posts.size + 1 and record.last()?.event.text == "final"
  }
}
