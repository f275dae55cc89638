// Turns a test's generated values into a script. Its faults are close enough together that many
// strike while a ring is still forming, and its delays may outlast the timeouts.
import ../network { Percent }
import ../script { Action, Cue, Script }
import ./scripts { Seat, cue, mending_at, room_size }

pub type Pause = Int where 0 <= it <= 120
pub type Burst = Int where 1 <= it <= 6

pub type Mishap =
  | nothing
  | crash(Seat)
  | restart(Seat)
  | isolate(Seat)
  | pair_off(Seat)
  | heal
  | lose_token
  | loss(Percent)
  | delay(u8)

// A computer posts some events, the mishap strikes a moment later, and then there's a pause.
pub data Beat { poster: Seat, burst: Burst, mishap: Mishap, pause: Pause }

pub type Beats = List<Beat> where it.size <= 20

pub fn Mishap.action(self) -> Action? {
  match self {
    :nothing => none
    :crash(seat) => :crash(seat)
    :restart(seat) => :restart(seat)
    :isolate(seat) => :split([[seat]])
    :pair_off(seat) => :split([[seat, seat % room_size + 1]])
    :heal => :heal
    :lose_token => :lose_token
    :loss(percent) => :loss(percent)
    :delay(extra) => :delay(u32(extra) + 1)
  }
}

// The loss and the delays end with the script, but any split or crash remains.
pub fn script_of(beats: [Beat]) -> Script {
  var cues = List<Cue>(), at = 50
  for beat in beats {
    for _ in 0..beat.burst { cues.push(cue(at, :post(beat.poster, "event"))) }
    if beat.mishap.action() is some(action) { cues.push(cue(at + 6, action)) }
    at += 7 + beat.pause
  }

  Script { computers: room_size, cues: cues + mending_at(at) }
}

pub type Slack = u32 where it <= 99
pub type Stretch = Int where 1 <= it <= 10

// The same mishaps, further apart, on a network that's slow before them and stays slow after them.
// Generated numbers lean toward 0, so `slack` counts down from the longest delay that's promised.
pub fn slow_script_of(beats: [Beat], slack: Slack, stretch: Stretch) -> Script {
  slowdown = Action.delay(100 - slack)
  cues = script_of(beats).cues.map(quick => cue(quick.at * stretch, quick.action))
  end = cues[cues.size - 1].at
  Script { computers: room_size, cues: [cue(0, slowdown)] + cues + [cue(end, slowdown)] }
}
