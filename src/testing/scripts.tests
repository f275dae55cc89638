// Pieces of scripts. Each is a list of cues, so any of them can be joined with `+`.
import ../lounge { Run, play }
import ../network { Delay }
import ../ring { Computer, Millis }
import ../script { Action, Cue, Script }

// How many computers the busy room and the generated scripts have.
pub const room_size = 4

const usual_delay: Delay = 3

pub type Seat = Int where 1 <= it <= room_size

pub fn cue(at: Millis, action: Action) -> Cue { Cue { at, action } }

pub fn play_cues(computers: Int, cues: [Cue], seed: Int) -> Run {
  play(Script { computers, cues }, seed)
}

// Makes a run last at least until this time. A script has no line that does nothing, so this sets
// the delay to what it already is.
pub fn wait_until(time: Millis, cues: [Cue]) -> List<Cue> {
  var delay = usual_delay
  for earlier in cues.sorted_by(one => one.at) {
    if earlier.at <= time and earlier.action is :delay(longest) { delay = longest }
  }

  cues + [cue(time, :delay(delay))]
}

// pc2 is off while pc1 posts these events, and is still off when the cues end.
pub fn cues_missing(count: Int) -> List<Cue> {
  [cue(0, :crash(2))] + List.filled(count, cue(0, :post(1, "missed")))
}

// Generated scripts seldom leave a gap. Here a busy room has heavy loss from 90 ms until `end`, so
// a fault at that time finds messages missing.
pub fn cues_with_gaps(end: Millis) -> List<Cue> {
  posts = List.filled_by(24, turn => cue(90, :post(turn % room_size + 1, "event")))
  [cue(90, :loss(40))] + posts + [cue(end, :loss(0))]
}

// A busy room splits, while messages are still missing.
pub fn cues_with_split(at: Millis, side: List<Computer>) -> List<Cue> {
  cues_with_gaps(at) + [cue(at, :split([side]))]
}

// The power fails for some of a busy room, while messages are still missing.
pub fn cues_with_outage(at: Millis, spared: Seat?) -> List<Cue> {
  seats = List.filled_by(room_size, index => Seat(index + 1)).filter(seat => seat != spared)
  cues_with_gaps(at) + seats.map(seat => cue(at, :crash(seat)))
}

pub fn restarts_at(at: Millis) -> List<Cue> {
  List.filled_by(room_size, index => cue(at, :restart(index + 1)))
}

// Ends the loss and the delays. Any split or crash remains.
pub fn mending_at(at: Millis) -> List<Cue> { [cue(at, :loss(0)), cue(at, :delay(usual_delay))] }
