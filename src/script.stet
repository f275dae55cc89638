// What happens in the lounge, and when.
import ./network { Delay, Percent }
import ./ring { Computer, Millis }

pub type Action =
  | post(Computer, Text)
  | crash(Computer)
  | restart(Computer)
  | split(sides: List<List<Computer>>)
  | heal
  | lose_token
  | loss(Percent)
  | delay(Delay)

pub data Cue { at: Millis, action: Action }

// The cues may be in any order, and name only computers from 1 to `computers`.
pub data Script { computers: Int, cues: List<Cue> }
