// Makes up scripts. Posts cluster just before the faults, since that's what leaves leftovers.
import random
import ./ring { Computer, Millis }
import ./script { Action, ComputerCount, Cue, Script }

const first_fault_at: Millis = 100

// Long enough that a ring often re-forms between faults, and short enough that it often doesn't.
const longest_lull: Millis = 500

const players = ["Ann", "Bo", "Cy", "Dee", "Eli", "Flo"]

const deeds = [
  "wins a round", "takes the lead", "calls a timeout", "sets a record", "is knocked out",
]

// The script ends with every computer on and the network mended, so the room should come to rest.
pub fn invent(computers: ComputerCount, events: u32, faults: u32, seed: Int) -> Script {
  var rng = random.new(seed), cues = List<Cue>(), crashed = List<Computer>()
  var at = first_fault_at, fault_times = List<Millis>()
  for _ in 0..faults {
    cues.push(Cue { at, action: pick_fault(edit rng, computers, edit crashed) })
    fault_times.push(at)
    at += rng.between(1, longest_lull)
  }

  for _ in 0..events {
    post_at = if rng.below(2) == 0 and rng.choice(fault_times) is some(fault_at) {
      fault_at - rng.below(12)
    } else {
      rng.below(at)
    }

    text = "{players[rng.below(players.size)]} {deeds[rng.below(deeds.size)]}"
    cues.push(Cue { at: post_at, action: :post(rng.between(1, computers), text) })
  }

  for computer in crashed { cues.push(Cue { at, action: :restart(computer) }) }
  cues.push(Cue { at, action: :loss(0) })
  cues.push(Cue { at, action: :heal })
  Script { computers, cues: cues.sorted_by(cue => cue.at) }
}

fn pick_fault(edit rng: random.Rng, computers: Int, edit crashed: List<Computer>) -> Action {
  match rng.below(6) {
    0 => :lose_token
    1 => :loss(rng.between(1, 6) * 5)
    2 | 3 => pick_split(edit rng, computers)
    else => {
      // Restarts keep pace with crashes, or most of the room would end up off.
      if not crashed.is_empty() and rng.below(2) == 0 { return :restart(crashed.remove(0)) }
      computer = rng.between(1, computers)
      if crashed.has(computer) { return :lose_token }
      crashed.push(computer)
      :crash(computer)
    }
  }
}

// If all the computers land on one side, the room heals.
fn pick_split(edit rng: random.Rng, computers: Int) -> Action {
  var sides = List.filled(rng.between(1, 3), List<Computer>())
  for computer in 1..=computers { sides[rng.below(sides.size)].push(computer) }
  sides.retain(side => not side.is_empty())
  if sides.size == 1 { :heal } else { :split(sides) }
}
