// What happens in the lounge and when, and the text that says so:
//
//     computers 3
//     100 post pc1 Round one begins
//     150 split pc1 pc2 | pc3
import ./network { Delay, Percent, longest_delay }
import ./ring { Computer, Millis, name_of, names_of }

pub const max_computers = 200

pub type ComputerCount = Int where 1 <= it <= max_computers

pub type Action =
  | post(Computer, Text)
  | crash(Computer)
  | restart(Computer)
  | split(sides: List<List<Computer>>)
  | heal
  | lose_token
  | loss(Percent)
  | delay(Delay)

pub data Cue { at: Millis, action: Action }

// The cues may be in any order, and name only computers from 1 to `computers`.
pub data Script { computers: ComputerCount, cues: List<Cue> }

pub table Problem | message: Str {
  no_header       | "a script begins with the number of computers, as in: computers 3"
  too_many        | "a room has at most {max_computers} computers"
  bad_time        | "expected a time in milliseconds, from 0 to 4294967295"
  bad_action      | "expected post, crash, restart, split, heal, lose-token, loss or delay"
  bad_computer    | "expected one of the script's computers, as in pc1"
  no_text         | "expected the event's text"
  bad_split       | "each side of a split needs a computer, and none can be listed twice"
  bad_loss        | "expected a percentage from 0 to 100"
  bad_delay       | "expected a delay in milliseconds, from 1 to {longest_delay}"
  extra_words     | "this action takes nothing more"
}

pub data BadLine { number: Int, problem: Problem }

pub fn parse(text: Str) -> Script {
  var computers: ComputerCount? = none, cues = List<Cue>()
  lines = text.lines()
  for index, line in lines {
    if line.is_blank() or line.trim().starts_with("#") { continue }
    {
      if computers is some(count) {
        cues.push(parse_cue(line, count))
      } else {
        computers = parse_header(line)
      }
    } catch problem {
      fail BadLine { number: index + 1, problem }
    }
  }

  count = computers else fail BadLine { number: lines.size + 1, problem: :no_header }
  Script { computers: count, cues }
}

fn parse_header(line: Str) -> ComputerCount {
  (word, rest) = cut_word(line)
  count = rest.bytes.parse_size_clamped() else fail Problem.no_header
  if word != "computers" or count == 0 { fail Problem.no_header }
  ComputerCount.of(count) else fail Problem.too_many
}

fn parse_cue(line: Str, computers: Int) -> Cue {
  (time, rest) = cut_word(line)
  at = parse_number(time) else fail Problem.bad_time
  Cue { at, action: parse_action(rest, computers) }
}

fn parse_action(text: Str, computers: Int) -> Action {
  (verb, rest) = cut_word(text)
  match verb {
    "post" => {
      (name, event) = cut_word(rest)
      computer = parse_computer(name, computers)
      if event.is_empty() { fail Problem.no_text }
      :post(computer, event)
    }
    "crash" => :crash(parse_computer(rest, computers))
    "restart" => :restart(parse_computer(rest, computers))
    "split" => :split(parse_sides(rest, computers))
    "heal" | "lose-token" if not rest.is_empty() => fail Problem.extra_words
    "heal" => :heal
    "lose-token" => :lose_token
    "loss" => {
      percent = parse_number(rest.trim_suffix("%")) else fail Problem.bad_loss
      :loss(Percent.of(percent) else fail Problem.bad_loss)
    }
    "delay" => {
      longest = parse_number(rest) else fail Problem.bad_delay
      :delay(Delay.of(longest) else fail Problem.bad_delay)
    }
    else => fail Problem.bad_action
  }
}

fn parse_sides(text: Str, computers: Int) -> List<List<Computer>> {
  sides = text.split('|').map(side => side.words().map(name => parse_computer(name, computers)))
  listed = sides.flat_map(side => side)
  if sides.any(side => side.is_empty()) or Set.of(listed).size < listed.size {
    fail Problem.bad_split
  }

  sides
}

fn parse_computer(name: Str, computers: Int) -> Computer {
  digits = name.strip_prefix("pc") else fail Problem.bad_computer
  number = parse_number(digits) else fail Problem.bad_computer
  if not 1 <= number <= computers { fail Problem.bad_computer }
  number
}

// Numbers are kept to 32 bits, so that adding one to the clock can't overflow.
fn parse_number(digits: Str) -> u32? { u32.of(try digits.parse_digits(10)) }

// Returns the first word and the rest, with no whitespace around either.
fn cut_word(text: Str) -> (Str, Str) {
  trimmed = text.trim()
  word = trimmed.words().first() else return ("", "")
  (word, trimmed[word.size..].trim())
}

pub fn Script.text(self) -> Text {
  var text = "computers {@computers}\n"
  for cue in @cues { text.add("{cue.at} {cue.action.text()}\n") }
  text
}

pub fn Action.text(self) -> Text {
  match self {
    :post(computer, event) => "post {name_of(computer)} {event}"
    :crash(computer) => "crash {name_of(computer)}"
    :restart(computer) => "restart {name_of(computer)}"
    :split(sides) => "split {sides.map(side => names_of(side)).join(" | ")}"
    :heal => "heal"
    :lose_token => "lose-token"
    :loss(percent) => "loss {percent}%"
    :delay(longest) => "delay {longest}"
  }
}
