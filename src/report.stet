// Words a finished run for the person who asked for it.
import ./audit { Rule }
import ./ledger { Entry }
import ./lounge { Run }
import ./ring { Computer, Event, Message, RingId, name_of, names_of }

// One computer's deliveries and membership changes, followed by a blank line.
pub fn journal_text(computer: Computer, journal: [Entry]) -> Text {
  var text = "{name_of(computer)}\n", startup_ring: RingId? = none, is_settling = false
  for entry in journal {
    // The ring of one that a computer starts on never runs, so settling it isn't news.
    if entry.notice is :started {
      startup_ring = entry.ring
    } else if entry.ring == startup_ring and entry.notice is :settling(_) | :settled(_) {
      continue
    }

    if entry.notice is :settled(_) { is_settling = false }
    indent = if is_settling { "  " } else { "" }
    text.add("{"{entry.at}".pad_start(7)} ms  {indent}{describe(entry)}\n")
    if entry.notice is :settling(_) { is_settling = true }
  }

  text + "\n"
}

fn describe(entry: Entry) -> Text {
  ring = ring_text(entry.ring)
  match entry.notice {
    :started => "starts"
    :crashed => "crashes"
    :joined(members) => "joins {ring}: {names_of(members)}"
    :delivered(message) => "delivers {message_text(message, entry.ring)}"
    :learned(message) => "learns {message_text(message, entry.ring)}"
    :safe(first, last) if first == last => "marks #{first} safe"
    :safe(first, last) => "marks #{first} to #{last} safe"
    :settling(survivors) => "settles {ring} among {names_of(survivors)}"
    :given_up(number) => "gives up #{number}"
    :settled(unconfirmed) if unconfirmed.is_empty() => "leaves {ring}"
    :settled(unconfirmed) =>
      "leaves {ring}, with {unconfirmed.map(number => "#{number}").join(" ")} unconfirmed"
  }
}

// A message's ring is named only if the computer has left it, or was never on it.
fn message_text(message: Message, current: RingId) -> Text {
  Message { stamp, sender, event } = message
  of_ring = if stamp.ring == current { "" } else { " of {ring_text(stamp.ring)}" }
  "#{stamp.number}{of_ring} from {name_of(sender)}: {event_text(event)}"
}

fn ring_text(ring: RingId) -> Text { "ring {ring.number}/{name_of(ring.leader)}" }

fn event_text(event: Event) -> Text {
  var text = ""
  text.reserve(event.text.size)
  for char in event.text.chars {
    is_replaced = char.is_unsafe_to_print() and not is_direction_mark(char)
    text.push_char(if is_replaced { '\u{fffd}' } else { char })
  }

  text
}

// These come with pasted Hebrew and Arabic names. Unlike an override, each acts as just one letter.
fn is_direction_mark(char: Char) -> Bool { char is '\u{200e}' | '\u{200f}' | '\u{61c}' }

// The computers that have the same record, with the groups in the order of their lowest members.
pub fn group_by_record(run: Run) -> List<List<Computer>> {
  var groups = List<List<Computer>>()
  for index, record in run.records {
    match groups.find_where(group => run.records[group[0] - 1] == record) {
      some(at) => groups[at].push(index + 1)
      none => groups.push([index + 1])
    }
  }

  groups
}

// The record that these computers share, followed by a blank line.
pub fn record_text(group: [Computer], run: Run) -> Text {
  var text = "Record of {names_of(group)}\n"
  for index, message in run.records[group[0] - 1] {
    text.add("{index + 1}. {name_of(message.sender)}: {event_text(message.event)}\n")
  }

  text + "\n"
}

// The events that nobody delivered, followed by a blank line. It's empty if there are none.
pub fn undelivered_text(run: Run) -> Text {
  delivered = delivered_ids(run)
  var lines = ""
  for post in run.posts {
    if delivered.has(post.event.id) { continue }
    mark = if run.kept.has(post.event.id) { " (kept)" } else { "" }
    lines.add("{post.at} ms {name_of(post.computer)}{mark}: {event_text(post.event)}\n")
  }

  if lines.is_empty() { "" } else { "Nobody delivered\n{lines}\n" }
}

fn delivered_ids(run: Run) -> Set<Int> {
  var ids = Set<Int>()
  for journal in run.journals {
    for entry in journal {
      if entry.notice is :delivered(message) { ids.add(message.event.id) }
    }
  }

  ids
}

// How the run ended, and the audit's verdict on each rule.
pub fn summary(run: Run, broken: [Rule]) -> Text {
  delivered = delivered_ids(run)
  deliveries = run.journals.sum(journal => journal.count(entry => entry.notice is :delivered(_)))
  learned = run.journals.sum(journal => journal.count(entry => entry.notice is :learned(_)))
  lacking = run.records.count(record => record.size < delivered.size)

  var text = if run.is_at_rest {
    "The room came to rest at {run.ended_at} ms.\n"
  } else {
    "The room had not come to rest when the run was stopped at {run.ended_at} ms.\n"
  }

  text.add("Events posted: {run.posts.size}. Deliveries: {deliveries}. ")
  text.add("Events that nobody delivered: {run.posts.size - delivered.size}.\n")
  text.add("Events learned late: {learned}. Computers that lack an event: {lacking}.\n")
  for rule in Rule.all {
    text.add("{if broken.has(rule) { "BROKEN" } else { "ok" }}: {rule.wording}\n")
  }

  text
}
