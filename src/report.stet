// Words a finished run for the person who asked for it.
import printf
import ./audit { Rule }
import ./ledger { Entry }
import ./lounge { Run }
import ./ring { Computer, RingId, name_of, names_of }

// One computer's deliveries and membership changes, followed by a blank line.
pub fn journal_text(computer: Computer, journal: [Entry]) -> Text {
  var text = "{name_of(computer)}\n", startup_ring: RingId? = none, is_settling = false
  for entry in journal {
    // The ring of one that a computer starts on never runs, so settling it isn't news.
    if entry.notice is :started {
      startup_ring = entry.ring
    } else if entry.ring == startup_ring and entry.notice is not :crashed {
      continue
    }

    if entry.notice is :settled(_) { is_settling = false }
    indent = if is_settling { "  " } else { "" }
    text.add("{"{entry.at}".pad_start(7)} ms  {indent}{describe(entry)}\n")
    if entry.notice is :settling(_) { is_settling = true }
  }

  text + "\n"
}

fn describe(entry: Entry) -> Text {
  ring = "ring {entry.ring.number}/{name_of(entry.ring.leader)}"
  match entry.notice {
    :started => "starts"
    :crashed => "crashes"
    :joined(members) => "joins {ring}: {names_of(members)}"
    :delivered(message) => {
      text = printf.replace_control_chars(message.event.text)
      "delivers #{message.stamp.number} from {name_of(message.sender)}: {text}"
    }
    :safe(first, last) if first == last => "marks #{first} safe"
    :safe(first, last) => "marks #{first} to #{last} safe"
    :settling(survivors) => "settles {ring} among {names_of(survivors)}"
    :given_up(number) => "gives up #{number}"
    :settled(unconfirmed) if unconfirmed.is_empty() => "leaves {ring}"
    :settled(unconfirmed) =>
      "leaves {ring}, with {unconfirmed.map(number => "#{number}").join(" ")} unconfirmed"
  }
}

// How the run ended, and the audit's verdict on each rule.
pub fn summary(run: Run, broken: [Rule]) -> Text {
  var delivered = Set<Int>(), deliveries = 0
  for journal in run.journals {
    for entry in journal {
      :delivered(message) = entry.notice else continue
      delivered.add(message.event.id)
      deliveries += 1
    }
  }

  var text = if run.is_at_rest {
    "The room came to rest at {run.ended_at} ms.\n"
  } else {
    "The room had not come to rest when the run was stopped at {run.ended_at} ms.\n"
  }

  text.add("Events posted: {run.posts.size}. Deliveries: {deliveries}. ")
  text.add("Events that nobody delivered: {run.posts.size - delivered.size}.\n")
  for rule in Rule.all {
    text.add("{if broken.has(rule) { "BROKEN" } else { "ok" }}: {rule.wording}\n")
  }

  text
}
