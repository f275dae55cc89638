// Checks a run against the audit, and against the rules that the audit leaves out. These are
// models, which go by the script and the journals, and call none of the protocol's code.
import ../audit { Rule }
import ../lounge { Run, play }
import ../ring { Computer, Message, Stamp }
import ../script { Script }
import ./runs { count_safe, deliveries_of, last_stay_of, senders_by_stamp }
import ./samples { deliveries_in }

pub fn expect_every_rule(script: Script, seed: Int) {
  expect_every_rule_of(script, play(script, seed))
}

pub fn expect_every_rule_of(script: Script, run: Run) {
  expect Rule.all.filter(rule => not rule.is_met(run)) == []
  expect run.is_at_rest
  expect_one_ring_on_each_side(script, run)
  expect_leftovers_by_sender(run)
  expect_settled_among_to_hold(run)
  expect_no_reply_without_its_cause(run)
  expect_records_to_match_journals(run)
  expect_events_in_post_order(script, run)
  expect_own_events_delivered(script, run)
}

// Each sender's events arrive, and are recorded, in the order that it posted them.
fn expect_events_in_post_order(script: Script, run: Run) {
  for computer in 1..=script.computers {
    delivered = deliveries_of(run, computer).map(message => message.event.id)
    recorded = run.records[computer - 1].map(message => message.event.id)
    for sender in 1..=script.computers {
      expect delivered.filter(id => run.posts[id].computer == sender).is_sorted()
      expect recorded.filter(id => run.posts[id].computer == sender).is_sorted()
    }
  }
}

fn expect_own_events_delivered(script: Script, run: Run) {
  for computer in 1..=script.computers {
    delivered = deliveries_of(run, computer).map(message => message.event.id)
    expect ids_owed_by(computer, script).all(id => delivered.has(id))
  }
}

// The ids of the events that a computer has to have delivered, if it's still on. Those are all that
// were posted at it while it was on.
fn ids_owed_by(computer: Computer, script: Script) -> List<Int> {
  var owed = List<Int>(), is_on = true, next_id = 0
  for cue in script.cues {
    if cue.action is :post(poster, _) {
      if poster == computer and is_on { owed.push(next_id) }
      next_id += 1
    } else if cue.action == :crash(computer) or cue.action == :restart(computer) {
      is_on = cue.action is :restart(_)
    }
  }

  if is_on { owed } else { [] }
}

// This goes by the script and the journals, so that it doesn't have to trust `is_at_rest`.
fn expect_one_ring_on_each_side(script: Script, run: Run) {
  for side in final_sides(script) {
    for computer in side {
      stay = last_stay_of(run, computer)
      expect stay[0].notice == :joined(side) and stay[0].ring == last_stay_of(run, side[0])[0].ring
      expect stay[1..].all(entry => entry.notice is :delivered(_) | :safe(_, _) | :learned(_))
      expect run.records[computer - 1] == run.records[side[0] - 1]
      expect deliveries_in(stay) == deliveries_in(last_stay_of(run, side[0]))
      expect count_safe(stay) == deliveries_in(stay).size
    }
  }
}

// The computers that are on and can reach each other when the script ends, by its own lines.
pub fn final_sides(script: Script) -> List<List<Computer>> {
  var listed = List<List<Computer>>(), off = Set<Computer>()
  for cue in script.cues.sorted_by(cue => cue.at) {
    match cue.action {
      :split(sides) => listed = sides
      :heal => listed = []
      :crash(computer) => off.add(computer)
      :restart(computer) => off.swap_remove(computer)
      else => {}
    }
  }

  var sides = List.filled(listed.size + 1, List<Computer>())
  for computer in 1..=script.computers {
    if off.has(computer) { continue }
    sides[listed.find_where(side => side.has(computer)) else listed.size].push(computer)
  }

  sides.filter(side => not side.is_empty())
}

// Once a computer has given up a leftover, it delivers only the survivors' own, and it gives up
// none of theirs. But if a ring came in between and broke, its survivors' messages may count too.
fn expect_leftovers_by_sender(run: Run) {
  senders = senders_by_stamp(run)
  for journal in run.journals {
    var survivors = List<Computer>(), is_past_gap = false
    var delivered = Set<Computer>(), dropped = Set<Computer>()
    for at, entry in journal {
      match entry.notice {
        :settling(listed) => survivors = listed
        :given_up(number) => {
          is_past_gap = true
          if senders.get(Stamp { ring: entry.ring, number }) is some(sender) { dropped.add(sender) }
        }
        :delivered(message) => if is_past_gap { delivered.add(message.sender) }
        :settled(_) => {
          expect not dropped.has_any(Set.of(survivors)) and not dropped.has_any(delivered)
          is_first_try = journal[at + 1].ring.number == entry.ring.number + 1
          if is_first_try { expect Set.of(survivors).has_all(delivered) }
          is_past_gap = false
          delivered.clear()
          dropped.clear()
        }
        else => {}
      }
    }
  }
}

// A computer that says it settled a ring among some others has delivered nothing on that ring which
// they go without. They may settle it later and in other company, and only a crash lets them off.
fn expect_settled_among_to_hold(run: Run) {
  for journal in run.journals {
    for entry in journal {
      :settling(survivors) = entry.notice else continue
      own = deliveries_in(journal.filter(other => other.ring == entry.ring))
      for survivor in survivors {
        stay = run.journals[survivor - 1].filter(other => other.ring == entry.ring)
        if stay.any(other => other.notice is :crashed) { continue }
        theirs = deliveries_in(stay)
        expect own.filter(message => not theirs.has(message)) == []
      }
    }
  }
}

// The harm that giving up prevents: a computer shows a reply, but not what it may be a reply to.
fn expect_no_reply_without_its_cause(run: Run) {
  for journal in run.journals {
    deliveries = deliveries_in(journal)
    stamps = Set.of(deliveries.map(message => message.stamp))
    for reply in deliveries {
      sent_at = run.first_held[reply.sender - 1][reply.event.id]
      for entry in run.journals[reply.sender - 1] {
        if entry.at >= sent_at { break }
        :delivered(cause) = entry.notice else continue
        if cause.stamp.ring == reply.stamp.ring { expect stamps.has(cause.stamp) }
      }
    }
  }
}

// A plain model of a record: all that the journal says was delivered or learned, sorted. So it has
// lost nothing, and since the audit finds no event in it twice, nothing was learned needlessly.
fn expect_records_to_match_journals(run: Run) {
  for index, journal in run.journals {
    var shown = List<Message>(), is_running = false
    for entry in journal {
      match entry.notice {
        :joined(_) => is_running = true
        :started | :crashed | :settling(_) => is_running = false
        :delivered(message) => shown.push(message)
        :learned(message) => {
          expect is_running
          shown.push(message)
        }
        :safe(_, _) | :given_up(_) | :settled(_) => {}
      }
    }

    record = run.records[index]
    expect record
      == shown.sorted_by(one => (one.stamp.ring.number, one.stamp.ring.leader, one.stamp.number))

    positions = Map.of_pairs(List.filled_by(record.size, at => (record[at].event.id, at)))
    for other in run.journals {
      expect deliveries_in(other).filter_map(message => positions.get(message.event.id)).is_sorted()
    }
  }
}
