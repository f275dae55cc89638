// Each test spoils a good run by hand, to show that the audit would notice.
import ./ledger { Notice }
import ./ring { Event }
import ./testing/samples { message, post_of, trio }

const next_ring = RingId { number: 2, leader: 1 }

// A journal that begins on the trio's ring, and moves to the next ring at any `joined`.
fn journal_of(notices: [Notice]) -> List<Entry> {
  var journal: List<Entry> = [Entry { at: 0, ring: trio().id, notice: :joined([1, 2, 3]) }]
  var ring = trio().id
  for notice in notices {
    if notice is :joined(_) { ring = next_ring }
    journal.push(Entry { at: 10, ring, notice })
  }

  journal
}

// All three computers came to hold events 1 and 2 at 5 ms.
fn run_of(first: [Notice], second: [Notice]) -> Run {
  Run {
    posts: List.filled_by(3, id => post_of(message(id).event)),
    journals: [journal_of(first), journal_of(second), journal_of([])],
    records: [[], [], []],
    kept: Set(),
    first_held: List.filled(3, Map.of_pairs([(1, 5), (2, 5)])),
    ended_at: 20,
    is_at_rest: true,
  }
}

fn broken(run: Run) -> List<Rule> { Rule.all.filter(rule => not rule.is_met(run)) }

fn delivers(number: Int) -> Notice { :delivered(message(number)) }

test "a good run meets every rule" {
  notices: List<Notice> = [delivers(1), delivers(2), :safe(1, 1), :settled([2]), :joined([1, 2])]
  expect broken(run_of(notices, notices)).is_empty()
}

test "opposite orders are noticed" {
  expect broken(run_of([delivers(1), delivers(2)], [delivers(2), delivers(1)])) == [:same_order]
}

test "a safe mark is noticed if a member got the message late, or never" {
  var run = run_of([delivers(1), delivers(2), :safe(1, 2)], [])
  run.first_held[2][2] = 11
  expect broken(run) == [:safe_is_held]

  run.first_held[2].clear()
  expect broken(run) == [:safe_is_held]
  expect broken(run_of([:safe(1, 1)], [])) == [:safe_is_held]
}

test "a late leftover, an unsettled ring and a forgotten message are noticed" {
  expect broken(run_of([:settled([]), :joined([1]), delivers(1)], [])) == [:settled_first]
  expect broken(run_of([:joined([1])], [])) == [:settled_first]
  expect broken(run_of([delivers(1), :settled([]), :joined([1])], [])) == [:settled_first]
}

test "survivors that settle differently are noticed" {
  run = run_of([delivers(1), :settled([1]), :joined([1, 2])], [:settled([]), :joined([1, 2])])
  expect broken(run) == [:same_leftovers]
}

test "a repeated or forged delivery is noticed" {
  expect broken(run_of([delivers(1), delivers(1)], [])) == [:posted_once]
  expect broken(run_of([delivers(3)], [])) == [:posted_once]
  expect broken(run_of([:delivered(message(1, sender: 2))], [])) == [:posted_once]
}

test "a fault is noticed at whichever computer it's in" {
  (notices, rule): (List<Notice>, Rule) = each(
    ([:safe(1, 1)], :safe_is_held),
    ([:joined([1])], :settled_first),
    ([delivers(3)], :posted_once),
  )
  var run = run_of([], [])
  run.journals[each(0..3)] = journal_of(notices)
  expect broken(run) == [rule]
}

test "opposite orders are noticed between any two computers" {
  first = each(0..3)
  var run = run_of([], [])
  run.journals[first] = journal_of([delivers(1), delivers(2)])
  run.journals[(first + each(1, 2)) % 3] = journal_of([delivers(2), delivers(1)])
  expect broken(run) == [:same_order]
}

test "a safe mark is checked for each of its messages at each member" {
  var run = run_of([delivers(1), delivers(2), :safe(1, 2)], [])
  run.first_held[each(0..3)].swap_remove(each(1, 2))
  expect broken(run) == [:safe_is_held]
}

test "a delivery on one ring doesn't excuse a safe mark with its number on the next" {
  run = run_of([delivers(1), :settled([1]), :joined([1]), :safe(1, 1)], [])
  expect broken(run) == [:safe_is_held]
}

test "a message that a safe mark passes over still has to be settled" {
  run = run_of([delivers(1), delivers(2), :safe(2, 2), :settled([]), :joined([1])], [])
  expect broken(run) == [:settled_first]
}

test "joining a ring whose number isn't higher is noticed" {
  run = run_of([:settled([]), :joined([1]), :settled([]), :joined([1])], [])
  expect broken(run) == [:settled_first]
}

test "survivors that deliver as many messages, but not the same ones, are noticed" {
  next = Notice.joined([1, 2])
  run = run_of([delivers(1), :settled([1]), next], [delivers(2), :settled([2]), next])
  expect broken(run) == [:same_leftovers]
}

test "a delivery whose text has changed is noticed" {
  var altered = message(1)
  altered.event.text = "something else"
  expect broken(run_of([:delivered(altered)], [])) == [:posted_once]
}

test "a record may hold what only another computer delivered, but nothing else" {
  var run = run_of([delivers(1)], [delivers(2)])
  run.records = List.filled(3, [message(1), message(2)])
  expect broken(run).is_empty()

  run.records[each(0..3)] = each(
    [message(0)],
    [message(1, sender: 2)],
    [Message { ..message(1), stamp: message(3).stamp }],
    [Message { ..message(1), event: Event { id: 1, text: "something else" } }],
    [message(1), message(1)],
    [message(2), message(1)],
  )
  expect broken(run) == [:true_records]
}

test "a record's order goes by ring number and then leader, ahead of message number" {
  var first = message(2), second = message(1)
  (first.stamp.ring, second.stamp.ring) = each(
    (RingId { number: 1, leader: 3 }, RingId { number: 2, leader: 1 }),
    (RingId { number: 1, leader: 2 }, RingId { number: 1, leader: 10 }),
  )
  expect is_in_order([first, second]) and not is_in_order([second, first])
}

// pc2 crashes out of the trio's ring, and then shows these on the ring that it restarts on.
fn run_with_restart(notices: [Notice]) -> Run {
  var run = run_of([], [:crashed])
  for notice in [Notice.started] + notices {
    run.journals[1].push(Entry { at: 15, ring: RingId { number: 2, leader: 2 }, notice })
  }

  run.posts[2].computer = 2
  run
}

test "a restart may deliver its own message of the ring that it crashed out of, and no other" {
  own = Notice.delivered(message(2, sender: 2))
  expect broken(run_with_restart([own])).is_empty()

  var foreign = message(2, sender: 2)
  foreign.stamp.ring.leader = 3
  notices: List<Notice> =
    each([delivers(1)], [:delivered(foreign)], [:joined([2]), own], [:crashed, :started, own])
  expect broken(run_with_restart(notices)) == [:settled_first]
  expect broken(run_of([:crashed, delivers(1)], [])) == [:settled_first]
}
