// Each test spoils a good run by hand, to show that the audit would notice.
import ./ledger { Notice }
import ./lounge { Post }
import ./samples { message, trio }

const next_ring = RingId { number: 2, leader: 1 }

// A journal that begins on the trio's ring, and moves to the next ring at any `joined`.
fn journal_of(notices: [Notice]) -> List<Entry> {
  var journal: List<Entry> = [Entry { at: 0, ring: trio().id, notice: :joined([1, 2, 3]) }]
  var ring = trio().id
  for notice in notices {
    if notice is :joined(_) { ring = next_ring }
    journal.push(Entry { at: 10, ring, notice })
  }

  journal
}

// All three computers came to hold events 1 and 2 at 5 ms.
fn run_of(first: [Notice], second: [Notice]) -> Run {
  Run {
    posts: List.filled_by(3, id => Post { computer: 1, event: message(id).event }),
    journals: [journal_of(first), journal_of(second), journal_of([])],
    first_held: List.filled(3, Map.of_pairs([(1, 5), (2, 5)])),
    ended_at: 20,
    is_at_rest: true,
  }
}

fn broken(run: Run) -> List<Rule> { Rule.all.filter(rule => not rule.is_kept(run)) }

fn delivers(number: Int) -> Notice { :delivered(message(number)) }

test "a good run keeps every rule" {
  notices: List<Notice> = [delivers(1), delivers(2), :safe(1, 1), :settled([2]), :joined([1, 2])]
  expect broken(run_of(notices, notices)).is_empty()
}

test "opposite orders are noticed" {
  expect broken(run_of([delivers(1), delivers(2)], [delivers(2), delivers(1)])) == [:same_order]
}

test "a safe mark is noticed if a member got the message late, or never" {
  var run = run_of([delivers(1), delivers(2), :safe(1, 2)], [])
  run.first_held[2][2] = 11
  expect broken(run) == [:safe_is_held]

  run.first_held[2].clear()
  expect broken(run) == [:safe_is_held]
  expect broken(run_of([:safe(1, 1)], [])) == [:safe_is_held]
}

test "a late leftover, an unsettled ring and a forgotten message are noticed" {
  expect broken(run_of([:settled([]), :joined([1]), delivers(1)], [])) == [:settled_first]
  expect broken(run_of([:joined([1])], [])) == [:settled_first]
  expect broken(run_of([delivers(1), :settled([]), :joined([1])], [])) == [:settled_first]
}

test "survivors that settle differently are noticed" {
  run = run_of([delivers(1), :settled([1]), :joined([1, 2])], [:settled([]), :joined([1, 2])])
  expect broken(run) == [:same_leftovers]
}

test "a repeated or forged delivery is noticed" {
  expect broken(run_of([delivers(1), delivers(1)], [])) == [:posted_once]
  expect broken(run_of([delivers(3)], [])) == [:posted_once]
  expect broken(run_of([:delivered(message(1, sender: 2))], [])) == [:posted_once]
}
