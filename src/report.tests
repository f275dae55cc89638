import ./ledger { Ledger, Notice }
import ./ring { Event, Ring }
import ./testing/samples { ledger_with, message, post_of, trio }
import ./settlement { Settlement }

test "a journal shows the leftovers inside their ring's settlement" {
  var ledger = Ledger.new(0, Ring.solo(2, 0))
  ledger.settle(30, Settlement { survivors: [2], last: 0, given_up: Set(), safe: 0 }, trio())
  for number in [1, 2, 3] { ledger.store(message(number)) }
  ledger.store(Message { ..message(5, sender: 2), event: Event { id: 5, text: "bell\u{7}" } })
  ledger.deliver_ready(40)
  ledger.mark_safe(50, Map.of_pairs([(1, 2), (2, 3), (3, 2)]))
  settlement = Settlement { survivors: [2], last: 5, given_up: Set.of([4]), safe: 3 }
  ledger.settle(200, settlement, Ring.solo(2, 2))
  ledger.learn(210, Message { ..message(4, sender: 3), event: Event { id: 4, text: "ding\u{7}" } })
  ledger.note_crash(1300)

  expect journal_text(2, ledger.journal) == """
    pc2
          0 ms  starts
         30 ms  joins ring 1/pc1: pc1 pc2 pc3
         40 ms  delivers #1 from pc1: event 1
         40 ms  delivers #2 from pc1: event 2
         40 ms  delivers #3 from pc1: event 3
         50 ms  marks #1 to #2 safe
        200 ms  settles ring 1/pc1 among pc2
        200 ms    gives up #4
        200 ms    delivers #5 from pc2: bell\u{fffd}
        200 ms    marks #3 safe
        200 ms  leaves ring 1/pc1, with #5 unconfirmed
        200 ms  joins ring 2/pc2: pc2
        210 ms  learns #4 of ring 1/pc1 from pc3: ding\u{fffd}
       1300 ms  crashes


    """
}

test "a summary says when a rule was broken, or the room never came to rest" {
  run = Run {
    posts: [],
    journals: [],
    records: [],
    kept: Set(),
    first_held: [],
    ended_at: 9,
    is_at_rest: false,
  }

  text = summary(run, [:safe_is_held])
  expect text.starts_with("The room had not come to rest when the run was stopped at 9 ms.\n")
  expect text.contains("BROKEN: every member held") and text.count("ok: ") == 5
}

test "a summary counts what was learned apart from what was delivered" {
  first = ledger_with([1, 2, 3])
  var second = ledger_with([1])
  second.restart(9, 2, ring_number: 2)
  for number in [2, 3] { second.learn(9, message(number)) }

  ledgers = [first, second, ledger_with([1, 2])]
  run = Run {
    posts: List.filled_by(4, id => post_of(message(id).event)),
    journals: ledgers.map(ledger => ledger.journal),
    records: ledgers.map(ledger => ledger.record.messages()),
    kept: Set(),
    first_held: [],
    ended_at: 9,
    is_at_rest: true,
  }

  text = summary(run, [])
  expect text.lines()[1] == "Events posted: 4. Deliveries: 6. Events that nobody delivered: 1."
  expect text.lines()[2] == "Events learned late: 2. Computers that lack an event: 1."
}

// The control characters, the line and paragraph separators, the direction embeddings, overrides
// and isolates, and the code points that stand for stray bytes in a file name.
fn is_replaced(code: Int) -> Bool {
  code is 0..=0x1f | 0x7f..=0x9f | 0x2028..=0x202e | 0x2066..=0x2069 | 0x10fe80..=0x10feff
}

// A journal that delivers and learns this text, a record of it, and a list that has it twice.
fn every_printing_of(text: Text) -> Text {
  shown = Message { ..message(1), event: Event { id: 9, text } }
  journal = [Notice.delivered(shown), :learned(shown)].map(notice => Entry {
    at: 0,
    ring: trio().id,
    notice,
  })

  run = Run {
    posts: List.filled_by(2, id => post_of(Event { id, text })),
    journals: [journal],
    records: [[shown]],
    kept: Set.of([0]),
    first_held: [],
    ended_at: 9,
    is_at_rest: true,
  }

  journal_text(1, journal) + record_text([1], run) + undelivered_text(run)
}

test "every character is printed as posted, unless it could upset a terminal" {
  set_time_limit(120s)
  layout = every_printing_of("TEXT")
  expect layout.count("TEXT") == 5
  for first in 0..0x110000 by 16 {
    var posted = "", printed = ""
    for code in first..first + 16 {
      char = Char.of(u32(code)) else continue
      posted.push_char(char)
      printed.push_char(if is_replaced(code) { '\u{fffd}' } else { char })
    }

    expect every_printing_of(posted) == layout.replace("TEXT", printed)
  }
}
