// What the token carries around a running ring, and what each member does on its turn.
import ./ledger { Ledger, all_hold, goes_on_from, has_no_gap, knows, learns_only, still_holds }
import ./ring { Computer, Event, Message, Millis, Stamp }

// A busy computer passes the token on after this many events, so that the others get their turn.
const events_per_turn = 4

pub data Ordering {
  last_number: Size = 0,                     // The latest message number that has been handed out.
  held_through: Map<Computer, Int> = Map(),  // Each member holds every message up to its number.
  requests: Set<Stamp> = Set(),              // Messages that some member is missing.
}

// Takes this computer's turn with the token, and returns the messages that it should broadcast.
pub fn Ordering.visit(
  edit self,
  now: Millis,
  me: Computer,
  edit ledger: Ledger,
  edit outbox: Deque<Event>,
  is_paused: Bool,  // Whether its own events have to wait.
) -> List<Message> {
  // A computer speaks only for itself, and only of what it has delivered.
  claim @held_through.get(me) == ledger.delivered
  claim every other: Computer {
    other == me or @held_through.get(other) == (old @held_through).get(other)
  }

  claim ledger.ring == old ledger.ring and learns_only([], old ledger, ledger)
  claim goes_on_from(old ledger, ledger) and if has_no_gap(old ledger) { has_no_gap(ledger) }
  claim ledger.safe == old ledger.safe or all_hold(ledger.ring.members, @held_through, ledger.safe)

  // The events that leave the outbox get the token's next numbers, one each, and are broadcast.
  spec waiting = (old outbox).items()
  claim outbox.size <= waiting.size and outbox.items() == waiting[waiting.size - outbox.size..]
  claim if is_paused { outbox.size == waiting.size }
  claim @last_number == old @last_number + waiting.size - outbox.size
  claim every message in result {
    knows(old ledger, message)
      or (message.sender == me
        and message.stamp.ring == ledger.ring.id
        and numbers_one_of(message, waiting[..waiting.size - outbox.size], old @last_number))
  }

  claim every message: Message {
    if knows(ledger, message) { knows(old ledger, message) or result.has(message) }
  }

  // It holds each of them itself.
  claim still_holds(old ledger, ledger)
  claim every event in waiting[..waiting.size - outbox.size] {
    any message in result {
      message.event == event and is_own_and_held(message, me, ledger)
    }
  }

  var broadcasts = ledger.answer(edit @requests)

  // If the token were lost while a member was still on its old ring, that member would never be
  // asked to settle this one. So events wait until the token shows that everyone has joined.
  has_everyone = ledger.ring.members.all(member => member == me or @held_through.has(member))
  allowance = if has_everyone and not is_paused { events_per_turn } else { 0 }
  for _ in 0..allowance {
    invariant outbox.size <= waiting.size and every event in waiting[..waiting.size - outbox.size] {
      any message in broadcasts {
        message.event == event and is_own_and_held(message, me, ledger)
      }
    }

    event = outbox.pop_front() else break
    @last_number += 1
    stamp = Stamp { ring: ledger.ring.id, number: @last_number }
    message = Message { stamp, sender: me, event }
    ledger.store(message)
    broadcasts.push(message)
  }

  ledger.deliver_ready(now)
  @requests.extend(ledger.missing(@last_number))
  @held_through[me] = ledger.delivered
  ledger.mark_safe(now, @held_through)
  broadcasts
}

// Whether this is one of the events, when they're numbered in turn from just past `last_number`.
pub spec fn numbers_one_of(message: Message, events: [Event], last_number: Int) -> Bool {
  events.get(message.stamp.number - last_number - 1) == message.event
}

pub spec fn is_own_and_held(message: Message, me: Computer, ledger: Ledger) -> Bool {
  message.sender == me and message.stamp.number >= 1 and ledger.holds(message.stamp)
}
