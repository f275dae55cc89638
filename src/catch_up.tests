import ./samples { ledger_with, message, stamp }

const next_ring = Ring { id: RingId { number: 2, leader: 1 }, members: [1, 2, 3, 4] }

// A ledger on the next ring, which delivered this many of the trio's messages.
fn ledger_after(count: Int) -> Ledger {
  var ledger = ledger_with(List.filled_by(count, index => index + 1))
  ledger.restart(0, next_ring)
  ledger
}

fn gift_for(learner: Ledger, giver: Computer, ledger: Ledger) -> Gift {
  Ask.new(2, learner).answer(giver, ledger) else panic("they're on one ring")
}

test "each member is asked in turn, for 50 events at a time, until it has no more" {
  ledgers = [ledger_after(101), ledger_after(0), ledger_after(125), ledger_after(7)]
  var catch_up = CatchUp.new(2, next_ring), ledger = ledger_after(1), gifts = List<(Int, Int)>()
  for now in 0..100 {
    giver = catch_up.tick(now) else continue
    gift = gift_for(ledger, giver, ledgers[giver - 1])
    catch_up.accept(now, gift, edit ledger)
    gifts.push((giver, gift.messages.size))
    expect gifts.size == now + 1
  }

  expect gifts == [(1, 50), (1, 50), (1, 0), (4, 0), (3, 24)]
  expect ledger.record.messages() == ledgers[2].record.messages()
}

test "an ask is sent again until it's answered, and a gift's copy prompts nothing" {
  var catch_up = CatchUp.new(2, next_ring), ledger = ledger_after(0)
  expect catch_up.tick(0) == 1 and catch_up.tick(9) is none and catch_up.tick(10) == 1

  (count, next) = each((60, 1), (3, 4))
  gift = gift_for(ledger, 1, ledger_after(count))
  catch_up.accept(11, gift, edit ledger)
  expect catch_up.tick(11) == next
  catch_up.accept(12, gift, edit ledger)
  expect catch_up.tick(12) is none and catch_up.tick(21) == next
}

test "another ring's ask or gift is ignored" {
  expect Ask.new(2, ledger_with([])).answer(1, ledger_after(3)) is none

  var catch_up = CatchUp.new(2, next_ring), ledger = ledger_after(0)
  catch_up.accept(0, Gift { ring: stamp(1).ring, sender: 1, messages: [message(1)] }, edit ledger)
  expect ledger.record.size == 0 and catch_up.tick(0) == 1
}

test "the running ring's own messages aren't given" {
  var ledger = ledger_after(1), live = message(1)
  live.stamp.ring = next_ring.id
  ledger.store(live)
  ledger.deliver_ready(0)
  expect ledger.record.size == 2 and gift_for(ledger_after(0), 1, ledger).messages == [message(1)]
}
