import ./settlement { Settlement }
import ./testing/samples { ledger_with, message, stamp }

fn ring_numbered(number: Int) -> Ring {
  Ring { id: RingId { number, leader: 1 }, members: [1, 2, 3, 4] }
}

type Member { me: Computer, ledger: Ledger, catch_up: CatchUp = CatchUp.new() }

// A member of ring 2, which delivered this many of ring 1's messages.
fn member_after(me: Computer, count: Int) -> Member {
  var member = Member { me, ledger: ledger_with(List.filled_by(count, index => index + 1)) }
  member.join(2)
  member
}

// It settles its old ring on its own, with no leftovers.
fn Member.join(edit self, number: Int) {
  settlement = Settlement.plan(@ledger.ring, [@ledger.report(@me)])
  @ledger.settle(0, settlement, ring_numbered(number))
  @catch_up.begin(@me, ring_numbered(number))
}

fn Member.ask(self) -> Ask { @catch_up.ask(@me, @ledger) }

fn Member.ask_of(edit self, now: Millis, edit giver: Member) -> Gift {
  gift = giver.catch_up.answer(@ask(), giver.me, giver.ledger) else panic("they're on one ring")
  @catch_up.accept(now, gift, edit @ledger)
  gift
}

// Asks until the giver has no more, and returns the last ask.
fn Member.catch_up_with(edit self, edit giver: Member) -> Ask {
  while @ask_of(0, edit giver).since < @ledger.ring.id.number {}
  @ask()
}

test "each member is asked in turn, for 50 events at a time, until it has no more" {
  var others = [member_after(1, 101), member_after(3, 125), member_after(4, 7)]
  var learner = member_after(2, 1), gifts = List<(Int, Int)>()
  for now in 0..100 {
    asked = learner.catch_up.tick(now) else continue
    edit giver = others.first_where(other => other.me == asked) else panic("it's a member")
    gifts.push((asked, learner.ask_of(now, edit giver).messages.size))
    expect gifts.size == now + 1
  }

  // The first gift only says how far back to go.
  expect gifts == [(1, 0), (1, 50), (1, 50), (1, 0), (4, 0), (3, 24), (3, 0)]
  expect learner.ledger.record.messages() == others[1].ledger.record.messages()
}

test "an ask is sent again until it's answered, and a gift's copy prompts nothing" {
  var learner = member_after(2, 0), giver = member_after(1, 60)
  expect learner.catch_up.tick(0) == 1
  expect learner.catch_up.tick(9) is none and learner.catch_up.tick(10) == 1

  for (now, next) in [(11, 1), (31, 1), (51, 1), (71, 4)] {
    gift = learner.ask_of(now, edit giver)
    expect learner.catch_up.tick(now) == next
    learner.catch_up.accept(now + 1, gift, edit learner.ledger)
    expect learner.catch_up.tick(now + 1) is none and learner.catch_up.tick(now + 10) == next
  }
}

test "another ring's ask or gift is ignored" {
  var learner = member_after(2, 0), giver = member_after(1, 3)
  giver.join(3)
  expect giver.catch_up.answer(learner.ask(), 1, giver.ledger) is none

  gift = Gift { ring: stamp(1).ring, sender: 1, since: 1, messages: [message(1)] }
  learner.catch_up.accept(0, gift, edit learner.ledger)
  expect learner.ledger.record.size == 0 and learner.catch_up.tick(0) == 1
}

test "the running ring's own messages aren't given" {
  var learner = member_after(2, 0), giver = member_after(1, 1), live = message(1)
  live.stamp.ring = giver.ledger.ring.id
  giver.ledger.store(live)
  giver.ledger.deliver_ready(0)
  _ = learner.ask_of(0, edit giver)
  expect giver.ledger.record.size == 2 and learner.ask_of(1, edit giver).messages == [message(1)]
}

test "rings that two members have compared aren't compared again, unless one has learned more" {
  var learner = member_after(2, 1), giver = member_after(1, 1), third = member_after(3, 2)
  expect learner.catch_up_with(edit giver).outline.size == 1

  has_learned = each(false, true)
  if has_learned { _ = giver.catch_up_with(edit third) }
  learner.join(3)
  giver.join(3)
  expect learner.catch_up_with(edit giver).outline.is_empty() != has_learned
  expect learner.ledger.record.messages() == giver.ledger.record.messages()
}
