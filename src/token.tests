import ./testing/samples { fast, slow, trio }

fn token_at(hop: Int) -> Token { Token { ring: trio(), hop, cargo: :ordering(Ordering {}) } }

test "the token goes to the next member, and from the last back to the first" {
  expect Relay.new(0, 1, token_at(0)).next_member == 2
  expect Relay.new(0, 3, token_at(2)).next_member == 1
  expect Relay.new(0, 5, Token { ..token_at(0), ring: Ring.solo(5, 1) }).next_member == 5
}

test "a stale copy, or another ring's token, isn't taken" {
  relay = Relay.new(0, 2, token_at(4))
  expect not relay.awaits(token_at(1)) and not relay.awaits(token_at(4))
  expect not relay.awaits(Token { ..token_at(7), ring: Ring.solo(2, 1) })
  expect relay.awaits(token_at(7))
}

test "the token is sent again until it's given up for lost" {
  var relay = Relay.new(0, 1, token_at(0))
  expect relay.tick(9, fast) == :wait
    and relay.tick(10, fast) == :resend
    and relay.tick(11, fast) == :wait
  expect relay.tick(79, fast) == :resend and relay.tick(80, fast) == :give_up
}

test "the wait for a token follows the round trip, even one that's timed while it's away" {
  var relay = Relay.new(0, 1, token_at(0))
  expect relay.tick(70, fast) == :resend and relay.tick(549, slow) == :resend
  expect relay.tick(550, slow) == :give_up
}
