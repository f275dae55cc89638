// A ring puts events in one order. When it breaks, its survivors settle it and form another.
import ../lounge { play }
import ../ring { Stamp }
import ../script { Script }
import ../testing/mishaps { Beat, Beats, script_of }
import ../testing/rules { expect_every_rule }
import ../testing/runs { count_safe, deliveries_of, rings_of, texts_of }
import ../testing/scripts { cue, cues_with_split, play_cues, room_size }

test "events that are posted at the same time are seen in one order" (seed: Int) {
  cues = [cue(50, :post(3, "c")), cue(50, :post(1, "a")), cue(50, :post(2, "b"))]
  run = play_cues(3, cues, seed)
  expect run.is_at_rest and texts_of(run, 1).sorted() == ["a", "b", "c"]
  for computer in 1..=3 {
    expect texts_of(run, computer) == texts_of(run, 1) and rings_of(run, computer) == [[1, 2, 3]]
  }
}

test "a computer on its own delivers its events" {
  run = play_cues(1, [cue(0, :post(1, "solo"))], 1)
  expect run.is_at_rest and texts_of(run, 1) == ["solo"]
}

test "a lost token re-forms the same ring, and costs no event" (seed: Int) {
  cues = [cue(100, :post(1, "a")), cue(103, :lose_token), cue(104, :post(1, "b"))]
  run = play_cues(3, cues, seed)
  for computer in 1..=3 {
    expect texts_of(run, computer) == ["a", "b"]
      and rings_of(run, computer) == [[1, 2, 3], [1, 2, 3]]
  }
}

// With seed 0 and a loss at 164 ms, pc3 once numbered its event before the others had joined.
test "a second lost token, just as the ring re-forms, strands no event" {
  cues = [cue(56, :lose_token), cue(140, :post(3, "a")), cue(each(150..190), :lose_token)]
  run = play_cues(4, cues, 0)
  for computer in 1..=4 { expect texts_of(run, computer) == ["a"] }
}

test "with no crash or split, lost tokens cost no event" (beats: Beats, seed: Int) {
  set_time_limit(120s)
  run = play(script_of(beats.map(beat => Beat { ..beat, mishap: :lose_token })), seed)
  for computer in 1..=room_size {
    expect deliveries_of(run, computer).size == run.posts.size
    expect deliveries_of(run, computer) == deliveries_of(run, 1)
  }
}

// A second loss may leave some unconfirmed, if it stops the token from showing that all are ready.
test "after one lost token, every message still becomes safe" (beat: Beat, seed: Int) {
  run = play(script_of([Beat { ..beat, mishap: :lose_token }]), seed)
  for journal in run.journals { expect count_safe(journal) == beat.burst }
}

test "both sides of a split carry on, and merge when it heals" (seed: Int) {
  cues = [
    cue(100, :split([[1, 3]])),
    cue(110, :post(1, "odd")),
    cue(110, :post(2, "even")),
    cue(600, :heal),
    cue(900, :post(4, "all")),
  ]
  run = play_cues(4, cues, seed)
  expect texts_of(run, 3) == ["odd", "all"] and texts_of(run, 4) == ["even", "all"]
  expect rings_of(run, 3) == [[1, 2, 3, 4], [1, 3], [1, 2, 3, 4]]
  expect rings_of(run, 4) == [[1, 2, 3, 4], [2, 4], [1, 2, 3, 4]]
}

// pc3's message is cut off on its way, so pc1's is past a gap. Then the next ring's token is lost
// when pc1 has settled and pc2 hasn't.
test "a survivor's event isn't given up because its sender settled first" {
  cues = [
    cue(123, :post(3, "cut off")),
    cue(123, :post(1, "past the gap")),
    cue(129, :split([[3]])),
    cue(354, :lose_token),
  ]
  run = play_cues(3, cues, 1)
  expect rings_of(run, 1) == [[1, 2, 3], [1, 2], [1, 2]] and rings_of(run, 2) == [[1, 2, 3], [1, 2]]
  expect texts_of(run, 1) == ["past the gap"]
  expect texts_of(run, 2) == ["past the gap"]
}

test "a departed sender's message is given up if it follows one that no survivor holds" {
  set_time_limit(120s)
  var held_but_given_up = 0, delivered_past_gap = 0
  for seed in 0..40 {
    script = Script { computers: room_size, cues: cues_with_split(110 + seed, [1, 3]) }
    expect_every_rule(script, seed)

    run = play(script, seed)
    ids = Map.of(deliveries_of(run, 2), message => (message.stamp, message.event.id))
    for at, entry in run.journals[0] {
      :given_up(number) = entry.notice else continue
      if run.journals[0][at + 1].notice is :delivered(_) { delivered_past_gap += 1 }
      id = ids.get(Stamp { ring: entry.ring, number }) else continue
      if run.first_held[0].has(id) { held_but_given_up += 1 }
    }
  }

  // These runs have to reach both sides of the rule, or they'd show nothing.
  expect held_but_given_up > 0 and delivered_past_gap > 0
}
