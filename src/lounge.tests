import ./script { Cue }

fn play_cues(computers: Int, cues: [(Millis, Action)], seed: Int) -> Run {
  play(Script { computers, cues: cues.map(((at, action)) => Cue { at, action }) }, seed)
}

fn Run.texts(self, computer: Computer) -> List<Text> {
  @journals[computer - 1].filter_map(entry => {
    :delivered(message) = entry.notice else return none
    message.event.text
  })
}

fn Run.rings(self, computer: Computer) -> List<List<Computer>> {
  @journals[computer - 1].filter_map(entry => {
    :joined(members) = entry.notice else return none
    members
  })
}

test "events that are posted at the same time are seen in one order" (seed: Int) {
  run = play_cues(3, [(50, :post(3, "c")), (50, :post(1, "a")), (50, :post(2, "b"))], seed)
  expect run.is_at_rest and run.texts(1).sorted() == ["a", "b", "c"]
  for computer in 1..=3 {
    expect run.texts(computer) == run.texts(1) and run.rings(computer) == [[1, 2, 3]]
  }
}

test "a lost token re-forms the same ring, and costs no event" (seed: Int) {
  run = play_cues(3, [(100, :post(1, "a")), (103, :lose_token), (104, :post(1, "b"))], seed)
  for computer in 1..=3 {
    expect run.texts(computer) == ["a", "b"] and run.rings(computer) == [[1, 2, 3], [1, 2, 3]]
  }
}

test "the leader's crash leaves a smaller ring, which it rejoins when it restarts" (seed: Int) {
  cues: List<(Millis, Action)> = [
    (100, :crash(1)),
    (110, :post(1, "unheard")),
    (110, :post(2, "without")),
    (600, :restart(1)),
    (800, :post(2, "with")),
  ]
  run = play_cues(3, cues, seed)
  expect run.texts(1) == ["with"] and run.texts(3) == ["without", "with"]
  expect run.rings(3) == [[1, 2, 3], [2, 3], [1, 2, 3]]
}

test "both sides of a split carry on, and merge when it heals" (seed: Int) {
  cues: List<(Millis, Action)> = [
    (100, :split([[1, 3]])),
    (110, :post(1, "odd")),
    (110, :post(2, "even")),
    (600, :heal),
    (900, :post(4, "all")),
  ]
  run = play_cues(4, cues, seed)
  expect run.texts(3) == ["odd", "all"] and run.texts(4) == ["even", "all"]
  expect run.rings(3) == [[1, 2, 3, 4], [1, 3], [1, 2, 3, 4]]
  expect run.rings(4) == [[1, 2, 3, 4], [2, 4], [1, 2, 3, 4]]
}

test "a computer on its own delivers its events" {
  run = play_cues(1, [(0, :post(1, "solo"))], 1)
  expect run.is_at_rest and run.texts(1) == ["solo"]
}

test "a run ends even if the room can never come to rest" {
  run = play_cues(2, [(0, :loss(100)), (0, :post(1, "a"))], 1)
  expect not run.is_at_rest and run.texts(1) == ["a"] and run.texts(2).is_empty()
}
