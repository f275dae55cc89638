// The list of events that nobody delivered says which are kept, and so which to post again.
import server/scenarios { run_command }
import ../lounge { play }
import ../main { expect_records, with_tool }
import ../report
import ../script { Script }
import ../testing/mishaps { Beats, Pause, script_of }
import ../testing/runs { delivered_ids }
import ../testing/scripts { Seat, cue, cues_with_outage, restarts_at, room_size }

test "an event that's posted at a computer that's off is counted as undelivered" with scenarios {
  with_tool(() => {
    outcome = run_command("run", input: "computers 3\n0 crash pc3\n9 post pc3 a\n9 post pc1 b\n")
    expect outcome.stdout.contains(
      "Events posted: 2. Deliveries: 2. Events that nobody delivered: 1."
    )
  })
}

test "a kept event is told apart from one that has to be posted again" with scenarios {
  input = "computers 2\n1010 post pc2 Ann wins\n1010 crash pc2\n2000 post pc2 Bo wins\n"
  with_tool(() => {
    expect run_command("run --summary --record", input: input).stdout
      .contains("\nNobody delivered\n1010 ms pc2 (kept): Ann wins\n2000 ms pc2: Bo wins\n\n")
  })
}

test "an event is listed as kept whether or not it has a number" with scenarios {
  input = """
    computers 2
    1010 post pc1 Bo wins
    1010 post pc2 Ann wins
    1014 post pc2 Ann takes the cup
    1014 crash pc1
    1014 crash pc2
    2000 post pc2 Cy wins
    3000 restart pc1
    20000 heal
    """
  output = """
    Record of pc1
    1. pc1: Bo wins

    Record of pc2

    Nobody delivered
    1010 ms pc2 (kept): Ann wins
    1014 ms pc2 (kept): Ann takes the cup
    2000 ms pc2: Cy wins

    The room came to rest at 20000 ms.
    Events posted: 4. Deliveries: 1. Events that nobody delivered: 3.
    Events learned late: 0. Computers that lack an event: 1.
    """
  expect_records(input, output)
}

test "a room comes to rest while a computer that has kept events is off" with scenarios {
  input = """
    computers 4
    1000 lose-token
    1010 post pc4 Bo wins
    1020 post pc2 Ann wins
    1030 crash pc2
    1030 crash pc4
    3000 post pc4 Cy wins
    5000 restart pc2
    20000 heal
    """
  output = """
    Record of pc1 pc2 pc3
    1. pc2: Ann wins

    Record of pc4

    Nobody delivered
    1010 ms pc4 (kept): Bo wins
    3000 ms pc4: Cy wins

    The room came to rest at 20000 ms.
    Events posted: 3. Deliveries: 3. Events that nobody delivered: 2.
    Events learned late: 0. Computers that lack an event: 1.
    """
  expect_records(input, output)
}

test "an event that waits after a restart is listed as kept" with scenarios {
  input = """
    computers 2
    1000 split pc1 | pc2
    2000 restart pc1
    2000 restart pc2
    2000 post pc1 Ann wins
    2000 post pc2 Bo wins
    2299 crash pc1
    2310 crash pc2
    20000 heal
    """
  output = """
    Record of pc1

    Record of pc2
    1. pc2: Bo wins

    Nobody delivered
    2000 ms pc1 (kept): Ann wins

    The room came to rest at 20000 ms.
    Events posted: 2. Deliveries: 1. Events that nobody delivered: 1.
    Events learned late: 0. Computers that lack an event: 1.
    """
  expect_records(input, output)
}

test "an event that's still waiting when a run is stopped is listed as kept" with scenarios {
  input = "computers 4\n1000 delay 5000\n1000 loss 50%\n20000 post pc1 Ann wins\n"
  with_tool(() => {
    expect run_command("run --summary --record", input: input).stdout
      .contains("\nNobody delivered\n20000 ms pc1 (kept): Ann wins\n\nThe room had not come")
  })
}

// A reader posts again just what's listed without "(kept)". So that has to be just what would still
// be missing once every computer had been restarted.
fn expect_kept_to_go_out(script: Script, seed: Int) {
  run = play(script, seed)
  later = play(Script { ..script, cues: script.cues + restarts_at(run.ended_at) }, seed)
  expect later.is_at_rest

  delivered = delivered_ids(run)
  delivered_later = delivered_ids(later)
  expected = run.posts.filter(post => not delivered.has(post.event.id)).map(post => {
    mark = if delivered_later.has(post.event.id) { " (kept)" } else { "" }
    "{post.at} ms pc{post.computer}{mark}: {post.event.text}"
  })

  listed = report.undelivered_text(run)
  expect listed
    == if expected.is_empty() { "" } else { "Nobody delivered\n{expected.join("\n")}\n\n" }
}

test "after any mishaps, the events that are listed as kept are those that can still go out" (
  beats: Beats,
  seed: Int,
) {
  set_time_limit(120s)
  expect_kept_to_go_out(script_of(beats), seed)
}

test "after a power failure, the events that are listed as kept are those that can still go out" (
  pause: Pause,
  spared: Seat?,
  poster: Seat,
  seed: Int,
) {
  set_time_limit(120s)
  at = 100 + pause / 2
  cues = cues_with_outage(at, spared) + [cue(at, :post(poster, "event"))]
  expect_kept_to_go_out(Script { computers: room_size, cues }, seed)
}
