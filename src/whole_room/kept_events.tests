// A computer keeps its own events until it has delivered them, so no crash loses one. Events that
// were waiting for the token come first here, and then those that already had a number.
import server/scenarios { run_command }
import ../lounge { play }
import ../main { expect_records, with_tool }
import ../script { Script }
import ../testing/mishaps { Pause }
import ../testing/rules { expect_every_rule_of }
import ../testing/runs { deliveries_of }
import ../testing/samples { deliveries_in }
import ../testing/scripts { Seat, cue, cues_with_gaps, cues_with_outage, restarts_at, room_size }

test "a post made while the ring re-forms outlasts a restart" with scenarios {
  input = """
    computers 3
    1000 lose-token
    1020 post pc2 Ann wins
    1050 restart pc2
    20000 heal
    """
  output = """
    Record of pc1 pc2 pc3
    1. pc2: Ann wins

    The room came to rest at 20000 ms.
    Events posted: 1. Deliveries: 3. Events that nobody delivered: 0.
    Events learned late: 0. Computers that lack an event: 0.
    """
  expect_records(input, output)
}

test "kept events go out in the order posted, ahead of later ones" with scenarios {
  input = """
    computers 3
    1000 post pc3 The final begins
    2000 post pc3 Round 1
    2000 post pc3 Ann scores
    2000 post pc3 Ann scores
    2000 post pc3 Round 2
    2000 post pc3 Bo scores
    2000 post pc3 Round 3
    2000 crash pc3
    3000 post pc3 Bo calls a timeout
    4000 post pc1 Cy takes over
    5000 restart pc3
    5000 post pc3 Ann wins
    20000 heal
    """
  output = """
    Record of pc1 pc2 pc3
    1. pc3: The final begins
    2. pc1: Cy takes over
    3. pc3: Round 1
    4. pc3: Ann scores
    5. pc3: Ann scores
    6. pc3: Round 2
    7. pc3: Bo scores
    8. pc3: Round 3
    9. pc3: Ann wins

    Nobody delivered
    3000 ms pc3: Bo calls a timeout

    The room came to rest at 20000 ms.
    Events posted: 10. Deliveries: 26. Events that nobody delivered: 1.
    Events learned late: 1. Computers that lack an event: 0.
    """
  expect_records(input, output)
}

test "kept events outlast any number of crashes" with scenarios {
  input = """
    computers 2
    1000 post pc1 Round 1
    1000 crash pc1
    2000 restart pc1
    2001 post pc1 Round 2
    2002 crash pc1
    2500 crash pc1
    3000 restart pc1
    3000 post pc1 Round 3
    3000 restart pc1
    6000 restart pc1
    9000 post pc2 Ann wins
    20000 heal
    """
  output = """
    Record of pc1 pc2
    1. pc1: Round 1
    2. pc1: Round 2
    3. pc1: Round 3
    4. pc2: Ann wins

    The room came to rest at 20000 ms.
    Events posted: 4. Deliveries: 8. Events that nobody delivered: 0.
    Events learned late: 0. Computers that lack an event: 0.
    """
  expect_records(input, output)
}

test "a kept event goes out on a ring of one, and is learned by the rest" with scenarios {
  input = """
    computers 3
    1000 post pc1 The final begins
    2000 post pc3 Ann takes a round
    2000 crash pc3
    3000 split pc3
    4000 restart pc3
    6000 heal
    8000 post pc2 Ann wins
    20000 heal
    """
  output = """
    Record of pc1 pc2 pc3
    1. pc1: The final begins
    2. pc3: Ann takes a round
    3. pc2: Ann wins

    The room came to rest at 20000 ms.
    Events posted: 3. Deliveries: 7. Events that nobody delivered: 0.
    Events learned late: 2. Computers that lack an event: 0.
    """
  expect_records(input, output)
}

test "kept events outlast a crash of the whole room" with scenarios {
  input = """
    computers 3
    1000 post pc1 Ann wins
    1000 post pc2 Bo wins
    1000 post pc3 Cy wins
    1000 crash pc1
    1000 crash pc2
    1000 crash pc3
    3000 restart pc3
    5000 restart pc1
    7000 restart pc2
    20000 heal
    """
  output = """
    Record of pc1 pc2 pc3
    1. pc3: Cy wins
    2. pc1: Ann wins
    3. pc2: Bo wins

    The room came to rest at 20000 ms.
    Events posted: 3. Deliveries: 6. Events that nobody delivered: 0.
    Events learned late: 3. Computers that lack an event: 0.
    """
  expect_records(input, output)
}

test "a computer on its own delivers its kept events" with scenarios {
  input = """
    computers 1
    0 post pc1 Doors open
    1 crash pc1
    500 post pc1 Ann arrives
    1000 restart pc1
    2000 post pc1 Bo arrives
    2000 restart pc1
    10000 heal
    """
  output = """
    Record of pc1
    1. pc1: Doors open
    2. pc1: Bo arrives

    Nobody delivered
    500 ms pc1: Ann arrives

    The room came to rest at 10000 ms.
    Events posted: 3. Deliveries: 2. Events that nobody delivered: 1.
    Events learned late: 0. Computers that lack an event: 0.
    """
  expect_records(input, output)
}

test "a numbered event outlasts a power blink" with scenarios {
  input = """
    computers 2
    1010 post pc1 Bo wins
    1010 post pc2 Ann wins
    1014 restart pc1
    1014 restart pc2
    20000 heal
    """
  output = """
    Record of pc1 pc2
    1. pc1: Bo wins
    2. pc2: Ann wins

    The room came to rest at 20000 ms.
    Events posted: 2. Deliveries: 2. Events that nobody delivered: 0.
    Events learned late: 2. Computers that lack an event: 0.
    """
  expect_records(input, output)
}

test "a numbered event is delivered once, however often its computer restarts" with scenarios {
  input = """
    computers 2
    1010 post pc1 Bo wins
    1010 post pc2 Ann wins
    1014 post pc2 Ann takes the cup
    1014 crash pc1
    1014 crash pc2
    3000 restart pc2
    3001 crash pc2
    5000 restart pc2
    8000 restart pc1
    20000 heal
    """
  output = """
    Record of pc1 pc2
    1. pc1: Bo wins
    2. pc2: Ann wins
    3. pc2: Ann takes the cup

    The room came to rest at 20000 ms.
    Events posted: 3. Deliveries: 3. Events that nobody delivered: 0.
    Events learned late: 3. Computers that lack an event: 0.
    """
  expect_records(input, output)
}

test "a numbered event takes its old ring's place in the record" with scenarios {
  input = """
    computers 2
    1010 post pc1 Bo wins
    1010 post pc2 Ann wins
    1014 crash pc2
    3000 post pc1 Cy wins
    5000 restart pc2
    20000 heal
    """
  output = """
    Record of pc1 pc2
    1. pc1: Bo wins
    2. pc2: Ann wins
    3. pc1: Cy wins

    The room came to rest at 20000 ms.
    Events posted: 3. Deliveries: 4. Events that nobody delivered: 0.
    Events learned late: 2. Computers that lack an event: 0.
    """
  expect_records(input, output)
}

test "a restart's deliveries come straight after it starts, and name their ring" with scenarios {
  input = """
    computers 2
    1010 post pc1 Bo wins
    1010 post pc2 Ann wins
    1010 post pc2 Ann takes the cup
    1014 restart pc1
    1014 restart pc2
    """
  lines = """
       1014 ms  crashes
       1014 ms  starts
       1014 ms  delivers #2 of ring 1/pc1 from pc2: Ann wins
       1014 ms  delivers #3 of ring 1/pc1 from pc2: Ann takes the cup
    """
  with_tool(() => {
    stdout = run_command("run", input: input).stdout
    expect stdout.contains(lines) and not stdout.contains("marks")
  })
}

test "a restart in a busy room sends the waiting events, and repeats none that had a number" {
  set_time_limit(120s)
  var kept = 0, delivered_by_both = 0
  for seed in 0..20 {
    at = 100 + seed
    cues = cues_with_gaps(at) + [cue(at, :restart(3))]
    script = Script { computers: room_size, cues }
    run = play(script, seed)
    expect_every_rule_of(script, run)

    on_restart = deliveries_in(run.journals[2].filter(entry => entry.at == at))
    for message in run.records[2].filter(message => message.sender == 3) {
      if run.first_held[2][message.event.id] > at { kept += 1 }
      if on_restart.has(message) and deliveries_of(run, 1).has(message) { delivered_by_both += 1 }
    }
  }

  // These runs have to reach both sides of the rule, or they'd show nothing.
  expect kept > 0 and delivered_by_both > 0
}

test "whenever the power fails, every event ends up in every record" (
  pause: Pause,
  spared: Seat?,
  outage: u8,
  seed: Int,
) {
  set_time_limit(120s)
  at = 100 + pause / 2
  cues = cues_with_outage(at, spared) + restarts_at(at + 2 * Int(outage))
  script = Script { computers: room_size, cues }
  run = play(script, seed)
  expect_every_rule_of(script, run)
  for record in run.records { expect record.size == run.posts.size }
}
