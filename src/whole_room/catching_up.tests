// Computers learn the events that they missed, and end up with the same record.
import server/scenarios
import ../lounge { play }
import ../main { expect_output, expect_records }
import ../ring { Stamp }
import ../script { Action, Script }
import ../testing/rules { expect_every_rule_of }
import ../testing/runs { learning_times_of, senders_by_stamp }
import ../testing/scripts { cue, cues_missing, cues_with_split, play_cues, room_size, wait_until }

test "both sides of a split learn what the other delivered" with scenarios {
  input = """
    computers 3
    1000 post pc1 The final begins
    2000 split pc1 pc2 | pc3
    3000 post pc3 Ann takes a round
    4000 post pc1 Bo takes a round
    5000 heal
    7000 post pc2 Ann wins
    20000 heal
    """
  output = """
    Record of pc1 pc2 pc3
    1. pc1: The final begins
    2. pc1: Bo takes a round
    3. pc3: Ann takes a round
    4. pc2: Ann wins

    The room came to rest at 20000 ms.
    Events posted: 4. Deliveries: 9. Events that nobody delivered: 0.
    Events learned late: 3. Computers that lack an event: 0.
    """
  expect_records(input, output)
}

test "sides that stay apart keep their own records" with scenarios {
  input = """
    computers 5
    0 split pc1 pc4 | pc2 | pc3 pc5
    2000 post pc4 Ann wins
    2000 post pc3 Ann wins
    3000 crash pc1
    3000 crash pc4
    4000 restart pc4
    20000 loss 0%
    """
  output = """
    Record of pc1 pc4
    1. pc4: Ann wins

    Record of pc2

    Record of pc3 pc5
    1. pc3: Ann wins

    The room came to rest at 20000 ms.
    Events posted: 2. Deliveries: 4. Events that nobody delivered: 0.
    Events learned late: 0. Computers that lack an event: 5.
    """
  expect_records(input, output)
}

test "a record goes by ring number and then leader, whenever the events were posted"
    with scenarios {
  input = """
    computers 10
    1000 split pc1 | pc10
    3000 restart pc1
    4000 restart pc1
    5000 post pc1 Ann wins
    6000 post pc10 Bo wins
    7000 post pc9 Cy wins
    8000 heal
    30000 heal
    """
  output = """
    Record of pc1 pc2 pc3 pc4 pc5 pc6 pc7 pc8 pc9 pc10
    1. pc9: Cy wins
    2. pc10: Bo wins
    3. pc1: Ann wins

    The room came to rest at 30000 ms.
    Events posted: 3. Deliveries: 10. Events that nobody delivered: 0.
    Events learned late: 20. Computers that lack an event: 0.
    """
  expect_records(input, output)
}

test "a restarted computer learns what it missed, and lost posts are listed" with scenarios {
  input = """
    computers 3
    1000 post pc2 The final begins
    3000 post pc2 Bo calls a timeout
    2000 post pc2 Bo is ready
    2000 crash pc2
    4000 post pc3 Ann takes a round
    5000 restart pc2
    7000 post pc2 Ann wins
    20000 heal
    """
  output = """
    Record of pc1 pc2 pc3
    1. pc2: The final begins
    2. pc3: Ann takes a round
    3. pc2: Bo is ready
    4. pc2: Ann wins

    Nobody delivered
    3000 ms pc2: Bo calls a timeout

    The room came to rest at 20000 ms.
    Events posted: 5. Deliveries: 11. Events that nobody delivered: 1.
    Events learned late: 1. Computers that lack an event: 0.
    """
  expect_records(input, output)
}

test "a learned event outlasts a crash, and is passed on while its poster is off" with scenarios {
  input = """
    computers 3
    1000 split pc1 | pc2 | pc3
    2000 post pc3 Ann wins
    3000 split pc1 | pc2 pc3
    15000 crash pc3
    16000 restart pc2
    17000 heal
    30000 post pc1 Bo wins
    40000 heal
    """
  output = """
    Record of pc1 pc2
    1. pc3: Ann wins
    2. pc1: Bo wins

    Record of pc3
    1. pc3: Ann wins

    The room came to rest at 40000 ms.
    Events posted: 2. Deliveries: 3. Events that nobody delivered: 0.
    Events learned late: 2. Computers that lack an event: 1.
    """
  expect_records(input, output)
}

test "a computer on its own keeps its record through a crash" with scenarios {
  input = """
    computers 1
    0 delay 5000
    0 delay 3
    1000 post pc1 Ann\u{7} wins
    2000 crash pc1
    3000 post pc1 Bo\u{7} wins
    3000 post pc1 Al wins
    4000 restart pc1
    5000 post pc1 Cy wins
    10000 heal
    """
  output = """
    Record of pc1
    1. pc1: Ann\u{fffd} wins
    2. pc1: Cy wins

    Nobody delivered
    3000 ms pc1: Bo\u{fffd} wins
    3000 ms pc1: Al wins

    The room came to rest at 10000 ms.
    Events posted: 4. Deliveries: 2. Events that nobody delivered: 2.
    Events learned late: 0. Computers that lack an event: 0.
    """
  expect_records(input, output)
}

test "what was learned stays when a fault interrupts catching up, and the rest comes later" {
  var cues = cues_missing(1000) + [cue(1000, :restart(2))]
  at = learning_times_of(play_cues(2, cues, 1), 2)[300] + 1
  cues.push(cue(at, each(:crash(1), :crash(2), :split([[1]]), :loss(100))))
  interrupted = play_cues(2, wait_until(at + 1000, cues), 1)
  expect interrupted.records[1] == interrupted.records[0][..350]

  mending: List<Action> = [:heal, :loss(0), :restart(1), :restart(2)]
  run = play_cues(2, cues + mending.map(action => cue(at + 1000, action)), 1)
  expect run.records[1] == interrupted.records[0] and learning_times_of(run, 2).size == 1000
}

test "a leftover that was given up is learned when the split heals" with scenarios {
  input = """
    computers 3
    123 post pc3 Ann scores
    123 post pc1 Bo scores
    129 split pc3
    1000 heal
    """
  output = """
    pc1
          0 ms  starts
         30 ms  joins ring 1/pc1: pc1 pc2 pc3
        353 ms  settles ring 1/pc1 among pc1 pc2
        353 ms    gives up #1
        353 ms    delivers #2 from pc1: Bo scores
        353 ms  leaves ring 1/pc1, with #2 unconfirmed
        353 ms  joins ring 2/pc1: pc1 pc2
       1029 ms  settles ring 2/pc1 among pc1 pc2
       1029 ms  leaves ring 2/pc1
       1029 ms  joins ring 3/pc1: pc1 pc2 pc3
       1037 ms  learns #1 of ring 1/pc1 from pc3: Ann scores

    pc2
          0 ms  starts
         27 ms  joins ring 1/pc1: pc1 pc2 pc3
        354 ms  settles ring 1/pc1 among pc1 pc2
        354 ms    gives up #1
        354 ms    delivers #2 from pc1: Bo scores
        354 ms  leaves ring 1/pc1, with #2 unconfirmed
        354 ms  joins ring 2/pc1: pc1 pc2
       1025 ms  settles ring 2/pc1 among pc1 pc2
       1025 ms  leaves ring 2/pc1
       1025 ms  joins ring 3/pc1: pc1 pc2 pc3
       1044 ms  learns #1 of ring 1/pc1 from pc3: Ann scores

    pc3
          0 ms  starts
         28 ms  joins ring 1/pc1: pc1 pc2 pc3
        127 ms  delivers #1 from pc3: Ann scores
        348 ms  settles ring 1/pc1 among pc3
        348 ms  leaves ring 1/pc1, with #1 unconfirmed
        348 ms  joins ring 2/pc3: pc3
       1027 ms  settles ring 2/pc3 among pc3
       1027 ms  leaves ring 2/pc3
       1027 ms  joins ring 3/pc1: pc1 pc2 pc3
       1035 ms  learns #2 of ring 1/pc1 from pc1: Bo scores

    Record of pc1 pc2 pc3
    1. pc3: Ann scores
    2. pc1: Bo scores

    The room came to rest at 1045 ms.
    Events posted: 2. Deliveries: 3. Events that nobody delivered: 0.
    Events learned late: 3. Computers that lack an event: 0.
    """
  expect_output("run --record", input, output)
}

test "a message that a computer gave up is learned from one that left it unconfirmed" {
  set_time_limit(120s)
  var learned_after_giving_up = 0
  for seed in 0..20 {
    cues = cues_with_split(110 + seed, [1, 3]) + [cue(1000, :heal)]
    script = Script { computers: room_size, cues }
    run = play(script, seed)
    expect_every_rule_of(script, run)

    senders = senders_by_stamp(run)
    for entry in run.journals[0] {
      :given_up(number) = entry.notice else continue
      stamp = Stamp { ring: entry.ring, number }
      expect run.records[0].any(message => message.stamp == stamp) == senders.has(stamp)
      if senders.has(stamp) { learned_after_giving_up += 1 }
    }
  }

  expect learned_after_giving_up > 0
}
