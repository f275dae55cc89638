// Tests of the command, which run the real main on a simulated machine. The tests in whole_room/
// use the `pub` helpers here to do the same.
import server/scenarios { CommandResult, run_command, start_command, write_file }

const final_script: [u8] = embed "../examples/final.txt"
const final_output: [u8] = embed "../examples/final.out"

const audit_passed = """
  ok: no two computers delivered a pair of messages in opposite orders
  ok: every member held each message before it was marked safe
  ok: each old ring was settled before the next ring's messages
  ok: computers that changed ring together had delivered the same messages
  ok: each delivery was of a posted event, and none was repeated
  ok: each record held only delivered events, once each and in order
  """

fn text_of(bytes: [u8]) -> Text { bytes.utf8() else panic("the examples are text") }

pub fn with_tool(scene: fn()) {
  scenarios.run(main, autostart: false, files: [("final.txt", text_of(final_script))], scene)
}

// `output` is all that comes before the audit. A script has no line that only waits, so many of
// these inputs end with one that changes nothing, such as `20000 heal`, to play on until then.
pub fn expect_output(command: Str, input: Str, output: Str) {
  with_tool(() => {
    expect run_command(command, input: input)
      == CommandResult { stdout: "{output}\n{audit_passed}\n" }
  })
}

pub fn expect_records(input: Str, output: Str) {
  expect_output("run --summary --record", input, output)
}

// What `run` reads and prints.

test "a script is played from a file or from standard input" with scenarios {
  with_tool(() => {
    expected = CommandResult { stdout: text_of(final_output) }
    expect run_command("run final.txt --seed 2") == expected
    expect run_command("run --seed 2", input: text_of(final_script)) == expected
  })
}

test "a script may have comments, tabs, CR LF and its lines in any order" with scenarios {
  input = """
    # Friday night

    computers 2
    310 post pc2 Round 2
      200\tpost  pc1 Round 1\u{20}
    # The network
    100 loss 20
    100 delay 10
    300 lose-token
    2000 loss 0%

    """
  output = """
    pc1
          0 ms  starts
         24 ms  joins ring 1/pc1: pc1 pc2
        210 ms  delivers #1 from pc1: Round 1
        260 ms  marks #1 safe
        421 ms  settles ring 1/pc1 among pc1 pc2
        421 ms  leaves ring 1/pc1
        421 ms  joins ring 2/pc1: pc1 pc2
        432 ms  delivers #1 from pc2: Round 2
        437 ms  marks #1 safe

    pc2
          0 ms  starts
         26 ms  joins ring 1/pc1: pc1 pc2
        234 ms  delivers #1 from pc1: Round 1
        236 ms  marks #1 safe
        431 ms  settles ring 1/pc1 among pc1 pc2
        431 ms  leaves ring 1/pc1
        431 ms  joins ring 2/pc1: pc1 pc2
        431 ms  delivers #1 from pc2: Round 2
        441 ms  marks #1 safe

    Record of pc1 pc2
    1. pc1: Round 1
    2. pc2: Round 2

    The room came to rest at 2000 ms.
    Events posted: 2. Deliveries: 4. Events that nobody delivered: 0.
    Events learned late: 0. Computers that lack an event: 0.
    """
  with_tool(() => {
    write_file("friday.txt", input.replace("\n", "\r\n"))
    expect run_command("run friday.txt --record --seed 7")
      == CommandResult { stdout: "{output}\n{audit_passed}\n" }
  })
}

test "--summary prints only how the run ended" with scenarios {
  with_tool(() => {
    summary = run_command("run final.txt --seed 2 --summary").stdout
    expect summary.starts_with("The room came to rest") and text_of(final_output).ends_with(summary)
  })
}

test "--record prints the records between the journals and the summary" with scenarios {
  with_tool(() => {
    input = """
      computers 4
      0 split pc1 pc4 | pc2
      3000 post pc1 Bo\u{7} is ready
      3000 post pc1 Al is ready
      2000 post pc4 Ann\u{7} wins
      2000 post pc3 Ann\u{7} wins
      2500 crash pc1
      2600 post pc1 Cy wins
      """
    blocks = """
      Record of pc1 pc4
      1. pc4: Ann\u{fffd} wins

      Record of pc2

      Record of pc3
      1. pc3: Ann\u{fffd} wins

      Nobody delivered
      2600 ms pc1: Cy wins
      3000 ms pc1: Bo\u{fffd} is ready
      3000 ms pc1: Al is ready


      """
    summary = run_command("run --summary", input: input).stdout
    journals = run_command("run", input: input).stdout.trim_suffix(summary)
    expect run_command("run --record", input: input).stdout == "{journals}{blocks}{summary}"
    expect run_command("run --record --summary", input: input).stdout == blocks + summary
  })
}

test "--record leaves out the last block if somebody delivered each event" with scenarios {
  with_tool(() => {
    outcome = run_command("run --record --summary", input: "computers 2\n50 post pc2 Kick-off\n")
    expect outcome.stdout.starts_with("Record of pc1 pc2\n1. pc2: Kick-off\n\nThe room came")
  })
}

test "direction marks are printed as posted, and overrides aren't" with scenarios {
  input = """
    computers 2
    1000 post pc1 \u{5d3}\u{5e0}\u{5d4}\u{200f} wins
    2000 post pc2 \u{639}\u{644}\u{64a}\u{61c} beats Bo\u{200e} 2-1
    3000 post pc1 Ann\u{202e} wins\u{2067}\u{7} again
    4000 crash pc2
    5000 post pc2 \u{5d3}\u{5e0}\u{5d4}\u{200f}\u{202b} is ready
    20000 heal
    """
  output = """
    Record of pc1 pc2
    1. pc1: \u{5d3}\u{5e0}\u{5d4}\u{200f} wins
    2. pc2: \u{639}\u{644}\u{64a}\u{61c} beats Bo\u{200e} 2-1
    3. pc1: Ann\u{fffd} wins\u{fffd}\u{fffd} again

    Nobody delivered
    5000 ms pc2: \u{5d3}\u{5e0}\u{5d4}\u{200f}\u{fffd} is ready

    The room came to rest at 20000 ms.
    Events posted: 4. Deliveries: 6. Events that nobody delivered: 1.
    Events learned late: 0. Computers that lack an event: 0.
    """
  expect_records(input, output)
}

// The scripts that `run` refuses.

fn refusal(message: Str) -> CommandResult {
  CommandResult { exit_code: 2, stderr: "lounge: {message}\n" }
}

test "a bad script is refused before anything is played" with scenarios {
  with_tool(() => {
    expect run_command("run missing") == refusal("\"missing\": no such file or folder")
    expect run_command("run missing.txt") == refusal("\"missing.txt\": no such file or folder")
    expect run_command("run", input: "computers 2\n\n5 crash pc3\n")
      == refusal("line 3: expected one of the script's computers, as in pc1")
    expect run_command("run", input: "")
      == refusal("line 1: a script begins with the number of computers, as in: computers 3")
  })
}

test "a script with more than 200 computers is refused" with scenarios {
  with_tool(() => {
    expect run_command("run", input: "computers 201\n100 post pc1 Ann wins\n")
      == refusal("line 1: a room has at most 200 computers")
  })
}

test "a script with a delay of more than 5000 is refused" with scenarios {
  with_tool(() => {
    expect run_command("run", input: "computers 3\n0 delay {each("5001", "4294967296")}\n")
      == refusal("line 2: expected a delay in milliseconds, from 1 to 5000")
  })
}

test "a split that lists a computer twice is refused" with scenarios {
  with_tool(() => {
    expect run_command("run", input: "# Friday\n\ncomputers 3\n100 split pc1 | pc2 pc1\n")
      == refusal("line 4: each side of a split needs a computer, and none can be listed twice")
  })
}

// The other exit codes.

// No script breaks a rule, so this plays one and then forgets that pc2 ever held its event.
fn main_with_spoiled_run() -> u8 {
  parsed = script.parse("computers 2\n50 post pc1 Kick-off\n") catch _ { panic("it's valid") }
  var run = lounge.play(parsed, 1)
  run.first_held[1].clear()
  audit_and_print(run, RunOptions { summary: each(true, false), record: each(true, false) })
}

test "a run that broke a rule names it, and exits with 1" with scenarios {
  scenarios.run(main_with_spoiled_run, autostart: false, () => {
    outcome = run_command("")
    expect outcome.exit_code == 1
    expect outcome.stdout.lines().filter(line => line.starts_with("BROKEN"))
      == ["BROKEN: every member held each message before it was marked safe"]
  })
}

test "a run that's stopped says so, and still exits with 0" with scenarios {
  input = """
    computers 2
    0 loss 100%
    1000 post pc1 Ann wins
    """
  output = """
    Record of pc1
    1. pc1: Ann wins

    Record of pc2

    The room had not come to rest when the run was stopped at 91000 ms.
    Events posted: 1. Deliveries: 1. Events that nobody delivered: 0.
    Events learned late: 0. Computers that lack an event: 1.
    """
  expect_records(input, output)
}

test "a reader that goes away ends the tool with 141" with scenarios {
  with_tool(() => {
    process = start_command("run final.txt")
    process.close_output()
    expect process.wait_for_exit(1m) == 141
  })
}

// What `invent` prints and refuses.

test "invent's options and seed decide its script" with scenarios {
  output = """
    computers 3
    100 crash pc1
    287 post pc1 Eli wins a round
    519 post pc2 Ann wins a round
    520 crash pc3
    551 lose-token
    753 lose-token
    961 post pc2 Flo calls a timeout
    1024 restart pc1
    1024 restart pc3
    1024 loss 0%
    1024 heal
    """
  with_tool(() => {
    expect run_command("invent --computers 3 --events 3 --faults 4 --seed 7")
      == CommandResult { stdout: "{output}\n" }
  })
}

test "what invent prints, run plays" with scenarios {
  with_tool(() => {
    invented = run_command("invent --computers 3 --events 4 --faults 2 --seed 7").stdout
    played = run_command("run --summary", input: invented)
    expect played.exit_code == 0 and played.stdout.contains("Events posted: 4.")
    expect run_command("invent --computers 0").exit_code == 2
  })
}

test "invent makes a room of 200 computers, but no larger" with scenarios {
  with_tool(() => {
    expect run_command("invent --computers 200 --events 0 --faults 0")
      == CommandResult { stdout: "computers 200\n100 loss 0%\n100 heal\n" }
    count = each("201", "4294967295", "4294967296", "99999999999999999999")
    expect run_command("invent --computers {count}")
      == refusal("--computers must be 1 to 200 (see --help)")
  })
}
