// The command line. This is the only module that reads or prints anything.
import cli
import io
import system
import ./audit { Rule }
import ./invent
import ./lounge { Run }
import ./report
import ./script { ComputerCount, max_computers }

// Simulates a gaming lounge whose computers order events with a circulating token.
data Options { command: Command }

type Command =
  | run(script: cli.File?, RunOptions)  // play a script, from a file or standard input
  | invent(InventOptions)               // print a random script

data RunOptions {
  seed: Int = 1,  // decides which packets are late or lost
  summary: Bool,  // leave out each computer's deliveries and membership changes
  record: Bool,   // print the computers' records, and the events that nobody delivered
}

data InventOptions {
  computers: ComputerCount = 5,  // how many computers there are
  events: u32 = 20,              // how many events they post
  faults: u32 = 6,               // how many lost tokens, crashes, splits and the like
  seed: Int = 1,                 // decides what happens
}

Options is cli.Cli { command as "COMMAND" }
RunOptions is cli.Cli { seed as "--seed N" }
InventOptions is cli.Cli { seed as "--seed N" }

const rule_broken: u8 = 1
const bad_input: u8 = 2
const output_lost: u8 = 3

fn main() -> u8 {
  // A run that broke a rule never passes for a good one.
  claim if result == 0 {
    every lounge.play(_, _) returned run { meets_every_rule(run) }
  }

  options = cli.read<Options>("lounge") catch e { return cli.report(with_room_limit(e)) }
  match options.command {
    :run(file, run_options) => run_script(file, run_options)
    :invent(invent_options) => print_invented(invent_options)
  }
}

// Of a number that doesn't fit in an Int, cli would say only that it's out of range.
fn with_room_limit(take e: cli.Error) -> cli.Error {
  if e.reason is not :invalid or "{e.name}" != "--computers" { return e }
  cli.invalid("lounge", "--computers must be 1 to {max_computers}")
}

fn run_script(file: cli.File?, options: RunOptions) -> u8 {
  bytes = io.reader_or_stdin(file?.path()).read_all() catch e { return complain(bad_input, "{e}") }
  text = bytes.utf8() else return complain(bad_input, "the script isn't UTF-8")
  parsed = script.parse(text) catch e {
    return complain(bad_input, "line {e.number}: {e.problem.message}")
  }

  audit_and_print(lounge.play(parsed, options.seed), options)
}

fn audit_and_print(run: Run, options: RunOptions) -> u8 {
  claim result == output_lost or result == if meets_every_rule(run) { 0 } else { 1 }

  broken = Rule.all.filter(rule => not rule.is_met(run))
  io.with_stdout(add => {
    if not options.summary {
      for index, journal in run.journals { add(report.journal_text(index + 1, journal)) }
    }

    if options.record {
      for group in report.group_by_record(run) { add(report.record_text(group, run)) }
      add(report.undelivered_text(run))
    }

    add(report.summary(run, broken))
  }) catch e {
    return complain(output_lost, "the output is incomplete: {e}")
  }

  if broken.is_empty() { 0 } else { rule_broken }
}

spec fn meets_every_rule(run: Run) -> Bool {
  every rule in Rule.all { rule.is_met(run) }
}

fn print_invented(options: InventOptions) -> u8 {
  invented = invent.invent(options.computers, options.events, options.faults, options.seed)
  io.with_stdout(add => add(invented.text())) catch e {
    return complain(output_lost, "the output is incomplete: {e}")
  }

  0
}

fn complain(exit_code: u8, message: Str) -> u8 {
  io.report(exit_code, "lounge: {system.unquoted_line(message)}")
}
