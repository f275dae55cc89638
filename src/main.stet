// The command line. This is the only module that reads or prints anything.
import cli
import io
import system
import ./audit { Rule }
import ./lounge
import ./report
import ./script

// Simulates a gaming lounge whose computers order events with a circulating token.
data Options { command: Command }

type Command =
  | run(script: cli.File?, RunOptions)  // play a script, from a file or standard input

data RunOptions {
  seed: Int = 1,  // decides which packets are late or lost
  summary: Bool,  // leave out each computer's deliveries and membership changes
}

Options is cli.Cli { command as "COMMAND" }
RunOptions is cli.Cli { seed as "--seed N" }

const rule_broken: u8 = 1
const bad_input: u8 = 2
const output_lost: u8 = 3

fn main() -> u8 {
  options = cli.read<Options>("lounge") catch e { return cli.report(e) }
  match options.command {
    :run(file, run_options) => run_script(file, run_options)
  }
}

fn run_script(file: cli.File?, options: RunOptions) -> u8 {
  bytes = io.reader_or_stdin(file?.path()).read_all() catch e { return complain(bad_input, "{e}") }
  text = bytes.utf8() else return complain(bad_input, "the script isn't UTF-8")
  parsed = script.parse(text) catch e {
    return complain(bad_input, "line {e.number}: {e.problem.message}")
  }

  run = lounge.play(parsed, options.seed)
  broken = Rule.all.filter(rule => not rule.is_kept(run))
  io.with_stdout(add => {
    if not options.summary {
      for index, journal in run.journals { add(report.journal_text(index + 1, journal)) }
    }

    add(report.summary(run, broken))
  }) catch e {
    return complain(output_lost, "the output is incomplete: {e}")
  }

  if broken.is_empty() { 0 } else { rule_broken }
}

fn complain(exit_code: u8, message: Str) -> u8 {
  io.report(exit_code, "lounge: {system.unquoted_line(message)}")
}
