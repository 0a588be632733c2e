// The command line. This is the only module that reads or writes anything.
import cli
import io
import system
import ./placement { Policy }
import ./reports
import ./simulation { Setup }
import ./workloads { Invalid }

// Simulates a multiprocessor kernel whose cells lend each other cores and memory.
data Options { command: Command }

type Command =
  | run(file: cli.FileOrDash, RunOptions)  // play one forecast cycle, and report on each run

data RunOptions {
  policy: Policy?,  // report on just this policy
}

Options is cli.Cli { command as "COMMAND" }
RunOptions is cli.Cli { policy as "--policy" }

fn read_workload(file: cli.FileOrDash) -> workloads.Workload {
  workloads.parse(io.reader_or_stdin(file.path()).read_all())
}

fn run(workload: workloads.Workload, options: RunOptions) -> Text {
  policies = Policy.all.filter(policy => options.policy is none or options.policy == policy)
  sections = policies.map(policy => {
    setup = Setup { policy }
    reports.describe(workload, setup, simulation.play(workload, setup))
  })

  sections.join("\n")
}

fn answer(options: Options) -> Text {
  match options.command {
    :run(file, run_options) => run(read_workload(file), run_options)
  }
}

fn main() -> u8 {
  options = cli.read<Options>("cells") catch e { return cli.report(e) }
  report = answer(options) catch e {
    return match e {
      Invalid(problem) => io.report(2, "cells: {system.unquoted_line(problem.message)}")
      io.Error(reason) => io.report(2, "cells: {reason}")
    }
  }

  io.with_stdout(add => add(report)) catch e { return io.report(3, "cells: output was lost: {e}") }
  0
}
