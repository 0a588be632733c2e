// The command line. This is the only module that reads or writes anything.
import cli
import io
import system
import ./comparison
import ./placement { Policy }
import ./reports
import ./simulation { Fault, Settings, Setup }
import ./workloads { Invalid, Workload }

// Simulates a multiprocessor kernel whose cells lend each other cores and memory.
data Options { settings: Settings, command: Command }

type Command =
  | run(file: cli.FileOrDash, RunOptions)  // play one forecast cycle, and report on each run
  | compare(file: cli.FileOrDash, CompareOptions)  // fail each cell in turn, under both policies

data RunOptions {
  faults: List<Text>,  // make this cell fail at this tick
  policy: Policy?,     // report on just this policy
}

data CompareOptions {
  at: u32?,  // when the cells fail (halfway through the cycle by default)
}

Options is cli.Cli { command as "COMMAND" }
RunOptions is cli.Cli { faults as "--fail CELL@TICK", policy as "--policy" }
CompareOptions is cli.Cli { at as "--at TICK" }

fn read_workload(file: cli.FileOrDash) -> Workload {
  workloads.parse(io.reader_or_stdin(file.path()).read_all())
}

fn parse_faults(workload: Workload, texts: [Text]) -> List<Fault> {
  var faults = List<Fault>()
  for text in texts {
    (name, some(digits)) = text.cut('@')
      else fail Invalid { message: "--fail takes CELL@TICK, and not '{text}'" }
    cell = workload.find_cell(name) else fail Invalid { message: "no cell is named '{name}'" }
    tick = parse_tick(digits)
      else fail Invalid { message: "a tick is a whole number from 0 to {u32.max_value()}" }
    if faults.any(fault => fault.cell == cell) {
      fail Invalid { message: "{name} can fail only once" }
    }

    faults.push(Fault { cell, tick })
  }

  faults
}

fn parse_tick(digits: Str) -> u32? { u32.of(try digits.parse_digits(10)) }

fn run(workload: Workload, settings: Settings, options: RunOptions) -> Text {
  faults = parse_faults(workload, options.faults)
  policies = Policy.all.filter(policy => options.policy is none or options.policy == policy)
  sections = policies.map(policy => {
    setup = Setup { policy, faults: copy faults, settings }
    reports.describe(workload, setup, simulation.play(workload, setup))
  })

  sections.join("\n")
}

fn compare(workload: Workload, settings: Settings, options: CompareOptions) -> Text {
  reports.contrast(workload, comparison.compare(workload, settings, options.at))
}

fn answer(options: Options) -> Text {
  Options { settings, command } = options
  match command {
    :run(file, run_options) => run(read_workload(file), settings, run_options)
    :compare(file, compare_options) => compare(read_workload(file), settings, compare_options)
  }
}

fn main() -> u8 {
  options = cli.read<Options>("cells") catch e { return cli.report(e) }
  report = answer(options) catch e {
    return match e {
      Invalid(problem) => io.report(2, "cells: {system.unquoted_line(problem.message)}")
      io.Error(reason) => io.report(2, "cells: {reason}")
    }
  }

  io.with_stdout(add => add(report)) catch e { return io.report(3, "cells: output was lost: {e}") }
  0
}
