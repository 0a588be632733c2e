// Checks the spec's promises, and the other rules that always hold, on generated cycles.
import random
import ./attempts { Share }
import ./drawn_cycles { draw_cycles, report_on }
import ./placement { Policy }
import ./plain_cycle { plain_depends_on, plain_results, play_plainly, without_late_faults }
import ./simulation { Fate, Fault, Outcome, Settings, Setup, play, with_deadline }
import ./workloads { Run, Workload }

fn check_runs(workload: Workload, setup: Setup, outcome: Outcome) {
  results = plain_results(workload)
  for run_id, report in outcome.runs {
    run = workload.runs[run_id]
    is_dependent =
      setup.faults.any(fault => plain_depends_on(workload, outcome, run_id, fault.cell))
    expect (report.last().fate is :lost(_)) == is_dependent
    match report.last().fate {
      :finished(start, end, checksum) => {
        expect checksum == results[run_id]
        pauses = outcome.incidents.count(incident => start <= incident.paused_at < end)
        expect end == start + run.ticks + pauses * setup.settings.pause
        expect run.inputs.all(input => {
          outcome.runs[input].last().fate is :finished(_, ready, _) and ready <= start
        })

        expect report.last().shares.sum(share => Int(share.tasks)) == run.tasks
        expect report.last().shares.sum(share => Int(share.pages)) == run.pages
      }
      :lost(loss) => expect plain_depends_on(workload, outcome, run_id, loss.cell)
      :no_room => expect run.tasks > live_cores(workload, setup) or run.pages > outcome.ledger.free
      :no_input(input) => {
        expect run.inputs.has(input) and outcome.runs[input].last().fate is :no_room | :no_input(_)
      }
      :missed_running | :missed_waiting => expect setup.settings.deadline == u32.of(outcome.end)
    }
  }
}

fn live_cores(workload: Workload, setup: Setup) -> Int {
  workload.cell_sizes.sum(size => Int(size.cores))
    - setup.faults.sum(fault => Int(workload.cell_sizes[fault.cell].cores))
}

// A cell is at its busiest just as some run starts.
fn check_cores(workload: Workload, outcome: Outcome) {
  for report in outcome.runs {
    :finished(tick, _, _) = report.last().fate else continue
    shares = outcome.runs
      .filter(other => other.last().fate is :finished(start, end, _) and start <= tick < end)
      .flat_map(other => other.last().shares)
    for cell, size in workload.cell_sizes {
      expect shares.filter(share => share.cell == cell).sum(share => Int(share.tasks)) <= size.cores
    }
  }
}

fn check_ledger(workload: Workload, setup: Setup, outcome: Outcome) {
  ledger = outcome.ledger
  expect ledger.owned == outcome.runs.count(report => report.last().fate is :finished(_, _, _))
  expect ledger.lost == setup.faults.sum(fault => Int(workload.cell_sizes[fault.cell].pages))
  expect ledger.owned + ledger.free + ledger.lost
    == workload.cell_sizes.sum(size => Int(size.pages))
}

test "whatever fails, just the dependent runs are lost, and the rest get the right results" (
  seed: u64,
  policy: Policy,
) {
  for (workload, setup) in draw_cycles(seed, policy, :nothing) {
    outcome = play(workload, setup)
    timely = without_late_faults(workload, setup)
    check_runs(workload, timely, outcome)
    check_cores(workload, outcome)
    check_ledger(workload, timely, outcome)
  }
}

// This doesn't use the plain cycle, which could share a misreading of the rules.
test "just the lost runs are attempted again while a cell works, and their results are right" (
  seed: u64,
  policy: Policy,
) {
  for (workload, setup) in draw_cycles(seed, policy, :reruns) {
    outcome = play(workload, setup)
    failed = outcome.incidents.map(incident => incident.fault.cell)
    results = plain_results(workload)
    for run_id, report in outcome.runs {
      expect report.attempts[..report.attempts.size - 1].all(earlier => {
        earlier.fate is :lost(loss) and failed.has(loss.cell) and earlier.depends_on.has(loss.cell)
      })

      expect (report.last().fate is :lost(_)) == (failed.size == workload.cell_sizes.size)
      if report.last().fate is :finished(_, _, checksum) { expect checksum == results[run_id] }
      if report.last().fate is :no_room {
        run = workload.runs[run_id]
        timely = Setup { ..setup, faults: outcome.incidents.map(incident => incident.fault) }
        expect run.tasks > live_cores(workload, timely) or run.pages > outcome.ledger.free
      }
    }

    check_cores(workload, outcome)
    expect outcome.ledger.owned
      == outcome.runs.count(report => report.last().fate is :finished(_, _, _))
  }
}

// This and the next two tests don't use the plain cycle either.
test "a deadline delivers no result that a failed cell touched, and loses no other run" (
  seed: u64,
  policy: Policy,
) {
  for (workload, drawn) in draw_cycles(seed, policy, :deadline) {
    setup = Setup { ..drawn, settings: Settings { ..drawn.settings, rerun: false } }
    outcome = play(workload, setup)
    timely = setup.faults.filter(fault => fault.tick <= outcome.end)
    check_runs(workload, Setup { ..setup, faults: timely }, outcome)
    var owned = 0
    for run_id, report in outcome.runs {
      if report.last().fate is :finished(_, _, _) { owned += 1 }
      if report.last().fate is :missed_running { owned += workload.runs[run_id].pages }
    }

    expect outcome.ledger.owned == owned
    expect outcome.ledger.lost == timely.sum(fault => Int(workload.cell_sizes[fault.cell].pages))
  }
}

test "a deadline changes a report only if the cycle doesn't meet it" (seed: u64, policy: Policy) {
  for (workload, drawn) in draw_cycles(seed, policy, :deadline) {
    setup = with_deadline(drawn, none)
    end = u32(play(workload, setup).end)
    for deadline in [end, end + 1, u32.max_value()] {
      expect report_on(workload, with_deadline(setup, deadline)) == report_on(workload, setup)
    }

    if end == 0 { continue }
    cut_off = play(workload, with_deadline(setup, end - 1))
    expect cut_off.end == end - 1 and cut_off.tally(workload).unstarted == 0
  }
}

// What can be seen of an attempt at the deadline, given how it went without one.
fn fate_at(deadline: Int, start: Int, end: Int, checksum: u32) -> Fate {
  if end <= deadline { return :finished(start, end, checksum) }
  if start <= deadline { :missed_running } else { :missed_waiting }
}

test "up to the deadline, each run starts and finishes as it would without one" (
  seed: u64,
  policy: Policy,
) {
  for (workload, setup) in draw_cycles(seed, policy, :deadline) {
    deadline = setup.settings.deadline else panic("it was drawn with one")
    outcome = play(workload, setup)

    // A later failure could lose a run, and its times with it.
    faults = setup.faults.filter(fault => fault.tick <= deadline)
    unhurried = play(workload, with_deadline(Setup { ..setup, faults }, none))
    for run_id, report in outcome.runs {
      twin = unhurried.runs[run_id].attempts[report.attempts.size - 1]
      if twin.fate is :finished(start, end, checksum) {
        expect report.last().fate == fate_at(deadline, start, end, checksum)
        expect report.last().shares == if start <= deadline { twin.shares } else { [] }
      } else {
        expect report.last().fate is not :finished(_, _, _) | :missed_running
      }
    }
  }
}

test "a failure set for after the cycle's end changes nothing in the report but its own line" (
  seed: u64,
  policy: Policy,
) {
  var rng = random.new(~seed)
  for (workload, setup) in draw_cycles(seed, policy, each(:nothing, :reruns)) {
    timely = without_late_faults(workload, setup)
    end = play_plainly(workload, timely).now
    var faults = copy timely.faults
    for cell in 0..workload.cell_sizes.size {
      if faults.any(fault => fault.cell == cell) or rng.chance(0.3) { continue }
      faults.insert(rng.below(faults.size + 1), Fault { cell, tick: end + rng.between(1, 3) })
    }

    var lines = ""
    for tick in end + 1..=end + 3 {
      for fault in faults.filter(fault => fault.tick == tick) {
        lines.add("c{fault.cell} was to fail at tick {tick}, but the cycle ended at {end}.\n\n")
      }
    }

    expect report_on(workload, Setup { ..timely, faults })
      == report_on(workload, timely).replace("\nrun ", "\n{lines}run ")
  }
}

// A center that gives each river a cell large enough for it must not lose one river to another's
// failure, however busy the cells are.
test "under caution, a river that fits in its own cell is lost only with that cell" (seed: u64) {
  for (drawn, setup) in draw_cycles(seed, :cautious, :nothing) {
    var workload = copy drawn
    homes = workload.runs.map(run => run.home)
    for run_id, home in homes {
      edit run = workload.runs[run_id]
      run.inputs.retain(input => homes[input] == home)
      edit size = workload.cell_sizes[home]
      size.cores = max(size.cores, run.tasks)
      size.pages = max(size.pages, run.pages + u32(homes.count(other => other == home) - 1))
    }

    timely = without_late_faults(workload, setup)
    for run_id, report in play(workload, setup).runs {
      is_home_lost = timely.faults.any(fault => fault.cell == homes[run_id])
      expect (report.last().fate is :finished(_, _, _)) == not is_home_lost
    }
  }
}

test "a run that can never fit makes no difference to the others" (seed: u64, policy: Policy) {
  var rng = random.new(~seed)
  for (drawn, setup) in draw_cycles(seed, policy, :nothing) {
    var workload = copy drawn
    home = rng.below(workload.cell_sizes.size)
    without = play(workload, setup)
    for edit run in workload.runs { run.inputs = run.inputs.map(input => input + 1) }
    workload.runs.insert(0, Run { name: "huge", home, tasks: 99, pages: 1, ticks: 1, inputs: [] })
    expect schedule(play(workload, setup))[1..] == schedule(without)
  }
}

// When and where each run ran. A result is left out, since it depends on its run's number.
fn schedule(outcome: Outcome) -> List<(Int?, List<Share>)> {
  outcome.runs.map(report => {
    (
      if report.last().fate is :finished(start, _, _) { some(start) } else { none },
      copy report.last().shares,
    )
  })
}
