// Draws the small cycles that the generated tests play.
import random
import ./kernel { CellSize }
import ./placement { Policy }
import ./reports
import ./simulation { Fault, Settings, Setup, play }
import ./workloads { Run, Workload }

// What a cycle has besides its failures. One with a deadline may have reruns too.
pub type Extras = nothing | reruns | deadline

pub fn draw_cycles(seed: u64, policy: Policy, extras: Extras) -> List<(Workload, Setup)> {
  var rng = random.new(seed)
  List.filled_by(10, _ => {
    workload = draw_workload(edit rng)
    (workload, draw_setup(edit rng, policy, extras, workload.cell_sizes.size))
  })
}

// Small enough that runs have to wait and borrow, and now and then don't fit.
pub fn draw_workload(edit rng: random.Rng) -> Workload {
  cell_count = rng.between(1, 6)
  var workload = Workload { cell_names: [], cell_sizes: [], runs: [] }
  for cell in 0..cell_count {
    workload.cell_names.push("c{cell}")
    workload.cell_sizes.push(CellSize {
      cores: u32(rng.between(1, 4)),
      pages: u32(rng.between(1, 12)),
    })
  }

  for run_id in 0..rng.between(0, 14) {
    var inputs = List<u32>()
    for _ in 0..min(run_id, rng.below(3)) { inputs.push(u32(rng.below(run_id))) }
    workload.runs.push(Run {
      name: "r{run_id}",
      home: rng.below(cell_count),
      tasks: u32(rng.between(1, 4)),
      pages: u32(rng.between(1, 9)),
      ticks: u32(rng.between(1, 6)),
      inputs,
    })
  }

  workload
}

fn draw_setup(edit rng: random.Rng, policy: Policy, extras: Extras, cell_count: Size) -> Setup {
  var faults = List<Fault>()
  for cell in 0..cell_count {
    if rng.chance(0.5) { faults.push(Fault { cell, tick: rng.below(20) }) }
  }

  timing = Settings { lag: u32(rng.below(6)), pause: u32(rng.below(3)) }
  settings = match extras {
    :nothing => timing
    :reruns => Settings { ..timing, rerun: true }
    :deadline => Settings { ..timing, rerun: rng.chance(0.5), deadline: u32(rng.below(25)) }
  }

  Setup { policy, faults, settings }
}

pub fn report_on(workload: Workload, setup: Setup) -> Text {
  reports.describe(workload, setup, play(workload, setup))
}
