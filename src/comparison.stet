// Sets the two policies side by side, by failing each cell in turn under both.
import parallel
import ./simulation { Fault, Settings, Setup, Tally, play }
import ./workloads { Workload }

pub data Trial { cautious: Tally, sharing: Tally }

pub data Comparison { tick: u32, rerun: Bool, no_failure: Trial, by_failed_cell: List<Trial> }

// With no tick, the cells fail halfway through the shorter cycle, when both policies are at work.
pub fn compare(workload: Workload, settings: Settings, tick: u32?) -> Comparison {
  no_failure = try_both(workload, settings, [[]])[0]
  fault_tick = tick else { halfway(no_failure) }
  var cases = List<List<Fault>>()
  for cell in 0..workload.cell_sizes.size { cases.push([Fault { cell, tick: fault_tick }]) }
  by_failed_cell = try_both(workload, settings, cases)
  Comparison { tick: fault_tick, rerun: settings.rerun, no_failure, by_failed_cell }
}

// With no failure, a cycle ends at its last finish or at the deadline, whichever is earlier. So
// there's no need to play it again without the deadline. --at and --fail take only a u32.
fn halfway(no_failure: Trial) -> u32 {
  shorter = min(no_failure.cautious.cycle_end, no_failure.sharing.cycle_end)
  u32(min(shorter / 2, Int(u32.max_value())))
}

// Each cycle has its own machine, so they're played on all of the real one's cores.
fn try_both(workload: Workload, settings: Settings, cases: [List<Fault>]) -> List<Trial> {
  var setups = List<Setup>()
  for faults in cases {
    setups.push(Setup { policy: :cautious, faults, settings })
    setups.push(Setup { policy: :sharing, faults, settings })
  }

  tallies = parallel.map(setups, setup => play(workload, setup).tally(workload))
  List.filled_by(cases.size, at => Trial {
    cautious: tallies[2 * at],
    sharing: tallies[2 * at + 1],
  })
}
