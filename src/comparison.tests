import random
import ./drawn_cycles { draw_workload, report_on }
import ./placement { Policy }
import ./plain_cycle { plain_trial }
import ./reports
import ./simulation { healthy }

test "a comparison fails each cell in turn, on the same terms for both policies" (seed: u64) {
  var rng = random.new(seed)
  workload = draw_workload(edit rng)
  rerun = each(false, true)
  deadline = each(none, some(u32(rng.below(20))))
  (lag, pause) = (u32(rng.below(6)), u32(rng.below(3)))
  settings = Settings { lag, pause, rerun, deadline }
  no_failure = plain_trial(workload, settings, [])
  unhurried = plain_trial(workload, Settings { ..settings, deadline: none }, [])
  var halfway = match (unhurried.cautious.last_end, unhurried.sharing.last_end) {
    (some(cautious), some(sharing)) => min(cautious, sharing) / 2
    (some(only), none) | (none, some(only)) => only / 2
    (none, none) => 0
  }

  if deadline is some(last) { halfway = min(halfway, Int(last) / 2) }
  at = if rng.chance(0.3) { some(u32(rng.below(20))) } else { none }
  tick = at else u32(min(halfway, 4_294_967_295))
  actual = compare(workload, settings, at)
  expect actual.tick == tick and actual.no_failure == no_failure
  expect actual.by_failed_cell == List.filled_by(workload.cell_sizes.size, cell => {
    plain_trial(workload, settings, [Fault { cell, tick }])
  })
}

// Two deadlines can be set side by side only if the cells fail at the same tick under both.
test "a deadline that's met leaves the default tick alone, and a later one never brings it forward" (
  seed: u64,
) {
  var rng = random.new(seed)
  workload = draw_workload(edit rng)
  (lag, pause, rerun) = (u32(rng.below(6)), u32(rng.below(3)), rng.chance(0.5))
  settings = Settings { lag, pause, rerun }
  unhurried = compare(workload, settings, none)
  ends = Policy.all.map(policy => play(workload, healthy(policy)).end)
  var last_tick = 0
  for deadline in 0..=ends.sum() + 1 {
    tick = compare(workload, Settings { ..settings, deadline: u32(deadline) }, none).tick
    if ends.any(end => end <= deadline) { expect tick == unhurried.tick }
    expect tick >= last_tick
    last_tick = tick
  }
}

// Reads the reports as a user would, so it doesn't care why a run has no result.
fn average_missing_results(workload: Workload, setup: Setup, tick: Int) -> Text {
  cells = workload.cell_sizes.size
  var missing = 0
  for cell in 0..cells {
    report = report_on(workload, Setup { ..setup, faults: [Fault { cell, tick }] })
    missing += workload.runs.size - report.count(", result ")
  }

  hundredths = (200 * missing + cells) / (2 * cells)
  "{hundredths / 100}.{(hundredths % 100).zero_pad(2)}"
}

test "a comparison's average counts each run that `run` would show no result for" (seed: u64) {
  var rng = random.new(seed)
  workload = draw_workload(edit rng)
  (tick, lag, pause) = (u32(rng.below(20)), u32(rng.below(6)), u32(rng.below(3)))
  deadline = each(none, some(u32(rng.below(20))))
  settings = Settings { lag, pause, deadline }
  cautious = average_missing_results(workload, healthy(:cautious, settings), tick)
  sharing = average_missing_results(workload, healthy(:sharing, settings), tick)
  report = reports.contrast(workload, compare(workload, settings, tick))
  expect report.cut_text(" the average failure: ").1
    == "{cautious} with cautious placement, {sharing} with free sharing\n"
}
