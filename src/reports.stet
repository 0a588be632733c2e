// Puts a simulation's outcome into words.
import unicode
import ./attempts { Share }
import ./comparison { Comparison, Trial }
import ./masks { Mask }
import ./placement { Policy }
import ./reruns { Reruns }
import ./simulation { AttemptReport, Fault, Incident, Loss, Outcome, Setup, Tally, Tick }
import ./workloads { Workload }

// In terminal columns. A wider entry in `run`'s table doesn't widen its column.
const max_column_width = 60

pub fn describe(workload: Workload, setup: Setup, outcome: Outcome) -> Text {
  var rows: List<List<Text>> = [["run", "tasks/pages", "depends on", "outcome"]]
  for run_id, run in outcome.runs {
    for at, attempt in run.attempts { rows.push(attempt_row(workload, run_id, at + 1, attempt)) }
  }

  var text = "With {setup.policy.title}\n\n"
  for incident in outcome.incidents { text.add(incident_text(workload, setup, incident)) }
  for fault in outcome.late_faults { text.add(late_fault_text(workload, fault, outcome.end)) }
  text.add("{attempts_table(rows)}\n{summary(workload, setup, outcome)}")
  text
}

// An entry that's too wide for its column pushes the rest of its own row to the right.
fn attempts_table(rows: [List<Text>]) -> Text {
  var widths = List.filled(rows[0].size - 1, 0)  // The last column isn't padded.
  for row in rows {
    for column, edit widest in widths {
      width = unicode.display_width(row[column])
      if width <= max_column_width { widest = max(widest, width) }
    }
  }

  var text = ""
  for row in rows {
    for column, width in widths { text.add("{unicode.pad_end(row[column], width)}  ") }
    text.add("{row[widths.size]}\n")
  }

  text
}

fn attempt_row(workload: Workload, run_id: Int, number: Int, attempt: AttemptReport) -> List<Text> {
  name = workload.runs[run_id].name
  [
    if number == 1 { name } else { "{name} #{number}" },
    placement_text(workload, attempt.shares),
    cell_names(workload, attempt.depends_on),
    fate_text(workload, attempt),
  ]
}

fn incident_text(workload: Workload, setup: Setup, incident: Incident) -> Text {
  Incident { fault, damage, paused_at, recovery, reruns } = incident
  rerun_line = if setup.settings.rerun { reruns_text(workload, fault, reruns) } else { "" }
  """
    {workload.cell_names[fault.cell]} failed at tick {fault.tick}. The others paused from {paused_at} to {paused_at + setup.settings.pause}.
      Wild writes to pages in use: {damage.corrupted} landed, {damage.protected} stopped by the firewall
      Pages: {recovery.lost} lost with the cell, {recovery.discarded} discarded as suspect, {recovery.reclaimed} reclaimed from lost runs
    {rerun_line}

    """
}

fn reruns_text(workload: Workload, fault: Fault, reruns: Reruns) -> Text {
  names = workload.cell_names
  var text = "  To run again: {reruns.count}"
  if reruns.new_home is some(home) {
    text.add(", with {names[fault.cell]}'s runs moving to {names[home]}")
  }

  text + "\n"
}

fn late_fault_text(workload: Workload, fault: Fault, end: Tick) -> Text {
  cell = workload.cell_names[fault.cell]
  "{cell} was to fail at tick {fault.tick}, but the cycle ended at {end}.\n\n"
}

fn placement_text(workload: Workload, shares: [Share]) -> Text {
  if shares.is_empty() { return "-" }
  shares.map(share => "{workload.cell_names[share.cell]} {share.tasks}/{share.pages}").join(", ")
}

fn cell_names(workload: Workload, cells: Mask) -> Text {
  cells.cells().map(cell => workload.cell_names[cell]).join(" ")
}

fn fate_text(workload: Workload, attempt: AttemptReport) -> Text {
  match attempt.fate {
    :finished(start, end, checksum) => "ran from {start} to {end}, result {checksum.hex(8)}"
    :lost(loss) => loss_text(workload, loss)
    :no_room => "never started: the machine has no room for it"
    :no_input(input) => "never started: it reads {workload.runs[input].name}"
    :missed_running => "missed the deadline while running"
    :missed_waiting => "missed the deadline while waiting"
  }
}

fn loss_text(workload: Workload, loss: Loss) -> Text {
  cell = workload.cell_names[loss.cell]
  when = match loss.state_before {
    :waiting => "while waiting"
    :running => "while running"
    :finished => "after finishing"
    :lost => panic("an attempt is lost only once")
  }

  why = match loss.cause {
    :home => "{cell} is its home"
    :hosted_tasks => "it had tasks on {cell}"
    :lent_pages => "it borrowed pages from {cell}"
    :input(input) => "it reads {workload.runs[input].name}"
  }

  "LOST {when}: {why}"
}

fn summary(workload: Workload, setup: Setup, outcome: Outcome) -> Text {
  tally = outcome.tally(workload)
  ledger = outcome.ledger
  tasks = workload.runs.sum(run => Int(run.tasks))
  pages = workload.total_pages()
  var text = "Runs:  {tally.survivors()} of {workload.runs.size} survived"
  if tally.unstarted > 0 { text.add(", but {tally.unstarted} never started") }
  if tally.missed > 0 { text.add(", but {tally.missed} missed the deadline") }
  if tally.last_end is some(tick) { text.add(", and the last finished at tick {tick}") }
  text.add("\nTasks: {tasks - tally.lost_tasks} of {tasks} survived\n")
  if setup.settings.rerun {
    text.add("Rerun: {tally.rerun} of {workload.runs.size}, ")
    text.add("with {tally.wasted} core-ticks thrown away\n")
  }

  text.add("Pages: {ledger.owned} owned + {ledger.free} free + {ledger.lost} lost = {pages}\n")
  text
}

pub fn contrast(workload: Workload, comparison: Comparison) -> Text {
  var rows: List<List<Text>> = [["failed cell", Policy.cautious.title, Policy.sharing.title]]
  rows.push(trial_row(workload, "(none)", comparison.no_failure))
  trials = comparison.by_failed_cell
  for cell, trial in trials {
    rows.push(trial_row(workload, workload.cell_names[cell], trial))
  }

  var text = "Each cell fails in turn, at tick {comparison.tick}.\n\n"
  text.add("{unicode.format_table(rows, [])}\n")
  text.add(figure_line("Runs with no result after the average failure", trials, tallies => {
    average(tallies.map(tally => i128(tally.without_result())))
  }))

  if comparison.rerun { text.add(cost_lines(trials)) }
  text
}

fn cost_lines(trials: [Trial]) -> Text {
  wasted = figure_line("Core-ticks thrown away by the average failure", trials, tallies => {
    average(tallies.map(tally => tally.wasted))
  })

  average_end = figure_line("End of the cycle after the average failure", trials, tallies => {
    average(tallies.map(tally => i128(tally.cycle_end)))
  })

  latest_end = figure_line("Latest end of the cycle after a failure", trials, tallies => {
    "{tallies.map(tally => tally.cycle_end).max() else panic("a machine has a cell")}"
  })

  wasted + average_end + latest_end
}

fn figure_line(label: Str, trials: [Trial], figure: fn([Tally]) -> Text) -> Text {
  cautious = figure(trials.map(trial => trial.cautious))
  sharing = figure(trials.map(trial => trial.sharing))
  "{label}: {cautious} with cautious placement, {sharing} with free sharing\n"
}

fn trial_row(workload: Workload, label: Str, trial: Trial) -> List<Text> {
  [label, tally_text(workload, trial.cautious), tally_text(workload, trial.sharing)]
}

fn tally_text(workload: Workload, tally: Tally) -> Text {
  total = "{workload.runs.size}"
  var text = "{"{tally.survivors()}".pad_start(total.size)} of {total} survive"
  if tally.unstarted > 0 { text.add(" ({tally.unstarted} never started)") }
  if tally.missed > 0 { text.add(" ({tally.missed} missed the deadline)") }
  if tally.last_end is some(tick) { text.add(", done at {tick}") }
  if tally.rerun > 0 { text.add(", {tally.rerun} rerun") }
  text
}

// It's exact to two places, with a half rounded up.
fn average(amounts: [i128]) -> Text {
  hundredths =
    (amounts.sum() * 100).div_round(amounts.size, :half_up) else panic("a machine has a cell")
  "{hundredths / 100}.{Int(hundredths % 100).zero_pad(2)}"
}
