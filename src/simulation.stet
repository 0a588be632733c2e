// Plays one forecast cycle on the kernel. The clock jumps from each event to the next.
import cli
import ./attempts { Attempt, AttemptId, RunId, Share, State, survivor_is_independent }
import ./banks { Word }
import ./kernel { Kernel, Recovery, result_page }
import ./masks { Cell, Mask }
import ./memory { Ledger }
import ./models
import ./placement { Policy }
import ./reruns { Reruns, has_no_cell_left, rerun_lost }
import ./scheduler { Scheduler, is_machine_of, is_true_to }
import ./workloads { Workload }

pub type Tick = Int

pub data Fault { cell: Cell, tick: Tick }

// The options that every cycle of one command shares. main reads them straight from the command
// line, so these are its defaults, and the comments beside them are its help.
pub data Settings {
  lag: u32 = 3,           // how long a faulty cell does harm before it's noticed
  pause: u32 = 2,         // how long the survivors pause to recover
  rerun: Bool = false,    // run each lost forecast again, and say what that costs
  deadline: u32? = none,  // cut the cycle off at this tick, and say which forecasts are ready
}

pub Settings is cli.Cli {
  lag as "--lag TICKS", pause as "--pause TICKS", deadline as "--deadline TICK"
}

// One cycle to play. A cell can fail only once.
pub data Setup { policy: Policy, faults: List<Fault>, settings: Settings }

fn Setup.is_in_time(self, tick: Tick) -> Bool { @capped(tick) == tick }

// The tick itself, or the deadline if that's sooner.
fn Setup.capped(self, tick: Tick) -> Tick {
  if @settings.deadline is some(deadline) { min(tick, Int(deadline)) } else { tick }
}

// The closest tie between a lost attempt and the cell that failed.
pub type Cause = home | hosted_tasks | lent_pages | input(RunId)

pub data Loss { cell: Cell, cause: Cause, state_before: State, ticks_worked: Int }

pub type Fate =
  | finished(start: Tick, end: Tick, checksum: Word)
  | lost(Loss)
  | no_room          // It's alive, but the machine can't hold it.
  | no_input(RunId)  // It's alive, but this input could never start.
  | missed_running   // It's alive, and the deadline came before it finished.
  | missed_waiting   // It's alive, and the deadline came before it started.

pub data AttemptReport { fate: Fate, shares: List<Share>, depends_on: Mask }

// Every attempt at one run, in order. There's at least one, and all but the last were lost.
pub data RunReport { attempts: List<AttemptReport> }

pub fn RunReport.last(self) -> read AttemptReport { @attempts[@attempts.size - 1] }

// How many pages in use a faulty cell overwrote, and from how many the firewall kept it.
pub data Damage { corrupted: Size = 0, protected: Size = 0 }

pub data Incident {
  fault: Fault,
  damage: Damage,
  paused_at: Tick,
  recovery: Recovery,
  reruns: Reruns = Reruns {},
}

pub data Outcome {
  runs: List<RunReport>,  // in the workload's order
  incidents: List<Incident>,
  end: Tick,
  late_faults: List<Fault>,  // These were set for after the end, so they didn't happen.
  ledger: Ledger,
}

pub data Tally {
  finished: Size = 0,
  unstarted: Size = 0,
  missed: Size = 0,  // A cycle that's cut off has these in place of unstarted runs.
  lost: Size = 0,
  lost_tasks: Int = 0,
  last_end: Tick? = none,  // when the last survivor finished, if any did
  rerun: Size = 0,  // how many runs had more than one attempt
  wasted: i128 = 0,  // the core-ticks of all lost attempts, each of which can have nearly 2^64
  cycle_end: Tick,
}

pub fn Tally.survivors(self) -> Int { @finished + @unstarted + @missed }
pub fn Tally.without_result(self) -> Int { @lost + @unstarted + @missed }

// A run's fate is that of its last attempt.
pub fn Outcome.tally(self, workload: Workload) -> Tally {
  var tally = Tally { cycle_end: @end }
  for run_id, run in @runs {
    tasks = workload.runs[run_id].tasks
    if run.attempts.size > 1 { tally.rerun += 1 }
    tally.wasted += i128(tasks) * run.attempts.sum(attempt => attempt.ticks_lost())
    match run.last().fate {
      :finished(_, end, _) => {
        tally.finished += 1
        tally.last_end = max(end, tally.last_end else end)
      }
      :lost(_) => {
        tally.lost += 1
        tally.lost_tasks += tasks
      }
      :no_room | :no_input(_) => tally.unstarted += 1
      :missed_running | :missed_waiting => tally.missed += 1
    }
  }

  tally
}

fn AttemptReport.ticks_lost(self) -> Int {
  if @fate is :lost(loss) { loss.ticks_worked } else { 0 }
}

data Ending { tick: Tick, id: AttemptId }

fn is_sooner(a: Ending, b: Ending) -> Bool { (a.tick, a.id) < (b.tick, b.id) }

// What the kernel doesn't keep about an attempt. A tick is 0 until it has come.
data AttemptLog { start: Tick = 0, end: Tick = 0, loss: Loss? = none }

// A cell that has gone bad, though the kernel doesn't know it yet.
data Rogue { fault: Fault, damage: Damage }

type Simulation {
  workload: read Workload,
  setup: read Setup,
  kernel: Kernel,
  scheduler: Scheduler,
  now: Tick = 0,
  endings: Heap<Ending> = Heap(),
  logs: List<AttemptLog>,  // for each of the kernel's attempts

  // A fault moves through these three. All of them are in order of time.
  coming_faults: List<Fault>,
  rogues: List<Rogue> = [],
  incidents: List<Incident> = [],
}
  claim @scheduler.agrees_with(@kernel) and is_machine_of(@kernel, @workload)
  claim @scheduler.policy == @setup.policy
  claim are_accounted_for(@kernel, @rogues)
  claim if @setup.settings.rerun { has_no_cell_left(@kernel) or @kernel.table.has_no_lost_run() }

  // No fault is dropped, made up or early, and a cell has failed only if an incident says so.
  claim every fault in @setup.faults {
    @coming_faults.has(fault)
      or (any rogue in @rogues { rogue.fault == fault })
      or any incident in @incidents { incident.fault == fault }
  }

  claim every fault in @coming_faults { @setup.faults.has(fault) }
  claim every at, fault in @coming_faults {
    every earlier in 0..at { @coming_faults[earlier].tick <= fault.tick }
  }

  claim every rogue in @rogues { @setup.is_due(rogue.fault, @now) }
  claim every incident in @incidents { @setup.is_due(incident.fault, @now) }
  claim every cell: Cell {
    @kernel.table.failed.has(cell) == any incident in @incidents { incident.fault.cell == cell }
  }

  // No attempt starts or finishes after the deadline.
  claim every log in @logs { @setup.allows(log.start) and @setup.allows(log.end) }

spec fn Setup.is_due(self, fault: Fault, now: Tick) -> Bool {
  @faults.has(fault) and fault.tick <= now and @allows(fault.tick)
}

spec fn Setup.allows(self, tick: Int) -> Bool {
  if @settings.deadline is some(deadline) { tick <= deadline }
}

// Each cell that has written wildly has been recovered from, or has its alarm still to come.
spec fn are_accounted_for(kernel: Kernel, rogues: [Rogue]) -> Bool {
  every cell: Cell {
    if kernel.rogues.has(cell) {
      kernel.table.failed.has(cell) or any rogue in rogues { rogue.fault.cell == cell }
    }
  }
}

// A result was made in time, and a run misses the deadline only in a cycle that lasted until then.
spec fn is_true_to_deadline(fate: Fate, setup: Setup, cycle_end: Tick) -> Bool {
  match fate {
    :finished(start, end, _) => setup.allows(start) and setup.allows(end)
    :missed_running | :missed_waiting =>
      setup.settings.deadline is some(deadline) and cycle_end == deadline
    :lost(_) | :no_room | :no_input(_) => true
  }
}

spec fn survives(run: RunReport) -> Bool {
  run.attempts.last() is some(last) and last.fate is not :lost(_)
}

spec fn every_attempt(runs: [RunReport], holds: fn(AttemptReport) -> Bool) -> Bool {
  every run in runs {
    every attempt in run.attempts { holds(attempt) }
  }
}

pub fn play(workload: Workload, setup: Setup) -> Outcome {
  claim before Kernel.start(before_start, id, shares) {
    is_true_to(setup.policy, workload, before_start, id, shares)
  }

  // The faults that were set for the end or earlier are the incidents, and the rest are late.
  claim every fault: Fault {
    (any incident in result.incidents { incident.fault == fault })
      == (setup.faults.has(fault) and fault.tick <= result.end)
  }

  claim every fault: Fault {
    result.late_faults.has(fault) == (setup.faults.has(fault) and fault.tick > result.end)
  }

  // With reruns, a center is left with a lost forecast only if its whole machine has failed.
  claim if setup.settings.rerun and (any run in result.runs { not survives(run) }) {
    every cell in 0..workload.cell_sizes.size {
      any incident in result.incidents { incident.fault.cell == cell }
    }
  }

  // The cycle ends by its deadline, and no result that it delivers is late.
  claim setup.allows(result.end)
  claim every_attempt(result.runs, attempt => is_true_to_deadline(attempt.fate, setup, result.end))

  // Even at a deadline, an attempt is lost if it depends on a cell that was to fail by the end.
  claim every_attempt(result.runs, attempt => every fault in setup.faults {
    if fault.tick <= result.end and attempt.depends_on.has(fault.cell) { attempt.fate is :lost(_) }
  })

  var kernel = Kernel.new(workload.cell_sizes)
  scheduler = Scheduler.new(setup.policy, workload, edit kernel)
  var simulation = Simulation {
    workload,
    setup,
    kernel,
    scheduler,
    logs: List.filled(workload.runs.size, AttemptLog {}),
    coming_faults: setup.faults.sorted_by(fault => fault.tick),
  }

  // The clock may pass the deadline, but only to recover from the cells that had failed by then.
  // Until that's done, nobody knows which of the results they corrupted.
  loop {
    if not simulation.is_cut_off() { simulation.finish_attempts() }
    simulation.handle_faults()
    if not simulation.is_cut_off() { simulation.start_attempts() }
    simulation.advance_to(simulation.next_event() else break)
  }

  simulation.outcome()
}

fn Simulation.is_cut_off(self) -> Bool { not @setup.is_in_time(@now) }

// The attempts work until the deadline, and no later.
fn Simulation.advance_to(edit self, tick: Tick) {
  require tick > @now

  @now = max(@now, @setup.capped(tick))
  if tick > @now { @stand_still(tick - @now) }
}

// Lets time pass while the survivors make no progress.
fn Simulation.stand_still(edit self, ticks: Int) {
  proved require ticks >= 0

  @now += ticks
  survivors = @endings.unordered().filter(ending => @logs[ending.id].loss is none)
  @endings =
    Heap.of(survivors.map(ending => Ending { ..ending, tick: ending.tick + ticks }), is_sooner)
}

// The cycle ends once nothing is running and no faulty cell is unnoticed. A fault that's still to
// come doesn't keep it going.
fn Simulation.next_event(self) -> Tick? {
  if @is_cut_off() { return @next_alarm() }
  if @endings.is_empty() and @rogues.is_empty() { return none }
  [@endings.peek()?.tick, @next_fault(), @next_alarm()].filter_map(tick => tick).min()
}

// A fault that's set for after the deadline never comes.
fn Simulation.next_fault(self) -> Tick? {
  tick = (try @coming_faults.first()).tick
  if @setup.is_in_time(tick) { tick } else { none }
}

fn Simulation.next_alarm(self) -> Tick? { (try @rogues.first()).fault.tick + @setup.settings.lag }

fn Simulation.start_attempts(edit self) {
  proved require @setup.allows(@now)
  claim @now == old @now and @coming_faults == old @coming_faults

  for id in @scheduler.start_attempts(@workload, edit @kernel) {
    models.begin(edit @kernel, id)
    for edit rogue in @rogues { rogue.scribble(edit @kernel, id) }
    @logs[id].start = @now
    @endings.push(
      Ending { tick: @now + @workload.runs[@kernel.table.attempts[id].run_id].ticks, id },
      is_sooner,
    )
  }
}

fn Simulation.finish_attempts(edit self) {
  proved require @setup.allows(@now)
  claim @now == old @now

  while @endings.peek() is some(ending) and ending.tick <= @now {
    @endings.pop(is_sooner)
    models.conclude(edit @kernel, ending.id)
    @kernel.finish(ending.id)
    @scheduler.note_finished(@kernel, ending.id)
    @logs[ending.id].end = @now
  }
}

// A recovery takes time, so more may be due by the end of one.
fn Simulation.handle_faults(edit self) {
  claim every fault in @coming_faults { not @setup.is_due(fault, @now) }

  loop {
    if @next_fault() is some(tick) and tick <= @now {
      @go_bad()
    } else if @next_alarm() is some(tick) and tick <= @now {
      @recover()
    } else {
      return
    }
  }
}

// Lets the next fault happen.
fn Simulation.go_bad(edit self) {
  proved require @next_fault() is some(tick) and tick <= @now

  fault = @coming_faults.remove(0)
  var rogue = Rogue { fault, damage: Damage {} }
  for id in 0..@kernel.table.attempts.size {
    invariant rogue.fault == fault and are_accounted_for(@kernel, @rogues + [rogue])

    rogue.scribble(edit @kernel, AttemptId(id))
  }

  @rogues.push(rogue)
}

// The worst that a faulty cell can do: it tries to overwrite every page of an attempt, wherever it
// is.
fn Rogue.scribble(edit self, edit kernel: Kernel, id: AttemptId) {
  claim kernel.table == old kernel.table and kernel.memory.tables == old kernel.memory.tables
  claim @fault == old @fault
  claim kernel.rogues == old kernel.rogues or kernel.rogues == (old kernel.rogues).plus(@fault.cell)

  for index in 0..kernel.memory.tables[id].size {
    garbage = models.mix(0xdead_0000 + Word(@fault.cell), Word(index))
    landed = kernel.wild_write(@fault.cell, kernel.memory.tables[id][index], garbage)
    if landed { @damage.corrupted += 1 } else { @damage.protected += 1 }
  }
}

// Recovers from the cell that went bad first.
fn Simulation.recover(edit self) {
  rogue = @rogues.remove(0)
  cell = rogue.fault.cell
  states_before = @kernel.table.attempts.map(attempt => attempt.state)
  recovery = @kernel.recover(cell)
  @scheduler.note_recovery(@workload, @kernel)
  reruns = if @setup.settings.rerun { rerun_lost(edit @kernel) } else { Reruns {} }
  @scheduler.note_submitted(@kernel)

  // The faulty cell is now known to have failed, and the others are still to be noticed.
  prove are_accounted_for(@kernel, @rogues)
  @logs.grow_to(@kernel.table.attempts.size, AttemptLog {})
  @incidents.push(Incident {
    fault: rogue.fault,
    damage: rogue.damage,
    paused_at: @now,
    recovery,
    reruns,
  })

  @record_losses(cell, states_before)
  @stand_still(@setup.settings.pause)
}

// Standing still puts off an attempt's ending, so the ticks that it has left are all work.
fn Simulation.record_losses(edit self, cell: Cell, states_before: [State]) {
  var ticks_left = List.filled(states_before.size, 0)
  for ending in @endings.unordered() { ticks_left[ending.id] = ending.tick - @now }
  attempts = @kernel.table.attempts
  for id, state_before in states_before {
    if state_before is :lost or attempts[id].state is not :lost { continue }
    ticks = @workload.runs[attempts[id].run_id].ticks
    ticks_worked = if state_before is :waiting { 0 } else { ticks - ticks_left[id] }
    @logs[id].loss = Loss {
      cell,
      cause: cause_of_loss(attempts, id, cell),
      state_before,
      ticks_worked,
    }
  }
}

fn cause_of_loss(attempts: [Attempt], id: Int, cell: Cell) -> Cause {
  attempt = attempts[id]
  if attempt.home == cell { return :home }
  if attempt.shares.first_where(share => share.cell == cell) is some(share) {
    return if share.tasks > 0 { :hosted_tasks } else { :lent_pages }
  }

  input = attempt.inputs.first_where(input => attempts[input].state is :lost)
    else panic("an attempt that didn't use the cell is lost only through an input")
  :input(attempts[input].run_id)
}

fn Simulation.outcome(self) -> Outcome {
  // Nothing is reported until every cell that wrote wildly has been recovered from.
  proved require are_accounted_for(@kernel, [])

  // The kernel has recovered from each cell that was to fail by the end, and from no other.
  proved require every cell: Cell {
    @kernel.table.failed.has(cell)
      == any fault in @setup.faults { fault.cell == cell and @setup.is_due(fault, @now) }
  }

  claim result.incidents == @incidents
    and result.late_faults == @coming_faults
    and result.end == @setup.capped(@now)
  claim every_attempt(result.runs, attempt => @is_sound(attempt))
  claim if @kernel.table.has_no_lost_run() {
    every run in result.runs { survives(run) }
  }

  masks = @kernel.table.trace()
  prove every id, attempt in @kernel.table.attempts {
    every cell: Cell {
      if attempt.state is not :lost and @kernel.table.failed.has(cell) { not masks[id].has(cell) }
    }
  } by {
    survivor_is_independent(@kernel.table, id, cell)
  }

  var runs = List.filled(@kernel.table.latest.size, RunReport { attempts: [] })
  for id, attempt in @kernel.table.attempts {
    invariant runs.size == @kernel.table.latest.size
    invariant every_attempt(runs, report => @is_sound(report))
    invariant every run_id, last in @kernel.table.latest {
      if last < id and @kernel.table.attempts[last].state is not :lost { survives(runs[run_id]) }
    }

    runs[attempt.run_id].attempts.push(@report(AttemptId(id), masks[id]))
  }

  Outcome {
    runs,
    incidents: @incidents,
    end: @setup.capped(@now),
    late_faults: @coming_faults,
    ledger: @kernel.memory.ledger(),
  }
}

// The attempt kept to the deadline, and if it depends on a failed cell then it was lost.
spec fn Simulation.is_sound(self, report: AttemptReport) -> Bool {
  is_true_to_deadline(report.fate, @setup, @setup.capped(@now))
    and (report.fate is :lost(_) or not report.depends_on.overlaps(@kernel.table.failed))
}

fn Simulation.report(self, id: AttemptId, depends_on: Mask) -> AttemptReport {
  claim id < @kernel.table.attempts.size
    and (result.fate is :lost(_)) == (@kernel.table.attempts[id].state is :lost)
  claim result.depends_on == depends_on
  claim is_true_to_deadline(result.fate, @setup, @setup.capped(@now))

  AttemptReport { fate: @fate(id), shares: @kernel.table.attempts[id].shares, depends_on }
}

fn Simulation.fate(self, id: AttemptId) -> Fate {
  attempts = @kernel.table.attempts
  match attempts[id].state {
    :finished => :finished(@logs[id].start, @logs[id].end, @kernel.read(id, result_page))
    :running if @is_cut_off() => :missed_running
    :waiting if @is_cut_off() => :missed_waiting
    :waiting => match attempts[id].inputs.first_where(input => attempts[input].state is :waiting) {
      some(input) => :no_input(attempts[input].run_id)
      none => :no_room
    }
    :lost => :lost(@logs[id].loss else panic("each loss is recorded at its recovery"))
    :running => panic("until its deadline, the cycle goes on while anything is running")
  }
}
