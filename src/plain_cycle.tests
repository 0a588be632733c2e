// A slow, plain model of a whole cycle, written from README.md and NOTES.md. It steps through every
// tick, and works each answer out afresh from the list of runs. It has no masks, page tables,
// queues or running totals, and must never call the code that it checks.
import ./attempts as latest { Share, State }
import ./comparison { Trial }
import ./kernel { Recovery }
import ./models { mix }
import ./reruns { Reruns }
import ./simulation { Cause, Damage, Fault, Incident, Loss, Outcome, Settings, Setup, Tally }
import ./workloads { Workload }

// One attempt at a run.
pub data PlainAttempt {
  home: Int,
  reads: List<Int>,  // which attempt of each input, counting from 0
  state: State = :waiting,
  shares: List<Share> = [],
  start: Int = 0,
  end: Int = 0,
  ticks_done: Int = 0,
  loss: Loss? = none,
}

pub data PlainCycle {
  workload: Workload,
  setup: Setup,
  latest: List<PlainAttempt>,  // for each run
  earlier: List<List<PlainAttempt>>,
  now: Int = 0,
  is_cut_off: Bool = false,
  incidents: List<Incident> = [],
  damage: Map<Int, Damage> = Map(),  // for each cell that has gone bad
}

data Amount { cores: Int, pages: Int }

pub fn play_plainly(workload: Workload, setup: Setup) -> PlainCycle {
  latest = workload.runs.map(run => PlainAttempt { home: run.home, reads: run.inputs.map(_ => 0) })
  var cycle = PlainCycle { workload, setup, latest, earlier: List.filled(workload.runs.size, []) }
  deadline = setup.settings.deadline.map(tick => Int(tick)) else Int.max_value()
  cycle.setup.faults.retain(fault => fault.tick <= deadline)
  loop {
    cycle.finish_attempts()
    cycle.handle_faults()
    if cycle.now > deadline { break }
    while cycle.start_one() {}
    is_busy = cycle.latest.any(attempt => attempt.state is :running)
    has_unnoticed_fault = setup.faults.any(fault => {
      fault.tick <= cycle.now and cycle.live_cells().has(fault.cell)
    })

    if not is_busy and not has_unnoticed_fault { return cycle }
    if cycle.now == deadline { break }
    cycle.now += 1
  }

  // Nothing more runs, but each cell that has failed is noticed in its own time.
  while cycle.incidents.size < cycle.setup.faults.size {
    cycle.handle_faults()
    cycle.now += 1
  }

  PlainCycle { ..cycle, now: deadline, is_cut_off: true }
}

fn PlainCycle.run_ids(self) -> List<Int> { List.filled_by(@latest.size, run_id => run_id) }

fn PlainCycle.live_cells(self) -> List<Int> {
  List
    .filled_by(@workload.cell_sizes.size, cell => cell)
    .filter(cell => not @incidents.any(incident => incident.fault.cell == cell))
}

pub fn PlainCycle.attempts(self, run_id: Int) -> List<PlainAttempt> {
  @earlier[run_id] + [@latest[run_id]]
}

fn PlainCycle.depends_on(self, run_id: Int, cell: Int) -> Bool {
  @attempt_depends_on(run_id, @earlier[run_id].size, cell)
}

pub fn PlainCycle.attempt_depends_on(self, run_id: Int, number: Int, cell: Int) -> Bool {
  attempt = if number < @earlier[run_id].size { @earlier[run_id][number] } else { @latest[run_id] }
  for at, input in @workload.runs[run_id].inputs {
    if @attempt_depends_on(input, attempt.reads[at], cell) { return true }
  }

  attempt.home == cell or attempt.shares.any(share => share.cell == cell)
}

fn PlainCycle.finish_attempts(edit self) {
  for run_id, run in @workload.runs {
    edit attempt = @latest[run_id]
    if attempt.state is not :running { continue }
    attempt.ticks_done += 1
    if attempt.ticks_done == run.ticks { (attempt.state, attempt.end) = (:finished, @now) }
  }
}

// What an attempt has of a cell while it's in this state. Its result is the first page that it
// took.
fn PlainAttempt.holding(self, state: State, cell: Int) -> Amount {
  here = @shares.filter(share => share.cell == cell)
  match state {
    :running => Amount {
      cores: here.sum(share => Int(share.tasks)),
      pages: here.sum(share => Int(share.pages)),
    }
    :finished => Amount {
      cores: 0,
      pages: Int(@shares.first_where(share => share.pages > 0)?.cell == cell),
    }
    :waiting | :lost => Amount { cores: 0, pages: 0 }
  }
}

// What these cells have to spare, either now or once every running run has finished.
fn PlainCycle.spare(self, cells: [Int], when_idle: Bool) -> Amount {
  var spare = Amount { cores: 0, pages: 0 }
  for cell in cells {
    held = @latest.map(attempt => {
      attempt.holding(
        if when_idle and attempt.state is :running { :finished } else { attempt.state },
        cell,
      )
    })

    spare.cores += @workload.cell_sizes[cell].cores - held.sum(amount => amount.cores)
    spare.pages += @workload.cell_sizes[cell].pages - held.sum(amount => amount.pages)
  }

  spare
}

fn PlainCycle.need(self, run_id: Int) -> Amount {
  Amount { cores: @workload.runs[run_id].tasks, pages: @workload.runs[run_id].pages }
}

fn PlainCycle.missing(self, run_id: Int, cells: [Int], when_idle: Bool) -> Amount {
  (need, spare) = (@need(run_id), @spare(cells, when_idle))
  Amount { cores: max(need.cores - spare.cores, 0), pages: max(need.pages - spare.pages, 0) }
}

fn PlainCycle.fits(self, run_id: Int, cells: [Int], when_idle: Bool) -> Bool {
  @missing(run_id, cells, when_idle) == Amount { cores: 0, pages: 0 }
}

// The part of the wanted cores that a cell can give, plus the part of the pages, as a numerator
// that's exact.
fn PlainCycle.help(self, cell: Int, wanted: Amount, when_idle: Bool) -> Int {
  spare = @spare([cell], when_idle)
  min(spare.cores, wanted.cores) * max(wanted.pages, 1)
    + min(spare.pages, wanted.pages) * max(wanted.cores, 1)
}

fn PlainCycle.allowed_cells(self, run_id: Int) -> List<Int> {
  if @setup.policy is :sharing { return @live_cells() }
  patient = @gather(run_id, when_idle: true)
  if @fits(run_id, patient, when_idle: false)
      or not @fits(run_id, @live_cells(), when_idle: false) {
    return patient
  }

  prompt = @gather(run_id, when_idle: false)
  if prompt.size <= patient.size { prompt } else { patient }
}

fn PlainCycle.gather(self, run_id: Int, when_idle: Bool) -> List<Int> {
  var cells = @live_cells().filter(cell => @depends_on(run_id, cell))
  while not @fits(run_id, cells, when_idle) {
    missing = @missing(run_id, cells, when_idle)
    others = @live_cells().filter(cell => not cells.has(cell)).sorted_by(cell => {
      (-@help(cell, missing, when_idle), -@help(cell, @need(run_id), when_idle: false), cell)
    })

    cells.push(others[0])
  }

  for lender in reverse cells.filter(cell => not @depends_on(run_id, cell)).sorted() {
    rest = cells.filter(cell => cell != lender)
    if @fits(run_id, rest, when_idle: true) { cells = rest }
  }

  cells
}

fn PlainCycle.start_one(edit self) -> Bool {
  runs = @workload.runs
  ready = @run_ids().filter(run_id => {
    @latest[run_id].state is :waiting
      and runs[run_id].inputs.all(input => @latest[input].state is :finished)
      and @fits(run_id, @live_cells(), when_idle: true)
  })

  heads = ready.filter(
    run_id => not ready.any(other => other < run_id and @latest[other].home == @latest[run_id].home)
  )
  chosen = heads.first_where(run_id => @fits(run_id, [@latest[run_id].home], when_idle: false))
    else heads.first_where(run_id => @fits(run_id, @allowed_cells(run_id), when_idle: false))
    else return false
  @latest[chosen] = PlainAttempt {
    ..@latest[chosen],
    state: :running,
    shares: @divide(chosen),
    start: @now,
  }

  for cell in @damage.keys() {
    if @live_cells().has(cell) { @scribble(cell, chosen) }
  }

  true
}

fn PlainCycle.divide(self, run_id: Int) -> List<Share> {
  var asked = List<Int>(), shares = List<Share>()
  while not @fits(run_id, asked, when_idle: false) {
    missing = @missing(run_id, asked, when_idle: false)
    cell = @allowed_cells(run_id)
      .filter(other => not asked.has(other))
      .sorted_by(other => {
        (other != @latest[run_id].home, -@help(other, missing, when_idle: false), other)
      })[0]

    spare = @spare([cell], when_idle: false)
    (tasks, pages) = (u32(min(spare.cores, missing.cores)), u32(min(spare.pages, missing.pages)))
    if tasks + pages > 0 { shares.push(Share { cell, tasks, pages }) }
    asked.push(cell)
  }

  shares
}

fn PlainCycle.handle_faults(edit self) {
  for fault in @setup.faults.sorted_by(fault => fault.tick) {
    @corrupt()
    if @live_cells().has(fault.cell) and fault.tick + @setup.settings.lag <= @now {
      @recover(fault)
    }
  }
}

fn PlainCycle.corrupt(edit self) {
  for fault in copy @setup.faults {
    if fault.tick > @now or @damage.has(fault.cell) { continue }
    @damage[fault.cell] = Damage {}
    for run_id in @run_ids() { @scribble(fault.cell, run_id) }
  }
}

fn PlainAttempt.pages_in(self, cell: Int) -> Int { @holding(@state, cell).pages }
fn PlainAttempt.pages(self) -> Int { @shares.sum(share => @pages_in(share.cell)) }
fn PlainAttempt.is_hosted_by(self, cell: Int) -> Bool { @holding(:running, cell).cores > 0 }

fn PlainCycle.scribble(edit self, cell: Int, run_id: Int) {
  attempt = @latest[run_id]
  landed = if attempt.is_hosted_by(cell) { attempt.pages() } else { attempt.pages_in(cell) }
  @damage[cell].corrupted += landed
  @damage[cell].protected += attempt.pages() - landed
}

fn PlainCycle.recover(edit self, fault: Fault) {
  cell = fault.cell
  var recovery = Recovery { lost: @workload.cell_sizes[cell].pages }
  for run_id in @run_ids() {
    attempt = @latest[run_id]
    if attempt.state is :lost or not @depends_on(run_id, cell) { continue }
    elsewhere = attempt.pages() - attempt.pages_in(cell)
    if attempt.is_hosted_by(cell) {
      recovery.discarded += elsewhere
    } else {
      recovery.reclaimed += elsewhere
    }

    @latest[run_id].loss = Loss {
      cell,
      cause: @cause(run_id, cell),
      state_before: attempt.state,
      ticks_worked: attempt.ticks_done,
    }

    @latest[run_id].state = :lost
  }

  @incidents.push(Incident { fault, damage: @damage[cell], paused_at: @now, recovery })
  if @setup.settings.rerun and not @live_cells().is_empty() {
    reruns = @rerun(cell)
    @incidents[@incidents.size - 1].reruns = reruns
  }

  @now += @setup.settings.pause
}

fn PlainCycle.rerun(edit self, failed: Int) -> Reruns {
  new_home = @live_cells()
    .sorted_by(cell => {
      spare = @spare([cell], when_idle: false)
      (-spare.cores, -spare.pages, cell)
    })[0]

  lost = @run_ids().filter(run_id => @latest[run_id].state is :lost)
  has_mover = lost.any(run_id => @latest[run_id].home == failed)
  for run_id in lost { @earlier[run_id].push(@latest[run_id]) }
  for run_id in lost {
    @latest[run_id] = PlainAttempt {
      home: if @latest[run_id].home == failed { new_home } else { @latest[run_id].home },
      reads: @workload.runs[run_id].inputs.map(input => @earlier[input].size),
    }
  }

  Reruns { count: lost.size, new_home: if has_mover { some(new_home) } else { none } }
}

fn PlainCycle.cause(self, run_id: Int, cell: Int) -> Cause {
  run = @workload.runs[run_id]
  if @latest[run_id].home == cell { return :home }
  if @latest[run_id].is_hosted_by(cell) { return :hosted_tasks }
  if @latest[run_id].holding(:running, cell).pages > 0 { return :lent_pages }
  :input(run.inputs.filter(input => @depends_on(input, cell))[0])
}

pub fn plain_tally(workload: Workload, setup: Setup) -> Tally {
  plain = play_plainly(workload, setup)
  latest = plain.latest
  var wasted = 0
  for run_id, run in workload.runs {
    for attempt in plain.attempts(run_id) {
      if attempt.state is :lost { wasted += run.tasks * attempt.ticks_done }
    }
  }

  ends = latest.filter(attempt => attempt.state is :finished).map(attempt => attempt.end)
  lost =
    List.filled_by(latest.size, run_id => run_id).filter(run_id => latest[run_id].state is :lost)
  unfinished = latest.count(attempt => attempt.state is :waiting | :running)
  Tally {
    finished: ends.size,
    unstarted: if plain.is_cut_off { 0 } else { unfinished },
    missed: if plain.is_cut_off { unfinished } else { 0 },
    lost: lost.size,
    lost_tasks: lost.sum(run_id => Int(workload.runs[run_id].tasks)),
    last_end: ends.max(),
    rerun: plain.earlier.count(attempts => not attempts.is_empty()),
    wasted,
    cycle_end: plain.now,
  }
}

pub fn plain_trial(workload: Workload, settings: Settings, faults: [Fault]) -> Trial {
  Trial {
    cautious: plain_tally(workload, Setup { policy: :cautious, faults, settings }),
    sharing: plain_tally(workload, Setup { policy: :sharing, faults, settings }),
  }
}

pub fn without_late_faults(workload: Workload, setup: Setup) -> Setup {
  end = play_plainly(workload, setup).now
  Setup { ..setup, faults: setup.faults.filter(fault => fault.tick <= end) }
}

// What each run works out on a perfect machine. `mix` is the river model's, and isn't checked here.
pub fn plain_results(workload: Workload) -> List<u32> {
  var results = List<u32>()
  for run_id, run in workload.runs {
    var seed = u32(run_id), checksum = u32(0)
    for input in run.inputs { seed = mix(seed, results[input]) }
    for page in 0..run.pages { checksum = mix(checksum, mix(seed, u32(page))) }
    results.push(checksum)
  }

  results
}

// What a run depends on by the spec's words, going by where an outcome says that each run was.
pub fn plain_depends_on(workload: Workload, outcome: Outcome, run_id: Int, cell: Int) -> Bool {
  workload.runs[run_id].home == cell
    or outcome.runs[run_id].last().shares.any(share => share.cell == cell)
    or workload.runs[run_id].inputs.any(input => plain_depends_on(workload, outcome, input, cell))
}
