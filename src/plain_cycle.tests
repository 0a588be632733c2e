// A slow, plain model of a whole cycle, written from README.md and NOTES.md. It steps through every
// tick, and works each answer out afresh from the list of runs. It has no masks, page tables,
// queues or running totals, and must never call the code that it checks.
import ./comparison { Trial }
import ./kernel { Recovery }
import ./models { mix }
import ./attempts as runs { Share, State }
import ./scheduler { Reruns }
import ./simulation { Cause, Damage, Fault, Incident, Loss, Outcome, Setup, Tally }
import ./workloads { Workload }

// One attempt at a run.
pub data PlainRun {
  home: Int,
  reads: List<Int>,  // which attempt of each input, counting from 0
  state: State = :waiting,
  shares: List<Share> = [],
  start: Int = 0,
  end: Int = 0,
  ticks_done: Int = 0,
  loss: Loss? = none,
}

pub data PlainCycle {
  workload: Workload,
  setup: Setup,
  runs: List<PlainRun>,  // the latest attempts
  earlier: List<List<PlainRun>>,
  now: Int = 0,
  is_cut_off: Bool = false,
  incidents: List<Incident> = [],
  damage: Map<Int, Damage> = Map(),  // for each cell that has gone bad
}

data Amount { cores: Int, pages: Int }

pub fn play_plainly(workload: Workload, setup: Setup) -> PlainCycle {
  runs = workload.jobs.map(job => PlainRun { home: job.home, reads: job.inputs.map(_ => 0) })
  var cycle = PlainCycle { workload, setup, runs, earlier: List.filled(workload.jobs.size, []) }
  deadline = setup.deadline.map(tick => Int(tick)) else Int.max_value()
  cycle.setup.faults.retain(fault => fault.tick <= deadline)
  loop {
    cycle.finish_runs()
    cycle.handle_faults()
    if cycle.now > deadline { break }
    while cycle.start_one() {}
    is_busy = cycle.runs.any(run => run.state is :running)
    has_unnoticed_fault = setup.faults.any(fault => {
      fault.tick <= cycle.now and cycle.live_cells().has(fault.cell)
    })

    if not is_busy and not has_unnoticed_fault { return cycle }
    if cycle.now == deadline { break }
    cycle.now += 1
  }

  // Nothing more runs, but each cell that has failed is noticed in its own time.
  while cycle.incidents.size < cycle.setup.faults.size {
    cycle.handle_faults()
    cycle.now += 1
  }

  PlainCycle { ..cycle, now: deadline, is_cut_off: true }
}

fn PlainCycle.ids(self) -> List<Int> { List.filled_by(@runs.size, id => id) }

fn PlainCycle.live_cells(self) -> List<Int> {
  List
    .filled_by(@workload.cell_sizes.size, cell => cell)
    .filter(cell => not @incidents.any(incident => incident.fault.cell == cell))
}

pub fn PlainCycle.attempts(self, id: Int) -> List<PlainRun> { @earlier[id] + [@runs[id]] }

fn PlainCycle.depends_on(self, id: Int, cell: Int) -> Bool {
  @attempt_depends_on(id, @earlier[id].size, cell)
}

pub fn PlainCycle.attempt_depends_on(self, id: Int, attempt: Int, cell: Int) -> Bool {
  run = if attempt < @earlier[id].size { @earlier[id][attempt] } else { @runs[id] }
  for at, input in @workload.jobs[id].inputs {
    if @attempt_depends_on(input, run.reads[at], cell) { return true }
  }

  run.home == cell or run.shares.any(share => share.cell == cell)
}

fn PlainCycle.finish_runs(edit self) {
  for id, job in @workload.jobs {
    edit run = @runs[id]
    if run.state is not :running { continue }
    run.ticks_done += 1
    if run.ticks_done == job.ticks { (run.state, run.end) = (:finished, @now) }
  }
}

// What a run has of a cell while it's in this state. Its result is the first page that it took.
fn PlainRun.holding(self, state: State, cell: Int) -> Amount {
  here = @shares.filter(share => share.cell == cell)
  match state {
    :running => Amount {
      cores: here.sum(share => Int(share.tasks)),
      pages: here.sum(share => Int(share.pages)),
    }
    :finished => Amount {
      cores: 0,
      pages: Int(@shares.first_where(share => share.pages > 0)?.cell == cell),
    }
    :waiting | :lost => Amount { cores: 0, pages: 0 }
  }
}

// What these cells have to spare, either now or once every running run has finished.
fn PlainCycle.spare(self, cells: [Int], when_idle: Bool) -> Amount {
  var spare = Amount { cores: 0, pages: 0 }
  for cell in cells {
    held = @runs.map(run => {
      run.holding(if when_idle and run.state is :running { :finished } else { run.state }, cell)
    })

    spare.cores += @workload.cell_sizes[cell].cores - held.sum(amount => amount.cores)
    spare.pages += @workload.cell_sizes[cell].pages - held.sum(amount => amount.pages)
  }

  spare
}

fn PlainCycle.need(self, id: Int) -> Amount {
  Amount { cores: @workload.jobs[id].tasks, pages: @workload.jobs[id].pages }
}

fn PlainCycle.missing(self, id: Int, cells: [Int], when_idle: Bool) -> Amount {
  (need, spare) = (@need(id), @spare(cells, when_idle))
  Amount { cores: max(need.cores - spare.cores, 0), pages: max(need.pages - spare.pages, 0) }
}

fn PlainCycle.fits(self, id: Int, cells: [Int], when_idle: Bool) -> Bool {
  @missing(id, cells, when_idle) == Amount { cores: 0, pages: 0 }
}

// The part of the wanted cores that a cell can give, plus the part of the pages, as a numerator
// that's exact.
fn PlainCycle.help(self, cell: Int, wanted: Amount, when_idle: Bool) -> Int {
  spare = @spare([cell], when_idle)
  min(spare.cores, wanted.cores) * max(wanted.pages, 1)
    + min(spare.pages, wanted.pages) * max(wanted.cores, 1)
}

fn PlainCycle.allowed_cells(self, id: Int) -> List<Int> {
  if @setup.policy is :sharing { return @live_cells() }
  patient = @gather(id, when_idle: true)
  if @fits(id, patient, when_idle: false) or not @fits(id, @live_cells(), when_idle: false) {
    return patient
  }

  prompt = @gather(id, when_idle: false)
  if prompt.size <= patient.size { prompt } else { patient }
}

fn PlainCycle.gather(self, id: Int, when_idle: Bool) -> List<Int> {
  var cells = @live_cells().filter(cell => @depends_on(id, cell))
  while not @fits(id, cells, when_idle) {
    missing = @missing(id, cells, when_idle)
    others = @live_cells().filter(cell => not cells.has(cell)).sorted_by(cell => {
      (-@help(cell, missing, when_idle), -@help(cell, @need(id), when_idle: false), cell)
    })

    cells.push(others[0])
  }

  for lender in reverse cells.filter(cell => not @depends_on(id, cell)).sorted() {
    rest = cells.filter(cell => cell != lender)
    if @fits(id, rest, when_idle: true) { cells = rest }
  }

  cells
}

fn PlainCycle.start_one(edit self) -> Bool {
  jobs = @workload.jobs
  ready = @ids().filter(id => {
    @runs[id].state is :waiting
      and jobs[id].inputs.all(input => @runs[input].state is :finished)
      and @fits(id, @live_cells(), when_idle: true)
  })

  heads =
    ready.filter(id => not ready.any(other => other < id and @runs[other].home == @runs[id].home))
  chosen = heads.first_where(id => @fits(id, [@runs[id].home], when_idle: false))
    else heads.first_where(id => @fits(id, @allowed_cells(id), when_idle: false))
    else return false
  @runs[chosen] = PlainRun {
    ..@runs[chosen],
    state: :running,
    shares: @divide(chosen),
    start: @now,
  }

  for cell in @damage.keys() {
    if @live_cells().has(cell) { @scribble(cell, chosen) }
  }

  true
}

fn PlainCycle.divide(self, id: Int) -> List<Share> {
  var asked = List<Int>(), shares = List<Share>()
  while not @fits(id, asked, when_idle: false) {
    missing = @missing(id, asked, when_idle: false)
    cell = @allowed_cells(id)
      .filter(other => not asked.has(other))
      .sorted_by(other => {
        (other != @runs[id].home, -@help(other, missing, when_idle: false), other)
      })[0]

    spare = @spare([cell], when_idle: false)
    (tasks, pages) = (u32(min(spare.cores, missing.cores)), u32(min(spare.pages, missing.pages)))
    if tasks + pages > 0 { shares.push(Share { cell, tasks, pages }) }
    asked.push(cell)
  }

  shares
}

fn PlainCycle.handle_faults(edit self) {
  for fault in @setup.faults.sorted_by(fault => fault.tick) {
    @corrupt()
    if @live_cells().has(fault.cell) and fault.tick + @setup.lag <= @now { @recover(fault) }
  }
}

fn PlainCycle.corrupt(edit self) {
  for fault in copy @setup.faults {
    if fault.tick > @now or @damage.has(fault.cell) { continue }
    @damage[fault.cell] = Damage {}
    for id in @ids() { @scribble(fault.cell, id) }
  }
}

fn PlainRun.pages_in(self, cell: Int) -> Int { @holding(@state, cell).pages }
fn PlainRun.pages(self) -> Int { @shares.sum(share => @pages_in(share.cell)) }
fn PlainRun.is_hosted_by(self, cell: Int) -> Bool { @holding(:running, cell).cores > 0 }

fn PlainCycle.scribble(edit self, cell: Int, id: Int) {
  run = @runs[id]
  landed = if run.is_hosted_by(cell) { run.pages() } else { run.pages_in(cell) }
  @damage[cell].corrupted += landed
  @damage[cell].protected += run.pages() - landed
}

fn PlainCycle.recover(edit self, fault: Fault) {
  cell = fault.cell
  var recovery = Recovery { lost: @workload.cell_sizes[cell].pages }
  for id in @ids() {
    run = @runs[id]
    if run.state is :lost or not @depends_on(id, cell) { continue }
    elsewhere = run.pages() - run.pages_in(cell)
    if run.is_hosted_by(cell) {
      recovery.discarded += elsewhere
    } else {
      recovery.reclaimed += elsewhere
    }

    @runs[id].loss = Loss {
      cell,
      cause: @cause(id, cell),
      state_before: run.state,
      ticks_worked: run.ticks_done,
    }

    @runs[id].state = :lost
  }

  @incidents.push(Incident { fault, damage: @damage[cell], paused_at: @now, recovery })
  if @setup.rerun and not @live_cells().is_empty() {
    reruns = @rerun(cell)
    @incidents[@incidents.size - 1].reruns = reruns
  }

  @now += @setup.pause
}

fn PlainCycle.rerun(edit self, failed: Int) -> Reruns {
  new_home = @live_cells()
    .sorted_by(cell => {
      spare = @spare([cell], when_idle: false)
      (-spare.cores, -spare.pages, cell)
    })[0]

  lost = @ids().filter(id => @runs[id].state is :lost)
  has_mover = lost.any(id => @runs[id].home == failed)
  for id in lost { @earlier[id].push(@runs[id]) }
  for id in lost {
    @runs[id] = PlainRun {
      home: if @runs[id].home == failed { new_home } else { @runs[id].home },
      reads: @workload.jobs[id].inputs.map(input => @earlier[input].size),
    }
  }

  Reruns { count: lost.size, new_home: if has_mover { some(new_home) } else { none } }
}

fn PlainCycle.cause(self, id: Int, cell: Int) -> Cause {
  job = @workload.jobs[id]
  if @runs[id].home == cell { return :home }
  if @runs[id].is_hosted_by(cell) { return :hosted_tasks }
  if @runs[id].holding(:running, cell).pages > 0 { return :lent_pages }
  :input(job.inputs.filter(input => @depends_on(input, cell))[0])
}

pub fn plain_tally(workload: Workload, setup: Setup) -> Tally {
  plain = play_plainly(workload, setup)
  runs = plain.runs
  var wasted = 0
  for id, job in workload.jobs {
    for attempt in plain.attempts(id) {
      if attempt.state is :lost { wasted += job.tasks * attempt.ticks_done }
    }
  }

  ends = runs.filter(run => run.state is :finished).map(run => run.end)
  lost = List.filled_by(runs.size, id => id).filter(id => runs[id].state is :lost)
  unfinished = runs.count(run => run.state is :waiting | :running)
  Tally {
    finished: ends.size,
    unstarted: if plain.is_cut_off { 0 } else { unfinished },
    missed: if plain.is_cut_off { unfinished } else { 0 },
    lost: lost.size,
    lost_tasks: lost.sum(id => Int(workload.jobs[id].tasks)),
    last_end: ends.max(),
    rerun: plain.earlier.count(attempts => not attempts.is_empty()),
    wasted,
    cycle_end: plain.now,
  }
}

pub fn plain_trial(workload: Workload, setup: Setup) -> Trial {
  Trial {
    cautious: plain_tally(workload, Setup { ..setup, policy: :cautious }),
    sharing: plain_tally(workload, Setup { ..setup, policy: :sharing }),
  }
}

pub fn without_late_faults(workload: Workload, setup: Setup) -> Setup {
  end = play_plainly(workload, setup).now
  Setup { ..setup, faults: setup.faults.filter(fault => fault.tick <= end) }
}

// What each run works out on a perfect machine. `mix` is the river model's, and isn't checked here.
pub fn plain_results(workload: Workload) -> List<u32> {
  var results = List<u32>()
  for id, job in workload.jobs {
    var seed = u32(id), checksum = u32(0)
    for input in job.inputs { seed = mix(seed, results[input]) }
    for page in 0..job.pages { checksum = mix(checksum, mix(seed, u32(page))) }
    results.push(checksum)
  }

  results
}

// What a run depends on by the spec's words, going by where an outcome says that each run was.
pub fn plain_depends_on(workload: Workload, outcome: Outcome, id: Int, cell: Int) -> Bool {
  workload.jobs[id].home == cell
    or outcome.runs[id].last().shares.any(share => share.cell == cell)
    or workload.jobs[id].inputs.any(input => plain_depends_on(workload, outcome, input, cell))
}
