// Which cells each run depends on, and so which runs a failed cell takes down.
import ./masks { Cell, Mask }

// Runs are numbered in the order they were submitted.
pub type RunId = u32

// A job is one forecast. The kernel sees each attempt at it as a run of its own, so a lost run
// stays lost. Jobs are numbered in the order of their first attempts.
pub type JobId = u32

// What one cell gives to a run. Each task takes a core. An empty share would make the run depend on
// a cell that gave it nothing.
pub data Share { cell: Cell, tasks: u32, pages: u32 } where tasks > 0 or pages > 0

pub spec fn gives(shares: [Share], cell: Int) -> Bool {
  any share in shares { share.cell == cell }
}

pub spec fn tasks_on(shares: [Share], cell: Int) -> Int {
  claim result >= 0

  shares.sum(share => if share.cell == cell { Int(share.tasks) } else { 0 })
}

pub spec fn pages_on(shares: [Share], cell: Int) -> Int {
  claim result >= 0

  shares.sum(share => if share.cell == cell { Int(share.pages) } else { 0 })
}

pub type State = waiting | running | finished | lost

pub data Run {
  job: JobId,
  home: Cell,
  inputs: List<RunId>,  // It reads these runs' results.
  shares: List<Share>,  // These are kept after it ends, since they may have shaped its result.
  direct: Mask,
  state: State,
}

pub type RunTable {
  pub readonly runs: List<Run>,
  pub readonly latest: List<RunId>,  // for each job, its last attempt so far
  pub readonly failed: Mask,
}
  claim @runs.size <= 1 << 32
  claim inputs_come_first(@runs)
  claim every run in @runs {
    every cell: Cell { run.direct.has(cell) == uses_cell(run, cell) }
  }

  claim every run in @runs {
    if run.state is :waiting { run.shares.is_empty() }
  }

  // No survivor uses a failed cell, or reads from a run that was lost.
  claim every run in @runs {
    if run.state is not :lost {
      (every cell: Cell { not (@failed.has(cell) and run.direct.has(cell)) })
        and every input in run.inputs { @runs[input].state is not :lost }
    }
  }

  // And nothing else loses a run.
  claim every run in @runs {
    if run.state is :lost {
      run.direct.overlaps(@failed) or any input in run.inputs { @runs[input].state is :lost }
    }
  }

  // A job has at most one live attempt, since all but its latest were lost.
  claim @latest.size <= @runs.size
  claim every job, id in @latest { id < @runs.size and @runs[id].job == job }
  claim every id, run in @runs {
    run.job < @latest.size and (run.state is :lost or @latest[run.job] == id)
  }

// The spec's "direct dependence": the cell owns the run, hosts a task of it or lends it a page.
pub spec fn uses_cell(run: Run, cell: Cell) -> Bool {
  run.home == cell or any share in run.shares { share.cell == cell }
}

// The spec's "direct or indirect dependence".
pub spec fn depends_on(runs: [Run], id: Int, cell: Cell) -> Bool {
  decreases id

  if not 0 <= id < runs.size { return false }
  uses_cell(runs[id], cell)
    or any input in runs[id].inputs { input < id and depends_on(runs, input, cell) }
}

pub spec fn inputs_come_first(runs: [Run]) -> Bool {
  every id, run in runs {
    every input in run.inputs { input < id }
  }
}

pub spec fn RunTable.has_no_lost_job(self) -> Bool {
  every id in @latest { @runs[id].state is not :lost }
}

pub fn RunTable.new() -> RunTable {
  claim result.runs.is_empty() and result.failed == Mask.empty()

  RunTable { runs: [], latest: [], failed: Mask.empty() }
}

// Adds a job, with its first attempt.
pub fn RunTable.submit(edit self, home: Cell, inputs: [RunId]) -> RunId {
  require not @failed.has(home)
  require inputs.all(input => input < @runs.size and @runs[input].state is not :lost)
  claim result == old @runs.size

  id = RunId(@runs.size)
  @runs.push(waiting_run(JobId(@latest.size), home, inputs))
  @latest.push(id)
  id
}

// Gives a lost job a new attempt, which reads the latest attempt of each input. So any inputs that
// were lost with it have to be resubmitted first.
pub fn RunTable.resubmit(edit self, job: JobId, home: Cell) -> RunId {
  require job < @latest.size, @runs[@latest[job]].state is :lost
  require not @failed.has(home)
  claim is_new_attempt(self, old self, job, home) and result == old @runs.size

  inputs = @runs[@latest[job]].inputs.map(input => @latest[@runs[input].job])
  if inputs.any(input => @runs[input].state is :lost) { panic("a job is rerun after its inputs") }
  id = RunId(@runs.size)
  @runs.push(waiting_run(job, home, inputs))
  @latest[job] = id
  id
}

// The table has gained one run, which waits and reads the same jobs as the attempt before it.
pub spec fn is_new_attempt(after: RunTable, before: RunTable, job: JobId, home: Cell) -> Bool {
  id = before.runs.size
  if after.runs.size != id + 1 or job >= before.latest.size { return false }
  (run, lost) = (after.runs[id], before.runs[before.latest[job]])
  after.runs[..id] == before.runs
    and after.failed == before.failed
    and after.latest == before.latest.with_item_at(job, RunId(id))
    and run.job == job
    and run.home == home
    and run.state is :waiting
    and run.inputs == lost.inputs.map(input => before.latest[before.runs[input].job])
}

fn waiting_run(job: JobId, home: Cell, inputs: [RunId]) -> Run {
  Run { job, home, inputs, shares: [], direct: Mask.only(home), state: :waiting }
}

pub fn RunTable.start(edit self, id: RunId, shares: [Share]) {
  require id < @runs.size, @runs[id].state is :waiting, @runs[id].shares.is_empty()
  require @runs[id].inputs.all(input => @runs[input].state is :finished)
  require shares.all(share => not @failed.has(share.cell))

  direct = cells_of(shares).plus(@runs[id].home)
  edit run = @runs[id]
  run.shares = shares
  run.direct = direct
  run.state = :running
}

fn cells_of(shares: [Share]) -> Mask {
  claim every cell: Cell {
    result.has(cell) == any share in shares { share.cell == cell }
  }

  var cells = Mask.empty()
  for share in shares { cells = cells.plus(share.cell) }

  cells
}

pub fn RunTable.finish(edit self, id: RunId) {
  require id < @runs.size, @runs[id].state is :running

  @runs[id].state = :finished
}

// All the cells that a run depends on, given the same for each of its inputs.
pub fn Run.dependencies(self, known: [Mask]) -> Mask {
  claim every cell: Cell {
    result.has(cell) == (@direct.has(cell) or any input in @inputs { known[input].has(cell) })
  }

  var mask = @direct
  for input in @inputs { mask = mask.union(known[input]) }

  mask
}

// Gives each run's dependency mask. One pass is enough, because a run comes after its inputs.
pub fn RunTable.trace(self) -> List<Mask> {
  claim result.size == @runs.size
  claim every id, mask in result {
    every cell: Cell { mask.has(cell) == depends_on(@runs, id, cell) }
  }

  var masks = List<Mask>()
  for run in @runs { masks.push(run.dependencies(masks)) }

  masks
}

// Marks a cell as failed, and every run that depends on it as lost.
pub fn RunTable.condemn(edit self, cell: Cell) {
  claim @failed == (old @failed).plus(cell) and @runs.size == old @runs.size
  claim every id, run in old @runs {
    @runs[id] == if depends_on(old @runs, id, cell) { Run { ..run, state: :lost } } else { run }
  }

  for id, mask in @trace() {
    if mask.has(cell) { @runs[id].state = :lost }
  }

  @failed = @failed.plus(cell)
}

// The table's rule looks only one input back, but it holds all the way upstream.
pub proof fn survivor_is_independent(table: RunTable, id: Int, cell: Cell) {
  require 0 <= id < table.runs.size, table.runs[id].state is not :lost, table.failed.has(cell)
  claim not depends_on(table.runs, id, cell)
  decreases id

  prove every input in table.runs[id].inputs { not depends_on(table.runs, input, cell) } by {
    survivor_is_independent(table, input, cell)
  }
}

// The spec's first promise, for any table that could ever exist.
pub proof fn independent_run_survives(table: RunTable, id: Int) {
  require 0 <= id < table.runs.size
  require every cell: Cell {
    not (table.failed.has(cell) and depends_on(table.runs, id, cell))
  }

  claim table.runs[id].state is not :lost
  decreases id

  prove every input in table.runs[id].inputs { table.runs[input].state is not :lost } by {
    independent_run_survives(table, input)
  }
}
