// Which cells each attempt depends on, and so which attempts a failed cell takes down.
import ./masks { Cell, Mask }

// A run is one forecast, as in the workload file. Runs are numbered in the order of their first
// attempts.
pub type RunId = u32

// An attempt is one try at a run. Each has its own number, in the order they were submitted, so a
// lost attempt stays lost when its run is tried again.
pub type AttemptId = u32

// What one cell gives to an attempt. Each task takes a core. An empty share would make the attempt
// depend on a cell that gave it nothing.
pub data Share { cell: Cell, tasks: u32, pages: u32 } where tasks > 0 or pages > 0

pub spec fn gives(shares: [Share], cell: Int) -> Bool {
  any share in shares { share.cell == cell }
}

pub spec fn tasks_on(shares: [Share], cell: Int) -> Int {
  claim result >= 0

  shares.sum(share => if share.cell == cell { Int(share.tasks) } else { 0 })
}

pub spec fn pages_on(shares: [Share], cell: Int) -> Int {
  claim result >= 0

  shares.sum(share => if share.cell == cell { Int(share.pages) } else { 0 })
}

pub type State = waiting | running | finished | lost

pub data Attempt {
  run_id: RunId,
  home: Cell,
  inputs: List<AttemptId>,  // It reads these attempts' results.
  shares: List<Share>,      // These are kept after it ends, since they may have shaped its result.
  direct: Mask,
  state: State,
}

pub type AttemptTable {
  pub readonly attempts: List<Attempt>,
  pub readonly latest: List<AttemptId>,  // for each run, its last attempt so far
  pub readonly failed: Mask,
}
  claim @attempts.size <= 1 << 32
  claim inputs_come_first(@attempts)
  claim every attempt in @attempts {
    every cell: Cell { attempt.direct.has(cell) == uses_cell(attempt, cell) }
  }

  claim every attempt in @attempts {
    if attempt.state is :waiting { attempt.shares.is_empty() }
  }

  // No survivor uses a failed cell, or reads from an attempt that was lost.
  claim every attempt in @attempts {
    if attempt.state is not :lost {
      (every cell: Cell { not (@failed.has(cell) and attempt.direct.has(cell)) })
        and every input in attempt.inputs { @attempts[input].state is not :lost }
    }
  }

  // And nothing else loses an attempt.
  claim every attempt in @attempts {
    if attempt.state is :lost {
      attempt.direct.overlaps(@failed)
        or any input in attempt.inputs { @attempts[input].state is :lost }
    }
  }

  // A run has at most one live attempt, since all but its latest were lost.
  claim @latest.size <= @attempts.size
  claim every run_id, id in @latest { id < @attempts.size and @attempts[id].run_id == run_id }
  claim every id, attempt in @attempts {
    attempt.run_id < @latest.size and (attempt.state is :lost or @latest[attempt.run_id] == id)
  }

  // So that a report can list them in order, the latest also has the highest number.
  claim every id, attempt in @attempts { id <= @latest[attempt.run_id] }

// The spec's "direct dependence": the cell owns the attempt, hosts a task of it or lends it a page.
pub spec fn uses_cell(attempt: Attempt, cell: Cell) -> Bool {
  attempt.home == cell or any share in attempt.shares { share.cell == cell }
}

// The spec's "direct or indirect dependence".
pub spec fn depends_on(attempts: [Attempt], id: Int, cell: Cell) -> Bool {
  decreases id

  if not 0 <= id < attempts.size { return false }
  uses_cell(attempts[id], cell)
    or any input in attempts[id].inputs { input < id and depends_on(attempts, input, cell) }
}

pub spec fn inputs_come_first(attempts: [Attempt]) -> Bool {
  every id, attempt in attempts {
    every input in attempt.inputs { input < id }
  }
}

pub spec fn AttemptTable.has_no_lost_run(self) -> Bool {
  every id in @latest { @attempts[id].state is not :lost }
}

pub fn AttemptTable.new() -> AttemptTable {
  claim result.attempts.is_empty() and result.failed == Mask.empty()

  AttemptTable { attempts: [], latest: [], failed: Mask.empty() }
}

// Adds a run, with its first attempt.
pub fn AttemptTable.submit(edit self, home: Cell, inputs: [AttemptId]) -> AttemptId {
  require not @failed.has(home)
  require inputs.all(input => input < @attempts.size and @attempts[input].state is not :lost)
  claim result == old @attempts.size

  id = AttemptId(@attempts.size)
  @attempts.push(waiting_attempt(RunId(@latest.size), home, inputs))
  @latest.push(id)
  id
}

// Gives a lost run a new attempt, which reads the latest attempt of each input. So any inputs that
// were lost with it have to be resubmitted first.
pub fn AttemptTable.resubmit(edit self, run_id: RunId, home: Cell) -> AttemptId {
  require run_id < @latest.size, @attempts[@latest[run_id]].state is :lost
  require not @failed.has(home)
  claim is_new_attempt(self, old self, run_id, home) and result == old @attempts.size

  inputs = @attempts[@latest[run_id]].inputs.map(input => @latest[@attempts[input].run_id])
  if inputs.any(input => @attempts[input].state is :lost) {
    panic("a run is rerun after its inputs")
  }

  id = AttemptId(@attempts.size)
  @attempts.push(waiting_attempt(run_id, home, inputs))
  @latest[run_id] = id
  id
}

// The table has gained one attempt, which waits and reads the same runs as the attempt before it.
pub spec fn is_new_attempt(
  after: AttemptTable,
  before: AttemptTable,
  run_id: RunId,
  home: Cell,
) -> Bool {
  id = before.attempts.size
  if after.attempts.size != id + 1 or run_id >= before.latest.size { return false }
  (attempt, lost) = (after.attempts[id], before.attempts[before.latest[run_id]])
  after.attempts[..id] == before.attempts
    and after.failed == before.failed
    and after.latest == before.latest.with_item_at(run_id, AttemptId(id))
    and attempt.run_id == run_id
    and attempt.home == home
    and attempt.state is :waiting
    and attempt.inputs == lost.inputs.map(input => before.latest[before.attempts[input].run_id])
}

fn waiting_attempt(run_id: RunId, home: Cell, inputs: [AttemptId]) -> Attempt {
  Attempt { run_id, home, inputs, shares: [], direct: Mask.only(home), state: :waiting }
}

pub fn AttemptTable.start(edit self, id: AttemptId, shares: [Share]) {
  require id < @attempts.size, @attempts[id].state is :waiting, @attempts[id].shares.is_empty()
  require @attempts[id].inputs.all(input => @attempts[input].state is :finished)
  require shares.all(share => not @failed.has(share.cell))

  direct = cells_of(shares).plus(@attempts[id].home)
  edit attempt = @attempts[id]
  attempt.shares = shares
  attempt.direct = direct
  attempt.state = :running
}

fn cells_of(shares: [Share]) -> Mask {
  claim every cell: Cell {
    result.has(cell) == any share in shares { share.cell == cell }
  }

  var cells = Mask.empty()
  for share in shares { cells = cells.plus(share.cell) }

  cells
}

pub fn AttemptTable.finish(edit self, id: AttemptId) {
  require id < @attempts.size, @attempts[id].state is :running

  @attempts[id].state = :finished
}

// All the cells that an attempt depends on, given the same for each of its inputs.
pub fn Attempt.dependencies(self, known: [Mask]) -> Mask {
  claim every cell: Cell {
    result.has(cell) == (@direct.has(cell) or any input in @inputs { known[input].has(cell) })
  }

  var mask = @direct
  for input in @inputs { mask = mask.union(known[input]) }

  mask
}

// Gives each attempt's dependency mask. One pass is enough, because an attempt comes after its
// inputs.
pub fn AttemptTable.trace(self) -> List<Mask> {
  claim result.size == @attempts.size
  claim every id, mask in result {
    every cell: Cell { mask.has(cell) == depends_on(@attempts, id, cell) }
  }

  var masks = List<Mask>()
  for attempt in @attempts { masks.push(attempt.dependencies(masks)) }

  masks
}

// Marks a cell as failed, and every attempt that depends on it as lost.
pub fn AttemptTable.condemn(edit self, cell: Cell) {
  claim @failed == (old @failed).plus(cell) and @attempts.size == old @attempts.size
  claim every id, attempt in old @attempts {
    @attempts[id]
      == if depends_on(old @attempts, id, cell) {
        Attempt { ..attempt, state: :lost }
      } else {
        attempt
      }
  }

  for id, mask in @trace() {
    if mask.has(cell) { @attempts[id].state = :lost }
  }

  @failed = @failed.plus(cell)
}

// The table's rule looks only one input back, but it holds all the way upstream.
pub proof fn survivor_is_independent(table: AttemptTable, id: Int, cell: Cell) {
  require 0 <= id < table.attempts.size,
    table.attempts[id].state is not :lost,
    table.failed.has(cell)
  claim not depends_on(table.attempts, id, cell)
  decreases id

  prove every input in table.attempts[id].inputs {
    not depends_on(table.attempts, input, cell)
  } by {
    survivor_is_independent(table, input, cell)
  }
}

// The spec's first promise, for any table that could ever exist.
pub proof fn independent_attempt_survives(table: AttemptTable, id: Int) {
  require 0 <= id < table.attempts.size
  require every cell: Cell {
    not (table.failed.has(cell) and depends_on(table.attempts, id, cell))
  }

  claim table.attempts[id].state is not :lost
  decreases id

  prove every input in table.attempts[id].inputs { table.attempts[input].state is not :lost } by {
    independent_attempt_survives(table, input)
  }
}
