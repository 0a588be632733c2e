// Decides when runs start. A run whose inputs have finished joins its home cell's queue, and each
// queue is served in the order of the workload file.
import ./kernel { Kernel, result_page, results_in }
import ./masks { Cell, Mask }
import ./placement { Policy, Request, Room, Vacancies, Vacancy }
import ./runs { Run, RunId, RunTable, Share, depends_on, inputs_come_first }
import ./workloads { Workload }

pub type Scheduler {
  policy: Policy,
  readers: List<List<RunId>>,   // for each run, those that read its result
  missing_inputs: List<Size>,   // for each run
  depends_on: List<Mask>,       // for each run, once its inputs have finished
  queues: List<Heap<RunId>>,    // for each cell
  when_idle: List<Room>,        // for each cell, all that it has but the pages that results keep
  too_large: List<RunId> = [],  // These are set aside, so as not to block a queue.
}

// What the scheduler remembers is what it would find by looking at the kernel afresh.
pub spec fn Scheduler.agrees_with(self, kernel: Kernel) -> Bool {
  masks_are_current(@depends_on, kernel.table.runs)
    and @when_idle.size == kernel.cores.size
    and every cell, room in @when_idle {
      room.cores == kernel.cores_when_idle(cell) and room.pages == kernel.pages_when_idle(cell)
    }
}

// The kernel runs on the workload's machine.
pub spec fn is_machine_of(kernel: Kernel, workload: Workload) -> Bool {
  kernel.cores.size == workload.cell_sizes.size and every cell, size in workload.cell_sizes {
    kernel.cores[cell] == size.cores and kernel.memory.banks[cell].frames.size == size.pages
  }
}

// A run has a mask from when it's first queued, and none of its inputs can be placed after that.
spec fn masks_are_current(masks: [Mask], runs: [Run]) -> Bool {
  masks.size == runs.size and inputs_come_first(runs) and every id, run in runs {
    if masks[id].has(run.home) {
      (every input in run.inputs {
        masks[input].has(runs[input].home) and runs[input].state is not :waiting
      })
        and every cell: Cell {
          masks[id].has(cell)
            == (run.direct.has(cell) or any input in run.inputs { masks[input].has(cell) })
        }
    } else {
      run.state is :waiting | :lost
    }
  }
}

pub proof fn mask_is_exact(masks: [Mask], table: RunTable, id: Int, cell: Cell) {
  require masks_are_current(masks, table.runs)
  require 0 <= id < masks.size, masks[id].has(table.runs[id].home)
  claim masks[id].has(cell) == depends_on(table.runs, id, cell)
  decreases id

  prove every input in table.runs[id].inputs {
    masks[input].has(cell) == depends_on(table.runs, input, cell)
  } by {
    mask_is_exact(masks, table, input, cell)
  }
}

fn is_earlier(a: RunId, b: RunId) -> Bool { a < b }

// Submits all of a workload's runs to a new kernel.
pub fn Scheduler.new(policy: Policy, workload: Workload, edit kernel: Kernel) -> Scheduler {
  proved require kernel.table.runs.is_empty() and kernel.table.failed == Mask.empty()
  proved require is_machine_of(kernel, workload)
  claim result.agrees_with(kernel) and is_machine_of(kernel, workload)

  var scheduler = Scheduler {
    policy,
    readers: List.filled(workload.jobs.size, []),
    missing_inputs: workload.jobs.map(job => job.inputs.size),
    depends_on: List.filled(workload.jobs.size, Mask.empty()),
    queues: List.filled(workload.cell_sizes.size, Heap<RunId>()),
    when_idle: capacities(workload, Mask.empty()),
  }

  for at, job in workload.jobs {
    invariant kernel.table.runs.size == at and is_machine_of(kernel, workload)
    invariant every run in kernel.table.runs { run.state is :waiting }

    id = kernel.submit(job.home, job.inputs)
    for input in job.inputs { scheduler.readers[input].push(id) }
  }

  prove every table in kernel.memory.tables { table.is_empty() }
  for id, job in workload.jobs {
    invariant masks_are_current(scheduler.depends_on, kernel.table.runs)

    if job.inputs.is_empty() { scheduler.enqueue(kernel, RunId(id)) }
  }

  scheduler
}

fn Scheduler.enqueue(edit self, kernel: Kernel, id: RunId) {
  require is_waiting(kernel, id)
  require kernel.table.runs[id].inputs.all(input => kernel.table.runs[input].state is :finished)
  proved require masks_are_current(@depends_on, kernel.table.runs)
  claim masks_are_current(@depends_on, kernel.table.runs)

  run = kernel.table.runs[id]
  @depends_on[id] = run.dependencies(@depends_on)
  @queues[run.home].push(id, is_earlier)
}

pub fn Scheduler.note_finished(edit self, kernel: Kernel, id: RunId) {
  proved require @agrees_with(kernel)
  claim @agrees_with(kernel)

  // A run finishes once, so its list isn't needed again.
  for reader in replace(edit @readers[id], []) {
    @missing_inputs[reader] -= 1
    if @missing_inputs[reader] == 0 and is_waiting(kernel, reader) { @enqueue(kernel, reader) }
  }
}

// Forgets the runs that were lost. Their results' pages are free again, so a run that was too large
// gets another chance.
pub fn Scheduler.note_recovery(edit self, workload: Workload, kernel: Kernel) {
  proved require masks_are_current(@depends_on, kernel.table.runs)
  proved require is_machine_of(kernel, workload)
  claim @agrees_with(kernel)

  for id in replace(edit @too_large, []) {
    if is_waiting(kernel, id) { @enqueue(kernel, id) }
  }

  for edit queue in @queues { queue.retain(id => is_waiting(kernel, id), is_earlier) }
  @when_idle = capacities(workload, kernel.table.failed)
  for id, run in kernel.table.runs {
    invariant @when_idle.size == kernel.cores.size and every cell, room in @when_idle {
      room.cores == kernel.cores_when_idle(cell)
        and room.pages
          == kernel.pages_when_idle(cell) + results_in(kernel.memory.tables[id..], cell)
    }

    if run.state is :running | :finished { @reserve_result_page(kernel, RunId(id)) }
  }
}

fn is_waiting(kernel: Kernel, id: RunId) -> Bool { kernel.table.runs[id].state is :waiting }

fn capacities(workload: Workload, failed: Mask) -> List<Room> {
  List.filled_by(workload.cell_sizes.size, cell => {
    size = workload.cell_sizes[cell]
    if failed.has(cell) { Room {} } else { Room { cores: size.cores, pages: size.pages } }
  })
}

// Starts every run that can start now, and returns them. Each start keeps a page for good, which
// can change what the other runs should wait for, so the queues are looked at again after it.
pub fn Scheduler.start_runs(edit self, workload: Workload, edit kernel: Kernel) -> List<RunId> {
  proved require @agrees_with(kernel) and is_machine_of(kernel, workload)
  claim @agrees_with(kernel) and is_machine_of(kernel, workload)

  var started = List<RunId>()
  while @next_turn(workload, kernel) is some(turn) {
    invariant @agrees_with(kernel) and is_machine_of(kernel, workload)

    @queues[kernel.table.runs[turn.id].home].pop(is_earlier)
    if turn.shares is some(shares) {
      @start(edit kernel, turn.id, shares)
      started.push(turn.id)
    } else {
      @too_large.push(turn.id)
    }
  }

  started
}

// A run that leaves its queue. It has no shares if the machine has no room for it.
data Turn { id: RunId, shares: List<Share>? }

// A run that has to wait holds up those behind it in its own queue, and no others. Each cell serves
// its own queue before it lends anything, or one borrower would push the lender's runs into
// borrowing too.
fn Scheduler.next_turn(self, workload: Workload, kernel: Kernel) -> Turn? {
  claim if result is some(turn) and turn.shares is some(shares) { kernel.can_give(shares) }

  vacancies = @vacancies(kernel)
  var borrowers = List<RunId>()
  for queue in @queues {
    id = queue.peek() else continue
    request = @request(workload, id)
    if not vacancies.could_ever_hold(request) { return Turn { id, shares: none } }
    if vacancies.fits_at_home(request) { return @offer(vacancies, id, request) }
    borrowers.push(id)
  }

  borrowers.sort()
  for id in borrowers {
    if @offer(vacancies, id, @request(workload, id)) is some(turn) { return turn }
  }

  none
}

fn Scheduler.offer(self, vacancies: Vacancies, id: RunId, request: Request) -> Turn? {
  match vacancies.place(@policy, request) {
    :start(shares) => Turn { id, shares }
    :no_room => Turn { id, shares: none }
    :wait => none
  }
}

fn Scheduler.request(self, workload: Workload, id: RunId) -> Request {
  job = workload.jobs[id]
  need = Room { cores: job.tasks, pages: job.pages }
  Request { need, home: job.home, depends_on: @depends_on[id] }
}

fn Scheduler.start(edit self, edit kernel: Kernel, id: RunId, shares: [Share]) {
  require @depends_on[id].has(kernel.table.runs[id].home)
  proved require @agrees_with(kernel) and kernel.can_give(shares)
  claim @agrees_with(kernel)

  kernel.start(id, shares)
  @depends_on[id] = @depends_on[id].union(kernel.table.runs[id].direct)
  @reserve_result_page(kernel, id)
}

fn Scheduler.reserve_result_page(edit self, kernel: Kernel, id: RunId) {
  @when_idle[kernel.memory.tables[id][result_page].cell].pages -= 1
}

fn Scheduler.vacancies(self, kernel: Kernel) -> Vacancies {
  Vacancies.new(List.filled_by(kernel.idle_cores.size, cell => Vacancy {
    now: Room { cores: kernel.idle_cores[cell], pages: kernel.free_pages(cell) },
    when_idle: @when_idle[cell],
  }))
}
