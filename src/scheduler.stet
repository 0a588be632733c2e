// Decides when attempts start. An attempt whose inputs have finished joins its home cell's queue,
// and each queue is served in the order of the workload file.
import ./attempts {
  Attempt, AttemptId, AttemptTable, RunId, Share, depends_on, gives, inputs_come_first,
}
import ./kernel { Kernel, result_page, results_in }
import ./masks { Cell, Mask, max_cells }
import ./placement { Placer, Policy, Request, Vacancies, Vacancy, total_besides, total_of }
import ./rooms { Room }
import ./workloads { Run, Workload }

pub type Scheduler {
  pub readonly policy: Policy,
  readers: List<List<AttemptId>> = [],  // for each attempt, those that read its result
  missing_inputs: List<Size> = [],  // for each attempt
  depends_on: List<Mask> = [],  // for each attempt, once its inputs have finished
  queues: List<Heap<Queued>>,  // for each cell
  when_idle: List<Room>,  // for each cell, all that it has but the pages that results keep
  too_large: List<AttemptId> = [],  // These are set aside, so as not to block a queue.
}
  claim every pub method { @policy == old @policy }

// An attempt gets just the cores and pages that it asked for. If the policy is cautious, and the
// cells that it depends on already could hold it once they were idle, it gets them from those
// alone. If they couldn't, it adds no cell that the rest could do without.
pub spec fn is_true_to(
  policy: Policy,
  workload: Workload,
  kernel: Kernel,
  id: AttemptId,
  shares: [Share],
) -> Bool {
  if id >= kernel.table.attempts.size or kernel.table.attempts[id].run_id >= workload.runs.size {
    return false
  }

  run = workload.runs[kernel.table.attempts[id].run_id]
  shares.sum(share => Int(share.tasks)) == run.tasks
    and shares.sum(share => Int(share.pages)) == run.pages
    and (if policy is :cautious and own_cells_would_do(kernel, id, run) {
      every share in shares { depends_on(kernel.table.attempts, id, share.cell) }
    })
    and if policy is :cautious {
      every share in shares {
        depends_on(kernel.table.attempts, id, share.cell)
          or not others_would_do(kernel, id, run, shares, share.cell)
      }
    }
}

spec fn own_cells_would_do(kernel: Kernel, id: AttemptId, run: Run) -> Bool {
  own_total(kernel, id, cell => kernel.cores_when_idle(cell)) >= run.tasks
    and own_total(kernel, id, cell => kernel.pages_when_idle(cell)) >= run.pages
}

// Adds up one amount over the cells that an attempt depends on.
spec fn own_total(kernel: Kernel, id: AttemptId, amount: fn(Cell) -> Int) -> Int {
  range_list(0, kernel.cores.size).sum(cell => {
    if 0 <= cell < max_cells and depends_on(kernel.table.attempts, id, cell) {
      amount(cell)
    } else {
      0
    }
  })
}

spec fn others_would_do(
  kernel: Kernel,
  id: AttemptId,
  run: Run,
  shares: [Share],
  lender: Cell,
) -> Bool {
  others_total(kernel, id, shares, lender, cell => kernel.cores_when_idle(cell)) >= run.tasks
    and others_total(kernel, id, shares, lender, cell => kernel.pages_when_idle(cell)) >= run.pages
}

// Adds up one amount over the cells that an attempt would depend on with these shares, but for one.
spec fn others_total(
  kernel: Kernel,
  id: AttemptId,
  shares: [Share],
  lender: Cell,
  amount: fn(Cell) -> Int,
) -> Int {
  range_list(0, kernel.cores.size).sum(cell => {
    is_kept = 0 <= cell < max_cells
      and cell != lender
      and (depends_on(kernel.table.attempts, id, cell) or gives(shares, cell))
    if is_kept { amount(cell) } else { 0 }
  })
}

// What the scheduler remembers is what it would find by looking at the kernel afresh.
pub spec fn Scheduler.agrees_with(self, kernel: Kernel) -> Bool {
  masks_are_current(@depends_on, kernel.table.attempts) and rooms_are_current(@when_idle, kernel)
}

pub spec fn Scheduler.agrees_but_for_new_attempts(self, kernel: Kernel) -> Bool {
  known = @depends_on.size
  known <= kernel.table.attempts.size
    and masks_are_current(@depends_on, kernel.table.attempts[..known])
    and (every attempt in kernel.table.attempts[known..] { attempt.state is :waiting })
    and rooms_are_current(@when_idle, kernel)
}

spec fn rooms_are_current(when_idle: [Room], kernel: Kernel) -> Bool {
  when_idle.size == kernel.cores.size and every cell, room in when_idle {
    room.cores == kernel.cores_when_idle(cell) and room.pages == kernel.pages_when_idle(cell)
  }
}

// The kernel is on the workload's machine.
pub spec fn is_machine_of(kernel: Kernel, workload: Workload) -> Bool {
  kernel.cores.size == workload.cell_sizes.size and every cell, size in workload.cell_sizes {
    kernel.cores[cell] == size.cores and kernel.memory.banks[cell].frames.size == size.pages
  }
}

// An attempt has a mask from when it's first queued, and none of its inputs can be placed after
// that.
spec fn masks_are_current(masks: [Mask], attempts: [Attempt]) -> Bool {
  masks.size == attempts.size and inputs_come_first(attempts) and every id, attempt in attempts {
    if masks[id].has(attempt.home) {
      (every input in attempt.inputs {
        masks[input].has(attempts[input].home) and attempts[input].state is not :waiting
      })
        and every cell: Cell {
          masks[id].has(cell)
            == (attempt.direct.has(cell) or any input in attempt.inputs { masks[input].has(cell) })
        }
    } else {
      attempt.state is :waiting | :lost
    }
  }
}

proof fn mask_is_exact(masks: [Mask], table: AttemptTable, id: Int, cell: Cell) {
  require masks_are_current(masks, table.attempts)
  require 0 <= id < masks.size, masks[id].has(table.attempts[id].home)
  claim masks[id].has(cell) == depends_on(table.attempts, id, cell)
  decreases id

  prove every input in table.attempts[id].inputs {
    masks[input].has(cell) == depends_on(table.attempts, input, cell)
  } by {
    mask_is_exact(masks, table, input, cell)
  }
}

// Every attempt at a run has the run's place in the file's order.
data Queued { run_id: RunId, id: AttemptId }

fn is_earlier(a: Queued, b: Queued) -> Bool { a.run_id < b.run_id }

// Submits each run's first attempt to a new kernel. It gets the run's own number, so the run's
// inputs name the attempts that it reads.
pub fn Scheduler.new(policy: Policy, workload: Workload, edit kernel: Kernel) -> Scheduler {
  proved require kernel.table.attempts.is_empty() and kernel.table.failed == Mask.empty()
  proved require is_machine_of(kernel, workload)
  claim result.policy == policy
  claim kernel.table.attempts.size == workload.runs.size
  claim every id, run in workload.runs {
    kernel.table.attempts[id].home == run.home and kernel.table.attempts[id].inputs == run.inputs
  }

  claim every id, attempt in kernel.table.attempts {
    attempt.run_id == id and attempt.state is :waiting
  }

  claim kernel.table.has_no_lost_run()
  claim result.agrees_with(kernel) and is_machine_of(kernel, workload)

  var scheduler = Scheduler {
    policy,
    queues: List.filled(workload.cell_sizes.size, Heap<Queued>()),
    when_idle: capacities(workload, Mask.empty()),
  }

  for at, run in workload.runs {
    invariant kernel.table.attempts.size == at and is_machine_of(kernel, workload)
    invariant kernel.table.latest.size == at
    invariant every done, attempt in kernel.table.attempts {
      attempt.run_id == done and attempt.state is :waiting
    }

    _ = kernel.submit(run.home, run.inputs)
  }

  scheduler.note_submitted(kernel)
  scheduler
}

// Takes in the attempts that have been submitted since it last looked.
pub fn Scheduler.note_submitted(edit self, kernel: Kernel) {
  proved require @agrees_but_for_new_attempts(kernel)
  claim @agrees_with(kernel)

  (first, count) = (@depends_on.size, kernel.table.attempts.size)
  @readers.grow_to(count, [])
  @missing_inputs.grow_to(count, 0)
  @depends_on.grow_to(count, Mask.empty())
  for id in first..count { @admit(kernel, AttemptId(id)) }
}

// Queues an attempt, or has it wait for its inputs.
fn Scheduler.admit(edit self, kernel: Kernel, id: AttemptId) {
  proved require masks_are_current(@depends_on, kernel.table.attempts)
  claim masks_are_current(@depends_on, kernel.table.attempts)

  var missing: Size = 0
  for input in kernel.table.attempts[id].inputs {
    if kernel.table.attempts[input].state is :finished { continue }
    @readers[input].push(id)
    missing += 1
  }

  @missing_inputs[id] = missing
  if missing == 0 { @enqueue(kernel, id) }
}

// allow(slow-guard): the check looks at each input once, as working out the mask does anyway.
fn Scheduler.enqueue(edit self, kernel: Kernel, id: AttemptId) {
  require is_waiting(kernel, id)
  require kernel.table.attempts[id].inputs.all(
    input => kernel.table.attempts[input].state is :finished
  )
  proved require masks_are_current(@depends_on, kernel.table.attempts)
  claim masks_are_current(@depends_on, kernel.table.attempts)

  attempt = kernel.table.attempts[id]
  @depends_on[id] = attempt.dependencies(@depends_on)
  @queues[attempt.home].push(Queued { run_id: attempt.run_id, id }, is_earlier)
}

pub fn Scheduler.note_finished(edit self, kernel: Kernel, id: AttemptId) {
  proved require @agrees_with(kernel)
  claim @agrees_with(kernel)

  // An attempt finishes once, so its list isn't needed again.
  for reader in replace(edit @readers[id], []) {
    @missing_inputs[reader] -= 1
    if @missing_inputs[reader] == 0 and is_waiting(kernel, reader) { @enqueue(kernel, reader) }
  }
}

// Forgets the attempts that were lost. Their results' pages are free again, so an attempt that was
// too large gets another chance.
pub fn Scheduler.note_recovery(edit self, workload: Workload, kernel: Kernel) {
  proved require masks_are_current(@depends_on, kernel.table.attempts)
  proved require is_machine_of(kernel, workload)
  claim @agrees_with(kernel)

  for id in replace(edit @too_large, []) {
    if is_waiting(kernel, id) { @enqueue(kernel, id) }
  }

  for edit queue in @queues {
    queue.retain(queued => is_waiting(kernel, queued.id), is_earlier)
  }

  @when_idle = capacities(workload, kernel.table.failed)
  for id, attempt in kernel.table.attempts {
    invariant @when_idle.size == kernel.cores.size and every cell, room in @when_idle {
      room.cores == kernel.cores_when_idle(cell)
        and room.pages
          == kernel.pages_when_idle(cell) + results_in(kernel.memory.tables[id..], cell)
    }

    if attempt.state is :running | :finished { @reserve_result_page(kernel, AttemptId(id)) }
  }
}

fn is_waiting(kernel: Kernel, id: AttemptId) -> Bool { kernel.table.attempts[id].state is :waiting }

fn capacities(workload: Workload, failed: Mask) -> List<Room> {
  List.filled_by(workload.cell_sizes.size, cell => {
    size = workload.cell_sizes[cell]
    if failed.has(cell) { Room {} } else { Room { cores: size.cores, pages: size.pages } }
  })
}

// Starts every attempt that can start now, and returns them. Each start keeps a page for good,
// which can change what the other attempts should wait for, so the queues are looked at again after
// it.
pub fn Scheduler.start_attempts(
  edit self,
  workload: Workload,
  edit kernel: Kernel,
) -> List<AttemptId> {
  proved require @agrees_with(kernel) and is_machine_of(kernel, workload)
  claim @agrees_with(kernel) and is_machine_of(kernel, workload)
  claim if (old kernel).table.has_no_lost_run() { kernel.table.has_no_lost_run() }
  claim before Kernel.start(before_start, id, shares) {
    is_true_to(old @policy, workload, before_start, id, shares)
  }

  var started = List<AttemptId>()
  while @next_turn(workload, kernel) is some(turn) {
    invariant if (old kernel).table.has_no_lost_run() { kernel.table.has_no_lost_run() }

    @queues[kernel.table.attempts[turn.id].home].pop(is_earlier)
    if turn.shares is some(shares) {
      @start(edit kernel, turn.id, shares)
      started.push(turn.id)
    } else {
      @too_large.push(turn.id)
    }
  }

  started
}

// An attempt that leaves its queue. It has no shares if the machine has no room for it.
data Turn { id: AttemptId, shares: List<Share>? }

// The attempt at the head of a queue, with what it asks for.
data Candidate { id: AttemptId, request: Request }

spec fn Candidate.is_current(self, workload: Workload, kernel: Kernel) -> Bool {
  is_request_of(@request, workload, kernel, @id)
}

// A borrower's place in the file, and in the list of borrowers. These sort faster than candidates.
data Place { run_id: RunId, at: u32 }

// An attempt that has to wait holds up those behind it in its own queue, and no others. Each cell
// serves its own queue before it lends anything, or one borrower would push the lender's attempts
// into borrowing too.
fn Scheduler.next_turn(self, workload: Workload, kernel: Kernel) -> Turn? {
  proved require @agrees_with(kernel)
  claim if result is some(turn) and turn.shares is some(shares) {
    kernel.can_give(shares) and is_true_to(@policy, workload, kernel, turn.id, shares)
  }

  vacancies = @vacancies(kernel)
  var placer = Placer.new(@policy, vacancies), borrowers = List<Candidate>(), places = List<Place>()
  borrowers.reserve(@queues.size)
  places.reserve(@queues.size)
  for queue in @queues {
    invariant every borrower in borrowers { borrower.is_current(workload, kernel) }

    head = queue.peek() else continue
    id = head.id
    request = @request(workload, kernel, id)
    if not vacancies.could_ever_hold(request) { return Turn { id, shares: none } }
    candidate = Candidate { id, request }
    if vacancies.fits_at_home(request) { return @offer(workload, kernel, edit placer, candidate) }
    if not vacancies.could_hold_now(request) { continue }
    places.push(Place { run_id: head.run_id, at: u32(borrowers.size) })
    borrowers.push(candidate)
  }

  places.sort_with((a, b) => a.run_id < b.run_id)
  for place in places {
    if @offer(workload, kernel, edit placer, borrowers[place.at]) is some(turn) { return turn }
  }

  none
}

fn Scheduler.offer(
  self,
  workload: Workload,
  kernel: Kernel,
  edit placer: Placer,
  candidate: Candidate,
) -> Turn? {
  proved require @agrees_with(kernel) and candidate.is_current(workload, kernel)
  proved require placer.policy == @policy and are_current(placer.vacancies.by_cell, kernel)
  claim if result is some(turn) and turn.shares is some(shares) {
    kernel.can_give(shares) and is_true_to(@policy, workload, kernel, turn.id, shares)
  }

  (id, request) = (candidate.id, candidate.request)
  spec vacancies = placer.vacancies
  prove total_of(vacancies.by_cell, request.depends_on, vacancy => vacancy.when_idle.cores)
    == own_total(kernel, id, cell => kernel.cores_when_idle(cell))
  prove total_of(vacancies.by_cell, request.depends_on, vacancy => vacancy.when_idle.pages)
    == own_total(kernel, id, cell => kernel.pages_when_idle(cell))
  match placer.place(request) {
    :start(shares) => {
      prove every share in shares {
        total_besides(
          vacancies.by_cell,
          request.depends_on,
          shares,
          share.cell,
          vacancy => vacancy.when_idle.cores,
        ) == others_total(kernel, id, shares, share.cell, cell => kernel.cores_when_idle(cell))
      }

      prove every share in shares {
        total_besides(
          vacancies.by_cell,
          request.depends_on,
          shares,
          share.cell,
          vacancy => vacancy.when_idle.pages,
        ) == others_total(kernel, id, shares, share.cell, cell => kernel.pages_when_idle(cell))
      }

      Turn { id, shares }
    }
    :no_room => Turn { id, shares: none }
    :wait => none
  }
}

spec fn is_request_of(request: Request, workload: Workload, kernel: Kernel, id: AttemptId) -> Bool {
  attempts = kernel.table.attempts
  id < attempts.size
    and attempts[id].run_id < workload.runs.size
    and request.need.cores == workload.runs[attempts[id].run_id].tasks
    and request.need.pages == workload.runs[attempts[id].run_id].pages
    and every cell: Cell {
      request.depends_on.has(cell) == depends_on(attempts, id, cell)
    }
}

fn Scheduler.request(self, workload: Workload, kernel: Kernel, id: AttemptId) -> Request {
  proved require @agrees_with(kernel)
  claim is_request_of(result, workload, kernel, id)

  run = workload.runs[kernel.table.attempts[id].run_id]
  need = Room { cores: run.tasks, pages: run.pages }
  request = Request { need, home: kernel.table.attempts[id].home, depends_on: @depends_on[id] }
  prove every cell: Cell {
    request.depends_on.has(cell) == depends_on(kernel.table.attempts, id, cell)
  } by {
    mask_is_exact(@depends_on, kernel.table, id, cell)
  }

  request
}

fn Scheduler.start(edit self, edit kernel: Kernel, id: AttemptId, shares: [Share]) {
  require @depends_on[id].has(kernel.table.attempts[id].home)
  proved require @agrees_with(kernel) and kernel.can_give(shares)
  claim @agrees_with(kernel)

  // allow(slow-guard): it looks at each input once, and an attempt starts only once.
  kernel.start(id, shares)
  @depends_on[id] = @depends_on[id].union(kernel.table.attempts[id].direct)
  @reserve_result_page(kernel, id)
}

fn Scheduler.reserve_result_page(edit self, kernel: Kernel, id: AttemptId) {
  @when_idle[kernel.memory.tables[id][result_page].cell].pages -= 1
}

spec fn are_current(by_cell: [Vacancy], kernel: Kernel) -> Bool {
  by_cell.size == kernel.cores.size and every cell, vacancy in by_cell {
    vacancy.now.cores == kernel.idle_cores[cell]
      and vacancy.now.pages == kernel.memory.banks[cell].free.size
      and vacancy.when_idle.cores == kernel.cores_when_idle(cell)
      and vacancy.when_idle.pages == kernel.pages_when_idle(cell)
  }
}

fn Scheduler.vacancies(self, kernel: Kernel) -> Vacancies {
  proved require @agrees_with(kernel)
  claim are_current(result.by_cell, kernel)

  Vacancies.new(List.filled_by(kernel.idle_cores.size, cell => Vacancy {
    now: kernel.room_now(cell),
    when_idle: @when_idle[cell],
  }))
}
