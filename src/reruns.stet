// Decides which runs are attempted again after a recovery, and where.
import ./attempts { AttemptId, RunId }
import ./kernel { Kernel }
import ./masks { Cell }
import ./rooms { Room }

// How many new attempts a recovery made, and where the failed cell's runs went, if it had any.
pub data Reruns { count: Size = 0, new_home: Cell? = none }

// Gives each run that was lost a new attempt, unless no cell is left.
pub fn rerun_lost(edit kernel: Kernel) -> Reruns {
  // The attempts that there were, and their pages and cores, are left alone.
  claim only_gained_attempts(kernel, old kernel)
  claim result.count == kernel.table.attempts.size - (old kernel).table.attempts.size
  claim every attempt in kernel.table.attempts[(old kernel).table.attempts.size..] {
    attempt.state is :waiting
  }

  claim has_no_cell_left(kernel) or kernel.table.has_no_lost_run()
  claim every run_id, id in kernel.table.latest {
    is_kept_or_rerun(old kernel, run_id, id, kernel.table.attempts[id].home)
  }

  var reruns = Reruns {}
  refuge = roomiest_cell(kernel) else return reruns
  for run_id in 0..kernel.table.latest.size {
    invariant every other, id in kernel.table.latest {
      if other < run_id {
        kernel.table.attempts[id].state is not :lost
          and is_kept_or_rerun(old kernel, other, id, kernel.table.attempts[id].home)
      } else {
        id == (old kernel).table.latest[other]
      }
    }

    last = kernel.table.latest[run_id]
    if kernel.table.attempts[last].state is not :lost { continue }
    var home = kernel.table.attempts[last].home
    if kernel.table.failed.has(home) {
      home = refuge
      reruns.new_home = refuge
    }

    _ = kernel.resubmit(RunId(run_id), home)
    reruns.count += 1
  }

  reruns
}

spec fn only_gained_attempts(after: Kernel, before: Kernel) -> Bool {
  after.table.attempts.size >= before.table.attempts.size
    and after.table.attempts[..before.table.attempts.size] == before.table.attempts
    and after.table.latest.size == before.table.latest.size
    and after.table.failed == before.table.failed
    and after.memory.tables[..before.table.attempts.size] == before.memory.tables
    and after.memory.banks == before.memory.banks
    and after.idle_cores == before.idle_cores
    and after.cores == before.cores
    and after.rogues == before.rogues
}

// A run has another attempt only if it was lost, and another home only if its own has failed.
spec fn is_kept_or_rerun(before: Kernel, run_id: Int, id: AttemptId, home: Cell) -> Bool {
  if not 0 <= run_id < before.table.latest.size { return false }
  last = before.table.attempts[before.table.latest[run_id]]
  id == before.table.latest[run_id]
    or (last.state is :lost
      and if before.table.failed.has(last.home) {
        is_roomiest(before, home)
      } else {
        home == last.home
      })
}

// Of the cells that aren't known to have failed, the one with the most idle cores, and then the
// most free pages. A tie goes to the first in the file.
fn roomiest_cell(kernel: Kernel) -> Cell? {
  claim (result is none) == has_no_cell_left(kernel)
  claim if result is some(cell) { is_roomiest(kernel, cell) }

  var best: Cell? = none
  for cell in 0..kernel.idle_cores.size {
    invariant match best {
      some(leader) => leader < cell and not kernel.table.failed.has(leader)
      none => every other in 0..cell { kernel.table.failed.has(other) }
    }

    invariant every other in 0..cell {
      if best is some(leader) and not kernel.table.failed.has(other) {
        ranks_first(kernel, leader, other)
      }
    }

    if kernel.table.failed.has(cell) { continue }
    if best is some(rival) and not is_roomier(kernel.room_now(cell), kernel.room_now(rival)) {
      continue
    }

    best = cell
  }

  best
}

pub spec fn has_no_cell_left(kernel: Kernel) -> Bool {
  every cell: Cell {
    if cell < kernel.cores.size { kernel.table.failed.has(cell) }
  }
}

spec fn is_roomiest(kernel: Kernel, cell: Cell) -> Bool {
  cell < kernel.cores.size
    and not kernel.table.failed.has(cell)
    and every other in 0..kernel.cores.size {
      kernel.table.failed.has(other) or ranks_first(kernel, cell, other)
    }
}

spec fn ranks_first(kernel: Kernel, cell: Int, other: Int) -> Bool {
  more_cores = Int(kernel.idle_cores[cell]) - kernel.idle_cores[other]
  more_pages = kernel.memory.banks[cell].free.size - kernel.memory.banks[other].free.size
  if more_cores != 0 {
    more_cores > 0
  } else if more_pages != 0 {
    more_pages > 0
  } else {
    cell <= other
  }
}

fn is_roomier(a: Room, b: Room) -> Bool { (a.cores, a.pages) > (b.cores, b.pages) }
