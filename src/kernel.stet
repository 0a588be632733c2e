// The kernel, which ties attempts to their cores and pages. It carries out placements, but doesn't
// choose them.
import ./attempts {
  Attempt, AttemptId, AttemptTable, RunId, Share, depends_on, is_new_attempt, pages_on,
  survivor_is_independent, tasks_on,
}
import ./banks { Frame, Word }
import ./masks { Cell, Mask, max_cells }
import ./memory { Address, Memory }
import ./rooms { Room }

// A finished attempt keeps only this page of its table.
pub const result_page = 0

pub data CellSize { cores: u32, pages: u32 }

// What became of the pages that a failure touched.
pub data Recovery {
  lost: Size = 0,       // They were in the failed cell.
  discarded: Size = 0,  // They were elsewhere, but the failed cell could write to them.
  reclaimed: Size = 0,  // They were out of its reach, but their attempt was lost.
}

pub type Kernel {
  pub readonly table: AttemptTable,
  pub readonly memory: Memory,
  pub readonly idle_cores: List<u32>,
  pub readonly cores: ProofOnly<List<u32>>,  // how many each cell was built with

  // The last word that each attempt wrote to each of its pages, and the cells that have written
  // wildly.
  pub readonly written: ProofOnly<SpecMap<(AttemptId, Int), Word>> = proof_only(SpecMap()),
  pub readonly rogues: ProofOnly<Mask> = proof_only(Mask.empty()),
}
  claim is_consistent(@memory, @table)
  claim every pub method { same_sizes(@memory, old @memory) and @cores == old @cores }
  claim every pub method except [recover] { @table.failed == old @table.failed }
  claim every pub method except [recover] {
    if (old @table).has_no_lost_run() { @table.has_no_lost_run() }
  }

  // Each core of a working cell is idle or has one task of a running attempt, and a failed cell has
  // none to give.
  claim @cores.size == @memory.banks.size and @idle_cores.size == @cores.size
  claim every attempt in @table.attempts {
    every share in attempt.shares { share.cell < @cores.size }
  }

  claim every cell, idle in @idle_cores {
    idle + busy_cores(@table.attempts, cell)
      == if @table.failed.has(cell) { 0 } else { @cores[cell] }
  }

  // A page holds what its attempt last wrote there, unless the attempt uses a cell that has written
  // wildly.
  claim holds_what_was_written(@memory, @table.attempts, @written, @rogues)
  claim every pub method except [write] { identical(@written, old @written) }
  claim every pub method except [wild_write] { @rogues == old @rogues }

spec fn holds_what_was_written(
  memory: Memory,
  attempts: [Attempt],
  written: SpecMap<(AttemptId, Int), Word>,
  rogues: Mask,
) -> Bool {
  (every id: AttemptId {
    every index: Int {
      if written.has((id, index)) { id < attempts.size and attempts[id].state is not :waiting }
    }
  })
    and every bank in memory.banks {
      every frame in bank.frames {
        if frame.holder is :owned(id, index) and id < attempts.size {
          frame.word == (written.get((id, Int(index))) else 0)
            or attempts[id].direct.overlaps(rogues)
        }
      }
    }
}

pub spec fn busy_cores(attempts: [Attempt], cell: Int) -> Int {
  claim result >= 0

  attempts.sum(attempt => if attempt.state is :running {
    tasks_on(attempt.shares, cell)
  } else {
    0
  })
}

spec fn is_consistent(memory: Memory, table: AttemptTable) -> Bool {
  memory.tables.size == table.attempts.size
    and owners_are_alive(memory, table)
    and firewalls_match_masks(memory, table)
    and only_failed_cells_lose_pages(memory, table.failed)
}

spec fn owners_are_alive(memory: Memory, table: AttemptTable) -> Bool {
  every id, attempt in table.attempts {
    if attempt.state is :waiting | :lost {
      id < memory.tables.size and memory.tables[id].is_empty()
    }
  }
}

// A page's owner depends on the cell that it's in, and on every cell that can write to it.
spec fn firewalls_match_masks(memory: Memory, table: AttemptTable) -> Bool {
  every bank in memory.banks {
    every frame in bank.frames {
      if frame.holder is :owned(id, _) {
        id < table.attempts.size and table.attempts[id].direct.has(bank.cell) and every cell: Cell {
          if frame.writers.has(cell) { table.attempts[id].direct.has(cell) }
        }
      }
    }
  }
}

spec fn only_failed_cells_lose_pages(memory: Memory, failed: Mask) -> Bool {
  every bank in memory.banks {
    every frame in bank.frames { (frame.holder is :lost) == failed.has(bank.cell) }
  }
}

pub fn Kernel.new(sizes: [CellSize]) -> Kernel {
  require sizes.size <= max_cells
  claim result.cores == sizes.map(size => size.cores) and result.idle_cores == result.cores
  claim result.memory.banks.map(bank => bank.frames.size) == sizes.map(size => Int(size.pages))
  claim result.table.attempts.is_empty() and result.table.failed == Mask.empty()
  claim result.written.is_empty() and result.rogues == Mask.empty()

  Kernel {
    table: AttemptTable.new(),
    memory: Memory.new(sizes.map(size => size.pages)),
    idle_cores: sizes.map(size => size.cores),
    cores: proof_only(sizes.map(size => size.cores)),
  }
}

pub fn Kernel.room_now(self, cell: Cell) -> Room {
  Room { cores: @idle_cores[cell], pages: @memory.banks[cell].free.size }
}

// What a cell will have to give once the attempts that are under way have finished.
pub spec fn Kernel.cores_when_idle(self, cell: Cell) -> Int {
  if @table.failed.has(cell) { 0 } else { @cores[cell] }
}

pub spec fn Kernel.pages_when_idle(self, cell: Cell) -> Int {
  size = if @table.failed.has(cell) { 0 } else { @memory.banks[cell].frames.size }
  size - results_in(@memory.tables, cell)
}

pub spec fn results_in(tables: [List<Address>], cell: Int) -> Int {
  tables.count(table => table.size > result_page and table[result_page].cell == cell)
}

pub fn Kernel.submit(edit self, home: Cell, inputs: [AttemptId]) -> AttemptId {
  claim result == old @table.attempts.size and @table.attempts[..result] == old @table.attempts
  claim @table.attempts[result].home == home and @table.attempts[result].inputs == inputs
  claim @table.attempts[result].shares.is_empty() and @table.attempts[result].state is :waiting
  claim spares_other_attempts(@memory, old @memory, result)

  @memory.add_table()

  // allow(slow-guard): it looks at each input once.
  @table.submit(home, inputs)
}

// Gives a lost run a new attempt, which waits and holds nothing.
pub fn Kernel.resubmit(edit self, run_id: RunId, home: Cell) -> AttemptId {
  claim is_new_attempt(@table, old @table, run_id, home) and result == old @table.attempts.size
  claim @memory.banks == old @memory.banks and @idle_cores == old @idle_cores
  claim @memory.tables == old @memory.tables + [[]]

  @memory.add_table()
  @table.resubmit(run_id, home)
}

// Each share comes out of the idle cores and free pages of a cell that hasn't failed.
pub spec fn Kernel.can_give(self, shares: [Share]) -> Bool {
  (every share in shares {
    share.cell < @cores.size and not @table.failed.has(share.cell)
  })
    and (every cell, idle in @idle_cores { tasks_on(shares, cell) <= idle })
    and (every cell, bank in @memory.banks { pages_on(shares, cell) <= bank.free.size })
    and shares.sum(share => Int(share.pages)) < 1 << 32
}

// Gives an attempt its cores and pages.
pub fn Kernel.start(edit self, id: AttemptId, shares: [Share]) {
  require id < @table.attempts.size, @table.attempts[id].state is :waiting
  require @table.attempts[id].inputs.all(input => @table.attempts[input].state is :finished)
  proved require @can_give(shares)
  claim never panics

  // The attempt is recorded as using just these shares, so it's never blamed for another cell.
  claim @table.attempts == (old @table.attempts).with_item_at(id, Attempt {
    ..(old @table.attempts)[id],
    shares,
    direct: @table.attempts[id].direct,
    state: :running,
  })

  claim spares_other_attempts(@memory, old @memory, id)
  claim @memory.tables == (old @memory.tables).with_item_at(id, @memory.tables[id])
  claim @memory.tables[id].size == shares.sum(share => Int(share.pages))

  // allow(slow-guard): it looks at each input and each share once.
  @table.start(id, shares)
  take_cores(edit @idle_cores, shares)
  take_pages(edit @memory, id, shares)
}

fn take_pages(edit memory: Memory, id: AttemptId, shares: [Share]) {
  proved require id < memory.tables.size and memory.tables[id].is_empty()
  proved require every share in shares { share.cell < memory.banks.size }
  proved require every cell, bank in memory.banks { pages_on(shares, cell) <= bank.free.size }
  proved require shares.sum(share => Int(share.pages)) < 1 << 32
  claim never panics
  claim only_took_free_pages(memory, old memory, id, shares)
  claim memory.tables[id].size == shares.sum(share => Int(share.pages))

  memory.reserve(id, shares.sum(share => Int(share.pages)))
  hosts = hosts_of(shares)
  for at, share in shares {
    invariant only_took_free_pages(memory, old memory, id, shares)
    invariant memory.tables[id].size == shares[..at].sum(done => Int(done.pages))
    invariant every cell, bank in old memory.banks {
      memory.banks[cell].free.size == bank.free.size - pages_on(shares[..at], cell)
    }

    prove pages_on(shares, share.cell)
      == pages_on(shares[..at], share.cell) + share.pages + pages_on(shares[at + 1..], share.cell)
    prove shares[..at].sum(done => Int(done.pages)) + share.pages < 1 << 32
    for taken in 0..share.pages {
      invariant only_took_free_pages(memory, old memory, id, shares)
      invariant memory.tables[id].size == shares[..at].sum(done => Int(done.pages)) + taken
      invariant every cell, bank in old memory.banks {
        memory.banks[cell].free.size + (if cell == share.cell { Int(taken) } else { 0 })
          == bank.free.size - pages_on(shares[..at], cell)
      }

      memory.grow(id, share.cell, hosts)
    }
  }
}

// Only the cells that host a task need to write. One that just lends pages is shut out of the rest.
fn hosts_of(shares: [Share]) -> Mask {
  claim every cell: Cell {
    result.has(cell) == any share in shares { share.cell == cell and share.tasks > 0 }
  }

  var hosts = Mask.empty()
  for share in shares {
    if share.tasks > 0 { hosts = hosts.plus(share.cell) }
  }

  hosts
}

// Takes back an attempt's cores, and all of its pages but its result.
pub fn Kernel.finish(edit self, id: AttemptId) {
  require id < @table.attempts.size, @table.attempts[id].state is :running
  claim never panics
  claim terminates
  claim @table.attempts == (old @table.attempts).with_item_at(id, Attempt {
    ..(old @table.attempts)[id],
    state: :finished,
  })

  claim spares_other_attempts(@memory, old @memory, id)
  claim @memory.tables == (old @memory.tables).with_item_at(id, @memory.tables[id])
  claim @memory.tables[id] == (old @memory.tables)[id].first_items(result_page + 1)
  claim every address in @memory.tables[id] {
    frame_at(@memory, address) == frame_at(old @memory, address)
  }

  @table.finish(id)
  return_cores(edit @idle_cores, @table.attempts[id].shares)
  while @memory.tables[id].size > result_page + 1 { @memory.shrink(id) }
}

fn take_cores(edit idle_cores: [u32], shares: [Share]) {
  proved require every share in shares { share.cell < idle_cores.size }
  proved require every cell, idle in idle_cores { tasks_on(shares, cell) <= idle }
  claim never panics
  claim every cell, idle in old idle_cores { idle_cores[cell] == idle - tasks_on(shares, cell) }

  for at, share in shares {
    invariant every cell, idle in old idle_cores {
      idle_cores[cell] == idle - tasks_on(shares[..at], cell)
    }

    idle_cores[share.cell] -= share.tasks
  }
}

fn return_cores(edit idle_cores: [u32], shares: [Share]) {
  proved require every share in shares { share.cell < idle_cores.size }
  proved require every cell, idle in idle_cores { idle + tasks_on(shares, cell) < 1 << 32 }
  claim never panics
  claim every cell, idle in old idle_cores { idle_cores[cell] == idle + tasks_on(shares, cell) }

  for at, share in shares {
    invariant every cell, idle in old idle_cores {
      idle_cores[cell] == idle + tasks_on(shares[..at], cell)
    }

    prove tasks_on(shares, share.cell)
      == tasks_on(shares[..at], share.cell) + share.tasks + tasks_on(shares[at + 1..], share.cell)
    idle_cores[share.cell] += share.tasks
  }
}

// An attempt reads one of its own pages.
pub fn Kernel.read(self, id: AttemptId, index: Int) -> Word {
  claim @is_untainted(id, index) and result == @memory.frame(id, index).word
  claim if @is_out_of_harms_way(id) { result == (@written.get((id, index)) else 0) }

  frame = @memory.frame(id, index)
  prove every cell: Cell {
    if @table.failed.has(cell) { not depends_on(@table.attempts, id, cell) }
  } by {
    survivor_is_independent(@table, id, cell)
  }

  frame.word
}

// An attempt reads the result of one of its inputs. Attempts have no other way to see each other's
// pages.
pub fn Kernel.read_input(self, id: AttemptId, position: Int) -> Word {
  require @table.attempts[id].state is :running
  claim @is_untainted(@table.attempts[id].inputs[position], result_page)
  claim result == @memory.frame(@table.attempts[id].inputs[position], result_page).word
  claim if @is_out_of_harms_way(id) {
    result == (@written.get((@table.attempts[id].inputs[position], result_page)) else 0)
  }

  @read(@table.attempts[id].inputs[position], result_page)
}

// Each cell that has written wildly has been recovered from, or isn't one that the attempt depends
// on.
spec fn Kernel.is_out_of_harms_way(self, id: AttemptId) -> Bool {
  every cell: Cell {
    if @rogues.has(cell) {
      @table.failed.has(cell) or not depends_on(@table.attempts, id, cell)
    }
  }
}

// No failed cell holds the page, can write to it, or had a hand in what its owner put there.
spec fn Kernel.is_untainted(self, id: AttemptId, index: Int) -> Bool {
  address = @memory.tables[id][index]
  every cell: Cell {
    if @table.failed.has(cell) {
      cell != address.cell
        and not @memory.banks[address.cell].frames[address.frame].writers.has(cell)
        and not depends_on(@table.attempts, id, cell)
    }
  }
}

// An attempt's task on the cell `host` writes to one of the attempt's own pages.
pub fn Kernel.write(edit self, id: AttemptId, host: Cell, index: Int, word: Word) {
  // That page gets the word, and nothing else in memory changes.
  claim @memory.tables == old @memory.tables and @table == old @table
  claim every cell, bank in old @memory.banks {
    every number, before in bank.frames {
      is_target = before.holder is :owned(owner, at) and owner == id and at == index
      @memory.banks[cell].frames[number]
        == if is_target { Frame { ..before, word } } else { before }
    }
  }

  claim identical(@written, (old @written).with_entry((id, index), word))

  @written = proof_only(@written.with_entry((id, index), word))
  if not @memory.write(host, @memory.tables[id][index], word) {
    panic("the firewall is open to each of an attempt's hosts")
  }
}

// A faulty cell writes to any address that it likes. Returns false if the firewall stopped it.
pub fn Kernel.wild_write(edit self, writer: Cell, address: Address, word: Word) -> Bool {
  // It can't touch a page of any attempt that would outlive it.
  claim @memory.tables == old @memory.tables and @table == old @table
  claim every cell, bank in old @memory.banks {
    every number, before in bank.frames {
      if before.holder is :owned(id, _) and not depends_on(@table.attempts, id, writer) {
        @memory.banks[cell].frames[number] == before
      }
    }
  }

  claim @rogues == (old @rogues).plus(writer)

  @rogues = proof_only(@rogues.plus(writer))
  @memory.write(writer, address, word)
}

// The survivors' work while they're paused. They trace the damage, and free every page of each lost
// attempt, which takes in all that the failed cell could have written. Then they write off its
// memory.
pub fn Kernel.recover(edit self, failed: Cell) -> Recovery {
  require failed < @memory.banks.size

  // A recovery always comes to its end. If it didn't, it would take every other attempt down too.
  claim never panics
  claim terminates

  // The attempts that depended on the cell are lost, and nothing happens to the others.
  claim @table.failed == (old @table.failed).plus(failed)
  claim every id, attempt in old @table.attempts {
    if depends_on(old @table.attempts, id, failed) {
      @table.attempts[id].state is :lost
    } else {
      @table.attempts[id] == attempt and @memory.tables[id] == (old @memory.tables)[id]
    }
  }

  // A survivor's page is as it was, and one that the failed cell could have written has been wiped.
  claim same_sizes(@memory, old @memory)
  claim every cell, bank in old @memory.banks {
    every number, before in bank.frames {
      if before.holder is :owned(id, _) {
        after = @memory.banks[cell].frames[number]
        (depends_on(old @table.attempts, id, failed) or after == before)
          and if before.writers.has(failed) { after.holder is :free | :lost and after.word == 0 }
      }
    }
  }

  had_cores = @table.attempts.map(attempt => attempt.state is :running)
  @table.condemn(failed)
  for id, attempt in @table.attempts {
    invariant @idle_cores.size == @cores.size
    invariant every cell, idle in old @idle_cores {
      @idle_cores[cell] + busy_cores(@table.attempts[..id], cell)
        == idle + busy_cores((old @table.attempts)[..id], cell)
    }

    if had_cores[id] and attempt.state is :lost { return_cores(edit @idle_cores, attempt.shares) }
  }

  // Every attempt that had a task on the failed cell has been lost.
  prove every attempt in @table.attempts {
    if attempt.state is :running { tasks_on(attempt.shares, failed) == 0 }
  }

  // Each cell has got back just the cores that the lost attempts had.
  prove every cell, idle in old @idle_cores {
    @idle_cores[cell] + busy_cores(@table.attempts, cell)
      == idle + busy_cores(old @table.attempts, cell)
  }

  @idle_cores[failed] = 0
  recovery = free_lost_attempts(edit @memory, @table.attempts, failed)
  @memory.lose_bank(failed)
  Recovery { ..recovery, lost: @memory.banks[failed].frames.size }
}

fn free_lost_attempts(edit memory: Memory, attempts: [Attempt], failed: Cell) -> Recovery {
  require memory.tables.size == attempts.size, attempts.size <= 1 << 32
  claim never panics
  claim only_freed_lost_attempts(memory, old memory, attempts)
  claim every id, attempt in attempts {
    if attempt.state is :lost { memory.tables[id].is_empty() }
  }

  proof memory.pages_owned_is_bounded()
  var recovery = Recovery {}
  for id, attempt in attempts {
    invariant recovery.discarded + recovery.reclaimed + memory.pages_owned()
      <= (old memory).pages_owned()

    if attempt.state is not :lost { continue }
    while memory.tables[id].last() is some(address) {
      invariant recovery.discarded + recovery.reclaimed + memory.pages_owned()
        <= (old memory).pages_owned()
      invariant only_freed_lost_attempts(memory, old memory, attempts)
      invariant every done in 0..id {
        if attempts[done].state is :lost { memory.tables[done].is_empty() }
      }

      if address.cell != failed {
        was_exposed = memory.banks[address.cell].frames[address.frame].writers.has(failed)
        if was_exposed { recovery.discarded += 1 } else { recovery.reclaimed += 1 }
      }

      memory.shrink(AttemptId(id))
    }
  }

  recovery
}

spec fn same_sizes(after: Memory, before: Memory) -> Bool {
  after.banks.size == before.banks.size
    and every cell, bank in before.banks { after.banks[cell].frames.size == bank.frames.size }
}

spec fn frame_at(memory: Memory, address: Address) -> Frame {
  memory.banks[address.cell].frames[address.frame]
}

// Every attempt but this one has the same pages, with the same contents and firewalls.
spec fn spares_other_attempts(after: Memory, before: Memory, id: Int) -> Bool {
  same_sizes(after, before)
    and after.tables.size >= before.tables.size
    and (every other, table in before.tables { other == id or after.tables[other] == table })
    and every cell, bank in before.banks {
      every number, frame in bank.frames {
        if frame.holder is :owned(owner, _) and owner != id {
          after.banks[cell].frames[number] == frame
        }
      }
    }
}

// Each frame that changed was free, and is now a wiped page of this attempt that only its cells can
// reach.
spec fn only_took_free_pages(
  after: Memory,
  before: Memory,
  id: AttemptId,
  shares: [Share],
) -> Bool {
  same_sizes(after, before)
    and after.tables.size == before.tables.size
    and (every other, table in before.tables { other == id or after.tables[other] == table })
    and every cell, bank in before.banks {
      every number, frame in bank.frames {
        now = after.banks[cell].frames[number]
        now == frame
          or (frame.holder is :free
            and now.holder is :owned(owner, _)
            and owner == id
            and now.word == 0
            and now.writers.has(cell)
            and every writer: Cell {
              if now.writers.has(writer) {
                any share in shares { share.cell == writer }
              }
            })
      }
    }
}

spec fn only_freed_lost_attempts(after: Memory, before: Memory, attempts: [Attempt]) -> Bool {
  same_sizes(after, before)
    and before.tables.size == attempts.size
    and after.tables.size == attempts.size
    and (every id, attempt in attempts {
      attempt.state is :lost or after.tables[id] == before.tables[id]
    })
    and every cell, bank in before.banks {
      every number, frame in bank.frames {
        now = after.banks[cell].frames[number]
        now == frame
          or (frame.holder is :owned(id, _)
            and id < attempts.size
            and attempts[id].state is :lost
            and now.holder is :free
            and now.word == 0)
      }
    }
}
