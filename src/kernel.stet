// The kernel, which ties runs to their cores and pages. It carries out placements, but doesn't
// choose them.
import ./banks { Word }
import ./masks { Cell, Mask, max_cells }
import ./memory { Address, Memory }
import ./runs { RunId, RunTable, Share }

// A finished run keeps only this page of its table.
pub const result_page = 0

pub data CellSize { cores: u32, pages: u32 }

pub type Kernel {
  pub readonly table: RunTable,
  pub readonly memory: Memory,
  pub readonly idle_cores: List<u32>,
}
  claim is_consistent(@memory, @table)

spec fn is_consistent(memory: Memory, table: RunTable) -> Bool {
  memory.tables.size == table.runs.size
    and owners_are_alive(memory, table)
    and firewalls_match_masks(memory, table)
    and only_failed_cells_lose_pages(memory, table.failed)
}

spec fn owners_are_alive(memory: Memory, table: RunTable) -> Bool {
  every id, run in table.runs {
    if run.state is :waiting | :lost { id < memory.tables.size and memory.tables[id].is_empty() }
  }
}

// A page's owner depends on the cell that it's in, and on every cell that can write to it.
spec fn firewalls_match_masks(memory: Memory, table: RunTable) -> Bool {
  every bank in memory.banks {
    every frame in bank.frames {
      if frame.holder is :owned(id, _) {
        id < table.runs.size and table.runs[id].direct.has(bank.cell) and every cell: Cell {
          if frame.writers.has(cell) { table.runs[id].direct.has(cell) }
        }
      }
    }
  }
}

spec fn only_failed_cells_lose_pages(memory: Memory, failed: Mask) -> Bool {
  every bank in memory.banks {
    every frame in bank.frames { (frame.holder is :lost) == failed.has(bank.cell) }
  }
}

pub fn Kernel.new(sizes: [CellSize]) -> Kernel {
  require sizes.size <= max_cells

  Kernel {
    table: RunTable.new(),
    memory: Memory.new(sizes.map(size => size.pages)),
    idle_cores: sizes.map(size => size.cores),
  }
}

pub fn Kernel.free_pages(self, cell: Cell) -> Size { @memory.banks[cell].free.size }

pub fn Kernel.submit(edit self, home: Cell, inputs: [RunId]) -> RunId {
  @memory.add_table()

  // allow(slow-guard): it looks at each input once.
  @table.submit(home, inputs)
}

// Gives a run its cores and pages. It panics if a cell doesn't have its share to give.
pub fn Kernel.start(edit self, id: RunId, shares: [Share]) {
  // allow(slow-guard): it looks at each input and each share once.
  @table.start(id, shares)
  hosts = hosts_of(shares)
  for share in shares {
    invariant is_consistent(@memory, @table)

    @idle_cores[share.cell] -= share.tasks
    for _ in 0..share.pages {
      invariant is_consistent(@memory, @table)

      @memory.grow(id, share.cell, hosts)
    }
  }
}

// Only the cells that host a task need to write. One that just lends pages is shut out of the rest.
fn hosts_of(shares: [Share]) -> Mask {
  claim every cell: Cell {
    result.has(cell) == any share in shares { share.cell == cell and share.tasks > 0 }
  }

  var hosts = Mask.empty()
  for share in shares {
    if share.tasks > 0 { hosts = hosts.plus(share.cell) }
  }

  hosts
}

// Takes back a run's cores, and all of its pages but its result.
pub fn Kernel.finish(edit self, id: RunId) {
  @table.finish(id)
  return_cores(edit @idle_cores, @table.runs[id].shares)
  while @memory.tables[id].size > result_page + 1 { @memory.shrink(id) }
}

fn return_cores(edit idle_cores: [u32], shares: [Share]) {
  for share in shares { idle_cores[share.cell] += share.tasks }
}

// A run reads one of its own pages.
pub fn Kernel.read(self, id: RunId, index: Int) -> Word { @memory.frame(id, index).word }

// A run reads the result of one of its inputs. Runs have no other way to see each other's pages.
pub fn Kernel.read_input(self, id: RunId, position: Int) -> Word {
  require @table.runs[id].state is :running

  @read(@table.runs[id].inputs[position], result_page)
}

// A run's task on the cell `host` writes to one of the run's own pages.
pub fn Kernel.write(edit self, id: RunId, host: Cell, index: Int, word: Word) {
  if not @memory.write(host, @memory.tables[id][index], word) {
    panic("the firewall is open to each of a run's hosts")
  }
}

// A faulty cell writes to any address that it likes. Returns false if the firewall stopped it.
pub fn Kernel.wild_write(edit self, writer: Cell, address: Address, word: Word) -> Bool {
  @memory.write(writer, address, word)
}
