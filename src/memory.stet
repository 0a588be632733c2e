// The whole machine's memory: a bank in each cell, and a page table for each attempt. An attempt
// names a page by its index in that table, and the page can be in any cell's bank.
import ./attempts { AttemptId }
import ./banks { Bank, Frame, Word }
import ./masks { Cell, Mask, max_cells }

pub data Address { cell: u8, frame: u32 }

pub data Ledger { owned: Int, free: Int, lost: Int }

pub type Memory { pub readonly banks: List<Bank>, pub readonly tables: List<List<Address>> }
  claim @banks.size <= max_cells
  claim every cell, bank in @banks { bank.cell == cell }

  // Each entry of a page table leads to a frame that points back at it, so no two share a frame.
  claim every attempt, table in @tables {
    every index, address in table {
      address.cell < @banks.size
        and address.frame < @banks[address.cell].frames.size
        and @banks[address.cell].frames[address.frame].holder is :owned(owner, at)
        and owner == attempt
        and at == index
    }
  }

  // And each owned frame is in its owner's table, so none leaks.
  claim every cell, bank in @banks {
    every number, frame in bank.frames {
      if frame.holder is :owned(attempt, index) {
        attempt < @tables.size
          and index < @tables[attempt].size
          and @tables[attempt][index].cell == cell
          and @tables[attempt][index].frame == number
      }
    }
  }

  claim @tables.sum(table => table.size)
    == @banks.sum(bank => bank.frames.count(frame => frame.holder is :owned(_, _)))

pub spec fn Memory.pages_owned(self) -> Int {
  claim result >= 0

  @tables.sum(table => table.size)
}

pub proof fn Memory.pages_owned_is_bounded(self) { claim @pages_owned() <= max_cells << 32 }

// Takes the number of pages in each cell.
pub fn Memory.new(sizes: [u32]) -> Memory {
  require sizes.size <= max_cells
  claim result.tables.is_empty() and result.banks.size == sizes.size
  claim every cell, bank in result.banks {
    bank.frames.size == sizes[cell] and every frame in bank.frames { frame.holder is :free }
  }

  Memory { banks: List.filled_by(sizes.size, cell => Bank.new(cell, sizes[cell])), tables: [] }
}

pub fn Memory.add_table(edit self) { @tables.push([]) }

pub fn Memory.frame(self, attempt: AttemptId, index: Int) -> Frame {
  address = @tables[attempt][index]
  @banks[address.cell].frames[address.frame]
}

// Sizes an attempt's table in one step, which is quicker than letting it grow.
pub fn Memory.reserve(edit self, attempt: AttemptId, pages: Size) {
  @tables[attempt].reserve(pages)
}

// Adds a page from this cell to the end of an attempt's table. The attempt's hosts may write to it.
pub fn Memory.grow(edit self, attempt: AttemptId, cell: Cell, hosts: Mask) {
  index = u32(@tables[attempt].size)
  frame = @banks[cell].allocate(attempt, index, hosts)
  @tables[attempt].push(Address { cell: u8(cell), frame })
}

// Gives an attempt's last page back to the cell that it came from.
pub fn Memory.shrink(edit self, attempt: AttemptId) {
  require attempt < @tables.size, not @tables[attempt].is_empty()
  claim never panics
  claim @pages_owned() == (old self).pages_owned() - 1

  address = @tables[attempt].pop() else panic("the attempt has a page to give back")
  @banks[address.cell].release(address.frame)

  // A finished attempt keeps one page to the end, and mustn't keep room for all that it once had.
  if @tables[attempt].size == 1 { @tables[attempt].shrink_to_fit() }
}

// A write to a physical address, as the hardware sees it. Returns false if the firewall dropped it.
pub fn Memory.write(edit self, writer: Cell, address: Address, word: Word) -> Bool {
  @banks[address.cell].write(writer, address.frame, word)
}

// Writes off a failed cell's bank, once no attempt has a page in it.
pub fn Memory.lose_bank(edit self, cell: Cell) {
  proved require cell < @banks.size
  proved require every frame in @banks[cell].frames { frame.holder is not :owned(_, _) }

  @banks[cell].lose()
}

// Counts owned pages from the page tables, free ones from the free lists and lost ones from the
// frames, so the three only add up to the machine's size if all of those agree.
pub fn Memory.ledger(self) -> Ledger {
  claim result.free == @banks.sum(bank => bank.frames.count(frame => frame.holder is :free))
  claim result.lost == @banks.sum(bank => bank.frames.count(frame => frame.holder is :lost))
  claim result.owned + result.free + result.lost == @banks.sum(bank => bank.frames.size)

  // Within each bank, a frame is one of the three.
  prove every bank in @banks {
    bank.frames.count(frame => frame.holder is :owned(_, _))
        + bank.free.size
        + bank.frames.count(frame => frame.holder is :lost)
      == bank.frames.size
  }

  Ledger {
    owned: @tables.sum(table => table.size),
    free: @banks.sum(bank => bank.free.size),
    lost: @banks.sum(bank => bank.frames.count(frame => frame.holder is :lost)),
  }
}
