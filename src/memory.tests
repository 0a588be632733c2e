type Small = u8 where it < 3
type Step = grow(attempt: Small, cell: Small) | shrink(attempt: Small)

test "every frame is in exactly one page table or free list" (steps: List<Step>) {
  var memory = Memory.new([2, 0, 4])
  for _ in 0..3 { memory.add_table() }
  for step in steps {
    match step {
      :grow(attempt, cell) => if not memory.banks[cell].free.is_empty() {
        memory.grow(attempt, cell, Mask.only(cell))
      }
      :shrink(attempt) => if not memory.tables[attempt].is_empty() { memory.shrink(attempt) }
    }

    owned =
      memory.tables.flat_map(table => table.map(address => (Int(address.cell), address.frame)))
    free = memory.banks.flat_map(bank => bank.free.map(frame => (Int(bank.cell), frame)))
    expect (owned + free).sorted() == [(0, 0), (0, 1), (2, 0), (2, 1), (2, 2), (2, 3)]
    expect memory.ledger() == Ledger { owned: owned.size, free: free.size, lost: 0 }
  }
}

test "a borrowed page is written by its borrower, and goes back to its lender" {
  var memory = Memory.new([1, 1, 5])
  memory.add_table()
  memory.grow(0, 1, Mask.only(0))
  address = memory.tables[0][0]
  expect memory.write(0, address, 7) and not memory.write(2, address, 8)
  expect memory.frame(0, 0).word == 7
  memory.lose_bank(2)
  expect memory.ledger() == Ledger { owned: 1, free: 1, lost: 5 }
  memory.shrink(0)
  expect memory.banks[1].free.size == 1
}
