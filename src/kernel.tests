import ./memory { Ledger }

fn three_cells() -> Kernel { Kernel.new(List.filled(3, CellSize { cores: 2, pages: 4 })) }

// Cells 0 and 1 host a task each, and cells 0 and 2 give two pages each.
const spread = [
  Share { cell: 0, tasks: 1, pages: 2 },
  Share { cell: 1, tasks: 1, pages: 0 },
  Share { cell: 2, tasks: 0, pages: 2 },
]

test "an attempt takes its shares, and gives back all but its result" {
  var kernel = three_cells()
  id = kernel.submit(0, [])
  kernel.start(id, spread)
  expect kernel.idle_cores == [1, 1, 2]
  expect kernel.memory.ledger() == Ledger { owned: 4, free: 8, lost: 0 }
  kernel.finish(id)
  expect kernel.idle_cores == [2, 2, 2]
  expect kernel.memory.ledger() == Ledger { owned: 1, free: 11, lost: 0 }
}

test "an attempt reads the result of its input from another cell" {
  var kernel = three_cells()
  upstream = kernel.submit(0, [])
  downstream = kernel.submit(2, [upstream])
  kernel.start(upstream, spread)
  kernel.write(upstream, 1, result_page, 42)
  kernel.finish(upstream)
  kernel.start(downstream, [Share { cell: 2, tasks: 1, pages: 1 }])
  expect kernel.read_input(downstream, 0) == 42
}

test "a lender can damage only the pages that it lent, and a host all of them" {
  var kernel = three_cells()
  id = kernel.submit(0, [])
  kernel.start(id, spread)
  for address in copy kernel.memory.tables[id] {
    expect kernel.wild_write(2, address, 9) == (address.cell == 2)
    expect kernel.wild_write(1, address, 9)
  }
}

test "recovery sorts a lost attempt's pages by what the failed cell could reach" {
  (failed, recovery, idle_cores) = each<(Cell, Recovery, [u32; 3])>(
    (0, Recovery { lost: 4, discarded: 2 }, [0, 2, 2]),
    (1, Recovery { lost: 4, discarded: 4 }, [2, 0, 2]),
    (2, Recovery { lost: 4, reclaimed: 2 }, [2, 2, 0]),
  )
  var kernel = three_cells()
  kernel.start(kernel.submit(0, []), spread)
  expect kernel.recover(failed) == recovery
  expect kernel.memory.ledger() == Ledger { owned: 0, free: 8, lost: 4 }
  expect kernel.idle_cores == idle_cores
}

test "an attempt that shares a healthy cell with a lost one keeps its core and its data" {
  var kernel = three_cells()
  borrower = kernel.submit(0, [])
  neighbor = kernel.submit(0, [])
  kernel.start(borrower, spread)
  kernel.start(neighbor, [Share { cell: 0, tasks: 1, pages: 2 }])
  kernel.write(neighbor, 0, 1, 42)
  expect not kernel.wild_write(1, kernel.memory.tables[neighbor][1], 9)
  _ = kernel.recover(1)
  expect kernel.table.attempts.map(attempt => attempt.state) == [:lost, :running]
  expect kernel.read(neighbor, 1) == 42 and kernel.idle_cores == [1, 0, 2]
}

test "a second failure doesn't give a lost attempt's cores back again" {
  var kernel = three_cells()
  kernel.start(kernel.submit(0, []), spread)
  _ = kernel.recover(2)
  expect kernel.recover(1) == Recovery { lost: 4 }
  expect kernel.idle_cores == [2, 0, 0]
  expect kernel.memory.ledger() == Ledger { owned: 0, free: 4, lost: 8 }
}

test "a new attempt holds nothing until it starts, and sees nothing that the lost one wrote" {
  var kernel = three_cells()
  lost = kernel.submit(0, [])
  kernel.start(lost, spread)
  kernel.write(lost, 0, result_page, 42)
  _ = kernel.recover(2)
  again = kernel.resubmit(0, 0)
  expect kernel.idle_cores == [2, 2, 0] and kernel.memory.ledger().owned == 0
  kernel.start(again, [Share { cell: 0, tasks: 2, pages: 4 }])
  expect kernel.read(again, result_page) == 0
}
