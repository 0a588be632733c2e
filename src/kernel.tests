import ./memory { Ledger }

fn three_cells() -> Kernel { Kernel.new(List.filled(3, CellSize { cores: 2, pages: 4 })) }

// Cells 0 and 1 host a task each, and cells 0 and 2 give two pages each.
const spread = [
  Share { cell: 0, tasks: 1, pages: 2 },
  Share { cell: 1, tasks: 1, pages: 0 },
  Share { cell: 2, tasks: 0, pages: 2 },
]

test "a run takes its shares, and gives back all but its result" {
  var kernel = three_cells()
  id = kernel.submit(0, [])
  kernel.start(id, spread)
  expect kernel.idle_cores == [1, 1, 2]
  expect kernel.memory.ledger() == Ledger { owned: 4, free: 8, lost: 0 }
  kernel.finish(id)
  expect kernel.idle_cores == [2, 2, 2]
  expect kernel.memory.ledger() == Ledger { owned: 1, free: 11, lost: 0 }
}

test "a run reads the result of its input from another cell" {
  var kernel = three_cells()
  upstream = kernel.submit(0, [])
  downstream = kernel.submit(2, [upstream])
  kernel.start(upstream, spread)
  kernel.write(upstream, 1, result_page, 42)
  kernel.finish(upstream)
  kernel.start(downstream, [Share { cell: 2, tasks: 1, pages: 1 }])
  expect kernel.read_input(downstream, 0) == 42
}

test "a lender can damage only the pages that it lent, and a host all of them" {
  var kernel = three_cells()
  id = kernel.submit(0, [])
  kernel.start(id, spread)
  for address in copy kernel.memory.tables[id] {
    expect kernel.wild_write(2, address, 9) == (address.cell == 2)
    expect kernel.wild_write(1, address, 9)
  }
}
