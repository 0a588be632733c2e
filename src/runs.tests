fn lost_runs(table: RunTable) -> List<Int> {
  List.filled_by(table.runs.size, id => id).filter(id => table.runs[id].state is :lost)
}

// Run 0 lives on cell 0 and borrows from cell 1. Run 1 reads it, run 2 reads run 1, and run 3 is
// on its own.
fn chain() -> RunTable {
  var table = RunTable.new()
  first = table.submit(0, [])
  second = table.submit(2, [first])
  _ = table.submit(3, [second])
  _ = table.submit(2, [])
  table.start(first, [Share { cell: 0, tasks: 1, pages: 0 }, Share { cell: 1, tasks: 0, pages: 1 }])
  table
}

test "a mask has the cells of a run and of all that's upstream" {
  expect chain().trace().map(mask => mask.cells()) == [[0, 1], [0, 1, 2], [0, 1, 2, 3], [2]]
}

test "damage flows downstream, and never upstream" {
  (cell, lost) = each<(Cell, List<Int>)>((1, [0, 1, 2]), (2, [1, 2, 3]), (3, [2]), (63, []))
  var table = chain()
  table.condemn(cell)
  expect lost_runs(table) == lost
}

test "a finished run still depends on the cells that it used" {
  var table = chain()
  table.finish(0)
  table.condemn(1)
  expect lost_runs(table) == [0, 1, 2]
}
