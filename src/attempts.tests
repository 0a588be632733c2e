fn lost_attempts(table: AttemptTable) -> List<Int> {
  List.filled_by(table.attempts.size, id => id).filter(id => table.attempts[id].state is :lost)
}

// Attempt 0 lives on cell 0 and borrows from cell 1. Attempt 1 reads it, attempt 2 reads attempt 1,
// and attempt 3 is on its own.
fn chain() -> AttemptTable {
  var table = AttemptTable.new()
  first = table.submit(0, [])
  second = table.submit(2, [first])
  _ = table.submit(3, [second])
  _ = table.submit(2, [])
  table.start(first, [Share { cell: 0, tasks: 1, pages: 0 }, Share { cell: 1, tasks: 0, pages: 1 }])
  table
}

test "a mask has the cells of an attempt and of all that's upstream" {
  expect chain().trace().map(mask => mask.cells()) == [[0, 1], [0, 1, 2], [0, 1, 2, 3], [2]]
}

test "damage flows downstream, and never upstream" {
  (cell, lost) = each<(Cell, List<Int>)>((1, [0, 1, 2]), (2, [1, 2, 3]), (3, [2]), (63, []))
  var table = chain()
  table.condemn(cell)
  expect lost_attempts(table) == lost
}

test "a finished attempt still depends on the cells that it used" {
  var table = chain()
  table.finish(0)
  table.condemn(1)
  expect lost_attempts(table) == [0, 1, 2]
}

test "a new attempt reads the latest attempt of its input, and inherits no dependence" {
  var table = chain()
  table.condemn(1)
  for run_id, home in [0, 2, 3] { _ = table.resubmit(RunId(run_id), home) }
  expect table.latest == [4, 5, 6, 3] and lost_attempts(table) == [0, 1, 2]
  expect table.attempts[4..].map(attempt => copy attempt.inputs) == [[], [4], [5]]
  expect table.trace()[4..].map(mask => mask.cells()) == [[0], [0, 2], [0, 2, 3]]
}

test "a new attempt goes on reading an input that survived, and can be lost in turn" {
  var table = chain()
  table.condemn(3)
  second_attempt = table.resubmit(2, 4)
  table.condemn(4)
  third_attempt = table.resubmit(2, 5)
  expect lost_attempts(table) == [2, Int(second_attempt)]
    and table.latest == [0, 1, third_attempt, 3]
  expect table.attempts[third_attempt].inputs == [1]
}
