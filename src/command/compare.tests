// `compare`'s rows and averages.
import server/scenarios { CommandResult }
import ../main { cells, one_busy_home, rivers, vast_run }

with scenarios

// The rows

test "a comparison fails each cell under both policies" {
  expected = """
    Each cell fails in turn, at tick 7.

    failed cell  cautious placement          free sharing
    (none)       3 of 3 survive, done at 25  3 of 3 survive, done at 15
    east         0 of 3 survive              0 of 3 survive
    west         3 of 3 survive, done at 27  1 of 3 survive, done at 10

    Runs with no result after the average failure: 1.50 with cautious placement, 2.50 with free sharing

    """
  expect cells("compare small") == CommandResult { stdout: expected }
}

test "a cell that's known to be down from the start costs sharing nothing" {
  report = cells("compare small --at 0 --lag 0 --pause 1").stdout
  expect report.contains("west         3 of 3 survive, done at 26  3 of 3 survive, done at 26\n")
}

test "a machine with nothing that it can run can still be compared" {
  machine = "cell a cores=1 pages=1\n"
  expect cells("compare -", machine).stdout.contains("0 of 0 survive")
  input = machine + "run wide home=a tasks=2 pages=1 ticks=1"
  expect cells("compare -", input).stdout.contains("1 of 1 survive (1 never started)")
}

test "a comparison charges nothing for a failure after a cycle's end" {
  expected = """
    (none)       2 of 2 survive, done at 20  2 of 2 survive, done at 10
    east         0 of 2 survive              2 of 2 survive, done at 10
    west         2 of 2 survive, done at 22  2 of 2 survive, done at 10
    """
  expect cells("compare - --at 15", one_busy_home).stdout.contains(expected)
}

test "a comparison with reruns says what each failure costs in time" {
  expected = """
    Each cell fails in turn, at tick 45.

    failed cell  cautious placement                      free sharing
    (none)       17 of 17 survive, done at 130           17 of 17 survive, done at 90
    alder        17 of 17 survive, done at 180, 7 rerun  17 of 17 survive, done at 140, 7 rerun
    birch        17 of 17 survive, done at 150, 5 rerun  17 of 17 survive, done at 130, 5 rerun
    cedar        17 of 17 survive, done at 132, 3 rerun  17 of 17 survive, done at 140, 7 rerun
    dogwood      17 of 17 survive, done at 132, 2 rerun  17 of 17 survive, done at 130, 6 rerun
    elm          17 of 17 survive, done at 132, 3 rerun  17 of 17 survive, done at 130, 7 rerun
    fir          17 of 17 survive, done at 132, 3 rerun  17 of 17 survive, done at 100, 5 rerun

    Runs with no result after the average failure: 0.00 with cautious placement, 0.00 with free sharing
    Core-ticks thrown away by the average failure: 213.33 with cautious placement, 471.33 with free sharing
    End of the cycle after the average failure: 143.00 with cautious placement, 128.33 with free sharing
    Latest end of the cycle after a failure: 180 with cautious placement, 140 with free sharing

    """
  command = "compare - --rerun"
  expect cells(command, rivers) == CommandResult { stdout: expected }
}

test "a failure that comes too late costs nothing, and counts the cycle's own end" {
  input = """
    cell north cores=2 pages=100
    cell south cores=2 pages=100
    cell east cores=1 pages=100
    run snow home=north tasks=2 pages=10 ticks=10
    run rain home=north tasks=2 pages=10 ticks=8
    """
  expected = """
    Each cell fails in turn, at tick 17.

    failed cell  cautious placement                   free sharing
    (none)       2 of 2 survive, done at 18           2 of 2 survive, done at 10
    north        2 of 2 survive, done at 40, 2 rerun  2 of 2 survive, done at 10
    south        2 of 2 survive, done at 18           2 of 2 survive, done at 10
    east         2 of 2 survive, done at 18           2 of 2 survive, done at 10

    Runs with no result after the average failure: 0.00 with cautious placement, 0.00 with free sharing
    Core-ticks thrown away by the average failure: 12.00 with cautious placement, 0.00 with free sharing
    End of the cycle after the average failure: 28.00 with cautious placement, 10.00 with free sharing
    Latest end of the cycle after a failure: 40 with cautious placement, 10 with free sharing

    """
  command = "compare - --rerun --at 17"
  expect cells(command, input) == CommandResult { stdout: expected }
}

test "a comparison counts the runs that miss the deadline as having no result" {
  expected = """
    Each cell fails in turn, at tick 45.

    failed cell  cautious placement                                              free sharing
    (none)       17 of 17 survive, done at 130                                   17 of 17 survive, done at 90
    alder        17 of 17 survive (3 missed the deadline), done at 115, 7 rerun  17 of 17 survive (1 missed the deadline), done at 125, 7 rerun
    birch        17 of 17 survive (1 missed the deadline), done at 135, 5 rerun  17 of 17 survive, done at 130, 5 rerun
    cedar        17 of 17 survive, done at 132, 3 rerun                          17 of 17 survive (1 missed the deadline), done at 125, 7 rerun
    dogwood      17 of 17 survive, done at 132, 2 rerun                          17 of 17 survive, done at 130, 6 rerun
    elm          17 of 17 survive, done at 132, 3 rerun                          17 of 17 survive, done at 130, 7 rerun
    fir          17 of 17 survive, done at 132, 3 rerun                          17 of 17 survive, done at 100, 5 rerun

    Runs with no result after the average failure: 0.67 with cautious placement, 0.33 with free sharing
    Core-ticks thrown away by the average failure: 213.33 with cautious placement, 471.33 with free sharing
    End of the cycle after the average failure: 133.00 with cautious placement, 126.67 with free sharing
    Latest end of the cycle after a failure: 135 with cautious placement, 135 with free sharing

    """
  command = "compare - --deadline 135 --rerun"
  expect cells(command, rivers) == CommandResult { stdout: expected }
}

test "a comparison gives every row its lag, pause, reruns and deadline" {
  input = """
    cell north cores=2 pages=40
    cell south cores=2 pages=40
    cell east cores=2 pages=40
    run snow home=north tasks=2 pages=10 ticks=10
    run rain home=north tasks=2 pages=10 ticks=8
    run river home=south tasks=1 pages=10 ticks=6 reads=snow,rain
    """
  expected = """
    Each cell fails in turn, at tick 4.

    failed cell  cautious placement                                           free sharing
    (none)       3 of 3 survive, done at 24                                   3 of 3 survive, done at 16
    north        3 of 3 survive (1 missed the deadline), done at 29, 3 rerun  3 of 3 survive, done at 27, 3 rerun
    south        3 of 3 survive, done at 30, 1 rerun                          3 of 3 survive, done at 25, 2 rerun
    east         3 of 3 survive, done at 30                                   3 of 3 survive, done at 22

    Runs with no result after the average failure: 0.33 with cautious placement, 0.00 with free sharing
    Core-ticks thrown away by the average failure: 3.33 with cautious placement, 10.00 with free sharing
    End of the cycle after the average failure: 30.00 with cautious placement, 24.67 with free sharing
    Latest end of the cycle after a failure: 30 with cautious placement, 27 with free sharing

    """
  command = "compare - --at 4 --lag 1 --pause 6 --rerun --deadline 30"
  expect cells(command, input) == CommandResult { stdout: expected }
}

// The averages

test "a run that could never start counts once in the average, whether or not it's lost" {
  input = "cell a cores=1 pages=1\ncell b cores=1 pages=1\nrun wide home=a tasks=3 pages=1 ticks=1"
  expect cells("compare -", input).stdout
    .contains("failure: 1.00 with cautious placement, 1.00 with free sharing\n")
}

test "the average counts the runs that a failure leaves no room for" {
  input = """
    cell a cores=4 pages=100
    cell b cores=4 pages=100
    run first home=a tasks=4 pages=10 ticks=10
    run wide home=a tasks=6 pages=10 ticks=10 reads=first
    run after home=a tasks=1 pages=10 ticks=10 reads=wide
    """
  expected = """
    Each cell fails in turn, at tick 2.

    failed cell  cautious placement                            free sharing
    (none)       3 of 3 survive, done at 30                    3 of 3 survive, done at 30
    a            0 of 3 survive                                0 of 3 survive
    b            3 of 3 survive (2 never started), done at 12  3 of 3 survive (2 never started), done at 12

    Runs with no result after the average failure: 2.50 with cautious placement, 2.50 with free sharing

    """
  expect cells("compare - --at 2", input) == CommandResult { stdout: expected }
}

test "a comparison uses the cycle's end, which can be after the last run's" {
  input = "cell a cores=1 pages=1\ncell b cores=1 pages=1\nrun r home=a tasks=1 pages=1 ticks=4"
  report = cells("compare - --rerun --at 4", input).stdout
  expect report.contains("b            1 of 1 survive, done at 4  ")
  expect report.contains("End of the cycle after the average failure: 11.00 with cautious")
}

test "an average is exact however large it is" {
  report = cells("compare - --rerun --at 4294967295", vast_run).stdout
  expect report.contains("by the average failure: 9223372032559808512.50 with cautious")
}

// Only c0 can hold the three runs, so a new attempt never starts, and the average is 3 / 40.
test "3 runs lost in 40 failures average 0.08, since a half is rounded up" {
  var input = "cell c0 cores=297 pages=3\n", rows = ""
  for cell in 1..40 {
    input.add("cell c{cell} cores=1 pages=1\n")
    rows.add("{"c{cell}".pad_end(11)}  3 of 3 survive, done at 22  3 of 3 survive, done at 22\n")
  }

  for id in 0..3 { input.add("run r{id} home=c0 tasks=99 pages=1 ticks=20\n") }
  average = "average failure: 0.08 with cautious placement, 0.08 with free sharing"
  expected = """
    Each cell fails in turn, at tick 10.

    failed cell  cautious placement          free sharing
    (none)       3 of 3 survive, done at 20  3 of 3 survive, done at 20
    c0           0 of 3 survive              0 of 3 survive
    {rows}
    Runs with no result after the {average}

    """
  expect cells("compare -", input) == CommandResult { stdout: expected }
  expect cells("compare - --rerun", input).stdout.contains("no result after the {average}\n")
}
