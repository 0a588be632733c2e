// The tick at which `compare` fails the cells when it isn't given one.
import server/scenarios { CommandResult }
import ../main { cells, river_and_tide, rivers }

with scenarios

test "the cells fail halfway through the cautious cycle when that's the shorter" {
  input = """
    cell a cores=2 pages=9
    cell b cores=2 pages=9
    run rain home=b tasks=1 pages=1 ticks=4
    run upper home=a tasks=2 pages=1 ticks=8 reads=rain
    run lower home=a tasks=1 pages=1 ticks=4 reads=upper
    run snow home=b tasks=1 pages=1 ticks=8
    run wide home=b tasks=2 pages=1 ticks=8
    """
  report = cells("compare -", input).stdout
  expect report.contains("5 of 5 survive, done at 16  5 of 5 survive, done at 20\n")
  expect report.starts_with("Each cell fails in turn, at tick 8.\n")
}

test "the default tick is at most 4,294,967,295" {
  input = """
    cell north cores=1 pages=9
    run first home=north tasks=1 pages=1 ticks=4294967295
    run second home=north tasks=1 pages=1 ticks=4294967295
    run third home=north tasks=1 pages=1 ticks=4294967295
    """
  expected = """
    Each cell fails in turn, at tick 4294967295.

    failed cell  cautious placement                   free sharing
    (none)       3 of 3 survive, done at 12884901885  3 of 3 survive, done at 12884901885
    north        0 of 3 survive                       0 of 3 survive

    Runs with no result after the average failure: 3.00 with cautious placement, 3.00 with free sharing

    """
  command = "compare -"
  expect cells(command, input) == CommandResult { stdout: expected }
}

test "--at and --fail take the default tick, and --at gives the same report" (
  lengths: [u32; 6],
  deadline: u32?,
  rerun: Bool,
) {
  // Drawn numbers tend to be small, so these count down from the limit too.
  is_long = each(false, true)
  var input = "cell a cores=1 pages=9\ncell b cores=1 pages=9\n"
  for id, length in lengths {
    ticks = max(if is_long { u32.max_value() - length } else { length }, 1)
    input.add("run r{id} home=a tasks=1 pages=1 ticks={ticks}\n")
  }

  var command = if rerun { "compare - --rerun" } else { "compare -" }
  if deadline is some(last) { command.add(" --deadline {last}") }
  report = cells(command, input).stdout
  tick = report.cut('.').0.trim_prefix("Each cell fails in turn, at tick ")
  expect cells("{command} --at {tick}", input) == CommandResult { stdout: report }
  expect cells("run - --fail a@{tick}", input).exit_code == 0
}

test "the cells fail halfway to a deadline that cuts off both cycles" {
  expected = """
    Each cell fails in turn, at tick 15.

    failed cell  cautious placement                                  free sharing
    (none)       3 of 3 survive (1 missed the deadline), done at 20  3 of 3 survive (1 missed the deadline), done at 20
    north        1 of 3 survive, done at 22                          1 of 3 survive, done at 22
    south        2 of 3 survive (1 missed the deadline), done at 12  2 of 3 survive (1 missed the deadline), done at 12

    Runs with no result after the average failure: 2.00 with cautious placement, 2.00 with free sharing

    """
  command = "compare - --deadline 30"
  expect cells(command, river_and_tide(river_ticks: 40, tide_ticks: 20))
    == CommandResult { stdout: expected }
}

test "the cells fail halfway to the deadline even if no run finishes by then" {
  input = """
    cell north cores=2 pages=10
    cell south cores=2 pages=10
    run snow home=north tasks=2 pages=4 ticks=40
    run rain home=south tasks=1 pages=4 ticks=30
    """
  expected = """
    Each cell fails in turn, at tick 7.

    failed cell  cautious placement                      free sharing
    (none)       2 of 2 survive (2 missed the deadline)  2 of 2 survive (2 missed the deadline)
    north        1 of 2 survive (1 missed the deadline)  1 of 2 survive (1 missed the deadline)
    south        1 of 2 survive (1 missed the deadline)  1 of 2 survive (1 missed the deadline)

    Runs with no result after the average failure: 2.00 with cautious placement, 2.00 with free sharing

    """
  command = "compare - --deadline 15"
  expect cells(command, input) == CommandResult { stdout: expected }
}

test "half of the deadline is rounded down, whether or not a result is ready" {
  input = """
    cell a cores=1 pages=9
    cell b cores=1 pages=9
    run slow home=a tasks=1 pages=1 ticks=50
    run quick home=a tasks=1 pages=1 ticks=8
    """
  (deadline, tick) = each((7, 3), (8, 4))
  expect cells("compare - --deadline {deadline}", input).stdout
    .starts_with("Each cell fails in turn, at tick {tick}.\n")
}

test "a deadline that only sharing meets doesn't move the default tick" {
  expected = """
    Each cell fails in turn, at tick 45.

    failed cell  cautious placement                                             free sharing
    (none)       17 of 17 survive (3 missed the deadline), done at 65           17 of 17 survive, done at 90
    alder        17 of 17 survive (6 missed the deadline), done at 70, 7 rerun  17 of 17 survive (3 missed the deadline), done at 75, 7 rerun
    birch        17 of 17 survive (4 missed the deadline), done at 90, 5 rerun  17 of 17 survive (3 missed the deadline), done at 70, 5 rerun
    cedar        17 of 17 survive (5 missed the deadline), done at 67, 3 rerun  17 of 17 survive (4 missed the deadline), done at 80, 7 rerun
    dogwood      17 of 17 survive (4 missed the deadline), done at 70, 2 rerun  17 of 17 survive (4 missed the deadline), done at 70, 6 rerun
    elm          17 of 17 survive (4 missed the deadline), done at 67, 3 rerun  17 of 17 survive (4 missed the deadline), done at 70, 7 rerun
    fir          17 of 17 survive (3 missed the deadline), done at 85, 3 rerun  17 of 17 survive (2 missed the deadline), done at 85, 5 rerun

    Runs with no result after the average failure: 4.33 with cautious placement, 3.33 with free sharing
    Core-ticks thrown away by the average failure: 213.33 with cautious placement, 471.33 with free sharing
    End of the cycle after the average failure: 90.00 with cautious placement, 90.00 with free sharing
    Latest end of the cycle after a failure: 90 with cautious placement, 90 with free sharing

    """
  command = "compare - --rerun --deadline 90"
  expect cells(command, rivers) == CommandResult { stdout: expected }
}
