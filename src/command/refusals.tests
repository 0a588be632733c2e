// What the command refuses, and how it says so.
import server/scenarios { CommandResult }
import ../main { cells, river_and_tide }

with scenarios

fn refusal(message: Str) -> CommandResult {
  CommandResult { exit_code: 2, stderr: "cells: {message}\n" }
}

test "a missing or mistaken workload is refused" {
  expect cells("run x") == refusal("\"x\": no such file or folder")
  expect cells("run -", "cell a cores=1") == refusal("line 1: pages= is missing")
}

test "a mistake's line number counts each kind of line end once" {
  input = "# two cells\r\ncell a cores=2 pages=10 # first\rcell b cores=2 pages=10\n\r"
    + "run r home=c tasks=1 pages=1 ticks=5\r"
  expect cells("run -", input) == refusal("line 5: no cell named 'c' comes before this line")
}

test "a machine with too many pages is refused" {
  input = """
    cell a cores=8 pages=25000000
    cell b cores=8 pages=25000000
    cell c cores=8 pages=1
    run r home=a tasks=1 pages=1 ticks=5
    """
  command = each("run", "compare")
  expect cells("{command} -", input) == refusal("line 3: a machine can have at most 50000000 pages")
}

test "a mistaken fault is refused" {
  (faults, message) = each(
    ("west", "--fail takes CELL@TICK, and not 'west'"),
    ("north@1", "no cell is named 'north'"),
    ("west@-1", "a tick is a whole number from 0 to 4294967295"),
    ("west@4294967296", "a tick is a whole number from 0 to 4294967295"),
    ("west@1 --fail west@2", "west can fail only once"),
  )
  expect cells("run small --fail {faults}") == refusal(message)
}

test "a machine's only cell can't fail twice either" {
  expect cells("run - --fail north@1 --fail north@9", "cell north cores=1 pages=1\n")
    == refusal("north can fail only once")
}

test "a deadline that isn't from 0 to 4,294,967,295 is refused" {
  command = "{each("run", "compare")} - --deadline {each("4294967296", "-1", "1.5", "noon", "")}"
  refused = cells(command, river_and_tide(river_ticks: 20, tide_ticks: 29))
  expect refused.exit_code == 2 and refused.stdout == "" and refused.stderr.contains("--deadline")
}
