// These tests run the real main on a simulated machine.
import server/scenarios { CommandResult, run_command }

with scenarios

pub const small = """
  cell east cores=2 pages=10
  cell west cores=2 pages=10
  run rain home=east tasks=2 pages=4 ticks=10
  run snow home=east tasks=2 pages=8 ticks=10
  run river home=east tasks=1 pages=2 ticks=5 reads=snow
  """

// Caution is done with these at tick 20, and sharing at 10.
pub const one_busy_home = """
  cell east cores=2 pages=10
  cell west cores=2 pages=10
  run rain home=east tasks=2 pages=4 ticks=10
  run snow home=east tasks=2 pages=8 ticks=10
  """

// The vast run has finished when its home fails, so all of its work is thrown away.
pub const vast_run = """
  cell a cores=4294967295 pages=1
  cell b cores=4294967295 pages=1
  run vast home=a tasks=4294967295 pages=1 ticks=4294967295
  """

// The river reads the snow's result, and the tide has the other cell to itself.
pub fn river_and_tide(river_ticks: Int, tide_ticks: Int) -> Text {
  """
    cell north cores=4 pages=100
    cell south cores=4 pages=100
    run snow home=north tasks=2 pages=30 ticks=12
    run river home=north tasks=2 pages=40 ticks={river_ticks} reads=snow
    run tide home=south tasks=2 pages=10 ticks={tide_ticks}
    """
}

pub const rivers = embed "../examples/rivers.txt"

// Runs one command, with `input` as its standard input and `small` in a file of that name.
pub fn cells(arguments: Str, input: [u8] = []) -> CommandResult {
  var result = CommandResult {}
  scenarios.run(main, autostart: false, files: [("small", small)], () => {
    result = run_command(arguments, input: input)
  })

  result
}

test "a cycle with no failure" {
  expected = """
    With free sharing

    run    tasks/pages         depends on  outcome
    rain   east 2/4            east        ran from 0 to 10, result 20fa2837
    snow   east 0/6, west 2/2  east west   ran from 0 to 10, result 42c8822d
    river  east 1/2            east west   ran from 10 to 15, result 5484c859

    Runs:  3 of 3 survived, and the last finished at tick 15
    Tasks: 5 of 5 survived
    Pages: 3 owned + 17 free + 0 lost = 20

    """
  expect cells("run small --policy sharing") == CommandResult { stdout: expected }
}

test "a failure, with the damage that it did and the runs that it took" {
  expected = """
    With free sharing

    west failed at tick 4. The others paused from 7 to 9.
      Wild writes to pages in use: 8 landed, 4 stopped by the firewall
      Pages: 10 lost with the cell, 6 discarded as suspect, 0 reclaimed from lost runs

    run    tasks/pages         depends on  outcome
    rain   east 2/4            east        ran from 0 to 12, result 20fa2837
    snow   east 0/6, west 2/2  east west   LOST while running: it had tasks on west
    river  -                   east west   LOST while waiting: it reads snow

    Runs:  1 of 3 survived, and the last finished at tick 12
    Tasks: 2 of 5 survived
    Pages: 1 owned + 9 free + 10 lost = 20

    """
  expect cells("run small --policy sharing --fail west@4") == CommandResult { stdout: expected }
}

test "the report words each fate" {
  input = """
    cell a cores=1 pages=2
    cell b cores=1 pages=2
    run done home=b tasks=1 pages=1 ticks=1
    run borrower home=a tasks=1 pages=3 ticks=9
    run wide home=a tasks=2 pages=1 ticks=1
    run reader home=a tasks=1 pages=1 ticks=1 reads=wide
    """
  report = cells("run - --policy cautious --fail b@5 --lag 0 --pause 7", input).stdout
  expect report.contains("b failed at tick 5. The others paused from 5 to 12.\n")
  expect report.contains("LOST after finishing: b is its home\n")
  expect report.contains("LOST while running: it borrowed pages from b\n")
  expect report.contains("never started: the machine has no room for it\n")
  expect report.contains("never started: it reads wide\n")
  expect report.contains("Runs:  2 of 4 survived, but 2 never started\n")
}

test "an entry of 60 characters widens its column, and one of 61 doesn't" {
  input = """
    cell upper-alder-fork cores=2 pages=20
    cell upper-birch-fork cores=2 pages=20
    cell cedar-fork-2 cores=2 pages=20
    cell fir cores=2 pages=20
    run sixty home=upper-alder-fork tasks=5 pages=1 ticks=5
    run sixty-one home=upper-alder-fork tasks=5 pages=10 ticks=5 reads=sixty
    run small home=fir tasks=1 pages=1 ticks=5
    run every-cell home=fir tasks=8 pages=1 ticks=5 reads=sixty-one,small
    """
  expected = """
    With free sharing

    run         tasks/pages                                                   depends on                                          outcome
    sixty       upper-alder-fork 2/1, upper-birch-fork 2/0, cedar-fork-2 1/0  upper-alder-fork upper-birch-fork cedar-fork-2      ran from 0 to 5, result 9e1e4612
    sixty-one   upper-alder-fork 2/10, upper-birch-fork 2/0, cedar-fork-2 1/0  upper-alder-fork upper-birch-fork cedar-fork-2      ran from 5 to 10, result d1faaebd
    small       fir 1/1                                                       fir                                                 ran from 0 to 5, result 51368612
    every-cell  fir 2/1, upper-alder-fork 2/0, upper-birch-fork 2/0, cedar-fork-2 2/0  upper-alder-fork upper-birch-fork cedar-fork-2 fir  ran from 10 to 15, result 928f2b26

    Runs:  4 of 4 survived, and the last finished at tick 15
    Tasks: 19 of 19 survived
    Pages: 4 owned + 76 free + 0 lost = 80

    """
  command = "run - --policy sharing"
  expect cells(command, input) == CommandResult { stdout: expected }
}

test "a long name pushes only its own row to the right" {
  input = """
    cell north cores=2 pages=10
    cell south cores=2 pages=10
    run the-upper-north-fork-snowmelt-ensemble-with-the-frozen-ground home=south tasks=1 pages=2 ticks=4
    run rain home=north tasks=1 pages=2 ticks=4
    """
  expected = """
    With cautious placement

    north failed at tick 2. The others paused from 5 to 7.
      Wild writes to pages in use: 2 landed, 2 stopped by the firewall
      Pages: 10 lost with the cell, 0 discarded as suspect, 0 reclaimed from lost runs
      To run again: 1, with north's runs moving to south

    run      tasks/pages  depends on  outcome
    the-upper-north-fork-snowmelt-ensemble-with-the-frozen-ground  south 1/2    south       ran from 0 to 4, result 9edd2746
    rain     north 1/2    north       LOST after finishing: north is its home
    rain #2  south 1/2    south       ran from 7 to 11, result 8dde96d8

    Runs:  2 of 2 survived, and the last finished at tick 11
    Tasks: 2 of 2 survived
    Rerun: 1 of 2, with 4 core-ticks thrown away
    Pages: 2 owned + 8 free + 10 lost = 20

    """
  command = "run - --policy cautious --fail north@2 --rerun"
  expect cells(command, input) == CommandResult { stdout: expected }
}

test "each of two failures is reported, with its own pages" {
  input = """
    cell a cores=1 pages=4
    cell b cores=1 pages=3
    cell c cores=1 pages=1
    run borrower home=a tasks=1 pages=6 ticks=9
    """
  expected = """
    b failed at tick 1. The others paused from 4 to 6.
      Wild writes to pages in use: 2 landed, 4 stopped by the firewall
      Pages: 3 lost with the cell, 0 discarded as suspect, 4 reclaimed from lost runs

    c failed at tick 2. The others paused from 6 to 8.
      Wild writes to pages in use: 0 landed, 6 stopped by the firewall
      Pages: 1 lost with the cell, 0 discarded as suspect, 0 reclaimed from lost runs
    """
  report = cells("run - --policy cautious --fail c@2 --fail b@1", input).stdout
  expect report.contains(expected)
}

test "both policies are reported unless one is chosen" {
  cautious = cells("run small --policy cautious").stdout
  sharing = cells("run small --policy sharing").stdout
  expect cells("run -", small) == CommandResult { stdout: "{cautious}\n{sharing}" }
}

test "a cell that's to fail between the two cycles' ends fails only in the longer" {
  expected = """
    With cautious placement

    east failed at tick 15. The others paused from 18 to 20.
      Wild writes to pages in use: 9 landed, 0 stopped by the firewall
      Pages: 10 lost with the cell, 0 discarded as suspect, 0 reclaimed from lost runs

    run   tasks/pages  depends on  outcome
    rain  east 2/4     east        LOST after finishing: east is its home
    snow  east 2/8     east        LOST while running: east is its home

    Runs:  0 of 2 survived
    Tasks: 0 of 4 survived
    Pages: 0 owned + 10 free + 10 lost = 20

    With free sharing

    east was to fail at tick 15, but the cycle ended at 10.

    run   tasks/pages         depends on  outcome
    rain  east 2/4            east        ran from 0 to 10, result 20fa2837
    snow  east 0/6, west 2/2  east west   ran from 0 to 10, result 42c8822d

    Runs:  2 of 2 survived, and the last finished at tick 10
    Tasks: 4 of 4 survived
    Pages: 2 owned + 18 free + 0 lost = 20

    """
  expect cells("run - --fail east@15", one_busy_home) == CommandResult { stdout: expected }
}

const four_homes = """
  cell north cores=2 pages=10
  cell south cores=2 pages=10
  cell east cores=2 pages=10
  cell west cores=2 pages=10
  run rain home=north tasks=2 pages=4 ticks=10
  run snow home=south tasks=2 pages=4 ticks=10
  run tide home=east tasks=2 pages=4 ticks=10
  run soil home=west tasks=2 pages=4 ticks=10
  """

test "a cycle goes on through each pause, and while a faulty cell is unnoticed" {
  faults = "--fail west@40 --fail east@16 --fail south@15 --fail north@10"
  expected = """
    With cautious placement

    north failed at tick 10. The others paused from 13 to 15.
      Wild writes to pages in use: 1 landed, 3 stopped by the firewall
      Pages: 10 lost with the cell, 0 discarded as suspect, 0 reclaimed from lost runs

    south failed at tick 15. The others paused from 18 to 20.
      Wild writes to pages in use: 1 landed, 2 stopped by the firewall
      Pages: 10 lost with the cell, 0 discarded as suspect, 0 reclaimed from lost runs

    east failed at tick 16. The others paused from 20 to 22.
      Wild writes to pages in use: 1 landed, 2 stopped by the firewall
      Pages: 10 lost with the cell, 0 discarded as suspect, 0 reclaimed from lost runs

    west was to fail at tick 40, but the cycle ended at 22.

    run   tasks/pages  depends on  outcome
    rain  north 2/4    north       LOST after finishing: north is its home
    snow  south 2/4    south       LOST after finishing: south is its home
    tide  east 2/4     east        LOST after finishing: east is its home
    soil  west 2/4     west        ran from 0 to 10, result 438fb315

    Runs:  1 of 4 survived, and the last finished at tick 10
    Tasks: 2 of 8 survived
    Pages: 1 owned + 9 free + 30 lost = 40

    """
  expect cells("run - {faults} --policy cautious", four_homes) == CommandResult { stdout: expected }
}

test "failures that come too late are listed by tick, and then as given" {
  faults = "--fail west@16 --fail east@40 --fail south@16 --fail north@10"
  expected = """
    With cautious placement

    north failed at tick 10. The others paused from 13 to 15.
      Wild writes to pages in use: 1 landed, 3 stopped by the firewall
      Pages: 10 lost with the cell, 0 discarded as suspect, 0 reclaimed from lost runs

    west was to fail at tick 16, but the cycle ended at 15.

    south was to fail at tick 16, but the cycle ended at 15.

    east was to fail at tick 40, but the cycle ended at 15.

    run   tasks/pages  depends on  outcome
    rain  north 2/4    north       LOST after finishing: north is its home
    snow  south 2/4    south       ran from 0 to 10, result e358db34
    tide  east 2/4     east        ran from 0 to 10, result 91fae018
    soil  west 2/4     west        ran from 0 to 10, result 438fb315

    Runs:  3 of 4 survived, and the last finished at tick 10
    Tasks: 6 of 8 survived
    Pages: 3 owned + 27 free + 10 lost = 40

    """
  expect cells("run - {faults} --policy cautious", four_homes) == CommandResult { stdout: expected }
}

test "a comment ends at a bare carriage return" {
  input = "cell a cores=2 pages=10 # the only cell\rrun r home=a tasks=1 pages=1 ticks=5\r"
  expected = """
    With cautious placement

    run  tasks/pages  depends on  outcome
    r    a 1/1        a           ran from 0 to 5, result 9e1e4612

    Runs:  1 of 1 survived, and the last finished at tick 5
    Tasks: 1 of 1 survived
    Pages: 1 owned + 9 free + 0 lost = 10

    """
  expect cells("run - --policy cautious", input) == CommandResult { stdout: expected }
}

test "a run may ask for more pages than any machine can have" {
  input = "cell a cores=1 pages=1\nrun vast home=a tasks=1 pages=4294967295 ticks=1"
  expect cells("run -", input).stdout.contains("never started: the machine has no room for it\n")
}
