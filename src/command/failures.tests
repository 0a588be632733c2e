// `run --fail`: what a failure does, and whether it comes in time to happen.
import server/scenarios { CommandResult }
import ../main { cells, one_busy_home }

with scenarios

const four_homes = """
  cell north cores=2 pages=10
  cell south cores=2 pages=10
  cell east cores=2 pages=10
  cell west cores=2 pages=10
  run rain home=north tasks=2 pages=4 ticks=10
  run snow home=south tasks=2 pages=4 ticks=10
  run tide home=east tasks=2 pages=4 ticks=10
  run soil home=west tasks=2 pages=4 ticks=10
  """

test "a failure, with the damage that it did and the runs that it took" {
  expected = """
    With free sharing

    west failed at tick 4. The others paused from 7 to 9.
      Wild writes to pages in use: 8 landed, 4 stopped by the firewall
      Pages: 10 lost with the cell, 6 discarded as suspect, 0 reclaimed from lost runs

    run    tasks/pages         depends on  outcome
    rain   east 2/4            east        ran from 0 to 12, result 20fa2837
    snow   east 0/6, west 2/2  east west   LOST while running: it had tasks on west
    river  -                   east west   LOST while waiting: it reads snow

    Runs:  1 of 3 survived, and the last finished at tick 12
    Tasks: 2 of 5 survived
    Pages: 1 owned + 9 free + 10 lost = 20

    """
  expect cells("run small --policy sharing --fail west@4") == CommandResult { stdout: expected }
}

test "a fault is noticed after --lag, and nothing starts until --pause is over" {
  input = """
    cell north cores=4 pages=20
    cell south cores=4 pages=20
    run surge home=north tasks=2 pages=26 ticks=12
    run tide home=north tasks=1 pages=1 ticks=3 reads=surge
    run gauge home=north tasks=1 pages=1 ticks=4
    """
  expected = """
    With cautious placement

    south failed at tick 3. The others paused from 4 to 9.
      Wild writes to pages in use: 6 landed, 20 stopped by the firewall
      Pages: 20 lost with the cell, 0 discarded as suspect, 20 reclaimed from lost runs

    run    tasks/pages            depends on   outcome
    surge  north 2/20, south 0/6  north south  LOST while running: it borrowed pages from south
    tide   -                      north south  LOST while waiting: it reads surge
    gauge  north 1/1              north        ran from 9 to 13, result 51368612

    Runs:  1 of 3 survived, and the last finished at tick 13
    Tasks: 1 of 4 survived
    Pages: 1 owned + 19 free + 20 lost = 40

    """
  command = "run - --fail south@3 --lag 1 --pause 5 --policy cautious"
  expect cells(command, input) == CommandResult { stdout: expected }
}

test "the report words each fate" {
  input = """
    cell a cores=1 pages=2
    cell b cores=1 pages=2
    run done home=b tasks=1 pages=1 ticks=1
    run borrower home=a tasks=1 pages=3 ticks=9
    run wide home=a tasks=2 pages=1 ticks=1
    run reader home=a tasks=1 pages=1 ticks=1 reads=wide
    """
  report = cells("run - --policy cautious --fail b@5 --lag 0 --pause 7", input).stdout
  expect report.contains("b failed at tick 5. The others paused from 5 to 12.\n")
  expect report.contains("LOST after finishing: b is its home\n")
  expect report.contains("LOST while running: it borrowed pages from b\n")
  expect report.contains("never started: the machine has no room for it\n")
  expect report.contains("never started: it reads wide\n")
  expect report.contains("Runs:  2 of 4 survived, but 2 never started\n")
}

test "a run that had no room starts once a recovery has freed a page" {
  input = """
    cell north cores=1 pages=2
    cell south cores=1 pages=1
    run source home=south tasks=1 pages=1 ticks=1
    run reader home=north tasks=1 pages=1 ticks=1 reads=source
    run early home=north tasks=1 pages=1 ticks=5
    run late home=north tasks=1 pages=1 ticks=1 reads=early
    """
  expected = """
    With cautious placement

    south failed at tick 5. The others paused from 8 to 10.
      Wild writes to pages in use: 2 landed, 1 stopped by the firewall
      Pages: 1 lost with the cell, 1 discarded as suspect, 0 reclaimed from lost runs

    run     tasks/pages           depends on   outcome
    source  south 1/1             south        LOST after finishing: south is its home
    reader  north 0/1, south 1/0  north south  LOST after finishing: it had tasks on south
    early   north 1/1             north        ran from 0 to 5, result 51368612
    late    north 1/1             north        ran from 10 to 11, result 56cd2fab

    Runs:  2 of 4 survived, and the last finished at tick 11
    Tasks: 2 of 4 survived
    Pages: 2 owned + 0 free + 1 lost = 3

    """
  command = "run - --policy cautious --fail south@5"
  expect cells(command, input) == CommandResult { stdout: expected }
}

test "each of two failures is reported, with its own pages" {
  input = """
    cell a cores=1 pages=4
    cell b cores=1 pages=3
    cell c cores=1 pages=1
    run borrower home=a tasks=1 pages=6 ticks=9
    """
  expected = """
    b failed at tick 1. The others paused from 4 to 6.
      Wild writes to pages in use: 2 landed, 4 stopped by the firewall
      Pages: 3 lost with the cell, 0 discarded as suspect, 4 reclaimed from lost runs

    c failed at tick 2. The others paused from 6 to 8.
      Wild writes to pages in use: 0 landed, 6 stopped by the firewall
      Pages: 1 lost with the cell, 0 discarded as suspect, 0 reclaimed from lost runs
    """
  report = cells("run - --policy cautious --fail c@2 --fail b@1", input).stdout
  expect report.contains(expected)
}

test "a cell that's to fail between the two cycles' ends fails only in the longer" {
  expected = """
    With cautious placement

    east failed at tick 15. The others paused from 18 to 20.
      Wild writes to pages in use: 9 landed, 0 stopped by the firewall
      Pages: 10 lost with the cell, 0 discarded as suspect, 0 reclaimed from lost runs

    run   tasks/pages  depends on  outcome
    rain  east 2/4     east        LOST after finishing: east is its home
    snow  east 2/8     east        LOST while running: east is its home

    Runs:  0 of 2 survived
    Tasks: 0 of 4 survived
    Pages: 0 owned + 10 free + 10 lost = 20

    With free sharing

    east was to fail at tick 15, but the cycle ended at 10.

    run   tasks/pages         depends on  outcome
    rain  east 2/4            east        ran from 0 to 10, result 20fa2837
    snow  east 0/6, west 2/2  east west   ran from 0 to 10, result 42c8822d

    Runs:  2 of 2 survived, and the last finished at tick 10
    Tasks: 4 of 4 survived
    Pages: 2 owned + 18 free + 0 lost = 20

    """
  expect cells("run - --fail east@15", one_busy_home) == CommandResult { stdout: expected }
}

test "a cycle goes on through each pause, and while a faulty cell is unnoticed" {
  faults = "--fail west@40 --fail east@16 --fail south@15 --fail north@10"
  expected = """
    With cautious placement

    north failed at tick 10. The others paused from 13 to 15.
      Wild writes to pages in use: 1 landed, 3 stopped by the firewall
      Pages: 10 lost with the cell, 0 discarded as suspect, 0 reclaimed from lost runs

    south failed at tick 15. The others paused from 18 to 20.
      Wild writes to pages in use: 1 landed, 2 stopped by the firewall
      Pages: 10 lost with the cell, 0 discarded as suspect, 0 reclaimed from lost runs

    east failed at tick 16. The others paused from 20 to 22.
      Wild writes to pages in use: 1 landed, 2 stopped by the firewall
      Pages: 10 lost with the cell, 0 discarded as suspect, 0 reclaimed from lost runs

    west was to fail at tick 40, but the cycle ended at 22.

    run   tasks/pages  depends on  outcome
    rain  north 2/4    north       LOST after finishing: north is its home
    snow  south 2/4    south       LOST after finishing: south is its home
    tide  east 2/4     east        LOST after finishing: east is its home
    soil  west 2/4     west        ran from 0 to 10, result 438fb315

    Runs:  1 of 4 survived, and the last finished at tick 10
    Tasks: 2 of 8 survived
    Pages: 1 owned + 9 free + 30 lost = 40

    """
  expect cells("run - {faults} --policy cautious", four_homes) == CommandResult { stdout: expected }
}

test "failures that come too late are listed by tick, and then as given" {
  faults = "--fail west@16 --fail east@40 --fail south@16 --fail north@10"
  expected = """
    With cautious placement

    north failed at tick 10. The others paused from 13 to 15.
      Wild writes to pages in use: 1 landed, 3 stopped by the firewall
      Pages: 10 lost with the cell, 0 discarded as suspect, 0 reclaimed from lost runs

    west was to fail at tick 16, but the cycle ended at 15.

    south was to fail at tick 16, but the cycle ended at 15.

    east was to fail at tick 40, but the cycle ended at 15.

    run   tasks/pages  depends on  outcome
    rain  north 2/4    north       LOST after finishing: north is its home
    snow  south 2/4    south       ran from 0 to 10, result e358db34
    tide  east 2/4     east        ran from 0 to 10, result 91fae018
    soil  west 2/4     west        ran from 0 to 10, result 438fb315

    Runs:  3 of 4 survived, and the last finished at tick 10
    Tasks: 6 of 8 survived
    Pages: 3 owned + 27 free + 10 lost = 40

    """
  expect cells("run - {faults} --policy cautious", four_homes) == CommandResult { stdout: expected }
}
