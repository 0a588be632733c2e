// `run --deadline`.
import server/scenarios { CommandResult }
import ../main { cells, river_and_tide }

with scenarios

const with_giant = """
  cell north cores=4 pages=100
  cell south cores=4 pages=100
  run snow home=north tasks=4 pages=30 ticks=10
  run rain home=north tasks=4 pages=20 ticks=15
  run river home=north tasks=2 pages=40 ticks=10 reads=snow,rain
  run giant home=south tasks=9 pages=10 ticks=5
  """

test "a deadline can be from 0 to 4,294,967,295" {
  expect cells("run small --deadline 0").stdout
    .contains("Runs:  3 of 3 survived, but 3 missed the deadline\n")
  expect cells("run small --deadline 4294967295") == cells("run small")
}

test "a deadline finds each late run running or waiting, even one that has no room" {
  expected = """
    With cautious placement

    run    tasks/pages  depends on  outcome
    snow   north 4/30   north       ran from 0 to 10, result 0ab83d13
    rain   north 4/20   north       missed the deadline while running
    river  -            north       missed the deadline while waiting
    giant  -            south       missed the deadline while waiting

    Runs:  4 of 4 survived, but 3 missed the deadline, and the last finished at tick 10
    Tasks: 19 of 19 survived
    Pages: 21 owned + 179 free + 0 lost = 200

    With free sharing

    run    tasks/pages            depends on   outcome
    snow   north 4/30             north        ran from 0 to 10, result 0ab83d13
    rain   north 0/20, south 4/0  north south  ran from 0 to 15, result 4fbe07de
    river  north 2/40             north south  missed the deadline while running
    giant  -                      south        missed the deadline while waiting

    Runs:  4 of 4 survived, but 2 missed the deadline, and the last finished at tick 15
    Tasks: 19 of 19 survived
    Pages: 42 owned + 158 free + 0 lost = 200

    """
  command = "run - --deadline 15"
  expect cells(command, with_giant) == CommandResult { stdout: expected }
}

test "a deadline cuts off one policy's cycle, and the other meets it" {
  expected = """
    With cautious placement

    run    tasks/pages  depends on  outcome
    snow   north 4/30   north       ran from 0 to 10, result 0ab83d13
    rain   north 4/20   north       ran from 10 to 25, result 4fbe07de
    river  north 2/40   north       missed the deadline while running
    giant  -            south       missed the deadline while waiting

    Runs:  4 of 4 survived, but 2 missed the deadline, and the last finished at tick 25
    Tasks: 19 of 19 survived
    Pages: 42 owned + 158 free + 0 lost = 200

    With free sharing

    run    tasks/pages            depends on   outcome
    snow   north 4/30             north        ran from 0 to 10, result 0ab83d13
    rain   north 0/20, south 4/0  north south  ran from 0 to 15, result 4fbe07de
    river  north 2/40             north south  ran from 15 to 25, result e43dc84f
    giant  -                      south        never started: the machine has no room for it

    Runs:  4 of 4 survived, but 1 never started, and the last finished at tick 25
    Tasks: 19 of 19 survived
    Pages: 3 owned + 197 free + 0 lost = 200

    """
  command = "run - --deadline 25"
  expect cells(command, with_giant) == CommandResult { stdout: expected }
}

test "even with sharing, a run that waits holds up its own cell's queue, and no other's" {
  input = """
    cell north cores=8 pages=9
    cell south cores=8 pages=9
    run slow home=north tasks=1 pages=1 ticks=100
    run wide home=north tasks=16 pages=1 ticks=5
    run quick home=north tasks=1 pages=1 ticks=1
    run other home=south tasks=1 pages=1 ticks=1
    """
  expected = """
    With free sharing

    run    tasks/pages  depends on  outcome
    slow   north 1/1    north       missed the deadline while running
    wide   -            north       missed the deadline while waiting
    quick  -            north       missed the deadline while waiting
    other  south 1/1    south       ran from 0 to 1, result 2ac2a612

    Runs:  4 of 4 survived, but 3 missed the deadline, and the last finished at tick 1
    Tasks: 19 of 19 survived
    Pages: 2 owned + 16 free + 0 lost = 18

    """
  command = "run - --policy sharing --deadline 99"
  expect cells(command, input) == CommandResult { stdout: expected }
}

test "a pause can make a survivor miss the deadline" {
  expected = """
    With cautious placement

    north failed at tick 5. The others paused from 8 to 10.
      Wild writes to pages in use: 30 landed, 10 stopped by the firewall
      Pages: 100 lost with the cell, 0 discarded as suspect, 0 reclaimed from lost runs

    run    tasks/pages  depends on  outcome
    snow   north 2/30   north       LOST while running: north is its home
    river  -            north       LOST while waiting: north is its home
    tide   south 2/10   south       missed the deadline while running

    Runs:  1 of 3 survived, but 1 missed the deadline
    Tasks: 2 of 6 survived
    Pages: 10 owned + 90 free + 100 lost = 200

    """
  command = "run - --deadline 30 --fail north@5 --policy cautious"
  expect cells(command, river_and_tide(river_ticks: 20, tide_ticks: 29))
    == CommandResult { stdout: expected }
}

test "a new attempt can miss the deadline, and a later failure doesn't happen" {
  expected = """
    With cautious placement

    north failed at tick 5. The others paused from 8 to 10.
      Wild writes to pages in use: 30 landed, 10 stopped by the firewall
      Pages: 100 lost with the cell, 0 discarded as suspect, 0 reclaimed from lost runs
      To run again: 2, with north's runs moving to south

    south was to fail at tick 31, but the cycle ended at 30.

    run       tasks/pages  depends on  outcome
    snow      north 2/30   north       LOST while running: north is its home
    snow #2   south 2/30   south       ran from 10 to 22, result 0ab83d13
    river     -            north       LOST while waiting: north is its home
    river #2  south 2/40   south       missed the deadline while running
    tide      south 2/10   south       missed the deadline while running

    Runs:  3 of 3 survived, but 2 missed the deadline, and the last finished at tick 22
    Tasks: 6 of 6 survived
    Rerun: 2 of 3, with 16 core-ticks thrown away
    Pages: 51 owned + 49 free + 100 lost = 200

    """
  command = "run - --deadline 30 --fail south@31 --fail north@5 --rerun --policy cautious"
  expect cells(command, river_and_tide(river_ticks: 20, tide_ticks: 29))
    == CommandResult { stdout: expected }
}

test "a cell that's unnoticed at the deadline is recovered from before the report" {
  expected = """
    With cautious placement

    north failed at tick 29. The others paused from 32 to 34.
      Wild writes to pages in use: 41 landed, 1 stopped by the firewall
      Pages: 100 lost with the cell, 0 discarded as suspect, 0 reclaimed from lost runs

    south was to fail at tick 31, but the cycle ended at 30.

    run    tasks/pages  depends on  outcome
    snow   north 2/30   north       LOST after finishing: north is its home
    river  north 2/40   north       LOST while running: north is its home
    tide   south 2/10   south       ran from 0 to 29, result 5c9a1865

    Runs:  1 of 3 survived, and the last finished at tick 29
    Tasks: 2 of 6 survived
    Pages: 1 owned + 99 free + 100 lost = 200

    """
  command = "run - --deadline 30 --fail north@29 --fail south@31 --policy cautious"
  expect cells(command, river_and_tide(river_ticks: 20, tide_ticks: 29))
    == CommandResult { stdout: expected }
}

test "attempts that are made after the deadline count as reruns that missed it" {
  input = """
    cell north cores=2 pages=10
    cell south cores=2 pages=10
    cell east cores=2 pages=10
    run snow home=north tasks=2 pages=4 ticks=5
    run rain home=south tasks=1 pages=3 ticks=8
    run river home=south tasks=1 pages=3 ticks=2 reads=snow
    run soil home=south tasks=1 pages=2 ticks=20
    run tide home=east tasks=2 pages=2 ticks=20
    """
  expected = """
    With cautious placement

    east failed at tick 6. The others paused from 9 to 11.
      Wild writes to pages in use: 2 landed, 9 stopped by the firewall
      Pages: 10 lost with the cell, 0 discarded as suspect, 0 reclaimed from lost runs
      To run again: 1, with east's runs moving to north

    north failed at tick 9. The others paused from 12 to 14.
      Wild writes to pages in use: 2 landed, 5 stopped by the firewall
      Pages: 10 lost with the cell, 1 discarded as suspect, 0 reclaimed from lost runs
      To run again: 3, with north's runs moving to south

    run       tasks/pages           depends on   outcome
    snow      north 2/4             north        LOST after finishing: north is its home
    snow #2   -                     south        missed the deadline while waiting
    rain      south 1/3             south        ran from 0 to 8, result 057da41f
    river     south 0/3, north 1/0  north south  LOST after finishing: it had tasks on north
    river #2  -                     south        missed the deadline while waiting
    soil      south 1/2             south        missed the deadline while running
    tide      east 2/2              east         LOST while running: east is its home
    tide #2   -                     north        LOST while waiting: north is its home
    tide #3   -                     south        missed the deadline while waiting

    Runs:  5 of 5 survived, but 4 missed the deadline, and the last finished at tick 8
    Tasks: 7 of 7 survived
    Rerun: 3 of 5, with 30 core-ticks thrown away
    Pages: 3 owned + 7 free + 20 lost = 30

    """
  command = "run - --policy cautious --rerun --deadline 10 --fail east@6 --fail north@9"
  expect cells(command, input) == CommandResult { stdout: expected }
}
