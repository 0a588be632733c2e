// `run --rerun`.
import server/scenarios { CommandResult }
import ../main { cells, vast_run }

with scenarios

test "with no failure, --rerun adds just its count" {
  line = "Rerun: 0 of 3, with 0 core-ticks thrown away"
  expect cells("run small --rerun").stdout
    == cells("run small").stdout.replace("\nPages: ", "\n{line}\nPages: ")
}

test "each lost run is run again, whether it had finished, was running or was waiting" {
  input = """
    cell north cores=4 pages=100
    cell south cores=4 pages=100
    cell east cores=4 pages=100
    run rain home=north tasks=2 pages=10 ticks=5
    run river home=north tasks=4 pages=20 ticks=10 reads=rain
    run tide home=south tasks=3 pages=10 ticks=20
    run estuary home=south tasks=2 pages=10 ticks=4 reads=river,tide
    """
  expected = """
    With cautious placement

    north failed at tick 6. The others paused from 9 to 11.
      Wild writes to pages in use: 21 landed, 10 stopped by the firewall
      Pages: 100 lost with the cell, 0 discarded as suspect, 0 reclaimed from lost runs
      To run again: 3, with north's runs moving to east

    run         tasks/pages  depends on   outcome
    rain        north 2/10   north        LOST after finishing: north is its home
    rain #2     east 2/10    east         ran from 11 to 16, result c18310a4
    river       north 4/20   north        LOST while running: north is its home
    river #2    east 4/20    east         ran from 16 to 26, result 13d75129
    tide        south 3/10   south        ran from 0 to 22, result 5c9a1865
    estuary     -            north south  LOST while waiting: it reads river
    estuary #2  south 2/10   south east   ran from 26 to 30, result fde4f8e0

    Runs:  4 of 4 survived, and the last finished at tick 30
    Tasks: 11 of 11 survived
    Rerun: 3 of 4, with 26 core-ticks thrown away
    Pages: 4 owned + 196 free + 100 lost = 300

    """
  command = "run - --rerun --fail north@6 --policy cautious"
  expect cells(command, input) == CommandResult { stdout: expected }
}

test "a borrower is run again at its own home, and in its own place in the queue" {
  input = """
    cell north cores=2 pages=100
    cell south cores=2 pages=100
    run snow home=north tasks=2 pages=10 ticks=10
    run rain home=north tasks=2 pages=10 ticks=8
    run soil home=north tasks=2 pages=10 ticks=6
    """
  expected = """
    With cautious placement

    south failed at tick 2. The others paused from 5 to 7.
      Wild writes to pages in use: 0 landed, 10 stopped by the firewall
      Pages: 100 lost with the cell, 0 discarded as suspect, 0 reclaimed from lost runs
      To run again: 0

    run   tasks/pages  depends on  outcome
    snow  north 2/10   north       ran from 0 to 12, result c18310a4
    rain  north 2/10   north       ran from 12 to 20, result c6c5a3e2
    soil  north 2/10   north       ran from 20 to 26, result 5c9a1865

    Runs:  3 of 3 survived, and the last finished at tick 26
    Tasks: 6 of 6 survived
    Rerun: 0 of 3, with 0 core-ticks thrown away
    Pages: 3 owned + 97 free + 100 lost = 200

    With free sharing

    south failed at tick 2. The others paused from 5 to 7.
      Wild writes to pages in use: 10 landed, 10 stopped by the firewall
      Pages: 100 lost with the cell, 10 discarded as suspect, 0 reclaimed from lost runs
      To run again: 1

    run      tasks/pages            depends on   outcome
    snow     north 2/10             north        ran from 0 to 12, result c18310a4
    rain     north 0/10, south 2/0  north south  LOST while running: it had tasks on south
    rain #2  north 2/10             north        ran from 12 to 20, result c6c5a3e2
    soil     north 2/10             north        ran from 20 to 26, result 5c9a1865

    Runs:  3 of 3 survived, and the last finished at tick 26
    Tasks: 6 of 6 survived
    Rerun: 1 of 3, with 10 core-ticks thrown away
    Pages: 3 owned + 97 free + 100 lost = 200

    """
  command = "run - --rerun --fail south@2"
  expect cells(command, input) == CommandResult { stdout: expected }
}

test "runs that move to a faulty cell are lost again, and move again" {
  input = """
    cell north cores=2 pages=50
    cell south cores=2 pages=50
    cell east cores=2 pages=60
    cell west cores=2 pages=50
    run rain home=north tasks=2 pages=10 ticks=6
    run river home=north tasks=1 pages=5 ticks=4 reads=rain
    """
  expected = """
    With free sharing

    north failed at tick 1. The others paused from 4 to 6.
      Wild writes to pages in use: 10 landed, 0 stopped by the firewall
      Pages: 50 lost with the cell, 0 discarded as suspect, 0 reclaimed from lost runs
      To run again: 2, with north's runs moving to east

    east failed at tick 5. The others paused from 8 to 10.
      Wild writes to pages in use: 10 landed, 0 stopped by the firewall
      Pages: 60 lost with the cell, 0 discarded as suspect, 0 reclaimed from lost runs
      To run again: 2, with east's runs moving to south

    west was to fail at tick 23, but the cycle ended at 20.

    run       tasks/pages  depends on  outcome
    rain      north 2/10   north       LOST while running: north is its home
    rain #2   east 2/10    east        LOST while running: east is its home
    rain #3   south 2/10   south       ran from 10 to 16, result c18310a4
    river     -            north       LOST while waiting: north is its home
    river #2  -            east        LOST while waiting: east is its home
    river #3  south 1/5    south       ran from 16 to 20, result f2764054

    Runs:  2 of 2 survived, and the last finished at tick 20
    Tasks: 3 of 3 survived
    Rerun: 2 of 2, with 12 core-ticks thrown away
    Pages: 2 owned + 98 free + 110 lost = 210

    """
  command = "run - --rerun --fail north@1 --fail east@5 --fail west@23 --policy sharing"
  expect cells(command, input) == CommandResult { stdout: expected }
}

test "a new attempt may have no room" {
  input = """
    cell north cores=4 pages=100
    cell south cores=2 pages=30
    run surge home=north tasks=4 pages=80 ticks=10
    run gauge home=north tasks=1 pages=10 ticks=3
    run estuary home=south tasks=1 pages=10 ticks=5 reads=surge
    """
  expected = """
    With cautious placement

    north failed at tick 2. The others paused from 5 to 7.
      Wild writes to pages in use: 80 landed, 0 stopped by the firewall
      Pages: 100 lost with the cell, 0 discarded as suspect, 0 reclaimed from lost runs
      To run again: 3, with north's runs moving to south

    run         tasks/pages  depends on   outcome
    surge       north 4/80   north        LOST while running: north is its home
    surge #2    -            south        never started: the machine has no room for it
    gauge       -            north        LOST while waiting: north is its home
    gauge #2    south 1/10   south        ran from 7 to 10, result c6c5a3e2
    estuary     -            north south  LOST while waiting: it reads surge
    estuary #2  -            south        never started: it reads surge

    Runs:  3 of 3 survived, but 2 never started, and the last finished at tick 10
    Tasks: 6 of 6 survived
    Rerun: 3 of 3, with 20 core-ticks thrown away
    Pages: 1 owned + 29 free + 100 lost = 130

    """
  command = "run - --rerun --fail north@2 --policy cautious"
  expect cells(command, input) == CommandResult { stdout: expected }
}

test "nothing is run again once every cell has failed" {
  input = """
    cell north cores=2 pages=20
    cell south cores=2 pages=20
    run rain home=north tasks=2 pages=5 ticks=10
    run tide home=south tasks=1 pages=5 ticks=3
    """
  expected = """
    With cautious placement

    north failed at tick 4. The others paused from 4 to 6.
      Wild writes to pages in use: 5 landed, 1 stopped by the firewall
      Pages: 20 lost with the cell, 0 discarded as suspect, 0 reclaimed from lost runs
      To run again: 1, with north's runs moving to south

    south failed at tick 4. The others paused from 6 to 8.
      Wild writes to pages in use: 1 landed, 5 stopped by the firewall
      Pages: 20 lost with the cell, 0 discarded as suspect, 0 reclaimed from lost runs
      To run again: 0

    run      tasks/pages  depends on  outcome
    rain     north 2/5    north       LOST while running: north is its home
    rain #2  -            south       LOST while waiting: south is its home
    tide     south 1/5    south       LOST after finishing: south is its home

    Runs:  0 of 2 survived
    Tasks: 0 of 3 survived
    Rerun: 1 of 2, with 11 core-ticks thrown away
    Pages: 0 owned + 0 free + 40 lost = 40

    """
  command = "run - --rerun --fail north@4 --fail south@4 --policy cautious --lag 0"
  expect cells(command, input) == CommandResult { stdout: expected }
}

test "new attempts keep a cycle going until a later failure" {
  input = """
    cell north cores=4 pages=40
    cell south cores=2 pages=40
    cell east cores=2 pages=40
    cell west cores=1 pages=40
    run river home=north tasks=3 pages=10 ticks=10
    run gauge home=west tasks=1 pages=10 ticks=2
    """
  expected = """
    With cautious placement

    north failed at tick 1. The others paused from 4 to 6.
      Wild writes to pages in use: 10 landed, 10 stopped by the firewall
      Pages: 40 lost with the cell, 0 discarded as suspect, 0 reclaimed from lost runs
      To run again: 1, with north's runs moving to south

    west failed at tick 15. The others paused from 18 to 20.
      Wild writes to pages in use: 1 landed, 10 stopped by the firewall
      Pages: 40 lost with the cell, 0 discarded as suspect, 0 reclaimed from lost runs
      To run again: 1, with west's runs moving to east

    run       tasks/pages           depends on  outcome
    river     north 3/10            north       LOST while running: north is its home
    river #2  south 2/10, east 1/0  south east  ran from 6 to 16, result c18310a4
    gauge     west 1/10             west        LOST after finishing: west is its home
    gauge #2  east 1/10             east        ran from 20 to 22, result c6c5a3e2

    Runs:  2 of 2 survived, and the last finished at tick 22
    Tasks: 4 of 4 survived
    Rerun: 2 of 2, with 14 core-ticks thrown away
    Pages: 2 owned + 78 free + 80 lost = 160

    """
  command = "run - --rerun --fail north@1 --fail west@15 --policy cautious"
  expect cells(command, input) == CommandResult { stdout: expected }
}

test "the core-ticks thrown away can be too many for 64 bits" {
  command = "run - --rerun --fail a@4294967295 --fail b@4294967295 --lag 0"
  input = vast_run + "\nrun twin home=b tasks=4294967295 pages=1 ticks=4294967295"
  expect cells(command, input).stdout
    .contains("Rerun: 1 of 2, with 36893488130239234050 core-ticks thrown away\n")
}
