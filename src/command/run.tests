// `run`: reading a workload, placing its runs and laying out the report.
import server/scenarios { CommandResult }
import ../main { cells, small }

with scenarios

test "a cycle with no failure" {
  expected = """
    With free sharing

    run    tasks/pages         depends on  outcome
    rain   east 2/4            east        ran from 0 to 10, result 20fa2837
    snow   east 0/6, west 2/2  east west   ran from 0 to 10, result 42c8822d
    river  east 1/2            east west   ran from 10 to 15, result 5484c859

    Runs:  3 of 3 survived, and the last finished at tick 15
    Tasks: 5 of 5 survived
    Pages: 3 owned + 17 free + 0 lost = 20

    """
  expect cells("run small --policy sharing") == CommandResult { stdout: expected }
}

test "both policies are reported unless one is chosen" {
  cautious = cells("run small --policy cautious").stdout
  sharing = cells("run small --policy sharing").stdout
  expect cells("run -", small) == CommandResult { stdout: "{cautious}\n{sharing}" }
}

test "a comment ends at a bare carriage return" {
  input = "cell a cores=2 pages=10 # the only cell\rrun r home=a tasks=1 pages=1 ticks=5\r"
  expected = """
    With cautious placement

    run  tasks/pages  depends on  outcome
    r    a 1/1        a           ran from 0 to 5, result 9e1e4612

    Runs:  1 of 1 survived, and the last finished at tick 5
    Tasks: 1 of 1 survived
    Pages: 1 owned + 9 free + 0 lost = 10

    """
  expect cells("run - --policy cautious", input) == CommandResult { stdout: expected }
}

test "a file from Windows can have names in any script, and keys in any order" {
  input = "\u{feff}cell 利根 pages=10 cores=2\r\ncell Rhône cores=2 pages=10\r\n"
    + "run 雪解け ticks=5 pages=4 tasks=3 home=利根\r\n"
    + "run crue reads=雪解け home=Rhône tasks=1 pages=2 ticks=3\r\n"
  expected = """
    With free sharing

    run     tasks/pages          depends on  outcome
    雪解け  利根 2/4, Rhône 1/0  利根 Rhône  ran from 0 to 5, result 20fa2837
    crue    Rhône 1/2            利根 Rhône  ran from 5 to 8, result a4250850

    Runs:  2 of 2 survived, and the last finished at tick 8
    Tasks: 4 of 4 survived
    Pages: 2 owned + 18 free + 0 lost = 20

    """
  command = "run - --policy sharing"
  expect cells(command, input) == CommandResult { stdout: expected }
}

test "a run may ask for more pages than any machine can have" {
  input = "cell a cores=1 pages=1\nrun vast home=a tasks=1 pages=4294967295 ticks=1"
  expect cells("run -", input).stdout.contains("never started: the machine has no room for it\n")
}

test "caution waits for one large lender, where sharing takes two small ones" {
  input = """
    cell home cores=2 pages=10
    cell large cores=8 pages=10
    cell east cores=3 pages=10
    cell west cores=3 pages=10
    run long home=large tasks=8 pages=1 ticks=20
    run wide home=home tasks=8 pages=2 ticks=5
    run narrow home=east tasks=5 pages=2 ticks=30 reads=wide
    """
  expected = """
    With cautious placement

    run     tasks/pages          depends on       outcome
    long    large 8/1            large            ran from 0 to 20, result 9e1e4612
    wide    home 2/2, large 6/0  home large       ran from 20 to 25, result 8dde96d8
    narrow  east 3/2, home 2/0   home large east  ran from 25 to 55, result 41849edd

    Runs:  3 of 3 survived, and the last finished at tick 55
    Tasks: 21 of 21 survived
    Pages: 3 owned + 37 free + 0 lost = 40

    With free sharing

    run     tasks/pages                   depends on      outcome
    long    large 8/1                     large           ran from 0 to 20, result 9e1e4612
    wide    home 2/2, east 3/0, west 3/0  home east west  ran from 0 to 5, result 8dde96d8
    narrow  east 3/2, home 2/0            home east west  ran from 5 to 35, result 41849edd

    Runs:  3 of 3 survived, and the last finished at tick 35
    Tasks: 21 of 21 survived
    Pages: 3 owned + 37 free + 0 lost = 40

    """
  command = "run -"
  expect cells(command, input) == CommandResult { stdout: expected }
}

test "caution takes two free lenders, and doesn't wait for two larger ones" {
  input = """
    cell home cores=1 pages=1
    cell big cores=9 pages=9
    cell huge cores=9 pages=9
    cell east cores=6 pages=6
    cell west cores=6 pages=6
    run hold home=big tasks=9 pages=1 ticks=40
    run keep home=huge tasks=9 pages=1 ticks=40
    run surge home=home tasks=12 pages=12 ticks=10
    """
  expected = """
    With cautious placement

    run    tasks/pages                   depends on      outcome
    hold   big 9/1                       big             ran from 0 to 40, result 9e1e4612
    keep   huge 9/1                      huge            ran from 0 to 40, result 77aa6612
    surge  home 1/1, east 6/6, west 5/5  home east west  ran from 0 to 10, result 5d067ba2

    Runs:  3 of 3 survived, and the last finished at tick 40
    Tasks: 30 of 30 survived
    Pages: 3 owned + 28 free + 0 lost = 31

    """
  command = "run - --policy cautious"
  expect cells(command, input) == CommandResult { stdout: expected }
}

test "an entry of 60 characters widens its column, and one of 61 doesn't" {
  input = """
    cell upper-alder-fork cores=2 pages=20
    cell upper-birch-fork cores=2 pages=20
    cell cedar-fork-2 cores=2 pages=20
    cell fir cores=2 pages=20
    run sixty home=upper-alder-fork tasks=5 pages=1 ticks=5
    run sixty-one home=upper-alder-fork tasks=5 pages=10 ticks=5 reads=sixty
    run small home=fir tasks=1 pages=1 ticks=5
    run every-cell home=fir tasks=8 pages=1 ticks=5 reads=sixty-one,small
    """
  expected = """
    With free sharing

    run         tasks/pages                                                   depends on                                          outcome
    sixty       upper-alder-fork 2/1, upper-birch-fork 2/0, cedar-fork-2 1/0  upper-alder-fork upper-birch-fork cedar-fork-2      ran from 0 to 5, result 9e1e4612
    sixty-one   upper-alder-fork 2/10, upper-birch-fork 2/0, cedar-fork-2 1/0  upper-alder-fork upper-birch-fork cedar-fork-2      ran from 5 to 10, result d1faaebd
    small       fir 1/1                                                       fir                                                 ran from 0 to 5, result 51368612
    every-cell  fir 2/1, upper-alder-fork 2/0, upper-birch-fork 2/0, cedar-fork-2 2/0  upper-alder-fork upper-birch-fork cedar-fork-2 fir  ran from 10 to 15, result 928f2b26

    Runs:  4 of 4 survived, and the last finished at tick 15
    Tasks: 19 of 19 survived
    Pages: 4 owned + 76 free + 0 lost = 80

    """
  command = "run - --policy sharing"
  expect cells(command, input) == CommandResult { stdout: expected }
}

test "a long name pushes only its own row to the right" {
  input = """
    cell north cores=2 pages=10
    cell south cores=2 pages=10
    run the-upper-north-fork-snowmelt-ensemble-with-the-frozen-ground home=south tasks=1 pages=2 ticks=4
    run rain home=north tasks=1 pages=2 ticks=4
    """
  expected = """
    With cautious placement

    north failed at tick 2. The others paused from 5 to 7.
      Wild writes to pages in use: 2 landed, 2 stopped by the firewall
      Pages: 10 lost with the cell, 0 discarded as suspect, 0 reclaimed from lost runs
      To run again: 1, with north's runs moving to south

    run      tasks/pages  depends on  outcome
    the-upper-north-fork-snowmelt-ensemble-with-the-frozen-ground  south 1/2    south       ran from 0 to 4, result 9edd2746
    rain     north 1/2    north       LOST after finishing: north is its home
    rain #2  south 1/2    south       ran from 7 to 11, result 8dde96d8

    Runs:  2 of 2 survived, and the last finished at tick 11
    Tasks: 2 of 2 survived
    Rerun: 1 of 2, with 4 core-ticks thrown away
    Pages: 2 owned + 8 free + 10 lost = 20

    """
  command = "run - --policy cautious --fail north@2 --rerun"
  expect cells(command, input) == CommandResult { stdout: expected }
}
