# cells

A river forecast center can't afford to lose every model run when one part of a large computer
fails. This command simulates such a computer, whose kernel is divided into **cells**. Each cell
owns cores and memory, and may lend them to another cell's runs. When a cell fails, the others
pause, discard the pages that it could have written, and give up just the runs that depended on it.
The command reports which runs survive, and what placing them cautiously saves and costs beside
sharing the machine freely.

## Playing a cycle

A workload file describes the machine and the runs of one forecast cycle. This is
examples/small.txt:

    cell north cores=8 pages=4096
    cell south cores=8 pages=4096
    run snowmelt home=north tasks=6 pages=1500 ticks=30
    run rainfall home=north tasks=6 pages=2000 ticks=10
    run river home=north tasks=4 pages=3000 ticks=20 reads=snowmelt,rainfall
    run tide home=south tasks=2 pages=500 ticks=15

These commands build the program and play that cycle, with the south cell failing at tick 5:

    stet build -o tmp/cells
    tmp/cells run examples/small.txt --fail south@5

The report shows the cycle under each of the two policies:

    With cautious placement

    south failed at tick 5. The others paused from 8 to 10.
      Wild writes to pages in use: 500 landed, 1500 stopped by the firewall
      Pages: 4096 lost with the cell, 0 discarded as suspect, 0 reclaimed from lost runs

    run       tasks/pages   depends on  outcome
    snowmelt  north 6/1500  north       ran from 0 to 32, result 86872779
    rainfall  north 6/2000  north       ran from 32 to 42, result a24ed472
    river     north 4/3000  north       ran from 42 to 62, result a0873cc9
    tide      south 2/500   south       LOST while running: south is its home

    Runs:  3 of 4 survived, and the last finished at tick 62
    Tasks: 16 of 18 survived
    Pages: 3 owned + 4093 free + 4096 lost = 8192

    With free sharing

    south failed at tick 5. The others paused from 8 to 10.
      Wild writes to pages in use: 2500 landed, 1500 stopped by the firewall
      Pages: 4096 lost with the cell, 2000 discarded as suspect, 0 reclaimed from lost runs

    run       tasks/pages              depends on   outcome
    snowmelt  north 6/1500             north        ran from 0 to 32, result 86872779
    rainfall  north 2/2000, south 4/0  north south  LOST while running: it had tasks on south
    river     -                        north south  LOST while waiting: it reads rainfall
    tide      south 2/500              south        LOST while running: south is its home

    Runs:  1 of 4 survived, and the last finished at tick 32
    Tasks: 6 of 18 survived
    Pages: 1 owned + 4095 free + 4096 lost = 8192

The second column has the tasks and pages that each cell took on. Caution had rainfall wait for its
own cell, so only the tide was lost. Sharing started it at once on four of south's cores, and so
lost it and the river too.

Give `--policy cautious` or `--policy sharing` to see just one policy, and repeat `--fail` to fail
several cells. The exit code is 0 even if runs were lost. It's 2 for a mistake in the options or the
file, 3 if the report couldn't be written, and 102 if the system refuses the program memory.

## The workload file

A line can name only what's above it, and `#` begins a comment. Use `-` as the file's name to read
standard input. There are 1 to 64 cells, with at most 50,000,000 pages in all, and each number is
from 1 to 4,294,967,295. A run may ask for more than the machine has, and never starts.

Each task takes a core. A run starts once the runs that it reads have finished. At its end it gives
back all but one page, which holds its result: a checksum of its pages and inputs.

## Placement and failure

A run **depends on** its home, on each cell that hosts one of its tasks or lends it a page, and on
all that its inputs depend on.

- **Cautious placement** waits for the cells that a run depends on anyway. It adds others only if
  those couldn't hold the run even when idle, and then none that it could do without.
- **Free sharing** starts the run at the head of a queue as soon as the machine as a whole has room
  for it.

Each cell has a queue of its runs whose inputs have finished, which it serves in the file's order.
Under both policies, a run that has to wait holds up its own cell's queue, and no other's. So a
small run can miss a deadline behind a wide one, while most of the machine is idle.

A faulty cell overwrites every page in use that the firewall lets it, until it's noticed `--lag`
ticks later (3 by default). The survivors then stand still for `--pause` ticks (2 by default). A run
that never started counts as a survivor, unless it was lost.

A cycle's results are delivered when it ends, which is as soon as nothing is running, no faulty cell
is unnoticed and no pause is under way. So each policy has its own end. A failure set for that tick
or earlier happens, and one set for later doesn't.

## Comparing the policies

`compare` fails each cell in turn, halfway through the shorter cycle or `--at TICK`. Either way, the
tick is at most 4,294,967,295. `tmp/cells compare examples/small.txt` shows that caution loses fewer
runs, and takes 60 ticks where sharing takes 50:

    Each cell fails in turn, at tick 25.

    failed cell  cautious placement          free sharing
    (none)       4 of 4 survive, done at 60  4 of 4 survive, done at 50
    north        1 of 4 survive, done at 15  1 of 4 survive, done at 15
    south        3 of 4 survive, done at 62  1 of 4 survive, done at 32

    Runs with no result after the average failure: 2.00 with cautious placement, 3.00 with free sharing

That average counts each run that was lost, never started or missed the deadline. For a larger
workload to try, see examples/rivers.txt.

## Running lost forecasts again

With `--rerun`, which both commands take, each recovery gives every run that it lost a new
**attempt**. That waits in the run's own place in the file's order, is placed like any run, and
takes its full ticks. It can be lost and rerun in turn, until no cell is left. The failed cell's own
runs all move for good to one cell that isn't known to have failed. It's the one with the most idle
cores once the lost runs are cleared away, then the most free pages, and then the first in the file.

A lost attempt throws away its **core-ticks**, which are its tasks times the ticks that it had
worked, pauses left out. That counts even if no cell is left to run it again. `run` gives each
attempt a row, and its totals go by each run's last. `compare` adds the core-ticks that the average
failure throws away, and the average and the latest end of the cycle.

## Meeting a deadline

`--deadline TICK`, which both commands take, is from 0 to 4,294,967,295. A cycle that hasn't ended
by then is cut off: the deadline is its end, the results that are ready are delivered, and every
other survivor has missed it. A cell that has failed by then may have corrupted results that look
ready, so it's still noticed and recovered from, and the runs that depend on it are lost.

`compare` gives every row the deadline. Its default tick is then the earlier of the usual one and
half of the deadline, rounded down. To compare tight deadlines on the same failure, give `--at`.

With a deadline, `--rerun` can deliver fewer forecasts, since a new attempt keeps its place in the
queue even if it can't finish in time. Take two cells of one core, where `a` has a run of 100 ticks
and `b` has three of 10 after it in the file. `--fail a@1 --deadline 50` delivers all three of b's.
Adding `--rerun` delivers only one, because the long run moves to `b` and takes its core.

NOTES.md has the finer rules.

## What's proved

The proofs are about what happens inside the simulated machine, for any workload and failures.

- **Isolation.** The kernel finds exactly the cells that an attempt depends on. Recovery loses
  exactly the attempts that depend on the failed cell, and nothing else ever loses one. Every other
  keeps its state and its pages, which neither that cell nor another attempt can change.
- **No corrupt reads.** An attempt reads what it or its input last wrote, unless it depends on a
  faulty cell that's still unnoticed, whose recovery then loses it. Recovery wipes every page in use
  that the cell could write to.
- **Counting.** Every page is counted once, as owned, free or lost, and the lost pages are exactly
  those of the failed cells. A working cell's idle cores and running tasks add up to its cores.
- **Placement.** An attempt that starts gets just the cores and pages that it asked for, out of
  what's free in cells that aren't known to have failed. A cautious one adds a cell only if those
  that it depends on anyway couldn't hold it even when idle, and it needs each cell that it adds.
- **Recovery.** Before anything is reported, the kernel has recovered from each cell that was set to
  fail by the cycle's end, and from no other. Its recovery can't crash or loop forever.
- **Reruns.** A run gets a new attempt only if it was lost, so it never has two live ones. It moves
  only if its home has failed, and then to the cell described above. With `--rerun`, no run's last
  attempt is lost unless every cell has failed.
- **Deadlines.** No attempt starts or finishes after the deadline, and the cycle ends by then. A run
  can miss it only in a cycle that ends at that very tick. No survivor depends on a cell that was
  set to fail by the end, even one that was unnoticed at the deadline.
- **The page limit.** No file is accepted whose machine has more than 50,000,000 pages.

These rules hold as long as the program doesn't crash, loop forever or run out of real memory, which
the proofs don't rule out in general. They say where a run may start, and not that it does, so a
scheduler that started nothing would pass. A cautious run needs each of its lenders, but a different
and smaller set may exist.

## What's only tested

- The tests alone cover when each run starts and which cells lend to it, a fault's timing and
  damage, the tick at which a cycle ends, `compare`, the reports, and reading the options and the
  file.
- They alone show that a new attempt gets the same result as on a machine where nothing fails, that
  a deadline changes nothing before it, and that every result that's ready is delivered.
- The program checks some rules as it runs, and panics if one is broken. For example, no run starts
  before its inputs have finished, or uses a page that it doesn't have. That it never panics is only
  tested.

`stet test --thorough --scripts` runs all of these tests, and `stet prove` checks the proofs.

| Tests | What they check |
|-|-|
| src/command/ | The command's reports and refusals, and the examples on this page |
| src/promises.tests | The rules that always hold, on drawn cycles of up to 6 cells and 14 runs |
| src/matches_model.tests, src/comparison.tests | That such cycles, and `compare`, match the slow model in src/plain_cycle.tests |
| src/placement.tests | That caution takes the fewest lenders on a small machine, unless a run lacks both cores and pages and needs several |
| src/lenders.tests | That caution's shortcut never holds back a run that could start |
| test/large.sh | The built program's reports on 64 cells, with 50 million pages or 100,000 runs |
| test/speed.sh | That caution takes at most five times as long as sharing, on eight large workloads |

## Size and speed

A simulated page takes about 32 bytes. With 64 cells of 262,144 pages and 2,000 runs, `run` took 2
seconds and 520 MB. `compare` plays 130 such cycles, one on each real core at a time, and took 35
seconds and 2 GB on four.

At the limit of 50,000,000 pages, `run` takes 1.4 to 1.7 GB, by how many are in use. `compare` takes
that much for each real core: with 64 full cells, it took a minute and 6.7 GB on four. A system that
promises more memory than it has may kill the program. To model a larger computer, or to use less
memory, count in larger pages, for the cells and the runs alike.

Time grows with the pages that the runs ask for in all. On 64 cells of 781,250 pages, `run` took 45
seconds for 2,000 runs of 700,000 pages.

`--rerun` keeps every attempt, so its cost grows with the failures. With 100,000 runs, `run` took 2
seconds and 140 MB for one failure, and 10 seconds and 1.2 GB for 63. The report is held in memory,
so a long chain of runs can take far more. With 100,000 runs in one chain across 64 cells, and 63
early failures, `run` took 47 seconds and 5.2 GB to print 2.5 GB.

Caution usually takes no more than two or three times as long as sharing. It's slow when many
waiting runs are short of both cores and pages, since their lenders may be chosen again at every
event. Each of these workloads has 64 cells, and the times are for `run`:

| Cells' cores/pages | Runs | Caution | Sharing |
|-|-|-|-|
| 16/200,000 | 100,000 small ones at the first cell. At each other, one of 500 tasks and a page waits behind a long run of 8 tasks | 1.0 s | 0.5 s |
| 1/100,000 and 64/10 in turn | 100,000 with random homes, 2 to 64 tasks and 11 to 200 pages | 1.1 s | 0.8 s |
| 2/10 and 64/100,000 in turn | 100,000 at the small cells, with 3 to 64 tasks and 11 to 200 pages | 3.2 s | 0.7 s |
| 1/100,000 and 64/10 in turn | 100,000 with random homes, 65 to 200 tasks and 11 to 200 pages | 7 s | 0.8 s |
| 16/200,000 | 100,000 small ones at the first cell. At each other, one of 180 tasks and 1,000 pages waits behind a long run, which has all the cores or nearly all the pages, in turn | 29 s | 0.7 s |
| 16/200,000 and 1/100,000 in turn | 100,000 small ones at the first cell. At each other, one of 256 tasks and 200,001 pages waits, while long runs have 8 cores of each large cell | 40 s | 0.8 s |

`compare` plays each policy 65 times. On four real cores it took 28 and 44 seconds for the first two
of those, and 3 minutes for the fourth.

## The code

A **run** is one forecast, and an **attempt** is one try at it. The kernel and the scheduler deal in
attempts.

| In src/ | What it has |
|-|-|
| masks, rooms | Sets of cells, and amounts of cores and pages |
| banks, memory | Each cell's frames and firewall, and the page tables |
| attempts, kernel | Tracing dependence through a 64-bit mask, and starting, finishing and recovery |
| placement, lenders | Which cells give an attempt its cores and pages |
| scheduler, reruns | When an attempt starts, and which runs get another |
| models, simulation, comparison | The stand-in river model, the clock and the faults |
| workloads, reports, main | Input and output |
