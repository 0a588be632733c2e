# cells

Simulates one large computer whose kernel is divided into cells. Each cell owns cores and memory,
and may lend pages or host tasks for another cell's forecast runs. When a cell fails, the others
pause, discard the pages that it could have written, and trace the damage through one 64-bit
dependency mask for each run. The command reports which runs survive, and what cautious placement
saves and costs beside free sharing.

## Running it

    stet build -o tmp/cells
    tmp/cells run examples/rivers.txt --fail cedar@30
    tmp/cells compare examples/rivers.txt

`run` plays one forecast cycle under each policy, or under just `--policy cautious` or
`--policy sharing`. It shows where each run was placed, what it depends on, and its result or why it
was lost. Repeat `--fail CELL@TICK` to fail several cells. Each column of its table is as wide as
its widest entry of at most 60 characters, counted in terminal columns. A longer entry is printed
whole, and pushes the rest of its own row to the right.

`compare` fails each cell in turn, halfway through the shorter cycle or `--at TICK`. Either way, the
tick is at most 4,294,967,295. Here caution loses fewer runs, and takes 130 ticks where sharing
takes 90:

    Each cell fails in turn, at tick 45.

    failed cell  cautious placement             free sharing
    (none)       17 of 17 survive, done at 130  17 of 17 survive, done at 90
    alder        10 of 17 survive, done at 67   10 of 17 survive, done at 52
    birch        12 of 17 survive, done at 97   12 of 17 survive, done at 57
    cedar        14 of 17 survive, done at 132  10 of 17 survive, done at 45
    dogwood      15 of 17 survive, done at 132  11 of 17 survive, done at 52
    elm          14 of 17 survive, done at 117  10 of 17 survive, done at 57
    fir          14 of 17 survive, done at 97   12 of 17 survive, done at 57

    Runs with no result after the average failure: 3.83 with cautious placement, 6.17 with free sharing

That average counts each run that was lost or never started, for whatever reason. Everywhere else, a
run that never started is a survivor. Every average is exact to two places, with a half rounded up.

A faulty cell overwrites every page in use that the firewall lets it, until it's noticed `--lag`
ticks later (3 by default). The survivors then stand still for `--pause` ticks (2 by default).

A cycle's results are delivered when it ends. Unless a deadline comes sooner, that's the first tick
at which, after that tick's finishes, failures, pauses and starts, nothing is running and no faulty
cell is still unnoticed. So each policy has its own end. A failure set for that tick or earlier
happens, even if it's noticed after the last run has finished. One set for later doesn't. In
`compare` its entry reads as the `(none)` row's does, and `run` lists it after those that happened,
by tick and then as given:

    east was to fail at tick 15, but the cycle ended at 10.

The exit code is 0 even if runs were lost, 2 for a mistake in the options or the file, 3 if the
report couldn't be written, and 102 if the system refuses it memory. A system that promises more
memory than it has may kill it instead, so see "Size and speed" before you enter a large machine.

## Running lost forecasts again

With `--rerun`, which both commands take, each recovery gives every run that it lost a new attempt.
That waits in the run's own place in the file's order, is placed like any run, and takes its full
ticks. It can be lost and rerun in turn, until no cell is left. The failed cell's own runs all move
for good to one cell that isn't known to have failed. It's the one with the most idle cores once the
lost runs are cleared away, then the most free pages, and then the first in the file.

`run` gives each attempt a row, and its totals go by each run's last. Here is part of
`tmp/cells run examples/rivers.txt --rerun --fail cedar@30 --policy cautious`:

      To run again: 3, with cedar's runs moving to fir
    ...
    cedar-rainfall      cedar 4/3000             cedar                LOST after finishing: cedar is its home
    cedar-rainfall #2   fir 4/3000               fir                  ran from 35 to 50, result 63a6b213
    ...
    Runs:  17 of 17 survived, and the last finished at tick 132
    Tasks: 81 of 81 survived
    Rerun: 3 of 17, with 96 core-ticks thrown away

A lost attempt throws away its tasks times the ticks that it had worked, pauses left out, even if no
cell is left to run it again. Those are its **core-ticks**.
`tmp/cells compare examples/rivers.txt --rerun` shows that caution throws away
less than half as many, and that sharing still has the forecasts ready sooner on average:

    Each cell fails in turn, at tick 45.

    failed cell  cautious placement                      free sharing
    (none)       17 of 17 survive, done at 130           17 of 17 survive, done at 90
    alder        17 of 17 survive, done at 180, 7 rerun  17 of 17 survive, done at 140, 7 rerun
    birch        17 of 17 survive, done at 150, 5 rerun  17 of 17 survive, done at 130, 5 rerun
    cedar        17 of 17 survive, done at 132, 3 rerun  17 of 17 survive, done at 140, 7 rerun
    dogwood      17 of 17 survive, done at 132, 2 rerun  17 of 17 survive, done at 130, 6 rerun
    elm          17 of 17 survive, done at 132, 3 rerun  17 of 17 survive, done at 130, 7 rerun
    fir          17 of 17 survive, done at 132, 3 rerun  17 of 17 survive, done at 100, 5 rerun

    Runs with no result after the average failure: 0.00 with cautious placement, 0.00 with free sharing
    Core-ticks thrown away by the average failure: 213.33 with cautious placement, 471.33 with free sharing
    End of the cycle after the average failure: 143.00 with cautious placement, 128.33 with free sharing
    Latest end of the cycle after a failure: 180 with cautious placement, 140 with free sharing

The last four lines cover every cell's row, and not `(none)`. A cycle's end can be later than "done
at", since it waits for a fault to be noticed and for the pause.

## Meeting a deadline

`--deadline TICK`, which both commands take, is from 0 to 4,294,967,295. A cycle that ends by then is
reported as usual. Any other is cut off: the deadline is its end, and the results that are ready are
delivered. A run may still finish or start at that very tick, a pause doesn't move it, and a failure
set for later doesn't happen. Here is the end of
`tmp/cells run examples/rivers.txt --deadline 100 --policy cautious`:

    coast-surge       elm 6/8191, fir 0/1809  elm fir              ran from 10 to 45, result e9b47570
    main-stem         fir 6/5000              alder birch fir      missed the deadline while running
    estuary           -                       alder birch elm fir  missed the deadline while waiting

    Runs:  17 of 17 survived, but 2 missed the deadline, and the last finished at tick 95
    Tasks: 81 of 81 survived
    Pages: 5015 owned + 44137 free + 0 lost = 49152

In a cycle that's cut off, each survivor with no result has missed the deadline, even if the machine
has no room for it. It isn't rerun for being late, and throws away no core-ticks. If it's running,
all of its pages count as owned.

A cell that has failed by the deadline may have corrupted results that look ready. So it's still
noticed after its lag and recovered from, even if that's after the deadline, and the runs that
depend on it are lost. No run does any work in that time, and the deadline stays the cycle's end.
With `--rerun`, the attempts that are made then count as reruns, and miss the deadline while waiting.

`compare` gives every row the deadline, and counts the runs that miss it as having no result. Its
default tick is the earlier of the one that it picks with no deadline, and half of the deadline,
rounded down. So a deadline that either policy meets doesn't move it. To compare tighter deadlines
on the same failure, give `--at`. Here is
`tmp/cells compare examples/rivers.txt --deadline 135 --rerun`:

    Each cell fails in turn, at tick 45.

    failed cell  cautious placement                                              free sharing
    (none)       17 of 17 survive, done at 130                                   17 of 17 survive, done at 90
    alder        17 of 17 survive (3 missed the deadline), done at 115, 7 rerun  17 of 17 survive (1 missed the deadline), done at 125, 7 rerun
    birch        17 of 17 survive (1 missed the deadline), done at 135, 5 rerun  17 of 17 survive, done at 130, 5 rerun
    cedar        17 of 17 survive, done at 132, 3 rerun                          17 of 17 survive (1 missed the deadline), done at 125, 7 rerun
    dogwood      17 of 17 survive, done at 132, 2 rerun                          17 of 17 survive, done at 130, 6 rerun
    elm          17 of 17 survive, done at 132, 3 rerun                          17 of 17 survive, done at 130, 7 rerun
    fir          17 of 17 survive, done at 132, 3 rerun                          17 of 17 survive, done at 100, 5 rerun

    Runs with no result after the average failure: 0.67 with cautious placement, 0.33 with free sharing
    Core-ticks thrown away by the average failure: 213.33 with cautious placement, 471.33 with free sharing
    End of the cycle after the average failure: 133.00 with cautious placement, 126.67 with free sharing
    Latest end of the cycle after a failure: 135 with cautious placement, 135 with free sharing

## The workload file

    # Use - as the file's name to read standard input.
    cell north cores=8 pages=4096
    cell south cores=8 pages=4096
    run snowmelt home=north tasks=2 pages=1500 ticks=30
    run rainfall home=north tasks=8 pages=2000 ticks=10
    run river home=south tasks=6 pages=3000 ticks=40 reads=snowmelt,rainfall

A line ends at a line feed, a carriage return, or a carriage return and line feed together.

There are 1 to 64 cells, with at most 50,000,000 pages in all, and each number is from 1 to
4,294,967,295. A run may ask for more pages than that limit, and never starts. A line can name only
what's above it. Each task takes a core. A run starts once the runs that it reads have finished, and
at its end gives back all but one page, which holds its result. That's a checksum of its pages and
inputs.

A run **depends on** its home, on each cell that hosts one of its tasks or lends it a page, and on
all that its inputs depend on.

- **Cautious placement** waits for the cells that a run depends on anyway. It adds others only if
  those couldn't hold the run even when idle, and then none that it could do without.
- **Free sharing** starts the run at the head of a queue as soon as the machine as a whole has room
  for it.

Each cell has a queue of its runs whose inputs have finished, which it serves in the file's order.
Under both policies, a run that has to wait holds up its own cell's queue, and no other's. So a
small run can miss a deadline behind a wide one, while most of the machine is idle.

## What's proved

The proofs are about what happens inside the simulated machine. That the report shows it faithfully
is only tested.

These hold of the kernel, for any machine, placement and series of failures. Here each attempt
counts as a run of its own.

- The kernel finds exactly the cells that a run depends on, directly or through any chain of inputs.
- Recovery loses exactly the runs that depend on the failed cell, and nothing else ever loses a run.
  Every other run keeps its state and its pages, with their contents.
- The kernel's recovery always completes: it can't crash or loop forever. The same goes for taking
  back a finished run's cores and pages.
- Submitting, starting or finishing a run, or writing to its pages, changes no other run's pages. A
  faulty cell can't change a page of a run that doesn't depend on it.
- A survivor reads what it last wrote to a page, or 0 if it wrote nothing, and reads from an input
  what that run last wrote as its result. The one exception is a run that depends on a faulty cell
  that hasn't been noticed yet, and the recovery from that cell loses it.
- Recovery wipes every page in use that the failed cell could write to. After that, no run reads a
  page that's in a failed cell, that one could write to, or whose run depends on one.
- Every page is owned, free or lost, and the three counts add up to the machine's size. An owned
  page is in one page table, once, and a free page is on its cell's free list, once. The lost pages
  are exactly those of the failed cells.
- A working cell's idle cores and the tasks running on it always add up to its cores, counting the
  runs that will later be lost. A cell that's known to have failed has no idle cores and no tasks.

These hold of a whole cycle, for any workload and failures.

- Each run that starts gets just as many cores and pages as it asked for, out of what's free in
  cells that aren't known to have failed. So the kernel can't crash for want of them.
- Under cautious placement, if the cells that a run already depends on could hold it once the
  running runs had finished, it's placed on those alone. If they couldn't, it needs each cell that's
  added: without that one, the rest couldn't hold it either.
- Before anything is reported, the kernel has recovered from each cell that was set to fail by the
  cycle's end, and from no other. That takes in every cell that tried to corrupt a page.
- Those failures are recorded as having happened, and all the others as set for too late.

These hold of reruns.

- A run never has two live attempts: all but its last were lost.
- Making new attempts changes no earlier attempt, page or core. A run gets one only if it was lost,
  and a new home only if its own has failed. Of the cells not known to have failed, that home has
  the most idle cores, then the most free pages, and then comes first in the file.
- A new attempt waits, holds nothing, and reads the latest attempt of each input of the lost one.
- When a cycle with reruns ends, no run's last attempt is lost unless every cell has failed.

These hold of a deadline.

- No attempt starts or finishes after it, and the cycle's end is no later than it.
- A run can miss it only in a cycle that ends at that very tick.
- No survivor depends on a cell that was set to fail by the cycle's end, even if that cell hadn't
  been noticed by the deadline.

And no file is accepted whose machine has more than 50,000,000 pages.

Where the proofs stop:

- They don't rule out a crash, except while the kernel starts a run, finishes one or recovers. Nor
  do they rule out a cycle that never ends. The rules above hold as long as neither happens.
- They say where a run may start, and not that it does. A scheduler that started nothing would pass.
- They take the tick at which a cycle ends as given. That it's the right one is only tested.
- That a deadline changes nothing before it, and nothing at all if it's met, is only tested. So is
  that each result that's ready is delivered, and that just the other survivors miss the deadline.
- A cautious run needs each of its lenders, but a different and smaller set may exist.
- Reading the options and the file is only tested, apart from the limit on pages.
- That a new attempt gets the same result as on a machine where nothing fails is only tested.
- They don't cover running out of real memory.

## What's checked as it runs

The program panics if a run is queued or started when it isn't waiting or its inputs haven't
finished, is finished when it isn't running, or uses a page that it doesn't have or that the
firewall keeps from it. It also panics if the next event isn't later than the last, if a new attempt
would read a lost one or have a failed home, or if a run is still running at the end of a cycle that
wasn't cut off. That none of this happens is only tested.

## What's only tested

When each run starts, which cells lend to it, the clock, when a cycle ends, a fault's timing and
damage, `compare`, and reading the options and the file. So is the report: that each run has its own
row, with the right cells, outcome and result, and the core-ticks, the other counts and the wording.

- src/plain_cycle.tests is a slow model of a whole cycle, with no masks, queues or running totals.
- src/promises.tests plays generated cycles of up to 6 cells and 14 runs, with overlapping failures.
  Each run's placement and fate, each survivor's times, each failure's page counts and each
  comparison have to match that model, and each result what a perfect machine would give. It also
  checks that a cautious river that fits in its own cell is lost only with that cell, that a run
  that can never fit makes no difference to the rest, and that a failure set for after the cycle's
  end changes nothing in the report but its own line. `compare`'s average has to match the results
  that are missing from `run`'s reports. With reruns, every attempt and the core-ticks have to match
  the model too, and each result a perfect machine's. So do cycles with a deadline, each of which is
  also set beside the same cycle without one.
- src/placement.tests tries every set of lenders on a small machine. A cautious run has to take the
  fewest, and may wait for them only if that spares it one. This leaves out a run that lacks both
  cores and pages and needs several lenders.
- src/lenders.tests checks the shortcut that tells a cautious run to wait without choosing its
  lenders. On generated machines of up to 64 cells, it must never hold back a run that could start.
- src/reports.tests checks the padding of generated tables, with long names and wide characters.
- test/speed.sh checks that caution takes at most five times as long as sharing, on eight workloads
  of 64 cells and about 100,000 runs.
- test/large.sh checks the built program's reports on 64 cells, with 16 million pages, with the
  limit of 50 million, and with 100,000 runs. It tries the last two with `--rerun` and with
  `--deadline` too.

## Size and speed

A simulated page takes about 32 bytes. With 64 cells of 262,144 pages and 2,000 runs, `run` took 2
seconds and 520 MB. `compare` plays 130 such cycles, one on each real core at a time, and took 35
seconds and 2 GB on four.

At the limit of 50,000,000 pages, `run` takes 1.4 to 1.7 GB, by how many are in use. `compare` takes
that much for each real core: with 64 full cells, it took a minute and 6.7 GB on four. To model a
larger computer, or to use less memory, count in larger pages, for the cells and the runs alike. A
terabyte is 268 million pages of 4 KiB, but only 524,288 of 2 MiB.

`--rerun` keeps every attempt for the report, so its cost grows with the failures. With 100,000 runs,
`run` took 2 seconds and 140 MB for one failure. For 63 failures, which made 2.6 million rows, it
took 10 seconds and 1.2 GB.

Caution usually takes no more than two or three times as long as sharing, even if a run is waiting
for lenders in every queue. It's slow when many waiting runs are short of both cores and pages,
since their lenders may be chosen again at every event. Each of these has 64 cells, and the times
are for `run`:

| Cells' cores/pages | Runs | Caution | Sharing |
|-|-|-|-|
| 16/200,000 | 100,000 small ones at the first cell. At each other, one of 500 tasks and a page waits behind a long run of 8 tasks | 1.0 s | 0.5 s |
| 1/100,000 and 64/10 in turn | 100,000 with random homes, 2 to 64 tasks and 11 to 200 pages | 1.1 s | 0.8 s |
| 2/10 and 64/100,000 in turn | 100,000 at the small cells, with 3 to 64 tasks and 11 to 200 pages | 3.2 s | 0.7 s |
| 1/100,000 and 64/10 in turn | 100,000 with random homes, 65 to 200 tasks and 11 to 200 pages | 7 s | 0.8 s |
| 16/200,000 | 100,000 small ones at the first cell. At each other, one of 180 tasks and 1,000 pages waits behind a long run, which has all the cores or nearly all the pages, in turn | 29 s | 0.7 s |
| 16/200,000 and 1/100,000 in turn | 100,000 small ones at the first cell. At each other, one of 256 tasks and 200,001 pages waits, while long runs have 8 cores of each large cell | 40 s | 0.8 s |

`compare` plays each policy 65 times. On four real cores it took 28 and 44 seconds for the first two
of those, and 3 minutes for the fourth.

## The code

| In src/ | What it has |
|-|-|
| masks, banks, memory | Sets of cells, each cell's frames and firewall, and the page tables |
| runs, kernel | Attempts and dependency tracing, and starting, finishing and recovery |
| placement, lenders, scheduler | Where and when a run starts, and which are run again |
| models, simulation, comparison | The stand-in river model, the clock and the faults |
| workloads, reports, main | Input and output |
