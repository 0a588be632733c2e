# Reviews

## 2027-01-09, at f5e60ec

**No bug was found.**

### What was tried, on the built program
- 20,000 random cases against a tick-by-tick model that was written for this review, after reading
  the docs and the code. Every report matched, apart from column padding, which wasn't compared.
  They had 1 to 8 cells or 64, billions of cores, overlapping failures of up to every cell, lags and
  pauses from 0, `--rerun` and `--deadline`. 2,858 were `compare`. The 24 given cases match too.
- Options at and past their limits, repeated, misplaced and malformed. The last `--deadline` or
  `--policy` wins. `--deadline` takes `+5` and `-0`, and `--fail` takes no sign.
- Files that are empty, doubled, cut short or reached through a link, a report piped back in, closed
  input and output, byte order marks, names in other scripts, and an input that's read three times.
- 100,000 runs as one chain, all read by one run, all running at once, and nearly all too large to
  start, and a full machine of 50,000,000 pages. Each was also tried with 63 failures that are
  unnoticed at a deadline.

### For the owner to decide
These follow the rules as written, but could hurt a user.

1. **Caution can be five times slower than the README's figure, which you accepted.** Take 64 cells
   of 16 cores and 200,000 pages. Each but the first has a run of 8 tasks for 1,000,000 ticks, and
   then one of 500 tasks. The first has 100,000 runs of 16 tasks for 5 ticks. `run` took 102 seconds
   with caution, where the README has 20, and 0.4 with sharing. With just 1,000 of the small runs,
   `compare` took 19 seconds, which suggests half an hour for them all.
2. **Time grows with the pages that the runs ask for in all, which the README doesn't say.** With 64
   cells of 16 cores and 781,250 pages, and 2,000 runs of 16 tasks and 700,000 pages, `run` took 20
   seconds and `compare` 7 minutes. The README's figure for a machine of that size is one minute.
3. **Many failures with `--rerun` can take far more memory than the README's 1.2 GB.** One chain of
   100,000 runs across 64 cells, with 63 failures, `--lag 100` and `--deadline 90`, took 7.5 GB. It
   printed 2 GB for sharing alone.
4. **A deadline moves `compare`'s default tick, so two deadlines aren't compared on the same
   failure.** On examples/rivers.txt, `--deadline 90` fails the cells at tick 32 and not 45, though
   sharing meets that deadline. `--deadline 44` gives 15, and `--deadline 45` gives 22. The ticket
   asks for this, and `--at` avoids it.
5. **A run that could never fit looks merely late in a cycle that's cut off.** A run of 3 tasks on a
   machine of 2 cores "missed the deadline while waiting", though no deadline would do. The ticket
   asks for this too.
6. **A report can show a pause after the cycle's end.** On examples/rivers.txt,
   `--fail cedar@29 --deadline 30` gives "paused from 32 to 34". It's the open question in NOTES.md.
   The runs that depend on cedar are rightly lost.

Two gaps that you've settled are as NOTES.md gives them. No room is kept for a large run, and greedy
lending can add a cell. For the second, take cells whose cores/pages are 1/1 (the home), 3/8, 4/7,
6/3 and 5/3. A cautious run of 12 tasks and 5 pages takes three lenders, where the last two would do.

## 2027-01-09, at 917b7cc

**No bug was found.** This second review looked where the one above didn't.

### What was tried, on the built program
- 3,000 random cycles of 20 to 300 runs, two thirds of them on 9 to 63 cells. No model of the
  scheduler was used. Each printed report was checked against the rules: what each run depends on,
  which are lost, the survivors' cores and pages at every tick, their times and results, the page
  counts and the column padding.
- Those reports were also set beside each other. Each cycle was played with its times scaled up to
  the limit, and with deadlines on and next to its failures, its pauses and its end, 13,477 in all.
  For 300 of them, each cell's row of `compare` and the averages of missing results and core-ticks
  were rebuilt from `run`. All agreed. The README's reports on examples/rivers.txt match too.
- Named and slow pipes, a folder, odd file names, UTF-16, a Latin-1 comment, trailing NULs, Unicode
  line separators, names that look like options or keywords, and wide and joined characters. A full
  disk gives exit code 3 and refused memory gives 102, as the README says.
- A million runs (13 seconds and 1.1 GB for `run`), 3,000 runs that each read all before them, and
  100,000 runs as a grid, all reading one run, on uneven cells, and with results that fill the memory.

### For the owner to decide
These follow the rules as written, but could hurt a user.

1. **`--rerun` can cost forecasts that had nothing to do with the failure.** A new attempt keeps its
   place in the file, even when it can't finish by the deadline. Here `--fail a@1 --deadline 50`
   delivers x, y and z. Adding `--rerun` delivers only x, since `long #2` takes b's core:

       cell a cores=1 pages=9
       cell b cores=1 pages=9
       run long home=a tasks=1 pages=1 ticks=100
       run x home=b tasks=1 pages=1 ticks=10
       run y home=b tasks=1 pages=1 ticks=10
       run z home=b tasks=1 pages=1 ticks=10

   With no deadline, a new attempt's result page can likewise leave a survivor with no room, so that
   it never starts. On examples/rivers.txt, `--rerun` never gave fewer results, in 5,460 tries.
2. **Free sharing can leave the machine nearly idle until the deadline.** The README says that it
   starts a run as soon as the machine has room. Only NOTES.md adds that a waiting run holds up its
   cell's queue. Take two cells of 8 cores, where the first has runs of 1 task for 100 ticks, 16 tasks
   for 5, and 1 task for 1. With `--deadline 99` the last one misses it, with 15 cores idle throughout.
3. **Caution is slow even when no run is wide.** Take 64 cells whose cores/pages are 1/100,000 and
   64/10 in turn, and 100,000 runs of 2 to 64 tasks and 11 to 200 pages, so that each needs just one
   lender. `run` took 9 seconds with caution and 0.7 with sharing, and `compare` nearly 3 minutes.
   That's within the figures that you accepted, but the README gives them only for wide runs.
4. **One wide run pads every row of the report.** With 64 cells whose names have 17 characters, and
   100,000 runs that fit at home, `run` printed 18 MB. Adding one run that uses every cell made that
   548 MB, nearly all of it spaces, and took 1 GB of memory where it had taken 77 MB.
5. **Attempts made after the deadline count as reruns and as survivors.** On examples/rivers.txt,
   `--fail cedar@29 --deadline 30 --rerun --policy cautious` gives "17 of 17 survived" and
   "Rerun: 3 of 17", though those three attempts were made at tick 32 and could never start. They do
   count as having missed the deadline. This belongs with the open question in NOTES.md.
6. **`compare` can pick a tick that `run` refuses.** Three runs of 4,294,967,295 ticks on one core
   give a default tick of 6,442,450,942, which is too large for `--fail`. So those rows can't be
   looked at in detail.
