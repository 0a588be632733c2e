# Reviews

## 2027-01-09, at f5e60ec

**No bug was found.**

### What was tried, on the built program
- 20,000 random cases against a tick-by-tick model that was written for this review, after reading
  the docs and the code. Every report matched, apart from column padding, which wasn't compared.
  They had 1 to 8 cells or 64, billions of cores, overlapping failures of up to every cell, lags and
  pauses from 0, `--rerun` and `--deadline`. 2,858 were `compare`. The 24 given cases match too.
- Options at and past their limits, repeated, misplaced and malformed. The last `--deadline` or
  `--policy` wins. `--deadline` takes `+5` and `-0`, and `--fail` takes no sign.
- Files that are empty, doubled, cut short or reached through a link, a report piped back in, closed
  input and output, byte order marks, names in other scripts, and an input that's read three times.
- 100,000 runs as one chain, all read by one run, all running at once, and nearly all too large to
  start, and a full machine of 50,000,000 pages. Each was also tried with 63 failures that are
  unnoticed at a deadline.

### For the owner to decide
These follow the rules as written, but could hurt a user.

1. **Caution can be five times slower than the README's figure, which you accepted.** Take 64 cells
   of 16 cores and 200,000 pages. Each but the first has a run of 8 tasks for 1,000,000 ticks, and
   then one of 500 tasks. The first has 100,000 runs of 16 tasks for 5 ticks. `run` took 102 seconds
   with caution, where the README has 20, and 0.4 with sharing. With just 1,000 of the small runs,
   `compare` took 19 seconds, which suggests half an hour for them all.
2. **Time grows with the pages that the runs ask for in all, which the README doesn't say.** With 64
   cells of 16 cores and 781,250 pages, and 2,000 runs of 16 tasks and 700,000 pages, `run` took 20
   seconds and `compare` 7 minutes. The README's figure for a machine of that size is one minute.
3. **Many failures with `--rerun` can take far more memory than the README's 1.2 GB.** One chain of
   100,000 runs across 64 cells, with 63 failures, `--lag 100` and `--deadline 90`, took 7.5 GB. It
   printed 2 GB for sharing alone.
4. **A deadline moves `compare`'s default tick, so two deadlines aren't compared on the same
   failure.** On examples/rivers.txt, `--deadline 90` fails the cells at tick 32 and not 45, though
   sharing meets that deadline. `--deadline 44` gives 15, and `--deadline 45` gives 22. The ticket
   asks for this, and `--at` avoids it.
5. **A run that could never fit looks merely late in a cycle that's cut off.** A run of 3 tasks on a
   machine of 2 cores "missed the deadline while waiting", though no deadline would do. The ticket
   asks for this too.
6. **A report can show a pause after the cycle's end.** On examples/rivers.txt,
   `--fail cedar@29 --deadline 30` gives "paused from 32 to 34". It's the open question in NOTES.md.
   The runs that depend on cedar are rightly lost.

Two gaps that you've settled are as NOTES.md gives them. No room is kept for a large run, and greedy
lending can add a cell. For the second, take cells whose cores/pages are 1/1 (the home), 3/8, 4/7,
6/3 and 5/3. A cautious run of 12 tasks and 5 pages takes three lenders, where the last two would do.
