# Notes

## Rules that always hold
1. A run that didn't depend on the failed cell, directly or through its inputs, survives, and keeps
   all of its pages.
2. No survivor reads a page that the failed cell could have corrupted, or the result of a run that
   read one. However many attempts a run takes, its result is the one that it would have on a
   machine where nothing fails.
3. Every page is counted exactly once, as owned, free or lost, and only a failed cell's are lost.
4. No core or page is given to two runs at once, and a cell that is known to have failed is given no
   more work.
5. Cautious placement never makes a run depend on another cell when waiting would do.
6. A cell that fails by the cycle's end is always recovered from before anything is reported. A
   failure set for later changes nothing in the report but its own line.
7. A run is attempted again only when a recovery has lost it, so it never has two live attempts, and
   a survivor is never restarted or moved. With `--rerun`, no run's last attempt is lost unless
   every cell has failed.
8. No run starts or finishes after the deadline, and up to it each starts and finishes just when it
   would without one. A deadline that the cycle meets changes nothing in its report.
9. `--at` and `--fail` take `compare`'s default tick, and `--at` gives the same report with it. A
   deadline that either policy meets with no failure doesn't move that tick, and a later deadline
   never gives an earlier one.

## Other rules that a user would notice

The file
- A line ends at a line feed, a carriage return, or a carriage return and line feed together.
- A name can't have a space, `#`, `=`, `,`, `@` or a control character.
- The cell that takes a machine past its limit of pages is a mistake in the file, unless its line
  has another mistake, which is reported instead.

Placement
- A cell starts what it can of its own queue before it lends. A run takes all that its home can
  give, and then goes to the cells that can give the most, with a tie going to the first in the
  file. Its result stays in the first page that it took.
- A cautious run that has to borrow picks its lenders by what they'd have when idle. If they're
  busy, it picks again by what's free now, and waits unless that takes no more lenders and it would
  need each of them even when idle. Both policies pick greedily, so they may not take the fewest
  cells. A cautious run that lacks both cores and pages may miss a smaller set, or wait though as
  small a set is free.
- No room is kept for a large run. Each result keeps a page, so a run that needs nearly all of the
  memory never starts if a small one gets in ahead of it, even from later in the file.
- A run that the surviving cells can't hold is set aside at once, so it holds up nothing, and is
  tried again after each recovery. If it never starts, nor do its readers, and the report says so.

Failures
- Within a tick, runs finish first, then cells fail and are noticed, and then runs start. Only
  then can the cycle end.
- A cell fails at most once, and never comes back. The kernel's own tables are taken to survive it.
- A faulty cell is given work until it's noticed, even as a new home, and that work is lost.
- A page is open to writes from the cell that it's in and from the cells that host its run's tasks,
  until it's freed.
- A run's tasks share its memory, so they survive or are lost together.
- A run can be lost from tick 0, while it's still waiting, until its cycle ends, even after it has
  finished. The survivors can't tell how long a cell has been bad, so they distrust all that it ever
  touched.
- Each failure has its own pause. One that's due during a pause is dealt with when that ends.
- A recovery makes its new attempts before the next failure is dealt with. Each reads the latest
  attempt of each input, and inherits no dependence.

Deadlines
- A cycle is cut off if it would have ended after the deadline, even if only a pause or an unnoticed
  fault kept it going. A run may finish or start at that very tick. A pause doesn't move the
  deadline, and one that crosses it is shown in full.
- In a cycle that's cut off, a survivor with no result has missed the deadline even if the machine
  has no room for it. It isn't rerun for being late, and throws away no core-ticks. If it's running,
  all of its pages count as owned.
- A cell that's unnoticed at the deadline is noticed after its usual lag. No run does any work in
  that time, and the deadline stays the cycle's end. The attempts that `--rerun` makes then count as
  reruns, and miss the deadline while waiting.

Reports
- Each column of `run`'s table is as wide as its widest entry of at most 60 terminal columns. A
  longer entry is printed whole, and pushes the rest of its own row to the right.
- `run` lists the failures that came too late after those that happened, by tick and then as given.
- A lost attempt's "depends on" is worked out at the cycle's end, like any other's. So it has the
  cells that an input it was waiting for went on to borrow from.
- `compare`'s figures cover every cell's row, and not `(none)`. Each average is exact to two places,
  with a half rounded up. A run with no result counts even if no failure was to blame. A cycle's end
  can be later than "done at", since it waits for a fault to be noticed and for the pause.
- In `compare`, a failure that comes after the cycle's end reads and counts as the `(none)` row
  does, with that row's end and no core-ticks.
- If no run can ever start, `compare`'s default tick is 0.
