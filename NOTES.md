# Notes

## Open questions about the spec
- **How many cells?** The spec asks for compact masks and gives no size. A mask is one 64-bit word,
  so a machine has at most 64 cells.
- **Can a run be lost after it has finished?** Yes. The survivors can't tell how long a cell has
  been bad, so they distrust all that it ever touched. Results stay in memory until the forecast
  cycle ends, and a finished run that depended on the cell is lost along with its result.
- **What is a task?** One part of a run, on one core. A run's tasks share its memory, so each
  depends on the others, and they survive or are lost together.
- **Are lost runs started again?** No. The report says what the failure cost.

## Rules that always hold
1. A run that didn't depend on the failed cell, directly or through its inputs, survives, and keeps
   all of its pages.
2. No survivor reads a page that the failed cell could have corrupted, or the result of a run that
   read one.
3. Every page is counted exactly once, as owned, free or lost, and only a failed cell's are lost.
4. No core or page is given to two runs at once, and a failed cell is given no more work.
5. Cautious placement never makes a run depend on another cell when waiting would do.
