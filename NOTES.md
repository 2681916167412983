# Notes

## Open questions
- **What are the estate's real numbers?** The spec gives no times, weights or machines. They all
  come from a layout file, and the default recipe is a guess at orthodox black tea.
- **Does the worker's order start a stage, or does the machine confirm it?** Here the order does, so
  rolling and drying are timed from it. A machine that couldn't start has to report a delay.
- **What should happen to leaf that has spoiled, or to a basket that was keyed in wrongly?** Nothing
  can be taken back or thrown out yet. A late lot is marked, and still goes through.

## What must always hold
1. Leaf from different trial plots never shares a lot.
2. Every gram that came in is waiting for a trough, in a lot, or in a finished lot of its own plot.
3. Rolling never starts without a dryer booked for the end of the rest.
4. No trough, roller or dryer is given two lots at once.
5. A lot that missed its timing is always marked.
6. A report that was answered `ok` is never lost, and every finished lot gets its record.
