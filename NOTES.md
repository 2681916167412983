# Notes

## Open questions
There are none.

## What must always hold
1. Leaf from different trial plots never shares a lot.
2. Each plot's grams received, as corrected and relabelled, equal those queued, in lots, finished
   and discarded.
3. Rolling never starts without a dryer booked for the end of the rest.
4. No trough, roller or dryer is given two lots at once, or any lot while it's delayed or isn't in
   the layout.
5. A lot that missed its timing is always marked. Its times and its recipe are never rewritten.
6. A report that was answered `ok` is never lost, and every finished lot gets its record.
7. No lot number is used twice.
8. Silent connections never keep a working station out for good, and dropping one never loses a
   report that was answered `ok`.
9. Tea is taken from a drying lot exactly when it's within both limits. The lower is a twentieth of
   its fresh weight, as corrected, rounded up. The upper is its last reading or its target weight,
   whichever is greater, but no more than its fresh weight.
10. Every change to a lot's baskets shows in its record, and none rewrites a time or removes a
    timing mark.
11. A discarded or cancelled lot always gets its record, and never another order.
12. A relabelling rewrites no time or weight, and changes no other basket.
13. No worker writes over another's state or records.
14. Nothing is ever rolled for an overdue dryer.

## Other rules
- Everything is timed in whole minutes of the clock. A time that's over three days off is shown with
  its date, and not its weekday.
- The worker's order starts a stage, so rolling and drying are timed from it. A machine that
  couldn't start has to report a delay.
- A report is timed when it's taken. So if a roller finishes while the worker is down, and reports
  within the tolerance, the rest is that much longer than its record says, with no mark.
- The default recipe in README.md is the estate's, and fresh leaf counts as 22% dry matter.
- A basket is never split, so one that's heavier than a trough's load is refused. One that doesn't
  fit in its plot's open trough closes that trough, and opens the next.
- Baskets that find no trough wait in order of arrival, without holding up plots that have one open.
- A ticket is refused while its leaf is in the factory, so a basket is safe to send twice until its
  lot finishes or is discarded, or it's withdrawn or rejected. After that the ticket can be used
  again, and the same basket would count twice.
- A correction is held to the trough's load in the present layout, unless it changes nothing. A lot
  becomes `overloaded` when a correction raises it to over that load, and a new layout neither sets
  nor lifts the mark. It isn't a timing mark.
- A mark that has gone and comes back is announced again. Nothing is announced when one goes.
- A lot's wait for a trough still counts from its first basket's arrival if that one is withdrawn.
- A lot has one `queued` mark at most. It gives its first basket's wait if that was too long, and
  otherwise the longest of the others', even one that was then withdrawn. The `queued` stage in its
  record's `timings` is always its first basket's wait.
- Giving a basket the plot that it has is `ok` even if it shares its lot. Once a lot's other baskets
  have been withdrawn, the one that's left can be relabelled.
- When an open trough is relabelled, the new plot's queued baskets go into it at once, and one that
  doesn't fit closes it. Its filling time doesn't start again.
- A record's `corrections` are in order of time. Each has `ticket` and `at`, and then either
  `old_grams` and `new_grams`, or `old_plot` and `new_plot`. A withdrawn basket is there, and not in
  `baskets`.
- A discarded or cancelled lot's record has 0 `made_grams`, with all its leaf as `lost_grams`, and
  names only the machines that it went into. A cancelled lot has 0 `fresh_grams`.
- After a restart, a lot that had just been discarded or cancelled may be announced again, as one
  that had just finished may. A change to a basket is never announced twice.
- If the worker stops within a minute of filing a record, it files the same one again when it
  starts. If it was upgraded in between, that adds `outcome` and `corrections`.
- A plot stays in `status` even if all of its baskets were withdrawn or relabelled.
- Names are ASCII letters, digits and `-_./`, and case matters: `p7` and `P7` are different plots.
- Withering is timed from when the trough closes, and readings before then are refused. So is a
  reading of 22% of the fresh weight or less, or of more than 110%.
- A later reading in the same minute replaces the earlier one. If that one is being ignored after a
  correction, it stays in the record, and counts again only at a weight that rules out the later.
- Wherever a rule speaks of a lot's readings, it leaves out those that are being ignored. So does a
  record's `withered_grams`.
- A lot is ready when its last two readings are at or under the target, and it has had the shortest
  wither. An estimate alone never makes it ready, so a lot with a dead scale needs `ready`.
- A withering lot is silent once its last reading is over 120 minutes old, or, with none, its trough
  closed over 120 minutes ago. That's so even if it's only waiting for its shortest wither. It isn't
  a mark, and changes no booking, record or `status`.
- Each silence is announced once, after that lot's new marks, and again after a restart. A
  correction can begin or end one, by changing which readings count.
- A silent lot gets no `is rebooked` line, though it may get `is booked` or lose its booking.
  Afterwards, its booking is compared with the last one that was announced.
- A ready lot stays ready, whatever later readings say. If the last is off target, it's rolled and
  marked.
- The estimate comes from the last three hours of readings, and the one before. Until they span half
  an hour, it's the middle of the recipe's range. A lot that would need over 48 more hours is
  stalled, and isn't booked.
- Rolled leaf has first call on the dryers, in the order that its rests end. So a late roller's lot
  keeps its turn, even if a lot that was on time then waits and is marked too. The other lots are
  booked in the order that they're ready, and may be rolled while another roller is overdue.
- A machine that keeps a lot past its time, and past any delay that it has, is overdue. Nothing at
  all is rolled while a rolled lot is counting on an overdue dryer.
- A delay replaces the machine's last one, and stands even if its lot comes out sooner. A delay of 0
  leaves it as if it had none, so it may be announced as overdue in that minute. With no delay to
  lift, that's `ok` and does nothing.
- A rebooking is announced once it has moved by a tenth of the time left, and by at least 5 minutes
  (30 while withering), or once a withered lot's next machine changes. `status` has the exact plan.
- The target weight that limits a lot's tea is its own `wither_percent` of its fresh weight, rounded
  up to a whole gram. With no reading, that's the limit. Tea that weighs more than the fresh leaf
  did is refused for that reason first.
- A lot keeps the recipe that it was opened with. The worker won't start on a layout that leaves
  out a trough or a machine that has leaf in it, or whose troughs are too small for a queued basket.
- If the clock is set back, the factory's time runs on from where it was, through restarts too,
  until the clock is put right, or the factory is empty and no machine is delayed. A restart assumes
  that it hasn't been put right, unless it has made up over a day. A clock that's put forward past
  the factory's time counts as time that has passed.
- The clock has jumped if it goes 30 seconds or more past the factory's time, as it also does when
  the computer sleeps. So it has if the worker starts with the clock behind its last save, or from
  a state that was saved 30 seconds or more ahead of the clock. A jump may end a rest early, so all
  the leaf in the factory is marked `clock_jumped`, which counts as `missed_timing`.
- The worker exits with 1 if it can't save or print. It won't start if its state is damaged, is
  missing while there are records, or is older than a record. To start from such a backup anyway,
  move the newer records elsewhere: their lot numbers will be used again.
- A worker whose folder is moved, removed or replaced stops with 1 at its next save, which is within
  a minute. A save that was already under way goes to its own folder. Links inside the folder are
  followed, but a save fails at one that leads to nothing.
- Two things can't be detected: a clock that's changed while the worker is down, and a backup with
  no record since. README.md gives these limits.
- A line of over 4,096 bytes ends that station's connection. A last line with no newline may have
  been cut off, so the socket ignores it and `send` refuses it.
- A station that hangs up still has each of its whole lines taken or refused, in order. So does one
  that leaves the worker unable to write an answer for 30 seconds, but it gets no more answers on
  that connection. Lines from different connections take turns, even if they're from one station.
- There's room for one station for every two open files that the worker may have, and for each
  128 KB of any limit on its memory. New stations are taken on in the order that they connected.
- A station's silence counts from when the worker took or refused its last whole line, or else from
  when it was taken on. Part of a line doesn't end a silence, and is ignored if its station is
  dropped. A station isn't dropped while its line is waiting for the worker, but one that's stuck
  because it won't read its answers counts as silent.
- `status` shows the last saved state, which a running worker saves at least every minute.
