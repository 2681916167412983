# Notes

## What must always hold
1. Leaf from different trial plots never shares a lot.
2. Each plot's grams received, as corrected and relabelled, equal those queued, in lots, finished
   and discarded.
3. Rolling never starts without a dryer booked for the end of the rest, or for one that's overdue.
4. No trough, roller or dryer is given two lots at once, or any lot while it's delayed or isn't in
   the layout.
5. A lot that missed its timing is always marked. Its times and its recipe are never rewritten.
6. Every lot that ends gets its record, however it ends, and never another order. No lot number is
   used twice.
7. Every change to a lot's baskets shows in its record. None removes a timing mark or changes
   another basket, and a relabelling changes no weight.
8. Tea is taken from a drying lot exactly when it's within the limits in README.md, at the lot's
   fresh weight as corrected.
9. A report that was answered `ok` is never lost, and no worker writes over another's state or
   records.
10. Silent connections never keep a working station out for good.

## Other rules

### Baskets and troughs
- Names are ASCII letters, digits and `-_./`, and case matters: `p7` and `P7` are different plots.
  A discard's reason is written like a name.
- A basket is never split, so one that's heavier than a trough's load is refused. One that doesn't
  fit in its plot's open trough closes that trough, and opens the next.
- Baskets that find no trough wait in order of arrival, without holding up plots that have one open.
- A ticket is refused while its leaf is in the factory, so meanwhile it's safe to send twice.
- A lot's wait for a trough counts from its first basket's arrival, even if that one is withdrawn.
- A lot has one `queued` mark at most. It gives its first basket's wait if that was too long, and
  otherwise the longest of the others', even one that was then withdrawn.
- A lot keeps the recipe that it was opened with. The worker won't start on a layout that leaves
  out a trough or a machine that has leaf in it, or whose troughs are too small for a queued basket.

### Withering
- Fresh leaf counts as 22% dry matter. A reading of that share of the fresh weight or less is
  refused, and so is one of more than 110%.
- Withering is timed from when the trough closes, and readings before then are refused.
- A later reading in the same minute replaces the earlier one. If that one is being ignored after a
  correction, it stays in the record, and counts again only at a weight that rules out the later.
- A lot is ready when its last two readings are at or under the target, and it has had the shortest
  wither. An estimate alone never makes it ready. If its last reading is off target, it's still
  rolled, and is marked.
- Two stages begin even while the worker is down: withering when the filling time runs out, and
  being ready at the later of the last reading and the end of the shortest wither.
- The estimate comes from the last three hours of readings, and the one before. Until they span half
  an hour, it's the middle of the recipe's range. A lot that would need over 48 more hours is
  stalled, and isn't booked.
- A silence counts from a lot's last reading, or with none, from when its trough closed. That's so
  even if it's only waiting for its shortest wither. It isn't a mark, and changes no booking, record
  or `status`.

### Machines
- The worker's order starts a stage, so rolling and drying are timed from it. A machine that
  couldn't start has to report a delay.
- Rolled leaf has first call on the dryers, in the order that its rests end. So a late roller's lot
  keeps its turn. The other lots are booked in the order that they're ready.
- A machine that keeps a lot past its time, and past any delay that it has, is overdue. Nothing at
  all is rolled while a rolled lot is counting on an overdue dryer.
- A delay replaces the machine's last one, and stands even if its lot comes out sooner or is
  discarded. A delay of 0 leaves it as if it had none, so it may be announced as overdue in that
  minute. With no delay to lift, that's `ok` and does nothing.
- The target weight that limits a lot's tea is its own `wither_percent` of its fresh weight, rounded
  up to a whole gram. Tea that weighs more than the fresh leaf did is refused for that reason first.

### Corrections and discards
- Giving a basket the weight or the plot that it has is `ok`, and changes nothing, even where
  another would be refused.
- A lot's target, estimate, bookings and weight marks follow its corrected weight. A withering lot
  that now counts as withered is ready from that minute, and a closed trough stays closed.
- A reading that would be refused at the new weight is ignored while that's so, by every rule and by
  a record's `withered_grams`. It stays in the record's `readings`.
- A correction is held to the trough's load in the present layout. `overloaded` lasts until a
  correction or a withdrawal brings the lot within that load. A new layout neither sets nor lifts
  it, and it isn't a timing mark.
- A relabelled basket that's queued keeps its arrival time and its place. One that's loaded stays
  where it is, and its lot carries on under the new plot, with its number, times, readings and
  marks.
- A relabelled trough that's still filling closes if the new plot already has one open. Otherwise
  that plot's queued baskets go into it at once, and its filling time doesn't start again.
- A discarded lot's trough or machine and its bookings are free at once.
- `status` counts rejected baskets and discarded lots as `Discarded`, and moves a relabelled
  basket's grams to its new plot. A plot stays there even if it's left with no grams.

### Records
- A record is named for its lot, as in L1.json. A discarded lot's has the `reason`.
- A record says `missed_timing` just if it has a timing mark, and `clock_jumped` counts as one. The
  `queued` stage in its `timings` is always its first basket's wait.
- A record's `corrections` are in order of time, and include those made in the queue. Each has
  `ticket` and `at`, and then either `old_grams` and `new_grams`, or `old_plot` and `new_plot`. A
  withdrawn basket is there with 0 `new_grams`, and isn't in `baskets`.
- A discarded or cancelled lot's record has 0 `made_grams`, with all its leaf as `lost_grams`, and
  names only the machines that it went into. It keeps its timing marks, but the stage that was cut
  off isn't marked as too short. A cancelled lot has 0 `fresh_grams`.
- If the worker stops within a minute of filing a record, it files it again when it starts, in the
  present version's form.

### What's printed
- A time that's over three days off is shown with its date, and not its weekday.
- A mark that has gone and comes back is announced again. Nothing is announced when one goes.
- A rebooking is announced once it has moved by a tenth of the time left, and by at least 5 minutes
  (30 while withering), or once a withered lot's next machine changes.
- A silence is announced after its lot's new marks. A silent lot may still get `is booked` or lose
  its booking. Afterwards, its booking is compared with the last one that was announced.
- A restart announces a silence again, and may repeat the end of a lot that had just ended. A change
  to a basket is never announced twice.
- `status` shows the last saved state, with its exact plan. A running worker saves at least every
  minute.

### The clock
- Everything is timed in whole minutes, and a report is timed when it's taken.
- If the clock is set back, the factory's time runs on from where it was, through restarts too,
  until the clock is put right, or the factory is empty and no machine is delayed. The worker notes
  that on standard error. A restart assumes that it hasn't been put right, unless it has made up
  over a day. A clock that's put forward past the factory's time counts as time that has passed.
- The clock has jumped if it goes 30 seconds or more past the factory's time, as it also does when
  the computer sleeps. So it has if the worker starts with the clock behind its last save, or from
  a state that was saved 30 seconds or more ahead of the clock. All the leaf in the factory, queued
  leaf included, is then marked `clock_jumped` for good.

### The folder
- The worker exits with 1 if it can't save or print. It won't start if its state is damaged, is
  missing while there are records, or is older than a record. To start from such a backup anyway,
  move the newer records elsewhere: their lot numbers will be used again.
- A state from an earlier version is upgraded as it's read. Once that's saved, the earlier version
  calls it damaged.
- A save that's under way when the folder is moved goes to the moved folder. Links inside the folder
  are followed, but a save fails at one that leads to nothing.

### Stations
- A line of over 4,096 bytes ends that station's connection. A last line with no newline may have
  been cut off, so the socket ignores it and `send` refuses it.
- A station that hangs up still has each of its whole lines taken or refused, once and in order. So
  does one that leaves the worker unable to write an answer for 30 seconds, but it gets no more
  answers on that connection. Lines from different connections take turns.
- There's room for one station for every two open files that the worker may have, and for each
  128 KB of any limit on its memory. New stations are taken on in the order that they connected, and
  each drop is noted on standard error. So a flood is cleared at 512 every 10 seconds, or in 80
  seconds for the 4,096 that Linux usually queues.
- A station's silence counts from when the worker took or refused its last whole line, or else from
  when it was taken on. Part of a line doesn't end a silence, and is ignored if its station is
  dropped. A station isn't dropped while its line is waiting for the worker, but one that's stuck
  because it won't read its answers counts as silent.
