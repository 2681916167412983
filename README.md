# Tea Leaf Lots

`tealots` is the worker for a research estate's tea factory. It groups arriving baskets into troughs
by trial plot, follows their withering through scale readings, books a roller and a dryer with the
prescribed rest between them, and rebooks when a machine reports a delay. Each lot gets a record of
its weights, timings and deviations, however it ends.

## Try it

`stet build` writes the program to tmp/main. This replays a day in which both dryers fail:

    tmp/main replay examples/layout.json examples/day.log

And this runs the real worker, in a folder of its own:

    mkdir -p data && cp examples/layout.json data/
    tmp/main run data &
    sleep 1
    tmp/main send data basket B1 P7 14000
    tmp/main status data
    kill $!

The worker prints its orders (`LOAD`, `ROLL` and `DRY`), bookings and marks as they happen, in Sri
Lankan time. It saves every change, so it can be stopped at any point. When it starts again, it
repeats the orders that still stand. A lot's record is in data/records/, as L1.json and so on, with
its times in UTC. Its `outcome` is `finished`, `discarded` (with a `reason`) or `cancelled`, and its
`corrections` list each change to its baskets, even those that were made in the queue.

If a withering lot has had no reading for over two hours, the worker says so once, and prints no
rebookings for it until that's over. Check its scale, or call it `ready` when it has withered.

Stop the worker before you move its folder. If the folder is moved, removed or replaced while it
runs, it leaves the new one alone, and within a minute says why and exits with 1.

## Reports

Each station runs `send`, which reads lines from standard input if it's given no report, or writes
lines to the Unix socket data/socket. The answer is `ok`, or `refused:` and why. `send` exits with 3
if a report was refused, and with 1 if there was no answer. A station that hangs up without reading
still has each of its whole lines taken or refused, once and in order.

There's room for 512 stations at once, under the usual limit of 1,024 open files. When a new one
finds no room, the worker hangs up on the station that has been silent longest, and notes that on
standard error. That one has to have been silent for 10 seconds, and until then the new one waits.
While there's room, nobody is dropped.

So a flood of connections is cleared at 512 every 10 seconds. Behind more than about 1,000 waiting
ones, `send` may give up after its 30 seconds, and its report is then still taken when its turn
comes. Behind 4,096, the most that Linux usually queues, that's 80 seconds.

| Report | Meaning |
|-|-|
| `basket B1 P7 14000` | Basket B1 has come from plot P7, with 14,000 g of leaf. |
| `weight T1 25400` | The leaf in trough T1 now weighs 25,400 g. |
| `ready L1` | A person says that lot L1 has withered, whatever its scale says. |
| `rolled L1` | L1 is off its roller, and its rest begins. |
| `dried L1 6900` | L1 is out of its dryer, and made 6,900 g of tea. |
| `delay D1 40` | Roller or dryer D1 won't be free for the next 40 minutes. 0 lifts a delay. |
| `correct B1 14000` | Basket B1 really weighed 14,000 g. |
| `relabel B2 P1` | Basket B2 really came from plot P1. |
| `withdraw B2` | Basket B2 never came. |
| `reject B3` | Basket B3 was thrown out while it was queued. |
| `discard L1 mould` | All of L1 was thrown out. The reason is written like a name. |

A lot can't make more tea than its last reading or its target weight, whichever is greater, or than
its fresh weight. Nor can it make less than a twentieth of its fresh weight, rounded up to a whole
gram. A `dried` outside those limits is refused, and the lot stays in its dryer. If it really made
less, `discard` it. Any weight within them is taken, and is final.

A basket can be corrected or withdrawn while it's queued, or in a lot at any stage. The lot's
target, estimate, bookings, weight marks and tea limits follow its new fresh weight.
- A reading that would be refused at the new weight is ignored while that's so, and stays in the
  record.
- A withering lot that now counts as withered is ready from that minute. A ready lot stays ready,
  and a closed trough stays closed.
- A lot that's corrected to over a trough's load is marked `overloaded`, until a correction or a
  withdrawal brings it back. No one basket can be corrected to over that load.
- Withdrawing a lot's only basket cancels the lot. Once rolling has begun, it has to be discarded.

A basket can be relabelled while it's queued, or alone in a lot at any stage. Its grams move to the
new plot in `status`, and its lot's `corrections` give the `old_plot` and the `new_plot`.
- A queued basket keeps its arrival time and its place, and is loaded like any of its new plot.
- A loaded basket stays where it is, and its lot carries on under the new plot, with its number,
  times, readings and marks. A trough that's still filling stays open for that plot, unless the plot
  already has one open, and then it closes now.
- **A basket that shares its lot is refused,** since a lot never mixes plots.
- **Any basket's long wait marks its lot.** So if one that has waited over `queue_minutes` then joins
  an open lot, that lot is marked. It carries on, and the crew has nothing to send. If the leaf has
  spoiled, `reject` the basket while it's queued, and don't relabel it.

When a basket that shares its lot has the wrong plot, the crew goes by where its leaf is:
- If it hasn't been tipped in yet, `withdraw` it, and send its `basket` again with the right plot.
  Its wait then counts from that report.
- If all of the lot is from one other plot, and its trough is still filling, `withdraw` all but one
  basket, `relabel` that one, and send the others again. If that plot has another trough open, this
  one closes, so move their leaf as the `LOAD` orders say.
- If two plots' leaf has been mixed, `discard` the lot, as in `discard L1 mixed`. Any lot that's left
  to finish counts for the plot in its record, which shows no doubt.

A lot can be discarded at any stage. Its trough or machine and its bookings are free at once, though
a machine's delay stands. A discarded or cancelled lot keeps its timing marks, but the stage that
was cut off isn't marked as too short. `status` counts rejected baskets and discarded lots as
`Discarded`. The tickets of withdrawn, rejected and discarded baskets can be used again.

**A filed record is final, tea weight included.** Once a lot has ended, no report can change it.

**A report acts on whichever basket has its ticket when it's taken,** even if it was sent late. So
crews shouldn't reuse a ticket on the same day.

**A basket that's withdrawn or rejected from the queue gets no record.** It's only in what the
worker printed, and a rejected one is in its plot's totals.

## The layout

layout.json names the `troughs`, `rollers` and `dryers`, and gives `trough_grams`, the most leaf in
one lot. It's read when the worker starts. Its `recipe` may change any of these:

| Setting | Default | Meaning |
|-|-|-|
| `queue_minutes` | 120 | The longest that a basket should wait for a trough |
| `fill_minutes` | 90 | How long a trough stays open for more of its plot's baskets |
| `wither_percent` | 55 | Leaf is ready at this share of its fresh weight |
| `wither_tolerance_percent` | 3 | How far from that share it may be when it's rolled |
| `wither_min_minutes`, `wither_max_minutes` | 600, 1200 | How long withering should take |
| `ready_minutes` | 90 | The longest that withered leaf should wait for a roller |
| `roll_minutes`, `rest_minutes`, `dry_minutes` | 30, 120, 25 | How long those stages take |
| `tolerance_minutes` | 10 | How far rolling and drying may be from their times, and how far the rest may run over |

A lot that goes outside these limits is marked, and carries on. So is one whose times may be wrong
because the clock jumped. NOTES.md has the finer rules.

## Limits

- **A lot can't be moved out of a failed machine,** even if another is idle. It stays there until
  it's reported `rolled` or `dried`, or is discarded.
- **A `discard` can't be undone,** and other leaf may be ordered into that lot's place at once.
- **Wet leaf can be left to be rolled** by two false low readings, or by a correction after its lot
  is ready, since a ready lot stays ready.
- **A clock that's put forward and then put right misdates lots** until the factory is empty.
- **The worker waits if nobody reads its output,** and answers no reports meanwhile.
- **`send` needs `--` before a name that begins with `-`,** as in `send data -- basket -7 P1 900`.

## What it can't detect

- **A clock that's changed while the worker is down,** and left past the last save, looks just like
  downtime. It can cut a rest short or hide an overrun, with no mark. Only change the clock while
  the worker is running.
- **A backup of the state with no record filed since** looks just like the latest state. The worker
  starts from it, and the reports that came after it are lost.

## What's proved

A rule about a report covers that report's own change. The worker then loads troughs, rebooks and
starts lots, under the other rules here. Which baskets it loads is only tested, and so is closing a
trough when the next basket doesn't fit. Nothing here shows that a lot is ever started, or that the
floor obeys an order.

**Plots and grams**
- A lot only ever holds baskets from one plot, and so does its record.
- No basket is lost, doubled or altered between its arrival and its lot's leaving, except as a
  report says. For each plot, the grams received equal the grams that are queued, in lots, finished
  or discarded. Only a basket's arrival, correction, relabelling or withdrawal changes the grams
  received.
- A lot only finishes when a `dried` report names it, and otherwise only leaves if it's discarded or
  loses its only basket. A plot's finished grams and tea made only change when a finished lot
  leaves, by just the leaf and the tea of its own lots.

**Putting right and throwing out**
- `correct`, `withdraw`, `reject` and `discard` are each taken exactly when the rules above allow.
  Each changes just the basket or the lot that it names, and moves just those grams in its own
  plot's account. Correcting to the same weight changes nothing.
- `relabel` is taken exactly when its basket is queued, is alone in an unfinished lot, or is in one
  that already has that plot. It gives that basket and its lot the new plot, changes no weight, and
  moves just that basket's grams between the two plots. Giving the same plot changes nothing.
- A lot's record lists each change to its baskets, even one made in the queue, with the ticket, the
  time, and the old and new grams or plot.
- A change to a basket rewrites no time, and removes no timing mark or reading. It can move a lot on
  in only two ways. A new weight can make a withering lot ready from that minute. And relabelling an
  open trough closes it if the new plot already has one open.
- A lot is marked `overloaded` just when a correction raises it to over a trough's load, and stays
  so until a correction or a withdrawal leaves it within that load. That loading never overfills a
  trough is only tested.
- A discarded or cancelled lot is never booked or started again. That nothing more is printed for it
  is only tested.

**Machines**
- A lot starts rolling only with a dryer booked for the very end of its rest. That dryer is in the
  layout, and isn't delayed past then, due to be still drying another lot, or booked by another for
  any of that time.
- Nor is that dryer overdue with another lot. A `delay` of 0 leaves a machine with no delay, and so
  overdue just if it has kept a lot past its recipe's time.
- Once a lot is rolling, it always has a dryer booked. A delay, a new layout, or any lot's early or
  late machine can still move that booking.
- Drying never starts before the rest is over, counting in whole minutes of the factory's time.
- No two lots are in the same trough, roller or dryer, and each of those is in the layout. No lot
  goes into a machine that's delayed, and a delay stands until it's over or is replaced.
- A `ROLL` order names the roller that the lot's record will show, and a `DRY` order the dryer.

**Timing**
- Each stage is timed from when it began, and the wait for a trough from the first basket's arrival.
  A lot's times and recipe never change afterwards.
- Two stages begin even while the worker is down. Withering begins when the filling time runs out,
  at the latest. A lot that its scale makes ready is ready from its last reading or the end of its
  shortest wither, whichever is later.
- A lot's timing marks name exactly the stages that have run over so far, or that ended too soon.
  Its wait for a trough has run over if any of its baskets waited too long. The minutes that a mark
  gives are only tested.
- When the running worker sees the clock jump, every unfinished lot is marked `clock_jumped`, for
  good. Marking lots for a jump that it finds as it starts is only tested.
- A record has its lot's timing marks, `clock_jumped` included, and says `missed_timing` exactly
  when there is one.

**Records and reports**
- No lot number is used twice, so long as the saved state is kept. Refusing an older copy that would
  replace a record is only tested.
- The worker files a lot's record before that lot leaves. The record has the lot's own number,
  baskets, recipe, places, times, outcome and tea, and its tea and loss add up to its baskets'
  weight. That goes for a discarded or cancelled lot too, whose timings run up to its end.
- `ready` is always taken for a withering lot, and `rolled` for a rolling one. `dried` is taken for
  a drying lot exactly when its tea is within both limits given under Reports. So a yield of 20% to
  30% is always taken, and never once it has lost its last digit.
- A refused report changes nothing. Only a report can lift a delay early. That only a report starts
  a delay, adds a reading or calls a lot ready by hand isn't proved.
- The state is saved between taking a report and saying `ok`, and before any order is printed. The
  bytes that are saved always read back as the same state. Passing the answer on to the station is
  only tested.
- A run only saves files through the one folder that it opened, and only once it has taken the
  lock. Stopping when that folder is moved, removed or replaced is only tested.

**Stations**
- A station is only chosen to be dropped when there's no room, and it has been silent longest, for
  10 seconds or more. A new one is only made to wait until there's such a station. Timing the
  silences, hanging up and taking the new station on are only tested.

## What's only tested

- That a scale's readings are taken and kept, the estimates of readiness, when a lot counts as
  withered, and the marks for a lot's withered weight and for calling it ready by hand.
- The planner: that bookings never overlap, that every lot gets through, and that rolled leaf never
  waits if the machines keep their times. These are tried on generated runs of a small factory,
  which have several recipes. For the first two, they also have edited layouts and hours of
  downtime.
- That every order and timing mark is announced, that no plot has two troughs open, and that only a
  relabelling brings in a basket that has waited longer than its lot's first. In those runs, a crew
  that hears only the announcements checks each record against its own book. Some runs also have
  corrections, relabellings, withdrawals, rejections and discards.
- That each silent scale and overdue machine is announced in its first minute, and that a silent lot
  gets no `is rebooked` line. The same crew checks those.
- Reading reports, a record's JSON, and the rest of what's printed.
- That when the clock is changed, either the factory's time stays true or its leaf is marked, queued
  leaf included. The arithmetic is proved, but not all of the worker's use of it. The change that it
  can't detect is left out.
- That accepted reports and records survive kills, power cuts and disk faults, in simulation.
- That states from the first version and from before `relabel` can still be read, and that a damaged
  one is turned away.
- Several stations at once, more than there's room for, and ones that hang up early, in simulation
  and on real sockets.

## What's checked as it runs

Each time that the saved state is read, it's checked against its checksum and the rules on plots,
grams, lot numbers, places and bookings. One that fails them counts as damaged. Each start that the
planner proposes is checked against the rules on machines, and the lot waits if it fails them. The
worker would stop rather than move the factory's time back while there's leaf in it.
