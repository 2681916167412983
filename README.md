# Tea Leaf Lots

`tealots` runs the floor of a research estate's tea factory. It groups arriving baskets of leaf into
lots by trial plot, and follows each lot's withering through scale readings. It books a roller and a
dryer with the prescribed rest between them, and rebooks when a machine reports a delay. Each lot
gets a record of its weights, timings and deviations.

## One lot, from basket to tea

examples/lot.log has the reports for one lot. A basket arrives, its trough is weighed as it withers,
and then the roller and the dryer each say that they're done.

    2027-01-08 07:00 basket B1 P7 14000
    2027-01-08 10:30 weight T1 12100
    2027-01-08 12:30 weight T1 10600
    2027-01-08 14:30 weight T1 9400
    2027-01-08 16:30 weight T1 8400
    2027-01-08 18:30 weight T1 7650
    2027-01-08 18:40 weight T1 7600
    2027-01-08 19:10 rolled L1
    2027-01-08 21:35 dried L1 3200

These commands build the program and replay that log:

    stet build
    tmp/main replay examples/layout.json examples/lot.log

The replay prints what the crew would be told, in Sri Lankan time. Orders are in capitals.

    2027-01-08 07:00  LOAD B1 into T1 for L1, of plot P7
    2027-01-08 08:30  L1 is withering in T1
    2027-01-08 08:30  L1 is booked: R1 at Fri 23:30, then D1 at Sat 02:00
    2027-01-08 12:30  L1 is rebooked: R1 at Fri 18:30, then D1 at Fri 21:00
    2027-01-08 18:40  ROLL L1 from T1 on R1 at Fri 18:40, for D1 at Fri 21:10
    2027-01-08 19:10  L1 is resting from Fri 19:10
    2027-01-08 21:10  DRY L1 in D1 at Fri 21:10
    2027-01-08 21:35  L1 is finished: 14,000 g of leaf made 3,200 g

examples/day.log is a harder day, in which the scales are seldom read and both dryers fail.

## Running the worker

The real worker runs in a folder of its own, and takes reports as they happen:

    mkdir -p data && cp examples/layout.json data/
    tmp/main run data &
    sleep 1
    tmp/main send data basket B1 P7 14000
    tmp/main status data
    kill $!

It saves every change, so it can be stopped at any point, and it repeats the orders that still stand
when it starts again. It files each lot's record in data/records/, with times in UTC, whether the
lot was `finished`, `discarded` or `cancelled`.

Each station runs `send`, which reads standard input if it's given no report, or writes lines to the
Unix socket data/socket. The answer is `ok`, or `refused:` and why. `send` exits with 3 if a report
was refused, and with 1 if there was no answer.

| Report | Meaning |
|-|-|
| `basket B1 P7 14000` | Basket B1 has come from plot P7, with 14,000 g of leaf. |
| `weight T1 25400` | The leaf in trough T1 now weighs 25,400 g. |
| `ready L1` | A person says that lot L1 has withered, whatever its scale says. |
| `rolled L1` | L1 is off its roller, and its rest begins. |
| `dried L1 6900` | L1 is out of its dryer, and made 6,900 g of tea. |
| `delay D1 40` | Roller or dryer D1 won't be free for the next 40 minutes. 0 lifts a delay. |
| `correct B1 14000` | Basket B1 really weighed 14,000 g. |
| `relabel B2 P1` | Basket B2 really came from plot P1. |
| `withdraw B2` | Basket B2 never came. |
| `reject B3` | Basket B3 was thrown out while it was queued. |
| `discard L1 mould` | All of L1 was thrown out. The reason is one word. |

## The layout

The worker reads layout.json when it starts. That names the `troughs`, `rollers` and `dryers`, and
gives `trough_grams`, the most leaf in one lot. Its `recipe` may change any of these settings. A lot
that goes outside them is marked, and carries on.

| Setting | Default | Meaning |
|-|-|-|
| `queue_minutes` | 120 | The longest that a basket should wait for a trough |
| `fill_minutes` | 90 | How long a trough stays open for more of its plot's baskets |
| `wither_percent` | 55 | Leaf is ready at this share of its fresh weight |
| `wither_tolerance_percent` | 3 | How far from that share it may be when it's rolled |
| `wither_min_minutes`, `wither_max_minutes` | 600, 1200 | How long withering should take |
| `ready_minutes` | 90 | The longest that withered leaf should wait for a roller |
| `roll_minutes`, `rest_minutes`, `dry_minutes` | 30, 120, 25 | How long those stages take |
| `tolerance_minutes` | 10 | How far rolling and drying may be from their times, and how far the rest may run over |

## What the crew does about each slip

NOTES.md has the finer rules behind these.

- **If a basket's weight is wrong,** `correct` it, at any stage. No basket can be corrected to over
  a trough's load, but its lot can, and is then marked `overloaded`.
- **If a basket never came,** `withdraw` it. Withdrawing a lot's only basket cancels the lot, but
  once rolling has begun, that lot has to be discarded instead.
- **If a basket has the wrong plot,** `relabel` it while it's queued, or alone in its lot. A long
  wait in the queue marks the lot that it joins, and the crew has nothing to send about that.
- **If that basket shares its lot,** `relabel` is refused, so go by where its leaf is:
  - If it hasn't been tipped in yet, `withdraw` it, and send its `basket` again with the right plot.
    Its wait then counts from that report.
  - If the whole lot is from one other plot, and is still filling, `withdraw` all but one basket,
    `relabel` that one, and send the others again. Then move their leaf as any `LOAD` orders say.
  - If two plots' leaf has been mixed, `discard` the lot. If it's left to finish, it counts for the
    plot in its record, which shows no doubt.
- **If leaf has spoiled,** `reject` a queued basket rather than relabel it, or `discard` a lot at
  any stage.
- **If a scale is silent** for over two hours while its lot withers, the worker says so once, and
  prints no rebookings for that lot meanwhile. Check the scale, or send `ready` once it has
  withered.
- **If a weight of tea is refused,** the lot stays in its dryer, so check the weight and send it
  again. Tea can't be over the greater of the lot's last reading and its target weight, or over its
  fresh weight. Nor can it be under a twentieth of its fresh weight, rounded up. If it really is,
  `discard` the lot.

## Limits

- **A filed record is final,** even if its weight of tea was wrong.
- **A `discard` can't be undone,** and other leaf may be ordered into that lot's place at once. Nor
  can a `relabel` that loads its basket with others.
- **A lot can't be moved out of a failed machine,** even if another is idle. It stays there until
  it's reported `rolled` or `dried`, or is discarded.
- **A lot may be rolled while another roller is overdue,** and then lose its dryer to that roller's
  lot. It's marked if it rests too long.
- **Wet leaf can be rolled** after two false low readings, or after a late correction, since a ready
  lot stays ready.
- **A ticket is free again once its leaf has left,** and a `basket` that's sent again then counts
  twice. A late report acts on whichever basket has its ticket, so don't reuse one on the same day.
- **A basket that's withdrawn or rejected from the queue gets no record.** It's only in what the
  worker printed, and a rejected one is in its plot's totals.
- **Only change the clock while the worker is running,** so that it can mark the lots whose times
  may be wrong. A change while it's down can look like downtime, and cut a rest short or hide an
  overrun with no mark.
- **A clock that's put forward and then put right misdates lots** until the factory is empty, and
  later lots aren't marked for it. After a clock has gone back, each restart marks every lot until
  then.
- **A roller that finishes while the worker is down** lengthens the rest, with no mark if it reports
  within the tolerance.
- **A backup of the state with no record filed since** looks like the latest state. The worker
  starts from it, and the reports that came after it are lost.
- **Stop the worker before you move its folder.** If that's moved, removed or replaced, the worker
  leaves the new one alone, and within a minute says why and exits with 1.
- **The worker won't start** if its folder's name begins with `@` or is about 100 bytes or more, or
  if layout.json or records is a link that leads out of the folder.
- **The worker waits if nobody reads its output,** and answers no reports meanwhile.
- **There's room for 512 stations,** under the usual limit of 1,024 open files. Beyond that, a new
  one waits until another has been silent for 10 seconds, and takes its place. Behind about 1,000
  waiting ones, `send` may give up after its 30 seconds, though its report is still taken later.
- **`send` needs `--` before a name that begins with `-`,** as in `send data -- basket -7 P1 900`.

## What's proved

`stet prove` proves these rules for every input. A rule about a report covers that report's own
change, and not the loading and booking that follow it. Nothing here shows that a lot is ever
started, or that the floor obeys an order.

- **Plots never mix.** A lot only holds baskets from one plot, and so does its record.
- **Every gram is accounted for.** Each plot's grams received equal those that are queued, in lots,
  finished or discarded. No basket is lost, doubled or altered, except as a report says.
- **Slips are put right exactly.** `correct`, `relabel`, `withdraw`, `reject` and `discard` are each
  taken just when the rules allow, and change just the leaf that they name. A change to a basket is
  listed in its lot's record, rewrites no time, and removes no timing mark or reading. Only a
  correction that raises a lot to over a trough's load marks it `overloaded`.
- **Rolling starts only with a dryer booked for the very end of the rest.** That dryer isn't
  overdue, delayed past then, or due to have another lot then. The booking can still move, but it's
  never taken away, and drying never starts before the rest is over.
- **No two lots share a trough, roller or dryer,** and none goes into a machine that's delayed or
  isn't in the layout. A delay stands until it's over or a report replaces it. Each `ROLL` and `DRY`
  order names the machine that the record will show.
- **A lot that missed its timing is always marked.** Its marks name exactly the stages that ran over
  or ended too soon, and its times and recipe are never rewritten. Every lot is also marked when the
  running worker sees the clock jump.
- **A lot only finishes when `dried` names it,** and that's taken exactly when the lot is drying and
  its tea is within the limits. So a yield of 20% to 30% is always taken, and never once it has lost
  its last digit. `ready` is always taken for a withering lot, and `rolled` for a rolling one.
- **A lot that has ended is never booked or started again,** and the worker doesn't forget it until
  its record is filed. That has the lot's own baskets, recipe, places, times, marks, outcome and
  tea. No lot number is used twice, so long as the saved state is kept.
- **A refused report changes nothing.** The state is saved before the worker says `ok` or prints an
  order, and its bytes read back as the same state. A run only saves through the folder that it
  locked.
- **A station is only chosen to be dropped when there's no room,** and it has been silent longest,
  for 10 seconds or more.

## What's only tested

`stet test --scripts` runs the tests. Those of each rule as a user sees it are in src/end_to_end/.

- Generated runs of a small factory test that loading never overfills a trough or opens two for one
  plot, that bookings never overlap, that every lot gets through, and that rolled leaf never waits
  if the machines keep their times.
- In those runs, a crew hears only the announcements, and checks each record against its own book.
  That tests that every order, timing mark, silent scale and overdue machine is announced.
- Plain tests cover reading reports, keeping readings, estimating readiness, the marks for withered
  weight and for `ready`, the minutes in a mark, a record's JSON and the rest of what's printed.
- Simulations test that accepted reports and records survive kills, power cuts and disk faults, that
  a changed clock leaves times true or lots marked, and that the worker stops if its folder moves.
- States from earlier versions are tested to open, and damaged or outdated ones to be turned away.
- Stations that send at once, hang up early or find no room are tested in simulation and on real
  sockets.

Three things are checked as the program runs. Each state that's read is checked against its checksum
and the rules on plots, grams, lot numbers, places and bookings. Each start that the planner
proposes is checked against the rules on machines. And the worker would stop rather than move its
time back while there's leaf in the factory.
