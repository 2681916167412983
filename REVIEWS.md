# Reviews

Each review describes the program as it was then. Both bugs have since been fixed, and so have the
lost reports of a station that hangs up, and too little tea. README.md has today's limits.

## 2027-01-08, after `relabel`

One bug was found, and it's a small one.

### Bug: lifting a stuck dryer's delay rolls a lot for that dryer

Replay this log with the layout
`{"troughs":["T1","T2"],"trough_grams":60000,"rollers":["R1"],"dryers":["D1"]}`. L1 is due out of
the only dryer at 21:55, and stays in it until 02:00.

    2027-01-08 07:00 basket B1 P1 10000
    2027-01-08 07:00 basket B2 P2 10000
    2027-01-08 19:00 ready L1
    2027-01-08 19:30 rolled L1
    2027-01-08 22:00 delay D1 600
    2027-01-08 22:30 ready L2
    2027-01-08 23:00 delay D1 0
    2027-01-08 23:30 rolled L2
    2027-01-09 02:00 dried L1 2000

**The right answer** is that L2 stays in its trough until D1 is free, as it does if both `delay`
lines are left out. README.md says that 0 lifts a delay. So at 23:00 D1 has no delay, and has kept
L1 for 65 minutes past its time. NOTES.md calls that overdue, and says that nothing is rolled for an
overdue dryer. SPEC.md starts a lot only when its dryer is assured.

**The program** rolls L2, and calls D1 overdue again a minute later. The rolled leaf then overruns
its rest. Among the lines that it prints are:

    2027-01-08 23:00  ROLL L2 from T2 on R1 at Fri 23:00, for D1 at Sat 01:30
    2027-01-08 23:01  D1 is overdue, and has to report its lot or a delay
    2027-01-09 01:41  L2 is marked: resting for over 2h10m

It does the same without the 22:00 line, when there's no delay to lift.

### For the owner to decide

Each of these was tried, and could hurt a user. All but the second are in README.md or NOTES.md.

1. **A basket with the wrong plot can't be put right once it shares a lot.** After
   `basket B1 P7 14000` and `basket B2 P7 9000`, `relabel B2 P1` is refused, even if both are wrong.
   Unless the lot is discarded, its leaf and tea count for P7, and its record shows no doubt. A
   mistyped `relabel` can't be undone either, if it loads the basket with others.
2. **A station that hangs up without reading its answers loses reports.** Ten `basket` lines were
   written to the socket, which was then closed. Only the first was taken. None got `ok`, and the
   worker logged "lost a station", but not what was lost. All ten are taken if the answers are read.
3. **Wet leaf is still rolled after its weight is put right.** A 14,000 g basket keyed as 41,000 g
   was ready at 12,400 g. It was corrected while it waited for a roller, and 20 minutes later was
   rolled at 89% of its fresh weight. It's marked only once it's rolling.
4. **Too little tea is taken, and is final.** `dried L1 22` for 10,000 g of leaf finishes the lot
   with no mark for its weight, and `dried L1 2200` a minute later is refused.
5. **A `basket` that's sent again counts as new leaf,** once it's withdrawn or its lot has finished.
6. **An older state starts without a warning,** if no record has been filed since. A basket that had
   been answered `ok` was gone.
7. **A clock that's put forward while the worker is down cuts a rest short,** with no mark. This was
   tried in a simulation.

### What else was tried, and held

- 2,500 random logs of 600 reports of every kind, with extreme recipes and loads. None panicked.
  Going by the printed lines, no lot mixed plots, no place held two lots, and no rest was cut short.
- Relabelling in the queue, in an open trough, twice, and after a correction or a withdrawal, with
  the real worker killed in between. The record and `status` added up.
- The same basket from eight stations at once, a second worker through a link, and a state that was
  cut short, empty or missing. A records folder that's a link to elsewhere is refused at the start.
- Odd names and numbers, CR LF, tabs, byte-order marks and a last line with no newline.
- Large replays: a week with 5,000 baskets queued took 7 s, 81,000 readings from 100 troughs took
  27 s, and a year with a lot left in its trough took under 1 s.

## 2027-01-08, a second look

This looked where the review above didn't. One more bug was found. It loses data, but only after an
operator's slip.

### Bug: a worker whose folder is moved aside overwrites the next worker's state and records

Here the folder is put away for a new season, and its worker is left running by mistake:

    mkdir data; cp examples/layout.json data/
    tmp/main run data &
    sleep 1; tmp/main send data basket A1 P1 5000
    mv data old; mkdir data; cp examples/layout.json data/
    tmp/main run data &
    sleep 1; tmp/main send data basket B1 P7 14000
    kill $!; sleep 61; tmp/main status data    # then kill the first worker too

**The right answer** is that B1 is kept, since it was answered `ok` (rule 6 in NOTES.md). Or else the
second worker is refused, as it is when the folder hasn't moved.

**The program** runs both workers with no warning, and each saves over data/state every minute. That
`status` shows L1 as P1's 5,000 g, and no P7 at all. A new worker starts from it without complaint,
and says `basket B1 isn't here`. While both run, `status` flips between the two factories.

Records are lost too. With both running, `send data discard L1 new` files P7's data/records/L1.json.
Then `send old discard L1 old` replaces that with P1's, and files nothing in old/. Putting a backup
of the folder in its place also loses a basket, and a second worker starts after `rm -r data` too.

### For the owner to decide

Each of these was tried. The first and the last two aren't spelled out in README.md or NOTES.md.

1. **A lot can't leave a machine that fails as it's ordered in.** After `DRY L1 in D1`, a
   `delay D1 480` in the same minute keeps L1 in D1 for eight hours, while D2 is idle. It's marked
   for long drying, and not for its rest. A roller is the same. Only `discard` gets the lot out.
2. **A `discard` of the wrong lot can't be undone.** Another plot's basket was ordered into its
   trough in the same minute, where the good leaf would still be lying.
3. **A lot is rolled while another roller is overdue, and can then lose its dryer.** With one dryer,
   L2 was rolled just as R1 was called overdue. R1's lot came off 30 minutes late and took the dryer,
   so L2, which kept all its own times, rested 24 minutes too long. It was marked.
4. **A scale that reads low for two minutes rolls wet leaf.** Leaf at 70% read 30% at 12:31 and
   12:32, and was rolled at 12:32. Its mark says that it was too dry.
5. **A clock that's put forward and then put right misdates later lots, with no mark.** After a slip
   of 30 days, a lot that came afterwards had its record dated 30 days ahead. That lasts until the
   factory is empty, which may be a long time. Only standard error says so.
6. **After the clock goes back 40 seconds, each restart marks every lot** as having missed its
   timing, until the factory is empty. This and the last were tried in a simulation.
7. **A roller that finishes while the worker is down lengthens the rest, with no mark,** if it
   reports within the tolerance. This was a simulation too.
8. **If nobody reads the worker's output, it stops without a word** once the pipe is full, and
   `send` then times out.
9. **`send` takes a name that begins with `-` as an option,** unless `--` comes first. So
   `send data basket -h P1 5` sends nothing, prints the help, and exits with 0.

### What else was tried, and held

- Closed or full standard output, five kinds of signal, a record that can't be written until after
  a restart, and the worker piped into `send`.
- Stations that shut their writing end, or hang up after one line. 200 corrections that piled up
  while the worker was paused were taken in order, and the record lists them in order.
- Folders with odd names, and a link to the folder that's switched while it's in use. The worker
  refuses to start if the folder's name begins with `@` or is 120 bytes long, or if layout.json is a
  link to elsewhere.
- Replays from a pipe, with bad dates, and in the years 0 to 9999. One with 300 troughs took 2 s, and
  one that left a lot in its trough for 45 years took 30 s.
