// These tests run the real main on a simulated machine.
import file_details
import io
import json
import net
import tasks
import server/scenarios {
  CommandResult, HostProcess, becomes_true, read_file, read_file_bytes, remove_file, run_command,
  start_command, write_file,
}
import ./layout { Names, Recipe }
import ./records { Record }

const example_layout: [u8] = embed "../examples/layout.json"
const example_log: [u8] = embed "../examples/day.log"
const example_output: [u8] = embed "../examples/day.out"

fn with_tool(scene: fn()) {
  files: List<(Str, [u8])> = [("layout.json", example_layout), ("day.log", example_log)]
  scenarios.run(main, autostart: false, files: files, scene)
}

fn failure(message: Str) -> CommandResult {
  CommandResult { exit_code: 1, stderr: "tealots: {message}\n" }
}

// A trough closes after 10 minutes, and its leaf should wither for 20 to 60.
pub const brief_recipe = Recipe { fill_minutes: 10, wither_min_minutes: 20, wither_max_minutes: 60 }

pub fn brief_layout(
  troughs: Names = ["T1"],
  rollers: Names = ["R1"],
  dryers: Names = ["D1"],
  recipe: Recipe = brief_recipe,
) -> Layout {
  Layout { troughs, trough_grams: 60_000, rollers, dryers, recipe }
}

fn dated(lines: Str) -> Text { lines.lines().map(line => "2027-01-08 {line}\n").join("") }

pub fn expect_replay(log: Str, output: Str, layout: Layout = brief_layout()) {
  with_tool(() => {
    write_file("layout.json", json.encode(layout))
    write_file("day.log", dated(log))
    expect run_command("replay layout.json day.log") == CommandResult { stdout: dated(output) }
  })
}

// A lot is ready 4 minutes after it opens, and then takes 2, 3 and 2 minutes.
pub const quick_recipe = Recipe {
  fill_minutes: 2,
  wither_min_minutes: 2,
  wither_max_minutes: 10,
  roll_minutes: 2,
  rest_minutes: 3,
  dry_minutes: 2,
  tolerance_minutes: 1,
}

pub fn quick_layout(
  rollers: Names = ["R1"],
  dryers: Names = ["D1"],
  recipe: Recipe = quick_recipe,
) -> Layout {
  Layout { troughs: ["T1", "T2", "T3", "T4"], trough_grams: 50_000, rollers, dryers, recipe }
}

pub fn write_layout(layout: Layout) { write_file("f/layout.json", json.encode(layout)) }

pub fn start_worker() -> HostProcess {
  process = start_command("run f")
  expect becomes_true(5s, () => run_command("send f hello").exit_code == 3)
  process
}

pub fn with_worker(layout: Layout = quick_layout(), scene: fn(HostProcess)) {
  scenarios.run(main, autostart: false, files: [("f/layout.json", json.encode(layout))], () => {
    scene(start_worker())
  })
}

pub fn tell(report: Str) {
  expect run_command("send f {report}") == CommandResult { stdout: "ok\n" }
}

pub fn wait_to_hear(process: HostProcess, text: Str) {
  expect becomes_true(5m, () => process.stdout().contains(text))
}

// The lines that a worker has printed, without their times.
fn news_from(process: HostProcess) -> List<Text> {
  process.stdout().lines().map(line => Text(line.cut_text("  ").1 else panic("a line has no time")))
}

fn status_lines() -> List<Text> {
  run_command("status f").stdout.lines().map(line => Text(line))
}

fn saved_state() -> List<u8> { read_file_bytes("f/state") else panic("there's no state") }

fn record_text_of(lot: Str) -> Text {
  read_file("f/records/{lot}.json") else panic("there's no record")
}

pub fn record_of(lot: Str) -> Record { json.decode<Record>(record_text_of(lot)) }

// Sends a report as a careful station would, with a worker restarted whenever there's no answer.
// Returns whether the worker said that it had taken it.
fn send_until_answered(report: Str) -> Bool {
  for _ in 0..3 {
    answer = run_command("send f {report}")
    if answer.exit_code is 0 | 3 { return answer.exit_code == 0 }
    _ = start_command("run f")
    scenarios.wait(1s)
  }

  false
}

// Opens L1 to L4 with baskets B1 to B4, and leaves B5 in the queue. B1 is of plot P1, and so on.
fn fill_troughs_and_queue_one(grams: Int) {
  for plot in 1..=5 { tell("basket B{plot} P{plot} {grams}") }
}

// Brings a new L1 down to its target weight, a minute into its withering.
fn wither_first_lot(process: HostProcess) {
  tell("basket B1 P1 10000")
  wait_to_hear(process, "L1 is withering")
  tell("weight T1 5500")
  scenarios.wait(1m)
  tell("weight T1 5450")
}

// Leaves a new L1 on the roller.
pub fn roll_first_lot(process: HostProcess) {
  wither_first_lot(process)
  wait_to_hear(process, "ROLL L1")
}

// Leaves a new L1 at the start of its rest, having kept its timing so far. The clock is changed
// just before the roller reports.
fn rest_first_lot(process: HostProcess, clock_change: Duration = 0s) {
  roll_first_lot(process)
  scenarios.wait(2m)
  scenarios.move_clock(clock_change)
  tell("rolled L1")
}

// Takes L1 on from its rest, dries it for its recipe's time, and returns its record.
fn finish_first_lot(process: HostProcess) -> Record {
  wait_to_hear(process, "DRY L1")
  scenarios.wait(2m)
  tell("dried L1 2300")
  record_of("L1")
}

test "the example day is replayed" with scenarios {
  with_tool(() => {
    expect run_command("replay layout.json day.log")
      == CommandResult { stdout: example_output.utf8_lossy() }
  })
}

test "a replay stops at a line with no time, or one that goes back" with scenarios {
  with_tool(() => {
    write_file("day.log", "2027-02-30 07:00 ready L1\n")
    expect run_command("replay layout.json day.log")
      == failure("line 1: expected YYYY-MM-DD HH:MM and a report")
    write_file("day.log", "2027-01-08 07:00 delay D1 0\n2027-01-08 06:59 delay D1 0\n")
    expect run_command("replay layout.json day.log")
      == failure("line 2: it's earlier than the line before")
  })
}

test "a bad layout is reported" with scenarios {
  with_tool(() => {
    write_file("layout.json", json.encode(brief_layout(dryers: ["D1", "D1"])))
    expect run_command("replay layout.json day.log") == failure(`"layout.json": D1 is named twice`)
  })
}

test "a discarded lot frees its roller and its bookings at once" with scenarios {
  layout = brief_layout(troughs: ["T1", "T2"])
  log = """
    06:00 basket B1 P1 40000
    06:00 basket B2 P2 30000
    06:30 ready L1
    06:30 ready L2
    06:40 discard L1 oil-leak
    06:41 rolled L1
    07:10 rolled L2
    09:15 delay D1 30
    09:16 discard L2 burnt
    09:17 dried L2 7000
    """

  output = """
    06:00  LOAD B1 into T1 for L1, of plot P1
    06:00  LOAD B2 into T2 for L2, of plot P2
    06:10  L1 is withering in T1
    06:10  L1 is booked: R1 at Fri 06:50, then D1 at Fri 09:20
    06:10  L2 is withering in T2
    06:10  L2 is booked: R1 at Fri 07:20, then D1 at Fri 09:50
    06:30  ROLL L1 from T1 on R1 at Fri 06:30, for D1 at Fri 09:00
    06:30  L1 is marked: called ready by hand
    06:30  L2 is ready in T2
    06:30  L2 is marked: called ready by hand
    06:30  L2 is rebooked: R1 at Fri 07:00, then D1 at Fri 09:30
    06:40  L1 is discarded for oil-leak: 40,000 g of leaf
    06:40  ROLL L2 from T2 on R1 at Fri 06:40, for D1 at Fri 09:10
    06:41  line 6 is refused: L1 isn't in the factory
    07:10  L2 is resting from Fri 07:10
    09:10  DRY L2 in D1 at Fri 09:10
    09:16  L2 is discarded for burnt: 30,000 g of leaf
    09:17  line 10 is refused: L2 isn't in the factory
    """

  expect_replay(log, output, layout)
}

test "a dryer's delay stands when its lot is discarded" with scenarios {
  layout = brief_layout(troughs: ["T1", "T2"])
  log = """
    06:00 basket B1 P1 40000
    06:00 basket B2 P2 30000
    06:30 ready L1
    06:30 ready L2
    07:00 rolled L1
    07:30 rolled L2
    09:10 delay D1 60
    09:15 discard L1 burnt
    09:50 delay D1 0
    10:15 dried L2 7000
    """

  output = """
    06:00  LOAD B1 into T1 for L1, of plot P1
    06:00  LOAD B2 into T2 for L2, of plot P2
    06:10  L1 is withering in T1
    06:10  L1 is booked: R1 at Fri 06:50, then D1 at Fri 09:20
    06:10  L2 is withering in T2
    06:10  L2 is booked: R1 at Fri 07:20, then D1 at Fri 09:50
    06:30  ROLL L1 from T1 on R1 at Fri 06:30, for D1 at Fri 09:00
    06:30  L1 is marked: called ready by hand
    06:30  L2 is ready in T2
    06:30  L2 is marked: called ready by hand
    06:30  L2 is rebooked: R1 at Fri 07:00, then D1 at Fri 09:30
    07:00  L1 is resting from Fri 07:00
    07:00  ROLL L2 from T2 on R1 at Fri 07:00, for D1 at Fri 09:30
    07:30  L2 is resting from Fri 07:30
    09:00  DRY L1 in D1 at Fri 09:00
    09:10  L2 is rebooked: D1 at Fri 10:10
    09:15  L1 is discarded for burnt: 40,000 g of leaf
    09:41  L2 is marked: resting for over 2h10m
    09:50  DRY L2 in D1 at Fri 09:50
    10:15  L2 is finished: 30,000 g of leaf made 7,000 g
    """

  expect_replay(log, output, layout)
}

test "once a basket is corrected, its true readings and its tea are taken" with scenarios {
  log = """
    06:00 basket B1 P1 1400
    06:20 weight T1 9000
    06:21 correct B1 14000
    06:21 correct B1 14000
    06:29 weight T1 7700
    06:30 weight T1 7700
    07:00 rolled L1
    09:25 dried L1 3200
    """

  output = """
    06:00  LOAD B1 into T1 for L1, of plot P1
    06:10  L1 is withering in T1
    06:10  L1 is booked: R1 at Fri 06:50, then D1 at Fri 09:20
    06:20  line 2 is refused: 1,400 g of leaf can't weigh 9,000 g: check the scale
    06:21  B1 is corrected from 1,400 g to 14,000 g
    06:30  ROLL L1 from T1 on R1 at Fri 06:30, for D1 at Fri 09:00
    07:00  L1 is resting from Fri 07:00
    09:00  DRY L1 in D1 at Fri 09:00
    09:25  L1 is finished: 14,000 g of leaf made 3,200 g
    """

  expect_replay(log, output)
}

test "a lot that a correction makes ready is ready from that minute" with scenarios {
  layout = brief_layout(recipe: Recipe { ..brief_recipe, ready_minutes: 20 })
  log = """
    06:00 basket B1 P1 20000
    06:01 basket B2 P1 10000
    06:31 weight T1 22000
    06:32 weight T1 22000
    06:33 delay R1 40
    06:45 correct B2 20000
    07:43 rolled L1
    """

  output = """
    06:00  LOAD B1 into T1 for L1, of plot P1
    06:01  LOAD B2 into T1 for L1, of plot P1
    06:10  L1 is withering in T1
    06:10  L1 is booked: R1 at Fri 06:50, then D1 at Fri 09:20
    06:45  B2 is corrected from 10,000 g to 20,000 g
    06:45  L1 is ready in T1
    06:45  L1 is rebooked: R1 at Fri 07:13, then D1 at Fri 09:43
    07:06  L1 is marked: ready for over 20m
    07:13  ROLL L1 from T1 on R1 at Fri 07:13, for D1 at Fri 09:43
    07:43  L1 is resting from Fri 07:43
    """

  expect_replay(log, output, layout)
}

test "a mistyped correction loses no readings" with scenarios {
  log = """
    06:00 basket B1 P1 40000
    06:20 weight T1 22000
    06:21 weight T1 22000
    06:22 correct B1 4000
    06:35 correct B1 40000
    """

  output = """
    06:00  LOAD B1 into T1 for L1, of plot P1
    06:10  L1 is withering in T1
    06:10  L1 is booked: R1 at Fri 06:50, then D1 at Fri 09:20
    06:22  B1 is corrected from 40,000 g to 4,000 g
    06:35  B1 is corrected from 4,000 g to 40,000 g
    06:35  ROLL L1 from T1 on R1 at Fri 06:35, for D1 at Fri 09:05
    """

  expect_replay(log, output)
}

test "a basket is corrected in the dryer, but a lot's last can't be withdrawn" with scenarios {
  log = """
    06:00 basket B1 P1 1400
    06:30 ready L1
    07:00 rolled L1
    09:24 dried L1 3200
    09:24 withdraw B1
    09:24 correct B1 14000
    09:25 dried L1 7701
    09:25 dried L1 3200
    09:26 correct B1 15000
    """

  output = """
    06:00  LOAD B1 into T1 for L1, of plot P1
    06:10  L1 is withering in T1
    06:10  L1 is booked: R1 at Fri 06:50, then D1 at Fri 09:20
    06:30  ROLL L1 from T1 on R1 at Fri 06:30, for D1 at Fri 09:00
    06:30  L1 is marked: called ready by hand
    07:00  L1 is resting from Fri 07:00
    09:00  DRY L1 in D1 at Fri 09:00
    09:24  line 4 is refused: L1 was only 1,400 g when it was fresh
    09:24  line 5 is refused: L1 has left its trough: discard it
    09:24  B1 is corrected from 1,400 g to 14,000 g
    09:25  line 7 is refused: L1 can't make over 7,700 g of tea: check the weight
    09:25  L1 is finished: 14,000 g of leaf made 3,200 g
    09:26  line 9 is refused: basket B1 isn't here
    """

  expect_replay(log, output)
}

test "a correction overloads a lot, and a withdrawal makes room in it" with scenarios {
  log = """
    06:00 basket B1 P1 30000
    06:01 basket B2 P1 2500
    06:02 basket B3 P1 20000
    06:03 correct B2 60001
    06:03 correct B9 60001
    06:04 correct B2 25000
    06:05 withdraw B3
    06:05 withdraw B3
    06:06 basket B3 P1 5000
    06:07 basket B4 P1 1
    """

  output = """
    06:00  LOAD B1 into T1 for L1, of plot P1
    06:01  LOAD B2 into T1 for L1, of plot P1
    06:02  LOAD B3 into T1 for L1, of plot P1
    06:03  line 4 is refused: a trough only holds 60,000 g
    06:03  line 5 is refused: basket B9 isn't here
    06:04  B2 is corrected from 2,500 g to 25,000 g
    06:04  L1 is marked: overloaded
    06:05  B3 is withdrawn
    06:05  line 8 is refused: basket B3 isn't here
    06:06  LOAD B3 into T1 for L1, of plot P1
    06:07  L1 is withering in T1
    06:07  L1 is booked: R1 at Fri 06:47, then D1 at Fri 09:17
    06:07  B4 of plot P1 waits for a trough
    """

  expect_replay(log, output)
}

test "a cancelled lot frees its trough, and tickets can be used again" with scenarios {
  log = """
    06:00 basket B1 P1 14000
    06:01 basket B2 P2 12000
    06:02 basket B3 P3 1100
    06:03 basket B4 P2 9000
    06:04 reject B1
    06:05 reject B2
    06:06 correct B3 11000
    06:07 withdraw B4
    06:08 withdraw B1
    06:09 basket B2 P3 12000
    06:10 discard L1 mould
    06:11 discard L2 mould
    06:12 basket B3 P1 8000
    """

  output = """
    06:00  LOAD B1 into T1 for L1, of plot P1
    06:01  B2 of plot P2 waits for a trough
    06:02  B3 of plot P3 waits for a trough
    06:03  B4 of plot P2 waits for a trough
    06:04  line 5 is refused: basket B1 is already in L1
    06:05  B2 is rejected: 12,000 g of leaf
    06:06  B3 is corrected from 1,100 g to 11,000 g
    06:07  B4 is withdrawn
    06:08  B1 is withdrawn
    06:08  L1 is cancelled
    06:08  LOAD B3 into T1 for L2, of plot P3
    06:09  LOAD B2 into T1 for L2, of plot P3
    06:10  line 11 is refused: L1 isn't in the factory
    06:11  L2 is discarded for mould: 23,000 g of leaf
    06:12  LOAD B3 into T1 for L3, of plot P1
    """

  expect_replay(log, output)
}

const short_queue_layout = brief_layout(recipe: Recipe { ..brief_recipe, queue_minutes: 5 })

test "a queued basket that's relabelled joins its new plot's open trough" with scenarios {
  log = """
    06:00 basket B1 P1 20000
    06:01 basket B2 P7 14000
    06:03 relabel B2 P1
    06:10 weight T1 34000
    """

  output = """
    06:00  LOAD B1 into T1 for L1, of plot P1
    06:01  B2 of plot P7 waits for a trough
    06:03  B2 is relabelled from plot P7 to plot P1
    06:03  LOAD B2 into T1 for L1, of plot P1
    06:10  L1 is withering in T1
    06:10  L1 is booked: R1 at Fri 06:50, then D1 at Fri 09:20
    """

  expect_replay(log, output)
}

test "a relabelled basket keeps its arrival time and its place in the queue" with scenarios {
  log = """
    06:00 basket B1 P1 20000
    06:01 basket B2 P2 14000
    06:02 basket B3 P3 12000
    06:05 relabel B2 P4
    06:08 discard L1 mould
    """

  output = """
    06:00  LOAD B1 into T1 for L1, of plot P1
    06:01  B2 of plot P2 waits for a trough
    06:02  B3 of plot P3 waits for a trough
    06:05  B2 is relabelled from plot P2 to plot P4
    06:08  L1 is discarded for mould: 20,000 g of leaf
    06:08  LOAD B2 into T1 for L2, of plot P4
    06:08  L2 is marked: queued for over 5m
    """

  expect_replay(log, output, short_queue_layout)
}

test "a relabelled basket that doesn't fit closes its new plot's trough" with scenarios {
  log = """
    06:00 basket B1 P1 50000
    06:01 basket B2 P7 14000
    06:03 relabel B2 P1
    """

  output = """
    06:00  LOAD B1 into T1 for L1, of plot P1
    06:01  B2 of plot P7 waits for a trough
    06:03  B2 is relabelled from plot P7 to plot P1
    06:03  L1 is withering in T1
    06:03  L1 is booked: R1 at Fri 06:43, then D1 at Fri 09:13
    """

  expect_replay(log, output)
}

test "a relabelled trough stays open, for the new plot" with scenarios {
  log = """
    06:00 basket B1 P7 14000
    06:01 basket B2 P1 12000
    06:04 relabel B1 P1
    06:05 basket B3 P7 9000
    06:06 basket B4 P1 11000
    06:10 weight T1 37000
    """

  output = """
    06:00  LOAD B1 into T1 for L1, of plot P7
    06:01  B2 of plot P1 waits for a trough
    06:04  B1 is relabelled from plot P7 to plot P1
    06:04  LOAD B2 into T1 for L1, of plot P1
    06:05  B3 of plot P7 waits for a trough
    06:06  LOAD B4 into T1 for L1, of plot P1
    06:10  L1 is withering in T1
    06:10  L1 is booked: R1 at Fri 06:50, then D1 at Fri 09:20
    """

  expect_replay(log, output)
}

test "a relabelled trough closes if the new plot already has one open" with scenarios {
  log = """
    06:00 basket B1 P7 14000
    06:01 basket B2 P1 12000
    06:04 relabel B1 P1
    06:05 basket B3 P1 9000
    06:11 weight T2 21000
    """

  output = """
    06:00  LOAD B1 into T1 for L1, of plot P7
    06:01  LOAD B2 into T2 for L2, of plot P1
    06:04  B1 is relabelled from plot P7 to plot P1
    06:04  L1 is withering in T1
    06:04  L1 is booked: R1 at Fri 06:44, then D1 at Fri 09:14
    06:05  LOAD B3 into T2 for L2, of plot P1
    06:11  L2 is withering in T2
    06:11  L2 is booked: R1 at Fri 07:14, then D1 at Fri 09:44
    """

  expect_replay(log, output, brief_layout(troughs: ["T1", "T2"]))
}

test "a lot is relabelled at any stage until it's finished" with scenarios {
  log = """
    06:00 basket B1 P7 40000
    06:29 weight T1 22000
    06:29 relabel B1 P2
    06:30 weight T1 22000
    07:00 rolled L1
    07:30 relabel B1 P1
    09:25 dried L1 9000
    09:26 relabel B1 P7
    """

  output = """
    06:00  LOAD B1 into T1 for L1, of plot P7
    06:10  L1 is withering in T1
    06:10  L1 is booked: R1 at Fri 06:50, then D1 at Fri 09:20
    06:29  B1 is relabelled from plot P7 to plot P2
    06:30  ROLL L1 from T1 on R1 at Fri 06:30, for D1 at Fri 09:00
    07:00  L1 is resting from Fri 07:00
    07:30  B1 is relabelled from plot P2 to plot P1
    09:00  DRY L1 in D1 at Fri 09:00
    09:25  L1 is finished: 40,000 g of leaf made 9,000 g
    09:26  line 8 is refused: basket B1 isn't here
    """

  expect_replay(log, output)
}

test "the same plot changes nothing, and a basket that isn't here can't be relabelled"
    with scenarios {
  log = """
    06:00 basket B1 P7 14000
    06:01 basket B2 P2 12000
    06:02 relabel B1 P7
    06:02 relabel B2 P2
    06:03 relabel B9 P1
    06:04 reject B2
    06:05 relabel B2 P7
    06:06 basket B3 P7 9000
    """

  output = """
    06:00  LOAD B1 into T1 for L1, of plot P7
    06:01  B2 of plot P2 waits for a trough
    06:03  line 5 is refused: basket B9 isn't here
    06:04  B2 is rejected: 12,000 g of leaf
    06:05  line 7 is refused: basket B2 isn't here
    06:06  LOAD B3 into T1 for L1, of plot P7
    """

  expect_replay(log, output)
}

test "a relabelling doesn't hide a basket's long wait in a lot whose first had none"
    with scenarios {
  (report, headline, plot) = each(
    ("relabel B2 P1", "B2 is relabelled from plot P7 to plot P1", "P1"),
    ("relabel B1 P7", "B1 is relabelled from plot P1 to plot P7", "P7"),
  )

  log = """
    06:00 basket B1 P1 20000
    06:01 basket B2 P7 14000
    06:07 {report}
    """

  output = """
    06:00  LOAD B1 into T1 for L1, of plot P1
    06:01  B2 of plot P7 waits for a trough
    06:07  {headline}
    06:07  LOAD B2 into T1 for L1, of plot {plot}
    06:07  L1 is marked: queued for over 5m
    """

  expect_replay(log, output, short_queue_layout)
}

test "the worker takes a lot from the gate to its record" with scenarios {
  with_worker(process => {
    rest_first_lot(process)
    record = finish_first_lot(process)
    expect process.stdout().contains("DRY L1 in D1")
    expect record.timings.map(timing => timing.minutes) == [0, 2, 2, 0, 2, 3, 2]
    expect record.deviations.is_empty() and record.weights.lost_grams == 7_700
  })
}

test "a lot whose rest ran out while the worker was down is dried, and marked" with scenarios {
  with_worker(process => {
    rest_first_lot(process)
    process.signal(:kill)
    scenarios.wait(20m)
    second = start_worker()
    wait_to_hear(second, "L1 is marked: resting for over 4m")
    expect finish_first_lot(second).missed_timing
  })
}

test "a lot that became ready while the worker was down is marked for its wait" with scenarios {
  recipe = Recipe { ..quick_recipe, wither_min_minutes: 5, ready_minutes: 1 }
  with_worker(layout: quick_layout(recipe: recipe), process => {
    wither_first_lot(process)
    process.signal(:kill)
    scenarios.wait(7m)
    second = start_worker()
    expect second.stdout().contains("ROLL L1")
    expect second.stdout().contains("L1 is marked: ready for over 1m")
  })
}

test "lot numbers go on rising after a restart of an empty factory" with scenarios {
  with_worker(process => {
    rest_first_lot(process)
    _ = finish_first_lot(process)

    // L1 is in the saved state until the next minute's save.
    scenarios.wait(each(0m, 2m))
    scenarios.power_loss()
    second = start_worker()
    tell("basket B1 P1 500")
    wait_to_hear(second, "LOAD B1 into T1 for L2")
    expect record_of("L1").weights.fresh_grams == 10_000
  })
}

test "a worker that's restarted repeats the orders that stand" with scenarios {
  with_worker(process => {
    roll_first_lot(process)
    process.signal(:term)
    expect process.wait_for_exit(1s) == 143
    expect start_worker().stdout().contains("ROLL L1")
  })
}

test "stations that send at once are all answered, and each basket is taken once" with scenarios {
  with_worker(process => {
    _silent = start_command("send f")
    baskets = List.filled_by(12, index => "basket B{index} P{index % 3} 1000\n").join("")
    answers = tasks.map_index(4, _ => run_command("send f", input: baskets).stdout).join("")
    expect answers.count("ok\n") == 12 and answers.count("is already here\n") == 36
    for index in 0..12 { expect process.stdout().count("LOAD B{index} into") == 1 }
  })
}

test "a refused report has its own exit code, and doesn't stop the ones after it" with scenarios {
  with_worker(_ => {
    expect run_command("send f", input: "weight T1 5\n\nbasket B1 P1 5\n")
      == CommandResult { exit_code: 3, stdout: "refused: T1 is empty\nok\n" }
  })
}

test "a station that dies halfway through a weight has sent no basket" with scenarios {
  with_worker(process => {
    expect run_command("send f", input: "basket B1 P1 14").exit_code == 3
    expect process.stdout() == ""
    tell("basket B1 P1 14000")
  })
}

test "wherever a station's input is cut off, just its whole lines are taken" with scenarios {
  input = "\u{feff}basket B1 P1 120\r\n\nbasket B2 P1 340\n".bytes
  sent = input[..each(3..=input.size)]
  with_worker(_ => {
    answers = run_command("send f", input: sent).stdout
    whole = [("120\r\n", 120), ("340\n", 340)].filter(((ending, _)) => sent.contains(ending))
    expect answers.count("ok\n") == whole.size

    status = status_lines()
    received = status.first_where(line => line.starts_with("P1"))?.words().get(1) else "0"
    expect received == "{whole.sum(((_, grams)) => grams)}"
  })
}

test "a station that hangs up without reading has all ten of its baskets taken" with scenarios {
  with_worker(process => {
    scenarios.main_host().run_function(() => {
      station = net.connect_at("f/socket")
      station.add(List.filled_by(10, index => "basket B{index} P1 1000\n").join(""))
    })

    scenarios.wait(1s)
    expect news_from(process)
      == List.filled_by(10, index => "LOAD B{index} into T1 for L1, of plot P1")
  })
}

test "an endless line ends only its own station" with scenarios {
  with_worker(_ => {
    expect run_command("send f", input: "x".repeat(5_000) + "\n").exit_code == 1
    tell("basket B1 P1 5")
  })
}

test "a second worker doesn't start" with scenarios {
  with_worker(_ => {
    expect run_command("run f") == failure("another worker is using f")
    tell("basket B1 P1 5")
  })
}

test "a worker whose folder is moved aside doesn't save over the next one's basket" with scenarios {
  with_worker(_ => {
    tell("basket A1 P1 5000")
    scenarios.main_host().run_function(() => io.rename("f", "old"))
    write_layout(quick_layout())
    second = start_command("run f")
    scenarios.wait(1s)
    tell("basket B1 P7 14000")
    second.signal(:term)
    scenarios.wait(2m)
    expect status_lines().last()
      == "P7        14,000       0   14,000         0          0         0"
  })
}

// Everything in a folder, with each file's bytes. A save that's under way has a hidden file there.
fn contents_of(top: Path) -> List<(Text, List<u8>?)> {
  scenarios.main_host().run_function(() => {
    io.walk(top, _ => true).map(entry => {
      (entry.name, read_file_bytes("{top.display()}/{entry.name}"))
    })
  })
}

test "whenever its folder is moved or removed, a worker leaves what takes its place alone"
    with scenarios {
  is_removed = each(false, true)
  is_copy = each(false, true)

  // Each sync takes a second. So this is before the report, or at any step of saving and filing it.
  head_start: Duration? = each(none, some(each(0..6) * 1s + 500ms))
  with_worker(first => {
    tell("basket A1 P1 5000")
    scenarios.set_disk_fault(:slow(1s), optional: true)
    var sender: HostProcess? = none
    if head_start is some(length) {
      sender = start_command("send f discard L1 mould")
      scenarios.wait(length)
    }

    files = contents_of("f").filter(((name, _)) => is_copy or name == "layout.json")
    scenarios.main_host().run_function(() => {
      io.rename("f", "old", durable: false)
      if is_removed {
        scenarios.set_disk_fault(:ok)
        io.remove_tree("old", durable: false)
      }
    })

    for (name, contents) in files {
      if contents is some(bytes) { write_file("f/{name}", bytes) }
    }

    replacement = contents_of("f")
    answer = (sender else start_command("send old discard L1 mould")).wait_for_exit(40s)
    scenarios.wait(2m)
    expect contents_of("f") == replacement
    expect first.exit_code() == 1
      and first.stderr().lines().last()
        == "tealots: the folder f has been moved, removed or replaced"

    // Whatever it did accept is in its own folder.
    if answer == 0 and not is_removed {
      expect read_file("old/records/L1.json") is not none
      expect run_command("status old").stdout.lines().last()
        == "P1         5,000       0        0         0      5,000         0"
    }
  })
}

test "a worker follows the links inside its folder" with scenarios {
  with_worker(first => {
    tell("basket B1 P1 5000")
    first.signal(:kill)
    scenarios.main_host().run_function(() => {
      io.make_folders("f/season/records")
      for name in ["layout.json", "state"] { io.rename("f/{name}", "f/season/{name}") }
      top = io.Folder.open_to_edit("f")
      for name in ["layout.json", "state", "records"] {
        file_details.make_symlink_below(top, name, "season/{name}")
      }
    })

    before = read_file_bytes("f/season/state")
    _ = start_worker()
    tell("discard L1 mould")
    expect read_file("f/season/records/L1.json") is not none
    expect read_file_bytes("f/season/state") != before
  })
}

test "a worker that can't save stops, without accepting the report or giving an order"
    with scenarios {
  with_worker(process => {
    scenarios.set_disk_fault(:full)
    answer = run_command("send f basket B1 P1 5")
    expect answer.exit_code == 1 and answer.stdout == ""
    expect process.wait_for_exit(1s) == 1 and process.stdout() == ""
  })
}

test "a worker doesn't start afresh over damaged or missing state" with scenarios {
  with_worker(process => {
    process.signal(:kill)
    write_file("f/state", "nonsense")
    expect run_command("run f") == failure("the saved state is damaged")
    remove_file("f/state")
    write_file("f/records/L1.json", "")
    expect run_command("run f") == failure("there are records, but no saved state")
  })
}

test "a worker doesn't start from a state in which one bit has changed" with scenarios {
  with_worker(process => {
    tell("basket TICKET-1 P1 10000")
    process.signal(:kill)
    write_file("f/state", saved_state().replace("TICKET-1", "TICKET-3"))
    second = start_command("run f")
    expect second.wait_for_exit(5s) == 1
    expect second.stderr() == "tealots: the saved state is damaged\n"
  })
}

test "a state is turned away whichever of its bytes is changed, and wherever it's cut"
    with scenarios {
  with_worker(process => {
    roll_first_lot(process)
    process.signal(:kill)
    good = saved_state()
    for at, byte in good {
      for rest in [concat([[byte ^ 1], good[at + 1..]]), List<u8>()] {
        write_file("f/state", concat([good[..at], rest]))
        expect run_command("status f") == failure("the saved state is damaged")
      }
    }

    write_file("f/state", good)
    expect run_command("status f").exit_code == 0
  })
}

test "a worker doesn't start from a backup that's older than a record" with scenarios {
  with_worker(process => {
    backup = saved_state()
    rest_first_lot(process)
    _ = finish_first_lot(process)
    process.signal(:kill)
    write_file("f/state", backup)
    second = start_command("run f")
    expect second.wait_for_exit(5s) == 1
    expect second.stderr() == "tealots: the saved state is older than the record of L1\n"
  })
}

test "a worker starts from any backup, unless a record has been filed since" with scenarios {
  reports = [
    "basket B1 P1 10000",
    "basket B2 P2 10000",
    "ready L2",
    "rolled L2",
    "dried L2 2300",
    "ready L1",
    "rolled L1",
    "dried L1 2400",
  ]

  stopped_after = each(4, 5, 8)
  backed_up_after = each(0..=stopped_after)
  with_worker(process => {
    var backup = saved_state(), has_filed_since = false
    for index, report in reports[..stopped_after] {
      scenarios.wait(4m)
      tell(report)
      if index < backed_up_after {
        backup = saved_state()
      } else if report.starts_with("dried") {
        has_filed_since = true
      }
    }

    process.signal(:kill)
    write_file("f/state", backup)
    write_file("f/records/L9.json.txt", "Somebody's notes aren't a record.")
    expect start_command("run f").wait_for_exit(5s) == if has_filed_since { 1 } else { none }
  })
}

test "after a restart, a lot keeps its own recipe and uses the new layout's dryer" with scenarios {
  with_worker(process => {
    roll_first_lot(process)
    process.signal(:kill)
    write_layout(quick_layout(rollers: ["R2"]))
    expect run_command("run f") == failure("the layout leaves out the place where L1 is rolling")

    write_layout(quick_layout(dryers: ["D2"], recipe: Recipe { ..quick_recipe, rest_minutes: 60 }))
    second = start_worker()
    tell("rolled L1")
    wait_to_hear(second, "DRY L1 in D2")
  })
}

test "a rest still ends if the clock is set back" with scenarios {
  with_worker(process => {
    rest_first_lot(process)
    scenarios.move_clock(-24h)
    wait_to_hear(process, "DRY L1")
    expect process.stderr().contains("the clock has gone back")

    // With the factory empty, the next lot has the system's time.
    tell("dried L1 2300")
    tell("basket B2 P1 10000")
    lines = process.stdout().lines()
    expect lines[lines.size - 1] < lines[0]
  })
}

test "time that the worker is down still counts after the clock was set back" with scenarios {
  set_back = each(15m, 1h, 100h)
  with_worker(process => {
    rest_first_lot(process, clock_change: -set_back)
    process.signal(:kill)
    scenarios.wait(20m)
    record = finish_first_lot(start_worker())
    expect record.missed_timing
    expect record.timings.map(timing => timing.minutes) == [0, 2, 2, 0, 2, 20, 2]
  })
}

test "a rest isn't cut short when a clock that was set back is put right" with scenarios {
  (set_back, is_restarted) = each((1h, false), (100h, false), (100h, true))
  with_worker(process => {
    rest_first_lot(process, clock_change: -set_back)
    if is_restarted { process.signal(:kill) }
    scenarios.move_clock(set_back)
    if is_restarted { _ = start_worker() }
    scenarios.wait(2m)
    expect run_command("send f dried L1 2300").stdout == "refused: L1 is resting, not drying\n"
    scenarios.wait(3m)
    tell("dried L1 2300")
    expect record_of("L1").timings.map(timing => timing.minutes) == [0, 2, 2, 0, 2, 3, 2]
  })
}

test "a rest that's cut short by a clock that's put forward is marked" with scenarios {
  with_worker(process => {
    rest_first_lot(process)
    scenarios.move_clock(3m)
    tell("delay R1 0")
    expect process.stdout().contains("DRY L1")
    expect process.stdout().contains("L1 is marked: the clock jumped")
    record = finish_first_lot(process)
    expect record.missed_timing and record.deviations == [:clock_jumped]
  })
}

test "a rest that's cut short by a clock that's put right while the worker is down is marked"
    with scenarios {
  with_worker(process => {
    rest_first_lot(process, clock_change: -3m)
    process.signal(:kill)
    scenarios.move_clock(3m)
    second = start_worker()
    expect second.stdout().contains("DRY L1")
    expect finish_first_lot(second).missed_timing
  })
}

test "a rest that runs over in a power cut that loses the clock's time is marked" with scenarios {
  with_worker(process => {
    rest_first_lot(process)
    scenarios.power_loss()
    scenarios.wait(5h)
    scenarios.move_clock(-100h)
    expect finish_first_lot(start_worker()).missed_timing
  })
}

// This leaves out the change that no worker could see: one that's made while it's down, to a clock
// that was right, and that leaves the clock past the last save.
test "whatever the clock does, a lot is marked unless its rest was really kept" with scenarios {
  change = each(0m, -100h, -3m, -1m, 1m, 3m)
  time_down: Duration? = each(none, some(0m), some(20m))
  later_change = each(0m, -change, -200h)
  with_worker(first => {
    rest_first_lot(first)
    rolled_at = Clock.monotonic()
    scenarios.move_clock(change)
    tell("delay R1 0")
    if time_down is some(length) {
      first.signal(:kill)
      scenarios.wait(length)
    }

    scenarios.move_clock(later_change)
    process = if time_down is none { first } else { start_worker() }
    wait_to_hear(process, "DRY L1")
    real_minutes = (Clock.monotonic() - rolled_at + 30s) / 1m
    record = finish_first_lot(process)
    if not record.missed_timing {
      expect 3 <= real_minutes <= 4 and record.timings[5].minutes == real_minutes
    }

    // A clock that only goes back while the worker watches is no reason for a mark.
    if time_down is none and change <= 0m { expect record.deviations.is_empty() }
    if change == 0m and later_change == 0m { expect record.missed_timing == (real_minutes > 4) }
  })
}

test "the status counts a lot that has just finished once, before and after a restart"
    with scenarios {
  with_worker(process => {
    rest_first_lot(process)
    _ = finish_first_lot(process)
    process.signal(:kill)
    if each(false, true) { _ = start_worker() }
    expect status_lines()[2..] == [
      "There are no lots in the factory.",
      "",
      "Plot  Received g  Queued  In lots  Finished  Discarded  Tea made",
      "P1        10,000       0        0    10,000          0     2,300",
    ]
  })
}

test "the status can be read whether or not the worker is running" with scenarios {
  with_worker(process => {
    tell("basket B1 P1 10000")
    running = run_command("status f")
    expect running.stdout.contains(
      "P1        10,000       0   10,000         0          0         0"
    )
    process.signal(:kill)
    expect run_command("status f") == running
    expect run_command("status g") == failure("no worker has run in that folder")
  })
}

test "a rejected basket is announced, and counted as discarded" with scenarios {
  with_worker(process => {
    fill_troughs_and_queue_one(12_000)
    tell("reject B5")
    expect process.stdout().ends_with("  B5 is rejected: 12,000 g of leaf\n")
    expect status_lines().last()
      == "P5        12,000       0        0         0     12,000         0"
  })
}

test "a discarded lot has its record, is counted once, and gets no order after a restart"
    with scenarios {
  with_worker(process => {
    roll_first_lot(process)
    backup = saved_state()
    tell("discard L1 mould")
    filed = record_text_of("L1")
    expect filed.contains(`"outcome": "discarded"`) and filed.contains(`"reason": "mould"`)

    process.signal(:kill)
    scenarios.wait(5m)
    second = start_worker()
    scenarios.wait(10m)
    expect news_from(second) == ["L1 is discarded for mould: 10,000 g of leaf"]
    expect read_file("f/records/L1.json") == filed
    expect status_lines().last()
      == "P1        10,000       0        0         0     10,000         0"

    second.signal(:kill)
    write_file("f/state", backup)
    expect run_command("run f") == failure("the saved state is older than the record of L1")
  })
}

test "whatever fails, an accepted report is kept, and a finished lot has its record"
    with scenarios {
  with_worker(process => {
    rest_first_lot(process)
    wait_to_hear(process, "DRY L1")
    reports = ["basket B2 P2 700", "dried L1 2300"]
    accepted = simulate(() => reports.map(report => send_until_answered(report)))

    scenarios.power_loss()
    _ = start_worker()
    for index, report in reports {
      // If it was kept, it's refused now as a repeat.
      exit_code = run_command("send f {report}").exit_code
      expect exit_code == 3 or (exit_code == 0 and not accepted[index])
    }

    expect record_of("L1").weights.made_grams == 2_300
    expect status_lines().last_items(2) == [
      "P1        10,000       0        0    10,000          0     2,300",
      "P2           700       0      700         0          0         0",
    ]
  })
}

test "whatever fails, a change to a basket is kept, and a lot that's cut off has its record"
    with scenarios {
  with_worker(_ => {
    fill_troughs_and_queue_one(1_400)
    reports = ["correct B5 14000", "withdraw B1", "discard L5 mould"]
    accepted = simulate(() => reports.map(report => send_until_answered(report)))

    scenarios.power_loss()
    _ = start_worker()
    for index in 1..=2 {
      exit_code = run_command("send f {reports[index]}").exit_code
      expect exit_code == 3 or (exit_code == 0 and not accepted[index])
    }

    expect record_of("L1").outcome == :cancelled
    record = record_of("L5")
    changes = record.corrections.map(change => (change.old_grams, change.new_grams))
    expect changes == [(some(1_400), some(14_000))] or (changes.is_empty() and not accepted[0])
    grams = if changes.is_empty() { "1,400" } else { "14,000" }
    status = status_lines().last_items(5).map(line => line.words().list().join(" "))
    expect status[0] == "P1 0 0 0 0 0 0" and status[4] == "P5 {grams} 0 0 0 {grams} 0"
  })
}

test "stations that mend and throw out the same leaf at once change it just once" with scenarios {
  with_worker(process => {
    fill_troughs_and_queue_one(1_400)
    input = "correct B3 14000\nreject B5\nwithdraw B1\ndiscard L2 mould\n"
    answers = tasks.map_index(4, _ => run_command("send f", input: input).stdout).join("")
    expect answers.count("ok\n") == 7 and answers.count("refused: ") == 9
    for news in ["B3 is corrected", "B5 is rejected", "L1 is cancelled", "L2 is discarded"] {
      expect process.stdout().count(news) == 1
    }
  })
}

test "a correction that's made in the queue outlasts a restart, and isn't announced again"
    with scenarios {
  with_worker(process => {
    fill_troughs_and_queue_one(1_400)
    tell("correct B5 14000")
    process.signal(:kill)
    second = start_worker()
    tell("withdraw B1")
    expect news_from(second).last_items(3)
      == ["B1 is withdrawn", "L1 is cancelled", "LOAD B5 into T1 for L5, of plot P5"]
    expect not second.stdout().contains("corrected")

    tell("withdraw B5")
    record = json.parse(record_text_of("L5"))
    expect record.at("outcome").text() == "cancelled"
    changes = record.at("corrections").list(f: change => {
      "{change.at("ticket").text()} {change.at("old_grams").int()} {change.at("new_grams").int()}"
    })

    expect changes == ["B5 1400 14000", "B5 14000 0"]
  })
}

test "relabellings outlast a restart, move the grams in the status, and reach the record"
    with scenarios {
  with_worker(process => {
    for plot in 1..=5 { tell("basket B{plot} P{plot} {plot}00") }
    tell("relabel B5 P6")
    tell("relabel B1 P2")
    process.signal(:kill)
    second = start_worker()
    expect not second.stdout().contains("relabelled")
    expect status_lines().last_items(6) == [
      "P1             0       0        0         0          0         0",
      "P2           300       0      300         0          0         0",
      "P3           300       0      300         0          0         0",
      "P4           400       0      400         0          0         0",
      "P5             0       0        0         0          0         0",
      "P6           500     500        0         0          0         0",
    ]

    for report in ["withdraw B1", "correct B5 550", "relabel B5 P7", "discard L5 mould"] {
      tell(report)
    }

    record = json.parse(record_text_of("L5"))
    expect record.at("plot").text() == "P7"
      and record.at("baskets").item(0).at("plot").text() == "P7"
    at = json.encode(record_of("L5").baskets[0].arrived)
    expect json.encode(record.at("corrections").tree()).replace(at, "AT")
      == [
        `[{"ticket":"B5","at":AT,"old_plot":"P5","new_plot":"P6"}`,
        `{"ticket":"B5","at":AT,"old_grams":500,"new_grams":550}`,
        `{"ticket":"B5","at":AT,"old_plot":"P6","new_plot":"P7"}]`,
      ].join(",")
  })
}

test "whatever fails, a relabelling is kept, and moves its grams just once" with scenarios {
  with_worker(_ => {
    tell("basket B1 P7 1400")
    is_accepted = simulate(() => send_until_answered("relabel B1 P1"))

    scenarios.power_loss()
    _ = start_worker()
    if not is_accepted { tell("relabel B1 P1") }
    tell("discard L1 mould")
    expect record_of("L1").plot == "P1" and record_of("L1").corrections.size == 1
    expect status_lines().last_items(2) == [
      "P1         1,400       0        0         0      1,400         0",
      "P7             0       0        0         0          0         0",
    ]
  })
}

test "stations that relabel one basket at once each find it as the last left it" with scenarios {
  with_worker(process => {
    tell("basket B1 P7 1400")
    answers = tasks.map_index(6, index => run_command("send f relabel B1 P{index % 3}").stdout)
    expect answers.all(answer => answer == "ok\n")
    tell("discard L1 mould")

    record = record_of("L1")
    var plot = "P7"
    for change in record.corrections {
      expect change.old_plot == plot and change.new_plot != plot
      plot = change.new_plot else panic("it's a relabelling")
    }

    expect record.plot == plot and record.corrections.size >= 3
    expect process.stdout().count("B1 is relabelled") == record.corrections.size
  })
}
