// These tests run the real main on a simulated machine.
import json
import server/scenarios {
  CommandResult, HostProcess, becomes_true, read_file, read_file_bytes, run_command, start_command,
  write_file,
}
import ./layout { Names, Recipe }
import ./records { Record }

const example_layout: [u8] = embed "../examples/layout.json"
const example_log: [u8] = embed "../examples/day.log"
const example_output: [u8] = embed "../examples/day.out"

fn with_tool(scene: fn()) {
  files: List<(Str, [u8])> = [("layout.json", example_layout), ("day.log", example_log)]
  scenarios.run(main, autostart: false, files: files, scene)
}

pub fn failure(message: Str) -> CommandResult {
  CommandResult { exit_code: 1, stderr: "tealots: {message}\n" }
}

// A trough closes after 10 minutes, and its leaf should wither for 20 to 60.
pub const brief_recipe = Recipe { fill_minutes: 10, wither_min_minutes: 20, wither_max_minutes: 60 }

pub fn brief_layout(
  troughs: Names = ["T1"],
  rollers: Names = ["R1"],
  dryers: Names = ["D1"],
  recipe: Recipe = brief_recipe,
) -> Layout {
  Layout { troughs, trough_grams: 60_000, rollers, dryers, recipe }
}

fn dated(lines: Str) -> Text { lines.lines().map(line => "2027-01-08 {line}\n").join("") }

pub fn expect_replay(log: Str, output: Str, layout: Layout = brief_layout()) {
  with_tool(() => {
    write_file("layout.json", json.encode(layout))
    write_file("day.log", dated(log))
    expect run_command("replay layout.json day.log") == CommandResult { stdout: dated(output) }
  })
}

// A lot is ready 4 minutes after it opens, and then takes 2, 3 and 2 minutes.
pub const quick_recipe = Recipe {
  fill_minutes: 2,
  wither_min_minutes: 2,
  wither_max_minutes: 10,
  roll_minutes: 2,
  rest_minutes: 3,
  dry_minutes: 2,
  tolerance_minutes: 1,
}

pub fn quick_layout(
  rollers: Names = ["R1"],
  dryers: Names = ["D1"],
  recipe: Recipe = quick_recipe,
) -> Layout {
  Layout { troughs: ["T1", "T2", "T3", "T4"], trough_grams: 50_000, rollers, dryers, recipe }
}

pub fn write_layout(layout: Layout) { write_file("f/layout.json", json.encode(layout)) }

pub fn start_worker() -> HostProcess {
  process = start_command("run f")
  expect becomes_true(5s, () => run_command("send f hello").exit_code == 3)
  process
}

pub fn with_worker(layout: Layout = quick_layout(), scene: fn(HostProcess)) {
  scenarios.run(main, autostart: false, files: [("f/layout.json", json.encode(layout))], () => {
    scene(start_worker())
  })
}

pub fn tell(report: Str) {
  expect run_command("send f {report}") == CommandResult { stdout: "ok\n" }
}

pub fn wait_to_hear(process: HostProcess, text: Str) {
  expect becomes_true(5m, () => process.stdout().contains(text))
}

// The lines that a worker has printed, without their times.
pub fn news_from(process: HostProcess) -> List<Text> {
  process.stdout().lines().map(line => Text(line.cut_text("  ").1 else panic("a line has no time")))
}

pub fn status_lines() -> List<Text> {
  run_command("status f").stdout.lines().map(line => Text(line))
}

pub fn saved_state() -> List<u8> { read_file_bytes("f/state") else panic("there's no state") }

pub fn record_text_of(lot: Str) -> Text {
  read_file("f/records/{lot}.json") else panic("there's no record")
}

pub fn record_of(lot: Str) -> Record { json.decode<Record>(record_text_of(lot)) }

// Sends a report as a careful station would, with a worker restarted whenever there's no answer.
// Returns whether the worker said that it had taken it.
pub fn send_until_answered(report: Str) -> Bool {
  for _ in 0..3 {
    answer = run_command("send f {report}")
    if answer.exit_code is 0 | 3 { return answer.exit_code == 0 }
    _ = start_command("run f")
    scenarios.wait(1s)
  }

  false
}

// Opens L1 to L4 with baskets B1 to B4, and leaves B5 in the queue. B1 is of plot P1, and so on.
pub fn fill_troughs_and_queue_one(grams: Int) {
  for plot in 1..=5 { tell("basket B{plot} P{plot} {grams}") }
}

// Brings a new L1 down to its target weight, a minute into its withering.
fn wither_first_lot(process: HostProcess) {
  tell("basket B1 P1 10000")
  wait_to_hear(process, "L1 is withering")
  tell("weight T1 5500")
  scenarios.wait(1m)
  tell("weight T1 5450")
}

// Leaves a new L1 on the roller.
pub fn roll_first_lot(process: HostProcess) {
  wither_first_lot(process)
  wait_to_hear(process, "ROLL L1")
}

// Leaves a new L1 at the start of its rest, having kept its timing so far. The clock is changed
// just before the roller reports.
pub fn rest_first_lot(process: HostProcess, clock_change: Duration = 0s) {
  roll_first_lot(process)
  scenarios.wait(2m)
  scenarios.move_clock(clock_change)
  tell("rolled L1")
}

// Takes L1 on from its rest, dries it for its recipe's time, and returns its record.
pub fn finish_first_lot(process: HostProcess) -> Record {
  wait_to_hear(process, "DRY L1")
  scenarios.wait(2m)
  tell("dried L1 2300")
  record_of("L1")
}

test "the example day is replayed" with scenarios {
  with_tool(() => {
    expect run_command("replay layout.json day.log")
      == CommandResult { stdout: example_output.utf8_lossy() }
  })
}

test "a replay stops at a line with no time, or one that goes back" with scenarios {
  with_tool(() => {
    write_file("day.log", "2027-02-30 07:00 ready L1\n")
    expect run_command("replay layout.json day.log")
      == failure("line 1: expected YYYY-MM-DD HH:MM and a report")
    write_file("day.log", "2027-01-08 07:00 delay D1 0\n2027-01-08 06:59 delay D1 0\n")
    expect run_command("replay layout.json day.log")
      == failure("line 2: it's earlier than the line before")
  })
}

test "a bad layout is reported" with scenarios {
  with_tool(() => {
    write_file("layout.json", json.encode(brief_layout(dryers: ["D1", "D1"])))
    expect run_command("replay layout.json day.log") == failure(`"layout.json": D1 is named twice`)
  })
}

test "the worker takes a lot from the gate to its record" with scenarios {
  with_worker(process => {
    rest_first_lot(process)
    record = finish_first_lot(process)
    expect process.stdout().contains("DRY L1 in D1")
    expect record.timings.map(timing => timing.minutes) == [0, 2, 2, 0, 2, 3, 2]
    expect record.deviations.is_empty() and record.weights.lost_grams == 7_700
  })
}

test "a lot whose rest ran out while the worker was down is dried, and marked" with scenarios {
  with_worker(process => {
    rest_first_lot(process)
    process.signal(:kill)
    scenarios.wait(20m)
    second = start_worker()
    wait_to_hear(second, "L1 is marked: resting for over 4m")
    expect finish_first_lot(second).missed_timing
  })
}

test "a lot that became ready while the worker was down is marked for its wait" with scenarios {
  recipe = Recipe { ..quick_recipe, wither_min_minutes: 5, ready_minutes: 1 }
  with_worker(layout: quick_layout(recipe: recipe), process => {
    wither_first_lot(process)
    process.signal(:kill)
    scenarios.wait(7m)
    second = start_worker()
    expect second.stdout().contains("ROLL L1")
    expect second.stdout().contains("L1 is marked: ready for over 1m")
  })
}

test "lot numbers go on rising after a restart of an empty factory" with scenarios {
  with_worker(process => {
    rest_first_lot(process)
    _ = finish_first_lot(process)

    // L1 is in the saved state until the next minute's save.
    scenarios.wait(each(0m, 2m))
    scenarios.power_loss()
    second = start_worker()
    tell("basket B1 P1 500")
    wait_to_hear(second, "LOAD B1 into T1 for L2")
    expect record_of("L1").weights.fresh_grams == 10_000
  })
}

test "a worker that's restarted repeats the orders that stand" with scenarios {
  with_worker(process => {
    roll_first_lot(process)
    process.signal(:term)
    expect process.wait_for_exit(1s) == 143
    expect start_worker().stdout().contains("ROLL L1")
  })
}

test "after a restart, a lot keeps its own recipe and uses the new layout's dryer" with scenarios {
  with_worker(process => {
    roll_first_lot(process)
    process.signal(:kill)
    write_layout(quick_layout(rollers: ["R2"]))
    expect run_command("run f") == failure("the layout leaves out the place where L1 is rolling")

    write_layout(quick_layout(dryers: ["D2"], recipe: Recipe { ..quick_recipe, rest_minutes: 60 }))
    second = start_worker()
    tell("rolled L1")
    wait_to_hear(second, "DRY L1 in D2")
  })
}

test "a rest still ends if the clock is set back" with scenarios {
  with_worker(process => {
    rest_first_lot(process)
    scenarios.move_clock(-24h)
    wait_to_hear(process, "DRY L1")
    expect process.stderr().contains("the clock has gone back")

    // With the factory empty, the next lot has the system's time.
    tell("dried L1 2300")
    tell("basket B2 P1 10000")
    lines = process.stdout().lines()
    expect lines[lines.size - 1] < lines[0]
  })
}

test "time that the worker is down still counts after the clock was set back" with scenarios {
  set_back = each(15m, 1h, 100h)
  with_worker(process => {
    rest_first_lot(process, clock_change: -set_back)
    process.signal(:kill)
    scenarios.wait(20m)
    record = finish_first_lot(start_worker())
    expect record.missed_timing
    expect record.timings.map(timing => timing.minutes) == [0, 2, 2, 0, 2, 20, 2]
  })
}

test "a rest isn't cut short when a clock that was set back is put right" with scenarios {
  (set_back, is_restarted) = each((1h, false), (100h, false), (100h, true))
  with_worker(process => {
    rest_first_lot(process, clock_change: -set_back)
    if is_restarted { process.signal(:kill) }
    scenarios.move_clock(set_back)
    if is_restarted { _ = start_worker() }
    scenarios.wait(2m)
    expect run_command("send f dried L1 2300").stdout == "refused: L1 is resting, not drying\n"
    scenarios.wait(3m)
    tell("dried L1 2300")
    expect record_of("L1").timings.map(timing => timing.minutes) == [0, 2, 2, 0, 2, 3, 2]
  })
}

test "a rest that's cut short by a clock that's put forward is marked" with scenarios {
  with_worker(process => {
    rest_first_lot(process)
    scenarios.move_clock(3m)
    tell("delay R1 0")
    expect process.stdout().contains("DRY L1")
    expect process.stdout().contains("L1 is marked: the clock jumped")
    record = finish_first_lot(process)
    expect record.missed_timing and record.deviations == [:clock_jumped]
  })
}

test "a rest that's cut short by a clock that's put right while the worker is down is marked"
    with scenarios {
  with_worker(process => {
    rest_first_lot(process, clock_change: -3m)
    process.signal(:kill)
    scenarios.move_clock(3m)
    second = start_worker()
    expect second.stdout().contains("DRY L1")
    expect finish_first_lot(second).missed_timing
  })
}

test "a rest that runs over in a power cut that loses the clock's time is marked" with scenarios {
  with_worker(process => {
    rest_first_lot(process)
    scenarios.power_loss()
    scenarios.wait(5h)
    scenarios.move_clock(-100h)
    expect finish_first_lot(start_worker()).missed_timing
  })
}

// This leaves out the change that no worker could see: one that's made while it's down, to a clock
// that was right, and that leaves the clock past the last save.
test "whatever the clock does, a lot is marked unless its rest was really kept" with scenarios {
  change = each(0m, -100h, -3m, -1m, 1m, 3m)
  time_down: Duration? = each(none, some(0m), some(20m))
  later_change = each(0m, -change, -200h)
  with_worker(first => {
    rest_first_lot(first)
    rolled_at = Clock.monotonic()
    scenarios.move_clock(change)
    tell("delay R1 0")
    if time_down is some(length) {
      first.signal(:kill)
      scenarios.wait(length)
    }

    scenarios.move_clock(later_change)
    process = if time_down is none { first } else { start_worker() }
    wait_to_hear(process, "DRY L1")
    real_minutes = (Clock.monotonic() - rolled_at + 30s) / 1m
    record = finish_first_lot(process)
    if not record.missed_timing {
      expect 3 <= real_minutes <= 4 and record.timings[5].minutes == real_minutes
    }

    // A clock that only goes back while the worker watches is no reason for a mark.
    if time_down is none and change <= 0m { expect record.deviations.is_empty() }
    if change == 0m and later_change == 0m { expect record.missed_timing == (real_minutes > 4) }
  })
}

test "the status counts a lot that has just finished once, before and after a restart"
    with scenarios {
  with_worker(process => {
    rest_first_lot(process)
    _ = finish_first_lot(process)
    process.signal(:kill)
    if each(false, true) { _ = start_worker() }
    expect status_lines()[2..] == [
      "There are no lots in the factory.",
      "",
      "Plot  Received g  Queued  In lots  Finished  Discarded  Tea made",
      "P1        10,000       0        0    10,000          0     2,300",
    ]
  })
}

test "the status can be read whether or not the worker is running" with scenarios {
  with_worker(process => {
    tell("basket B1 P1 10000")
    running = run_command("status f")
    expect running.stdout.contains(
      "P1        10,000       0   10,000         0          0         0"
    )
    process.signal(:kill)
    expect run_command("status f") == running
    expect run_command("status g") == failure("no worker has run in that folder")
  })
}
