// Helpers that run the real main on a simulated machine, and a few tests of the command as a whole.
// The tests of each rule are in end_to_end/.
import json
import server/scenarios {
  CommandResult, HostProcess, becomes_true, read_file, read_file_bytes, run_command, start_command,
  write_file,
}
import ./layout { Names, Recipe }
import ./records { Record }

const readme: [u8] = embed "../README.md"
const readme_log: [u8] = embed "../examples/lot.log"
const example_layout: [u8] = embed "../examples/layout.json"
const example_log: [u8] = embed "../examples/day.log"
const example_output: [u8] = embed "../examples/day.out"

fn with_tool(scene: fn()) {
  files: List<(Str, [u8])> = [("layout.json", example_layout), ("day.log", example_log)]
  scenarios.run(main, autostart: false, files: files, scene)
}

pub fn failure(message: Str) -> CommandResult {
  CommandResult { exit_code: 1, stderr: "tealots: {message}\n" }
}

// A trough closes after 10 minutes, and its leaf should wither for 20 to 60.
pub const brief_recipe = Recipe { fill_minutes: 10, wither_min_minutes: 20, wither_max_minutes: 60 }

pub fn brief_layout(
  troughs: Names = ["T1"],
  rollers: Names = ["R1"],
  dryers: Names = ["D1"],
  recipe: Recipe = brief_recipe,
) -> Layout {
  Layout { troughs, trough_grams: 60_000, rollers, dryers, recipe }
}

// Puts the date before each line that has a time.
fn dated(lines: Str) -> Text {
  lines.lines()
    .map(line => {
      if line.is_blank() or line.starts_with("#") { "{line}\n" } else { "2027-01-08 {line}\n" }
    })
    .join("")
}

pub fn expect_replay(log: Str, output: Str, layout: Layout = brief_layout()) {
  with_tool(() => {
    write_file("layout.json", json.encode(layout))
    write_file("day.log", dated(log))
    expect run_command("replay layout.json day.log") == CommandResult { stdout: dated(output) }
  })
}

// A lot is ready 4 minutes after it opens, and then takes 2, 3 and 2 minutes.
pub const quick_recipe = Recipe {
  fill_minutes: 2,
  wither_min_minutes: 2,
  wither_max_minutes: 10,
  roll_minutes: 2,
  rest_minutes: 3,
  dry_minutes: 2,
  tolerance_minutes: 1,
}

pub fn quick_layout(
  rollers: Names = ["R1"],
  dryers: Names = ["D1"],
  recipe: Recipe = quick_recipe,
) -> Layout {
  Layout { troughs: ["T1", "T2", "T3", "T4"], trough_grams: 50_000, rollers, dryers, recipe }
}

pub fn write_layout(layout: Layout) { write_file("f/layout.json", json.encode(layout)) }

pub fn start_worker() -> HostProcess {
  process = start_command("run f")
  expect becomes_true(5s, () => run_command("send f hello").exit_code == 3)
  process
}

pub fn with_worker(layout: Layout = quick_layout(), scene: fn(HostProcess)) {
  scenarios.run(main, autostart: false, files: [("f/layout.json", json.encode(layout))], () => {
    scene(start_worker())
  })
}

pub fn tell(report: Str) {
  expect run_command("send f {report}") == CommandResult { stdout: "ok\n" }
}

pub fn wait_to_hear(process: HostProcess, text: Str) {
  expect becomes_true(5m, () => process.stdout().contains(text))
}

// The lines that a worker has printed, without their times.
pub fn news_from(process: HostProcess) -> List<Text> {
  process.stdout().lines().map(line => Text(line.cut_text("  ").1 else panic("a line has no time")))
}

pub fn status_lines() -> List<Text> {
  run_command("status f").stdout.lines().map(line => Text(line))
}

pub fn saved_state() -> List<u8> { read_file_bytes("f/state") else panic("there's no state") }

pub fn record_text_of(lot: Str) -> Text {
  read_file("f/records/{lot}.json") else panic("there's no record")
}

pub fn record_of(lot: Str) -> Record { json.decode<Record>(record_text_of(lot)) }

// Sends a report as a careful station would, with a worker restarted whenever there's no answer.
// Returns whether the worker said that it had taken it.
pub fn send_until_answered(report: Str) -> Bool {
  for _ in 0..3 {
    answer = run_command("send f {report}")
    if answer.exit_code is 0 | 3 { return answer.exit_code == 0 }
    _ = start_command("run f")
    scenarios.wait(1s)
  }

  false
}

// Opens L1 to L4 with baskets B1 to B4, and leaves B5 in the queue. B1 is of plot P1, and so on.
pub fn fill_troughs_and_queue_one(grams: Int) {
  for plot in 1..=5 { tell("basket B{plot} P{plot} {grams}") }
}

// Brings a new L1 down to its target weight, a minute into its withering.
pub fn wither_first_lot(process: HostProcess) {
  tell("basket B1 P1 10000")
  wait_to_hear(process, "L1 is withering")
  tell("weight T1 5500")
  scenarios.wait(1m)
  tell("weight T1 5450")
}

// Leaves a new L1 on the roller.
pub fn roll_first_lot(process: HostProcess) {
  wither_first_lot(process)
  wait_to_hear(process, "ROLL L1")
}

// Leaves a new L1 at the start of its rest, having kept its timing so far. The clock is changed
// just before the roller reports.
pub fn rest_first_lot(process: HostProcess, clock_change: Duration = 0s) {
  roll_first_lot(process)
  scenarios.wait(2m)
  scenarios.move_clock(clock_change)
  tell("rolled L1")
}

// Takes L1 on from its rest, dries it for its recipe's time, and returns its record.
pub fn finish_first_lot(process: HostProcess) -> Record {
  wait_to_hear(process, "DRY L1")
  scenarios.wait(2m)
  tell("dried L1 2300")
  record_of("L1")
}

// A whole block of indented lines, as README.md shows a file or an output.
fn as_block(text: Str) -> Text {
  "\n\n" + text.lines().map(line => "    {line}\n").join("") + "\n"
}

test "README.md shows its example's log, and just what that prints" with scenarios {
  with_tool(() => {
    write_file("lot.log", readme_log)
    replayed = run_command("replay layout.json lot.log")
    expect replayed.exit_code == 0 and readme.contains(as_block(replayed.stdout))
    expect readme.contains(as_block(readme_log.utf8_lossy()))
  })
}

test "the example day is replayed" with scenarios {
  with_tool(() => {
    expect run_command("replay layout.json day.log")
      == CommandResult { stdout: example_output.utf8_lossy() }
  })
}

test "a replay stops at a line with no time, or one that goes back" with scenarios {
  with_tool(() => {
    write_file("day.log", "2027-02-30 07:00 ready L1\n")
    expect run_command("replay layout.json day.log")
      == failure("line 1: expected YYYY-MM-DD HH:MM and a report")
    write_file("day.log", "2027-01-08 07:00 delay D1 0\n2027-01-08 06:59 delay D1 0\n")
    expect run_command("replay layout.json day.log")
      == failure("line 2: it's earlier than the line before")
  })
}

test "a replay that stops has printed all that came before" with scenarios {
  with_tool(() => {
    write_file("day.log", dated("06:00 basket B1 P1 900\n05:59 basket B2 P1 800"))
    expect run_command("replay layout.json day.log") == CommandResult {
      ..failure("line 2: it's earlier than the line before"),
      stdout: dated("06:00  LOAD B1 into T1 for L1, of plot P1"),
    }
  })
}

test "a bad layout is reported" with scenarios {
  with_tool(() => {
    write_file("layout.json", json.encode(brief_layout(dryers: ["D1", "D1"])))
    expect run_command("replay layout.json day.log") == failure(`"layout.json": D1 is named twice`)
    write_file("layout.json", json.encode(brief_layout(rollers: ["R1"], dryers: ["R1"])))
    expect run_command("replay layout.json day.log") == failure(`"layout.json": R1 is named twice`)
  })
}

test "the worker takes a lot from the gate to its record" with scenarios {
  with_worker(process => {
    rest_first_lot(process)
    record = finish_first_lot(process)
    expect process.stdout().contains("DRY L1 in D1")
    expect record.timings.map(timing => timing.minutes) == [0, 2, 2, 0, 2, 3, 2]
    expect record.deviations.is_empty() and record.weights.lost_grams == 7_700
  })
}
