// These tests run the real main on a simulated machine.
import server/scenarios { CommandResult, run_command, write_file }

const example_layout: [u8] = embed "../examples/layout.json"
const example_log: [u8] = embed "../examples/day.log"
const example_output: [u8] = embed "../examples/day.out"

fn with_tool(scene: fn()) {
  files: List<(Str, [u8])> = [("layout.json", example_layout), ("day.log", example_log)]
  scenarios.run(main, autostart: false, files: files, scene)
}

fn failure(message: Str) -> CommandResult {
  CommandResult { exit_code: 1, stderr: "tealots: {message}\n" }
}

test "the example day is replayed" with scenarios {
  with_tool(() => {
    expect run_command("replay layout.json day.log")
      == CommandResult { stdout: example_output.utf8_lossy() }
  })
}

test "a replay stops at a line with no time, or one that goes back" with scenarios {
  with_tool(() => {
    write_file("day.log", "2027-02-30 07:00 ready L1\n")
    expect run_command("replay layout.json day.log")
      == failure("line 1: expected YYYY-MM-DD HH:MM and a report")
    write_file("day.log", "2027-01-08 07:00 delay D1 0\n2027-01-08 06:59 delay D1 0\n")
    expect run_command("replay layout.json day.log")
      == failure("line 2: it's earlier than the line before")
  })
}

test "a bad layout is reported" with scenarios {
  with_tool(() => {
    write_file("layout.json", example_layout.replace("D2", "D1"))
    expect run_command("replay layout.json day.log") == failure(`"layout.json": D1 is named twice`)
  })
}
