// How stations' reports reach the worker, and how they're answered.
import net
import tasks
import server/scenarios { CommandResult, run_command, start_command }
import ../main { news_from, status_lines, tell, with_worker }

test "stations that send at once are all answered, and each basket is taken once" with scenarios {
  with_worker(process => {
    _silent = start_command("send f")
    baskets = List.filled_by(12, index => "basket B{index} P{index % 3} 1000\n").join("")
    answers = tasks.map_index(4, _ => run_command("send f", input: baskets).stdout).join("")
    expect answers.count("ok\n") == 12 and answers.count("is already here\n") == 36
    for index in 0..12 { expect process.stdout().count("LOAD B{index} into") == 1 }
  })
}

test "a refused report has its own exit code, and doesn't stop the ones after it" with scenarios {
  with_worker(_ => {
    expect run_command("send f", input: "weight T1 5\n\nbasket B1 P1 5\n")
      == CommandResult { exit_code: 3, stdout: "refused: T1 is empty\nok\n" }
  })
}

test "a station that dies halfway through a weight has sent no basket" with scenarios {
  with_worker(process => {
    expect run_command("send f", input: "basket B1 P1 14").exit_code == 3
    expect process.stdout() == ""
    tell("basket B1 P1 14000")
  })
}

test "wherever a station's input is cut off, just its whole lines are taken" with scenarios {
  input = "\u{feff}basket B1 P1 120\r\n\nbasket B2 P1 340\n".bytes
  sent = input[..each(3..=input.size)]
  with_worker(_ => {
    answers = run_command("send f", input: sent).stdout
    whole = [("120\r\n", 120), ("340\n", 340)].filter(((ending, _)) => sent.contains(ending))
    expect answers.count("ok\n") == whole.size

    status = status_lines()
    received = status.first_where(line => line.starts_with("P1"))?.words().get(1) else "0"
    expect received == "{whole.sum(((_, grams)) => grams)}"
  })
}

test "a station that hangs up without reading has all ten of its baskets taken" with scenarios {
  with_worker(process => {
    scenarios.main_host().run_function(() => {
      station = net.connect_at("f/socket")
      station.add(List.filled_by(10, index => "basket B{index} P1 1000\n").join(""))
    })

    scenarios.wait(1s)
    expect news_from(process)
      == List.filled_by(10, index => "LOAD B{index} into T1 for L1, of plot P1")
  })
}

test "an endless line ends only its own station" with scenarios {
  with_worker(_ => {
    expect run_command("send f", input: "x".repeat(5_000) + "\n").exit_code == 1
    tell("basket B1 P1 5")
  })
}
