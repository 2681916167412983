// What's saved outlasts any fault, and a state that's damaged or too old is turned away.
import server/scenarios { remove_file, run_command, start_command, write_file }
import ../main {
  failure, finish_first_lot, record_of, rest_first_lot, roll_first_lot, saved_state,
  send_until_answered, start_worker, status_lines, tell, wait_to_hear, with_worker,
}

test "whatever fails, an accepted report is kept, and a finished lot has its record"
    with scenarios {
  with_worker(process => {
    rest_first_lot(process)
    wait_to_hear(process, "DRY L1")
    reports = ["basket B2 P2 700", "dried L1 2300"]
    accepted = simulate(() => reports.map(report => send_until_answered(report)))

    scenarios.power_loss()
    _ = start_worker()
    for index, report in reports {
      // If it was kept, it's refused now as a repeat.
      exit_code = run_command("send f {report}").exit_code
      expect exit_code == 3 or (exit_code == 0 and not accepted[index])
    }

    expect record_of("L1").weights.made_grams == 2_300
    expect status_lines().last_items(2) == [
      "P1        10,000       0        0    10,000          0     2,300",
      "P2           700       0      700         0          0         0",
    ]
  })
}

test "a worker that can't save stops, without accepting the report or giving an order"
    with scenarios {
  with_worker(process => {
    scenarios.set_disk_fault(:full)
    answer = run_command("send f basket B1 P1 5")
    expect answer.exit_code == 1 and answer.stdout == ""
    expect process.wait_for_exit(1s) == 1 and process.stdout() == ""
  })
}

test "a worker doesn't start afresh over damaged or missing state" with scenarios {
  with_worker(process => {
    process.signal(:kill)
    write_file("f/state", "nonsense")
    expect run_command("run f") == failure("the saved state is damaged")
    remove_file("f/state")
    write_file("f/records/L1.json", "")
    expect run_command("run f") == failure("there are records, but no saved state")
  })
}

test "a worker doesn't start from a state in which one bit has changed" with scenarios {
  with_worker(process => {
    tell("basket TICKET-1 P1 10000")
    process.signal(:kill)
    write_file("f/state", saved_state().replace("TICKET-1", "TICKET-3"))
    second = start_command("run f")
    expect second.wait_for_exit(5s) == 1
    expect second.stderr() == "tealots: the saved state is damaged\n"
  })
}

test "a state is turned away whichever of its bytes is changed, and wherever it's cut"
    with scenarios {
  with_worker(process => {
    roll_first_lot(process)
    process.signal(:kill)
    good = saved_state()
    for at, byte in good {
      for rest in [concat([[byte ^ 1], good[at + 1..]]), List<u8>()] {
        write_file("f/state", concat([good[..at], rest]))
        expect run_command("status f") == failure("the saved state is damaged")
      }
    }

    write_file("f/state", good)
    expect run_command("status f").exit_code == 0
  })
}

test "a worker doesn't start from a backup that's older than a record" with scenarios {
  with_worker(process => {
    backup = saved_state()
    rest_first_lot(process)
    _ = finish_first_lot(process)
    process.signal(:kill)
    write_file("f/state", backup)
    second = start_command("run f")
    expect second.wait_for_exit(5s) == 1
    expect second.stderr() == "tealots: the saved state is older than the record of L1\n"
  })
}

test "a worker starts from any backup, unless a record has been filed since" with scenarios {
  reports = [
    "basket B1 P1 10000",
    "basket B2 P2 10000",
    "ready L2",
    "rolled L2",
    "dried L2 2300",
    "ready L1",
    "rolled L1",
    "dried L1 2400",
  ]

  stopped_after = each(4, 5, 8)
  backed_up_after = each(0..=stopped_after)
  with_worker(process => {
    var backup = saved_state(), has_filed_since = false
    for index, report in reports[..stopped_after] {
      scenarios.wait(4m)
      tell(report)
      if index < backed_up_after {
        backup = saved_state()
      } else if report.starts_with("dried") {
        has_filed_since = true
      }
    }

    process.signal(:kill)
    write_file("f/state", backup)
    write_file("f/records/L9.json.txt", "Somebody's notes aren't a record.")
    expect start_command("run f").wait_for_exit(5s) == if has_filed_since { 1 } else { none }
  })
}
