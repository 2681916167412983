// A clock that's changed either leaves a lot's times true, or gets it marked.
import server/scenarios { run_command }
import ../main {
  finish_first_lot, record_of, rest_first_lot, start_worker, tell, wait_to_hear, with_worker,
}

test "a rest still ends if the clock is set back" with scenarios {
  with_worker(process => {
    rest_first_lot(process)
    scenarios.move_clock(-24h)
    wait_to_hear(process, "DRY L1")
    expect process.stderr().contains("the clock has gone back")

    // With the factory empty, the next lot has the system's time.
    tell("dried L1 2300")
    tell("basket B2 P1 10000")
    lines = process.stdout().lines()
    expect lines[lines.size - 1] < lines[0]
  })
}

test "time that the worker is down still counts after the clock was set back" with scenarios {
  set_back = each(15m, 1h, 100h)
  with_worker(process => {
    rest_first_lot(process, clock_change: -set_back)
    process.signal(:kill)
    scenarios.wait(20m)
    record = finish_first_lot(start_worker())
    expect record.missed_timing
    expect record.timings.map(timing => timing.minutes) == [0, 2, 2, 0, 2, 20, 2]
  })
}

test "a rest isn't cut short when a clock that was set back is put right" with scenarios {
  (set_back, is_restarted) = each((1h, false), (100h, false), (100h, true))
  with_worker(process => {
    rest_first_lot(process, clock_change: -set_back)
    if is_restarted { process.signal(:kill) }
    scenarios.move_clock(set_back)
    if is_restarted { _ = start_worker() }
    scenarios.wait(2m)
    expect run_command("send f dried L1 2300").stdout == "refused: L1 is resting, not drying\n"
    scenarios.wait(3m)
    tell("dried L1 2300")
    expect record_of("L1").timings.map(timing => timing.minutes) == [0, 2, 2, 0, 2, 3, 2]
  })
}

test "a rest that's cut short by a clock that's put forward is marked" with scenarios {
  with_worker(process => {
    rest_first_lot(process)
    scenarios.move_clock(3m)
    tell("delay R1 0")
    expect process.stdout().contains("DRY L1")
    expect process.stdout().contains("L1 is marked: the clock jumped")
    record = finish_first_lot(process)
    expect record.missed_timing and record.deviations == [:clock_jumped]
  })
}

test "a rest that's cut short by a clock that's put right while the worker is down is marked"
    with scenarios {
  with_worker(process => {
    rest_first_lot(process, clock_change: -3m)
    process.signal(:kill)
    scenarios.move_clock(3m)
    second = start_worker()
    expect second.stdout().contains("DRY L1")
    expect finish_first_lot(second).missed_timing
  })
}

test "a rest that runs over in a power cut that loses the clock's time is marked" with scenarios {
  with_worker(process => {
    rest_first_lot(process)
    scenarios.power_loss()
    scenarios.wait(5h)
    scenarios.move_clock(-100h)
    expect finish_first_lot(start_worker()).missed_timing
  })
}

// This leaves out the change that no worker could see: one that's made while it's down, to a clock
// that was right, and that leaves the clock past the last save.
test "whatever the clock does, a lot is marked unless its rest was really kept" with scenarios {
  change = each(0m, -100h, -3m, -1m, 1m, 3m)
  time_down: Duration? = each(none, some(0m), some(20m))
  later_change = each(0m, -change, -200h)
  with_worker(first => {
    rest_first_lot(first)
    rolled_at = Clock.monotonic()
    scenarios.move_clock(change)
    tell("delay R1 0")
    if time_down is some(length) {
      first.signal(:kill)
      scenarios.wait(length)
    }

    scenarios.move_clock(later_change)
    process = if time_down is none { first } else { start_worker() }
    wait_to_hear(process, "DRY L1")
    real_minutes = (Clock.monotonic() - rolled_at + 30s) / 1m
    record = finish_first_lot(process)
    if not record.missed_timing {
      expect 3 <= real_minutes <= 4 and record.timings[5].minutes == real_minutes
    }

    // A clock that only goes back while the worker watches is no reason for a mark.
    if time_down is none and change <= 0m { expect record.deviations.is_empty() }
    if change == 0m and later_change == 0m { expect record.missed_timing == (real_minutes > 4) }
  })
}

test "a finish that's repeated after a restart isn't dated by a clock that was set back"
    with scenarios {
  with_worker(process => {
    rest_first_lot(process, clock_change: -1h)
    _ = finish_first_lot(process)
    process.signal(:kill)
    expect start_worker().stdout().lines().last() == process.stdout().lines().last()
  })
}
