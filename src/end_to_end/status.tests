// What `status` shows of a worker's folder.
import server/scenarios { run_command }
import ../main {
  failure, finish_first_lot, rest_first_lot, start_worker, status_lines, tell, with_worker,
}

test "the status can be read whether or not the worker is running" with scenarios {
  with_worker(process => {
    tell("basket B1 P1 10000")
    running = run_command("status f")
    expect running.stdout.contains(
      "P1        10,000       0   10,000         0          0         0"
    )
    process.signal(:kill)
    expect run_command("status f") == running
    expect run_command("status g") == failure("no worker has run in that folder")
  })
}

test "the status counts a lot that has just finished once, before and after a restart"
    with scenarios {
  with_worker(process => {
    rest_first_lot(process)
    _ = finish_first_lot(process)
    process.signal(:kill)
    if each(false, true) { _ = start_worker() }
    expect status_lines()[2..] == [
      "There are no lots in the factory.",
      "",
      "Plot  Received g  Queued  In lots  Finished  Discarded  Tea made",
      "P1        10,000       0        0    10,000          0     2,300",
    ]
  })
}
