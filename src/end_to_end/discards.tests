// Throwing out a queued basket or a whole lot.
import server/scenarios { read_file, run_command, write_file }
import ../main {
  brief_layout, expect_replay, failure, fill_troughs_and_queue_one, news_from, record_text_of,
  roll_first_lot, saved_state, start_worker, status_lines, tell, with_worker,
}

test "a rejected basket is announced, and counted as discarded" with scenarios {
  with_worker(process => {
    fill_troughs_and_queue_one(12_000)
    tell("reject B5")
    expect process.stdout().ends_with("  B5 is rejected: 12,000 g of leaf\n")
    expect status_lines().last()
      == "P5        12,000       0        0         0     12,000         0"
  })
}

test "a discarded lot frees its roller and its bookings at once" with scenarios {
  layout = brief_layout(troughs: ["T1", "T2"])
  log = """
    06:00 basket B1 P1 40000
    06:00 basket B2 P2 30000
    06:30 ready L1
    06:30 ready L2
    06:40 discard L1 oil-leak
    06:41 rolled L1
    07:10 rolled L2
    09:15 delay D1 30
    09:16 discard L2 burnt
    09:17 dried L2 7000
    """

  output = """
    06:00  LOAD B1 into T1 for L1, of plot P1
    06:00  LOAD B2 into T2 for L2, of plot P2
    06:10  L1 is withering in T1
    06:10  L1 is booked: R1 at Fri 06:50, then D1 at Fri 09:20
    06:10  L2 is withering in T2
    06:10  L2 is booked: R1 at Fri 07:20, then D1 at Fri 09:50
    06:30  ROLL L1 from T1 on R1 at Fri 06:30, for D1 at Fri 09:00
    06:30  L1 is marked: called ready by hand
    06:30  L2 is ready in T2
    06:30  L2 is marked: called ready by hand
    06:30  L2 is rebooked: R1 at Fri 07:00, then D1 at Fri 09:30
    06:40  L1 is discarded for oil-leak: 40,000 g of leaf
    06:40  ROLL L2 from T2 on R1 at Fri 06:40, for D1 at Fri 09:10
    06:41  line 6 is refused: L1 isn't in the factory
    07:10  L2 is resting from Fri 07:10
    09:10  DRY L2 in D1 at Fri 09:10
    09:16  L2 is discarded for burnt: 30,000 g of leaf
    09:17  line 10 is refused: L2 isn't in the factory
    """

  expect_replay(log, output, layout)
}

test "a dryer's delay stands when its lot is discarded" with scenarios {
  layout = brief_layout(troughs: ["T1", "T2"])
  log = """
    06:00 basket B1 P1 40000
    06:00 basket B2 P2 30000
    06:30 ready L1
    06:30 ready L2
    07:00 rolled L1
    07:30 rolled L2
    09:10 delay D1 60
    09:15 discard L1 burnt
    09:50 delay D1 0
    10:15 dried L2 7000
    """

  output = """
    06:00  LOAD B1 into T1 for L1, of plot P1
    06:00  LOAD B2 into T2 for L2, of plot P2
    06:10  L1 is withering in T1
    06:10  L1 is booked: R1 at Fri 06:50, then D1 at Fri 09:20
    06:10  L2 is withering in T2
    06:10  L2 is booked: R1 at Fri 07:20, then D1 at Fri 09:50
    06:30  ROLL L1 from T1 on R1 at Fri 06:30, for D1 at Fri 09:00
    06:30  L1 is marked: called ready by hand
    06:30  L2 is ready in T2
    06:30  L2 is marked: called ready by hand
    06:30  L2 is rebooked: R1 at Fri 07:00, then D1 at Fri 09:30
    07:00  L1 is resting from Fri 07:00
    07:00  ROLL L2 from T2 on R1 at Fri 07:00, for D1 at Fri 09:30
    07:30  L2 is resting from Fri 07:30
    09:00  DRY L1 in D1 at Fri 09:00
    09:10  L2 is rebooked: D1 at Fri 10:10
    09:15  L1 is discarded for burnt: 40,000 g of leaf
    09:41  L2 is marked: resting for over 2h10m
    09:50  DRY L2 in D1 at Fri 09:50
    10:15  L2 is finished: 30,000 g of leaf made 7,000 g
    """

  expect_replay(log, output, layout)
}

test "a discarded lot has its record, is counted once, and gets no order after a restart"
    with scenarios {
  with_worker(process => {
    roll_first_lot(process)
    backup = saved_state()
    tell("discard L1 mould")
    filed = record_text_of("L1")
    expect filed.contains(`"outcome": "discarded"`) and filed.contains(`"reason": "mould"`)

    process.signal(:kill)
    scenarios.wait(5m)
    second = start_worker()
    scenarios.wait(10m)
    expect news_from(second) == ["L1 is discarded for mould: 10,000 g of leaf"]
    expect read_file("f/records/L1.json") == filed
    expect status_lines().last()
      == "P1        10,000       0        0         0     10,000         0"

    second.signal(:kill)
    write_file("f/state", backup)
    expect run_command("run f") == failure("the saved state is older than the record of L1")
  })
}
