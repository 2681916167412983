// A worker takes over from one that saved version 1 of the state, just as a lot had ended. That
// worker also wrote the records and printed the statuses that are expected here.
import server/scenarios { HostProcess, run_command, write_file }
import ../main { news_from, record_of, record_text_of, start_worker, tell, with_worker }

const finished_state: [u8] = embed "../golden/finished.state"
const finished_record: [u8] = embed "../golden/finished.json"
const finished_status = """
  As of 2027-01-08 22:21

  Lot  Plot  Trough  Stage      Since      Weight  Ready      Roller           Dryer            Marks
  L2   P2    T2      withering  Fri 22:20          Sat 08:20  R1 at Sat 08:20  D1 at Sat 08:22
  L3   P4    T1      withering  Fri 22:21          Sat 08:21  R1 at Sat 08:21  D1 at Sat 08:23

  Plot  Received g  Queued  In lots  Finished  Discarded  Tea made
  P1        10,000       0        0    10,000          0     2,300
  P2        14,000       0   14,000         0          0         0
  P3         5,000   5,000        0         0          0         0
  P4         4,000       0    4,000         0          0         0
  P5             0       0        0         0          0         0
  P6         6,000   6,000        0         0          0         0
  P7             0       0        0         0          0         0
  """

const discarded_state: [u8] = embed "../golden/discarded.state"
const discarded_record: [u8] = embed "../golden/discarded.json"
const discarded_status = """
  As of 2027-01-08 22:21

  Lot  Plot  Trough  Stage      Since      Weight  Ready      Roller           Dryer            Marks
  L3   P4    T1      withering  Fri 22:21          Sat 08:21  R1 at Sat 08:21  D1 at Sat 08:23
  L4   P3    T2      filling    Fri 22:21

  Plot  Received g  Queued  In lots  Finished  Discarded  Tea made
  P1        10,000       0        0    10,000          0     2,300
  P2        14,000       0        0         0     14,000         0
  P3         5,000       0    5,000         0          0         0
  P4         4,000       0    4,000         0          0         0
  P5             0       0        0         0          0         0
  P6         6,000   6,000        0         0          0         0
  P7             0       0        0         0          0         0
  """

fn with_old_state(state: [u8], status: Str, scene: fn(HostProcess)) {
  with_worker(first => {
    first.signal(:kill)
    write_file("f/state", state)
    expect run_command("status f").stdout == "{status}\n"
    scene(start_worker())
  })
}

test "an old state's finished lot is counted once, announced again and filed" with scenarios {
  with_old_state(finished_state, finished_status, process => {
    expect news_from(process)[0] == "L1 is finished: 10,000 g of leaf made 2,300 g"
    expect record_text_of("L1").bytes == finished_record
  })
}

test "an old state's discarded lot is counted once, announced again and filed" with scenarios {
  with_old_state(discarded_state, discarded_status, process => {
    expect news_from(process)[0] == "L2 is discarded for mould: 14,000 g of leaf"
    expect record_text_of("L2").bytes == discarded_record
  })
}

test "an old state's changes to a queued basket reach just that basket's record" with scenarios {
  with_old_state(finished_state, finished_status, _ => {
    for lot in ["L4", "L5"] { tell("discard {lot} mould") }
    expect record_of("L4").corrections.map(correction => correction.ticket) == ["B5", "B5"]
    expect record_of("L5").corrections.is_empty()
  })
}
