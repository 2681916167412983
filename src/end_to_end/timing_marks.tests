// The marks for a stage that's too short or too long.
import server/scenarios
import ../main { expect_replay }

test "a short stage is marked as it ends, and a long one as it runs over" with scenarios {
  log = """
    06:00 basket B1 P1 10000
    06:15 ready L1
    06:34 rolled L1
    08:48 dried L1 2200
    08:50 basket B1 P1 10000
    09:20 ready L2
    10:05 rolled L2
    """

  output = """
    06:00  LOAD B1 into T1 for L1, of plot P1
    06:10  L1 is withering in T1
    06:10  L1 is booked: R1 at Fri 06:50, then D1 at Fri 09:20
    06:15  ROLL L1 from T1 on R1 at Fri 06:15, for D1 at Fri 08:45
    06:15  L1 is marked: withering for under 20m
    06:15  L1 is marked: called ready by hand
    06:34  L1 is resting from Fri 06:34
    06:34  L1 is marked: rolling for under 20m
    06:44  L1 is rebooked: D1 at Fri 08:34
    08:34  DRY L1 in D1 at Fri 08:34
    08:48  L1 is finished: 10,000 g of leaf made 2,200 g
    08:48  L1 is marked: drying for under 15m
    08:50  LOAD B1 into T1 for L2, of plot P1
    09:00  L2 is withering in T1
    09:00  L2 is booked: R1 at Fri 09:40, then D1 at Fri 12:10
    09:20  ROLL L2 from T1 on R1 at Fri 09:20, for D1 at Fri 11:50
    09:20  L2 is marked: called ready by hand
    09:51  R1 is overdue, and has to report its lot or a delay
    10:01  L2 is marked: rolling for over 40m
    10:02  L2 is rebooked: D1 at Fri 12:03
    10:05  L2 is resting from Fri 10:05
    """

  expect_replay(log, output)
}
