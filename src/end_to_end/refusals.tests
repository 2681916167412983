// Reports that are malformed, or that don't fit what's in the factory.
import server/scenarios
import ../main { brief_layout, expect_replay }

test "a report for the wrong basket, place or stage is refused, and says why" with scenarios {
  layout = brief_layout(troughs: ["T1", "T2"])
  log = """
    06:00 basket B1 P1 10000
    06:01 basket B1 P2 9000
    06:02 weight T1 9000
    06:03 weight T2 9000
    06:04 weight T9 9000
    06:05 delay T1 10
    06:06 ready L1
    06:11 rolled L1
    """

  output = """
    06:00  LOAD B1 into T1 for L1, of plot P1
    06:01  line 2 is refused: basket B1 is already here
    06:02  line 3 is refused: T1 is still filling
    06:03  line 4 is refused: T2 is empty
    06:04  line 5 is refused: there's no trough T9
    06:05  line 6 is refused: there's no roller or dryer T1
    06:06  line 7 is refused: L1 is filling, not withering
    06:10  L1 is withering in T1
    06:10  L1 is booked: R1 at Fri 06:50, then D1 at Fri 09:20
    06:11  line 8 is refused: L1 is withering, not rolling
    """

  expect_replay(log, output, layout)
}

test "a malformed report is refused by its line's number, which counts comments and blanks"
    with scenarios {
  log = """
    # The gate's slips.

    06:00 basket B1 P1
    06:01 basket B1 P1! 900
    06:02 basket B1 P1 1.5
    06:03 ready 1
    06:04 delay D1 -5
    06:05 basket B1 P1 900
    """

  output = """
    06:00  line 3 is refused: expected basket TICKET PLOT GRAMS, weight TROUGH GRAMS, ready LOT, rolled LOT, dried LOT GRAMS, delay MACHINE MINUTES, correct TICKET GRAMS, relabel TICKET PLOT, withdraw TICKET, reject TICKET or discard LOT REASON
    06:01  line 4 is refused: a name is letters, digits, '-', '_', '.' and '/'
    06:02  line 5 is refused: grams are a whole number from 1 to 1000000000
    06:03  line 6 is refused: a lot is L and its number, such as L7
    06:04  line 7 is refused: minutes are a whole number from 0 to 1000000
    06:05  LOAD B1 into T1 for L1, of plot P1
    """

  expect_replay(log, output)
}
