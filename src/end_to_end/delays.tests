// Rollers and dryers that are late, delayed or overdue.
import server/scenarios
import ../layout { Recipe }
import ../main { brief_layout, brief_recipe, expect_replay }

test "a late roller's lot keeps its turn, so dryers go in the order that rests end" with scenarios {
  layout = brief_layout(troughs: ["T1", "T2"], rollers: ["R1", "R2"])
  log = """
    06:00 basket B1 P1 40000
    06:00 basket B2 P2 40000
    06:29 weight T1 22000
    06:29 weight T2 22000
    06:30 weight T1 22000
    06:30 weight T2 22000
    07:00 delay R1 20
    07:20 rolled L1
    07:25 rolled L2
    09:45 dried L1 9100
    10:10 dried L2 9000
    """

  output = """
    06:00  LOAD B1 into T1 for L1, of plot P1
    06:00  LOAD B2 into T2 for L2, of plot P2
    06:10  L1 is withering in T1
    06:10  L1 is booked: R1 at Fri 06:50, then D1 at Fri 09:20
    06:10  L2 is withering in T2
    06:10  L2 is booked: R2 at Fri 07:15, then D1 at Fri 09:45
    06:30  ROLL L1 from T1 on R1 at Fri 06:30, for D1 at Fri 09:00
    06:30  L2 is ready in T2
    06:30  L2 is rebooked: R2 at Fri 06:55, then D1 at Fri 09:25
    06:55  ROLL L2 from T2 on R2 at Fri 06:55, for D1 at Fri 09:25
    07:00  L1 is rebooked: D1 at Fri 09:20
    07:00  L2 is rebooked: D1 at Fri 09:45
    07:11  L1 is marked: rolling for over 40m
    07:20  L1 is resting from Fri 07:20
    07:25  L2 is resting from Fri 07:25
    09:20  DRY L1 in D1 at Fri 09:20
    09:36  L2 is marked: resting for over 2h10m
    09:45  L1 is finished: 40,000 g of leaf made 9,100 g
    09:45  DRY L2 in D1 at Fri 09:45
    10:10  L2 is finished: 40,000 g of leaf made 9,000 g
    """

  expect_replay(log, output, layout)
}

test "lifting a stuck dryer's delay makes it overdue at once, and rolls nothing" with scenarios {
  recipe = Recipe { ..brief_recipe, wither_max_minutes: 480 }
  layout = brief_layout(troughs: ["T1", "T2"], recipe: recipe)
  log = """
    06:00 basket B1 P1 10000
    06:00 basket B2 P2 10000
    06:30 ready L1
    07:00 rolled L1
    07:55 weight T2 7000
    09:30 delay D1 600
    09:40 ready L2
    09:50 delay D1 0
    09:52 delay D1 0
    09:54 dried L1 2200
    """

  output = """
    06:00  LOAD B1 into T1 for L1, of plot P1
    06:00  LOAD B2 into T2 for L2, of plot P2
    06:10  L1 is withering in T1
    06:10  L1 is booked: R1 at Fri 10:20, then D1 at Fri 12:50
    06:10  L2 is withering in T2
    06:10  L2 is booked: R1 at Fri 10:50, then D1 at Fri 13:20
    06:30  ROLL L1 from T1 on R1 at Fri 06:30, for D1 at Fri 09:00
    06:30  L1 is marked: called ready by hand
    06:30  L2 is rebooked: R1 at Fri 10:20, then D1 at Fri 12:50
    07:00  L1 is resting from Fri 07:00
    09:00  DRY L1 in D1 at Fri 09:00
    09:26  D1 is overdue, and has to report its lot or a delay
    09:30  L2 is rebooked: R1 at Fri 17:00, then D1 at Fri 19:30
    09:36  L1 is marked: drying for over 35m
    09:40  L2 is ready in T2
    09:40  L2 is marked: called ready by hand
    09:50  D1 is overdue, and has to report its lot or a delay
    09:50  L2 is rebooked: R1 at Fri 09:51, then D1 at Fri 12:21
    09:54  L1 is finished: 10,000 g of leaf made 2,200 g
    09:54  ROLL L2 from T2 on R1 at Fri 09:54, for D1 at Fri 12:24
    09:54  L2 is marked: withered to 7,000 g, not 5,500 g
    """

  expect_replay(log, output, layout)
}

test "lifting a delay that a stuck dryer doesn't have does nothing" with scenarios {
  log = """
    06:00 basket B1 P1 10000
    06:30 ready L1
    07:00 rolled L1
    08:30 basket B2 P2 10000
    09:27 ready L2
    09:28 delay D1 0
    09:30 dried L1 2200
    """

  output = """
    06:00  LOAD B1 into T1 for L1, of plot P1
    06:10  L1 is withering in T1
    06:10  L1 is booked: R1 at Fri 06:50, then D1 at Fri 09:20
    06:30  ROLL L1 from T1 on R1 at Fri 06:30, for D1 at Fri 09:00
    06:30  L1 is marked: called ready by hand
    07:00  L1 is resting from Fri 07:00
    08:30  LOAD B2 into T1 for L2, of plot P2
    08:40  L2 is withering in T1
    08:40  L2 is booked: R1 at Fri 09:20, then D1 at Fri 11:50
    09:00  DRY L1 in D1 at Fri 09:00
    09:26  D1 is overdue, and has to report its lot or a delay
    09:27  L2 is ready in T1
    09:27  L2 is marked: called ready by hand
    09:27  L2 is rebooked: R1 at Fri 09:28, then D1 at Fri 11:58
    09:30  L1 is finished: 10,000 g of leaf made 2,200 g
    09:30  ROLL L2 from T1 on R1 at Fri 09:30, for D1 at Fri 12:00
    """

  expect_replay(log, output)
}

test "rolled leaf follows the dryer that's free first, and isn't moved back for nothing"
    with scenarios {
  layout = brief_layout(dryers: ["D1", "D2"])
  log = """
    06:00 basket B1 P1 10000
    06:29 weight T1 5500
    06:30 weight T1 5500
    06:40 delay D1 6000
    06:45 delay D2 5000
    06:50 delay D2 0
    06:55 delay D1 0
    07:00 rolled L1
    09:25 dried L1 2200
    """

  output = """
    06:00  LOAD B1 into T1 for L1, of plot P1
    06:10  L1 is withering in T1
    06:10  L1 is booked: R1 at Fri 06:50, then D1 at Fri 09:20
    06:30  ROLL L1 from T1 on R1 at Fri 06:30, for D1 at Fri 09:00
    06:40  L1 is rebooked: D2 at Fri 09:00
    06:45  L1 is rebooked: D2 at 2027-01-11 18:05
    06:50  L1 is rebooked: D2 at Fri 09:00
    07:00  L1 is resting from Fri 07:00
    09:00  DRY L1 in D2 at Fri 09:00
    09:25  L1 is finished: 10,000 g of leaf made 2,200 g
    """

  expect_replay(log, output, layout)
}

test "an older lot's order into a late dryer is printed before the finish that freed it"
    with scenarios {
  recipe = Recipe { ..brief_recipe, wither_max_minutes: 100 }
  layout = brief_layout(troughs: ["T1", "T2", "T3"], recipe: recipe)
  log = """
    06:00 basket B1 P1 10000
    06:00 basket B2 P2 10000
    06:00 basket B3 P3 10000
    06:30 ready L2
    07:00 rolled L2
    07:00 ready L1
    07:30 rolled L1
    07:30 ready L3
    08:00 rolled L3
    09:40 dried L2 2200
    """

  output = """
    06:00  LOAD B1 into T1 for L1, of plot P1
    06:00  LOAD B2 into T2 for L2, of plot P2
    06:00  LOAD B3 into T3 for L3, of plot P3
    06:10  L1 is withering in T1
    06:10  L1 is booked: R1 at Fri 07:10, then D1 at Fri 09:40
    06:10  L2 is withering in T2
    06:10  L2 is booked: R1 at Fri 07:40, then D1 at Fri 10:10
    06:10  L3 is withering in T3
    06:10  L3 is booked: R1 at Fri 08:10, then D1 at Fri 10:40
    06:30  ROLL L2 from T2 on R1 at Fri 06:30, for D1 at Fri 09:00
    06:30  L2 is marked: called ready by hand
    06:30  L3 is rebooked: R1 at Fri 07:40, then D1 at Fri 10:10
    07:00  L2 is resting from Fri 07:00
    07:00  ROLL L1 from T1 on R1 at Fri 07:00, for D1 at Fri 09:30
    07:00  L1 is marked: called ready by hand
    07:30  L1 is resting from Fri 07:30
    07:30  ROLL L3 from T3 on R1 at Fri 07:30, for D1 at Fri 10:00
    07:30  L3 is marked: called ready by hand
    08:00  L3 is resting from Fri 08:00
    09:00  DRY L2 in D1 at Fri 09:00
    09:26  D1 is overdue, and has to report its lot or a delay
    09:34  L1 is rebooked: D1 at Fri 09:35
    09:36  L2 is marked: drying for over 35m
    09:39  L1 is rebooked: D1 at Fri 09:40
    09:39  L3 is rebooked: D1 at Fri 10:05
    09:40  DRY L1 in D1 at Fri 09:40
    09:40  L2 is finished: 10,000 g of leaf made 2,200 g
    """

  expect_replay(log, output, layout)
}
