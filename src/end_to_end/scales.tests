// What follows when a trough's scale stalls or falls silent.
import server/scenarios
import ../layout { Recipe }
import ../main { brief_layout, brief_recipe, expect_replay }

test "a dead scale is announced once, and its lot is rebooked no more" with scenarios {
  log = """
    06:00 basket B1 P1 10000
    06:20 weight T1 9000
    12:00 ready L1
    """

  output = """
    06:00  LOAD B1 into T1 for L1, of plot P1
    06:10  L1 is withering in T1
    06:10  L1 is booked: R1 at Fri 06:50, then D1 at Fri 09:20
    07:11  L1 is marked: withering for over 1h00m
    07:19  L1 is rebooked: R1 at Fri 07:20, then D1 at Fri 09:50
    07:49  L1 is rebooked: R1 at Fri 07:50, then D1 at Fri 10:20
    08:19  L1 is rebooked: R1 at Fri 08:20, then D1 at Fri 10:50
    08:21  L1 has had no reading for over 2h00m: check T1's scale, or call it ready
    12:00  ROLL L1 from T1 on R1 at Fri 12:00, for D1 at Fri 14:30
    12:00  L1 is marked: called ready by hand
    12:00  L1 is marked: withered to 9,000 g, not 5,500 g
    """

  expect_replay(log, output)
}

test "a refused reading doesn't put off a silence, and each silence is announced" with scenarios {
  recipe = Recipe { ..brief_recipe, wither_min_minutes: 240, wither_max_minutes: 600 }
  layout = brief_layout(recipe: recipe)
  log = """
    06:00 basket B1 P1 10000
    07:50 weight T1 100
    08:20 weight T1 7000
    10:20 weight T1 6000
    12:30 discard L1 mould
    """

  output = """
    06:00  LOAD B1 into T1 for L1, of plot P1
    06:10  L1 is withering in T1
    06:10  L1 is booked: R1 at Fri 13:10, then D1 at Fri 15:40
    07:50  line 2 is refused: 10,000 g of leaf can't weigh 100 g: check the scale
    08:11  L1 has had no reading for over 2h00m: check T1's scale, or call it ready
    10:20  L1 is rebooked: R1 at Fri 11:32, then D1 at Fri 14:02
    12:01  L1 is rebooked: R1 at Fri 12:02, then D1 at Fri 14:32
    12:21  L1 has had no reading for over 2h00m: check T1's scale, or call it ready
    12:30  L1 is discarded for mould: 10,000 g of leaf
    """

  expect_replay(log, output, layout)
}

test "a lot that stops losing weight loses its booking, and gets one when it loses more"
    with scenarios {
  layout = brief_layout(recipe: Recipe { ..brief_recipe, wither_max_minutes: 240 })
  log = """
    06:00 basket B1 P1 10000
    06:20 weight T1 9000
    06:50 weight T1 9000
    07:20 weight T1 6000
    07:21 ready L1
    """

  output = """
    06:00  LOAD B1 into T1 for L1, of plot P1
    06:10  L1 is withering in T1
    06:10  L1 is booked: R1 at Fri 08:20, then D1 at Fri 10:50
    06:50  L1 has lost its booking, since it isn't losing weight
    07:20  L1 is booked: R1 at Fri 07:45, then D1 at Fri 10:15
    07:21  ROLL L1 from T1 on R1 at Fri 07:21, for D1 at Fri 09:51
    07:21  L1 is marked: called ready by hand
    07:21  L1 is marked: withered to 6,000 g, not 5,500 g
    """

  expect_replay(log, output, layout)
}
