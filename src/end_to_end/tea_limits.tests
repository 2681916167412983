// How much tea a lot can be reported to have made.
import server/scenarios { CommandResult, read_file, run_command }
import ../layout { Recipe }
import ../main {
  expect_replay, quick_layout, quick_recipe, record_of, roll_first_lot, start_worker, tell,
  wait_to_hear, with_worker, write_layout,
}

test "tea that outweighs its withered leaf is refused, and the lot stays in its dryer"
    with scenarios {
  log = """
    06:00 basket B1 P1 40000
    06:29 weight T1 22000
    06:30 weight T1 22000
    07:00 rolled L1
    09:25 dried L1 39000
    09:26 dried L1 9000
    """

  output = """
    06:00  LOAD B1 into T1 for L1, of plot P1
    06:10  L1 is withering in T1
    06:10  L1 is booked: R1 at Fri 06:50, then D1 at Fri 09:20
    06:30  ROLL L1 from T1 on R1 at Fri 06:30, for D1 at Fri 09:00
    07:00  L1 is resting from Fri 07:00
    09:00  DRY L1 in D1 at Fri 09:00
    09:25  line 5 is refused: L1 can't make over 22,000 g of tea: check the weight
    09:26  D1 is overdue, and has to report its lot or a delay
    09:26  L1 is finished: 40,000 g of leaf made 9,000 g
    """

  expect_replay(log, output)
}

test "a lot that was rolled wet can make as much tea as its last reading" with scenarios {
  log = """
    06:00 basket B1 P1 40000
    06:20 weight T1 33000
    06:29 weight T1 30000
    06:30 ready L1
    07:00 rolled L1
    09:25 dried L1 30001
    09:26 dried L1 30000
    """

  output = """
    06:00  LOAD B1 into T1 for L1, of plot P1
    06:10  L1 is withering in T1
    06:10  L1 is booked: R1 at Fri 06:50, then D1 at Fri 09:20
    06:30  ROLL L1 from T1 on R1 at Fri 06:30, for D1 at Fri 09:00
    06:30  L1 is marked: called ready by hand
    06:30  L1 is marked: withered to 30,000 g, not 22,000 g
    07:00  L1 is resting from Fri 07:00
    09:00  DRY L1 in D1 at Fri 09:00
    09:25  line 6 is refused: L1 can't make over 30,000 g of tea: check the weight
    09:26  D1 is overdue, and has to report its lot or a delay
    09:26  L1 is finished: 40,000 g of leaf made 30,000 g
    """

  expect_replay(log, output)
}

test "a scale that read too low doesn't keep a true weight of tea out" with scenarios {
  log = """
    06:00 basket B1 P1 40000
    06:29 weight T1 9000
    06:30 weight T1 9000
    07:00 rolled L1
    09:25 dried L1 22001
    09:26 dried L1 9400
    """

  output = """
    06:00  LOAD B1 into T1 for L1, of plot P1
    06:10  L1 is withering in T1
    06:10  L1 is booked: R1 at Fri 06:50, then D1 at Fri 09:20
    06:30  ROLL L1 from T1 on R1 at Fri 06:30, for D1 at Fri 09:00
    06:30  L1 is marked: withered to 9,000 g, not 22,000 g
    07:00  L1 is resting from Fri 07:00
    09:00  DRY L1 in D1 at Fri 09:00
    09:25  line 5 is refused: L1 can't make over 22,000 g of tea: check the weight
    09:26  D1 is overdue, and has to report its lot or a delay
    09:26  L1 is finished: 40,000 g of leaf made 9,400 g
    """

  expect_replay(log, output)
}

test "with no reading, a lot can make its target weight, rounded up" with scenarios {
  log = """
    06:00 basket B1 P1 10001
    06:30 ready L1
    07:00 rolled L1
    09:25 dried L1 10002
    09:26 dried L1 5502
    09:27 dried L1 5501
    """

  output = """
    06:00  LOAD B1 into T1 for L1, of plot P1
    06:10  L1 is withering in T1
    06:10  L1 is booked: R1 at Fri 06:50, then D1 at Fri 09:20
    06:30  ROLL L1 from T1 on R1 at Fri 06:30, for D1 at Fri 09:00
    06:30  L1 is marked: called ready by hand
    07:00  L1 is resting from Fri 07:00
    09:00  DRY L1 in D1 at Fri 09:00
    09:25  line 4 is refused: L1 was only 10,001 g when it was fresh
    09:26  D1 is overdue, and has to report its lot or a delay
    09:26  line 5 is refused: L1 can't make over 5,501 g of tea: check the weight
    09:27  L1 is finished: 10,001 g of leaf made 5,501 g
    """

  expect_replay(log, output)
}

test "a reading over the fresh weight doesn't let more tea than that in" with scenarios {
  log = """
    06:00 basket B1 P1 40000
    06:29 weight T1 42000
    06:30 ready L1
    07:00 rolled L1
    09:25 dried L1 40001
    09:26 dried L1 40000
    """

  output = """
    06:00  LOAD B1 into T1 for L1, of plot P1
    06:10  L1 is withering in T1
    06:10  L1 is booked: R1 at Fri 06:50, then D1 at Fri 09:20
    06:30  ROLL L1 from T1 on R1 at Fri 06:30, for D1 at Fri 09:00
    06:30  L1 is marked: called ready by hand
    06:30  L1 is marked: withered to 42,000 g, not 22,000 g
    07:00  L1 is resting from Fri 07:00
    09:00  DRY L1 in D1 at Fri 09:00
    09:25  line 5 is refused: L1 was only 40,000 g when it was fresh
    09:26  D1 is overdue, and has to report its lot or a delay
    09:26  L1 is finished: 40,000 g of leaf made 40,000 g
    """

  expect_replay(log, output)
}

test "a lot's own recipe limits its tea, and a refused weight reaches no record" with scenarios {
  percent = each(30, 95)
  with_worker(process => {
    roll_first_lot(process)
    process.signal(:kill)
    write_layout(quick_layout(recipe: Recipe { ..quick_recipe, wither_percent: percent }))
    second = start_worker()
    tell("rolled L1")
    wait_to_hear(second, "DRY L1")
    expect run_command("send f dried L1 5501") == CommandResult {
      exit_code: 3,
      stdout: "refused: L1 can't make over 5,500 g of tea: check the weight\n",
    }

    expect read_file("f/records/L1.json") is none
    tell("dried L1 5500")
    expect record_of("L1").weights.made_grams == 5_500
  })
}

test "tea with a dropped digit is refused, and the lot stays in its dryer" with scenarios {
  log = """
    06:00 basket B1 P1 40000
    06:29 weight T1 22000
    06:30 weight T1 22000
    07:00 rolled L1
    09:25 dried L1 900
    09:25 dried L1 9000
    """

  output = """
    06:00  LOAD B1 into T1 for L1, of plot P1
    06:10  L1 is withering in T1
    06:10  L1 is booked: R1 at Fri 06:50, then D1 at Fri 09:20
    06:30  ROLL L1 from T1 on R1 at Fri 06:30, for D1 at Fri 09:00
    07:00  L1 is resting from Fri 07:00
    09:00  DRY L1 in D1 at Fri 09:00
    09:25  line 5 is refused: L1 can't make under 2,000 g of tea: check the weight, or discard it
    09:25  L1 is finished: 40,000 g of leaf made 9,000 g
    """

  expect_replay(log, output)
}

test "the least tea follows the corrected weight, rounded up" with scenarios {
  log = """
    06:00 basket B1 P1 40000
    06:29 weight T1 22000
    06:30 weight T1 22000
    07:00 rolled L1
    09:20 correct B1 40001
    09:24 dried L1 2000
    09:25 dried L1 2001
    """

  output = """
    06:00  LOAD B1 into T1 for L1, of plot P1
    06:10  L1 is withering in T1
    06:10  L1 is booked: R1 at Fri 06:50, then D1 at Fri 09:20
    06:30  ROLL L1 from T1 on R1 at Fri 06:30, for D1 at Fri 09:00
    07:00  L1 is resting from Fri 07:00
    09:00  DRY L1 in D1 at Fri 09:00
    09:20  B1 is corrected from 40,000 g to 40,001 g
    09:24  line 6 is refused: L1 can't make under 2,001 g of tea: check the weight, or discard it
    09:25  L1 is finished: 40,001 g of leaf made 2,001 g
    """

  expect_replay(log, output)
}
