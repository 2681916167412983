// Correcting a basket's weight, and withdrawing one that never came.
import json
import tasks
import server/scenarios { run_command }
import ../layout { Recipe }
import ../main {
  brief_layout, brief_recipe, expect_replay, fill_troughs_and_queue_one, news_from, record_of,
  record_text_of, send_until_answered, start_worker, status_lines, tell, with_worker,
}

test "once a basket is corrected, its true readings and its tea are taken" with scenarios {
  log = """
    06:00 basket B1 P1 1400
    06:20 weight T1 9000
    06:21 correct B1 14000
    06:21 correct B1 14000
    06:29 weight T1 7700
    06:30 weight T1 7700
    07:00 rolled L1
    09:25 dried L1 3200
    """

  output = """
    06:00  LOAD B1 into T1 for L1, of plot P1
    06:10  L1 is withering in T1
    06:10  L1 is booked: R1 at Fri 06:50, then D1 at Fri 09:20
    06:20  line 2 is refused: 1,400 g of leaf can't weigh 9,000 g: check the scale
    06:21  B1 is corrected from 1,400 g to 14,000 g
    06:30  ROLL L1 from T1 on R1 at Fri 06:30, for D1 at Fri 09:00
    07:00  L1 is resting from Fri 07:00
    09:00  DRY L1 in D1 at Fri 09:00
    09:25  L1 is finished: 14,000 g of leaf made 3,200 g
    """

  expect_replay(log, output)
}

test "a lot that a correction makes ready is ready from that minute" with scenarios {
  layout = brief_layout(recipe: Recipe { ..brief_recipe, ready_minutes: 20 })
  log = """
    06:00 basket B1 P1 20000
    06:01 basket B2 P1 10000
    06:31 weight T1 22000
    06:32 weight T1 22000
    06:33 delay R1 40
    06:45 correct B2 20000
    07:43 rolled L1
    """

  output = """
    06:00  LOAD B1 into T1 for L1, of plot P1
    06:01  LOAD B2 into T1 for L1, of plot P1
    06:10  L1 is withering in T1
    06:10  L1 is booked: R1 at Fri 06:50, then D1 at Fri 09:20
    06:45  B2 is corrected from 10,000 g to 20,000 g
    06:45  L1 is ready in T1
    06:45  L1 is rebooked: R1 at Fri 07:13, then D1 at Fri 09:43
    07:06  L1 is marked: ready for over 20m
    07:13  ROLL L1 from T1 on R1 at Fri 07:13, for D1 at Fri 09:43
    07:43  L1 is resting from Fri 07:43
    """

  expect_replay(log, output, layout)
}

test "a mistyped correction loses no readings" with scenarios {
  log = """
    06:00 basket B1 P1 40000
    06:20 weight T1 22000
    06:21 weight T1 22000
    06:22 correct B1 4000
    06:35 correct B1 40000
    """

  output = """
    06:00  LOAD B1 into T1 for L1, of plot P1
    06:10  L1 is withering in T1
    06:10  L1 is booked: R1 at Fri 06:50, then D1 at Fri 09:20
    06:22  B1 is corrected from 40,000 g to 4,000 g
    06:35  B1 is corrected from 4,000 g to 40,000 g
    06:35  ROLL L1 from T1 on R1 at Fri 06:35, for D1 at Fri 09:05
    """

  expect_replay(log, output)
}

test "a basket is corrected in the dryer, but a lot's last can't be withdrawn" with scenarios {
  log = """
    06:00 basket B1 P1 1400
    06:30 ready L1
    07:00 rolled L1
    09:24 dried L1 3200
    09:24 withdraw B1
    09:24 correct B1 14000
    09:25 dried L1 7701
    09:25 dried L1 3200
    09:26 correct B1 15000
    """

  output = """
    06:00  LOAD B1 into T1 for L1, of plot P1
    06:10  L1 is withering in T1
    06:10  L1 is booked: R1 at Fri 06:50, then D1 at Fri 09:20
    06:30  ROLL L1 from T1 on R1 at Fri 06:30, for D1 at Fri 09:00
    06:30  L1 is marked: called ready by hand
    07:00  L1 is resting from Fri 07:00
    09:00  DRY L1 in D1 at Fri 09:00
    09:24  line 4 is refused: L1 was only 1,400 g when it was fresh
    09:24  line 5 is refused: L1 has left its trough: discard it
    09:24  B1 is corrected from 1,400 g to 14,000 g
    09:25  line 7 is refused: L1 can't make over 7,700 g of tea: check the weight
    09:25  L1 is finished: 14,000 g of leaf made 3,200 g
    09:26  line 9 is refused: basket B1 isn't here
    """

  expect_replay(log, output)
}

test "a correction overloads a lot, and a withdrawal makes room in it" with scenarios {
  log = """
    06:00 basket B1 P1 30000
    06:01 basket B2 P1 2500
    06:02 basket B3 P1 20000
    06:03 correct B2 60001
    06:03 correct B9 60001
    06:04 correct B2 25000
    06:05 withdraw B3
    06:05 withdraw B3
    06:06 basket B3 P1 5000
    06:07 basket B4 P1 1
    """

  output = """
    06:00  LOAD B1 into T1 for L1, of plot P1
    06:01  LOAD B2 into T1 for L1, of plot P1
    06:02  LOAD B3 into T1 for L1, of plot P1
    06:03  line 4 is refused: a trough only holds 60,000 g
    06:03  line 5 is refused: basket B9 isn't here
    06:04  B2 is corrected from 2,500 g to 25,000 g
    06:04  L1 is marked: overloaded
    06:05  B3 is withdrawn
    06:05  line 8 is refused: basket B3 isn't here
    06:06  LOAD B3 into T1 for L1, of plot P1
    06:07  L1 is withering in T1
    06:07  L1 is booked: R1 at Fri 06:47, then D1 at Fri 09:17
    06:07  B4 of plot P1 waits for a trough
    """

  expect_replay(log, output)
}

test "a cancelled lot frees its trough, and tickets can be used again" with scenarios {
  log = """
    06:00 basket B1 P1 14000
    06:01 basket B2 P2 12000
    06:02 basket B3 P3 1100
    06:03 basket B4 P2 9000
    06:04 reject B1
    06:05 reject B2
    06:06 correct B3 11000
    06:07 withdraw B4
    06:08 withdraw B1
    06:09 basket B2 P3 12000
    06:10 discard L1 mould
    06:11 discard L2 mould
    06:12 basket B3 P1 8000
    """

  output = """
    06:00  LOAD B1 into T1 for L1, of plot P1
    06:01  B2 of plot P2 waits for a trough
    06:02  B3 of plot P3 waits for a trough
    06:03  B4 of plot P2 waits for a trough
    06:04  line 5 is refused: basket B1 is already in L1
    06:05  B2 is rejected: 12,000 g of leaf
    06:06  B3 is corrected from 1,100 g to 11,000 g
    06:07  B4 is withdrawn
    06:08  B1 is withdrawn
    06:08  L1 is cancelled
    06:08  LOAD B3 into T1 for L2, of plot P3
    06:09  LOAD B2 into T1 for L2, of plot P3
    06:10  line 11 is refused: L1 isn't in the factory
    06:11  L2 is discarded for mould: 23,000 g of leaf
    06:12  LOAD B3 into T1 for L3, of plot P1
    """

  expect_replay(log, output)
}

test "a correction that's made in the queue outlasts a restart, and isn't announced again"
    with scenarios {
  with_worker(process => {
    fill_troughs_and_queue_one(1_400)
    tell("correct B5 14000")
    process.signal(:kill)
    second = start_worker()
    tell("withdraw B1")
    expect news_from(second).last_items(3)
      == ["B1 is withdrawn", "L1 is cancelled", "LOAD B5 into T1 for L5, of plot P5"]
    expect not second.stdout().contains("corrected")

    tell("withdraw B5")
    record = json.parse(record_text_of("L5"))
    expect record.at("outcome").text() == "cancelled"
    changes = record.at("corrections").list(f: change => {
      "{change.at("ticket").text()} {change.at("old_grams").int()} {change.at("new_grams").int()}"
    })

    expect changes == ["B5 1400 14000", "B5 14000 0"]
  })
}

test "whatever fails, a change to a basket is kept, and a lot that's cut off has its record"
    with scenarios {
  with_worker(_ => {
    fill_troughs_and_queue_one(1_400)
    reports = ["correct B5 14000", "withdraw B1", "discard L5 mould"]
    accepted = simulate(() => reports.map(report => send_until_answered(report)))

    scenarios.power_loss()
    _ = start_worker()
    for index in 1..=2 {
      exit_code = run_command("send f {reports[index]}").exit_code
      expect exit_code == 3 or (exit_code == 0 and not accepted[index])
    }

    expect record_of("L1").outcome == :cancelled
    record = record_of("L5")
    changes = record.corrections.map(change => (change.old_grams, change.new_grams))
    expect changes == [(some(1_400), some(14_000))] or (changes.is_empty() and not accepted[0])
    grams = if changes.is_empty() { "1,400" } else { "14,000" }
    status = status_lines().last_items(5).map(line => line.words().list().join(" "))
    expect status[0] == "P1 0 0 0 0 0 0" and status[4] == "P5 {grams} 0 0 0 {grams} 0"
  })
}

test "stations that mend and throw out the same leaf at once change it just once" with scenarios {
  with_worker(process => {
    fill_troughs_and_queue_one(1_400)
    input = "correct B3 14000\nreject B5\nwithdraw B1\ndiscard L2 mould\n"
    answers = tasks.map_index(4, _ => run_command("send f", input: input).stdout).join("")
    expect answers.count("ok\n") == 7 and answers.count("refused: ") == 9
    for news in ["B3 is corrected", "B5 is rejected", "L1 is cancelled", "L2 is discarded"] {
      expect process.stdout().count(news) == 1
    }
  })
}
