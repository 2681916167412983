// Giving a basket its true plot.
import json
import tasks
import server/scenarios { run_command }
import ../layout { Recipe }
import ../main {
  brief_layout, brief_recipe, expect_replay, record_of, record_text_of, send_until_answered,
  start_worker, status_lines, tell, with_worker,
}

const short_queue_layout = brief_layout(recipe: Recipe { ..brief_recipe, queue_minutes: 5 })

test "a queued basket that's relabelled joins its new plot's open trough" with scenarios {
  log = """
    06:00 basket B1 P1 20000
    06:01 basket B2 P7 14000
    06:03 relabel B2 P1
    06:10 weight T1 34000
    """

  output = """
    06:00  LOAD B1 into T1 for L1, of plot P1
    06:01  B2 of plot P7 waits for a trough
    06:03  B2 is relabelled from plot P7 to plot P1
    06:03  LOAD B2 into T1 for L1, of plot P1
    06:10  L1 is withering in T1
    06:10  L1 is booked: R1 at Fri 06:50, then D1 at Fri 09:20
    """

  expect_replay(log, output)
}

test "a relabelled basket keeps its arrival time and its place in the queue" with scenarios {
  log = """
    06:00 basket B1 P1 20000
    06:01 basket B2 P2 14000
    06:02 basket B3 P3 12000
    06:05 relabel B2 P4
    06:08 discard L1 mould
    """

  output = """
    06:00  LOAD B1 into T1 for L1, of plot P1
    06:01  B2 of plot P2 waits for a trough
    06:02  B3 of plot P3 waits for a trough
    06:05  B2 is relabelled from plot P2 to plot P4
    06:08  L1 is discarded for mould: 20,000 g of leaf
    06:08  LOAD B2 into T1 for L2, of plot P4
    06:08  L2 is marked: queued for over 5m
    """

  expect_replay(log, output, short_queue_layout)
}

test "a relabelled basket that doesn't fit closes its new plot's trough" with scenarios {
  log = """
    06:00 basket B1 P1 50000
    06:01 basket B2 P7 14000
    06:03 relabel B2 P1
    """

  output = """
    06:00  LOAD B1 into T1 for L1, of plot P1
    06:01  B2 of plot P7 waits for a trough
    06:03  B2 is relabelled from plot P7 to plot P1
    06:03  L1 is withering in T1
    06:03  L1 is booked: R1 at Fri 06:43, then D1 at Fri 09:13
    """

  expect_replay(log, output)
}

test "a relabelled trough stays open, for the new plot" with scenarios {
  log = """
    06:00 basket B1 P7 14000
    06:01 basket B2 P1 12000
    06:04 relabel B1 P1
    06:05 basket B3 P7 9000
    06:06 basket B4 P1 11000
    06:10 weight T1 37000
    """

  output = """
    06:00  LOAD B1 into T1 for L1, of plot P7
    06:01  B2 of plot P1 waits for a trough
    06:04  B1 is relabelled from plot P7 to plot P1
    06:04  LOAD B2 into T1 for L1, of plot P1
    06:05  B3 of plot P7 waits for a trough
    06:06  LOAD B4 into T1 for L1, of plot P1
    06:10  L1 is withering in T1
    06:10  L1 is booked: R1 at Fri 06:50, then D1 at Fri 09:20
    """

  expect_replay(log, output)
}

test "a relabelled trough closes if the new plot already has one open" with scenarios {
  log = """
    06:00 basket B1 P7 14000
    06:01 basket B2 P1 12000
    06:04 relabel B1 P1
    06:05 basket B3 P1 9000
    06:11 weight T2 21000
    """

  output = """
    06:00  LOAD B1 into T1 for L1, of plot P7
    06:01  LOAD B2 into T2 for L2, of plot P1
    06:04  B1 is relabelled from plot P7 to plot P1
    06:04  L1 is withering in T1
    06:04  L1 is booked: R1 at Fri 06:44, then D1 at Fri 09:14
    06:05  LOAD B3 into T2 for L2, of plot P1
    06:11  L2 is withering in T2
    06:11  L2 is booked: R1 at Fri 07:14, then D1 at Fri 09:44
    """

  expect_replay(log, output, brief_layout(troughs: ["T1", "T2"]))
}

test "a lot is relabelled at any stage until it's finished" with scenarios {
  log = """
    06:00 basket B1 P7 40000
    06:29 weight T1 22000
    06:29 relabel B1 P2
    06:30 weight T1 22000
    07:00 rolled L1
    07:30 relabel B1 P1
    09:25 dried L1 9000
    09:26 relabel B1 P7
    """

  output = """
    06:00  LOAD B1 into T1 for L1, of plot P7
    06:10  L1 is withering in T1
    06:10  L1 is booked: R1 at Fri 06:50, then D1 at Fri 09:20
    06:29  B1 is relabelled from plot P7 to plot P2
    06:30  ROLL L1 from T1 on R1 at Fri 06:30, for D1 at Fri 09:00
    07:00  L1 is resting from Fri 07:00
    07:30  B1 is relabelled from plot P2 to plot P1
    09:00  DRY L1 in D1 at Fri 09:00
    09:25  L1 is finished: 40,000 g of leaf made 9,000 g
    09:26  line 8 is refused: basket B1 isn't here
    """

  expect_replay(log, output)
}

test "the same plot changes nothing, and a basket that isn't here can't be relabelled"
    with scenarios {
  log = """
    06:00 basket B1 P7 14000
    06:01 basket B2 P2 12000
    06:02 relabel B1 P7
    06:02 relabel B2 P2
    06:03 relabel B9 P1
    06:04 reject B2
    06:05 relabel B2 P7
    06:06 basket B3 P7 9000
    """

  output = """
    06:00  LOAD B1 into T1 for L1, of plot P7
    06:01  B2 of plot P2 waits for a trough
    06:03  line 5 is refused: basket B9 isn't here
    06:04  B2 is rejected: 12,000 g of leaf
    06:05  line 7 is refused: basket B2 isn't here
    06:06  LOAD B3 into T1 for L1, of plot P7
    """

  expect_replay(log, output)
}

test "a relabelling doesn't hide a basket's long wait in a lot whose first had none"
    with scenarios {
  (report, headline, plot) = each(
    ("relabel B2 P1", "B2 is relabelled from plot P7 to plot P1", "P1"),
    ("relabel B1 P7", "B1 is relabelled from plot P1 to plot P7", "P7"),
  )

  log = """
    06:00 basket B1 P1 20000
    06:01 basket B2 P7 14000
    06:07 {report}
    """

  output = """
    06:00  LOAD B1 into T1 for L1, of plot P1
    06:01  B2 of plot P7 waits for a trough
    06:07  {headline}
    06:07  LOAD B2 into T1 for L1, of plot {plot}
    06:07  L1 is marked: queued for over 5m
    """

  expect_replay(log, output, short_queue_layout)
}

test "relabellings outlast a restart, move the grams in the status, and reach the record"
    with scenarios {
  with_worker(process => {
    for plot in 1..=5 { tell("basket B{plot} P{plot} {plot}00") }
    tell("relabel B5 P6")
    tell("relabel B1 P2")
    process.signal(:kill)
    second = start_worker()
    expect not second.stdout().contains("relabelled")
    expect status_lines().last_items(6) == [
      "P1             0       0        0         0          0         0",
      "P2           300       0      300         0          0         0",
      "P3           300       0      300         0          0         0",
      "P4           400       0      400         0          0         0",
      "P5             0       0        0         0          0         0",
      "P6           500     500        0         0          0         0",
    ]

    for report in ["withdraw B1", "correct B5 550", "relabel B5 P7", "discard L5 mould"] {
      tell(report)
    }

    record = json.parse(record_text_of("L5"))
    expect record.at("plot").text() == "P7"
      and record.at("baskets").item(0).at("plot").text() == "P7"
    at = json.encode(record_of("L5").baskets[0].arrived)
    expect json.encode(record.at("corrections").tree()).replace(at, "AT")
      == [
        `[{"ticket":"B5","at":AT,"old_plot":"P5","new_plot":"P6"}`,
        `{"ticket":"B5","at":AT,"old_grams":500,"new_grams":550}`,
        `{"ticket":"B5","at":AT,"old_plot":"P6","new_plot":"P7"}]`,
      ].join(",")
  })
}

test "whatever fails, a relabelling is kept, and moves its grams just once" with scenarios {
  with_worker(_ => {
    tell("basket B1 P7 1400")
    is_accepted = simulate(() => send_until_answered("relabel B1 P1"))

    scenarios.power_loss()
    _ = start_worker()
    if not is_accepted { tell("relabel B1 P1") }
    tell("discard L1 mould")
    expect record_of("L1").plot == "P1" and record_of("L1").corrections.size == 1
    expect status_lines().last_items(2) == [
      "P1         1,400       0        0         0      1,400         0",
      "P7             0       0        0         0          0         0",
    ]
  })
}

test "stations that relabel one basket at once each find it as the last left it" with scenarios {
  with_worker(process => {
    tell("basket B1 P7 1400")
    answers = tasks.map_index(6, index => run_command("send f relabel B1 P{index % 3}").stdout)
    expect answers.all(answer => answer == "ok\n")
    tell("discard L1 mould")

    record = record_of("L1")
    var plot = "P7"
    for change in record.corrections {
      expect change.old_plot == plot and change.new_plot != plot
      plot = change.new_plot else panic("it's a relabelling")
    }

    expect record.plot == plot and record.corrections.size >= 3
    expect process.stdout().count("B1 is relabelled") == record.corrections.size
  })
}

test "a basket that's relabelled into a lot shares it until it's withdrawn" with scenarios {
  log = """
    06:00 basket B1 P1 30000
    06:01 basket B2 P7 14000
    06:07 relabel B2 P1
    06:08 relabel B2 P7
    06:08 correct B2 30001
    06:09 correct B2 30000
    06:09 correct B1 30001
    06:09 withdraw B2
    06:09 relabel B1 P7
    """

  output = """
    06:00  LOAD B1 into T1 for L1, of plot P1
    06:01  B2 of plot P7 waits for a trough
    06:07  B2 is relabelled from plot P7 to plot P1
    06:07  LOAD B2 into T1 for L1, of plot P1
    06:07  L1 is marked: queued for over 5m
    06:08  line 4 is refused: basket B2 shares L1 with other baskets of plot P1, and a lot can't mix plots
    06:08  B2 is corrected from 14,000 g to 30,001 g
    06:08  L1 is marked: overloaded
    06:09  B2 is corrected from 30,001 g to 30,000 g
    06:09  B1 is corrected from 30,000 g to 30,001 g
    06:09  L1 is marked: overloaded
    06:09  B2 is withdrawn
    06:09  B1 is relabelled from plot P1 to plot P7
    """

  expect_replay(log, output, short_queue_layout)
}
