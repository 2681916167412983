import ./planner
import ./reports
import ./samples { dawn, evening, with_baskets, with_ready_lots }

test "each basket is sent to its trough, or told to wait, once" {
  factory = with_baskets([("P1", 1_000), ("P2", 1_000), ("P3", 1_000), ("P1", 1_000)])
  var announcer = Announcer()
  expect announcer.news(factory) == [
    "LOAD B0, B3 into T1 for L1, of plot P1",
    "LOAD B1 into T2 for L2, of plot P2",
    "B2 of plot P3 waits for a trough",
  ]
  expect announcer.news(factory).is_empty()
}

test "a booking is announced again only when it has moved enough to matter" {
  var factory = with_ready_lots(1), announcer = Announcer()
  planner.settle(edit factory)
  expect announcer.news(factory) == ["ROLL L1 from T1 on R1 at Fri 21:00, for D1 at Fri 23:30"]
  _ = reports.apply(edit factory, :delay("D1", 160))
  expect announcer.news(factory).is_empty()
  _ = reports.apply(edit factory, :delay("D1", 170))
  expect announcer.news(factory) == ["L1 is rebooked: D1 at Fri 23:50"]
}

test "a dryer that's out for a week doesn't seem to be booked for tonight" {
  var factory = with_ready_lots(1), announcer = Announcer()
  planner.settle(edit factory)
  _ = announcer.news(factory)
  _ = reports.apply(edit factory, :delay("D1", 7 * 24 * 60 + 160))
  expect announcer.news(factory) == ["L1 is rebooked: D1 at 2027-01-15 23:40"]
}

test "an overdue machine and a lot's mark are each announced once" {
  var factory = with_ready_lots(1), announcer = Announcer(), lines = List<Text>()
  for minute in 0..45 {
    factory.advance(evening + minute * 1m)
    planner.settle(edit factory)
    lines.append(announcer.news(factory))
  }

  expect lines[1..] == [
    "R1 is overdue, and has to report its lot or a delay",
    "L1 is marked: rolling for over 40m",
    "L1 is rebooked: D1 at Fri 23:43",
  ]
}

test "a lot that stops withering loses its booking" {
  var factory = with_baskets([("P1", 10_000)]), announcer = Announcer()
  factory.advance(evening - 1h)
  _ = reports.apply(edit factory, :weight("T1", 9_000))
  _ = announcer.news(factory)
  factory.advance(evening)
  _ = reports.apply(edit factory, :weight("T1", 9_000))
  expect announcer.news(factory) == ["L1 has lost its booking, since it isn't losing weight"]
}

test "a lot is announced as overloaded each time that it goes over" {
  var factory = with_baskets([("P1", 30_000), ("P1", 1_000)]), announcer = Announcer()
  _ = announcer.news(factory)
  for (grams, is_news) in [(20_001, true), (25_000, false), (20_000, false), (20_001, true)] {
    _ = factory.correct("B1", grams)
    expect announcer.news(factory).join("") == if is_news { "L1 is marked: overloaded" } else { "" }
  }
}

test "a silence comes after its lot's new marks, and a restart repeats it with the booking" {
  var factory = with_baskets([("P1", 10_000)]), announcer = Announcer()
  factory.advance(dawn + 2h)
  planner.settle(edit factory)
  _ = announcer.news(factory)
  factory.advance(dawn + 22h)
  planner.settle(edit factory)
  news: List<Text> = [
    "L1 is marked: withering for over 20h00m",
    "L1 has had no reading for over 2h00m: check T1's scale, or call it ready",
  ]

  expect announcer.news(factory) == news
  var restarted = Announcer()
  expect restarted.news(factory)[2..]
    == news + ["L1 is booked: R1 at Sat 04:01, then D1 at Sat 06:31"]
}

test "a reading that a correction rules out doesn't put off a silence" {
  var factory = with_baskets([("P1", 10_000)]), announcer = Announcer()
  factory.advance(dawn + 5h)
  _ = reports.apply(edit factory, :weight("T1", 9_000))
  _ = announcer.news(factory)
  for (grams, is_news) in [(1_000, true), (2_000, false), (10_000, false), (1_000, true)] {
    _ = reports.apply(edit factory, :correct("B0", grams))
    expect announcer.news(factory).count(line => line.contains("no reading"))
      == if is_news { 1 } else { 0 }
  }
}

test "after a silence, a booking is compared with the last one that was announced" {
  var factory = with_baskets([("P1", 10_000)]), announcer = Announcer()
  factory.advance(dawn + 2h)
  planner.settle(edit factory)
  _ = announcer.news(factory)
  factory.advance(dawn + 4h)
  _ = reports.apply(edit factory, :delay("R1", 20 * 60))
  expect announcer.news(factory).size == 1

  // If the delay is lifted first, the booking is back where the crew last heard that it was.
  is_lifted = each(false, true)
  if is_lifted { _ = reports.apply(edit factory, :delay("R1", 0)) }
  expect announcer.news(factory).is_empty()
  _ = reports.apply(edit factory, :weight("T1", 9_000))
  expect announcer.news(factory).join("")
    == if is_lifted { "" } else { "L1 is rebooked: R1 at Sat 06:00, then D1 at Sat 08:30" }
}
