import zone
import ./announcer { Announcer }
import ./planner
import ./reports
import ./samples { evening, small_layout, with_baskets, with_ready_lots }
import ./units { Minutes }

test "the board shows each lot, each delay, and where each plot's grams are" {
  var factory =
    with_baskets([("P2", 10_000), ("P1", 8_000), ("P3", 700), ("P4", 900)], small_layout())
  factory.advance(evening)
  for line in ["weight T2 4801", "ready L1", "delay D1 200"] {
    _ = reports.apply(edit factory, reports.parse(line))
  }

  expect show(factory).lines() == [
    "As of 2027-01-08 21:00",
    "",
    "Lot  Plot  Trough  Stage      Since      Weight  Ready      Roller           Dryer            Marks",
    "L1   P2    T1      rolling    Fri 21:00                     R1 at Fri 21:00  D1 at Sat 00:20  called ready by hand",
    "L2   P1    T2      withering  Fri 07:30  61%     Fri 22:30  R1 at Fri 22:30  D1 at Sat 01:00",
    "L3   P3    T1      filling    Fri 21:00                                                       queued for over 2h00m",
    "",
    "D1 is delayed until 2027-01-09 00:20.",
    "",
    "Plot  Received g  Queued  In lots  Finished  Discarded  Tea made",
    "P1         8,000       0    8,000         0          0         0",
    "P2        10,000       0   10,000         0          0         0",
    "P3           700       0      700         0          0         0",
    "P4           900     900        0         0          0         0",
  ]
}

// A reader takes a weekday to mean the nearest one, so any other time needs its date.
fn tells_of(text: Str, before: Str, at: Moment, now: Moment) -> Bool {
  local = at + 330m
  text.contains(before + zone.format("%F %R", local))
    or ((at - now).abs() < 84h and text.contains(before + zone.format("%a %R", local)))
}

test "each time that's shown or announced can be read, however far off it is" (
  delay: Minutes,
  time_down: Minutes,
) {
  var factory = with_ready_lots(2)
  planner.settle(edit factory)
  factory.advance(evening + time_down * 1m)
  for machine in ["R1", "D1"] { _ = reports.apply(edit factory, :delay(machine, delay)) }

  var announcer = Announcer()
  for text in [show(factory), announcer.news(factory).join("\n")] {
    for lot in factory.lots {
      booking = lot.booking else panic("both lots are booked")
      for slot in [booking.roll, booking.dry] {
        expect tells_of(text, "{slot.machine} at ", slot.from, factory.now)
      }
    }
  }

  expect tells_of(show(factory), "ready    ", evening, factory.now)
}

test "the board follows a correction, and leaves out a reading that's ignored" {
  var factory = with_ready_lots(1)
  grams = each(20_000, 1_000)
  _ = factory.correct("B0", grams)
  lines = show(factory).lines()
  expect lines[3].words().get(6) == if grams == 1_000 { none } else { "28%" }
  expect lines[6].words().get(1) == grams.with_commas()
}
