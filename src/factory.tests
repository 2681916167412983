import ./layout { Recipe }
import ./samples { dawn, evening, small_layout, with_baskets, with_ready_lots }

fn Factory.contents(self) -> List<Text> {
  @lots.map(lot => "{lot.trough} {lot.plot} {lot.fresh_grams} {lot.stage.name}")
}

test "baskets are grouped by plot" {
  factory = with_baskets([("P1", 10_000), ("P2", 7_000), ("P1", 40_000)])
  expect factory.contents() == ["T1 P1 50000 filling", "T2 P2 7000 filling"]
}

test "a basket that doesn't fit closes its plot's trough, and opens the next" {
  factory = with_baskets([("P1", 30_000), ("P1", 20_001), ("P1", 1)])
  expect factory.contents() == ["T1 P1 30000 withering", "T2 P1 20002 filling"]
}

test "a basket waits if no trough is free, and doesn't hold up other plots" {
  factory = with_baskets([("P1", 1_000), ("P2", 1_000), ("P3", 500), ("P1", 1_000)])
  expect factory.contents() == ["T1 P1 2000 filling", "T2 P2 1000 filling"]
  expect factory.queue.map(queued => queued.basket.ticket) == ["B2"]
  expect factory.accounts.get("P3") == Account { received: 500 }
}

test "a trough closes on time, even if the clock skips that minute" {
  var factory = with_baskets([("P1", 1_000)])
  factory.advance(dawn + 89m)
  expect factory.lots[0].stage == :filling
  factory.advance(dawn + 5h)
  expect factory.lots[0].stage == :withering and factory.lots[0].since() == dawn + 90m
}

test "a basket isn't counted twice, or taken if no trough could hold it" {
  var factory = with_baskets([("P1", 1_000), ("P2", 1_000), ("P3", 1_000)])
  expect factory.receive("B0", "P1", 1_000) fails Refusal { reason: "basket B0 is already here" }
  expect factory.receive("B2", "P3", 1_000) fails Refusal { reason: "basket B2 is already here" }
  expect factory.receive("B9", "P1", 50_001) fails Refusal {
    reason: "a trough only holds 50,000 g",
  }
}

// 10 kg of leaf, which began to wither at 07:30.
fn withering_at(since_dawn: Duration) -> Factory {
  var factory = with_baskets([("P1", 10_000)])
  factory.advance(dawn + since_dawn)
  factory
}

test "it takes two readings in a row, in different minutes, to make a lot ready" {
  var factory = withering_at(15h)
  for minute, grams in [5_000, 5_501, 5_500] {
    factory.advance(dawn + 15h + minute * 1m)
    for _ in 0..2 { factory.weigh("T1", grams) }
    expect factory.lots[0].stage == :withering
  }

  factory.advance(dawn + 16h)
  factory.weigh("T1", 5_500)
  expect factory.lots[0].stage == :ready and not factory.lots[0].is_ready_by_hand
}

test "leaf that dries early is ready once it has had the shortest wither" {
  var factory = withering_at(5h)
  factory.weigh("T1", 5_500)
  factory.advance(dawn + 689m)
  factory.weigh("T1", 5_400)
  expect factory.lots[0].stage == :withering
  factory.advance(dawn + 690m)
  expect factory.lots[0].stage == :ready
}

test "a reading that can't be right is refused" {
  var factory = withering_at(1h)
  expect factory.weigh("T1", 9_000) fails Refusal { reason: "T1 is still filling" }
  factory.advance(dawn + 2h)
  expect factory.weigh("T2", 9_000) fails Refusal { reason: "T2 is empty" }
  expect factory.weigh("T3", 9_000) fails Refusal { reason: "there's no trough T3" }
  expect factory.weigh("T1", each(2_200, 11_001)) fails Refusal { .. }
  factory.weigh("T1", each(2_201, 11_000))
}

test "a person can call a withering lot ready" {
  var factory = withering_at(12h)
  factory.call_ready(1)
  expect factory.lots[0].stage == :ready and factory.lots[0].is_ready_by_hand
  expect factory.call_ready(1) fails Refusal { reason: "L1 is ready, not withering" }
  expect factory.call_ready(2) fails Refusal { reason: "L2 isn't in the factory" }
}

// The default recipe rolls for 30 minutes, rests for 120 and dries for 25.
fn booked(
  start: Moment,
  roller: Name = "R1",
  dryer: Name = "D1",
  gap: Duration = 150m,
  drying: Duration = 25m,
) -> Booking {
  Booking {
    roll: Slot { machine: roller, from: start, until: start + 30m },
    dry: Slot { machine: dryer, from: start + gap, until: start + gap + drying },
  }
}

test "a lot is rolled, rested and dried, and its grams go to its plot's account" {
  var factory = with_ready_lots(1)
  factory.rebook([booked(evening)])
  expect factory.start_rolling(0)
  factory.advance(evening + 30m)
  factory.end_rolling(1)
  factory.advance(evening + 149m)
  factory.rebook([booked(evening, gap: 149m)])
  expect not factory.start_drying(0)

  factory.advance(evening + 150m)
  factory.rebook([booked(evening)])
  expect factory.start_drying(0)
  expect factory.end_drying(1, 10_001) fails Refusal { .. }
  factory.end_drying(1, 2_300)
  expect factory.lots.is_empty()
  expect factory.accounts.get("P1") == Account { received: 10_000, finished: 10_000, made: 2_300 }
}

test "rolling doesn't start on a bad plan" {
  var factory = with_ready_lots(2)
  plan: List<Booking?> = match each(0..7) {
    0 => [none, none]
    1 => [booked(evening + 1m), none]
    2 => [booked(evening, gap: 149m), none]
    3 => [booked(evening, gap: 151m), none]
    4 => [booked(evening, dryer: "D9"), none]
    5 => [booked(evening, roller: each("R9", "D1", "T2")), none]
    else => [booked(evening), booked(evening + 24m)]
  }

  factory.rebook(plan)
  expect not factory.start_rolling(0)
}

test "rolling waits for a delayed roller, and for a dryer that would still be delayed" {
  var factory = with_ready_lots(1)
  factory.rebook([booked(evening)])
  factory.delay("R1", 1)
  expect not factory.start_rolling(0)
  factory.delay("R1", 0)
  factory.delay("D1", 151)
  expect not factory.start_rolling(0)
  factory.delay("D1", 150)
  expect factory.start_rolling(0)
  expect factory.delay("T1", 5) fails Refusal { reason: "there's no roller or dryer T1" }
}

test "drying waits for a dryer that's in the layout, and isn't delayed" {
  var factory = with_ready_lots(1)
  factory.rebook([booked(evening)])
  expect factory.start_rolling(0)
  factory.advance(evening + 30m)
  factory.end_rolling(1)
  factory.advance(evening + 150m)
  factory.refit(small_layout(rollers: ["R1", each("R2", "D1")], dryers: ["D2"]))
  expect not factory.start_drying(0)
  factory.refit(small_layout())
  factory.delay("D1", 1)
  expect not factory.start_drying(0)
  factory.delay("D1", 0)
  expect factory.start_drying(0)
}

test "nothing is rolled for a dryer that will still be full, even if a plan says that it won't" {
  var factory = with_ready_lots(2, small_layout(recipe: Recipe { dry_minutes: 151 }))
  factory.rebook([booked(evening, drying: 151m), none])
  expect factory.start_rolling(0)
  factory.advance(evening + 30m)
  factory.end_rolling(1)
  factory.advance(evening + 150m)
  expect factory.start_drying(0)
  for minute in [150, 151] {
    factory.advance(evening + minute * 1m)
    factory.rebook([booked(evening, drying: 1m), booked(factory.now, drying: 151m)])
    expect factory.start_rolling(1) == (minute == 151)
  }
}

test "two lots can't be started on one roller" {
  var factory = with_ready_lots(2, small_layout(dryers: ["D1", "D2"]))
  factory.rebook([booked(evening), booked(evening, dryer: "D2")])
  expect factory.start_rolling(0) and not factory.start_rolling(1)
}

test "a new layout has to have a place for all the leaf" {
  var factory = with_ready_lots(2)
  factory.receive("B9", "P9", 20_000)
  factory.rebook([booked(evening), none])
  expect factory.start_rolling(0)
  expect factory.refit(small_layout(troughs: ["T1"])) fails Refusal { .. }
  expect factory.refit(small_layout(rollers: ["R2"], dryers: ["R1"])) fails Refusal { .. }
  expect factory.refit(Layout { ..small_layout(), trough_grams: 19_999 }) fails Refusal { .. }
  factory.refit(small_layout(troughs: ["T2"], dryers: ["D2"]))
}

test "a jump of the clock marks the leaf that's here, even if it's queued, and no later leaf" {
  var factory = with_baskets([("P1", 1_000), ("P2", 1_000)], small_layout(["T1"]))
  factory.note_clock_jump()
  factory.advance(dawn + 1m)
  factory.receive("B2", "P3", 1_000)
  factory.refit(small_layout(["T1", "T2", "T3"]))
  factory.fill_troughs()
  expect factory.lots.map(lot => lot.has_doubtful_times) == [true, true, false]
}

test "a jump of the clock in an empty factory marks nothing" {
  var factory = with_baskets([])
  factory.note_clock_jump()
  factory.advance(dawn + each(-1h, 0h, 1h))
  factory.receive("B0", "P1", 1_000)
  factory.fill_troughs()
  expect not factory.lots[0].has_doubtful_times
}

test "only a queued basket can be rejected, and its ticket can then be used again" {
  var factory = with_baskets([("P1", 1_000), ("P2", 700)], small_layout(["T1"]))
  expect factory.reject("B0") fails Refusal { reason: "basket B0 is already in L1" }
  expect factory.reject("B1") == 700 and factory.queue.is_empty()
  expect factory.reject("B1") fails Refusal { reason: "basket B1 isn't here" }
  factory.receive("B1", "P2", 50)
  expect factory.accounts.get("P2") == Account { received: 750, discarded: 700 }
}

test "a correction is refused above a trough's load, unless it changes nothing" {
  var factory = with_baskets([("P1", 50_000)])
  before = factory
  expect factory.correct("B9", 50_001) fails Refusal { reason: "basket B9 isn't here" }
  expect factory.correct("B0", 50_001) fails Refusal { reason: "a trough only holds 50,000 g" }
  expect factory.correct("B0", 50_000) == 50_000 and factory == before

  factory.refit(Layout { ..small_layout(), trough_grams: 30_000 })
  expect factory.correct("B0", 50_000) == 50_000
  expect factory.correct("B0", 49_999) fails Refusal { reason: "a trough only holds 30,000 g" }
}

test "corrections can take a lot over the heaviest load that a layout can have" {
  layout = Layout { ..small_layout(), trough_grams: 1_000_000_000 }
  var factory = with_baskets([("P1", 1), ("P1", 1)], layout)
  for ticket in ["B0", "B1"] { _ = factory.correct(ticket, 1_000_000_000) }
  expect factory.lots[0].fresh_grams == 2_000_000_000 and factory.lots[0].is_overloaded
}

test "a ready lot stays ready, and a closed trough stays closed" {
  var ready = with_ready_lots(1)
  _ = ready.correct("B0", each(1_000, 6_000, 40_000))
  expect ready.lots[0].stage == :ready and ready.lots[0].since() == evening

  var closed = with_baskets([("P1", 30_000), ("P1", 30_000)], small_layout(["T1"]))
  for ticket in ["B0", "B1"] { _ = closed.correct(ticket, 3_000) }
  closed.fill_troughs()
  expect closed.contents() == ["T1 P1 3000 withering"] and closed.queue.size == 1
}

test "a corrected lot still gets its shortest wither" {
  var factory = withering_at(5h)
  for minute in 1..=2 {
    factory.advance(dawn + 5h + minute * 1m)
    factory.weigh("T1", 11_000)
  }

  _ = factory.correct("B0", 20_000)
  expect factory.lots[0].stage == :withering
  factory.advance(dawn + 12h)
  expect factory.lots[0].stage == :ready and factory.lots[0].since() == dawn + 690m
}

test "an ignored reading isn't replaced, but one minute's readings never make a lot ready" {
  var factory = withering_at(15h)
  factory.weigh("T1", 5_500)
  _ = factory.correct("B0", 4_000)
  factory.weigh("T1", 3_000)
  _ = factory.correct("B0", 10_000)
  expect factory.lots[0].readings.map(reading => reading.grams) == [5_500, 3_000]
  expect factory.lots[0].stage == :withering
}

test "a new layout doesn't make a lot overloaded, and only a change to its baskets lifts that" {
  var factory = with_baskets([("P1", 20_000), ("P1", 20_000), ("P1", 5_000)])
  factory.refit(Layout { ..small_layout(), trough_grams: 30_000 })
  _ = factory.withdraw("B2")
  _ = factory.correct("B1", 19_000)
  expect not factory.lots[0].is_overloaded
  _ = factory.correct("B1", 19_001)
  factory.refit(small_layout())
  expect factory.lots[0].is_overloaded
  _ = factory.withdraw("B1")
  expect not factory.lots[0].is_overloaded
}

test "a basket that shares its lot can't be relabelled until the others are withdrawn" {
  var factory = with_baskets([("P7", 1_000), ("P7", 700)])
  factory.advance(dawn + each(0h, 5h))
  before = factory
  expect factory.relabel("B1", "P1") fails Refusal {
    reason: "basket B1 shares L1 with other baskets of plot P7, and a lot can't mix plots",
  }

  expect factory.relabel("B1", "P7") == "P7" and factory == before

  _ = factory.withdraw("B0")
  expect factory.relabel("B1", "P1") == "P7" and factory.lots[0].plot == "P1"
  expect factory.accounts.get("P7") == Account {}
  expect factory.accounts.get("P1") == Account { received: 700 }
}
