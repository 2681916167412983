import ./factory { Factory, Refusal }
import ./planner
import ./samples { dawn, evening, small_layout, with_baskets, with_ready_lots }

// Takes a ready lot through the machines. Its rest is longer than 120 minutes if the dryer is late.
fn run_lot(rolling: Int = 30, resting: Int = 120, drying: Int = 25) -> Factory {
  var factory = with_ready_lots(1)
  planner.settle(edit factory)
  factory.advance(evening + rolling * 1m)
  factory.end_rolling(1)
  factory.advance(factory.now + resting * 1m)
  planner.settle(edit factory)
  factory.advance(factory.now + drying * 1m)
  factory.end_drying(1, 2_300)
  factory
}

// The marks of the factory's only lot, whether or not it has ended.
fn marks(factory: Factory) -> List<Text> {
  lot = factory.lots.first() else factory.ended[0].lot
  deviations.all(lot, factory.now).map(deviation => deviation.describe())
}

test "a record has a lot's weights and timings" {
  record = of(run_lot().ended[0])
  expect record.outcome == :finished and record.reason is none
  expect not record.missed_timing and record.deviations.is_empty()
  expect record.weights
    == Weights { fresh_grams: 10_000, withered_grams: 5_500, made_grams: 2_300, lost_grams: 7_700 }
  expect record.timings.map(timing => "{timing.stage.name} {timing.minutes}").join(", ")
    == "queued 0, filling 90, withering 810, ready 0, rolling 30, resting 120, drying 25"
}

test "a stage is marked only once it's outside of the tolerance" {
  expect marks(run_lot(each(20, 40), each(120, 130), each(15, 35))).is_empty()
  expect marks(run_lot(19, 131, 36))
    == ["rolling for under 20m", "resting for over 2h10m", "drying for over 35m"]
  expect marks(run_lot(41, 120, 14)) == ["rolling for over 40m", "drying for under 15m"]
}

test "a record says by how much a lot missed its timing" {
  record = of(run_lot(resting: 200).ended[0])
  expect record.missed_timing
  expect json.encode(record.deviations)
    == `[{"kind":"too_long","stage":"resting","minutes":200,"limit_minutes":130}]`
}

test "a lot is marked while it's still waiting" {
  var factory = with_ready_lots(1)
  factory.advance(evening + 90m)
  expect marks(factory).is_empty()
  factory.advance(evening + 91m)
  expect marks(factory) == ["ready for over 1h30m"]
}

test "a lot is marked for a later basket's wait, for good, and keeps its times" {
  var factory = with_baskets([("P1", 100)], small_layout(recipe: Recipe { queue_minutes: 5 }))
  factory.receive("B1", "P1", 200)
  wait = each(5, 6)
  factory.advance(dawn + wait * 1m)
  factory.receive("B2", "P1", 300)
  factory.fill_troughs()
  if each(false, true) { _ = factory.withdraw("B1") }
  factory.discard(1, "mould")

  record = of(factory.ended[0])
  expect record.timings.map(timing => timing.minutes) == [0, wait]
  expect record.missed_timing == (wait == 6)
  expect json.encode(record.deviations)
    == if wait == 5 {
      "[]"
    } else {
      `[{"kind":"too_long","stage":"queued","minutes":6,"limit_minutes":5}]`
    }
}

test "a lot that's marked for its first basket's wait keeps just that mark" {
  var factory = with_baskets([("P1", 100), ("P2", 200), ("P3", 300)], small_layout(["T1"]))
  factory.advance(dawn + 3h)
  factory.discard(1, "mould")
  factory.fill_troughs()
  factory.advance(dawn + 4h)
  _ = factory.relabel("B2", "P2")
  factory.fill_troughs()
  expect factory.queue.is_empty()
    and json.encode(deviations.all(factory.lots[0], factory.now))
      == `[{"kind":"too_long","stage":"queued","minutes":180,"limit_minutes":120}]`
}

test "leaf that's rolled too dry is marked" {
  var factory = with_ready_lots(1)
  grams = each(5_200, 5_199)
  factory.weigh("T1", grams)
  planner.settle(edit factory)
  expect marks(factory).join("")
    == if grams == 5_200 { "" } else { "withered to 5,199 g, not 5,500 g" }
}

test "leaf that's called ready too soon is marked" {
  var factory = samples.with_baskets([("P1", 10_000)])
  factory.advance(samples.dawn + 5h)
  factory.call_ready(1)
  expect marks(factory) == ["withering for under 10h00m", "called ready by hand"]
}

test "a discarded lot's record has its timings up to the end, and no tea" {
  var factory = with_ready_lots(1)
  factory.advance(evening + 91m)
  planner.settle(edit factory)
  factory.advance(factory.now + 1m)
  factory.discard(1, "oil-leak")

  // It's the same record however much later it's filed.
  factory.advance(factory.now + each(0h, 9h))
  record = of(factory.ended[0])
  expect record.outcome == :discarded and record.reason == "oil-leak"
  expect record.roller == "R1" and record.dryer is none
  expect record.weights
    == Weights { fresh_grams: 10_000, withered_grams: 5_500, made_grams: 0, lost_grams: 10_000 }
  expect record.timings.map(timing => "{timing.stage.name} {timing.minutes}").join(", ")
    == "queued 0, filling 90, withering 810, ready 91, rolling 1"
  expect record.deviations.map(deviation => deviation.describe()) == ["ready for over 1h30m"]
  expect record.missed_timing
}

test "the stage that was cut off is marked if it was too long, but not if it was too short" {
  var factory = with_ready_lots(1)
  planner.settle(edit factory)
  rolling = each(0, 40, 41)
  factory.advance(evening + rolling * 1m)
  factory.discard(1, "mould")
  expect of(factory.ended[0]).missed_timing == (rolling == 41)
}

test "a finished lot can't be changed, even before its record is filed" {
  var factory = run_lot()
  expect factory.correct("B0", 9_000) fails Refusal { reason: "basket B0 isn't here" }
  expect factory.relabel("B0", each("P1", "P2")) fails Refusal { reason: "basket B0 isn't here" }
  expect factory.withdraw("B0") fails Refusal { reason: "basket B0 isn't here" }
  expect factory.discard(1, "burnt") fails Refusal { reason: "L1 isn't in the factory" }
}

test "weight marks follow a correction, and an ignored reading stays in the record" {
  var factory = with_ready_lots(1)
  planner.settle(edit factory)
  _ = factory.correct("B0", 20_000)
  expect marks(factory) == ["withered to 5,500 g, not 11,000 g"]
  _ = factory.correct("B0", 1_000)
  expect marks(factory).is_empty() and factory.lots[0].most_tea() == 550

  factory.discard(1, "mould")
  record = of(factory.ended[0])
  expect record.readings.size == 2 and record.weights.withered_grams is none
}

test "a record lists the changes to its own baskets in order, even those made in the queue" {
  baskets: List<(Name, Int)> = [("P1", 100), ("P2", 200), ("P2", 300), ("P2", 400)]
  var factory = with_baskets(baskets, small_layout(["T1"]))
  for minute, ticket in ["B3", "B2", "B1", "B0"] {
    factory.advance(dawn + minute * 1m)
    _ = factory.correct(ticket, 900)
  }

  _ = factory.reject("B3")
  factory.receive("B3", "P2", 50)
  factory.discard(1, "mould")
  factory.fill_troughs()
  _ = factory.correct("B2", 800)
  factory.discard(2, "mould")
  expect of(factory.ended[1]).corrections == [
    FlatCorrection { ticket: "B2", at: dawn + 1m, old_grams: 300, new_grams: 900 },
    FlatCorrection { ticket: "B1", at: dawn + 2m, old_grams: 200, new_grams: 900 },
    FlatCorrection { ticket: "B2", at: dawn + 3m, old_grams: 900, new_grams: 800 },
  ]
}

test "a cancelled lot's record has its withdrawals, and keeps its wait for a trough" {
  var factory = with_baskets([("P1", 100), ("P2", 200)], small_layout(["T1"]))
  factory.advance(dawn + 2h)
  factory.receive("B2", "P2", 300)
  factory.advance(dawn + 3h)
  factory.discard(1, "mould")
  factory.fill_troughs()
  _ = factory.withdraw("B1")
  factory.advance(dawn + 5h)
  _ = factory.withdraw("B2")

  record = of(factory.ended[1])
  expect record.outcome == :cancelled and record.reason is none and record.baskets.is_empty()
  expect record.weights
    == Weights { fresh_grams: 0, withered_grams: none, made_grams: 0, lost_grams: 0 }
  expect record.timings.map(timing => timing.minutes) == [180, 90, 30]
  expect record.deviations.map(deviation => deviation.describe()) == ["queued for over 2h00m"]
  expect record.corrections == [
    FlatCorrection { ticket: "B1", at: dawn + 3h, old_grams: 200, new_grams: 0 },
    FlatCorrection { ticket: "B2", at: dawn + 5h, old_grams: 300, new_grams: 0 },
  ]
}
