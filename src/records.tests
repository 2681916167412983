import ./factory { Factory }
import ./planner
import ./samples { evening, with_ready_lots }

// Takes a ready lot through the machines. Its rest is longer than 120 minutes if the dryer is late.
fn run_lot(rolling: Int = 30, resting: Int = 120, drying: Int = 25) -> Factory {
  var factory = with_ready_lots(1)
  planner.settle(edit factory)
  factory.advance(evening + rolling * 1m)
  factory.end_rolling(1)
  factory.advance(factory.now + resting * 1m)
  planner.settle(edit factory)
  factory.advance(factory.now + drying * 1m)
  factory.end_drying(1, 2_300)
  factory
}

fn marks(factory: Factory) -> List<Text> {
  deviations.all(factory.lots[0], factory.now).map(deviation => deviation.describe())
}

test "a record has a lot's weights and timings" {
  record = of(run_lot().lots[0])
  expect not record.missed_timing and record.deviations.is_empty()
  expect record.weights
    == Weights { fresh_grams: 10_000, withered_grams: 5_500, made_grams: 2_300, lost_grams: 7_700 }
  expect record.timings.map(timing => "{timing.stage.name} {timing.minutes}").join(", ")
    == "queued 0, filling 90, withering 810, ready 0, rolling 30, resting 120, drying 25"
}

test "a stage is marked only once it's outside of the tolerance" {
  expect marks(run_lot(each(20, 40), each(120, 130), each(15, 35))).is_empty()
  expect marks(run_lot(19, 131, 36))
    == ["rolling for under 20m", "resting for over 2h10m", "drying for over 35m"]
  expect marks(run_lot(41, 120, 14)) == ["rolling for over 40m", "drying for under 15m"]
}

test "a record says by how much a lot missed its timing" {
  record = of(run_lot(resting: 200).lots[0])
  expect record.missed_timing
  expect json.encode(record.deviations)
    == `[{"kind":"too_long","stage":"resting","minutes":200,"limit_minutes":130}]`
}

test "a lot is marked while it's still waiting" {
  var factory = with_ready_lots(1)
  factory.advance(evening + 90m)
  expect marks(factory).is_empty()
  factory.advance(evening + 91m)
  expect marks(factory) == ["ready for over 1h30m"]
}

test "leaf that's rolled too dry is marked" {
  var factory = with_ready_lots(1)
  grams = each(5_200, 5_199)
  factory.weigh("T1", grams)
  planner.settle(edit factory)
  expect marks(factory).join("")
    == if grams == 5_200 { "" } else { "withered to 5,199 g, not 5,500 g" }
}

test "leaf that's called ready too soon is marked" {
  var factory = samples.with_baskets([("P1", 10_000)])
  factory.advance(samples.dawn + 5h)
  factory.call_ready(1)
  expect marks(factory) == ["withering for under 10h00m", "called ready by hand"]
}
