import ./layout { Recipe }
import ./samples { evening, small_layout, with_baskets, with_ready_lots }

// Each lot's stage, and its slots in minutes since `evening`.
fn summary(factory: Factory) -> List<Text> {
  factory.lots.map(lot => {
    booking = lot.booking else return lot.stage.name
    "{lot.stage.name} {show(booking.roll)} {show(booking.dry)}"
  })
}

fn show(slot: Slot) -> Text { "{slot.machine}@{(slot.from - evening) / 1m}" }

fn go_to(edit factory: Factory, minute: Int) {
  factory.advance(evening + minute * 1m)
  settle(edit factory)
}

test "lots take turns on a roller, each with a dryer at the end of its rest" {
  var factory = with_ready_lots(2)
  settle(edit factory)
  expect summary(factory) == ["rolling R1@0 D1@150", "ready R1@30 D1@180"]
}

test "a lot waits in its trough for the dryer, though a roller is free" {
  var factory = with_ready_lots(2, small_layout(rollers: ["R1", "R2"]))
  settle(edit factory)
  expect summary(factory) == ["rolling R1@0 D1@150", "ready R2@25 D1@175"]
}

test "a withering lot is booked for its estimate, unless it has none" {
  var factory = with_baskets([("P1", 10_000)])
  go_to(edit factory, -60)
  expect summary(factory) == ["withering R1@90 D1@240"]
  factory.weigh("T1", 9_000)
  factory.advance(evening)
  factory.weigh("T1", 9_000)
  settle(edit factory)
  expect summary(factory) == ["withering"]
}

test "rolling frees a trough for the baskets that are waiting" {
  var factory = with_ready_lots(2)
  factory.receive("B9", "P9", 1_000)
  settle(edit factory)
  expect factory.queue.is_empty() and factory.lots[2].trough == "T1"
}

test "a roller's delay moves its lot's dryer, and the lots behind it" {
  var factory = with_ready_lots(2)
  settle(edit factory)
  factory.delay("R1", 50)
  settle(edit factory)
  expect summary(factory) == ["rolling R1@0 D1@170", "ready R1@50 D1@200"]
}

test "a dryer's delay moves rolled leaf to another dryer" {
  var factory = with_ready_lots(1, small_layout(dryers: ["D1", "D2"]))
  settle(edit factory)
  factory.delay("D1", 151)
  settle(edit factory)
  expect summary(factory) == ["rolling R1@0 D2@150"]

  // It isn't moved back for nothing.
  factory.delay("D1", 0)
  settle(edit factory)
  expect summary(factory) == ["rolling R1@0 D2@150"]
}

test "with no other dryer, rolled leaf goes first, and the rest stays in its trough" {
  var factory = with_ready_lots(2)
  settle(edit factory)
  factory.delay("D1", 300)
  go_to(edit factory, 30)
  factory.end_rolling(1)
  settle(edit factory)
  expect summary(factory) == ["resting R1@0 D1@300", "ready R1@175 D1@325"]
}

// L1 is in D1, and was due out at minute 175. The others are ready, and R1 is free at minute 176.
fn with_overdue_dryer(dryers: List<Name>) -> Factory {
  var factory = with_ready_lots(2, small_layout(dryers: dryers))
  settle(edit factory)
  factory.advance(evening + 30m)
  factory.end_rolling(1)
  factory.delay("R1", 146)
  go_to(edit factory, 150)
  go_to(edit factory, 176)
  factory
}

test "nothing is rolled for an overdue dryer until it says when it will be free" {
  var factory = with_overdue_dryer(["D1"])
  expect summary(factory) == ["drying R1@0 D1@150", "ready R1@177 D1@327"]
  factory.delay("D1", 20)
  settle(edit factory)
  expect summary(factory) == ["drying R1@0 D1@150", "rolling R1@176 D1@326"]
}

test "an overdue dryer doesn't hold up a lot that another dryer can take" {
  expect summary(with_overdue_dryer(["D1", "D2"]))[1] == "rolling R1@176 D2@326"
}

test "nothing is rolled while rolled leaf depends on an overdue dryer" {
  layout =
    small_layout(["T1", "T2", "T3"], dryers: ["D1", "D2"], recipe: Recipe { roll_minutes: 60 })
  var factory = with_ready_lots(3, layout)
  settle(edit factory)
  factory.advance(evening + 60m)
  factory.end_rolling(1)
  factory.delay("R1", 60)
  go_to(edit factory, 120)
  factory.advance(evening + 180m)
  factory.end_rolling(2)
  factory.delay("R1", 26)
  factory.delay("D2", 130)
  settle(edit factory)

  // L1 was due out of D1 at minute 205. D2 would be free for L3, but L2 may need it first.
  go_to(edit factory, 206)
  expect summary(factory) == ["drying R1@0 D1@180", "resting R1@120 D1@300", "ready R1@207 D2@387"]
}
