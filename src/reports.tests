import ./samples { with_ready_lots }

test "each kind of report is read" {
  expect parse("basket B1 TRI-2025 12500") == :basket("B1", "TRI-2025", 12_500)
  expect parse("  weight\tT1  900 ") == :weight("T1", 900)
  expect parse("ready L1") == :ready(1)
  expect parse("rolled L20") == :rolled(20)
  expect parse("dried L3 2300") == :dried(3, 2_300)
  expect parse("delay D1 0") == :delay("D1", 0)
  expect parse("correct B1 14000") == :correct("B1", 14_000)
  expect parse("relabel B2 P1") == :relabel("B2", "P1")
  expect parse("withdraw B2") == :withdraw("B2")
  expect parse("reject B3") == :reject("B3")
  expect parse("discard L1 oil-leak") == :discard(1, "oil-leak")
}

test "a malformed report is refused" {
  line = each(
    "",
    "basket B1 P1",
    "basket B1 P1 5 5",
    "basket B1 P1 0",
    "basket B1 P1 -5",
    "weight T1 1.5",
    "basket B1 P\u{1b} 5",
    "weight T1 99999999999999999999",
    "rolled 1",
    "rolled L",
    "delay D1 1000001",
    "correct B1 0",
    "relabel B1",
    "relabel B1 P1 P2",
    "relabel B1 P1!",
    "withdraw B1 B2",
    "reject",
    "discard L1",
    "discard L1 grey mould",
    "discard L1 mould!",
  )

  expect parse(line) fails Refusal { .. }
  expect parse([0xff]) fails Refusal { reason: "the line isn't UTF-8" }
}

test "the refusal of an unknown report lists every form" {
  reason = "expected basket TICKET PLOT GRAMS, weight TROUGH GRAMS, ready LOT, rolled LOT, "
    + "dried LOT GRAMS, delay MACHINE MINUTES, correct TICKET GRAMS, relabel TICKET PLOT, "
    + "withdraw TICKET, reject TICKET or discard LOT REASON"

  _ = parse("hello") catch refusal {
    expect refusal.reason == reason
    return
  }

  panic("it wasn't refused")
}

test "a roller's report that's sent twice doesn't end the next lot" {
  var factory = with_ready_lots(2)
  planner.settle(edit factory)
  factory.advance(factory.now + 30m)
  _ = apply(edit factory, :rolled(1))
  expect apply(edit factory, :rolled(1)) fails Refusal { reason: "L1 is resting, not rolling" }
  expect factory.lots.map(lot => lot.stage) == [:resting, :rolling]
}
