import ./samples { dawn, with_baskets }

fn Factory.contents(self) -> List<Text> {
  @lots.map(lot => "{lot.trough} {lot.plot} {lot.fresh_grams} {lot.stage.name}")
}

test "baskets are grouped by plot" {
  factory = with_baskets([("P1", 10_000), ("P2", 7_000), ("P1", 40_000)])
  expect factory.contents() == ["T1 P1 50000 filling", "T2 P2 7000 filling"]
}

test "a basket that doesn't fit closes its plot's trough, and opens the next" {
  factory = with_baskets([("P1", 30_000), ("P1", 20_001), ("P1", 1)])
  expect factory.contents() == ["T1 P1 30000 withering", "T2 P1 20002 filling"]
}

test "a basket waits if no trough is free, and doesn't hold up other plots" {
  factory = with_baskets([("P1", 1_000), ("P2", 1_000), ("P3", 500), ("P1", 1_000)])
  expect factory.contents() == ["T1 P1 2000 filling", "T2 P2 1000 filling"]
  expect factory.queue.map(basket => basket.ticket) == ["B2"]
  expect factory.accounts.get("P3") == Account { received: 500 }
}

test "a trough closes on time, even if the clock skips that minute" {
  var factory = with_baskets([("P1", 1_000)])
  factory.advance(dawn + 89m)
  expect factory.lots[0].stage == :filling
  factory.advance(dawn + 5h)
  expect factory.lots[0].stage == :withering and factory.lots[0].since() == dawn + 90m
}

test "a basket isn't counted twice, or taken if no trough could hold it" {
  var factory = with_baskets([("P1", 1_000), ("P2", 1_000), ("P3", 1_000)])
  expect factory.receive("B0", "P1", 1_000) fails Refusal { reason: "basket B0 is already here" }
  expect factory.receive("B2", "P3", 1_000) fails Refusal { reason: "basket B2 is already here" }
  expect factory.receive("B9", "P1", 50_001) fails Refusal {
    reason: "a trough only holds 50,000 g",
  }
}
