// Factories for the tests to start from.
import ./factory { Factory }
import ./layout { Layout, Recipe }
import ./units { Name }

// 06:00 on Friday, 8 January 2027, at the estate.
pub const dawn = Moment.from_seconds(1_799_368_200)

pub fn small_layout(
  troughs: List<Name> = ["T1", "T2"],
  rollers: List<Name> = ["R1"],
  dryers: List<Name> = ["D1"],
  recipe: Recipe = Recipe {},
) -> Layout {
  Layout { troughs, trough_grams: 50_000, rollers, dryers, recipe }
}

// Each basket is a plot and its grams. Their tickets are B0, B1 and so on.
pub fn with_baskets(baskets: [(Name, Int)], layout: Layout = small_layout()) -> Factory {
  var factory = Factory.new(layout, dawn)
  for index, (plot, grams) in baskets {
    factory.receive("B{index}", plot, grams)
    factory.fill_troughs()
  }

  factory
}

// When `with_ready_lots` leaves its factory.
pub const evening = dawn + 15h

// Has a lot of 10 kg from each of P1, P2 and so on. They're all ready, and none is booked.
pub fn with_ready_lots(count: Int, layout: Layout = small_layout()) -> Factory {
  var factory = with_baskets(List.filled_by(count, index => (Name("P{index + 1}"), 10_000)), layout)
  for now in [evening - 1m, evening] {
    factory.advance(now)
    for trough in layout.troughs[..count] { factory.weigh(trough, 5_500) }
  }

  factory
}
