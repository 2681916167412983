// One lot of leaf, on its way from a trough to the dryer. This file has its stages.
part lots/booking, lots/changes, lots/ending, lots/history, lots/scale, lots/tea

import bytes { Bytes }
import ./baskets { Basket, Correction, Queued, differs_only_at, lists_change }
import ./bookings { Booking, Slot }
import ./layout { Recipe }
import ./units { Grams, LotGrams, Name, minutes }
import ./withering { Reading }

// A lot goes through these in order, and skips none, but it stops short if it's discarded or
// cancelled. `queued` is its first basket's wait for a trough.
pub type Stage = queued | filling | withering | ready | rolling | resting | drying | finished

pub type Lot {
  pub readonly number: Int,
  pub readonly plot: Name,
  pub readonly trough: Name,
  // A lot keeps the recipe that it began with, even if the layout is changed.
  pub readonly recipe: Recipe,
  pub readonly baskets: List<Basket>,
  pub readonly fresh_grams: LotGrams,
  pub readonly stage: Stage,
  // When each stage began, up to the present one.
  pub readonly began: List<Moment>,
  pub readonly readings: List<Reading> = [],
  // Whether a person called it ready, when the scale hadn't.
  pub readonly is_ready_by_hand: Bool = false,
  pub readonly booking: Booking? = none,
  // The machines that it really went into, and what came out.
  pub readonly roller: Name? = none,
  pub readonly dryer: Name? = none,
  pub readonly made_grams: Grams? = none,
  // Whether the clock jumped while its leaf was here, so that its times may not be true.
  pub readonly has_doubtful_times: Bool = false,
  // Each change to its baskets, including those that were made in the queue.
  pub readonly corrections: List<Correction> = [],
  // Whether a correction has taken it over a trough's load, and none has brought it back.
  pub readonly is_overloaded: Bool = false,
  // The longest that any basket waited before it joined the first.
  pub readonly later_wait: Duration = 0s,
}
  // Leaf from different trial plots never shares a lot.
  claim every basket in @baskets { basket.plot == @plot }
  claim @fresh_grams == @baskets.sum(basket => basket.grams)
  claim @began.size == Int(@stage) + 1
  // Once rolling has begun, a booking can be moved, but never taken away.
  claim if Int(@stage) >= Int(Stage.rolling) { @booking is not none and @roller is not none }
  claim if Int(@stage) >= Int(Stage.drying) { @dryer is not none }
  claim if @stage is :finished { @made_grams is not none }
  // Its booking has the machines that it really went into, and the times when it did.
  claim if Int(@stage) >= Int(Stage.rolling) and @booking is some(booking) {
    @roller == booking.roll.machine and @began.get(Int(Stage.rolling)) == booking.roll.from
  }
  claim if Int(@stage) >= Int(Stage.drying) and @booking is some(booking) {
    @dryer == booking.dry.machine and @began.get(Int(Stage.drying)) == booking.dry.from
  }
  // Until then, rolled leaf is booked for the whole of its drying.
  claim if @stage is :rolling | :resting and @booking is some(booking) {
    booking.dry.until == booking.dry.from + @recipe.dry_minutes * 1m
  }
  // There's no other way for a lot to get past `ready`.
  claim every method except [start_rolling] {
    if (old self).is_in_trough() { @is_in_trough() }
  }

pub Lot is Bytes

pub fn Lot.new(number: Int, trough: Name, recipe: Recipe, queued: Queued, now: Moment) -> Lot {
  first = queued.basket
  Lot {
    number,
    plot: first.plot,
    trough,
    recipe,
    baskets: [first],
    fresh_grams: first.grams,
    stage: :filling,
    began: [first.arrived, now],
    corrections: queued.corrections,
  }
}

pub fn Lot.label(self) -> Text { "L{@number}" }

// Lots with different numbers have different labels, which name their records' files.
pub proof fn labels_differ(one: Lot, other: Lot) {
  claim if one.number != other.number { one.label() != other.label() }
}

// When its present stage began.
pub fn Lot.since(self) -> Moment {
  claim @began.last() == result

  @began[Int(@stage)]
}

pub fn Lot.is_in_trough(self) -> Bool { @stage is :filling | :withering | :ready }

pub fn Lot.shares_place_with(self, other: Lot) -> Bool {
  (@is_in_trough() and other.is_in_trough() and @trough == other.trough)
    or (@stage is :rolling and other.stage is :rolling and @roller == other.roller)
    or (@stage is :drying and other.stage is :drying and @dryer == other.dryer)
}

pub fn Lot.is_in_machine(self, machine: Name) -> Bool {
  (@stage is :rolling and @roller == machine) or (@stage is :drying and @dryer == machine)
}

// Returns false if the basket doesn't fit.
pub fn Lot.add(edit self, queued: Queued, trough_grams: Grams, now: Moment) -> Bool {
  proved require @stage is :filling and queued.basket.plot == @plot

  basket = queued.basket
  if @fresh_grams + basket.grams > trough_grams { return false }
  @baskets.push(basket)
  @corrections.extend(queued.corrections)
  @fresh_grams += basket.grams
  @later_wait = max(@later_wait, now - basket.arrived)
  true
}

pub fn Lot.doubt_times(edit self) { @has_doubtful_times = true }

pub fn Lot.closes_at(self) -> Moment { @began[Int(Stage.filling)] + minutes(@recipe.fill_minutes) }

// Takes no more baskets. If the worker was stopped, that may have been due before now.
pub fn Lot.close(edit self, now: Moment) {
  proved require @stage is :filling

  @began.push(min(now, @closes_at()))
  @stage = :withering
}

// Only `Factory.start_rolling` may call this, since a lot can't tell if its dryer is assured.
pub fn Lot.start_rolling(edit self, roller: Name, now: Moment) {
  proved require @stage is :ready
  proved require @booking is some(booking)
    and booking.roll.machine == roller
    and booking.roll.from == now
    and booking.dry.until == booking.dry.from + @recipe.dry_minutes * 1m

  @roller = roller
  @began.push(now)
  @stage = :rolling
}

pub fn Lot.end_rolling(edit self, now: Moment) {
  proved require @stage is :rolling

  @began.push(now)
  @stage = :resting
}

pub fn Lot.start_drying(edit self, dryer: Name, now: Moment) {
  proved require @stage is :resting
  proved require @booking is some(booking)
    and booking.dry.machine == dryer
    and booking.dry.from == now

  @dryer = dryer
  @began.push(now)
  @stage = :drying
}

pub fn Lot.end_drying(edit self, made_grams: Grams, now: Moment) {
  proved require @stage is :drying

  // As a claim on the type, this would turn away an older state whose tea was outside the limits.
  proved require @could_make(made_grams)

  @made_grams = made_grams
  @began.push(now)
  @stage = :finished
}
