// One lot of leaf, on its way from a trough to the dryer.
import bytes { Bytes }
import ./bookings { Booking, Slot }
import ./layout { Recipe }
import ./units { Grams, LotGrams, Name, minutes }
import ./withering { Reading }

pub data Basket { ticket: Name, plot: Name, grams: Grams, arrived: Moment }

// A change to either a basket's weight or its plot. `new_grams` is 0 if it was withdrawn.
pub data Correction {
  ticket: Name,
  at: Moment,
  old_grams: Grams? = none,
  new_grams: Int? = none,
  old_plot: Name? = none,
  new_plot: Name? = none,
}

pub fn Basket.correction(self, new_grams: Int, now: Moment) -> Correction {
  Correction { ticket: @ticket, at: now, old_grams: @grams, new_grams }
}

pub fn Basket.relabelling(self, new_plot: Name, now: Moment) -> Correction {
  Correction { ticket: @ticket, at: now, old_plot: @plot, new_plot }
}

// A lot goes through these in order, and skips none, but it stops short if it's discarded or
// cancelled. `queued` is its first basket's wait for a trough.
pub type Stage = queued | filling | withering | ready | rolling | resting | drying | finished

pub type Lot {
  pub readonly number: Int,
  pub readonly plot: Name,
  pub readonly trough: Name,
  // A lot keeps the recipe that it began with, even if the layout is changed.
  pub readonly recipe: Recipe,
  pub readonly baskets: List<Basket>,
  pub readonly fresh_grams: LotGrams,
  pub readonly stage: Stage,
  // When each stage began, up to the present one.
  pub readonly began: List<Moment>,
  pub readonly readings: List<Reading> = [],
  // Whether a person called it ready, when the scale hadn't.
  pub readonly is_ready_by_hand: Bool = false,
  pub readonly booking: Booking? = none,
  // The machines that it really went into, and what came out.
  pub readonly roller: Name? = none,
  pub readonly dryer: Name? = none,
  pub readonly made_grams: Grams? = none,
  // Whether the clock jumped while its leaf was here, so that its times may not be true.
  pub readonly has_doubtful_times: Bool = false,
  // Each change to its baskets, including those that were made in the queue.
  pub readonly corrections: List<Correction> = [],
  // Whether a correction has taken it over a trough's load, and none has brought it back.
  pub readonly is_overloaded: Bool = false,
  // The longest that any basket waited before it joined the first.
  pub readonly later_wait: Duration = 0s,
}
  // Leaf from different trial plots never shares a lot.
  claim every basket in @baskets { basket.plot == @plot }
  claim @fresh_grams == @baskets.sum(basket => basket.grams)
  claim @began.size == Int(@stage) + 1
  // Once rolling has begun, a booking can be moved, but never taken away.
  claim if Int(@stage) >= Int(Stage.rolling) { @booking is not none and @roller is not none }
  claim if Int(@stage) >= Int(Stage.drying) { @dryer is not none }
  claim if @stage is :finished { @made_grams is not none }
  // Its booking has the machines that it really went into, and the times when it did.
  claim if Int(@stage) >= Int(Stage.rolling) and @booking is some(booking) {
    @roller == booking.roll.machine and @began.get(Int(Stage.rolling)) == booking.roll.from
  }
  claim if Int(@stage) >= Int(Stage.drying) and @booking is some(booking) {
    @dryer == booking.dry.machine and @began.get(Int(Stage.drying)) == booking.dry.from
  }
  // Until then, rolled leaf is booked for the whole of its drying.
  claim if @stage is :rolling | :resting and @booking is some(booking) {
    booking.dry.until == booking.dry.from + @recipe.dry_minutes * 1m
  }
  // There's no other way for a lot to get past `ready`.
  claim every method except [start_rolling] {
    if (old self).is_in_trough() { @is_in_trough() }
  }

pub Lot is Bytes

pub type Ending = finished | discarded(reason: Name) | cancelled

// A lot that has left the factory, just as it was then. If it didn't finish, its last stage is the
// one that was cut off.
pub type Ended { pub readonly lot: Lot, pub readonly at: Moment, pub readonly ending: Ending }
  claim (@ending is :finished) == (@lot.stage is :finished)
  claim if @ending is :finished { @lot.began.last() == @at }

pub Ended is Bytes

pub fn Ended.finished(take lot: Lot) -> Ended {
  proved require lot.stage is :finished

  Ended { at: lot.since(), lot, ending: :finished }
}

pub fn Ended.cut_off(take lot: Lot, at: Moment, ending: Ending) -> Ended {
  proved require lot.stage is not :finished and ending is not :finished

  Ended { lot, at, ending }
}

pub fn Lot.new(number: Int, trough: Name, recipe: Recipe, first: Basket, now: Moment) -> Lot {
  Lot {
    number,
    plot: first.plot,
    trough,
    recipe,
    baskets: [first],
    fresh_grams: first.grams,
    stage: :filling,
    began: [first.arrived, now],
  }
}

pub fn Lot.label(self) -> Text { "L{@number}" }

// Lots with different numbers have different labels, which name their records' files.
pub proof fn labels_differ(one: Lot, other: Lot) {
  claim if one.number != other.number { one.label() != other.label() }
}

// When its present stage began.
pub fn Lot.since(self) -> Moment {
  claim @began.last() == result

  @began[Int(@stage)]
}

pub fn Lot.is_in_trough(self) -> Bool { @stage is :filling | :withering | :ready }

pub fn Lot.shares_place_with(self, other: Lot) -> Bool {
  (@is_in_trough() and other.is_in_trough() and @trough == other.trough)
    or (@stage is :rolling and other.stage is :rolling and @roller == other.roller)
    or (@stage is :drying and other.stage is :drying and @dryer == other.dryer)
}

pub fn Lot.is_in_machine(self, machine: Name) -> Bool {
  (@stage is :rolling and @roller == machine) or (@stage is :drying and @dryer == machine)
}

// Every stage from the one at position `first` began now. The exceptions are the two that begin by
// themselves, even if the worker is down: withering when the trough's time runs out, and being
// ready once the leaf has had both its last reading and its shortest wither.
spec fn Lot.is_timed_at(self, now: Moment, first: Int) -> Bool {
  every position, began in @began {
    if position >= first {
      if position == Int(Stage.withering) {
        began == min(now, @began[Int(Stage.filling)] + @recipe.fill_minutes * 1m)
      } else if position == Int(Stage.ready) and not @is_ready_by_hand {
        @last_reading() is some(last)
          and began == max(last.at, @began[Int(Stage.withering)] + @recipe.wither_min_minutes * 1m)
      } else {
        began == now
      }
    }
  }
}

// The baskets from position `first` on joined it now. It has the longest of their waits and this
// earlier one.
spec fn Lot.has_timed_waits(self, now: Moment, first: Int, earlier: Duration) -> Bool {
  @later_wait >= earlier
    and (every position, basket in @baskets {
      if position >= first { now - basket.arrived <= @later_wait }
    })
    and (@later_wait == earlier or any position, basket in @baskets {
      position >= first and now - basket.arrived == @later_wait
    })
}

// It was opened now, on this recipe, and its wait counts from its first basket's arrival.
pub spec fn Lot.is_opened_at(self, now: Moment, recipe: Recipe) -> Bool {
  @recipe == recipe
    and not @is_overloaded
    and @baskets.first()?.arrived == @began[Int(Stage.queued)]
    and @is_timed_at(now, Int(Stage.filling))
    and @has_timed_waits(now, 1, 0s)
}

// It's the same lot as `was`. Nothing in its past has changed, and any new stage began now.
pub spec fn Lot.follows_from(self, was: Lot, now: Moment) -> Bool {
  @number == was.number
    and @plot == was.plot
    and @trough == was.trough
    and @recipe == was.recipe
    and was.baskets.is_prefix_of(@baskets)
    and was.corrections.is_prefix_of(@corrections)
    and @is_overloaded == was.is_overloaded
    and was.began.is_prefix_of(@began)
    and @is_timed_at(now, was.began.size)
    and @has_timed_waits(now, was.baskets.size, was.later_wait)
    and (if was.has_doubtful_times { @has_doubtful_times })
    and (if Int(was.stage) >= Int(Stage.rolling) { @roller == was.roller })
    and (if Int(was.stage) >= Int(Stage.drying) { @dryer == was.dryer })
}

// It's `was`, except that the basket at this position now has this weight, or has gone if that's 0.
// The change is listed. The only new time is that a withering lot may be ready from now.
pub spec fn Lot.is_reweighed(
  self,
  was: Lot,
  position: Size,
  grams: Int,
  trough_grams: Grams,
  now: Moment,
) -> Bool {
  position < was.baskets.size
    and (if grams == 0 {
      @baskets == was.baskets[..position] + was.baskets[position + 1..]
    } else {
      is_corrected(@baskets, was.baskets, position, grams)
    })
    and lists_change(@corrections, was.corrections, was.baskets[position], grams, now)
    and @later_wait == was.later_wait
    and @is_overloaded
      == (@fresh_grams > trough_grams and (was.is_overloaded or @fresh_grams > was.fresh_grams))
    and (@began == was.began or (was.stage is :withering and @began == was.began + [now]))
    and (@number, @plot, @trough, @recipe) == (was.number, was.plot, was.trough, was.recipe)
    and (@roller, @dryer, @booking, @made_grams)
      == (was.roller, was.dryer, was.booking, was.made_grams)
    and @readings == was.readings
    and @is_ready_by_hand == was.is_ready_by_hand
    and @has_doubtful_times == was.has_doubtful_times
}

// They're the same baskets, except that the one at this position has this weight.
pub spec fn is_corrected(baskets: [Basket], earlier: [Basket], position: Size, grams: Int) -> Bool {
  baskets.size == earlier.size and every index, was in earlier {
    spec basket = baskets[index]
    (basket.ticket, basket.plot, basket.arrived) == (was.ticket, was.plot, was.arrived)
      and basket.grams == if index == position { grams } else { was.grams }
  }
}

// The list has one more entry, which says that this basket was given this weight now.
pub spec fn lists_change(
  list: [Correction],
  earlier: [Correction],
  was: Basket,
  grams: Int,
  now: Moment,
) -> Bool {
  list.last() is some(last)
    and list == earlier + [last]
    and (last.ticket, last.at) == (was.ticket, now)
    and (last.old_grams == was.grams and last.new_grams == grams)
    and (last.old_plot is none and last.new_plot is none)
}

// It's `was`, except that it and its only basket are now of this plot. The change is listed. The
// only new time is that it withers from now, if its trough closes.
pub spec fn Lot.is_relabelled(self, was: Lot, plot: Name, closes: Bool, now: Moment) -> Bool {
  @plot == plot
    and was.baskets.size == 1
    and has_new_plot(@baskets, was.baskets, 0, plot)
    and lists_new_plot(@corrections, was.corrections, was.baskets[0], plot, now)
    and (if closes {
      was.stage is :filling
        and @began.last() is some(closed)
        and @began == was.began + [closed]
        and @is_timed_at(now, was.began.size)
    } else {
      @began == was.began
    })
    and (@number, @trough, @recipe) == (was.number, was.trough, was.recipe)
    and (@roller, @dryer, @booking, @made_grams)
      == (was.roller, was.dryer, was.booking, was.made_grams)
    and (@fresh_grams == was.fresh_grams and @readings == was.readings)
    and (@is_ready_by_hand, @has_doubtful_times, @is_overloaded, @later_wait)
      == (was.is_ready_by_hand, was.has_doubtful_times, was.is_overloaded, was.later_wait)
}

// They're the same baskets, except that the one at this position is of this plot.
pub spec fn has_new_plot(baskets: [Basket], earlier: [Basket], position: Size, plot: Name) -> Bool {
  baskets.size == earlier.size and every index, was in earlier {
    spec basket = baskets[index]
    (basket.ticket, basket.grams, basket.arrived) == (was.ticket, was.grams, was.arrived)
      and basket.plot == if index == position { plot } else { was.plot }
  }
}

// The list has one more entry, which says that this basket was given this plot now.
pub spec fn lists_new_plot(
  list: [Correction],
  earlier: [Correction],
  was: Basket,
  plot: Name,
  now: Moment,
) -> Bool {
  list.last() is some(last)
    and list == earlier + [last]
    and (last.ticket, last.at) == (was.ticket, now)
    and (last.old_plot == was.plot and last.new_plot == plot)
    and (last.old_grams is none and last.new_grams is none)
}

// Returns false if the basket doesn't fit.
pub fn Lot.add(edit self, basket: Basket, trough_grams: Grams, now: Moment) -> Bool {
  proved require @stage is :filling and basket.plot == @plot

  if @fresh_grams + basket.grams > trough_grams { return false }
  @baskets.push(basket)
  @fresh_grams += basket.grams
  @later_wait = max(@later_wait, now - basket.arrived)
  true
}

// Takes over the changes that were made to a basket while it was queued.
pub fn Lot.inherit(edit self, corrections: [Correction]) { @corrections.extend(corrections) }

pub fn Lot.correct(edit self, position: Size, grams: Grams, trough_grams: Grams, now: Moment) {
  require position < @baskets.size
  claim @is_reweighed(old self, position, grams, trough_grams, now)

  was = @baskets[position]
  @baskets[position].grams = grams
  @fresh_grams += grams - was.grams
  @corrections.push(was.correction(grams, now))
  if grams > was.grams and @fresh_grams > trough_grams { @is_overloaded = true }
  @follow_new_weight(trough_grams, now)
}

pub fn Lot.withdraw(edit self, position: Size, trough_grams: Grams, now: Moment) {
  require position < @baskets.size
  claim @is_reweighed(old self, position, 0, trough_grams, now)

  was = @baskets.remove(position)
  @fresh_grams -= was.grams
  @corrections.push(was.correction(0, now))
  @follow_new_weight(trough_grams, now)
}

// Its only basket is really from this plot, and so the whole lot is.
pub fn Lot.relabel(edit self, plot: Name, now: Moment) {
  proved require @baskets.size == 1

  @corrections.push(@baskets[0].relabelling(plot, now))
  @baskets[0].plot = plot
  @plot = plot
}

fn Lot.follow_new_weight(edit self, trough_grams: Grams, now: Moment) {
  if @fresh_grams <= trough_grams { @is_overloaded = false }

  // It may have had its readings long ago, but nobody could have rolled it until now.
  if @is_withered(now) {
    @began.push(now)
    @stage = :ready
  }
}

pub fn Lot.doubt_times(edit self) { @has_doubtful_times = true }

pub fn Lot.closes_at(self) -> Moment { @began[Int(Stage.filling)] + minutes(@recipe.fill_minutes) }

// Takes no more baskets. If the worker was stopped, that may have been due before now.
pub fn Lot.close(edit self, now: Moment) {
  proved require @stage is :filling

  @began.push(min(now, @closes_at()))
  @stage = :withering
}

pub fn Lot.last_reading(self) -> Reading? { withering.last_reading(@readings, @fresh_grams) }

// Whether it has been withering for too long with nothing from its scale.
pub fn Lot.is_silent(self, now: Moment) -> Bool {
  @stage is :withering
    and now - (@last_reading()?.at else @since()) > minutes(withering.silence_minutes)
}

// A second reading in the same minute replaces the first, so one that's sent twice counts once.
// One that's being ignored is kept, since it may be the correction that was wrong.
pub fn Lot.weigh(edit self, grams: Grams, now: Moment) {
  proved require withering.is_plausible(grams, @fresh_grams)

  if @readings.last() is some(last)
      and last.at == now
      and withering.is_plausible(last.grams, @fresh_grams) {
    _ = @readings.pop()
  }

  @readings.push(Reading { at: now, grams })
}

// Withering is chemical too, so leaf that has lost its water early still gets the shortest time.
fn Lot.withered_at(self) -> Moment? {
  if not withering.has_reached_target(@readings, @fresh_grams, @recipe) { return none }
  max((try @last_reading()).at, @since() + minutes(@recipe.wither_min_minutes))
}

pub fn Lot.is_withered(self, now: Moment) -> Bool {
  @stage is :withering and @withered_at() is some(at) and at <= now
}

// If the worker was stopped, the leaf may have been ready before now.
pub fn Lot.end_withering(edit self, now: Moment) {
  proved require @stage is :withering

  @is_ready_by_hand = not @is_withered(now)
  @began.push(min(now, @withered_at() else now))
  @stage = :ready
}

// Returns when a withering lot should be ready, or none if it isn't drying. One that's overdue may
// be ready at any minute.
pub fn Lot.ready_estimate(self, now: Moment) -> Moment? {
  require @stage is :withering

  max(now + 1m, try withering.estimate(@readings, @fresh_grams, @recipe, @since()))
}

// Whether it's booked into a dryer for any part of this slot.
pub fn Lot.counts_on(self, slot: Slot) -> Bool {
  @booking is some(booking) and booking.dry.clashes_with(slot)
}

// A new booking can't move a lot from a machine that it has gone into, or shorten its drying.
pub spec fn Lot.may_take(self, proposal: Booking?) -> Bool {
  if Int(@stage) < Int(Stage.rolling) { return true }
  (some(was), some(next)) = (@booking, proposal) else return false
  if next.roll.machine != was.roll.machine or next.roll.from != was.roll.from { return false }
  if @stage is :rolling | :resting {
    next.dry.until == next.dry.from + @recipe.dry_minutes * 1m
  } else {
    next.dry.machine == was.dry.machine and next.dry.from == was.dry.from
  }
}

pub fn Lot.book(edit self, booking: Booking?) {
  require booking is not none or @is_in_trough()
  proved require @may_take(booking)

  @booking = booking
}

// Only `Factory.start_rolling` may call this, since a lot can't tell if its dryer is assured.
pub fn Lot.start_rolling(edit self, roller: Name, now: Moment) {
  proved require @stage is :ready
  proved require @booking is some(booking)
    and booking.roll.machine == roller
    and booking.roll.from == now
    and booking.dry.until == booking.dry.from + @recipe.dry_minutes * 1m

  @roller = roller
  @began.push(now)
  @stage = :rolling
}

pub fn Lot.end_rolling(edit self, now: Moment) {
  proved require @stage is :rolling

  @began.push(now)
  @stage = :resting
}

pub fn Lot.start_drying(edit self, dryer: Name, now: Moment) {
  proved require @stage is :resting
  proved require @booking is some(booking)
    and booking.dry.machine == dryer
    and booking.dry.from == now

  @dryer = dryer
  @began.push(now)
  @stage = :drying
}

// Tea is at least a twentieth of its fresh leaf, and never outweighs it. Nor does it outweigh the
// withered leaf, unless it's less than a gram over the recipe's target, since then it may be the
// scale that was wrong.
pub spec fn Lot.could_make(self, tea_grams: Grams) -> Bool {
  tea_grams <= @fresh_grams <= 20 * tea_grams
    and ((@last_reading() is some(last) and tea_grams <= last.grams)
      or (tea_grams - 1) * 100 < @fresh_grams * @recipe.wither_percent)
}

// Whatever its recipe and its readings, a lot isn't kept in its dryer with a usual yield, of 20% to
// 30%. Nor is it finished with that weight less its last digit.
pub proof fn limits_suit_a_usual_yield(lot: Lot, tea_grams: Grams) {
  require 20 * lot.fresh_grams <= 100 * tea_grams <= 30 * lot.fresh_grams
  claim lot.could_make(tea_grams)
  claim if tea_grams >= 10 { not lot.could_make(tea_grams / 10) }
}

pub fn Lot.least_tea(self) -> Int { @fresh_grams.ceil_div(20) }

// The greater of its last reading and its target weight.
pub fn Lot.most_tea(self) -> Int {
  target_grams = (@fresh_grams * @recipe.wither_percent).ceil_div(100)
  last = @last_reading() else return target_grams
  max(last.grams, target_grams)
}

pub fn Lot.end_drying(edit self, made_grams: Grams, now: Moment) {
  proved require @stage is :drying

  // As a claim on the type, this would turn away an older state whose tea was outside the limits.
  proved require @could_make(made_grams)

  @made_grams = made_grams
  @began.push(now)
  @stage = :finished
}
