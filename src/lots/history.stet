// Terms for the claims that a lot keeps its past, and that its stages are truly timed.
part of lots

// Every stage from the one at position `first` began now. The exceptions are the two that begin by
// themselves, even if the worker is down: withering when the trough's time runs out, and being
// ready once the leaf has had both its last reading and its shortest wither.
spec fn Lot.is_timed_at(self, now: Moment, first: Int) -> Bool {
  every position, began in @began {
    if position >= first {
      if position == Int(Stage.withering) {
        began == min(now, @began[Int(Stage.filling)] + @recipe.fill_minutes * 1m)
      } else if position == Int(Stage.ready) and not @is_ready_by_hand {
        @last_reading() is some(last)
          and began == max(last.at, @began[Int(Stage.withering)] + @recipe.wither_min_minutes * 1m)
      } else {
        began == now
      }
    }
  }
}

// The baskets from position `first` on joined it now. It has the longest of their waits and this
// earlier one.
spec fn Lot.has_timed_waits(self, now: Moment, first: Int, earlier: Duration) -> Bool {
  @later_wait >= earlier
    and (every position, basket in @baskets {
      if position >= first { now - basket.arrived <= @later_wait }
    })
    and (@later_wait == earlier or any position, basket in @baskets {
      position >= first and now - basket.arrived == @later_wait
    })
}

// It was opened now, on this recipe, and its wait counts from its first basket's arrival.
pub spec fn Lot.is_opened_at(self, now: Moment, recipe: Recipe) -> Bool {
  @recipe == recipe
    and not @is_overloaded
    and @baskets.first()?.arrived == @began[Int(Stage.queued)]
    and @is_timed_at(now, Int(Stage.filling))
    and @has_timed_waits(now, 1, 0s)
}

// It's the same lot as `was`. Nothing in its past has changed, and any new stage began now.
pub spec fn Lot.follows_from(self, was: Lot, now: Moment) -> Bool {
  @number == was.number
    and @plot == was.plot
    and @trough == was.trough
    and @recipe == was.recipe
    and was.baskets.is_prefix_of(@baskets)
    and was.corrections.is_prefix_of(@corrections)
    and @is_overloaded == was.is_overloaded
    and was.began.is_prefix_of(@began)
    and @is_timed_at(now, was.began.size)
    and @has_timed_waits(now, was.baskets.size, was.later_wait)
    and (if was.has_doubtful_times { @has_doubtful_times })
    and (if Int(was.stage) >= Int(Stage.rolling) { @roller == was.roller })
    and (if Int(was.stage) >= Int(Stage.drying) { @dryer == was.dryer })
}
