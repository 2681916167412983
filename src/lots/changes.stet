// How a lot follows a basket that's corrected, relabelled or withdrawn.
part of lots

// It's `was`, except that the basket at this position now has this weight, or has gone if that's 0.
// The change is listed. The only new time is that a withering lot may be ready from now.
pub spec fn Lot.is_reweighed(
  self,
  was: Lot,
  position: Size,
  grams: Int,
  trough_grams: Grams,
  now: Moment,
) -> Bool {
  position < was.baskets.size
    and (if grams == 0 {
      @baskets == was.baskets[..position] + was.baskets[position + 1..]
    } else {
      is_corrected(@baskets, was.baskets, position, grams)
    })
    and lists_change(@corrections, was.corrections, was.baskets[position], grams, now)
    and @later_wait == was.later_wait
    and @is_overloaded
      == (@fresh_grams > trough_grams and (was.is_overloaded or @fresh_grams > was.fresh_grams))
    and (@began == was.began or (was.stage is :withering and @began == was.began + [now]))
    and (@number, @plot, @trough, @recipe) == (was.number, was.plot, was.trough, was.recipe)
    and (@roller, @dryer, @booking, @made_grams)
      == (was.roller, was.dryer, was.booking, was.made_grams)
    and @readings == was.readings
    and @is_ready_by_hand == was.is_ready_by_hand
    and @has_doubtful_times == was.has_doubtful_times
}

// They're the same baskets, except that the one at this position has this weight.
pub spec fn is_corrected(baskets: [Basket], earlier: [Basket], position: Size, grams: Int) -> Bool {
  baskets.size == earlier.size and every index, was in earlier {
    spec basket = baskets[index]
    (basket.ticket, basket.plot, basket.arrived) == (was.ticket, was.plot, was.arrived)
      and basket.grams == if index == position { grams } else { was.grams }
  }
}

// The list has one more entry, which says that this basket was given this weight now.
pub spec fn lists_change(
  list: [Correction],
  earlier: [Correction],
  was: Basket,
  grams: Int,
  now: Moment,
) -> Bool {
  list.last() is some(last)
    and list == earlier + [last]
    and (last.ticket, last.at) == (was.ticket, now)
    and (last.old_grams == was.grams and last.new_grams == grams)
    and (last.old_plot is none and last.new_plot is none)
}

// It's `was`, except that it and its only basket are now of this plot. The change is listed. The
// only new time is that it withers from now, if its trough closes.
pub spec fn Lot.is_relabelled(self, was: Lot, plot: Name, closes: Bool, now: Moment) -> Bool {
  @plot == plot
    and was.baskets.size == 1
    and has_new_plot(@baskets, was.baskets, 0, plot)
    and lists_new_plot(@corrections, was.corrections, was.baskets[0], plot, now)
    and (if closes {
      was.stage is :filling
        and @began.last() is some(closed)
        and @began == was.began + [closed]
        and @is_timed_at(now, was.began.size)
    } else {
      @began == was.began
    })
    and (@number, @trough, @recipe) == (was.number, was.trough, was.recipe)
    and (@roller, @dryer, @booking, @made_grams)
      == (was.roller, was.dryer, was.booking, was.made_grams)
    and (@fresh_grams == was.fresh_grams and @readings == was.readings)
    and (@is_ready_by_hand, @has_doubtful_times, @is_overloaded, @later_wait)
      == (was.is_ready_by_hand, was.has_doubtful_times, was.is_overloaded, was.later_wait)
}

// They're the same baskets, except that the one at this position is of this plot.
pub spec fn has_new_plot(baskets: [Basket], earlier: [Basket], position: Size, plot: Name) -> Bool {
  baskets.size == earlier.size and every index, was in earlier {
    spec basket = baskets[index]
    (basket.ticket, basket.grams, basket.arrived) == (was.ticket, was.grams, was.arrived)
      and basket.plot == if index == position { plot } else { was.plot }
  }
}

// The list has one more entry, which says that this basket was given this plot now.
pub spec fn lists_new_plot(
  list: [Correction],
  earlier: [Correction],
  was: Basket,
  plot: Name,
  now: Moment,
) -> Bool {
  list.last() is some(last)
    and list == earlier + [last]
    and (last.ticket, last.at) == (was.ticket, now)
    and (last.old_plot == was.plot and last.new_plot == plot)
    and (last.old_grams is none and last.new_grams is none)
}

pub fn Lot.correct(edit self, position: Size, grams: Grams, trough_grams: Grams, now: Moment) {
  require position < @baskets.size
  claim @is_reweighed(old self, position, grams, trough_grams, now)

  was = @baskets[position]
  @baskets[position].grams = grams
  @fresh_grams += grams - was.grams
  @corrections.push(was.correction(grams, now))
  if grams > was.grams and @fresh_grams > trough_grams { @is_overloaded = true }
  @follow_new_weight(trough_grams, now)
}

pub fn Lot.withdraw(edit self, position: Size, trough_grams: Grams, now: Moment) {
  require position < @baskets.size
  claim @is_reweighed(old self, position, 0, trough_grams, now)

  was = @baskets.remove(position)
  @fresh_grams -= was.grams
  @corrections.push(was.correction(0, now))
  @follow_new_weight(trough_grams, now)
}

// Its only basket is really from this plot, and so the whole lot is.
pub fn Lot.relabel(edit self, plot: Name, now: Moment) {
  proved require @baskets.size == 1

  @corrections.push(@baskets[0].relabelling(plot, now))
  @baskets[0].plot = plot
  @plot = plot
}

fn Lot.follow_new_weight(edit self, trough_grams: Grams, now: Moment) {
  if @fresh_grams <= trough_grams { @is_overloaded = false }

  // It may have had its readings long ago, but nobody could have rolled it until now.
  if @is_withered(now) {
    @began.push(now)
    @stage = :ready
  }
}
