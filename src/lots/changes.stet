// How a lot follows a basket that's corrected, relabelled or withdrawn.
part of lots

// Each of the three changes has a term for claims, which says that the lot is `was` but for that
// change, and that the change is listed.

// The basket at this position has this weight.
pub spec fn Lot.is_reweighed(
  self,
  was: Lot,
  position: Size,
  grams: Grams,
  trough_grams: Grams,
  now: Moment,
) -> Bool {
  before = was.baskets.get(position) else return false
  differs_only_at(@baskets, was.baskets, position)
    and @baskets[position] == Basket { ..before, grams }
    and lists_change(
      @corrections,
      was.corrections,
      before.ticket,
      :reweighed(before.grams, grams),
      now,
    )
    and @has_followed_new_weight(was, trough_grams, now)
}

// The basket at this position has gone.
pub spec fn Lot.is_withdrawn_from(
  self,
  was: Lot,
  position: Size,
  trough_grams: Grams,
  now: Moment,
) -> Bool {
  before = was.baskets.get(position) else return false
  @baskets == was.baskets[..position] + was.baskets[position + 1..]
    and lists_change(@corrections, was.corrections, before.ticket, :withdrawn(before.grams), now)
    and @has_followed_new_weight(was, trough_grams, now)
}

// It and its only basket are of this plot. The only new time is that it withers from now, if its
// trough closes.
pub spec fn Lot.is_relabelled(self, was: Lot, plot: Name, closes: Bool, now: Moment) -> Bool {
  [before] = was.baskets else return false
  @plot == plot
    and @baskets == [Basket { ..before, plot }]
    and lists_change(
      @corrections,
      was.corrections,
      before.ticket,
      :relabelled(before.plot, plot),
      now,
    )
    and (if closes {
      was.stage is :filling
        and @began.last() is some(closed)
        and @began == was.began + [closed]
        and @is_timed_at(now, was.began.size)
    } else {
      @began == was.began
    })
    and (@fresh_grams, @is_overloaded) == (was.fresh_grams, was.is_overloaded)
    and @keeps_the_rest(was)
}

// Its load is judged again. The only new time is that a withering lot may be ready from now.
spec fn Lot.has_followed_new_weight(self, was: Lot, trough_grams: Grams, now: Moment) -> Bool {
  @is_overloaded
      == (@fresh_grams > trough_grams and (was.is_overloaded or @fresh_grams > was.fresh_grams))
    and (@began == was.began or (was.stage is :withering and @began == was.began + [now]))
    and @plot == was.plot
    and @keeps_the_rest(was)
}

// No change to a basket touches any of these.
spec fn Lot.keeps_the_rest(self, was: Lot) -> Bool {
  (@number, @trough, @recipe) == (was.number, was.trough, was.recipe)
    and (@roller, @dryer, @booking, @made_grams)
      == (was.roller, was.dryer, was.booking, was.made_grams)
    and @readings == was.readings
    and (@is_ready_by_hand, @has_doubtful_times, @later_wait)
      == (was.is_ready_by_hand, was.has_doubtful_times, was.later_wait)
}

pub fn Lot.correct(edit self, position: Size, grams: Grams, trough_grams: Grams, now: Moment) {
  require position < @baskets.size
  claim @is_reweighed(old self, position, grams, trough_grams, now)

  was = @baskets[position]
  @baskets[position].grams = grams
  @fresh_grams += grams - was.grams
  @corrections.push(was.correction(:reweighed(was.grams, grams), now))
  if grams > was.grams and @fresh_grams > trough_grams { @is_overloaded = true }
  @follow_new_weight(trough_grams, now)
}

pub fn Lot.withdraw(edit self, position: Size, trough_grams: Grams, now: Moment) {
  require position < @baskets.size
  claim @is_withdrawn_from(old self, position, trough_grams, now)

  was = @baskets.remove(position)
  @fresh_grams -= was.grams
  @corrections.push(was.correction(:withdrawn(was.grams), now))
  @follow_new_weight(trough_grams, now)
}

// Its only basket is really from this plot, and so the whole lot is.
pub fn Lot.relabel(edit self, plot: Name, now: Moment) {
  proved require @baskets.size == 1

  @corrections.push(@baskets[0].correction(:relabelled(@plot, plot), now))
  @baskets[0].plot = plot
  @plot = plot
}

fn Lot.follow_new_weight(edit self, trough_grams: Grams, now: Moment) {
  if @fresh_grams <= trough_grams { @is_overloaded = false }

  // It may have had its readings long ago, but nobody could have rolled it until now.
  if @is_withered(now) {
    @began.push(now)
    @stage = :ready
  }
}
