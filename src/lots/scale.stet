// What a lot's scale says of it: its readings, when it has withered, and when it's silent.
part of lots

pub fn Lot.last_reading(self) -> Reading? { withering.last_reading(@readings, @fresh_grams) }

// Whether it has been withering for too long with nothing from its scale.
pub fn Lot.is_silent(self, now: Moment) -> Bool {
  @stage is :withering
    and now - (@last_reading()?.at else @since()) > minutes(withering.silence_minutes)
}

// A second reading in the same minute replaces the first, so one that's sent twice counts once.
// One that's being ignored is kept, since it may be the correction that was wrong.
pub fn Lot.weigh(edit self, grams: Grams, now: Moment) {
  proved require withering.is_plausible(grams, @fresh_grams)

  if @readings.last() is some(last)
      and last.at == now
      and withering.is_plausible(last.grams, @fresh_grams) {
    _ = @readings.pop()
  }

  @readings.push(Reading { at: now, grams })
}

// Withering is chemical too, so leaf that has lost its water early still gets the shortest time.
fn Lot.withered_at(self) -> Moment? {
  if not withering.has_reached_target(@readings, @fresh_grams, @recipe) { return none }
  max((try @last_reading()).at, @since() + minutes(@recipe.wither_min_minutes))
}

pub fn Lot.is_withered(self, now: Moment) -> Bool {
  @stage is :withering and @withered_at() is some(at) and at <= now
}

// If the worker was stopped, the leaf may have been ready before now.
pub fn Lot.end_withering(edit self, now: Moment) {
  proved require @stage is :withering

  @is_ready_by_hand = not @is_withered(now)
  @began.push(min(now, @withered_at() else now))
  @stage = :ready
}

// Returns when a withering lot should be ready, or none if it isn't drying. One that's overdue may
// be ready at any minute.
pub fn Lot.ready_estimate(self, now: Moment) -> Moment? {
  require @stage is :withering

  max(now + 1m, try withering.estimate(@readings, @fresh_grams, @recipe, @since()))
}
