// A lot's booking, and how that may be moved.
part of lots

// Whether it's booked into a dryer for any part of this slot.
pub fn Lot.counts_on(self, slot: Slot) -> Bool {
  @booking is some(booking) and booking.dry.clashes_with(slot)
}

// A new booking can't move a lot from a machine that it has gone into, or shorten its drying.
pub spec fn Lot.may_take(self, proposal: Booking?) -> Bool {
  if Int(@stage) < Int(Stage.rolling) { return true }
  (some(was), some(next)) = (@booking, proposal) else return false
  if next.roll.machine != was.roll.machine or next.roll.from != was.roll.from { return false }
  if @stage is :rolling | :resting {
    next.dry.until == next.dry.from + @recipe.dry_minutes * 1m
  } else {
    next.dry.machine == was.dry.machine and next.dry.from == was.dry.from
  }
}

pub fn Lot.book(edit self, booking: Booking?) {
  require booking is not none or @is_in_trough()
  proved require @may_take(booking)

  @booking = booking
}
