// The factory's rollers and dryers. A plan only proposes when to use them, and these rules decide.
part of factory

// Notes that a machine won't be free for this long from now. It replaces any earlier delay, and 0
// just lifts that.
pub fn Factory.delay(edit self, machine: Name, length: Minutes) {
  claim fails == not (@layout.rollers.has(machine) or @layout.dryers.has(machine))
  claim if fails { identical(self, old self) }
  claim if succeeds and length > 0 { @delays.get(machine) == @now + length * 1m }
  claim if succeeds and length == 0 { not @delays.has(machine) }
  claim if length == 0 and not (old @delays).has(machine) { self == old self }
  claim every other, free_at in old @delays {
    if other != machine { @delays.get(other) == free_at }
  }

  // Only asking for more time excuses a machine that has kept a lot past its recipe's.
  claim if succeeds {
    @is_overdue(machine)
      == (length == 0 and any lot in @lots {
        (lot.stage is :rolling
            and lot.roller == machine
            and @now > lot.since() + lot.recipe.roll_minutes * 1m)
          or (lot.stage is :drying
            and lot.dryer == machine
            and @now > lot.since() + lot.recipe.dry_minutes * 1m)
      })
  }

  if not @layout.has_machine(machine) {
    fail Refusal { reason: "there's no roller or dryer {machine}" }
  }

  if length == 0 {
    _ = @delays.swap_remove(machine)
  } else {
    @delays[machine] = @now + minutes(length)
  }
}

// Returns now, unless the machine has reported a delay that isn't over.
pub fn Factory.delayed_until(self, machine: Name) -> Moment {
  max(@now, @delays.get(machine) else @now)
}

// When a lot that's in this machine should come out.
pub fn Factory.due_out(self, lot: Lot, machine: Name) -> Moment {
  length = if lot.stage is :rolling { lot.recipe.roll_minutes } else { lot.recipe.dry_minutes }
  usual_end = lot.since() + minutes(length)
  max(usual_end, @delays.get(machine) else usual_end)
}

// Whether a machine has kept a lot past its time, and hasn't said for how much longer.
pub fn Factory.is_overdue(self, machine: Name) -> Bool {
  @lots.any(lot => lot.is_in_machine(machine) and @due_out(lot, machine) < @now)
}

fn Factory.is_idle(self, machine: Name) -> Bool {
  @delayed_until(machine) == @now and not @lots.any(lot => lot.is_in_machine(machine))
}

// A machine of this kind that the factory has, and whose last delay is over.
spec fn Factory.is_in_service(self, machine: Name, kind: [Name]) -> Bool {
  kind.has(machine) and if @delays.get(machine) is some(free_at) { free_at <= @now }
}

// Replaces every lot's booking. They're in the same order as `lots`.
pub fn Factory.rebook(edit self, bookings: [Booking?]) {
  require bookings.size == @lots.size
  proved require every index, lot in @lots { lot.may_take(bookings[index]) }

  for index, booking in bookings { @lots[index].book(booking) }
}

// Whether the lot at `index` could count on this slot, if it began to roll now.
fn Factory.is_dryer_assured(self, index: Size, slot: Slot) -> Bool {
  require index < @lots.size

  recipe = @lots[index].recipe
  rest_end = @now + minutes(recipe.roll_minutes) + minutes(recipe.rest_minutes)
  if slot.from != rest_end or slot.until != rest_end + minutes(recipe.dry_minutes) { return false }
  if not @layout.dryers.has(slot.machine) { return false }
  if @delayed_until(slot.machine) > rest_end or @is_overdue(slot.machine) { return false }
  if @lots.any(lot => lot.is_in_machine(slot.machine) and @due_out(lot, slot.machine) > rest_end) {
    return false
  }

  every other in 0..@lots.size { other == index or not @lots[other].counts_on(slot) }
}

// Starts to roll the lot at `index` if it's ready, its turn has come and its dryer is assured.
pub fn Factory.start_rolling(edit self, index: Size) -> Bool {
  require index < @lots.size
  claim if not result { identical(self, old self) }
  claim if result {
    old @lots[index].stage == :ready and @has_moved(old @lots, @lots[index].number, :rolling)
  }

  // Leaf only goes onto a roller that's in service.
  claim if result {
    @lots[index].roller is some(roller) and @is_in_service(roller, @layout.rollers)
  }

  // Rolling never starts without a dryer booked for the end of the rest.
  claim if result {
    @lots[index].booking is some(booking)
      and @layout.dryers.has(booking.dry.machine)
      and booking.dry.from
        == @now + @lots[index].recipe.roll_minutes * 1m + @lots[index].recipe.rest_minutes * 1m
      and booking.dry.until == booking.dry.from + @lots[index].recipe.dry_minutes * 1m
  }

  // Leaf is never rolled for a dryer that's known to be out of action then, that's stuck with
  // another lot, or that another lot is counting on.
  claim if result and @lots[index].booking is some(booking) {
    spec dryer = booking.dry.machine
    (if @delays.get(dryer) is some(free_at) { free_at <= booking.dry.from })
      and every other in 0..@lots.size {
        spec lot = @lots[other]
        (if lot.stage is :drying and lot.dryer == dryer {
          @now <= lot.since() + lot.recipe.dry_minutes * 1m
            or (@delays.get(dryer) is some(free_at) and @now <= free_at)
        })
          and if other != index and lot.booking is some(theirs) {
            theirs.dry.machine != dryer
              or theirs.dry.until <= booking.dry.from
              or booking.dry.until <= theirs.dry.from
          }
      }
  }

  // Nor for one whose present lot will still be drying then, whatever its booking says.
  claim if result and @lots[index].booking is some(booking) {
    every lot in @lots {
      if lot.stage is :drying and lot.dryer == booking.dry.machine {
        lot.since() + lot.recipe.dry_minutes * 1m <= booking.dry.from
      }
    }
  }

  if @lots[index].stage is not :ready { return false }
  booking = @lots[index].booking else return false
  if not @layout.rollers.has(booking.roll.machine) { return false }
  if booking.roll.from != @now or not @is_idle(booking.roll.machine) { return false }
  if not @is_dryer_assured(index, booking.dry) { return false }
  @lots[index].start_rolling(booking.roll.machine, @now)
  true
}

pub fn Factory.end_rolling(edit self, number: Int) {
  claim succeeds == old @has_lot_at(number, :rolling)
  claim if fails { identical(self, old self) }
  claim if succeeds { @has_moved(old @lots, number, :resting) }

  index = @find_lot(number, :rolling)
  @lots[index].end_rolling(@now)
}

// Starts to dry the lot at `index` if it has rested, its turn has come and its dryer is free.
pub fn Factory.start_drying(edit self, index: Size) -> Bool {
  require index < @lots.size
  claim if not result { identical(self, old self) }
  claim if result { @has_moved(old @lots, @lots[index].number, :drying) }

  // Leaf only goes into a dryer that's in service.
  claim if result {
    @lots[index].dryer is some(dryer) and @is_in_service(dryer, @layout.dryers)
  }

  // The rest is never cut short.
  claim if result {
    old (@lots[index].stage is :resting
      and @lots[index].since() + @lots[index].recipe.rest_minutes * 1m <= @now)
  }

  if @lots[index].stage is not :resting { return false }
  if @now < @lots[index].since() + minutes(@lots[index].recipe.rest_minutes) { return false }
  booking = @lots[index].booking else panic("a rolled lot always has a booking")
  if not @layout.dryers.has(booking.dry.machine) { return false }
  if booking.dry.from != @now or not @is_idle(booking.dry.machine) { return false }
  @lots[index].start_drying(booking.dry.machine, @now)
  true
}
