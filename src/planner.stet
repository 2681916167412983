// Books the rollers and dryers. The whole plan is made afresh after every change, which is how a
// delay or a new estimate rebooks the lots behind it.
import ./bookings { Booking, Slot }
import ./factory { Factory }
import ./lots { Lot }
import ./units { Name, minutes }

// One machine's time: when it's next free, and its slots after that, in order.
type Diary { machine: Name, free_at: Moment, is_overdue: Bool, slots: List<Slot> = [] }

fn Diary.new(factory: Factory, machine: Name) -> Diary {
  var free_at = factory.delayed_until(machine)
  if factory.lots.first_where(lot => lot.is_in_machine(machine)) is some(lot) {
    // A machine isn't free until it says so, which can't be counted on before the next minute.
    free_at = max(factory.due_out(lot, machine), factory.now + 1m)
  }

  Diary { machine, free_at, is_overdue: factory.is_overdue(machine) }
}

fn Diary.first_gap(self, earliest: Moment, length: Duration) -> Slot {
  var from = max(earliest, @free_at)
  for slot in @slots {
    if from + length <= slot.from { break }
    from = max(from, slot.until)
  }

  Slot { machine: @machine, from, until: from + length }
}

// All the machines of one kind.
type Pool { diaries: List<Diary> }

fn Pool.new(factory: Factory, machines: [Name]) -> Pool {
  Pool { diaries: machines.map(machine => Diary(factory, machine)) }
}

fn Pool.diary(self, machine: Name) -> edit Diary {
  @diaries.first_where(diary => diary.machine == machine) else panic("the layout has the machine")
}

// Of the machines that are free soonest, this prefers one that isn't overdue, and then `usual`, so
// that a lot isn't moved for nothing.
fn Pool.first_gap(self, earliest: Moment, length: Duration, usual: Name?) -> Slot {
  best = @diaries.min_by(diary => {
    (diary.first_gap(earliest, length).from, diary.is_overdue, diary.machine != usual)
  }) else panic("a layout has machines of each kind")

  best.first_gap(earliest, length)
}

fn Pool.reserve(edit self, slot: Slot) {
  edit diary = @diary(slot.machine)
  diary.slots.insert(diary.slots.partition_point(other => other.from < slot.from), slot)
}

type Plan { now: Moment, rollers: Pool, dryers: Pool, bookings: List<Booking?> }

spec fn suits(bookings: [Booking?], lots: [Lot]) -> Bool {
  bookings.size == lots.size and every index, lot in lots { lot.may_take(bookings[index]) }
}

// Returns a booking for each of the factory's lots, or none for one that has no time to be ready.
pub fn plan(factory: Factory) -> List<Booking?> {
  claim suits(result, factory.lots)

  var draft = Plan {
    now: factory.now,
    rollers: Pool(factory, factory.layout.rollers),
    dryers: Pool(factory, factory.layout.dryers),
    bookings: factory.lots.map(lot => if lot.is_in_trough() { none } else { lot.booking }),
  }

  draft.extend_running(factory.lots)

  // Rolled leaf spoils fastest, so it has first call on the dryers.
  var first_start = factory.now
  for (rest_end, index) in draft.rest_ends(factory.lots) {
    slot = draft.book_dryer(index, factory.lots[index], rest_end)

    // If that dryer stays stuck, this lot will need another. So none can be promised to a new lot.
    if draft.dryers.diary(slot.machine).is_overdue { first_start = factory.now + 1m }
  }

  for (ready_at, index) in ready_times(factory) {
    draft.book_both(index, factory.lots[index], max(ready_at, first_start))
  }

  draft.bookings
}

// A lot that's in a machine keeps it until the machine is expected to be free.
fn Plan.extend_running(edit self, lots: [Lot]) {
  claim if suits(old @bookings, lots) { suits(@bookings, lots) }

  for index, lot in lots {
    if edit @bookings[index] is some(booking) {
      if lot.stage is :rolling {
        booking.roll.until = @rollers.diary(booking.roll.machine).free_at
      }

      if lot.stage is :drying {
        booking.dry.until = @dryers.diary(booking.dry.machine).free_at
      }
    }
  }
}

// When each lot that's rolling or resting will have rested, with its position, soonest first.
fn Plan.rest_ends(self, lots: [Lot]) -> List<(Moment, Size)> {
  claim every (_, index) in result {
    index < lots.size and lots[index].stage is :rolling | :resting
  }

  var ends = List<(Moment, Size)>()
  for index, lot in lots {
    rest = minutes(lot.recipe.rest_minutes)
    if lot.stage is :resting { ends.push((lot.since() + rest, index)) }
    if lot.stage is :rolling and @bookings[index] is some(booking) {
      ends.push((booking.roll.until + rest, index))
    }
  }

  ends.sorted()
}

// When each lot in a trough was ready or should be, with its position, soonest first.
fn ready_times(factory: Factory) -> List<(Moment, Size)> {
  claim every (_, index) in result {
    index < factory.lots.size and factory.lots[index].is_in_trough()
  }

  var times = List<(Moment, Size)>()
  for index, lot in factory.lots {
    if lot.stage is :ready { times.push((lot.since(), index)) }
    if lot.stage is :withering and lot.ready_estimate(factory.now) is some(estimate) {
      times.push((estimate, index))
    }
  }

  times.sorted()
}

fn Plan.book_dryer(edit self, index: Size, lot: Lot, rest_end: Moment) -> Slot {
  booking = @bookings[index] else panic("a rolled lot always has a booking")
  length = minutes(lot.recipe.dry_minutes)
  dry = @dryers.first_gap(max(rest_end, @now), length, booking.dry.machine)
  @dryers.reserve(dry)
  @bookings[index] = Booking { roll: booking.roll, dry }
  dry
}

// Books the first time when a roller is free, and a dryer is free at the very end of the rest.
fn Plan.book_both(edit self, index: Size, lot: Lot, earliest: Moment) {
  recipe = lot.recipe
  lead = minutes(recipe.roll_minutes) + minutes(recipe.rest_minutes)
  var start = earliest
  loop {
    roll = @rollers.first_gap(start, minutes(recipe.roll_minutes), lot.booking?.roll.machine)
    dry = @dryers.first_gap(roll.from + lead, minutes(recipe.dry_minutes), lot.booking?.dry.machine)

    // An overdue dryer may be planned on, but not started on.
    is_unassured = roll.from == @now and @dryers.diary(dry.machine).is_overdue
    if dry.from == roll.from + lead and not is_unassured {
      @rollers.reserve(roll)
      @dryers.reserve(dry)
      @bookings[index] = Booking { roll, dry }
      return
    }

    start = max(dry.from - lead, roll.from + 1m)
  }
}

// Does all that can be done at this minute: fills troughs, rebooks, and starts the lots that are
// due. Rolling frees a trough, so it goes round until nothing more starts.
pub fn settle(edit factory: Factory) {
  loop {
    factory.fill_troughs()
    factory.rebook(plan(factory))
    var has_started = false
    for index in 0..factory.lots.size {
      if factory.start_drying(index) or factory.start_rolling(index) { has_started = true }
    }

    if not has_started { return }
  }
}
