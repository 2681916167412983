// Tells the floor what to do and what has changed, by comparing the factory with what it last said.
// Orders begin with a word in capitals. A new Announcer has said nothing, so after a restart it
// repeats the orders that still stand.
import ./bookings { Booking }
import ./deviations
import ./factory { Factory }
import ./lots { Ended, Lot, Stage }
import ./units { show_day_time, show_grams, show_minutes }
import ./withering { silence_minutes }

pub type Announcer {
  lots: Map<Int, Told> = Map(),
  queued_tickets: Set<Text> = Set(),
  overdue_machines: Set<Text> = Set(),
}

// What has been said about one lot.
type Told {
  basket_count: Size = 0,
  stage: Stage = :filling,
  booking: Booking? = none,
  marks: Set<Text> = Set(),
  is_silent: Bool = false,
}

pub fn Announcer.new() -> Announcer { Announcer {} }

// Returns a line for each thing that's new since the last call.
pub fn Announcer.news(edit self, factory: Factory) -> List<Text> {
  var lines = List<Text>()

  // These go first, since the rest follows from them.
  lines.append(factory.ended.filter_map(ended => describe_cut_off(ended)))

  for machine in factory.layout.rollers + factory.layout.dryers {
    if not factory.is_overdue(machine) {
      @overdue_machines.swap_remove(machine)
    } else if @overdue_machines.add(machine) {
      lines.push("{machine} is overdue, and has to report its lot or a delay")
    }
  }

  for lot in lots_in_turn(factory) {
    @lots.get_or_insert(lot.number, Told {}).catch_up(lot, factory.now, edit lines)
  }

  for ended in factory.ended { _ = @lots.swap_remove(ended.lot.number) }

  for queued in factory.queue {
    basket = queued.basket
    if not @queued_tickets.has(basket.ticket) {
      lines.push("{basket.ticket} of plot {basket.plot} waits for a trough")
    }
  }

  @queued_tickets = Set.of(factory.queue.map(queued => Text(queued.basket.ticket)))
  lines
}

// Lots are told of in the order that they were opened. Finishing is a lot's last stage, so one that
// has just done that still has its turn.
fn lots_in_turn(factory: Factory) -> List<read Lot> {
  var in_turn = List<read Lot>()
  for lot in factory.lots { in_turn.push(lot) }
  for ended in factory.ended {
    if ended.ending is :finished {
      in_turn.insert(in_turn.partition_point(lot => lot.number < ended.lot.number), ended.lot)
    }
  }

  in_turn
}

fn Told.catch_up(edit self, lot: Lot, now: Moment, edit lines: List<Text>) {
  if lot.is_in_trough() and lot.baskets.size > @basket_count {
    tickets = lot.baskets[@basket_count..].map(basket => basket.ticket).join(", ")
    lines.push("LOAD {tickets} into {lot.trough} for {lot.label()}, of plot {lot.plot}")
  }

  // A withdrawal lowers this. It never comes with a loading, as no basket waits for an open lot.
  @basket_count = lot.baskets.size

  if lot.stage != @stage {
    lines.push(describe_stage(lot, now))
    @stage = lot.stage

    // The order to roll names the dryer.
    if lot.stage is :rolling { @booking = lot.booking }
  }

  // A correction can take a mark away, and it's news again if it comes back.
  marks = deviations.all(lot, now).map(deviation => deviation.describe())
  @marks.retain(mark => marks.has(mark))
  for mark in marks {
    if @marks.add(mark) { lines.push("{lot.label()} is marked: {mark}") }
  }

  is_silent = lot.is_silent(now)
  if is_silent and not @is_silent { lines.push(describe_silence(lot)) }
  @is_silent = is_silent

  if booking_news(lot, @booking, now) is some(line) {
    lines.push("{lot.label()} {line}")
    @booking = lot.booking
  }
}

fn describe_stage(lot: Lot, now: Moment) -> Text {
  // An order names the machine that the lot is counted as being in, and that its record will show.
  claim if lot.stage is :rolling and lot.roller is some(roller) {
    result.starts_with("ROLL L{lot.number} from {lot.trough} on {roller} at ")
  }

  claim if lot.stage is :drying and lot.dryer is some(dryer) {
    result.starts_with("DRY L{lot.number} in {dryer} at ")
  }

  label = lot.label()
  since = show_day_time(lot.since(), now)
  match (lot.stage, lot.booking, lot.made_grams) {
    (:rolling, some(booking), _) => {
      dryer = booking.dry.show(now)
      "ROLL {label} from {lot.trough} on {booking.roll.machine} at {since}, for {dryer}"
    }
    (:drying, some(booking), _) => "DRY {label} in {booking.dry.machine} at {since}"
    (:resting, _, _) => "{label} is resting from {since}"
    (:finished, _, some(made_grams)) => {
      "{label} is finished: {show_grams(lot.fresh_grams)} of leaf made {show_grams(made_grams)}"
    }
    else => "{label} is {lot.stage.name} in {lot.trough}"
  }
}

fn describe_silence(lot: Lot) -> Text {
  "{lot.label()} has had no reading for over {show_minutes(silence_minutes)}: "
    + "check {lot.trough}'s scale, or call it ready"
}

fn describe_cut_off(ended: Ended) -> Text? {
  lot = ended.lot
  match ended.ending {
    :finished => none
    :discarded(reason) => {
      "{lot.label()} is discarded for {reason}: {show_grams(lot.fresh_grams)} of leaf"
    }
    :cancelled => "{lot.label()} is cancelled"
  }
}

fn booking_news(lot: Lot, told: Booking?, now: Moment) -> Text? {
  if lot.stage is :drying | :finished { return none }
  booking = lot.booking else {
    return if told is none { none } else { "has lost its booking, since it isn't losing weight" }
  }

  slots = if lot.is_in_trough() {
    "{booking.roll.show(now)}, then {booking.dry.show(now)}"
  } else {
    booking.dry.show(now)
  }

  before = told else return "is booked: {slots}"
  if is_worth_telling(lot, before, booking, now) { "is rebooked: {slots}" } else { none }
}

// Estimates move with every reading. The further off a lot's next step is, the more it has to move
// before anyone needs to hear of it, and the machines don't matter while it's withering. With a
// silent scale, it's only a guess.
fn is_worth_telling(lot: Lot, told: Booking, booking: Booking, now: Moment) -> Bool {
  if lot.is_silent(now) { return false }
  (was, next) = if lot.is_in_trough() { (told.roll, booking.roll) } else { (told.dry, booking.dry) }
  moved = (next.from - was.from).abs()
  if lot.stage is :withering { return moved >= max(30m, (next.from - now) / 10) }
  was.machine != next.machine or moved >= max(5m, (next.from - now) / 10)
}
