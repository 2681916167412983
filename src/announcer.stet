// Tells the floor what to do and what has changed, by comparing the factory with what it last said.
// Orders begin with a word in capitals. A new Announcer has said nothing, so after a restart it
// repeats the orders that still stand.
import ./baskets { Queued }
import ./bookings { Booking }
import ./deviations
import ./factory { Factory }
import ./lots { Ended, Lot, Stage }
import ./reports { Amendment }
import ./units { show_day_time, show_grams, show_minutes, show_time }
import ./withering { silence_minutes }

pub type Announcer {
  lots: Map<Int, Told> = Map(),
  queued_tickets: Set<Text> = Set(),
  overdue_machines: Set<Text> = Set(),
}

// What has been said about one lot.
type Told {
  basket_count: Size = 0,
  stage: Stage = :filling,
  booking: Booking? = none,
  marks: Set<Text> = Set(),
  is_silent: Bool = false,
}

pub fn Announcer.new() -> Announcer { Announcer {} }

// Prints what a report did to a basket, if anything, and then all else that's new.
pub fn Announcer.announce<E>(
  edit self,
  factory: Factory,
  amendment: Amendment?,
  print: fn([u8]) fails E,
) {
  if amendment is some(made) { print(stamped(describe_amendment(made), factory.now)) }
  for line in @news(factory) { print(stamped(line, factory.now)) }
}

pub fn stamped(line: Str, now: Moment) -> Text { "{show_time(now)}  {line}\n" }

// Returns a line for each thing that's new since the last call.
pub fn Announcer.news(edit self, factory: Factory) -> List<Text> {
  // These go first, since the rest follows from them.
  var lines = factory.ended.filter_map(ended => describe_cut_off(ended))
  @tell_overdue_machines(factory, edit lines)
  for lot in lots_in_turn(factory) {
    @lots.get_or_insert(lot.number, Told {}).catch_up(lot, factory.now, edit lines)
  }

  @tell_queue(factory.queue, edit lines)
  for ended in factory.ended { _ = @lots.swap_remove(ended.lot.number) }
  lines
}

fn Announcer.tell_overdue_machines(edit self, factory: Factory, edit lines: List<Text>) {
  for machine in factory.layout.rollers + factory.layout.dryers {
    if not factory.is_overdue(machine) {
      @overdue_machines.swap_remove(machine)
    } else if @overdue_machines.add(machine) {
      lines.push("{machine} is overdue, and has to report its lot or a delay")
    }
  }
}

fn Announcer.tell_queue(edit self, queue: [Queued], edit lines: List<Text>) {
  for queued in queue {
    basket = queued.basket
    if not @queued_tickets.has(basket.ticket) {
      @queued_tickets.add(basket.ticket)
      lines.push("{basket.ticket} of plot {basket.plot} waits for a trough")
    }
  }

  // A ticket that has left the queue is news again if it comes back.
  if @queued_tickets.size != queue.size {
    @queued_tickets = Set.of(queue.map(queued => Text(queued.basket.ticket)))
  }
}

// Lots are told of in the order that they were opened. Finishing is a lot's last stage, so one that
// has just done that still has its turn.
fn lots_in_turn(factory: Factory) -> List<read Lot> {
  var in_turn = List<read Lot>()
  for lot in factory.lots { in_turn.push(lot) }
  for ended in factory.ended {
    if ended.ending is :finished {
      in_turn.insert(in_turn.partition_point(lot => lot.number < ended.lot.number), ended.lot)
    }
  }

  in_turn
}

fn Told.catch_up(edit self, lot: Lot, now: Moment, edit lines: List<Text>) {
  @tell_loading(lot, edit lines)
  @tell_stage(lot, now, edit lines)
  @tell_marks(lot, now, edit lines)
  @tell_silence(lot, now, edit lines)
  if not @is_rebooking_held_back(lot) { @tell_booking(lot, now, edit lines) }
}

fn Told.tell_loading(edit self, lot: Lot, edit lines: List<Text>) {
  if lot.is_in_trough() and lot.baskets.size > @basket_count {
    tickets = lot.baskets[@basket_count..].map(basket => basket.ticket).join(", ")
    lines.push("LOAD {tickets} into {lot.trough} for {lot.label()}, of plot {lot.plot}")
  }

  // A withdrawal lowers this. It never comes with a loading, as no basket waits for an open lot.
  @basket_count = lot.baskets.size
}

fn Told.tell_stage(edit self, lot: Lot, now: Moment, edit lines: List<Text>) {
  if lot.stage == @stage { return }
  lines.push(describe_stage(lot, now))
  @stage = lot.stage

  // The order to roll names the dryer.
  if lot.stage is :rolling { @booking = lot.booking }
}

// A correction can take a mark away, and it's news again if it comes back.
fn Told.tell_marks(edit self, lot: Lot, now: Moment, edit lines: List<Text>) {
  marks = deviations.all(lot, now).map(deviation => deviation.describe())
  @marks.retain(mark => marks.has(mark))
  for mark in marks {
    if @marks.add(mark) { lines.push("{lot.label()} is marked: {mark}") }
  }
}

// Each silence is told once, as it begins.
fn Told.tell_silence(edit self, lot: Lot, now: Moment, edit lines: List<Text>) {
  is_silent = lot.is_silent(now)
  if is_silent and not @is_silent { lines.push(describe_silence(lot)) }
  @is_silent = is_silent
}

// While a silence lasts, a booking that moves is only a guess. Getting or losing one is still news.
fn Told.is_rebooking_held_back(self, lot: Lot) -> Bool {
  @is_silent and @booking is not none and lot.booking is not none
}

fn Told.tell_booking(edit self, lot: Lot, now: Moment, edit lines: List<Text>) {
  line = booking_news(lot, @booking, now) else return
  lines.push("{lot.label()} {line}")
  @booking = lot.booking
}

fn describe_amendment(amendment: Amendment) -> Text {
  match amendment {
    :changed(ticket, :reweighed(was, grams)) => {
      "{ticket} is corrected from {show_grams(was)} to {show_grams(grams)}"
    }
    :changed(ticket, :relabelled(was, plot)) => {
      "{ticket} is relabelled from plot {was} to plot {plot}"
    }
    :changed(ticket, :withdrawn(_)) => "{ticket} is withdrawn"
    :rejected(ticket, grams) => "{ticket} is rejected: {show_grams(grams)} of leaf"
  }
}

fn describe_stage(lot: Lot, now: Moment) -> Text {
  // An order names the machine that the lot is counted as being in, and that its record will show.
  claim if lot.stage is :rolling and lot.roller is some(roller) {
    result.starts_with("ROLL L{lot.number} from {lot.trough} on {roller} at ")
  }

  claim if lot.stage is :drying and lot.dryer is some(dryer) {
    result.starts_with("DRY L{lot.number} in {dryer} at ")
  }

  label = lot.label()
  since = show_day_time(lot.since(), now)
  match (lot.stage, lot.booking, lot.made_grams) {
    (:rolling, some(booking), _) => {
      dryer = booking.dry.show(now)
      "ROLL {label} from {lot.trough} on {booking.roll.machine} at {since}, for {dryer}"
    }
    (:drying, some(booking), _) => "DRY {label} in {booking.dry.machine} at {since}"
    (:resting, _, _) => "{label} is resting from {since}"
    (:finished, _, some(made_grams)) => {
      "{label} is finished: {show_grams(lot.fresh_grams)} of leaf made {show_grams(made_grams)}"
    }
    else => "{label} is {lot.stage.name} in {lot.trough}"
  }
}

fn describe_silence(lot: Lot) -> Text {
  "{lot.label()} has had no reading for over {show_minutes(silence_minutes)}: "
    + "check {lot.trough}'s scale, or call it ready"
}

fn describe_cut_off(ended: Ended) -> Text? {
  lot = ended.lot
  match ended.ending {
    :finished => none
    :discarded(reason) => {
      "{lot.label()} is discarded for {reason}: {show_grams(lot.fresh_grams)} of leaf"
    }
    :cancelled => "{lot.label()} is cancelled"
  }
}

fn booking_news(lot: Lot, told: Booking?, now: Moment) -> Text? {
  if lot.stage is :drying | :finished { return none }
  booking = lot.booking else {
    return if told is none { none } else { "has lost its booking, since it isn't losing weight" }
  }

  before = told else return "is booked: {describe_slots(lot, booking, now)}"
  if not is_worth_telling(lot, before, booking, now) { return none }
  "is rebooked: {describe_slots(lot, booking, now)}"
}

fn describe_slots(lot: Lot, booking: Booking, now: Moment) -> Text {
  dryer = booking.dry.show(now)
  if lot.is_in_trough() { "{booking.roll.show(now)}, then {dryer}" } else { dryer }
}

// Estimates move with every reading. The further off a lot's next step is, the more it has to move
// before anyone needs to hear of it, and the machines don't matter while it's withering.
fn is_worth_telling(lot: Lot, told: Booking, booking: Booking, now: Moment) -> Bool {
  (was, next) = if lot.is_in_trough() { (told.roll, booking.roll) } else { (told.dry, booking.dry) }
  moved = (next.from - was.from).abs()
  if lot.stage is :withering { return moved >= max(30m, (next.from - now) / 10) }
  was.machine != next.machine or moved >= max(5m, (next.from - now) / 10)
}
