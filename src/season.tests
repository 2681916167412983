// Runs a small factory through generated reports, and judges it as someone on the floor would.
import ./bookings { Slot }
import ./factory { Factory, Refusal }
import ./layout { Recipe }
import ./lots { Stage }
import ./planner
import ./records
import ./reports { Report }
import ./samples { dawn, small_layout }
import ./units { Name }

type Few = Int where 0 <= it <= 2
type Short = Int where 0 <= it <= 15

type Step =
  | basket(plot: Few, size: Few)
  | wait(Short)
  | weigh(trough: Few, is_withered: Bool)
  | call_ready
  | end_rolling
  | end_drying
  | delay(is_dryer: Bool, is_second: Bool, length: Short)

// Every stage is a few minutes long, so that a short list of steps keeps all the machines busy.
const recipe = Recipe {
  fill_minutes: 2,
  wither_min_minutes: 1,
  wither_max_minutes: 9,
  ready_minutes: 8,
  roll_minutes: 3,
  rest_minutes: 6,
  dry_minutes: 5,
  tolerance_minutes: 1,
}

type Floor {
  factory: Factory,
  // Each accepted basket's ticket, with its plot and grams, until it turns up in a record.
  unrecorded: Map<Text, (Text, Int)> = Map(),
  tickets: Int = 0,
}

fn Floor.new(rollers: List<Name>, dryers: List<Name>) -> Floor {
  Floor { factory: Factory.new(small_layout(["T0", "T1", "T2"], rollers, dryers, recipe), dawn) }
}

fn Floor.send(edit self, report: Report) {
  reports.apply(edit @factory, report) catch Refusal(_) {}
  @inspect()
}

fn Floor.tick(edit self) {
  @factory.advance(@factory.now + 1m)
  planner.settle(edit @factory)
  @inspect()
}

fn Floor.oldest(self, stage: Stage) -> Int {
  @factory.lots.first_where(lot => lot.stage == stage)?.number else 0
}

fn Floor.take_step(edit self, step: Step) {
  match step {
    :basket(plot, size) => {
      @tickets += 1
      grams = 10_000 + 15_000 * size
      @unrecorded["B{@tickets}"] = ("P{plot}", grams)
      @send(:basket("B{@tickets}", "P{plot}", grams))
    }
    :wait(length) => for _ in 0..length { @tick() }
    :weigh(number, is_withered) => {
      trough = "T{number}"
      lot = @factory.lots.last_where(lot => lot.trough == trough) else return
      percent = if is_withered { 55 } else { 80 }
      @send(:weight(trough, lot.fresh_grams * percent / 100))
    }
    :call_ready => @send(:ready(@oldest(:withering)))
    :end_rolling => @send(:rolled(@oldest(:rolling)))
    :end_drying => @send(:dried(@oldest(:drying), 2_000))
    :delay(is_dryer, is_second, length) => {
      @send(
        :delay((if is_dryer { "D" } else { "R" }) + (if is_second { "2" } else { "1" }), length)
      )
    }
  }
}

fn Floor.inspect(edit self) {
  for lot in @factory.lots {
    expect lot.fresh_grams <= 50_000
    if lot.stage is not :finished { continue }
    record = records.of(lot)
    for basket in record.baskets {
      expect @unrecorded.swap_remove(basket.ticket) == (record.plot, basket.grams)
    }
  }

  @factory.remove_finished()
  check_plan(@factory)
}

fn check_plan(factory: Factory) {
  var slots = List<Slot>()
  for lot in factory.lots {
    booking = lot.booking else continue
    if lot.is_in_trough() { expect booking.dry.from == booking.roll.from + 9m }
    if lot.is_in_trough() or lot.stage is :rolling { slots.push(booking.roll) }
    slots.push(booking.dry)

    // Whatever was due has been started.
    if lot.is_in_trough() { expect booking.roll.from > factory.now }
    if lot.stage is :resting { expect booking.dry.from > factory.now }
    if lot.stage is not :drying {
      expect booking.dry.from >= factory.delayed_until(booking.dry.machine)
    }
  }

  for index, slot in slots {
    for other in slots[..index] {
      expect slot.machine != other.machine or slot.until <= other.from or other.until <= slot.from
    }
  }
}

// Lets a minute pass, in which every machine keeps to its time.
fn Floor.run_smoothly(edit self) {
  @tick()
  for lot in copy @factory.lots {
    elapsed = @factory.now - lot.since()
    if lot.stage is :withering { @send(:ready(lot.number)) }
    if lot.stage is :rolling and elapsed >= 3m { @send(:rolled(lot.number)) }
    if lot.stage is :drying and elapsed >= 5m { @send(:dried(lot.number, 2_000)) }
  }
}

fn floor_with(two_rollers: Bool, two_dryers: Bool) -> Floor {
  Floor(
    if two_rollers { ["R1", "R2"] } else { ["R1"] },
    if two_dryers { ["D1", "D2"] } else { ["D1"] },
  )
}

test "whatever happens, no machine is booked twice, and every basket ends in one record" (
  two_rollers: Bool,
  two_dryers: Bool,
  steps: List<(Step, Step, Step)>,
) {
  var floor = floor_with(two_rollers, two_dryers)
  for plot in 0..3 { floor.take_step(:basket(plot, 1)) }
  floor.take_step(:wait(3))
  floor.take_step(:call_ready)
  for (first, second, third) in steps {
    for step in [first, second, third] { floor.take_step(step) }
  }

  for _ in 0..30 + 20 * floor.tickets { floor.run_smoothly() }
  expect floor.unrecorded.is_empty()
  for _, account in floor.factory.accounts { expect account.finished == account.received }
}

test "if the machines keep to their times, no rolled leaf waits a minute for its dryer" (
  two_rollers: Bool,
  two_dryers: Bool,
  arrivals: List<(Few, Few, Few)>,
) {
  var floor = floor_with(two_rollers, two_dryers)
  for minute in 0..30 + 10 * arrivals.size {
    if arrivals.get(minute) is some((plot, size, extra)) {
      for _ in 0..=extra { floor.take_step(:basket(plot, size)) }
    }

    floor.run_smoothly()
    for lot in floor.factory.lots {
      if lot.stage is :resting { expect floor.factory.now - lot.since() < 6m }
    }
  }
}
