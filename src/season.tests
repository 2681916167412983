// Runs a small factory through generated reports, and judges it as someone on the floor would.
import bytes
import random
import ./announcer { Announcer }
import ./bookings { Slot }
import ./crew { Crew }
import ./factory { Factory, Refusal }
import ./layout { Layout, Recipe }
import ./lots { Stage }
import ./planner
import ./records
import ./reports { Report }
import ./samples { dawn, small_layout }
import ./units { Name }

type Few = Int where 0 <= it <= 2
type Short = Int where 0 <= it <= 15

type Step =
  | basket(plot: Few, size: Few)
  | wait(Short)
  | weigh(trough: Few, is_withered: Bool)
  | dry_wind
  | call_ready
  | end_rolling
  | end_drying
  | delay(is_dryer: Bool, is_second: Bool, length: Short)
  | restart(hours_down: Few, minutes_down: Short, Edit)

// There are few tickets, so that they're often named, and often used again.
type Mend =
  | arrive(Ticket, plot: Few)
  | correct(Ticket, Weight)
  | relabel(Ticket, plot: Few)
  | withdraw(Ticket)
  | reject(Ticket)
  | discard(lots_back: Few)

const ticket_count = 8

type Ticket = Int where 0 <= it < ticket_count
type Weight = Int where 0 <= it < true_grams.size

const true_grams = [4_000, 10_000, 25_000, 40_000, 50_000]

// What the operator writes in the layout while the worker is down.
data Edit {
  recipe: RecipeNumber,
  troughs: Pick,
  has_small_troughs: Bool,
  rollers: Pick,
  dryers: Pick,
}

type RecipeNumber = Int where 0 <= it < recipes.size
type Pick = first | second | both

// Every stage is a few minutes long, so that a short list of steps keeps all the machines busy.
const recipe = Recipe {
  fill_minutes: 2,
  wither_min_minutes: 1,
  wither_max_minutes: 9,
  ready_minutes: 8,
  roll_minutes: 3,
  rest_minutes: 6,
  dry_minutes: 5,
  tolerance_minutes: 1,
}

// A lot on the second overtakes one on the first, and one on the third is still in its dryer when
// a lot on the second has been rolled and rested. One on the fourth reaches its weight early.
const recipes = [
  recipe,
  Recipe { ..recipe, queue_minutes: 5, roll_minutes: 1, rest_minutes: 2, dry_minutes: 2 },
  Recipe { ..recipe, fill_minutes: 4, rest_minutes: 11, dry_minutes: 8, tolerance_minutes: 3 },
  Recipe { ..recipe, wither_min_minutes: 8 },
]

fn Pick.from(self, first: Name, second: Name) -> List<Name> {
  match self {
    :first => [first]
    :second => [second]
    :both => [first, second]
  }
}

fn Edit.layout(self) -> Layout {
  Layout {
    troughs: @troughs.from("T0", "T1") + ["T2"],
    trough_grams: if @has_small_troughs { 30_000 } else { 50_000 },
    rollers: @rollers.from("R1", "R2"),
    dryers: @dryers.from("D1", "D2"),
    recipe: recipes[@recipe],
  }
}

type Floor {
  factory: Factory,
  announcer: Announcer,
  crew: Crew,
  // Each accepted basket's ticket, with its plot and grams, until it turns up in a record.
  unrecorded: Map<Text, (Text, Int)> = Map(),
  // How many baskets `Step.basket` has sent. Each has a new ticket, unlike those of a Mend.
  tickets: Int = 0,
}

fn Floor.new(rollers: List<Name>, dryers: List<Name>) -> Floor {
  layout = small_layout(["T0", "T1", "T2"], rollers, dryers, recipe)
  Floor { factory: Factory(layout, dawn), announcer: Announcer(), crew: Crew(layout) }
}

fn Floor.send(edit self, report: Report) { _ = @is_taken(report) }

fn Floor.is_taken(edit self, report: Report) -> Bool {
  _ = reports.apply(edit @factory, report) catch Refusal(_) {
    @inspect()
    return false
  }

  @crew.note(report, @factory.now)
  match report {
    :correct(ticket, grams) => {
      edit basket = @unrecorded.get(ticket) else panic("that basket isn't here")
      basket.1 = grams
    }
    :relabel(ticket, plot) => {
      edit basket = @unrecorded.get(ticket) else panic("that basket isn't here")
      basket.0 = plot
    }
    :withdraw(ticket) | :reject(ticket) => expect @unrecorded.swap_remove(ticket) is not none
    else => {}
  }

  @inspect()
  true
}

fn Floor.tick(edit self, length: Duration = 1m) {
  @factory.advance(@factory.now + length)
  planner.settle(edit @factory)
  @inspect()
}

// Starts again from the saved state. If the new layout is refused, the old one is put back.
fn Floor.restart(edit self, time_down: Duration, layout: Layout) {
  saved = bytes.try_decode<Factory>(bytes.encode(@factory)) else panic("the state can't be read")
  expect saved == @factory
  @factory = saved
  @announcer = Announcer()
  @factory.refit(layout) catch Refusal(_) {}
  @crew.take_up(@factory.layout)
  @tick(time_down)
}

fn Floor.oldest(self, stage: Stage) -> Int {
  @factory.lots.first_where(lot => lot.stage == stage)?.number else 0
}

// Reports a gram less than the least tea that this lot could make, and then that least.
fn Floor.unload_dryer(edit self, number: Int) {
  fresh_grams = @crew.fresh_grams_of("L{number}") else return @send(:dried(number, 2_000))
  least = (fresh_grams + 19) / 20
  expect not @is_taken(:dried(number, least - 1))
  expect @is_taken(:dried(number, least))
}

fn Floor.take_step(edit self, step: Step) {
  match step {
    :basket(plot, size) => {
      @tickets += 1
      grams = 10_000 + 15_000 * size
      if grams <= @factory.layout.trough_grams { @unrecorded["B{@tickets}"] = ("P{plot}", grams) }
      @send(:basket("B{@tickets}", "P{plot}", grams))
    }
    :wait(length) => for _ in 0..length { @tick() }
    :weigh(number, is_withered) => {
      trough = "T{number}"
      lot = @factory.lots.last_where(lot => lot.trough == trough) else return
      percent = if is_withered { 55 } else { 80 }
      @send(:weight(trough, lot.fresh_grams * percent / 100))
    }
    :dry_wind => for _ in 0..2 {
      @tick()
      for number in 0..3 { @take_step(:weigh(number, true)) }
    }
    :call_ready => @send(:ready(@oldest(:withering)))
    :end_rolling => @send(:rolled(@oldest(:rolling)))
    :end_drying => @unload_dryer(@oldest(:drying))
    :delay(is_dryer, is_second, length) => {
      @send(
        :delay((if is_dryer { "D" } else { "R" }) + (if is_second { "2" } else { "1" }), length)
      )
    }
    :restart(hours, minutes, change) => @restart(hours * 1h + minutes * 1m, change.layout())
  }
}

fn Floor.mend(edit self, mend: Mend) {
  report: Report = match mend {
    :correct(ticket, weight) => :correct("B{ticket}", true_grams[weight])
    :relabel(ticket, plot) => :relabel("B{ticket}", "P{plot}")
    :withdraw(ticket) => :withdraw("B{ticket}")
    :reject(ticket) => :reject("B{ticket}")
    :discard(lots_back) => :discard(@factory.lots_opened - lots_back, "mould")
    :arrive(number, plot) => {
      ticket = "B{number}"
      is_free = not @unrecorded.has(ticket)
      if is_free { @unrecorded[ticket] = ("P{plot}", 10_000) }
      expect @is_taken(:basket(ticket, "P{plot}", 10_000)) == is_free
      return
    }
  }

  is_expected = @crew.expects_ok(report)
  expect @is_taken(report) == is_expected
}

fn Floor.inspect(edit self) {
  for line in @announcer.news(@factory) { @crew.hear(line, @factory.now) }
  expect @factory.lots.all(lot => lot.fresh_grams <= 50_000 or lot.is_overloaded)
  for record in @factory.ended.map(ended => records.of(ended)) {
    @crew.check_record(record)
    for basket in record.baskets {
      expect @unrecorded.swap_remove(basket.ticket) == (record.plot, basket.grams)
    }
  }

  expect @crew.has_every_record()
  @crew.check_troughs(@factory.now)
  @crew.check_scales(@factory.now)
  @crew.check_open_troughs()
  @crew.check_machines(@factory.now)
  @factory.forget_ended()
  check_plan(@factory)
}

fn check_plan(factory: Factory) {
  var slots = List<Slot>()
  for lot in factory.lots {
    booking = lot.booking else continue
    lead = (lot.recipe.roll_minutes + lot.recipe.rest_minutes) * 1m
    if lot.is_in_trough() { expect booking.dry.from == booking.roll.from + lead }
    if lot.is_in_trough() or lot.stage is :rolling {
      expect factory.layout.rollers.has(booking.roll.machine)
      slots.push(booking.roll)
    }

    expect factory.layout.dryers.has(booking.dry.machine)
    slots.push(booking.dry)

    // Whatever was due has been started.
    if lot.is_in_trough() { expect booking.roll.from > factory.now }
    if lot.stage is :resting { expect booking.dry.from > factory.now }
    if lot.stage is not :drying {
      expect booking.dry.from >= factory.delayed_until(booking.dry.machine)
    }
  }

  for index, slot in slots {
    for other in slots[..index] {
      expect slot.machine != other.machine or slot.until <= other.from or other.until <= slot.from
    }
  }
}

// Lets a minute pass, in which every machine keeps to its time.
fn Floor.run_smoothly(edit self) {
  @tick()
  for lot in copy @factory.lots {
    elapsed = @factory.now - lot.since()
    if lot.stage is :withering { @send(:ready(lot.number)) }
    if lot.stage is :rolling and elapsed >= lot.recipe.roll_minutes * 1m {
      @send(:rolled(lot.number))
    }

    if lot.stage is :drying and elapsed >= lot.recipe.dry_minutes * 1m { @unload_dryer(lot.number) }
  }
}

fn Floor.finish_every_lot(edit self) {
  // Each basket that's still here may be a lot of its own.
  minutes_allowed = 30 + 20 * @unrecorded.size
  for _ in 0..minutes_allowed { @run_smoothly() }
  expect @unrecorded.is_empty()
  for plot, account in @factory.accounts {
    expect account.finished + account.discarded == account.received
    expect @crew.received.get(plot) == account.received
    expect (@crew.discarded.get(plot) else 0) == account.discarded
    expect (@crew.tea_made.get(plot) else 0) == account.made
  }
}

fn floor_with(two_rollers: Bool, two_dryers: Bool) -> Floor {
  Floor(
    if two_rollers { ["R1", "R2"] } else { ["R1"] },
    if two_dryers { ["D1", "D2"] } else { ["D1"] },
  )
}

test "whatever happens, no machine is booked twice, and every basket ends in one record" (
  two_rollers: Bool,
  two_dryers: Bool,
  steps: List<(Step, Step, Step)>,
) {
  var floor = floor_with(two_rollers, two_dryers)
  for plot in 0..3 { floor.take_step(:basket(plot, 1)) }
  floor.take_step(:wait(3))
  floor.take_step(:call_ready)
  for (first, second, third) in steps {
    for step in [first, second, third] { floor.take_step(step) }
  }

  floor.finish_every_lot()
}

fn draw_edit(edit rng: random.Rng) -> Edit {
  Edit {
    recipe: rng.below(recipes.size),
    troughs: Pick.all[rng.below(3)],
    has_small_troughs: rng.below(4) == 0,
    rollers: Pick.all[rng.below(3)],
    dryers: Pick.all[rng.below(3)],
  }
}

fn draw_step(edit rng: random.Rng) -> Step {
  match rng.below(18) {
    0..=3 => :basket(rng.below(3), rng.below(3))
    4 | 5 => :wait(rng.below(5))
    6 | 7 => :weigh(rng.below(3), rng.below(4) > 0)
    8 => :call_ready
    9 => :end_rolling
    10 => :end_drying
    11 | 12 => :delay(rng.below(2) == 0, rng.below(2) == 0, rng.below(16))
    13 | 14 => :restart(0, rng.below(3), draw_edit(edit rng))
    15 | 16 => :dry_wind
    else => :restart(rng.below(3), rng.below(16), draw_edit(edit rng))
  }
}

// A generated list is short and all upsets, so it seldom has several recipes in the machines.
test "in a long run of upsets, no machine is booked twice, and no basket is lost" (seed: u64) {
  var floor = floor_with(true, true), rng = random.new(seed)
  for _ in 0..100 {
    floor.take_step(draw_step(edit rng))
    for _ in 0..rng.below(3) { floor.run_smoothly() }
  }

  floor.finish_every_lot()
}

// Steps from `draw_step` seldom lift the delay of a machine that's stuck while a lot is ready.
test "however delays are given and lifted, nothing is rolled for an overdue dryer" (seed: u64) {
  var rng = random.new(seed)
  var floor = floor_with(true, rng.below(2) == 0)
  for _ in 0..20 {
    floor.take_step(:basket(rng.below(3), 0))
    for step in [Step.wait(rng.below(6)), :call_ready, :end_rolling] { floor.take_step(step) }
    for length in [rng.below(16), 0] {
      floor.take_step(:delay(rng.below(3) > 0, rng.below(3) == 0, length))
      floor.take_step(:wait(rng.below(2)))
    }

    if rng.below(4) == 0 { floor.take_step(:end_drying) }
  }

  floor.finish_every_lot()
}

fn draw_mend(edit rng: random.Rng) -> Mend {
  match rng.below(16) {
    0..=5 => :arrive(rng.below(ticket_count), rng.below(3))
    6..=11 => :correct(rng.below(ticket_count), rng.below(true_grams.size))
    12 | 13 => :withdraw(rng.below(ticket_count))
    14 => :reject(rng.below(ticket_count))
    else => :discard(rng.below(3))
  }
}

fn run_with_mends(seed: u64, has_relabels: Bool) {
  var floor = floor_with(true, true), rng = random.new(seed)
  for _ in 0..100 {
    step = draw_step(edit rng)
    if step is not :basket(_, _) { floor.take_step(step) }
    for _ in 0..rng.below(5) { floor.mend(draw_mend(edit rng)) }
    if has_relabels { floor.mend(:relabel(rng.below(ticket_count), rng.below(3))) }
    if rng.below(4) == 0 { floor.run_smoothly() }
  }

  floor.finish_every_lot()
}

test "however baskets are put right or thrown out, the records agree with the crew's book" (
  seed: u64,
) {
  run_with_mends(seed, has_relabels: false)
}

test "however relabellings are mixed with other changes, the records agree with the crew's book" (
  seed: u64,
) {
  run_with_mends(seed, has_relabels: true)
}

// In a busy run, a scale is only ever silent for long while the worker is down. So this one is
// quiet.
test "however scales stop and start, the crew hears once of each silence" (seed: u64) {
  var floor = floor_with(true, true), rng = random.new(seed)
  for _ in 0..20 {
    floor.mend(:arrive(rng.below(ticket_count), rng.below(3)))
    floor.mend(:correct(rng.below(ticket_count), rng.below(true_grams.size)))
    floor.take_step(:weigh(rng.below(3), rng.below(4) == 0))
    step = draw_step(edit rng)
    if step is not :basket(_, _) { floor.take_step(step) }

    // Two of these end just either side of two hours.
    floor.tick(58m)
    floor.take_step(:wait(rng.below(5)))
  }

  floor.finish_every_lot()
}

// With one trough that fills slowly, a basket often waits too long and then joins an open lot.
test "however baskets are relabelled, a lot is marked if any of them waited too long" (seed: u64) {
  var floor = floor_with(true, true), rng = random.new(seed)
  slow_filling = Recipe { ..recipe, queue_minutes: 2, fill_minutes: 6 }
  floor.restart(0m, Layout { ..floor.factory.layout, troughs: ["T2"], recipe: slow_filling })
  for _ in 0..30 {
    floor.mend(:arrive(rng.below(ticket_count), rng.below(3)))
    floor.mend(:relabel(rng.below(ticket_count), rng.below(3)))
    floor.run_smoothly()
  }

  floor.finish_every_lot()
}

test "if the machines keep to their times, no rolled leaf waits a minute for its dryer" (
  two_rollers: Bool,
  two_dryers: Bool,
  arrivals: List<(Few, Few, Few)>,
) {
  var floor = floor_with(two_rollers, two_dryers)
  for minute in 0..30 + 10 * arrivals.size {
    if arrivals.get(minute) is some((plot, size, extra)) {
      for _ in 0..=extra { floor.take_step(:basket(plot, size)) }
    }

    floor.run_smoothly()
    for lot in floor.factory.lots {
      if lot.stage is :resting { expect floor.factory.now - lot.since() < 6m }
    }
  }
}

test "if the machines keep to their times, no rolled leaf waits, though each lot has its own recipe" (
  two_rollers: Bool,
  two_dryers: Bool,
  arrivals: [(Few, Few, Few); 10],
) {
  var floor = floor_with(two_rollers, two_dryers)
  for minute in 0..150 {
    if minute % 2 == 0 and arrivals.get(minute / 2) is some((plot, size, choice)) {
      floor.restart(0m, Layout { ..floor.factory.layout, recipe: recipes[choice] })
      floor.take_step(:basket(plot, size))
    }

    floor.run_smoothly()
    for lot in floor.factory.lots {
      rest = lot.recipe.rest_minutes * 1m
      if lot.stage is :resting { expect floor.factory.now - lot.since() < rest }
    }
  }

  expect floor.unrecorded.is_empty()
}
