// The crew on the floor. They never see the worker's state. They follow its printed orders, keep
// their own book of where each lot is and since when, and hold each record against that.
import ./baskets { Basket, FlatCorrection }
import ./layout { Layout, Recipe }
import ./records { Outcome, Record }
import ./reports { Report }
import ./units { Name }

pub type Crew {
  layout: Layout,
  waiting: Map<Text, Basket> = Map(),
  // The changes to each basket that's waiting.
  changes: Map<Text, List<FlatCorrection>> = Map(),
  book: Map<Text, Entry> = Map(),
  recorded: Set<Text> = Set(),
  free_at: Map<Text, Moment> = Map(),
  called_overdue: Set<Text> = Set(),
  // The plot that a basket has just been given, if that was the last report.
  new_plot: Text? = none,
  pub readonly received: Map<Text, Int> = Map(),
  pub readonly discarded: Map<Text, Int> = Map(),
  pub readonly tea_made: Map<Text, Int> = Map(),
}

type Entry {
  plot: Text,
  recipe: Recipe,
  baskets: List<Basket> = [],
  changes: List<FlatCorrection> = [],
  // Its trough, roller and dryer so far, and the one that it's in.
  route: List<Text> = [],
  place: Text? = none,
  times: Map<Text, Moment> = Map(),
  longest_wait: Duration = 0s,
  readings: List<(Moment, Int)> = [],
  // When it last had a reading or a new fresh weight.
  last_weighed: Moment? = none,
  is_told_of_silence: Bool = false,
  is_overloaded: Bool = false,
  outcome: Outcome? = none,
  made_grams: Int = 0,
  is_marked_for_timing: Bool = false,
}

pub fn Crew.new(layout: Layout) -> Crew { Crew { layout } }

fn Crew.entry(self, label: Str) -> edit Entry {
  @book.get(label) else panic("the crew hasn't loaded that lot")
}

pub fn Crew.take_up(edit self, layout: Layout) {
  places = layout.troughs + layout.rollers + layout.dryers
  for _, edit entry in @book {
    if entry.place is some(place) { expect places.has(place) }

    // A worker that's restarted tells of a silence again.
    entry.is_told_of_silence = false
  }

  @layout = layout
}

// Notes a report that the worker has accepted.
pub fn Crew.note(edit self, report: Report, now: Moment) {
  @new_plot = none
  match report {
    :basket(ticket, plot, grams) => {
      @waiting[ticket] = Basket { ticket, plot, grams, arrived: now }
      @changes[ticket] = []
      @received.get_or_insert(plot, 0) += grams
    }
    :rolled(number) => @entry("L{number}").take_out("resting", now)
    :dried(number, grams) => {
      edit entry = @entry("L{number}")
      entry.end(:finished, now)
      entry.made_grams = grams
    }
    :delay(machine, 0) => _ = @free_at.swap_remove(machine)
    :delay(machine, length) => @free_at[machine] = now + length * 1m
    :weight(trough, grams) => for _, edit entry in @book {
      if entry.place == trough {
        if entry.readings.last() is some((at, earlier)) and at == now and entry.counts(earlier) {
          _ = entry.readings.pop()
        }

        entry.readings.push((now, grams))
        entry.last_weighed = now
      }
    }
    :ready(number) => @entry("L{number}").begin("ready", now)
    :correct(ticket, grams) => @reweigh(ticket, grams, now)
    :relabel(ticket, plot) => @relabel(ticket, plot, now)
    :withdraw(ticket) => @reweigh(ticket, 0, now)
    :reject(ticket) => {
      basket = @waiting.swap_remove(ticket) else panic("that basket isn't waiting")
      @discarded.get_or_insert(basket.plot, 0) += basket.grams
    }
    :discard(number, _) => {
      @entry("L{number}").end(:discarded, now)
      entry = @entry("L{number}")
      @discarded.get_or_insert(entry.plot, 0) += entry.fresh_grams()
    }
  }
}

fn Crew.lot_with(self, ticket: Str) -> Text? {
  @book.keys().first_where(label => @entry(label).baskets.any(basket => basket.ticket == ticket))
}

// Whether the worker should take a report that puts a basket right or throws leaf out.
pub fn Crew.expects_ok(self, report: Report) -> Bool {
  match report {
    :correct(ticket, grams) => {
      here = @waiting.values() + @book.values().flat_map(entry => entry.baskets)
      basket = here.first_where(basket => basket.ticket == ticket) else return false
      grams == basket.grams or grams <= @layout.trough_grams
    }
    :relabel(ticket, plot) => {
      label = @lot_with(ticket) else return @waiting.has(ticket)
      @entry(label).baskets.all(basket => basket.ticket == ticket or basket.plot == plot)
    }
    :withdraw(ticket) => {
      label = @lot_with(ticket) else return @waiting.has(ticket)
      @entry(label).baskets.size > 1 or not @entry(label).times.has("rolling")
    }
    :reject(ticket) => @waiting.has(ticket)
    :discard(number, _) => @book.has("L{number}")
    else => panic("it's another kind of report")
  }
}

// A withdrawn basket is one that really weighed 0 g.
fn Crew.reweigh(edit self, ticket: Name, grams: Int, now: Moment) {
  if @waiting.get(ticket) is some(basket) {
    if grams == basket.grams { return }
    change = FlatCorrection { ticket, at: now, old_grams: basket.grams, new_grams: grams }
    @changes.get_or_insert(ticket, []).push(change)
    @received.get_or_insert(basket.plot, 0) += grams - basket.grams
    if grams == 0 {
      _ = @waiting.swap_remove(ticket)
    } else {
      @waiting[ticket] = Basket { ..basket, grams }
    }

    return
  }

  edit entry =
    @book.get(@lot_with(ticket) else panic("that basket isn't here")) else panic("it's a key")
  position = entry.baskets.find_where(basket => basket.ticket == ticket) else panic("it has it")
  was = entry.baskets[position].grams
  if grams == was { return }
  entry.changes.push(FlatCorrection { ticket, at: now, old_grams: was, new_grams: grams })
  entry.last_weighed = now
  if grams == 0 {
    _ = entry.baskets.remove(position)
  } else {
    entry.baskets[position].grams = grams
  }

  entry.is_overloaded =
    entry.fresh_grams() > @layout.trough_grams and (entry.is_overloaded or grams > was)
  if entry.baskets.is_empty() { entry.end(:cancelled, now) }
  @received.get_or_insert(entry.plot, 0) += grams - was
}

fn Crew.relabel(edit self, ticket: Name, plot: Name, now: Moment) {
  label = @lot_with(ticket)
  here = @waiting.values() + @book.values().flat_map(entry => entry.baskets)
  was = here.first_where(basket => basket.ticket == ticket) else panic("that basket isn't here")
  if was.plot == plot { return }
  @received.get_or_insert(was.plot, 0) -= was.grams
  @received.get_or_insert(plot, 0) += was.grams
  @new_plot = plot

  change = FlatCorrection { ticket, at: now, old_plot: was.plot, new_plot: plot }
  if label is some(lot) {
    edit entry = @entry(lot)
    entry.plot = plot
    entry.baskets = [Basket { ..was, plot }]
    entry.changes.push(change)
  } else {
    @waiting[ticket] = Basket { ..was, plot }
    @changes.get_or_insert(ticket, []).push(change)
  }
}

pub fn Crew.fresh_grams_of(self, label: Str) -> Int? { (try @book.get(label)).fresh_grams() }

fn Entry.fresh_grams(self) -> Int { @baskets.sum(basket => Int(basket.grams)) }

// Whether a reading wouldn't be refused now.
fn Entry.counts(self, grams: Int) -> Bool {
  22 * @fresh_grams() < 100 * grams <= 110 * @fresh_grams()
}

// Whether it has been withering for all of the last two hours, with no reading that counts.
fn Entry.is_silent(self, now: Moment) -> Bool {
  if not @times.has("withering") or @times.has("ready") { return false }
  @began("withering") < now - 2h
    and not @readings.any(((at, grams)) => at >= now - 2h and @counts(grams))
}

// The crew has heard of each scale that's silent, and will need to hear of its next silence.
pub fn Crew.check_scales(edit self, now: Moment) {
  for _, edit entry in @book {
    if entry.is_silent(now) {
      expect entry.is_told_of_silence
    } else {
      entry.is_told_of_silence = false
    }
  }
}

// Whether its last two readings that count are at or under its target.
fn Entry.is_at_target(self) -> Bool {
  var by_minute = Map<Int, Int>()
  for (at, grams) in @readings {
    if @counts(grams) { by_minute[at.seconds()] = grams }
  }

  by_minute.size >= 2
    and by_minute.values()
      .last_items(2)
      .all(grams => 100 * grams <= @recipe.wither_percent * @fresh_grams())
}

// No lot is left withering once its weights say that it's ready.
pub fn Crew.check_troughs(self, now: Moment) {
  for _, entry in @book {
    if entry.times.has("withering") and not entry.times.has("ready") and entry.is_at_target() {
      expect now < entry.began("withering") + entry.recipe.wither_min_minutes * 1m
    }
  }
}

// Whether a machine still has a lot after both its recipe's time and any that it asked for.
fn Crew.is_overdue(self, machine: Str, now: Moment) -> Bool {
  if @free_at.get(machine) is some(promised) and now <= promised { return false }
  entry = @book.values().first_where(entry => entry.place == machine) else return false
  if entry.times.has("drying") {
    now > entry.began("drying") + entry.recipe.dry_minutes * 1m
  } else {
    now > entry.began("rolling") + entry.recipe.roll_minutes * 1m
  }
}

// Each time that a machine becomes overdue, the crew hears so in that minute.
pub fn Crew.check_machines(edit self, now: Moment) {
  for machine in @layout.rollers + @layout.dryers {
    if @is_overdue(machine, now) {
      expect @called_overdue.has(machine)
    } else {
      @called_overdue.swap_remove(machine)
    }
  }
}

// No plot has two troughs open, or a basket that's waiting while it has one.
pub fn Crew.check_open_troughs(self) {
  var plots = Set<Text>()
  for _, entry in @book {
    if not entry.times.has("withering") { expect plots.add(entry.plot) }
  }

  expect @waiting.all((_, basket) => not plots.has(basket.plot))
}

// Each lot that has ended has had its record checked, and so has left the book.
pub fn Crew.has_every_record(self) -> Bool { @book.all((_, entry) => entry.outcome is none) }

fn Entry.end(edit self, outcome: Outcome, now: Moment) {
  @take_out("ended", now)
  @outcome = outcome
}

fn Entry.take_out(edit self, stage: Str, now: Moment) {
  @place = none
  @begin(stage, now)
}

// A worker that's restarted says some things again, so only the first time counts.
fn Entry.begin(edit self, stage: Str, now: Moment) { _ = @times.get_or_insert(stage, now) }
fn Entry.began(self, stage: Str) -> Moment { @times.get(stage) else panic("a stage was skipped") }

// A trough's time runs out even if the worker is down, and can't say so.
fn Entry.close(edit self, now: Moment) {
  @begin("withering", min(now, @began("filling") + @recipe.fill_minutes * 1m))
}

// So does the shortest wither, which is all that leaf at its target weight is waiting for.
fn Entry.find_ready(edit self) {
  if @times.has("ready") { return }
  expect @is_at_target()
  weighed = @last_weighed else panic("nobody has weighed that lot, or called it ready")
  @begin("ready", max(weighed, @began("withering") + @recipe.wither_min_minutes * 1m))
}

pub fn Crew.hear(edit self, line: Str, now: Moment) {
  plain = line.replace(",", "")
  words = plain.words().list()
  match words {
    ["LOAD", .., "into", trough, "for", label, "of", "plot", plot] => {
      @load(words[1..words.size - 7], trough, label, plot, now)
    }
    ["ROLL", label, "from", trough, "on", roller, .., "for", dryer, "at", _, _] => {
      @roll(label, trough, roller, dryer, now)
    }
    ["DRY", label, "in", dryer, ..] => @dry(label, dryer, now)
    [machine, "is", "overdue", ..] => {
      expect @is_overdue(machine, now)
      @called_overdue.add(machine)
    }
    [label, "is", "withering", ..] => @entry(label).close(now)
    [label, "is", "ready", ..] => @entry(label).find_ready()
    [
      label,
      "has",
      "had",
      "no",
      "reading",
      ..,
      "check",
      scale,
      "scale",
      "or",
      "call",
      "it",
      "ready",
    ] => {
      edit entry = @entry(label)
      expect entry.is_silent(now) and not entry.is_told_of_silence
      expect scale == "{entry.route[0]}'s"
      entry.is_told_of_silence = true
    }
    [label, "is", "rebooked:", ..] => expect not @entry(label).is_silent(now)
    [label, "is", "marked:", _, "for", ..] => @entry(label).is_marked_for_timing = true
    else => {}
  }
}

fn Crew.move_lot(edit self, label: Str, stage: Str, place: Str, now: Moment) {
  expect @entry(label).outcome is none
  if @entry(label).times.has(stage) {
    expect @entry(label).place == place
    return
  }

  expect @book.all((_, other) => other.place != place)
  expect (@free_at.get(place) else now) <= now
  edit entry = @entry(label)
  entry.place = place
  entry.route.push(place)
  entry.begin(stage, now)
}

fn Crew.load(edit self, tickets: [Str], trough: Str, label: Str, plot: Str, now: Moment) {
  expect @layout.troughs.has(trough) and not @recorded.has(label)
  _ = @book.get_or_insert(label, Entry { plot, recipe: @layout.recipe })
  expect @entry(label).plot == plot
  @move_lot(label, "filling", trough, now)
  for ticket in tickets {
    if @entry(label).baskets.any(basket => basket.ticket == ticket) { continue }
    loaded = @waiting.swap_remove(ticket) else panic("that basket isn't waiting")
    @entry(label).baskets.push(loaded)
    @entry(label).begin("queued", loaded.arrived)
    changes = @changes.swap_remove(ticket) else panic("it has been waiting")
    @entry(label).changes.extend(changes)
    edit entry = @entry(label)
    entry.longest_wait = max(entry.longest_wait, now - loaded.arrived)
    expect entry.baskets.sum(basket => basket.grams) <= @layout.trough_grams

    // Only a relabelling brings in a basket that has waited longer than the first.
    is_relabelled = @new_plot == plot
    expect is_relabelled or now - loaded.arrived <= entry.began("filling") - entry.began("queued")
  }
}

fn Crew.roll(edit self, label: Str, trough: Str, roller: Str, dryer: Str, now: Moment) {
  entry = @entry(label)
  expect entry.route[0] == trough and @layout.rollers.has(roller) and @layout.dryers.has(dryer)
  if not entry.times.has("rolling") {
    rest_end = now + (entry.recipe.roll_minutes + entry.recipe.rest_minutes) * 1m
    expect (@free_at.get(dryer) else now) <= rest_end and not @is_overdue(dryer, now)
  }

  @entry(label).find_ready()
  @move_lot(label, "rolling", roller, now)
}

fn Crew.dry(edit self, label: Str, dryer: Str, now: Moment) {
  entry = @entry(label)
  expect @layout.dryers.has(dryer)
  expect now - entry.began("resting") >= entry.recipe.rest_minutes * 1m
  @move_lot(label, "drying", dryer, now)
}

pub fn Crew.check_record(edit self, record: Record) {
  entry = @book.swap_remove(record.lot) else panic("that lot isn't in the book")
  @recorded.add(record.lot)
  @tea_made.get_or_insert(record.plot, 0) += entry.made_grams
  expect record.baskets == entry.baskets and entry.baskets.all(basket => basket.plot == record.plot)
  expect record.recipe == entry.recipe and record.weights.made_grams == entry.made_grams
  expect [some(record.trough), record.roller, record.dryer].filter_map(place => place).join(" ")
    == entry.route.join(" ")

  expect record.outcome == entry.outcome
    and record.deviations.has(:overloaded) == entry.is_overloaded
  expect record.corrections == entry.changes.sorted_by(change => change.at)
  expect record.weights.fresh_grams == entry.fresh_grams()

  stages = ["queued", "filling", "withering", "ready", "rolling", "resting", "drying", "ended"]
  times = stages.filter_map(stage => entry.times.get(stage))
  is_finished = record.outcome is :finished
  expect times.size == 8 or not is_finished
  expect record.timings.map(timing => timing.began) == times[..times.size - 1]
  expect record.timings.map(timing => timing.ended) == times[1..]

  taken = List.filled_by(times.size - 1, index => (times[index + 1] - times[index]) / 1m)
  whole = if is_finished { taken[..] } else { taken[..taken.size - 1] }
  has_long_wait = entry.longest_wait > entry.recipe.queue_minutes * 1m
  expect record.missed_timing
    == (has_long_wait or is_late(taken, entry.recipe) or is_early(whole, entry.recipe))
  expect record.deviations.any(mark => mark is :too_long(miss) and miss.stage is :queued)
    == has_long_wait
  expect entry.is_marked_for_timing == record.missed_timing
}

// These two take the minutes of each stage that a lot reached, from its wait in the queue.
fn is_late(minutes: [Int], recipe: Recipe) -> Bool {
  slack = recipe.tolerance_minutes
  limits: List<(Int, Int)> = [
    (0, recipe.queue_minutes),
    (2, recipe.wither_max_minutes),
    (3, recipe.ready_minutes),
    (4, recipe.roll_minutes + slack),
    (5, recipe.rest_minutes + slack),
    (6, recipe.dry_minutes + slack),
  ]

  limits.any(((stage, most)) => minutes.get(stage) is some(taken) and taken > most)
}

fn is_early(minutes: [Int], recipe: Recipe) -> Bool {
  slack = recipe.tolerance_minutes
  limits: List<(Int, Int)> = [
    (2, recipe.wither_min_minutes),
    (4, recipe.roll_minutes - slack),
    (6, recipe.dry_minutes - slack),
  ]

  limits.any(((stage, fewest)) => minutes.get(stage) is some(taken) and taken < fewest)
}
