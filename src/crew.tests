// The crew on the floor. They never see the worker's state. They follow its printed orders, keep
// their own book of where each lot is and since when, and hold each record against that.
import ./layout { Layout, Recipe }
import ./lots { Basket }
import ./records { Record }
import ./reports { Report }

pub type Crew {
  layout: Layout,
  waiting: Map<Text, Basket> = Map(),
  book: Map<Text, Entry> = Map(),
  recorded: Set<Text> = Set(),
  free_at: Map<Text, Moment> = Map(),
  pub readonly tea_made: Map<Text, Int> = Map(),
}

type Entry {
  recipe: Recipe,
  baskets: List<Basket> = [],
  // Its trough, roller and dryer so far, and the one that it's in.
  route: List<Text> = [],
  place: Text? = none,
  times: Map<Text, Moment> = Map(),
  last_weighed: Moment? = none,
  made_grams: Int = 0,
  is_marked_for_timing: Bool = false,
}

pub fn Crew.new(layout: Layout) -> Crew { Crew { layout } }

fn Crew.entry(self, label: Str) -> edit Entry {
  @book.get(label) else panic("the crew hasn't loaded that lot")
}

pub fn Crew.take_up(edit self, layout: Layout) {
  places = layout.troughs + layout.rollers + layout.dryers
  for _, entry in @book {
    if entry.place is some(place) { expect places.has(place) }
  }

  @layout = layout
}

// Notes a report that the worker has accepted.
pub fn Crew.note(edit self, report: Report, now: Moment) {
  match report {
    :basket(ticket, plot, grams) => @waiting[ticket] = Basket { ticket, plot, grams, arrived: now }
    :rolled(number) => @entry("L{number}").take_out("resting", now)
    :dried(number, grams) => {
      edit entry = @entry("L{number}")
      entry.take_out("finished", now)
      entry.made_grams = grams
    }
    :delay(machine, length) => @free_at[machine] = now + length * 1m
    :weight(trough, _) => for _, edit entry in @book {
      if entry.place == trough { entry.last_weighed = now }
    }
    :ready(number) => @entry("L{number}").begin("ready", now)
    :correct(ticket, grams) => @reweigh(ticket, grams)
    :withdraw(ticket) => @withdraw(ticket)
    :reject(ticket) => _ = @waiting.swap_remove(ticket) else panic("that basket isn't waiting")
    :discard(number, _) => @entry("L{number}").take_out("discarded", now)
  }
}

fn Crew.reweigh(edit self, ticket: Str, grams: Int) {
  if edit @waiting.get(ticket) is some(basket) { basket.grams = grams }
  for _, edit entry in @book {
    for edit basket in entry.baskets {
      if basket.ticket == ticket { basket.grams = grams }
    }
  }
}

fn Crew.withdraw(edit self, ticket: Str) {
  _ = @waiting.swap_remove(ticket)
  for _, edit entry in @book { entry.baskets.retain(basket => basket.ticket != ticket) }
}

fn Entry.take_out(edit self, stage: Str, now: Moment) {
  @place = none
  @begin(stage, now)
}

// A worker that's restarted says some things again, so only the first time counts.
fn Entry.begin(edit self, stage: Str, now: Moment) { _ = @times.get_or_insert(stage, now) }
fn Entry.began(self, stage: Str) -> Moment { @times.get(stage) else panic("a stage was skipped") }

// A trough's time runs out even if the worker is down, and can't say so.
fn Entry.close(edit self, now: Moment) {
  @begin("withering", min(now, @began("filling") + @recipe.fill_minutes * 1m))
}

// So does the shortest wither, which is all that leaf at its target weight is waiting for.
fn Entry.find_ready(edit self) {
  if @times.has("ready") { return }
  weighed = @last_weighed else panic("nobody has weighed that lot, or called it ready")
  @begin("ready", max(weighed, @began("withering") + @recipe.wither_min_minutes * 1m))
}

pub fn Crew.hear(edit self, line: Str, now: Moment) {
  plain = line.replace(",", "")
  words = plain.words().list()
  match words {
    ["LOAD", .., "into", trough, "for", label, "of", "plot", _] => {
      @load(words[1..words.size - 7], trough, label, now)
    }
    ["ROLL", label, "from", trough, "on", roller, .., "for", dryer, "at", _, _] => {
      @roll(label, trough, roller, dryer, now)
    }
    ["DRY", label, "in", dryer, ..] => @dry(label, dryer, now)
    [label, "is", "withering", ..] => @entry(label).close(now)
    [label, "is", "ready", ..] => @entry(label).find_ready()
    [label, "is", "marked:", _, "for", ..] => @entry(label).is_marked_for_timing = true
    else => {}
  }
}

fn Crew.move_lot(edit self, label: Str, stage: Str, place: Str, now: Moment) {
  if @entry(label).times.has(stage) {
    expect @entry(label).place == place
    return
  }

  expect @book.all((_, other) => other.place != place)
  expect (@free_at.get(place) else now) <= now
  edit entry = @entry(label)
  entry.place = place
  entry.route.push(place)
  entry.begin(stage, now)
}

fn Crew.load(edit self, tickets: [Str], trough: Str, label: Str, now: Moment) {
  expect @layout.troughs.has(trough) and not @recorded.has(label)
  _ = @book.get_or_insert(label, Entry { recipe: @layout.recipe })
  @move_lot(label, "filling", trough, now)
  for ticket in tickets {
    if @entry(label).baskets.any(basket => basket.ticket == ticket) { continue }
    loaded = @waiting.swap_remove(ticket) else panic("that basket isn't waiting")
    @entry(label).baskets.push(loaded)
    entry = @entry(label)
    expect entry.baskets.sum(basket => basket.grams) <= @layout.trough_grams

    // Only the first basket's wait is timed, so no other may have waited longer.
    expect now - loaded.arrived <= entry.began("filling") - entry.baskets[0].arrived
  }
}

fn Crew.roll(edit self, label: Str, trough: Str, roller: Str, dryer: Str, now: Moment) {
  entry = @entry(label)
  expect entry.route[0] == trough and @layout.rollers.has(roller) and @layout.dryers.has(dryer)
  if not entry.times.has("rolling") {
    rest_end = now + (entry.recipe.roll_minutes + entry.recipe.rest_minutes) * 1m
    expect (@free_at.get(dryer) else now) <= rest_end
  }

  @entry(label).find_ready()
  @move_lot(label, "rolling", roller, now)
}

fn Crew.dry(edit self, label: Str, dryer: Str, now: Moment) {
  entry = @entry(label)
  expect @layout.dryers.has(dryer)
  expect now - entry.began("resting") >= entry.recipe.rest_minutes * 1m
  @move_lot(label, "drying", dryer, now)
}

pub fn Crew.check_record(edit self, record: Record) {
  entry = @book.swap_remove(record.lot) else panic("that lot isn't in the book")
  @recorded.add(record.lot)
  @tea_made.get_or_insert(record.plot, 0) += entry.made_grams
  expect record.baskets == entry.baskets and entry.baskets.all(basket => basket.plot == record.plot)
  expect record.recipe == entry.recipe and record.weights.made_grams == entry.made_grams
  expect [some(record.trough), record.roller, record.dryer].filter_map(place => place).join(" ")
    == entry.route.join(" ")

  stages = ["filling", "withering", "ready", "rolling", "resting", "drying", "finished"]
  times = [entry.baskets[0].arrived] + stages.map(stage => entry.began(stage))
  expect record.timings.map(timing => timing.began) == times[..7]
  expect record.timings.map(timing => timing.ended) == times[1..]

  taken = List.filled_by(7, index => (times[index + 1] - times[index]) / 1m)
  expect record.missed_timing == is_off_schedule(taken, entry.recipe)
  expect entry.is_marked_for_timing == record.missed_timing
}

fn is_off_schedule(minutes: [Int], recipe: Recipe) -> Bool {
  [queued, _, withering, ready, rolling, resting, drying] = minutes else panic("seven stages")
  queued > recipe.queue_minutes
    or withering < recipe.wither_min_minutes
    or withering > recipe.wither_max_minutes
    or ready > recipe.ready_minutes
    or (rolling - recipe.roll_minutes).abs() > recipe.tolerance_minutes
    or resting - recipe.rest_minutes > recipe.tolerance_minutes
    or (drying - recipe.dry_minutes).abs() > recipe.tolerance_minutes
}
