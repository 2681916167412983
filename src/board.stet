// Shows where all the leaf is, for `tealots status`.
import unicode
import ./deviations
import ./factory { Factory }
import ./lots { Lot }
import ./units { show_day_time, show_time }

pub fn show(factory: Factory) -> Text {
  var sections = ["As of {show_time(factory.now)}\n"] + lot_table(factory)
  sections.append(delay_lines(factory))
  sections.append(plot_table(factory))
  sections.join("\n")
}

fn lot_table(factory: Factory) -> List<Text> {
  if factory.lots.is_empty() { return ["There are no lots in the factory.\n"] }
  var rows: List<List<Text>> = [
    ["Lot", "Plot", "Trough", "Stage", "Since", "Weight", "Ready", "Roller", "Dryer", "Marks"],
  ]

  for lot in factory.lots {
    rows.push([
      lot.label(),
      lot.plot,
      lot.trough,
      lot.stage.name,
      show_day_time(lot.since(), factory.now),
      weight(lot),
      readiness(lot, factory.now),
      lot.booking.map(booking => booking.roll.show(factory.now)) else "",
      lot.booking.map(booking => booking.dry.show(factory.now)) else "",
      deviations.all(lot, factory.now).map(deviation => deviation.describe()).join("; "),
    ])
  }

  [unicode.format_table(rows, [])]
}

// The last reading, as a share of the fresh weight. It's rounded up, so that leaf never seems to
// have reached its target before it has.
fn weight(lot: Lot) -> Text {
  last = lot.last_reading() else return ""
  "{(last.grams * 100).ceil_div(lot.fresh_grams)}%"
}

fn readiness(lot: Lot, now: Moment) -> Text {
  if lot.stage is not :withering { return "" }
  show_day_time(lot.ready_estimate(now) else return "stalled", now)
}

fn delay_lines(factory: Factory) -> List<Text> {
  (factory.layout.rollers + factory.layout.dryers).filter_map(machine => {
    free_at = factory.delayed_until(machine)
    if factory.is_overdue(machine) { return "{machine} is overdue.\n" }
    if free_at > factory.now { "{machine} is delayed until {show_time(free_at)}.\n" } else { none }
  })
}

fn plot_table(factory: Factory) -> List<Text> {
  if factory.accounts.is_empty() { return [] }
  var rows: List<List<Text>> = [
    ["Plot", "Received g", "Queued", "In lots", "Finished", "Discarded", "Tea made"],
  ]
  for plot in factory.accounts.keys().sorted() {
    account = factory.accounts.get(plot) else panic("it's one of the keys")
    queued = factory.queue.sum(entry => if entry.basket.plot == plot {
      Int(entry.basket.grams)
    } else {
      0
    })

    in_lots = factory.lots.sum(lot => if lot.plot == plot { Int(lot.fresh_grams) } else { 0 })
    grams = [account.received, queued, in_lots, account.finished, account.discarded, account.made]
    rows.push([plot] + grams.map(amount => amount.with_commas()))
  }

  [unicode.format_table(rows, [:left, :right, :right, :right, :right, :right, :right])]
}
