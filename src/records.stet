// The record that's kept of each lot, however it ends.
import json { Json }
import ./baskets { Basket, FlatCorrection }
import ./deviations { Deviation }
import ./layout { Recipe }
import ./lots { Ended, Lot, Stage }
import ./units { Grams, LotGrams, Name }
import ./withering { Reading }

pub data Record {
  lot: Text,
  plot: Name,
  outcome: Outcome,
  reason: Name?,  // why it was discarded
  trough: Name,
  roller: Name?,
  dryer: Name?,
  missed_timing: Bool,
  deviations: List<Deviation>,
  weights: Weights,
  timings: List<Timing>,
  recipe: Recipe,
  baskets: List<Basket>,
  corrections: List<FlatCorrection>,
  readings: List<Reading>,
}

pub type Outcome = finished | discarded | cancelled

// `withered_grams` is the trough's last reading that isn't ignored, if it had one.
pub data Weights { fresh_grams: LotGrams, withered_grams: Grams?, made_grams: Int, lost_grams: Int }
pub data Timing { stage: Stage, began: Moment, ended: Moment, minutes: Int }

pub Record is Json

spec fn minutes_in(lot: Lot, stage: Stage) -> Int {
  require Int(stage) + 1 < lot.began.size

  (lot.began[Int(stage) + 1] - lot.began[Int(stage)]) / 1m
}

spec fn kept_its_timing(lot: Lot) -> Bool {
  require lot.stage is :finished

  recipe = lot.recipe
  slack = recipe.tolerance_minutes
  0 <= minutes_in(lot, :queued) <= recipe.queue_minutes
    and lot.later_wait / 1m <= recipe.queue_minutes
    and recipe.wither_min_minutes <= minutes_in(lot, :withering) <= recipe.wither_max_minutes
    and 0 <= minutes_in(lot, :ready) <= recipe.ready_minutes
    and -slack <= minutes_in(lot, :rolling) - recipe.roll_minutes <= slack
    and 0 <= minutes_in(lot, :resting) - recipe.rest_minutes <= slack
    and -slack <= minutes_in(lot, :drying) - recipe.dry_minutes <= slack
}

// It has each change to the lot's baskets, and each reading, even if that's ignored.
spec fn shows_every_change(record: Record, lot: Lot) -> Bool {
  is_permutation(record.corrections, lot.corrections.map(correction => correction.flatten()))
    and record.readings == lot.readings
    and record.deviations.has(:overloaded) == lot.is_overloaded
}

pub fn of(ended: Ended) -> Record {
  spec lot = ended.lot
  spec is_finished = ended.ending is :finished

  // It shows the lot's own label, recipe, places, baskets and changes, and how it ended.
  claim result.lot == lot.label() and result.recipe == lot.recipe
  claim result.trough == lot.trough and lot.roller == result.roller and lot.dryer == result.dryer
  claim result.baskets == lot.baskets and result.plot == lot.plot
  claim shows_every_change(result, lot)
  claim match ended.ending {
    :finished => result.outcome is :finished and result.reason is none
    :discarded(reason) => result.outcome is :discarded and result.reason == reason
    :cancelled => result.outcome is :cancelled and result.reason is none
  }

  // The record is of one plot's baskets, and all of their grams are either tea or lost.
  claim every basket in result.baskets { basket.plot == result.plot }
  claim result.weights.fresh_grams == lot.fresh_grams
  claim if is_finished {
    lot.made_grams == result.weights.made_grams
  } else {
    result.weights.made_grams == 0
  }

  claim result.weights.made_grams + result.weights.lost_grams
    == result.baskets.sum(basket => basket.grams)

  // Its timings go up to the end.
  claim result.timings.size == if is_finished { Int(Stage.finished) } else { lot.began.size }
  claim every index, timing in result.timings {
    Int(timing.stage) == index
      and timing.began == lot.began[index]
      and timing.ended == (lot.began.get(index + 1) else ended.at)
      and timing.minutes == (timing.ended - timing.began) / 1m
  }

  // It keeps the marks that it had at the end, so a stage that was cut off isn't too short.
  claim deviations.names_each_miss(result.deviations, lot, ended.at)
  claim result.deviations.has(:clock_jumped) == lot.has_doubtful_times
  claim result.missed_timing
    == result.deviations.any(mark => mark is :too_short(_) | :too_long(_) | :clock_jumped)

  // A lot that missed its timing is always marked, and so is one that may have. No other is.
  claim if is_finished {
    result.missed_timing == (lot.has_doubtful_times or not kept_its_timing(lot))
  }

  match ended.ending {
    :finished => write_up(ended, :finished, ended.lot.made_grams else panic("it has been weighed"))
    :discarded(reason) => write_up(ended, :discarded, 0, reason)
    :cancelled => write_up(ended, :cancelled, 0)
  }
}

fn write_up(ended: Ended, outcome: Outcome, made_grams: Int, reason: Name? = none) -> Record {
  lot = ended.lot
  Record {
    lot: lot.label(),
    plot: lot.plot,
    outcome,
    reason,
    trough: lot.trough,
    roller: lot.roller,
    dryer: lot.dryer,
    missed_timing: not deviations.of_timing(lot, ended.at).is_empty(),
    deviations: deviations.all(lot, ended.at),
    weights: Weights {
      fresh_grams: lot.fresh_grams,
      withered_grams: lot.last_reading()?.grams,
      made_grams,
      lost_grams: lot.fresh_grams - made_grams,
    },
    timings: timings(lot, ended.at),
    recipe: lot.recipe,
    baskets: lot.baskets,
    corrections: lot.corrections.map(correction => correction.flatten()).sorted_by(flat => flat.at),
    readings: lot.readings,
  }
}

// Each stage that the lot began has a timing, apart from `finished`, which takes no time.
fn timings(lot: Lot, end: Moment) -> List<Timing> {
  List.filled_by(min(lot.began.size, Int(Stage.finished)), index => {
    (began, ended) = (lot.began[index], lot.began.get(index + 1) else end)
    Timing { stage: Stage.all[index], began, ended, minutes: (ended - began) / 1m }
  })
}
