// How a lot has strayed from its recipe. The marks for a stage's length and for the withered weight
// are worked out from the lot's times and readings whenever they're needed. The other three come
// from flags that the lot stores, since nothing else would show afterwards that it was called ready
// by hand, that the clock jumped, or that a correction overloaded it.
import json { Json }
import ./layout { Recipe }
import ./lots { Lot, Stage }
import ./units { Grams, Name, show_grams, show_minutes }

pub type Deviation =
  | too_short(Miss)
  | too_long(Miss)
  | off_target(WitherMiss)
  | ready_by_hand
  | clock_jumped
  | overloaded

pub data Miss { stage: Stage, minutes: Int, limit_minutes: Int }
pub data WitherMiss { grams: Grams, target_grams: Int }

pub Deviation is Json { tag = :member("kind") }

// The fewest and the most minutes that a stage may take.
fn allowed_minutes(stage: Stage, recipe: Recipe) -> (Int, Int)? {
  slack = recipe.tolerance_minutes
  match stage {
    :queued => (0, recipe.queue_minutes)
    :withering => (recipe.wither_min_minutes, recipe.wither_max_minutes)
    :ready => (0, recipe.ready_minutes)
    :rolling => (recipe.roll_minutes - slack, recipe.roll_minutes + slack)
    :resting => (recipe.rest_minutes, recipe.rest_minutes + slack)
    :drying => (recipe.dry_minutes - slack, recipe.dry_minutes + slack)
    :filling | :finished => none
  }
}

// The minutes that count against a stage's upper limit. A lot has one wait for a trough to be
// marked for: its first basket's if that was too long, and otherwise the longest of the others'.
fn longest_minutes(lot: Lot, stage: Stage, minutes: Int, most: Int) -> Int {
  if stage is :queued and minutes <= most { lot.later_wait / 1m } else { minutes }
}

// A stage that's still going on is marked as soon as it has taken too long.
fn of_stage(lot: Lot, stage: Stage, now: Moment) -> List<Deviation> {
  (fewest, most) = allowed_minutes(stage, lot.recipe) else return []
  began = lot.began.get(Int(stage)) else return []
  ended = lot.began.get(Int(stage) + 1)
  minutes = ((ended else now) - began) / 1m
  longest = longest_minutes(lot, stage, minutes, most)

  var found = List<Deviation>()
  if longest > most {
    found.push(:too_long(Miss { stage, minutes: longest, limit_minutes: most }))
  }

  if ended is not none and minutes < fewest {
    found.push(:too_short(Miss { stage, minutes, limit_minutes: fewest }))
  }

  found
}

pub fn of_timing(lot: Lot, now: Moment) -> List<Deviation> {
  claim names_each_miss(result, lot, now)

  var found = Stage.all.flat_map(stage => of_stage(lot, stage, now))
  if lot.has_doubtful_times { found.push(:clock_jumped) }
  found
}

// Leaf is only judged by its weight once it has left its trough.
fn of_withered_weight(lot: Lot) -> Deviation? {
  if lot.is_in_trough() { return none }
  last = try lot.last_reading()
  target_centigrams = lot.fresh_grams * lot.recipe.wither_percent
  error_centigrams = (last.grams * 100 - target_centigrams).abs()
  if error_centigrams <= lot.fresh_grams * lot.recipe.wither_tolerance_percent { return none }
  :off_target(WitherMiss { grams: last.grams, target_grams: target_centigrams / 100 })
}

spec fn is_overrun(stage: Stage, minutes: Int, lot: Lot) -> Bool {
  recipe = lot.recipe
  match stage {
    :queued => minutes > recipe.queue_minutes or lot.later_wait / 1m > recipe.queue_minutes
    :withering => minutes > recipe.wither_max_minutes
    :ready => minutes > recipe.ready_minutes
    :rolling => minutes - recipe.roll_minutes > recipe.tolerance_minutes
    :resting => minutes - recipe.rest_minutes > recipe.tolerance_minutes
    :drying => minutes - recipe.dry_minutes > recipe.tolerance_minutes
    :filling | :finished => false
  }
}

spec fn is_cut_short(stage: Stage, minutes: Int, recipe: Recipe) -> Bool {
  match stage {
    :queued | :ready => minutes < 0
    :withering => minutes < recipe.wither_min_minutes
    :rolling => recipe.roll_minutes - minutes > recipe.tolerance_minutes
    :resting => minutes < recipe.rest_minutes
    :drying => recipe.dry_minutes - minutes > recipe.tolerance_minutes
    :filling | :finished => false
  }
}

// The marks name just the stages that have taken too long by now, or that ended too soon.
pub spec fn names_each_miss(marks: [Deviation], lot: Lot, now: Moment) -> Bool {
  every stage: Stage {
    if lot.began.get(Int(stage)) is some(began) {
      spec ended = lot.began.get(Int(stage) + 1)
      spec minutes = ((ended else now) - began) / 1m
      marks.any(mark => mark is :too_long(miss) and miss.stage == stage)
          == is_overrun(stage, minutes, lot)
        and marks.any(mark => mark is :too_short(miss) and miss.stage == stage)
          == (ended is not none and is_cut_short(stage, minutes, lot.recipe))
    } else {
      not marks.any(mark => mark is :too_long(miss) | :too_short(miss) and miss.stage == stage)
    }
  }
}

pub fn all(lot: Lot, now: Moment) -> List<Deviation> {
  // A lot is marked from the minute that it misses its timing, and not just in its record.
  claim names_each_miss(result, lot, now)
  claim result.has(:clock_jumped) == lot.has_doubtful_times
  claim result.has(:overloaded) == lot.is_overloaded

  var found = of_timing(lot, now)
  if lot.is_ready_by_hand { found.push(:ready_by_hand) }
  if of_withered_weight(lot) is some(mark) { found.push(mark) }
  if lot.is_overloaded { found.push(:overloaded) }
  found
}

// Correcting or withdrawing a basket never takes a timing mark away.
pub proof fn marks_outlast_a_new_weight(
  lot: Lot,
  was: Lot,
  position: Size,
  grams: Grams,
  trough_grams: Grams,
  now: Moment,
) {
  require lot.is_reweighed(was, position, grams, trough_grams, now)
    or lot.is_withdrawn_from(was, position, trough_grams, now)
  claim every mark in of_timing(was, now) { of_timing(lot, now).has(mark) }
}

// Nor does relabelling one.
pub proof fn marks_outlast_a_relabelling(
  lot: Lot,
  was: Lot,
  plot: Name,
  closes: Bool,
  now: Moment,
) {
  require lot.is_relabelled(was, plot, closes, now)
  claim every mark in of_timing(was, now) { of_timing(lot, now).has(mark) }
}

// The words stay the same while an overrun grows, so they also tell one deviation from another.
pub fn Deviation.describe(self) -> Text {
  match self {
    :too_short(miss) => "{miss.stage.name} for under {show_minutes(miss.limit_minutes)}"
    :too_long(miss) => "{miss.stage.name} for over {show_minutes(miss.limit_minutes)}"
    :off_target(miss) => "withered to {show_grams(miss.grams)}, not {show_grams(miss.target_grams)}"
    :ready_by_hand => "called ready by hand"
    :clock_jumped => "the clock jumped, so its times may be wrong"
    :overloaded => "overloaded"
  }
}
